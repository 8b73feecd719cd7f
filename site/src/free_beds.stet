// Every inn's free beds on a party's nights, which shows why its chain goes where it does.
import ../../src/itinerary { Day }
import ../../src/planning { InnBeds, Plan }
import ./bed_grid { BedGrid, GridInn, GridNight }
import ./words

pub view FreeBeds(plan: Plan) {
  live days = days_of(plan)
  live inns = plan.inns.map(inn => grid_inn(inn, @days, plan.request.party_size))

  <section class="stack">
    <hgroup>
      <h2>"Free beds along the route"</h2>
      <p>
        "Shaded inns have room for {words.people(plan.request.party_size)}."
        if not @days.is_empty() { " The best chain is in solid green." }
      </p>
    </hgroup>
    <BedGrid label="Free beds" inns={@inns} dates={plan.dates}/>
  </section>
}

fn days_of(plan: Plan) -> List<Day> {
  match plan.outcome {
    :fits(best) | :too_long(best) => copy best.days
    else => []
  }
}

fn grid_inn(inn: InnBeds, days: [Day], party_size: Int) -> GridInn {
  var nights = List<GridNight>()
  for index, free in inn.free {
    if days.get(index)?.inn_id == inn.id {
      nights.push(GridNight { text: "{free}", shade: :solid, meaning: "chosen" })
    } else {
      nights.push(GridNight {
        text: "{free}",
        shade: if free >= party_size { :tinted } else { :plain },
      })
    }
  }

  GridInn { id: inn.id, name: inn.name, town: inn.town, km: inn.km, nights }
}
