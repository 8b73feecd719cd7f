// Every inn's free beds on a party's nights, which shows why its chain goes where it does.
import ../../src/itinerary { Day }
import ../../src/planning { Plan }
import ./bed_grid { BedGrid, GridInn }
import ./words

pub view FreeBeds(plan: Plan) {
  live inns =
    plan.inns.map(inn => GridInn { id: inn.id, name: inn.name, town: inn.town, km: inn.km })
  live days = days_of(plan)

  <section class="stack">
    <hgroup>
      <h2>"Free beds along the route"</h2>
      <p>
        "Shaded inns have room for {words.people(plan.request.party_size)}, and the best chain is in solid green."
      </p>
    </hgroup>
    <BedGrid label="Free beds" inns={@inns} dates={plan.dates}>
      view night(inn_id, index) {
        free = plan.inns.first_where(inn => inn.id == inn_id)?.free.get(index) else 0
        is_chosen = @days.get(index)?.inn_id == inn_id
        <span class="beds" class.room={free >= plan.request.party_size} class.chosen={is_chosen}>
          {free}
          if is_chosen { <span class="sr-only">" (chosen)"</span> }
        </span>
      }
    </BedGrid>
  </section>
}

fn days_of(plan: Plan) -> List<Day> {
  match plan.outcome {
    :fits(best) | :too_long(best) => copy best.days
    else => []
  }
}
