// How full each of someone's inns is, for the organizer or a keeper of several.
import locale
import router
import time { Date }
import ../../src/beds { InnNights, NightBeds }
import ./bed_grid { BedGrid, GridInn, GridNight }
import ./hosting { FortnightPicker, NoInns }
import ./layout { Shell }
import ./words

view OccupancyScreen(edit from: Date? = none) at "/beds" in Shell {
  live occupancy = await Server.beds.occupancy(@from)
  live nights = @occupancy.inns.flat_map(inn => copy inn.nights)
  live inns = @occupancy.inns.map(grid_inn)

  task open_only_inn {
    restart on @inns

    if @inns is [only] { router.replace("/beds/{only.id}") }
  }

  <title>"Beds"</title>
  if @inns.is_empty() {
    <NoInns/>
    return
  }

  <header>
    <hgroup>
      <h1>"Beds"</h1>
      <p>
        "{words.date_range(@occupancy.first, @occupancy.last)} · "
        "{locale.number(@nights.sum(night => night.booked))} of {locale.number(@nights.sum(night => night.offered))} beds are booked"
      </p>
    </hgroup>
    <FortnightPicker first={@occupancy.first} from={edit @from}/>
  </header>
  <p class="muted">
    "Each night shows the booked beds out of those on offer. Choose an inn to change its beds."
  </p>
  <BedGrid
    label="Booked beds"
    inns={@inns}
    dates={@occupancy.first.through(@occupancy.last)}
    links_inns={true}
  />
}

fn grid_inn(inn: InnNights) -> GridInn {
  GridInn {
    id: inn.id,
    name: inn.name,
    town: inn.town,
    km: inn.km,
    nights: inn.nights.map(grid_night),
  }
}

fn grid_night(night: NightBeds) -> GridNight {
  if night.offered == 0 { return GridNight { text: "–", shade: :plain } }
  text = "{night.booked}/{night.offered}"
  if night.booked == night.offered { return GridNight { text, shade: :solid } }
  GridNight { text, shade: if night.booked > 0 { :tinted } else { :plain } }
}
