// A tour's figures, its chart and its days, for a plan and for a booked tour alike.
import extra/data_table
import ../../share/distance { in_km, Km }
import ../../src/itinerary { Day, Itinerary }
import ./ride_chart { longest_day, RideChart }
import ./words

pub view ItineraryView(itinerary: Itinerary) {
  <Figures itinerary={itinerary}/>
  <RideChart itinerary={itinerary}/>
  <DayTable days={itinerary.days}/>
}

view Figures(itinerary: Itinerary) {
  last = itinerary.days.last() else return
  longest = longest_day(itinerary)
  spare = itinerary.request.daily_limit - longest

  <dl class="stats">
    <div>
      <dt>"Longest day"</dt>
      <dd class="longest-figure">{in_km(longest)}</dd>
      if spare < 0 {
        <dd class="danger">"{in_km(-spare)} over the limit"</dd>
      } else if spare == 0 {
        <dd>"Right at the limit"</dd>
      } else {
        <dd>"{in_km(spare)} under the limit"</dd>
      }
    </div>
    <div>
      <dt>"Average day"</dt>
      <dd>{in_km(last.km.div(last.number, :half_up))}</dd>
      <dd>"{in_km(last.km)} in {last.number} days"</dd>
    </div>
    <div>
      <dt>"Finishes"</dt>
      <dd>{words.short_date(last.date)}</dd>
      <dd>"in {last.to}"</dd>
    </div>
  </dl>
}

view DayTable(days: List<Day>) {
  live columns = [
    data_table.column("date", "Day", sortable: false, width: 150),
    data_table.column("to", "Ride", sortable: false, cell_class: "wrap"),
    data_table.column("distance", "Distance", sortable: false),
    data_table.column("inn", "Night at", sortable: false, cell_class: "wrap"),
    data_table.column("phone", "Phone", sortable: false, cell_class: "wrap"),
  ]
  live table = data_table.table(days, day => "{day.number}", @columns, is_paged: false)

  <data_table.Table table={@table} label="Day by day" class="days">
    view cell(day, field) {
      match field {
        "date" => <span>
          <span class="day-number">{day.number}</span>
          <span class="date">{words.short_date(day.date)}</span>
        </span>
        "to" => <span class="ride">"{day.from} → {day.to}"</span>
        "distance" => <span class="distance">{in_km(day.distance)}</span>
        "phone" => if not day.phone.is_blank() { <span class="phone muted">{day.phone}</span> }
        else => if day.inn is some(inn) {
          <strong>{inn}</strong>
        } else {
          <span class="muted">"Finish"</span>
        }
      }
    }
  </data_table.Table>
}
