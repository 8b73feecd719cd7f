// A bar for each day's ride, against the party's limit.
import locale
import ../../share/distance { figure, in_km, Km }
import ../../src/itinerary { Day, Itinerary }

const most_days_across_paper = 8

pub fn longest_day(itinerary: Itinerary) -> Km {
  itinerary.days.map(day => day.distance).max() else 0
}

pub view RideChart(itinerary: Itinerary) {
  live limit = itinerary.request.daily_limit
  live longest = longest_day(itinerary)

  // A limit that's far above every day would flatten the bars, so it's left off the chart.
  live shows_limit = @limit <= @longest * 2
  live top = if @shows_limit { max(@limit, @longest) } else { @longest }

  // On paper, the days are shared evenly among as few rows as they need.
  live rows = itinerary.days.size.ceil_div(most_days_across_paper)

  <figure class="card">
    <figcaption>
      <h2>"Kilometers each day"</h2>
      if @longest > @limit {
        <span class="key"><i class="swatch over"></i>"Over the limit"</span>
      } else {
        <span class="key"><i class="swatch longest"></i>"Longest day"</span>
      }
      if @shows_limit {
        <span class="key"><i class="limit"></i>"Limit of {in_km(@limit)}"</span>
      }
    </figcaption>
    <div class="scroller">
      <ol
        class="chart"
        class.several-rows={@rows > 1}
        style.--days-in-row={itinerary.days.size.ceil_div(@rows)}
      >
        for day in itinerary.days {
          <li>
            <div class="plot">
              if @shows_limit {
                <div class="limit" style.bottom="{percent(@limit, @top)}%"></div>
              }
              <Bar
                day={day}
                top={@top}
                class.longest={day.distance == @longest}
                class.over={day.distance > @limit}
              />
            </div>
            <span class="place">{day.to}</span>
            <small>{locale.date(day.date, :month_and_day)}</small>
          </li>
        }
      </ol>
    </div>
  </figure>
}

view Bar(day: Day, top: Km, ...div) {
  <div
    class="bar"
    style.height="{percent(day.distance, top)}%"
    data-tip="Day {day.number}: {day.from} to {day.to}, {in_km(day.distance)}"
    ...
  >
    <span>{figure(day.distance)}</span>
  </div>
}

fn percent(part: Km, whole: Km) -> F64 { F64(part.units * 1000 / whole.units) / 10.0 }
