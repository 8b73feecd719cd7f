// Tells an agent why a request has no chain, and what would have one.
import icons { Icon }
import locale
import time { Date }
import ../../share/distance { in_km }
import ../../src/itinerary { Request }
import ../../src/planning { Plan }
import ./choices { Choices }
import ./ride_chart { longest_day }
import ./words

pub view NoChain(plan: Plan, choices: Choices) {
  (title, detail) = explain(plan) else return

  <div class="verdict refused" role="status">
    <Icon name={icons.triangle_alert}/>
    <hgroup><h2>{title}</h2><p>{detail}</p></hgroup>
    if not plan.alternatives.is_empty() {
      <div class="row alternatives">
        "Any one of these would work:"
        for i, other in plan.alternatives key i {
          <a class="button" href={choices.taking(other).address()}>
            {difference(plan.request, other)}
          </a>
        }
      </div>
    }
  </div>
}

fn explain(plan: Plan) -> (Text, Text)? {
  request = plan.request
  match plan.outcome {
    :fits(_) => none
    :too_long(best) => (
      "No chain keeps every day within {in_km(request.daily_limit)}",
      "With the beds that are free, the best one has a day of {in_km(longest_day(best))}.",
    )
    :no_room(dates) => ("There aren't enough beds", shortage(request.party_size, dates))
    :too_few_inns => (
      "That's too many nights",
      "The party moves on every day, and the route doesn't have enough places to stop.",
    )
    :closed_date => ("A tour can't start on that date", "Choose one from today to two years ahead.")
    :no_route => ("There's no route yet", "The organizer hasn't described it.")
  }
}

fn shortage(party_size: Int, full_nights: [Date]) -> Text {
  if full_nights.is_empty() {
    return "Some inn has room on each night, but they don't come in order along the route."
  }

  dates = full_nights.map(date => locale.date(date, :month_and_day))
  "No inn has {words.beds(party_size)} free on {locale.list(dates)}."
}

fn difference(asked: Request, other: Request) -> Text {
  if other.start != asked.start { return "Start on {words.short_date(other.start)}" }
  if other.nights != asked.nights { return "Take {words.nights(other.nights)}" }
  "Allow {in_km(other.daily_limit)} a day"
}
