// Where an agent describes a party, and is shown its best chain. The request is in the address, so
// Back returns to an earlier one and a link shares it.
import icons { Icon }
import locale
import router
import time { Date }
import ../../share/distance { figure, in_km }
import ../../src/itinerary { Request }
import ../../src/planning { Plan }
import ../../src/tour { DailyLimit, NightCount, PartySize }
import ./booking { Offer }
import ./itinerary_view { ItineraryView }
import ./layout { Field, Shell }
import ./ride_chart { longest_day }
import ./words

view PlanScreen(
  people: PartySize = 4,
  start: Date? = none,
  nights: NightCount = 6,
  limit: DailyLimit = 75,
) at "/plan" in Shell {
  live plan = await Server.planning.plan(people, start, nights, limit)

  <title>"Plan a tour"</title>
  <header>
    <hgroup>
      <h1>"Plan a tour"</h1>
      <p>"Find the inns that keep the party's longest day as short as it can be."</p>
    </hgroup>
  </header>
  <RequestForm request={@plan.request} key={address_of(@plan.request)}/>
  <Outcome plan={@plan} key={address_of(@plan.request)}/>
}

pub fn address_of(request: Request) -> Href {
  Request { party_size, start, nights, daily_limit } = request
  "/plan?people={party_size}&start={start}&nights={nights}&limit={figure(daily_limit)}"
}

view RequestForm(request: Request) {
  fn search(wanted: Request) { router.push(address_of(wanted)) }

  <form class="card request" on.submit={search(form)}>
    <Field label="People" name="party_size" type="number" value="{request.party_size}" required/>
    <Field label="Start date" name="start" type="date" value="{request.start}" required/>
    <Field label="Nights" name="nights" type="number" value="{request.nights}" required/>
    <Field
      label="Daily limit in km"
      name="daily_limit"
      inputmode="decimal"
      value={figure(request.daily_limit)}
      required
    />
    <button><Icon name={icons.search}/>"Find the chain"</button>
  </form>
}

view Outcome(plan: Plan) {
  live request = plan.request

  match plan.outcome {
    :fits(best) => {
      <Offer chain={best}/>
      <ItineraryView itinerary={best}/>
    }
    :too_long(best) => {
      <NoChain title="No chain keeps every day within {in_km(@request.daily_limit)}">
        "With the beds that are free, the best chain has a day of {in_km(longest_day(best))}. It's shown below."
      </NoChain>
      <ItineraryView itinerary={best}/>
    }
    :no_room(dates) => <NoChain title="There aren't enough beds">
      if dates.is_empty() {
        "Some inn has room on each night, but they don't come in order along the route."
      } else {
        "No inn has {words.beds(@request.party_size)} free on {locale.list(dates.map(date => locale.date(date, :month_and_day)))}."
      }
    </NoChain>
    :too_few_inns => <NoChain title="That's too many nights">
      "The party moves on every day, and the route doesn't have {@request.nights.with_noun("place", "places")} to stop."
    </NoChain>
    :closed_date => <NoChain title="A tour can't start on that date">
      "Choose one from today to two years ahead."
    </NoChain>
    :no_route => <NoChain title="There's no route yet">
      "The organizer hasn't described it."
    </NoChain>
  }
}

view NoChain(title: Str, children: view()) {
  <div class="verdict refused" role="status">
    <Icon name={icons.triangle_alert}/>
    <hgroup><h2>{title}</h2><p>children()</p></hgroup>
  </div>
}
