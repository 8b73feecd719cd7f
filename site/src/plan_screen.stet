// Where an agent describes a party, and is shown its best chain. The request is in the address, so
// Back returns to an earlier one and a link shares it.
import icons { Icon }
import page
import router
import time { Date }
import ../../share/distance { figure }
import ../../src/itinerary { Request }
import ../../src/planning { Plan }
import ../../src/tour { DailyLimit, NightCount, PartySize }
import ./booking { Offer }
import ./free_beds { FreeBeds }
import ./itinerary_view { ItineraryView }
import ./layout { Field, Shell }
import ./no_chain { NoChain }

view PlanScreen(
  people: PartySize = 4,
  start: Date? = none,
  nights: NightCount = 6,
  limit: DailyLimit = 75,
) at "/plan" in Shell {
  live plan = await Server.planning.plan(people, start, nights, limit)

  <title>"Plan a tour"</title>
  <header>
    <hgroup>
      <h1>"Plan a tour"</h1>
      <p>"Find the inns that keep the party's longest day as short as it can be."</p>
    </hgroup>
  </header>
  <Planner plan={@plan}>
    if @plan.outcome is :fits(best) { <Offer chain={best}/> }
  </Planner>
}

// Once the form has been edited, the answer below it is for another request, so it can't be booked.
// `tour_id` is the tour that's being changed, if one is, and `children` say what can be done next.
pub view Planner(plan: Plan, tour_id: Text? = none, children: view()) {
  var is_edited = false

  <RequestForm request={plan.request} tour_id={tour_id} is_edited={edit @is_edited}/>
  <div class="stack roomy outcome" inert={@is_edited} key={address_of(plan.request, tour_id)}>
    <NoChain plan={plan} tour_id={tour_id}/>
    children()
    if plan.outcome is :fits(best) | :too_long(best) { <ItineraryView itinerary={best}/> }
    if not plan.inns.is_empty() { <FreeBeds plan={plan}/> }
  </div>
}

pub fn address_of(request: Request, tour_id: Text?) -> Href {
  Request { party_size, start, nights, daily_limit } = request
  limit = figure(daily_limit)
  match tour_id {
    some(id) => "/tours/{id}/change?people={party_size}&start={start}&nights={nights}&limit={limit}"
    none => "/plan?people={party_size}&start={start}&nights={nights}&limit={limit}"
  }
}

// What's in the form's fields.
data Entries { party_size: Text, start: Text, nights: Text, daily_limit: Text }

fn Entries.of(request: Request) -> Entries {
  Entries {
    party_size: "{request.party_size}",
    start: "{request.start}",
    nights: "{request.nights}",
    daily_limit: figure(request.daily_limit),
  }
}

// When Back draws a form anew, Stet puts back what was last typed in it, which is for some other
// plan. So this one stays from plan to plan, and has a new key each time that its screen is opened.
view RequestForm(request: Request, tour_id: Text?, edit is_edited: Bool) {
  var visit = page.uuid()
  var entries = Entries.of(request)

  fn show_plan() {
    // A date field takes no new value while someone is typing in it.
    if @is_edited and @entries.start != "{request.start}" { Window.focus("find") }
    @entries = Entries.of(request)
    @is_edited = false
  }

  task follow_plan {
    restart on request

    show_plan()
  }

  // Two addresses may have the same plan.
  task follow_history {
    restart on router.url

    if router.arrival is :back_forward { show_plan() }
  }

  fn search(wanted: Request) {
    if wanted == request { @is_edited = false } else { router.push(address_of(wanted, tour_id)) }
  }

  <form
    class="card request"
    key={@visit}
    autocomplete="off"
    data-never-store=""
    on.input={@is_edited = true}
    on.submit={search(form)}
  >
    <Field label="People" name="party_size" type="number" value={edit @entries.party_size} required/>
    <Field label="Start date" name="start" type="date" value={edit @entries.start} required/>
    <Field label="Nights" name="nights" type="number" value={edit @entries.nights} required/>
    <Field
      label="Daily limit in km"
      name="daily_limit"
      type="number"
      step="0.1"
      value={edit @entries.daily_limit}
      required
    />
    <button id="find" class.primary={@is_edited}><Icon name={icons.search}/>"Find the chain"</button>
  </form>
}
