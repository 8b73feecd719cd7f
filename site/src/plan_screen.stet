// Where an agent describes a party, and is shown its best chain. The request is in the address, so
// Back returns to an earlier one and a link shares it.
import icons { Icon }
import router
import time { Date }
import ../../share/distance { figure }
import ../../src/itinerary { Request }
import ../../src/planning { Plan }
import ../../src/tour { DailyLimit, NightCount, PartySize }
import ./booking { Offer }
import ./free_beds { FreeBeds }
import ./itinerary_view { ItineraryView }
import ./layout { Field, Shell }
import ./no_chain { NoChain }

view PlanScreen(
  people: PartySize = 4,
  start: Date? = none,
  nights: NightCount = 6,
  limit: DailyLimit = 75,
) at "/plan" in Shell {
  live plan = await Server.planning.plan(people, start, nights, limit)

  <title>"Plan a tour"</title>
  <header>
    <hgroup>
      <h1>"Plan a tour"</h1>
      <p>"Find the inns that keep the party's longest day as short as it can be."</p>
    </hgroup>
  </header>
  <Planner plan={@plan} key={address_of(@plan.request, tour_id: none)}>
    if @plan.outcome is :fits(best) { <Offer chain={best}/> }
  </Planner>
}

// Once the form has been edited, the answer below it is for another request, so it can't be booked.
// `tour_id` is the tour that's being changed, if one is, and `children` say what can be done next.
pub view Planner(plan: Plan, tour_id: Text? = none, children: view()) {
  var is_edited = false

  <RequestForm request={plan.request} tour_id={tour_id} is_edited={edit @is_edited}/>
  <div class="stack roomy outcome" inert={@is_edited}>
    <NoChain plan={plan} tour_id={tour_id}/>
    children()
    if plan.outcome is :fits(best) | :too_long(best) { <ItineraryView itinerary={best}/> }
    if not plan.inns.is_empty() { <FreeBeds plan={plan}/> }
  </div>
}

pub fn address_of(request: Request, tour_id: Text?) -> Href {
  Request { party_size, start, nights, daily_limit } = request
  limit = figure(daily_limit)
  match tour_id {
    some(id) => "/tours/{id}/change?people={party_size}&start={start}&nights={nights}&limit={limit}"
    none => "/plan?people={party_size}&start={start}&nights={nights}&limit={limit}"
  }
}

view RequestForm(request: Request, tour_id: Text?, edit is_edited: Bool) {
  fn search(wanted: Request) {
    if wanted == request { @is_edited = false } else { router.push(address_of(wanted, tour_id)) }
  }

  <form
    class="card request"
    data-never-store=""
    on.input={@is_edited = true}
    on.submit={search(form)}
  >
    <Field label="People" name="party_size" type="number" value="{request.party_size}" required/>
    <Field label="Start date" name="start" type="date" value="{request.start}" required/>
    <Field label="Nights" name="nights" type="number" value="{request.nights}" required/>
    <Field
      label="Daily limit in km"
      name="daily_limit"
      type="number"
      step="0.1"
      value={figure(request.daily_limit)}
      required
    />
    <button class.primary={@is_edited}><Icon name={icons.search}/>"Find the chain"</button>
  </form>
}
