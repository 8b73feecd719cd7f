// Where an agent describes a party, and is shown its best chain. The request is in the address, so
// Back returns to an earlier one and a link shares it.
import time { Date }
import ../../src/planning { Plan }
import ../../src/tour { DailyLimit, NightCount, PartySize }
import ./booking { BookingOffer }
import ./choices { Choices }
import ./free_beds { FreeBeds }
import ./itinerary_view { ItineraryView }
import ./layout { Shell }
import ./no_chain { NoChain }
import ./request_form { RequestForm }

view PlanScreen(
  people: PartySize = 4,
  start: Date? = none,
  nights: NightCount = 6,
  limit: DailyLimit = 75,
) at "/plan" in Shell {
  live plan = await Server.planning.plan(people, start, nights, limit)

  <title>"Plan a tour"</title>
  <header>
    <hgroup>
      <h1>"Plan a tour"</h1>
      <p>"Find the inns that keep the party's longest day as short as it can be."</p>
    </hgroup>
  </header>
  <Planner plan={@plan} choices={Choices.of(@plan.request)}>
    if @plan.outcome is :fits(best) { <BookingOffer chain={best}/> }
  </Planner>
}

// Once the form has been edited, the answer below it is for another request, so it can't be booked.
// `children` say what can be done next.
pub view Planner(plan: Plan, choices: Choices, children: view()) {
  var is_edited = false

  <RequestForm choices={choices} is_edited={edit @is_edited}/>
  <div class="stack roomy outcome" inert={@is_edited} key={choices.address()}>
    <NoChain plan={plan} choices={choices}/>
    children()
    if plan.outcome is :fits(best) | :too_long(best) { <ItineraryView itinerary={best}/> }
    if not plan.inns.is_empty() { <FreeBeds plan={plan}/> }
  </div>
}
