// Where an agent plans and confirms a change to a booked tour. A value that isn't in the address is
// the tour's own.
import calls
import icons { Icon }
import router
import time { Date }
import widgets/toasts
import ../../share/distance { in_km }
import ../../src/changes { ChangePlan, Proposal }
import ../../src/itinerary { Difference, Itinerary }
import ../../src/tour { DailyLimit, NightCount, PartySize }
import ./chain_fits { ChainFits }
import ./choices { Choices, TourToChange, Value }
import ./difference { NightList, Values }
import ./layout { Shell }
import ./plan_screen { Planner }
import ./ride_chart { longest_day }

view ChangeScreen(
  id: Text,
  people: PartySize? = none,
  start: Date? = none,
  nights: NightCount? = none,
  limit: DailyLimit? = none,
) at "/tours/{id}/change" in Shell {
  live shown = await Server.changes.plan(id, people, start, nights, limit)
  live tour = TourToChange { id, booked: @shown.booked.request }
  live altered = Value.all.filter(value => match value {
    :party_size => people is not none
    :start => start is not none
    :nights => nights is not none
    :daily_limit => limit is not none
  })

  <title>"Change the tour for {@shown.party}"</title>
  <header>
    <hgroup>
      <h1>"Change the tour for {@shown.party}"</h1>
      <p>"Its own beds count as free here, and it keeps them until you confirm."</p>
    </hgroup>
    <a class="button" href="/tours/{id}">"Back to the tour"</a>
  </header>
  <Planner
    plan={@shown.plan}
    choices={Choices.of(@shown.plan.request, tour: @tour, altered: @altered)}
  >
    <Answer id={id} shown={@shown}/>
  </Planner>
}

// This lasts for as long as one plan is open.
view Answer(id: Text, shown: ChangePlan) {
  var opening_revision = shown.revision

  if shown.changes_nothing {
    <NothingToChange/>
    return
  }

  if shown.plan.outcome is :fits(chain) {
    <ChangeOffer
      proposal={Proposal { tour_id: id, revision: shown.revision, chain }}
      comes_with_change={shown.revision != @opening_revision}
    />
  }
  if shown.plan.outcome is :fits(chain) | :too_long(chain) and shown.nights is some(difference) {
    <Comparison booked={shown.booked} chain={chain} nights={difference}/>
  }
}

view NothingToChange() {
  <div class="verdict" role="status">
    <Icon name={icons.info}/>
    <hgroup>
      <h2>"There's nothing to change"</h2>
      <p>"The tour has these values already, and no other chain has a shorter longest day."</p>
    </hgroup>
  </div>
}

// A change that the person may not have noticed stops their next press, in one of two ways:
// - If the chain or the tour changes while this offer is shown, `decision` stops it.
// - If the plan had no chain, or nothing to change, someone else's change to the tour can be what
//   makes this offer appear. A decision only knows of later changes, so `needs_warning` stops it.
view ChangeOffer(proposal: Proposal, comes_with_change: Bool) {
  live decision = calls.deciding_on(proposal)
  var needs_warning = comes_with_change

  fn warn_once() {
    if not @needs_warning { return }
    @needs_warning = false
    fail calls.invalid("This tour has changed since you opened it. Look again, and then confirm.")
  }

  fn confirm() {
    warn_once()
    await Server.changes.confirm(@decision.seen)
    toasts.show("The tour is changed.", kind: :success)
    router.push("/tours/{proposal.tour_id}")
  }

  <ChainFits request={proposal.chain.request}>
    <button class="primary" on.click={await confirm()}>"Confirm the change"</button>
  </ChainFits>
}

view Comparison(booked: Itinerary, chain: Itinerary, nights: Difference) {
  <section class="card stack comparison">
    <h2>"What would change"</h2>
    <p class="longest">{longest_days(booked, chain)}</p>
    <Values before={booked.request} after={chain.request}/>
    <div class="columns">
      <NightList label="Kept" tone="muted" nights={nights.kept}/>
      <NightList label="New" tone="success" nights={nights.gained}/>
      <NightList label="Given up" tone="danger" nights={nights.given_up}/>
    </div>
  </section>
}

fn longest_days(booked: Itinerary, chain: Itinerary) -> Text {
  (before, after) = (longest_day(booked), longest_day(chain))
  if before == after { return "The longest day stays at {in_km(after)}." }
  direction = if after < before { "down" } else { "up" }
  "The longest day goes {direction} from {in_km(before)} to {in_km(after)}."
}
