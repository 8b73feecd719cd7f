// Where an agent plans and confirms a change to a booked tour. A value that isn't in the address is
// the tour's own.
import calls
import icons { Icon }
import router
import time { Date }
import widgets/toasts
import ../../share/distance { in_km }
import ../../src/changes { ChangePlan, Proposal }
import ../../src/itinerary { Difference, Itinerary }
import ../../src/tour { DailyLimit, NightCount, PartySize }
import ./choices { Choices, TourToChange, Value }
import ./difference { NightList, Values }
import ./layout { Shell }
import ./plan_screen { Planner }
import ./ride_chart { longest_day }
import ./words

view ChangeScreen(
  id: Text,
  people: PartySize? = none,
  start: Date? = none,
  nights: NightCount? = none,
  limit: DailyLimit? = none,
) at "/tours/{id}/change" in Shell {
  live shown = await Server.changes.plan(id, people, start, nights, limit)
  live tour = TourToChange { id, booked: @shown.booked.request }
  live altered = Value.all.filter(value => match value {
    :party_size => people is not none
    :start => start is not none
    :nights => nights is not none
    :daily_limit => limit is not none
  })

  <title>"Change the tour for {@shown.party}"</title>
  <header>
    <hgroup>
      <h1>"Change the tour for {@shown.party}"</h1>
      <p>"Its own beds count as free here, and it keeps them until you confirm."</p>
    </hgroup>
    <a class="button" href="/tours/{id}">"Back to the tour"</a>
  </header>
  <Planner
    plan={@shown.plan}
    choices={Choices.of(@shown.plan.request, tour: @tour, altered: @altered)}
  >
    <Answer id={id} shown={@shown}/>
  </Planner>
}

// This lasts for as long as one plan is open.
view Answer(id: Text, shown: ChangePlan) {
  var first_revision = shown.revision

  if shown.changes_nothing {
    <NothingToChange/>
    return
  }

  if shown.plan.outcome is :fits(chain) {
    <Offer
      proposal={Proposal { tour_id: id, revision: shown.revision, chain }}
      first_revision={@first_revision}
    />
  }
  if shown.plan.outcome is :fits(chain) | :too_long(chain) and shown.nights is some(difference) {
    <Comparison booked={shown.booked} chain={chain} nights={difference}/>
  }
}

view NothingToChange() {
  <div class="verdict" role="status">
    <Icon name={icons.info}/>
    <hgroup>
      <h2>"There's nothing to change"</h2>
      <p>"The tour has these values already, and no other chain has a shorter longest day."</p>
    </hgroup>
  </div>
}

// If the chain or the tour changes while it's shown, the next press is stopped.
view Offer(proposal: Proposal, first_revision: Int) {
  live decision = calls.deciding_on(proposal)

  // The decision misses a change to the tour that has brought this offer.
  var is_unexpected = proposal.revision != first_revision

  fn confirm() {
    if @is_unexpected {
      @is_unexpected = false
      fail calls.invalid("This tour has changed since you opened it. Look again, and then confirm.")
    }

    await Server.changes.confirm(@decision.seen)
    toasts.show("The tour is changed.", kind: :success)
    router.push("/tours/{proposal.tour_id}")
  }

  <div class="verdict" role="status">
    <Icon name={icons.circle_check}/>
    <hgroup>
      <h2>"There are beds every night"</h2>
      <p>{words.summary(proposal.chain.request)}</p>
    </hgroup>
    <button class="primary" on.click={await confirm()}>"Confirm the change"</button>
  </div>
}

view Comparison(booked: Itinerary, chain: Itinerary, nights: Difference) {
  <section class="card stack comparison">
    <h2>"What would change"</h2>
    <p class="longest">{longest_days(booked, chain)}</p>
    <Values before={booked.request} after={chain.request}/>
    <div class="columns">
      <NightList label="Kept" tone="muted" nights={nights.kept}/>
      <NightList label="New" tone="success" nights={nights.gained}/>
      <NightList label="Given up" tone="danger" nights={nights.given_up}/>
    </div>
  </section>
}

fn longest_days(booked: Itinerary, chain: Itinerary) -> Text {
  (before, after) = (longest_day(booked), longest_day(chain))
  if before == after { return "The longest day stays at {in_km(after)}." }
  direction = if after < before { "down" } else { "up" }
  "The longest day goes {direction} from {in_km(before)} to {in_km(after)}."
}
