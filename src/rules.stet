// The rules that every change to the saved data has to follow, whichever mutation, job or sign-up
// made it. They're listed first, by how we know that they hold, and then defined by their subject.
// If a check fails, nothing is saved. state.tests breaks each check on purpose.
part of state

pub State is saved_state.Stored {
  keeps_members = true
  keeps_jobs = true
  staff_role = Role.organizer.rank()  // The lowest rank for an export that takes `Staff`.

  fn rules(before: State, after: State, edit tx: saved_state.Tx) {
    // A new table won't compile until it's listed here, as a reminder to give it rules.
    State {
      names: _,
      route: _,
      inns: _,
      offers: _,
      tours: _,
      changes: _,
      given_up: _,
      parties: _,
    } = after

    today = calendar.today(tx.now)
    proved_and_checked(before, after, edit tx, today)
    only_checked(before, after, edit tx, today)

    // These are proved and never run, but all except the last are backed up by a check with code of
    // its own. Only state.tests skips them, as package.stet ensures. They have to stay here, since
    // the helper's `proved require` lines only reach the mutations if this function has one too.
    if not tx.skips_proof {
      proved require promises.overbooks_no_inn(before, after)
      proved require if promises.are_inns_on_route(before) { promises.are_inns_on_route(after) }
      proved require promises.keeps_unfinished_places(before, after, today)
      proved require promises.books_best_chains(before, after)
      proved require promises.changes_to_best_chains(before, after)
      proved require promises.records_given_up(before, after)
    }
  }

  // These are checked after every change, and the first two back up proved rules above. They hold
  // of all the rows, so a new release also checks the rows that it starts with.
  fn invariants(before: State, after: State, edit checks: saved_state.Checks) {
    checks.guard_rule(
      "every inn lies between the start and the finish",
      inns_are_on_route(before, after),
    )
    checks.guard_rule("no inn has more guests than beds", guests_have_beds(before, after))
    checks.guard_rule("every tour has a party, which its agent owns", parties_match(before, after))
  }
}

// `keeps_rule` checks each of these as the server runs, and `proved require` has it proved that no
// mutation can fail that check.
fn proved_and_checked(before: State, after: State, edit tx: saved_state.Tx, today: Date) {
  route_rule = tx.keeps_rule(
    "only the organizer changes the route",
    is_organizer(tx) or leaves_route_alone(before, after, tx),
  )
  proved require route_rule

  beds_rule = tx.keeps_rule(
    "only its keeper or the organizer sets an inn's beds",
    is_organizer(tx) or sets_only_own_beds(before, after, tx),
  )
  proved require beds_rule

  booking_rule = tx.keeps_rule(
    "only agents book tours, each in their own name",
    books_in_own_name(before, after, tx),
  )
  proved require booking_rule

  agent_rule = tx.keeps_rule(
    "only its agent or the organizer changes a tour",
    is_organizer(tx) or changes_only_own_tours(before, after, tx),
  )
  proved require agent_rule

  naming_rule = tx.keeps_rule(
    "only an enabled innkeeper is named on an inn",
    names_only_innkeepers(before, after, tx),
  )
  proved require naming_rule

  handover_rule = tx.keeps_rule(
    "a change of keeper changes no beds and no tour",
    has_same_keepers(before, after) or has_same_beds_and_tours(before, after),
  )
  proved require handover_rule

  tour_rule = tx.keeps_rule(
    "all that can happen to a booked tour is that it's canceled, or changed on record",
    only_cancels_or_revises(before, after, tx),
  )
  proved require tour_rule

  history_rule = tx.keeps_rule(
    "a tour's history only gains the changes that are made",
    history_is_true(before, after),
  )
  proved require history_rule

  deadline_rule = tx.keeps_rule(
    "a tour isn't booked, changed or canceled after its start date",
    is_in_time(before, after, today),
  )
  proved require deadline_rule

  past_rule =
    tx.keeps_rule("the beds of a past night can't be changed", past_is_fixed(before, after, today))
  proved require past_rule
}

// No proof says that these checks pass. The last two back up proved rules in `State.rules`.
fn only_checked(before: State, after: State, edit tx: saved_state.Tx, today: Date) {
  tx.guard_rule(
    "only the organizer sets someone else's name",
    is_organizer(tx) or sets_only_own_name(before, after, tx),
  )
  tx.guard_rule("no inn is left with a former keeper", has_no_former_keeper(after, tx))
  tx.guard_rule("a tour is booked or changed to the best chain", has_best_chains(before, after))
  tx.guard_rule(
    "an unfinished tour's inns and finish stay where they are",
    moves_no_place(before, after) or unfinished_tours_have_places(after, today),
  )
}

// ## Who may change what

fn is_organizer(tx: saved_state.Tx) -> Bool { tx.role >= Role.organizer.rank() }

fn sets_only_own_name(before: State, after: State, tx: saved_state.Tx) -> Bool {
  after.names.all_changes(before.names, (member_id, _, _) => member_id == tx.user_id)
}

// Taking a former keeper off an inn doesn't count, since the server does that as it starts.
fn leaves_route_alone(before: State, after: State, tx: saved_state.Tx) -> Bool {
  after.route == before.route and after.inns.all_changes(before.inns, (_, old_inn, new_inn) => {
    inn = old_inn else return false
    not is_valid_keeper(tx.members, inn.keeper_id) and new_inn == Inn { ..inn, keeper_id: none }
  })
}

fn sets_only_own_beds(before: State, after: State, tx: saved_state.Tx) -> Bool {
  after.offers.all_changes(before.offers, ((inn_id, _), _, _) => {
    tx.role == Role.innkeeper.rank() and after.inns.get(inn_id)?.keeper_id == tx.user_id
  })
}

fn books_in_own_name(before: State, after: State, tx: saved_state.Tx) -> Bool {
  may_book = is_organizer(tx) or tx.role == Role.agent.rank()
  after.tours.all_new_values(
    before.tours,
    tour => tour.agent_id,
    id => id == tx.user_id and may_book,
  )
}

// Someone who loses their role is still named on their tours, so an id isn't enough.
fn changes_only_own_tours(before: State, after: State, tx: saved_state.Tx) -> Bool {
  is_agent = tx.role == Role.agent.rank()
  after.tours.all_old_rows(before.tours, tour => is_agent and tour.agent_id == tx.user_id)
    and after.parties.all_old_rows(before.parties, party => is_agent and party.owner == tx.user_id)
}

// ## Who keeps an inn

// An inn needn't have a keeper. This is apart from the mutations' own test, so that it checks that.
fn is_valid_keeper(accounts: members.Members, keeper_id: Text?) -> Bool {
  id = keeper_id else return true
  accounts.get(id) is some(member) and member.role == Role.innkeeper.rank() and not member.disabled
}

fn names_only_innkeepers(before: State, after: State, tx: saved_state.Tx) -> Bool {
  after.inns.all_new_values(
    before.inns,
    inn => inn.keeper_id,
    id => is_valid_keeper(tx.members, id),
  )
}

// This reads every inn, since a rule isn't told whose account has changed.
fn has_no_former_keeper(after: State, tx: saved_state.Tx) -> Bool {
  after.inns.all().values().all(inn => is_valid_keeper(tx.members, inn.keeper_id))
}

fn has_same_keepers(before: State, after: State) -> Bool {
  after.inns.all_changes(before.inns, (_, old_inn, new_inn) => {
    old_inn is none or new_inn is none or old_inn?.keeper_id == new_inn?.keeper_id
  })
}

fn has_same_beds_and_tours(before: State, after: State) -> Bool {
  after.offers.all_changes(before.offers, (_, _, _) => false)
    and after.tours.all_changes(before.tours, (_, _, _) => false)
    and after.parties.all_changes(before.parties, (_, _, _) => false)
}

// ## What may happen to a tour

fn only_cancels_or_revises(before: State, after: State, tx: saved_state.Tx) -> Bool {
  after.tours.all_changes(before.tours, (id, old_tour, new_tour) => {
    booked = old_tour else return true
    tour = new_tour else return false
    tour == Tour { ..booked, is_canceled: true }
      or (is_next_revision(booked, tour)
        and after.changes.get((id, tour.revision))
          == Change { at: tx.now, user_id: tx.user_id, before: booked, after: tour })
  })
}

fn history_is_true(before: State, after: State) -> Bool {
  after.changes.all_changes(before.changes, ((id, revision), old_change, change) => {
    old_change is none
      and change is some(added)
      and before.tours.get(id) == added.before
      and after.tours.get(id) == added.after
      and is_next_revision(added.before, added.after)
      and revision == added.after.revision
  })
}

// A change neither cancels a tour nor brings one back, and leaves it with its agent.
fn is_next_revision(booked: Tour, changed: Tour) -> Bool {
  changed.revision == booked.revision + 1
    and changed.agent_id == booked.agent_id
    and not booked.is_canceled
    and not changed.is_canceled
}

fn is_in_time(before: State, after: State, today: Date) -> Bool {
  after.tours.all_changes(before.tours, (_, old_tour, new_tour) => {
    (old_tour?.start else today) >= today and (new_tour?.start else today) >= today
  })
}

fn has_best_chains(before: State, after: State) -> Bool {
  after.tours.all_changes(before.tours, (_, old_tour, new_tour) => {
    tour = new_tour else return true
    (old_tour is not none and tour.is_canceled)
      or (after.has_places_of(tour) and not after.has_better_chain(tour))
  })
}

// Whether this saved tour could have had a shorter longest day, with its own beds and the free
// ones. This follows the places that shorter days would reach, and shares no code with the search.
fn State.has_better_chain(self, tour: Tour) -> Bool {
  (inns, longest) = (@inns.all().to_list(), tour.longest_day())
  var places: List<Km> = [0]
  for night, stop in tour.stops {
    reached = inns.filter(((id, inn)) => {
      places.any(place => 0 < inn.km - place < longest)
        and (id == stop.inn_id or @spare_beds(id, tour.date_of(night)) >= tour.party_size)
    })

    places = reached.map(((_, inn)) => Km(inn.km))
  }

  places.any(place => 0 < tour.route.length - place < longest)
}

fn parties_match(before: State, after: State) -> Bool {
  after.tours.all_changes(before.tours, (id, _, _) => after.party_matches(id))
    and after.parties.all_changes(before.parties, (id, _, _) => after.party_matches(id))
}

fn State.party_matches(self, tour_id: Str) -> Bool {
  @parties.get(tour_id)?.owner == @tours.get(tour_id)?.agent_id
}

// ## Where the inns are

fn inns_are_on_route(before: State, after: State) -> Bool {
  length = after.route?.length else 0
  if after.route != before.route { return after.inns.all().values().all(inn => inn.km < length) }
  after.inns.all_new_values(before.inns, inn => inn.km, km => km < length)
}

// Most changes move nothing, and this saves them from reading every unfinished tour.
fn moves_no_place(before: State, after: State) -> Bool {
  after.route?.length == before.route?.length
    and after.inns.all_changes(before.inns, (_, old_inn, new_inn) => old_inn?.km == new_inn?.km)
}

// This goes by the index, so it can't share a mistake with the mutations' `unfinished_tours`.
fn unfinished_tours_have_places(after: State, today: Date) -> Bool {
  after.tours.all_by(it => it.last_day).from(today).values().all(tour => after.has_places_of(tour))
}

// Whether the tour's inns and its finish are where it says that they are.
fn State.has_places_of(self, tour: Tour) -> Bool {
  @route?.length == tour.route.length
    and tour.stops.all(stop => @inns.get(stop.inn_id)?.km == stop.km)
}

// ## Beds

fn past_is_fixed(before: State, after: State, today: Date) -> Bool {
  after.offers.all_changes(before.offers, ((inn_id, date), _, _) => {
    date >= today or not after.inns.has(inn_id)
  })
}

// An inn could be overbooked by a new or a changed tour, or by a lower offer.
fn guests_have_beds(before: State, after: State) -> Bool {
  tours_fit = after.tours.all_changes(before.tours, (_, _, changed) => {
    tour = changed else return true
    for night, stop in tour.stops {
      if after.is_overbooked(stop.inn_id, tour.date_of(night)) { return false }
    }

    true
  })

  tours_fit
    and after.offers.all_changes(
      before.offers,
      ((inn_id, date), _, _) => not after.is_overbooked(inn_id, date),
    )
}

// A removed inn's offers go with it, though its past tours stay.
fn State.is_overbooked(self, inn_id: Str, date: Date) -> Bool {
  @inns.has(inn_id) and @spare_beds(inn_id, date) < 0
}

// This reads the total that the store keeps, so it can't share a mistake with `beds_free`, which
// the mutations go by.
fn State.spare_beds(self, inn_id: Str, date: Date) -> Int {
  (@offers.get((inn_id, date)) else 0) - @tours.sum_by(it => it.beds, (inn_id, date))
}
