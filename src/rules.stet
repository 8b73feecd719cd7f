// The rules that every change to the saved data has to follow, whichever mutation, job or sign-up
// made it. If one is broken, nothing is saved. state.tests breaks each on purpose.
part of state

pub State is saved_state.Stored {
  keeps_members = true
  keeps_jobs = true
  staff_role = Role.organizer.rank()  // The lowest rank for an export that takes `Staff`.

  fn rules(before: State, after: State, edit tx: saved_state.Tx) {
    State { names, route, inns, offers, tours, changes, given_up, parties } = after
    is_organizer = tx.role >= Role.organizer.rank()
    is_agent = tx.role == Role.agent.rank()
    is_innkeeper = tx.role == Role.innkeeper.rank()

    // ## Who may change what

    only_own_name = names.all_changes(before.names, (member_id, _, _) => member_id == tx.user_id)
    tx.guard_rule("only the organizer sets someone else's name", is_organizer or only_own_name)

    // Taking a former keeper off an inn doesn't count, since the server does that as it starts.
    is_same_route = route == before.route
      and inns.all_changes(before.inns, (_, old_inn, new_inn) => {
        inn = old_inn else return false
        not is_valid_keeper(tx.members, inn.keeper_id) and new_inn == Inn { ..inn, keeper_id: none }
      })

    kept_route =
      tx.keeps_rule("only the organizer changes the route", is_organizer or is_same_route)
    proved require kept_route

    only_own_beds = offers.all_changes(before.offers, ((inn_id, _), _, _) => {
      is_innkeeper and inns.get(inn_id)?.keeper_id == tx.user_id
    })

    kept_beds = tx.keeps_rule(
      "only its keeper or the organizer sets an inn's beds",
      is_organizer or only_own_beds,
    )
    proved require kept_beds

    is_booked_by_agent = tours.all_new_values(
      before.tours,
      tour => tour.agent_id,
      id => id == tx.user_id and (is_organizer or is_agent),
    )
    kept_agents =
      tx.keeps_rule("only agents book tours, each in their own name", is_booked_by_agent)
    proved require kept_agents

    // Someone who loses their role is still named on their tours, so an id isn't enough.
    only_own_tours = tours.all_old_rows(
      before.tours,
      tour => is_agent and tour.agent_id == tx.user_id,
    ) and parties.all_old_rows(before.parties, party => is_agent and party.owner == tx.user_id)
    kept_own_tours = tx.keeps_rule(
      "only its agent or the organizer changes a tour",
      is_organizer or only_own_tours,
    )
    proved require kept_own_tours

    // ## Who keeps an inn

    names_innkeepers =
      inns.all_new_values(before.inns, inn => inn.keeper_id, id => is_valid_keeper(tx.members, id))
    kept_naming = tx.keeps_rule("only an enabled innkeeper is named on an inn", names_innkeepers)
    proved require kept_naming

    // This reads every inn, since a rule isn't told whose account has changed.
    keepers_stay_valid = inns.all().values().all(inn => is_valid_keeper(tx.members, inn.keeper_id))
    tx.guard_rule("no inn is left with a former keeper", keepers_stay_valid)

    has_same_keepers = inns.all_changes(before.inns, (_, old_inn, new_inn) => {
      old_inn is none or new_inn is none or old_inn?.keeper_id == new_inn?.keeper_id
    })

    has_same_beds_and_tours = offers.all_changes(before.offers, (_, _, _) => false)
      and tours.all_changes(before.tours, (_, _, _) => false)
      and parties.all_changes(before.parties, (_, _, _) => false)
    kept_handover = tx.keeps_rule(
      "a change of keeper changes no beds and no tour",
      has_same_keepers or has_same_beds_and_tours,
    )
    proved require kept_handover

    // ## What may happen to tours and beds

    is_canceled_or_changed = tours.all_changes(before.tours, (id, old_tour, new_tour) => {
      booked = old_tour else return true
      tour = new_tour else return false
      tour == Tour { ..booked, is_canceled: true }
        or (is_next_revision(booked, tour)
          and changes.get((id, tour.revision))
            == Change { at: tx.now, user_id: tx.user_id, before: booked, after: tour })
    })

    kept_tours = tx.keeps_rule(
      "all that can happen to a booked tour is that it's canceled, or changed on record",
      is_canceled_or_changed,
    )
    proved require kept_tours

    history_is_true = changes.all_changes(before.changes, ((id, revision), old_change, change) => {
      old_change is none
        and change is some(added)
        and before.tours.get(id) == added.before
        and tours.get(id) == added.after
        and is_next_revision(added.before, added.after)
        and revision == added.after.revision
    })

    kept_history =
      tx.keeps_rule("a tour's history only gains the changes that are made", history_is_true)
    proved require kept_history

    today = calendar.today(tx.now)
    is_in_time = tours.all_changes(before.tours, (_, old_tour, new_tour) => {
      (old_tour?.start else today) >= today and (new_tour?.start else today) >= today
    })

    kept_in_time =
      tx.keeps_rule("a tour isn't booked, changed or canceled after its start date", is_in_time)
    proved require kept_in_time

    is_best = tours.all_changes(before.tours, (_, old_tour, new_tour) => {
      tour = new_tour else return true
      (old_tour is not none and tour.is_canceled)
        or (after.has_places_of(tour) and not after.has_better_chain(tour))
    })

    tx.guard_rule("a tour is booked or changed to the best chain", is_best)

    // This goes by the index, so it can't share a mistake with the mutations' `unfinished_tours`.
    places_stay = is_same_route
      or tours.all_by(it => it.last_day).from(today).values().all(tour => after.has_places_of(tour))
    tx.guard_rule("an unfinished tour's inns and finish stay where they are", places_stay)

    past_is_fixed = offers.all_changes(before.offers, ((inn_id, date), _, _) => {
      date >= today or not inns.has(inn_id)
    })

    kept_past = tx.keeps_rule("the beds of a past night can't be changed", past_is_fixed)
    proved require kept_past

    // ## What no mutation can do, by the saved rows alone
    // These are proved and never run. Only state.tests skips them, as package.stet ensures.

    if not tx.skips_proof {
      // No inn has more guests than beds. A removed inn's offers go with it.
      proved require every inn_id: Text {
        inns.row(inn_id) is none or promises.keeps_beds(before, after, inn_id)
      }

      // An inn at the finish or beyond it would never be offered.
      proved require if promises.are_inns_on_route(before) { promises.are_inns_on_route(after) }

      // So that no party rides to an inn that has gone, or further than it was told.
      proved require every id: Text {
        if before.tours.row(id) is some(tour) and promises.is_unfinished(tour, today) {
          promises.keeps_places(before, after, tour)
        }
      }

      // A new tour has the best chain of the beds that were free. Only the sample books tours in
      // the change that describes the route, and `booking.save` asks the same of each of those.
      proved require before.route is none or every id: Text {
        if before.tours.row(id) is none and tours.row(id) is some(tour) {
          promises.is_best_tour(before, tour, own: none)
        }
      }

      // A changed tour has the best chain of the free beds and its own.
      proved require every id: Text {
        if before.tours.row(id) is some(booked)
            and tours.row(id) is some(tour)
            and tour != booked
            and not tour.is_canceled {
          promises.is_best_tour(before, tour, own: booked)
        }
      }

      // So that no party vanishes from Arrivals, and nothing that it does later shows there.
      proved require every night: (Text, Date, Text) {
        given_up.row(night) == promises.given_up_after(before, after, night)
      }
    }
  }

  // These hold of all the rows, so a new release also tests them on the rows that it starts with.
  fn invariants(before: State, after: State, edit checks: saved_state.Checks) {
    checks.guard_rule(
      "every inn lies between the start and the finish",
      inns_are_on_route(before, after),
    )
    checks.guard_rule("no inn has more guests than beds", guests_have_beds(before, after))
    checks.guard_rule("every tour has a party, which its agent owns", parties_match(before, after))
  }
}

// A change neither cancels a tour nor brings one back, and leaves it with its agent.
fn is_next_revision(booked: Tour, changed: Tour) -> Bool {
  changed.revision == booked.revision + 1
    and changed.agent_id == booked.agent_id
    and not booked.is_canceled
    and not changed.is_canceled
}

// An inn needn't have a keeper. This is apart from the mutations' own test, so that it checks that.
fn is_valid_keeper(accounts: members.Members, keeper_id: Text?) -> Bool {
  id = keeper_id else return true
  accounts.get(id) is some(member) and member.role == Role.innkeeper.rank() and not member.disabled
}

fn inns_are_on_route(before: State, after: State) -> Bool {
  length = after.route?.length else 0
  if after.route != before.route { return after.inns.all().values().all(inn => inn.km < length) }
  after.inns.all_new_values(before.inns, inn => inn.km, km => km < length)
}

// An inn could be overbooked by a new or a changed tour, or by a lower offer.
fn guests_have_beds(before: State, after: State) -> Bool {
  tours_fit = after.tours.all_changes(before.tours, (_, _, changed) => {
    tour = changed else return true
    for night, stop in tour.stops {
      if after.is_overbooked(stop.inn_id, tour.date_of(night)) { return false }
    }

    true
  })

  tours_fit
    and after.offers.all_changes(
      before.offers,
      ((inn_id, date), _, _) => not after.is_overbooked(inn_id, date),
    )
}

// A removed inn's offers go with it, though its past tours stay.
fn State.is_overbooked(self, inn_id: Str, date: Date) -> Bool {
  @inns.has(inn_id) and @spare_beds(inn_id, date) < 0
}

// This reads the total that the store keeps, so it can't share a mistake with `beds_free`, which
// the mutations go by.
fn State.spare_beds(self, inn_id: Str, date: Date) -> Int {
  (@offers.get((inn_id, date)) else 0) - @tours.sum_by(it => it.beds, (inn_id, date))
}

fn parties_match(before: State, after: State) -> Bool {
  after.tours.all_changes(before.tours, (id, _, _) => after.party_matches(id))
    and after.parties.all_changes(before.parties, (id, _, _) => after.party_matches(id))
}

fn State.party_matches(self, tour_id: Str) -> Bool {
  @parties.get(tour_id)?.owner == @tours.get(tour_id)?.agent_id
}

// Whether the tour's inns and its finish are where it says that they are.
fn State.has_places_of(self, tour: Tour) -> Bool {
  @route?.length == tour.route.length
    and tour.stops.all(stop => @inns.get(stop.inn_id)?.km == stop.km)
}

// Whether this saved tour could have had a shorter longest day, with its own beds and the free
// ones. This follows the places that shorter days would reach, and shares no code with the search.
fn State.has_better_chain(self, tour: Tour) -> Bool {
  (inns, longest) = (@inns.all().to_list(), tour.longest_day())
  var places: List<Km> = [0]
  for night, stop in tour.stops {
    reached = inns.filter(((id, inn)) => {
      places.any(place => 0 < inn.km - place < longest)
        and (id == stop.inn_id or @spare_beds(id, tour.date_of(night)) >= tour.party_size)
    })

    places = reached.map(((_, inn)) => Km(inn.km))
  }

  places.any(place => 0 < tour.route.length - place < longest)
}
