// The rules that every change to the saved data has to follow. state.tests breaks each on purpose.
part of state

pub State is saved_state.Stored {
  keeps_members = true
  keeps_jobs = true
  staff_role = Role.organizer.rank()  // The lowest rank for an export that takes `Staff`.

  // This runs after every change, whichever mutation, job or sign-up made it. If a rule is broken,
  // nothing is saved.
  fn rules(before: State, after: State, edit tx: saved_state.Tx) {
    State { names, route, inns, offers, tours, parties } = after
    is_organizer = tx.role >= Role.organizer.rank()

    only_own_name = names.all_changes(before.names, (member_id, _, _) => member_id == tx.user_id)
    tx.guard_rule("only the organizer sets someone else's name", only_own_name or is_organizer)

    is_same_route = route == before.route and inns.all_changes(before.inns, (_, _, _) => false)
    kept_route =
      tx.keeps_rule("only the organizer changes the route", is_organizer or is_same_route)
    proved require kept_route

    only_own_beds = offers.all_changes(before.offers, ((inn_id, _), _, _) => {
      inns.get(inn_id)?.keeper_id == tx.user_id
    })

    kept_beds = tx.keeps_rule(
      "only its keeper or the organizer sets an inn's beds",
      is_organizer or only_own_beds,
    )
    proved require kept_beds

    today = calendar.today(tx.now)
    past_is_fixed = offers.all_changes(before.offers, ((inn_id, date), _, _) => {
      date >= today or not inns.has(inn_id)
    })

    tx.guard_rule("the beds of a past night can't be changed", past_is_fixed)

    is_booked_by_agent = tours.all_new_values(
      before.tours,
      tour => tour.agent_id,
      id => {
        id == tx.user_id and (is_organizer or tx.role == Role.agent.rank())
      },
    )
    kept_agents =
      tx.keeps_rule("only agents book tours, each in their own name", is_booked_by_agent)
    proved require kept_agents

    only_own_tours = tours.all_old_rows(before.tours, tour => tour.agent_id == tx.user_id)
      and parties.all_old_rows(before.parties, party => party.owner == tx.user_id)
    kept_own_tours = tx.keeps_rule(
      "only its agent or the organizer changes a tour",
      is_organizer or only_own_tours,
    )
    proved require kept_own_tours

    is_only_canceled = tours.all_changes(before.tours, (_, old_tour, new_tour) => {
      booked = old_tour else return true
      new_tour == Tour { ..booked, is_canceled: true }
    })

    kept_tours =
      tx.keeps_rule("all that can happen to a booked tour is that it's canceled", is_only_canceled)
    proved require kept_tours

    is_in_time = tours.all_changes(before.tours, (_, _, tour) => (tour?.start else today) >= today)
    tx.guard_rule("a tour isn't booked or canceled after its start date", is_in_time)

    is_best = tours.all_changes(before.tours, (_, old_tour, new_tour) => {
      tour = new_tour else return true
      old_tour is not none or (after.has_places_of(tour) and not after.has_better_chain(tour))
    })

    tx.guard_rule("a tour is booked on the best chain", is_best)

    places_stay =
      is_same_route or after.unfinished_tours(today).all(tour => after.has_places_of(tour))
    tx.guard_rule("an unfinished tour's inns and finish stay where they are", places_stay)
  }

  // These hold of all the rows, so a new release also tests them on the rows that it starts with.
  fn invariants(before: State, after: State, edit checks: saved_state.Checks) {
    State { route, inns, offers, tours, parties, .. } = after

    length = route?.length else 0
    inns_are_on_route = if route == before.route {
      inns.all_new_values(before.inns, inn => inn.km, km => km < length)
    } else {
      inns.all().values().all(inn => inn.km < length)
    }

    checks.guard_rule("every inn lies between the start and the finish", inns_are_on_route)

    // An inn can be overbooked by a new tour, or by a lower offer. A removed inn's offers go with
    // it.
    tours_have_beds = tours.all_changes(before.tours, (_, _, tour) => {
      tour.map(saved => after.has_beds_for(saved)) else true
    })

    offers_cover_guests = offers.all_changes(before.offers, ((inn_id, date), _, _) => {
      after.beds_free(inn_id, date) >= 0 or not inns.has(inn_id)
    })

    checks.guard_rule("no inn has more guests than beds", tours_have_beds and offers_cover_guests)

    is_paired = tours.all_changes(
      before.tours,
      (id, _, tour) => parties.get(id)?.owner == tour?.agent_id,
    )
      and parties.all_changes(
        before.parties,
        (id, _, party) => party?.owner == tours.get(id)?.agent_id,
      )
    checks.guard_rule("every tour has a party, which its agent owns", is_paired)
  }
}

fn State.has_beds_for(self, tour: Tour) -> Bool {
  for night, stop in tour.stops {
    if @inns.has(stop.inn_id) and @beds_free(stop.inn_id, tour.date_of(night)) < 0 { return false }
  }

  true
}

// Whether the tour's inns and its finish are where it says that they are.
fn State.has_places_of(self, tour: Tour) -> Bool {
  @route?.length == tour.route.length
    and tour.stops.all(stop => @inns.get(stop.inn_id)?.km == stop.km)
}

// Whether this saved tour could have had a shorter longest day, with its own beds and the free
// ones.
fn State.has_better_chain(self, tour: Tour) -> Bool {
  var puzzle = @puzzle(tour.route, tour.start, tour.nights, tour.party_size)
  for index, (inn_id, _) in @inns_in_order() {
    night = tour.stops.find_where(stop => stop.inn_id == inn_id) else continue
    puzzle.inns[index].free_beds[night] += tour.party_size
  }

  puzzle.chain_within(tour.longest_day().units - 1) is not none
}
