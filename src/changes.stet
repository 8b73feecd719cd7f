// Changes a booked tour's size, dates or limit, without letting go of its beds in between.
import calls { Seen }
import time { Date }
import server/backend { Now, Tx, User }
import server/store
import ./access
import ./calendar
import ./itinerary { Difference, Itinerary, Request }
import ./planning { Plan }
import ./promises
import ./state { State }
import ./tour { Change, DailyLimit, GivenUp, NightCount, PartySize, Tour }

const none_left = "No chain fits this change any more. The tour is as it was."

const plan_changed =
  "That plan is out of date. The tour is as it was, so look over the new plan and confirm again."

const tour_changed =
  "This tour has been changed since that plan was shown, so the plan wasn't saved."

const nothing_to_change = "The tour already has those values and that chain."

// `booked` is the tour as it is. `nights` compares that with the plan's chain, if it has one.
pub data ChangePlan {
  party: Text,
  revision: Int,
  booked: Itinerary,
  plan: Plan,
  nights: Difference?,
  changes_nothing: Bool,
}

// A value that's left out is the tour's own.
export query plan(
  user: User,
  db: State,
  now: Now,
  id: Text,
  party_size: PartySize?,
  start: Date?,
  nights: NightCount?,
  daily_limit: DailyLimit?,
) -> ChangePlan {
  claim succeeds
    == (db.tours.row(id) is some(tour) and promises.may_change(user, tour, calendar.today(now)))
  claim if succeeds and db.tours.row(id) is some(tour) {
    result.plan.request == Request {
      party_size: party_size else tour.party_size,
      start: start else tour.start,
      nights: nights else tour.nights,
      daily_limit: daily_limit else tour.daily_limit,
    }
  }

  claim if succeeds
      and db.route is some(route)
      and calendar.is_open(result.plan.request.start, calendar.today(now)) {
    planning.is_right(result.plan.outcome, db, route, result.plan.request, db.tours.row(id))
  }

  today = calendar.today(now)
  saved = tour_to_change(db, user, today, id)
  request = Request {
    party_size: party_size else saved.party_size,
    start: start else saved.start,
    nights: nights else saved.nights,
    daily_limit: daily_limit else saved.daily_limit,
  }

  (booked, found) = (Itinerary.of(db, saved), planning.answer(db, user, today, request, saved))
  chain = match found.outcome {
    :fits(best) | :too_long(best) => some(copy best)
    else => none
  }

  ChangePlan {
    party: access.party_of(db, user, id).name,
    revision: saved.revision,
    nights: chain.map(best => Difference.between(booked, best)),
    changes_nothing: chain is some(best) and is_same(saved, best),
    booked,
    plan: found,
  }
}

// The chain that an agent was shown for a tour, and the revision that the tour had then.
pub data Proposal { tour_id: Text, revision: Int, chain: Itinerary }

// As for a booking, the chain is worked out again here, and the browser's copy is only compared.
export mutation confirm(user: User, edit db: State, edit tx: Tx, seen: Seen<Proposal>) {
  // Just that tour changes, from the revision that was shown to the chain that was shown.
  claim if succeeds {
    db.tours.differs_only_at((old db).tours, seen.value.tour_id)
      and (old db).tours.row(seen.value.tour_id) is some(was)
      and was.revision == seen.value.revision
      and db.tours.row(seen.value.tour_id) is some(saved)
      and saved.revision == was.revision + 1
      and promises.shows(seen.value.chain, saved.route, promises.request_of(saved), saved.stops)
  }

  // A party never loses its beds to a change that's refused.
  claim if fails { identical(db, old db) }

  // No party's details and no inn's offers are touched.
  claim identical(db.parties, (old db).parties) and identical(db.offers, (old db).offers)

  // While the change has a chain, the only refusals are that the plan which was sent is out of
  // date, and that it changes nothing.
  claim if (old db).tours.row(seen.value.tour_id) is some(was)
      and promises.may_change(user, was, calendar.today(tx.now))
      and was.revision == seen.value.revision
      and calendar.is_open(seen.value.chain.request.start, calendar.today(tx.now))
      and (old db).route is some(described)
      and promises.has_chain(
        old db,
        described,
        seen.value.chain.request,
        seen.value.chain.request.daily_limit.units,
        own: was,
      ) {
    Seen.check_unchanged called
      and (succeeds
        or Seen.check_unchanged never returned _
        or promises.shows_same_tour(seen.value.chain, was))
  }

  (id, request, today) = (seen.value.tour_id, seen.value.chain.request, calendar.today(tx.now))
  booked = tour_to_change(db, user, today, id)
  if booked.revision != seen.value.revision { fail calls.invalid(tour_changed) }
  best = planning.chain_to_save(db, today, request, own: booked) else fail calls.invalid(none_left)
  seen.check_unchanged(Proposal { ..seen.value, chain: best.shown }, message: plan_changed)
  if is_same(booked, best.shown) { fail calls.invalid(nothing_to_change) }
  save(edit db, tx, id, booked, booked.changed(request, best.route, best.stops))
}

// The new beds are taken and the old ones freed by the one row, since guests are counted from it.
fn save(edit db: State, tx: Tx, id: Text, before: Tour, after: Tour) {
  proved require db.tours.row(id) == before and promises.is_best_tour(db, after, own: before)
  proved require after.revision != before.revision
  claim promises.keeps_all_beds(old db, db)
  claim every key: (Text, Date, Text) {
    db.given_up.row(key) == promises.given_up_after(old db, db, key)
  }

  db.tours.put(id, after)
  db.changes.insert((id, after.revision), Change { at: tx.now, user_id: tx.user_id, before, after })
  list_given_up(edit db.given_up, id, before, after)
}

// Lists the nights that the tour had, and then takes off those that it has now.
fn list_given_up(
  edit nights: store.Table<(Text, Date, Text), GivenUp>,
  id: Text,
  before: Tour,
  after: Tour,
) {
  claim every key: (Text, Date, Text) {
    if key.2 == id and promises.visits(after, key.0, key.1) {
      nights.row(key) is none
    } else if key.2 == id and promises.visits(before, key.0, key.1) {
      nights.row(key) == promises.night_of(before, key.1)
    } else {
      nights.row(key) == (old nights).row(key)
    }
  }

  for night, stop in before.stops {
    invariant every key: (Text, Date, Text) {
      if key.2 == id and tour.visits_before(before, (key.0, key.1), night) {
        nights.row(key) == promises.night_of(before, key.1)
      } else {
        nights.row(key) == (old nights).row(key)
      }
    }

    was = GivenUp { party_size: before.party_size, ride: before.days()[night] }
    nights.put((stop.inn_id, before.date_of(night), id), was)
  }

  spec listed = nights
  for night, stop in after.stops {
    invariant every key: (Text, Date, Text) {
      if key.2 == id and tour.visits_before(after, (key.0, key.1), night) {
        nights.row(key) is none
      } else {
        nights.row(key) == listed.row(key)
      }
    }

    nights.remove((stop.inn_id, after.date_of(night), id))
  }
}

// A tour that's closed is forbidden, so that an open screen stops offering its plan.
fn tour_to_change(db: State, user: User, today: Date, id: Str) -> Tour {
  claim succeeds == (db.tours.row(id) is some(tour) and promises.may_change(user, tour, today))
  claim if succeeds { db.tours.row(id) == result }

  booked = access.own_tour(db, user, id)
  if booked.is_canceled {
    fail calls.forbidden("This tour is canceled, so it can't be changed.")
  }

  if not booked.can_be_changed(today) {
    fail calls.forbidden(
      "This tour started on {calendar.in_words(booked.start)}, so it can't be changed."
    )
  }

  booked
}

// A new name for the route's start or finish doesn't make a change.
fn is_same(booked: Tour, chain: Itinerary) -> Bool {
  claim result == promises.shows_same_tour(chain, booked)

  chain.request == booked.request()
    and booked.stops.map(stop => some(copy stop.inn_id)) + [none]
      == chain.days.map(day => day.inn_id)
}
