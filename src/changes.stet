// Changes a booked tour's size, dates or limit, without letting go of its beds in between.
import calls
import time { Date }
import server/backend { Now, User }
import ./access
import ./calendar
import ./itinerary { Difference, Itinerary, Request }
import ./planning { Plan }
import ./promises
import ./state { State }
import ./tour { DailyLimit, NightCount, PartySize, Tour }

// `booked` is the tour as it is. `nights` compares that with the plan's chain, if it has one.
pub data ChangePlan {
  party: Text,
  booked: Itinerary,
  plan: Plan,
  nights: Difference?,
  changes_nothing: Bool,
}

// A value that's left out is the tour's own.
export query plan(
  user: User,
  db: State,
  now: Now,
  id: Text,
  party_size: PartySize?,
  start: Date?,
  nights: NightCount?,
  daily_limit: DailyLimit?,
) -> ChangePlan {
  claim succeeds
    == (db.tours.row(id) is some(tour) and promises.may_change(user, tour, calendar.today(now)))
  claim if succeeds and db.tours.row(id) is some(tour) {
    result.plan.request == Request {
      party_size: party_size else tour.party_size,
      start: start else tour.start,
      nights: nights else tour.nights,
      daily_limit: daily_limit else tour.daily_limit,
    }
  }

  claim if succeeds
      and db.route is some(route)
      and calendar.is_open(result.plan.request.start, calendar.today(now)) {
    planning.is_right(result.plan.outcome, db, route, result.plan.request, db.tours.row(id))
  }

  today = calendar.today(now)
  saved = tour_to_change(db, user, today, id)
  request = Request {
    party_size: party_size else saved.party_size,
    start: start else saved.start,
    nights: nights else saved.nights,
    daily_limit: daily_limit else saved.daily_limit,
  }

  (booked, found) = (Itinerary.of(db, saved), planning.answer(db, user, today, request, saved))
  chain = match found.outcome {
    :fits(best) | :too_long(best) => some(copy best)
    else => none
  }

  ChangePlan {
    party: access.party_of(db, user, id).name,
    nights: chain.map(best => Difference.between(booked, best)),
    changes_nothing: chain is some(best) and is_same(booked, best),
    booked,
    plan: found,
  }
}

fn tour_to_change(db: State, user: User, today: Date, id: Str) -> Tour {
  claim succeeds == (db.tours.row(id) is some(tour) and promises.may_change(user, tour, today))
  claim if succeeds { db.tours.row(id) == result }

  booked = access.own_tour(db, user, id)
  if booked.is_canceled {
    fail calls.invalid("This tour is canceled, so it can't be changed.")
  }

  if booked.start < today {
    fail calls.invalid(
      "This tour started on {calendar.in_words(booked.start)}, so it can't be changed."
    )
  }

  booked
}

// A new name for the route's start or finish doesn't make a change.
fn is_same(booked: Itinerary, chain: Itinerary) -> Bool {
  booked.request == chain.request
    and booked.days.map(day => day.inn_id) == chain.days.map(day => day.inn_id)
}
