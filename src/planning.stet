// Puts an agent's request to the search in chains.stet, with the beds that are free now.
part proofs/puzzles

import time { Date }
import server/backend { Now, User }
import ../share/distance { Km }
import ./access
import ./alternatives
import ./calendar
import ./chains { Puzzle }
import ./itinerary { Itinerary, Request }
import ./promises
import ./roles
import ./state { Inn, Route, State }
import ./tour { DailyLimit, NightCount, PartySize, Stop }

pub type Outcome =
  | fits(Itinerary)
  | too_long(Itinerary)  // This is the best chain, and its longest day is over the limit.
  | no_room(List<Date>)  // No inn has room on these nights. If there are none, they don't link up.
  | too_few_inns
  | closed_date
  | no_route

// `free` has a number for each of the plan's `dates`.
pub data InnBeds { key id: Text, name: Text, town: Text, km: Km, free: List<Int> }

pub data Plan {
  request: Request,
  outcome: Outcome,
  alternatives: List<Request> = [],
  dates: List<Date> = [],
  inns: List<InnBeds> = [],
}

// With no start date, the tour starts tomorrow.
export query plan(
  user: User,
  db: State,
  now: Now,
  party_size: PartySize,
  start: Date?,
  nights: NightCount,
  daily_limit: DailyLimit,
) -> Plan {
  claim succeeds == (roles.with_rank(user.role) is :agent | :organizer)
  claim if succeeds {
    result.request
      == Request { party_size, start: start else result.request.start, nights, daily_limit }
  }

  claim if succeeds
      and db.route is some(route)
      and calendar.is_open(result.request.start, calendar.today(now)) {
    is_right(result.outcome, db, route, result.request)
  }

  access.permit(user, :plan)
  today = calendar.today(now)
  request = Request {
    party_size,
    start: start else calendar.days_after(today, 1),
    nights,
    daily_limit,
  }

  route = db.route else return Plan { request, outcome: :no_route }
  if not calendar.is_open(request.start, today) { return Plan { request, outcome: :closed_date } }

  outcome = outcome_of(db, route, request)
  dates = calendar.dates_from(request.start, nights)
  inns = access.all_inns(db, user).map(((id, inn)) => free_beds(db, id, inn, dates))
  if outcome is :fits(_) { return Plan { request, outcome, dates, inns } }
  others = alternatives.for_request(db, route, request, today)
  Plan { request, outcome, alternatives: others, dates, inns }
}

fn free_beds(db: State, id: Str, inn: Inn, dates: [Date]) -> InnBeds {
  free = dates.map(date => db.beds_free(id, date))
  InnBeds { id, name: inn.name, town: inn.town, km: inn.km, free }
}

// A chain is offered just when there's one within the party's limit, and any that's shown is best.
spec fn is_right(outcome: Outcome, db: State, route: Route, request: Request) -> Bool {
  (outcome is :fits(_)) == promises.has_chain(db, route, request, request.daily_limit.units)
    and match outcome {
      :fits(shown) | :too_long(shown) => promises.shows_best_chain(db, route, request, shown)
      else => every limit: Int { not promises.has_chain(db, route, request, limit) }
    }
}

fn outcome_of(db: State, route: Route, request: Request) -> Outcome {
  claim is_right(result, db, route, request)

  stops = best_stops(db, route, request) else return why_no_chain(db, request)
  best = Itinerary(db, request, route, stops)
  prove best.is_within_limit() == promises.can_ride(route, stops, request.daily_limit.units)
  if best.is_within_limit() { :fits(best) } else { :too_long(best) }
}

// Returns the chain with the shortest longest day, which may be over the party's limit.
pub fn best_stops(db: State, route: Route, request: Request) -> List<Stop>? {
  claim if result is some(stops) { promises.is_best_chain(db, route, request, stops) }
  claim if result is none {
    every limit: Int { not promises.has_chain(db, route, request, limit) }
  }

  inns = db.inns_in_order()
  puzzle = db.puzzle(inns, route, request.start, request.nights, request.party_size)
  solution = puzzle.solve()
  prove every rival: List<Stop> {
    every limit: Int {
      if promises.is_chain(db, route, request, rival, limit) {
        solution is some(best) and best.longest_day <= limit
      }
    }
  } by {
    no_chain_is_missed(db, route, request, inns, puzzle, rival, limit)
  }

  best = try solution
  stops = best.chain.map(index => {
    (inn_id, inn) = inns[index]
    Stop { inn_id, inn: inn.name, town: inn.town, km: inn.km }
  })

  proof same_days(db, route, request, inns, puzzle, best.chain, stops, best.longest_day)
  stops
}

fn why_no_chain(db: State, request: Request) -> Outcome {
  claim result is :too_few_inns | :no_room(_)

  inns = db.inns_in_order()
  if Set.of(inns.map(((_, inn)) => inn.km.units)).size < request.nights { return :too_few_inns }
  :no_room(calendar.dates_from(request.start, request.nights).filter(date => {
    inns.all(((id, _)) => db.beds_free(id, date) < request.party_size)
  }))
}
