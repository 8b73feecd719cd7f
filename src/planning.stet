// Puts an agent's request to the search in chains.stet, with the beds that are free now. Where a
// tour is being changed, that's `own`, and its beds count as free too.
part proofs/puzzles

import time { Date }
import server/backend { Now, User }
import ../share/distance { Km }
import ./access
import ./alternatives
import ./calendar
import ./chains { Puzzle }
import ./itinerary { Itinerary, Request }
import ./promises
import ./roles
import ./state { Inn, Route, State }
import ./tour { DailyLimit, NightCount, PartySize, Stop, Tour }

pub type Outcome =
  | fits(Itinerary)
  | too_long(Itinerary)  // This is the best chain, and its longest day is over the limit.
  | no_room(List<Date>)  // No inn has room on these nights. If there are none, they don't link up.
  | too_few_inns
  | closed_date
  | no_route

// `free` has a number for each of the plan's `dates`.
pub data InnBeds { key id: Text, name: Text, town: Text, km: Km, free: List<Int> }

pub data Plan {
  request: Request,
  outcome: Outcome,
  alternatives: List<Request> = [],
  dates: List<Date> = [],
  inns: List<InnBeds> = [],
}

// With no start date, the tour starts tomorrow.
export query plan(
  user: User,
  db: State,
  now: Now,
  party_size: PartySize,
  start: Date?,
  nights: NightCount,
  daily_limit: DailyLimit,
) -> Plan {
  claim succeeds == (roles.with_rank(user.role) is :agent | :organizer)
  claim if succeeds {
    result.request
      == Request { party_size, start: start else result.request.start, nights, daily_limit }
  }

  claim if succeeds
      and db.route is some(route)
      and calendar.is_open(result.request.start, calendar.today(now)) {
    is_right(result.outcome, db, route, result.request, own: none)
  }

  access.permit(user, :plan)
  today = calendar.today(now)
  request = Request {
    party_size,
    start: start else calendar.days_after(today, 1),
    nights,
    daily_limit,
  }

  answer(db, user, today, request, own: none)
}

pub fn answer(db: State, user: User, today: Date, request: Request, own: Tour?) -> Plan {
  claim if roles.with_rank(user.role) is :agent | :organizer { succeeds }
  claim if succeeds { result.request == request }
  claim if succeeds and db.route is some(route) and calendar.is_open(request.start, today) {
    is_right(result.outcome, db, route, request, own)
  }

  route = db.route else return Plan { request, outcome: :no_route }
  if not calendar.is_open(request.start, today) { return Plan { request, outcome: :closed_date } }

  outcome = outcome_of(db, route, request, own)
  dates = calendar.dates_from(request.start, request.nights)
  inns = access.all_inns(db, user).map(((id, inn)) => free_beds(db, id, inn, dates, own))
  if outcome is :fits(_) { return Plan { request, outcome, dates, inns } }
  others = alternatives.for_request(db, route, request, today, own)
  Plan { request, outcome, alternatives: others, dates, inns }
}

fn free_beds(db: State, id: Str, inn: Inn, dates: [Date], own: Tour?) -> InnBeds {
  free = dates.map(date => db.beds_free(id, date, own))
  InnBeds { id, name: inn.name, town: inn.town, km: inn.km, free }
}

// A chain is offered just when there's one within the party's limit, and any that's shown is best.
pub spec fn is_right(
  outcome: Outcome,
  db: State,
  route: Route,
  request: Request,
  own: Tour?,
) -> Bool {
  (outcome is :fits(_)) == promises.has_chain(db, route, request, request.daily_limit.units, own)
    and match outcome {
      :fits(shown) | :too_long(shown) => promises.shows_best_chain(db, route, request, shown, own)
      else => every limit: Int { not promises.has_chain(db, route, request, limit, own) }
    }
}

fn outcome_of(db: State, route: Route, request: Request, own: Tour?) -> Outcome {
  claim is_right(result, db, route, request, own)

  stops = best_stops(db, route, request, own) else return why_no_chain(db, request, own)
  best = Itinerary(db, request, route, stops)
  prove best.is_within_limit() == promises.can_ride(route, stops, request.daily_limit.units)
  if best.is_within_limit() { :fits(best) } else { :too_long(best) }
}

// A chain as it's saved, and as an agent is shown it.
pub data Chain { route: Route, stops: List<Stop>, shown: Itinerary }

// Returns the chain to book, or to change `own` to, if there's one within the party's limit. Fails
// if a tour can't start on that date.
pub fn chain_to_save(db: State, today: Date, request: Request, own: Tour?) -> Chain? {
  claim succeeds == calendar.is_open(request.start, today)
  claim if succeeds and result is some(chain) {
    db.route == chain.route
      and promises.is_best_chain(db, chain.route, request, chain.stops, own)
      and promises.can_ride(chain.route, chain.stops, request.daily_limit.units)
      and promises.shows(chain.shown, chain.route, request, chain.stops)
  }

  claim if succeeds and result is none and db.route is some(described) {
    not promises.has_chain(db, described, request, request.daily_limit.units, own)
  }

  calendar.check_open(request.start, today)
  route = try db.route
  stops = try best_stops(db, route, request, own)
  shown = Itinerary(db, request, route, stops)
  prove shown.is_within_limit() == promises.can_ride(route, stops, request.daily_limit.units)
  if shown.is_within_limit() { Chain { route, stops, shown } } else { none }
}

// Returns the chain with the shortest longest day, which may be over the party's limit.
fn best_stops(db: State, route: Route, request: Request, own: Tour?) -> List<Stop>? {
  claim if result is some(stops) { promises.is_best_chain(db, route, request, stops, own) }
  claim if result is none {
    every limit: Int { not promises.has_chain(db, route, request, limit, own) }
  }

  inns = db.inns_in_order()
  puzzle = db.puzzle(inns, route, request.start, request.nights, request.party_size, own)
  solution = puzzle.solve()
  prove every rival: List<Stop> {
    every limit: Int {
      if promises.is_chain(db, route, request, rival, limit, own) {
        solution is some(best) and best.longest_day <= limit
      }
    }
  } by {
    no_chain_is_missed(db, route, request, inns, puzzle, rival, limit, own)
  }

  best = try solution
  stops = best.chain.map(index => {
    (inn_id, inn) = inns[index]
    Stop { inn_id, inn: inn.name, town: inn.town, km: inn.km }
  })

  proof same_days(db, route, request, inns, puzzle, best.chain, stops, best.longest_day, own)
  stops
}

fn why_no_chain(db: State, request: Request, own: Tour?) -> Outcome {
  claim result is :too_few_inns | :no_room(_)

  inns = db.inns_in_order()
  if Set.of(inns.map(((_, inn)) => inn.km.units)).size < request.nights { return :too_few_inns }
  :no_room(calendar.dates_from(request.start, request.nights).filter(date => {
    inns.all(((id, _)) => db.beds_free(id, date, own) < request.party_size)
  }))
}
