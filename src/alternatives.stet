// What an agent can offer a party whose request has no chain. Each alternative changes one thing,
// by as little as it can, and never the party's size.
import time { Date }
import ../share/distance { Km }
import ../share/limits { most_nights }
import ./calendar
import ./itinerary { Request }
import ./state { Route, State }
import ./tour { DailyLimit, NightCount }

const days_to_try = 14

pub fn for_request(db: State, route: Route, request: Request, today: Date) -> List<Request> {
  options: List<Request?> = [
    other_start(db, route, request, today, step: -1),
    other_start(db, route, request, today, step: 1),
    other_nights(db, route, request),
    higher_limit(db, route, request),
  ]

  options.filter_map(option => option)
}

fn other_start(db: State, route: Route, request: Request, today: Date, step: Int) -> Request? {
  for days in 1..=days_to_try {
    moved = Request { ..request, start: calendar.days_after(request.start, days * step) }
    if calendar.is_open(moved.start, today) and fits(db, route, moved) { return moved }
  }

  none
}

fn other_nights(db: State, route: Route, request: Request) -> Request? {
  for change in 1..most_nights {
    for count in [request.nights + change, request.nights - change] {
      changed = Request { ..request, nights: NightCount.of(count) else continue }
      if fits(db, route, changed) { return changed }
    }
  }

  none
}

fn higher_limit(db: State, route: Route, request: Request) -> Request? {
  best = try db.puzzle(route, request.start, request.nights, request.party_size).solve()
  Request { ..request, daily_limit: try DailyLimit.of(Km.units(best.longest_day)) }
}

fn fits(db: State, route: Route, request: Request) -> Bool {
  puzzle = db.puzzle(route, request.start, request.nights, request.party_size)
  puzzle.chain_within(request.daily_limit.units) is not none
}
