// What an agent can offer a party whose request has no chain. Each alternative changes one thing,
// by as little as it can, and never the party's size.
import time { Date }
import ../share/distance { Km }
import ../share/limits { most_nights }
import ./calendar
import ./chains { Lodging, Puzzle }
import ./itinerary { Request }
import ./state { Route, State }
import ./tour { DailyLimit, NightCount, Tour }

const days_to_try = 14

// Every start date and number of nights that's tried is within this stretch of nights, so its free
// beds are counted just once.
data Stretch { first: Date, puzzle: Puzzle }

pub fn for_request(
  db: State,
  route: Route,
  request: Request,
  today: Date,
  own: Tour?,
) -> List<Request> {
  first = calendar.days_after(request.start, -days_to_try)
  nights = days_to_try + max(days_to_try + request.nights, most_nights)
  stretch = Stretch {
    first,
    puzzle: db.puzzle(db.inns_in_order(), route, first, nights, request.party_size, own),
  }

  options: List<Request?> = [
    other_start(stretch, request, today, step: -1),
    other_start(stretch, request, today, step: 1),
    other_nights(stretch, request),
    higher_limit(stretch, request),
  ]

  options.filter_map(option => option)
}

fn other_start(stretch: Stretch, request: Request, today: Date, step: Int) -> Request? {
  for days in 1..=days_to_try {
    moved = Request { ..request, start: calendar.days_after(request.start, days * step) }
    if calendar.is_open(moved.start, today) and stretch.fits(moved) { return moved }
  }

  none
}

fn other_nights(stretch: Stretch, request: Request) -> Request? {
  for change in 1..most_nights {
    for count in [request.nights + change, request.nights - change] {
      changed = Request { ..request, nights: NightCount.of(count) else continue }
      if stretch.fits(changed) { return changed }
    }
  }

  none
}

fn higher_limit(stretch: Stretch, request: Request) -> Request? {
  best = try stretch.puzzle_for(request).solve()
  Request { ..request, daily_limit: try DailyLimit.of(Km.units(best.longest_day)) }
}

fn Stretch.fits(self, request: Request) -> Bool {
  @puzzle_for(request).chain_within(request.daily_limit.units) is not none
}

fn Stretch.puzzle_for(self, request: Request) -> Puzzle {
  skipped = time.days_between(@first, request.start)
  inns = @puzzle.inns.map(inn => {
    Lodging { at: inn.at, free_beds: inn.free_beds[skipped..skipped + request.nights] }
  })

  Puzzle { inns, finish: @puzzle.finish, nights: request.nights, party_size: request.party_size }
}
