// What the spec's words mean, in terms of the saved rows alone. Only claims use these, and they use
// no index and none of the server's helpers, so that a slip in the code can't also change what it's
// held to.
import time { Date }
import ./state { State }
import ./tour { Tour }

// ## Guests and beds

// Whether the tour has a stop at this inn on this date, even if it has been canceled.
pub spec fn visits(tour: Tour, inn_id: Str, date: Date) -> Bool {
  tour.stops.get(time.days_between(tour.start, date))?.inn_id == inn_id
}

pub spec fn beds_taken(tour: Tour, inn_id: Str, date: Date) -> Int {
  if visits(tour, inn_id, date) and not tour.is_canceled { tour.party_size } else { 0 }
}

pub spec fn guests(db: State, inn_id: Str, date: Date) -> Int {
  db.tours.sum(tour => beds_taken(tour, inn_id, date))
}

pub spec fn beds(db: State, inn_id: Str, date: Date) -> Int { db.offers.row((inn_id, date)) else 0 }
