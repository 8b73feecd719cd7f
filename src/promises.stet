// What the spec's words mean, in terms of the saved rows alone. Only claims use these. They use no
// index, and no helper of the server's but the table of roles, so that a slip in the code can't
// also change what it's held to.
import time { Date }
import server/backend { User }
import server/members { Members }
import ./itinerary { Itinerary, Request }
import ./roles
import ./state { Inn, Route, State }
import ./tour { GivenUp, Stop, Tour }

// ## Guests and beds

// Whether the tour has a stop at this inn on this date, even if it has been canceled.
pub spec fn visits(tour: Tour, inn_id: Str, date: Date) -> Bool {
  tour.stops.get(time.days_between(tour.start, date))?.inn_id == inn_id
}

pub spec fn beds_taken(tour: Tour, inn_id: Str, date: Date) -> Int {
  if visits(tour, inn_id, date) and not tour.is_canceled { tour.party_size } else { 0 }
}

pub spec fn guests(db: State, inn_id: Str, date: Date) -> Int {
  db.tours.sum(tour => beds_taken(tour, inn_id, date))
}

pub spec fn beds(db: State, inn_id: Str, date: Date) -> Int {
  if inn_id.size > Size.max_items() { return 0 }  // A proof's text can be longer than any real id.
  db.offers.row((inn_id, date)) else 0
}

// Here and below, `own` is the tour that's being changed, if one is. Its beds count as free.
pub spec fn free_beds(db: State, inn_id: Str, date: Date, own: Tour?) -> Int {
  own_beds = if own is some(tour) { beds_taken(tour, inn_id, date) } else { 0 }
  beds(db, inn_id, date) - guests(db, inn_id, date) + own_beds
}

// Whether the inn still has a bed for every guest, on each night that it had one before. An inn
// starts out with no guests, so one that every change keeps this for is never overbooked.
pub spec fn keeps_beds(before: State, after: State, inn_id: Str) -> Bool {
  every date: Date {
    if guests(before, inn_id, date) <= beds(before, inn_id, date) {
      guests(after, inn_id, date) <= beds(after, inn_id, date)
    }
  }
}

pub spec fn keeps_all_beds(before: State, after: State) -> Bool {
  every inn_id: Text { keeps_beds(before, after, inn_id) }
}

// A removed inn's offers go with it.
pub spec fn overbooks_no_inn(before: State, after: State) -> Bool {
  every inn_id: Text {
    after.inns.row(inn_id) is none or keeps_beds(before, after, inn_id)
  }
}

// ## Where the inns are

// An inn at the finish or beyond it would never be offered. Its type puts it after the start.
pub spec fn are_inns_on_route(db: State) -> Bool {
  every id: Text {
    if db.inns.row(id) is some(inn) { db.route is some(route) and inn.km < route.length }
  }
}

// Whether the party has yet to ride its last day, or is riding it.
pub spec fn is_unfinished(tour: Tour, today: Date) -> Bool {
  not tour.is_canceled and time.days_between(tour.start, today) <= tour.stops.size
}

// Whether the tour's inns and the finish are still there, at the distances that they had before.
pub spec fn keeps_places(before: State, after: State, tour: Tour) -> Bool {
  (before.route is none or after.route?.length == before.route?.length)
    and every stop in tour.stops {
      if before.inns.row(stop.inn_id) is some(inn) { after.inns.row(stop.inn_id)?.km == inn.km }
    }
}

// So that no party rides to an inn that has gone, or further than it was told.
pub spec fn keeps_unfinished_places(before: State, after: State, today: Date) -> Bool {
  every id: Text {
    if before.tours.row(id) is some(tour) and is_unfinished(tour, today) {
      keeps_places(before, after, tour)
    }
  }
}

// ## Who keeps an inn

pub spec fn has_former_keeper(inn: Inn, accounts: Members) -> Bool {
  inn.keeper_id is some(id)
    and not (accounts.get(id) is some(member)
      and roles.with_rank(member.role) is :innkeeper
      and not member.disabled)
}

// Whether the inns of former keepers now have none, and nothing else about any inn has changed.
pub spec fn drops_former_keepers(before: State, after: State, accounts: Members) -> Bool {
  every id: Text {
    if before.inns.row(id) is some(inn) and has_former_keeper(inn, accounts) {
      after.inns.row(id) == Inn { ..inn, keeper_id: none }
    } else {
      after.inns.row(id) == before.inns.row(id)
    }
  }
}

// ## Chains

// Whether the party can stay at this stop on this night of their tour.
pub spec fn has_room(db: State, request: Request, night: Int, stop: Stop, own: Tour?) -> Bool {
  db.inns.row(stop.inn_id)?.km == stop.km
    and request.start.plus_days(night) is some(date)
    and request.party_size <= free_beds(db, stop.inn_id, date, own)
}

// Where a party is after some days, in hundreds of meters from the start.
pub spec fn place_after(route: Route, stops: [Stop], days: Int) -> Int {
  if days <= 0 {
    0
  } else if days <= stops.size {
    stops[days - 1].km.units
  } else {
    route.length.units
  }
}

// Whether each day moves forward, by at most `limit` hundreds of meters.
pub spec fn can_ride(route: Route, stops: [Stop], limit: Int) -> Bool {
  every day in 0..=stops.size {
    0 < place_after(route, stops, day + 1) - place_after(route, stops, day) <= limit
  }
}

pub spec fn has_rooms(db: State, request: Request, stops: [Stop], own: Tour?) -> Bool {
  stops.size == request.nights
    and every night, stop in stops { has_room(db, request, night, stop, own) }
}

pub spec fn is_chain(
  db: State,
  route: Route,
  request: Request,
  stops: [Stop],
  limit: Int,
  own: Tour?,
) -> Bool {
  has_rooms(db, request, stops, own) and can_ride(route, stops, limit)
}

// Whatever limit some chain keeps to, this one keeps to as well.
pub spec fn is_best_chain(
  db: State,
  route: Route,
  request: Request,
  stops: [Stop],
  own: Tour?,
) -> Bool {
  is_chain(db, route, request, stops, route.length.units, own) and every rival: List<Stop> {
    every limit: Int {
      if is_chain(db, route, request, rival, limit, own) { can_ride(route, stops, limit) }
    }
  }
}

pub spec fn has_chain(db: State, route: Route, request: Request, limit: Int, own: Tour?) -> Bool {
  any stops: List<Stop> { is_chain(db, route, request, stops, limit, own) }
}

// ## What an agent is shown

// Whether these are the stop's inn's own name, town and phone. The town is the one that was booked
// if the inn has moved, and a removed inn has what was booked and no phone.
pub spec fn names_inn(db: State, stop: Stop, name: Str, town: Str, phone: Str) -> Bool {
  match db.inns.row(stop.inn_id) {
    some(inn) => name == inn.name
      and phone == inn.phone
      and town == if inn.km == stop.km { inn.town } else { stop.town }
    none => name == stop.inn and town == stop.town and phone == ""
  }
}

// Whether the itinerary has this request, and this chain's inns, dates and distances.
pub spec fn shows(shown: Itinerary, route: Route, request: Request, stops: [Stop]) -> Bool {
  shown.request == request
    and shown.days.size == stops.size + 1
    and every index, day in shown.days {
      day.inn_id == stops.get(index)?.inn_id
        and time.days_between(request.start, day.date) == index
        and day.km.units == place_after(route, stops, index + 1)
        and day.distance.units
          == place_after(route, stops, index + 1) - place_after(route, stops, index)
    }
}

pub spec fn shows_best_chain(
  db: State,
  route: Route,
  request: Request,
  shown: Itinerary,
  own: Tour?,
) -> Bool {
  any stops: List<Stop> {
    is_best_chain(db, route, request, stops, own) and shows(shown, route, request, stops)
  }
}

// Whether the itinerary has the tour's own values and inns.
pub spec fn shows_same_tour(shown: Itinerary, tour: Tour) -> Bool {
  shown.request == request_of(tour)
    and shown.days.size == tour.stops.size + 1
    and every index, day in shown.days { day.inn_id == tour.stops.get(index)?.inn_id }
}

// ## Booking

pub spec fn request_of(tour: Tour) -> Request {
  Request {
    party_size: tour.party_size,
    start: tour.start,
    nights: tour.nights,
    daily_limit: tour.daily_limit,
  }
}

// Whether the tour rides the saved route by the best chain that these beds allow, within its limit.
pub spec fn is_best_tour(db: State, tour: Tour, own: Tour?) -> Bool {
  db.route == tour.route
    and is_best_chain(db, tour.route, request_of(tour), tour.stops, own)
    and can_ride(tour.route, tour.stops, tour.daily_limit.units)
}

// Whether each new tour has the best chain of the beds that were free. Only the sample books tours
// in the change that describes the route, and `booking.save` asks the same of each of those.
pub spec fn books_best_chains(before: State, after: State) -> Bool {
  before.route is none or every id: Text {
    if before.tours.row(id) is none and after.tours.row(id) is some(tour) {
      is_best_tour(before, tour, own: none)
    }
  }
}

// ## Changing a tour

// Whether each changed tour has the best chain of the free beds and its own.
pub spec fn changes_to_best_chains(before: State, after: State) -> Bool {
  every id: Text {
    if before.tours.row(id) is some(booked)
        and after.tours.row(id) is some(tour)
        and tour != booked
        and not tour.is_canceled {
      is_best_tour(before, tour, own: booked)
    }
  }
}

// So that no party vanishes from Arrivals, and nothing that it does later shows there.
pub spec fn records_given_up(before: State, after: State) -> Bool {
  every night: (Text, Date, Text) {
    after.given_up.row(night) == given_up_after(before, after, night)
  }
}

// What's saved for an inn, a date and a tour once a mutation is over. A change that gives the night
// up lists it as it was, one that has the night takes it off, and nothing else touches it.
pub spec fn given_up_after(before: State, after: State, night: (Text, Date, Text)) -> GivenUp? {
  (inn_id, date, tour_id) = night
  if before.tours.row(tour_id) is some(was)
      and after.tours.row(tour_id) is some(tour)
      and tour.revision != was.revision {
    if visits(tour, inn_id, date) { return none }
    if visits(was, inn_id, date) { return night_of(was, date) }
  }

  before.given_up.row(night)
}

// The party's size, and how far it rides on this date.
pub spec fn night_of(tour: Tour, date: Date) -> GivenUp {
  day = time.days_between(tour.start, date)
  ride = (tour.stops.get(day)?.km else tour.route.length) - (tour.stops.get(day - 1)?.km else 0)
  GivenUp { party_size: tour.party_size, ride }
}

// ## Who sees a party

// These go by the role that the user has now, whoever an inn or a tour still names.
pub spec fn is_host(db: State, user: User, inn_id: Str) -> Bool {
  db.inns.row(inn_id) is some(inn) and match roles.with_rank(user.role) {
    :organizer => true
    :innkeeper => inn.keeper_id == user.id
    :agent | :newcomer => false
  }
}

pub spec fn is_agent_of(user: User, tour: Tour) -> Bool {
  match roles.with_rank(user.role) {
    :organizer => true
    :agent => tour.agent_id == user.id
    :innkeeper | :newcomer => false
  }
}

pub spec fn may_change(user: User, tour: Tour, today: Date) -> Bool {
  is_agent_of(user, tour) and not tour.is_canceled and today <= tour.start
}

// Whether this tour stops at one of the user's inns on this date.
pub spec fn is_guest(db: State, user: User, tour: Tour, date: Date) -> Bool {
  tour.stops.get(time.days_between(tour.start, date)) is some(stop)
    and is_host(db, user, stop.inn_id)
}

pub spec fn gave_up(db: State, tour_id: Text, inn_id: Text, date: Date) -> Bool {
  db.given_up.row((inn_id, date, tour_id)) is not none
}

// Whether a host of this tour may have its phone and note.
pub spec fn may_contact(user: User, tour: Tour, today: Date) -> Bool {
  is_unfinished(tour, today) or (roles.with_rank(user.role) is :organizer and not tour.is_canceled)
}
