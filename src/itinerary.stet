// A tour, day by day, as agents see it.
import fields
import time { Date }
import ../share/distance { Km }
import ./calendar
import ./promises
import ./state { Route, State }
import ./tour { DailyLimit, NightCount, PartySize, Stop, Tour }

pub data Request { party_size: PartySize, start: Date, nights: NightCount, daily_limit: DailyLimit }

// `km` is how far from the start the day ends. The last day ends at the finish, so it has no inn.
pub data Day {
  key number: Int,
  date: Date,
  from: Text,
  to: Text,
  distance: Km,
  km: Km,
  inn_id: Text?,
  inn: Text?,
  phone: Text,
}

pub Day is fields.Fields

pub data Itinerary { request: Request, days: List<Day> }

// Innkeepers are sent this of inns that aren't theirs, so it has no id, distance or keeper.
pub data InnAddress { name: Text, town: Text, phone: Text }

// An inn that's still listed is shown with the name and the phone number that it has now, and with
// its town too unless it has moved.
pub fn InnAddress.of(db: State, stop: Stop) -> InnAddress {
  inn = db.inns.get(stop.inn_id)
    else return InnAddress { name: stop.inn, town: stop.town, phone: "" }
  town = if inn.km == stop.km { inn.town } else { stop.town }
  InnAddress { name: inn.name, town, phone: inn.phone }
}

pub fn Itinerary.new(db: State, request: Request, route: Route, stops: [Stop]) -> Itinerary {
  claim promises.shows(result, route, request, stops)

  // Each day ends in a town that is, or was when it was booked, at that distance from the start.
  claim every night, stop in stops {
    result.days[night].to == stop.town
      or (db.inns.row(stop.inn_id) is some(inn)
        and inn.km == stop.km
        and result.days[night].to == inn.town)
  }

  // Arrivals is held to the same words.
  claim every night, stop in stops {
    result.days[night].inn is some(name)
      and promises.names_inn(db, stop, name, result.days[night].to, result.days[night].phone)
  }

  var days = List<Day>()
  for index, distance in tour.day_lengths(stops, route.length) {
    stop = stops.get(index)
    address = stop.map(night => InnAddress.of(db, night))
    days.push(Day {
      number: index + 1,
      date: calendar.days_after(request.start, index),
      from: days.last()?.to else route.start,
      to: address?.town else route.finish,
      distance,
      km: stop?.km else route.length,
      inn_id: stop?.inn_id,
      inn: address?.name,
      phone: address?.phone else "",
    })
  }

  Itinerary { request, days }
}

pub fn Itinerary.of(db: State, booked: Tour) -> Itinerary {
  Itinerary(db, booked.request(), booked.route, booked.stops)
}

pub fn Itinerary.is_within_limit(self) -> Bool {
  @days.all(day => day.distance <= @request.daily_limit)
}

pub data Night { key date: Date, inn_id: Text, inn: Text }

// What a change does to a tour's nights. One is kept when it's at the same inn on the same date.
pub data Difference { kept: List<Night>, gained: List<Night>, given_up: List<Night> }

pub fn Difference.between(before: Itinerary, after: Itinerary) -> Difference {
  Difference {
    kept: after.nights().filter(night => before.has(night)),
    gained: after.nights().filter(night => not before.has(night)),
    given_up: before.nights().filter(night => not after.has(night)),
  }
}

// This doesn't go by the inn's name, which two revisions may have saved differently.
fn Itinerary.has(self, night: Night) -> Bool {
  @days.any(day => day.date == night.date and day.inn_id == night.inn_id)
}

fn Itinerary.nights(self) -> List<Night> {
  @days.filter_map(day => Night { date: day.date, inn_id: try day.inn_id, inn: try day.inn })
}
