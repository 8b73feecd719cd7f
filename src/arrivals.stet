// Who is riding in, for the keeper of the inn that they're riding to.
import time { Date }
import server/backend { Now, User }
import ../share/distance { Km }
import ./access
import ./account
import ./calendar
import ./itinerary { InnAddress }
import ./promises
import ./state { Inn, State }
import ./tour { Tour }

// Where a party sleeps on a date, or the name of the route's start or finish if it has no inn then.
pub type Place = start(Text) | inn(InnAddress) | finish(Text)

// A canceled arrival is still listed, so that a keeper who was expecting it finds out, and a
// night that a change gave up looks just the same. It has no `from`, `next`, phone or note, and for
// an innkeeper one whose tour has finished has no phone or note either. `ride` is how far the party
// rides that day, and `size_before` is the size that it was coming with until a change.
pub data Arrival {
  tour_id: Text,
  inn_id: Text,
  inn: Text,
  party: Text,
  party_size: Int,
  size_before: Int? = none,
  ride: Km,
  from: Place? = none,
  next: Place? = none,
  agent: Text,
  phone: Text,
  note: Text,
  is_canceled: Bool,
}

pub data Evening { key date: Date, guests: Int, arrivals: List<Arrival> }

pub data InnName { key id: Text, name: Text }

// `evenings` has the dates from `first` to `last` that have arrivals, and `next` is the first one
// after those that has guests.
pub data Fortnight {
  inns: List<InnName>,
  today: Date,
  first: Date,
  last: Date,
  evenings: List<Evening>,
  next: Date?,
}

// Gives two weeks at one inn, or at all of the user's, from today if there's no date.
export query fortnight(user: User, db: State, now: Now, from: Date?, inn_id: Text?) -> Fortnight {
  // Only the user's own guests are sent, each on the date that they come, or were going to.
  claim if succeeds {
    every sent in result.evenings {
      every arrival in sent.arrivals { may_see(db, user, calendar.today(now), arrival, sent.date) }
    }
  }

  // No innkeeper is sent the phone or note of a tour that's finished or canceled, and nobody is
  // sent them for a night that was given up.
  claim if succeeds {
    every sent in result.evenings {
      every arrival in sent.arrivals {
        (arrival.phone == "" and arrival.note == "")
          or (db.tours.contents().get(arrival.tour_id) is some(tour)
            and promises.visits(tour, arrival.inn_id, sent.date)
            and promises.may_contact(user, tour, calendar.today(now)))
      }
    }
  }

  // Luggage never goes to the wrong place.
  claim if succeeds {
    every sent in result.evenings {
      every arrival in sent.arrivals {
        if arrival.next is some(:inn(address)) {
          db.tours.contents().get(arrival.tour_id) is some(tour)
            and not tour.is_canceled
            and promises.visits(tour, arrival.inn_id, sent.date)
            and tour.stops.get(time.days_between(tour.start, sent.date) + 1) is some(stop)
            and promises.names_inn(db, stop, address.name, address.town, address.phone)
        }
      }
    }
  }

  claim if succeeds and result.next is some(date) {
    any id: Text {
      db.tours.row(id) is some(tour) and promises.is_guest(db, user, tour, date)
    }
  }

  // An empty answer reads as "nobody is coming", so there's none for an inn that isn't theirs.
  claim if succeeds and inn_id is some(chosen) { promises.is_host(db, user, chosen) }

  // The dates are the two weeks that were asked for, and none of their guests is left out, even
  // one who has given the night up.
  claim if succeeds {
    result.first == (from else result.today) and time.days_between(result.first, result.last) == 13
  }

  claim if succeeds {
    every id: Text {
      if promises.is_host(db, user, id) and (inn_id is none or inn_id == id) {
        every date in result.first.through(result.last) {
          has_all_guests(db, result.evenings, id, date)
        }
      }
    }
  }

  // An evening's total is the people who are listed for it and haven't canceled.
  claim if succeeds {
    every sent in result.evenings { adds_up(sent) }
  }

  hosted = access.hosted_inns(db, user)
  if inn_id is some(chosen) { _ = access.hosted_inn(db, user, chosen) }
  shown = hosted.filter(((id, _)) => inn_id is none or inn_id == id)
  today = calendar.today(now)
  (first, last) = calendar.fortnight_from(from else today)
  Fortnight {
    inns: hosted.map(((id, inn)) => InnName { id, name: inn.name }),
    today,
    first,
    last,
    evenings: evenings_at(db, user, today, shown, first.through(last)),
    next: next_guests_at(db, user, shown, last),
  }
}

fn next_guests_at(db: State, user: User, inns: [(Text, Inn)], after: Date) -> Date? {
  claim if succeeds and result is some(date) {
    any id: Text {
      db.tours.row(id) is some(tour) and promises.is_guest(db, user, tour, date)
    }
  }

  inns.filter_map(((id, _)) => access.next_guests(db, user, id, after)).min()
}

// Whether the party stops at one of the user's inns on this date or has given that night up, and
// the details are its own, apart from a phone and note that are withheld.
spec fn may_see(db: State, user: User, today: Date, arrival: Arrival, date: Date) -> Bool {
  promises.is_host(db, user, arrival.inn_id)
    and (is_booked(db, user, today, arrival, date) or is_given_up(db, arrival, date))
    and access.guest(db, user, today, arrival.tour_id, arrival.inn_id, date) returns party
    and arrival.party == party.name
    and arrival.phone == party.phone
    and arrival.note == party.note
}

spec fn is_booked(db: State, user: User, today: Date, arrival: Arrival, date: Date) -> Bool {
  db.tours.contents().get(arrival.tour_id) is some(tour)
    and promises.visits(tour, arrival.inn_id, date)
    and arrival.party_size == tour.party_size
    and arrival.is_canceled == tour.is_canceled
    and has_its_places(db, tour, arrival, time.days_between(tour.start, date))
    and (promises.may_contact(user, tour, today) or (arrival.phone == "" and arrival.note == ""))
}

spec fn has_its_places(db: State, tour: Tour, arrival: Arrival, night: Int) -> Bool {
  if tour.is_canceled { return arrival.from is none and arrival.next is none }
  comes_from = if night == 0 {
    arrival.from == Place.start(tour.route.start)
  } else {
    is_inn_of(db, tour, night - 1, arrival.from)
  }

  goes_next = if night == tour.stops.size - 1 {
    arrival.next == Place.finish(tour.route.finish)
  } else {
    is_inn_of(db, tour, night + 1, arrival.next)
  }

  comes_from and goes_next
}

spec fn is_inn_of(db: State, tour: Tour, night: Int, place: Place?) -> Bool {
  tour.stops.get(night) is some(stop)
    and place is some(:inn(address))
    and promises.names_inn(db, stop, address.name, address.town, address.phone)
}

// This doesn't look at the tour, so nothing that the tour has become can show.
spec fn is_given_up(db: State, arrival: Arrival, date: Date) -> Bool {
  db.given_up.row((arrival.inn_id, date, arrival.tour_id)) is some(night)
    and arrival.party_size == night.party_size
    and arrival.ride == night.ride
    and arrival.size_before is none
    and arrival.from is none
    and arrival.next is none
    and arrival.is_canceled
    and arrival.phone == ""
    and arrival.note == ""
}

// Whether the tour has this night, even if it's canceled, or has given it up.
spec fn is_due(db: State, tour_id: Text, inn_id: Text, date: Date) -> Bool {
  (db.tours.row(tour_id) is some(tour) and promises.visits(tour, inn_id, date))
    or promises.gave_up(db, tour_id, inn_id, date)
}

spec fn adds_up(sent: Evening) -> Bool {
  sent.guests
    == sent.arrivals.filter(arrival => not arrival.is_canceled).sum(arrival => arrival.party_size)
}

spec fn lists(arrivals: [Arrival], tour_id: Str, inn_id: Str) -> Bool {
  any arrival in arrivals { arrival.tour_id == tour_id and arrival.inn_id == inn_id }
}

spec fn has_all_guests(db: State, evenings: [Evening], inn_id: Text, date: Date) -> Bool {
  every id: Text {
    if is_due(db, id, inn_id, date) {
      any sent in evenings { sent.date == date and lists(sent.arrivals, id, inn_id) }
    }
  }
}

fn evenings_at(
  db: State,
  user: User,
  today: Date,
  inns: [(Text, Inn)],
  dates: [Date],
) -> List<Evening> {
  claim if succeeds {
    every sent in result {
      every arrival in sent.arrivals { may_see(db, user, today, arrival, sent.date) }
    }
  }

  claim if succeeds {
    every entry in inns {
      every date in dates { has_all_guests(db, result, entry.0, date) }
    }
  }

  claim if succeeds {
    every sent in result { adds_up(sent) }
  }

  dates.filter_map(date => evening(db, user, today, inns, date))
}

fn evening(db: State, user: User, today: Date, inns: [(Text, Inn)], date: Date) -> Evening? {
  claim if succeeds and result is some(sent) {
    sent.date == date and every arrival in sent.arrivals { may_see(db, user, today, arrival, date) }
  }

  claim if succeeds {
    every id: Text {
      every entry in inns {
        if is_due(db, id, entry.0, date) {
          result is some(sent) and lists(sent.arrivals, id, entry.0)
        }
      }
    }
  }

  claim if succeeds and result is some(sent) { adds_up(sent) }

  arrivals = inns.flat_map(((id, inn)) => arrivals_at(db, user, today, id, inn, date))
  if arrivals.is_empty() { return none }
  guests = arrivals.sum(arrival => if arrival.is_canceled { 0 } else { arrival.party_size })
  Evening { date, guests, arrivals: arrivals.sorted_by(arrival => arrival.is_canceled) }
}

fn arrivals_at(
  db: State,
  user: User,
  today: Date,
  inn_id: Text,
  inn: Inn,
  date: Date,
) -> List<Arrival> {
  claim if succeeds {
    every arrival in result { may_see(db, user, today, arrival, date) }
  }

  claim if succeeds {
    every id: Text {
      if is_due(db, id, inn_id, date) { lists(result, id, inn_id) }
    }
  }

  booked = access.visits(db, user, inn_id, date).map(((tour_id, tour)) => {
    party = access.guest(db, user, today, tour_id, inn_id, date)
    night = time.days_between(tour.start, date)
    Arrival {
      tour_id,
      inn_id,
      inn: inn.name,
      party: party.name,
      party_size: tour.party_size,
      size_before: if tour.is_canceled { none } else { tour.size_before(date) },
      ride: tour.days()[night],
      from: if tour.is_canceled { none } else { place_on(db, tour, night - 1) },
      next: if tour.is_canceled { none } else { place_on(db, tour, night + 1) },
      agent: account.name_of(db, tour.agent_id),
      phone: party.phone,
      note: party.note,
      is_canceled: tour.is_canceled,
    }
  })

  prove every id: Text {
    if db.tours.row(id) is some(tour) and promises.visits(tour, inn_id, date) {
      lists(booked, id, inn_id)
    }
  }

  given_up = access.given_up(db, user, inn_id, date).map(((tour_id, night)) => {
    agent_id = db.tours.read(tour_id, tour => copy tour.agent_id) else panic("no tour is removed")
    Arrival {
      tour_id,
      inn_id,
      inn: inn.name,
      party: access.guest(db, user, today, tour_id, inn_id, date).name,
      party_size: night.party_size,
      ride: night.ride,
      agent: account.name_of(db, agent_id),
      phone: "",
      note: "",
      is_canceled: true,
    }
  })

  prove every id: Text {
    if promises.gave_up(db, id, inn_id, date) { lists(given_up, id, inn_id) }
  }

  // In the order of booking, so that a night's place doesn't tell that the tour goes on elsewhere.
  (booked + given_up).sorted_by(arrival => arrival.tour_id[..])
}

// The first night is night 0.
fn place_on(db: State, tour: Tour, night: Int) -> Place {
  if night < 0 { return :start(tour.route.start) }
  stop = tour.stops.get(night) else return :finish(tour.route.finish)
  :inn(InnAddress.of(db, stop))
}
