// Who is riding in, for the keeper of the inn that they're riding to.
import time { Date }
import server/backend { Now, User }
import ../share/distance { Km }
import ./access
import ./account
import ./arrival_promises {
  adds_up, has_all_guests, has_guests_on, has_only_own_guests, is_all_theirs, is_complete, is_due,
  lists, may_see, sends_luggage_right, withholds_phones,
}
import ./calendar
import ./itinerary { InnAddress }
import ./promises
import ./state { Inn, State }
import ./tour { Tour }

// Where a party sleeps on a date, or the name of the route's start or finish if it has no inn then.
pub type Place = start(Text) | inn(InnAddress) | finish(Text)

// A canceled arrival is still listed, so that a keeper who was expecting it finds out, and a
// night that a change gave up looks just the same. It has no `from`, `next`, phone or note, and for
// an innkeeper one whose tour has finished has no phone or note either. `ride` is how far the party
// rides that day, and `size_before` is the size that it was coming with until a change.
pub data Arrival {
  tour_id: Text,
  inn_id: Text,
  inn: Text,
  party: Text,
  party_size: Int,
  size_before: Int? = none,
  ride: Km,
  from: Place? = none,
  next: Place? = none,
  agent: Text,
  phone: Text,
  note: Text,
  is_canceled: Bool,
}

pub data Evening { key date: Date, guests: Int, arrivals: List<Arrival> }

pub data InnName { key id: Text, name: Text }

// `evenings` has the dates from `first` to `last` that have arrivals, and `next` is the first one
// after those that has guests.
pub data Fortnight {
  inns: List<InnName>,
  today: Date,
  first: Date,
  last: Date,
  evenings: List<Evening>,
  next: Date?,
}

// Gives two weeks at one inn, or at all of the user's, from today if there's no date.
export query fortnight(user: User, db: State, now: Now, from: Date?, inn_id: Text?) -> Fortnight {
  claim if succeeds { is_all_theirs(db, user, now, inn_id, result) }
  claim if succeeds { is_complete(db, user, from, inn_id, result) }

  // The rules about phones and luggage restate parts of the first claim, since they matter most.
  claim if succeeds { withholds_phones(db, user, now, result.evenings) }
  claim if succeeds { sends_luggage_right(db, result.evenings) }

  hosted = access.hosted_inns(db, user)
  if inn_id is some(chosen) { _ = access.hosted_inn(db, user, chosen) }
  shown = hosted.filter(((id, _)) => inn_id is none or inn_id == id)
  today = calendar.today(now)
  (first, last) = calendar.fortnight_from(from else today)
  Fortnight {
    inns: hosted.map(((id, inn)) => InnName { id, name: inn.name }),
    today,
    first,
    last,
    evenings: evenings_at(db, user, today, shown, first.through(last)),
    next: next_guests_at(db, user, shown, last),
  }
}

fn next_guests_at(db: State, user: User, inns: [(Text, Inn)], after: Date) -> Date? {
  claim if succeeds and result is some(date) { has_guests_on(db, user, date) }

  inns.filter_map(((id, _)) => access.next_guests(db, user, id, after)).min()
}

fn evenings_at(
  db: State,
  user: User,
  today: Date,
  inns: [(Text, Inn)],
  dates: [Date],
) -> List<Evening> {
  claim if succeeds { has_only_own_guests(db, user, today, result) }
  claim if succeeds {
    every entry in inns {
      every date in dates { has_all_guests(db, result, entry.0, date) }
    }
  }

  claim if succeeds {
    every sent in result { adds_up(sent) }
  }

  dates.filter_map(date => evening(db, user, today, inns, date))
}

fn evening(db: State, user: User, today: Date, inns: [(Text, Inn)], date: Date) -> Evening? {
  claim if succeeds and result is some(sent) {
    sent.date == date and every arrival in sent.arrivals { may_see(db, user, today, arrival, date) }
  }

  claim if succeeds {
    every id: Text {
      every entry in inns {
        if is_due(db, id, entry.0, date) {
          result is some(sent) and lists(sent.arrivals, id, entry.0)
        }
      }
    }
  }

  claim if succeeds and result is some(sent) { adds_up(sent) }

  arrivals = inns.flat_map(((id, inn)) => arrivals_at(db, user, today, id, inn, date))
  if arrivals.is_empty() { return none }
  guests = arrivals.sum(arrival => if arrival.is_canceled { 0 } else { arrival.party_size })
  Evening { date, guests, arrivals: arrivals.sorted_by(arrival => arrival.is_canceled) }
}

fn arrivals_at(
  db: State,
  user: User,
  today: Date,
  inn_id: Text,
  inn: Inn,
  date: Date,
) -> List<Arrival> {
  claim if succeeds {
    every arrival in result { may_see(db, user, today, arrival, date) }
  }

  claim if succeeds {
    every id: Text {
      if is_due(db, id, inn_id, date) { lists(result, id, inn_id) }
    }
  }

  booked = access.visits(db, user, inn_id, date).map(((tour_id, tour)) => {
    party = access.guest(db, user, today, tour_id, inn_id, date)
    night = time.days_between(tour.start, date)
    var arrival = Arrival {
      tour_id,
      inn_id,
      inn: inn.name,
      party: party.name,
      party_size: tour.party_size,
      ride: tour.days()[night],
      agent: account.name_of(db, tour.agent_id),
      phone: party.phone,
      note: party.note,
      is_canceled: tour.is_canceled,
    }

    if not tour.is_canceled {
      arrival.size_before = tour.size_before(date)
      arrival.from = place_on(db, tour, night - 1)
      arrival.next = place_on(db, tour, night + 1)
    }

    arrival
  })

  prove every id: Text {
    if db.tours.row(id) is some(tour) and promises.visits(tour, inn_id, date) {
      lists(booked, id, inn_id)
    }
  }

  given_up = access.given_up(db, user, inn_id, date).map(((tour_id, night)) => {
    agent_id = db.tours.read(tour_id, tour => copy tour.agent_id) else panic("no tour is removed")
    Arrival {
      tour_id,
      inn_id,
      inn: inn.name,
      party: access.guest(db, user, today, tour_id, inn_id, date).name,
      party_size: night.party_size,
      ride: night.ride,
      agent: account.name_of(db, agent_id),
      phone: "",
      note: "",
      is_canceled: true,
    }
  })

  prove every id: Text {
    if promises.gave_up(db, id, inn_id, date) { lists(given_up, id, inn_id) }
  }

  // In the order of booking, so that a night's place doesn't tell that the tour goes on elsewhere.
  (booked + given_up).sorted_by(arrival => arrival.tour_id[..])
}

// The first night is night 0.
fn place_on(db: State, tour: Tour, night: Int) -> Place {
  if night < 0 { return :start(tour.route.start) }
  stop = tour.stops.get(night) else return :finish(tour.route.finish)
  :inn(InnAddress.of(db, stop))
}
