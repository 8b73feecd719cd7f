// Who is riding in, for the keeper of the inn that they're riding to.
import time { Date }
import server/backend { Now, User }
import ../share/distance { Km }
import ./access
import ./account
import ./calendar
import ./state { Inn, State }

// A canceled arrival is still listed, so that a keeper who was expecting it finds out. It has no
// phone or note. `ride` is how far the party rides that day.
pub data Arrival {
  key tour_id: Text,
  inn: Text,
  party: Text,
  party_size: Int,
  ride: Km,
  agent: Text,
  phone: Text,
  note: Text,
  is_canceled: Bool,
}

pub data Evening { key date: Date, guests: Int, arrivals: List<Arrival> }

pub data InnName { key id: Text, name: Text }

// `evenings` has the dates from `first` to `last` that have arrivals, and `next` is the first one
// after those that has guests.
pub data Fortnight {
  inns: List<InnName>,
  today: Date,
  first: Date,
  last: Date,
  evenings: List<Evening>,
  next: Date?,
}

// Gives two weeks at one inn, or at all of the user's, from today if there's no date.
export query fortnight(user: User, db: State, now: Now, from: Date?, inn_id: Text?) -> Fortnight {
  hosted = access.hosted_inns(db, user)
  shown = hosted.filter(((id, _)) => inn_id is none or inn_id == id)
  today = calendar.today(now)
  (first, last) = calendar.fortnight_from(from else today)
  Fortnight {
    inns: hosted.map(((id, inn)) => InnName { id, name: inn.name }),
    today,
    first,
    last,
    evenings: first.through(last).filter_map(date => evening(db, user, shown, date)),
    next: shown.filter_map(((id, _)) => access.next_guests(db, user, id, last)).min(),
  }
}

fn evening(db: State, user: User, inns: [(Text, Inn)], date: Date) -> Evening? {
  arrivals = inns.flat_map(((id, inn)) => arrivals_at(db, user, id, inn, date))
  if arrivals.is_empty() { return none }
  guests = arrivals.sum(arrival => if arrival.is_canceled { 0 } else { arrival.party_size })
  Evening { date, guests, arrivals: arrivals.sorted_by(arrival => arrival.is_canceled) }
}

fn arrivals_at(db: State, user: User, inn_id: Str, inn: Inn, date: Date) -> List<Arrival> {
  access.visits(db, user, inn_id, date).map(((tour_id, booked)) => {
    party = access.guest(db, user, tour_id, date)
    Arrival {
      tour_id,
      inn: inn.name,
      party: party.name,
      party_size: booked.party_size,
      ride: booked.days()[time.days_between(booked.start, date)],
      agent: account.name_of(db, booked.agent_id),
      phone: party.phone,
      note: party.note,
      is_canceled: booked.is_canceled,
    }
  })
}
