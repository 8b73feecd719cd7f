// What the claims in arrivals.stet mean. Only claims use these, so that a slip in the code can't
// also change what it's held to.
import time { Date }
import server/backend { Now, User }
import ./access
import ./arrivals { Arrival, Evening, Fortnight, Place }
import ./calendar
import ./promises
import ./state { State }
import ./tour { Tour }

// ## What may be sent

// The chosen inn has to be the user's too, since an empty answer reads as "nobody is coming".
pub spec fn is_all_theirs(db: State, user: User, now: Now, inn_id: Text?, sent: Fortnight) -> Bool {
  has_only_own_guests(db, user, calendar.today(now), sent.evenings)
    and (if sent.next is some(date) { has_guests_on(db, user, date) })
    and (if inn_id is some(chosen) { promises.is_host(db, user, chosen) })
}

// Whether only the user's own guests are sent, each on the date that they come, or were going to.
pub spec fn has_only_own_guests(db: State, user: User, today: Date, evenings: [Evening]) -> Bool {
  every sent in evenings {
    every arrival in sent.arrivals { may_see(db, user, today, arrival, sent.date) }
  }
}

// Whether the party stops at one of the user's inns on this date or has given that night up, and
// the details are its own, apart from a phone and note that are withheld.
pub spec fn may_see(db: State, user: User, today: Date, arrival: Arrival, date: Date) -> Bool {
  promises.is_host(db, user, arrival.inn_id)
    and (is_booked(db, user, today, arrival, date) or is_given_up(db, arrival, date))
    and access.guest(db, user, today, arrival.tour_id, arrival.inn_id, date) returns party
    and arrival.party == party.name
    and arrival.phone == party.phone
    and arrival.note == party.note
}

spec fn is_booked(db: State, user: User, today: Date, arrival: Arrival, date: Date) -> Bool {
  db.tours.contents().get(arrival.tour_id) is some(tour)
    and promises.visits(tour, arrival.inn_id, date)
    and arrival.party_size == tour.party_size
    and arrival.is_canceled == tour.is_canceled
    and has_its_places(db, tour, arrival, time.days_between(tour.start, date))
    and (promises.may_contact(user, tour, today) or (arrival.phone == "" and arrival.note == ""))
}

spec fn has_its_places(db: State, tour: Tour, arrival: Arrival, night: Int) -> Bool {
  if tour.is_canceled { return arrival.from is none and arrival.next is none }
  comes_from = if night == 0 {
    arrival.from == Place.start(tour.route.start)
  } else {
    is_inn_of(db, tour, night - 1, arrival.from)
  }

  goes_next = if night == tour.stops.size - 1 {
    arrival.next == Place.finish(tour.route.finish)
  } else {
    is_inn_of(db, tour, night + 1, arrival.next)
  }

  comes_from and goes_next
}

spec fn is_inn_of(db: State, tour: Tour, night: Int, place: Place?) -> Bool {
  tour.stops.get(night) is some(stop)
    and place is some(:inn(address))
    and promises.names_inn(db, stop, address.name, address.town, address.phone)
}

// This doesn't look at the tour, so nothing that the tour has become can show.
spec fn is_given_up(db: State, arrival: Arrival, date: Date) -> Bool {
  db.given_up.row((arrival.inn_id, date, arrival.tour_id)) is some(night)
    and arrival.party_size == night.party_size
    and arrival.ride == night.ride
    and arrival.size_before is none
    and arrival.from is none
    and arrival.next is none
    and arrival.is_canceled
    and arrival.phone == ""
    and arrival.note == ""
}

// Whether some tour stops at one of the user's inns on this date.
pub spec fn has_guests_on(db: State, user: User, date: Date) -> Bool {
  any id: Text {
    db.tours.row(id) is some(tour) and promises.is_guest(db, user, tour, date)
  }
}

// ## Two harms
// Each of these restates a part of `may_see` in words of its own, so that it still has to hold if
// that is loosened by mistake.

// No innkeeper is sent the phone or note of a tour that's finished or canceled, and nobody is sent
// them for a night that was given up.
pub spec fn withholds_phones(db: State, user: User, now: Now, evenings: [Evening]) -> Bool {
  every sent in evenings {
    every arrival in sent.arrivals {
      (arrival.phone == "" and arrival.note == "")
        or (db.tours.contents().get(arrival.tour_id) is some(tour)
          and promises.visits(tour, arrival.inn_id, sent.date)
          and promises.may_contact(user, tour, calendar.today(now)))
    }
  }
}

// An inn that's named as Next is the one that the party's tour has for the following night.
pub spec fn sends_luggage_right(db: State, evenings: [Evening]) -> Bool {
  every sent in evenings {
    every arrival in sent.arrivals {
      if arrival.next is some(:inn(address)) {
        db.tours.contents().get(arrival.tour_id) is some(tour)
          and not tour.is_canceled
          and promises.visits(tour, arrival.inn_id, sent.date)
          and tour.stops.get(time.days_between(tour.start, sent.date) + 1) is some(stop)
          and promises.names_inn(db, stop, address.name, address.town, address.phone)
      }
    }
  }
}

// ## What has to be sent

// Whether it has the two weeks that were asked for, with their totals, and leaves out none of the
// guests at the inns that were asked for, even one who has given the night up.
pub spec fn is_complete(
  db: State,
  user: User,
  from: Date?,
  inn_id: Text?,
  sent: Fortnight,
) -> Bool {
  sent.first == (from else sent.today)
    and time.days_between(sent.first, sent.last) == 13
    and (every evening in sent.evenings { adds_up(evening) })
    and every id: Text {
      if promises.is_host(db, user, id) and (inn_id is none or inn_id == id) {
        every date in sent.first.through(sent.last) { has_all_guests(db, sent.evenings, id, date) }
      }
    }
}

pub spec fn has_all_guests(db: State, evenings: [Evening], inn_id: Text, date: Date) -> Bool {
  every id: Text {
    if is_due(db, id, inn_id, date) {
      any sent in evenings { sent.date == date and lists(sent.arrivals, id, inn_id) }
    }
  }
}

// Whether the tour has this night, even if it's canceled, or has given it up.
pub spec fn is_due(db: State, tour_id: Text, inn_id: Text, date: Date) -> Bool {
  (db.tours.row(tour_id) is some(tour) and promises.visits(tour, inn_id, date))
    or promises.gave_up(db, tour_id, inn_id, date)
}

pub spec fn lists(arrivals: [Arrival], tour_id: Str, inn_id: Str) -> Bool {
  any arrival in arrivals { arrival.tour_id == tour_id and arrival.inn_id == inn_id }
}

// An evening's total is the people who are listed for it and haven't canceled.
pub spec fn adds_up(sent: Evening) -> Bool {
  sent.guests
    == sent.arrivals.filter(arrival => not arrival.is_canceled).sum(arrival => arrival.party_size)
}
