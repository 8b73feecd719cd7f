// Booking a chain, and the tours that have been booked.
import calls { Seen }
import time { Date }
import server/backend { Now, Tx, User }
import server/private_rows { Private }
import ./access
import ./account
import ./calendar
import ./itinerary { Itinerary, Request }
import ./planning
import ./state { Name, Note, Party, Phone, Route, State }
import ./tour { Stop, Tour }

pub data PartyDetails { name: Name, phone: Phone = "", note: Note = "" }

fn PartyDetails.to_row(self) -> Party { Party { name: @name, phone: @phone, note: @note } }

fn PartyDetails.new(party: Party) -> PartyDetails {
  PartyDetails { name: party.name, phone: party.phone, note: party.note }
}

pub type Status = upcoming | riding | finished | canceled

fn status_of(booked: Tour, today: Date) -> Status {
  if booked.is_canceled { return :canceled }
  if today < booked.start {
    :upcoming
  } else if today <= booked.last_day() {
    :riding
  } else {
    :finished
  }
}

pub data BookedTour { party: PartyDetails, agent: Text, status: Status, itinerary: Itinerary }

export query one(user: User, db: State, now: Now, id: Text) -> BookedTour {
  booked = access.own_tour(db, user, id)
  Tour { party_size, start, nights, daily_limit, .. } = booked
  BookedTour {
    party: PartyDetails(access.party_of(db, user, id)),
    agent: account.name_of(db, booked.agent_id),
    status: status_of(booked, calendar.today(now)),
    itinerary: Itinerary(
      db,
      Request { party_size, start, nights, daily_limit },
      booked.route,
      booked.stops,
    ),
  }
}

// ## Booking

const none_left =
  "The free beds have changed, and no chain fits this party any more. Nothing was booked."

const other_chain = "The free beds have changed, and another chain is now the best. Nothing was booked, so look it over and book again."

// The chain is worked out again in the transaction that books it, so the browser's copy is only
// compared. Returns the tour's id.
export mutation book(
  user: User,
  edit db: State,
  edit tx: Tx,
  seen: Seen<Itinerary>,
  party: PartyDetails,
) -> Text {
  access.permit(user, :plan)
  request = seen.value.request
  calendar.check_open(request.start, calendar.today(tx.now))
  route = db.route else fail calls.invalid(none_left)
  stops = planning.best_stops(db, route, request) else fail calls.invalid(none_left)
  best = Itinerary(db, request, route, stops)
  if not best.is_within_limit() { fail calls.invalid(none_left) }
  seen.check_unchanged(best, message: other_chain)
  save(edit db, edit tx, request, route, stops, party.to_row())
}

pub fn save(
  edit db: State,
  edit tx: Tx,
  request: Request,
  route: Route,
  stops: List<Stop>,
  party: Party,
) -> Text {
  Request { party_size, start, nights, daily_limit } = request
  id = tx.new_id()
  db.tours.insert(id, Tour {
    agent_id: tx.user_id,
    party_size,
    start,
    nights,
    daily_limit,
    route,
    stops,
  })

  db.parties.insert(id, Private(tx.user_id, party))
  id
}
