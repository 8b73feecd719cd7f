// The tours that have been booked, as their agents and the organizer see them.
import calls { Edit }
import fields
import time { Date }
import server/backend { Now, Tx, User }
import server/private_rows { Private }
import ../share/distance { Km }
import ./access
import ./account
import ./calendar
import ./itinerary { Difference, Itinerary, Request }
import ./promises
import ./state { Name, Note, Party, Phone, State }
import ./tour { Change, Tour }

pub data PartyDetails { name: Name, phone: Phone = "", note: Note = "" }

pub fn PartyDetails.to_row(self) -> Party { Party { name: @name, phone: @phone, note: @note } }

fn PartyDetails.new(party: Party) -> PartyDetails {
  PartyDetails { name: party.name, phone: party.phone, note: party.note }
}

pub type Status = upcoming | on_the_road | finished | canceled

fn status_of(booked: Tour, today: Date) -> Status {
  if booked.is_canceled { return :canceled }
  if today < booked.start {
    :upcoming
  } else if today <= booked.last_day() {
    :on_the_road
  } else {
    :finished
  }
}

pub data PastChange {
  key revision: Int,
  at: Moment,
  by: Text,
  before: Request,
  after: Request,
  nights: Difference,
}

fn PastChange.new(db: State, change: Change) -> PastChange {
  PastChange {
    revision: change.after.revision,
    at: change.at,
    by: account.name_of(db, change.user_id),
    before: change.before.request(),
    after: change.after.request(),
    nights: Difference.between(Itinerary.of(db, change.before), Itinerary.of(db, change.after)),
  }
}

pub data BookedTour {
  party: PartyDetails,
  agent: Text,
  status: Status,
  may_change: Bool,  // or cancel
  itinerary: Itinerary,
  history: List<PastChange>,
}

export query one(user: User, db: State, now: Now, id: Text) -> BookedTour {
  booked = access.own_tour(db, user, id)
  today = calendar.today(now)
  BookedTour {
    party: PartyDetails(access.party_of(db, user, id)),
    agent: account.name_of(db, booked.agent_id),
    status: status_of(booked, today),
    may_change: booked.can_be_changed(today),
    itinerary: Itinerary.of(db, booked),
    history: access.history_of(db, user, id).map(change => PastChange(db, change)),
  }
}

pub data ListedTour {
  key id: Text,
  party: Text,
  party_size: Int,
  start: Date,
  nights: Int,
  longest_day: Km,
  agent: Text,
  status: Status,
}

pub ListedTour is fields.Fields

// A tour is past once its last day is, whether or not it was canceled.
pub type Period = current | past

export query list(user: User, db: State, now: Now, period: Period) -> List<ListedTour> {
  today = calendar.today(now)
  in_period = access.own_tours(db, user)
    .filter(((_, booked)) => (booked.last_day() < today) == (period is :past))
  in_period.map(((id, booked)) => ListedTour {
    id,
    party: access.party_of(db, user, id).name,
    party_size: booked.party_size,
    start: booked.start,
    nights: booked.nights,
    longest_day: booked.longest_day(),
    agent: account.name_of(db, booked.agent_id),
    status: status_of(booked, today),
  })
}

export mutation edit_party(
  user: User,
  edit db: State,
  id: Text,
  change: Edit<PartyDetails>,
) -> PartyDetails {
  booked = access.own_tour(db, user, id)
  details = change.over(PartyDetails(access.party_of(db, user, id)))
  db.parties.put(id, Private(booked.agent_id, details.to_row()))
  details
}

// Frees every night's beds. This takes no `Seen`, since a party that has called its holiday off
// has done so whatever inns and dates it has by now.
export mutation cancel(user: User, edit db: State, edit tx: Tx, id: Text) {
  claim succeeds
    == ((old db).tours.row(id) is some(tour)
      and promises.is_agent_of(user, tour)
      and (tour.is_canceled or calendar.today(tx.now) <= tour.start))
  claim if succeeds {
    db.tours.row(id)?.is_canceled == true and db.tours.differs_only_at((old db).tours, id)
  }

  booked = access.own_tour(db, user, id)
  if booked.is_canceled { return }
  if not booked.can_be_changed(calendar.today(tx.now)) {
    fail calls.invalid(
      "This tour started on {calendar.in_words(booked.start)}, so it can't be canceled."
    )
  }

  db.tours.put(id, Tour { ..booked, is_canceled: true })
}
