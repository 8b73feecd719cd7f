// Who may do what. Queries and mutations get their rows from these functions, and don't test the
// user themselves.
import calls
import time { Date }
import server/backend { User }
import server/private_rows
import ./promises
import ./roles { Role }
import ./state { Inn, Party, State }
import ./tour { Change, GivenUp, Tour }

pub type Action = manage | plan | host

// The first row that matches wins.
table may(role: Role, action: Action) -> Bool {
  :organizer | _     => true
  :agent     | :plan => true
  :innkeeper | :host => true
  _          | _     => false
}

table refusal(action: Action) -> Str {
  :manage => "Only the organizer can do that."
  :plan   => "Only agents and the organizer can plan and book tours."
  :host   => "Only innkeepers and the organizer can see an inn's beds and guests."
}

// The page offers what's in this list, so that it doesn't test roles itself.
pub fn allowed(user: User) -> List<Action> {
  Action.all.filter(action => may(roles.with_rank(user.role), action))
}

pub fn permit(user: User, action: Action) {
  if not may(roles.with_rank(user.role), action) { fail calls.forbidden(refusal(action)) }
}

// ## Inns

// Every inn with its id, from the start of the route to its finish.
pub fn all_inns(db: State, user: User) -> List<(Text, Inn)> {
  permit(user, :plan)
  db.inns_in_order()
}

pub fn inn_to_change(db: State, user: User, id: Str) -> Inn {
  permit(user, :manage)
  db.inns.get(id) else fail calls.not_found("That inn has been removed.")
}

// An inn whose beds and guests the user may see.
pub fn hosted_inn(db: State, user: User, id: Str) -> Inn {
  claim succeeds == promises.is_host(db, user, id)
  claim if succeeds { db.inns.row(id) == result }

  permit(user, :host)
  if db.inns.get(id) is some(inn) and hosts(user, inn) { return inn }
  fail calls.not_found("That isn't one of your inns.")
}

pub fn hosted_inns(db: State, user: User) -> List<(Text, Inn)> {
  claim if succeeds {
    every id: Text {
      promises.is_host(db, user, id) == any entry in result { entry.0 == id }
    }
  }

  permit(user, :host)
  db.inns_in_order().filter(((_, inn)) => hosts(user, inn))
}

fn hosts(user: User, inn: Inn) -> Bool {
  role = roles.with_rank(user.role)
  role is :organizer or (role is :innkeeper and inn.keeper_id == user.id)
}

// ## Tours

// Another agent's tour is refused in the same words as one that doesn't exist.
pub fn own_tour(db: State, user: User, id: Str) -> Tour {
  permit(user, :plan)
  if db.tours.get(id) is some(saved) and handles(user, saved) { return saved }
  fail calls.not_found("That isn't one of your tours.")
}

// With their ids.
pub fn own_tours(db: State, user: User) -> List<(Text, Tour)> {
  permit(user, :plan)
  if roles.with_rank(user.role) is :organizer { return db.tours.all().to_list() }
  db.tours.all_with_key(it => it.agent, user.id).to_list()
}

// Newest first.
pub fn history_of(db: State, user: User, tour_id: Str) -> List<Change> {
  claim succeeds
    == (db.tours.row(tour_id) is some(its_tour) and promises.is_agent_of(user, its_tour))

  _ = own_tour(db, user, tour_id)
  db.changes.all().under(tour_id).reversed().values()
}

// All of a party's details. Only this and `guest` can look inside a saved party, as main.stet
// claims.
pub fn party_of(db: State, user: User, tour_id: Str) -> Party {
  claim succeeds
    == (db.tours.row(tour_id) is some(its_tour) and promises.is_agent_of(user, its_tour))

  saved_party(db, tour_id, own_tour(db, user, tour_id))
}

fn handles(user: User, saved: Tour) -> Bool {
  role = roles.with_rank(user.role)
  role is :organizer or (role is :agent and saved.agent_id == user.id)
}

// ## Guests

// The tours that stop at one of the user's inns on a date, with their ids.
pub fn visits(db: State, user: User, inn_id: Str, date: Date) -> List<(Text, Tour)> {
  claim if succeeds {
    every entry in result {
      db.tours.contents().get(entry.0) == entry.1 and promises.visits(entry.1, inn_id, date)
    }
  }

  claim if succeeds {
    every id: Text {
      if db.tours.row(id) is some(tour) and promises.visits(tour, inn_id, date) {
        any entry in result { entry.0 == id }
      }
    }
  }

  _ = hosted_inn(db, user, inn_id)
  db.tours.all_with_key(it => it.visits, (inn_id, date)).to_list()
}

// The nights at one of the user's inns on a date that tours have given up, with those tours' ids.
pub fn given_up(db: State, user: User, inn_id: Text, date: Date) -> List<(Text, GivenUp)> {
  claim if succeeds {
    every entry in result { db.given_up.row((inn_id, date, entry.0)) == entry.1 }
  }

  claim if succeeds {
    every id: Text {
      if promises.gave_up(db, id, inn_id, date) {
        any entry in result { entry.0 == id }
      }
    }
  }

  _ = hosted_inn(db, user, inn_id)
  rows = db.given_up.all().under((inn_id, date)).to_list()
  prove every row in rows { db.given_up.row(row.0) == row.1 }
  prove every row in rows { row.0.0 == inn_id }
  prove every row in rows { row.0.1 == date }
  rows.map(((key, night)) => (copy key.2, night))
}

// The first date after this one on which one of the user's inns has guests.
pub fn next_guests(db: State, user: User, inn_id: Str, after: Date) -> Date? {
  claim if succeeds and result is some(date) {
    any id: Text {
      db.tours.row(id) is some(tour) and promises.is_guest(db, user, tour, date)
    }
  }

  _ = hosted_inn(db, user, inn_id)
  later = db.tours.all_by(it => it.beds).under(inn_id).after((inn_id, after)).limit(1).values()
  booked = try later.first()
  booked.date_of(try booked.stops.find_where(stop => stop.inn_id == inn_id))
}

// What an inn's keeper may know today of a party that stops there on this date, or was going to.
pub fn guest(db: State, user: User, today: Date, tour_id: Text, inn_id: Text, date: Date) -> Party {
  claim succeeds
    == (promises.is_host(db, user, inn_id)
      and db.tours.row(tour_id) is some(its_tour)
      and (promises.visits(its_tour, inn_id, date) or promises.gave_up(db, tour_id, inn_id, date)))
  claim if succeeds
      and db.tours.row(tour_id) is some(tour)
      and (promises.gave_up(db, tour_id, inn_id, date)
        or not promises.may_contact(user, tour, today)) {
    result.phone == "" and result.note == ""
  }

  _ = hosted_inn(db, user, inn_id)
  saved = db.tours.get(tour_id) else fail calls.not_found()
  is_given_up = db.given_up.has((inn_id, date, tour_id))
  if not is_given_up and not saved.has_night(inn_id, date) { fail calls.not_found() }
  party = saved_party(db, tour_id, saved)
  if not is_given_up and may_contact(user, saved, today) {
    party
  } else {
    Party { name: party.name }
  }
}

fn may_contact(user: User, saved: Tour, today: Date) -> Bool {
  claim result == promises.may_contact(user, saved, today)

  not saved.is_canceled and (today <= saved.last_day() or roles.with_rank(user.role) is :organizer)
}

fn saved_party(db: State, tour_id: Str, saved: Tour) -> Party {
  stored = db.parties.get(tour_id) else panic("every tour has a party")
  copy (stored.read(private_rows.read_as(saved.agent_id)) else panic("its agent owns it"))
}
