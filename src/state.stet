// What the server saves. Rows are held in memory, and each change is synced to a log on disk before
// the reply is sent.
part proofs/counting
part rules

import time { Date }
import server/members
import server/private_rows { Private }
import server/saved_state
import server/store
import ../share/distance { Km, Milestone }
import ./calendar
import ./chains { Lodging, Puzzle }
import ./promises
import ./roles { Role }
import ./tour { Change, GivenUp, Tour, TourIndexes }

// A form shows the message that follows each `where`.
pub type Name = Text
  where not it.is_blank() and it.char_count() <= 100, "Enter a name of up to 100 characters."

pub type Phone = Text where it.char_count() <= 40, "Enter a phone number of up to 40 characters."

pub type Note = Text where it.char_count() <= 500, "Keep the note to 500 characters."
pub type BedCount = Int where 0 <= it <= 999, "Enter a number of beds from 0 to 999."

// `start` and `finish` are the names of places.
pub data Route { name: Name, start: Name, finish: Name, length: Milestone }

pub data Inn { name: Name, town: Name, km: Milestone, phone: Phone = "", keeper_id: Text? = none }

// Who is riding a tour.
pub data Party { name: Name, phone: Phone = "", note: Note = "" }

pub type State {
  // By user id. Show these to others, and not email addresses.
  pub names: store.Table<Text, Name> = store.Table(),
  pub route: Route? = none,
  pub inns: store.Table<Text, Inn> = store.Table(),  // by id

  // By inn and date. This counts the booked beds too.
  pub offers: store.Table<(Text, Date), BedCount> = store.Table(),

  pub tours: store.Table<Text, Tour, store.InMemory, TourIndexes> = store.Table(),  // by id

  // By the tour's id, and the revision that the change gave it.
  pub changes: store.Table<(Text, Int), Change> = store.Table(),

  // By inn, date and the tour's id. A night that its tour takes back is removed.
  pub given_up: store.Table<(Text, Date, Text), GivenUp> = store.Table(),

  // By the tour's id, and owned by its agent. Only access.party_of and access.guest can look inside
  // one.
  pub parties: store.Table<Text, Private<Party>> = store.Table(),
}

pub State is store.Tables

pub const database = saved_state.Database<State>.new()

// Users sign in with an email address that they've shown is theirs. Their session is in a cookie.
pub const store_options: saved_state.Options = saved_state.Options {
  members: members.Options {
    token_transport: :cookie,
    names: :confirmed_emails,
    top_role: Role.organizer.rank(),  // so that an organizer who leaves can be removed by another
  },
}

// Inns at the same distance stay in the order that they were listed.
pub fn State.inns_in_order(self) -> List<(Text, Inn)> {
  claim @is_listed_as(result)

  @inns.all().to_list().sorted_by(((_, inn)) => inn.km)
}

pub spec fn State.is_listed_as(self, listed: [(Text, Inn)]) -> Bool {
  every entry in listed { @inns.contents().get(entry.0) == entry.1 } and every id: Text {
    @inns.row(id) is none or any entry in listed { entry.0 == id }
  }
}

pub fn State.beds_offered(self, inn_id: Str, date: Date) -> BedCount {
  @offers.get((inn_id, date)) else 0
}

// This is added up from the tours themselves, so there's no second count to keep in step. The
// index's own total would be quicker, but a proof knows nothing of that.
pub fn State.beds_booked(self, inn_id: Str, date: Date) -> Int {
  claim result == promises.guests(self, inn_id, date)

  ids = @tours.all_with_key(it => it.beds, (inn_id, date)).keys()
  var booked = 0
  spec var uncounted = @tours.contents()
  prove promises.guests(self, inn_id, date)
    == uncounted.entry_list().sum(entry => promises.beds_taken(entry.value, inn_id, date))
  for done, id in ids {
    invariant every other: Text {
      if ids[..done].has(other) {
        not uncounted.has(other)
      } else {
        identical(uncounted.get(other), @tours.row(other))
      }
    }

    invariant booked + beds_taken_by(uncounted, inn_id, date) == promises.guests(self, inn_id, date)

    proof count_one(uncounted, id, inn_id, date)
    spec uncounted = uncounted.without(id)
    booked += @tours.read(id, tour => tour.party_size) else panic("the index has just found it")
  }

  proof count_none(uncounted, inn_id, date)
  booked
}

// `own` is the tour that's being changed, if one is, and its beds count as free.
pub fn State.beds_free(self, inn_id: Str, date: Date, own: Tour?) -> Int {
  claim result == promises.free_beds(self, inn_id, date, own)

  free = @beds_offered(inn_id, date) - @beds_booked(inn_id, date)
  if own is some(tour) and not tour.is_canceled and tour.has_night(inn_id, date) {
    free + tour.party_size
  } else {
    free
  }
}

// The tours that aren't canceled, and haven't ridden their last day yet. This reads every tour,
// since a proof doesn't know what a range of an index has. Only moving the inns or the finish asks.
pub fn State.unfinished_tours(self, today: Date) -> List<Tour> {
  claim every id: Text {
    if @tours.row(id) is some(tour) and promises.is_unfinished(tour, today) { result.has(tour) }
  }

  @tours.all().keys().filter_map(id => {
    tour = try @tours.get(id)
    if not tour.is_canceled and today <= tour.last_day() { tour } else { none }
  })
}

pub fn State.puzzle(
  self,
  inns: [(Text, Inn)],
  route: Route,
  start: Date,
  nights: Size,
  party_size: Int,
  own: Tour?,
) -> Puzzle {
  claim @is_posed_as(result, inns, route, start, nights, party_size, own)

  dates = calendar.dates_from(start, nights)
  lodgings = inns.map(((id, inn)) => {
    Lodging {
      at: inn.km.units,
      free_beds: dates.map(date => @beds_free(id, date, own)),
      held_night: if own is some(tour) {
        dates.find_where(date => tour.has_night(id, date))
      } else {
        none
      },
    }
  })

  Puzzle { inns: lodgings, finish: route.length.units, nights, party_size }
}

pub spec fn State.is_posed_as(
  self,
  puzzle: Puzzle,
  inns: [(Text, Inn)],
  route: Route,
  start: Date,
  nights: Size,
  party_size: Int,
  own: Tour?,
) -> Bool {
  puzzle.finish == route.length.units
    and puzzle.nights == nights
    and puzzle.party_size == party_size
    and puzzle.inns.size == inns.size
    and every index, (id, inn) in inns {
      puzzle.inns[index].at == inn.km.units and every night in 0..nights {
        start.plus_days(night) is some(date)
          and puzzle.inns[index].free_beds.get(night) is some(free)
          and free == promises.free_beds(self, id, date, own)
      }
    }
}
