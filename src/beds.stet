// The beds that an inn offers on each date, which its keeper enters.
import calls { Edit }
import time { Date, YearMonth }
import server/backend { Now, Tx, User }
import ../share/distance { Km }
import ./access
import ./calendar
import ./promises
import ./state { BedCount, State }

pub type Weekday = Int where 1 <= it <= 7
pub type Weekdays = List<Weekday> where it.size <= 7, "A week has seven days."

// `is_open` says whether the night's beds can still be changed.
pub data NightBeds { key date: Date, offered: BedCount, booked: Int, is_open: Bool }

pub data InnMonth {
  inn_name: Text,
  town: Text,
  month: YearMonth,
  today: Date,
  nights: List<NightBeds>,
}

fn night_at(db: State, inn_id: Str, date: Date, today: Date) -> NightBeds {
  NightBeds {
    date,
    offered: db.beds_offered(inn_id, date),
    booked: db.beds_booked(inn_id, date),
    is_open: calendar.is_open(date, today),
  }
}

// Gives this month if none is asked for.
export query month(user: User, db: State, now: Now, inn_id: Text, wanted: YearMonth?) -> InnMonth {
  inn = access.hosted_inn(db, user, inn_id)
  today = calendar.today(now)
  shown = wanted else today.year_month()
  dates = shown.first_day().through(shown.last_day())
  nights = dates.map(date => night_at(db, inn_id, date, today))
  InnMonth { inn_name: inn.name, town: inn.town, month: shown, today, nights }
}

pub data InnNights { key id: Text, name: Text, town: Text, km: Km, nights: List<NightBeds> }

pub data Occupancy { first: Date, last: Date, inns: List<InnNights> }

// Gives two weeks at each of the user's inns, from today if there's no date.
export query occupancy(user: User, db: State, now: Now, from: Date?) -> Occupancy {
  hosted = access.hosted_inns(db, user)
  today = calendar.today(now)
  (first, last) = calendar.fortnight_from(from else today)
  inns = hosted.map(((id, inn)) => {
    nights = first.through(last).map(date => night_at(db, id, date, today))
    InnNights { id, name: inn.name, town: inn.town, km: inn.km, nights }
  })

  Occupancy { first, last, inns }
}

export mutation set_night(
  user: User,
  edit db: State,
  edit tx: Tx,
  inn_id: Text,
  date: Date,
  change: Edit<BedCount>,
) -> BedCount {
  // An inn that has closed a night, and was told so, mustn't be booked for it.
  claim if succeeds {
    db.offers.row((inn_id, date)) == result
      and db.offers.differs_only_at((old db).offers, (inn_id, date))
  }

  _ = access.hosted_inn(db, user, inn_id)
  calendar.check_open(date, calendar.today(tx.now))
  beds = change.over(db.beds_offered(inn_id, date))
  offer(edit db, inn_id, date, beds)
  beds
}

// The same number of beds, on some days of the week from one date to another.
pub data Season { first: Date, last: Date, weekdays: Weekdays, beds: BedCount }

spec fn Season.has(self, date: Date) -> Bool {
  @first <= date <= @last and @weekdays.has(date.weekday())
}

// Sets every night of the season or none, and returns how many there are.
export mutation set_season(
  user: User,
  edit db: State,
  edit tx: Tx,
  inn_id: Text,
  season: Season,
) -> Int {
  // Just the season's nights are set, so none that was closed is left open, or opened by mistake.
  claim if succeeds {
    every key: (Text, Date) {
      if key.0 == inn_id and season.has(key.1) {
        db.offers.row(key) == season.beds
      } else {
        db.offers.row(key) == (old db).offers.row(key)
      }
    }
  }

  // The proof of the store's rule about past nights rests on this.
  claim if succeeds { calendar.today(tx.now) <= season.first }

  _ = access.hosted_inn(db, user, inn_id)
  today = calendar.today(tx.now)
  calendar.check_open(season.first, today, field: "first")
  calendar.check_open(season.last, today, field: "last")
  if season.last < season.first {
    fail calls.invalid("The last night can't be before the first.", field: "last")
  }

  dates = season.first.through(season.last).filter(date => season.weekdays.has(date.weekday()))
  if dates.is_empty() {
    fail calls.invalid("None of those dates is on a day that you ticked.")
  }

  for done, date in dates {
    invariant every key: (Text, Date) {
      if key.0 == inn_id and dates[..done].has(key.1) {
        db.offers.row(key) == season.beds
      } else {
        db.offers.row(key) == (old db).offers.row(key)
      }
    }

    invariant promises.keeps_all_beds(old db, db)

    offer(edit db, inn_id, date, season.beds)
  }

  dates.size
}

// A refusal fails the whole change, so the nights that were set before it aren't saved either.
pub fn offer(edit db: State, inn_id: Str, date: Date, beds: BedCount) {
  claim fails == (beds < promises.guests(old db, inn_id, date))
  claim promises.keeps_all_beds(old db, db)

  booked = db.beds_booked(inn_id, date)
  if beds < booked {
    are_booked = booked.with_noun("bed is", "beds are")
    fail calls.invalid(
      "{are_booked} booked on {calendar.in_words(date)}, so you can't offer fewer. Nothing was changed."
    )
  }

  db.offers.put((inn_id, date), beds)
}
