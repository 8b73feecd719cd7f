// A booked tour, as it's saved.
import time { Date }
import server/store
import ../share/distance { Km, Milestone }
import ../share/limits { most_nights }
import ./calendar
import ./itinerary { Request }
import ./promises
import ./state { Name, Route }

pub type PartySize = Int where 1 <= it <= 60, "A party has 1 to 60 people."
pub type NightCount = Int where 1 <= it <= most_nights, "A tour has 1 to 21 nights."
pub type DailyLimit = Km where 1 <= it <= 10_000, "Enter a daily limit from 1 to 10,000 km."

// A night at an inn. This is a copy, so that a past tour still reads right when the inn has gone.
pub data Stop { inn_id: Text, inn: Name, town: Name, km: Milestone }

// One row has the whole chain, so there's no way to save some of its nights and not the others.
pub data Tour {
  agent_id: Text,
  party_size: PartySize,
  start: Date,
  nights: NightCount,
  daily_limit: DailyLimit,
  route: Route,
  stops: List<Stop>,
  is_canceled: Bool = false,
  revision: Int = 0,  // how often it has been changed

  // For each night, the party's size before the latest change of size that kept that night. This is
  // empty until the tour is changed.
  sizes_before: List<PartySize?> = [],
} where stops.size == nights and is_within_limit(stops, route.length, daily_limit)

// A confirmed change, which the tour's history lists.
pub data Change { at: Moment, user_id: Text, before: Tour, after: Tour }

// A night that a change gave up, as it was then. This has nothing of what the tour has become.
pub data GivenUp { party_size: PartySize, ride: Km }

fn is_within_limit(stops: [Stop], finish: Km, limit: Km) -> Bool {
  // From the rider's side: whichever bed they wake in, the next one or the finish is within reach.
  claim if result {
    (stops.first()?.km else finish) <= limit and every night in 0..stops.size {
      (stops.get(night + 1)?.km else finish) - stops[night].km <= limit
    }
  }

  day_lengths(stops, finish).all(day => 0 < day <= limit)
}

// The first night is night 0.
pub fn Tour.date_of(self, night: Int) -> Date { calendar.days_after(@start, night) }

pub fn Tour.last_day(self) -> Date { @date_of(@nights) }

// It can be canceled for just as long.
pub fn Tour.can_be_changed(self, today: Date) -> Bool { not @is_canceled and today <= @start }

pub fn Tour.request(self) -> Request {
  Request { party_size: @party_size, start: @start, nights: @nights, daily_limit: @daily_limit }
}

// Returns what a change to this request and this chain makes of the tour.
pub fn Tour.changed(self, request: Request, route: Route, stops: List<Stop>) -> Tour {
  Request { party_size, start, nights, daily_limit } = request
  sizes_before = List.filled_by(stops.size, night => {
    date = calendar.days_after(start, night)
    if not @has_night(stops[night].inn_id, date) { return none }
    if party_size == @party_size { @size_before(date) } else { some(@party_size) }
  })

  Tour {
    ..self,
    party_size,
    start,
    nights,
    daily_limit,
    route,
    stops,
    revision: @revision + 1,
    sizes_before,
  }
}

pub fn Tour.size_before(self, date: Date) -> PartySize? {
  try @sizes_before.get(time.days_between(@start, date))
}

pub fn Tour.days(self) -> List<Km> { day_lengths(@stops, @route.length) }

pub fn Tour.longest_day(self) -> Km { @days().max() else panic("there's a day") }

pub fn Tour.stops_at(self, inn_id: Str) -> Bool { @stops.any(stop => stop.inn_id == inn_id) }

// Whether the party sleeps at this inn on this date, or would have if it hadn't canceled.
pub fn Tour.has_night(self, inn_id: Str, date: Date) -> Bool {
  claim result == promises.visits(self, inn_id, date)

  @stops.get(time.days_between(@start, date)) is some(stop) and stop.inn_id == inn_id
}

// `visits` and `beds` are by inn and date. `beds` and `last_day` leave out the canceled tours.
pub data TourIndexes {
  agent: store.Index<Text>,
  visits: store.Index<(Text, Date)>,
  beds: store.Index<(Text, Date)>,
  last_day: store.Index<Date>,
}

pub TourIndexes is store.Indexes<Text, Tour> {
  fn add_keys(edit self, _id: Text, tour: Tour) {
    claim every key: (Text, Date) {
      @visits.has(key) == ((old self).visits.has(key) or promises.visits(tour, key.0, key.1))
    }

    claim every key: (Text, Date) {
      @beds.has(key) == ((old self).beds.has(key) or promises.beds_taken(tour, key.0, key.1) > 0)
    }

    @agent.add(tour.agent_id)
    for night, stop in tour.stops {
      invariant every key: (Text, Date) {
        @visits.has(key) == ((old self).visits.has(key) or visits_before(tour, key, night))
      }

      @visits.add((stop.inn_id, tour.date_of(night)))
    }

    if tour.is_canceled { return }
    @last_day.add(tour.last_day())
    for night, stop in tour.stops {
      invariant every key: (Text, Date) {
        @beds.has(key) == ((old self).beds.has(key) or visits_before(tour, key, night))
      }

      @beds.add_amount((stop.inn_id, tour.date_of(night)), tour.party_size)
    }
  }
}

pub spec fn visits_before(tour: Tour, key: (Text, Date), night: Int) -> Bool {
  promises.visits(tour, key.0, key.1) and time.days_between(tour.start, key.1) < night
}

// Returns each day's distance. There's one more day than there are stops.
pub fn day_lengths(stops: [Stop], finish: Km) -> List<Km> {
  List.filled_by(
    stops.size + 1,
    day => (stops.get(day)?.km else finish) - (stops.get(day - 1)?.km else 0),
  )
}
