// What an agent has asked the planner for, and its address. A change's address has just the values
// that they've altered, so that the rest are the tour's whenever its plan is worked out.
import time { Date }
import ../../share/distance { figure }
import ../../src/itinerary { Request }
import ../../src/tour { DailyLimit, NightCount, PartySize }

// A value that's none follows the tour that's being changed.
pub data Choices {
  party_size: PartySize?,
  start: Date?,
  nights: NightCount?,
  daily_limit: DailyLimit?,
}

// The tour that's being changed, with the values that it has now.
pub data TourToChange { id: Text, booked: Request }

pub fn Choices.of(request: Request) -> Choices {
  Request { party_size, start, nights, daily_limit } = request
  Choices { party_size, start, nights, daily_limit }
}

// The choices after taking a suggestion.
pub fn Choices.taking(self, other: Request, tour: TourToChange?) -> Choices {
  booked = tour?.booked else return Choices.of(other)
  Choices {
    party_size: choice(other.party_size, @party_size, booked.party_size),
    start: choice(other.start, @start, booked.start),
    nights: choice(other.nights, @nights, booked.nights),
    daily_limit: choice(other.daily_limit, @daily_limit, booked.daily_limit),
  }
}

// A value that was chosen stays so, even if the tour has come to have it too.
fn choice<T: Copy + Equal + Owned>(suggested: T, chosen: T?, booked: T) -> T? {
  if chosen == suggested or suggested != booked { suggested } else { none }
}

// A value that's blank there is read as none.
pub fn Choices.address(self, tour: TourToChange?) -> Href {
  people = @party_size.map(size => "{size}") else ""
  start = @start.map(date => "{date}") else ""
  nights = @nights.map(count => "{count}") else ""
  limit = @daily_limit.map(km => figure(km)) else ""
  match tour?.id {
    some(id) => "/tours/{id}/change?people={people}&start={start}&nights={nights}&limit={limit}"
    none => "/plan?people={people}&start={start}&nights={nights}&limit={limit}"
  }
}
