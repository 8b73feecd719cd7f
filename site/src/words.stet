// Wording that several screens share.
import locale
import time { Date }
import ../../share/distance { in_km }
import ../../src/itinerary { Request }

// Returns "Sat, Mar 6".
pub fn short_date(date: Date) -> Text {
  "{locale.date(date, :short_weekday)}, {locale.date(date, :month_and_day)}"
}

// Returns "Mar 1 to Mar 14, 2027".
pub fn date_range(first: Date, last: Date) -> Text {
  "{locale.date(first, :month_and_day)} to {locale.date(last)}"
}

pub fn people(count: Int) -> Text { count.with_noun("person", "people") }

pub fn nights(count: Int) -> Text { count.with_noun("night", "nights") }

pub fn beds(count: Int) -> Text { count.with_noun("bed", "beds") }

// Returns "4 people · 6 nights from Sat, Mar 6, 2027".
pub fn summary(request: Request) -> Text {
  "{people(request.party_size)} · {nights(request.nights)} from {short_date(request.start)}, {request.start.year}"
}

// Returns "4 people · 6 nights from Sat, Mar 6, 2027 · up to 75 km a day".
pub fn all_values(request: Request) -> Text {
  "{summary(request)} · up to {in_km(request.daily_limit)} a day"
}
