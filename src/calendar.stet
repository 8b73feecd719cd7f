// The dates that tours and beds go by.
import calls
import time { Date }
import tzdata

// The route is Dutch, so a night ends at midnight there, wherever the server or the agent is.
pub fn today(now: Moment) -> Date {
  netherlands = tzdata.load("Europe/Amsterdam") else panic("tzdata has every zone")
  netherlands.to_local(now).date
}

// Use this only on a date that's known to be near today, since the calendar ends in 9999.
pub fn days_after(date: Date, days: Int) -> Date {
  claim time.days_between(date, result) == days

  date.plus_days(days) else panic("the date is near today")
}

pub fn dates_from(first: Date, count: Int) -> List<Date> {
  claim result.size == max(count, 0)
  claim every days, date in result { first.plus_days(days) == date }

  first.through(days_after(first, count - 1))
}

// Returns the first and the last day of two weeks.
pub fn fortnight_from(first: Date) -> (Date, Date) {
  (first, first.plus_days(13) else fail calls.invalid("That date is too far ahead."))
}

// Whether beds can be offered for this date, and a tour can start on it.
pub fn is_open(date: Date, today: Date) -> Bool {
  today <= date and time.days_between(today, date) <= 731
}

pub fn check_open(date: Date, today: Date, field: Str? = none) {
  if date < today { fail calls.invalid("That date has passed.", field: field) }
  if not is_open(date, today) {
    fail calls.invalid("Choose a date in the next two years.", field: field)
  }
}

// For a refusal, as in "5 March 2027".
pub fn in_words(date: Date) -> Text { "{date.day} {time.month_names[date.month - 1]} {date.year}" }

test "dates are open from today to the same date in two years" {
  first = Date { year: 2027, month: 3, day: 1 }
  last = Date { ..first, year: 2029 }
  expect is_open(first, first) and not is_open(days_after(first, -1), first)
  expect is_open(last, first) and not is_open(days_after(last, 1), first)
}

test "the day changes at Dutch midnight, in winter and in summer" {
  for (moment, date) in [
    ("2027-03-01T22:59:59Z", "2027-03-01"),
    ("2027-03-01T23:00:00Z", "2027-03-02"),
    ("2027-07-01T21:59:59Z", "2027-07-01"),
    ("2027-07-01T22:00:00Z", "2027-07-02"),
  ] {
    expect time.parse(moment).map(now => "{today(now)}") == date
  }
}
