// The dates that tests go by. Every scene starts on Monday, March 1, 2027.
import time { Date }
import server/scenarios

pub fn march(day: Int) -> Date { Date.of(2027, 3, day) else panic("not in March") }

pub fn june(day: Int) -> Date { Date.of(2027, 6, day) else panic("not in June") }

pub fn july(day: Int) -> Date { Date.of(2027, 7, day) else panic("not in July") }

pub fn set_clock(moment: Str) {
  wanted = time.parse(moment) else panic("not a time")
  scenarios.move_clock(Duration.from_ms(wanted.ms() - scenarios.checkpoint().at))
}
