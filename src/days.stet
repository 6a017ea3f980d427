// Calendar days in UTC.
import time

// A count of days since 1970, so that the rules are plain arithmetic. Its text is a date, such as
// 2027-03-01.
pub type Day = distinct Int

pub Day is Shown, FromText {
  fn text(self) -> Text { time.Date.from_day_number(Int(self)).text() }
  fn read(text: Str) -> Day? { Day((try time.Date.parse(text)).day_number()) }
}

pub fn day_of(moment: Moment) -> Day { Day(time.date(moment).day_number()) }

// Returns none only if both are none.
pub fn later_of(a: Day?, b: Day?) -> Day? {
  if a is some(first) and b is some(second) { max(first, second) } else { a else b }
}

expect Day.read("2028-02-28").map(day => (day + 2).text()) == "2028-03-01"
expect Day.read("2027-02-29") is none
