// Days of the calendar, as numbers that are easy to compare.
import time

// A day from 0001-01-01 to 9999-12-31, as in Python. It's counted from 1970-01-01.
pub type Day = Int where first_day <= it <= last_day

pub const first_day = -719_162
pub const last_day = 2_932_896

pub type Date = time.Date where it.year >= 1, "can't be in the year 0"

pub fn from_date(date: Date) -> Day {
  claim to_date(result) == date

  date.day_number()
}

pub fn to_date(day: Day) -> Date { time.Date.from_day_number(day) }

pub fn show(day: Day) -> Text { "{to_date(day)}" }

// A run of days, including both ends.
pub data Span { first: Day, last: Day } where first <= last

pub fn Span.has(self, day: Int) -> Bool { @first <= day <= @last }

pub fn Span.overlaps(self, other: Span) -> Bool { @first <= other.last and other.first <= @last }

pub fn Span.text(self) -> Text {
  if @last == last_day { "{show(@first)} onward" } else { "{show(@first)} to {show(@last)}" }
}

expect show(first_day) == "0001-01-01" and show(last_day) == "9999-12-31"

// Comparing two days' numbers compares their dates.
pub proof fn numbers_are_in_order(a: Day, b: Day) { claim (a < b) == (to_date(a) < to_date(b)) }
