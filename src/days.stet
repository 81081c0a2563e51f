// Days of the calendar, as numbers that are easy to compare.
import time

// A day from 0001-01-01 to 9999-12-31, as in Python. It's counted from 1970-01-01.
pub type Day = Int where first_day <= it <= last_day

pub const first_day = -719_162
pub const last_day = 2_932_896

pub fn from_date(date: time.Date) -> Day? { Day.of(date.day_number()) }

pub fn to_date(day: Day) -> time.Date { time.Date.from_day_number(day) }

// Reads a date such as 2027-01-31.
pub fn parse(text: Str) -> Day? { from_date(try time.Date.parse(text)) }

pub fn show(day: Day) -> Text { "{to_date(day)}" }

// A run of days, including both ends.
pub data Span { first: Day, last: Day } where first <= last

pub fn Span.has(self, day: Int) -> Bool { @first <= day <= @last }

expect show(first_day) == "0001-01-01" and show(last_day) == "9999-12-31"
expect parse("0000-12-31") is none and parse("2027-02-29") is none and parse("1/2/2027") is none
