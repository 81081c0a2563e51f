// Counts the months of notice periods and of terms. Python does the arithmetic. Nothing can be
// proved about that, so each of its answers is checked against the month-end rule.
import time
import ./days { Date, Day }
import ./python_calendar { MonthEnd, PythonCalendar }

// The calendar has 9,999 years, so no longer count could stay inside it.
const max_months = 9999 * 12

pub type Months = Int where 0 <= it <= max_months

pub table Problem | message: Str {
  off_calendar    | "a date would fall outside the years 1 to 9999"
  wrong_answer    | "Python's calendar gave a date that breaks the month-end rule"
}

// **The month-end rule.** Says whether `landing` is `months` months after `start`.
spec fn is_months_after(landing: Date, start: Date, months: Int, rule: MonthEnd) -> Bool {
  landing.year * 12 + landing.month == start.year * 12 + start.month + months
    and landing.day
      == if rule == :last_day and start.day == month_length(start) {
        month_length(landing)
      } else {
        min(start.day, month_length(landing))
      }
}

pub spec fn is_before(day: Day, anchor: Day, months: Int, rule: MonthEnd) -> Bool {
  is_months_after(days.to_date(day), days.to_date(anchor), -months, rule)
}

// **A term in months** ends the day before the same day number, or on the last day of a month that
// lacks that number. The day before the 1st is the last day of the month before.
pub spec fn is_term(first: Day, last: Day, months: Int) -> Bool {
  start = days.to_date(first)
  end = days.to_date(last)
  months_on = end.year * 12 + end.month - (start.year * 12 + start.month)
  if start.day == 1 {
    months_on == months - 1 and end.day == month_length(end)
  } else {
    months_on == months and end.day == min(start.day - 1, month_length(end))
  }
}

// Returns the day that's `months` months before `day`.
pub fn before(day: Day, months: Months, rule: MonthEnd) -> Day {
  claim if succeeds { is_before(result, day, months, rule) }

  // Notice is never due after the day that it's counted back from.
  claim if succeeds { result <= day }

  days.from_date(add(days.to_date(day), -months, rule))
}

// Returns the last day of a term. That's the day before the same day number, `months` months on. If
// that month is too short to have the number, the term runs to the end of it.
pub fn term_end(first: Day, months: Months) -> Day {
  require months >= 1
  claim if succeeds { is_term(first, result, months) }

  start = days.to_date(first)
  if start.day == 1 {
    // The day after the term isn't asked for, since it may be past the end of the calendar.
    last_month = add(start, months - 1, :same_day)
    return days.from_date(
      last_month.with_day(time.days_in_month(last_month.year, last_month.month))
    )
  }

  landing = add(start, months, :same_day)
  days.from_date(if landing.day < start.day { landing } else { landing.with_day(start.day - 1) })
}

fn add(start: Date, months: Int, rule: MonthEnd) -> Date {
  require -max_months <= months <= max_months

  claim if succeeds { is_months_after(result, start, months, rule) }

  landing = PythonCalendar.add_months(start, months, rule) else fail Problem.off_calendar
  if not follows_rule(start, months, rule, landing) { fail Problem.wrong_answer }
  landing
}

fn follows_rule(start: Date, months: Int, rule: MonthEnd, landing: Date) -> Bool {
  if start.year_month().months_until(landing.year_month()) != months { return false }
  if rule == :last_day and is_month_end(start) { return is_month_end(landing) }
  landing.day == start.day or (landing.day < start.day and is_month_end(landing))
}

fn is_month_end(date: Date) -> Bool { date.day == time.days_in_month(date.year, date.month) }

spec fn month_length(date: Date) -> Int { time.days_in_month(date.year, date.month) }
