// Month arithmetic by Python's calendar module. python_calendar.py answers the port.
import ./days { Date }

// Where a count of months lands when it starts from the last day of a month. Under both rules, any
// other day keeps its number, or becomes the last day of a month that's too short for that.
pub type MonthEnd =
  | last_day  // on the last day of the month
  | same_day  // on the same day number, like any other day

pub port PythonCalendar {
  // Counts back if `months` is negative. Returns none outside the years 1 to 9999.
  add_months(date: Date, months: Int, rule: MonthEnd) readonly -> Date?
}
