import ./helpers { day }

test "the rules differ when a count starts from the end of a short month" {
  expect before(day("2027-06-30"), 6, :last_day) == day("2026-12-31")
  expect before(day("2027-06-30"), 6, :same_day) == day("2026-12-30")
  expect before(day("2029-02-28"), 12, :last_day) == day("2028-02-29")
  expect before(day("2029-02-28"), 12, :same_day) == day("2028-02-28")
}

test "any other day keeps its number, if the month has it" {
  rule = each(MonthEnd.all)
  expect before(day("2027-06-15"), 18, rule) == day("2025-12-15")
  expect before(day("2027-06-15"), 0, rule) == day("2027-06-15")
  expect before(day("2028-02-28"), 1, rule) == day("2028-01-28")
  expect before(day("2028-03-30"), 1, rule) == day("2028-02-29")
  expect before(day("2100-03-31"), 1, rule) == day("2100-02-28")
}

test "a term runs for whole months" {
  expect term_end(day("2027-03-01"), 12) == day("2028-02-29")
  expect term_end(day("2027-01-15"), 1) == day("2027-02-14")
  expect term_end(day("2027-04-30"), 1) == day("2027-05-29")
  expect term_end(day("2027-01-28"), 1) == day("2027-02-27")
  expect term_end(day("2027-01-31"), 1) == day("2027-02-28")
  expect term_end(day("2028-02-29"), 12) == day("2029-02-28")
}

test "a term can end on the calendar's last day" {
  expect term_end(day("9999-01-01"), 12) == days.last_day
  expect term_end(day("9999-12-01"), 1) == days.last_day
  expect term_end(day("9999-12-02"), 1) fails :off_calendar
}

test "a count that leaves the calendar fails" {
  expect before(day("0001-02-01"), 1, :last_day) == days.first_day
  expect before(day("0001-02-01"), 2, :last_day) fails :off_calendar
  expect term_end(day("9999-06-01"), 12) fails :off_calendar
}

test "Python agrees with Stet's own calendar" (start: Day, months: Months) {
  expected = days.to_date(start).plus_months(-months)
  if expected is some(date) and date.year >= 1 {
    expect days.to_date(before(start, months, :same_day)) == date
    expect before(start, months, :last_day) >= before(start, months, :same_day)
  } else {
    expect before(start, months, each(MonthEnd.all)) fails :off_calendar
  }
}

test "a wrong answer from Python is refused" {
  wrong = each("2026-12-30", "2027-01-31", "2025-12-31")
  PythonCalendar.add_months.answer_next(days.to_date(day(wrong)))
  expect before(day("2027-06-30"), 6, :last_day) fails :wrong_answer
}
