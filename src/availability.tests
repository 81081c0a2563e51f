import ./helpers { lease, option }
import ./promises { Promise }

// Gives each period's first day and its verdict.
fn verdicts(promises: [Promise], today: Day) -> List<(Int, Verdict)> {
  outlook = Outlook.new(copy promises, today)
  timeline(outlook, SuiteId(0)).map(period => (period.days.first, period.verdict))
}

test "an option's term is held through the last day of its window, and free the day after" {
  promises = [lease(0, 99), option(50, [0])]
  expect verdicts(promises, 50) == [(50, :taken), (100, :needs_waivers(50)), (200, :free)]
  expect verdicts(promises, 51) == [(51, :taken), (100, :free)]
}

test "an exercised option's term is taken" {
  expect verdicts([option(50, notice: 50)], 51) == [(51, :free), (100, :taken), (200, :free)]
}

test "a suite has to wait for the last of its options" {
  expect verdicts([option(70), option(50)], 20)[1] == (100, :needs_waivers(70))

  // But a dependent option goes when the earlier one does.
  expect verdicts([option(50), option(70, [0])], 20)[1] == (100, :needs_waivers(50))
}

test "a gap of one day is found" {
  expect verdicts([lease(0, 98), option(50)], 20)[1..3] == [(99, :free), (100, :needs_waivers(50))]
}

test "the timeline reaches the end of the calendar" {
  expect verdicts([lease(0, days.last_day)], 20) == [(20, :taken)]
  expect verdicts([lease(0, 99)], days.last_day) == [(days.last_day, :free)]
}
