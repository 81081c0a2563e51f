// Makes the rows of `suites` from a suite's timeline, joining those that are too short to let.
import ./availability { Period, Verdict }
import ./days { Span }
import ./outlook { Outlook }
import ./promises { DayCount, SuiteId }

pub data Row {
  period: Period,  // The row shows this period's verdict and claims.
  days: Span,      // These are its days, and those of any short periods that were joined to it.
}

pub fn for_suite(outlook: Outlook, suite: SuiteId, min_days: DayCount) -> List<Row> {
  join_short(availability.timeline(outlook, suite), min_days)
}

fn join_short(periods: [Period], min_days: DayCount) -> List<Row> {
  var rows = List<Row>()
  for period in periods {
    is_short = period.days.last - period.days.first + 1 < min_days
    if is_short
        and rows.last() is some(above)
        and stays_true(above.period.verdict, period.verdict) {
      rows[rows.size - 1].days.last = period.days.last
    } else {
      rows.push(Row { period, days: period.days })
    }
  }

  rows
}

// Says whether a row's verdict would still be true if it took in the days below it. Otherwise a
// month's lease that follows a vacancy would be shown as free.
fn stays_true(above: Verdict, below: Verdict) -> Bool {
  match (above, below) {
    (:taken | :not_yet, _) | (_, :free) => true
    (:needs_waivers(shown), :needs_waivers(day)) => day <= shown
    (:sign_by(shown), :sign_by(day)) => shown <= day
    else => false
  }
}
