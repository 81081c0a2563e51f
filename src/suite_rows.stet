// Makes the rows of `suites` from a suite's timeline, joining those that are too short to let.
import ./availability { Period, Verdict }
import ./days { Span }
import ./outlook { Outlook }
import ./promises { DayCount, SuiteId }

pub data Row {
  period: Period,  // The row shows this period's verdict and claims.
  days: Span,      // These are its days, and those of any short periods that were joined to it.
}

// **The harm that joining must never do** is to offer days that someone could claim. Under "now"
// nobody could, and under a date, that date holds for whoever could.
spec fn is_safe(verdict: Verdict, span: Span, outlook: Outlook, suite: SuiteId) -> Bool {
  every at: Size, day: Int {
    if span.first <= day <= span.last and outlook.could_claim(at, suite, day) {
      allows(verdict, outlook, suite, at)
    }
  }
}

spec fn allows(verdict: Verdict, outlook: Outlook, suite: SuiteId, at: Size) -> Bool {
  match verdict {
    :free => false
    :needs_waivers(after) => outlook.promises.get(at) is some(promise)
      and not promise.is_a_right()
      and outlook.standings.get(at) is some(:live(through))
      and through <= after
    :sign_by(date) => availability.is_cleared(outlook, suite, at)
      and outlook.stage(at, suite) is :cleared(through)
      and date <= through
    :not_yet | :taken => true
  }
}

// **Nor may it hide a claim.** Whoever settles all that a row on offer names has all of its days.
spec fn names_everyone(row: Row, outlook: Outlook, suite: SuiteId) -> Bool {
  row.period.verdict is :taken | :not_yet or every at: Size, day: Int {
    if row.days.first <= day <= row.days.last and outlook.could_claim(at, suite, day) {
      row.period.live.has(at) or row.period.rights.has(at)
    }
  }
}

pub fn for_suite(outlook: Outlook, suite: SuiteId, min_days: DayCount) -> List<Row> {
  // Every day from today on is in a row, and the rows are in order and don't overlap.
  claim availability.divides_calendar(result.map(row => row.days), outlook.today)

  // With a limit of one day, the rows are just the timeline's periods.
  claim if min_days == 1 {
    result.map(row => row.period) == availability.timeline(outlook, suite)
      and every row in result { row.days == row.period.days }
  }

  // A row shows what's true of its first period, and promises no more than is true of the rest.
  claim every row in result {
    availability.is_correct_period(row.period, outlook, suite)
      and row.days.first == row.period.days.first
      and row.days.last >= row.period.days.last
  }

  claim every row in result { is_safe(row.period.verdict, row.days, outlook, suite) }
  claim every row in result { names_everyone(row, outlook, suite) }

  periods = availability.timeline(outlook, suite)
  prove every period in periods { is_safe(period.verdict, period.days, outlook, suite) }
  join_short(periods, min_days)
}

// The rows have just the periods' days, in order.
spec fn has_same_days(rows: [Row], periods: [Period]) -> Bool {
  if periods.size == 0 { return rows.size == 0 }
  rows.size > 0
    and rows[0].days.first == periods[0].days.first
    and rows[rows.size - 1].days.last == periods[periods.size - 1].days.last
    and every at in 1..rows.size { rows[at].days.first == rows[at - 1].days.last + 1 }
}

spec fn names(period: Period, at: Size) -> Bool {
  period.firm.has(at) or period.live.has(at) or period.rights.has(at)
}

spec fn can_stand_for(above: Period, below: Period) -> Bool {
  above.verdict is :taken | :not_yet or every at: Size { names(above, at) or not names(below, at) }
}

// The row starts with one of the periods, and each of its days is in one that it can stand for.
spec fn is_made_of(row: Row, periods: [Period]) -> Bool {
  periods.has(row.period)
    and row.days.first == row.period.days.first
    and row.days.last >= row.period.days.last
    and every day in row.days.first..=row.days.last {
      any period in periods {
        period.days.first <= day <= period.days.last and can_stand_for(row.period, period)
      }
    }
}

spec fn is_long(period: Period, min_days: Int) -> Bool {
  period.days.first + min_days - 1 <= period.days.last
}

// **Which rows are joined.** None that's long enough is, and a short one stays only if it has to.
spec fn joins_just_the_short(rows: [Row], periods: [Period], min_days: Int) -> Bool {
  (every period in periods {
    if is_long(period, min_days) {
      any row in rows { row.period == period }
    }
  })
    and every at in 1..rows.size {
      is_long(rows[at].period, min_days) or not can_stand_for(rows[at - 1].period, rows[at].period)
    }
}

fn join_short(periods: [Period], min_days: DayCount) -> List<Row> {
  proved require every at in 1..periods.size {
    periods[at].days.first == periods[at - 1].days.last + 1
  }

  claim has_same_days(result, periods) and joins_just_the_short(result, periods, min_days)
  claim every row in result { is_made_of(row, periods) }

  var rows = List<Row>()
  for done, period in periods {
    invariant has_same_days(rows, periods[..done])
    invariant joins_just_the_short(rows, periods[..done], min_days)

    is_short = period.days.last - period.days.first + 1 < min_days
    if is_short and rows.last() is some(above) and stays_true(above.period, period) {
      rows[rows.size - 1].days.last = period.days.last
    } else {
      rows.push(Row { period, days: period.days })
    }
  }

  rows
}

// Says whether a row would still be true if it took in the days below it. One that's on offer has
// to name all their claims already, which makes its date hold for them too.
fn stays_true(above: Period, below: Period) -> Bool {
  claim result == can_stand_for(above, below)

  if above.verdict is :taken | :not_yet { return true }
  named = Set.of(above.firm + above.live + above.rights)
  (below.firm + below.live + below.rights).all(at => named.has(at))
}
