import ./days { Day }

// A period with claims that fit its verdict. Option n is live through day n, and right 10 + n is
// cleared through day n. It has all of those that its date allows.
fn period_with(verdict: Verdict, span: Span) -> Period {
  var period = Period { days: span, verdict, firm: [], live: [], rights: [] }
  match verdict {
    :free => {}
    :needs_waivers(day) => for n in 0..=day { period.live.push(n) }
    :sign_by(day) => for n in day..10 { period.rights.push(10 + n) }
    :not_yet => period.rights.push(20)
    :taken => period.firm.push(21)
  }

  period
}

// Joins periods of these lengths and verdicts, and gives the same of each row.
fn joined(lengths: [(Int, Verdict)], min_days: DayCount) -> List<(Int, Verdict)> {
  var periods = List<Period>(), first: Day = 0
  for (length, verdict) in lengths {
    span = Span { first, last: first + length - 1 }
    periods.push(period_with(verdict, span))
    first += length
  }

  join_short(periods, min_days).map(row => (row.days.last - row.days.first + 1, row.period.verdict))
}

test "a row is short if it has fewer days, counting its first and last" {
  expect joined([(50, :taken), (10, :free)], 10) == [(50, :taken), (10, :free)]
  expect joined([(50, :taken), (10, :free)], 11) == [(60, :taken)]
  expect joined([(1, :taken), (1, :free)], 1) == [(1, :taken), (1, :free)]
}

test "short rows all join the same row, even if together they aren't short" {
  expect joined([(50, :taken), (9, :free), (9, :not_yet), (9, :free), (50, :taken)], 10)
    == [(77, :taken), (50, :taken)]
}

test "a first row stays, however short it is" {
  expect joined([(1, :free), (50, :taken)], 10) == [(1, :free), (50, :taken)]
  expect joined([(1, :taken), (1, :free)], 10) == [(2, :taken)]
}

test "any short row joins one that isn't on offer, and a free one joins any" {
  other: Verdict = each(:free, :needs_waivers(5), :sign_by(5), :not_yet, :taken)
  closed: Verdict = each(:not_yet, :taken)
  expect joined([(50, closed), (1, other)], 10) == [(51, closed)]
  expect joined([(50, other), (1, :free)], 10) == [(51, other)]
}

test "a short row stays if the row above would promise too much for its days" {
  offered: Verdict = each(:free, :needs_waivers(5), :sign_by(5))
  claimed: Verdict = each(:needs_waivers(6), :sign_by(4), :not_yet, :taken)
  expect joined([(50, offered), (1, claimed)], 10) == [(50, offered), (1, claimed)]
}

test "a short row with a date joins one that names all its claims" {
  expect joined([(50, :needs_waivers(5)), (1, :needs_waivers(each(4, 5)))], 10)
    == [(51, :needs_waivers(5))]
  expect joined([(50, :sign_by(5)), (1, :sign_by(each(5, 6)))], 10) == [(51, :sign_by(5))]
}

test "a short row is judged against the row that it would join" {
  expect joined([(50, :free), (1, :taken), (1, :free)], 10) == [(50, :free), (2, :taken)]
  expect joined([(50, :needs_waivers(5)), (1, :free), (1, :needs_waivers(5))], 10)
    == [(52, :needs_waivers(5))]
}

test "a short row with a claim that isn't named stays, and later ones join it by the same rule" {
  var periods = List<Period>()
  are_rights = each(false, true)
  claims: List<List<Size>> = [[1, 2], [2], [2, 3], [3], [], [2], [1, 2]]
  for first, named in claims {
    span = Span { first, last: first }
    var period = period_with(:free, span)
    if are_rights { period.rights = named } else { period.live = named }
    if not named.is_empty() {
      period.verdict = if are_rights { :sign_by(5) } else { :needs_waivers(5) }
    }

    periods.push(period)
  }

  expect join_short(periods, 10).map(row => (row.days.first, row.days.last))
    == [(0, 1), (2, 5), (6, 6)]
}
