// Says who stands in the way of offering a suite, and for which days.
import ./days { Day, Span }
import ./outlook { Outlook }
import ./promises { SuiteId }

// A run of days, and the positions of the promises that could claim a suite on any of them.
pub data Period {
  days: Span,
  firm: List<Size>,  // These tenants have the suite for certain.
  live: List<Size>,  // These options have to be waived, or to lapse.
  verdict: Verdict,
}

pub type Verdict =
  | free
  | needs_waivers(or_after: Day)  // With no more notice, every option has lapsed after this day.
  | taken

// **The harm that must never happen** is a suite called free for a day that someone could claim.
spec fn is_safe(period: Period, outlook: Outlook, suite: SuiteId) -> Bool {
  every at: Size, day: Int {
    if period.days.first <= day <= period.days.last and outlook.could_claim(at, suite, day) {
      period.verdict is not :free
    }
  }
}

spec fn has_right_verdict(period: Period) -> Bool {
  (period.verdict is :free) == (period.firm.size + period.live.size == 0)
    and (period.verdict is :taken) == (period.firm.size > 0)
}

// Whoever could claim the suite on one of the period's days is listed.
spec fn lists_everyone(period: Period, outlook: Outlook, suite: SuiteId) -> Bool {
  every at: Size, day: Int {
    if period.days.first <= day <= period.days.last and outlook.could_claim(at, suite, day) {
      if outlook.standings[at] is :firm { period.firm.has(at) } else { period.live.has(at) }
    }
  }
}

// Nobody else is listed, so a suite that's free is said to be.
spec fn lists_nobody_else(period: Period, outlook: Outlook, suite: SuiteId) -> Bool {
  (every at in period.firm {
    has_claim(period.days, outlook, suite, at) and outlook.standings[at] is :firm
  })
    and (every at in period.live {
      has_claim(period.days, outlook, suite, at) and outlook.standings[at] is :live(_)
    })
}

spec fn lists_each_once(period: Period) -> Bool {
  period.firm.all_distinct(at => at) and period.live.all_distinct(at => at)
}

// **The "after" date** is the latest "live through" date of the options that are in the way.
spec fn has_right_date(period: Period, outlook: Outlook) -> Bool {
  :needs_waivers(day) = period.verdict else return true
  (every at in period.live {
    outlook.standings.get(at) is some(:live(through)) and through <= day
  })
    and any at in period.live {
      outlook.standings.get(at) is some(:live(through)) and through == day
    }
}

// All that's claimed of a period, whether it's an offer's or part of a timeline.
pub spec fn is_right(period: Period, outlook: Outlook, suite: SuiteId) -> Bool {
  is_safe(period, outlook, suite)
    and has_right_verdict(period)
    and lists_everyone(period, outlook, suite)
    and lists_nobody_else(period, outlook, suite)
    and lists_each_once(period)
    and has_right_date(period, outlook)
}

// Says whether the promise could claim the suite on one of these days.
pub spec fn has_claim(span: Span, outlook: Outlook, suite: SuiteId, at: Int) -> Bool {
  promise = outlook.promises.get(at) else return false
  day = max(span.first, promise.term.first)
  day <= span.last and outlook.could_claim(at, suite, day)
}

// The spans run from today to the end of the calendar, and each starts the day after the last ends.
spec fn divides_calendar(spans: [Span], today: Day) -> Bool {
  spans.size > 0
    and spans[0].first == today
    and spans[spans.size - 1].last == days.last_day
    and every at in 1..spans.size { spans[at].first == spans[at - 1].last + 1 }
}

// No term starts or ends partway through the span.
spec fn is_unbroken(span: Span, term: Span) -> Bool {
  not (span.first < term.first <= span.last) and not (span.first <= term.last < span.last)
}

// Divides the days from today on into periods, so that the same promises apply throughout each.
pub fn timeline(outlook: Outlook, suite: SuiteId) -> List<Period> {
  claim every period in result { is_right(period, outlook, suite) }

  // Every day from today on is in a period, and the periods are in order and don't overlap.
  claim divides_calendar(result.map(period => period.days), outlook.today)

  // Whoever is listed could claim every day of the period, so no free day is shown as held.
  claim every period in result {
    every at: Size {
      if period.firm.has(at) or period.live.has(at) {
        outlook.could_claim(at, suite, period.days.first)
          and outlook.could_claim(at, suite, period.days.last)
      }
    }
  }

  claims = outlook.claims_on(suite)
  spans_between_changes(outlook, claims).map(span => period_of(outlook, claims, span))
}

// Says whether the suite can be offered for all of these days.
pub fn check_offer(outlook: Outlook, suite: SuiteId, span: Span) -> Period {
  claim result.days == span and is_right(result, outlook, suite)

  period_of(outlook, outlook.claims_on(suite), span)
}

fn period_of(outlook: Outlook, claims: [Size], span: Span) -> Period {
  claim result.days == span
  claim every suite: SuiteId {
    if outlook.are_claims_on(claims, suite) { is_right(result, outlook, suite) }
  }

  during = claims.filter(at => outlook.promises[at].term.overlaps(span))
  firm = during.filter(at => outlook.standings[at] is :firm)
  live = during.filter(at => outlook.standings[at] is :live(_))
  Period { days: span, verdict: verdict_on(outlook, firm, live), firm, live }
}

fn verdict_on(outlook: Outlook, firm: [Size], live: [Size]) -> Verdict {
  if not firm.is_empty() { return :taken }
  last_live_day = live.map(at => outlook.live_through(at)).max() else return :free
  :needs_waivers(last_live_day)
}

fn spans_between_changes(outlook: Outlook, claims: [Size]) -> List<Span> {
  proved require every at in claims { at < outlook.promises.size }
  claim divides_calendar(result, outlook.today)
  claim every span in result {
    every at in claims { is_unbroken(span, outlook.promises[at].term) }
  }

  var changes: List<Int> = [outlook.today, days.last_day + 1]
  for done, at in claims {
    invariant changes.has(outlook.today) and changes.has(days.last_day + 1)
    invariant every day in changes { day <= days.last_day + 1 }
    invariant every each in claims[..done] {
      changes.has(outlook.promises[each].term.first)
        and changes.has(outlook.promises[each].term.last + 1)
    }

    term = outlook.promises[at].term
    changes.extend([term.first, term.last + 1])
  }

  changes.retain(day => day >= outlook.today)
  changes.sort()
  changes.dedup()
  prove every at in claims {
    outlook.promises[at].term.first < outlook.today or changes.has(outlook.promises[at].term.first)
  }

  prove every at in claims {
    outlook.promises[at].term.last + 1 < outlook.today
      or changes.has(outlook.promises[at].term.last + 1)
  }

  prove every at in 1..changes.size {
    every day in changes { day <= changes[at - 1] or changes[at] <= day }
  }

  List.filled_by(changes.size - 1, at => Span { first: changes[at], last: changes[at + 1] - 1 })
}
