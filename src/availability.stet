// Says who stands in the way of offering a suite, and for which days.
import ./days { Day, Span }
import ./outlook { Outlook }
import ./promises { SuiteId }

// A run of days, and the positions of the promises that could claim a suite on any of them.
pub data Period {
  days: Span,
  firm: List<Size>,    // These tenants have the suite for certain.
  live: List<Size>,    // These options have to be waived, or to lapse.
  rights: List<Size>,  // These rights of first offer have to be cleared, or are for now.
  verdict: Verdict,
}

pub type Verdict =
  | free
  | needs_waivers(or_after: Day)  // With no more notice, every option has lapsed after this day.
  | sign_by(Day)  // Only rights are in the way, and all of them are cleared through this day.
  | not_yet  // There's a right, and either it or something else has still to be settled.
  | taken

pub table Verdict.allows_offer(self) -> Bool {
  :free or :sign_by(_)                    => true
  :needs_waivers(_) or :not_yet or :taken => false
}

// **The harm that must never happen** is a suite called free for a day that someone could claim.
// Nor is it called safe if signed in time, unless that someone has a right that's cleared today.
spec fn is_safe(period: Period, outlook: Outlook, suite: SuiteId) -> Bool {
  every at: Size, day: Int {
    if period.days.first <= day <= period.days.last and outlook.could_claim(at, suite, day) {
      period.verdict is not :free
        and (period.verdict is not :sign_by(_) or is_cleared(outlook, suite, at))
    }
  }
}

pub spec fn is_cleared(outlook: Outlook, suite: SuiteId, at: Size) -> Bool {
  at < outlook.promises.size
    and outlook.promises[at].is_a_right()
    and outlook.stage(at, suite) is :cleared(_)
}

spec fn has_correct_verdict(period: Period, outlook: Outlook, suite: SuiteId) -> Bool {
  if period.firm.size > 0 { return period.verdict is :taken }
  if period.rights.size == 0 {
    return if period.live.size > 0 {
      period.verdict is :needs_waivers(_)
    } else {
      period.verdict is :free
    }
  }

  is_settled = period.live.size == 0
    and every at in period.rights { is_cleared(outlook, suite, at) }
  if is_settled { period.verdict is :sign_by(_) } else { period.verdict is :not_yet }
}

// Whoever could claim the suite on one of the period's days is listed.
spec fn lists_everyone(period: Period, outlook: Outlook, suite: SuiteId) -> Bool {
  every at: Size, day: Int {
    if period.days.first <= day <= period.days.last and outlook.could_claim(at, suite, day) {
      if outlook.standings[at] is :firm {
        period.firm.has(at)
      } else if outlook.promises[at].is_a_right() {
        period.rights.has(at)
      } else {
        period.live.has(at)
      }
    }
  }
}

// Nobody else is listed, so a suite that's free is said to be.
spec fn lists_nobody_else(period: Period, outlook: Outlook, suite: SuiteId) -> Bool {
  (every at in period.firm {
    has_claim(period.days, outlook, suite, at) and outlook.standings[at] is :firm
  })
    and (every at in period.live {
      has_claim(period.days, outlook, suite, at)
        and outlook.standings[at] is :live(_)
        and not outlook.promises[at].is_a_right()
    })
    and (every at in period.rights {
      has_claim(period.days, outlook, suite, at)
        and outlook.standings[at] is :live(_)
        and outlook.promises[at].is_a_right()
    })
}

spec fn lists_each_once(period: Period) -> Bool {
  period.firm.all_distinct(at => at)
    and period.live.all_distinct(at => at)
    and period.rights.all_distinct(at => at)
}

// **The "after" date** is the latest "live through" date of the options that are in the way.
spec fn has_correct_date(period: Period, outlook: Outlook) -> Bool {
  :needs_waivers(day) = period.verdict else return true
  (every at in period.live {
    outlook.standings.get(at) is some(:live(through)) and through <= day
  })
    and any at in period.live {
      outlook.standings.get(at) is some(:live(through)) and through == day
    }
}

// **The "signed by" date** is the earliest last day of the rights' clearings.
spec fn is_first_to_end(day: Day, outlook: Outlook, suite: SuiteId, rights: [Size]) -> Bool {
  (every at in rights {
    outlook.stage(at, suite) is :cleared(through) and day <= through
  })
    and any at in rights {
      outlook.stage(at, suite) is :cleared(through) and day == through
    }
}

// All that's claimed of a period, whether it's an offer's or part of a timeline.
pub spec fn is_correct_period(period: Period, outlook: Outlook, suite: SuiteId) -> Bool {
  is_safe(period, outlook, suite)
    and has_correct_verdict(period, outlook, suite)
    and lists_everyone(period, outlook, suite)
    and lists_nobody_else(period, outlook, suite)
    and lists_each_once(period)
    and has_correct_date(period, outlook)
    and if period.verdict is :sign_by(day) {
      is_first_to_end(day, outlook, suite, period.rights)
    } else {
      true
    }
}

// Says whether the promise could claim the suite on one of these days.
pub spec fn has_claim(span: Span, outlook: Outlook, suite: SuiteId, at: Int) -> Bool {
  promise = outlook.promises.get(at) else return false
  day = max(span.first, promise.term.first)
  day <= span.last and outlook.could_claim(at, suite, day)
}

// The spans run from today to the end of the calendar, and each starts the day after the last ends.
pub spec fn divides_calendar(spans: [Span], today: Day) -> Bool {
  spans.size > 0
    and spans[0].first == today
    and spans[spans.size - 1].last == days.last_day
    and every at in 1..spans.size { spans[at].first == spans[at - 1].last + 1 }
}

// No term starts or ends partway through the span.
spec fn is_unbroken(span: Span, term: Span) -> Bool {
  not (span.first < term.first <= span.last) and not (span.first <= term.last < span.last)
}

// Divides the days from today on into periods, so that the same promises apply throughout each.
pub fn timeline(outlook: Outlook, suite: SuiteId) -> List<Period> {
  claim every period in result { is_correct_period(period, outlook, suite) }

  // Every day from today on is in a period, and the periods are in order and don't overlap.
  claim divides_calendar(result.map(period => period.days), outlook.today)

  // Whoever is listed could claim every day of the period, so no free day is shown as held.
  claim every period in result {
    every at: Size {
      if period.firm.has(at) or period.live.has(at) or period.rights.has(at) {
        outlook.could_claim(at, suite, period.days.first)
          and outlook.could_claim(at, suite, period.days.last)
      }
    }
  }

  claims = outlook.claims_on(suite)
  spans_between_changes(outlook, claims).map(span => period_of(outlook, suite, claims, span))
}

// Says whether the suite can be offered for all of these days.
pub fn check_offer(outlook: Outlook, suite: SuiteId, span: Span) -> Period {
  claim result.days == span and is_correct_period(result, outlook, suite)

  period_of(outlook, suite, outlook.claims_on(suite), span)
}

fn period_of(outlook: Outlook, suite: SuiteId, claims: [Size], span: Span) -> Period {
  proved require outlook.are_claims_on(claims, suite)
  claim result.days == span and is_correct_period(result, outlook, suite)

  during = claims.filter(at => outlook.promises[at].term.overlaps(span))
  firm = during.filter(at => outlook.standings[at] is :firm)
  live =
    during.filter(at => outlook.standings[at] is :live(_) and not outlook.promises[at].is_a_right())
  rights =
    during.filter(at => outlook.standings[at] is :live(_) and outlook.promises[at].is_a_right())

  // The lists are correct whatever the verdict is.
  spec listed = Period { days: span, verdict: :taken, firm, live, rights }
  prove lists_each_once(listed)
  prove lists_everyone(listed, outlook, suite)
  prove lists_nobody_else(listed, outlook, suite)

  verdict: Verdict = if not firm.is_empty() {
    :taken
  } else if rights.is_empty() {
    verdict_on_options(outlook, live)
  } else if live.is_empty() {
    verdict_on_rights(outlook, suite, rights)
  } else {
    :not_yet
  }

  Period { days: span, verdict, firm, live, rights }
}

fn verdict_on_options(outlook: Outlook, live: [Size]) -> Verdict {
  last_live_day = live.map(at => outlook.live_through(at)).max() else return :free
  :needs_waivers(last_live_day)
}

fn verdict_on_rights(outlook: Outlook, suite: SuiteId, rights: [Size]) -> Verdict {
  proved require rights.size > 0
  claim if result is :sign_by(day) {
    is_first_to_end(day, outlook, suite, rights)
  } else {
    result is :not_yet and any at in rights { outlook.stage(at, suite) is not :cleared(_) }
  }

  var earliest: Day = days.last_day
  for done, at in rights {
    invariant if done == 0 {
      earliest == days.last_day
    } else {
      is_first_to_end(earliest, outlook, suite, rights[..done])
    }

    :cleared(through) = outlook.stage(at, suite) else return :not_yet
    earliest = min(earliest, through)
  }

  :sign_by(earliest)
}

fn spans_between_changes(outlook: Outlook, claims: [Size]) -> List<Span> {
  proved require every at in claims { at < outlook.promises.size }
  claim divides_calendar(result, outlook.today)
  claim every span in result {
    every at in claims { is_unbroken(span, outlook.promises[at].term) }
  }

  var changes: List<Int> = [outlook.today, days.last_day + 1]
  for done, at in claims {
    invariant changes.has(outlook.today) and changes.has(days.last_day + 1)
    invariant every day in changes { day <= days.last_day + 1 }
    invariant every each in claims[..done] {
      changes.has(outlook.promises[each].term.first)
        and changes.has(outlook.promises[each].term.last + 1)
    }

    term = outlook.promises[at].term
    changes.extend([term.first, term.last + 1])
  }

  changes.retain(day => day >= outlook.today)
  changes.sort()
  changes.dedup()
  prove every at in claims {
    outlook.promises[at].term.first < outlook.today or changes.has(outlook.promises[at].term.first)
  }

  prove every at in claims {
    outlook.promises[at].term.last + 1 < outlook.today
      or changes.has(outlook.promises[at].term.last + 1)
  }

  prove every at in 1..changes.size {
    every day in changes { day <= changes[at - 1] or changes[at] <= day }
  }

  List.filled_by(changes.size - 1, at => Span { first: changes[at], last: changes[at + 1] - 1 })
}
