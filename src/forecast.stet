// What the dates in a report promise about later reports. The leasing team acts on these dates, so
// each is proved against what happens when the day comes, and not just against its own rule.
import ./availability { Period }
import ./book { Book }
import ./clashes
import ./days { Day }
import ./firmness
import ./holder_offers
import ./outlook { Outlook }
import ./promises { Promise, SuiteId }

// Says whether `later` is a report on the same promises, for the same day or a later one. Its files
// may have any decisions, and offers to holders, that were made in between.
pub spec fn leads_to(now: Outlook, later: Outlook) -> Bool {
  now.today <= later.today
    and now.promises.size == later.promises.size
    and every at, promise in now.promises { is_same_as_of(promise, later.promises[at], now.today) }
    and every at: Size, suite: SuiteId {
      holder_offers.stage_on(later.offers_to_holders.history(at, suite), now.today)
        == now.stage(at, suite)
    }
}

spec fn is_same_as_of(one: Promise, other: Promise, today: Day) -> Bool {
  if one.suites != other.suites or one.term != other.term { return false }
  option = one.option else return other.option is none
  updated = other.option else return false
  option.kind == updated.kind
    and option.window == updated.window
    and option.depends_on == updated.depends_on
    and is_same_so_far(option.notice, updated.notice, today)
    and is_same_so_far(option.waiver, updated.waiver, today)
}

spec fn is_same_so_far(one: Day?, other: Day?, today: Day) -> Bool {
  one == other or (is_undecided(one, today) and is_undecided(other, today))
}

spec fn is_undecided(decided: Day?, today: Day) -> Bool {
  not (decided is some(day) and day <= today)
}

pub spec fn no_notice_comes(now: Outlook, later: Outlook) -> Bool {
  every promise in later.promises {
    not (promise.option?.notice is some(day) and now.today < day <= later.today)
  }
}

pub spec fn no_waiver_comes(now: Outlook, later: Outlook) -> Bool {
  every promise in later.promises {
    not (promise.option?.waiver is some(day) and now.today < day <= later.today)
  }
}

pub spec fn no_holder_offer_is_sent(now: Outlook, later: Outlook, suite: SuiteId) -> Bool {
  every at: Size {
    every offer in later.offers_to_holders.history(at, suite) {
      not (now.today < offer.sent <= later.today)
    }
  }
}

// **A "live through" date is never too early.** With no more notice, the option has lapsed on every
// day after it. Nor does a lapsed option come back.
pub proof fn lapses_after_its_date(now: Outlook, later: Outlook, at: Int) {
  require leads_to(now, later), no_notice_comes(now, later), 0 <= at < now.promises.size
  claim if is_over_by(now, at, later.today) { later.standings[at] is :lapsed(_) }
  decreases at

  if now.promises[at].option is some(option) {
    prove every earlier in option.depends_on {
      (not is_over_by(now, earlier, later.today) or later.standings[earlier] is :lapsed(_))
    } by {
      lapses_after_its_date(now, later, earlier)
    }
  }
}

// **Nor is it too late.** With no waiver, the option hasn't lapsed on any day up to it. Nor does a
// firm promise ever lapse.
pub proof fn lasts_through_its_date(now: Outlook, later: Outlook, at: Int) {
  require leads_to(now, later), no_waiver_comes(now, later), 0 <= at < now.promises.size
  claim if not is_over_by(now, at, later.today) { later.standings[at] is not :lapsed(_) }
  decreases at

  if now.promises[at].option is some(option) {
    prove every earlier in option.depends_on {
      is_over_by(now, earlier, later.today) or later.standings[earlier] is not :lapsed(_)
    } by {
      lasts_through_its_date(now, later, earlier)
    }
  }
}

// Says whether the report shows the promise as lapsed, or as live only until before that day.
spec fn is_over_by(now: Outlook, at: Int, day: Int) -> Bool {
  now.standings.get(at) is some(:lapsed(_))
    or (now.standings.get(at) is some(:live(through)) and through < day)
}

// **An "after" date is never too early.** With no more notice, nobody could claim the suite for any
// of the period's days, in any report for a day after it. One that's called free stays so too.
pub proof fn is_free_after_its_date(now: Outlook, later: Outlook, suite: SuiteId, period: Period) {
  require availability.is_correct_period(period, now, suite),
    leads_to(now, later),
    no_notice_comes(now, later)
  require period.verdict is :free or (period.verdict is :needs_waivers(date) and date < later.today)
  claim every at in 0..later.promises.size {
    every day in period.days.first..=period.days.last { not later.could_claim(at, suite, day) }
  }

  prove every at in 0..later.promises.size {
    not is_over_by(now, at, later.today) or later.standings[at] is :lapsed(_)
  } by {
    lapses_after_its_date(now, later, at)
  }

  prove every at in 0..later.promises.size {
    now.stage(at, suite) is not :cleared_for_good or later.stage(at, suite) is :cleared_for_good
  } by {
    holder_offers.stays_cleared_for_good(
      later.offers_to_holders.history(at, suite),
      now.today,
      later.today,
    )
  }
}

// **Nor is it too late.** With no waiver, one of the options is in the way on every day up to it.
pub proof fn is_held_through_its_date(
  now: Outlook,
  later: Outlook,
  suite: SuiteId,
  period: Period,
) {
  require availability.is_correct_period(period, now, suite),
    leads_to(now, later),
    no_waiver_comes(now, later)
  require period.verdict is :needs_waivers(date) and later.today <= date
  claim any at in period.live { availability.has_claim(period.days, later, suite, at) }

  prove every at in period.live {
    is_over_by(now, at, later.today) or later.standings[at] is not :lapsed(_)
  } by {
    lasts_through_its_date(now, later, at)
  }
}

// **A lease of the offered days that's signed by the "signed by" date clashes with no right,** in
// this report or any later one, unless a further offer is sent. Any notices and waivers may come.
pub proof fn rights_yield_to_a_timely_lease(
  now: Outlook,
  later: Outlook,
  suite: SuiteId,
  period: Period,
  lease: Promise,
  at: Size,
) {
  require availability.is_correct_period(period, now, suite),
    leads_to(now, later),
    no_holder_offer_is_sent(now, later, suite)
  require period.verdict is :sign_by(date) and lease.granted <= date
  require availability.has_claim(period.days, later, suite, at), later.promises[at].is_a_right()
  claim clashes.should_yield(later, suite, at, lease)

  history = later.offers_to_holders.history(at, suite)
  stays_lapsed(now, later, at)
  holder_offers.stays_cleared_for_good(history, now.today, later.today)
  prove availability.has_claim(period.days, now, suite, at)
  prove period.rights.has(at)
  holder_offers.clearing_is_remembered(history, now.today, later.today, lease.granted)
}

// No notice brings back an option that has lapsed, since none can come after its window.
proof fn stays_lapsed(now: Outlook, later: Outlook, at: Int) {
  require leads_to(now, later), 0 <= at < now.promises.size
  claim if now.standings[at] is :lapsed(_) { later.standings[at] is :lapsed(_) }
  decreases at

  if now.promises[at].option is some(option) {
    prove every earlier in option.depends_on {
      now.standings[earlier] is not :lapsed(_) or later.standings[earlier] is :lapsed(_)
    } by {
      stays_lapsed(now, later, earlier)
    }
  }
}

// **A promise that's firm stays firm,** whatever notices and waivers are entered afterward, so long
// as the files are accepted.
pub proof fn stays_firm(now: Outlook, later: Outlook, book: Book, at: Int) {
  require leads_to(now, later), later.promises == book.promises, 0 <= at < now.promises.size
  claim if now.standings[at] is :firm { later.standings[at] is :firm }

  is_firm_from_its_day(now, later, book, at)
  is_firm_from_its_day(later, later, book, at)
}

// The day by which a waiver is judged is the very day from which reports show the promise as firm.
proof fn is_firm_from_its_day(now: Outlook, later: Outlook, book: Book, at: Int) {
  require leads_to(now, later), later.promises == book.promises, 0 <= at < now.promises.size
  claim (now.standings[at] is :firm) == firmness.is_firm_by(book.firm_from, at, now.today)
  decreases at

  if now.promises[at].option is some(option) {
    prove every earlier in option.depends_on {
      (now.standings[earlier] is :firm) == firmness.is_firm_by(book.firm_from, earlier, now.today)
    } by {
      is_firm_from_its_day(now, later, book, earlier)
    }
  }
}
