// Works out where each promise stands on a given day, following options that depend on others.
import ./days { Day }
import ./holder_offers { HolderOfferLog, Stage }
import ./promises { Option, Promise, SuiteId, is_in_order }

pub type Standing =
  | firm                // A lease, or an option that's been exercised along with all it depends on.
  | live(through: Day)  // An option that lapses after this day, unless more notice is given.
  | lapsed(Cause)

pub type Cause = waived(on: Day) | window_closed | followed(earlier: Size)

// The promises as they stand on one day. A decision with a later date hasn't been made yet.
pub type Outlook {
  pub readonly today: Day,
  pub readonly promises: List<Promise>,
  pub readonly standings: List<Standing>,  // There's one for each promise.
  pub readonly offers_to_holders: HolderOfferLog,
}
  claim @standings.size == @promises.size and is_in_order(@promises)
  claim every at, promise in @promises {
    is_correct_standing(@standings[at], promise, @standings, @today)
  }
  claim every at, promise in @promises {
    has_correct_deadline(@standings[at], promise, @standings, @today)
  }
  claim every standing in @standings { is_current(standing, @today) }

// **When an option lapses.** It does so once it's waived, once its window has passed with no
// notice, or once something that it depends on has lapsed, and for no other reason. A lease never
// does.
spec fn is_correct_standing(
  standing: Standing,
  promise: Promise,
  all: [Standing],
  today: Day,
) -> Bool {
  option = promise.option else return standing is :firm
  has_notice = option.notice is some(given) and given <= today
  is_waived = option.waiver is some(waived) and waived <= today
  is_missed = today > option.window.closes and not has_notice
  is_orphan = any earlier in option.depends_on { all.get(earlier) is some(:lapsed(_)) }
  is_backed = every earlier in option.depends_on { all.get(earlier) is some(:firm) }

  (standing is :lapsed(_)) == (is_waived or is_missed or is_orphan)
    and (standing is :firm) == (has_notice and is_backed and not is_waived)
}

// **The "live through" date** is the first deadline that has still to be met: the close of the
// option's own window, unless it's had notice, or the date of a live option that it depends on.
spec fn has_correct_deadline(
  standing: Standing,
  promise: Promise,
  all: [Standing],
  today: Day,
) -> Bool {
  :live(through) = standing else return true
  option = promise.option else return false
  needs_notice = not (option.notice is some(given) and given <= today)
  is_one = (needs_notice and through == option.window.closes)
    or any earlier in option.depends_on { all.get(earlier) is some(:live(day)) and day == through }
  is_first = (not needs_notice or through <= option.window.closes)
    and every earlier in option.depends_on {
      if all.get(earlier) is some(:live(day)) { through <= day } else { true }
    }

  is_one and is_first
}

spec fn is_current(standing: Standing, today: Day) -> Bool {
  if standing is :live(through) { today <= through } else { true }
}

pub fn Outlook.new(
  take promises: List<Promise>,
  today: Day,
  take offers_to_holders: HolderOfferLog = HolderOfferLog.new(),
) -> Outlook {
  require is_in_order(promises)
  claim result.promises == old promises
    and result.today == today
    and identical(result.offers_to_holders, old offers_to_holders)

  var standings = List<Standing>()
  for promise in promises { standings.push(standing_of(promise, standings, today)) }

  Outlook { today, promises, standings, offers_to_holders }
}

fn standing_of(promise: Promise, earlier: [Standing], today: Day) -> Standing {
  proved require every standing in earlier { is_current(standing, today) }
  claim is_correct_standing(result, promise, earlier, today) and is_current(result, today)
  claim has_correct_deadline(result, promise, earlier, today)

  option = promise.option else return :firm
  if option.waiver is some(day) and day <= today { return :lapsed(:waived(day)) }

  // The first deadline that has still to be met, whether it's this option's or an earlier one's.
  has_notice = notice_given(option, today) is not none
  var deadline: Day? = if has_notice { none } else { option.window.closes }
  for at in option.depends_on {
    match earlier[at] {
      :firm => {}
      :live(through) => deadline = min(through, deadline else through)
      :lapsed(_) => return :lapsed(:followed(at))
    }
  }

  through = deadline else return :firm
  if today <= through { :live(through) } else { :lapsed(:window_closed) }
}

// Returns the day on which the tenant gave notice, if it has by today.
pub fn notice_given(option: Option, today: Day) -> Day? {
  if option.notice is some(day) and day <= today { day } else { none }
}

// Says how far we've got with offering the suite to the holder of the right at this position.
pub fn Outlook.stage(self, at: Size, suite: SuiteId) -> Stage {
  holder_offers.stage_on(@offers_to_holders.history(at, suite), @today)
}

// Says whether the promise at this position lets its tenant have the suite on that day, whether
// for certain or by an option or a right that's still live.
pub spec fn Outlook.could_claim(self, at: Int, suite: SuiteId, day: Int) -> Bool {
  @is_claim_on(at, suite) and @promises[at].term.first <= day <= @promises[at].term.last
}

// A promise of the suite counts unless it has lapsed, or is a right that's cleared for good.
pub spec fn Outlook.is_claim_on(self, at: Int, suite: SuiteId) -> Bool {
  0 <= at < @promises.size
    and @standings[at] is not :lapsed(_)
    and @promises[at].suites.has(suite)
    and not (@promises[at].is_a_right() and @stage(at, suite) is :cleared_for_good)
}

// Says whether these are the positions of all the claims on the suite, each once.
pub spec fn Outlook.are_claims_on(self, claims: [Size], suite: SuiteId) -> Bool {
  (every at in claims { at < @promises.size })
    and claims.all_distinct(at => at)
    and every at in 0..@promises.size { claims.has(at) == @is_claim_on(at, suite) }
}

pub fn Outlook.claims_on(self, suite: SuiteId) -> List<Size> {
  claim @are_claims_on(result, suite)

  var found = List<Size>()
  for at, promise in @promises {
    if not promise.suites.has(suite) or @standings[at] is :lapsed(_) { continue }
    if promise.is_a_right() and @stage(at, suite) is :cleared_for_good { continue }
    found.push(at)
  }

  found
}

// Returns the last day on which a live option is sure to be live, unless it's waived.
pub fn Outlook.live_through(self, at: Size) -> Day {
  claim @standings[at] == :live(result)

  :live(through) = @standings[at] else panic("only a live option has a deadline")
  through
}
