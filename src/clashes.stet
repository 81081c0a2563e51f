// Finds the days on which a suite is promised to two tenants, and compares their claims.
import ./days { Span }
import ./outlook { Outlook }
import ./promises { SuiteId }

// `senior` and `junior` are positions of promises. In a tie, `senior` is just the one listed first.
pub data Clash { suite: SuiteId, senior: Size, junior: Size, days: Span }

// The rule, in the spec's words: from today on, two different tenants could both claim the suite.
spec fn compete(outlook: Outlook, a: Int, b: Int, suite: SuiteId, day: Int) -> Bool {
  day >= outlook.today
    and outlook.could_claim(a, suite, day)
    and outlook.could_claim(b, suite, day)
    and outlook.promises[a].tenant != outlook.promises[b].tenant
}

spec fn is_real(outlook: Outlook, clash: Clash) -> Bool {
  compete(outlook, clash.senior, clash.junior, clash.suite, clash.days.first)
    and compete(outlook, clash.senior, clash.junior, clash.suite, clash.days.last)
    and outlook.promises[clash.senior].granted <= outlook.promises[clash.junior].granted
}

spec fn Clash.covers(self, a: Int, b: Int, day: Int) -> Bool {
  ((@senior == a and @junior == b) or (@senior == b and @junior == a))
    and @days.first <= day <= @days.last
}

// Returns the suite's clashes, earliest first.
pub fn in_suite(outlook: Outlook, suite: SuiteId) -> List<Clash> {
  // Every clash is real, and names as its senior a claim that was granted no later than the other.
  claim every clash in result { clash.suite == suite and is_real(outlook, clash) }

  // None is missed.
  claim every a: Size, b: Size, day: Int {
    if a < b and compete(outlook, a, b, suite, day) {
      any clash in result { clash.covers(a, b, day) }
    }
  }

  claims = outlook.claims_on(suite)
  found = claims.flat_map(a => claims.filter_map(b => if a < b {
    between(outlook, suite, a, b)
  } else {
    none
  }))

  found.sorted_by(clash => clash.days.first)
}

fn between(outlook: Outlook, suite: SuiteId, a: Size, b: Size) -> Clash? {
  one = outlook.promises[a]
  other = outlook.promises[b]
  first = max(max(one.term.first, other.term.first), outlook.today)
  last = min(one.term.last, other.term.last)
  if one.tenant == other.tenant or last < first { return none }

  (senior, junior) = if one.granted <= other.granted { (a, b) } else { (b, a) }
  Clash { suite, senior, junior, days: Span { first, last } }
}

pub fn is_tie(outlook: Outlook, clash: Clash) -> Bool {
  outlook.promises[clash.senior].granted == outlook.promises[clash.junior].granted
}

// What the landlord needs in order to settle a clash.
pub type Remedy = waiver(Size) | either_waiver | surrender

// The junior promise can be kept only if the senior option is waived. But only a live option can be
// waived, so against a firm claim it's the option that has to give way, whichever is senior.
pub fn remedy(outlook: Outlook, clash: Clash) -> Remedy {
  match (outlook.standings[clash.senior], outlook.standings[clash.junior]) {
    (:live(_), :live(_)) if is_tie(outlook, clash) => :either_waiver
    (:live(_), _) => :waiver(clash.senior)
    (_, :live(_)) => :waiver(clash.junior)
    else => :surrender
  }
}
