// Finds the days on which a suite is promised to two tenants, and compares their claims.
import ./book { Book }
import ./days { Span }
import ./holder_offers
import ./outlook { Outlook }
import ./promises { Promise, SuiteId }

// `senior` and `junior` are positions of promises. In a tie, `senior` is just the one listed first.
pub data Clash { suite: SuiteId, senior: Size, junior: Size, days: Span }

// The rule, in the spec's words: from today on, two different tenants could both claim the suite,
// and neither claim is a right that yields to the other.
spec fn compete(outlook: Outlook, a: Int, b: Int, suite: SuiteId, day: Int) -> Bool {
  day >= outlook.today
    and outlook.could_claim(a, suite, day)
    and outlook.could_claim(b, suite, day)
    and outlook.promises[a].tenant != outlook.promises[b].tenant
    and not should_yield(outlook, suite, a, outlook.promises[b])
    and not should_yield(outlook, suite, b, outlook.promises[a])
}

// **A right doesn't clash** with another right, with a claim that was granted before it, or with
// one that was granted by the last day of its latest clearing of the suite.
pub spec fn should_yield(outlook: Outlook, suite: SuiteId, at: Int, rival: Promise) -> Bool {
  promise = outlook.promises.get(at) else return false
  promise.is_a_right()
    and (rival.is_a_right()
      or rival.granted < promise.granted
      or holder_offers.is_cleared_since(
        outlook.offers_to_holders.history(at, suite),
        rival.granted,
        outlook.today,
      ))
}

spec fn is_real(outlook: Outlook, clash: Clash) -> Bool {
  compete(outlook, clash.senior, clash.junior, clash.suite, clash.days.first)
    and compete(outlook, clash.senior, clash.junior, clash.suite, clash.days.last)
    and outlook.promises[clash.senior].granted <= outlook.promises[clash.junior].granted
}

spec fn Clash.covers(self, a: Int, b: Int, day: Int) -> Bool {
  ((@senior == a and @junior == b) or (@senior == b and @junior == a))
    and @days.first <= day <= @days.last
}

spec fn has_every_clash(found: [Clash], outlook: Outlook, suite: SuiteId) -> Bool {
  every a: Size, b: Size, day: Int {
    if a < b and compete(outlook, a, b, suite, day) {
      any clash in found { clash.suite == suite and clash.covers(a, b, day) }
    }
  }
}

// The two promises in a clash, whichever of them is senior.
spec fn Clash.pair(self) -> (Int, Int) { (min(@senior, @junior), max(@senior, @junior)) }

// Returns the clashes in all of the book's suites, a suite at a time.
pub fn in_book(book: Book, outlook: Outlook) -> List<Clash> {
  proved require outlook.promises == book.promises
  claim every clash in result { is_real(outlook, clash) }
  claim result.all_distinct(clash => (clash.suite, clash.pair()))

  // No suite is passed over.
  claim every suite: SuiteId { has_every_clash(result, outlook, suite) }

  suites = book.all_suites()
  var found = List<Clash>()
  for done, suite in suites {
    invariant every clash in found { is_real(outlook, clash) and suites[..done].has(clash.suite) }
    invariant every searched in suites[..done] { has_every_clash(found, outlook, searched) }

    found += in_suite(outlook, suite)
  }

  found
}

// Returns the suite's clashes, earliest first.
fn in_suite(outlook: Outlook, suite: SuiteId) -> List<Clash> {
  // Every clash is real, and names as its senior a claim that was granted no later than the other.
  claim every clash in result { clash.suite == suite and is_real(outlook, clash) }

  // None is missed.
  claim has_every_clash(result, outlook, suite)

  // None is reported twice, either whole or in pieces.
  claim result.all_distinct(clash => clash.pair())
  claim every at in 1..result.size { result[at - 1].days.first <= result[at].days.first }

  claims = outlook.claims_on(suite)
  var found = List<Clash>()
  for done, a in claims {
    invariant every clash in found {
      clash.suite == suite
        and is_real(outlook, clash)
        and claims[..done].has(min(clash.senior, clash.junior))
    }

    invariant every one in claims[..done] {
      every other: Size, day: Int {
        if one < other and compete(outlook, one, other, suite, day) {
          any clash in found { clash.covers(one, other, day) }
        }
      }
    }

    found += with_later_claims(outlook, suite, a, claims)
  }

  found.sorted_by(clash => clash.days.first)
}

// Returns the clashes between one claim and those that come after it.
fn with_later_claims(outlook: Outlook, suite: SuiteId, a: Size, claims: [Size]) -> List<Clash> {
  proved require outlook.are_claims_on(claims, suite) and claims.has(a)
  claim every clash in result {
    clash.suite == suite and is_real(outlook, clash) and clash.pair().0 == a
  }

  claim result.all_distinct(clash => clash.pair())
  claim every b: Size, day: Int {
    if a < b and compete(outlook, a, b, suite, day) {
      any clash in result { clash.covers(a, b, day) }
    }
  }

  claims.filter_map(b => if a < b { between(outlook, suite, a, b) } else { none })
}

fn between(outlook: Outlook, suite: SuiteId, a: Size, b: Size) -> Clash? {
  one = outlook.promises[a]
  other = outlook.promises[b]
  first = max(max(one.term.first, other.term.first), outlook.today)
  last = min(one.term.last, other.term.last)
  if one.tenant == other.tenant or last < first { return none }
  if yields(outlook, suite, a, other) or yields(outlook, suite, b, one) { return none }

  (senior, junior) = if one.granted <= other.granted { (a, b) } else { (b, a) }
  Clash { suite, senior, junior, days: Span { first, last } }
}

fn yields(outlook: Outlook, suite: SuiteId, at: Size, rival: Promise) -> Bool {
  claim result == should_yield(outlook, suite, at, rival)

  promise = outlook.promises[at]
  if not promise.is_a_right() { return false }
  if rival.is_a_right() or rival.granted < promise.granted { return true }
  history = outlook.offers_to_holders.history(at, suite)
  holder_offers.end_of_latest_clearing(history, outlook.today) is some(last)
    and rival.granted <= last
}

spec fn is_senior_to(outlook: Outlook, a: Int, b: Int) -> Bool {
  outlook.promises.get(a) is some(one)
    and outlook.promises.get(b) is some(other)
    and one.granted < other.granted
}

pub fn is_tie(outlook: Outlook, clash: Clash) -> Bool {
  claim result
    == not (is_senior_to(outlook, clash.senior, clash.junior)
      or is_senior_to(outlook, clash.junior, clash.senior))

  outlook.promises[clash.senior].granted == outlook.promises[clash.junior].granted
}

// What the landlord needs in order to settle a clash.
pub type Remedy = waiver(Size) | either_waiver | surrender

// Says whether the remedy is, or may be, a waiver of the promise at this position.
spec fn Remedy.asks(self, clash: Clash, at: Int) -> Bool {
  match self {
    :waiver(named) => at == named
    :either_waiver => at == clash.senior or at == clash.junior
    :surrender => false
  }
}

spec fn is_live(outlook: Outlook, at: Int) -> Bool { outlook.standings.get(at) is some(:live(_)) }

// **Whose waiver will do.** It's that of a live option, unless its rival is a senior live option.
spec fn can_settle(outlook: Outlook, at: Int, rival: Int) -> Bool {
  is_live(outlook, at) and not (is_live(outlook, rival) and is_senior_to(outlook, rival, at))
}

// The junior promise can be kept only if the senior option is waived. But only a live option can be
// waived, so against a firm claim it's the option that has to give way, whichever is senior.
pub fn remedy(outlook: Outlook, clash: Clash) -> Remedy {
  claim if is_real(outlook, clash) {
    result.asks(clash, clash.senior) == can_settle(outlook, clash.senior, clash.junior)
      and result.asks(clash, clash.junior) == can_settle(outlook, clash.junior, clash.senior)
  }

  // The team is never sent for a waiver from a third tenant, or from one that has no option to
  // waive.
  claim every at: Size {
    if result.asks(clash, at) {
      (at == clash.senior or at == clash.junior) and is_live(outlook, at)
    }
  }

  // No tenant is told to give up a suite unless both have it for certain.
  claim if is_real(outlook, clash) {
    (result is :surrender)
      == (outlook.standings[clash.senior] is :firm and outlook.standings[clash.junior] is :firm)
  }

  match (outlook.standings[clash.senior], outlook.standings[clash.junior]) {
    (:live(_), :live(_)) if is_tie(outlook, clash) => :either_waiver
    (:live(_), _) => :waiver(clash.senior)
    (_, :live(_)) => :waiver(clash.junior)
    else => :surrender
  }
}
