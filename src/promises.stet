// What the landlord has promised: each lease, option and right, with its dates worked out.
import ./days { Day, Span }

// Suites and tenants are numbered as they're read, so that nothing else compares their spellings.
pub type SuiteId = distinct Int
pub type TenantId = distinct Int

pub data Promise {
  id: Text,
  tenant: TenantId,
  suites: List<SuiteId>,
  term: Span,       // The days on which the tenant has the suites, or could have them.
  granted: Day,     // This decides seniority.
  option: Option?,  // This is none for a lease.
}

// A right of first offer is an option that never has notice, and whose window closes on its term's
// last day. So it's waived, and lapses, as any other does.
pub type Kind = renewal | expansion | right(Right)

pub table Kind.text(self) -> Str {
  :renewal   => "renewal"
  :expansion => "expansion"
  :right(_)  => "first-offer"
}

pub type DayCount = Int where it >= 1

pub data Right {
  reply_days: DayCount,  // How long its holder has to answer an offer.
  free_days: DayCount?,  // How long a clearing lasts. With none, it's for good.
}

pub fn Promise.right(self) -> Right? {
  if @option?.kind is some(:right(right)) { right } else { none }
}

pub fn Promise.is_a_right(self) -> Bool { @right() is not none }

pub data Option {
  kind: Kind,
  window: Window,
  depends_on: List<Size>,  // The positions of earlier promises, all of which have to be taken up.
  notice: Day?,            // The day on which the tenant gave notice.
  waiver: Day?,            // The day on which it gave the option up, which may follow a notice.
} where not (notice is some(day) and window.closes < day)

// The days on which notice can be given. With no opening day, it can't be given too early.
pub data Window { opens: Day?, closes: Day }

pub fn Window.has(self, day: Day) -> Bool {
  day <= @closes and not (@opens is some(opens) and day < opens)
}

pub fn Window.text(self) -> Text {
  opens = @opens else return "up to {days.show(@closes)}"
  "{days.show(opens)} to {days.show(@closes)}"
}

// Says whether each option comes after all that it depends on, which rules out a cycle.
pub fn is_in_order(promises: [Promise]) -> Bool {
  every at in 0..promises.size { promises[at].depends_only_before(at) }
}

fn Promise.depends_only_before(self, at: Int) -> Bool {
  option = @option else return true
  option.depends_on.all(earlier => earlier < at)
}
