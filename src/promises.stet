// What the landlord has promised: each lease and each option, with its dates worked out.
import ./days { Day, Span }

// Suites and tenants are numbered as they're read, so that nothing else compares their spellings.
pub type SuiteId = distinct Int
pub type TenantId = distinct Int

pub data Promise {
  id: Text,
  tenant: TenantId,
  suites: List<SuiteId>,
  term: Span,       // The days on which the tenant has the suites, or could have them.
  granted: Day,     // This decides seniority.
  option: Option?,  // This is none for a lease.
}

pub type Kind = renewal | expansion

pub data Option {
  kind: Kind,
  window: Window,
  depends_on: List<Size>,  // The positions of earlier promises, all of which have to be taken up.
  notice: Day?,            // The day on which the tenant gave notice.
  waiver: Day?,            // The day on which it gave the option up, which may follow a notice.
}

// The days on which notice can be given. With no opening day, it can't be given too early.
pub data Window { opens: Day?, closes: Day }

pub fn Window.has(self, day: Day) -> Bool {
  day <= @closes and not (@opens is some(opens) and day < opens)
}

pub fn Window.text(self) -> Text {
  opens = @opens else return "up to {days.show(@closes)}"
  "{days.show(opens)} to {days.show(@closes)}"
}

// Says whether each option comes after all that it depends on, which rules out a cycle.
pub fn is_in_order(promises: [Promise]) -> Bool {
  every at in 0..promises.size { promises[at].depends_only_before(at) }
}

fn Promise.depends_only_before(self, at: Int) -> Bool {
  option = @option else return true
  option.depends_on.all(earlier => earlier < at)
}
