// Helpers that the tests share.
import time
import ./days { Day, Span }
import ./mistakes { Mistake }
import ./promises { Option, Promise, SuiteId, TenantId, Window }

pub fn day(text: Str) -> Day {
  days.from_date(time.Date.parse(text) else panic("a test's date is valid"))
}

// A lease of suite 0 to tenant 0. The core's tests use small numbers for days.
pub fn lease(first: Day, last: Day) -> Promise {
  Promise {
    id: "lease",
    tenant: TenantId(0),
    suites: [SuiteId(0)],
    term: Span { first, last },
    granted: 0,
    option: none,
  }
}

// An option on suite 0 for days 100 to 199, which tenant 0 holds.
pub fn option(
  closes: Day,
  depends_on: [Size] = [],
  notice: Day? = none,
  waiver: Day? = none,
) -> Promise {
  window = Window { opens: none, closes }
  Promise {
    ..lease(100, 199),
    id: "option",
    option: Option { kind: :renewal, window, depends_on: copy depends_on, notice, waiver },
  }
}

// Gives the line and the message with which a file is refused, or "none" if it's accepted.
pub fn mistake_from<T>(read_file: fn() -> T fails Mistake) -> Text {
  _ = read_file() catch e { return "{e.place.line}: {e.message}" }
  "none"
}

pub const terms_header = "id,tenant,suites,start,end,signed\n"
pub const options_header = "id,kind,under,depends_on,suites,start,months,end,opens_months,closes_months,granted,exercised,waived\n"
pub const rights_header = options_header.replace("\n", ",reply_days,free_days\n")
pub const holder_offers_header = "right,suite,sent,declined\n"

pub const stray_quote_message = "a quoted cell may have another row inside it. Look for a stray quote, or else put the note on one line"
