// Helpers that the tests share.
import ./days { Day }

pub fn day(text: Str) -> Day { days.parse(text) else panic("a test's date is valid") }
