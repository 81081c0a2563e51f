// Finds the day from which each promise is firm, so that a waiver that comes too late is refused
// whatever day a report is for.
import ./days { Day }
import ./promises { Promise }

pub data LateWaiver { day: Day }

pub spec fn is_firm_by(firm_from: [Day?], at: Int, day: Day) -> Bool {
  0 <= at < firm_from.size and firm_from[at] is some(first) and first <= day
}

// Says whether the promise would be firm on that day, if it had no waiver of its own.
spec fn would_be_firm(promise: Promise, firm_from: [Day?], day: Day) -> Bool {
  option = promise.option else return true
  option.notice is some(given)
    and given <= day
    and every at in option.depends_on { is_firm_by(firm_from, at, day) }
}

// An option that's waived in time is never firm. Any other is firm as soon as it can be.
spec fn is_first_firm_day(first: Day?, promise: Promise, firm_from: [Day?]) -> Bool {
  if promise.option?.waiver is some(waived) {
    return first is none and not would_be_firm(promise, firm_from, waived)
  }

  every day: Day {
    (first is some(from) and from <= day) == would_be_firm(promise, firm_from, day)
  }
}

pub spec fn are_first_firm_days(firm_from: [Day?], promises: [Promise]) -> Bool {
  firm_from.size == promises.size
    and every at, promise in promises { is_first_firm_day(firm_from[at], promise, firm_from) }
}

// Returns none if the promise is never firm. `earlier` has this day for each promise before it.
pub fn first_firm_day(promise: Promise, earlier: [Day?]) -> Day? {
  claim fails
    == (promise.option?.waiver is some(waived) and would_be_firm(promise, earlier, waived))
  claim if succeeds { is_first_firm_day(result, promise, earlier) }

  option = promise.option else return days.first_day
  var first = try option.notice
  for at in option.depends_on { first = max(first, try earlier[at]) }

  waived = option.waiver else return first
  if first <= waived { fail LateWaiver { day: waived } }
  none
}
