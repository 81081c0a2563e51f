// Our offers to the holders of rights of first offer, and what they mean on a given day.
import ./days { Day }
import ./promises { SuiteId }

pub data FirstOffer {
  sent: Day,
  deadline: Day,  // The last day for a reply.
  declined: Day?,
  free_through: Day?,  // The last day of its clearing, or none if that's for good.
} where sent <= (declined else deadline) <= deadline

fn FirstOffer.cleared_from(self) -> Int { @declined else (@deadline + 1) }

// How far we've got with offering one suite to one right's holder.
pub type Stage = to_offer | waiting(through: Day) | cleared(through: Day) | cleared_for_good

// Holds each right's offers of each suite, earliest first. A right goes by its promise's position.
pub type OfferLog { histories: Map<(Int, SuiteId), List<FirstOffer>> }

pub fn OfferLog.new() -> OfferLog { OfferLog { histories: Map() } }

pub fn OfferLog.history(self, right: Int, suite: SuiteId) -> [FirstOffer] {
  @histories.get((right, suite)) else []
}

pub type BadRepeat = clears_for_good | too_soon(has_to_follow: Day)

// Offers have to be added in the order that they were sent.
pub fn OfferLog.add(edit self, right: Int, suite: SuiteId, offer: FirstOffer) {
  if @history(right, suite).last() is some(previous) {
    if previous.free_through is none { fail BadRepeat.clears_for_good }
    settled = previous.declined else previous.deadline
    if offer.sent <= settled { fail BadRepeat.too_soon(settled) }
  }

  @histories.get_or_insert((right, suite), []).push(offer)
}

pub fn stage_on(history: [FirstOffer], day: Day) -> Stage {
  latest = history.last_where(offer => offer.sent <= day) else return :to_offer
  if day < latest.cleared_from() { return :waiting(latest.deadline) }
  through = latest.free_through else return :cleared_for_good
  if day <= through { :cleared(through) } else { :to_offer }
}

// Says whether, as things stand today, the suite was or will be cleared on that day or a later one.
pub spec fn is_cleared_since(history: [FirstOffer], since: Day, today: Day) -> Bool {
  match stage_on(history, today) {
    :cleared_for_good => true
    :cleared(through) => since <= through
    :to_offer | :waiting(_) => any day: Day {
      since <= day <= today and stage_on(history, day) is :cleared(_)
    }
  }
}

// Returns the last day of the latest clearing that has begun by today.
pub fn end_of_latest_clearing(history: [FirstOffer], today: Day) -> Day? {
  // A repeat offer ends a clearing the day before it's sent, which can be before it has begun.
  var cutoff: Int = days.last_day
  for offer in reverse history {
    if today < offer.sent { continue }
    if offer.cleared_from() <= min(today, cutoff) {
      return min(offer.free_through else cutoff, cutoff)
    }

    cutoff = offer.sent - 1
  }

  none
}
