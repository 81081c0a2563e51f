// Our offers to the holders of rights of first offer, and what they mean on a given day.
// Outside this file and holder_offer_rows.stet, a plain "offer" is one to a newcomer, which is what
// the `offer` command checks.
import ./days { Day }
import ./promises { SuiteId }

pub data HolderOffer {
  sent: Day,
  deadline: Day,  // The last day for a reply.
  declined: Day?,
  free_through: Day?,  // The last day of its clearing, or none if that's for good.
}
  where sent <= (declined else deadline) <= deadline
    and not (free_through is some(last) and last < (declined else (deadline + 1)))

fn HolderOffer.cleared_from(self) -> Int { @declined else (@deadline + 1) }

// How far we've got with offering one suite to one right's holder.
pub type Stage = to_offer | waiting(through: Day) | cleared(through: Day) | cleared_for_good

// Holds each right's offers of each suite, earliest first. A right goes by its promise's position.
pub type HolderOfferLog { histories: Map<(Int, SuiteId), List<HolderOffer>> }
  claim every _, history in @histories { is_in_sequence(history) }

// An offer is repeated only if its clearing has an end, and after its decline or else its deadline.
spec fn may_follow(offer: HolderOffer, previous: HolderOffer) -> Bool {
  previous.free_through is not none and (previous.declined else previous.deadline) < offer.sent
}

pub spec fn is_in_sequence(history: [HolderOffer]) -> Bool {
  every later in 0..history.size {
    every earlier in 0..later { may_follow(history[later], history[earlier]) }
  }
}

pub fn HolderOfferLog.new() -> HolderOfferLog { HolderOfferLog { histories: Map() } }

pub fn HolderOfferLog.history(self, right: Int, suite: SuiteId) -> [HolderOffer] {
  claim is_in_sequence(result)

  @histories.get((right, suite)) else []
}

pub type BadRepeat = clears_for_good | too_soon(has_to_follow: Day)

// Offers have to be added in the order that they were sent.
pub fn HolderOfferLog.add(edit self, right: Int, suite: SuiteId, offer: HolderOffer) {
  claim succeeds
    == every previous in (old self).history(right, suite) { may_follow(offer, previous) }
  claim if succeeds {
    @history(right, suite) == (old self).history(right, suite) + [offer]
  }

  // **An offer changes nothing for any other right or suite.**
  claim every other_right: Int, other_suite: SuiteId {
    if other_right != right or other_suite != suite {
      @history(other_right, other_suite) == (old self).history(other_right, other_suite)
    }
  }

  if @history(right, suite).last() is some(previous) {
    if previous.free_through is none { fail BadRepeat.clears_for_good }
    settled = previous.declined else previous.deadline
    if offer.sent <= settled { fail BadRepeat.too_soon(settled) }
  }

  @histories.get_or_insert((right, suite), []).push(offer)
}

// **What an offer means.** It's waiting through its deadline, until declined. Then it's cleared,
// and once that's over the suite has to be offered again.
spec fn follows_from(stage: Stage, offer: HolderOffer, day: Day) -> Bool {
  is_waiting = day <= offer.deadline and not (offer.declined is some(declined) and declined <= day)
  match stage {
    :waiting(through) => is_waiting and through == offer.deadline
    :cleared(through) => not is_waiting and offer.free_through == through and day <= through
    :cleared_for_good => not is_waiting and offer.free_through is none
    :to_offer => not is_waiting and offer.free_through is some(through) and through < day
  }
}

pub fn stage_on(history: [HolderOffer], day: Day) -> Stage {
  // The latest offer that has been sent decides.
  claim if every offer in history { day < offer.sent } { result is :to_offer }
  claim if is_in_sequence(history) {
    every offer in history {
      if offer.sent <= day and not any other in history { offer.sent < other.sent <= day } {
        follows_from(result, offer, day)
      }
    }
  }

  latest = history.last_where(offer => offer.sent <= day) else return :to_offer
  if day < latest.cleared_from() { return :waiting(latest.deadline) }
  through = latest.free_through else return :cleared_for_good
  if day <= through { :cleared(through) } else { :to_offer }
}

// Says whether, as things stand today, the suite was or will be cleared on that day or a later one.
pub spec fn is_cleared_since(history: [HolderOffer], since: Day, today: Day) -> Bool {
  match stage_on(history, today) {
    :cleared_for_good => true
    :cleared(through) => since <= through
    :to_offer | :waiting(_) => any day: Day {
      since <= day <= today and stage_on(history, day) is :cleared(_)
    }
  }
}

// Returns the last day of the latest clearing that has begun by today.
pub fn end_of_latest_clearing(history: [HolderOffer], today: Day) -> Day? {
  proved require is_in_sequence(history)
  claim every since: Day {
    (result is some(last) and since <= last) == is_cleared_since(history, since, today)
  }

  // A repeat offer ends a clearing the day before it's sent, which can be before it has begun.
  var cutoff: Int = days.last_day
  for at, offer in reverse history {
    invariant cutoff
      == if at < history.size and history[at].sent <= today {
        history[at].sent - 1
      } else {
        days.last_day
      }

    invariant every day: Day {
      if cutoff < day <= today { stage_on(history, day) is :waiting(_) }
    }

    if today < offer.sent { continue }
    if offer.cleared_from() <= min(today, cutoff) {
      return min(offer.free_through else cutoff, cutoff)
    }

    cutoff = offer.sent - 1
  }

  none
}

// Nothing can follow an offer that clears for good, so that stage never ends.
pub proof fn stays_cleared_for_good(history: List<HolderOffer>, today: Day, later: Day) {
  require is_in_sequence(history), today <= later
  claim if stage_on(history, today) is :cleared_for_good {
    stage_on(history, later) is :cleared_for_good
  }
}

// With no further offer, a clearing goes on counting through its last day, even once it's over.
pub proof fn clearing_is_remembered(
  history: List<HolderOffer>,
  today: Day,
  later: Day,
  since: Day,
) {
  require is_in_sequence(history), today <= later
  require every offer in history { not (today < offer.sent <= later) }
  require stage_on(history, today) is :cleared(through) and since <= through
  claim is_cleared_since(history, since, later)

  :cleared(last) = stage_on(history, today) else return
  prove stage_on(history, min(last, later)) == :cleared(last)
}
