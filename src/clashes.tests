import ./days { Day }
import ./holder_offers { HolderOffer, HolderOfferLog }
import ./helpers { lease, option }
import ./promises { Right, TenantId }

const suite = SuiteId(0)

// Gives the promise to another tenant. The helpers' own promises are granted on day 0.
fn rival(take promise: Promise, granted: Day) -> Promise {
  Promise { ..promise, tenant: TenantId(1), granted }
}

fn clash_days(promises: [Promise], today: Day) -> List<Text> {
  in_suite(Outlook.new(copy promises, today), suite)
    .map(clash => "{clash.days.first}..{clash.days.last}")
}

fn only_remedy(promises: [Promise]) -> Remedy {
  outlook = Outlook.new(copy promises, 20)
  [clash] = in_suite(outlook, suite) else panic("there's one clash")
  remedy(outlook, clash)
}

test "one shared day is a clash, and back-to-back terms aren't" {
  expect clash_days([lease(0, 100), rival(option(50), 5)], 20) == ["100..100"]
  expect clash_days([lease(0, 99), rival(option(50), 5)], 20).is_empty()
}

test "a clash lasts as long as the option does" {
  expect clash_days([lease(0, 300), rival(option(50), 5)], 50) == ["100..199"]
  expect clash_days([lease(0, 300), rival(option(50), 5)], 51).is_empty()
}

test "days that have passed don't count" {
  expect clash_days([lease(0, 30), rival(lease(10, 40), 5)], 30) == ["30..30"]
  expect clash_days([lease(0, 30), rival(lease(10, 40), 5)], 31).is_empty()
}

test "a tenant doesn't clash with itself, or with another suite's" {
  elsewhere = Promise { ..rival(option(50), 5), suites: [SuiteId(1)] }
  expect clash_days([lease(0, 300), option(50), elsewhere], 20).is_empty()
}

test "the senior option's waiver is needed, whatever the order" {
  expect only_remedy([option(50), rival(option(50), 5)]) == :waiver(0)
  expect only_remedy([rival(option(50), 5), option(50)]) == :waiver(1)
  expect only_remedy([option(50), rival(option(50), 0)]) == :either_waiver
}

test "a firm claim can't be waived" {
  expect only_remedy([lease(0, 300), rival(option(50), each(-5, 0, 5))]) == :waiver(1)
  expect only_remedy([lease(0, 300), rival(option(50, notice: 10), 5)]) == :surrender
}

// A right to the days 100 to 199, with 5 days to reply and 10 free days.
fn right() -> Promise {
  var promise = option(199)
  if edit promise.option is some(terms) {
    terms.kind = :right(Right { reply_days: 5, free_days: 10 })
  }

  promise
}

// Says whether that right clashes with a rival's lease, when none of these offers has had a reply.
fn right_clashes(sent: [Day], signed: Day, today: Day) -> Bool {
  var log = HolderOfferLog.new()
  for day in sent {
    log.add(0, suite, HolderOffer {
      sent: day,
      deadline: day + 5,
      declined: none,
      free_through: day + 15,
    })
  }

  not in_suite(Outlook.new([right(), rival(lease(100, 300), signed)], today, log), suite).is_empty()
}

test "a right counts as a live option, except against an earlier claim or another right" {
  expect only_remedy([rival(lease(0, 300), each(0, 5)), right()]) == :waiver(1)
  expect only_remedy([right(), rival(option(50), 5)]) == :waiver(0)
  expect only_remedy([right(), rival(option(50), 0)]) == :either_waiver
  other = each(rival(lease(0, 300), -1), rival(option(50), -1), rival(right(), 5))
  expect clash_days([right(), other], 20).is_empty()
}

test "a clearing lets off what's granted by its last day, from the day that it begins" {
  expect right_clashes([10], signed: 8, today: 15)
  today = each(16, 25, 199)
  expect not right_clashes([10], signed: each(8, 25), today: today)
  expect right_clashes([10], signed: 26, today: today)
}

test "a repeat offer ends a clearing the day before it's sent" {
  expect not right_clashes([10, 20], signed: 19, today: 20)
  expect right_clashes([10, 20], signed: 20, today: each(20, 25))

  // On these days, the repeat offer hasn't been sent yet, or has been cleared in its turn.
  expect not right_clashes([10, 20], signed: 20, today: each(19, 26))
}

test "a repeat offer on the day after the deadline leaves no clearing" {
  expect right_clashes([10, 16], signed: 15, today: 17)
  expect not right_clashes([10, 17], signed: 16, today: 17)
  expect not right_clashes([10, 30, 36], signed: 25, today: 37)
}
