import ./days { Day }
import ./helpers { lease, option }
import ./promises { Promise, TenantId }

const suite = SuiteId(0)

// Gives the promise to another tenant. The helpers' own promises are granted on day 0.
fn rival(take promise: Promise, granted: Day) -> Promise {
  Promise { ..promise, tenant: TenantId(1), granted }
}

fn clash_days(promises: [Promise], today: Day) -> List<Text> {
  in_suite(Outlook.new(copy promises, today), suite)
    .map(clash => "{clash.days.first}..{clash.days.last}")
}

fn only_remedy(promises: [Promise]) -> Remedy {
  outlook = Outlook.new(copy promises, 20)
  [clash] = in_suite(outlook, suite) else panic("there's one clash")
  remedy(outlook, clash)
}

test "one shared day is a clash, and back-to-back terms aren't" {
  expect clash_days([lease(0, 100), rival(option(50), 5)], 20) == ["100..100"]
  expect clash_days([lease(0, 99), rival(option(50), 5)], 20).is_empty()
}

test "a clash lasts as long as the option does" {
  expect clash_days([lease(0, 300), rival(option(50), 5)], 50) == ["100..199"]
  expect clash_days([lease(0, 300), rival(option(50), 5)], 51).is_empty()
}

test "days that have passed don't count" {
  expect clash_days([lease(0, 30), rival(lease(10, 40), 5)], 30) == ["30..30"]
  expect clash_days([lease(0, 30), rival(lease(10, 40), 5)], 31).is_empty()
}

test "a tenant doesn't clash with itself, or with another suite's" {
  elsewhere = Promise { ..rival(option(50), 5), suites: [SuiteId(1)] }
  expect clash_days([lease(0, 300), option(50), elsewhere], 20).is_empty()
}

test "the senior option's waiver is needed, whatever the order" {
  expect only_remedy([option(50), rival(option(50), 5)]) == :waiver(0)
  expect only_remedy([rival(option(50), 5), option(50)]) == :waiver(1)
  expect only_remedy([option(50), rival(option(50), 0)]) == :either_waiver
}

test "a firm claim can't be waived" {
  expect only_remedy([lease(0, 300), rival(option(50), each(-5, 0, 5))]) == :waiver(1)
  expect only_remedy([lease(0, 300), rival(option(50, notice: 10), 5)]) == :surrender
}
