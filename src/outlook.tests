import ./helpers { lease, option }

fn standings(promises: [Promise], today: Day) -> List<Standing> {
  Outlook.new(copy promises, today).standings
}

test "an option is live through the last day of its window" {
  promises = [lease(0, 99), option(closes: 50, depends_on: [0])]
  expect standings(promises, each(0, 49, 50)) == [:firm, :live(50)]
  expect standings(promises, each(51, 500)) == [:firm, :lapsed(:window_closed)]
}

test "a notice or a waiver counts from the day that it's given" {
  promises = [option(50, notice: 40), option(50, waiver: 40)]
  expect standings(promises, 39) == [:live(50), :live(50)]
  expect standings(promises, each(40, 51)) == [:firm, :lapsed(:waived(40))]
}

test "a lapse runs down a chain of options" {
  promises = [option(50), option(60, [0]), option(70, [1])]
  expect standings(promises, 50) == [:live(50), :live(50), :live(50)]
  expect standings(promises, 51)
    == [:lapsed(:window_closed), :lapsed(:followed(0)), :lapsed(:followed(1))]
}

test "a lapse doesn't run back up a chain" {
  expect standings([option(50), option(20, [0])], 21) == [:live(50), :lapsed(:window_closed)]
}

test "an option needs every one of those that it depends on" {
  promises = [option(50, notice: 5), option(60, waiver: 30), option(70, [0, 1])]
  expect standings(promises, 29)[2] == :live(60)
  expect standings(promises, 30)[2] == :lapsed(:followed(1))
}

test "a notice is firm only when the earlier option is" {
  noticed = option(20, [0], notice: 10)
  expect standings([option(50), noticed], 30)[1] == :live(50)
  expect standings([option(50), noticed], 51)[1] == :lapsed(:followed(0))
  expect standings([option(50, notice: 50), noticed], 51)[1] == :firm
}
