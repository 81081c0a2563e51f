import ./helpers { day, mistake_from, options_header, rights_header, terms_header }
import ./mistakes { Mistake, Place }

const leases = terms_header
  + "L1,Ash,400;410,2023-07-01,2028-06-30,2023-03-01\n"
  + "L2,Birch,500,2024-01-01,9999-12-31,2023-10-01\n"

fn book_of(rows: [Str], rule: MonthEnd = :last_day) -> Book {
  Book.read(leases, options_header + rows.join("\n"), rule)
}

// Describes the option in a line: its tenant, suites, term, window and date of grant.
fn derived(book: Book, id: Str) -> Text {
  promise = book.promises[book.position_of(id)]
  option = promise.option else panic("it's an option")
  suites = promise.suites.map(suite => copy book.suite_name(suite)).join("+")
  "{book.tenant_name(promise.tenant)} {suites} {days.show(promise.term.first)}..{days.show(promise.term.last)}"
    + ", notice {option.window.text()}, granted {days.show(promise.granted)}"
}

fn mistake(rows: [Str], header: Str = options_header) -> Text {
  mistake_from(() => Book.read(leases, header + rows.join("\n"), :last_day))
}

test "a renewal's notice is counted back from the end of the lease" {
  rows = ["R1,renewal,L1,,,,60,,12,6,,,"]
  expect derived(book_of(rows), "R1")
    == "Ash 400+410 2028-07-01..2033-06-30, notice 2027-06-30 to 2027-12-31, granted 2023-03-01"
  expect derived(book_of(rows, :same_day), "R1")
    == "Ash 400+410 2028-07-01..2033-06-30, notice 2027-06-30 to 2027-12-30, granted 2023-03-01"
}

test "an expansion's notice is counted back from its own start" {
  expect derived(book_of(["E1,expansion,L1,,420,2027-10-01,,2028-06-30,,6,2025-05-05,,"]), "E1")
    == "Ash 420 2027-10-01..2028-06-30, notice up to 2027-04-01, granted 2025-05-05"
}

test "a chain of options is followed, whatever the order of its rows" {
  book = book_of([
    "R3,renewal,r2,,,,12,,,3,,,",
    "R2,renewal,E1,R1,,,8,,,3,,,",
    "R1,renewal,L1,,,,60,,12,6,,,",
    "E1,expansion,L1,,420,2027-10-01,21,,,6,2025-05-05,,",
  ])
  expect promises.is_in_order(book.promises)
  expect derived(book, "R3")
    == "Ash 420 2030-03-01..2031-02-28, notice up to 2029-11-30, granted 2025-05-05"
  expect book.promises[book.position_of("R2")].option?.depends_on
    == [book.position_of("E1"), book.position_of("R1")]
}

test "notice can be given on the first and last days of the window, and not outside them" {
  expect mistake(["R1,renewal,L1,,,,60,,12,6,,{each("2027-06-30", "2027-12-31")},"]) == "none"
  given = each("2027-06-29", "2028-01-01")
  expect mistake(["R1,renewal,L1,,,,60,,12,6,,{given},"])
    == "2: notice on {given} is outside the window, 2027-06-30 to 2027-12-31. If it was accepted, replace this row with a lease of the same id"
}

test "a term or a window can be one day long, and a window can close on the day of grant" {
  expect derived(book_of(["R1,renewal,L1,,,,,2028-07-01,6,6,2027-12-31,,"]), "R1")
    == "Ash 400+410 2028-07-01..2028-07-01, notice 2027-12-31 to 2027-12-31, granted 2027-12-31"
  expect mistake(["R1,renewal,L1,,,,60,,,6,2028-01-01,,"])
    == "2: the window closes on 2027-12-31, before the option was granted"
}

test "rows that don't fit together are refused" {
  renewal = "R1,renewal,L1,,,,60,,,6,,,"
  expect mistake([renewal, renewal]) == "3: another row has the id R1"
  expect mistake(["l2,renewal,L1,,,,60,,,6,,,"]) == "2: another row has the id l2"
  expect mistake(["R1,renewal,L9,,,,60,,,6,,,"]) == "2: no lease or option has the id L9"
  expect mistake(["R1,renewal,L1,X,,,60,,,6,,,"]) == "2: no lease or option has the id X"
  expect mistake(["R1,renewal,L1,L2,,,60,,,6,,,"]) == "2: L2 belongs to another tenant"
  expect mistake(["R1,renewal,R1,,,,60,,,6,,,"])
    == "2: options depend on each other in a circle: R1"
  expect mistake(["R1,renewal,L1,R2,,,60,,,6,,,", "R2,renewal,R1,,,,60,,,6,,,"])
    == "2: options depend on each other in a circle: R1, R2"
}

test "an option that makes no sense is refused" {
  expect mistake(["R1,renewal,L1,,{each("400,", ",2028-07-01")},60,,,6,,,"])
    == "2: a renewal follows on from L1, so leave suites and start blank"
  expect mistake(["E1,expansion,L1,,420,,60,,,6,,,"]) == "2: an expansion needs suites and start"
  expect mistake(["E1,expansion,L1,,;,2028-01-01,60,,,6,,,"]) == "2: no suite is named"
  expect mistake(["R1,renewal,L1,,,,{each(",", "60,2033-06-30")},,6,,,"])
    == "2: give the term by either months or end"
  expect mistake(["R1,renewal,L1,,,,0,,,6,,,"]) == "2: months can't be 0"
  expect mistake(["R1,renewal,L1,,,,,2028-06-30,,6,,,"])
    == "2: the term ends before it starts, on 2028-07-01"
  expect mistake(["R1,renewal,L1,,,,60,,6,12,,,"])
    == "2: opens_months is less than closes_months, so the window would never open"
  expect mistake(["R1,renewal,L1,,,,60,,,270,,,"])
    == "2: the window closes on 2005-12-31, before the option was granted"
  expect mistake(["R1,renewal,L1,,,,60,,,6,,2027-01-01,2027-01-02"])
    == "2: the option is already firm on 2027-01-02, so no waiver can undo it"
  expect mistake(["R1,renewal,L1,,,,60,,,6,,2027-01-02,2027-01-01"])
    == "2: the waiver on 2027-01-01 is dated before the notice on 2027-01-02"
  expect mistake([each("R1,renewal,L2,,,,60,,,6,,,", "R1,renewal,L1,,,,99999,,,6,,,")])
    == "2: a date would fall outside the years 1 to 9999"
}

test "a lease's mistake is placed in the terms file" {
  row = each(
    "L1,Cedar,600,2024-01-01,2024-12-31,2023-01-01",
    "L3,Cedar,600,2024-01-01,2023-12-31,2023-01-01",
  )
  expect Book.read(leases + row, options_header, :last_day) fails Mistake {
    place: Place { sheet: :terms, line: 4 },
    ..,
  }
}

// Four options, where P1 needs P0, and P3 needs both P1 and P2. Each has these cells' dates.
fn family(notices: [Str], waivers: [Str]) -> Book {
  var options: Text = options_header
  for at, needs in ["", "P0", "", "P1;P2"] {
    options.add(
      "P{at},expansion,L1,{needs},420,2028-07-01,,2030-06-30,,6,,{notices[at]},{waivers[at]}\n"
    )
  }

  Book.read(leases, options, :last_day)
}

// When an option's notice comes, beside a waiver on 2027-01-02.
table Timing | date: Str {
  not_at_all | ""
  day_before | "2027-01-01"
  same_day   | "2027-01-02"
  day_after  | "2027-01-03"
}

test "every live option can be waived for good, and no firm one can" (timings: [Timing; 4]) {
  notices = timings.map(timing => timing.date)
  today = day(Timing.same_day.date)
  unwaived = family(notices, ["", "", "", ""])
  for number, timing in timings {
    var waivers: List<Str> = ["", "", "", ""]
    waivers[number] = Timing.same_day.date
    at = unwaived.position_of("P{number}")
    if timing == :day_after or Outlook.new(unwaived.promises, today).standings[at] is :firm {
      expect family(notices, waivers) fails Mistake { .. }
      continue
    }

    waived = family(notices, waivers)
    expect Outlook.new(waived.promises, today - 1).standings
      == Outlook.new(unwaived.promises, today - 1).standings
    for later in [today, today + 1, days.last_day] {
      expect Outlook.new(waived.promises, later).standings[at] == :lapsed(:waived(today))
    }
  }
}

test "an earlier option's waiver keeps a later one from being firm, so it can be waived too" {
  first = "R1,renewal,L1,,,,60,,,6,,2027-01-03,"
  third = "R3,renewal,R2,,,,60,,,6,,2027-01-01,2027-01-04"
  expect mistake([third, "R2,renewal,R1,,,,60,,,6,,2027-01-01,2027-01-02", first]) == "none"
  expect mistake([third, "R2,renewal,R1,,,,60,,,6,,2027-01-01,", first])
    == "2: the option is already firm on 2027-01-04, so no waiver can undo it"
}

test "a waiver doesn't excuse a notice outside its window" {
  rows = ["R1,renewal,L1,,,,60,,,6,,,", "R2,renewal,R1,,,,60,,12,6,,2027-01-01,2027-01-02"]
  expect mistake(rows).starts_with("3: notice on 2027-01-01 is outside the window")
}

test "a right that makes no sense is refused" {
  no_notice =
    "a first-offer right has no notice, so leave opens_months, closes_months and exercised blank"
  (cells, message) = each(
    (",2024-01-01,60,,,,,,,10,", "a first-offer right needs suites and start"),
    ("500,,60,,,,,,,10,", "a first-offer right needs suites and start"),
    ("500,2024-01-01,,,,,,,,10,", "give the term by either months or end"),
    ("500,2024-01-01,60,,12,,,,,10,", no_notice),
    ("500,2024-01-01,60,,,0,,,,10,", no_notice),
    ("500,2024-01-01,60,,,,,2025-01-01,,10,", no_notice),
    ("500,2024-01-01,60,,,,,,,,90", "a first-offer right needs reply_days"),
    ("500,2024-01-01,60,,,,,,,0,", "reply_days: must be at least 1"),
    ("500,2024-01-01,60,,,,,,,10,0", "free_days: must be at least 1"),
    ("500,2024-01-01,60,,,,,,,1.5,", "reply_days: must be a whole number"),
  )
  expect mistake(["F1,first-offer,L1,,{cells}"], rights_header) == "2: {message}"
}

test "only a right has reply_days or free_days, and a file may omit both" {
  expect mistake(["R1,renewal,L1,,,,60,,,6,,,,{each("10,", ",90")}"], rights_header)
    == "2: reply_days and free_days are only for a first-offer right"

  right = "F1,first-offer,L1,,500,2020-01-01,120,,,,,,"
  expect mistake([right]) == "2: a first-offer right needs reply_days"
}

test "a file with reply_days needs free_days too, though its cells may be blank" {
  right = "F1,first-offer,L1,,500,2020-01-01,120,,,,,,,1"
  without = rights_header.replace(",free_days", "").replace("reply", each("reply", " Reply"))
  expect mistake([each(right, "")], without) == "1: there's no column named free_days"
  expect mistake(["{right},"], rights_header) == "none"
  expect mistake([], rights_header.replace(",reply_days", "")) == "none"
}

test "nothing can depend on a right" {
  dependent = each(
    "R1,renewal,f1,,,,60,,,6,,,,,",
    "R1,renewal,L1,F1,,,60,,,6,,,,,",
    "F2,first-offer,F1,,500,2024-01-01,60,,,,,,,10,",
  )
  expect mistake([dependent, "F1,first-offer,L1,,500,2024-01-01,60,,,,,,,10,"], rights_header)
    == "2: F1 is a first-offer right, so nothing can depend on it"
}

test "a renewal has to start after a renewal of the same suite that it depends on" {
  // R1 renews 400 and 410 through 2033-06-30, and R2 starts the day after E1 ends.
  (suites, end, is_refused) = each(
    ("420;410", "2027-12-31", true),
    ("420;410", "2033-06-29", true),
    ("420;410", "2033-06-30", false),
    ("420", "2028-06-30", false),
  )
  rows = [
    "R2,renewal,E1,{each("R1", "L1;r1")},,,3,,,6,,,",
    "R1,renewal,L1,,,,60,,,6,,,{each("", "2024-01-01")}",
    "E1,expansion,L1,,{suites},2026-01-01,,{end},,6,,,",
  ]
  expect mistake(rows)
    == if is_refused {
      "2: R2 depends on R1, which renews the same suite and doesn't end before R2 starts. It belongs under R1"
    } else {
      "none"
    }
}

test "other options for the same suite and days are accepted" {
  second = each(
    "R2,renewal,L1,,,,36,,,6,,,",
    "R2,renewal,L1,E1,,,36,,,6,,,",
    "E2,expansion,L1,R1,400,2028-07-01,36,,,6,,,",
  )
  expect mistake([
    "R1,renewal,L1,,,,60,,,6,,,",
    "E1,expansion,L1,,400,2028-07-01,60,,,6,,,",
    second,
  ]) == "none"
}

test "a notice, a waiver or a right's last day can be on the day of grant, and not before it" {
  // A blank cell takes the grant of E1, which isn't the lease's.
  (granted, same_day, day_before) = each(
    ("", "2025-05-05", "2025-05-04"),
    ("2026-01-01", "2026-01-01", "2025-12-31"),
    ("2020-01-01", "2020-01-01", "2019-12-31"),
  )
  (row, message) = each(
    ("renewal,E1,,,,60,,,6,{granted},DAY,,,", "the notice on DAY is dated before"),
    ("renewal,E1,,,,60,,,6,{granted},,DAY,,", "the waiver on DAY is dated before"),
    ("expansion,E1,,430,2029-01-01,60,,,6,{granted},DAY,,,", "the notice on DAY is dated before"),
    ("expansion,E1,,430,2029-01-01,60,,,6,{granted},,DAY,,", "the waiver on DAY is dated before"),
    (
      "first-offer,E1,,430,2019-01-01,120,,,,{granted},,DAY,10,",
      "the waiver on DAY is dated before",
    ),
    ("first-offer,E1,,430,2019-01-01,,DAY,,,{granted},,,10,", "the term ends on DAY, before"),
  )
  under = "E1,expansion,L1,,420,2027-10-01,21,,,6,2025-05-05,,,,"
  expect mistake([under, "P1,{row.replace("DAY", same_day)}"], rights_header) == "none"
  expect mistake([under, "P1,{row.replace("DAY", day_before)}"], rights_header)
    == "3: {message.replace("DAY", day_before)} the grant on {same_day}"
}

test "a notice in a mistyped year isn't taken for one that missed its window" {
  expect mistake(["R1,renewal,L1,,,,60,,12,6,,2017-07-01,"])
    == "2: the notice on 2017-07-01 is dated before the grant on 2023-03-01"
}

test "of several mistakes in a row, the one that's reported goes by its kind" {
  (cells, message) = each(
    ("renewal,L9,,400,,0,,3,,,,,10,", "closes_months: is empty, but must be a whole number"),
    ("renewal,L9,,400,,0,,3,6,,,,10,", "no lease or option has the id L9"),
    ("renewal,L1,,400,,0,,3,6,,,,10,", "a renewal follows on from L1"),
    ("renewal,L1,,,,0,,3,6,,,,10,", "months can't be 0"),
    ("renewal,L1,,,,60,,3,6,,,,10,", "opens_months is less than closes_months"),
    ("renewal,L1,,,,60,,,6,2030-01-01,,,10,", "reply_days and free_days are only for"),
    ("expansion,L1,,;,,0,,3,6,,,,10,", "an expansion needs suites and start"),
    ("expansion,L1,,;,2028-01-01,0,,3,6,,,,10,", "no suite is named"),
    ("expansion,L1,,420,2028-01-01,0,,3,6,,,,10,", "months can't be 0"),
    ("expansion,L1,,420,2028-01-01,60,,3,6,,,,10,", "opens_months is less than closes_months"),
    ("first-offer,L1,,;,,0,,,6,,,,,", "a first-offer right needs suites and start"),
    ("first-offer,L1,,420,2010-01-01,0,,,6,,,,,", "months can't be 0"),
    ("first-offer,L1,,420,2010-01-01,60,,,6,,,,,", "a first-offer right has no notice"),
    ("first-offer,L1,,420,2010-01-01,60,,,,,,,,", "a first-offer right needs reply_days"),
    ("first-offer,L1,,420,2010-01-01,60,,,,,,2010-01-01,10,", "the term ends on 2014-12-31"),
  )
  expect mistake(["P1,{cells}"], rights_header).starts_with("2: {message}")
}

test "a missing closes_months is found as its row is read, before any rows are fitted together" {
  rows = [
    "R1,renewal,L9,,,,60,,,6,,,",
    "R2,renewal,L1,,,,60,,,,,,",
    "R3,renewal,L1,,,,sixty,,,6,,,",
  ]
  expect mistake(rows) == "3: closes_months: is empty, but must be a whole number"
}
