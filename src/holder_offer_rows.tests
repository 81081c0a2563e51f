import ./holder_offers { Stage }
import ./helpers { day, mistake_from, holder_offers_header, rights_header, terms_header }

// R1 clears for 90 days, and R2 for good. R3 and R4 have the largest numbers that can be read.
fn book_with_rights() -> Book {
  options = """
    R1,first-offer,L1,,410;420,2022-01-01,,2031-12-31,,,,,,10,90
    R2,first-offer,L1,,410,2022-01-01,,2031-12-31,,,,,,10,
    R3,first-offer,L1,,410,2022-01-01,,2031-12-31,,,,,,{Int.max_value()},
    R4,first-offer,L1,,410,2022-01-01,,2031-12-31,,,,,,1,{Int.max_value()}
    E1,expansion,L1,,410,2030-01-01,,2031-12-31,,6,,,,,
    """
  Book.read(
    terms_header + "L1,Ash,400,2022-01-01,2031-12-31,2021-09-01",
    rights_header + options,
    :last_day,
  )
}

fn stage_of_410(id: Str, rows: [Str], date: Str) -> Stage {
  book = book_with_rights()
  (some(right), some(suite)) =
    (book.find_promise(id), book.find_suite("410")) else panic("both exist")
  log = read(holder_offers_header + rows.join("\n"), book)
  holder_offers.stage_on(log.history(right, suite), day(date))
}

fn mistake(rows: [Str], header: Str = holder_offers_header) -> Text {
  mistake_from(() => read(header + rows.join("\n"), book_with_rights()))
}

test "an unanswered offer waits through its deadline, is cleared for free_days, and is then due again" {
  rows = ["R1,410,2026-03-02,"]
  expect stage_of_410("R1", rows, each("2026-03-01", "2026-06-11")) == :to_offer
  expect stage_of_410("R1", rows, each("2026-03-02", "2026-03-12")) == :waiting(day("2026-03-12"))
  expect stage_of_410("R1", rows, each("2026-03-13", "2026-06-10")) == :cleared(day("2026-06-10"))
}

test "a decline counts from its own day" {
  rows = ["R1,410,2026-03-02,2026-03-05", "R2,410,2026-03-02,2026-03-05"]
  expect stage_of_410(each("R1", "R2"), rows, "2026-03-04") == :waiting(day("2026-03-12"))
  expect stage_of_410("R1", rows, "2026-03-05") == :cleared(day("2026-06-02"))
  expect stage_of_410("R2", rows, each("2026-03-05", "9999-12-31")) == :cleared_for_good
}

test "the latest offer decides, whatever the order of the rows" {
  rows = ["R1,410,2026-04-01,", "R1,410,2026-03-02,"]
  expect stage_of_410("R1", rows, "2026-03-31") == :cleared(day("2026-06-10"))
  expect stage_of_410("R1", rows, "2026-04-01") == :waiting(day("2026-04-11"))
}

test "an offer is for just its own right and suite" {
  expect stage_of_410("R1", ["R1,420,2026-03-02,", "R2,410,2026-03-02,"], "2026-04-01") == :to_offer
}

test "a row has to name a right and one of its suites" {
  id = each("R9", "L1", "E1")
  expect mistake(["{id},410,2026-03-02,"]) == "2: no first-offer right has the id {id}"
  suite = each("400", "41O")
  expect mistake(["R1,{suite},2026-03-02,"]) == "2: R1 isn't for suite {suite}"
  expect mistake(["R1,410;420,2026-03-02,"]) == "2: name one suite in each row, not 410;420"
}

test "an offer can't come before the grant, or a decline outside the reply period" {
  expect mistake(["R1,410,2021-09-01,{each("2021-09-01", "2021-09-11")}"]) == "none"
  expect mistake(["R1,410,2021-08-31,"])
    == "2: the offer on 2021-08-31 is dated before the right's grant on 2021-09-01"
  declined = each("2026-03-01", "2026-03-13")
  expect mistake(["R1,410,2026-03-02,{declined}"])
    == "2: the decline on {declined} is outside the reply period, 2026-03-02 to 2026-03-12"
}

test "a repeat offer needs free_days, and has to follow the decline, or else the deadline" {
  (declined, too_soon, in_time) =
    each(("", "2026-03-12", "2026-03-13"), ("2026-03-05", "2026-03-05", "2026-03-06"))
  first = "R1,410,2026-03-02,{declined}"
  expect mistake(["R1,410,{in_time},", first]) == "none"
  message =
    "a repeat offer has to be sent after {too_soon}, when the previous one was declined or ran out"
  expect mistake(["r1,410,{too_soon},", first]) == "2: {message}"
  expect mistake([first, first]) == "3: {message}"
  expect mistake(["R2,410,2026-03-02,{declined}", "R2,410,2030-01-01,"])
    == "3: R2 has no free_days, so a suite is offered to it only once"
}

test "a deadline or a clearing can't run past the end of the calendar" {
  expect mistake(["R2,410,9999-12-21,", "R1,410,9999-10-03,9999-10-03"]) == "none"
  row = each(
    "R2,410,9999-12-22,",
    "R1,410,9999-10-04,9999-10-04",
    "R3,410,2026-03-02,",
    "R4,410,2026-03-02,",
  )
  expect mistake([row]) == "2: a date would fall outside the years 1 to 9999"
}

test "the file needs its column of declines" {
  expect mistake([], "right,suite,sent\n") == "1: there's no column named declined"
}
