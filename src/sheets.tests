import unicode
import ./helpers { day, mistake_from, options_header, terms_header }
import ./option_rows { RowKind }

pub fn count_rows(sheet: Sheet, text: Str) -> Int {
  match sheet {
    :terms => read_leases(text).size
    :options => read_options(text).size
    :suite_list => read_suites(text).size
    :first_offers => read_holder_offers(text).size
  }
}

pub fn mistake(sheet: Sheet, text: Str) -> Text { mistake_from(() => count_rows(sheet, text)) }

test "a spreadsheet's export is read, with its own columns and blank rows" {
  rows = read_leases(
    "\u{feff}Tenant,Rent, ID,Suites,Start,End,Signed\r\n,,,,,,\r\n"
      + "\"Ash, Ltd\",9, L1 ,400,2023-07-01,2028-06-30,2023-03-01\r\n"
  )
  expect rows.size == 1 and rows[0].place == Place { sheet: :terms, line: 3 }
  expect rows[0].cells.id == "L1" and rows[0].cells.tenant == "Ash, Ltd"
  expect days.from_date(rows[0].cells.end) == day("2028-06-30")
}

test "a blank cell is none" {
  rows = read_options(options_header + "R1,renewal,L1, ,,,60,,,9,,,\n")
  expect rows[0].cells.depends_on is none and rows[0].cells.opens_months is none
  expect rows[0].cells.months == 60 and rows[0].cells.closes_months == 9
}

test "a row with just one cell filled in is refused, and not skipped as blank" {
  filled = each(0..13)
  row = List.filled_by(13, at => if at == filled { "1" } else { "" }).join(",")
  expect mistake(:options, options_header + row).starts_with("2: ")
}

test "a heading can't be given twice, however it's spelled" {
  expect mistake(:terms, "id,tenant,suites,start,end,signed,{each("end", " End")}\n")
    == "1: two columns have the same name"
}

test "every column has to be there, even with no rows" {
  expect mistake(:terms, "") == "1: there's no column named id"
  expect read_options(options_header.replace("exercised", "excercised")) fails Mistake {
    message: "there's no column named exercised",
    ..,
  }
}

test "a bad cell is reported with its line and column" {
  expect mistake(:terms, terms_header + "L1,Ash,400,2023-02-29,2028-06-30,2023-01-01")
    == "2: start: must be a date, such as 2026-01-02"
  expect mistake(:terms, terms_header + "L1,Ash,400,0000-01-01,2028-06-30,2023-01-01")
    == "2: start: can't be in the year 0"
  blank = each("", "\u{200b}", "\u{ad}", "\u{2060}", "\u{feff}")
  expect mistake(:terms, terms_header + "L1,{blank},400,2023-01-01,2028-06-30,2023-01-01")
    == "2: tenant: can't be blank, or have a line break or a control character"
  expect mistake(:terms, terms_header + "L1,Ash,\"400\n410\",2023-01-01,2028-06-30,2023-01-01")
    == "2: suites: can't be blank, or have a line break or a control character"
  expect mistake(:terms, terms_header + "L1,Ash,400")
    == "2: a row has a different number of cells than the header"
  kind = each("break", "", "first_offer", "right", "Renewal\u{a0}")
  expect mistake(:options, options_header + "R1,{kind},L1,,,,60,,,9,,,")
    == "2: kind: must be one of the allowed values (renewal, expansion, first-offer)"
  expect mistake(:options, options_header + "R1,renewal,L1,,,,60,,,-9,,,")
    == "2: closes_months: must be 0 to 119988"
  expect mistake(:options, options_header + "R1,renewal,L1,,,,60,,,,,,")
    == "2: closes_months: is empty, but must be a whole number"
}

test "a kind is read whichever of its letters are capitals" (is_capital: [Bool; 11]) {
  (kind, name) =
    each((RowKind.renewal, "renewal"), (:expansion, "expansion"), (:right, "first-offer"))
  capital_i = each("I", "İ")
  var cell = ""
  for at, c in name.char_list() {
    cell.push_char(if is_capital[at] { unicode.upper_char(c) } else { c })
  }

  row = "R1, {cell.replace("I", capital_i)} ,L1,,,,60,,,9,,,"
  expect read_options(options_header + row)[0].cells.kind == kind
}

test "two columns that are ignored can have the same heading" {
  expect mistake(
    :terms,
    "id,tenant,suites,start,end,signed,Notes,Notes\nL1,Ash,400,2023-07-01,2028-06-30,2023-03-01,a,b",
  ) == "none"
}

// A column that the program doesn't use, with where it goes and which heading it has.
type OtherColumn { at: Int where 0 <= it <= 9, heading: Int where 0 <= it < other_headings.size }

const other_headings: List<Text> = [
  "Notes", " notes", "", "1 Notes", "Rent\nyearly", "Rent, net", "end date",
]

test "other columns never change what's read, or a row's line" (others: List<OtherColumn>) {
  plain = terms_header + "L1,Ash,400,2023-07-01,2028-06-30,2023-03-01\n"
  var rows = csv.rows(plain, ',')
  for other in others {
    at = min(other.at, rows[0].size)
    rows[0].insert(at, other_headings[other.heading])
    rows[1].insert(at, "2001-01-01")
  }

  var writer = csv.Writer.for_programs(',')
  for row in rows { writer.write_row(row) }
  text = writer.take_text()
  expect read_leases(text).map(row => row.cells) == read_leases(plain).map(row => row.cells)
  expect read_leases(text)[0].place.line == text.lines().size
}
