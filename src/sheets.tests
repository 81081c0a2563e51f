import unicode
import ./helpers {
  day, mistake_from, offers_header, options_header, rights_header, stray_quote_message,
  terms_header,
}

fn count_rows(sheet: Sheet, text: Str) -> Int {
  match sheet {
    :terms => read_leases(text).size
    :options => read_options(text).size
    :suite_list => read_suites(text).size
    :first_offers => read_offers(text).size
  }
}

fn mistake(sheet: Sheet, text: Str) -> Text { mistake_from(() => count_rows(sheet, text)) }

test "a spreadsheet's export is read, with its own columns and blank rows" {
  rows = read_leases(
    "\u{feff}Tenant,Rent, ID,Suites,Start,End,Signed\r\n,,,,,,\r\n"
      + "\"Ash, Ltd\",9, L1 ,400,2023-07-01,2028-06-30,2023-03-01\r\n"
  )
  expect rows.size == 1 and rows[0].place == Place { sheet: :terms, line: 3 }
  expect rows[0].cells.id == "L1" and rows[0].cells.tenant == "Ash, Ltd"
  expect days.from_date(rows[0].cells.end) == day("2028-06-30")
}

test "a blank cell is none" {
  rows = read_options(options_header + "R1,renewal,L1, ,,,60,,,9,,,\n")
  expect rows[0].cells.depends_on is none and rows[0].cells.opens_months is none
  expect rows[0].cells.months == 60 and rows[0].cells.closes_months == 9
}

test "a row with just one cell filled in is refused, and not skipped as blank" {
  filled = each(0..13)
  row = List.filled_by(13, at => if at == filled { "1" } else { "" }).join(",")
  expect mistake(:options, options_header + row).starts_with("2: ")
}

test "a heading can't be given twice, however it's spelled" {
  expect mistake(:terms, "id,tenant,suites,start,end,signed,{each("end", " End")}\n")
    == "1: two columns have the same name"
}

test "every column has to be there, even with no rows" {
  expect mistake(:terms, "") == "1: there's no column named id"
  expect read_options(options_header.replace("exercised", "excercised")) fails Mistake {
    message: "there's no column named exercised",
    ..,
  }
}

test "a bad cell is reported with its line and column" {
  expect mistake(:terms, terms_header + "L1,Ash,400,2023-02-29,2028-06-30,2023-01-01")
    == "2: start: must be a date, such as 2026-01-02"
  expect mistake(:terms, terms_header + "L1,Ash,400,0000-01-01,2028-06-30,2023-01-01")
    == "2: start: can't be in the year 0"
  blank = each("", "\u{200b}", "\u{ad}", "\u{2060}", "\u{feff}")
  expect mistake(:terms, terms_header + "L1,{blank},400,2023-01-01,2028-06-30,2023-01-01")
    == "2: tenant: can't be blank, or have a line break or a control character"
  expect mistake(:terms, terms_header + "L1,Ash,\"400\n410\",2023-01-01,2028-06-30,2023-01-01")
    == "2: suites: can't be blank, or have a line break or a control character"
  expect mistake(:terms, terms_header + "L1,Ash,400")
    == "2: a row has a different number of cells than the header"
  kind = each("break", "", "first_offer", "Renewal\u{a0}")
  expect mistake(:options, options_header + "R1,{kind},L1,,,,60,,,9,,,")
    == "2: kind: must be one of the allowed values (renewal, expansion, first-offer)"
  expect mistake(:options, options_header + "R1,renewal,L1,,,,60,,,-9,,,")
    == "2: closes_months: must be 0 to 119988"
  expect mistake(:options, options_header + "R1,renewal,L1,,,,60,,,,,,")
    == "2: closes_months: is empty, but must be a whole number"
}

// The cells of a good file of three rows, with a column of notes at this position.
fn cells_with_notes(sheet: Sheet, column: Int, note: Str) -> List<List<Text>> {
  text = match sheet {
    :terms => terms_header + "L1,Ash,400,2023-07-01,2028-06-30,2023-03-01\n".repeat(3)
    :options => options_header + "R1,renewal,L1,,,,60,,,6,,,\n".repeat(3)
    :suite_list => "suite,area\n" + "400,900\n".repeat(3)
    :first_offers => offers_header + "R1,400,2026-03-02,\n".repeat(3)
  }

  var rows = text.lines().map(line => line.split(',').map(cell => copy cell))
  for at, edit row in rows {
    row.insert(min(column, row.size), if at == 0 { "notes" } else { note })
  }

  rows
}

fn file_of(rows: [List<Text>], line_ending: Str) -> Text {
  rows.map(row => row.join(",") + line_ending).join("")
}

test "wherever two stray quotes fall, the file is refused or every row is read" {
  sheet = each(Sheet.terms, Sheet.options, Sheet.first_offers)
  line_ending = each("\n", "\r\n")
  good = cells_with_notes(sheet, each(0, 1, 2, 4, 13), each("", "door 36"))
  expect count_rows(sheet, file_of(good, line_ending)) == 3

  width = good[0].size
  for opening in 0..good.size * width {
    for closing in opening..good.size * width {
      var rows = copy good
      rows[opening / width][opening % width].insert(0, "\"")
      rows[closing / width][closing % width].add("\"")
      count = count_rows(sheet, file_of(rows, line_ending)) catch _ { continue }
      expect count == 3
    }
  }
}

test "two stray quotes never lose a row that has all its columns, whatever its cells say" {
  sheet = each(Sheet.all)
  line_ending = each("\n", "\r\n")
  var good = cells_with_notes(sheet, each(0, 2, 13), "door 36")
  suffix = each(" 00:00:00", "?", "")
  for edit row in good[1..] {
    for edit cell in row { cell.add(suffix) }
  }

  width = good[0].size
  for opening in width..good.size * width {
    for closing in (opening / width + 1) * width..good.size * width {
      var rows = copy good
      rows[opening / width][opening % width].insert(0, "\"")
      rows[closing / width][closing % width].add("\"")
      expect mistake(sheet, file_of(rows, line_ending))
        == "{opening / width + 1}: {stray_quote_message}"
    }
  }
}

test "two stray quotes never lose a row, wherever they fall among real notes" {
  area = each("", "\"\"")
  var cells: List<List<Text>> = [["A", area, "x"], ["B", area, "x"], ["C", area, "x"]]
  column = each(0..=3)
  for edit row in cells { row.insert(column, each("\"\"", "\"a\nb\"", "\"a\n\"")) }

  var names: List<Text> = ["suite", "area", "floor"]
  names.insert(column, "notes")
  heading = names.join(",") + "\n"
  body = cells.map(row => row.join(",") + "\n").join("")
  expect read_suites(heading + body).size == 3

  for opening in 0..=body.size {
    for closing in opening..=body.size {
      text = "{heading}{body[..opening]}\"{body[opening..closing]}\"{body[closing..]}"
      rows = read_suites(text) catch _ { continue }
      expect rows.size >= 3
    }
  }
}

// A note's column, and how many commas each of its lines has.
type Note { column: Int where 0 <= it <= 13, commas: List<CommaCount> where 1 <= it.size <= 4 }
type CommaCount = Int where 0 <= it <= 14

test "a note is refused just when two of its row's lines have a whole row's commas" (
  sheet: Sheet,
  note: Note,
) {
  line_ending = each("\n", "\r\n")
  word = each("", "2026-01-05", "renewal")
  text = note.commas.map(count => "{word},".repeat(count) + word).join(line_ending)
  var rows = cells_with_notes(sheet, note.column, "")
  at = min(note.column, rows[0].size - 1)
  rows[2][at] = "\"{text}\""

  expect_judged_by_commas(sheet, rows, 2, line_ending)
}

// The file has to be refused just when two lines of the row at this position have a whole row's
// commas. The cells are as they're written, with any quotes.
fn expect_judged_by_commas(sheet: Sheet, rows: [List<Text>], at: Size, line_ending: Str) {
  full_lines = rows[at].join(",").lines().count(line => line.split(',').count() >= rows[at].size)
  text = file_of(rows, line_ending)
  if full_lines >= 2 {
    expect mistake(sheet, text) == "{at + 1}: {stray_quote_message}"
  } else {
    expect count_rows(sheet, text) == 3
  }
}

test "a row can have two real notes of several lines, or one with quotes" {
  // Each row has one line with a whole row's commas, or none, and can't be read as two rows.
  notes = each(
    "\"1 Main St\nBoston\",\"Corner unit,\nnorth side\"",
    "\"1 Main St\nBoston\",\"Bays:\n1, 2, 3, 4\"",
    "\"1 Main St, Floor 4\nBoston\",\"The \"\"Loft\"\"\nnorth, east\"",
    "\"1 Main St, Floor 4\nthat is, \"\"The Loft\"\"\nBoston\",corner",
  )
  expect read_suites("suite,address,notes\n410,{notes}\n420,,\n").size == 2
}

test "a heading is refused just when a column's name has a line break and a comma" {
  sheet = each(Sheet.all)
  column = each(0, 2)
  var rows = cells_with_notes(sheet, column, "")
  rows[0][column] = "\"{each("Rent\nyearly", "Rent, yearly")}\""
  expect count_rows(sheet, file_of(rows, "\n")) == 3

  rows[0][column] = "\"{each("Rent,\nyearly", "Rent\r\nyearly, net", "Rent,\n")}\""
  expect mistake(sheet, file_of(rows, "\n"))
    == "1: a column's name has a line break and a comma. Look for a stray quote, or else put the name on one line"
}

test "ditto marks don't hide a right" {
  row = "R1,first-offer,L1,,410,January,60,,,,,,,10,,\"\n"
  expect read_options(rights_header.replace("\n", ",notes\n") + row + row) fails Mistake {
    message: stray_quote_message,
    ..,
  }
}

test "ditto marks don't hide a row of the suite list" {
  column = each(0..=2)
  (opening, closing) = each((1, 2), (1, 3), (2, 3))
  line_ending = each("\n", "\r\n")
  var rows = cells_with_notes(:suite_list, column, "corner")
  expect count_rows(:suite_list, file_of(rows, line_ending)) == 3

  rows[opening][column] = "\""
  rows[closing][column] = "\""
  expect count_rows(:suite_list, file_of(rows, line_ending)) fails Mistake { .. }
}

test "a real note of several lines is judged by its commas, whatever its dates and quotes" {
  sheet = each(Sheet.all)
  note = each(
    "Parking:\nbays 1, 2, 3, 4, 5, 6, 7, 8, 9, 10, 11, 12, 13, 14, 15",
    "2026-01-05, called, no answer, left word\n2026-02-01, called, no answer, wrote\n",
    "Rights: renewal, expansion, first offer\n\nSee the rider, page 4, and \"\"Exhibit B\"\"",
  )
  rows = cells_with_notes(sheet, each(0..=13), "\"{note}\"")
  expect_judged_by_commas(sheet, rows, 1, each("\n", "\r\n"))
}

test "a kind is read whichever of its letters are capitals" (is_capital: [Bool; 11]) {
  (kind, name) =
    each((RowKind.renewal, "renewal"), (:expansion, "expansion"), (:first_offer, "first-offer"))
  capital_i = each("I", "İ")
  var cell = ""
  for at, c in name.char_list() {
    cell.push_char(if is_capital[at] { unicode.upper_char(c) } else { c })
  }

  row = "R1, {cell.replace("I", capital_i)} ,L1,,,,60,,,9,,,"
  expect read_options(options_header + row)[0].cells.kind == kind
}

test "two columns that are ignored can have the same heading" {
  expect mistake(
    :terms,
    "id,tenant,suites,start,end,signed,Notes,Notes\nL1,Ash,400,2023-07-01,2028-06-30,2023-03-01,a,b",
  ) == "none"
}

// A column that the program doesn't use, with where it goes and which heading it has.
type OtherColumn { at: Int where 0 <= it <= 9, heading: Int where 0 <= it < other_headings.size }

const other_headings: List<Text> = [
  "Notes", " notes", "", "1 Notes", "Rent\nyearly", "Rent, net", "end date",
]

test "other columns never change what's read, or a row's line" (others: List<OtherColumn>) {
  plain = terms_header + "L1,Ash,400,2023-07-01,2028-06-30,2023-03-01\n"
  var rows = csv.rows(plain, ',')
  for other in others {
    at = min(other.at, rows[0].size)
    rows[0].insert(at, other_headings[other.heading])
    rows[1].insert(at, "2001-01-01")
  }

  var writer = csv.Writer.for_programs(',')
  for row in rows { writer.write_row(row) }
  text = writer.take_text()
  expect read_leases(text).map(row => row.cells) == read_leases(plain).map(row => row.cells)
  expect read_leases(text)[0].place.line == text.lines().size
}
