// These read whole files, since it's the check and the reader together that mustn't lose a row.
// The first tests put in stray quotes, and the rest have only real notes.
import ./helpers {
  holder_offers_header, options_header, rights_header, stray_quote_message, terms_header,
}
import ./mistakes { Sheet }
import ./sheets { count_rows, mistake }

// The cells of a good file of three rows, with a column of notes at this position.
fn cells_with_notes(sheet: Sheet, column: Int, note: Str) -> List<List<Text>> {
  text = match sheet {
    :terms => terms_header + "L1,Ash,400,2023-07-01,2028-06-30,2023-03-01\n".repeat(3)
    :options => options_header + "R1,renewal,L1,,,,60,,,6,,,\n".repeat(3)
    :suite_list => "suite,area\n" + "400,900\n".repeat(3)
    :first_offers => holder_offers_header + "R1,400,2026-03-02,\n".repeat(3)
  }

  var rows = text.lines().map(line => line.split(',').map(cell => copy cell))
  for at, edit row in rows {
    row.insert(min(column, row.size), if at == 0 { "notes" } else { note })
  }

  rows
}

fn file_of(rows: [List<Text>], line_ending: Str) -> Text {
  rows.map(row => row.join(",") + line_ending).join("")
}

// Puts a quote at the start of one cell and at the end of another. Cells are numbered from the
// heading's first, a row at a time.
fn quoted(take rows: List<List<Text>>, opening: Size, closing: Size) -> List<List<Text>> {
  width = rows[0].size
  rows[opening / width][opening % width].insert(0, "\"")
  rows[closing / width][closing % width].add("\"")
  rows
}

test "stray quotes in two different rows are reported, whatever the cells say" {
  sheet = each(Sheet.all)
  line_ending = each("\n", "\r\n")

  // A quote in a blank note is a ditto mark. A suffix goes on every cell, and can spoil it.
  (note, suffix) = each(("", ""), ("door 36", ""), ("door 36", " 00:00:00"), ("door 36", "?"))
  var rows = cells_with_notes(sheet, each(0, 1, 2, 4, 13), note)
  for edit row in rows[1..] {
    for edit cell in row { cell.add(suffix) }
  }

  width = rows[0].size
  for opening in width..rows.size * width {
    line = opening / width + 1
    for closing in line * width..rows.size * width {
      text = file_of(quoted(rows, opening, closing), line_ending)
      expect mistake(sheet, text) == "{line}: {stray_quote_message}"
    }
  }
}

// These are the places that the test above leaves out. Such a file may be good.
test "stray quotes that start in the heading, or share a row, lose no row" {
  sheet = each(Sheet.all)
  line_ending = each("\n", "\r\n")
  rows = cells_with_notes(sheet, each(0, 1, 2, 4, 13), each("", "door 36"))
  expect count_rows(sheet, file_of(rows, line_ending)) == 3

  width = rows[0].size
  for opening in 0..rows.size * width {
    end = if opening < width { rows.size * width } else { (opening / width + 1) * width }
    for closing in opening..end {
      text = file_of(quoted(rows, opening, closing), line_ending)
      count = count_rows(sheet, text) catch _ { continue }
      expect count == 3
    }
  }
}

// The files above have no columns for rights.
test "ditto marks don't hide a right" {
  row = "R1,first-offer,L1,,410,January,60,,,,,,,10,,\"\n"
  expect mistake(:options, rights_header.replace("\n", ",notes\n") + row + row)
    == "2: {stray_quote_message}"
}

test "the examples on holds_two_rows are refused" {
  text = each(
    "suite,address,notes\n410,\"1 Main St\nBoston\",\"\n420,,\"\n",
    "suite,notes,area\n410,\"Corner\nunit\"\",900\n420,\",800\n",
  )
  expect mistake(:suite_list, text) == "2: {stray_quote_message}"
}

// Here a quote can fall between any two characters. Counting commas alone would lose rows.
test "two stray quotes never lose a row, wherever they fall among real notes" {
  area = each("", "\"\"")
  var cells: List<List<Text>> = [["A", area, "x"], ["B", area, "x"], ["C", area, "x"]]
  column = each(0..=3)
  for edit row in cells { row.insert(column, each("\"\"", "\"a\nb\"", "\"a\n\"")) }

  var names: List<Text> = ["suite", "area", "floor"]
  names.insert(column, "notes")
  heading = names.join(",") + "\n"
  body = cells.map(row => row.join(",") + "\n").join("")
  expect count_rows(:suite_list, heading + body) == 3

  for opening in 0..=body.size {
    for closing in opening..=body.size {
      text = "{heading}{body[..opening]}\"{body[opening..closing]}\"{body[closing..]}"
      count = count_rows(:suite_list, text) catch _ { continue }
      expect count >= 3
    }
  }
}

// The file has to be refused just when two lines of the row at this position have a whole row's
// commas. The cells are as they're written, with any quotes.
fn expect_judged_by_commas(sheet: Sheet, rows: [List<Text>], at: Size, line_ending: Str) {
  full_lines = rows[at].join(",").lines().count(line => line.split(',').count() >= rows[at].size)
  text = file_of(rows, line_ending)
  if full_lines >= 2 {
    expect mistake(sheet, text) == "{at + 1}: {stray_quote_message}"
  } else {
    expect count_rows(sheet, text) == 3
  }
}

// A note's column, and how many commas each of its lines has.
type Note { column: Int where 0 <= it <= 13, commas: List<CommaCount> where 1 <= it.size <= 4 }
type CommaCount = Int where 0 <= it <= 14

test "a note is refused just when two of its row's lines have a whole row's commas" (
  sheet: Sheet,
  note: Note,
) {
  line_ending = each("\n", "\r\n")
  word = each("", "2026-01-05", "renewal")
  text = note.commas.map(count => "{word},".repeat(count) + word).join(line_ending)
  var rows = cells_with_notes(sheet, note.column, "")
  at = min(note.column, rows[0].size - 1)
  rows[2][at] = "\"{text}\""

  expect_judged_by_commas(sheet, rows, 2, line_ending)
}

// The drawn notes above have no quotes or prose, and are never in the first row.
test "a real note of several lines is judged by its commas, whatever its dates and quotes" {
  sheet = each(Sheet.all)
  note = each(
    "Parking:\nbays 1, 2, 3, 4, 5, 6, 7, 8, 9, 10, 11, 12, 13, 14, 15",
    "2026-01-05, called, no answer, left word\n2026-02-01, called, no answer, wrote\n",
    "Rights: renewal, expansion, first offer\n\nSee the rider, page 4, and \"\"Exhibit B\"\"",
  )
  rows = cells_with_notes(sheet, each(0..=13), "\"{note}\"")
  expect_judged_by_commas(sheet, rows, 1, each("\n", "\r\n"))
}

// These are the rows that holds_two_rows comes nearest to refusing.
test "a row can have two real notes of several lines, or one with quotes" {
  // Each row has one line with a whole row's commas, or none, and can't be read as two rows.
  notes = each(
    "\"1 Main St\nBoston\",\"Corner unit,\nnorth side\"",
    "\"1 Main St\nBoston\",\"Bays:\n1, 2, 3, 4\"",
    "\"1 Main St, Floor 4\nBoston\",\"The \"\"Loft\"\"\nnorth, east\"",
    "\"1 Main St, Floor 4\nthat is, \"\"The Loft\"\"\nBoston\",corner",
  )
  expect count_rows(:suite_list, "suite,address,notes\n410,{notes}\n420,,\n") == 2
}

test "a heading is refused just when a column's name has a line break and a comma" {
  sheet = each(Sheet.all)
  column = each(0, 2)
  var rows = cells_with_notes(sheet, column, "")
  rows[0][column] = "\"{each("Rent\nyearly", "Rent, yearly")}\""
  expect count_rows(sheet, file_of(rows, "\n")) == 3

  rows[0][column] = "\"{each("Rent,\nyearly", "Rent\r\nyearly, net", "Rent,\n")}\""
  expect mistake(sheet, file_of(rows, "\n"))
    == "1: a column's name has a line break and a comma. Look for a stray quote, or else put the name on one line"
}
