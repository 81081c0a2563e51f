// Two stray quotes, such as ditto marks, make one cell of all that's between them, which can hide a
// row. That's valid CSV, and can't always be told from a note of several lines. So a row is judged
// by where its commas and quotes fall, and never by what its cells say.
import csv

// The first heading or row that may have another row inside it.
pub data Suspect { line: Int, message: Text }

pub fn check(text: Str) {
  // This reader takes rows of any length, since quotes in two different columns change a row's.
  var reader = csv.reader(text, ',')
  if not reader.next() { return }
  if reader.row.any(name => name.has('\n') and name.has(',')) {
    fail Suspect {
      line: reader.line,
      message: "a column's name has a line break and a comma. Look for a stray quote, or else put the name on one line",
    }
  }

  commas = reader.row.size - 1
  while reader.next() {
    if could_be_several_rows(reader.row, commas) {
      fail Suspect {
        line: reader.line,
        message: "a quoted cell may have another row inside it. Look for a stray quote, or else put the note on one line",
      }
    }
  }
}

// A whole row has this many commas.
fn could_be_several_rows(row: [Text], commas: Int) -> Bool {
  if not row.any(cell => cell.has('\n')) { return false }
  if row.join(",").split('\n').filter(line => line.count(",") >= commas).size >= 2 { return true }

  // A real note splits its row's commas between lines, so that count can miss a row beside one.
  for at, cell in row {
    if holds_two_rows(cell, at, row.size - 1 - at) { return true }
  }

  false
}

// Says whether, but for two quotes, one of the cell's lines would end a row and a later one would
// start another. `before` and `after` count the columns on either side of it.
//
// The two quotes may be the cell's own. Under `suite,address,notes`, these ditto marks hide 420,
// and only the last line has a whole row's commas. The cell's first line is empty, and ends the row
// of 410. Its second is a whole row.
//
//     410,"1 Main St
//     Boston","
//     420,,"
//
// Or one may touch a real note's quote, so that the pair is read as a quote inside the cell. Under
// `suite,notes,area`, the second line here ends a row, and the third starts one.
//
//     410,"Corner
//     unit"",900
//     420,",800
fn holds_two_rows(cell: Str, before: Size, after: Size) -> Bool {
  var has_ended_a_row = false
  lines = cell.split('\n').list()
  for number, line in lines {
    parts = line.trim_suffix("\r").split(',').list()
    is_whole_row = parts.size == before + 1 + after
    starts_a_row = (number == lines.size - 1 and parts.size == before + 1)
      or (parts.size > before and parts[before].starts_with("\""))
    ends_a_row = (number == 0 and parts.size == 1 + after)
      or (parts.size > after and parts[parts.size - 1 - after].ends_with("\""))
    if has_ended_a_row and (is_whole_row or starts_a_row) { return true }
    if is_whole_row or ends_a_row { has_ended_a_row = true }
  }

  false
}
