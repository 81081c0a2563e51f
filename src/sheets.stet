// Reads the rows of the CSV files. Each cell is checked here, and how the rows fit together is
// checked in book.stet and offer_rows.stet.
import csv
import ./days { Date }
import ./months { Months }
import ./promises { DayCount }
import ./spelling { Name }

pub data LeaseRow { id: Name, tenant: Name, suites: Name, start: Date, end: Date, signed: Date }
LeaseRow is csv.Csv

pub table RowKind | word: Str {
  renewal         | "renewal"
  expansion       | "expansion"
  first_offer     | "first-offer"
}

RowKind is Shown {
  fn text(self) -> Text { @word }
}

RowKind is FromText {
  misfit = "must be one of the allowed values (renewal, expansion, first-offer)"

  // This forgives less than `spelling.key`. A name that didn't match would silently be another
  // suite or tenant, but a kind that doesn't is refused, with a list of the words to use.
  fn read(text: Str) -> RowKind? {
    word = spelling.fold_case(text)
    RowKind.all.first_where(kind => kind.word == word)
  }
}

pub data OptionRow {
  id: Name,
  kind: RowKind,
  under: Name,
  depends_on: Name?,
  suites: Name?,
  start: Date?,
  months: Months?,
  end: Date?,
  opens_months: Months?,
  closes_months: Months?,
  granted: Date?,
  exercised: Date?,
  waived: Date?,
  reply_days: DayCount?,
  free_days: DayCount?,
}
  where kind == :first_offer or closes_months is not none,
    "closes_months: is empty, but must be a whole number"

OptionRow is csv.Csv

// These are the only columns that a file may omit.
const optional_columns: [Str] = ["reply_days", "free_days"]

// A file that can have rights needs free_days, or a misspelled heading would clear them for good.
fn may_omit(column: Str, headings: [Text]) -> Bool {
  optional_columns.has(column) and not (column == "free_days" and headings.has("reply_days"))
}

pub data SuiteRow { suite: Name }
SuiteRow is csv.Csv

pub data OfferRow { right: Name, suite: Name, sent: Date, declined: Date? }
OfferRow is csv.Csv

pub type Sheet = terms | options | suite_list | first_offers
pub data Place { sheet: Sheet, line: Int }
pub data Mistake { place: Place, message: Text }

pub data Row<T> { place: Place, cells: T }

pub fn read_leases(text: Str) -> List<Row<LeaseRow>> { read_rows<LeaseRow>(:terms, text) }

pub fn read_options(text: Str) -> List<Row<OptionRow>> { read_rows<OptionRow>(:options, text) }

pub fn read_suites(text: Str) -> List<Row<SuiteRow>> { read_rows<SuiteRow>(:suite_list, text) }

pub fn read_offers(text: Str) -> List<Row<OfferRow>> { read_rows<OfferRow>(:first_offers, text) }

fn read_rows<T: csv.Csv + Owned>(sheet: Sheet, text: Str) -> List<Row<T>> {
  var rows = List<Row<T>>()
  {
    columns = csv.column_names<T>()
    numbered = number_other_headings(text, columns)
    var reader = csv.named_reader(numbered, ',')
    reader.rename_columns(column_name)

    // Even a column that may be left blank has to be there. Otherwise a misspelled heading would
    // lose every notice, and an empty file would free every suite.
    for column in columns {
      if not reader.names.has(column) and not may_omit(column, reader.names) {
        fail Mistake {
          place: Place { sheet, line: 1 },
          message: "there's no column named {column}",
        }
      }
    }

    check_quotes(sheet, text)
    while reader.next() {
      if reader.row.all(cell => cell.is_blank()) { continue }
      cells =
        reader.decode<T>(csv.RecordOptions { allow_missing: optional_columns, trim_cells: true })
      rows.push(Row { place: Place { sheet, line: reader.line }, cells })
    }
  } catch e {
    fail match e {
      Mistake(mistake) => mistake
      csv.ParseError(error) => Mistake {
        place: Place { sheet, line: error.line },
        message: "{error.kind.message()}",
      }
      csv.RecordError(error) => Mistake {
        place: Place { sheet, line: error.line },
        message: describe(error),
      }
    }
  }

  rows
}

fn column_name(heading: Str) -> Text { heading.trim().lower_ascii() }

// The reader refuses any heading that's repeated, so those that are ignored each get a number. They
// keep their text, since its line breaks count toward the rows' lines.
fn number_other_headings(text: Str, columns: [Text]) -> Text {
  var header = csv.reader(text, ','), changes = List<csv.Change>()
  if not header.next() { return text }
  for at, heading in header.row {
    if not columns.has(column_name(heading)) {
      changes.push(:set(header.row_number, at, "{at} {heading}"))
    }
  }

  csv.with_changes(text, csv.Writer.for_programs(','), changes) catch csv.MissingRow(_) {
    panic("the header was just read")
  }
}

// Two stray quotes, such as ditto marks, make one cell of all that's between them. That's valid
// CSV, and can't always be told from a note of several lines, so it's judged by commas alone. This
// reader takes rows of any length, since quotes in two different columns change a row's.
fn check_quotes(sheet: Sheet, text: Str) {
  var reader = csv.reader(text, ',')
  if not reader.next() { return }
  if reader.row.any(name => name.has('\n') and name.has(',')) {
    fail Mistake {
      place: Place { sheet, line: reader.line },
      message: "a column's name has a line break and a comma. Look for a stray quote, or else put the name on one line",
    }
  }

  commas = reader.row.size - 1
  while reader.next() {
    if could_be_several_rows(reader.row, commas) {
      fail Mistake {
        place: Place { sheet, line: reader.line },
        message: "a quoted cell may have another row inside it. Look for a stray quote, or else put the note on one line",
      }
    }
  }
}

// A whole row has this many commas.
fn could_be_several_rows(row: [Text], commas: Int) -> Bool {
  if not row.any(cell => cell.has('\n')) { return false }
  if row.join(",").split('\n').filter(line => line.count(",") >= commas).size >= 2 { return true }

  // A real note splits its row's commas between lines, so that count can miss a row beside one.
  for at, cell in row {
    if holds_two_rows(cell, at, row.size - 1 - at) { return true }
  }

  false
}

// Says whether, but for two quotes, one of the cell's lines would end a row and a later one would
// start another. `before` and `after` count the columns on either side of it. The two are the
// cell's own, or else one inside it that touches a real note's.
fn holds_two_rows(cell: Str, before: Size, after: Size) -> Bool {
  var has_ended_a_row = false
  lines = cell.split('\n').list()
  for number, line in lines {
    parts = line.trim_suffix("\r").split(',').list()
    is_whole_row = parts.size == before + 1 + after
    starts_a_row = (number == lines.size - 1 and parts.size == before + 1)
      or (parts.size > before and parts[before].starts_with("\""))
    ends_a_row = (number == 0 and parts.size == 1 + after)
      or (parts.size > after and parts[parts.size - 1 - after].ends_with("\""))
    if has_ended_a_row and (is_whole_row or starts_a_row) { return true }
    if is_whole_row or ends_a_row { has_ended_a_row = true }
  }

  false
}

fn describe(error: csv.RecordError) -> Text {
  hint = if error.hint.is_empty() { "" } else { " ({error.hint})" }
  column = if error.column.is_empty() { "" } else { "{error.column}: " }
  "{column}{error.message}{hint}"
}
