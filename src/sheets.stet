// Reads the rows of the CSV files. Each cell is checked here, and how the rows fit together is
// checked in book.stet and holder_offer_rows.stet.
import csv
import ./days { Date }
import ./mistakes { Mistake, Place, Sheet, refusal }
import ./option_rows { OptionRow }
import ./spelling { Name }
import ./stray_quotes

pub data LeaseRow { id: Name, tenant: Name, suites: Name, start: Date, end: Date, signed: Date }
LeaseRow is csv.Csv

// These are the only columns that a file may omit.
const optional_columns: [Str] = ["reply_days", "free_days"]

// A file that can have rights needs free_days, or a misspelled heading would clear them for good.
fn may_omit(column: Str, headings: [Text]) -> Bool {
  optional_columns.has(column) and not (column == "free_days" and headings.has("reply_days"))
}

pub data SuiteRow { suite: Name }
SuiteRow is csv.Csv

pub data HolderOfferRow { right: Name, suite: Name, sent: Date, declined: Date? }
HolderOfferRow is csv.Csv

pub data Row<T> { place: Place, cells: T }

pub fn read_leases(text: Str) -> List<Row<LeaseRow>> { read_rows<LeaseRow>(:terms, text) }

pub fn read_options(text: Str) -> List<Row<OptionRow>> { read_rows<OptionRow>(:options, text) }

pub fn read_suites(text: Str) -> List<Row<SuiteRow>> { read_rows<SuiteRow>(:suite_list, text) }

pub fn read_holder_offers(text: Str) -> List<Row<HolderOfferRow>> {
  read_rows<HolderOfferRow>(:first_offers, text)
}

fn read_rows<T: csv.Csv + Owned>(sheet: Sheet, text: Str) -> List<Row<T>> {
  var rows = List<Row<T>>()
  {
    columns = csv.column_names<T>()
    numbered = number_other_headings(text, columns)
    var reader = csv.named_reader(numbered, ',')
    reader.rename_columns(column_name)

    // Even a column that may be left blank has to be there. Otherwise a misspelled heading would
    // lose every notice, and an empty file would free every suite.
    for column in columns {
      if not reader.names.has(column) and not may_omit(column, reader.names) {
        fail refusal("there's no column named {column}").at(Place { sheet, line: 1 })
      }
    }

    stray_quotes.check(text)
    while reader.next() {
      if reader.row.all(cell => cell.is_blank()) { continue }
      cells =
        reader.decode<T>(csv.RecordOptions { allow_missing: optional_columns, trim_cells: true })
      rows.push(Row { place: Place { sheet, line: reader.line }, cells })
    }
  } catch e {
    (line, message): (Int, Text) = match e {
      Mistake(mistake) => fail mistake
      stray_quotes.Suspect(suspect) => (suspect.line, suspect.message)
      csv.ParseError(error) => (error.line, "{error.kind.message()}")
      csv.RecordError(error) => (error.line, describe(error))
    }

    fail refusal(message).at(Place { sheet, line })
  }

  rows
}

fn column_name(heading: Str) -> Text { heading.trim().lower_ascii() }

// The reader refuses any heading that's repeated, so those that are ignored each get a number. They
// keep their text, since its line breaks count toward the rows' lines.
fn number_other_headings(text: Str, columns: [Text]) -> Text {
  var header = csv.reader(text, ','), changes = List<csv.Change>()
  if not header.next() { return text }
  for at, heading in header.row {
    if not columns.has(column_name(heading)) {
      changes.push(:set(header.row_number, at, "{at} {heading}"))
    }
  }

  csv.with_changes(text, csv.Writer.for_programs(','), changes) catch csv.MissingRow(_) {
    panic("the header was just read")
  }
}

fn describe(error: csv.RecordError) -> Text {
  hint = if error.hint.is_empty() { "" } else { " ({error.hint})" }
  column = if error.column.is_empty() { "" } else { "{error.column}: " }
  "{column}{error.message}{hint}"
}

// A row of the suite list or of the first-offers file is about a single suite.
pub fn only_suite(cell: Name) -> Text {
  claim if succeeds { spelling.split_list(cell) == [result] }

  [name] = spelling.split_list(cell) else fail refusal("name one suite in each row, not {cell}")
  name
}
