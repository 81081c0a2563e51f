// Reads the rows of the two CSV files. Each cell is checked here, and how the rows fit together is
// checked in book.stet.
import csv
import unicode
import ./days { Date }
import ./months { Months }
import ./promises { Kind }

pub type Name = Text
  where is_name(it), "can't be blank, or have a line break or a control character"

fn is_name(text: Str) -> Bool {
  not looks_blank(text) and not text.chars.any(c => c.is_unsafe_to_print())
}

fn looks_blank(text: Str) -> Bool {
  text.chars.all(c => c.is_space() or unicode.is_default_ignorable(c))
}

pub data LeaseRow { id: Name, tenant: Name, suites: Name, start: Date, end: Date, signed: Date }
LeaseRow is csv.Csv

pub data OptionRow {
  id: Name,
  kind: Kind,
  under: Name,
  depends_on: Name?,
  suites: Name?,
  start: Date?,
  months: Months?,
  end: Date?,
  opens_months: Months?,
  closes_months: Months,
  granted: Date?,
  exercised: Date?,
  waived: Date?,
}

OptionRow is csv.Csv

pub type Sheet = terms | options
pub data Place { sheet: Sheet, line: Int }
pub data Mistake { place: Place, message: Text }

pub data Row<T> { place: Place, cells: T }

pub fn read_leases(text: Str) -> List<Row<LeaseRow>> { read_rows<LeaseRow>(:terms, text) }

pub fn read_options(text: Str) -> List<Row<OptionRow>> { read_rows<OptionRow>(:options, text) }

fn read_rows<T: csv.Csv + Owned>(sheet: Sheet, text: Str) -> List<Row<T>> {
  var rows = List<Row<T>>()
  {
    var reader = csv.named_reader(text, ',')
    reader.rename_columns(name => name.trim().lower_ascii())

    // Even a column that may be left blank has to be there. Otherwise a misspelled heading would
    // lose every notice, and an empty file would free every suite.
    for column in csv.column_names<T>() {
      if not reader.names.has(column) {
        fail Mistake {
          place: Place { sheet, line: 1 },
          message: "there's no column named {column}",
        }
      }
    }

    while reader.next() {
      if reader.row.all(cell => cell.is_blank()) { continue }
      cells = reader.decode<T>(csv.RecordOptions { trim_cells: true })
      rows.push(Row { place: Place { sheet, line: reader.line }, cells })
    }
  } catch e {
    fail match e {
      Mistake(mistake) => mistake
      csv.ParseError(error) => Mistake {
        place: Place { sheet, line: error.line },
        message: "{error.kind.message()}",
      }
      csv.RecordError(error) => Mistake {
        place: Place { sheet, line: error.line },
        message: describe(error),
      }
    }
  }

  rows
}

fn describe(error: csv.RecordError) -> Text {
  hint = if error.hint.is_empty() { "" } else { " ({error.hint})" }
  "{error.column}: {error.message}{hint}"
}

const separators = ascii_set(";,")

// Splits a cell that lists several suites or ids.
pub fn split_list(cell: Str) -> List<Text> {
  cell.split_in(separators)
    .map(part => copy unicode.trim(part))
    .filter(part => not looks_blank(part))
}

// Two spellings name the same thing if they differ only in case, in spacing, or in characters that
// can't be seen, which come along with text that's pasted.
pub fn key(name: Str) -> Text {
  visible = Text.from_chars(name.chars.filter(c => not unicode.is_default_ignorable(c)))
  unicode.words(unicode.name_key(visible)).join(" ")
}
