// A row of the options file, and which of its cells each kind fills in. Any other cell means the
// same for every kind.
//
//                               renewal    expansion   first-offer
//     suites, start             blank      needed      needed
//     closes_months             needed     needed      blank
//     opens_months, exercised   optional   optional    blank
//     reply_days                blank      blank       needed
//     free_days                 blank      blank       optional
//
// The cells are checked a group at a time, as `Book.add_option` comes to use them, and that order
// decides which of a row's mistakes is reported. Only a missing closes_months is found sooner, as
// the row is read.
import csv
import ./days { Date }
import ./mistakes { refusal }
import ./months { Months }
import ./promises { DayCount, Right }
import ./spelling { Name }

pub table RowKind | word: Str {
  renewal         | "renewal"
  expansion       | "expansion"
  right           | "first-offer"
}

pub RowKind is Shown {
  fn text(self) -> Text { @word }
}

pub RowKind is FromText {
  misfit = "must be one of the allowed values (renewal, expansion, first-offer)"

  // This forgives less than `spelling.key`. A name that didn't match would silently be another
  // suite or tenant, but a kind that doesn't is refused, with a list of the words to use.
  fn read(text: Str) -> RowKind? {
    word = spelling.fold_case(text)
    RowKind.all.first_where(kind => kind.word == word)
  }
}

pub data OptionRow {
  id: Name,
  kind: RowKind,
  under: Name,
  depends_on: Name?,
  suites: Name?,
  start: Date?,
  months: Months?,
  end: Date?,
  opens_months: Months?,
  closes_months: Months?,
  granted: Date?,
  exercised: Date?,
  waived: Date?,
  reply_days: DayCount?,
  free_days: DayCount?,
}
  where kind == :right or closes_months is not none,
    "closes_months: is empty, but must be a whole number"

pub OptionRow is csv.Csv

// A row's kind, along with the cells that reading it has made sure of.
pub type Form = renewal(NoticeMonths) | expansion(NoticeMonths) | right

pub data NoticeMonths { opens: Months?, closes: Months }

pub fn OptionRow.form(self) -> Form {
  claim never panics

  match (@kind, @closes_months) {
    (:renewal, some(closes)) => :renewal(NoticeMonths { opens: @opens_months, closes })
    (:expansion, some(closes)) => :expansion(NoticeMonths { opens: @opens_months, closes })
    (:right, _) => :right
    (_, none) => never  // This is proved from the row's `where`.
  }
}

// A renewal takes its suites and its start from the row that it's under.
pub fn OptionRow.check_no_new_space(self, under_id: Str) {
  if @suites is not none or @start is not none {
    fail refusal("a renewal follows on from {under_id}, so leave suites and start blank")
  }
}

// An expansion or a right names its own. `subject` is what the message calls the row.
pub fn OptionRow.new_space(self, subject: Str) -> (Name, Date) {
  (some(suites), some(start)) =
    (@suites, @start) else fail refusal("{subject} needs suites and start")
  (suites, start)
}

// A renewal or an expansion is taken up by notice, and not by a reply to our offer.
pub fn OptionRow.check_no_reply(self) {
  if @reply_days is not none or @free_days is not none {
    fail refusal("reply_days and free_days are only for a first-offer right")
  }
}

// A right is the other way round.
pub fn OptionRow.right(self) -> Right {
  if @opens_months is not none or @closes_months is not none or @exercised is not none {
    fail refusal(
      "a first-offer right has no notice, so leave opens_months, closes_months and exercised blank"
    )
  }

  reply_days = @reply_days else fail refusal("a first-offer right needs reply_days")
  Right { reply_days, free_days: @free_days }
}
