// Turns the rows of the first-offers file into a log: finds each one's right, and derives its
// deadline and its clearing.
import ./book { Book }
import ./days { Day }
import ./first_offers { FirstOffer, OfferLog }
import ./months
import ./promises { Right, SuiteId }
import ./sheets { Mistake, OfferRow, Place, Row }

pub fn read(text: Str, book: Book) -> OfferLog { log_of(sheets.read_offers(text), book) }

fn log_of(rows: [Row<OfferRow>], book: Book) -> OfferLog {
  var log = OfferLog.new()
  for row in rows.sorted_by(row => row.cells.sent) { add_row(edit log, row, book) }
  log
}

fn add_row(edit log: OfferLog, row: Row<OfferRow>, book: Book) {
  Row { place, cells } = row
  at = book.find_promise(cells.right) else fail no_such_right(row)
  promise = book.promises[at]
  right = promise.right() else fail no_such_right(row)
  [name] = sheets.split_list(cells.suite)
    else fail Mistake { place, message: "name one suite in each row, not {cells.suite}" }

  suite = book.find_suite(name) else fail not_its_suite(row)
  if not promise.suites.has(suite) { fail not_its_suite(row) }

  offer = offer_of(row, right)
  if offer.sent < promise.granted {
    fail Mistake {
      place,
      message: "the offer on {cells.sent} is dated before the right's grant on {days.show(promise.granted)}",
    }
  }

  log.add(at, suite, offer) catch e {
    message: Text = match e {
      :clears_for_good => "{promise.id} has no free_days, so a suite is offered to it only once"
      :too_soon(day) => "a repeat offer has to be sent after {days.show(day)}, when the previous one was declined or ran out"
    }

    fail Mistake { place, message }
  }
}

fn no_such_right(row: Row<OfferRow>) -> Mistake {
  Mistake { place: row.place, message: "no first-offer right has the id {row.cells.right}" }
}

fn not_its_suite(row: Row<OfferRow>) -> Mistake {
  Mistake { place: row.place, message: "{row.cells.right} isn't for suite {row.cells.suite}" }
}

fn offer_of(row: Row<OfferRow>, right: Right) -> FirstOffer {
  Row { place, cells } = row
  sent = days.from_date(cells.sent)
  deadline = days_after(sent, right.reply_days, place)
  declined = cells.declined.map(date => days.from_date(date))
  if declined is some(day) and not (sent <= day <= deadline) {
    fail Mistake {
      place,
      message: "the decline on {days.show(day)} is outside the reply period, {cells.sent} to {days.show(deadline)}",
    }
  }

  // The day of a decline is the first free day, but the deadline isn't one.
  free_through: Day? = match (right.free_days, declined) {
    (none, _) => none
    (some(count), some(day)) => days_after(day, count - 1, place)
    (some(count), none) => days_after(deadline, count, place)
  }

  FirstOffer { sent, deadline, declined, free_through }
}

fn days_after(day: Day, count: Int, place: Place) -> Day {
  require count >= 0

  if count > days.last_day - day {
    fail Mistake { place, message: months.Problem.off_calendar.message }
  }

  day + count
}
