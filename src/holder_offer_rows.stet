// Turns the rows of the first-offers file into a log: finds each one's right, and derives its
// deadline and its clearing.
import ./book { Book }
import ./days { Day }
import ./holder_offers { HolderOffer, HolderOfferLog }
import ./mistakes { Refusal, refusal }
import ./months
import ./promises { Right, SuiteId }
import ./sheets { HolderOfferRow, Row }
import ./spelling

pub fn read(text: Str, book: Book) -> HolderOfferLog {
  log_of(sheets.read_holder_offers(text), book)
}

// **An offer follows from its row,** which names a right and one of that right's suites.
spec fn is_offer_of(
  row: HolderOfferRow,
  book: Book,
  at: Int,
  suite: SuiteId,
  offer: HolderOffer,
) -> Bool {
  promise = book.promises.get(at) else return false
  right = promise.right() else return false
  book.find_promise(row.right) == at
    and spelling.split_list(row.suite) is [name]
    and book.find_suite(name) == suite
    and promise.suites.has(suite)
    and promise.granted <= offer.sent
    and has_correct_dates(offer, row, right)
}

spec fn has_correct_dates(offer: HolderOffer, row: HolderOfferRow, right: Right) -> Bool {
  first_free_day = offer.declined else (offer.deadline + 1)
  has_correct_decline = if offer.declined is some(day) {
    row.declined == days.to_date(day)
  } else {
    row.declined is none
  }

  has_correct_clearing = if offer.free_through is some(last) {
    right.free_days is some(count) and count == last - first_free_day + 1
  } else {
    right.free_days is none
  }

  days.to_date(offer.sent) == row.sent
    and offer.deadline == offer.sent + right.reply_days
    and has_correct_decline
    and has_correct_clearing
}

spec fn has_row(log: HolderOfferLog, row: HolderOfferRow, book: Book) -> Bool {
  at = book.find_promise(row.right) else return false
  [name] = spelling.split_list(row.suite) else return false
  suite = book.find_suite(name) else return false
  any offer in log.history(at, suite) { is_offer_of(row, book, at, suite, offer) }
}

spec fn has_only(log: HolderOfferLog, rows: [Row<HolderOfferRow>], book: Book) -> Bool {
  every at: Int, suite: SuiteId {
    every offer in log.history(at, suite) {
      any row in rows { is_offer_of(row.cells, book, at, suite, offer) }
    }
  }
}

fn log_of(rows: [Row<HolderOfferRow>], book: Book) -> HolderOfferLog {
  // A right's offers of a suite are just those whose rows name both.
  claim if succeeds {
    every row in rows { has_row(result, row.cells, book) }
  }

  claim if succeeds { has_only(result, rows, book) }

  var log = HolderOfferLog.new()
  in_order = rows.sorted_by(row => row.cells.sent)
  for done, row in in_order {
    invariant every added in in_order[..done] { has_row(log, added.cells, book) }
    invariant has_only(log, rows, book)

    add_row(edit log, row.cells, book) catch e { fail e.at(row.place) }
  }

  log
}

fn add_row(edit log: HolderOfferLog, row: HolderOfferRow, book: Book) {
  claim if succeeds { has_row(log, row, book) }
  claim if succeeds {
    every at: Int, suite: SuiteId {
      (old log).history(at, suite).is_prefix_of(log.history(at, suite))
        and every offer in log.history(at, suite) {
          (old log).history(at, suite).has(offer) or is_offer_of(row, book, at, suite, offer)
        }
    }
  }

  at = book.find_promise(row.right) else fail no_such_right(row)
  promise = book.promises[at]
  right = promise.right() else fail no_such_right(row)
  name = sheets.only_suite(row.suite)
  suite = book.find_suite(name) else fail not_its_suite(row)
  if not promise.suites.has(suite) { fail not_its_suite(row) }

  offer = offer_of(row, right)
  if offer.sent < promise.granted {
    fail refusal(
      "the offer on {row.sent} is dated before the right's grant on {days.show(promise.granted)}"
    )
  }

  log.add(at, suite, offer) catch e {
    message: Text = match e {
      :clears_for_good => "{promise.id} has no free_days, so a suite is offered to it only once"
      :too_soon(day) => "a repeat offer has to be sent after {days.show(day)}, when the previous one was declined or ran out"
    }

    fail refusal(message)
  }
}

fn no_such_right(row: HolderOfferRow) -> Refusal {
  refusal("no first-offer right has the id {row.right}")
}

fn not_its_suite(row: HolderOfferRow) -> Refusal {
  refusal("{row.right} isn't for suite {row.suite}")
}

fn offer_of(row: HolderOfferRow, right: Right) -> HolderOffer {
  claim if succeeds { has_correct_dates(result, row, right) }

  sent = days.from_date(row.sent)
  deadline = days_after(sent, right.reply_days)
  declined = row.declined.map(date => days.from_date(date))
  if declined is some(day) and not (sent <= day <= deadline) {
    fail refusal(
      "the decline on {days.show(day)} is outside the reply period, {row.sent} to {days.show(deadline)}"
    )
  }

  // The day of a decline is the first free day, but the deadline isn't one.
  free_through: Day? = match (right.free_days, declined) {
    (none, _) => none
    (some(count), some(day)) => days_after(day, count - 1)
    (some(count), none) => days_after(deadline, count)
  }

  HolderOffer { sent, deadline, declined, free_through }
}

fn days_after(day: Day, count: Int) -> Day {
  require count >= 0

  if count > days.last_day - day { fail refusal(months.Problem.off_calendar.message) }

  day + count
}
