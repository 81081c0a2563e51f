// clashfinder COMMAND --terms FILE --options FILE [--suite-list FILE] [--first-offers FILE]
//
// Reads the files and the clock, and prints one report. Every other module only computes.
import cli
import io
import system
import zone
import ./availability
import ./book { Book }
import ./clashes
import ./days { Date, Day, Span }
import ./holder_offer_rows
import ./holder_offers { HolderOfferLog }
import ./mistakes { Mistake }
import ./outlook { Outlook }
import ./promises { DayCount, SuiteId }
import ./python_calendar { MonthEnd }
import ./report { Report }
import ./suite_list { SuiteList }

// Works out office tenants' notice windows, and finds suites that are promised twice.
data Arguments {
  terms: cli.File,  // the CSV file of leases
  options: cli.File,  // the CSV file of options
  suite_list: cli.File?,  // the CSV file of the building's suites, so that any other is refused
  first_offers: cli.File?,  // the CSV file of our offers to holders of first-offer rights
  as_of: Date?,  // the day to report on, if not today
  month_end: MonthEnd = :last_day,  // where a count of months from a month's last day lands
  command: Command,
}

type Command =
  | windows  // list each option's notice window and status
  | clashes  // find suites that are promised to two tenants, and exit with 1 if there are any
  | suites(Suites)  // list when each suite can safely be offered, and whose waiver is needed
  | offer(suite: Text, OfferedTerm)  // check one offer, and exit with 1 unless it's safe

data Suites {
  min_days: DayCount = 1,  // join a row of fewer days to the one above, if that stays true
}

Suites is cli.Cli { min_days as "--min-days N" }

data OfferedTerm {
  from: Date,   // the first day of the term that's offered
  until: Date,  // its last day
} where from <= until, "--until is before --from"

OfferedTerm is cli.Cli { from as "--from DATE", until as "--until DATE" }

fn OfferedTerm.span(self) -> Span {
  Span { first: days.from_date(@from), last: days.from_date(@until) }
}

Arguments is cli.Cli {
  as_of as "--as-of DATE", month_end as "--month-end", command as "COMMAND"
}

data Answer { text: Text, has_conflict: Bool }

// Why there's no answer, in words for the user.
data Failure { message: Text }

fn read_sheet(file: cli.File) -> Text {
  io.read_text(file.path()) catch e { fail Failure { message: "{e.unquoted()}" } }
}

fn read_files(arguments: Arguments) -> (Book, HolderOfferLog) {
  terms = read_sheet(arguments.terms)
  options = read_sheet(arguments.options)
  {
    list: SuiteList? = if arguments.suite_list is some(file) {
      SuiteList.read(read_sheet(file))
    } else {
      none
    }

    book = Book.read(terms, options, arguments.month_end, list)
    offers_to_holders = if arguments.first_offers is some(file) {
      holder_offer_rows.read(read_sheet(file), book)
    } else {
      HolderOfferLog.new()
    }

    (book, offers_to_holders)
  } catch Mistake(mistake) {
    file = match mistake.place.sheet {
      :terms => arguments.terms.text()
      :options => arguments.options.text()
      :suite_list => arguments.suite_list?.text() else panic("a list that was read has a file")
      :first_offers =>
        arguments.first_offers?.text() else panic("offers that were read have a file")
    }

    fail Failure { message: "{file}:{mistake.place.line}: {mistake.message}" }
  }
}

// A window's last day ends at the user's own midnight, and not at UTC's.
fn local_today() -> Day {
  here = zone.local(system.time_zone()) catch e { fail Failure { message: "{e}" } }
  days.from_date(here.to_local(Clock.now()).date)
}

fn run(arguments: Arguments) -> Answer {
  (book, offers_to_holders) = read_files(arguments)
  answer_for(arguments, book, offers_to_holders, local_today())
}

// Says whether anyone could claim the suite, as things stand, on one of the offered days. A right
// can't while it's cleared.
spec fn is_claimed(now: Outlook, suite: SuiteId, offer: OfferedTerm) -> Bool {
  any at: Size, day: Int {
    offer.from.day_number() <= day <= offer.until.day_number()
      and now.could_claim(at, suite, day)
      and not availability.is_cleared(now, suite, at)
  }
}

fn answer_for(
  arguments: Arguments,
  book: Book,
  offers_to_holders: HolderOfferLog,
  today: Day,
) -> Answer {
  // **For today or a later day, an offer never passes while it could be claimed today.**
  claim if succeeds
      and arguments.command is :offer(name, offer)
      and book.find_suite(name) is some(suite)
      and not (arguments.as_of is some(date) and date.day_number() < today)
      and is_claimed(Outlook.new(book.promises, today, offers_to_holders), suite, offer) {
    result.has_conflict
  }

  outlook = Outlook.new(
    book.promises,
    if arguments.as_of is some(date) { days.from_date(date) } else { today },
    offers_to_holders,
  )
  report = Report.new(book, outlook)
  body = match arguments.command {
    :windows => Answer { text: report.windows(), has_conflict: false }
    :suites(suites) => Answer { text: report.suites(suites.min_days), has_conflict: false }
    :clashes => {
      found = clashes.in_book(book, outlook)
      Answer { text: report.clashes(found), has_conflict: not found.is_empty() }
    }
    :offer(name, offer) => answer_offer(book, outlook, name, offer.span(), today)
  }

  Answer { ..body, text: report.heading(arguments.month_end, today) + body.text }
}

// A suite that no file names is more likely misspelled than free.
fn offered_suite(book: Book, name: Str) -> SuiteId {
  book.find_suite(name) else {
    nor_list = if book.suite_list is none { "" } else { ", and nor does the suite list" }
    fail Failure { message: "no lease or option names suite {name}{nor_list}" }
  }
}

fn answer_offer(book: Book, outlook: Outlook, name: Str, span: Span, today: Day) -> Answer {
  suite = offered_suite(book, name)
  report = Report.new(book, outlook)
  period = availability.check_offer(outlook, suite, span)
  is_safe = period.verdict.allows_offer()
  if is_safe and outlook.today > today and not is_safe_today(outlook, suite, span, today) {
    return Answer { text: report.offer_not_safe_today(suite, span), has_conflict: true }
  }

  Answer { text: report.offer(suite, period), has_conflict: not is_safe }
}

// A forecast supposes that no more notice is given, so an option can have lapsed in it while its
// tenant could still exercise it. Whoever sees an offer pass may make it at once, so an offer
// that's safe in a forecast gets this second look, as of the real day.
fn is_safe_today(forecast: Outlook, suite: SuiteId, span: Span, today: Day) -> Bool {
  now = Outlook.new(forecast.promises, today, forecast.offers_to_holders)
  availability.check_offer(now, suite, span).verdict.allows_offer()
}

fn main() -> u8 {
  // If a second file replaced the first, the first one's suites would look free.
  arguments = cli.read<Arguments>("clashfinder", reject_repeats: true) catch e {
    return cli.report(e)
  }

  answer = run(arguments) catch failure {
    return io.report(2, "clashfinder: {system.unquoted_line(failure.message)}")
  }

  io.write_stdout(answer.text) catch e { return io.report(3, "clashfinder: output was lost: {e}") }
  if answer.has_conflict { 1 } else { 0 }
}
