// What it means for a book to have a row's promise, in the words of README.md.
part of book

spec fn Names.lookup(self, name: Str) -> Size? { @numbers.get(spelling.key(name)) }

spec fn Book.position(self, id: Str) -> Size? { @positions.get(spelling.key(id)) }

spec fn Names.are_numbered(self, suites: [SuiteId]) -> Bool {
  every suite in suites { 0 <= Int(suite) < @spellings.size }
}

// The list has every suite that the cell names, and no other.
spec fn Names.are_listed(self, suites: [SuiteId], cell: Str) -> Bool {
  names = spelling.split_list(cell)
  (every name in names {
    any suite in suites { @lookup(name) == Int(suite) }
  })
    and every suite in suites {
      any name in names { @lookup(name) == Int(suite) }
    }
}

// **A lease is as its row says.**
pub spec fn Book.has_lease(self, row: LeaseRow) -> Bool {
  at = @position(row.id) else return false
  lease = @promises.get(at) else return false
  lease.id == row.id
    and @tenants.lookup(row.tenant) == Int(lease.tenant)
    and @suites.are_listed(lease.suites, row.suites)
    and days.to_date(lease.term.first) == row.start
    and days.to_date(lease.term.last) == row.end
    and days.to_date(lease.granted) == row.signed
    and lease.option is none
}

// **An option follows from its row,** and from the promise that it's held under.
pub spec fn Book.has_option(self, row: OptionRow, rule: MonthEnd) -> Bool {
  at = @position(row.id) else return false
  promise = @promises.get(at) else return false
  option = promise.option else return false
  under_at = @position(row.under) else return false
  under = @promises.get(under_at) else return false
  promise.id == row.id
    and @are_dependencies(option.depends_on, row)
    and (row.kind == :renewal
      or (row.suites is some(cell) and @suites.are_listed(promise.suites, cell)))
    and follows_from(promise, row, under, rule)
}

// An option depends on the one that it's under and all that its row lists, and on nothing else.
spec fn Book.are_dependencies(self, depends_on: [Size], row: OptionRow) -> Bool {
  listed = if row.depends_on is some(cell) { spelling.split_list(cell) } else { [] }
  (any at in depends_on { @position(row.under) == at })
    and (every id in listed {
      any at in depends_on { @position(id) == at }
    })
    and every at in depends_on {
      @position(row.under) == at or any id in listed { @position(id) == at }
    }
}

// All of an option that doesn't turn on looking up a name.
spec fn follows_from(promise: Promise, row: OptionRow, under: Promise, rule: MonthEnd) -> Bool {
  option = promise.option else return false
  has_correct_start = match row.kind {
    :renewal => promise.suites == under.suites and promise.term.first == under.term.last + 1
    :expansion | :right => row.start == days.to_date(promise.term.first)
  }

  anchor = if row.kind == :renewal { under.term.last } else { promise.term.first }
  has_correct_window = if row.kind == :right {
    option.window.closes == promise.term.last and option.notice is none
  } else {
    is_correct_window(option.window, row.opens_months, row.closes_months, anchor, rule)
  }

  has_correct_grant = if row.granted is some(date) {
    days.to_date(promise.granted) == date
  } else {
    promise.granted == under.granted
  }

  promise.tenant == under.tenant
    and is_correct_kind(option.kind, row)
    and has_correct_start
    and has_correct_end(promise.term, row)
    and has_correct_window
    and has_correct_grant
    and follows_its_grant(option, promise.granted)
    and is_correct_notice(option.notice, row, option.window)
    and is_correct_waiver(option.waiver, row)
}

// **Nothing settles an option or a right before it's granted:** no notice, no waiver, and no end of
// its window, which for a right is the end of its term.
spec fn follows_its_grant(option: Option, granted: Day) -> Bool {
  granted <= option.window.closes
    and not (option.notice is some(day) and day < granted)
    and not (option.waiver is some(day) and day < granted)
}

spec fn is_correct_kind(kind: Kind, row: OptionRow) -> Bool {
  match kind {
    :renewal => row.kind == :renewal
    :expansion => row.kind == :expansion
    :right(right) =>
      row.kind == :right and row.reply_days == right.reply_days and row.free_days == right.free_days
  }
}

spec fn has_correct_end(term: Span, row: OptionRow) -> Bool {
  length = row.months else return row.end == days.to_date(term.last)
  row.end is none and months.is_term(term.first, term.last, length)
}

spec fn is_correct_window(
  window: Window,
  opens_months: Months?,
  closes_months: Months?,
  anchor: Day,
  rule: MonthEnd,
) -> Bool {
  if not (closes_months is some(due) and months.is_before(window.closes, anchor, due, rule)) {
    return false
  }

  count = opens_months else return window.opens is none
  window.opens is some(opens) and months.is_before(opens, anchor, count, rule)
}

// No notice is lost or made up, or is outside its window.
spec fn is_correct_notice(notice: Day?, row: OptionRow, window: Window) -> Bool {
  day = notice else return row.exercised is none
  row.exercised == days.to_date(day) and (window.opens else day) <= day <= window.closes
}

// No waiver is lost or made up, or comes before its row's notice.
spec fn is_correct_waiver(waiver: Day?, row: OptionRow) -> Bool {
  day = waiver else return row.waived is none
  row.waived == days.to_date(day)
    and not (row.exercised is some(notice) and days.to_date(day) < notice)
}

// **A renewal has its own years.** It starts after the end of each renewal that it depends on, if
// they share a suite.
spec fn renews_in_turn(promise: Promise, all: [Promise]) -> Bool {
  option = promise.option else return true
  every at in option.depends_on {
    all.get(at) is some(earlier)
      and (option.kind is not :renewal
        or earlier.option?.kind is not some(:renewal)
        or earlier.term.last < promise.term.first
        or every suite in promise.suites { not earlier.suites.has(suite) })
  }
}

// **A suite that a lease's row names is never offered** for a day from its start to its end. This
// and the next follow a rule all the way from a row's cells to the answer.
pub proof fn let_suite_is_taken(
  book: Book,
  row: LeaseRow,
  outlook: Outlook,
  name: Text,
  offer: Period,
) {
  require book.has_lease(row),
    outlook.promises == book.promises,
    spelling.split_list(row.suites).has(name)
  require book.find_suite(name) is some(suite)
    and availability.is_correct_period(offer, outlook, suite)
  require row.start <= days.to_date(offer.days.last), days.to_date(offer.days.first) <= row.end
  claim offer.verdict is :taken

  at = book.position(row.id) else return
  suite = book.find_suite(name) else return
  term = book.promises[at].term
  prove outlook.could_claim(at, suite, max(term.first, offer.days.first))
}

// **An option never outlives one that its row names,** whether in `under` or in `depends_on`.
pub proof fn lapse_reaches_the_row(
  book: Book,
  row: OptionRow,
  rule: MonthEnd,
  outlook: Outlook,
  id: Text,
) {
  require book.has_option(row, rule), outlook.promises == book.promises
  require id == row.under or (row.depends_on is some(cell) and spelling.split_list(cell).has(id))
  require book.position(id) is some(earlier) and outlook.standings[earlier] is :lapsed(_)
  claim book.position(row.id) is some(at) and outlook.standings[at] is :lapsed(_)
}

// **A right is live through its term's last day,** unless it's waived or lapses with what it
// depends on. It's never firm.
pub proof fn right_lasts_its_term(
  book: Book,
  row: OptionRow,
  rule: MonthEnd,
  outlook: Outlook,
  at: Size,
) {
  require book.has_option(row, rule), outlook.promises == book.promises
  require row.kind == :right, book.position(row.id) == at
  claim book.promises[at].is_a_right() and outlook.standings[at] is not :firm
  claim book.promises[at].option is some(option)
    and (outlook.standings[at] is :live(_))
      == (outlook.today <= book.promises[at].term.last
        and not (option.waiver is some(day) and day <= outlook.today)
        and every earlier in option.depends_on { outlook.standings[earlier] is not :lapsed(_) })
}

// Reading more rows changes nothing that has been read.
spec fn Book.extends(self, earlier: Book) -> Bool {
  earlier.promises.is_prefix_of(@promises)
    and @suites.extends(earlier.suites)
    and @tenants.extends(earlier.tenants)
    and every key, at in earlier.positions { @positions.get(key) == at }
}

spec fn Book.adds_one(self, earlier: Book, id: Str) -> Bool {
  @extends(earlier)
    and @promises.size == earlier.promises.size + 1
    and @promises[earlier.promises.size].id == id
}

spec fn Names.extends(self, earlier: Names) -> Bool {
  earlier.spellings.size <= @spellings.size
    and every key, number in earlier.numbers { @numbers.get(key) == number }
}

proof fn lease_is_kept(earlier: Book, book: Book, row: LeaseRow) {
  require earlier.has_lease(row), book.extends(earlier)
  claim book.has_lease(row)
}

proof fn option_is_kept(earlier: Book, book: Book, row: OptionRow, rule: MonthEnd) {
  require earlier.has_option(row, rule), book.extends(earlier)
  claim book.has_option(row, rule)
}
