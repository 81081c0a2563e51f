// Turns the rows of the two files into promises: follows each option back to its lease, and derives
// its term and its notice window.
part book_rules

import graph
import ./availability { Period }
import ./days { Date, Day, Span }
import ./firmness
import ./mistakes { Refusal, refusal }
import ./months { Months }
import ./option_rows { NoticeMonths, OptionRow }
import ./outlook { Outlook }
import ./promises { Kind, Option, Promise, SuiteId, TenantId, Window }
import ./python_calendar { MonthEnd }
import ./sheets { LeaseRow, Row }
import ./spelling { Name }
import ./suite_list { SuiteList }

// The leases come first, and each option comes after all that it depends on.
pub type Book {
  pub readonly promises: List<Promise> = [],
  // For each promise, the first day that it's firm, if any.
  pub readonly firm_from: List<Day?> = [],
  pub readonly suite_list: SuiteList?,
  suites: Names = Names {},
  tenants: Names = Names {},
  positions: Map<Text, Size> = Map(),  // Finds a promise by the key of its id.
}
  claim promises.is_in_order(@promises)
  claim firmness.are_first_firm_days(@firm_from, @promises)
  claim every promise in @promises { renews_in_turn(promise, @promises) }
  claim every _, at in @positions { at < @promises.size }

  // An id finds its own promise, so no two promises have the same one.
  claim every at, promise in @promises { @position(promise.id) == at }
  claim every promise in @promises { @suites.are_numbered(promise.suites) }

  // With a suite list, no other suite has a number, so no promise can be for one.
  claim if @suite_list is some(list) {
    every name in @suites.spellings { list.has(name) }
  }

// Numbers each distinct name, and keeps the way that it was first spelled.
type Names { spellings: List<Text> = [], numbers: Map<Text, Size> = Map() }
  // A number is shown by a spelling of its own name, so two names never share one.
  claim every key, number in @numbers {
    number < @spellings.size and spelling.key(@spellings[number]) == key
  }

fn Names.number(edit self, name: Str) -> Size {
  claim @lookup(name) == result and @extends(old self)

  number = @numbers.get_or_insert(spelling.key(name), @spellings.size)
  if number == @spellings.size { @spellings.push(name) }
  number
}

// Returns the suites in the order that the promises first name them, and then the rest of the list.
pub fn Book.all_suites(self) -> List<SuiteId> {
  claim every promise in @promises {
    every suite in promise.suites { result.has(suite) }
  }

  claim result.all_distinct(suite => suite)

  all = List.filled_by(@suites.spellings.size, number => SuiteId(number))
  prove every promise in @promises {
    every suite in promise.suites { all[Int(suite)] == suite }
  }

  all
}

pub fn Book.find_suite(self, name: Str) -> SuiteId? {
  // An offer's suite is found just as a row's is.
  claim if result is some(suite) {
    @suites.lookup(name) == Int(suite)
  } else {
    @suites.lookup(name) is none
  }

  SuiteId(try @suites.numbers.get(spelling.key(name)))
}

pub fn Book.find_promise(self, id: Str) -> Size? {
  // The right in an offer to its holder is found just as an option's dependencies are.
  claim result == @position(id)

  @positions.get(spelling.key(id))
}

pub fn Book.suite_name(self, suite: SuiteId) -> Str { @suites.spellings[Int(suite)] }

pub fn Book.tenant_name(self, tenant: TenantId) -> Str { @tenants.spellings[Int(tenant)] }

pub fn Book.read(terms: Str, options: Str, rule: MonthEnd, list: SuiteList? = none) -> Book {
  Book.of_rows(sheets.read_leases(terms), sheets.read_options(options), rule, list)
}

fn Book.of_rows(
  leases: [Row<LeaseRow>],
  options: [Row<OptionRow>],
  rule: MonthEnd,
  list: SuiteList?,
) -> Book {
  // Every row becomes a promise of its own.
  claim if succeeds {
    (every row in leases { result.has_lease(row.cells) })
      and (every row in options { result.has_option(row.cells, rule) })
      and result.promises.size == leases.size + options.size
  }

  // There are no others.
  claim if succeeds {
    every promise in result.promises {
      (any row in leases { row.cells.id == promise.id })
        or any row in options { row.cells.id == promise.id }
    }
  }

  // With a suite list, every suite of every promise is on it.
  claim if succeeds and list is some(listed) {
    every promise in result.promises {
      every suite in promise.suites { listed.has(result.suite_name(suite)) }
    }
  }

  var book = Book { suite_list: list }
  for done, row in leases {
    invariant book.promises.size == done
    invariant every added in leases[..done] { book.has_lease(added.cells) }

    spec earlier = book
    book.add_lease(row.cells) catch e { fail e.at(row.place) }
    prove every added in leases[..done] { book.has_lease(added.cells) } by {
      lease_is_kept(earlier, book, added.cells)
    }
  }

  order = dependency_order(options)
  for done, at in order {
    invariant book.promises.size == leases.size + done
    invariant every added in leases { book.has_lease(added.cells) }
    invariant every added in order[..done] { book.has_option(options[added].cells, rule) }

    spec earlier = book
    row = options[at]
    book.add_option(row.cells, rule) catch e {
      fail match e {
        Refusal(refused) => refused.at(row.place)
        months.Problem(problem) => refusal(problem.message).at(row.place)
      }
    }

    prove every added in leases { book.has_lease(added.cells) } by {
      lease_is_kept(earlier, book, added.cells)
    }

    prove every added in order[..done] { book.has_option(options[added].cells, rule) } by {
      option_is_kept(earlier, book, options[added].cells, rule)
    }
  }

  book.add_vacant_suites()
  prove every added in order { book.has_option(options[added].cells, rule) }

  book
}

// This comes last, so that the suites that promises name keep their own order and spelling.
fn Book.add_vacant_suites(edit self) {
  claim @extends(old self) and @promises == old @promises

  list = @suite_list else return
  for name in list.names() { _ = @suites.number(name) }
}

// Returns the rows' positions, with each after those that it depends on.
fn dependency_order(rows: [Row<OptionRow>]) -> List<Int> {
  claim if succeeds {
    result.size == rows.size
      and (every at in result { 0 <= at < rows.size })
      and every at in 0..rows.size { result.has(at) }
  }

  var positions = Map<Text, Int>()
  for at, row in rows {
    if positions.has(spelling.key(row.cells.id)) { fail repeated_id(row.cells.id).at(row.place) }

    positions[spelling.key(row.cells.id)] = at
  }

  // An id that isn't an option's is a lease's, or else it's refused when its row is added.
  needs = graph.Graph.of(
    rows,
    (edges, row) => edges.add_all(
      dependency_ids(row.cells).filter_map(id => positions.get(spelling.key(id)))
    ),
  )
  order = needs.reverse_toposort() catch cycle {
    ids = cycle.nodes.map(at => rows[at].cells.id).join(", ")
    fail refusal("options depend on each other in a circle: {ids}").at(rows[cycle.nodes[0]].place)
  }

  order.map(at => Int(at))
}

fn dependency_ids(row: OptionRow) -> List<Text> {
  var ids: List<Text> = [row.under]
  if row.depends_on is some(cell) { ids += spelling.split_list(cell) }
  ids
}

fn repeated_id(id: Str) -> Refusal { refusal("another row has the id {id}") }

fn Book.add(edit self, take promise: Promise) {
  proved require @suites.are_numbered(promise.suites)
  proved require if promise.option is some(option) {
    every at in option.depends_on { at < @promises.size }
  }

  claim if succeeds {
    @promises == old @promises + [old promise] and @position((old promise).id) == old @promises.size
  }

  claim @extends(old self)

  key = spelling.key(promise.id)
  if @positions.has(key) { fail repeated_id(promise.id) }
  check_renews_in_turn(promise, @promises)
  firm_from = firmness.first_firm_day(promise, @firm_from) catch late {
    fail refusal("the option is already firm on {days.show(late.day)}, so no waiver can undo it")
  }

  @positions[key] = @promises.size
  @firm_from.push(firm_from)
  @promises.push(promise)
}

// A second renewal that's put under the lease would get the first one's term, and leave its own
// free.
fn check_renews_in_turn(promise: Promise, earlier: [Promise]) {
  proved require if promise.option is some(option) {
    every at in option.depends_on { at < earlier.size }
  }

  claim succeeds == renews_in_turn(promise, earlier)

  option = promise.option else return
  if option.kind is not :renewal { return }
  for at in option.depends_on {
    other = earlier[at]
    if other.option?.kind is some(:renewal)
        and other.term.last >= promise.term.first
        and promise.suites.any(suite => other.suites.has(suite)) {
      fail refusal(
        "{promise.id} depends on {other.id}, which renews the same suite and doesn't end before {promise.id} starts. It belongs under {other.id}"
      )
    }
  }
}

fn Book.add_lease(edit self, row: LeaseRow) {
  claim if succeeds { @has_lease(row) and @adds_one(old self, row.id) }

  @add(Promise {
    id: row.id,
    tenant: TenantId(@tenants.number(row.tenant)),
    suites: @number_suites(row.suites),
    term: span(days.from_date(row.start), days.from_date(row.end)),
    granted: days.from_date(row.signed),
    option: none,
  })
}

fn Book.add_option(edit self, row: OptionRow, rule: MonthEnd) {
  claim if succeeds { @has_option(row, rule) and @adds_one(old self, row.id) }

  under = copy @promises[@position_of(row.under)]
  depends_on = @dependencies(row)
  @check_can_depend_on(depends_on, under.tenant)
  granted = if row.granted is some(date) { days.from_date(date) } else { under.granted }

  // Notice is counted back from the end of the term that's renewed, or from the new space's start.
  (suites, term, option) = match row.form() {
    :renewal(notice) => {
      term = renewed_term(row, under)
      window = notice_window(notice, under.term.last, rule)
      (under.suites, term, option_with_notice(:renewal, row, depends_on, window, granted))
    }
    :expansion(notice) => {
      (suites, term) = @new_space(row, "an expansion")
      window = notice_window(notice, term.first, rule)
      (suites, term, option_with_notice(:expansion, row, depends_on, window, granted))
    }
    :right => {
      (suites, term) = @new_space(row, "a first-offer right")
      (suites, term, option_for_right(row, depends_on, term, granted))
    }
  }

  @add(Promise { id: row.id, tenant: under.tenant, suites, term, granted, option })
}

fn Book.check_can_depend_on(self, depends_on: [Size], tenant: TenantId) {
  for at in depends_on {
    earlier = @promises[at]
    if earlier.tenant != tenant { fail refusal("{earlier.id} belongs to another tenant") }
    if earlier.is_a_right() {
      fail refusal("{earlier.id} is a first-offer right, so nothing can depend on it")
    }
  }
}

fn renewed_term(row: OptionRow, under: Promise) -> Span {
  claim if succeeds {
    result.first == under.term.last + 1 and has_correct_end(result, row)
  }

  row.check_no_new_space(under.id)
  first = Day.of(under.term.last + 1) else fail months.Problem.off_calendar
  option_term(row, first)
}

fn Book.new_space(edit self, row: OptionRow, subject: Str) -> (List<SuiteId>, Span) {
  claim if succeeds {
    (row.suites is some(named) and @suites.are_listed(result.0, named))
      and row.start == days.to_date(result.1.first)
      and has_correct_end(result.1, row)
  }

  claim @extends(old self)

  (cell, start) = row.new_space(subject)
  suites = @number_suites(cell)
  (suites, option_term(row, days.from_date(start)))
}

fn option_with_notice(
  kind: Kind,
  row: OptionRow,
  take depends_on: List<Size>,
  window: Window,
  granted: Day,
) -> Option {
  row.check_no_reply()
  if window.closes < granted {
    fail refusal("the window closes on {days.show(window.closes)}, before the option was granted")
  }

  Option {
    kind,
    window,
    depends_on,
    notice: notice_day(row, window, granted),
    waiver: waiver_day(row, granted),
  }
}

fn option_for_right(
  row: OptionRow,
  take depends_on: List<Size>,
  term: Span,
  granted: Day,
) -> Option {
  right = row.right()
  if term.last < granted {
    fail refusal(
      "the term ends on {days.show(term.last)}, before the grant on {days.show(granted)}"
    )
  }

  Option {
    kind: :right(right),
    window: Window { opens: none, closes: term.last },
    depends_on,
    notice: none,
    waiver: waiver_day(row, granted),
  }
}

fn Book.dependencies(self, row: OptionRow) -> List<Size> {
  claim if succeeds { @are_dependencies(result, row) }

  var found = List<Size>()
  for id in dependency_ids(row) { found.push_unique(@position_of(id)) }
  found
}

fn Book.position_of(self, id: Str) -> Size {
  @find_promise(id) else fail refusal("no lease or option has the id {id}")
}

fn Book.number_suites(edit self, cell: Name) -> List<SuiteId> {
  claim if succeeds { @suites.are_listed(result, cell) }
  claim @extends(old self)

  var suites = List<SuiteId>()
  names = spelling.split_list(cell)
  for done, name in names {
    // Without these, the proof needs the prover's long search.
    invariant every added in names[..done] {
      any suite in suites { @suites.lookup(added) == Int(suite) }
    }

    invariant every suite in suites {
      any added in names { @suites.lookup(added) == Int(suite) }
    }

    if @suite_list is some(list) and not list.has(name) {
      fail refusal("the suite list doesn't have {name}")
    }

    suites.push_unique(SuiteId(@suites.number(name)))
  }

  if suites.is_empty() { fail refusal("no suite is named") }
  suites
}

fn span(first: Day, last: Day) -> Span {
  if last < first {
    fail refusal("the term ends before it starts, on {days.show(first)}")
  }

  Span { first, last }
}

fn option_term(row: OptionRow, first: Day) -> Span {
  claim if succeeds { result.first == first and has_correct_end(result, row) }

  match (row.months, row.end) {
    (some(0), none) => fail refusal("months can't be 0")
    (some(length), none) => span(first, months.term_end(first, length))
    (none, some(end)) => span(first, days.from_date(end))
    else => fail refusal("give the term by either months or end")
  }
}

fn notice_window(notice: NoticeMonths, anchor: Day, rule: MonthEnd) -> Window {
  claim if succeeds {
    is_correct_window(result, notice.opens, notice.closes, anchor, rule)
  }

  closes = months.before(anchor, notice.closes, rule)
  opens_months = notice.opens else return Window { opens: none, closes }
  if opens_months < notice.closes {
    fail refusal("opens_months is less than closes_months, so the window would never open")
  }

  Window { opens: months.before(anchor, opens_months, rule), closes }
}

fn notice_day(row: OptionRow, window: Window, granted: Day) -> Day? {
  claim if succeeds { is_correct_notice(result, row, window) }

  date = try row.exercised
  day = day_since_grant("notice", date, granted)
  if not window.has(day) {
    fail refusal(
      "notice on {date} is outside the window, {window.text()}. If it was accepted, replace this row with a lease of the same id"
    )
  }

  day
}

fn waiver_day(row: OptionRow, granted: Day) -> Day? {
  claim if succeeds { is_correct_waiver(result, row) }

  date = try row.waived
  day = day_since_grant("waiver", date, granted)
  if row.exercised is some(notice) and date < notice {
    fail refusal("the waiver on {date} is dated before the notice on {notice}")
  }

  day
}

// An earlier date is likely to be a mistyped year, which could free the option's suites.
fn day_since_grant(event: Str, date: Date, granted: Day) -> Day {
  day = days.from_date(date)
  if day < granted {
    fail refusal("the {event} on {date} is dated before the grant on {days.show(granted)}")
  }

  day
}
