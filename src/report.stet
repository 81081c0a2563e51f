// Words the answers for the leasing team.
import unicode
import ./availability { Period }
import ./book { Book }
import ./clashes { Clash }
import ./days { Day, Span }
import ./outlook { Cause, Outlook }
import ./promises { DayCount, Option, Promise, SuiteId }
import ./python_calendar { MonthEnd }
import ./suite_rows

// The promises' standings, with the names to show for them.
pub type Report { book: read Book, outlook: read Outlook }

pub fn Report.new(book: Book, outlook: Outlook) -> Report { Report { book, outlook } }

// Says what the answers rest on.
pub fn Report.heading(self, rule: MonthEnd, real_today: Day) -> Text {
  warnings = @warnings(real_today).map(warning => "Warning: {warning}\n").join("")
  rule_name = rule.name.replace("_", "-")
  "As of {days.show(@outlook.today)}, by the {rule_name} month-end rule.\n{warnings}\n"
}

// Lists whatever could make a suite only look free.
fn Report.warnings(self, real_today: Day) -> List<Text> {
  var warnings = List<Text>()
  if @outlook.today > real_today {
    warnings.push("this is a forecast. It supposes that no more notice is given before then.")
  }

  leased = Set.of(
    @outlook.promises.filter(promise => promise.option is none).flat_map(lease => lease.suites)
  )
  for at, promise in @outlook.promises {
    if @missing_notice_warning(at) is some(warning) { warnings.push(warning) }
    warnings += @misspelled_suite_warnings(promise, leased)
  }

  warnings
}

// A tenant that gave notice for one option has probably given it for the one before, too.
fn Report.missing_notice_warning(self, at: Size) -> Text? {
  :lapsed(:followed(earlier)) = @outlook.standings[at] else return none
  option = try @outlook.promises[at].option
  if outlook.notice_given(option, @outlook.today) is none { return none }
  "{@id(at)} had notice, but lapsed with {@id(earlier)}. Is a notice missing?"
}

// A suite list would have refused a misspelled suite, and a renewal names none of its own.
fn Report.misspelled_suite_warnings(self, promise: Promise, leased: Set<SuiteId>) -> List<Text> {
  if @book.suite_list is not none or promise.option?.kind is none | some(:renewal) { return [] }
  promise.suites
    .filter(suite => not leased.has(suite))
    .map(
      suite => "{promise.id} is for suite {@book.suite_name(suite)}, which no lease names. Is it spelled right?"
    )
}

// Lists the options, and then the rights.
pub fn Report.windows(self) -> Text {
  all = @rows_of_options() + @rows_of_rights()
  if all.is_empty() { return "There are no options.\n" }
  format_table(["Option", "Tenant", "Kind", "Suites", "Term", "Notice window", "Status"], all)
}

// Gives a row of `windows` for each option, in order of their deadlines.
fn Report.rows_of_options(self) -> List<List<Text>> {
  var rows = List<(Day, List<Text>)>()
  for at, promise in @outlook.promises {
    option = promise.option else continue
    if promise.is_a_right() { continue }
    row = @row_of_windows(
      promise,
      option,
      promise.suites,
      option.window.text(),
      @status_of_option(at, option),
    )
    rows.push((option.window.closes, row))
  }

  rows.sort()
  rows.map(row => row.1)
}

// Gives a row of `windows` for each right and suite, by id and then in the order of its cell.
fn Report.rows_of_rights(self) -> List<List<Text>> {
  var rows = List<List<Text>>()
  for at, promise in @outlook.promises {
    option = promise.option else continue
    :right(right) = option.kind else continue
    for suite in promise.suites {
      reply = "{right.reply_days}-day reply"
      rows.push(@row_of_windows(promise, option, [suite], reply, @status_of_right(at, suite)))
    }
  }

  rows.sort_by(row => row[0][..])
  rows
}

fn Report.row_of_windows(
  self,
  promise: Promise,
  option: Option,
  suites: [SuiteId],
  take window: Text,
  take status: Text,
) -> List<Text> {
  names = suites.map(suite => copy @book.suite_name(suite)).join(", ")
  [promise.id, @tenant(promise), option.kind.text(), names, promise.term.text(), window, status]
}

// `when_out_of_time` is what to say if the window closed, which for a right is the end of its term.
fn Report.lapse(self, cause: Cause, when_out_of_time: Str) -> Text {
  match cause {
    :waived(day) => "waived on {days.show(day)}"
    :followed(earlier) => "lapsed with {@id(earlier)}"
    :window_closed => when_out_of_time
  }
}

fn Report.status_of_right(self, at: Size, suite: SuiteId) -> Text {
  match @outlook.standings[at] {
    :firm => panic("a right never has notice")
    :lapsed(cause) => @lapse(cause, when_out_of_time: "expired")
    :live(_) => match @outlook.stage(at, suite) {
      :waiting(through) => "waiting through {days.show(through)}"
      :cleared(through) => "cleared through {days.show(through)}"
      :cleared_for_good => "cleared for good"
      :to_offer => "live"
    }
  }
}

fn Report.status_of_option(self, at: Size, option: Option) -> Text {
  notice = outlook.notice_given(option, @outlook.today)
  match @outlook.standings[at] {
    :firm => "exercised on {days.show(notice else panic("a firm option has had notice"))}"
    :lapsed(cause) => @lapse(cause, when_out_of_time: "lapsed with no notice")
    :live(_) => {
      var text: Text = if notice is some(day) {
        "live, notice given on {days.show(day)}"
      } else if option.window.has(@outlook.today) {
        "live, open now"
      } else {
        "live, not open yet"
      }

      awaited = option.depends_on.filter(earlier => @outlook.standings[earlier] is :live(_))
      if not awaited.is_empty() {
        text.add(", needs {awaited.map(earlier => copy @id(earlier)).join(" and ")}")
      }

      text
    }
  }
}

pub fn Report.clashes(self, found: [Clash]) -> Text {
  if found.is_empty() { return "No suite is promised to two tenants.\n" }
  found.map(clash => @clash(clash)).join("\n")
}

fn Report.clash(self, clash: Clash) -> Text {
  (senior_rank, junior_rank) = if clashes.is_tie(@outlook, clash) {
    ("Tied:  ", "Tied:  ")
  } else {
    ("Senior:", "Junior:")
  }

  remedy = match clashes.remedy(@outlook, clash) {
    :waiver(at) => "Needs {@waiver(at)}."
    :either_waiver => "Needs {@waiver(clash.senior)}, or {@waiver(clash.junior)}."
    :surrender => "Both are firm, so no waiver will do. One tenant has to give up the suite."
  }

  """
    Suite {@book.suite_name(clash.suite)} is promised twice, {clash.days.text()}.
      {senior_rank} {@grant(clash.senior)}
      {junior_rank} {@grant(clash.junior)}
      {remedy}

    """
}

// Lists, for each suite, the days for which it can be offered and who is in the way.
pub fn Report.suites(self, min_days: DayCount) -> Text {
  var rows = List<List<Text>>()
  for suite in @book.all_suites() {
    for row in suite_rows.for_suite(@outlook, suite, min_days) {
      period = row.period
      when: Text = match period.verdict {
        :free => "now"
        :needs_waivers(day) => "with waivers, or after {days.show(day)} if no notice comes"
        :sign_by(day) => "now, if signed by {days.show(day)}"
        :not_yet => "not yet"
        :taken => "no"
      }

      claims = period.firm + period.live + @by_seniority_and_id(period.rights)
      holders = claims.map(at => @holder(at)).join(", ")
      rows.push([
        @book.suite_name(suite),
        row.days.text(),
        when,
        if holders.is_empty() { "nobody" } else { holders },
      ])
    }
  }

  if rows.is_empty() { return "There are no suites.\n" }
  format_table(["Suite", "Days", "Safe to offer", "Claimed by"], rows)
}

// Answers whether one offer is safe, and lists whoever is in its way, the most senior first.
pub fn Report.offer(self, suite: SuiteId, period: Period) -> Text {
  proved require availability.is_correct_period(period, @outlook, suite)

  answer: Text = match period.verdict {
    :free => "safe to offer."
    :needs_waivers(day) =>
      "safe only with these waivers, or after {days.show(day)} if no notice comes."
    :sign_by(day) => "safe to offer if signed by {days.show(day)}."
    :not_yet => "not safe yet."
    :taken => "can't be offered."
  }

  var text = @offer_line(suite, period.days, answer)
  for at in @by_seniority(period.firm) {
    text.add("  Held by {@holder(at)}, {@outlook.promises[at].term.text()}.\n")
  }

  for at in @by_seniority(period.live) { text.add("  Needs {@waiver(at)}.\n") }
  for at in @by_seniority_and_id(period.rights) { text.add("  {@progress(at, suite)}.\n") }
  text
}

fn Report.progress(self, at: Size, suite: SuiteId) -> Text {
  match @outlook.stage(at, suite) {
    :to_offer => "Offer it first to {@holder(at)}"
    :waiting(through) => "Waiting for {@holder(at)} through {days.show(through)}"
    :cleared(through) => "Cleared by {@holder(at)} through {days.show(through)}"
    :cleared_for_good => panic("a right that's cleared for good isn't listed")
  }
}

// Answers for an offer that's safe in this forecast, but not on the real day.
pub fn Report.offer_not_safe_today(self, suite: SuiteId, span: Span) -> Text {
  answer = "not safe today, but would be on {days.show(@outlook.today)} if no notice comes."
  @offer_line(suite, span, answer)
}

fn Report.offer_line(self, suite: SuiteId, span: Span, answer: Str) -> Text {
  "Suite {@book.suite_name(suite)}, {span.text()}: {answer}\n"
}

fn Report.by_seniority(self, claims: [Size]) -> List<Size> {
  proved require every at in claims { at < @outlook.promises.size }
  claim is_permutation(result, claims)
  claim every at in 1..result.size {
    @outlook.promises[result[at - 1]].granted <= @outlook.promises[result[at]].granted
  }

  claims.sorted_by(at => @outlook.promises[at].granted)
}

fn Report.by_seniority_and_id(self, rights: [Size]) -> List<Size> {
  claim is_permutation(result, rights)

  rights.sorted_by(at => (@outlook.promises[at].granted, @id(at)))
}

fn Report.grant(self, at: Size) -> Text {
  "{@holder(at)}, granted {days.show(@outlook.promises[at].granted)}"
}

// Names a tenant and its claim, as in "Ash Legal (renewal option A1)".
fn Report.holder(self, at: Size) -> Text {
  promise = @outlook.promises[at]
  option = promise.option else return "{@tenant(promise)} (lease {promise.id})"
  description = if promise.is_a_right() {
    "{option.kind.text()} right"
  } else if @outlook.standings[at] is :firm {
    "exercised {option.kind.text()}"
  } else {
    "{option.kind.text()} option"
  }

  "{@tenant(promise)} ({description} {promise.id})"
}

fn Report.waiver(self, at: Size) -> Text {
  "a waiver from {@holder(at)}, live through {days.show(@outlook.live_through(at))}"
}

fn Report.id(self, at: Size) -> Str { @outlook.promises[at].id }

fn Report.tenant(self, promise: Promise) -> Str { @book.tenant_name(promise.tenant) }

fn format_table(take headings: List<Text>, take rows: List<List<Text>>) -> Text {
  rows.insert(0, headings)
  unicode.format_table(rows, [])
}
