# Office Option Clash Finder

This command tells an office building's leasing team whether a suite can safely be offered to a new
tenant. Tenants often hold *options* to renew or to take more space, if they give notice some months
ahead, so a suite that looks empty may already be promised. The command reads the building's leases and
options from CSV files, works out each notice window, and says whose waiver an offer needs. It also finds
*clashes*, where one suite is promised to two tenants for the same days.

Its main rules are proved, such as that a suite is never called free for a day that a live option could
claim. Reading the files and printing the answers are only tested. [How sure it is](#how-sure-it-is) has
the details.

## Running it
You need Stet, Python 3.11 or later and a C compiler. `stet build` writes tmp/main, and tmp/main.foreign,
which has to stay beside it. These examples use the small building in sample/, and run in sh or bash.

    $ stet build
    $ files="--terms sample/terms.csv --options sample/options.csv --suite-list sample/suites.csv"
    $ files="$files --as-of 2027-01-06"

**`offer` checks one offer** of a suite to a newcomer. Suite 420 is free, but two options are in the way of 410.

    $ tmp/main offer 420 --from 2027-04-01 --until 2032-03-31 $files
    As of 2027-01-06, by the last-day month-end rule.

    Suite 420, 2027-04-01 to 2032-03-31: safe to offer.

    $ tmp/main offer 410 --from 2028-01-01 --until 2028-12-31 $files
    As of 2027-01-06, by the last-day month-end rule.

    Suite 410, 2028-01-01 to 2028-12-31: safe only with these waivers, or after 2027-12-31 if no notice comes.
      Needs a waiver from Birch Design (renewal option B1), live through 2027-03-31.
      Needs a waiver from Ash Legal (expansion option A2), live through 2027-12-31.

**`clashes` finds the suites that are promised twice.** The claim that was granted first is senior.

    $ tmp/main clashes $files
    As of 2027-01-06, by the last-day month-end rule.

    Suite 410 is promised twice, 2028-07-01 to 2030-09-30.
      Senior: Birch Design (renewal option B1), granted 2022-06-15
      Junior: Ash Legal (expansion option A2), granted 2023-03-01
      Needs a waiver from Birch Design (renewal option B1), live through 2027-03-31.

**`suites` says when each suite can be offered.** It has a row for each run of days with the same claims.

    $ tmp/main suites $files
    As of 2027-01-06, by the last-day month-end rule.

    Suite  Days                      Safe to offer                                         Claimed by
    400    2027-01-06 to 2028-06-30  no                                                    Ash Legal (lease L1)
    400    2028-07-01 to 2033-06-30  with waivers, or after 2027-12-31 if no notice comes  Ash Legal (renewal option A1)
    400    2033-07-01 onward         now                                                   nobody
    410    2027-01-06 to 2027-09-30  no                                                    Birch Design (lease L2)
    410    2027-10-01 to 2028-06-30  with waivers, or after 2027-03-31 if no notice comes  Birch Design (renewal option B1)
    410    2028-07-01 to 2030-09-30  with waivers, or after 2027-12-31 if no notice comes  Ash Legal (expansion option A2), Birch Design (renewal option B1)
    410    2030-10-01 to 2033-06-30  with waivers, or after 2027-12-31 if no notice comes  Ash Legal (expansion option A2)
    410    2033-07-01 onward         now                                                   nobody
    420    2027-01-06 to 2027-03-31  no                                                    Cedar Health (lease L3)
    420    2027-04-01 onward         now                                                   nobody
    430    2027-01-06 onward         now                                                   nobody

**`windows` lists each option's notice window and status.**

    $ tmp/main windows $files
    As of 2027-01-06, by the last-day month-end rule.

    Option  Tenant        Kind       Suites  Term                      Notice window             Status
    C1      Cedar Health  renewal    420     2027-04-01 to 2030-03-31  2026-03-31 to 2026-09-30  lapsed with no notice
    B1      Birch Design  renewal    410     2027-10-01 to 2030-09-30  2026-09-30 to 2027-03-31  live, open now
    A1      Ash Legal     renewal    400     2028-07-01 to 2033-06-30  2027-06-30 to 2027-12-31  live, not open yet
    A2      Ash Legal     expansion  410     2028-07-01 to 2033-06-30  2027-07-01 to 2028-01-01  live, not open yet, needs A1
    C2      Cedar Health  renewal    420     2030-04-01 to 2033-03-31  2029-03-31 to 2029-09-30  lapsed with C1

Without `--as-of`, a report is for today in your time zone. The exit code is 1 if `clashes` finds a clash
or an `offer` isn't safe, 2 for a mistake in the command or the files, 3 if output was lost, and otherwise 0.

## The files
The files are CSV in UTF-8, with rows in any order. Every column below has to be there, and others are
ignored. But an options file with no rights of first offer may omit `reply_days`, and if it does, it may
omit `free_days` too. Dates look like 2027-01-31, and a term includes its first and last days. Separate
several suites or ids in one cell with `;`. Each `id` has to be unique among leases and options.

The **terms** file (`--terms`) has a row for each lease: `id`, `tenant`, `suites`, `start`, `end` and `signed`.

The **options** file (`--options`) has a row for each option, and for each
[right of first offer](#rights-of-first-offer):

| Column | What it holds |
|-|-|
| `id`, `kind` | Its name, and `renewal`, `expansion` or `first-offer`, in any case. |
| `under` | The lease or earlier option that it's held under, and so depends on. A renewal keeps that one's suites, and starts the day after it ends. |
| `depends_on` | Any other options of the same tenant that have to be exercised too. |
| `suites`, `start` | For an expansion or a right of first offer only, the new space and its first day. |
| `months`, `end` | The term's length or its last day. Give just one. |
| `opens_months`, `closes_months` | The notice window, in months before the last day of the term that's renewed, or before an expansion's start. Leave `opens_months` blank if notice can't be too early. |
| `granted` | The date that sets its seniority. If it's blank, it's that of `under`. A lease's is `signed`. |
| `exercised`, `waived` | The days that the tenant gave notice and gave up the option, if it has. Each counts from its own day. |
| `reply_days`, `free_days` | For a right of first offer only, the days that its holder has to reply, and that a clearing lasts. Both are whole numbers from 1. |

The **suite list** (`--suite-list`) is optional, and names each of the building's suites once, one in each
row's `suite` column. A lease or option that names any other is refused, even if it has expired. A listed suite
that none of them names is vacant. **Without a list, a suite that's let can be called safe to offer,** with
no warning, since a lease of "Suite 400", "0400" or "400 & 410" isn't a lease of "400".

## Options
An option is *live* through the last day of its window. It *lapses* if that day passes with no notice, if
it's waived, or if an option that it depends on lapses. A live option becomes *firm* once it and every option
that it depends on have had notice. Until then it stays live and can be waived, even after its own notice.

**A second renewal goes under the first,** and not under the lease. A renewal is refused if its `depends_on`
names a renewal that shares a suite with it and doesn't end before it starts. Only a renewal that's named
in `depends_on` counts. So a second one under the lease is accepted, and starts on the same day as the first,
if it names nothing, if it depends on the first through an expansion, or if the first has been replaced by
a lease.

**Space taken by expansion is called free once the expansion's term ends, unless it has its own renewal
row.** A renewal keeps only the suites of the row that it's under. Below, A1 renews just L1's suites,
and it's the last row that holds 430 for the same five years. When the tenant renews, enter the notice
in both A1 and E2.

    id,kind,under,depends_on,suites,start,months,end,opens_months,closes_months,granted,exercised,waived
    A1,renewal,L1,,,,60,,12,6,,,
    E1,expansion,L1,,430,2026-01-01,,2028-06-30,12,6,,2025-05-01,
    E2,renewal,E1,A1,,,60,,12,6,,,

A waiver that's dated before the notice, or on a day when the option would be firm without it, is refused
whatever `--as-of` is. So is a notice or a waiver that's dated before its row's grant, and a right whose term
ends before its grant. The day of the grant itself is fine.

## Rights of first offer
The holder of a `first-offer` right has to be offered its suites before anyone else, for any day of its
term. Its row needs `reply_days`, and leaves `opens_months`, `closes_months` and `exercised` blank. It's
live through its term's last day, unless it's waived or lapses with what it depends on. Nothing can
depend on a right.

    id,kind,under,depends_on,suites,start,months,end,opens_months,closes_months,granted,exercised,waived,reply_days,free_days
    R1,first-offer,L1,,410;420,2023-07-01,60,,,,,,,10,90

Every command takes our offers to holders as `--first-offers FILE`. Each row names a right and one of its
suites, and each date counts from its own day.

    right,suite,sent,declined
    R1,410,2026-03-02,
    R1,420,2026-03-02,2026-03-05

For each right and suite, the latest offer decides. It's *waiting* through `sent` plus `reply_days`, until
declined. From the decline, or else the day after that deadline, it's *cleared* for `free_days` days,
counting the first. Then the suite has to be offered again. So 410 is waiting through 2026-03-12, and
cleared through 2026-06-10. **If `free_days` is blank, a clearing is for good.**

**A clearing holds for any deal,** whatever its tenant, days or rent. **If an offer is accepted, replace
its row with a lease** in the terms file.

An offer before the right's grant and a decline outside the reply period are refused, whatever `--as-of`
is. So is a repeat offer, unless the right has `free_days` and it's sent after the previous one's decline,
or else its deadline.

`offer` and `suites` ignore a right that has lapsed or is cleared for good. Where any other covers one of
the days, they list rights last, senior first and then by id, and say:

| With | `offer` | Its exit code | `suites` |
|-|-|-|-|
| a firm claim | can't be offered. | 1 | no |
| else a live option or an uncleared right | not safe yet. | 1 | not yet |
| neither | safe to offer if signed by DATE. | 0 | now, if signed by DATE |

DATE is the earliest last day of those clearings. `windows` ends with a row for each right and suite.

In `clashes`, a live right counts as a live option. But it doesn't clash with another right, with a claim
granted before it, or with one granted by the last day of its latest clearing of that suite, as of the
report. A repeat offer ends a clearing the day before it's sent.

## The month-end rule
Python's `calendar` counts the months. Counting back for notice keeps the day's number, or lands on the last
day of a month that's too short for it. From the last day of a month, `--month-end` decides, and every report
says which rule it used:

- `last-day`, the default, lands on a last day. Six months before June 30 is December 31.
- `same-day` treats it like any other day. Six months before June 30 is December 30.

Under either, a term in months ends the day before the same day number, or on the last day of a month
that lacks that number. One month from January 15 ends on February 14, and from January 31 at the end
of February.

## How sure it is
The proofs start from the rows as they've been read, and stop before the answers are printed. **A row that's
lost in reading is missed by every rule below,** as a short one between stray quotes can be. The proofs cover
runs that finish, and don't rule out a crash or running out of memory. "Live" and "cleared" mean on the report's
day, even in a [forecast](#forecasts). "Joining" is what [`--min-days`](#fewer-short-rows) does to the rows of `suites`.

**These are proved of the files,** if they're accepted (src/book_rules.stet, src/months.stet, src/suite_list.stet):
- Every row of terms or options becomes one lease, option or right, and there are no others. Its tenant,
  suites, dates and counts of days follow from its row as described above. It depends on all that its row
  names, and on nothing else.
- A renewal starts after the end of each renewal that its row names, if they share a suite.
- No notice or waiver is dated before its row's grant, and no window or right's term ends before it.
- With a suite list, every suite of every lease, option and right is on it. The list has just the suites
  that its rows name, one for each row.

**These are proved of options and rights** (src/outlook.stet, src/holder_offers.stet,
src/holder_offer_rows.stet, src/forecast.stet):
- An option lapses if it's waived, if the last day of its window has passed with no notice, or if one
  that it depends on has lapsed. It lapses for no other reason.
- An option that's firm on one day is firm on every later day, whatever notices and waivers are entered
  for later days.
- A right is live through its term's last day and no longer, unless it's waived or lapses with what it
  depends on. It's never firm.
- An offer to a right's holder counts for the right and suite that its row names, and for no other. The
  latest one decides whether the right is waiting or cleared, and through which day, as described above.
- No such offer is accepted if it's sent before the right's grant, repeated too soon, or declined outside
  the reply period.

**These are proved of `offer`, and of each row of `suites` before any joining** (src/availability.stet,
src/main.stet). Here a suite is *claimed* by a lease, an exercised option, a live option, or a live right
that isn't cleared for good.
- A suite is called free just when none of the days is claimed. Every claim on those days is listed once,
  and no other is.
- It's called safe "if signed by" a date just when its only claims are rights that are cleared. The date
  is the earliest last day of their clearings.
- A claim that's listed in a row of `suites` covers every day of that row.
- Unless `--as-of` is in the past, `offer` never passes days that are claimed on the real day, unless only by
  rights that are cleared on the real day.

**These are proved of `suites`, with or without joining** (src/suite_rows.stet):
- A suite's rows have every day from the report's date on exactly once, in order.
- No day is claimed in a row that says just "now". Under "with waivers", only options claim any, and none
  is live past the "after" date. Under "if signed by", only rights do, and each is cleared through that
  date at least. Either row names every option or right that claims any of its days.
- A joined row's "Safe to offer" and "Claimed by" are correct for the days that it had before joining.
- `--min-days 1` joins nothing. The step that joins rows leaves alone any that's long enough, but that it
  measures them against your N is only tested.

**These are proved of the dates that a report gives** (src/forecast.stet). They suppose that the files change
only by notices, waivers, offers and declines that are dated after the report's day.
- If no more notice comes, an option has lapsed after its "live through" date, and a suite is free for the
  days shown after their "after" date. If no waiver comes, neither happens sooner. For a joined row,
  that's proved of the days that it had before joining.
- If no further offer is sent, no right clashes with a lease of the offered days that's signed by the
  "signed by" date, in that report or a later one. That this still holds once you add the lease's row is
  only tested.

**These are proved of `clashes`** (src/clashes.stet):
- Each day from the report's date on that two tenants could both claim a suite is in a clash, unless one
  of a right's three exceptions applies. Nothing else is, and no clash is reported twice.
- The senior claim was granted no later than the other. It's a tie just when they were granted on the
  same day.
- A clash needs the waiver of its live option, or of the senior if both are live, or of either if those
  tie. A tenant is told to give up the suite just when both claims are firm.

**The month-end rule is checked on every call.** If Python gives a date that breaks it, the run stops.
Nothing is proved of the Python, so what's proved of terms and windows rests on that check.

**These are only tested:**
- Turning CSV into rows, reading their dates and numbers, noticing stray quotes, splitting a cell's list,
  and which spellings count as one name or kind. So it's only tested that two stray quotes never lose a row
  that has all its columns.
- That good files are accepted, and the message and line for bad ones.
- That a row is refused if it depends on a right, or fills in a cell that its kind leaves blank.
- That `--min-days` joins every short row that the table above allows, and is 1 if it's left out.
- That a listed suite that's vacant is shown, and can be offered.
- Reading the command line and the clock, passing each step's answer to the next, and turning the last
  into an exit code. That a safe offer passes is only tested too.
- Printing the answers: their wording, the names and dates in it, the order of the rows, the warnings,
  and the status that `windows` shows, such as why an option lapsed. It's proved that sorting claims by
  seniority loses none.

`stet prove --thorough` runs the proofs, and `stet test --thorough --scripts` runs the tests. Those in
src/end_to_end/ run the whole command, with a file for each subject. test/model.py compares all four reports
with a day-by-day model on 50 random buildings, or as many as `BUILDINGS` says, each without rights and then
with them, and `suites` with three or more values of `--min-days` too. It fails if one of the kinds of row,
clash or offer in test/model_cases.py never came up. test/large.py runs 5,000 suites with 20,000 options, and
with 20,000 rights and 60,000 offers, which takes a few seconds at most for each command. The time for
`clashes` and `suites` grows with suites times rows, to about 25 seconds for 20,000 suites.

## Less common cases
### Forecasts
A future `--as-of` gives a forecast, which supposes that no more notice comes, and warns of that. `offer`
also takes a second look, as of the real day. An offer that would be safe by then, but isn't on the real day,
is called "not safe today", and exits with 1. No other command does that, so in a forecast `suites` can say
"now", and `clashes` can exit with 0, while an option is live today.

### Fewer short rows
`suites --min-days N`, where N is a whole number from 1, joins each row that covers fewer than N days,
counting its first and last, to the row above it. That row's days run on to the short row's last day, and
its "Safe to offer" and "Claimed by" stay as they were. Rows are measured before any joining, so several
short ones together all join the same row. A suite's first row always stays, and rows that aren't short
are never joined. No other command takes `--min-days`.

**A short row also stays if the row above would promise too much for its days,** as "now" would for a
month's lease. Any short rows after it can then join it, by the same rule.

| A row that says | Takes in a short row that has |
|-|-|
| no, or not yet | anything |
| with waivers, or after DATE | no claims, or only options that it already names |
| now, if signed by DATE | no claims, or only rights that it already names |
| now | no claims |

So a row that's on offer names every option and right that claims any of its days. Under "no" or "not yet",
"Claimed by" leaves out anyone who claims only the days that the row took in.

### Notes of several lines, and stray quotes
Two stray quotes, such as ditto marks, make one cell of all that's between them, which would hide a row. So
in all four files, **a row that runs over several lines is refused if two or more of them each have enough
commas for a whole row:** at least the number of columns less one, counting the columns that are ignored.
Every comma on the line counts, quoted or not. The heading is refused if a column's name has both a line
break and a comma.

A real note splits its row's commas between lines, so stray quotes beside one could get past that count.
Such a row is refused too, if taking away two quotes would leave two rows with just the right number of cells.

The rule has limits, since what the cells say doesn't matter:
- A real note can be refused. Under `suite,notes`, one comma on its second line is enough. Put it on one line.
- **A row that lacks some of its columns can still be lost** between stray quotes, with no warning, and so
  can the row after it. Its suite may then be called safe to offer.

### What it can't catch
In each of these cases the program follows its rules, and its answer can still mislead.
- **A file that's cut short can free a suite,** with no warning. A listed suite whose lease was lost looks
  vacant, and a right that has lost its `free_days` is cleared for good.
- **An option that had notice and then lapsed frees its suite.** That happens when one that it depends on
  lapses. The report asks "Is a notice missing?", but `offer` exits with 0, so a script would go ahead.
- **A waiver is for all of an option's suites,** though `offer` names only the one that you asked about.
- **Two tenants with the same name are one tenant.** If both are called "TBD", their clash isn't reported.
- **An offer to a right's holder that's sent after we've let the suite can hide that clash,** since its
  clearing also lets off the leases that were signed before it.
- **An accepted offer that's left in the first-offers file clears the suite for others,** since it's read as
  one that had no reply.
- **A forecast can drop a "signed by" date.** If the right has lapsed in the forecast, and is cleared today,
  `offer` says just "safe to offer", though that clearing may run out before the right lapses.
- **`offer` doesn't check a past `--as-of` against the real day.** It can pass on a clearing that has since
  run out, with no warning.
