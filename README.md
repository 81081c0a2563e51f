# Office Option Clash Finder

Works out the notice windows for office tenants' renewal and expansion options, finds suites that
are promised to two tenants at once, and says when each suite can safely be offered and whose waiver
is needed. Months are counted by Python's `calendar`.

## Running it
`stet build` writes tmp/main, and tmp/main.foreign, which has to stay beside it. Building needs
Python 3.11 or later and a C compiler.

    files="--terms sample/terms.csv --options sample/options.csv --suite-list sample/suites.csv"
    files="$files --as-of 2027-01-06"
    tmp/main windows $files    # each option's notice window and status
    tmp/main clashes $files    # suites that are promised twice
    tmp/main suites $files     # when each suite can be offered
    tmp/main offer 420 --from 2027-04-01 --until 2032-03-31 $files

`clashes` prints:

    As of 2027-01-06, by the last-day month-end rule.

    Suite 410 is promised twice, 2028-07-01 to 2030-09-30.
      Senior: Birch Design (renewal option B1), granted 2022-06-15
      Junior: Ash Legal (expansion option A2), granted 2023-03-01
      Needs a waiver from Birch Design (renewal option B1), live through 2027-03-31.

Without `--as-of`, a report is for today in your time zone. The exit code is 1 if `clashes` finds
one or an `offer` isn't safe, 2 for a mistake in the command or the files, and 3 if output was lost.
A future `--as-of` gives a forecast. An offer that would be safe by then, but isn't on the real day, is
called "not safe today", and exits with 1.

## The files
All are CSV in UTF-8, with rows in any order. Every column below has to be there, and others are
ignored. Dates look like 2027-01-31, and a term includes its first and last days. Separate several
suites or ids in one cell with `;`. Each `id` has to be unique among leases and options.

The **suite list** is optional, and names each of the building's suites once, one in each row's `suite`
column. A lease or option that names any other is refused, even if it has expired. A listed suite that
none of them names is vacant. **Without a list, a suite that's let can be called safe to offer,** with
no warning, since a lease of "Suite 400", "0400" or "400 & 410" isn't a lease of "400".

The **terms** file has a row for each lease: `id`, `tenant`, `suites`, `start`, `end` and `signed`.
The **options** file has a row for each option:

| Column | What it holds |
|-|-|
| `id`, `kind` | Its name, and `renewal` or `expansion`. |
| `under` | The lease or earlier option that it's held under, and so depends on. A renewal keeps that one's suites, and starts the day after it ends. |
| `depends_on` | Any other options of the same tenant that have to be exercised too. |
| `suites`, `start` | For an expansion only, the new space and its first day. |
| `months`, `end` | The term's length or its last day. Give just one. |
| `opens_months`, `closes_months` | The notice window, in months before the last day of the term that's renewed, or before an expansion's start. Leave `opens_months` blank if notice can't be too early. |
| `granted` | The date that sets its seniority. If it's blank, it's that of `under`. A lease's is `signed`. |
| `exercised`, `waived` | The days that the tenant gave notice and gave up the option, if it has. Each counts from its own day. |

A live option becomes *firm* once it and every option that it depends on have had notice. Until then it
can be waived, even after its own notice. A waiver that's dated before the notice, or on a day when the
option would be firm without it, is refused whatever `--as-of` is.

**Space taken by expansion is called free once the expansion's term ends, unless it has its own renewal
row.** A renewal keeps only the suites of the row that it's under. Below, A1 renews just L1's suites,
and it's the last row that holds 430 for the same five years. When the tenant renews, enter the notice
in both A1 and E2.

    id,kind,under,depends_on,suites,start,months,end,opens_months,closes_months,granted,exercised,waived
    A1,renewal,L1,,,,60,,12,6,,,
    E1,expansion,L1,,430,2026-01-01,,2028-06-30,12,6,,2025-05-01,
    E2,renewal,E1,A1,,,60,,12,6,,,

## The month-end rule
Counting back for notice keeps the day's number, or lands on the last day of a month that's too short
for it. From the last day of a month, `--month-end` decides, and every report says which it used:

- `last-day`, the default, lands on a last day. Six months before June 30 is December 31.
- `same-day` treats it like any other day. Six months before June 30 is December 30.

Under either, a term in months ends the day before the same day number, or on the last day of a month
that lacks that number. One month from January 15 ends on February 14, and from January 31 at the end
of February.

## How sure it is
**Proved,** from the rows' cells on, for any files that are accepted:
- Every row becomes one lease or option, and there are no others. Its tenant, suites, term, window,
  date of grant, notice and waiver follow from its row as described above. An option depends on all
  that its row names, and on nothing else. (src/book_rules.stet, src/months.stet)
- With a suite list, every suite of every lease and option is on it. The list has just the suites that
  its rows name, one for each row. (src/book.stet, src/suite_list.stet)
- An option lapses if it's waived, if the last day of its window has passed with no notice, or if one
  that it depends on has lapsed. It lapses for no other reason. (src/outlook.stet)
- An option that's firm on one day is firm on every later day, whatever notices and waivers are entered
  for later days. (src/forecast.stet, src/firmness.stet)
- A suite is never called free for a day that a lease, an exercised option or a live option could
  claim. It is called free for a period in which none could. Everyone who could claim it is listed
  once, and nobody else. (src/availability.stet)
- For today or a later day, an offer never passes while a lease, an exercised option or an option that's
  live today could claim one of its days. (src/main.stet)
- A suite's timeline has every day from the report's date on exactly once, in order. Whoever is listed
  for one of its periods could claim every day of that period.
- The "live through" and "after" dates are neither early nor late. With no more notice, the option has
  lapsed, or the suite is free for those days, in every report for a day after that date. With no
  waiver, that isn't so in any report up to it. This supposes that no lease or option is added or
  changed, and that no notice or waiver turns up that's dated on or before the first report's day.
  (src/forecast.stet)
- In every suite, each day from the report's date on which two tenants could both claim it is in a
  clash. Every clash is real, and no two claims are reported twice for one suite. The senior claim was
  granted no later than the other, and it's a tie just when they were granted on the same day.
  (src/clashes.stet)
- The waiver that a clash needs is that of its live option, or of the senior if both are live, or of
  either if those tie. A tenant is told to give up the suite just when both claims are firm.
- The sort that puts an offer's claims in order of seniority loses none of them.

The proofs cover runs that finish, and don't rule out a crash or running out of memory.

**Checked on every call:** a date that Python gives has to follow the month-end rule, or the run stops.
Nothing is proved of the Python, so what's proved of terms and windows rests on that check.

**Only tested:**
- Turning CSV into rows, noticing stray quotes, splitting a cell's list, and which spellings count as
  one name. The proofs take these as given.
- That good files are accepted, and the message and line for bad ones.
- That a listed suite that's vacant is shown, and can be offered.
- Reading the command line and the clock, passing each step's answer to the next, and turning the last
  into an exit code. That a safe offer passes is only tested too.
- Printing the answers: their wording, the names and dates in it, the order of the rows, the warnings,
  and the status that `windows` shows, such as why an option lapsed.

test/model.py compares all four reports with a day-by-day model on 50 random buildings, or as many as
`BUILDINGS` says. It fails if one of the kinds of row, clash or offer that it lists never came up.
test/large.py runs 5,000 suites with 20,000 options, which takes a few seconds at most for each command.
The time for `clashes` and `suites` grows with suites times rows, to about 25 seconds for 20,000 suites.
