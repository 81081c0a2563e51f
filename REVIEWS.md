# Reviews

## 2027-01-07, of fbc0504
**Tried,** on the built program: line endings, encodings, odd cells, short and long rows, files cut short,
notes of several lines, and 252 placings of two stray quotes. Repeated and bad arguments, time zones, a
link, a pipe and a full disk. 4,000 random files with dates and counts at their limits, with no crash.
test/model.py on 200 buildings, with no difference. 20,000 leases or offers of one suite, a lease of 5,000
suites and a million blank rows, each in under 2 s. I found two bugs, both in reading files, and none in
`--min-days`.

Every run below has `--terms terms.csv --options options.csv`, and is as of 2027-01-07 unless it says
otherwise. In both bugs, options.csv has just its heading:

    id,kind,under,depends_on,suites,start,months,end,opens_months,closes_months,granted,exercised,waived

### Bug 1: ditto marks lose a lease if its dates have a time of midnight, and its suite is called safe
Databases often export dates this way, and the program accepts them. terms.csv:

    id,tenant,suites,start,end,signed,notes
    L2,Birch,410,2022-10-01 00:00:00,2027-09-30 00:00:00,2022-06-15 00:00:00,"
    L3,Cedar,420,2022-04-01 00:00:00,2029-03-31 00:00:00,2021-12-10 00:00:00,"

suites.csv:

    suite
    410
    420

Run `offer 420 --from 2027-04-01 --until 2028-01-01 --suite-list suites.csv`.

- **Right:** exit 2, with "a quoted cell has another row inside it", as when the dates have no times.
  Cedar has 420 on those days, and NOTES.md's rules 1 and 7 say that it's never called free, and that no
  row is skipped. The exception for dates that aren't "written correctly" doesn't fit: without the two
  quotes, the program reads these very dates and says "can't be offered".
- **It did:** print `Suite 420, 2027-04-01 to 2028-01-01: safe to offer.` and exit with 0, with no warning.

`T00:00:00` and `T00:00:00.000` do the same. So does the `--first-offers` file: a repeat offer was lost
there, and "not safe yet" became "safe to offer if signed by 2027-03-11".

### Bug 2: a good suite list is refused if a line of a note ends in a comma
Take bug 1's terms.csv without its two quotes, and the same command. suites.csv, as a spreadsheet saves it:

    suite,notes
    410,"Corner unit,
    north side"
    420,

- **Right:** "can't be offered", with exit 1, as it says without that comma. README.md says that other
  columns are ignored. NOTES.md lets their cells have several lines, and says that in the suite list only
  ditto marks are taken for stray quotes. This file has none.
- **It did:** exit with 2 and no report: `suites.csv:2: a quoted cell has another row inside it. Look for
  a stray quote`. There's no such quote to find.

The address "1 Main St, Floor 4," with "Boston" on its next line is refused too, under `suite,area,address`.
The terms file accepts the note above.

### For the owner to decide
I saw each of these. They follow the rules as written, so I don't count them as bugs, but each could hurt.
1. **A joined row can leave out a waiver.** Ash's renewal of 400 ends on 2033-06-30, and Birch has an option
   for that July. `suites --min-days 60` shows "with waivers" through July 31, and names only Ash. This is
   the second open question in NOTES.md.
2. **A file that's cut short can free a suite, with no warning.** With a suite list, a terms file that has
   lost its last rows makes their suites "safe to offer". If no option names a lost lease, even a file
   with just its heading is accepted. An options file that's cut before its last `free_days` value turns
   a clearing that ended in 2024 into one for good.
3. **A mistyped year can free a suite, with no warning.** A waiver dated 2017 is accepted for an option
   granted in 2023, and so is a right whose term ended before its grant. Both gave "safe to offer".
4. **An offer that's sent after we've let the suite hides the clash.** A lease signed on 2025-06-01 clashes
   with a right that never had an offer. Add one sent on 2026-12-01 and never answered, and `clashes`
   finds nothing.
5. **Ditto marks still lose a row whose dates are all miswritten,** such as 4/1/2022. Its suite was "safe
   to offer".
6. **Without a suite list, a lease of "Suite 420" leaves 420 "safe to offer".** And expanded space with no
   renewal row is called free. README.md warns of both.
7. **A comma in a suite's name makes two suites.** Leases of "North, 400" and "North, 410" clash over
   "Suite North". README.md names only `;` as a separator.
8. **Only `offer` checks a forecast against the real day.** With a future `--as-of`, `suites` says "now"
   and `clashes` exits with 0, under a warning, while an option is live today. With a past one, `offer`
   exits with 0 on a clearing that has since run out, with no warning.
