# Reviews
Bugs 1 to 4 have since been mended, as have gaps 1, 3, 5 and 9, and gap 13's waiver dated 1900-01-01.

## 2027-01-07, of fbc0504
**Tried,** on the built program: line endings, encodings, odd cells, short and long rows, files cut short,
notes of several lines, and 252 placings of two stray quotes. Repeated and bad arguments, time zones, a
link, a pipe and a full disk. 4,000 random files with dates and counts at their limits, with no crash.
test/model.py on 200 buildings, with no difference. 20,000 leases or offers of one suite, a lease of 5,000
suites and a million blank rows, each in under 2 s. I found two bugs, both in reading files, and none in
`--min-days`.

Every run below has `--terms terms.csv --options options.csv`, and is as of 2027-01-07 unless it says
otherwise. In both bugs, options.csv has just its heading:

    id,kind,under,depends_on,suites,start,months,end,opens_months,closes_months,granted,exercised,waived

### Bug 1: ditto marks lose a lease if its dates have a time of midnight, and its suite is called safe
Databases often export dates this way, and the program accepts them. terms.csv:

    id,tenant,suites,start,end,signed,notes
    L2,Birch,410,2022-10-01 00:00:00,2027-09-30 00:00:00,2022-06-15 00:00:00,"
    L3,Cedar,420,2022-04-01 00:00:00,2029-03-31 00:00:00,2021-12-10 00:00:00,"

suites.csv:

    suite
    410
    420

Run `offer 420 --from 2027-04-01 --until 2028-01-01 --suite-list suites.csv`.

- **Right:** exit 2, with "a quoted cell has another row inside it", as when the dates have no times.
  Cedar has 420 on those days, and NOTES.md's rules 1 and 7 say that it's never called free, and that no
  row is skipped. The exception for dates that aren't "written correctly" doesn't fit: without the two
  quotes, the program reads these very dates and says "can't be offered".
- **It did:** print `Suite 420, 2027-04-01 to 2028-01-01: safe to offer.` and exit with 0, with no warning.

`T00:00:00` and `T00:00:00.000` do the same. So does the `--first-offers` file: a repeat offer was lost
there, and "not safe yet" became "safe to offer if signed by 2027-03-11".

### Bug 2: a good suite list is refused if a line of a note ends in a comma
Take bug 1's terms.csv without its two quotes, and the same command. suites.csv, as a spreadsheet saves it:

    suite,notes
    410,"Corner unit,
    north side"
    420,

- **Right:** "can't be offered", with exit 1, as it says without that comma. README.md says that other
  columns are ignored. NOTES.md lets their cells have several lines, and says that in the suite list only
  ditto marks are taken for stray quotes. This file has none.
- **It did:** exit with 2 and no report: `suites.csv:2: a quoted cell has another row inside it. Look for
  a stray quote`. There's no such quote to find.

The address "1 Main St, Floor 4," with "Boston" on its next line is refused too, under `suite,area,address`.
The terms file accepts the note above.

### For the owner to decide
I saw each of these. They follow the rules as written, so I don't count them as bugs, but each could hurt.
1. **A joined row can leave out a waiver.** Ash's renewal of 400 ends on 2033-06-30, and Birch has an option
   for that July. `suites --min-days 60` shows "with waivers" through July 31, and names only Ash. This is
   the second open question in NOTES.md.
2. **A file that's cut short can free a suite, with no warning.** With a suite list, a terms file that has
   lost its last rows makes their suites "safe to offer". If no option names a lost lease, even a file
   with just its heading is accepted. An options file that's cut before its last `free_days` value turns
   a clearing that ended in 2024 into one for good.
3. **A mistyped year can free a suite, with no warning.** A waiver dated 2017 is accepted for an option
   granted in 2023, and so is a right whose term ended before its grant. Both gave "safe to offer".
4. **An offer that's sent after we've let the suite hides the clash.** A lease signed on 2025-06-01 clashes
   with a right that never had an offer. Add one sent on 2026-12-01 and never answered, and `clashes`
   finds nothing.
5. **Ditto marks still lose a row whose dates are all miswritten,** such as 4/1/2022. Its suite was "safe
   to offer".
6. **Without a suite list, a lease of "Suite 420" leaves 420 "safe to offer".** And expanded space with no
   renewal row is called free. README.md warns of both.
7. **A comma in a suite's name makes two suites.** Leases of "North, 400" and "North, 410" clash over
   "Suite North". README.md names only `;` as a separator.
8. **Only `offer` checks a forecast against the real day.** With a future `--as-of`, `suites` says "now"
   and `clashes` exits with 0, under a warning, while an option is live today. With a past one, `offer`
   exits with 0 on a clearing that has since run out, with no warning.

## 2027-01-07, a second review, of d654572
The code is the same as above, so those two bugs are still there. Their numbers and the gaps' go on below.

**Tried,** on the built program:
- Following its own advice in 500 random buildings: entering each waiver that it asks for, and letting each
  suite that it calls safe. The waivers always settled it, no such lease clashed, and shuffling the rows
  changed only the reports' order. All 23 given cases pass.
- The Python half: missing, moved, reached through a link, with a hostile environment or closed streams,
  and 100 runs at once. None gave a wrong answer.
- Names in other languages, other ways to write numbers and blanks, odd headings, mistakes' line numbers,
  a file given twice over, and 607 values of TZ. `localtime` and `right/Pacific/Honolulu` are refused, and
  the rest give the right day.
- 16,384 columns, a note of 400,000 lines, 100,000 leases, a chain and a circle of 100,000 options, and 200
  tenants with rights to all 200 suites, each in under 2 s.

I found two more bugs, both in reading text, and none in the rules for options, rights or dates. The runs
are set up as above, and in both bugs options.csv again has just its heading.

### Bug 3: a Turkish name doesn't match its own capitals, so a tenant clashes with itself
terms.csv:

    id,tenant,suites,start,end,signed
    L1,Yıldız Holding,400,2023-07-01,2028-06-30,2023-03-01
    L2,YILDIZ HOLDING,400,2028-01-01,2032-12-31,2026-03-01

Run `clashes`, with or without a suite list.

- **Right:** "No suite is promised to two tenants", with exit 0, as for "Yildiz Holding". NOTES.md says
  that names match whatever their case, and that a tenant never clashes with itself.
- **It did:** print `Suite 400 is promised twice, 2028-01-01 to 2028-06-30` and `One tenant has to give up
  the suite`, and exit with 1.

"İş Bankası" and "İŞ BANKASI" do the same. So do `„Loft“ GmbH` and `"Loft" GmbH`, though NOTES.md says that
a curly quote is a straight one.

**It can also free a let suite,** if there's no suite list. With an expired lease of "Giriş 1" and a
current one of "GİRİŞ 1", `offer "Giriş 1" --from 2027-04-01 --until 2028-01-01` says "safe to offer", with
exit 0 and no warning. A list turns that into a refusal.

### Bug 4: a good terms or first-offers file is refused for an ordinary note of two lines
This is like bug 2, but no line ends in a comma, and it's in the other files. terms.csv:

    id,tenant,suites,start,end,signed,notes
    L1,Ash,400,2023-07-01,2028-06-30,2023-03-01,"Rent review, 2025-07-01, 3%, agreed
    Parking, 4 bays, level 2, reserved"

Run `offer 400 --from 2027-04-01 --until 2028-01-01`.

- **Right:** "can't be offered", with exit 1, as it says if the note's two lines are swapped. NOTES.md
  refuses a note only if its lines read as a row. Each of these has four cells, where a row has seven, and
  read in order they have no date under `start`, `end` or `signed`.
- **It did:** exit with 2 and no report: `terms.csv:2: a quoted cell has another row inside it. Look for a
  stray quote`. There's no such quote to find.

Under `right,suite,sent,declined,notes`, the note "Called Pat, 2026-12-03, no answer, left word" with
"Emailed, no reply" on its next line is refused too.

### For the owner to decide
I saw each of these too. They follow the rules as written, but each could hurt.

9. **A second renewal that's put under the lease frees its own years, with no warning.**
   `A2,renewal,L1,A1,,,60,,12,6,,,` names the first renewal in `depends_on`, where `under` was needed. It's
   accepted with the very same term as A1, and the five years after that are "safe to offer".
10. **Following the advice for a late notice can hide a clash.** Ash's right, held under its renewal A1,
    dates from 2021 and clashes with a lease signed in 2025. Replace A1 with a lease that's signed on
    2026-07-02, the day of the late notice, and the right dates from then, so `clashes` finds nothing.
    NOTES.md has the rule, but the message that gives the advice doesn't.
11. **A forecast can drop the "signed by" date.** A right is cleared through 2027-01-29, and lapses with a
    renewal after 2027-03-31. With `--as-of 2027-04-01`, `offer` says just "safe to offer", with exit 0,
    under the usual warning. Yet as of 2027-02-15 it's "not safe yet".
12. **An accepted offer that's left in the file clears the suite for others.** That's so even with a date
    in an `accepted` column, which is ignored. And once it's replaced with a lease, as README.md says, a
    senior holder's lease is shown as junior to another tenant's later right.
13. **A stand-in for a blank or a name is taken at its word.** 1900-01-01, which some databases export for
    no date, waives an option and frees its suite, as in gap 3. Two tenants that are both "TBD", or both a
    ditto mark saved by a spreadsheet, are one tenant, so their clash isn't reported.
14. **A waiver can't be for just one suite.** `offer 420` asks for a waiver of an option on 420 and 430,
    and doesn't mention 430. Entering it makes 430 "safe to offer" too.
15. **A suite can be "safe to offer" after a tenant's expansion into it has begun,** if that had notice but
    lapsed with a renewal. There's a warning, but the exit code is 0, so a script would go ahead.
