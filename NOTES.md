# Notes

## Rules that must always hold
1. **No claimed day is offered.** A suite is never called free for a day that's let, or that a live option
   could claim. Nor is it called safe for a day that a live right covers, unless that right is cleared for
   that suite on the report's day. However it was joined, a row of `suites` that says "now", "if signed by"
   or "with waivers" says what `offer` finds for all of its days on the report's day, with the same date,
   and names every option and right that claims any of them.
2. **A forecast passes no offer that's unsafe today.** For today or a later day, `offer` never exits with 0
   while one of the offered days could be claimed by an option that's live today, or by a right that's live
   today and isn't cleared today.
3. **Nothing lapses early, or outlives what it depends on.** An option stays live through the last day of
   its window, and a right through the last day of its term, unless it's waived or something that it depends
   on lapses. When an option lapses, every option and right that depends on it lapses too.
4. **An option that's firm stays firm** on every later day. No waiver undoes it.
5. **Every clash is reported, and nothing else is.** A clash is a suite that's promised to two tenants for
   the same day. But a right doesn't clash with another right, with a claim granted before it, or with one
   granted by the last day of its latest clearing of that suite, as of the report.
6. **The claim that was granted first is senior,** whatever the order of the rows.
7. **A report's dates come true.** With no more notice or waiver, an option is live through the date shown
   and no longer, and a suite is free for a period's days after its "after" date and no sooner. With no
   further offer sent, a lease of the offered days that's signed by the "signed by" date clashes with no right.
8. **Every count of months follows the stated month-end rule,** whatever Python answers.
9. **An offer to a right's holder changes nothing for any other right or suite.**
10. **Each day from the report's date on is in exactly one of a suite's rows** in `suites`, in order.
11. **No row is skipped or guessed at.** One that can't be understood stops the run, and two stray quotes
    below the heading never lose a row, if each row has all its columns.
12. **Files that contradict themselves give no report.** In files that are accepted:
    - with a suite list, every suite of every lease, option and right is on it;
    - a renewal starts after the end of each renewal in its `depends_on` that shares a suite with it;
    - no notice or waiver is dated before its row's grant, and no right's term ends before it.

## Other rules that a user would notice
### The command line
- A run reads one file of each kind, and has one month-end rule for all its leases. Giving any `--` option
  twice is refused.
- `offer` refuses a suite that no file names, since it may be misspelled.
- `--min-days` goes after the word `suites`, as `--from` goes after `offer`. An N above 2^63 - 1 is refused.

### Reading the files
- Only one mistake in the files is reported at a time, with its file and line.
- A heading that the program needs can't be repeated. Any other can.
- Dates run from the year 1 to 9999. A term that ends on 9999-12-31 is shown as "onward".
- Names and ids match whatever their case, and however many spaces of whatever kind come between their
  words. I, İ, ı and i are one letter, but other accents matter. Any dash is a hyphen, a curly quote is a
  straight one, even „ or ‚, and a full-width or raised letter or digit is the plain one. Characters that
  can't be seen are ignored, except that a tab, another control character or a mark of text direction
  inside a name is refused. But "5A" and "5 A" are different suites.
- A comma separates a list as `;` does, so a suite's name can't have either.
- A kind can be in Turkish capitals too, as in EXPANSİON. A heading can't.
- A suite list with no rows is still a list, so every lease is refused.
- For stray quotes, a line ends at LF or CR LF. A CR alone in a quoted cell doesn't end one.

### Options
- A window that closes before its option was granted is refused, as are options that depend on each
  other in a circle.
- A notice outside its window is refused, and is reported as before its grant if it's that too.
- If the landlord accepted a late notice, replace the option's row with a lease of the same id, so that the
  options that depend on it stay live. Those with a blank `granted` then take their seniority from that
  lease's `signed`, which can hide a right's clash, and are refused if they have an earlier notice or
  waiver. Fill in their `granted`.
- A late notice that's entered as a lease is firm on every day. So an option that depends on it, had
  notice and was waived before the late notice came is refused as already firm. Erase its notice.
- Unlike notices and waivers, leases and options count even in a report for a day before they were signed
  or granted.
- A waived option stays lapsed whatever notice comes later. From the waiver's day it gets no "Is a notice
  missing?" warning, though those that depend on it still can.

### Rights of first offer
- A right's "live through" date is its term's last day, or that of a live option that it depends on, if
  that's sooner. A clearing's last day isn't cut short by either.
- An offer to a holder is refused if its deadline or its clearing would end after 9999.
- It isn't refused for coming after its right has lapsed.
- A repeat offer that's sent the day after an unanswered one's deadline leaves no clearing. So a lease that
  was signed in the meantime clashes until the repeat offer clears.
- A report ignores a repeat offer that's sent after its day, so it shows the earlier clearing in full.

### The reports
- `offer` doesn't know who the offer is for, so it asks for a waiver of every live option in its way.
- "Not safe today" is the whole answer. It lists no rights, and gives no "signed by" date. A waiver that's
  dated after the real day doesn't make an offer safe today.
- Without a suite list, each report warns of an expansion or a right for a suite that no lease names.
  With one, none does.
- Suites are listed in the order that the terms file first names them, then those that only options
  name, and then the rest of the suite list in its own order. Only those last take the list's spelling.
- Ids are sorted as they're spelled, a character at a time, so R10 comes before R2, and both before r1.
- For `--min-days`, an "onward" row is measured to 9999-12-31, so it's short if N is large enough.
