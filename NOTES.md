# Notes

## Open questions about the spec
- **Which month-end rule?** Six months before June 30 can be December 30 or December 31. Both rules
  are there. The default gives the later day, so that no option is written off too soon. One rule
  applies to a whole run, not lease by lease.
- **What makes a claim senior?** It's taken to be the earlier date of grant. Claims granted on the
  same day are reported as a tie. A lease that ranks options some other way can't be described.
- **Does an option lapse with the one it depends on, even if its own notice was given?** The spec
  says every one does, so it does. But a notice that nobody recorded is the likelier cause, so each
  report warns of it.
- **Can a landlord accept a notice outside its window?** Not here: the file is refused. Record the
  deal as a lease.

## Rules that must always hold
1. A suite is never called free for a day that a live option could claim, or that's already let.
2. An option stays live through the last day of its window, unless it's waived or rule 3 ends it.
3. When an option lapses, every option that depends on it lapses too.
4. Every suite that's promised to two tenants for the same day is reported, and nothing else is.
5. The claim that was granted first is the senior one, whatever the order of the rows.
6. Every date that's counted in months follows the stated month-end rule, whatever Python answers.
7. A row that can't be understood stops the run. It's never skipped or guessed at.
