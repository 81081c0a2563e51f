"""Counts the kinds of row, clash and offer that came up in a run of model.py."""
from collections import Counter

# A run fails unless its buildings had each of these, so that none can drop out unnoticed.
CASES = [
    "a term given by end", "a term given by months", "a blank opens_months", "a lease of several suites",
    "two leases of one suite", "a suite spelled two ways", "a tenant spelled two ways", "two more dependencies",
    "a tie of two live options", "a senior option's waiver", "a junior option's waiver", "a clash of two firm claims",
    "a safe offer", "a refused offer", "an offer with several deadlines", "an offer against several dates of grant",
    "an option that needs two live ones", "a safe forecast", "a forecast that isn't safe today",
    "a waiver after a notice", "a waiver before its grant", "a waiver before its notice", "a waiver of a firm option",
    "a renewal that belongs under another", "a renewal that can depend on another",
    "a right that's waived", "a right that's lapsed", "a right that's expired", "a right that's waiting",
    "a right that's cleared", "a right that's cleared for good", "a right that's live", "a clearing cut short",
    "a right's clash", "a claim let off by a clearing", "an offer that isn't safe yet", "an offer to sign by a date",
    *(f"a short row that joins {answer}" for answer in ["no", "not yet", "with waivers", "now, if signed by"]),
    *(f"a short row that stays under {answer}" for answer in ["now", "with waivers", "now, if signed by"]),
    "a short row that stays just to name a claim",
]
seen = Counter()
