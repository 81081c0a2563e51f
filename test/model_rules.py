"""The slow model that model.py compares the program with.

It follows the words of SPEC.md and README.md a day at a time, and doesn't use `calendar`.
"""
import functools
import itertools
from collections import namedtuple
from dataclasses import dataclass, field
from datetime import date, timedelta

DAY = timedelta(days=1)


def days(first, last):
    return [first + DAY * n for n in range((last - first).days + 1)]


def month_of(day):
    """Lists the days of this day's month."""
    return [each for each in days(day - 31 * DAY, day + 31 * DAY) if each.month == day.month]


def month_after(day, count):
    month = month_of(day)
    for _ in range(abs(count)):
        month = month_of(month[-1] + DAY if count > 0 else month[0] - DAY)
    return month


def months_before(day, count, rule):
    month = month_after(day, -count)
    return month[-1] if rule == "last-day" and (day + DAY).day == 1 else month[: day.day][-1]


def term_end(first, count):
    month = month_after(first, count)
    return month[first.day - 1] - DAY if first.day <= len(month) else month[-1]


Stage = namedtuple("Stage", "name through cleared_through")


@dataclass(eq=False)
class Promise:
    id: str
    tenant: str
    suites: list
    first: date
    last: date
    granted: date
    kind: str = "lease"
    opens: date = None
    closes: date = None
    needs: list = field(default_factory=list)
    exercised: date = None
    waived: date = None
    reply_days: int = None
    free_days: int = None
    offers: list = field(default_factory=list)  # Each is a suite, the day sent and any day declined.

    @property
    def is_option(self):
        return self.kind in ("renewal", "expansion")

    @property
    def is_a_right(self):
        return self.kind == "first-offer"

    def standing(self, today, known_until=None):
        """Only the decisions up to `known_until` count, so that it can look ahead with no more."""
        known_until = known_until or today
        if self.kind == "lease":
            return "firm"
        earlier = [each.standing(today, known_until) for each in self.needs]
        has_notice = self.exercised and self.exercised <= known_until
        is_waived = self.waived and self.waived <= known_until
        if self.is_a_right:
            return "lapsed" if is_waived or "lapsed" in earlier or today > self.last else "live"
        if is_waived or "lapsed" in earlier or (today > self.closes and not has_notice):
            return "lapsed"
        return "firm" if has_notice and "live" not in earlier else "live"

    def live_through(self, today):
        day = today
        while self.standing(day + DAY, today) == "live":
            day += DAY
        return day

    @functools.cache
    def stage(self, suite, today):
        """Lives through each day since the first offer. Returns the stage, its last day and the latest clearing's."""
        offers = [(sent, declined) for offered, sent, declined in self.offers if offered == suite]
        stage, through, cleared_through = "live", None, date.min
        for day in days(offers[0][0], today) if offers else []:
            if any(sent == day for sent, _ in offers):
                stage, through, cleared_through = "waiting", day + DAY * self.reply_days, min(cleared_through, day - DAY)
            if stage == "waiting" and (day > through or any(declined == day for _, declined in offers)):
                stage = "cleared" if self.free_days else "cleared for good"
                through = cleared_through = day + DAY * (self.free_days - 1) if self.free_days else date.max
            if stage == "cleared" and day > through:
                stage = "live"
        return Stage(stage, through, cleared_through)

    def could_claim(self, suite, day, today):
        covers = suite in self.suites and self.first <= day <= self.last
        return covers and self.standing(today) != "lapsed" and self.stage(suite, today).name != "cleared for good"

    def yields_to(self, rival, suite, today):
        if not self.is_a_right:
            return False
        return rival.is_a_right or rival.granted < self.granted or rival.granted <= self.stage(suite, today).cleared_through

    def progress(self, suite, today):
        stage = self.stage(suite, today)
        if stage.name == "live":
            return f"Offer it first to {self.holder(today)}"
        return f"{'Waiting for' if stage.name == 'waiting' else 'Cleared by'} {self.holder(today)} through {stage.through}"

    def holder(self, today):
        if self.kind == "lease":
            return f"{self.tenant} (lease {self.id})"
        if self.is_a_right:
            return f"{self.tenant} (first-offer right {self.id})"
        description = f"exercised {self.kind}" if self.standing(today) == "firm" else f"{self.kind} option"
        return f"{self.tenant} ({description} {self.id})"

    def waiver(self, today):
        return f"a waiver from {self.holder(today)}, live through {self.live_through(today)}"


def belongs_under(option, other):
    """Says whether the option is refused if its depends_on names the other."""
    is_shared = set(option.suites) & set(other.suites)
    return option.kind == other.kind == "renewal" and is_shared and not other.last < option.first


def statuses(option, today):
    """Lists what `windows` may say of an option. One that has lapsed may have several causes."""
    has_notice = option.exercised and option.exercised <= today
    if option.standing(today) == "firm":
        return [f"exercised on {option.exercised}"]
    if option.standing(today) == "lapsed":
        causes = [f"lapsed with {each.id}" for each in option.needs if each.standing(today) == "lapsed"]
        if option.waived and option.waived <= today:
            return [f"waived on {option.waived}"]
        return causes + ["lapsed with no notice"] * (today > option.closes and not has_notice)

    if has_notice:
        status = f"live, notice given on {option.exercised}"
    else:
        status = "live, not open yet" if option.opens and today < option.opens else "live, open now"
    awaited = dict.fromkeys(each.id for each in option.needs if each.standing(today) == "live")
    return [f"{status}, needs {' and '.join(awaited)}" if awaited else status]


def statuses_of_right(right, suite, today):
    stage = right.stage(suite, today)
    if right.waived and right.waived <= today:
        name, details = "waived", [f" on {right.waived}"]
    elif lapsed := [each for each in right.needs if each.standing(today) == "lapsed"]:
        name, details = "lapsed", [f" with {each.id}" for each in lapsed]
    elif today > right.last:
        name, details = "expired", [""]
    else:
        name, details = stage.name, [f" through {stage.through}" if stage.name in ("waiting", "cleared") else ""]
    return [name + detail for detail in details]


def rights_among(claims):
    return sorted((each for each in claims if each.is_a_right), key=lambda each: (each.granted, each.id))


def signing_date(claims, suite, today):
    """Returns None unless there are claims, and all of them are rights that are cleared."""
    stages = [each.stage(suite, today) for each in claims]
    return min(stage.through for stage in stages) if {stage.name for stage in stages} == {"cleared"} else None


def safe_to_offer(claimants, suite, today, through):
    """Words the answer for days that these could claim. `through` has each live one's last day."""
    if not claimants:
        return "now"
    if any(each.id not in through for each in claimants):
        return "no"
    if sign_by := signing_date(claimants, suite, today):
        return f"now, if signed by {sign_by}"
    if rights_among(claimants):
        return "not yet"
    return f"with waivers, or after {max(through[each.id] for each in claimants)} if no notice comes"


def overlaps(promises, suites, today):
    """Yields each suite and pair of promises to two tenants that could both claim it, with the days."""
    for suite, pair in itertools.product(suites, itertools.combinations(promises, 2)):
        if not all(suite in each.suites for each in pair):
            continue
        shared = [day for day in days(today, pair[0].last) if all(each.could_claim(suite, day, today) for each in pair)]
        if shared and pair[0].tenant != pair[1].tenant:
            yield suite, pair, shared


def remedy(senior, junior, today):
    """Returns the kind of clash, and what settles it."""
    live = [each for each in (senior, junior) if each.standing(today) == "live"]
    if not live:
        return "a clash of two firm claims", "Both are firm, so no waiver will do. One tenant has to give up the suite."
    if len(live) == 2 and senior.granted == junior.granted:
        return "a tie of two live options", f"Needs {senior.waiver(today)}, or {junior.waiver(today)}."
    return f"a {'senior' if live[0] is senior else 'junior'} option's waiver", f"Needs {live[0].waiver(today)}."


def clash_wordings(suite, pair, shared, today):
    """Gives a clash's kind by its wording. A tie has two wordings, since it may be listed either way round."""
    ranks = ["Tied:  ", "Tied:  "] if pair[0].granted == pair[1].granted else ["Senior:", "Junior:"]
    wordings = {}
    for senior, junior in itertools.permutations(pair):
        if senior.granted <= junior.granted:
            kind, settlement = remedy(senior, junior, today)
            wordings[
                f"Suite {suite} is promised twice, {shared[0]} to {shared[-1]}.\n"
                f"  {ranks[0]} {senior.holder(today)}, granted {senior.granted}\n"
                f"  {ranks[1]} {junior.holder(today)}, granted {junior.granted}\n"
                f"  {settlement}"
            ] = kind
    return wordings
