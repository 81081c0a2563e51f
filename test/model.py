#!/usr/bin/env python3
"""Compares what the built program prints with a slow model, on random buildings.

The model follows the words of SPEC.md and README.md a day at a time, and doesn't use `calendar`.
"""
import csv
import functools
import io
import itertools
import os
import random
import re
import statistics
import subprocess
import tempfile
from collections import Counter, namedtuple
from concurrent.futures import ThreadPoolExecutor
from dataclasses import dataclass, field, replace
from datetime import date, timedelta
from pathlib import Path

DAY = timedelta(days=1)
# A building's leases end in the past or far in the future, so that no case turns on the real date.
END_YEARS = [2016, 2016, 2416]
GRANT_YEAR = 2008
SUITES = ["100", "200", "Floor 3", "Floor 3a"]
VACANT = "Roof"  # Only a suite list names it.
TENANTS = ["Ash Legal", "Birch", "Cedar Health"]
SPACES = [" ", "  ", "\u00a0", "\u202f", "\u200b "]
CASINGS = [str, str.upper, str.lower, lambda name: name.replace("i", "İ").upper(), lambda name: name.replace("i", "ı")]
TERMS = "id tenant suites start end signed".split()
OPTIONS = "id kind under depends_on suites start months end opens_months closes_months granted exercised waived".split()
OFFERS = "right suite sent declined".split()
FLAGS = {"terms.csv": "--terms", "options.csv": "--options", "suites.csv": "--suite-list", "offers.csv": "--first-offers"}

# A run fails unless its buildings had each of these, so that none can drop out unnoticed.
CASES = [
    "a term given by end", "a term given by months", "a blank opens_months", "a lease of several suites",
    "two leases of one suite", "a suite spelled two ways", "a tenant spelled two ways", "two more dependencies",
    "a tie of two live options", "a senior option's waiver", "a junior option's waiver", "a clash of two firm claims",
    "a safe offer", "a refused offer", "an offer with several deadlines", "an offer against several dates of grant",
    "an option that needs two live ones", "a safe forecast", "a forecast that isn't safe today",
    "a waiver after a notice", "a waiver before its grant", "a waiver before its notice", "a waiver of a firm option",
    "a renewal that belongs under another", "a renewal that can depend on another",
    "a right that's waived", "a right that's lapsed", "a right that's expired", "a right that's waiting",
    "a right that's cleared", "a right that's cleared for good", "a right that's live", "a clearing cut short",
    "a right's clash", "a claim let off by a clearing", "an offer that isn't safe yet", "an offer to sign by a date",
    *(f"a short row that joins {answer}" for answer in ["no", "not yet", "with waivers", "now, if signed by"]),
    *(f"a short row that stays under {answer}" for answer in ["now", "with waivers", "now, if signed by"]),
    "a short row that stays just to name a claim",
]
seen = Counter()


def days(first, last):
    return [first + DAY * n for n in range((last - first).days + 1)]


def month_of(day):
    """Lists the days of this day's month."""
    return [each for each in days(day - 31 * DAY, day + 31 * DAY) if each.month == day.month]


def month_after(day, count):
    month = month_of(day)
    for _ in range(abs(count)):
        month = month_of(month[-1] + DAY if count > 0 else month[0] - DAY)
    return month


def months_before(day, count, rule):
    month = month_after(day, -count)
    return month[-1] if rule == "last-day" and (day + DAY).day == 1 else month[: day.day][-1]


def term_end(first, count):
    month = month_after(first, count)
    return month[first.day - 1] - DAY if first.day <= len(month) else month[-1]


Stage = namedtuple("Stage", "name through cleared_through")


@dataclass(eq=False)
class Promise:
    id: str
    tenant: str
    suites: list
    first: date
    last: date
    granted: date
    kind: str = "lease"
    opens: date = None
    closes: date = None
    needs: list = field(default_factory=list)
    exercised: date = None
    waived: date = None
    reply_days: int = None
    free_days: int = None
    offers: list = field(default_factory=list)  # Each is a suite, the day sent and any day declined.

    @property
    def is_option(self):
        return self.kind in ("renewal", "expansion")

    @property
    def is_a_right(self):
        return self.kind == "first-offer"

    def standing(self, today, known_until=None):
        """Only the decisions up to `known_until` count, so that it can look ahead with no more."""
        known_until = known_until or today
        if self.kind == "lease":
            return "firm"
        earlier = [each.standing(today, known_until) for each in self.needs]
        has_notice = self.exercised and self.exercised <= known_until
        is_waived = self.waived and self.waived <= known_until
        if self.is_a_right:
            return "lapsed" if is_waived or "lapsed" in earlier or today > self.last else "live"
        if is_waived or "lapsed" in earlier or (today > self.closes and not has_notice):
            return "lapsed"
        return "firm" if has_notice and "live" not in earlier else "live"

    def live_through(self, today):
        day = today
        while self.standing(day + DAY, today) == "live":
            day += DAY
        return day

    @functools.cache
    def stage(self, suite, today):
        """Lives through each day since the first offer. Returns the stage, its last day and the latest clearing's."""
        offers = [(sent, declined) for offered, sent, declined in self.offers if offered == suite]
        stage, through, cleared_through = "live", None, date.min
        for day in days(offers[0][0], today) if offers else []:
            if any(sent == day for sent, _ in offers):
                stage, through, cleared_through = "waiting", day + DAY * self.reply_days, min(cleared_through, day - DAY)
            if stage == "waiting" and (day > through or any(declined == day for _, declined in offers)):
                stage = "cleared" if self.free_days else "cleared for good"
                through = cleared_through = day + DAY * (self.free_days - 1) if self.free_days else date.max
            if stage == "cleared" and day > through:
                stage = "live"
        return Stage(stage, through, cleared_through)

    def could_claim(self, suite, day, today):
        covers = suite in self.suites and self.first <= day <= self.last
        return covers and self.standing(today) != "lapsed" and self.stage(suite, today).name != "cleared for good"

    def yields_to(self, rival, suite, today):
        if not self.is_a_right:
            return False
        return rival.is_a_right or rival.granted < self.granted or rival.granted <= self.stage(suite, today).cleared_through

    def progress(self, suite, today):
        stage = self.stage(suite, today)
        if stage.name == "live":
            return f"Offer it first to {self.holder(today)}"
        return f"{'Waiting for' if stage.name == 'waiting' else 'Cleared by'} {self.holder(today)} through {stage.through}"

    def holder(self, today):
        if self.kind == "lease":
            return f"{self.tenant} (lease {self.id})"
        if self.is_a_right:
            return f"{self.tenant} (first-offer right {self.id})"
        description = f"exercised {self.kind}" if self.standing(today) == "firm" else f"{self.kind} option"
        return f"{self.tenant} ({description} {self.id})"

    def waiver(self, today):
        return f"a waiver from {self.holder(today)}, live through {self.live_through(today)}"


def random_day(rng, year):
    """Leans toward the ends of months."""
    return date(year, rng.randint(1, 12), 1) + DAY * rng.choice([-3, -2, -1, -1, 0, 0, 0, 14])


def spellings(name):
    return sorted({case(name).replace(" ", space) for case in CASINGS for space in SPACES})


def spell(rng, *names):
    """Writes a cell that lists these names, each in any of the ways that it could be typed."""
    return rng.choice([";", "; ", ","]).join(rng.choice(spellings(name)) for name in names)


def respell(text):
    """Gives each name in a report the model's own spelling."""
    for name in [*SUITES, VACANT, *TENANTS]:
        text = re.sub(rf"\b({'|'.join(spellings(name))})\b", name, text)
    return text


def random_lease(rng, name, suite, year):
    suites = [suite, *rng.sample([each for each in SUITES if each != suite], rng.choice([0, 0, 0, 1]))]
    first, last = sorted([random_day(rng, year - rng.choice([2, 2, 0])), random_day(rng, year)])
    lease = Promise(name, rng.choice(TENANTS), suites, first, last, date(GRANT_YEAR, 1, rng.randint(1, 4)))
    seen["a lease of several suites"] += len(suites) > 1
    return lease, dict(zip(TERMS, [name, spell(rng, lease.tenant), spell(rng, *suites), first, last, lease.granted]))


def day_near_a_notice(rng, option):
    """The notice is the option's own, or that of one that it depends on."""
    return rng.choice([each.exercised for each in [option, *option.needs] if each.exercised]) + DAY * rng.randint(-1, 1)


def belongs_under(option, other):
    """Says whether the option is refused if its depends_on names the other."""
    is_shared = set(option.suites) & set(other.suites)
    return option.kind == other.kind == "renewal" and is_shared and not other.last < option.first


def random_option(rng, name, under, promises, rule, year):
    row = {"id": name, "under": spell(rng, under.id), "kind": rng.choice(["renewal", "expansion"])}
    if row["kind"] == "renewal":
        suites, first, anchor = under.suites, under.last + DAY, under.last
    else:
        suites, first = rng.sample(SUITES, rng.randint(1, 2)), random_day(rng, year)
        anchor = first
        row.update(suites=spell(rng, *suites), start=first)

    if rng.randint(0, 2):
        row["months"] = rng.randint(1, 14)
    else:
        row["end"] = first + DAY * rng.choice([0, 1, 45, 365])
    last = row.get("end") or term_end(first, row["months"])
    seen[f"a term given by {'end' if 'end' in row else 'months'}"] += 1

    row.update(opens_months=rng.choice([None, 6, 7, 8, 9]), closes_months=rng.randint(0, 6))
    row["granted"] = rng.choice([None, date(GRANT_YEAR, 1, rng.randint(1, 4))])
    option = Promise(name, under.tenant, suites, first, last, row["granted"] or under.granted, row["kind"])
    option.opens = row["opens_months"] and months_before(anchor, row["opens_months"], rule)
    option.closes = months_before(anchor, row["closes_months"], rule)
    seen["a blank opens_months"] += option.opens is None

    same_tenant = [each for each in promises if each.tenant == under.tenant and not belongs_under(option, each)]
    others = rng.sample(same_tenant, min(rng.choice([0, 0, 1, 2]), len(same_tenant)))
    option.needs = [under, *others]
    seen["two more dependencies"] += len(others) == 2 and under not in others
    decision = rng.choice([None, None, "exercised", "exercised", "waived"])
    if decision:
        row[decision] = rng.choice([option.opens or option.granted, option.closes])
        setattr(option, decision, row[decision])
    if option.exercised and rng.randint(0, 1):
        day = max(option.exercised, day_near_a_notice(rng, option))
        if option.standing(day) != "firm":
            option.waived = row["waived"] = day
    return option, {**row, "depends_on": spell(rng, *(each.id for each in others))}


def random_right(rng, name, promises, today):
    under = rng.choice(promises)
    other = rng.choice([under, under, *(each for each in promises if each.tenant == under.tenant)])
    last = today + DAY * rng.choice([-1, 0, 300, 900, 1500, 1500])
    first, suites = last - DAY * rng.choice([0, 200, 2000]), rng.sample(SUITES, rng.randint(1, 3))
    granted = rng.choice([None, date(GRANT_YEAR, 1, rng.randint(1, 3))])
    right = Promise(name, under.tenant, suites, first, last, granted or under.granted, "first-offer", needs=[under, other])
    right.reply_days, right.free_days = rng.choice([1, 3]), rng.choice([None, 1, 4, 30, 30])
    right.waived = rng.choice([*[None] * 6, today, today + DAY])
    for suite in suites:
        sent = today + DAY * rng.randint(-12, 1)
        for _ in range(rng.randint(0, 3 if right.free_days else 1)):
            declined = rng.choice([None, sent + DAY * rng.randint(0, right.reply_days)])
            right.offers.append((suite, sent, declined))
            sent = (declined or sent + DAY * right.reply_days) + DAY * rng.choice([1, 2, 6])

    row = {key: getattr(right, key) for key in ["id", "kind", "waived", "reply_days", "free_days"]}
    row.update(under=under.id, depends_on=other.id, suites=spell(rng, *suites), start=first, end=last, granted=granted)
    return right, row


def as_csv(columns, rows):
    text = io.StringIO()
    writer = csv.DictWriter(text, columns)
    writer.writeheader()
    writer.writerows(rows)
    return text.getvalue()


@dataclass(frozen=True)
class Building:
    """The model's promises, and the files that say the same to the program. A change makes a new one."""

    promises: list
    suites: list
    today: date
    rule: str
    option_rows: list
    files: dict  # Each file's text, by its name.

    def with_files(self, files):
        return replace(self, files={**self.files, **files})

    def with_lease(self, suite, first, last, signed):
        """Lets the suite to a newcomer, whose lease is then the last promise."""
        lease = Promise(f"L{len(self.promises)}", "Dune", [suite], first, last, signed)
        terms = self.files["terms.csv"] + f"{lease.id},{lease.tenant},{suite},{first},{last},{signed}\n"
        return replace(self, promises=[*self.promises, lease]).with_files({"terms.csv": terms})


def random_building(rng, year, has_suite_list):
    rule = rng.choice(["last-day", "same-day"])
    promises, leases, options = [], [], []
    for number, suite in enumerate(SUITES + rng.sample(SUITES, rng.randint(0, 2))):
        lease, row = random_lease(rng, f"L{number}", suite, year)
        promises.append(lease)
        leases.append(row)
    for one, other in itertools.combinations(zip(promises, leases), 2):
        (lease, row), (other_lease, other_row) = one, other
        seen["two leases of one suite"] += bool(set(lease.suites) & set(other_lease.suites))
        seen["a tenant spelled two ways"] += lease.tenant == other_lease.tenant and row["tenant"] != other_row["tenant"]
        is_same_suite = len(lease.suites) == 1 and lease.suites == other_lease.suites
        seen["a suite spelled two ways"] += is_same_suite and row["suites"] != other_row["suites"]
    for number in range(rng.randint(4, 10)):
        option, row = random_option(rng, f"P{number}", rng.choice(promises), promises, rule, year)
        promises.append(option)
        options.append(row)

    rng.shuffle(leases)
    rng.shuffle(options)
    files = {"terms.csv": as_csv(TERMS, leases), "options.csv": as_csv(OPTIONS, options)}

    # The reports are for a day at the edge of a window.
    option = rng.choice([each for each in promises if each.is_option])
    today = rng.choice([option.opens or date(year - 1, 1, 6), option.closes]) + DAY * rng.randint(-1, 1)
    suites = [*SUITES, VACANT] if has_suite_list else SUITES
    if has_suite_list:
        files["suites.csv"] = as_csv(["suite"], [{"suite": spell(rng, each)} for each in rng.sample(suites, len(suites))])
    return Building(promises, suites, today, rule, options, files)


def with_random_rights(rng, building):
    """Adds rights, with offers that were sent around the report's day, and leases that were signed around it."""
    promises, today = building.promises, building.today
    rights, rows = zip(*(random_right(rng, f"R{number}", promises, today) for number in rng.sample(range(20), 6)))
    # Two have a twin that lasts a little longer, so that a short row can have just some of the rights above it.
    for number, (right, row) in enumerate(zip(rights[:2], rows), start=20):
        twin = replace(right, id=f"R{number}", last=right.last + 10 * DAY)
        rights, rows = (*rights, twin), (*rows, {**row, "id": twin.id, "end": twin.last})
    offers = [[spell(rng, each.id), spell(rng, suite), *dates] for each in rights for suite, *dates in each.offers]
    rng.shuffle(offers)

    option_rows = [*rows, *building.option_rows]
    building = replace(building, promises=[*promises, *rights], option_rows=option_rows).with_files({
        "options.csv": as_csv([*OPTIONS, "reply_days", "free_days"], option_rows),
        "offers.csv": as_csv(OFFERS, [dict(zip(OFFERS, cells)) for cells in offers]),
    })
    for suite in SUITES:
        building = building.with_lease(suite, today, today + 100 * DAY, today + DAY * rng.randint(-8, 3))
    return building


Offer = namedtuple("Offer", "suite as_typed span")


def random_offer(rng, suite, near):
    """Offers the suite for some days at an edge of the term of `near`."""
    edge = rng.choice([near.first - DAY, near.first, near.last, near.last + DAY])
    span = days(*sorted([edge, edge + DAY * rng.choice([-30, 0, 30, 200, 800])]))
    return Offer(suite, spell(rng, suite), span)


def run(building, *command):
    """Runs the program on the building's files, in a folder of their own."""
    arguments = [os.environ["PROGRAM"], *command]
    with tempfile.TemporaryDirectory(dir=".") as folder:
        for name, text in building.files.items():
            Path(folder, name).write_bytes(text.encode())
            arguments += [FLAGS[name], name]
        arguments += ["--as-of", str(building.today), "--month-end", building.rule]
        return subprocess.run(arguments, cwd=folder, capture_output=True, encoding="utf-8")


def report(building, *command):
    """Returns the exit code, and the report without its heading."""
    done = run(building, *command)
    assert done.stderr == "", done.stderr
    return done.returncode, respell(done.stdout.split("\n\n", 1)[1])


def ids(text):
    return re.findall(r" ([LPR]\d+)\)", text)


def table_rows(text):
    return [re.split(r"  +", line) for line in text.splitlines()[1:]]


def statuses(option, today):
    """Lists what `windows` may say of an option. One that has lapsed may have several causes."""
    has_notice = option.exercised and option.exercised <= today
    if option.standing(today) == "firm":
        return [f"exercised on {option.exercised}"]
    if option.standing(today) == "lapsed":
        causes = [f"lapsed with {each.id}" for each in option.needs if each.standing(today) == "lapsed"]
        if option.waived and option.waived <= today:
            return [f"waived on {option.waived}"]
        return causes + ["lapsed with no notice"] * (today > option.closes and not has_notice)

    if has_notice:
        status = f"live, notice given on {option.exercised}"
    else:
        status = "live, not open yet" if option.opens and today < option.opens else "live, open now"
    awaited = dict.fromkeys(each.id for each in option.needs if each.standing(today) == "live")
    return [f"{status}, needs {' and '.join(awaited)}" if awaited else status]


def statuses_of_right(right, suite, today):
    stage = right.stage(suite, today)
    if right.waived and right.waived <= today:
        name, details = "waived", [f" on {right.waived}"]
    elif lapsed := [each for each in right.needs if each.standing(today) == "lapsed"]:
        name, details = "lapsed", [f" with {each.id}" for each in lapsed]
    elif today > right.last:
        name, details = "expired", [""]
    else:
        name, details = stage.name, [f" through {stage.through}" if stage.name in ("waiting", "cleared") else ""]
    return [name + detail for detail in details]


def rights_among(claims):
    return sorted((each for each in claims if each.is_a_right), key=lambda each: (each.granted, each.id))


def signing_date(claims, suite, today):
    """Returns None unless there are claims, and all of them are rights that are cleared."""
    stages = [each.stage(suite, today) for each in claims]
    return min(stage.through for stage in stages) if {stage.name for stage in stages} == {"cleared"} else None


def check_windows(building):
    promises, today = building.promises, building.today
    options = {each.id: each for each in promises if each.is_option}
    rows = table_rows(report(building, "windows")[1])
    rows, last_rows = rows[: len(options)], rows[len(options) :]
    rights = [(p, suite) for p in sorted(rights_among(promises), key=lambda each: each.id) for suite in p.suites]
    for (*cells, status), (p, suite) in zip(last_rows, rights, strict=True):
        assert cells == [p.id, p.tenant, p.kind, suite, f"{p.first} to {p.last}", f"{p.reply_days}-day reply"], (cells, p)
        assert status in statuses_of_right(p, suite, today), (status, p)
        name = re.sub(" (on|with|through) .*", "", status)
        seen[f"a right that's {name}"] += 1
        had_clearing = p.stage(suite, today).cleared_through > date.min
        seen["a clearing cut short"] += name == "waiting" and p.free_days == 30 and had_clearing
    assert sorted(row[0] for row in rows) == sorted(options), (rows, options)
    for name, *cells, status in rows:
        p = options[name]
        assert cells == [p.tenant, p.kind, ", ".join(p.suites), f"{p.first} to {p.last}", f"{p.opens or 'up'} to {p.closes}"], (cells, p)
        assert status in statuses(p, today), (status, p)
        seen["a waiver after a notice"] += status.startswith("waived") and bool(p.exercised)
        seen["an option that needs two live ones"] += " and " in status
    deadlines = [options[row[0]].closes for row in rows]
    assert deadlines == sorted(deadlines), rows


def safe_to_offer(claimants, suite, today, through):
    """Words the answer for days that these could claim. `through` has each live one's last day."""
    if not claimants:
        return "now"
    if any(each.id not in through for each in claimants):
        return "no"
    if sign_by := signing_date(claimants, suite, today):
        return f"now, if signed by {sign_by}"
    if rights_among(claimants):
        return "not yet"
    return f"with waivers, or after {max(through[each.id] for each in claimants)} if no notice comes"


def check_suites(building):
    promises, today = building.promises, building.today
    horizon = max(today, *(each.last for each in promises)) + DAY
    through = {each.id: each.live_through(today) for each in promises if each.standing(today) == "live"}
    rows = table_rows(report(building, "suites")[1])
    printed, expected = [], []
    for suite, span, answer, holders in rows:
        last = horizon if span.endswith("onward") else date.fromisoformat(span[-10:])
        rights = [each.holder(today) for each in rights_among(promises) if each.id in ids(holders)]
        assert holders.endswith(", ".join(rights)), (holders, rights)
        printed += [(suite, day, answer, sorted(ids(holders))) for day in days(date.fromisoformat(span[:10]), last)]
    for suite, day in itertools.product(building.suites, days(today, horizon)):
        claimants = [each for each in promises if each.could_claim(suite, day, today)]
        expected.append((suite, day, safe_to_offer(claimants, suite, today, through), sorted(each.id for each in claimants)))
    for got, wanted in zip(sorted(printed), expected, strict=True):
        assert got == wanted, (got, wanted)

    # The limit is tried on both sides of one row's length.
    middle = statistics.median_low(length_of(span) for _, span, *_ in rows)
    limits = [middle, middle + 1, 1000]
    # Rows with a date to sign by are rare, so each is also tried at the largest limit that can't join it.
    limits += sorted({length_of(span) for _, span, answer, _ in rows if "signed by" in answer})
    with ThreadPoolExecutor() as pool:  # Most of a run is spent waiting for it to start.
        answers = pool.map(lambda min_days: report(building, "suites", "--min-days", str(min_days)), limits)
    for min_days, (code, text) in zip(limits, answers):
        expected = join_short_rows(rows, min_days, promises, today, through)
        assert (code, table_rows(text)) == (0, expected), (min_days, text, expected)


def length_of(span):
    last = date.max if span.endswith("onward") else date.fromisoformat(span[-10:])
    return (last - date.fromisoformat(span[:10])).days + 1


def join_short_rows(rows, min_days, promises, today, through):
    """Joins each short row, unless the row above is on offer and doesn't name all of its claims."""
    joined, claimants = [], []
    for suite, span, answer, holders in rows:
        own = [each for each in promises if each.id in ids(holders)]
        if length_of(span) < min_days and joined and joined[-1][0] == suite:
            _, span_above, shown, _ = joined[-1]
            is_joined = shown in ("no", "not yet") or all(each in claimants for each in own)
            has_same_answer = shown == safe_to_offer(claimants + own, suite, today, through)
            assert has_same_answer or not is_joined or shown in ("no", "not yet"), (suite, span, shown)
            seen["a short row that stays just to name a claim"] += has_same_answer and not is_joined
            seen[f"a short row that {'joins' if is_joined else 'stays under'} {re.sub(r'(, or after| 2).*', '', shown)}"] += 1
            if is_joined:
                joined[-1][1] = span_above[:10] + span[10:]
                continue
        joined.append([suite, span, answer, holders])
        claimants = own
    return joined


def remedy(senior, junior, today):
    """Returns the kind of clash, and what settles it."""
    live = [each for each in (senior, junior) if each.standing(today) == "live"]
    if not live:
        return "a clash of two firm claims", "Both are firm, so no waiver will do. One tenant has to give up the suite."
    if len(live) == 2 and senior.granted == junior.granted:
        return "a tie of two live options", f"Needs {senior.waiver(today)}, or {junior.waiver(today)}."
    return f"a {'senior' if live[0] is senior else 'junior'} option's waiver", f"Needs {live[0].waiver(today)}."


def overlaps(promises, suites, today):
    """Yields each suite and pair of promises to two tenants that could both claim it, with the days."""
    for suite, pair in itertools.product(suites, itertools.combinations(promises, 2)):
        if not all(suite in each.suites for each in pair):
            continue
        shared = [day for day in days(today, pair[0].last) if all(each.could_claim(suite, day, today) for each in pair)]
        if shared and pair[0].tenant != pair[1].tenant:
            yield suite, pair, shared


def clash_wordings(suite, pair, shared, today):
    """Gives a clash's kind by its wording. A tie has two wordings, since it may be listed either way round."""
    ranks = ["Tied:  ", "Tied:  "] if pair[0].granted == pair[1].granted else ["Senior:", "Junior:"]
    wordings = {}
    for senior, junior in itertools.permutations(pair):
        if senior.granted <= junior.granted:
            kind, settlement = remedy(senior, junior, today)
            wordings[
                f"Suite {suite} is promised twice, {shared[0]} to {shared[-1]}.\n"
                f"  {ranks[0]} {senior.holder(today)}, granted {senior.granted}\n"
                f"  {ranks[1]} {junior.holder(today)}, granted {junior.granted}\n"
                f"  {settlement}"
            ] = kind
    return wordings


def check_clashes(building):
    promises, today = building.promises, building.today
    code, text = report(building, "clashes")
    printed = re.findall(r"Suite .*\n.*\n.*\n.*", text)
    expected = []
    for suite, pair, shared in overlaps(promises, SUITES, today):
        yields = any(one.yields_to(other, suite, today) for one, other in itertools.permutations(pair))
        if not yields:
            expected.append(clash_wordings(suite, pair, shared, today))
        for right, rival in itertools.permutations(pair):
            if right.is_a_right and not rival.is_a_right and right.granted <= rival.granted:
                seen["a claim let off by a clearing" if yields else "a right's clash"] += 1

    for wordings in expected:
        assert sum(clash in wordings for clash in printed) == 1, (printed, wordings)
        seen.update(wordings.values())
    assert len(printed) == len(expected) and code == bool(expected), (printed, expected, code)


def check_offer(building, offer):
    """Returns the date to sign by, if the program gave one."""
    promises, today, suite, span = building.promises, building.today, offer.suite, offer.span
    claims = [each for each in promises if any(each.could_claim(suite, day, today) for day in span)]
    code, text = report(building, "offer", offer.as_typed, "--from", str(span[0]), "--until", str(span[-1]))
    real_day = date.today()
    sign_by = signing_date(claims, suite, today)
    is_safe = bool(not claims or sign_by)
    if today > real_day and is_safe and any(
        each.could_claim(suite, day, real_day) and each.stage(suite, real_day).name != "cleared"
        for each in promises for day in span
    ):
        answer = f"not safe today, but would be on {today} if no notice comes."
        assert (code, text) == (1, f"Suite {suite}, {span[0]} to {span[-1]}: {answer}\n"), (code, text)
        seen["a forecast that isn't safe today"] += 1
        return None

    listed = ids(text)
    assert sorted(listed) == sorted(each.id for each in claims) and code == (not is_safe), (text, claims, code)

    # The most senior comes first. Claims that tie may come in any order.
    claims.sort(key=lambda each: (each.granted, listed.index(each.id)))
    rights, others = rights_among(claims), [each for each in claims if not each.is_a_right]
    firm, live = ([each for each in others if each.standing(today) == standing] for standing in ("firm", "live"))
    deadlines = {each.live_through(today) for each in live}
    if firm:
        answer = "can't be offered."
    elif rights:
        answer = f"safe to offer if signed by {sign_by}." if sign_by else "not safe yet."
        seen["an offer to sign by a date" if sign_by else "an offer that isn't safe yet"] += 1
    elif live:
        answer = f"safe only with these waivers, or after {max(deadlines)} if no notice comes."
    else:
        answer = "safe to offer."
    assert text.splitlines() == [
        f"Suite {suite}, {span[0]} to {span[-1]}: {answer}",
        *(f"  Held by {each.holder(today)}, {each.first} to {each.last}." for each in firm),
        *(f"  Needs {each.waiver(today)}." for each in live),
        *(f"  {each.progress(suite, today)}." for each in rights),
    ], (text, claims)

    seen["a safe offer"] += not claims
    seen["a safe forecast"] += not claims and today > real_day
    seen["a refused offer"] += bool(firm)
    seen["an offer with several deadlines"] += not firm and len(deadlines) > 1
    seen["an offer against several dates of grant"] += len({each.granted for each in live}) > 1
    return sign_by


def check_no_right_clashes(building, lease):
    clashes = report(building, "clashes")[1].split("\n\n")
    assert not any(lease.id in ids(clash) and "first-offer" in clash for clash in clashes), (lease, clashes)


def check_another_waiver(building, rng):
    """Gives a waiver to an option that's had notice, and sees whether its row is refused."""
    rows = building.option_rows
    noticed = [each for each in building.promises if each.exercised and not each.waived]
    if not noticed:
        return
    option = rng.choice(noticed)
    day = day_near_a_notice(rng, option)
    at = [row["id"] for row in rows].index(option.id)
    options = as_csv(OPTIONS, [*rows[:at], {**rows[at], "waived": day}, *rows[at + 1 :]])

    if day < option.granted:
        seen["a waiver before its grant"] += 1
        message = f"the waiver on {day} is dated before the grant on {option.granted}"
    elif day < option.exercised:
        seen["a waiver before its notice"] += 1
        message = f"the waiver on {day} is dated before the notice on {option.exercised}"
    elif option.standing(day) == "firm":
        seen["a waiver of a firm option"] += 1
        message = f"the option is already firm on {day}, so no waiver can undo it"
    else:
        message = None
    done = run(building.with_files({"options.csv": options}), "windows")
    expected = (2, f"clashfinder: options.csv:{at + 2}: {message}\n") if message else (0, "")
    assert (done.returncode, done.stderr) == expected, (done, expected)


def check_another_renewal(building, rng):
    """Adds a renewal that depends on one of its tenant's others, and sees whether its row is refused."""
    renewals = [each for each in building.promises if each.kind == "renewal"]
    if not renewals:
        return
    other = rng.choice(renewals)
    under = rng.choice([each for each in building.promises if each.tenant == other.tenant])
    option = Promise("P99", under.tenant, under.suites, under.last + DAY, under.last + DAY, under.granted, "renewal")
    row = dict(id=option.id, kind=option.kind, under=under.id, depends_on=other.id, end=option.last, closes_months=0)
    options = as_csv(OPTIONS, [row, *building.option_rows])

    done = run(building.with_files({"options.csv": options}), "windows")
    if belongs_under(option, other):
        seen["a renewal that belongs under another"] += 1
        assert done.returncode == 2 and re.fullmatch(rf"clashfinder: options.csv:2: .* belongs under {other.id}\n", done.stderr), done
    else:
        seen["a renewal that can depend on another"] += 1
        assert (done.returncode, done.stderr) == (0, ""), done


def check_building(seed):
    rng = random.Random(seed)
    building = random_building(rng, END_YEARS[seed % len(END_YEARS)], has_suite_list=seed % 2 == 1)
    check_windows(building)
    check_suites(building)
    check_clashes(building)
    for _ in range(3):
        check_offer(building, random_offer(rng, rng.choice(SUITES), near=rng.choice(building.promises)))
    check_another_waiver(building, rng)
    check_another_renewal(building, rng)

    building = with_random_rights(rng, building)
    check_windows(building)
    check_suites(building)
    check_clashes(building)
    for right in [each for each in building.promises if each.is_a_right][:3]:
        offer = random_offer(rng, right.suites[0], near=right)
        if sign_by := check_offer(building, offer):
            # The suite is let on the last day allowed, and stays let for the offers that follow.
            building = building.with_lease(offer.suite, offer.span[0], offer.span[-1], signed=sign_by)
            check_no_right_clashes(building, building.promises[-1])


for seed in range(int(os.environ.get("BUILDINGS", 50))):
    print(f"building {seed}")
    check_building(seed)
assert all(seen[case] for case in CASES), [case for case in CASES if not seen[case]]
