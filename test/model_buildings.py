"""Draws random buildings for model.py, each as the model's promises and as the program's files."""
import csv
import io
import itertools
import re
from collections import namedtuple
from dataclasses import dataclass, replace
from datetime import date

from model_cases import seen
from model_rules import DAY, Promise, belongs_under, days, months_before, term_end

GRANT_YEAR = 2008
SUITES = ["100", "200", "Floor 3", "Floor 3a"]
VACANT = "Roof"  # Only a suite list names it.
TENANTS = ["Ash Legal", "Birch", "Cedar Health"]
SPACES = [" ", "  ", "\u00a0", "\u202f", "\u200b "]
CASINGS = [str, str.upper, str.lower, lambda name: name.replace("i", "İ").upper(), lambda name: name.replace("i", "ı")]
TERMS = "id tenant suites start end signed".split()
OPTIONS = "id kind under depends_on suites start months end opens_months closes_months granted exercised waived".split()
OFFERS = "right suite sent declined".split()


@dataclass(frozen=True)
class Building:
    """The model's promises, and the files that say the same to the program. A change makes a new one."""

    promises: list
    suites: list
    today: date
    rule: str
    option_rows: list
    files: dict  # Each file's text, by its name.

    def with_files(self, files):
        return replace(self, files={**self.files, **files})

    def with_lease(self, suite, first, last, signed):
        """Lets the suite to a newcomer, whose lease is then the last promise."""
        lease = Promise(f"L{len(self.promises)}", "Dune", [suite], first, last, signed)
        terms = self.files["terms.csv"] + f"{lease.id},{lease.tenant},{suite},{first},{last},{signed}\n"
        return replace(self, promises=[*self.promises, lease]).with_files({"terms.csv": terms})


Offer = namedtuple("Offer", "suite as_typed span")


def as_csv(columns, rows):
    text = io.StringIO()
    writer = csv.DictWriter(text, columns)
    writer.writeheader()
    writer.writerows(rows)
    return text.getvalue()


def spellings(name):
    return sorted({case(name).replace(" ", space) for case in CASINGS for space in SPACES})


def spell(rng, *names):
    """Writes a cell that lists these names, each in any of the ways that it could be typed."""
    return rng.choice([";", "; ", ","]).join(rng.choice(spellings(name)) for name in names)


def respell(text):
    """Gives each name in a report the model's own spelling."""
    for name in [*SUITES, VACANT, *TENANTS]:
        text = re.sub(rf"\b({'|'.join(spellings(name))})\b", name, text)
    return text


def random_day(rng, year):
    """Leans toward the ends of months."""
    return date(year, rng.randint(1, 12), 1) + DAY * rng.choice([-3, -2, -1, -1, 0, 0, 0, 14])


def day_near_a_notice(rng, option):
    """The notice is the option's own, or that of one that it depends on."""
    return rng.choice([each.exercised for each in [option, *option.needs] if each.exercised]) + DAY * rng.randint(-1, 1)


def random_lease(rng, name, suite, year):
    suites = [suite, *rng.sample([each for each in SUITES if each != suite], rng.choice([0, 0, 0, 1]))]
    first, last = sorted([random_day(rng, year - rng.choice([2, 2, 0])), random_day(rng, year)])
    lease = Promise(name, rng.choice(TENANTS), suites, first, last, date(GRANT_YEAR, 1, rng.randint(1, 4)))
    seen["a lease of several suites"] += len(suites) > 1
    return lease, dict(zip(TERMS, [name, spell(rng, lease.tenant), spell(rng, *suites), first, last, lease.granted]))


def random_option(rng, name, under, promises, rule, year):
    row = {"id": name, "under": spell(rng, under.id), "kind": rng.choice(["renewal", "expansion"])}
    if row["kind"] == "renewal":
        suites, first, anchor = under.suites, under.last + DAY, under.last
    else:
        suites, first = rng.sample(SUITES, rng.randint(1, 2)), random_day(rng, year)
        anchor = first
        row.update(suites=spell(rng, *suites), start=first)

    if rng.randint(0, 2):
        row["months"] = rng.randint(1, 14)
    else:
        row["end"] = first + DAY * rng.choice([0, 1, 45, 365])
    last = row.get("end") or term_end(first, row["months"])
    seen[f"a term given by {'end' if 'end' in row else 'months'}"] += 1

    row.update(opens_months=rng.choice([None, 6, 7, 8, 9]), closes_months=rng.randint(0, 6))
    row["granted"] = rng.choice([None, date(GRANT_YEAR, 1, rng.randint(1, 4))])
    option = Promise(name, under.tenant, suites, first, last, row["granted"] or under.granted, row["kind"])
    option.opens = row["opens_months"] and months_before(anchor, row["opens_months"], rule)
    option.closes = months_before(anchor, row["closes_months"], rule)
    seen["a blank opens_months"] += option.opens is None

    same_tenant = [each for each in promises if each.tenant == under.tenant and not belongs_under(option, each)]
    others = rng.sample(same_tenant, min(rng.choice([0, 0, 1, 2]), len(same_tenant)))
    option.needs = [under, *others]
    seen["two more dependencies"] += len(others) == 2 and under not in others
    decision = rng.choice([None, None, "exercised", "exercised", "waived"])
    if decision:
        row[decision] = rng.choice([option.opens or option.granted, option.closes])
        setattr(option, decision, row[decision])
    if option.exercised and rng.randint(0, 1):
        day = max(option.exercised, day_near_a_notice(rng, option))
        if option.standing(day) != "firm":
            option.waived = row["waived"] = day
    return option, {**row, "depends_on": spell(rng, *(each.id for each in others))}


def random_right(rng, name, promises, today):
    under = rng.choice(promises)
    other = rng.choice([under, under, *(each for each in promises if each.tenant == under.tenant)])
    last = today + DAY * rng.choice([-1, 0, 300, 900, 1500, 1500])
    first, suites = last - DAY * rng.choice([0, 200, 2000]), rng.sample(SUITES, rng.randint(1, 3))
    granted = rng.choice([None, date(GRANT_YEAR, 1, rng.randint(1, 3))])
    right = Promise(name, under.tenant, suites, first, last, granted or under.granted, "first-offer", needs=[under, other])
    right.reply_days, right.free_days = rng.choice([1, 3]), rng.choice([None, 1, 4, 30, 30])
    right.waived = rng.choice([*[None] * 6, today, today + DAY])
    for suite in suites:
        sent = today + DAY * rng.randint(-12, 1)
        for _ in range(rng.randint(0, 3 if right.free_days else 1)):
            declined = rng.choice([None, sent + DAY * rng.randint(0, right.reply_days)])
            right.offers.append((suite, sent, declined))
            sent = (declined or sent + DAY * right.reply_days) + DAY * rng.choice([1, 2, 6])

    row = {key: getattr(right, key) for key in ["id", "kind", "waived", "reply_days", "free_days"]}
    row.update(under=under.id, depends_on=other.id, suites=spell(rng, *suites), start=first, end=last, granted=granted)
    return right, row


def random_building(rng, year, has_suite_list):
    rule = rng.choice(["last-day", "same-day"])
    promises, leases, options = [], [], []
    for number, suite in enumerate(SUITES + rng.sample(SUITES, rng.randint(0, 2))):
        lease, row = random_lease(rng, f"L{number}", suite, year)
        promises.append(lease)
        leases.append(row)
    for one, other in itertools.combinations(zip(promises, leases), 2):
        (lease, row), (other_lease, other_row) = one, other
        seen["two leases of one suite"] += bool(set(lease.suites) & set(other_lease.suites))
        seen["a tenant spelled two ways"] += lease.tenant == other_lease.tenant and row["tenant"] != other_row["tenant"]
        is_same_suite = len(lease.suites) == 1 and lease.suites == other_lease.suites
        seen["a suite spelled two ways"] += is_same_suite and row["suites"] != other_row["suites"]
    for number in range(rng.randint(4, 10)):
        option, row = random_option(rng, f"P{number}", rng.choice(promises), promises, rule, year)
        promises.append(option)
        options.append(row)

    rng.shuffle(leases)
    rng.shuffle(options)
    files = {"terms.csv": as_csv(TERMS, leases), "options.csv": as_csv(OPTIONS, options)}

    # The reports are for a day at the edge of a window.
    option = rng.choice([each for each in promises if each.is_option])
    today = rng.choice([option.opens or date(year - 1, 1, 6), option.closes]) + DAY * rng.randint(-1, 1)
    suites = [*SUITES, VACANT] if has_suite_list else SUITES
    if has_suite_list:
        files["suites.csv"] = as_csv(["suite"], [{"suite": spell(rng, each)} for each in rng.sample(suites, len(suites))])
    return Building(promises, suites, today, rule, options, files)


def with_random_rights(rng, building):
    """Adds rights, with offers that were sent around the report's day, and leases that were signed around it."""
    promises, today = building.promises, building.today
    rights, rows = zip(*(random_right(rng, f"R{number}", promises, today) for number in rng.sample(range(20), 6)))
    # Two have a twin that lasts a little longer, so that a short row can have just some of the rights above it.
    for number, (right, row) in enumerate(zip(rights[:2], rows), start=20):
        twin = replace(right, id=f"R{number}", last=right.last + 10 * DAY)
        rights, rows = (*rights, twin), (*rows, {**row, "id": twin.id, "end": twin.last})
    offers = [[spell(rng, each.id), spell(rng, suite), *dates] for each in rights for suite, *dates in each.offers]
    rng.shuffle(offers)

    option_rows = [*rows, *building.option_rows]
    building = replace(building, promises=[*promises, *rights], option_rows=option_rows).with_files({
        "options.csv": as_csv([*OPTIONS, "reply_days", "free_days"], option_rows),
        "offers.csv": as_csv(OFFERS, [dict(zip(OFFERS, cells)) for cells in offers]),
    })
    for suite in SUITES:
        building = building.with_lease(suite, today, today + 100 * DAY, today + DAY * rng.randint(-8, 3))
    return building


def random_offer(rng, suite, near):
    """Offers the suite for some days at an edge of the term of `near`."""
    edge = rng.choice([near.first - DAY, near.first, near.last, near.last + DAY])
    span = days(*sorted([edge, edge + DAY * rng.choice([-30, 0, 30, 200, 800])]))
    return Offer(suite, spell(rng, suite), span)
