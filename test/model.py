#!/usr/bin/env python3
"""Compares what the built program prints with a slow model, on random buildings.

The checks are here. The model is in model_rules.py, and model_buildings.py draws the buildings.
"""
import itertools
import os
import random
import re
import statistics
import subprocess
import tempfile
from concurrent.futures import ThreadPoolExecutor
from datetime import date
from pathlib import Path

from model_buildings import (
    OPTIONS, SUITES, as_csv, day_near_a_notice, random_building, random_offer, respell, with_random_rights,
)
from model_cases import CASES, seen
from model_rules import (
    DAY, Promise, belongs_under, clash_wordings, days, overlaps, rights_among, safe_to_offer, signing_date, statuses,
    statuses_of_right,
)

# A building's leases end in the past or far in the future, so that no case turns on the real date.
END_YEARS = [2016, 2016, 2416]
FLAGS = {"terms.csv": "--terms", "options.csv": "--options", "suites.csv": "--suite-list", "offers.csv": "--first-offers"}


def run(building, *command):
    """Runs the program on the building's files, in a folder of their own."""
    arguments = [os.environ["PROGRAM"], *command]
    with tempfile.TemporaryDirectory(dir=".") as folder:
        for name, text in building.files.items():
            Path(folder, name).write_bytes(text.encode())
            arguments += [FLAGS[name], name]
        arguments += ["--as-of", str(building.today), "--month-end", building.rule]
        return subprocess.run(arguments, cwd=folder, capture_output=True, encoding="utf-8")


def report(building, *command):
    """Returns the exit code, and the report without its heading."""
    done = run(building, *command)
    assert done.stderr == "", done.stderr
    return done.returncode, respell(done.stdout.split("\n\n", 1)[1])


def ids(text):
    return re.findall(r" ([LPR]\d+)\)", text)


def table_rows(text):
    return [re.split(r"  +", line) for line in text.splitlines()[1:]]


def check_windows(building):
    promises, today = building.promises, building.today
    options = {each.id: each for each in promises if each.is_option}
    rows = table_rows(report(building, "windows")[1])
    rows, last_rows = rows[: len(options)], rows[len(options) :]
    rights = [(p, suite) for p in sorted(rights_among(promises), key=lambda each: each.id) for suite in p.suites]
    for (*cells, status), (p, suite) in zip(last_rows, rights, strict=True):
        assert cells == [p.id, p.tenant, p.kind, suite, f"{p.first} to {p.last}", f"{p.reply_days}-day reply"], (cells, p)
        assert status in statuses_of_right(p, suite, today), (status, p)
        name = re.sub(" (on|with|through) .*", "", status)
        seen[f"a right that's {name}"] += 1
        had_clearing = p.stage(suite, today).cleared_through > date.min
        seen["a clearing cut short"] += name == "waiting" and p.free_days == 30 and had_clearing
    assert sorted(row[0] for row in rows) == sorted(options), (rows, options)
    for name, *cells, status in rows:
        p = options[name]
        assert cells == [p.tenant, p.kind, ", ".join(p.suites), f"{p.first} to {p.last}", f"{p.opens or 'up'} to {p.closes}"], (cells, p)
        assert status in statuses(p, today), (status, p)
        seen["a waiver after a notice"] += status.startswith("waived") and bool(p.exercised)
        seen["an option that needs two live ones"] += " and " in status
    deadlines = [options[row[0]].closes for row in rows]
    assert deadlines == sorted(deadlines), rows


def check_suites(building):
    promises, today = building.promises, building.today
    horizon = max(today, *(each.last for each in promises)) + DAY
    through = {each.id: each.live_through(today) for each in promises if each.standing(today) == "live"}
    rows = table_rows(report(building, "suites")[1])
    printed, expected = [], []
    for suite, span, answer, holders in rows:
        last = horizon if span.endswith("onward") else date.fromisoformat(span[-10:])
        rights = [each.holder(today) for each in rights_among(promises) if each.id in ids(holders)]
        assert holders.endswith(", ".join(rights)), (holders, rights)
        printed += [(suite, day, answer, sorted(ids(holders))) for day in days(date.fromisoformat(span[:10]), last)]
    for suite, day in itertools.product(building.suites, days(today, horizon)):
        claimants = [each for each in promises if each.could_claim(suite, day, today)]
        expected.append((suite, day, safe_to_offer(claimants, suite, today, through), sorted(each.id for each in claimants)))
    for got, wanted in zip(sorted(printed), expected, strict=True):
        assert got == wanted, (got, wanted)

    # The limit is tried on both sides of one row's length.
    middle = statistics.median_low(length_of(span) for _, span, *_ in rows)
    limits = [middle, middle + 1, 1000]
    # Rows with a date to sign by are rare, so each is also tried at the largest limit that can't join it.
    limits += sorted({length_of(span) for _, span, answer, _ in rows if "signed by" in answer})
    with ThreadPoolExecutor() as pool:  # Most of a run is spent waiting for it to start.
        answers = pool.map(lambda min_days: report(building, "suites", "--min-days", str(min_days)), limits)
    for min_days, (code, text) in zip(limits, answers):
        expected = join_short_rows(rows, min_days, promises, today, through)
        assert (code, table_rows(text)) == (0, expected), (min_days, text, expected)


def length_of(span):
    last = date.max if span.endswith("onward") else date.fromisoformat(span[-10:])
    return (last - date.fromisoformat(span[:10])).days + 1


def join_short_rows(rows, min_days, promises, today, through):
    """Joins each short row, unless the row above is on offer and doesn't name all of its claims."""
    joined, claimants = [], []
    for suite, span, answer, holders in rows:
        own = [each for each in promises if each.id in ids(holders)]
        if length_of(span) < min_days and joined and joined[-1][0] == suite:
            _, span_above, shown, _ = joined[-1]
            is_joined = shown in ("no", "not yet") or all(each in claimants for each in own)
            has_same_answer = shown == safe_to_offer(claimants + own, suite, today, through)
            assert has_same_answer or not is_joined or shown in ("no", "not yet"), (suite, span, shown)
            seen["a short row that stays just to name a claim"] += has_same_answer and not is_joined
            seen[f"a short row that {'joins' if is_joined else 'stays under'} {re.sub(r'(, or after| 2).*', '', shown)}"] += 1
            if is_joined:
                joined[-1][1] = span_above[:10] + span[10:]
                continue
        joined.append([suite, span, answer, holders])
        claimants = own
    return joined


def check_clashes(building):
    promises, today = building.promises, building.today
    code, text = report(building, "clashes")
    printed = re.findall(r"Suite .*\n.*\n.*\n.*", text)
    expected = []
    for suite, pair, shared in overlaps(promises, SUITES, today):
        yields = any(one.yields_to(other, suite, today) for one, other in itertools.permutations(pair))
        if not yields:
            expected.append(clash_wordings(suite, pair, shared, today))
        for right, rival in itertools.permutations(pair):
            if right.is_a_right and not rival.is_a_right and right.granted <= rival.granted:
                seen["a claim let off by a clearing" if yields else "a right's clash"] += 1

    for wordings in expected:
        assert sum(clash in wordings for clash in printed) == 1, (printed, wordings)
        seen.update(wordings.values())
    assert len(printed) == len(expected) and code == bool(expected), (printed, expected, code)


def check_offer(building, offer):
    """Returns the date to sign by, if the program gave one."""
    promises, today, suite, span = building.promises, building.today, offer.suite, offer.span
    claims = [each for each in promises if any(each.could_claim(suite, day, today) for day in span)]
    code, text = report(building, "offer", offer.as_typed, "--from", str(span[0]), "--until", str(span[-1]))
    real_day = date.today()
    sign_by = signing_date(claims, suite, today)
    is_safe = bool(not claims or sign_by)
    if today > real_day and is_safe and any(
        each.could_claim(suite, day, real_day) and each.stage(suite, real_day).name != "cleared"
        for each in promises for day in span
    ):
        answer = f"not safe today, but would be on {today} if no notice comes."
        assert (code, text) == (1, f"Suite {suite}, {span[0]} to {span[-1]}: {answer}\n"), (code, text)
        seen["a forecast that isn't safe today"] += 1
        return None

    listed = ids(text)
    assert sorted(listed) == sorted(each.id for each in claims) and code == (not is_safe), (text, claims, code)

    # The most senior comes first. Claims that tie may come in any order.
    claims.sort(key=lambda each: (each.granted, listed.index(each.id)))
    rights, others = rights_among(claims), [each for each in claims if not each.is_a_right]
    firm, live = ([each for each in others if each.standing(today) == standing] for standing in ("firm", "live"))
    deadlines = {each.live_through(today) for each in live}
    if firm:
        answer = "can't be offered."
    elif rights:
        answer = f"safe to offer if signed by {sign_by}." if sign_by else "not safe yet."
        seen["an offer to sign by a date" if sign_by else "an offer that isn't safe yet"] += 1
    elif live:
        answer = f"safe only with these waivers, or after {max(deadlines)} if no notice comes."
    else:
        answer = "safe to offer."
    assert text.splitlines() == [
        f"Suite {suite}, {span[0]} to {span[-1]}: {answer}",
        *(f"  Held by {each.holder(today)}, {each.first} to {each.last}." for each in firm),
        *(f"  Needs {each.waiver(today)}." for each in live),
        *(f"  {each.progress(suite, today)}." for each in rights),
    ], (text, claims)

    seen["a safe offer"] += not claims
    seen["a safe forecast"] += not claims and today > real_day
    seen["a refused offer"] += bool(firm)
    seen["an offer with several deadlines"] += not firm and len(deadlines) > 1
    seen["an offer against several dates of grant"] += len({each.granted for each in live}) > 1
    return sign_by


def check_no_right_clashes(building, lease):
    clashes = report(building, "clashes")[1].split("\n\n")
    assert not any(lease.id in ids(clash) and "first-offer" in clash for clash in clashes), (lease, clashes)


def check_another_waiver(building, rng):
    """Gives a waiver to an option that's had notice, and sees whether its row is refused."""
    rows = building.option_rows
    noticed = [each for each in building.promises if each.exercised and not each.waived]
    if not noticed:
        return
    option = rng.choice(noticed)
    day = day_near_a_notice(rng, option)
    at = [row["id"] for row in rows].index(option.id)
    options = as_csv(OPTIONS, [*rows[:at], {**rows[at], "waived": day}, *rows[at + 1 :]])

    if day < option.granted:
        seen["a waiver before its grant"] += 1
        message = f"the waiver on {day} is dated before the grant on {option.granted}"
    elif day < option.exercised:
        seen["a waiver before its notice"] += 1
        message = f"the waiver on {day} is dated before the notice on {option.exercised}"
    elif option.standing(day) == "firm":
        seen["a waiver of a firm option"] += 1
        message = f"the option is already firm on {day}, so no waiver can undo it"
    else:
        message = None
    done = run(building.with_files({"options.csv": options}), "windows")
    expected = (2, f"clashfinder: options.csv:{at + 2}: {message}\n") if message else (0, "")
    assert (done.returncode, done.stderr) == expected, (done, expected)


def check_another_renewal(building, rng):
    """Adds a renewal that depends on one of its tenant's others, and sees whether its row is refused."""
    renewals = [each for each in building.promises if each.kind == "renewal"]
    if not renewals:
        return
    other = rng.choice(renewals)
    under = rng.choice([each for each in building.promises if each.tenant == other.tenant])
    option = Promise("P99", under.tenant, under.suites, under.last + DAY, under.last + DAY, under.granted, "renewal")
    row = dict(id=option.id, kind=option.kind, under=under.id, depends_on=other.id, end=option.last, closes_months=0)
    options = as_csv(OPTIONS, [row, *building.option_rows])

    done = run(building.with_files({"options.csv": options}), "windows")
    if belongs_under(option, other):
        seen["a renewal that belongs under another"] += 1
        assert done.returncode == 2 and re.fullmatch(rf"clashfinder: options.csv:2: .* belongs under {other.id}\n", done.stderr), done
    else:
        seen["a renewal that can depend on another"] += 1
        assert (done.returncode, done.stderr) == (0, ""), done


def check_building(seed):
    rng = random.Random(seed)
    building = random_building(rng, END_YEARS[seed % len(END_YEARS)], has_suite_list=seed % 2 == 1)
    check_windows(building)
    check_suites(building)
    check_clashes(building)
    for _ in range(3):
        check_offer(building, random_offer(rng, rng.choice(SUITES), near=rng.choice(building.promises)))
    check_another_waiver(building, rng)
    check_another_renewal(building, rng)

    building = with_random_rights(rng, building)
    check_windows(building)
    check_suites(building)
    check_clashes(building)
    for right in [each for each in building.promises if each.is_a_right][:3]:
        offer = random_offer(rng, right.suites[0], near=right)
        if sign_by := check_offer(building, offer):
            # The suite is let on the last day allowed, and stays let for the offers that follow.
            building = building.with_lease(offer.suite, offer.span[0], offer.span[-1], signed=sign_by)
            check_no_right_clashes(building, building.promises[-1])


for seed in range(int(os.environ.get("BUILDINGS", 50))):
    print(f"building {seed}")
    check_building(seed)
assert all(seen[case] for case in CASES), [case for case in CASES if not seen[case]]
