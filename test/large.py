#!/usr/bin/env python3
"""Runs each command on 5,000 suites with 20,000 options or rights, and on one chain of 20,000 renewals."""
import os
import subprocess
import time

SUITES = 5_000
CHAIN = 20_000


def write(leases, options, more_columns=""):
    with open("terms.csv", "w") as file:
        print("id,tenant,suites,start,end,signed", *leases, sep="\n", file=file)
    with open("options.csv", "w") as file:
        columns = "id,kind,under,depends_on,suites,start,months,end,opens_months,closes_months,granted,exercised,waived"
        print(columns + more_columns, *options, sep="\n", file=file)


def run(command, as_of, exit_code):
    start = time.monotonic()
    arguments = [*command.split(), "--terms", "terms.csv", "--options", "options.csv", "--as-of", as_of]
    done = subprocess.run([os.environ["PROGRAM"], *arguments], capture_output=True, text=True, timeout=120)
    print(f"{command}: {time.monotonic() - start:.1f} s")
    assert done.returncode == exit_code, done.stderr
    return done.stdout


# Each tenant has three renewals, and an expansion that overlaps its neighbor's first one.
leases, options = [], []
for n in range(SUITES):
    leases.append(f"L{n},Tenant {n},S{n},2023-07-01,2028-06-30,2023-03-01")
    for name, under in [("A", "L"), ("B", "A"), ("C", "B")]:
        options.append(f"{name}{n},renewal,{under}{n},,,,60,,12,6,,,")
    options.append(f"E{n},expansion,L{n},,S{(n + 1) % SUITES},2029-01-01,12,,12,6,2024-01-01,,")
write(leases, options)
assert run("windows", "2027-01-06", 0).count("live, not open yet") == 4 * SUITES
assert run("clashes", "2027-01-06", 1).count("promised twice") == SUITES
assert run("suites", "2027-01-06", 0).count("2043-07-01 onward") == SUITES
assert run("suites --min-days 400", "2027-01-06", 0).count("2027-01-06 to 2029-12-31") == SUITES
assert run("offer S7 --from 2028-07-01 --until 2050-01-01", "2027-01-06", 1).count("Needs a waiver") == 4

# The suite list has as many again that are vacant.
with open("suites.csv", "w") as file:
    print("suite", *(f"S{n}" for n in range(2 * SUITES)), sep="\n", file=file)
assert run("suites --suite-list suites.csv", "2027-01-06", 0).count("2027-01-06 onward") == SUITES

# Each tenant has rights to the next four suites, and each right has had three offers. One in four is still waiting.
rights, offers = [], []
for n in range(SUITES):
    for step, declined in enumerate(["2024-01-03", "2024-01-03", "2024-01-03", ""], start=1):
        name, suite = f"F{n}-{step}", f"S{(n + step) % SUITES}"
        rights.append(f"{name},first-offer,L{n},,{suite},2023-07-01,{120 - 12 * step},,,,,,,10,90")
        offers += [f"{name},{suite},{dates}" for dates in [f"2024-01-02,{declined}", "2023-08-01,", "2023-04-01,"]]
write(leases, rights, ",reply_days,free_days")
with open("offers.csv", "w") as file:
    print("right,suite,sent,declined", *offers, sep="\n", file=file)
assert run("clashes", "2024-01-06", 1).count("promised twice") == 4 * SUITES
offered = "--first-offers offers.csv"
assert "No suite is promised" in run(f"clashes {offered}", "2024-01-06", 0)
assert run(f"windows {offered}", "2024-01-06", 0).count("cleared through 2024-04-01") == 3 * SUITES
assert run(f"suites {offered}", "2024-01-06", 0).count("if signed by 2024-04-01") == 3 * SUITES
assert run(f"suites --min-days 400 {offered}", "2024-01-06", 0).count("2024-01-06 to 2032-06-30") == SUITES
assert run(f"offer S7 --from 2029-07-01 --until 2050-01-01 {offered}", "2024-01-06", 0).count("Cleared by") == 3

# The chain is listed backward, and all of it lapses with its first link.
links = [f"R{n},renewal,R{n - 1},,,,1,,,1,,," for n in range(CHAIN, 0, -1)]
for year, exit_code, answer in [(2024, 0, "safe to offer"), (2424, 1, "not safe today")]:
    write([f"R0,Ash,400,2023-07-01,{year}-06-30,2023-03-01"], links)
    assert run("suites", f"{year}-05-31", 0).count(f"after {year}-05-31") == CHAIN
    assert run("suites --min-days 32", f"{year}-05-31", 0).count("\n400 ") == 2
    assert "No suite is promised" in run("clashes", f"{year}-05-31", 0)
    assert run("windows", f"{year}-06-01", 0).count("lapsed") == CHAIN
    assert answer in run(f"offer 400 --from {year}-07-01 --until 9999-12-31", f"{year}-06-01", exit_code)

# Every link but the first has a notice and then a waiver, which is judged by the whole chain before it.
waived = [f"R{n},renewal,R{n - 1},,,,1,,,1,,2024-01-01,2024-01-02" for n in range(CHAIN, 1, -1)]
write(["R0,Ash,400,2023-07-01,2024-06-30,2023-03-01"], [*waived, links[-1]])
assert run("windows", "2024-01-02", 0).count("waived on") == CHAIN - 1
