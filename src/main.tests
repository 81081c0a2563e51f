// Runs the real main, and the real Python, on a simulated machine. The tests here are of a command
// that gives no report. The rest are in end_to_end/, where each subject has a file.
import tasks
import time
import server/scenarios { CommandResult, run_command }
import ./helpers { offers_header, options_header, rights_header, stray_quote_message, terms_header }

pub const sample_terms: Str = embed "../sample/terms.csv"
pub const sample_options: Str = embed "../sample/options.csv"
pub const sample_suites: Str = embed "../sample/suites.csv"

pub const ash_lease = terms_header + "L1,Ash,400,2023-07-01,2028-06-30,2023-03-01"

// Runs a test's commands on a machine that has terms.csv, options.csv and suites.csv. Each is the
// sample's unless it's given. The clock says 2027-04-01, at two in the morning UTC.
pub fn with_files(
  terms: Str = sample_terms,
  options: Str = sample_options,
  suites: Str = sample_suites,
  scene: fn(),
) {
  now = time.parse("2027-04-01T02:00:00Z") else panic("that's a time")
  files: List<(Str, [u8])> = [
    ("terms.csv", terms),
    ("options.csv", options),
    ("suites.csv", suites),
  ]
  scenarios.run(main, autostart: false, files: files, () => {
    expect tasks.sleep(now - Clock.now()) == :woke and Clock.now() >= now
    scene()
  })
}

pub fn clashfinder(arguments: Str, zone_rule: Str = "UTC") -> CommandResult {
  run_command("TZ={zone_rule} {arguments} --terms terms.csv --options options.csv")
}

test "a window's last day ends at the user's own midnight" with scenarios {
  with_files(() => {
    expect clashfinder("windows").stdout.contains("2027-03-31  lapsed with no notice")
    expect clashfinder("windows", zone_rule: "EST5").stdout.contains("2027-03-31  live, open now")
  })
}

test "a mistake in the terms file is reported with that file's name" with scenarios {
  terms = terms_header + "L1,Ash,400,2023-07-01,2023-06-30,2023-03-01"
  with_files(terms, () => {
    expect clashfinder("suites") == CommandResult {
      exit_code: 2,
      stderr: "clashfinder: terms.csv:2: the term ends before it starts, on 2023-07-01\n",
    }
  })
}

test "today isn't guessed if the time zone is unknown" with scenarios {
  with_files(() => {
    answer = clashfinder("suites", zone_rule: "Nowhere/Town")
    expect answer.exit_code == 2 and answer.stdout == ""
  })
}

test "input that can't be used gives no report" with scenarios {
  options = options_header + "\nA1,renewal,L9,,,,60,,,6,,,\n"
  with_files(options: options, () => {
    expect clashfinder("windows") == CommandResult {
      exit_code: 2,
      stderr: "clashfinder: options.csv:3: no lease or option has the id L9\n",
    }

    expect run_command("windows --terms x --options options.csv")
      == CommandResult { exit_code: 2, stderr: "clashfinder: x: no such file or folder\n" }
    expect clashfinder("windows --as-of {each("2027-02-30", "0000-01-01")}").exit_code == 2
  })
}

test "a character that can't be seen doesn't hide an option from an offer" with scenarios {
  options = options_header + "A2,expansion,L1,,420\u{200b},2028-07-01,60,,,6,,,"
  with_files(options: options, () => {
    answer = clashfinder("offer 420 --from 2028-07-01 --until 2028-12-31")
    expect answer.exit_code == 1 and answer.stdout.contains("Needs a waiver from Ash Legal")
  })
}

test "ditto marks in a column of notes don't hide a lease from an offer" with scenarios {
  terms = """
    id,tenant,suites,start,end,signed,notes
    L1,Ash,400,2023-07-01,2028-06-30,2023-03-01,paid up
    L2,Birch,410,2022-10-01,2027-09-30,2022-06-15,"
    L3,Cedar,400,2028-07-01,2033-06-30,2026-12-10,"
    """
  with_files(terms, options_header, () => {
    expect clashfinder("offer 400 --from 2029-01-01 --until 2029-12-31")
      == stray_quote_at("terms.csv:3")
  })
}

test "a second file for the same option is refused, and doesn't replace the first" with scenarios {
  with_files(options: options_header, () => {
    scenarios.write_file("more.csv", sample_options)
    answer = clashfinder("offer 400 --from 2029-01-01 --until 2029-12-31 --options more.csv")
    expect answer.exit_code == 2 and answer.stderr.contains("--options was given twice")
  })
}

test "a word processor's hyphen doesn't hide a lease from an offer" with scenarios {
  rows = [
    "L1,Ash,4-100,2023-07-01,2028-06-30,2023-03-01",
    "L2,Birch,4\u{2011}100,2028-07-01,2033-06-30,2026-12-10",
  ]
  with_files(terms_header + rows.join("\n"), options_header, () => {
    answer = clashfinder("offer 4-100 --from 2029-01-01 --until 2029-12-31")
    expect answer.exit_code == 1 and answer.stdout.contains("Held by Birch (lease L2)")
  })
}

// The lease of 400 ends on 2060-12-31, and its renewal is live through 2060-06-30.
const distant_lease = terms_header + "L1,Ash Legal,400,2021-01-01,2060-12-31,2020-09-01\n"
const distant_renewal = options_header + "A1,renewal,L1,,,,60,,12,6,,,\n"

const forecast_heading = """
  As of 2060-07-01, by the last-day month-end rule.
  Warning: this is a forecast. It supposes that no more notice is given before then.


  """

test "a forecast doesn't call an offer safe while an option is live today" with scenarios {
  with_files(distant_lease, distant_renewal, () => {
    expect clashfinder("offer 400 --from 2061-01-01 --until 2063-12-31 --as-of 2060-07-01")
      == CommandResult {
        exit_code: 1,
        stdout: forecast_heading
          + "Suite 400, 2061-01-01 to 2063-12-31: not safe today, but would be on 2060-07-01 if no notice comes.\n",
      }
  })
}

test "a forecast of an offer that's safe today too, or isn't safe even then, is a usual report"
    with scenarios {
  with_files(distant_lease, distant_renewal, () => {
    expect clashfinder("offer 400 --from 2066-01-01 --until 2068-12-31 --as-of 2060-07-01")
      == CommandResult {
        stdout: forecast_heading + "Suite 400, 2066-01-01 to 2068-12-31: safe to offer.\n",
      }

    held = clashfinder("offer 400 --from 2061-01-01 --until 2063-12-31 --as-of 2060-06-30")
    expect held.exit_code == 1
      and held.stdout.ends_with("(renewal option A1), live through 2060-06-30.\n")
  })
}

test "an offer for tomorrow isn't safe until the user's own midnight" with scenarios {
  offer = "offer 410 --from 2027-10-01 --until 2028-06-30 --as-of 2027-04-01"
  with_files(() => {
    expect clashfinder(offer).exit_code == 0
    early = clashfinder(offer, zone_rule: "EST5")
    expect early.exit_code == 1 and early.stdout.contains("not safe today")
  })
}

const three_leases = terms_header + """
  L1,Ash,400,2022-01-01,2031-12-31,2021-09-01
  L2,Birch,410;420,2020-01-01,2026-12-31,2019-10-01
  L3,Cedar,430,2023-01-01,2029-12-31,2022-08-01

  """
const ash_right = "R1,first-offer,L1,,410;420,2022-01-01,120,,,,,,,10,90"
const cedar_right = "Q1,first-offer,L3,,410,2023-01-01,,2029-12-31,,,,,,5,"
const birch_renewal = "B1,renewal,L2,,,,24,,12,6,,,,,"

fn rights_file(rows: [Str]) -> Text { rights_header + rows.join("\n") }

test "a right's status is the first that fits" with scenarios {
  right = "R2,first-offer,L2,B1,430,2020-01-01,,2026-06-29,,,,,2026-07-02,15,"
  (date, status) = each(
    ("2026-06-29", "live"),
    ("2026-06-30", "expired"),
    ("2026-07-01", "lapsed with B1"),
    ("2026-07-02", "waived on 2026-07-02"),
  )
  with_files(three_leases, rights_file([right, birch_renewal]), () => {
    expect clashfinder("windows --as-of {date}").stdout.ends_with("  {status}\n")
  })
}

test "a right's suites are checked like an expansion's, and shown in its cell's order"
    with scenarios {
  options = rights_file([ash_right.replace("410;420", "42O;410"), cedar_right])
  with_files(three_leases, options, () => {
    expect clashfinder("windows").stdout == """
      As of 2027-04-01, by the last-day month-end rule.
      Warning: R1 is for suite 42O, which no lease names. Is it spelled right?

      Option  Tenant  Kind         Suites  Term                      Notice window  Status
      Q1      Cedar   first-offer  410     2023-01-01 to 2029-12-31  5-day reply    live
      R1      Ash     first-offer  42O     2022-01-01 to 2031-12-31  10-day reply   live
      R1      Ash     first-offer  410     2022-01-01 to 2031-12-31  10-day reply   live

      """

    expect clashfinder("windows --suite-list suites.csv").stderr
      == "clashfinder: options.csv:2: the suite list doesn't have 42O\n"
  })
}

test "a renewal of a right gives no report" with scenarios {
  options = rights_file([ash_right, "A1,renewal,R1,,,,60,,12,6,,,,,"])
  with_files(three_leases, options, () => {
    expect clashfinder("windows --as-of 2026-01-01") == CommandResult {
      exit_code: 2,
      stderr: "clashfinder: options.csv:3: R1 is a first-offer right, so nothing can depend on it\n",
    }
  })
}

fn run_with_offers(arguments: Str, offers: [Str]) -> CommandResult {
  scenarios.write_file("offers.csv", offers_header + offers.join("\n"))
  clashfinder("{arguments} --first-offers offers.csv")
}

test "windows ends with a row for each right and suite" with scenarios {
  options = [
    ash_right,
    cedar_right,
    birch_renewal,
    "R2,first-offer,L2,B1,430,2020-01-01,,2028-12-31,,,,,,15,180",
    "R3,first-offer,L3,,400,2023-01-01,,2026-06-30,,,,,,10,",
    "R4,first-offer,L1,,430,2022-01-01,,2026-07-01,,,,,,1,30",
  ]
  offers = [
    "R1,410,2026-06-25,2026-07-02", "R1,410,2026-03-02,", "r1,420,2026-06-25,2026-07-01",
    "Q1,410,2026-03-13,",
  ]
  with_files(three_leases, rights_file(options), () => {
    expect run_with_offers("windows --as-of 2026-07-01", offers) == CommandResult {
      stdout: """
        As of 2026-07-01, by the last-day month-end rule.

        Option  Tenant  Kind         Suites    Term                      Notice window             Status
        B1      Birch   renewal      410, 420  2027-01-01 to 2028-12-31  2025-12-31 to 2026-06-30  lapsed with no notice
        Q1      Cedar   first-offer  410       2023-01-01 to 2029-12-31  5-day reply               cleared for good
        R1      Ash     first-offer  410       2022-01-01 to 2031-12-31  10-day reply              waiting through 2026-07-05
        R1      Ash     first-offer  420       2022-01-01 to 2031-12-31  10-day reply              cleared through 2026-09-28
        R2      Birch   first-offer  430       2020-01-01 to 2028-12-31  15-day reply              lapsed with B1
        R3      Cedar   first-offer  400       2023-01-01 to 2026-06-30  10-day reply              expired
        R4      Ash     first-offer  430       2022-01-01 to 2026-07-01  1-day reply               live

        """,
    }
  })
}

test "a repeat offer that's too soon is refused, even in a report for an earlier day"
    with scenarios {
  command = each("windows", "clashes", "suites", "offer 400 --from 2050-01-01 --until 2050-12-31")
  offers = ["R1,410,2026-03-02,", "R1,410,2026-03-12,"]
  with_files(three_leases, rights_file([ash_right]), () => {
    expect run_with_offers("{command} --as-of 2026-01-01", offers) == CommandResult {
      exit_code: 2,
      stderr: "clashfinder: offers.csv:3: a repeat offer has to be sent after 2026-03-12, when the previous one was declined or ran out\n",
    }
  })
}

test "a file of offers that's missing isn't taken for no offers" with scenarios {
  with_files(three_leases, rights_file([ash_right]), () => {
    expect clashfinder("windows --first-offers missing.csv") == CommandResult {
      exit_code: 2,
      stderr: "clashfinder: missing.csv: no such file or folder\n",
    }
  })
}

const offer_of_410 = "offer 410 --from 2027-01-01 --until 2031-12-31"
const unanswered_by_ash = "R1,410,2026-03-02,"
const declined_by_cedar = "Q1,410,2026-03-13,2026-03-16"

test "offer lists rights last, the most senior first" with scenarios {
  with_files(three_leases, rights_file([cedar_right, ash_right, birch_renewal]), () => {
    answer = run_with_offers("{offer_of_410} --as-of 2026-03-12", [unanswered_by_ash])
    expect answer == CommandResult {
      exit_code: 1,
      stdout: """
        As of 2026-03-12, by the last-day month-end rule.

        Suite 410, 2027-01-01 to 2031-12-31: not safe yet.
          Needs a waiver from Birch (renewal option B1), live through 2026-06-30.
          Waiting for Ash (first-offer right R1) through 2026-03-12.
          Offer it first to Cedar (first-offer right Q1).

        """,
    }
  })
}

test "an offer is safe if it's signed before the first of its clearings is over" with scenarios {
  options = rights_file([cedar_right + "180", ash_right])
  with_files(three_leases, options, () => {
    offers = [unanswered_by_ash, declined_by_cedar]
    expect run_with_offers("{offer_of_410} --as-of 2026-06-10", offers) == CommandResult {
      stdout: """
        As of 2026-06-10, by the last-day month-end rule.

        Suite 410, 2027-01-01 to 2031-12-31: safe to offer if signed by 2026-06-10.
          Cleared by Ash (first-offer right R1) through 2026-06-10.
          Cleared by Cedar (first-offer right Q1) through 2026-09-11.

        """,
    }
  })
}

test "a clearing runs out, unless it's for good" with scenarios {
  with_files(three_leases, rights_file([cedar_right, ash_right]), () => {
    offers = [unanswered_by_ash, declined_by_cedar]
    expect run_with_offers("{offer_of_410} --as-of 2026-06-11", offers) == CommandResult {
      exit_code: 1,
      stdout: """
        As of 2026-06-11, by the last-day month-end rule.

        Suite 410, 2027-01-01 to 2031-12-31: not safe yet.
          Offer it first to Ash (first-offer right R1).

        """,
    }
  })
}

test "suites says which days rights hold, and when a lease has to be signed" with scenarios {
  with_files(three_leases, rights_file([cedar_right, ash_right]), () => {
    expect run_with_offers("suites --as-of 2026-03-13", [unanswered_by_ash]) == CommandResult {
      stdout: """
        As of 2026-03-13, by the last-day month-end rule.

        Suite  Days                      Safe to offer                 Claimed by
        400    2026-03-13 to 2031-12-31  no                            Ash (lease L1)
        400    2032-01-01 onward         now                           nobody
        410    2026-03-13 to 2026-12-31  no                            Birch (lease L2), Ash (first-offer right R1), Cedar (first-offer right Q1)
        410    2027-01-01 to 2029-12-31  not yet                       Ash (first-offer right R1), Cedar (first-offer right Q1)
        410    2030-01-01 to 2031-12-31  now, if signed by 2026-06-10  Ash (first-offer right R1)
        410    2032-01-01 onward         now                           nobody
        420    2026-03-13 to 2026-12-31  no                            Birch (lease L2), Ash (first-offer right R1)
        420    2027-01-01 to 2031-12-31  not yet                       Ash (first-offer right R1)
        420    2032-01-01 onward         now                           nobody
        430    2026-03-13 to 2029-12-31  no                            Cedar (lease L3)
        430    2030-01-01 onward         now                           nobody

        """,
    }
  })
}

test "a clearing doesn't get past a live option, and rights that tie go by id" with scenarios {
  ids = each(["R1", "R2"], ["R2", "R1"])
  rows = [ash_right.replace("R1", ids[0]), ash_right.replace("R1", ids[1]), birch_renewal]
  with_files(three_leases, rights_file(rows), () => {
    offers = [unanswered_by_ash, "R2,410,2026-03-01,"]
    answer = run_with_offers("{offer_of_410} --as-of 2026-04-01", offers)
    expect answer.exit_code == 1 and answer.stdout.ends_with("""
      not safe yet.
        Needs a waiver from Birch (renewal option B1), live through 2026-06-30.
        Cleared by Ash (first-offer right R1) through 2026-06-10.
        Cleared by Ash (first-offer right R2) through 2026-06-09.

      """)
  })
}

test "a forecast passes an offer only if its right is cleared today too" with scenarios {
  forecast = "{offer_of_410} --as-of 2027-04-02"
  with_files(three_leases, rights_file([ash_right]), () => {
    waiting = run_with_offers(forecast, ["R1,410,2027-03-22,"])
    expect waiting.exit_code == 1
      and waiting.stdout.ends_with(
        "not safe today, but would be on 2027-04-02 if no notice comes.\n"
      )

    cleared = run_with_offers(forecast, ["R1,410,2027-03-21,"])
    expect cleared.exit_code == 0 and cleared.stdout.contains("if signed by 2027-06-29.")

    expired = clashfinder("{offer_of_410} --as-of 2032-01-01")
    expect expired.exit_code == 1 and expired.stdout.contains("not safe today")
  })
}

test "a lease that's signed after the clearing clashes with the right" with scenarios {
  leases = [
    "L4,Dune,410,2027-01-01,2032-12-31,2026-06-10", "L5,Elm,420,2027-01-01,2032-12-31,2026-06-11",
  ]
  offers = [unanswered_by_ash, "R1,420,2026-03-02,", "Q1,410,2026-06-20,2026-06-22"]
  terms = three_leases + leases.join("\n")
  options = rights_file([ash_right, cedar_right + "180"])
  with_files(terms, options, () => {
    expect run_with_offers("clashes --as-of 2026-07-01", offers) == CommandResult {
      exit_code: 1,
      stdout: """
        As of 2026-07-01, by the last-day month-end rule.

        Suite 420 is promised twice, 2027-01-01 to 2031-12-31.
          Senior: Ash (first-offer right R1), granted 2021-09-01
          Junior: Elm (lease L5), granted 2026-06-11
          Needs a waiver from Ash (first-offer right R1), live through 2031-12-31.

        """,
    }
  })
}

test "a misspelled free_days heading doesn't make every clearing last for good" with scenarios {
  right = "R1,first-offer,L1,,410,2022-01-01,,2026-11-30,,,,,,10,90"
  options = rights_header.replace("free_days", "free days") + right
  with_files(options: options, () => {
    expect clashfinder("suites --as-of 2026-03-01") == CommandResult {
      exit_code: 2,
      stderr: "clashfinder: options.csv:1: there's no column named free_days\n",
    }
  })
}

// Suite 400 is empty for the 31 days of January 2027, and 410 is unclaimed for 30 of July 2028.
const leases_with_gaps = terms_header + """
  L1,Ash,400,2022-01-01,2026-12-31,2021-09-01
  L2,Birch,400,2027-02-01,2032-01-31,2026-01-15
  L3,Cedar,410,2023-01-01,2027-06-30,2022-08-01
  """
const options_with_gaps = options_header + """
  C1,renewal,L3,,,,12,,12,6,,,
  B1,expansion,L2,,410,2028-07-31,,2032-01-31,12,6,,,
  """

test "no rows are joined without --min-days, or with 1" with scenarios {
  flag = each("--min-days 1", "")
  with_files(leases_with_gaps, options_with_gaps, () => {
    expect clashfinder("suites {flag} --as-of 2026-03-01") == CommandResult {
      stdout: """
        As of 2026-03-01, by the last-day month-end rule.

        Suite  Days                      Safe to offer                                         Claimed by
        400    2026-03-01 to 2026-12-31  no                                                    Ash (lease L1)
        400    2027-01-01 to 2027-01-31  now                                                   nobody
        400    2027-02-01 to 2032-01-31  no                                                    Birch (lease L2)
        400    2032-02-01 onward         now                                                   nobody
        410    2026-03-01 to 2027-06-30  no                                                    Cedar (lease L3)
        410    2027-07-01 to 2028-06-30  with waivers, or after 2026-12-31 if no notice comes  Cedar (renewal option C1)
        410    2028-07-01 to 2028-07-30  now                                                   nobody
        410    2028-07-31 to 2032-01-31  with waivers, or after 2028-01-31 if no notice comes  Birch (expansion option B1)
        410    2032-02-01 onward         now                                                   nobody

        """,
    }
  })
}

test "a row of just --min-days days stays, and one of a day less is joined" with scenarios {
  with_files(leases_with_gaps, options_with_gaps, () => {
    expect clashfinder("suites --min-days 31 --as-of 2026-03-01") == CommandResult {
      stdout: """
        As of 2026-03-01, by the last-day month-end rule.

        Suite  Days                      Safe to offer                                         Claimed by
        400    2026-03-01 to 2026-12-31  no                                                    Ash (lease L1)
        400    2027-01-01 to 2027-01-31  now                                                   nobody
        400    2027-02-01 to 2032-01-31  no                                                    Birch (lease L2)
        400    2032-02-01 onward         now                                                   nobody
        410    2026-03-01 to 2027-06-30  no                                                    Cedar (lease L3)
        410    2027-07-01 to 2028-07-30  with waivers, or after 2026-12-31 if no notice comes  Cedar (renewal option C1)
        410    2028-07-31 to 2032-01-31  with waivers, or after 2028-01-31 if no notice comes  Birch (expansion option B1)
        410    2032-02-01 onward         now                                                   nobody

        """,
    }
  })
}

test "a fit-out gap joins the lease before it" with scenarios {
  with_files(leases_with_gaps, options_with_gaps, () => {
    expect clashfinder("suites --min-days 32 --as-of 2026-03-01") == CommandResult {
      stdout: """
        As of 2026-03-01, by the last-day month-end rule.

        Suite  Days                      Safe to offer                                         Claimed by
        400    2026-03-01 to 2027-01-31  no                                                    Ash (lease L1)
        400    2027-02-01 to 2032-01-31  no                                                    Birch (lease L2)
        400    2032-02-01 onward         now                                                   nobody
        410    2026-03-01 to 2027-06-30  no                                                    Cedar (lease L3)
        410    2027-07-01 to 2028-07-30  with waivers, or after 2026-12-31 if no notice comes  Cedar (renewal option C1)
        410    2028-07-31 to 2032-01-31  with waivers, or after 2028-01-31 if no notice comes  Birch (expansion option B1)
        410    2032-02-01 onward         now                                                   nobody

        """,
    }
  })
}

test "each suite's first row stays, however short it is" with scenarios {
  terms = terms_header + """
    L1,Ash,400,2021-04-01,2026-03-20,2020-12-01
    L2,Birch,400,2026-05-01,2031-04-30,2026-01-15
    L3,Cedar,410,2026-03-16,2028-03-15,2026-01-20
    """
  with_files(terms, options_header, () => {
    expect clashfinder("suites --min-days 90 --as-of 2026-03-01") == CommandResult {
      stdout: """
        As of 2026-03-01, by the last-day month-end rule.

        Suite  Days                      Safe to offer  Claimed by
        400    2026-03-01 to 2026-04-30  no             Ash (lease L1)
        400    2026-05-01 to 2031-04-30  no             Birch (lease L2)
        400    2031-05-01 onward         now            nobody
        410    2026-03-01 to 2026-03-15  now            nobody
        410    2026-03-16 to 2028-03-15  no             Cedar (lease L3)
        410    2028-03-16 onward         now            nobody

        """,
    }
  })
}

test "a joined row keeps its claims, and columns fit the rows that are printed" with scenarios {
  terms = terms_header + """
    L1,Ash,400,2022-01-01,2026-11-30,2021-09-01
    L2,Birch,410,2020-01-01,2026-12-31,2019-10-01
    L3,Cedar,410,2027-02-15,2032-02-14,2021-06-01
    """
  right = "R1,first-offer,L1,,410,2022-01-01,,2026-11-30,,,,,,10,90"
  with_files(terms, rights_header + right, () => {
    expect clashfinder("suites --min-days 60 --as-of 2026-03-01") == CommandResult {
      stdout: """
        As of 2026-03-01, by the last-day month-end rule.

        Suite  Days                      Safe to offer  Claimed by
        400    2026-03-01 to 2026-11-30  no             Ash (lease L1)
        400    2026-12-01 onward         now            nobody
        410    2026-03-01 to 2027-02-14  no             Birch (lease L2), Ash (first-offer right R1)
        410    2027-02-15 to 2032-02-14  no             Cedar (lease L3)
        410    2032-02-15 onward         now            nobody

        """,
    }
  })
}

test "--min-days doesn't call a suite free during a short lease or option" with scenarios {
  terms = terms_header + """
    L1,Ash,400,2027-01-01,2027-01-31,2026-01-15
    L2,Birch,410,2022-01-01,2026-06-30,2021-09-01
    """
  options = options_header + "B1,expansion,L2,,410,2027-01-01,1,,,6,,,"
  with_files(terms, options, () => {
    expect clashfinder("suites --min-days 60 --as-of 2026-03-01") == CommandResult {
      stdout: """
        As of 2026-03-01, by the last-day month-end rule.

        Suite  Days                      Safe to offer                                         Claimed by
        400    2026-03-01 to 2026-12-31  now                                                   nobody
        400    2027-01-01 to 2027-01-31  no                                                    Ash (lease L1)
        400    2027-02-01 onward         now                                                   nobody
        410    2026-03-01 to 2026-06-30  no                                                    Birch (lease L2)
        410    2026-07-01 to 2026-12-31  now                                                   nobody
        410    2027-01-01 to 2027-01-31  with waivers, or after 2026-07-01 if no notice comes  Birch (expansion option B1)
        410    2027-02-01 onward         now                                                   nobody

        """,
    }
  })
}

test "--min-days can be longer than the calendar" with scenarios {
  with_files(leases_with_gaps, options_with_gaps, () => {
    expect clashfinder("suites --min-days {Int.max_value()} --as-of 2026-03-01").stdout
      .ends_with("""
        400    2026-03-01 onward  no             Ash (lease L1)
        410    2026-03-01 onward  no             Cedar (lease L3)

        """)
  })
}

test "--min-days has to be a whole number from 1, and is only for suites" with scenarios {
  with_files(leases_with_gaps, options_with_gaps, () => {
    for arguments in [
      "suites --min-days 0",
      "suites --min-days -1",
      "suites --min-days 1.5",
      "suites --min-days x",
      "suites --min-days",
      "suites --min-days 2 --min-days 3",
      "windows --min-days 30",
      "clashes --min-days 1",
      "{offer_of_410} --min-days 30",
    ] {
      answer = clashfinder("{arguments} --as-of 2026-03-01")
      expect answer.exit_code == 2 and answer.stdout == "" and answer.stderr.contains("--min-days")
    }
  })
}

test "ditto marks don't hide a lease whose dates have a time of midnight" with scenarios {
  terms = """
    id,tenant,suites,start,end,signed,notes
    L2,Birch,410,2022-10-01 00:00:00,2027-09-30 00:00:00,2022-06-15 00:00:00,"
    L3,Cedar,420,2022-04-01 00:00:00,2029-03-31 00:00:00,2021-12-10 00:00:00,"
    """
  with_files(terms, options_header, "suite\n410\n420\n", () => {
    answer = clashfinder("offer 420 --from 2027-04-01 --until 2028-01-01 --suite-list suites.csv")
    expect answer == stray_quote_at("terms.csv:2")
  })
}

fn stray_quote_at(place: Str) -> CommandResult {
  CommandResult { exit_code: 2, stderr: "clashfinder: {place}: {stray_quote_message}\n" }
}

test "ordinary notes of two lines aren't taken for stray quotes" with scenarios {
  terms = """
    id,tenant,suites,start,end,signed,notes
    L1,Ash,400,2023-07-01,2028-06-30,2023-03-01,"Rent review, 2025-07-01, 3%, agreed
    Parking, 4 bays, level 2, reserved"
    """
  offers = """
    right,suite,sent,declined,notes
    R1,410,2026-12-01,,"Called Pat, 2026-12-03, no answer, left word
    Emailed, no reply"
    """
  files = "--suite-list suites.csv --first-offers offers.csv"
  options = rights_header + "R1,first-offer,L1,,410,2023-07-01,60,,,,,,,10,90\n"
  suites = "suite,notes\n410,\"Corner unit,\nnorth side\"\n400,\n"
  with_files(terms, options, suites, () => {
    scenarios.write_file("offers.csv", offers)
    expect clashfinder("offer 410 --from 2027-04-01 --until 2028-01-01 {files} --as-of 2027-01-06")
      == CommandResult {
        stdout: """
          As of 2027-01-06, by the last-day month-end rule.

          Suite 410, 2027-04-01 to 2028-01-01: safe to offer if signed by 2027-03-11.
            Cleared by Ash (first-offer right R1) through 2027-03-11.

          """,
      }
  })
}

test "a real note is refused if two of its row's lines have a whole row's commas" with scenarios {
  terms = """
    id,tenant,suites,start,end,signed,notes
    L1,Ash,400,2023-07-01,2028-06-30,2023-03-01,"Parking:
    bays 1, 2, 3, 4, 5, 6, 7"
    """
  with_files(terms, options_header, () => {
    expect clashfinder("suites --as-of 2027-01-06") == stray_quote_at("terms.csv:2")
  })
}

test "ditto marks don't hide a lease when the row above has a real note of two lines"
    with scenarios {
  terms = """
    id,tenant,address,suites,start,end,signed,notes
    L2,Birch,"1 Main St
    Boston",410,2022-10-01,2027-09-30,2022-06-15,"
    L3,Cedar,,420,2022-04-01,2029-03-31,2021-12-10,"
    """
  with_files(terms, options_header, "suite\n410\n420\n", () => {
    answer = clashfinder("offer 420 --from 2027-04-01 --until 2028-01-01 --suite-list suites.csv")
    expect answer == stray_quote_at("terms.csv:2")
  })
}

test "a joined row doesn't leave out a waiver" with scenarios {
  options = options_header + """
    A1,renewal,L1,,,,60,,12,6,,,
    B1,expansion,L2,,400,2033-06-01,2,,,72,,,
    """
  terms = terms_header + """
    L1,Ash,400,2023-07-01,2028-06-30,2023-03-01
    L2,Birch,410,2022-10-01,2035-09-30,2022-06-15
    """
  with_files(terms, options, () => {
    expect clashfinder("suites --min-days 90 --as-of 2027-01-06") == CommandResult {
      stdout: """
        As of 2027-01-06, by the last-day month-end rule.

        Suite  Days                      Safe to offer                                         Claimed by
        400    2027-01-06 to 2028-06-30  no                                                    Ash (lease L1)
        400    2028-07-01 to 2033-05-31  with waivers, or after 2027-12-31 if no notice comes  Ash (renewal option A1)
        400    2033-06-01 to 2033-07-31  with waivers, or after 2027-12-31 if no notice comes  Ash (renewal option A1), Birch (expansion option B1)
        400    2033-08-01 onward         now                                                   nobody
        410    2027-01-06 to 2035-09-30  no                                                    Birch (lease L2)
        410    2035-10-01 onward         now                                                   nobody

        """,
    }
  })
}

test "a joined row doesn't leave out a right that's cleared" with scenarios {
  rights = [ash_right, "Q1,first-offer,L3,,410,2031-12-01,2,,,,,,,5,180"]
  with_files(three_leases, rights_file(rights), () => {
    offers = [unanswered_by_ash, declined_by_cedar]
    expect run_with_offers("suites --min-days 90 --as-of 2026-04-01", offers).stdout.contains("""
      410    2027-01-01 to 2031-11-30  now, if signed by 2026-06-10  Ash (first-offer right R1)
      410    2031-12-01 to 2032-01-31  now, if signed by 2026-06-10  Ash (first-offer right R1), Cedar (first-offer right Q1)
      """)
  })
}

test "a Turkish name matches its capitals, and German quotes match straight ones" with scenarios {
  terms = terms_header + """
    L1,Yıldız Holding,Giriş 1,2023-07-01,2028-06-30,2023-03-01
    L2,YILDIZ HOLDING,GİRİŞ 1,2028-01-01,2032-12-31,2026-03-01
    L3,„Loft“ GmbH,410,2023-07-01,2028-06-30,2023-03-01
    L4,"\""Loft"" GmbH",410,2028-01-01,2032-12-31,2026-03-01
    """
  with_files(terms, options_header, () => {
    answer = clashfinder("offer 'Giriş 1' --from 2029-01-01 --until 2029-12-31")
    expect answer.exit_code == 1 and answer.stdout.contains("Held by Yıldız Holding (lease L2)")

    scenarios.write_file("suites.csv", "suite\ngiriş 1\n410\n")
    expect clashfinder("clashes --suite-list suites.csv --as-of 2027-01-06") == CommandResult {
      stdout: "As of 2027-01-06, by the last-day month-end rule.\n\nNo suite is promised to two tenants.\n",
    }
  })
}

test "a kind can have capitals, and is printed without them" with scenarios {
  options = options_header + """
    A1,Renewal,L1,,,,60,,12,6,,,
    A2,renewal,A1,A1,,,60,,12,6,,,
    A3,RENEWAL,L1,,,,36,,12,6,,,2023-03-01
    E1,Expansion,L1,,430,2026-01-01,,2028-06-30,,6,,2023-03-01,
    E2,renewal,E1,A1,,,60,,12,6,,,
    """
  with_files(ash_lease, options, "suite\n400\n430\n", () => {
    expect clashfinder("windows --suite-list suites.csv --as-of 2027-01-06") == CommandResult {
      stdout: """
        As of 2027-01-06, by the last-day month-end rule.

        Option  Tenant  Kind       Suites  Term                      Notice window             Status
        E1      Ash     expansion  430     2026-01-01 to 2028-06-30  up to 2025-07-01          exercised on 2023-03-01
        A1      Ash     renewal    400     2028-07-01 to 2033-06-30  2027-06-30 to 2027-12-31  live, not open yet
        A3      Ash     renewal    400     2028-07-01 to 2031-06-30  2027-06-30 to 2027-12-31  waived on 2023-03-01
        E2      Ash     renewal    430     2028-07-01 to 2033-06-30  2027-06-30 to 2027-12-31  live, not open yet, needs A1
        A2      Ash     renewal    400     2033-07-01 to 2038-06-30  2032-06-30 to 2032-12-31  live, not open yet, needs A1

        """,
    }
  })
}
