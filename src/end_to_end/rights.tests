// Rights of first offer, and our offers to their holders, in each of the four reports.
import server/scenarios { CommandResult }
import ../helpers { holder_offers_header, rights_header, terms_header }
import ../main { clashfinder, with_files }

pub const three_leases = terms_header + """
  L1,Ash,400,2022-01-01,2031-12-31,2021-09-01
  L2,Birch,410;420,2020-01-01,2026-12-31,2019-10-01
  L3,Cedar,430,2023-01-01,2029-12-31,2022-08-01

  """
pub const ash_right = "R1,first-offer,L1,,410;420,2022-01-01,120,,,,,,,10,90"
const cedar_right = "Q1,first-offer,L3,,410,2023-01-01,,2029-12-31,,,,,,5,"
const birch_renewal = "B1,renewal,L2,,,,24,,12,6,,,,,"

pub const offer_of_410 = "offer 410 --from 2027-01-01 --until 2031-12-31"
pub const unanswered_by_ash = "R1,410,2026-03-02,"
pub const declined_by_cedar = "Q1,410,2026-03-13,2026-03-16"

pub fn rights_file(rows: [Str]) -> Text { rights_header + rows.join("\n") }

pub fn run_with_holder_offers(arguments: Str, offers: [Str]) -> CommandResult {
  scenarios.write_file("offers.csv", holder_offers_header + offers.join("\n"))
  clashfinder("{arguments} --first-offers offers.csv")
}

test "windows ends with a row for each right and suite" with scenarios {
  options = [
    ash_right,
    cedar_right,
    birch_renewal,
    "R2,first-offer,L2,B1,430,2020-01-01,,2028-12-31,,,,,,15,180",
    "R3,first-offer,L3,,400,2023-01-01,,2026-06-30,,,,,,10,",
    "R4,first-offer,L1,,430,2022-01-01,,2026-07-01,,,,,,1,30",
  ]
  offers = [
    "R1,410,2026-06-25,2026-07-02", "R1,410,2026-03-02,", "r1,420,2026-06-25,2026-07-01",
    "Q1,410,2026-03-13,",
  ]
  with_files(three_leases, rights_file(options), () => {
    expect run_with_holder_offers("windows --as-of 2026-07-01", offers) == CommandResult {
      stdout: """
        As of 2026-07-01, by the last-day month-end rule.

        Option  Tenant  Kind         Suites    Term                      Notice window             Status
        B1      Birch   renewal      410, 420  2027-01-01 to 2028-12-31  2025-12-31 to 2026-06-30  lapsed with no notice
        Q1      Cedar   first-offer  410       2023-01-01 to 2029-12-31  5-day reply               cleared for good
        R1      Ash     first-offer  410       2022-01-01 to 2031-12-31  10-day reply              waiting through 2026-07-05
        R1      Ash     first-offer  420       2022-01-01 to 2031-12-31  10-day reply              cleared through 2026-09-28
        R2      Birch   first-offer  430       2020-01-01 to 2028-12-31  15-day reply              lapsed with B1
        R3      Cedar   first-offer  400       2023-01-01 to 2026-06-30  10-day reply              expired
        R4      Ash     first-offer  430       2022-01-01 to 2026-07-01  1-day reply               live

        """,
    }
  })
}

test "a right's status is the first that fits" with scenarios {
  right = "R2,first-offer,L2,B1,430,2020-01-01,,2026-06-29,,,,,2026-07-02,15,"
  (date, status) = each(
    ("2026-06-29", "live"),
    ("2026-06-30", "expired"),
    ("2026-07-01", "lapsed with B1"),
    ("2026-07-02", "waived on 2026-07-02"),
  )
  with_files(three_leases, rights_file([right, birch_renewal]), () => {
    expect clashfinder("windows --as-of {date}").stdout.ends_with("  {status}\n")
  })
}

test "a right's suites are checked like an expansion's, and shown in its cell's order"
    with scenarios {
  options = rights_file([ash_right.replace("410;420", "42O;410"), cedar_right])
  with_files(three_leases, options, () => {
    expect clashfinder("windows").stdout == """
      As of 2027-04-01, by the last-day month-end rule.
      Warning: R1 is for suite 42O, which no lease names. Is it spelled right?

      Option  Tenant  Kind         Suites  Term                      Notice window  Status
      Q1      Cedar   first-offer  410     2023-01-01 to 2029-12-31  5-day reply    live
      R1      Ash     first-offer  42O     2022-01-01 to 2031-12-31  10-day reply   live
      R1      Ash     first-offer  410     2022-01-01 to 2031-12-31  10-day reply   live

      """

    expect clashfinder("windows --suite-list suites.csv").stderr
      == "clashfinder: options.csv:2: the suite list doesn't have 42O\n"
  })
}

test "offer lists rights last, the most senior first" with scenarios {
  with_files(three_leases, rights_file([cedar_right, ash_right, birch_renewal]), () => {
    answer = run_with_holder_offers("{offer_of_410} --as-of 2026-03-12", [unanswered_by_ash])
    expect answer == CommandResult {
      exit_code: 1,
      stdout: """
        As of 2026-03-12, by the last-day month-end rule.

        Suite 410, 2027-01-01 to 2031-12-31: not safe yet.
          Needs a waiver from Birch (renewal option B1), live through 2026-06-30.
          Waiting for Ash (first-offer right R1) through 2026-03-12.
          Offer it first to Cedar (first-offer right Q1).

        """,
    }
  })
}

test "a suite that's held can't be offered, though its right is cleared" with scenarios {
  options = rights_header + """
    B1,renewal,L2,,,,36,,12,6,,,,,
    R1,first-offer,L1,,410,2023-07-01,60,,,,,,,10,90
    """
  offer = "offer 410 --from 2027-09-30 --until 2027-10-01 --as-of 2027-01-06"
  with_files(options: options, () => {
    expect run_with_holder_offers(offer, ["R1,410,2026-12-01,2026-12-04"]) == CommandResult {
      exit_code: 1,
      stdout: """
        As of 2027-01-06, by the last-day month-end rule.

        Suite 410, 2027-09-30 to 2027-10-01: can't be offered.
          Held by Birch Design (lease L2), 2022-10-01 to 2027-09-30.
          Needs a waiver from Birch Design (renewal option B1), live through 2027-03-31.
          Cleared by Ash Legal (first-offer right R1) through 2027-03-03.

        """,
    }
  })
}

test "an offer is safe if it's signed before the first of its clearings is over" with scenarios {
  options = rights_file([cedar_right + "180", ash_right])
  with_files(three_leases, options, () => {
    offers = [unanswered_by_ash, declined_by_cedar]
    expect run_with_holder_offers("{offer_of_410} --as-of 2026-06-10", offers) == CommandResult {
      stdout: """
        As of 2026-06-10, by the last-day month-end rule.

        Suite 410, 2027-01-01 to 2031-12-31: safe to offer if signed by 2026-06-10.
          Cleared by Ash (first-offer right R1) through 2026-06-10.
          Cleared by Cedar (first-offer right Q1) through 2026-09-11.

        """,
    }
  })
}

test "a clearing runs out, unless it's for good" with scenarios {
  with_files(three_leases, rights_file([cedar_right, ash_right]), () => {
    offers = [unanswered_by_ash, declined_by_cedar]
    expect run_with_holder_offers("{offer_of_410} --as-of 2026-06-11", offers) == CommandResult {
      exit_code: 1,
      stdout: """
        As of 2026-06-11, by the last-day month-end rule.

        Suite 410, 2027-01-01 to 2031-12-31: not safe yet.
          Offer it first to Ash (first-offer right R1).

        """,
    }
  })
}

test "a clearing doesn't get past a live option, and rights that tie go by id" with scenarios {
  ids = each(["R1", "R2"], ["R2", "R1"])
  rows = [ash_right.replace("R1", ids[0]), ash_right.replace("R1", ids[1]), birch_renewal]
  with_files(three_leases, rights_file(rows), () => {
    offers = [unanswered_by_ash, "R2,410,2026-03-01,"]
    answer = run_with_holder_offers("{offer_of_410} --as-of 2026-04-01", offers)
    expect answer.exit_code == 1 and answer.stdout.ends_with("""
      not safe yet.
        Needs a waiver from Birch (renewal option B1), live through 2026-06-30.
        Cleared by Ash (first-offer right R1) through 2026-06-10.
        Cleared by Ash (first-offer right R2) through 2026-06-09.

      """)
  })
}

test "suites says which days rights hold, and when a lease has to be signed" with scenarios {
  with_files(three_leases, rights_file([cedar_right, ash_right]), () => {
    expect run_with_holder_offers("suites --as-of 2026-03-13", [unanswered_by_ash])
      == CommandResult {
        stdout: """
          As of 2026-03-13, by the last-day month-end rule.

          Suite  Days                      Safe to offer                 Claimed by
          400    2026-03-13 to 2031-12-31  no                            Ash (lease L1)
          400    2032-01-01 onward         now                           nobody
          410    2026-03-13 to 2026-12-31  no                            Birch (lease L2), Ash (first-offer right R1), Cedar (first-offer right Q1)
          410    2027-01-01 to 2029-12-31  not yet                       Ash (first-offer right R1), Cedar (first-offer right Q1)
          410    2030-01-01 to 2031-12-31  now, if signed by 2026-06-10  Ash (first-offer right R1)
          410    2032-01-01 onward         now                           nobody
          420    2026-03-13 to 2026-12-31  no                            Birch (lease L2), Ash (first-offer right R1)
          420    2027-01-01 to 2031-12-31  not yet                       Ash (first-offer right R1)
          420    2032-01-01 onward         now                           nobody
          430    2026-03-13 to 2029-12-31  no                            Cedar (lease L3)
          430    2030-01-01 onward         now                           nobody

          """,
      }
  })
}

test "a lease that's signed after the clearing clashes with the right" with scenarios {
  leases = [
    "L4,Dune,410,2027-01-01,2032-12-31,2026-06-10", "L5,Elm,420,2027-01-01,2032-12-31,2026-06-11",
  ]
  offers = [unanswered_by_ash, "R1,420,2026-03-02,", "Q1,410,2026-06-20,2026-06-22"]
  terms = three_leases + leases.join("\n")
  options = rights_file([ash_right, cedar_right + "180"])
  with_files(terms, options, () => {
    expect run_with_holder_offers("clashes --as-of 2026-07-01", offers) == CommandResult {
      exit_code: 1,
      stdout: """
        As of 2026-07-01, by the last-day month-end rule.

        Suite 420 is promised twice, 2027-01-01 to 2031-12-31.
          Senior: Ash (first-offer right R1), granted 2021-09-01
          Junior: Elm (lease L5), granted 2026-06-11
          Needs a waiver from Ash (first-offer right R1), live through 2031-12-31.

        """,
    }
  })
}

test "a renewal of a right gives no report" with scenarios {
  options = rights_file([ash_right, "A1,renewal,R1,,,,60,,12,6,,,,,"])
  with_files(three_leases, options, () => {
    expect clashfinder("windows --as-of 2026-01-01") == CommandResult {
      exit_code: 2,
      stderr: "clashfinder: options.csv:3: R1 is a first-offer right, so nothing can depend on it\n",
    }
  })
}

test "a misspelled free_days heading doesn't make every clearing last for good" with scenarios {
  right = "R1,first-offer,L1,,410,2022-01-01,,2026-11-30,,,,,,10,90"
  options = rights_header.replace("free_days", "free days") + right
  with_files(options: options, () => {
    expect clashfinder("suites --as-of 2026-03-01") == CommandResult {
      exit_code: 2,
      stderr: "clashfinder: options.csv:1: there's no column named free_days\n",
    }
  })
}

test "a repeat offer that's too soon is refused, even in a report for an earlier day"
    with scenarios {
  command = each("windows", "clashes", "suites", "offer 400 --from 2050-01-01 --until 2050-12-31")
  offers = ["R1,410,2026-03-02,", "R1,410,2026-03-12,"]
  with_files(three_leases, rights_file([ash_right]), () => {
    expect run_with_holder_offers("{command} --as-of 2026-01-01", offers) == CommandResult {
      exit_code: 2,
      stderr: "clashfinder: offers.csv:3: a repeat offer has to be sent after 2026-03-12, when the previous one was declined or ran out\n",
    }
  })
}

test "a file of offers that's missing isn't taken for no offers" with scenarios {
  with_files(three_leases, rights_file([ash_right]), () => {
    expect clashfinder("windows --first-offers missing.csv") == CommandResult {
      exit_code: 2,
      stderr: "clashfinder: missing.csv: no such file or folder\n",
    }
  })
}
