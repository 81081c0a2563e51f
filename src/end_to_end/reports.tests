// What each of the four commands prints, and the warnings above it.
import server/scenarios { CommandResult }
import ../helpers { options_header, terms_header }
import ../main { clashfinder, with_files }

test "windows lists the options by deadline" with scenarios {
  with_files(() => {
    expect clashfinder("windows --as-of 2027-01-06") == CommandResult {
      stdout: """
        As of 2027-01-06, by the last-day month-end rule.

        Option  Tenant        Kind       Suites  Term                      Notice window             Status
        C1      Cedar Health  renewal    420     2027-04-01 to 2030-03-31  2026-03-31 to 2026-09-30  lapsed with no notice
        B1      Birch Design  renewal    410     2027-10-01 to 2030-09-30  2026-09-30 to 2027-03-31  live, open now
        A1      Ash Legal     renewal    400     2028-07-01 to 2033-06-30  2027-06-30 to 2027-12-31  live, not open yet
        A2      Ash Legal     expansion  410     2028-07-01 to 2033-06-30  2027-07-01 to 2028-01-01  live, not open yet, needs A1
        C2      Cedar Health  renewal    420     2030-04-01 to 2033-03-31  2029-03-31 to 2029-09-30  lapsed with C1

        """,
    }
  })
}

test "the month-end rule can decide whether an option is live" with scenarios {
  with_files(() => {
    expect clashfinder("windows --as-of 2027-03-31").stdout.contains("2027-03-31  live, open now")
    same_day = clashfinder("windows --as-of 2027-03-31 --month-end same-day").stdout
    expect same_day.contains("by the same-day month-end rule")
      and same_day.contains("2027-03-30  lapsed with no notice")
  })
}

test "notices and waivers are shown" with scenarios {
  rows = [
    "A1,renewal,L1,,,,60,,,6,,,",
    "A2,renewal,A1,,,,60,,,6,,2027-01-02,",
    "B1,renewal,L2,,,,36,,,6,,2027-01-03,",
    "C1,renewal,L3,,,,36,,,6,,,2026-01-04",
  ]
  with_files(options: options_header + rows.join("\n"), () => {
    text = clashfinder("windows").stdout
    expect text.contains(
      each(
        "live, notice given on 2027-01-02, needs A1",
        "exercised on 2027-01-03",
        "waived on 2026-01-04",
      )
    )
  })
}

test "an option that's named twice in a row is needed once" with scenarios {
  options = options_header + "A1,renewal,L1,,,,60,,,6,,,\nA2,renewal,A1,a1,,,60,,,6,,,"
  with_files(options: options, () => {
    expect clashfinder("windows").stdout.ends_with("live, open now, needs A1\n")
  })
}

test "clashes names the senior claim and the waiver" with scenarios {
  with_files(() => {
    expect clashfinder("clashes --as-of 2027-03-31") == CommandResult {
      exit_code: 1,
      stdout: """
        As of 2027-03-31, by the last-day month-end rule.

        Suite 410 is promised twice, 2028-07-01 to 2030-09-30.
          Senior: Birch Design (renewal option B1), granted 2022-06-15
          Junior: Ash Legal (expansion option A2), granted 2023-03-01
          Needs a waiver from Birch Design (renewal option B1), live through 2027-03-31.

        """,
    }

    expect clashfinder("clashes") == CommandResult {
      stdout: "As of 2027-04-01, by the last-day month-end rule.\n\nNo suite is promised to two tenants.\n",
    }
  })
}

test "clashes reports a junior lease, a tie, and a suite that's let twice" with scenarios {
  options = options_header + """
    A2,expansion,L1,,410,2028-07-01,12,,,6,2022-06-15,,
    A3,expansion,L1,,420,2027-03-01,12,,,6,,2026-01-05,
    B1,renewal,L2,,,,36,,12,6,,,
    C1,expansion,L3,,400,2028-06-30,12,,,6,,,
    """
  with_files(options: options, () => {
    expect clashfinder("clashes --as-of 2027-01-06") == CommandResult {
      exit_code: 1,
      stdout: """
        As of 2027-01-06, by the last-day month-end rule.

        Suite 400 is promised twice, 2028-06-30 to 2028-06-30.
          Senior: Cedar Health (expansion option C1), granted 2021-12-10
          Junior: Ash Legal (lease L1), granted 2023-03-01
          Needs a waiver from Cedar Health (expansion option C1), live through 2027-12-31.

        Suite 410 is promised twice, 2028-07-01 to 2029-06-30.
          Tied:   Ash Legal (expansion option A2), granted 2022-06-15
          Tied:   Birch Design (renewal option B1), granted 2022-06-15
          Needs a waiver from Ash Legal (expansion option A2), live through 2028-01-01, or a waiver from Birch Design (renewal option B1), live through 2027-03-31.

        Suite 420 is promised twice, 2027-03-01 to 2027-03-31.
          Senior: Cedar Health (lease L3), granted 2021-12-10
          Junior: Ash Legal (exercised expansion A3), granted 2023-03-01
          Both are firm, so no waiver will do. One tenant has to give up the suite.

        """,
    }
  })
}

test "suites says when each can be offered" with scenarios {
  with_files(() => {
    expect clashfinder("suites --as-of 2027-01-06") == CommandResult {
      stdout: """
        As of 2027-01-06, by the last-day month-end rule.

        Suite  Days                      Safe to offer                                         Claimed by
        400    2027-01-06 to 2028-06-30  no                                                    Ash Legal (lease L1)
        400    2028-07-01 to 2033-06-30  with waivers, or after 2027-12-31 if no notice comes  Ash Legal (renewal option A1)
        400    2033-07-01 onward         now                                                   nobody
        410    2027-01-06 to 2027-09-30  no                                                    Birch Design (lease L2)
        410    2027-10-01 to 2028-06-30  with waivers, or after 2027-03-31 if no notice comes  Birch Design (renewal option B1)
        410    2028-07-01 to 2030-09-30  with waivers, or after 2027-12-31 if no notice comes  Ash Legal (expansion option A2), Birch Design (renewal option B1)
        410    2030-10-01 to 2033-06-30  with waivers, or after 2027-12-31 if no notice comes  Ash Legal (expansion option A2)
        410    2033-07-01 onward         now                                                   nobody
        420    2027-01-06 to 2027-03-31  no                                                    Cedar Health (lease L3)
        420    2027-04-01 onward         now                                                   nobody

        """,
    }
  })
}

test "offer lists the waivers, the most senior first" with scenarios {
  date = each("2027-01-06", "2027-03-31")
  with_files(() => {
    expect clashfinder("offer 410 --from 2028-01-01 --until 2028-12-31 --as-of {date}")
      == CommandResult {
        exit_code: 1,
        stdout: """
          As of {date}, by the last-day month-end rule.

          Suite 410, 2028-01-01 to 2028-12-31: safe only with these waivers, or after 2027-12-31 if no notice comes.
            Needs a waiver from Birch Design (renewal option B1), live through 2027-03-31.
            Needs a waiver from Ash Legal (expansion option A2), live through 2027-12-31.

          """,
      }
  })
}

test "an offer has to fit its gap to the day" with scenarios {
  with_files(() => {
    fits = clashfinder("offer 410 --from 2027-10-01 --until 2028-06-30")
    expect fits.exit_code == 0
      and fits.stdout.ends_with("Suite 410, 2027-10-01 to 2028-06-30: safe to offer.\n")

    early = clashfinder("offer 410 --from 2027-09-30 --until 2028-06-30")
    expect early.exit_code == 1
    expect early.stdout.ends_with(
      "can't be offered.\n  Held by Birch Design (lease L2), 2022-10-01 to 2027-09-30.\n"
    )

    late = clashfinder("offer 410 --from 2027-10-01 --until 2028-07-01")
    expect late.exit_code == 1 and late.stdout.contains("Needs a waiver from Ash Legal")
  })
}

test "an unknown suite or a backward term is never called safe" with scenarios {
  with_files(() => {
    expect clashfinder("offer 41O --from 2040-01-01 --until 2040-12-31")
      == CommandResult { exit_code: 2, stderr: "clashfinder: no lease or option names suite 41O\n" }
    backward = clashfinder("offer 410 --from 2040-01-02 --until 2040-01-01")
    expect backward.exit_code == 2 and backward.stderr.contains("--until is before --from")
  })
}

test "files with no rows give empty reports" with scenarios {
  with_files(terms_header, options_header, () => {
    expect clashfinder("windows").stdout.ends_with("\n\nThere are no options.\n")
    expect clashfinder("suites").stdout.ends_with("\n\nThere are no suites.\n")
  })
}

test "a report warns of what could make a suite only look free" with scenarios {
  rows = [
    "C1,renewal,L3,,,,36,,,6,,,",
    "C2,renewal,C1,,,,36,,,6,,2027-01-02,",
    "A2,expansion,L1,,41O,2028-07-01,60,,,6,,,",
  ]
  with_files(options: options_header + rows.join("\n"), () => {
    expect clashfinder("windows --as-of 2027-04-02").stdout
        .lines()
        .filter(line => line.starts_with("Warning"))
      == [
        "Warning: this is a forecast. It supposes that no more notice is given before then.",
        "Warning: C2 had notice, but lapsed with C1. Is a notice missing?",
        "Warning: A2 is for suite 41O, which no lease names. Is it spelled right?",
      ]
    expect not clashfinder("windows --as-of 2027-04-01").stdout.contains("forecast")
  })
}

test "warnings come between the heading's first line and the report" with scenarios {
  options = options_header + """
    A1,renewal,L1,,,,60,,12,6,,,
    A2,expansion,L1,A1,41O,2028-08-31,6,,,6,,,
    C1,renewal,L3,,,,36,,12,6,,,
    C2,renewal,C1,,,,36,,,6,,2026-09-01,
    """
  with_files(options: options, () => {
    expect clashfinder("windows --month-end same-day --as-of 2027-01-06") == CommandResult {
      stdout: """
        As of 2027-01-06, by the same-day month-end rule.
        Warning: A2 is for suite 41O, which no lease names. Is it spelled right?
        Warning: C2 had notice, but lapsed with C1. Is a notice missing?

        Option  Tenant        Kind       Suites  Term                      Notice window             Status
        C1      Cedar Health  renewal    420     2027-04-01 to 2030-03-31  2026-03-31 to 2026-09-30  lapsed with no notice
        A1      Ash Legal     renewal    400     2028-07-01 to 2033-06-30  2027-06-30 to 2027-12-30  live, not open yet
        A2      Ash Legal     expansion  41O     2028-08-31 to 2029-02-28  up to 2028-02-29          live, open now, needs A1
        C2      Cedar Health  renewal    420     2030-04-01 to 2033-03-31  up to 2029-09-30          lapsed with C1

        """,
    }
  })
}

test "there's no warning for a lease that has ended, or for a notice that's still to come"
    with scenarios {
  rows = [
    "C1,renewal,L3,,,,36,,,6,,,",
    "C2,renewal,C1,,,,36,,,6,,2027-04-02,",
    "A2,expansion,L1,,420,2028-07-01,60,,,6,,,",
  ]
  with_files(options: options_header + rows.join("\n"), () => {
    text = clashfinder("windows").stdout
    expect text.contains("lapsed with C1") and not text.contains("Warning")
  })
}
