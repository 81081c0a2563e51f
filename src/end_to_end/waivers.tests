// Waivers that follow a notice, and dates that come before their grant.
import server/scenarios { CommandResult }
import ../helpers { options_header, rights_header, terms_header }
import ../main { ash_lease, clashfinder, with_files }

const two_leases = terms_header + """
  L1,Ash Legal,400,2022-10-01,2027-09-30,2022-06-15
  L2,Birch Design,410,2022-10-01,2027-09-30,2022-08-01
  """

// A2 had notice on 2026-10-15, while it still needed A1, and was waived on 2026-11-02.
fn waived_after_notice(notice_of_a1: Str = "") -> Text {
  options_header + """
    A1,renewal,L1,,,,60,,12,6,,{notice_of_a1},
    A2,expansion,L1,A1,410,2027-10-01,60,,12,6,,2026-10-15,2026-11-02
    A3,renewal,A2,,,,36,,12,6,,,
    """
}

test "the waiver that an offer asks for can be entered after a notice" with scenarios {
  offer = "offer 410 --from 2027-10-01 --until 2035-09-30"
  with_files(two_leases, waived_after_notice(), () => {
    expect clashfinder("{offer} --as-of 2026-11-02") == CommandResult {
      stdout: """
        As of 2026-11-02, by the last-day month-end rule.

        Suite 410, 2027-10-01 to 2035-09-30: safe to offer.

        """,
    }

    expect clashfinder("{offer} --as-of 2026-11-01").stdout
      .contains("Needs a waiver from Ash Legal (expansion option A2)")
  })
}

test "a report for a day before the waiver still shows the notice" with scenarios {
  with_files(two_leases, waived_after_notice(), () => {
    expect clashfinder("windows --as-of 2026-11-01") == CommandResult {
      stdout: """
        As of 2026-11-01, by the last-day month-end rule.

        Option  Tenant     Kind       Suites  Term                      Notice window             Status
        A1      Ash Legal  renewal    400     2027-10-01 to 2032-09-30  2026-09-30 to 2027-03-31  live, open now
        A2      Ash Legal  expansion  410     2027-10-01 to 2032-09-30  2026-10-01 to 2027-04-01  live, notice given on 2026-10-15, needs A1
        A3      Ash Legal  renewal    410     2032-10-01 to 2035-09-30  2031-09-30 to 2032-03-31  live, not open yet, needs A2

        """,
    }
  })
}

test "a later notice doesn't bring back an option that was waived" with scenarios {
  options = waived_after_notice(notice_of_a1: "2026-11-03")
  with_files(two_leases, options, () => {
    expect clashfinder("windows --as-of 2027-01-04") == CommandResult {
      stdout: """
        As of 2027-01-04, by the last-day month-end rule.

        Option  Tenant     Kind       Suites  Term                      Notice window             Status
        A1      Ash Legal  renewal    400     2027-10-01 to 2032-09-30  2026-09-30 to 2027-03-31  exercised on 2026-11-03
        A2      Ash Legal  expansion  410     2027-10-01 to 2032-09-30  2026-10-01 to 2027-04-01  waived on 2026-11-02
        A3      Ash Legal  renewal    410     2032-10-01 to 2035-09-30  2031-09-30 to 2032-03-31  lapsed with A2

        """,
    }
  })
}

test "a waiver of a firm option is refused, even in a report for an earlier day" with scenarios {
  options = waived_after_notice(notice_of_a1: "2026-11-02")
  with_files(two_leases, options, () => {
    expect clashfinder("windows --as-of 2026-10-01") == CommandResult {
      exit_code: 2,
      stderr: "clashfinder: options.csv:3: the option is already firm on 2026-11-02, so no waiver can undo it\n",
    }
  })
}

test "a waiver ends its own option's warning of a missing notice, and no other's" with scenarios {
  rows = [
    "C1,renewal,L3,,,,36,,,6,,,",
    "C2,renewal,C1,,,,36,,,6,,2026-09-01,2027-01-02",
    "C3,renewal,C2,,,,36,,,6,,2026-09-01,",
  ]
  second = "Warning: C2 had notice, but lapsed with C1. Is a notice missing?\n"
  third = "Warning: C3 had notice, but lapsed with C2. Is a notice missing?\n"
  with_files(options: options_header + rows.join("\n"), () => {
    expect clashfinder("windows --as-of 2027-01-01").stdout.contains("rule.\n{second}{third}\n")
    expect clashfinder("windows --as-of 2027-01-02").stdout.contains("rule.\n{third}\n")
  })
}

test "a mistyped year doesn't free a suite" with scenarios {
  (row, message) = each(
    ("A1,renewal,L1,,,,60,,12,6,,,2017-01-05,,", "the waiver on 2017-01-05 is dated before"),
    ("A1,renewal,L1,,,,60,,,6,,2017-01-05,,,", "the notice on 2017-01-05 is dated before"),
    ("A1,renewal,L1,,,,60,,12,6,,2017-07-01,,,", "the notice on 2017-07-01 is dated before"),
    (
      "R1,first-offer,L1,,400,2013-07-01,,2020-06-30,,,,,,10,",
      "the term ends on 2020-06-30, before",
    ),
  )
  date = each("2027-01-06", "2010-01-01")
  with_files(ash_lease, rights_header + row, () => {
    expect clashfinder("offer 400 --from 2028-07-01 --until 2030-06-30 --as-of {date}")
      == CommandResult {
        exit_code: 2,
        stderr: "clashfinder: options.csv:2: {message} the grant on 2023-03-01\n",
      }
  })
}
