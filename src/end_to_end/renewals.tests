// Which row a renewal goes under, and what it then holds.
import server/scenarios { CommandResult }
import ../helpers { options_header }
import ../main { ash_lease, clashfinder, sample_terms, with_files }

test "space taken by expansion is renewed only by its own row, as README.md shows" with scenarios {
  options = options_header
    + "A1,renewal,L1,,,,60,,12,6,,,\n"
    + "E1,expansion,L1,,430,2026-01-01,,2028-06-30,12,6,,2025-05-01,\n"
  offer = "offer 430 --from 2028-07-01 --until 2033-06-30"
  with_files(options: options, () => {
    expect clashfinder(offer).stdout.ends_with("safe to offer.\n")

    scenarios.write_file("options.csv", options + "E2,renewal,E1,A1,,,60,,12,6,,,\n")
    expect clashfinder(offer).stdout.ends_with("(renewal option E2), live through 2027-12-31.\n")
  })
}

test "a second renewal that's put under the lease doesn't free its own years" with scenarios {
  first = options_header + "A1,renewal,L1,,,,60,,12,6,,,\n"
  offer =
    "offer 400 --from 2033-07-01 --until 2038-06-30 --as-of {each("2027-01-06", "2020-01-01")}"
  options = first + "A2,renewal,L1,A1,,,60,,12,6,,,\n"
  with_files(ash_lease, options, () => {
    expect clashfinder(offer) == CommandResult {
      exit_code: 2,
      stderr: "clashfinder: options.csv:3: A2 depends on A1, which renews the same suite and doesn't end before A2 starts. It belongs under A1\n",
    }

    scenarios.write_file("options.csv", first + "A2,renewal,A1,A1,,,60,,12,6,,,\n")
    answer = clashfinder(offer)
    expect answer.exit_code == 1 and answer.stdout.contains("waiver from Ash (renewal option A2)")
  })
}

test "a second renewal that depends on the first only through an expansion is accepted"
    with scenarios {
  options = options_header + """
    A1,renewal,L1,,,,60,,12,6,,,
    E1,expansion,L1,A1,410,2028-07-01,60,,12,6,,,
    A2,renewal,L1,E1,,,36,,9,3,,,
    """
  with_files(options: options, () => {
    expect clashfinder("windows --as-of 2027-01-06") == CommandResult {
      stdout: """
        As of 2027-01-06, by the last-day month-end rule.

        Option  Tenant     Kind       Suites  Term                      Notice window             Status
        A1      Ash Legal  renewal    400     2028-07-01 to 2033-06-30  2027-06-30 to 2027-12-31  live, not open yet
        E1      Ash Legal  expansion  410     2028-07-01 to 2033-06-30  2027-07-01 to 2028-01-01  live, not open yet, needs A1
        A2      Ash Legal  renewal    400     2028-07-01 to 2031-06-30  2027-09-30 to 2028-03-31  live, not open yet, needs E1

        """,
    }
  })
}

test "following the advice for a late notice keeps the next renewal live" with scenarios {
  next_renewal = "C2,renewal,C1,,,,36,,,6,,,\n"
  options = options_header + "C1,renewal,L3,,,,36,,,6,,2026-10-05,\n" + next_renewal
  with_files(options: options, () => {
    expect clashfinder("suites").stderr.ends_with("replace this row with a lease of the same id\n")

    scenarios.write_file("options.csv", options_header + next_renewal)
    late_lease = "C1,Cedar Health,420,2027-04-01,2030-03-31,2021-12-10\n"
    scenarios.write_file("terms.csv", sample_terms + late_lease)
    answer = clashfinder("offer 420 --from 2031-01-01 --until 2031-12-31")
    expect answer.exit_code == 1 and answer.stdout.contains("Cedar Health (renewal option C2)")
  })
}
