// What --suite-list refuses, and what it adds to the reports.
import server/scenarios { CommandResult }
import ../helpers { options_header, terms_header }
import ../main { clashfinder, sample_suites, with_files }

test "with a suite list, a misspelled lease doesn't let its suite be offered" with scenarios {
  rows = [
    "L1,Ash Legal,400,2020-01-01,2024-12-31,2019-10-01",
    "L2,Birch Design,Suite 400,2025-01-01,2029-12-31,2024-09-01",
  ]
  with_files(terms_header + rows.join("\n"), options_header, "suite\n400\n410\n", () => {
    expect clashfinder(
      "offer 400 --from 2027-02-01 --until 2028-01-31 --as-of 2027-01-04 --suite-list suites.csv"
    )
      == CommandResult {
        exit_code: 2,
        stderr: "clashfinder: terms.csv:3: the suite list doesn't have Suite 400\n",
      }
  })
}

// Each suite is named in just one place: alone or among others, by a lease that has ended, is
// running or is still to start, or by an option that has lapsed, is live, is exercised or is
// waived.
const one_of_each_lease = terms_header + """
  L1,Ash,S1,2010-01-01,2014-12-31,2009-01-01
  L2,Birch,S2;S3;S4,2025-01-01,2029-12-31,2024-01-01
  L3,Cedar,S5,2040-01-01,2044-12-31,2026-01-01
  """
const one_of_each_option = options_header + """
  E1,expansion,L1,,S6,2012-01-01,12,,,6,,,
  E2,expansion,E3,,S7;S8,2029-01-01,12,,,6,,,
  E3,expansion,L2,,S9,2028-01-01,12,,,6,,2026-01-01,
  E4,expansion,L2,,S10,2028-01-01,12,,,6,,,2026-01-01
  """

test "whichever suite the list lacks, no command prints a report" with scenarios {
  command = each("windows", "clashes", "suites", "offer S1 --from 2050-01-01 --until 2050-12-31")
  places = [2, 3, 3, 3, 4].map(line => "terms.csv:{line}")
    + [2, 3, 3, 4, 5].map(line => "options.csv:{line}")
  full_list = "suite\n" + List.filled_by(places.size, at => "S{at + 1}\n").join("")
  with_files(one_of_each_lease, one_of_each_option, full_list, () => {
    expect clashfinder("{command} --suite-list suites.csv").exit_code == 0

    for at, place in places {
      scenarios.write_file("suites.csv", full_list.replace("S{at + 1}\n", ""))
      expect clashfinder("{command} --suite-list suites.csv") == CommandResult {
        exit_code: 2,
        stderr: "clashfinder: {place}: the suite list doesn't have S{at + 1}\n",
      }
    }
  })
}

test "a suite list that's missing, wrong or empty isn't taken for no list" with scenarios {
  (file, message) = each(
    ("missing.csv", "missing.csv: no such file or folder"),
    ("repeats.csv", "repeats.csv:6: another row has the suite 400"),
    ("empty.csv", "terms.csv:2: the suite list doesn't have 400"),
  )
  with_files(() => {
    scenarios.write_file("repeats.csv", sample_suites + "400\n")
    scenarios.write_file("empty.csv", "suite\n")
    expect clashfinder("suites --suite-list {file}")
      == CommandResult { exit_code: 2, stderr: "clashfinder: {message}\n" }
  })
}

test "listed suites that are vacant come last, and the others keep their order and spelling"
    with scenarios {
  terms = terms_header + "L1,Ash Legal,4A,2023-07-01,2028-06-30,2023-03-01\n"
  options = options_header + "A1,expansion,L1,,410,2028-01-01,6,,12,6,,,\n"
  suites = "Suite,Area\n500,900\n410,1200\n4a,3000\n300,750\n"
  with_files(terms, options, suites, () => {
    expect clashfinder("suites --as-of 2027-01-04 --suite-list suites.csv") == CommandResult {
      stdout: """
        As of 2027-01-04, by the last-day month-end rule.

        Suite  Days                      Safe to offer                                         Claimed by
        4A     2027-01-04 to 2028-06-30  no                                                    Ash Legal (lease L1)
        4A     2028-07-01 onward         now                                                   nobody
        410    2027-01-04 to 2027-12-31  now                                                   nobody
        410    2028-01-01 to 2028-06-30  with waivers, or after 2027-07-01 if no notice comes  Ash Legal (expansion option A1)
        410    2028-07-01 onward         now                                                   nobody
        500    2027-01-04 onward         now                                                   nobody
        300    2027-01-04 onward         now                                                   nobody

        """,
    }
  })
}

test "offer accepts a listed suite that's vacant, and no unlisted one" with scenarios {
  rest = "--from 2028-01-01 --until 2028-12-31 --suite-list suites.csv"
  with_files(() => {
    vacant = clashfinder("offer 430 {rest}")
    expect vacant.exit_code == 0
      and vacant.stdout.ends_with("Suite 430, 2028-01-01 to 2028-12-31: safe to offer.\n")
    expect clashfinder("offer 440 {rest}") == CommandResult {
      exit_code: 2,
      stderr: "clashfinder: no lease or option names suite 440, and nor does the suite list\n",
    }
  })
}
