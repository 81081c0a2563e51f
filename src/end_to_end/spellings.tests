// Names and kinds that are typed in more than one way.
import server/scenarios { CommandResult }
import ../helpers { options_header, terms_header }
import ../main { ash_lease, clashfinder, with_files }

test "a character that can't be seen doesn't hide an option from an offer" with scenarios {
  options = options_header + "A2,expansion,L1,,420\u{200b},2028-07-01,60,,,6,,,"
  with_files(options: options, () => {
    answer = clashfinder("offer 420 --from 2028-07-01 --until 2028-12-31")
    expect answer.exit_code == 1 and answer.stdout.contains("Needs a waiver from Ash Legal")
  })
}

test "a word processor's hyphen doesn't hide a lease from an offer" with scenarios {
  rows = [
    "L1,Ash,4-100,2023-07-01,2028-06-30,2023-03-01",
    "L2,Birch,4\u{2011}100,2028-07-01,2033-06-30,2026-12-10",
  ]
  with_files(terms_header + rows.join("\n"), options_header, () => {
    answer = clashfinder("offer 4-100 --from 2029-01-01 --until 2029-12-31")
    expect answer.exit_code == 1 and answer.stdout.contains("Held by Birch (lease L2)")
  })
}

test "a Turkish name matches its capitals, and German quotes match straight ones" with scenarios {
  terms = terms_header + """
    L1,Yıldız Holding,Giriş 1,2023-07-01,2028-06-30,2023-03-01
    L2,YILDIZ HOLDING,GİRİŞ 1,2028-01-01,2032-12-31,2026-03-01
    L3,„Loft“ GmbH,410,2023-07-01,2028-06-30,2023-03-01
    L4,"\""Loft"" GmbH",410,2028-01-01,2032-12-31,2026-03-01
    """
  with_files(terms, options_header, () => {
    answer = clashfinder("offer 'Giriş 1' --from 2029-01-01 --until 2029-12-31")
    expect answer.exit_code == 1 and answer.stdout.contains("Held by Yıldız Holding (lease L2)")

    scenarios.write_file("suites.csv", "suite\ngiriş 1\n410\n")
    expect clashfinder("clashes --suite-list suites.csv --as-of 2027-01-06") == CommandResult {
      stdout: "As of 2027-01-06, by the last-day month-end rule.\n\nNo suite is promised to two tenants.\n",
    }
  })
}

test "a kind can have capitals, and is printed without them" with scenarios {
  options = options_header + """
    A1,Renewal,L1,,,,60,,12,6,,,
    A2,renewal,A1,A1,,,60,,12,6,,,
    A3,RENEWAL,L1,,,,36,,12,6,,,2023-03-01
    E1,Expansion,L1,,430,2026-01-01,,2028-06-30,,6,,2023-03-01,
    E2,renewal,E1,A1,,,60,,12,6,,,
    """
  with_files(ash_lease, options, "suite\n400\n430\n", () => {
    expect clashfinder("windows --suite-list suites.csv --as-of 2027-01-06") == CommandResult {
      stdout: """
        As of 2027-01-06, by the last-day month-end rule.

        Option  Tenant  Kind       Suites  Term                      Notice window             Status
        E1      Ash     expansion  430     2026-01-01 to 2028-06-30  up to 2025-07-01          exercised on 2023-03-01
        A1      Ash     renewal    400     2028-07-01 to 2033-06-30  2027-06-30 to 2027-12-31  live, not open yet
        A3      Ash     renewal    400     2028-07-01 to 2031-06-30  2027-06-30 to 2027-12-31  waived on 2023-03-01
        E2      Ash     renewal    430     2028-07-01 to 2033-06-30  2027-06-30 to 2027-12-31  live, not open yet, needs A1
        A2      Ash     renewal    400     2033-07-01 to 2038-06-30  2032-06-30 to 2032-12-31  live, not open yet, needs A1

        """,
    }
  })
}
