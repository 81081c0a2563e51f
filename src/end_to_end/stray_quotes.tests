// Ditto marks that would hide a row, and real notes of several lines.
import server/scenarios { CommandResult }
import ../helpers { options_header, rights_header, stray_quote_message }
import ../main { clashfinder, with_files }

fn stray_quote_at(place: Str) -> CommandResult {
  CommandResult { exit_code: 2, stderr: "clashfinder: {place}: {stray_quote_message}\n" }
}

test "ditto marks in a column of notes don't hide a lease from an offer" with scenarios {
  terms = """
    id,tenant,suites,start,end,signed,notes
    L1,Ash,400,2023-07-01,2028-06-30,2023-03-01,paid up
    L2,Birch,410,2022-10-01,2027-09-30,2022-06-15,"
    L3,Cedar,400,2028-07-01,2033-06-30,2026-12-10,"
    """
  with_files(terms, options_header, () => {
    expect clashfinder("offer 400 --from 2029-01-01 --until 2029-12-31")
      == stray_quote_at("terms.csv:3")
  })
}

test "ditto marks don't hide a lease whose dates have a time of midnight" with scenarios {
  terms = """
    id,tenant,suites,start,end,signed,notes
    L2,Birch,410,2022-10-01 00:00:00,2027-09-30 00:00:00,2022-06-15 00:00:00,"
    L3,Cedar,420,2022-04-01 00:00:00,2029-03-31 00:00:00,2021-12-10 00:00:00,"
    """
  with_files(terms, options_header, "suite\n410\n420\n", () => {
    answer = clashfinder("offer 420 --from 2027-04-01 --until 2028-01-01 --suite-list suites.csv")
    expect answer == stray_quote_at("terms.csv:2")
  })
}

test "ditto marks don't hide a lease when the row above has a real note of two lines"
    with scenarios {
  terms = """
    id,tenant,address,suites,start,end,signed,notes
    L2,Birch,"1 Main St
    Boston",410,2022-10-01,2027-09-30,2022-06-15,"
    L3,Cedar,,420,2022-04-01,2029-03-31,2021-12-10,"
    """
  with_files(terms, options_header, "suite\n410\n420\n", () => {
    answer = clashfinder("offer 420 --from 2027-04-01 --until 2028-01-01 --suite-list suites.csv")
    expect answer == stray_quote_at("terms.csv:2")
  })
}

test "ordinary notes of two lines aren't taken for stray quotes" with scenarios {
  terms = """
    id,tenant,suites,start,end,signed,notes
    L1,Ash,400,2023-07-01,2028-06-30,2023-03-01,"Rent review, 2025-07-01, 3%, agreed
    Parking, 4 bays, level 2, reserved"
    """
  offers = """
    right,suite,sent,declined,notes
    R1,410,2026-12-01,,"Called Pat, 2026-12-03, no answer, left word
    Emailed, no reply"
    """
  files = "--suite-list suites.csv --first-offers offers.csv"
  options = rights_header + "R1,first-offer,L1,,410,2023-07-01,60,,,,,,,10,90\n"
  suites = "suite,notes\n410,\"Corner unit,\nnorth side\"\n400,\n"
  with_files(terms, options, suites, () => {
    scenarios.write_file("offers.csv", offers)
    expect clashfinder("offer 410 --from 2027-04-01 --until 2028-01-01 {files} --as-of 2027-01-06")
      == CommandResult {
        stdout: """
          As of 2027-01-06, by the last-day month-end rule.

          Suite 410, 2027-04-01 to 2028-01-01: safe to offer if signed by 2027-03-11.
            Cleared by Ash (first-offer right R1) through 2027-03-11.

          """,
      }
  })
}

test "a real note is refused if two of its row's lines have a whole row's commas" with scenarios {
  terms = """
    id,tenant,suites,start,end,signed,notes
    L1,Ash,400,2023-07-01,2028-06-30,2023-03-01,"Parking:
    bays 1, 2, 3, 4, 5, 6, 7"
    """
  with_files(terms, options_header, () => {
    expect clashfinder("suites --as-of 2027-01-06") == stray_quote_at("terms.csv:2")
  })
}
