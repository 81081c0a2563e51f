// Runs the real main, and the real Python, on a simulated machine. The tests here are of a command
// that gives no report. The rest are in end_to_end/, where each subject has a file.
import tasks
import time
import server/scenarios { CommandResult, run_command }
import ./helpers { offers_header, options_header, rights_header, stray_quote_message, terms_header }

pub const sample_terms: Str = embed "../sample/terms.csv"
pub const sample_options: Str = embed "../sample/options.csv"
pub const sample_suites: Str = embed "../sample/suites.csv"

pub const ash_lease = terms_header + "L1,Ash,400,2023-07-01,2028-06-30,2023-03-01"

// Runs a test's commands on a machine that has terms.csv, options.csv and suites.csv. Each is the
// sample's unless it's given. The clock says 2027-04-01, at two in the morning UTC.
pub fn with_files(
  terms: Str = sample_terms,
  options: Str = sample_options,
  suites: Str = sample_suites,
  scene: fn(),
) {
  now = time.parse("2027-04-01T02:00:00Z") else panic("that's a time")
  files: List<(Str, [u8])> = [
    ("terms.csv", terms),
    ("options.csv", options),
    ("suites.csv", suites),
  ]
  scenarios.run(main, autostart: false, files: files, () => {
    expect tasks.sleep(now - Clock.now()) == :woke and Clock.now() >= now
    scene()
  })
}

pub fn clashfinder(arguments: Str, zone_rule: Str = "UTC") -> CommandResult {
  run_command("TZ={zone_rule} {arguments} --terms terms.csv --options options.csv")
}

test "a mistake in the terms file is reported with that file's name" with scenarios {
  terms = terms_header + "L1,Ash,400,2023-07-01,2023-06-30,2023-03-01"
  with_files(terms, () => {
    expect clashfinder("suites") == CommandResult {
      exit_code: 2,
      stderr: "clashfinder: terms.csv:2: the term ends before it starts, on 2023-07-01\n",
    }
  })
}

test "input that can't be used gives no report" with scenarios {
  options = options_header + "\nA1,renewal,L9,,,,60,,,6,,,\n"
  with_files(options: options, () => {
    expect clashfinder("windows") == CommandResult {
      exit_code: 2,
      stderr: "clashfinder: options.csv:3: no lease or option has the id L9\n",
    }

    expect run_command("windows --terms x --options options.csv")
      == CommandResult { exit_code: 2, stderr: "clashfinder: x: no such file or folder\n" }
    expect clashfinder("windows --as-of {each("2027-02-30", "0000-01-01")}").exit_code == 2
  })
}

test "a character that can't be seen doesn't hide an option from an offer" with scenarios {
  options = options_header + "A2,expansion,L1,,420\u{200b},2028-07-01,60,,,6,,,"
  with_files(options: options, () => {
    answer = clashfinder("offer 420 --from 2028-07-01 --until 2028-12-31")
    expect answer.exit_code == 1 and answer.stdout.contains("Needs a waiver from Ash Legal")
  })
}

test "ditto marks in a column of notes don't hide a lease from an offer" with scenarios {
  terms = """
    id,tenant,suites,start,end,signed,notes
    L1,Ash,400,2023-07-01,2028-06-30,2023-03-01,paid up
    L2,Birch,410,2022-10-01,2027-09-30,2022-06-15,"
    L3,Cedar,400,2028-07-01,2033-06-30,2026-12-10,"
    """
  with_files(terms, options_header, () => {
    expect clashfinder("offer 400 --from 2029-01-01 --until 2029-12-31")
      == stray_quote_at("terms.csv:3")
  })
}

test "a second file for the same option is refused, and doesn't replace the first" with scenarios {
  with_files(options: options_header, () => {
    scenarios.write_file("more.csv", sample_options)
    answer = clashfinder("offer 400 --from 2029-01-01 --until 2029-12-31 --options more.csv")
    expect answer.exit_code == 2 and answer.stderr.contains("--options was given twice")
  })
}

test "a word processor's hyphen doesn't hide a lease from an offer" with scenarios {
  rows = [
    "L1,Ash,4-100,2023-07-01,2028-06-30,2023-03-01",
    "L2,Birch,4\u{2011}100,2028-07-01,2033-06-30,2026-12-10",
  ]
  with_files(terms_header + rows.join("\n"), options_header, () => {
    answer = clashfinder("offer 4-100 --from 2029-01-01 --until 2029-12-31")
    expect answer.exit_code == 1 and answer.stdout.contains("Held by Birch (lease L2)")
  })
}

test "ditto marks don't hide a lease whose dates have a time of midnight" with scenarios {
  terms = """
    id,tenant,suites,start,end,signed,notes
    L2,Birch,410,2022-10-01 00:00:00,2027-09-30 00:00:00,2022-06-15 00:00:00,"
    L3,Cedar,420,2022-04-01 00:00:00,2029-03-31 00:00:00,2021-12-10 00:00:00,"
    """
  with_files(terms, options_header, "suite\n410\n420\n", () => {
    answer = clashfinder("offer 420 --from 2027-04-01 --until 2028-01-01 --suite-list suites.csv")
    expect answer == stray_quote_at("terms.csv:2")
  })
}

fn stray_quote_at(place: Str) -> CommandResult {
  CommandResult { exit_code: 2, stderr: "clashfinder: {place}: {stray_quote_message}\n" }
}

test "ordinary notes of two lines aren't taken for stray quotes" with scenarios {
  terms = """
    id,tenant,suites,start,end,signed,notes
    L1,Ash,400,2023-07-01,2028-06-30,2023-03-01,"Rent review, 2025-07-01, 3%, agreed
    Parking, 4 bays, level 2, reserved"
    """
  offers = """
    right,suite,sent,declined,notes
    R1,410,2026-12-01,,"Called Pat, 2026-12-03, no answer, left word
    Emailed, no reply"
    """
  files = "--suite-list suites.csv --first-offers offers.csv"
  options = rights_header + "R1,first-offer,L1,,410,2023-07-01,60,,,,,,,10,90\n"
  suites = "suite,notes\n410,\"Corner unit,\nnorth side\"\n400,\n"
  with_files(terms, options, suites, () => {
    scenarios.write_file("offers.csv", offers)
    expect clashfinder("offer 410 --from 2027-04-01 --until 2028-01-01 {files} --as-of 2027-01-06")
      == CommandResult {
        stdout: """
          As of 2027-01-06, by the last-day month-end rule.

          Suite 410, 2027-04-01 to 2028-01-01: safe to offer if signed by 2027-03-11.
            Cleared by Ash (first-offer right R1) through 2027-03-11.

          """,
      }
  })
}

test "a real note is refused if two of its row's lines have a whole row's commas" with scenarios {
  terms = """
    id,tenant,suites,start,end,signed,notes
    L1,Ash,400,2023-07-01,2028-06-30,2023-03-01,"Parking:
    bays 1, 2, 3, 4, 5, 6, 7"
    """
  with_files(terms, options_header, () => {
    expect clashfinder("suites --as-of 2027-01-06") == stray_quote_at("terms.csv:2")
  })
}

test "ditto marks don't hide a lease when the row above has a real note of two lines"
    with scenarios {
  terms = """
    id,tenant,address,suites,start,end,signed,notes
    L2,Birch,"1 Main St
    Boston",410,2022-10-01,2027-09-30,2022-06-15,"
    L3,Cedar,,420,2022-04-01,2029-03-31,2021-12-10,"
    """
  with_files(terms, options_header, "suite\n410\n420\n", () => {
    answer = clashfinder("offer 420 --from 2027-04-01 --until 2028-01-01 --suite-list suites.csv")
    expect answer == stray_quote_at("terms.csv:2")
  })
}

test "a Turkish name matches its capitals, and German quotes match straight ones" with scenarios {
  terms = terms_header + """
    L1,Yıldız Holding,Giriş 1,2023-07-01,2028-06-30,2023-03-01
    L2,YILDIZ HOLDING,GİRİŞ 1,2028-01-01,2032-12-31,2026-03-01
    L3,„Loft“ GmbH,410,2023-07-01,2028-06-30,2023-03-01
    L4,"\""Loft"" GmbH",410,2028-01-01,2032-12-31,2026-03-01
    """
  with_files(terms, options_header, () => {
    answer = clashfinder("offer 'Giriş 1' --from 2029-01-01 --until 2029-12-31")
    expect answer.exit_code == 1 and answer.stdout.contains("Held by Yıldız Holding (lease L2)")

    scenarios.write_file("suites.csv", "suite\ngiriş 1\n410\n")
    expect clashfinder("clashes --suite-list suites.csv --as-of 2027-01-06") == CommandResult {
      stdout: "As of 2027-01-06, by the last-day month-end rule.\n\nNo suite is promised to two tenants.\n",
    }
  })
}

test "a kind can have capitals, and is printed without them" with scenarios {
  options = options_header + """
    A1,Renewal,L1,,,,60,,12,6,,,
    A2,renewal,A1,A1,,,60,,12,6,,,
    A3,RENEWAL,L1,,,,36,,12,6,,,2023-03-01
    E1,Expansion,L1,,430,2026-01-01,,2028-06-30,,6,,2023-03-01,
    E2,renewal,E1,A1,,,60,,12,6,,,
    """
  with_files(ash_lease, options, "suite\n400\n430\n", () => {
    expect clashfinder("windows --suite-list suites.csv --as-of 2027-01-06") == CommandResult {
      stdout: """
        As of 2027-01-06, by the last-day month-end rule.

        Option  Tenant  Kind       Suites  Term                      Notice window             Status
        E1      Ash     expansion  430     2026-01-01 to 2028-06-30  up to 2025-07-01          exercised on 2023-03-01
        A1      Ash     renewal    400     2028-07-01 to 2033-06-30  2027-06-30 to 2027-12-31  live, not open yet
        A3      Ash     renewal    400     2028-07-01 to 2031-06-30  2027-06-30 to 2027-12-31  waived on 2023-03-01
        E2      Ash     renewal    430     2028-07-01 to 2033-06-30  2027-06-30 to 2027-12-31  live, not open yet, needs A1
        A2      Ash     renewal    400     2033-07-01 to 2038-06-30  2032-06-30 to 2032-12-31  live, not open yet, needs A1

        """,
    }
  })
}
