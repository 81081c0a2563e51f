// Runs the real main, and the real Python, on a simulated machine. The tests here are of a command
// that gives no report. The rest are in end_to_end/, where each subject has a file.
import tasks
import time
import server/scenarios { CommandResult, run_command }
import ./helpers { options_header, terms_header }

pub const sample_terms: Str = embed "../sample/terms.csv"
pub const sample_options: Str = embed "../sample/options.csv"
pub const sample_suites: Str = embed "../sample/suites.csv"

pub const ash_lease = terms_header + "L1,Ash,400,2023-07-01,2028-06-30,2023-03-01"

// Runs a test's commands on a machine that has terms.csv, options.csv and suites.csv. Each is the
// sample's unless it's given. The clock says 2027-04-01, at two in the morning UTC.
pub fn with_files(
  terms: Str = sample_terms,
  options: Str = sample_options,
  suites: Str = sample_suites,
  scene: fn(),
) {
  now = time.parse("2027-04-01T02:00:00Z") else panic("that's a time")
  files: List<(Str, [u8])> = [
    ("terms.csv", terms),
    ("options.csv", options),
    ("suites.csv", suites),
  ]
  scenarios.run(main, autostart: false, files: files, () => {
    expect tasks.sleep(now - Clock.now()) == :woke and Clock.now() >= now
    scene()
  })
}

pub fn clashfinder(arguments: Str, zone_rule: Str = "UTC") -> CommandResult {
  run_command("TZ={zone_rule} {arguments} --terms terms.csv --options options.csv")
}

test "a mistake in the terms file is reported with that file's name" with scenarios {
  terms = terms_header + "L1,Ash,400,2023-07-01,2023-06-30,2023-03-01"
  with_files(terms, () => {
    expect clashfinder("suites") == CommandResult {
      exit_code: 2,
      stderr: "clashfinder: terms.csv:2: the term ends before it starts, on 2023-07-01\n",
    }
  })
}

test "input that can't be used gives no report" with scenarios {
  options = options_header + "\nA1,renewal,L9,,,,60,,,6,,,\n"
  with_files(options: options, () => {
    expect clashfinder("windows") == CommandResult {
      exit_code: 2,
      stderr: "clashfinder: options.csv:3: no lease or option has the id L9\n",
    }

    expect run_command("windows --terms x --options options.csv")
      == CommandResult { exit_code: 2, stderr: "clashfinder: x: no such file or folder\n" }
    expect clashfinder("windows --as-of {each("2027-02-30", "0000-01-01")}").exit_code == 2
  })
}

test "a second file for the same option is refused, and doesn't replace the first" with scenarios {
  with_files(options: options_header, () => {
    scenarios.write_file("more.csv", sample_options)
    answer = clashfinder("offer 400 --from 2029-01-01 --until 2029-12-31 --options more.csv")
    expect answer.exit_code == 2 and answer.stderr.contains("--options was given twice")
  })
}
