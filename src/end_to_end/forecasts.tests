// Which day is today, and how `offer` checks a later --as-of against it.
import server/scenarios { CommandResult }
import ../helpers { options_header, terms_header }
import ../main { clashfinder, with_files }
import ./rights { ash_right, offer_of_410, rights_file, run_with_holder_offers, three_leases }

test "a window's last day ends at the user's own midnight" with scenarios {
  with_files(() => {
    expect clashfinder("windows").stdout.contains("2027-03-31  lapsed with no notice")
    expect clashfinder("windows", zone_rule: "EST5").stdout.contains("2027-03-31  live, open now")
  })
}

test "today isn't guessed if the time zone is unknown" with scenarios {
  with_files(() => {
    answer = clashfinder("suites", zone_rule: "Nowhere/Town")
    expect answer.exit_code == 2 and answer.stdout == ""
  })
}

test "an offer for tomorrow isn't safe until the user's own midnight" with scenarios {
  offer = "offer 410 --from 2027-10-01 --until 2028-06-30 --as-of 2027-04-01"
  with_files(() => {
    expect clashfinder(offer).exit_code == 0
    early = clashfinder(offer, zone_rule: "EST5")
    expect early.exit_code == 1 and early.stdout.contains("not safe today")
  })
}

// The lease of 400 ends on 2060-12-31, and its renewal is live through 2060-06-30.
const distant_lease = terms_header + "L1,Ash Legal,400,2021-01-01,2060-12-31,2020-09-01\n"
const distant_renewal = options_header + "A1,renewal,L1,,,,60,,12,6,,,\n"

const forecast_heading = """
  As of 2060-07-01, by the last-day month-end rule.
  Warning: this is a forecast. It supposes that no more notice is given before then.


  """

test "a forecast doesn't call an offer safe while an option is live today" with scenarios {
  with_files(distant_lease, distant_renewal, () => {
    expect clashfinder("offer 400 --from 2061-01-01 --until 2063-12-31 --as-of 2060-07-01")
      == CommandResult {
        exit_code: 1,
        stdout: forecast_heading
          + "Suite 400, 2061-01-01 to 2063-12-31: not safe today, but would be on 2060-07-01 if no notice comes.\n",
      }
  })
}

test "a forecast of an offer that's safe today too, or isn't safe even then, is a usual report"
    with scenarios {
  with_files(distant_lease, distant_renewal, () => {
    expect clashfinder("offer 400 --from 2066-01-01 --until 2068-12-31 --as-of 2060-07-01")
      == CommandResult {
        stdout: forecast_heading + "Suite 400, 2066-01-01 to 2068-12-31: safe to offer.\n",
      }

    held = clashfinder("offer 400 --from 2061-01-01 --until 2063-12-31 --as-of 2060-06-30")
    expect held.exit_code == 1
      and held.stdout.ends_with("(renewal option A1), live through 2060-06-30.\n")
  })
}

test "a forecast passes an offer only if its right is cleared today too" with scenarios {
  forecast = "{offer_of_410} --as-of 2027-04-02"
  with_files(three_leases, rights_file([ash_right]), () => {
    waiting = run_with_holder_offers(forecast, ["R1,410,2027-03-22,"])
    expect waiting.exit_code == 1
      and waiting.stdout.ends_with(
        "not safe today, but would be on 2027-04-02 if no notice comes.\n"
      )

    cleared = run_with_holder_offers(forecast, ["R1,410,2027-03-21,"])
    expect cleared.exit_code == 0 and cleared.stdout.contains("if signed by 2027-06-29.")

    expired = clashfinder("{offer_of_410} --as-of 2032-01-01")
    expect expired.exit_code == 1 and expired.stdout.contains("not safe today")
  })
}
