// Which rows `suites --min-days` joins, and which it has to keep.
import server/scenarios { CommandResult }
import ../helpers { options_header, rights_header, terms_header }
import ../main { clashfinder, with_files }
import ./rights {
  ash_right, declined_by_cedar, offer_of_410, rights_file, run_with_holder_offers, three_leases,
  unanswered_by_ash,
}

// Suite 400 is empty for the 31 days of January 2027, and 410 is unclaimed for 30 of July 2028.
const leases_with_gaps = terms_header + """
  L1,Ash,400,2022-01-01,2026-12-31,2021-09-01
  L2,Birch,400,2027-02-01,2032-01-31,2026-01-15
  L3,Cedar,410,2023-01-01,2027-06-30,2022-08-01
  """
const options_with_gaps = options_header + """
  C1,renewal,L3,,,,12,,12,6,,,
  B1,expansion,L2,,410,2028-07-31,,2032-01-31,12,6,,,
  """

test "no rows are joined without --min-days, or with 1" with scenarios {
  flag = each("--min-days 1", "")
  with_files(leases_with_gaps, options_with_gaps, () => {
    expect clashfinder("suites {flag} --as-of 2026-03-01") == CommandResult {
      stdout: """
        As of 2026-03-01, by the last-day month-end rule.

        Suite  Days                      Safe to offer                                         Claimed by
        400    2026-03-01 to 2026-12-31  no                                                    Ash (lease L1)
        400    2027-01-01 to 2027-01-31  now                                                   nobody
        400    2027-02-01 to 2032-01-31  no                                                    Birch (lease L2)
        400    2032-02-01 onward         now                                                   nobody
        410    2026-03-01 to 2027-06-30  no                                                    Cedar (lease L3)
        410    2027-07-01 to 2028-06-30  with waivers, or after 2026-12-31 if no notice comes  Cedar (renewal option C1)
        410    2028-07-01 to 2028-07-30  now                                                   nobody
        410    2028-07-31 to 2032-01-31  with waivers, or after 2028-01-31 if no notice comes  Birch (expansion option B1)
        410    2032-02-01 onward         now                                                   nobody

        """,
    }
  })
}

test "a row of just --min-days days stays, and one of a day less is joined" with scenarios {
  with_files(leases_with_gaps, options_with_gaps, () => {
    expect clashfinder("suites --min-days 31 --as-of 2026-03-01") == CommandResult {
      stdout: """
        As of 2026-03-01, by the last-day month-end rule.

        Suite  Days                      Safe to offer                                         Claimed by
        400    2026-03-01 to 2026-12-31  no                                                    Ash (lease L1)
        400    2027-01-01 to 2027-01-31  now                                                   nobody
        400    2027-02-01 to 2032-01-31  no                                                    Birch (lease L2)
        400    2032-02-01 onward         now                                                   nobody
        410    2026-03-01 to 2027-06-30  no                                                    Cedar (lease L3)
        410    2027-07-01 to 2028-07-30  with waivers, or after 2026-12-31 if no notice comes  Cedar (renewal option C1)
        410    2028-07-31 to 2032-01-31  with waivers, or after 2028-01-31 if no notice comes  Birch (expansion option B1)
        410    2032-02-01 onward         now                                                   nobody

        """,
    }
  })
}

test "a fit-out gap joins the lease before it" with scenarios {
  with_files(leases_with_gaps, options_with_gaps, () => {
    expect clashfinder("suites --min-days 32 --as-of 2026-03-01") == CommandResult {
      stdout: """
        As of 2026-03-01, by the last-day month-end rule.

        Suite  Days                      Safe to offer                                         Claimed by
        400    2026-03-01 to 2027-01-31  no                                                    Ash (lease L1)
        400    2027-02-01 to 2032-01-31  no                                                    Birch (lease L2)
        400    2032-02-01 onward         now                                                   nobody
        410    2026-03-01 to 2027-06-30  no                                                    Cedar (lease L3)
        410    2027-07-01 to 2028-07-30  with waivers, or after 2026-12-31 if no notice comes  Cedar (renewal option C1)
        410    2028-07-31 to 2032-01-31  with waivers, or after 2028-01-31 if no notice comes  Birch (expansion option B1)
        410    2032-02-01 onward         now                                                   nobody

        """,
    }
  })
}

test "--min-days can be longer than the calendar" with scenarios {
  with_files(leases_with_gaps, options_with_gaps, () => {
    expect clashfinder("suites --min-days {Int.max_value()} --as-of 2026-03-01").stdout
      .ends_with("""
        400    2026-03-01 onward  no             Ash (lease L1)
        410    2026-03-01 onward  no             Cedar (lease L3)

        """)
  })
}

test "each suite's first row stays, however short it is" with scenarios {
  terms = terms_header + """
    L1,Ash,400,2021-04-01,2026-03-20,2020-12-01
    L2,Birch,400,2026-05-01,2031-04-30,2026-01-15
    L3,Cedar,410,2026-03-16,2028-03-15,2026-01-20
    """
  with_files(terms, options_header, () => {
    expect clashfinder("suites --min-days 90 --as-of 2026-03-01") == CommandResult {
      stdout: """
        As of 2026-03-01, by the last-day month-end rule.

        Suite  Days                      Safe to offer  Claimed by
        400    2026-03-01 to 2026-04-30  no             Ash (lease L1)
        400    2026-05-01 to 2031-04-30  no             Birch (lease L2)
        400    2031-05-01 onward         now            nobody
        410    2026-03-01 to 2026-03-15  now            nobody
        410    2026-03-16 to 2028-03-15  no             Cedar (lease L3)
        410    2028-03-16 onward         now            nobody

        """,
    }
  })
}

test "a joined row keeps its claims, and columns fit the rows that are printed" with scenarios {
  terms = terms_header + """
    L1,Ash,400,2022-01-01,2026-11-30,2021-09-01
    L2,Birch,410,2020-01-01,2026-12-31,2019-10-01
    L3,Cedar,410,2027-02-15,2032-02-14,2021-06-01
    """
  right = "R1,first-offer,L1,,410,2022-01-01,,2026-11-30,,,,,,10,90"
  with_files(terms, rights_header + right, () => {
    expect clashfinder("suites --min-days 60 --as-of 2026-03-01") == CommandResult {
      stdout: """
        As of 2026-03-01, by the last-day month-end rule.

        Suite  Days                      Safe to offer  Claimed by
        400    2026-03-01 to 2026-11-30  no             Ash (lease L1)
        400    2026-12-01 onward         now            nobody
        410    2026-03-01 to 2027-02-14  no             Birch (lease L2), Ash (first-offer right R1)
        410    2027-02-15 to 2032-02-14  no             Cedar (lease L3)
        410    2032-02-15 onward         now            nobody

        """,
    }
  })
}

test "--min-days doesn't call a suite free during a short lease or option" with scenarios {
  terms = terms_header + """
    L1,Ash,400,2027-01-01,2027-01-31,2026-01-15
    L2,Birch,410,2022-01-01,2026-06-30,2021-09-01
    """
  options = options_header + "B1,expansion,L2,,410,2027-01-01,1,,,6,,,"
  with_files(terms, options, () => {
    expect clashfinder("suites --min-days 60 --as-of 2026-03-01") == CommandResult {
      stdout: """
        As of 2026-03-01, by the last-day month-end rule.

        Suite  Days                      Safe to offer                                         Claimed by
        400    2026-03-01 to 2026-12-31  now                                                   nobody
        400    2027-01-01 to 2027-01-31  no                                                    Ash (lease L1)
        400    2027-02-01 onward         now                                                   nobody
        410    2026-03-01 to 2026-06-30  no                                                    Birch (lease L2)
        410    2026-07-01 to 2026-12-31  now                                                   nobody
        410    2027-01-01 to 2027-01-31  with waivers, or after 2026-07-01 if no notice comes  Birch (expansion option B1)
        410    2027-02-01 onward         now                                                   nobody

        """,
    }
  })
}

test "a short lease that stays takes in the gap after it" with scenarios {
  terms = terms_header + """
    L1,Ash Legal,400,2027-06-01,2027-06-30,2026-11-15
    L2,Birch Design,400,2027-07-15,2032-07-14,2026-12-01
    """
  with_files(terms, options_header, () => {
    expect clashfinder("suites --min-days 60 --as-of 2027-01-06") == CommandResult {
      stdout: """
        As of 2027-01-06, by the last-day month-end rule.

        Suite  Days                      Safe to offer  Claimed by
        400    2027-01-06 to 2027-05-31  now            nobody
        400    2027-06-01 to 2027-07-14  no             Ash Legal (lease L1)
        400    2027-07-15 to 2032-07-14  no             Birch Design (lease L2)
        400    2032-07-15 onward         now            nobody

        """,
    }
  })
}

test "a joined row doesn't leave out a waiver" with scenarios {
  options = options_header + """
    A1,renewal,L1,,,,60,,12,6,,,
    B1,expansion,L2,,400,2033-06-01,2,,,72,,,
    """
  terms = terms_header + """
    L1,Ash,400,2023-07-01,2028-06-30,2023-03-01
    L2,Birch,410,2022-10-01,2035-09-30,2022-06-15
    """
  with_files(terms, options, () => {
    expect clashfinder("suites --min-days 90 --as-of 2027-01-06") == CommandResult {
      stdout: """
        As of 2027-01-06, by the last-day month-end rule.

        Suite  Days                      Safe to offer                                         Claimed by
        400    2027-01-06 to 2028-06-30  no                                                    Ash (lease L1)
        400    2028-07-01 to 2033-05-31  with waivers, or after 2027-12-31 if no notice comes  Ash (renewal option A1)
        400    2033-06-01 to 2033-07-31  with waivers, or after 2027-12-31 if no notice comes  Ash (renewal option A1), Birch (expansion option B1)
        400    2033-08-01 onward         now                                                   nobody
        410    2027-01-06 to 2035-09-30  no                                                    Birch (lease L2)
        410    2035-10-01 onward         now                                                   nobody

        """,
    }
  })
}

test "a joined row doesn't leave out a right that's cleared" with scenarios {
  rights = [ash_right, "Q1,first-offer,L3,,410,2031-12-01,2,,,,,,,5,180"]
  with_files(three_leases, rights_file(rights), () => {
    offers = [unanswered_by_ash, declined_by_cedar]
    expect run_with_holder_offers("suites --min-days 90 --as-of 2026-04-01", offers).stdout
      .contains("""
        410    2027-01-01 to 2031-11-30  now, if signed by 2026-06-10  Ash (first-offer right R1)
        410    2031-12-01 to 2032-01-31  now, if signed by 2026-06-10  Ash (first-offer right R1), Cedar (first-offer right Q1)
        """)
  })
}

test "--min-days has to be a whole number from 1, and is only for suites" with scenarios {
  with_files(leases_with_gaps, options_with_gaps, () => {
    for arguments in [
      "suites --min-days 0",
      "suites --min-days -1",
      "suites --min-days 1.5",
      "suites --min-days x",
      "suites --min-days",
      "suites --min-days 2 --min-days 3",
      "windows --min-days 30",
      "clashes --min-days 1",
      "{offer_of_410} --min-days 30",
    ] {
      answer = clashfinder("{arguments} --as-of 2026-03-01")
      expect answer.exit_code == 2 and answer.stdout == "" and answer.stderr.contains("--min-days")
    }
  })
}
