// Whole reports of cases with credits, excuses and restores.
import server/scenarios
import ./main { boiler_repairs, printed, run_as_of, with_tool, write_case }

test "each order takes effect from its own date" with scenarios {
  with_tool(boiler_repairs, () => {
    write_case("dana.txt", 10, """
      order 2027-01-27 excuse 2027-01-29 Surgery
      order 2027-01-19 restore 2027-01-15
      order 2027-01-04 credit 3 Held on arrest, 2026-11-02 through 2026-11-04
      in 2027-01-08 17:55
      out 2027-01-10 18:00
      in 2027-01-15 18:42
      out 2027-01-17 18:00

      """)

    expect run_as_of("2027-02-01T09:00", "dana.txt") == printed("""
      dana.txt, as of 2027-02-01 09:00
      Sentence:      10 days, 2 for each block
      Check-in:      Friday 18:00, with 30 minutes of grace
      Days served:   7 (3 by credit)
      Days left:     3
      Last weekend:  2027-02-12 to 2027-02-14 (projected)

      Friday      Status                   Days  Details
      2027-01-08  served                      2  in Fri 17:55, out Sun 18:00
      2027-01-15  restored                    2  in Fri 18:42, out Sun 18:00
      2027-01-22  postponed to 2027-01-29     0  closure: Boiler repairs
      2027-01-29  excused                     0
      2027-02-05  scheduled                   0
      2027-02-12  scheduled                   0
      Order of 2027-01-04: credit 3, counted 3 (Held on arrest, 2026-11-02 through 2026-11-04)
      Order of 2027-01-19: restore 2027-01-15, applied
      Order of 2027-01-27: excuse 2027-01-29, applied (Surgery)

      """)

    expect run_as_of("2027-01-18T23:59", "dana.txt") == printed("""
      dana.txt, as of 2027-01-18 23:59
      Sentence:      10 days, 2 for each block
      Check-in:      Friday 18:00, with 30 minutes of grace
      Days served:   5 (3 by credit)
      Days left:     5
      Last weekend:  2027-02-12 to 2027-02-14 (projected)

      Friday      Status                   Days  Details
      2027-01-08  served                      2  in Fri 17:55, out Sun 18:00
      2027-01-15  forfeited, late             0  in Fri 18:42, out Sun 18:00
      2027-01-22  postponed to 2027-01-29     0  closure: Boiler repairs
      2027-01-29  scheduled                   0
      2027-02-05  scheduled                   0
      2027-02-12  scheduled                   0
      Order of 2027-01-04: credit 3, counted 3 (Held on arrest, 2026-11-02 through 2026-11-04)
      Order of 2027-01-19: restore 2027-01-15, not yet in force
      Order of 2027-01-27: excuse 2027-01-29, not yet in force (Surgery)

      """)
  })
}

test "credit makes some weekends, or all, unneeded" with scenarios {
  with_tool(boiler_repairs, () => {
    write_case("gus.txt", 5, """
      order 2027-01-28 credit 4
      in 2027-01-08 18:00
      out 2027-01-10 18:00
      in 2027-01-15 18:00
      out 2027-01-17 18:00

      """)

    write_case("hal.txt", 4, """
      order 2027-01-13 credit 1
      order 2027-01-12 credit 5 Treatment
      order 2027-01-04 credit 1
      order 2027-01-12 excuse 2027-01-15
      in 2027-01-01 18:00
      in 2027-01-08 18:00
      out 2027-01-10 18:00
      in 2027-02-05 18:00

      """)

    expect run_as_of("2027-02-01T09:00", "gus.txt hal.txt") == printed("""
      gus.txt, as of 2027-02-01 09:00
      Sentence:      5 days, 2 for each block
      Check-in:      Friday 18:00, with 30 minutes of grace
      Days served:   5 (4 by credit)
      Days left:     0
      Last weekend:  2027-01-08 to 2027-01-10 (complete)

      Friday      Status  Days  Details
      2027-01-08  served     1  in Fri 18:00, out Sun 18:00
      Order of 2027-01-28: credit 4, counted 4
      Not counted: in 2027-01-15 18:00 is after the last weekend
      Not counted: out 2027-01-17 18:00 is after the last weekend

      hal.txt, as of 2027-02-01 09:00
      Sentence:      4 days, 2 for each block
      Check-in:      Friday 18:00, with 30 minutes of grace
      Days served:   4 (4 by credit)
      Days left:     0
      Last weekend:  none (complete)

      Order of 2027-01-04: credit 1, counted 1
      Order of 2027-01-12: credit 5, counted 3 (Treatment)
      Order of 2027-01-12: excuse 2027-01-15, no effect
      Order of 2027-01-13: credit 1, counted 0
      Not counted: in 2027-01-01 18:00 is before the first weekend
      Not counted: in 2027-01-08 18:00 is not needed
      Not counted: out 2027-01-10 18:00 is not needed
      Not counted: in 2027-02-05 18:00 is after the time of this report

      """)
  })
}

test "an excuse leaves alone a block that's served, held or closed" with scenarios {
  with_tool(boiler_repairs, () => {
    write_case("eli.txt", 8, """
      order 2027-01-05 excuse 2027-01-15
      order 2027-01-05 excuse 2027-01-08
      order 2027-01-25 restore 2027-01-22
      order 2027-01-25 excuse 2027-01-22
      order 2027-02-01 excuse 2027-01-29 Taken to hospital
      order 2027-02-01 excuse 2027-02-05
      order 2027-02-01 excuse 2027-02-12
      order 2027-02-01 excuse 2027-06-04
      in 2027-01-08 18:00
      out 2027-01-10 18:00
      in 2027-01-15 18:00
      in 2027-01-22 18:00
      out 2027-01-24 18:00
      in 2027-01-29 18:00
      out 2027-01-30 03:00
      in 2027-02-05 18:10

      """)

    expect run_as_of("2027-02-05T20:00", "eli.txt") == printed("""
      eli.txt, as of 2027-02-05 20:00
      Sentence:      8 days, 2 for each block
      Check-in:      Friday 18:00, with 30 minutes of grace
      Days served:   2
      Days left:     6
      Last weekend:  2027-02-26 to 2027-02-28 (projected)

      Friday      Status                   Days  Details
      2027-01-08  served                      2  in Fri 18:00, out Sun 18:00
      2027-01-15  no release logged           0  in Fri 18:00
      2027-01-22  postponed to 2027-01-29     0  closure: Boiler repairs, in Fri 18:00, out Sun 18:00
      2027-01-29  excused                     0  in Fri 18:00, out Sat 03:00
      2027-02-05  in custody                  0  in Fri 18:10
      2027-02-12  excused                     0
      2027-02-19  scheduled                   0
      2027-02-26  scheduled                   0
      Order of 2027-01-05: excuse 2027-01-08, no effect
      Order of 2027-01-05: excuse 2027-01-15, no effect
      Order of 2027-01-25: excuse 2027-01-22, no effect
      Order of 2027-01-25: restore 2027-01-22, no effect
      Order of 2027-02-01: excuse 2027-01-29, applied (Taken to hospital)
      Order of 2027-02-01: excuse 2027-02-05, no effect
      Order of 2027-02-01: excuse 2027-02-12, applied
      Order of 2027-02-01: excuse 2027-06-04, no effect

      """)
  })
}

test "two restores make up for a stay of more than a week" with scenarios {
  with_tool(boiler_repairs, () => {
    write_case("fay.txt", 3, """
      order 2027-01-19 restore 2027-01-15 Held over
      order 2027-01-19 restore 2027-01-08 Held over
      order 2027-01-19 excuse 2027-01-15
      in 2027-01-08 17:55
      out 2027-01-17 18:00

      """)

    expect run_as_of("2027-01-19T00:00", "fay.txt") == printed("""
      fay.txt, as of 2027-01-19 00:00
      Sentence:      3 days, 2 for each block
      Check-in:      Friday 18:00, with 30 minutes of grace
      Days served:   3
      Days left:     0
      Last weekend:  2027-01-15 to 2027-01-17 (complete)

      Friday      Status    Days  Details
      2027-01-08  restored     2  in Fri 17:55
      2027-01-15  restored     1  out Sun 18:00
      Order of 2027-01-19: excuse 2027-01-15, no effect
      Order of 2027-01-19: restore 2027-01-08, applied (Held over)
      Order of 2027-01-19: restore 2027-01-15, applied (Held over)

      """)
  })
}
