// Whole reports of cases whose check-in time was changed by an order.
import server/scenarios
import ./main { boiler_repairs, christmas, printed, run_as_of, with_tool, write_case }

test "a check-in at the ordered time is served" with scenarios {
  with_tool(boiler_repairs, () => {
    write_case("dana.txt", 9, """
      order 2027-01-12 report 2027-01-15 21:00 Late shift
      in 2027-01-08 17:55
      out 2027-01-10 18:00
      in 2027-01-15 20:55
      out 2027-01-17 18:00
      in 2027-01-29 18:30
      out 2027-01-31 18:05

      """)

    expect run_as_of("2027-02-01T09:00", "dana.txt") == printed("""
      dana.txt, as of 2027-02-01 09:00
      Sentence:      9 days, 2 for each block
      Check-in:      Friday 18:00, with 30 minutes of grace
      Days served:   6
      Days left:     3
      Last weekend:  2027-02-12 to 2027-02-14 (projected)

      Friday      Status                   Days  Details
      2027-01-08  served                      2  in Fri 17:55, out Sun 18:00
      2027-01-15  served                      2  in Fri 20:55, out Sun 18:00
      2027-01-22  postponed to 2027-01-29     0  closure: Boiler repairs
      2027-01-29  served                      2  in Fri 18:30, out Sun 18:05
      2027-02-05  scheduled                   0
      2027-02-12  scheduled                   0
      Order of 2027-01-12: report 2027-01-15 21:00, applied (Late shift)

      """)
  })
}

test "an ordered time has the same grace, and only on its own weekend" with scenarios {
  with_tool(boiler_repairs, () => {
    write_case("lee.txt", 6, """
      order 2027-01-05 report 2027-01-15 21:00
      order 2027-01-05 report 2027-01-08 21:00
      in 2027-01-08 21:30
      out 2027-01-10 18:00
      in 2027-01-15 21:31
      out 2027-01-17 18:00
      in 2027-01-29 20:55
      out 2027-01-31 18:00

      """)

    expect run_as_of("2027-02-01T09:00", "lee.txt") == printed("""
      lee.txt, as of 2027-02-01 09:00
      Sentence:      6 days, 2 for each block
      Check-in:      Friday 18:00, with 30 minutes of grace
      Days served:   2
      Days left:     4
      Last weekend:  2027-02-12 to 2027-02-14 (projected)

      Friday      Status                   Days  Details
      2027-01-08  served                      2  in Fri 21:30, out Sun 18:00
      2027-01-15  forfeited, late             0  in Fri 21:31, out Sun 18:00
      2027-01-22  postponed to 2027-01-29     0  closure: Boiler repairs
      2027-01-29  forfeited, late             0  in Fri 20:55, out Sun 18:00
      2027-02-05  scheduled                   0
      2027-02-12  scheduled                   0
      Order of 2027-01-05: report 2027-01-08 21:00, applied
      Order of 2027-01-05: report 2027-01-15 21:00, applied

      """)
  })
}

test "a block waits until the ordered time's grace is over" with scenarios {
  with_tool(boiler_repairs, () => {
    write_case("waiting.txt", 6, """
      order 2027-01-15 report 2027-01-15 21:00
      in 2027-01-08 17:55
      out 2027-01-10 18:00

      """)

    write_case("held.txt", 6, """
      order 2027-01-15 report 2027-01-15 21:00
      in 2027-01-08 17:55
      out 2027-01-10 18:00
      in 2027-01-15 20:55

      """)

    write_case("missed.txt", 6, """
      order 2027-01-15 report 2027-01-15 20:59
      in 2027-01-08 17:55
      out 2027-01-10 18:00

      """)

    expect run_as_of("2027-01-15T21:30", "waiting.txt held.txt missed.txt") == printed("""
      waiting.txt, as of 2027-01-15 21:30
      Sentence:      6 days, 2 for each block
      Check-in:      Friday 18:00, with 30 minutes of grace
      Days served:   2
      Days left:     4
      Last weekend:  2027-01-29 to 2027-01-31 (projected)

      Friday      Status                   Days  Details
      2027-01-08  served                      2  in Fri 17:55, out Sun 18:00
      2027-01-15  scheduled                   0
      2027-01-22  postponed to 2027-01-29     0  closure: Boiler repairs
      2027-01-29  scheduled                   0
      Order of 2027-01-15: report 2027-01-15 21:00, applied

      held.txt, as of 2027-01-15 21:30
      Sentence:      6 days, 2 for each block
      Check-in:      Friday 18:00, with 30 minutes of grace
      Days served:   2
      Days left:     4
      Last weekend:  2027-01-29 to 2027-01-31 (projected)

      Friday      Status                   Days  Details
      2027-01-08  served                      2  in Fri 17:55, out Sun 18:00
      2027-01-15  in custody                  0  in Fri 20:55
      2027-01-22  postponed to 2027-01-29     0  closure: Boiler repairs
      2027-01-29  scheduled                   0
      Order of 2027-01-15: report 2027-01-15 21:00, applied

      missed.txt, as of 2027-01-15 21:30
      Sentence:      6 days, 2 for each block
      Check-in:      Friday 18:00, with 30 minutes of grace
      Days served:   2
      Days left:     4
      Last weekend:  2027-02-05 to 2027-02-07 (projected)

      Friday      Status                   Days  Details
      2027-01-08  served                      2  in Fri 17:55, out Sun 18:00
      2027-01-15  forfeited, no check-in      0
      2027-01-22  postponed to 2027-01-29     0  closure: Boiler repairs
      2027-01-29  scheduled                   0
      2027-02-05  scheduled                   0
      Order of 2027-01-15: report 2027-01-15 20:59, applied

      """)
  })
}

test "a report order may be dated after its weekend" with scenarios {
  with_tool(boiler_repairs, () => {
    write_case("today.txt", 4, """
      order 2027-01-19 report 2027-01-15 21:00
      in 2027-01-08 17:55
      out 2027-01-10 18:00
      in 2027-01-15 20:55
      out 2027-01-17 18:00

      """)

    write_case("tomorrow.txt", 4, """
      order 2027-01-20 report 2027-01-15 21:00
      in 2027-01-08 17:55
      out 2027-01-10 18:00
      in 2027-01-15 20:55
      out 2027-01-17 18:00

      """)

    expect run_as_of("2027-01-19T00:00", "today.txt tomorrow.txt") == printed("""
      today.txt, as of 2027-01-19 00:00
      Sentence:      4 days, 2 for each block
      Check-in:      Friday 18:00, with 30 minutes of grace
      Days served:   4
      Days left:     0
      Last weekend:  2027-01-15 to 2027-01-17 (complete)

      Friday      Status  Days  Details
      2027-01-08  served     2  in Fri 17:55, out Sun 18:00
      2027-01-15  served     2  in Fri 20:55, out Sun 18:00
      Order of 2027-01-19: report 2027-01-15 21:00, applied

      tomorrow.txt, as of 2027-01-19 00:00
      Sentence:      4 days, 2 for each block
      Check-in:      Friday 18:00, with 30 minutes of grace
      Days served:   2
      Days left:     2
      Last weekend:  2027-01-29 to 2027-01-31 (projected)

      Friday      Status                   Days  Details
      2027-01-08  served                      2  in Fri 17:55, out Sun 18:00
      2027-01-15  forfeited, late             0  in Fri 20:55, out Sun 18:00
      2027-01-22  postponed to 2027-01-29     0  closure: Boiler repairs
      2027-01-29  scheduled                   0
      Order of 2027-01-20: report 2027-01-15 21:00, not yet in force

      """)
  })
}

test "an earlier ordered time has no effect, even during its weekend" with scenarios {
  with_tool(christmas, () => {
    write_case("earlier.txt", 6, "order 2027-01-05 report 2027-01-08 16:00\nin 2027-01-08 17:55\n")
    write_case("late.txt", 6, """
      order 2027-01-05 report 2027-01-08 17:59
      order 2027-01-05 report 2027-01-15 18:00
      in 2027-01-08 18:31

      """)

    expect run_as_of("2027-01-09T09:00", "earlier.txt late.txt") == printed("""
      earlier.txt, as of 2027-01-09 09:00
      Sentence:      6 days, 2 for each block
      Check-in:      Friday 18:00, with 30 minutes of grace
      Days served:   0
      Days left:     6
      Last weekend:  2027-01-22 to 2027-01-24 (projected)

      Friday      Status      Days  Details
      2027-01-08  in custody     0  in Fri 17:55
      2027-01-15  scheduled      0
      2027-01-22  scheduled      0
      Order of 2027-01-05: report 2027-01-08 16:00, no effect

      late.txt, as of 2027-01-09 09:00
      Sentence:      6 days, 2 for each block
      Check-in:      Friday 18:00, with 30 minutes of grace
      Days served:   0
      Days left:     6
      Last weekend:  2027-01-29 to 2027-01-31 (projected)

      Friday      Status           Days  Details
      2027-01-08  forfeited, late     0  in Fri 18:31
      2027-01-15  scheduled           0
      2027-01-22  scheduled           0
      2027-01-29  scheduled           0
      Order of 2027-01-05: report 2027-01-08 17:59, no effect
      Order of 2027-01-05: report 2027-01-15 18:00, applied

      """)
  })
}

test "report orders are listed after restores, and then by Friday" with scenarios {
  with_tool(boiler_repairs, () => {
    write_case("sam.txt", 8, """
      order 2027-01-19 report 2027-03-19 20:00
      order 2027-01-19 report 2027-01-29 19:00
      order 2027-01-19 report 2027-01-22 20:00
      order 2027-01-19 report 2027-01-15 21:00
      order 2027-01-19 restore 2027-01-15
      order 2027-01-27 excuse 2027-01-29 Surgery
      in 2027-01-08 17:55
      out 2027-01-10 18:00
      in 2027-01-15 20:55
      out 2027-01-17 18:00

      """)

    expect run_as_of("2027-02-01T09:00", "sam.txt") == printed("""
      sam.txt, as of 2027-02-01 09:00
      Sentence:      8 days, 2 for each block
      Check-in:      Friday 18:00, with 30 minutes of grace
      Days served:   4
      Days left:     4
      Last weekend:  2027-02-12 to 2027-02-14 (projected)

      Friday      Status                   Days  Details
      2027-01-08  served                      2  in Fri 17:55, out Sun 18:00
      2027-01-15  served                      2  in Fri 20:55, out Sun 18:00
      2027-01-22  postponed to 2027-01-29     0  closure: Boiler repairs
      2027-01-29  excused                     0
      2027-02-05  scheduled                   0
      2027-02-12  scheduled                   0
      Order of 2027-01-19: restore 2027-01-15, no effect
      Order of 2027-01-19: report 2027-01-15 21:00, applied
      Order of 2027-01-19: report 2027-01-22 20:00, no effect
      Order of 2027-01-19: report 2027-01-29 19:00, applied
      Order of 2027-01-19: report 2027-03-19 20:00, no effect
      Order of 2027-01-27: excuse 2027-01-29, applied (Surgery)

      """)
  })
}
