// Whole reports of cases whose statuses turn on the log.
import server/scenarios { write_file }
import ./main { christmas, printed, run_as_of, served_weekend, with_tool, write_case }

test "someone who's held over, and booked out and in at once, serves the block" with scenarios {
  with_tool(christmas, () => {
    second_weekend = "out 2027-01-15 18:00\nin 2027-01-15 18:00\nout 2027-01-17 18:00\n"
    write_case("held.txt", 6, "in 2027-01-08 17:55\n{second_weekend}")
    write_case("turned-away.txt", 6, served_weekend + second_weekend)
    expect run_as_of("2027-01-18T09:00", "held.txt turned-away.txt") == printed("""
      held.txt, as of 2027-01-18 09:00
      Sentence:      6 days, 2 for each block
      Check-in:      Friday 18:00, with 30 minutes of grace
      Days served:   2
      Days left:     4
      Last weekend:  2027-01-29 to 2027-01-31 (projected)

      Friday      Status             Days  Details
      2027-01-08  no release logged     0  in Fri 17:55
      2027-01-15  served                2  out Fri 18:00, in Fri 18:00, out Sun 18:00
      2027-01-22  scheduled             0
      2027-01-29  scheduled             0

      turned-away.txt, as of 2027-01-18 09:00
      Sentence:      6 days, 2 for each block
      Check-in:      Friday 18:00, with 30 minutes of grace
      Days served:   2
      Days left:     4
      Last weekend:  2027-01-29 to 2027-01-31 (projected)

      Friday      Status                 Days  Details
      2027-01-08  served                    2  in Fri 17:55, out Sun 18:00
      2027-01-15  forfeited, left early     0  out Fri 18:00, in Fri 18:00, out Sun 18:00
      2027-01-22  scheduled                 0
      2027-01-29  scheduled                 0

      """)
  })
}

test "a stay may begin before the first weekend, which still needs a check-in" with scenarios {
  with_tool(christmas, () => {
    thursday_to_sunday = "in 2027-01-07 23:50\nout 2027-01-10 18:00\n"
    write_case("thursday.txt", 6, "out 2027-01-08 18:00\nin 2027-01-08 18:00\n{thursday_to_sunday}")
    write_case("no-check-in.txt", 6, thursday_to_sunday)
    expect run_as_of("2027-01-11T09:00", "thursday.txt no-check-in.txt") == printed("""
      thursday.txt, as of 2027-01-11 09:00
      Sentence:      6 days, 2 for each block
      Check-in:      Friday 18:00, with 30 minutes of grace
      Days served:   2
      Days left:     4
      Last weekend:  2027-01-22 to 2027-01-24 (projected)

      Friday      Status     Days  Details
      2027-01-08  served        2  out Fri 18:00, in Fri 18:00, out Sun 18:00
      2027-01-15  scheduled     0
      2027-01-22  scheduled     0
      Not counted: in 2027-01-07 23:50 is before the first weekend

      no-check-in.txt, as of 2027-01-11 09:00
      Sentence:      6 days, 2 for each block
      Check-in:      Friday 18:00, with 30 minutes of grace
      Days served:   0
      Days left:     6
      Last weekend:  2027-01-29 to 2027-01-31 (projected)

      Friday      Status                  Days  Details
      2027-01-08  forfeited, no check-in     0  out Sun 18:00
      2027-01-15  scheduled                  0
      2027-01-22  scheduled                  0
      2027-01-29  scheduled                  0
      Not counted: in 2027-01-07 23:50 is before the first weekend

      """)
  })
}

test "only a restore makes up for being booked out and in after the grace time" with scenarios {
  with_tool(christmas, () => {
    log = "in 2027-01-08 17:55\nout 2027-01-09 10:00\nin 2027-01-09 10:00\nout 2027-01-10 18:00\n"
    write_case("rebooked.txt", 4, log)
    write_case("restored.txt", 4, "order 2027-01-12 restore 2027-01-08 Moved between wings\n{log}")
    expect run_as_of("2027-01-12T09:00", "rebooked.txt restored.txt") == printed("""
      rebooked.txt, as of 2027-01-12 09:00
      Sentence:      4 days, 2 for each block
      Check-in:      Friday 18:00, with 30 minutes of grace
      Days served:   0
      Days left:     4
      Last weekend:  2027-01-22 to 2027-01-24 (projected)

      Friday      Status                 Days  Details
      2027-01-08  forfeited, left early     0  in Fri 17:55, out Sat 10:00, in Sat 10:00, out Sun 18:00
      2027-01-15  scheduled                 0
      2027-01-22  scheduled                 0

      restored.txt, as of 2027-01-12 09:00
      Sentence:      4 days, 2 for each block
      Check-in:      Friday 18:00, with 30 minutes of grace
      Days served:   2
      Days left:     2
      Last weekend:  2027-01-15 to 2027-01-17 (projected)

      Friday      Status     Days  Details
      2027-01-08  restored      2  in Fri 17:55, out Sat 10:00, in Sat 10:00, out Sun 18:00
      2027-01-15  scheduled     0
      Order of 2027-01-12: restore 2027-01-08, applied (Moved between wings)

      """)
  })
}

test "a log at the edges of its weeks is read in any order, as Windows saves it" with scenarios {
  lines = """
    out 2027-01-14 23:59
    in 2027-01-08 00:00
    in 2027-01-15 18:00
    out 2027-01-16 23:59
    in 2027-01-22 18:00
    out 2027-01-24 00:00
    sentence-days 7
    block-days 3
    start 2027-01-08
    report-time 18:00
    grace-minutes 30
    """.lines()
  input = "\u{feff}# From the gate\r\n" + lines.map(line => "{line}  # checked\r\n").join("")
  with_tool(christmas, () => {
    expect run_as_of("2027-01-25T09:00", "-", input) == printed("""
      standard input, as of 2027-01-25 09:00
      Sentence:      7 days, 3 for each block
      Check-in:      Friday 18:00, with 30 minutes of grace
      Days served:   6
      Days left:     1
      Last weekend:  2027-01-29 to 2027-01-31 (projected)

      Friday      Status                 Days  Details
      2027-01-08  served                    3  in Fri 00:00, out 2027-01-14 23:59
      2027-01-15  forfeited, left early     0  in Fri 18:00, out Sat 23:59
      2027-01-22  served                    3  in Fri 18:00, out Sun 00:00
      2027-01-29  scheduled                 0

      """)
  })
}

test "a grace time may run into Saturday, and whoever is sent away may come back" with scenarios {
  with_tool(christmas, () => {
    write_file(
      "night.txt",
      """
        sentence-days 6
        block-days 2
        start 2027-01-08
        report-time 23:45
        grace-minutes 30
        in 2027-01-09 00:15
        out 2027-01-10 18:00
        in 2027-01-16 00:16
        out 2027-01-17 18:00
        in 2027-01-22 10:00
        out 2027-01-22 10:05
        in 2027-01-22 23:40
        out 2027-01-24 18:00
        in 2027-01-29 10:00
        out 2027-01-29 10:05

        """,
    )

    expect run_as_of("2027-01-29T23:50", "night.txt") == printed("""
      night.txt, as of 2027-01-29 23:50
      Sentence:      6 days, 2 for each block
      Check-in:      Friday 23:45, with 30 minutes of grace
      Days served:   4
      Days left:     2
      Last weekend:  2027-01-29 to 2027-01-31 (projected)

      Friday      Status           Days  Details
      2027-01-08  served              2  in Sat 00:15, out Sun 18:00
      2027-01-15  forfeited, late     0  in Sat 00:16, out Sun 18:00
      2027-01-22  served              2  in Fri 10:00, out Fri 10:05, in Fri 23:40, out Sun 18:00
      2027-01-29  scheduled           0  in Fri 10:00, out Fri 10:05

      """)
  })
}
