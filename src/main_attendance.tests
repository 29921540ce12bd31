// Whole reports of cases whose statuses turn on the log.
import server/scenarios
import ./main { christmas, printed, run_as_of, served_weekend, with_tool, write_case }

test "someone who's held over, and booked out and in at once, serves the block" with scenarios {
  with_tool(christmas, () => {
    second_weekend = "out 2027-01-15 18:00\nin 2027-01-15 18:00\nout 2027-01-17 18:00\n"
    write_case("held.txt", 6, "in 2027-01-08 17:55\n{second_weekend}")
    write_case("turned-away.txt", 6, served_weekend + second_weekend)
    expect run_as_of("2027-01-18T09:00", "held.txt turned-away.txt") == printed("""
      held.txt, as of 2027-01-18 09:00
      Sentence:      6 days, 2 for each block
      Check-in:      Friday 18:00, with 30 minutes of grace
      Days served:   2
      Days left:     4
      Last weekend:  2027-01-29 to 2027-01-31 (projected)

      Friday      Status             Days  Details
      2027-01-08  no release logged     0  in Fri 17:55
      2027-01-15  served                2  out Fri 18:00, in Fri 18:00, out Sun 18:00
      2027-01-22  scheduled             0
      2027-01-29  scheduled             0

      turned-away.txt, as of 2027-01-18 09:00
      Sentence:      6 days, 2 for each block
      Check-in:      Friday 18:00, with 30 minutes of grace
      Days served:   2
      Days left:     4
      Last weekend:  2027-01-29 to 2027-01-31 (projected)

      Friday      Status                 Days  Details
      2027-01-08  served                    2  in Fri 17:55, out Sun 18:00
      2027-01-15  forfeited, left early     0  out Fri 18:00, in Fri 18:00, out Sun 18:00
      2027-01-22  scheduled                 0
      2027-01-29  scheduled                 0

      """)
  })
}

test "a stay may begin before the first weekend, which still needs a check-in" with scenarios {
  with_tool(christmas, () => {
    thursday_to_sunday = "in 2027-01-07 23:50\nout 2027-01-10 18:00\n"
    write_case("thursday.txt", 6, "out 2027-01-08 18:00\nin 2027-01-08 18:00\n{thursday_to_sunday}")
    write_case("no-check-in.txt", 6, thursday_to_sunday)
    expect run_as_of("2027-01-11T09:00", "thursday.txt no-check-in.txt") == printed("""
      thursday.txt, as of 2027-01-11 09:00
      Sentence:      6 days, 2 for each block
      Check-in:      Friday 18:00, with 30 minutes of grace
      Days served:   2
      Days left:     4
      Last weekend:  2027-01-22 to 2027-01-24 (projected)

      Friday      Status     Days  Details
      2027-01-08  served        2  out Fri 18:00, in Fri 18:00, out Sun 18:00
      2027-01-15  scheduled     0
      2027-01-22  scheduled     0
      Not counted: in 2027-01-07 23:50 is before the first weekend

      no-check-in.txt, as of 2027-01-11 09:00
      Sentence:      6 days, 2 for each block
      Check-in:      Friday 18:00, with 30 minutes of grace
      Days served:   0
      Days left:     6
      Last weekend:  2027-01-29 to 2027-01-31 (projected)

      Friday      Status                  Days  Details
      2027-01-08  forfeited, no check-in     0  out Sun 18:00
      2027-01-15  scheduled                  0
      2027-01-22  scheduled                  0
      2027-01-29  scheduled                  0
      Not counted: in 2027-01-07 23:50 is before the first weekend

      """)
  })
}
