// What the command makes of a calendar, from its file to the rows of a report.
import server/scenarios { CommandResult, write_file }
import ./main {
  christmas, printed, refused, run_as_of, served_weekend, unquoted_reason, with_tool, write_case,
}

test "a plain or quoted reason is shown as it's written" with scenarios {
  calendar = """
    closure 2027-07-16 "Power off 9.00-17.00"
    holiday 07-25 Emmett Till Day
    closure 2027-07-28..2027-07-31 "Order of 2027-06-15"
    closure 2027-08-07 Sunken floor

    """
  with_tool(calendar, () => {
    write_file(
      "eli.txt",
      """
        sentence-days 4
        block-days 2
        start 2027-07-09
        report-time 18:00
        grace-minutes 30
        in 2027-07-09 17:55
        out 2027-07-11 18:00

        """,
    )

    expect run_as_of("2027-07-12T09:00", "eli.txt") == printed("""
      eli.txt, as of 2027-07-12 09:00
      Sentence:      4 days, 2 for each block
      Check-in:      Friday 18:00, with 30 minutes of grace
      Days served:   2
      Days left:     2
      Last weekend:  2027-08-13 to 2027-08-15 (projected)

      Friday      Status                   Days  Details
      2027-07-09  served                      2  in Fri 17:55, out Sun 18:00
      2027-07-16  postponed to 2027-08-13     0  closure: "Power off 9.00-17.00"
      2027-07-23  postponed to 2027-08-13     0  holiday: Emmett Till Day
      2027-07-30  postponed to 2027-08-13     0  closure: "Order of 2027-06-15"
      2027-08-06  postponed to 2027-08-13     0  closure: Sunken floor
      2027-08-13  scheduled                   0

      """)
  })
}

test "a calendar is refused at a reason that needs quotes" with scenarios {
  (lines, number) = each(
    ("closure 2027-01-20 Repairs Wed Jan 20 - Sun Jan 24\n", 2),
    ("holiday 2027-03-26 Good Friday\nclosure 2027-01-20 Repairs to this Sunday\n", 3),
  )
  with_tool(christmas + lines, () => {
    write_case("dana.txt", 6, served_weekend)
    expect run_as_of("2027-02-01T09:00", "dana.txt")
      == refused(2, "court: line {number}: {unquoted_reason}")
  })
}

test "only a closed Friday, Saturday or Sunday postpones a block" with scenarios {
  calendar = """
    closure 2032-02-09..2032-02-12 Painting
    holiday 2032-02-16 Presidents Day
    closure 2032-02-24..2032-02-27 Roof repairs
    holiday 02-29
    closure 2032-03-07..2032-03-11 Flood

    """
  with_tool(calendar, () => {
    write_file(
      "leap.txt",
      """
        sentence-days 7
        block-days 2
        start 2032-02-06
        report-time 18:00
        grace-minutes 30

        """,
    )

    expect run_as_of("2032-02-05T09:00", "leap.txt") == printed("""
      leap.txt, as of 2032-02-05 09:00
      Sentence:      7 days, 2 for each block
      Check-in:      Friday 18:00, with 30 minutes of grace
      Days served:   0
      Days left:     7
      Last weekend:  2032-03-12 to 2032-03-14 (projected)

      Friday      Status                   Days  Details
      2032-02-06  scheduled                   0
      2032-02-13  scheduled                   0
      2032-02-20  scheduled                   0
      2032-02-27  postponed to 2032-03-12     0  closure: Roof repairs, holiday
      2032-03-05  postponed to 2032-03-12     0  closure: Flood
      2032-03-12  scheduled                   0

      """)
  })
}

test "a sentence may take the last open weekend that there is, but no more" with scenarios {
  with_tool("closure 9999-12-13..9999-12-23 Rebuilding\n", () => {
    terms = "block-days 2\nstart 9999-12-10\nreport-time 18:00\ngrace-minutes 30\n"
    write_file("too-long.txt", "sentence-days 5\n{terms}")
    write_file("fits.txt", "sentence-days 4\n{terms}")
    too_long = "too-long.txt: there aren't enough open weekends before the year 10000"
    fits_report = """
      fits.txt, as of 2027-01-07 09:00
      Sentence:      4 days, 2 for each block
      Check-in:      Friday 18:00, with 30 minutes of grace
      Days served:   0
      Days left:     4
      Last weekend:  9999-12-24 to 9999-12-26 (projected)

      Friday      Status                   Days  Details
      9999-12-10  scheduled                   0
      9999-12-17  postponed to 9999-12-24     0  closure: Rebuilding
      9999-12-24  scheduled                   0

      """
    expect run_as_of("2027-01-07T09:00", "too-long.txt fits.txt")
      == CommandResult { ..refused(1, too_long), stdout: fits_report }
  })
}

test "a calendar is refused at a range that runs backward" with scenarios {
  with_tool("{christmas}closure 2027-01-26..2027-01-20 Boiler repairs\n", () => {
    write_case("dana.txt", 2, "")
    expect run_as_of("2027-01-07T09:00", "dana.txt")
      == refused(2, "court: line 2: the last day is before the first")
  })
}
