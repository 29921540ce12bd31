// These tests run the real main, and the real Go calendar, on a simulated machine.
import server/scenarios { CommandResult, run_command, start_command, write_file }

// Runs the scene on a machine that has the program, and this calendar in the file court.
pub fn with_tool(calendar: Str, scene: fn()) {
  scenarios.run(main, autostart: false, files: [("court", calendar.bytes)], scene)
}

pub const christmas = "holiday 12-25 Christmas Day\n"

// This closes the weekend of January 22, 2027.
pub const boiler_repairs = christmas + "closure 2027-01-20..2027-01-26 Boiler repairs\n"

pub fn write_case(name: Str, days: Int, rest: Str) {
  terms = "block-days 2\nstart 2027-01-08\nreport-time 18:00\ngrace-minutes 30"
  write_file(name, "sentence-days {days}\n{terms}\n{rest}")
}

const served_weekend = "in 2027-01-08 17:55\nout 2027-01-10 18:00\n"

pub fn run_as_of(now: Str, cases: Str, input: Str = "") -> CommandResult {
  run_command("--calendar court --as-of {now} {cases}", input)
}

pub fn printed(stdout: Str) -> CommandResult { CommandResult { stdout } }

fn refused(exit_code: u8, message: Str) -> CommandResult {
  CommandResult { exit_code, stderr: "weekend-days: {message}\n" }
}

const malformed_order = "\"order\" takes a date, and then credit DAYS, excuse FRIDAY, restore FRIDAY or report FRIDAY HH:MM"

const unquoted_reason =
  "the reason may name more days: write a range, as in 2027-02-01..2027-02-14, "
    + "or quote the reason, as in \"COVID-19\""

const ann = """
  sentence-days 2
  block-days 2
  start 2027-01-08
  report-time 18:00
  grace-minutes 0

  """

const ann_report = """
  , as of 2027-01-07 09:00
  Sentence:      2 days, 2 for each block
  Check-in:      Friday 18:00, with 0 minutes of grace
  Days served:   0
  Days left:     2
  Last weekend:  2027-01-15 to 2027-01-17 (projected)

  Friday      Status                   Days  Details
  2027-01-08  postponed to 2027-01-15     0  closure: Flood
  2027-01-15  scheduled                   0

  """

const options = "--calendar court --as-of 2027-01-07T09:00"

fn with_ann_and_bob(scene: fn()) {
  with_tool("closure 2027-01-09 Flood\n", () => {
    for name in ["ann", "bob"] { write_file(name, ann) }
    scene()
  })
}

test "each case is reported in turn, from a file or standard input" with scenarios {
  with_ann_and_bob(() => {
    expect run_command("{options} bob - ann", input: ann)
      == CommandResult { stdout: "bob{ann_report}\nstandard input{ann_report}\nann{ann_report}" }
  })
}

test "a mistake in one case doesn't stop the next" with scenarios {
  with_ann_and_bob(() => {
    write_file("bob", "{ann}in 2027-01-08\n")
    message = "bob: line 6: \"in\" takes a date and a time, as in 2027-01-08 18:00"
    expect run_command("{options} bob ann")
      == CommandResult { ..refused(1, message), stdout: "ann{ann_report}" }
  })
}

test "a case that can't be reported exits with 1" with scenarios {
  with_ann_and_bob(() => {
    expect run_command("{options} eve") == refused(1, "eve: no such file or folder")
    expect run_command("{options} -") == refused(1, "standard input: there's no sentence-days line")
    write_file("bob", "{ann}block-days 3\n")
    expect run_command("{options} bob")
      == refused(1, "bob: line 6: there's already a block-days line")
    write_file("bob", [u8(0xff)])
    expect run_command("{options} bob") == refused(1, "bob: the text isn't UTF-8")
    write_file(
      "bob",
      ann.replace("2027-01-08", "9999-12-24").replace("sentence-days 2", "sentence-days 3"),
    )
    expect run_command("{options} bob")
      == refused(1, "bob: there aren't enough open weekends before the year 10000")
  })
}

test "nothing is reported without a sound calendar" with scenarios {
  with_ann_and_bob(() => {
    expect run_command("--calendar none ann") == refused(2, "none: no such file or folder")
    write_file("court", "\nclosure 2027-01-09..2027-01-08\n")
    expect run_command("{options} ann")
      == refused(2, "court: line 2: the last day is before the first")

    // Read as one day, each of these would forfeit January 15 while the jail is shut.
    for rest in ["through 2027-01-24", "to 2027-01-24, roof"] {
      write_file("court", "closure 2027-01-08 {rest}\n")
      expect run_command("{options} ann") == refused(2, "court: line 1: {unquoted_reason}")
    }
  })
}

test "a second calendar is refused, and doesn't take the first one's place" with scenarios {
  with_ann_and_bob(() => {
    write_file("holidays", "holiday 12-25\n")
    expect run_command("{options} --calendar holidays ann")
      == refused(2, "--calendar was given twice (see --help)")
  })
}

test "a wrong command line exits with 2" with scenarios {
  with_ann_and_bob(() => {
    for arguments in ["ann", "--calendar court", "--calendar court --as-of 2027-01-07 ann"] {
      result = run_command(arguments)
      expect result.exit_code == 2 and result.stdout == ""
    }

    expect run_command("--help").stdout.contains("usage")
  })
}

test "a reader that goes away ends the tool with 141" with scenarios {
  with_ann_and_bob(() => {
    process = start_command("{options} ann")
    process.close_output()
    expect process.wait_for_exit(1m) == 141
  })
}

test "each order takes effect from its own date" with scenarios {
  with_tool(boiler_repairs, () => {
    write_case("dana.txt", 10, """
      order 2027-01-27 excuse 2027-01-29 Surgery
      order 2027-01-19 restore 2027-01-15
      order 2027-01-04 credit 3 Held on arrest, 2026-11-02 through 2026-11-04
      in 2027-01-08 17:55
      out 2027-01-10 18:00
      in 2027-01-15 18:42
      out 2027-01-17 18:00

      """)

    expect run_as_of("2027-02-01T09:00", "dana.txt") == printed("""
      dana.txt, as of 2027-02-01 09:00
      Sentence:      10 days, 2 for each block
      Check-in:      Friday 18:00, with 30 minutes of grace
      Days served:   7 (3 by credit)
      Days left:     3
      Last weekend:  2027-02-12 to 2027-02-14 (projected)

      Friday      Status                   Days  Details
      2027-01-08  served                      2  in Fri 17:55, out Sun 18:00
      2027-01-15  restored                    2  in Fri 18:42, out Sun 18:00
      2027-01-22  postponed to 2027-01-29     0  closure: Boiler repairs
      2027-01-29  excused                     0
      2027-02-05  scheduled                   0
      2027-02-12  scheduled                   0
      Order of 2027-01-04: credit 3, counted 3 (Held on arrest, 2026-11-02 through 2026-11-04)
      Order of 2027-01-19: restore 2027-01-15, applied
      Order of 2027-01-27: excuse 2027-01-29, applied (Surgery)

      """)

    expect run_as_of("2027-01-18T23:59", "dana.txt") == printed("""
      dana.txt, as of 2027-01-18 23:59
      Sentence:      10 days, 2 for each block
      Check-in:      Friday 18:00, with 30 minutes of grace
      Days served:   5 (3 by credit)
      Days left:     5
      Last weekend:  2027-02-12 to 2027-02-14 (projected)

      Friday      Status                   Days  Details
      2027-01-08  served                      2  in Fri 17:55, out Sun 18:00
      2027-01-15  forfeited, late             0  in Fri 18:42, out Sun 18:00
      2027-01-22  postponed to 2027-01-29     0  closure: Boiler repairs
      2027-01-29  scheduled                   0
      2027-02-05  scheduled                   0
      2027-02-12  scheduled                   0
      Order of 2027-01-04: credit 3, counted 3 (Held on arrest, 2026-11-02 through 2026-11-04)
      Order of 2027-01-19: restore 2027-01-15, not yet in force
      Order of 2027-01-27: excuse 2027-01-29, not yet in force (Surgery)

      """)
  })
}

test "an excuse leaves alone a block that's served, held or closed" with scenarios {
  with_tool(boiler_repairs, () => {
    write_case("eli.txt", 8, """
      order 2027-01-05 excuse 2027-01-15
      order 2027-01-05 excuse 2027-01-08
      order 2027-01-25 restore 2027-01-22
      order 2027-01-25 excuse 2027-01-22
      order 2027-02-01 excuse 2027-01-29 Taken to hospital
      order 2027-02-01 excuse 2027-02-05
      order 2027-02-01 excuse 2027-02-12
      order 2027-02-01 excuse 2027-06-04
      in 2027-01-08 18:00
      out 2027-01-10 18:00
      in 2027-01-15 18:00
      in 2027-01-22 18:00
      out 2027-01-24 18:00
      in 2027-01-29 18:00
      out 2027-01-30 03:00
      in 2027-02-05 18:10

      """)

    expect run_as_of("2027-02-05T20:00", "eli.txt") == printed("""
      eli.txt, as of 2027-02-05 20:00
      Sentence:      8 days, 2 for each block
      Check-in:      Friday 18:00, with 30 minutes of grace
      Days served:   2
      Days left:     6
      Last weekend:  2027-02-26 to 2027-02-28 (projected)

      Friday      Status                   Days  Details
      2027-01-08  served                      2  in Fri 18:00, out Sun 18:00
      2027-01-15  no release logged           0  in Fri 18:00
      2027-01-22  postponed to 2027-01-29     0  closure: Boiler repairs, in Fri 18:00, out Sun 18:00
      2027-01-29  excused                     0  in Fri 18:00, out Sat 03:00
      2027-02-05  in custody                  0  in Fri 18:10
      2027-02-12  excused                     0
      2027-02-19  scheduled                   0
      2027-02-26  scheduled                   0
      Order of 2027-01-05: excuse 2027-01-08, no effect
      Order of 2027-01-05: excuse 2027-01-15, no effect
      Order of 2027-01-25: excuse 2027-01-22, no effect
      Order of 2027-01-25: restore 2027-01-22, no effect
      Order of 2027-02-01: excuse 2027-01-29, applied (Taken to hospital)
      Order of 2027-02-01: excuse 2027-02-05, no effect
      Order of 2027-02-01: excuse 2027-02-12, applied
      Order of 2027-02-01: excuse 2027-06-04, no effect

      """)
  })
}

test "two restores make up for a stay of more than a week" with scenarios {
  with_tool(boiler_repairs, () => {
    write_case("fay.txt", 3, """
      order 2027-01-19 restore 2027-01-15 Held over
      order 2027-01-19 restore 2027-01-08 Held over
      order 2027-01-19 excuse 2027-01-15
      in 2027-01-08 17:55
      out 2027-01-17 18:00

      """)

    expect run_as_of("2027-01-19T00:00", "fay.txt") == printed("""
      fay.txt, as of 2027-01-19 00:00
      Sentence:      3 days, 2 for each block
      Check-in:      Friday 18:00, with 30 minutes of grace
      Days served:   3
      Days left:     0
      Last weekend:  2027-01-15 to 2027-01-17 (complete)

      Friday      Status    Days  Details
      2027-01-08  restored     2  in Fri 17:55
      2027-01-15  restored     1  out Sun 18:00
      Order of 2027-01-19: excuse 2027-01-15, no effect
      Order of 2027-01-19: restore 2027-01-08, applied (Held over)
      Order of 2027-01-19: restore 2027-01-15, applied (Held over)

      """)
  })
}

test "credit makes some weekends, or all, unneeded" with scenarios {
  with_tool(boiler_repairs, () => {
    write_case("gus.txt", 5, """
      order 2027-01-28 credit 4
      in 2027-01-08 18:00
      out 2027-01-10 18:00
      in 2027-01-15 18:00
      out 2027-01-17 18:00

      """)

    write_case("hal.txt", 4, """
      order 2027-01-13 credit 1
      order 2027-01-12 credit 5 Treatment
      order 2027-01-04 credit 1
      order 2027-01-12 excuse 2027-01-15
      in 2027-01-01 18:00
      in 2027-01-08 18:00
      out 2027-01-10 18:00
      in 2027-02-05 18:00

      """)

    expect run_as_of("2027-02-01T09:00", "gus.txt hal.txt") == printed("""
      gus.txt, as of 2027-02-01 09:00
      Sentence:      5 days, 2 for each block
      Check-in:      Friday 18:00, with 30 minutes of grace
      Days served:   5 (4 by credit)
      Days left:     0
      Last weekend:  2027-01-08 to 2027-01-10 (complete)

      Friday      Status  Days  Details
      2027-01-08  served     1  in Fri 18:00, out Sun 18:00
      Order of 2027-01-28: credit 4, counted 4
      Not counted: in 2027-01-15 18:00 is after the last weekend
      Not counted: out 2027-01-17 18:00 is after the last weekend

      hal.txt, as of 2027-02-01 09:00
      Sentence:      4 days, 2 for each block
      Check-in:      Friday 18:00, with 30 minutes of grace
      Days served:   4 (4 by credit)
      Days left:     0
      Last weekend:  none (complete)

      Order of 2027-01-04: credit 1, counted 1
      Order of 2027-01-12: credit 5, counted 3 (Treatment)
      Order of 2027-01-12: excuse 2027-01-15, no effect
      Order of 2027-01-13: credit 1, counted 0
      Not counted: in 2027-01-01 18:00 is before the first weekend
      Not counted: in 2027-01-08 18:00 is not needed
      Not counted: out 2027-01-10 18:00 is not needed
      Not counted: in 2027-02-05 18:00 is after the time of this report

      """)
  })
}

test "a bad order refuses its own case, and names the line" with scenarios {
  with_tool(boiler_repairs, () => {
    write_case("ivy.txt", 4, "order 2027-01-10 restore 2027-01-08\n")
    early = "ivy.txt: line 6: a restore has to be dated after its Sunday"
    expect run_as_of("2027-02-01T09:00", "ivy.txt") == refused(1, early)

    write_case("jo.txt", 4, "order 2027-01-04 credit 1 Arrest\norder 2027-01-04 credit 2\n")
    write_case("kim.txt", 3, "order 2027-01-04 credit 1\n")
    twice = "jo.txt: line 7: there's already a credit dated 2027-01-04"
    kim_report = """
      kim.txt, as of 2027-01-07 09:00
      Sentence:      3 days, 2 for each block
      Check-in:      Friday 18:00, with 30 minutes of grace
      Days served:   1 (1 by credit)
      Days left:     2
      Last weekend:  2027-01-08 to 2027-01-10 (projected)

      Friday      Status     Days  Details
      2027-01-08  scheduled     0
      Order of 2027-01-04: credit 1, counted 1

      """
    expect run_as_of("2027-01-07T09:00", "jo.txt kim.txt")
      == CommandResult { ..refused(1, twice), stdout: kim_report }

    write_case("lee.txt", 4, "order 2027-01-04 excuse 2027-01-09\n")
    saturday = "lee.txt: line 6: {malformed_order}"
    expect run_as_of("2027-02-01T09:00", "lee.txt") == refused(1, saturday)
  })
}

test "a second report order for a Friday refuses its own case" with scenarios {
  with_tool(boiler_repairs, () => {
    orders = "order 2027-01-12 report 2027-01-15 21:00\norder 2027-01-13 report 2027-01-15 22:00\n"
    write_case("twice.txt", 2, served_weekend + orders)
    write_case("good.txt", 2, served_weekend)
    twice = "twice.txt: line 9: there's already an order to report 2027-01-15"
    good_report = """
      good.txt, as of 2027-02-01 09:00
      Sentence:      2 days, 2 for each block
      Check-in:      Friday 18:00, with 30 minutes of grace
      Days served:   2
      Days left:     0
      Last weekend:  2027-01-08 to 2027-01-10 (complete)

      Friday      Status  Days  Details
      2027-01-08  served     2  in Fri 17:55, out Sun 18:00

      """
    expect run_as_of("2027-02-01T09:00", "twice.txt good.txt")
      == CommandResult { ..refused(1, twice), stdout: good_report }
  })
}

test "a report order needs a Friday and a time" with scenarios {
  with_tool(boiler_repairs, () => {
    order = "{served_weekend}order 2027-01-12 report"
    write_case("no-time.txt", 2, "{order} 2027-01-15 Late shift\n")
    write_case("bad-time.txt", 2, "{order} 2027-01-15 24:00\n")
    write_case("saturday.txt", 2, "{order} 2027-01-16 21:00\n")
    names = ["no-time.txt", "bad-time.txt", "saturday.txt"]
    stderr = names.map(name => "weekend-days: {name}: line 8: {malformed_order}\n").join("")
    expect run_as_of("2027-02-01T09:00", names.join(" ")) == CommandResult { exit_code: 1, stderr }
  })
}

test "a calendar is refused at a reason that needs quotes" with scenarios {
  (lines, number) = each(
    ("closure 2027-01-20 Repairs Wed Jan 20 - Sun Jan 24\n", 2),
    ("holiday 2027-03-26 Good Friday\nclosure 2027-01-20 Repairs to this Sunday\n", 3),
  )
  with_tool(christmas + lines, () => {
    write_case("dana.txt", 6, served_weekend)
    expect run_as_of("2027-02-01T09:00", "dana.txt")
      == refused(2, "court: line {number}: {unquoted_reason}")
  })
}

test "a plain or quoted reason is shown as it's written" with scenarios {
  calendar = """
    closure 2027-07-16 "Power off 9.00-17.00"
    holiday 07-25 Emmett Till Day
    closure 2027-07-28..2027-07-31 "Order of 2027-06-15"
    closure 2027-08-07 Sunken floor

    """
  with_tool(calendar, () => {
    write_file(
      "eli.txt",
      """
        sentence-days 4
        block-days 2
        start 2027-07-09
        report-time 18:00
        grace-minutes 30
        in 2027-07-09 17:55
        out 2027-07-11 18:00

        """,
    )

    expect run_as_of("2027-07-12T09:00", "eli.txt") == printed("""
      eli.txt, as of 2027-07-12 09:00
      Sentence:      4 days, 2 for each block
      Check-in:      Friday 18:00, with 30 minutes of grace
      Days served:   2
      Days left:     2
      Last weekend:  2027-08-13 to 2027-08-15 (projected)

      Friday      Status                   Days  Details
      2027-07-09  served                      2  in Fri 17:55, out Sun 18:00
      2027-07-16  postponed to 2027-08-13     0  closure: "Power off 9.00-17.00"
      2027-07-23  postponed to 2027-08-13     0  holiday: Emmett Till Day
      2027-07-30  postponed to 2027-08-13     0  closure: "Order of 2027-06-15"
      2027-08-06  postponed to 2027-08-13     0  closure: Sunken floor
      2027-08-13  scheduled                   0

      """)
  })
}

test "an order is refused if its reason begins with part of it" with scenarios {
  with_tool(christmas, () => {
    log = "in 2027-01-08 20:55\nout 2027-01-10 18:00\n"
    write_case("pm.txt", 6, "order 2027-01-05 report 2027-01-08 09:00 PM late shift\n{log}")
    write_case("dots.txt", 6, "order 2027-01-05 report 2027-01-08 09:00 p.m.\n")
    write_case("weeks.txt", 6, "order 2027-01-04 credit 2 weeks\n")
    write_case("month.txt", 6, "order 2027-01-04 credit 1 Month in treatment\n")
    write_case("good.txt", 6, """
      order 2027-01-04 credit 2 days held last week
      order 2027-01-05 report 2027-01-08 21:00 Amended hours
      order 2027-01-06 excuse 2027-01-15 PM surgery
      {log}
      """)

    stderr = """
      weekend-days: pm.txt: line 6: use the 24-hour clock, as in 21:00, and not am or pm
      weekend-days: dots.txt: line 6: use the 24-hour clock, as in 21:00, and not am or pm
      weekend-days: weeks.txt: line 6: use days for a credit, and not weeks or months
      weekend-days: month.txt: line 6: use days for a credit, and not weeks or months

      """
    stdout = """
      good.txt, as of 2027-01-11 09:00
      Sentence:      6 days, 2 for each block
      Check-in:      Friday 18:00, with 30 minutes of grace
      Days served:   4 (2 by credit)
      Days left:     2
      Last weekend:  2027-01-22 to 2027-01-24 (projected)

      Friday      Status     Days  Details
      2027-01-08  served        2  in Fri 20:55, out Sun 18:00
      2027-01-15  excused       0
      2027-01-22  scheduled     0
      Order of 2027-01-04: credit 2, counted 2 (days held last week)
      Order of 2027-01-05: report 2027-01-08 21:00, applied (Amended hours)
      Order of 2027-01-06: excuse 2027-01-15, applied (PM surgery)

      """
    expect run_as_of("2027-01-11T09:00", "pm.txt dots.txt weeks.txt month.txt good.txt")
      == CommandResult { exit_code: 1, stdout, stderr }
  })
}

test "someone who's held over, and booked out and in at once, serves the block" with scenarios {
  with_tool(christmas, () => {
    second_weekend = "out 2027-01-15 18:00\nin 2027-01-15 18:00\nout 2027-01-17 18:00\n"
    write_case("held.txt", 6, "in 2027-01-08 17:55\n{second_weekend}")
    write_case("turned-away.txt", 6, served_weekend + second_weekend)
    expect run_as_of("2027-01-18T09:00", "held.txt turned-away.txt") == printed("""
      held.txt, as of 2027-01-18 09:00
      Sentence:      6 days, 2 for each block
      Check-in:      Friday 18:00, with 30 minutes of grace
      Days served:   2
      Days left:     4
      Last weekend:  2027-01-29 to 2027-01-31 (projected)

      Friday      Status             Days  Details
      2027-01-08  no release logged     0  in Fri 17:55
      2027-01-15  served                2  out Fri 18:00, in Fri 18:00, out Sun 18:00
      2027-01-22  scheduled             0
      2027-01-29  scheduled             0

      turned-away.txt, as of 2027-01-18 09:00
      Sentence:      6 days, 2 for each block
      Check-in:      Friday 18:00, with 30 minutes of grace
      Days served:   2
      Days left:     4
      Last weekend:  2027-01-29 to 2027-01-31 (projected)

      Friday      Status                 Days  Details
      2027-01-08  served                    2  in Fri 17:55, out Sun 18:00
      2027-01-15  forfeited, left early     0  out Fri 18:00, in Fri 18:00, out Sun 18:00
      2027-01-22  scheduled                 0
      2027-01-29  scheduled                 0

      """)
  })
}

test "a stay may begin before the first weekend, which still needs a check-in" with scenarios {
  with_tool(christmas, () => {
    thursday_to_sunday = "in 2027-01-07 23:50\nout 2027-01-10 18:00\n"
    write_case("thursday.txt", 6, "out 2027-01-08 18:00\nin 2027-01-08 18:00\n{thursday_to_sunday}")
    write_case("no-check-in.txt", 6, thursday_to_sunday)
    expect run_as_of("2027-01-11T09:00", "thursday.txt no-check-in.txt") == printed("""
      thursday.txt, as of 2027-01-11 09:00
      Sentence:      6 days, 2 for each block
      Check-in:      Friday 18:00, with 30 minutes of grace
      Days served:   2
      Days left:     4
      Last weekend:  2027-01-22 to 2027-01-24 (projected)

      Friday      Status     Days  Details
      2027-01-08  served        2  out Fri 18:00, in Fri 18:00, out Sun 18:00
      2027-01-15  scheduled     0
      2027-01-22  scheduled     0
      Not counted: in 2027-01-07 23:50 is before the first weekend

      no-check-in.txt, as of 2027-01-11 09:00
      Sentence:      6 days, 2 for each block
      Check-in:      Friday 18:00, with 30 minutes of grace
      Days served:   0
      Days left:     6
      Last weekend:  2027-01-29 to 2027-01-31 (projected)

      Friday      Status                  Days  Details
      2027-01-08  forfeited, no check-in     0  out Sun 18:00
      2027-01-15  scheduled                  0
      2027-01-22  scheduled                  0
      2027-01-29  scheduled                  0
      Not counted: in 2027-01-07 23:50 is before the first weekend

      """)
  })
}
