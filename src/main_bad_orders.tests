// What the clerk is told of an order that gets its case refused.
import server/scenarios { CommandResult }
import ./main {
  boiler_repairs, christmas, malformed_order, refused, run_as_of, served_weekend, with_tool,
  write_case,
}

test "a bad order refuses its own case, and names the line" with scenarios {
  with_tool(boiler_repairs, () => {
    write_case("ivy.txt", 4, "order 2027-01-10 restore 2027-01-08\n")
    early = "ivy.txt: line 6: a restore has to be dated after its Sunday"
    expect run_as_of("2027-02-01T09:00", "ivy.txt") == refused(1, early)

    write_case("jo.txt", 4, "order 2027-01-04 credit 1 Arrest\norder 2027-01-04 credit 2\n")
    write_case("kim.txt", 3, "order 2027-01-04 credit 1\n")
    twice = "jo.txt: line 7: there's already a credit dated 2027-01-04"
    kim_report = """
      kim.txt, as of 2027-01-07 09:00
      Sentence:      3 days, 2 for each block
      Check-in:      Friday 18:00, with 30 minutes of grace
      Days served:   1 (1 by credit)
      Days left:     2
      Last weekend:  2027-01-08 to 2027-01-10 (projected)

      Friday      Status     Days  Details
      2027-01-08  scheduled     0
      Order of 2027-01-04: credit 1, counted 1

      """
    expect run_as_of("2027-01-07T09:00", "jo.txt kim.txt")
      == CommandResult { ..refused(1, twice), stdout: kim_report }

    write_case("lee.txt", 4, "order 2027-01-04 excuse 2027-01-09\n")
    saturday = "lee.txt: line 6: {malformed_order}"
    expect run_as_of("2027-02-01T09:00", "lee.txt") == refused(1, saturday)
  })
}

test "a report order needs a Friday and a time" with scenarios {
  with_tool(boiler_repairs, () => {
    order = "{served_weekend}order 2027-01-12 report"
    write_case("no-time.txt", 2, "{order} 2027-01-15 Late shift\n")
    write_case("bad-time.txt", 2, "{order} 2027-01-15 24:00\n")
    write_case("saturday.txt", 2, "{order} 2027-01-16 21:00\n")
    names = ["no-time.txt", "bad-time.txt", "saturday.txt"]
    stderr = names.map(name => "weekend-days: {name}: line 8: {malformed_order}\n").join("")
    expect run_as_of("2027-02-01T09:00", names.join(" ")) == CommandResult { exit_code: 1, stderr }
  })
}

test "a second report order for a Friday refuses its own case" with scenarios {
  with_tool(boiler_repairs, () => {
    orders = "order 2027-01-12 report 2027-01-15 21:00\norder 2027-01-13 report 2027-01-15 22:00\n"
    write_case("twice.txt", 2, served_weekend + orders)
    write_case("good.txt", 2, served_weekend)
    twice = "twice.txt: line 9: there's already an order to report 2027-01-15"
    good_report = """
      good.txt, as of 2027-02-01 09:00
      Sentence:      2 days, 2 for each block
      Check-in:      Friday 18:00, with 30 minutes of grace
      Days served:   2
      Days left:     0
      Last weekend:  2027-01-08 to 2027-01-10 (complete)

      Friday      Status  Days  Details
      2027-01-08  served     2  in Fri 17:55, out Sun 18:00

      """
    expect run_as_of("2027-02-01T09:00", "twice.txt good.txt")
      == CommandResult { ..refused(1, twice), stdout: good_report }
  })
}

test "an order is refused if its reason begins with part of it" with scenarios {
  with_tool(christmas, () => {
    log = "in 2027-01-08 20:55\nout 2027-01-10 18:00\n"
    write_case("pm.txt", 6, "order 2027-01-05 report 2027-01-08 09:00 PM late shift\n{log}")
    write_case("dots.txt", 6, "order 2027-01-05 report 2027-01-08 09:00 p.m.\n")
    write_case("weeks.txt", 6, "order 2027-01-04 credit 2 weeks\n")
    write_case("month.txt", 6, "order 2027-01-04 credit 1 Month in treatment\n")
    write_case("good.txt", 6, """
      order 2027-01-04 credit 2 days held last week
      order 2027-01-05 report 2027-01-08 21:00 Amended hours
      order 2027-01-06 excuse 2027-01-15 PM surgery
      {log}
      """)

    stderr = """
      weekend-days: pm.txt: line 6: use the 24-hour clock, as in 21:00, and not am or pm
      weekend-days: dots.txt: line 6: use the 24-hour clock, as in 21:00, and not am or pm
      weekend-days: weeks.txt: line 6: use days for a credit, and not weeks or months
      weekend-days: month.txt: line 6: use days for a credit, and not weeks or months

      """
    stdout = """
      good.txt, as of 2027-01-11 09:00
      Sentence:      6 days, 2 for each block
      Check-in:      Friday 18:00, with 30 minutes of grace
      Days served:   4 (2 by credit)
      Days left:     2
      Last weekend:  2027-01-22 to 2027-01-24 (projected)

      Friday      Status     Days  Details
      2027-01-08  served        2  in Fri 20:55, out Sun 18:00
      2027-01-15  excused       0
      2027-01-22  scheduled     0
      Order of 2027-01-04: credit 2, counted 2 (days held last week)
      Order of 2027-01-05: report 2027-01-08 21:00, applied (Amended hours)
      Order of 2027-01-06: excuse 2027-01-15, applied (PM surgery)

      """
    expect run_as_of("2027-01-11T09:00", "pm.txt dots.txt weeks.txt month.txt good.txt")
      == CommandResult { exit_code: 1, stdout, stderr }
  })
}
