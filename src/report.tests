import ./helpers { at, check_in, credit, excuse, release, tallied }
import ./weekends { Days }

fn report_text(
  days: Days,
  entries: [Entry],
  now: Str,
  closed: Str = "",
  title: Str = "dana",
  orders: [Order] = [],
) -> Text {
  tally = tallied(days, entries, now, closed, orders: orders)
  write(title, tally, Logbook.new(entries, at(now)), entries)
}

test "every status has its row, with what it rests on" {
  entries = [
    release("2027-01-11 08:00"),
    check_in("2027-01-08 17:55"),
    check_in("2027-01-15 18:31"),
    check_in("2027-01-22 18:00"),
    check_in("2027-02-12 18:00"),
    release("2027-02-13 07:00"),
    check_in("2027-02-19 18:00"),
    check_in("2027-02-26 18:00"),
  ]
  closed = "closure 2027-01-24..2027-01-29 Roof repairs\nholiday 01-31"
  expect report_text(5, entries, "2027-02-27 09:00", closed) == """
    dana, as of 2027-02-27 09:00
    Sentence:      5 days, 2 for each block
    Check-in:      Friday 18:00, with 30 minutes of grace
    Days served:   2
    Days left:     3
    Last weekend:  2027-03-05 to 2027-03-07 (projected)

    Friday      Status                   Days  Details
    2027-01-08  served                      2  in Fri 17:55, out 2027-01-11 08:00
    2027-01-15  forfeited, late             0  in Fri 18:31
    2027-01-22  postponed to 2027-02-05     0  closure: Roof repairs, in Fri 18:00
    2027-01-29  postponed to 2027-02-05     0  closure: Roof repairs, holiday
    2027-02-05  forfeited, no check-in      0
    2027-02-12  forfeited, left early       0  in Fri 18:00, out Sat 07:00
    2027-02-19  no release logged           0  in Fri 18:00
    2027-02-26  in custody                  0  in Fri 18:00
    2027-03-05  scheduled                   0

    """
}

test "entries that are in no block are listed" {
  entries = [
    check_in("2027-01-07 23:59"),
    check_in("2027-01-08 18:00"),
    release("2027-01-14 23:59"),
    check_in("2027-01-15 00:00"),
    release("2072-01-17 18:00"),
  ]
  expect report_text(1, entries, "2027-02-01 09:00") == """
    dana, as of 2027-02-01 09:00
    Sentence:      1 day, 2 for each block
    Check-in:      Friday 18:00, with 30 minutes of grace
    Days served:   1
    Days left:     0
    Last weekend:  2027-01-08 to 2027-01-10 (complete)

    Friday      Status  Days  Details
    2027-01-08  served     1  in Fri 18:00, out 2027-01-14 23:59
    Not counted: in 2027-01-07 23:59 is before the first weekend
    Not counted: in 2027-01-15 00:00 is after the last weekend
    Not counted: out 2072-01-17 18:00 is after the time of this report

    """
}

test "an excuse changes only a block that's scheduled or forfeited, and rows keep their details" {
  entries = [
    check_in("2027-01-08 18:00"),
    release("2027-01-10 18:00"),
    check_in("2027-01-15 18:31"),
    check_in("2027-01-29 18:00"),
    release("2027-01-30 07:00"),
    check_in("2027-02-05 18:00"),
    check_in("2027-02-12 18:00"),
  ]
  fridays = ["02-19", "02-12", "02-05", "01-29", "01-22", "01-15", "01-08"]
  orders = fridays.map(friday => excuse("2027-02-13", "2027-{friday}")) + [credit("2027-02-13", 1)]
  expect report_text(6, entries, "2027-02-13 09:00", orders: orders) == """
    dana, as of 2027-02-13 09:00
    Sentence:      6 days, 2 for each block
    Check-in:      Friday 18:00, with 30 minutes of grace
    Days served:   3 (1 by credit)
    Days left:     3
    Last weekend:  2027-02-26 to 2027-02-28 (projected)

    Friday      Status             Days  Details
    2027-01-08  served                2  in Fri 18:00, out Sun 18:00
    2027-01-15  excused               0  in Fri 18:31
    2027-01-22  excused               0
    2027-01-29  excused               0  in Fri 18:00, out Sat 07:00
    2027-02-05  no release logged     0  in Fri 18:00
    2027-02-12  in custody            0  in Fri 18:00
    2027-02-19  excused               0
    2027-02-26  scheduled             0
    Order of 2027-02-13: credit 1, counted 1
    Order of 2027-02-13: excuse 2027-01-08, no effect
    Order of 2027-02-13: excuse 2027-01-15, applied
    Order of 2027-02-13: excuse 2027-01-22, applied
    Order of 2027-02-13: excuse 2027-01-29, applied
    Order of 2027-02-13: excuse 2027-02-05, no effect
    Order of 2027-02-13: excuse 2027-02-12, no effect
    Order of 2027-02-13: excuse 2027-02-19, applied

    """
}

test "a sentence that credit covers has no table, and needs none of its entries" {
  entries =
    ["2027-01-07", "2027-01-08", "2027-01-29", "2027-02-05"].map(date => check_in("{date} 18:00"))
  orders = [credit("2027-02-02", 1), credit("2027-02-01", 5, "Treatment"), credit("2027-01-04", 1)]
  expect report_text(4, entries, "2027-02-01 09:00", orders: orders) == """
    dana, as of 2027-02-01 09:00
    Sentence:      4 days, 2 for each block
    Check-in:      Friday 18:00, with 30 minutes of grace
    Days served:   4 (4 by credit)
    Days left:     0
    Last weekend:  none (complete)

    Order of 2027-01-04: credit 1, counted 1
    Order of 2027-02-01: credit 5, counted 3 (Treatment)
    Order of 2027-02-02: credit 1, not yet in force
    Not counted: in 2027-01-07 18:00 is before the first weekend
    Not counted: in 2027-01-08 18:00 is not needed
    Not counted: in 2027-01-29 18:00 is not needed
    Not counted: in 2027-02-05 18:00 is after the time of this report

    """
}

test "a reason or a file's name can't send commands to the terminal" {
  orders = [credit("2027-02-01", 1, "\u{1b}[2J")]
  text = report_text(1, [], "2027-01-07 09:00", "holiday 01-08 \"\u{1b}[2J\"", "\u{1b}[2J", orders)
  expect not text.has(0x1b) and text.count("[2J") == 3
}
