# Reviews

## 2027-01-07, of commit 4411ff1
Two bugs, both to do with the calendar. None was found in the counting or the orders.

### Bugs, worst first
**1. Some ranges that NOTES.md says are refused close one day, with no warning.** Take a calendar with
any one of these lines:

    closure 2027-01-20 Repairs to the 24th inclusive
    closure 2027-01-20 Repairs to the 24th for safety
    closure 2027-01-20 Repairs to 24-Jan-2027
    closure 2027-01-20 Repairs Jan 20, 2027 - Jan 24, 2027
    closure 2027-01-20 Repairs Wed Jan 20 - Sun Jan 24
    closure 2027-01-20 Repairs Wed 1/20 - Sun 1/24

Run `tmp/main --calendar FILE --as-of 2027-02-01T09:00 examples/dana.txt`.
- **Right answer:** the calendar is refused at line 1, with exit code 2, as it is for `Repairs to the
  24th` and `Repairs Jan 20 - Jan 24`. NOTES.md says that a reason can't have "`to` or `and` before a
  day or a month", with `to the 24th` as its own example, or "two days with a dash between them".
- **What it did:** it exited with 0, and gave `2027-01-22  forfeited, no check-in` for a weekend when
  the jail was shut. With the first line, a 6-day sentence with January 8 served, as of January 11, is
  projected to finish on that weekend. SPEC.md rules out both.

**2. A closure to 9999-12-31 makes a run take minutes.** The calendar is the one line
`closure 2027-01-20..9999-12-31 Fire`, a natural way to write "no end yet". Run as above, naming
examples/dana.txt 100 times, as for a jail with 100 people.
- **Right answer:** the 100 refusals that NOTES.md promises, within seconds. With `..2029-12-31`, 100
  cases are reported in 0.1 s.
- **What it did:** it gave the right refusals, but took 151 s. With 500 more lines in the calendar,
  each case takes 3.4 s.

### For the owner to decide
Each of these is as README.md or NOTES.md says, so it isn't counted as a bug. Each was seen with a
report time of 18:00 and 30 minutes of grace, unless it says otherwise.

- **A judge's earlier time never costs a block that the case's time would allow.** With `report
  2027-01-08 09:00`, ordered days ahead, a check-in at 17:55 is `forfeited, late` on Saturday, and the
  order is `applied`. After the Sunday release it's `served`, the order has `no effect`, and the finish
  is a week sooner. The ticket says that the block is judged by the order's time, and the ticket before
  it says that no order lowers days served. This is NOTES.md's open question, and most needs an answer.
- **A report order's time can be misread.** `09:00 pm` is 09:00, so a check-in at 20:55 is forfeited.
  `00:30` is the start of Friday, so a check-in at 00:25 that night is forfeited too, and no order can
  name a time after Friday's midnight.
- **An order's reason can hide part of the order.** `credit 2 weeks` gives two days, and `excuse
  2027-01-08 to 2027-01-29` excuses one weekend. A reason such as `Docket #4` is shown as `Docket`.

You've settled these already, but they can still give a wrong count or status with no warning:
- An empty calendar, or a reason such as `Repairs, all week` or `Repairs up to and including Jan 24`,
  leaves a closed weekend forfeited. A case that's cut short after a line shows no-shows.
- These earn nothing: being held from Friday to a Sunday that's a holiday; being held for nine days; a
  check-in and a release in one minute on Friday, and then a Sunday release; and a check-in on Thursday
  at 23:55 for a report time of 00:00.
- These earn days: a Friday check-in with no release, and then an `in` and an `out` on Wednesday; and a
  credit for a weekend that's also served, which counts it twice.

### What was tried, and held
- 30,000 random cases on 300 calendars, against a separate model written for this review. They had all
  four orders, earlier and later times, entries at each edge of the grace time and the week, ties, and
  shuffled lines. Totals, statuses, finishes and orders' outcomes all matched, and every entry was shown.
- Odd numbers, times and dates (the largest integer, February 29, 1969, the years 0 and 9999), control
  characters, UTF-16 and Latin-1 files, and about 70 calendar reasons, which found bug 1.
- Links, pipes, odd file names, a case twice, two cases in one file, a report as input, a calendar that's
  emptied during a run, a full disk, closed streams and 15 settings of the time zone.
- 10,000 cases in one run, 500,000 entries in one week and 100,000 calendar lines. Each took under 4 s.
