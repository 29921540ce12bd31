# Reviews

## 2027-01-07, of commit 4411ff1
Two bugs, both to do with the calendar. None was found in the counting or the orders.

### Bugs, worst first
**1. Some ranges that NOTES.md says are refused close one day, with no warning.** Take a calendar with
any one of these lines:

    closure 2027-01-20 Repairs to the 24th inclusive
    closure 2027-01-20 Repairs to the 24th for safety
    closure 2027-01-20 Repairs to 24-Jan-2027
    closure 2027-01-20 Repairs Jan 20, 2027 - Jan 24, 2027
    closure 2027-01-20 Repairs Wed Jan 20 - Sun Jan 24
    closure 2027-01-20 Repairs Wed 1/20 - Sun 1/24

Run `tmp/main --calendar FILE --as-of 2027-02-01T09:00 examples/dana.txt`.
- **Right answer:** the calendar is refused at line 1, with exit code 2, as it is for `Repairs to the
  24th` and `Repairs Jan 20 - Jan 24`. NOTES.md says that a reason can't have "`to` or `and` before a
  day or a month", with `to the 24th` as its own example, or "two days with a dash between them".
- **What it did:** it exited with 0, and gave `2027-01-22  forfeited, no check-in` for a weekend when
  the jail was shut. With the first line, a 6-day sentence with January 8 served, as of January 11, is
  projected to finish on that weekend. SPEC.md rules out both.

**2. A closure to 9999-12-31 makes a run take minutes.** The calendar is the one line
`closure 2027-01-20..9999-12-31 Fire`, a natural way to write "no end yet". Run as above, naming
examples/dana.txt 100 times, as for a jail with 100 people.
- **Right answer:** the 100 refusals that NOTES.md promises, within seconds. With `..2029-12-31`, 100
  cases are reported in 0.1 s.
- **What it did:** it gave the right refusals, but took 151 s. With 500 more lines in the calendar,
  each case takes 3.4 s.

### For the owner to decide
Each of these is as README.md or NOTES.md says, so it isn't counted as a bug. Each was seen with a
report time of 18:00 and 30 minutes of grace, unless it says otherwise.

- **A judge's earlier time never costs a block that the case's time would allow.** With `report
  2027-01-08 09:00`, ordered days ahead, a check-in at 17:55 is `forfeited, late` on Saturday, and the
  order is `applied`. After the Sunday release it's `served`, the order has `no effect`, and the finish
  is a week sooner. The ticket says that the block is judged by the order's time, and the ticket before
  it says that no order lowers days served. This is NOTES.md's open question, and most needs an answer.
- **A report order's time can be misread.** `09:00 pm` is 09:00, so a check-in at 20:55 is forfeited.
  `00:30` is the start of Friday, so a check-in at 00:25 that night is forfeited too, and no order can
  name a time after Friday's midnight.
- **An order's reason can hide part of the order.** `credit 2 weeks` gives two days, and `excuse
  2027-01-08 to 2027-01-29` excuses one weekend. A reason such as `Docket #4` is shown as `Docket`.

You've settled these already, but they can still give a wrong count or status with no warning:
- An empty calendar, or a reason such as `Repairs, all week` or `Repairs up to and including Jan 24`,
  leaves a closed weekend forfeited. A case that's cut short after a line shows no-shows.
- These earn nothing: being held from Friday to a Sunday that's a holiday; being held for nine days; a
  check-in and a release in one minute on Friday, and then a Sunday release; and a check-in on Thursday
  at 23:55 for a report time of 00:00.
- These earn days: a Friday check-in with no release, and then an `in` and an `out` on Wednesday; and a
  credit for a weekend that's also served, which counts it twice.

### What was tried, and held
- 30,000 random cases on 300 calendars, against a separate model written for this review. They had all
  four orders, earlier and later times, entries at each edge of the grace time and the week, ties, and
  shuffled lines. Totals, statuses, finishes and orders' outcomes all matched, and every entry was shown.
- Odd numbers, times and dates (the largest integer, February 29, 1969, the years 0 and 9999), control
  characters, UTF-16 and Latin-1 files, and about 70 calendar reasons, which found bug 1.
- Links, pipes, odd file names, a case twice, two cases in one file, a report as input, a calendar that's
  emptied during a run, a full disk, closed streams and 15 settings of the time zone.
- 10,000 cases in one run, 500,000 entries in one week and 100,000 calendar lines. Each took under 4 s.

## 2027-01-07, second review, of commit 4731267
Two more bugs: one costs a person a block, and one is a needless refusal. The code hasn't changed since
the review above, so its two bugs are still open.

### Bugs, worst first
**1. Someone who's already held, and is released and checked in again in one minute, forfeits the
block if their stay began before that Friday.** Here a person is held over from the first weekend, and
is booked out and back in for the second, on time. Run it with an empty calendar, and
`--as-of 2027-01-18T09:00`:

    sentence-days  6
    block-days     2
    start          2027-01-08
    report-time    18:00
    grace-minutes  30
    in   2027-01-08 17:55
    out  2027-01-15 18:00
    in   2027-01-15 18:00
    out  2027-01-17 18:00

- **Right answer:** January 15 is `served`, with 2 days served and a finish on January 29 to 31.
  NOTES.md says of a check-in and a release in the same minute: "Someone who was being held was taken
  straight back, which costs nothing if it's before the grace time is over." Its rule 3 gives the days to
  whoever checks in on time and is held until Sunday. What it says of long stays doesn't fit, since that
  has no check-in on the second Friday.
- **What it did:** it exited with 0, and gave `2027-01-15  forfeited, left early`, 0 days served and a
  finish on February 5 to 7. With that release at 17:59, so that the person did leave, it's `served`.
- **Also:** take `in 2027-01-07 23:50`, an `out` and an `in` at `2027-01-08 18:00`, and a Sunday release.
  That's `forfeited, left early`, but it's `served` if the first check-in is ten minutes later.
- The review above lists a same-minute pair as settled. That's for someone who was out, and these people
  weren't. README.md's "judged only by its own week's entries" describes what the program does, so the
  owner could choose to keep it, and narrow NOTES.md's promise.

**2. Some reasons that NOTES.md allows get the whole calendar refused.** Take a calendar with any one
of these lines, and any good case:

    closure 2027-01-22 Repairs to 2nd-floor cells
    closure 2027-01-22 Power off 9.00-17.00
    holiday 07-25 Emmett Till Day
    closure 2027-01-20 Día no útil

- **Right answer:** the calendar loads, and that day is closed, as with `Repairs to 2nd floor cells` and
  `Power off 08:00-17:00`. None of them names another day or has anything on NOTES.md's list, and it says
  "Any other reason is allowed".
- **What it did:** it exited with 2 and reported on nobody, saying "a reason can't name more days: write a
  range as 2027-02-01..2027-02-14". No count is wrong, but the message doesn't show what to reword.

**More inputs for the first review's bug 1.** After `closure 2027-01-20`, each of these loads, though
NOTES.md rules it out: `Repairs to this Sunday`, `Repairs to 1-24`, `Repairs (from: Jan 20, to: Jan 24)`,
`Repairs Weds-Sun` and `Repairs Wed 20 - Sun 24`.

### For the owner to decide
Neither is ruled out by SPEC.md, README.md or NOTES.md, so they aren't counted as bugs.

- **An order's reason can swallow a log entry.** If a case ends in an order with a reason and no line
  end, and the log is appended to it, the line reads `... excuse 2027-01-15 Surgeryin 2027-01-08 17:55`.
  That weekend is then `forfeited, no check-in`. The only sign is the order's odd reason.
- **A `#` after a calendar's entry isn't a comment, as it is in a case.** `Boiler # ask Bob` is printed
  whole on each person's report, and `Boiler # added 2027-01-05` gets the calendar refused.

### What was tried, and held
- The release, built as README.md says: run through a link, by PATH, from a moved folder, with no
  environment, 40 at once, and on 3,000 different files with only 256 allowed to be open.
- The Go side during a session: left idle for 150 s, stopped and resumed, and its files removed. If it's
  killed, or its library is missing or cut short, the run stops with a message and gives no wrong report.
  Its process ends with the program, even on a signal.
- 300 random cases with all four orders, each reported every 5 hours for 39 days (56,400 reports). Days
  served never fell as time passed. Each report had the figures and statuses of the file as it stood
  at that time, with its lines shuffled and its entries doubled.
- The local time in 598 named zones, pipes that don't block, cases typed at a terminal, swapped or
  missing arguments, and folders given for files.
- About 90 more calendar reasons, 20,000 closures on one weekend, a 3 MB reason, and a start that's
  mistyped by 2,000 years. Each took under 3 s.
