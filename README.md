# Weekend Sentence Days
This command is for a jail's records clerk who tracks people serving their sentences on weekends.
Each weekend is a *block*, which runs from a Friday check-in to a Sunday release and counts as a set
number of days. You give the command the court's calendar and a case file for each person. It
reports the days served, the days left, the projected last weekend and the status of each block.

## Running it
Building needs Stet, Go 1.23 or later and a C compiler. From the top of this project, these two
commands build the program and report on the example case.

    stet release -o out/weekend-days
    out/weekend-days --calendar examples/calendar.txt --as-of 2027-02-01T09:00 examples/dana.txt

The second one prints this report.

    examples/dana.txt, as of 2027-02-01 09:00
    Sentence:      9 days, 2 for each block
    Check-in:      Friday 18:00, with 30 minutes of grace
    Days served:   4
    Days left:     5
    Last weekend:  2027-02-19 to 2027-02-21 (projected)

    Friday      Status                   Days  Details
    2027-01-08  served                      2  in Fri 17:55, out Sun 18:00
    2027-01-15  forfeited, late             0  in Fri 18:42, out Sun 18:00
    2027-01-22  postponed to 2027-01-29     0  closure: Boiler repairs
    2027-01-29  served                      2  in Fri 18:30, out Sun 18:05
    2027-02-05  scheduled                   0
    2027-02-12  scheduled                   0
    2027-02-19  scheduled                   0

You can name any number of cases, or `-` for standard input. Without `--as-of`, the report is as of
now, in the machine's time zone. If you move the program, keep the folder weekend-days.foreign beside
it. That folder has the calendar's Go module, which is built from courtcal/.

## Writing a case
A case is a text file that gives each of the sentence's five terms once, and then a line for each
check-in and release. Its lines may be in any order, and `#` begins a comment. This is the case that
was reported above.

    sentence-days  9            # the whole sentence
    block-days     2            # what one weekend counts as
    start          2027-01-08   # the first weekend's Friday
    report-time    18:00        # when to check in each Friday
    grace-minutes  30           # so 18:30 is on time, and 18:31 is late

    in   2027-01-08 17:55
    out  2027-01-10 18:00
    in   2027-01-15 18:42
    out  2027-01-17 18:00
    in   2027-01-29 18:30
    out  2027-01-31 18:05

## Writing a calendar
A calendar is a text file with a holiday or a closure on each line. It's loaded once, and answers for
every case in the run. Each line gives a date, or a range with no spaces in it, and may end with a
reason. If the program asks for quotes, put the reason in double quotes.

    # A date with no year comes back every year.
    holiday  12-25                   Christmas Day
    holiday  2027-03-26              Good Friday
    closure  2027-01-20..2027-01-26  Boiler repairs
    closure  2027-03-05              "COVID-19"

Keep it complete, because **any date that the calendar doesn't list is taken as open.**

## Reading a report
The totals come first. The table then has a row for each weekend, from the first to the projected
last, with the days that it earned, and the entries or closures behind its status. Any entry that
belongs to no row is listed under the table as `Not counted`, with the reason.

| Status | What it means |
|-|-|
| served | The person checked in on time, and was released on Sunday or later. It earns the block's days. |
| forfeited | The person was late, didn't check in, or left before Sunday. No block is forfeited until the grace time is over. |
| postponed | A holiday or a closure falls on the Friday, the Saturday or the Sunday, so the block moves to the next open weekend. |
| scheduled | There's still time to check in. The projection supposes that the block will be served. |
| in custody | The block is under way. The projection supposes that it will be served. |
| no release logged | The person checked in on time, but the block earns nothing until the release or a restore is entered. |
| excused | An order let the person off. The block earns nothing, and the projection adds a weekend in its place. |
| restored | An order gave the block back. It earns as a served block does, and no other status earns days. |

In the example, Dana was late on January 15 and the jail was closed on January 22. That leaves two
served blocks, and five days to serve on three more weekends.

## Entering a judge's orders
An order is one more line in the case. It gives its own date, and is in force from the start of that
day. It may end with a reason. There are four kinds.

    order 2027-01-04 credit 3 Held on arrest
    order 2027-01-12 excuse 2027-01-15 Surgery
    order 2027-01-19 restore 2027-01-15
    order 2027-01-26 report 2027-01-29 21:00 Late shift

- A **credit** gives whole days, at least 1. Credits count before any block, earliest first, up to the
  sentence. The blocks cover only the rest, so weekends that are no longer needed leave the table.
- An **excuse** names a Friday. If that block would be scheduled or forfeited, it's excused.
- A **restore** names a Friday, and has to be dated after its Sunday. If that block would be forfeited
  or have no release logged, it's restored. A restore outranks an excuse.
- A **report** order names a Friday and a check-in time on the 24-hour clock. That one block is judged
  by this time in place of the case's, with the same grace, so here 21:30 is on time and 21:31 is late.
  An excuse or a restore then acts on the status that results. The order may be dated before, during or
  after its weekend.

Each order is listed under the table, with what it did. A credit is `counted N`. An excuse or a restore
is `applied` if it gave a row its status, and a report order is `applied` if a row was judged by its
time, whatever the status. Otherwise they have `no effect`. An order that's dated after the report's
day is `not yet in force`.

## Limits and fine print
[NOTES.md](NOTES.md) has the finer rules, such as how an odd log is read.

### The log
- The grace time can be at most 1440 minutes.
- Where the log can't show what happened, the remedy is an order. Someone who's held for more than a
  week, for example, needs a restore for each weekend that lacks its own check-in or release.

### The calendar
- A court holiday closes the jail just as a facility closure does. A Monday holiday closes nothing.
- If the calendar is empty, out of date or cut short, a closed weekend shows as forfeited.
- Only the dates close the jail, whatever the reason says. So `closure 2027-01-20 Repairs, all week`
  and `closure 2027-01-20 "Repairs to Jan 26"` each close one day.
- A reason has to be in double quotes if it has a digit, the word `until` or `through`, or, in a
  closure, a weekday's name (whole, or its first three letters). Otherwise the calendar is refused at
  that line. Words are runs of letters, and capitals don't matter.
- A reason that begins and ends with `"` is always allowed, and is shown as written.

### Orders
- No order lowers days served. So a report order whose time is earlier than the case's always has
  `no effect`, and the block goes by the case's time throughout. Missing an earlier time is for the
  court to deal with.
- A report order's time is always one on Friday, so `00:30` is early on Friday, and not that night.
- A closed weekend stays postponed, whatever is ordered.
- A case is refused for a second credit with the same date, or a second excuse, restore or report
  order for the same Friday.
- A case is refused if the first word of a report order's reason is `am` or `pm`, or that of a credit's
  begins with `week` or `month`, whatever the capitals and dots.
- Nothing else in a reason is read, so `excuse 2027-01-08 to 2027-01-29` excuses one weekend.

### Exit codes
The command exits with 1 if a case couldn't be reported, though it still reports the others. It exits
with 2 for a bad option, calendar or time zone, and with 3 if output was lost.

## What's proved, and what's only tested
### Proved
These rules are proved for any sentence, log and orders. The proofs are about working out the figures.
They take the calendar's answers, the time and what was read from the case as given, and stop short of
printing.

*Days*
- Days served are the credit counted plus the table's days, and never exceed the sentence. Days served
  and days left add up to it.
- Days are left just when some block is under way or still ahead.
- All credit in force counts, up to the sentence.
- Each served or restored block earns a whole block's days, except that the sentence's last earns only
  what's left. No other block earns any.

*Each weekend*
- An open weekend is judged only by its own week's entries, the orders in force that name it, and
  whether the log last had the person in custody before its Friday. That only decides how a check-in and
  a release in the same minute are read (see NOTES.md), and having been held never costs a block. So a
  late check-in costs no other block.
- It's served just when the person checks in on time, and their next release is on that Sunday to
  Thursday. A second check-in between the two changes nothing. Nor does booking someone who's held out
  and in within a minute, before the grace time is over, however long ago their stay began.
- "On time" goes by the case's check-in time, or by a report order in force for that weekend, unless
  that's earlier.
- No block is forfeited until the grace after that time is over, and none earns days before its Sunday.
- A block is postponed just when the calendar gives a closure for its weekend. It's then neither
  forfeited nor counted, and is due on the next open weekend. The table skips no weekend.

*The finish*
- The last weekend is an open one. It's the earliest that finishes the sentence, if each block that's
  under way or still ahead is served. There's no last weekend just when credit covers the sentence.
- A sentence is refused as too long only if it can't be finished by the end of the year 9999, going by
  the calendar's count of the open weekends until then.

*Orders*
- A block is excused or restored just as described above.
- A report order changes the time and status of no other weekend, though the table may grow or shrink.
- No report order forfeits a block that the case's own time wouldn't.
- Adding an order never lowers days served. In a report from before its date, it changes no total, and
  no block's status or days. Neither rule covers an order that gets the case refused.
- Each order is listed once, by date, with the outcome described above. The credits' `counted` figures
  add up to the credit in the days served.

It's also proved that a run loads the calendar at most once.

### Checked on every call
The program checks that each closure that the calendar returns lies within the weekend that was asked
about, and stops if one doesn't. This can't see a closure that's left out.

### Only tested
- Tests check that the Go module finds every closure in the calendar's file. Above, "open" means that
  it found none.
- They check that it counts the open weekends rightly, and that a sentence with too few is refused
  quickly.
- They check how dates and the two kinds of file are read. That includes refusing a malformed or
  repeated order, an early restore, an order's reason that begins with a unit such as `pm`, and a
  calendar's reason that needs quotes.
- They check how the options are read, how the local time is found when there's no `--as-of`, and that
  what was read is passed to the proved code.
- They check the exit codes and the printed report, which includes the rows' details, the "Not counted"
  lines, and the sorting of orders with the same date.

Some tests compare the whole command, with the real calendar, against a simple model. They draw ranges
and yearly holidays on past and future weekends, any grace time, orders, and reports made during a
weekend. Others try every small log, every set of credit, excuse and restore on two weekends, earlier
and later report orders on every kind of weekend, every yearly holiday on every weekday, every kind of
line end, and many reasons that need quotes. A script runs a sentence that lasts from the year 1 to 9999,
with no orders and with up to four for each weekend.

## Working on the code
To check a change, run `stet prove --thorough` and then `stet test --thorough --scripts`.

src/main.stet reads each case by case_file.stet, has ledger.stet tally it, and prints it by report.stet.
The ledger takes its weekends from calendar_walk.stet, which asks the Go module through court.stet and
court.go. statuses.stet decides each block from the orders and from attendance.stet, which judges one
week of the log in custody_log.stet.

A file whose name ends in _spec.stet has the terms that claims are stated in, and one that ends in
_proofs.stet has further proofs. Neither runs. The tests of the whole command are in src/main*.tests,
and the simple model is in src/model.tests.
