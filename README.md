# Weekend Sentence Days
Counts the days served under weekend sentences. For each person it reports days served, days left,
the projected last weekend and each block's status. The court's calendar is a live object in a Go
module, courtcal/, which is loaded once and answers for every case in the run.

## Running it
Building needs Stet, Go 1.23 or later and a C compiler. Keep the folder weekend-days.foreign beside
the program.

    stet release -o out/weekend-days
    out/weekend-days --calendar examples/calendar.txt --as-of 2027-02-01T09:00 examples/dana.txt

That prints:

    examples/dana.txt, as of 2027-02-01 09:00
    Sentence:      9 days, 2 for each block
    Check-in:      Friday 18:00, with 30 minutes of grace
    Days served:   4
    Days left:     5
    Last weekend:  2027-02-19 to 2027-02-21 (projected)

    Friday      Status                   Days  Details
    2027-01-08  served                      2  in Fri 17:55, out Sun 18:00
    2027-01-15  forfeited, late             0  in Fri 18:42, out Sun 18:00
    2027-01-22  postponed to 2027-01-29     0  closure: Boiler repairs
    2027-01-29  served                      2  in Fri 18:30, out Sun 18:05
    2027-02-05  scheduled                   0
    2027-02-12  scheduled                   0
    2027-02-19  scheduled                   0

Name any number of cases, or `-` for standard input. Without `--as-of`, it reports as of now, in the
machine's time zone. It exits with 1 if a case couldn't be reported (the others still are), with 2
for a bad option, calendar or time zone, and with 3 if output was lost.

**A case** has each of five terms once, the log, and any orders. Its lines may be in any order.

    sentence-days  9            # the whole sentence
    block-days     2            # what one weekend counts as
    start          2027-01-08   # the first weekend's Friday
    report-time    18:00
    grace-minutes  30           # up to 1440. Here 18:30 is on time, and 18:31 is late

    in   2027-01-08 17:55
    out  2027-01-10 18:00

**An order** gives its own date, and is in force from the start of that day. Its reason is optional.

    order 2027-01-04 credit 3 Held on arrest
    order 2027-01-12 excuse 2027-01-15 Surgery
    order 2027-01-19 restore 2027-01-15
    order 2027-01-26 report 2027-01-29 21:00 Late shift

- **credit** gives whole days, at least 1. Credits count before any block, earliest first, up to the
  sentence. The blocks cover only the rest, so weekends that are no longer needed leave the table.
- **excuse** names a Friday. If that block would be scheduled or forfeited, it's excused.
- **restore** names a Friday, and has to be dated after its Sunday. If that block would be forfeited
  or have no release logged, it's restored. A restore outranks an excuse.
- **report** names a Friday and a check-in time on the 24-hour clock. That one block is judged by
  this time in place of the case's, with the same grace, so here 21:30 is on time and 21:31 is late. An
  excuse or a restore then acts on the status that results. It may be dated before, during or after its
  weekend.

A case is refused if the first word of a report order's reason is `am` or `pm`, or that of a credit's
begins with `week` or `month`, whatever the capitals and dots. **Nothing else in a reason is read,**
so `excuse 2027-01-08 to 2027-01-29` excuses one weekend.

**No order lowers days served.** So a report order whose time is earlier than the case's always has
`no effect`, and the block goes by the case's time throughout. Missing an earlier time is for the court
to deal with. The time is always one on Friday, so `00:30` is early on Friday, and not that night.

A closed weekend stays postponed, whatever is ordered. A case is refused for a second credit with the
same date, or a second excuse, restore or report order for the same Friday. Each order is listed under
the table. A credit is `counted N`. An excuse or a restore is `applied` if it gave a row its status,
and a report order if a row was judged by its time, whatever the status. Otherwise they have
`no effect`. An order that's dated after the report's day is `not yet in force`.

**Where the log can't show what happened, the remedy is an order.** Someone who's held for more than
a week, for example, needs a restore for each weekend that lacks its own check-in or release.

**The calendar** has a holiday or a closure on each line, with an optional reason. A range has no
spaces. A reason has to be in double quotes if it has a digit, the word `until` or `through`, or, in a
closure, a weekday's name (whole, or its first three letters). Words are runs of letters, and capitals
don't matter. Otherwise the calendar is refused at that line. A reason that begins and ends with `"` is
always allowed, and is shown as written. **Only the dates close the jail,** whatever the reason says,
so `closure 2027-01-20 Repairs, all week` and `closure 2027-01-20 "Repairs to Jan 26"` each close one day.
**Any date that the calendar doesn't list is taken as open.** So if it's empty, out of date or cut
short, a closed weekend shows as forfeited.

    # A date with no year comes back every year.
    holiday  12-25                   Christmas Day
    holiday  2027-03-26              Good Friday
    closure  2027-01-20..2027-01-26  Boiler repairs
    closure  2027-03-05              "COVID-19"

| Status | Means |
|-|-|
| served | Checked in on time, and released on Sunday or later. It earns the block's days. |
| forfeited | Late, no check-in, or left before Sunday. Never until the grace time is over. |
| restored | Given back by an order. It earns as a served block does, and no other status earns days. |
| excused | Let off by an order. It earns nothing, and the projection adds a weekend in its place. |
| postponed | The calendar closes the Friday, the Saturday or the Sunday. |
| no release logged | Checked in on time, but it earns nothing until the release or a restore is entered. |
| in custody, scheduled | Under way, or still ahead. The projection supposes that these will be served. |

## What's proved, and what isn't
**Proved,** for any sentence, log and orders. The proofs are about working out the figures. They take
the calendar's answers, the time and what was read from the case as given, and stop short of printing.

*Days*
- Days served are the credit counted plus the table's days, and never exceed the sentence. Days served
  and days left add up to it.
- Days are left just when some block is under way or still ahead.
- All credit in force counts, up to the sentence.
- Each served or restored block earns a whole block's days, except that the sentence's last earns only
  what's left. No other block earns any.

*Each weekend*
- An open weekend is judged only by its own week's entries, the orders in force that name it, and
  whether the log last had the person in custody before its Friday. That only decides how a check-in and
  a release in the same minute are read (see NOTES.md), and having been held never costs a block. So a
  late check-in costs no other block.
- It's served just when the person checks in on time, and their next release is on that Sunday to
  Thursday. A second check-in between the two changes nothing. Nor does booking someone who's held out
  and in within a minute, before the grace time is over, however long ago their stay began.
- "On time" goes by the case's check-in time, or by a report order in force for that weekend, unless
  that's earlier.
- No block is forfeited until the grace after that time is over, and none earns days before its Sunday.
- A block is postponed just when the calendar gives a closure for its weekend. It's then neither
  forfeited nor counted, and is due on the next open weekend. The table skips no weekend.

*The finish*
- The last weekend is an open one. It's the earliest that finishes the sentence, if each block that's
  under way or still ahead is served. There's no last weekend just when credit covers the sentence.
- A sentence is refused as too long only if it can't be finished by the end of the year 9999, going by
  the calendar's count of the open weekends until then.

*Orders*
- A block is excused or restored just as described above.
- A report order changes the time and status of no other weekend, though the table may grow or shrink.
- No report order forfeits a block that the case's own time wouldn't.
- Adding an order never lowers days served. In a report from before its date, it changes no total, and
  no block's status or days. Neither rule covers an order that gets the case refused.
- Each order is listed once, by date, with the outcome described above. The credits' `counted` figures
  add up to the credit in the days served.

It's also proved that a run loads the calendar at most once.

**Checked on every call:** each closure that the calendar returns lies within the weekend that was
asked about. If one doesn't, the program stops. This can't see a closure that's left out.

**Only tested:**
- That the Go module finds every closure in the calendar's file. Above, "open" means that it found none.
- That it counts the open weekends rightly, and that a sentence with too few is refused quickly.
- Reading dates and the two kinds of file, and refusing a malformed or repeated order, an early
  restore, or a reason that begins with a unit such as `pm`.
- Refusing a calendar's reason that needs quotes.
- Reading the options, finding the local time when there's no `--as-of`, and passing what was read to
  the proved code.
- Printing the report, which includes the rows' details, the "Not counted" lines, and the sorting of
  orders with the same date.
- The exit codes.

Some tests compare the whole command, with the real calendar, against a simple model. They draw ranges
and yearly holidays on past and future weekends, any grace time, orders, and reports made during a
weekend. Others try every small log, every set of credit, excuse and restore on two weekends, earlier
and later report orders on every kind of weekend, every yearly holiday on every weekday, every kind of
line end, and many ways to write a range. A script runs a sentence that lasts from the year 1 to 9999,
with no orders and with up to four for each weekend.
