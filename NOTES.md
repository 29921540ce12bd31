# Notes

## Rules that must always hold
1. Days served are the credit counted plus the table's days, and never exceed the sentence. Days
   served and days left add up to it.
2. A check-in after the grace time costs that block, unless it's restored, and no other. The grace
   time runs from the check-in time that the block is judged by.
3. Whoever checks in on time on an open weekend that their sentence needs, and is held until Sunday,
   gets that block's days. Nothing else earns any, except a credit or a restore.
4. A closed weekend is neither forfeited nor counted, whatever is ordered, and its block moves to
   the next open one.
5. The projected last weekend is never a closed one.
6. Nobody is scheduled for more weekends, or fewer, than their sentence needs.
7. Adding an order never lowers anyone's days served.
8. An order changes no figure or status in a report from before its date.
9. A report order sets the check-in time of the weekend that it names, and of no other. An earlier
   time than the case's has no effect, so no report order forfeits a block that the case's wouldn't.

## Other rules
**Orders**
- A credit doesn't say which days it's for, so one that's given for a weekend that's also served or
  restored counts on top of that block.
- When any credit counts, days served read `7 (3 by credit)`. If credit covers the whole sentence,
  the last weekend is `none (complete)`, there's no table, and each entry with no other reason to go
  uncounted `is not needed`.
- No order undoes another. If a judge takes one back, the clerk has to delete its line, which also
  changes the reports for the days when it was in force.
- A postponed block names the next open weekend, even an excused one. A report order doesn't move
  with it.
- Orders are listed before the entries that aren't counted. They go by date, then credit, excuse,
  restore, report, then by Friday.
- A bad or repeated order refuses its case, even in a report from before its date. For a repeat, the
  message names the later line.
- An order's reason is shown with single spaces between its words. Its first word is its first run of
  letters and digits, once the dots are gone. So `09:00 PM, late shift` and `credit 2 (weeks)` are
  refused, and `credit 14 (2 weeks)` isn't.

**The log**
- Times are the jail's wall clock, to the minute. A time with seconds is refused.
- An entry belongs to the weekend of the latest Friday, so a release as late as Thursday completes it.
  One before the first weekend, after the last one's week or after the report's time isn't counted.
- Each block needs its own timely check-in, which can be from the start of Friday. One on Monday to
  Thursday is no attendance, even at 23:55 on Thursday for a report time of 00:00.
- All that carries over from an earlier week, even one before the first weekend, is whether the log
  last had the person in custody. That only decides how a same-minute pair is read. So for someone
  who's held past Thursday, the first block has "no release logged", and the next is "forfeited, no
  check-in" unless they're checked in for it.
- Until the grace time is over, the last check-in counts. So being sent away for coming too early costs
  nothing, and the block stays scheduled until then.
- Until the grace time is over, a check-in and a release in the same minute leave the person where the
  log last had them. Someone who was being held was taken straight back, which is a timely check-in.
  Someone who was out was turned away, and has left early unless they check in again on time, even if
  a Sunday release follows. A pair at any time leaves what carries over as it was.
- A release after the grace time and before Sunday forfeits the block, even with a check-in in the same
  minute or later that weekend. The remedy is a restore.
- A forfeited block earns no part of its days. That goes for a no-show, and for a last block with one
  day left, too.
- A stay goes on until a release is logged, and repeated check-ins and releases change nothing. So `in`
  Friday 10:00, `in` Friday 21:00 and `out` Sunday is served. So is a block whose release was never
  logged, if the person checks in and out again by Thursday.
- Once Sunday is over with no release logged, the projection adds a weekend in that block's place.

**The calendar**
- Someone who was held on a closed weekend earns nothing for it. The report shows their check-in
  beside the postponed block, so that the clerk can take it up with the court.
- A sentence that wouldn't be over by the end of the year 9999 is refused, even if it's an excuse that
  makes it so. So a closure with no end yet needs a guessed one, since `..9999-12-31` gets every
  unfinished case refused.
- In a reason, the letters and digits of every script count, so `２４` needs quotes and `Satō` doesn't.

**The rest**
- The last block earns only what's left of the sentence, but is still a whole weekend.
- A session is one run of the command. A change to the calendar's file is seen by the next run.
- In both files, a line ends at LF, CR LF, a lone CR, or any other line break that Unicode has.
- An option that's given twice is refused, so holidays and closures have to be in one file.
