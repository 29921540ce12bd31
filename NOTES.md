# Notes

## Open questions about the spec
Each has the answer that the program gives today.

- **Should a one-day line in the calendar be allowed any reason?** It is, unless the reason looks
  like a range (see below). So `Roof, all month`, `for two weeks`, `reopens Jan 25` and
  `Thanksgiving and the day after` each close one day, and people forfeit the other weekends with no
  warning. No list of words can stop that. Having every line give its last day would, but each
  calendar would have to be rewritten.
- **Should a calendar say which dates it covers?** It doesn't. An empty file, last year's, or one
  that's cut short is taken to mean that the jail is open, so a closed weekend shows as forfeited.
- **Is someone who's taken in on Thursday night on time?** No. With a report time of 00:00, a
  check-in at 23:55 the night before is "forfeited, no check-in", though they're held until Sunday.
- **Does a second check-in show that the person had left?** No, the stay goes on until a release is
  logged. So `in` Friday 10:00, `in` Friday 21:00 and `out` Sunday is served. So is a block whose
  release was never logged, if the person checks in and out again by Thursday.
- **What about someone who's held for more than a week?** It earns nothing. The first block has "no
  release logged", and the next is "forfeited, no check-in".
- **What if a closure has no end yet?** The clerk has to guess one. With `..9999-12-31`, every
  unfinished case is refused, and its days served aren't shown.
- **Does a court holiday close the jail?** Yes, just as a facility closure does. Either one closes
  a weekend if it covers any of its Friday, Saturday and Sunday. A Monday holiday closes nothing.
- **What if someone was held on a closed weekend,** as when a closure covers only the Sunday? The
  block is postponed and earns nothing, as the spec says. The report shows their check-in beside
  it, so that the clerk can take it up with the court.
- **What about a no-show, or a release before Sunday?** The spec only speaks of lateness. Each
  forfeits that one block, with no part credit, even if the person comes back that weekend. That
  goes for a last block with one day left, too. A release at any time on Sunday earns the whole block.
- **What if a release was never logged?** The block earns nothing until it is, and once its Sunday
  is over the projection adds a weekend in its place.
- **What do a check-in and a release in the same minute mean?** The log can't say which came first,
  so they leave the person where they were. Someone who was out was turned away, and has left early
  unless they check in again on time, even if a Sunday release follows. Someone who was being held
  was taken straight back, which costs nothing if it's before the grace time is over.
- **How many days is a block, and when is the grace time?** The spec gives no figures, so each case
  has to state its own. There are no defaults.
- **What is a session?** One run of the command, over any number of cases. A change to the
  calendar's file is seen by the next run.

## Rules that must always hold
1. Nobody is credited with more days than their sentence, and days served and days left add up to it.
2. A check-in after the grace time costs that block and no other.
3. Whoever checks in on time on an open weekend, and is held until Sunday, gets that block's days.
   Nothing else earns any.
4. A closed weekend is neither forfeited nor counted, and its block moves to the next open one.
5. The projected last weekend is never a closed one.
6. Nobody is scheduled for more weekends, or fewer, than their sentence needs.

## Other rules
- The last block earns only what's left of the sentence, but is still a whole weekend.
- Times are the jail's wall clock, to the minute. A time with seconds is refused.
- A check-in is on time from the start of Friday. One on Monday to Thursday is no attendance.
- An entry belongs to the weekend of the latest Friday, so a release as late as Thursday completes it.
- If there are several timely check-ins, the last one counts, so being sent away for coming too
  early costs nothing, and the block stays scheduled until the grace time is over.
- In both files, a line ends at LF, CR LF, a lone CR, or any other line break that Unicode has.
- Repeated lines in the log change nothing.
- An entry before the first weekend, after the last one's week or after the report's time isn't
  counted, and is listed below the table.
- A range in a calendar's reason is refused, and isn't read as one day. So a reason can't have:
  - a date in figures (`2027-01-24`, `1/24/27`, `01-24`, and so `cells 10-12` too)
  - `through` or `until`, except in `walk-through`
  - `to` or `and` before a day or a month (`to Jan 24`, `to the 24th`, and so `moved to Friday` too),
    except in `due to`
  - two days with a dash between them (`Jan 8-24`, `Thu-Sun`)
  - at its start, `to`, `and` or a dash before a number or a day (`to 24`, `- Jan 24`)
- An option that's given twice is refused, so holidays and closures have to be in one file.
- A sentence that wouldn't be over by the end of the year 9999 is refused.
