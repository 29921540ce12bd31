# Notes

## Open questions about the spec
Each has the answer that the program gives today.

- **Does a court holiday close the jail?** Yes, just as a facility closure does. Either one closes
  a weekend if it covers any of its Friday, Saturday and Sunday. A Monday holiday closes nothing.
- **What if someone was held on a closed weekend,** as when a closure covers only the Sunday? The
  block is postponed and earns nothing, as the spec says. The report shows their check-in beside
  it, so that the clerk can take it up with the court.
- **What about a no-show, or a release before Sunday?** The spec only speaks of lateness. Each
  forfeits that one block, with no part credit, even if the person comes back that weekend.
- **What if a release was never logged?** The block earns nothing until it is, and once its Sunday
  is over the projection adds a weekend in its place.
- **What do a check-in and a release in the same minute mean?** The log can't say which came first,
  so they leave the person where they were. Someone who was out was turned away, and has left early
  unless they check in again on time, even if a Sunday release follows. Someone who was being held
  was taken straight back, which costs nothing if it's before the grace time is over.
- **How many days is a block, and when is the grace time?** The spec gives no figures, so each case
  has to state its own. There are no defaults.
- **What is a session?** One run of the command, over any number of cases. A change to the
  calendar's file is seen by the next run.

## Rules that must always hold
1. Nobody is credited with more days than their sentence, and days served and days left add up to it.
2. A check-in after the grace time costs that block and no other.
3. Whoever checks in on time on an open weekend, and is held until Sunday, gets that block's days.
   Nothing else earns any.
4. A closed weekend is neither forfeited nor counted, and its block moves to the next open one.
5. The projected last weekend is never a closed one.
6. Nobody is scheduled for more weekends, or fewer, than their sentence needs.

## Other rules
- The last block earns only what's left of the sentence, but is still a whole weekend.
- Times are the jail's wall clock, to the minute. A time with seconds is refused.
- A check-in is on time from the start of Friday. One on Monday to Thursday is no attendance.
- An entry belongs to the weekend of the latest Friday, so a release as late as Thursday completes it.
- If there are several timely check-ins, the last one counts, so being sent away for coming too
  early costs nothing, and the block stays scheduled until the grace time is over.
- In both files, a line ends at LF, CR LF, a lone CR, or any other line break that Unicode has.
- Repeated lines in the log change nothing.
- An entry before the first weekend, after the last one's week or after the report's time isn't
  counted, and is listed below the table.
- A range in a calendar's reason is refused, and isn't read as one day. So a reason can't have:
  - a date in figures (`2027-01-24`, `1/24/27`, `01-24`, and so `cells 10-12` too)
  - `through` or `until`, except in `walk-through`
  - `to` or `and` before a day or a month (`to Jan 24`, `to the 24th`, and so `moved to Friday` too),
    except in `due to`
  - two days with a dash between them (`Jan 8-24`, `Thu-Sun`)
  - at its start, `to`, `and` or a dash before a number or a day (`to 24`, `- Jan 24`)
- An option that's given twice is refused, so holidays and closures have to be in one file.
- A sentence that wouldn't be over by the end of the year 9999 is refused.
