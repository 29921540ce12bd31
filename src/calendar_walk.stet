// Goes through the court's calendar a weekend at a time, and gives up on a sentence that can't fit.
import ./court { Calendar, Closure }
import ./weekends { Weekend }

// The sentence wouldn't be over by the end of the year 9999.
pub data NeverEnds {}

pub type CalendarWalk {
  pub readonly next_friday: Int,
  pub readonly open_left: Int,  // the open weekends from that one to the end of the year 9999
}

pub fn CalendarWalk.new(start: Weekend, calendar: Calendar) -> CalendarWalk {
  CalendarWalk { next_friday: start.friday, open_left: calendar.open_weekends(start) }
}

// Returns the next weekend and its closures. It fails as soon as too few open weekends are left, or
// a closure that has no end would be followed a weekend at a time.
pub fn CalendarWalk.step(
  edit self,
  calendar: Calendar,
  blocks_needed: Int,
) -> (Weekend, List<Closure>) {
  if @open_left < blocks_needed { fail NeverEnds {} }
  weekend = Weekend.starting(@next_friday) else fail NeverEnds {}
  closures = calendar.closures(weekend)
  if closures.is_empty() { @open_left -= 1 }
  @next_friday += 7
  (weekend, closures)
}
