// Lays a sentence out over the court's calendar, a weekend at a time, and credits the days served.
import ./attendance { Attendance, Logbook, Reporting, judge }
import ./court { Calendar, Closure }
import ./weekends { Weekend }

pub type Days = Int where it >= 1

pub data Sentence { days: Days, days_per_block: Days, start: Weekend, reporting: Reporting }

pub type Status = postponed(List<Closure>) | open(Attendance)

pub data Block { weekend: Weekend, status: Status, credit: Int }

// Has a block for each weekend, from the sentence's first to its projected last.
pub type Ledger {
  pub readonly sentence: Sentence,
  pub readonly blocks: List<Block>,
  pub readonly days_served: Int,
}

// The sentence wouldn't be over by the end of the year 9999.
pub data NeverEnds {}

// Whether the projection counts on this block. It supposes that each one still ahead will be
// served.
pub fn Status.is_counted_on(self) -> Bool { self is :open(:served | :in_custody | :scheduled) }

fn status_of(
  weekend: Weekend,
  reporting: Reporting,
  logbook: Logbook,
  calendar: Calendar,
) -> Status {
  closures = calendar.closures(weekend)
  if not closures.is_empty() { return :postponed(closures) }
  :open(judge(weekend, reporting, logbook.week(weekend), logbook.now))
}

pub fn Ledger.tally(sentence: Sentence, logbook: Logbook, calendar: Calendar) -> Ledger {
  var blocks = List<Block>(), weekend = sentence.start
  var days_served = 0, days_to_plan: Int = sentence.days
  loop {
    status = status_of(weekend, sentence.reporting, logbook, calendar)
    if status.is_counted_on() { days_to_plan -= min(sentence.days_per_block, days_to_plan) }

    // The last block earns only what's left of the sentence.
    earnable = min(sentence.days_per_block, sentence.days - days_served)
    credit = if status is :open(:served) { earnable } else { 0 }
    days_served += credit
    blocks.push(Block { weekend, status, credit })

    if days_to_plan == 0 { return Ledger { sentence, blocks, days_served } }
    weekend = weekend.next() else fail NeverEnds {}
  }
}

pub fn Ledger.days_left(self) -> Int { @sentence.days - @days_served }

pub fn Ledger.last_weekend(self) -> Weekend { @blocks[@blocks.size - 1].weekend }
