// Lays a sentence out over the court's calendar, a weekend at a time, and counts the days served.
part ledger_orders, ledger_spec, ledger_proofs

import time { DayNumber }
import ./attendance { Reporting }
import ./calendar_walk { CalendarWalk }
import ./court { Calendar, Court }
import ./court_orders { Order, Ruling, credit_counted, days_given, is_ordered, time_ordered }
import ./custody_log { Logbook }
import ./statuses {
  Status, decide_status, spec_is_counted_on, spec_is_earning, spec_ordered_time, spec_status,
  spec_status_if_due_at,
}
import ./weekends { Days, MinuteOfDay, Weekend }

pub data Sentence { days: Days, days_per_block: Days, start: Weekend, reporting: Reporting }

pub data Block {
  weekend: Weekend,
  status: Status,
  earned: Int,
  ordered_time: MinuteOfDay? = none,  // the check-in time that it was judged by, if an order set it
}

// Has a block for each weekend, from the sentence's first to its projected last. It has none if
// credit covers the whole sentence.
pub type Ledger {
  pub readonly sentence: Sentence,
  orders: List<Order>,
  today: DayNumber,
  pub readonly days_by_credit: Int,
  pub readonly blocks: List<Block>,
  pub readonly days_served: Int,
}
  claim 0 <= @days_served <= @sentence.days
  claim @days_served == @days_by_credit + @blocks.sum(block => block.earned)
  claim 0 <= @days_by_credit == min(@sentence.days, @orders.sum(order => days_given(order, @today)))
  // Each served or restored block keeps its days, whatever became of the others.
  claim @days_served
    == min(@sentence.days, @days_by_credit + @blocks.count(is_earning) * @sentence.days_per_block)
  claim every block in @blocks {
    (block.earned > 0) == is_earning(block) and 0 <= block.earned <= @sentence.days_per_block
  }
  // Whatever is ordered, no block earns before its Sunday, and none is still ahead after it.
  claim every block in @blocks { fits_date(block, @today) }
  // Only the sentence's last block can earn less than a whole one.
  claim every at in 0..@blocks.size - 1 {
    if is_earning(@blocks[at]) { @blocks[at].earned == @sentence.days_per_block }
  }
  // No weekend is skipped, and the last is an open one that's needed to finish the sentence.
  claim every at in 0..@blocks.size {
    @blocks[at].weekend.friday == @sentence.start.friday + 7 * at
  }
  claim (@blocks.size == 0) == (@days_by_credit == @sentence.days)
  claim @blocks.size == 0 or is_counted_on(@blocks[@blocks.size - 1])
  claim @days_by_credit + @blocks.count(is_counted_on) * @sentence.days_per_block >= @sentence.days
  claim @days_by_credit + (@blocks.count(is_counted_on) - 1) * @sentence.days_per_block
    < @sentence.days

pub fn Ledger.tally(
  sentence: Sentence,
  logbook: Logbook,
  orders: [Order],
  calendar: Calendar,
) -> Ledger {
  claim if succeeds { result.sentence == sentence and result.orders == orders }

  // The calendar is asked about each block's weekend, and a block is postponed just if it's closed.
  claim if succeeds {
    Court.closures.calls.map(call => call.args.weekend) == result.blocks.map(block => block.weekend)
  }

  claim if succeeds {
    Court.closures.calls.map(call => call.result != []) == result.blocks.map(is_postponed)
  }

  claim if succeeds { is_judged_by(result, logbook) }

  // If it gives up, it skipped no weekend on the way, and the sentence can't be finished.
  claim if fails { is_each_weekend_from(sentence.start, Court.closures.calls) }
  claim if fails {
    any Court.open_weekends(_, first) returned open_count {
      first == sentence.start
        and cannot_finish(sentence, logbook, orders, Court.closures.calls, open_count)
    }
  }

  today = logbook.now.day
  days_by_credit = credit_counted(orders, today, sentence.days)
  var blocks = List<Block>()
  var days_served = days_by_credit, days_to_plan = sentence.days - days_by_credit
  if days_to_plan == 0 {
    return Ledger { sentence, orders, today, days_by_credit, blocks, days_served }
  }

  rulings = court_orders.rulings_in_force(orders, today)
  times = court_orders.check_in_times(orders, today)
  var walk = CalendarWalk.new(sentence.start, calendar)
  spec open_count = walk.open_left
  loop {
    invariant days_to_plan
      == sentence.days - days_by_credit - blocks.count(is_counted_on) * sentence.days_per_block
    invariant days_served == days_by_credit + blocks.count(is_earning) * sentence.days_per_block
    invariant 0 < days_to_plan <= sentence.days - days_served
    invariant walk.next_friday == sentence.start.friday + 7 * blocks.size
    invariant every at in 0..blocks.size {
      blocks[at].weekend.friday == sentence.start.friday + 7 * at
    }

    invariant every block in blocks { is_judged(block, sentence, logbook, orders) }
    invariant every block in blocks { fits_date(block, today) }
    invariant Court.closures.calls.map(call => call.args.weekend)
      == blocks.map(block => block.weekend)
    invariant Court.closures.calls.map(call => call.result != []) == blocks.map(is_postponed)
    invariant blocks.count(is_counted_on)
      == counted_on_among(Court.closures.calls, sentence, logbook, orders)
    invariant walk.open_left == open_count - open_among(Court.closures.calls)

    (weekend, closures) = walk.step(calendar, days_to_plan.ceil_div(sentence.days_per_block))
    prove weekend.friday == sentence.start.friday + 7 * blocks.size
    (status, ordered_time) =
      decide_status(weekend, closures, sentence.reporting, times.get(weekend), logbook, rulings)
    if status.is_counted_on() { days_to_plan -= min(sentence.days_per_block, days_to_plan) }

    // The last block earns only what's left of the sentence.
    earnable = min(sentence.days_per_block, sentence.days - days_served)
    earned = if status.is_earning() { earnable } else { 0 }
    days_served += earned
    blocks.push(Block { weekend, status, earned, ordered_time })

    if days_to_plan == 0 {
      return Ledger { sentence, orders, today, days_by_credit, blocks, days_served }
    }
  }
}

pub fn Ledger.days_left(self) -> Int {
  claim result >= 0 and @days_served + result == @sentence.days

  // Nobody is called back once they're done, or has days left and no weekend to serve them on.
  claim (result == 0) == every block in @blocks {
    if is_counted_on(block) { is_earning(block) }
  }

  @sentence.days - @days_served
}

// Returns none if credit covers the whole sentence.
pub fn Ledger.last_weekend(self) -> Weekend? {
  claim (result is none) == (@days_by_credit == @sentence.days)
  claim if result is some(last) {
    every block in @blocks {
      block.weekend.friday <= last.friday
        and if block.weekend == last { block.status is :open(_) | :restored }
    }
  }

  claim if result is some(last) {
    any block in @blocks { block.weekend == last }
  }

  @blocks.last()?.weekend
}

// Returns, for each block, the weekend that it's due on: its own, or the one that it's postponed
// to.
pub fn Ledger.due_weekends(self) -> List<Weekend> {
  claim result.size == @blocks.size
  claim every at in 0..@blocks.size { is_first_open_from(at, result[at], @blocks) }

  // Going backward, the next open weekend is the last one seen.
  last = @last_weekend() else return []
  var next_open = last, due = List.filled(@blocks.size, next_open)
  for at in reverse 0..@blocks.size {
    invariant is_first_open_from(min(at, @blocks.size - 1), next_open, @blocks)
    invariant every later in at..@blocks.size { is_first_open_from(later, due[later], @blocks) }

    if @blocks[at].status is not :postponed(_) { next_open = @blocks[at].weekend }
    due[at] = next_open
  }

  due
}
