// The terms in which the ledger's claims are stated. None of this runs.
part of ledger

spec fn is_postponed(block: Block) -> Bool { block.status is :postponed(_) }

spec fn is_earning(block: Block) -> Bool { spec_is_earning(block.status) }

spec fn is_counted_on(block: Block) -> Bool { spec_is_counted_on(block.status) }

spec fn fits_date(block: Block, today: Int) -> Bool {
  sunday = block.weekend.friday + 2
  if is_earning(block) { today >= sunday } else { today <= sunday or not is_counted_on(block) }
}

spec fn is_judged(block: Block, sentence: Sentence, logbook: Logbook, orders: [Order]) -> Bool {
  if is_postponed(block) { return block.ordered_time is none }
  block.status == spec_status(block.weekend, sentence.reporting, logbook, orders)
    and block.ordered_time == spec_ordered_time(block.weekend, sentence.reporting, logbook, orders)
}

spec fn is_judged_by(tally: Ledger, logbook: Logbook) -> Bool {
  tally.today == logbook.now.day
    and every block in tally.blocks { is_judged(block, tally.sentence, logbook, tally.orders) }
}

// One question to the calendar about a weekend, with its answer.
type Lookup = CallOf<Court.closures>

spec fn is_each_weekend_from(start: Weekend, tried: [Lookup]) -> Bool {
  every at, lookup in tried { lookup.args.weekend.friday == start.friday + 7 * at }
}

spec fn open_among(tried: [Lookup]) -> Int { tried.count(lookup => lookup.result == []) }

// How many of these weekends are open, and served, restored or still ahead.
spec fn counted_on_among(
  tried: [Lookup],
  sentence: Sentence,
  logbook: Logbook,
  orders: [Order],
) -> Int {
  tried.count(lookup => {
    lookup.result == []
      and spec_is_counted_on(spec_status(lookup.args.weekend, sentence.reporting, logbook, orders))
  })
}

// Whether the weekends tried give too few days for what credit leaves, even with all of the open
// ones after them. The calendar counted `open_count` open weekends from the sentence's start.
spec fn cannot_finish(
  sentence: Sentence,
  logbook: Logbook,
  orders: [Order],
  tried: [Lookup],
  open_count: Int,
) -> Bool {
  is_past_last_day = sentence.start.friday + 7 * tried.size + 2 > weekends.last_day
  untried = if is_past_last_day { 0 } else { open_count - open_among(tried) }
  most_blocks = counted_on_among(tried, sentence, logbook, orders) + untried
  credit = orders.sum(order => days_given(order, logbook.now.day))
  credit + most_blocks * sentence.days_per_block < sentence.days
}

spec fn is_first_open_from(from: Int, weekend: Weekend, blocks: [Block]) -> Bool {
  from >= 0 and any to in from..blocks.size {
    blocks[to].weekend == weekend
      and not is_postponed(blocks[to])
      and every between in from..to { is_postponed(blocks[between]) }
  }
}

spec fn days_counted(outcome: Outcome) -> Int {
  if outcome is :counted(days) { days } else { 0 }
}

// What an order did, when those before it gave this many days of credit.
spec fn is_outcome(outcome: Outcome, order: Order, given_before: Int, tally: Ledger) -> Bool {
  if order.date > tally.today { return outcome is :not_yet_in_force }
  if order.ruling is :credit(days) {
    return outcome is :counted(counted)
      and counted == min(days, max(tally.sentence.days - given_before, 0))
  }

  is_applied = any block in tally.blocks {
    (order.ruling == :excuse(block.weekend) and block.status is :excused)
      or (order.ruling == :restore(block.weekend) and block.status is :restored)
      or (block.ordered_time is some(minute) and order.ruling == :report(block.weekend, minute))
  }

  if is_applied { outcome is :applied } else { outcome is :no_effect }
}
