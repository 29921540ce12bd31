// The terms in which the ledger's claims are stated. None of this runs.
part of ledger

spec fn is_postponed(block: Block) -> Bool { block.status is :postponed(_) }

spec fn is_earning(block: Block) -> Bool { spec_is_earning(block.status) }

spec fn is_counted_on(block: Block) -> Bool { spec_is_counted_on(block.status) }

spec fn fits_date(block: Block, today: Int) -> Bool {
  sunday = block.weekend.friday + 2
  if is_earning(block) { today >= sunday } else { today <= sunday or not is_counted_on(block) }
}

spec fn is_judged(block: Block, sentence: Sentence, logbook: Logbook, orders: [Order]) -> Bool {
  if is_postponed(block) { return block.ordered_time is none }
  block.status == spec_status(block.weekend, sentence.reporting, logbook, orders)
    and block.ordered_time == spec_ordered_time(block.weekend, sentence.reporting, logbook, orders)
}

spec fn is_judged_by(tally: Ledger, logbook: Logbook) -> Bool {
  tally.today == logbook.now.day
    and every block in tally.blocks { is_judged(block, tally.sentence, logbook, tally.orders) }
}

spec fn is_first_open_from(from: Int, weekend: Weekend, blocks: [Block]) -> Bool {
  from >= 0 and any to in from..blocks.size {
    blocks[to].weekend == weekend
      and not is_postponed(blocks[to])
      and every between in from..to { is_postponed(blocks[between]) }
  }
}

spec fn days_counted(outcome: Outcome) -> Int {
  if outcome is :counted(days) { days } else { 0 }
}

// What an order did, when those before it gave this many days of credit.
spec fn is_outcome(outcome: Outcome, order: Order, given_before: Int, tally: Ledger) -> Bool {
  if order.date > tally.today { return outcome is :not_yet_in_force }
  if order.ruling is :credit(days) {
    return outcome is :counted(counted)
      and counted == min(days, max(tally.sentence.days - given_before, 0))
  }

  is_applied = any block in tally.blocks {
    (order.ruling == :excuse(block.weekend) and block.status is :excused)
      or (order.ruling == :restore(block.weekend) and block.status is :restored)
      or (block.ordered_time is some(minute) and order.ruling == :report(block.weekend, minute))
  }

  if is_applied { outcome is :applied } else { outcome is :no_effect }
}
