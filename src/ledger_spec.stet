// The terms in which the ledger's claims are stated. None of this runs.
part of ledger

spec fn is_postponed(block: Block) -> Bool { block.status is :postponed(_) }

spec fn gives_days(status: Status) -> Bool { status is :open(:served) | :restored }

spec fn is_earning(block: Block) -> Bool { gives_days(block.status) }

spec fn is_earning_or_ahead(block: Block) -> Bool { is_usable(block.status) }

spec fn fits_date(block: Block, today: Int) -> Bool {
  sunday = block.weekend.friday + 2
  if is_earning(block) {
    today >= sunday
  } else {
    today <= sunday or not is_earning_or_ahead(block)
  }
}

spec fn is_usable(status: Status) -> Bool {
  status is :restored
    or (status is :open(seen) and seen is not (:late | :missed | :left_early | :no_release))
}

// An open weekend is judged by its own week's entries, whether the person was held when it began,
// and the orders in force that name it.
spec fn status_at(
  check_in: MinuteOfDay,
  weekend: Weekend,
  sentence: Sentence,
  logbook: Logbook,
  orders: [Order],
) -> Status {
  reporting = Reporting { time: check_in, grace: sentence.reporting.grace }
  seen = judge(logbook.week(weekend), reporting)
  has_excuse = is_ordered(:excuse(weekend), orders, logbook.now.day)
  has_restore = is_ordered(:restore(weekend), orders, logbook.now.day)
  if has_restore and seen is not (:served | :in_custody | :scheduled) { return :restored }
  if has_excuse and seen is not (:served | :in_custody | :no_release) { return :excused }
  :open(seen)
}

// The ordered time that an open weekend is judged by. It's never earlier than the case's.
spec fn time_if_open(
  weekend: Weekend,
  sentence: Sentence,
  logbook: Logbook,
  orders: [Order],
) -> MinuteOfDay? {
  ordered = try time_ordered(weekend, orders, logbook.now.day)
  if ordered < sentence.reporting.time { none } else { ordered }
}

spec fn status_if_open(
  weekend: Weekend,
  sentence: Sentence,
  logbook: Logbook,
  orders: [Order],
) -> Status {
  check_in = time_if_open(weekend, sentence, logbook, orders) else sentence.reporting.time
  status_at(check_in, weekend, sentence, logbook, orders)
}

spec fn is_judged(block: Block, sentence: Sentence, logbook: Logbook, orders: [Order]) -> Bool {
  if is_postponed(block) { return block.ordered_time is none }
  block.status == status_if_open(block.weekend, sentence, logbook, orders)
    and block.ordered_time == time_if_open(block.weekend, sentence, logbook, orders)
}

spec fn is_judged_by(tally: Ledger, logbook: Logbook) -> Bool {
  tally.today == logbook.now.day
    and every block in tally.blocks { is_judged(block, tally.sentence, logbook, tally.orders) }
}

spec fn is_first_open_from(from: Int, weekend: Weekend, blocks: [Block]) -> Bool {
  from >= 0 and any to in from..blocks.size {
    blocks[to].weekend == weekend
      and not is_postponed(blocks[to])
      and every between in from..to { is_postponed(blocks[between]) }
  }
}

spec fn days_counted(outcome: Outcome) -> Int {
  if outcome is :counted(days) { days } else { 0 }
}

// What an order did, when those before it gave this many days of credit.
spec fn is_outcome(outcome: Outcome, order: Order, given_before: Int, tally: Ledger) -> Bool {
  if order.date > tally.today { return outcome is :not_yet_in_force }
  if order.ruling is :credit(days) {
    return outcome is :counted(counted)
      and counted == min(days, max(tally.sentence.days - given_before, 0))
  }

  is_applied = any block in tally.blocks {
    (order.ruling == :excuse(block.weekend) and block.status is :excused)
      or (order.ruling == :restore(block.weekend) and block.status is :restored)
      or (block.ordered_time is some(minute) and order.ruling == :report(block.weekend, minute))
  }

  if is_applied { outcome is :applied } else { outcome is :no_effect }
}
