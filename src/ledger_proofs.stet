// What adding an order can't do. Each rule compares the ledger before with the ledger after.
part of ledger

// Whether these are one person's ledgers, for the same log, time and calendar, and the second has
// one more order, anywhere among the rest.
spec fn is_order_added(before: Ledger, after: Ledger, added: Order, logbook: Logbook) -> Bool {
  before.sentence == after.sentence
    and is_permutation(after.orders, before.orders + [added])
    and is_judged_by(before, logbook)
    and is_judged_by(after, logbook)
    and every at in 0..min(before.blocks.size, after.blocks.size) {
      is_postponed(before.blocks[at]) == is_postponed(after.blocks[at])
    }
}

// Adding an order never lowers anyone's days served.
pub proof fn order_never_lowers_days_served(
  before: Ledger,
  after: Ledger,
  added: Order,
  logbook: Logbook,
) {
  require is_order_added(before, after, added, logbook)

  claim after.days_served >= before.days_served

  if after.days_served < after.sentence.days {
    // An order can shorten the table. But an unfinished one has a block that's still ahead, and no
    // later weekend can have earned anything yet.
    prove any block in after.blocks { is_counted_on(block) and not is_earning(block) }

    prove every block in before.blocks {
      if is_earning(block) {
        spec_is_earning(spec_status(block.weekend, after.sentence.reporting, logbook, after.orders))
      }
    } by {
      still_earns(block.weekend, after.sentence.reporting, logbook, before.orders, after.orders)
    }

    // So each row that earned before is still in the table, and still earns.
    prove every at in 0..before.blocks.size {
      if is_earning(before.blocks[at]) { at < after.blocks.size and is_earning(after.blocks[at]) }
    }

    count_within(before.blocks, after.blocks, is_earning)
    prove before.blocks.count(is_earning) * after.sentence.days_per_block
      <= after.blocks.count(is_earning) * after.sentence.days_per_block
  }
}

// An order changes no figure or status in a report from before its date.
pub proof fn order_changes_nothing_early(
  before: Ledger,
  after: Ledger,
  added: Order,
  logbook: Logbook,
) {
  require is_order_added(before, after, added, logbook), logbook.now.day < added.date

  claim after.days_served == before.days_served and after.days_by_credit == before.days_by_credit
  claim after.blocks.size == before.blocks.size
  claim every at in 0..after.blocks.size { is_same_row(before.blocks[at], after.blocks[at]) }

  only_adds(before.orders, after.orders, added, logbook.now.day)
  shared = min(before.blocks.size, after.blocks.size)
  prove every at in 0..shared {
    before.blocks[at].weekend == after.blocks[at].weekend
      and (is_postponed(before.blocks[at]) or before.blocks[at].status == after.blocks[at].status)
  }

  ends_no_later(before, after)
  ends_no_later(after, before)
  count_within(before.blocks, after.blocks, is_earning)
  count_within(after.blocks, before.blocks, is_earning)

  // The days served are the same, so the last block earns the same if all the others do.
  if shared > 0 {
    prove before.blocks[..shared - 1].sum(block => block.earned)
      == after.blocks[..shared - 1].sum(block => block.earned)
  }
}

// A report order sets the check-in time of the weekend that it names, and of no other.
pub proof fn report_order_sets_one_weekend(
  before: Ledger,
  after: Ledger,
  added: Order,
  logbook: Logbook,
  named: Weekend,
  minute: MinuteOfDay,
) {
  require is_order_added(before, after, added, logbook), added.ruling == :report(named, minute)

  claim every at in 0..min(before.blocks.size, after.blocks.size) {
    if after.blocks[at].weekend != named and not is_postponed(after.blocks[at]) {
      after.blocks[at].status == before.blocks[at].status
        and after.blocks[at].ordered_time == before.blocks[at].ordered_time
    }
  }

  // Its own weekend is judged by its time, unless that's earlier than the case's.
  spec is_only_one = time_ordered(named, before.orders, logbook.now.day) is none
  claim every block in after.blocks {
    if block.weekend == named
        and not is_postponed(block)
        and added.date <= after.today
        and is_only_one {
      block.ordered_time == if minute < after.sentence.reporting.time { none } else { minute }
    }
  }

  only_adds(before.orders, after.orders, added, logbook.now.day)
}

// No report order forfeits a block that the case's own time wouldn't, whenever the report is made.
pub proof fn ordered_time_forfeits_nothing(tally: Ledger, logbook: Logbook) {
  require is_judged_by(tally, logbook)

  spec usual = tally.sentence.reporting
  claim every block in tally.blocks {
    if is_forfeited(block.status) {
      is_forfeited(spec_status_if_due_at(usual.time, block.weekend, usual, logbook, tally.orders))
    }
  } by {
    later_time_costs_nothing(
      usual.time,
      block.ordered_time else usual.time,
      block.weekend,
      usual,
      logbook,
      tally.orders,
    )
  }
}

spec fn is_forfeited(status: Status) -> Bool { status is :open(:late | :missed | :left_early) }

spec fn is_same_row(a: Block, b: Block) -> Bool {
  a.weekend == b.weekend
    and a.earned == b.earned
    and (a.status == b.status or (is_postponed(a) and is_postponed(b)))
}

proof fn only_adds(before: [Order], after: [Order], added: Order, today: Int) {
  require is_permutation(after, before + [added])

  claim after.sum(order => days_given(order, today))
    == before.sum(order => days_given(order, today)) + days_given(added, today)
  claim every ruling: Ruling {
    is_ordered(ruling, after, today)
      == (is_ordered(ruling, before, today) or (added.ruling == ruling and added.date <= today))
  }
}

// More orders never cost an open weekend its days.
proof fn still_earns(
  weekend: Weekend,
  usual: Reporting,
  logbook: Logbook,
  before: [Order],
  after: [Order],
) {
  require every order in before { after.has(order) }

  claim if spec_is_earning(spec_status(weekend, usual, logbook, before)) {
    spec_is_earning(spec_status(weekend, usual, logbook, after))
  }

  earlier = spec_ordered_time(weekend, usual, logbook, before) else usual.time
  later = spec_ordered_time(weekend, usual, logbook, after) else usual.time
  later_time_costs_nothing(earlier, later, weekend, usual, logbook, after)
}

proof fn later_time_costs_nothing(
  earlier: MinuteOfDay,
  later: MinuteOfDay,
  weekend: Weekend,
  usual: Reporting,
  logbook: Logbook,
  orders: [Order],
) {
  require earlier <= later

  claim if spec_is_earning(spec_status_if_due_at(earlier, weekend, usual, logbook, orders)) {
    spec_is_earning(spec_status_if_due_at(later, weekend, usual, logbook, orders))
  }

  claim if is_forfeited(spec_status_if_due_at(later, weekend, usual, logbook, orders)) {
    is_forfeited(spec_status_if_due_at(earlier, weekend, usual, logbook, orders))
  }
}

// Each table stops as soon as it covers the sentence.
proof fn ends_no_later(a: Ledger, b: Ledger) {
  require a.sentence == b.sentence, a.days_by_credit == b.days_by_credit
  require every at in 0..min(a.blocks.size, b.blocks.size) {
    is_counted_on(a.blocks[at]) == is_counted_on(b.blocks[at])
  }

  claim a.blocks.size <= b.blocks.size

  if a.blocks.size > b.blocks.size {
    count_within(b.blocks, a.blocks[..a.blocks.size - 1], is_counted_on)
  }
}

proof fn count_within(a: [Block], b: [Block], is_counted: fn(Block) -> Bool) {
  require every at in 0..a.size {
    if is_counted(a[at]) { at < b.size and is_counted(b[at]) }
  }

  claim a.count(is_counted) <= b.count(is_counted)

  if a.size > 0 {
    count_within(a[..a.size - 1], b[..min(a.size - 1, b.size)], is_counted)
  }
}
