// The rules of statuses.stet, stated again for the ledger's claims. None of this runs. Each name
// begins with spec_, and none may share code with what it checks.
part of statuses

pub spec fn spec_is_earning(status: Status) -> Bool { status is :open(:served) | :restored }

pub spec fn spec_is_counted_on(status: Status) -> Bool {
  status is :restored
    or (status is :open(seen) and seen is not (:late | :missed | :left_early | :no_release))
}

// The status that an open weekend should have, under all of the orders in force.
pub spec fn spec_status(
  weekend: Weekend,
  usual: Reporting,
  logbook: Logbook,
  orders: [Order],
) -> Status {
  check_in = spec_ordered_time(weekend, usual, logbook, orders) else usual.time
  spec_status_if_due_at(check_in, weekend, usual, logbook, orders)
}

// The ordered time that an open weekend is judged by. It's never earlier than the case's.
pub spec fn spec_ordered_time(
  weekend: Weekend,
  usual: Reporting,
  logbook: Logbook,
  orders: [Order],
) -> MinuteOfDay? {
  ordered = try time_ordered(weekend, orders, logbook.now.day)
  if ordered < usual.time { none } else { ordered }
}

// The status that an open weekend would have with this check-in time. It goes by its own Week, and
// by any excuse or restore in force that names it.
pub spec fn spec_status_if_due_at(
  check_in: MinuteOfDay,
  weekend: Weekend,
  usual: Reporting,
  logbook: Logbook,
  orders: [Order],
) -> Status {
  seen = judge(logbook.week(weekend), Reporting { time: check_in, grace: usual.grace })
  has_excuse = is_ordered(:excuse(weekend), orders, logbook.now.day)
  has_restore = is_ordered(:restore(weekend), orders, logbook.now.day)
  if has_restore and seen is not (:served | :in_custody | :scheduled) { return :restored }
  if has_excuse and seen is not (:served | :in_custody | :no_release) { return :excused }
  :open(seen)
}
