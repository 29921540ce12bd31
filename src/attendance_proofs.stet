// What can never cost a person a block, and the lemma that judge's own claims rest on.
part of attendance

// Whoever checks in on time, and is held until Sunday, serves the block. Their stay may have begun
// at any earlier time, and they may be booked out and in again until the grace time is over.
pub proof fn held_until_sunday_is_served(
  log: [Entry],
  now: WallTime,
  weekend: Weekend,
  reporting: Reporting,
  first_in: Entry,
  arrival: Entry,
  release: Entry,
) {
  require is_custody_change(first_in, log, now), first_in.movement is :check_in
  require log.has(arrival), is_timely(arrival, weekend, reporting), arrival.at.day >= weekend.friday
  require not is_before(arrival.at, first_in.at)
  require log.has(release), release.movement is :release, not is_before(now, release.at)
  require weekend.friday + 2 <= release.at.day < weekend.friday + 7
  require every entry in log {
    if entry.movement is :release
        and is_before(first_in.at, entry.at)
        and entry.at.day < weekend.friday + 2 {
      is_paired(entry, log) and not is_past_grace(entry.at, weekend, reporting)
    }
  }

  spec logbook = Logbook.new(log, now)
  spec week = logbook.week(weekend)
  claim judge(week, reporting) is :served

  prove week.entries.has(release) and week.entries.has(arrival)
  prove every entry in week.entries {
    log.has(entry) and is_paired(entry, week.entries) == is_paired(entry, log)
  }

  if first_in.at.day < weekend.friday {
    prove logbook.custody_changes.has(first_in)
    prove week.was_held
    prove is_held_over(arrival, week)
    prove is_held_until_sunday(arrival, week, reporting)
  } else {
    prove week.entries.has(first_in) and is_timely(first_in, weekend, reporting)
    prove is_held_until_sunday(first_in, week, reporting)
  }
}

// An earlier week reaches a block only through whether the person was held, and a check-in, even a
// late one, can only leave them held. So no check-in costs a later block.
pub proof fn being_held_costs_nothing(week: Week, reporting: Reporting) {
  spec if_out = judge(Week { ..week, was_held: false }, reporting)
  spec if_held = judge(Week { ..week, was_held: true }, reporting)
  claim if_out is :left_early | :scheduled or if_held == if_out
}

// Whether a stay began on time with this check-in, and went on until the grace time was over.
spec fn outlasts_grace(arrival: Entry, week: Week, reporting: Reporting) -> Bool {
  is_timely(arrival, week.weekend, reporting) and every entry in week.entries {
    if ends_stay(entry, arrival, week, reporting) {
      is_past_grace(entry.at, week.weekend, reporting)
    }
  }
}

// The claims follow each stay, where judge only asks who was held at the deadline. They agree.
proof fn stay_turns_on_deadline(week: Week, reporting: Reporting) {
  require came_on_time(week, reporting)

  claim week.is_held_after(reporting.deadline(week.weekend))
    == any arrival in week.entries { outlasts_grace(arrival, week, reporting) }
}
