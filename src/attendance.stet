// What the log of check-ins and releases says about one open weekend.
import ./custody_log { Entry, Logbook, is_before, is_custody_change, is_paired }
import ./weekends { MinuteOfDay, WallTime, Weekend, minutes_per_day }

// A day at most, so that the grace time is always over before Sunday.
pub type GraceMinutes = Int where 0 <= it <= minutes_per_day

// When a person has to check in each Friday.
pub data Reporting { time: MinuteOfDay, grace: GraceMinutes }

pub type Attendance =
  | served      // checked in on time, and released on Sunday or later
  | late        // checked in during the weekend, but after the grace time
  | missed      // the grace time is over, with no check-in
  | left_early  // checked in on time, but released before Sunday and not back in time
  | no_release  // checked in on time, but Sunday is over and no release is logged
  | in_custody  // checked in on time, and not yet released
  | scheduled   // there's still time to check in

spec fn is_past_grace(at: WallTime, weekend: Weekend, reporting: Reporting) -> Bool {
  (at.day - weekend.friday) * 24 * 60 + at.minute - reporting.time > reporting.grace
}

spec fn is_timely(entry: Entry, weekend: Weekend, reporting: Reporting) -> Bool {
  entry.movement is :check_in and not is_past_grace(entry.at, weekend, reporting)
}

// Whether a stay from before Friday was still going on at this check-in.
spec fn is_held_over(arrival: Entry, week: [Entry], was_held: Bool) -> Bool {
  was_held and every entry in week {
    if entry.movement is :release and is_before(entry.at, arrival.at) { is_paired(entry, week) }
  }
}

// Whether this entry ends the stay that began with that check-in. A release in the check-in's own
// minute does, unless the person was held over. A later one doesn't if the person is taken back, on
// time, in the same minute.
spec fn ends_stay(
  entry: Entry,
  arrival: Entry,
  weekend: Weekend,
  reporting: Reporting,
  week: [Entry],
  was_held: Bool,
) -> Bool {
  is_taken_back = any other in week {
    is_timely(other, weekend, reporting) and other.at == entry.at
  }

  is_turned_away = entry.at == arrival.at and not is_held_over(arrival, week, was_held)
  entry.movement is :release
    and (is_turned_away or (is_before(arrival.at, entry.at) and not is_taken_back))
}

// Whether a release is logged on Sunday or later, and none ends this stay before Sunday.
spec fn is_held_until_sunday(
  arrival: Entry,
  weekend: Weekend,
  reporting: Reporting,
  week: [Entry],
  was_held: Bool,
) -> Bool {
  (any entry in week {
    entry.movement is :release and entry.at.day >= weekend.friday + 2
  })
    and every entry in week {
      if ends_stay(entry, arrival, weekend, reporting, week, was_held) {
        entry.at.day >= weekend.friday + 2
      }
    }
}

// Judges a weekend from the entries of its own week, which may be in any order, and from whether
// the person was held when it began.
pub fn judge(
  weekend: Weekend,
  reporting: Reporting,
  week: [Entry],
  was_held: Bool,
  now: WallTime,
) -> Attendance {
  claim (result is :served) == any entry in week {
    is_timely(entry, weekend, reporting)
      and is_held_until_sunday(entry, weekend, reporting, week, was_held)
  }

  spec came_on_time = any entry in week { is_timely(entry, weekend, reporting) }
  spec came = any entry in week {
    entry.movement is :check_in and entry.at.day < weekend.friday + 3
  }

  claim (result is :late) == (came and not came_on_time)
  claim (result is :missed) == (not came and is_past_grace(now, weekend, reporting))

  // Whoever came on time and was let go before Sunday may come back until the grace time is over.
  spec was_let_go = came_on_time and every entry in week {
    if is_timely(entry, weekend, reporting) {
      any other in week {
        ends_stay(other, entry, weekend, reporting, week, was_held)
          and other.at.day < weekend.friday + 2
      }
    }
  }

  claim (result is :left_early) == (was_let_go and is_past_grace(now, weekend, reporting))
  claim (result is :scheduled)
    == ((not came or was_let_go) and not is_past_grace(now, weekend, reporting))

  spec is_unreleased = any entry in week {
    is_timely(entry, weekend, reporting)
      and not week.any(other => ends_stay(other, entry, weekend, reporting, week, was_held))
  }

  claim (result is :in_custody) == (is_unreleased and now.day < weekend.friday + 3)
  claim (result is :no_release) == (is_unreleased and now.day >= weekend.friday + 3)

  // Nobody is said to have left early unless the log has a release before Sunday.
  claim if result is :left_early {
    any entry in week {
      entry.movement is :release and entry.at.day < weekend.friday + 2
    }
  }

  // Nobody loses a block while there's still time to check in, or earns one before its Sunday.
  spec is_all_known = every entry in week { not is_before(now, entry.at) }
  claim if is_all_known and not is_past_grace(now, weekend, reporting) {
    result is :scheduled | :in_custody
  }

  claim if is_all_known and result is :served { now.day >= weekend.friday + 2 }

  deadline = weekend.friday * minutes_per_day + reporting.time + reporting.grace

  if not week.any(entry => entry.movement is :check_in and entry.at.minutes() <= deadline) {
    if week.any(entry => entry.movement is :check_in and entry.at.day <= weekend.sunday()) {
      return :late
    }

    return if now.minutes() > deadline { :missed } else { :scheduled }
  }

  // Until the grace time is over, a check-in and a release in the same minute cancel out, and leave
  // the person where they were. So someone who was held, and begins the week that way, is checked
  // in.
  logged = Set.of(week)
  first = week.min_by(entry => entry.at.minutes()) else panic("the week has a check-in")
  moves = week.filter(entry => {
    entry.at.minutes() > deadline
      or not logged.has(entry.opposite())
      or (was_held and entry.movement is :check_in and entry.at == first.at)
  })

  // Someone who comes too early may be sent away and come back, so the last timely check-in counts.
  let_go: Attendance = if now.minutes() > deadline { :left_early } else { :scheduled }
  arrivals = moves.filter(entry => entry.movement is :check_in and entry.at.minutes() <= deadline)
  prove every entry in week {
    if is_timely(entry, weekend, reporting) and is_held_over(entry, week, was_held) {
      arrivals.has(Entry { movement: :check_in, at: first.at })
    }
  }

  arrival = arrivals.max_by(entry => entry.at.minutes()) else return let_go
  releases = moves.filter(entry => {
    entry.movement is :release and entry.at.minutes() > arrival.at.minutes()
  })

  prove week.has(arrival) and is_timely(arrival, weekend, reporting)
  prove every entry in week {
    releases.has(entry) == ends_stay(entry, arrival, weekend, reporting, week, was_held)
  }

  // What ends the last stay ends each other one too, unless that ended in its own minute.
  prove every entry in week {
    if is_timely(entry, weekend, reporting) {
      is_paired(entry, week) or not is_before(arrival.at, entry.at)
    }
  }

  prove every entry in week {
    if is_timely(entry, weekend, reporting)
        and (not is_paired(entry, week) or is_held_over(entry, week, was_held)) {
      every release in releases {
        is_before(entry.at, release.at)
          and week.has(release)
          and ends_stay(release, entry, weekend, reporting, week, was_held)
      }
    }
  }

  if releases.any(entry => entry.at.day < weekend.sunday()) { return let_go }
  if not releases.is_empty() { return :served }
  if now.day > weekend.sunday() { :no_release } else { :in_custody }
}

// Whoever checks in on time, and is held until Sunday, serves the block. Their stay may have begun
// at any earlier time, and they may be booked out and in again until the grace time is over.
pub proof fn held_until_sunday_is_served(
  log: [Entry],
  now: WallTime,
  weekend: Weekend,
  reporting: Reporting,
  first_in: Entry,
  arrival: Entry,
  release: Entry,
) {
  require is_custody_change(first_in, log, now), first_in.movement is :check_in
  require log.has(arrival), is_timely(arrival, weekend, reporting), arrival.at.day >= weekend.friday
  require not is_before(arrival.at, first_in.at)
  require log.has(release), release.movement is :release, not is_before(now, release.at)
  require weekend.friday + 2 <= release.at.day < weekend.friday + 7
  require every entry in log {
    if entry.movement is :release
        and is_before(first_in.at, entry.at)
        and entry.at.day < weekend.friday + 2 {
      is_paired(entry, log) and not is_past_grace(entry.at, weekend, reporting)
    }
  }

  spec logbook = Logbook.new(log, now)
  spec week = logbook.week(weekend)
  spec was_held = logbook.was_held(weekend)
  claim judge(weekend, reporting, week, was_held, now) is :served

  prove week.has(release) and week.has(arrival)
  prove every entry in week {
    log.has(entry) and is_paired(entry, week) == is_paired(entry, log)
  }

  if first_in.at.day < weekend.friday {
    prove logbook.custody_changes.has(first_in)
    prove was_held
    prove is_held_over(arrival, week, was_held)
    prove is_held_until_sunday(arrival, weekend, reporting, week, was_held)
  } else {
    prove week.has(first_in) and is_timely(first_in, weekend, reporting)
    prove is_held_until_sunday(first_in, weekend, reporting, week, was_held)
  }
}

// An earlier week reaches a block only through whether the person was held, and a check-in, even a
// late one, can only leave them held. So no check-in costs a later block.
pub proof fn being_held_costs_nothing(
  weekend: Weekend,
  reporting: Reporting,
  week: [Entry],
  now: WallTime,
) {
  spec if_out = judge(weekend, reporting, week, false, now)
  claim if_out is :left_early | :scheduled or judge(weekend, reporting, week, true, now) == if_out
}
