// What the log of check-ins and releases says about one open weekend.
import ./weekends { MinuteOfDay, WallTime, Weekend, friday_of, minutes_per_day }

// A day at most, so that the grace time is always over before Sunday.
pub type GraceMinutes = Int where 0 <= it <= minutes_per_day

// When a person has to check in each Friday.
pub data Reporting { time: MinuteOfDay, grace: GraceMinutes }

pub type Movement = check_in | release

pub data Entry { movement: Movement, at: WallTime }

pub fn Entry.is_known(self, now: WallTime) -> Bool { @at.minutes() <= now.minutes() }

// The other movement, in the same minute.
fn Entry.opposite(self) -> Entry {
  Entry { movement: if @movement is :check_in { :release } else { :check_in }, at: @at }
}

// The word that a case file and a report use for it.
pub fn Entry.word(self) -> Str {
  if @movement is :check_in { "in" } else { "out" }
}

pub type Attendance =
  | served      // checked in on time, and released on Sunday or later
  | late        // checked in during the weekend, but after the grace time
  | missed      // the grace time is over, with no check-in
  | left_early  // checked in on time, but released before Sunday and not back in time
  | no_release  // checked in on time, but Sunday is over and no release is logged
  | in_custody  // checked in on time, and not yet released
  | scheduled   // there's still time to check in

// The entries up to some time, by week. A week runs from Friday to Thursday, so that a release
// that's put off until Monday stays with its weekend.
pub type Logbook { by_friday: Map<Int, List<Entry>>, pub readonly now: WallTime }
  claim every _, week in @by_friday {
    every entry in week { not is_before(@now, entry.at) }
  }

pub fn Logbook.new(entries: [Entry], now: WallTime) -> Logbook {
  // A weekend is given all of its own week's entries so far, and none from any other week.
  claim result.now == now
  claim every weekend: Weekend, entry: Entry {
    result.week(weekend).has(entry)
      == (entries.has(entry)
        and weekend.friday <= entry.at.day < weekend.friday + 7
        and not is_before(now, entry.at))
  }

  known = entries.filter(entry => entry.is_known(now))
  Logbook { by_friday: known.group_by(entry => friday_of(entry.at.day)), now }
}

pub fn Logbook.week(self, weekend: Weekend) -> List<Entry> {
  @by_friday.get(weekend.friday) else []
}

spec fn is_before(a: WallTime, b: WallTime) -> Bool {
  a.day < b.day or (a.day == b.day and a.minute < b.minute)
}

spec fn is_past_grace(at: WallTime, weekend: Weekend, reporting: Reporting) -> Bool {
  (at.day - weekend.friday) * 24 * 60 + at.minute - reporting.time > reporting.grace
}

spec fn is_timely(entry: Entry, weekend: Weekend, reporting: Reporting) -> Bool {
  entry.movement is :check_in and not is_past_grace(entry.at, weekend, reporting)
}

spec fn has_same_minute_release(arrival: Entry, week: [Entry]) -> Bool {
  any entry in week { entry.movement is :release and entry.at == arrival.at }
}

// Whether this entry ends the stay that began with that check-in. A release in the check-in's own
// minute does. A later one doesn't if the person is taken back, on time, in the same minute.
spec fn ends_stay(
  entry: Entry,
  arrival: Entry,
  weekend: Weekend,
  reporting: Reporting,
  week: [Entry],
) -> Bool {
  is_taken_back = any other in week {
    is_timely(other, weekend, reporting) and other.at == entry.at
  }

  entry.movement is :release
    and (entry.at == arrival.at or (is_before(arrival.at, entry.at) and not is_taken_back))
}

// Whether a release is logged on Sunday or later, and none ends this stay before Sunday.
spec fn is_held_until_sunday(
  arrival: Entry,
  weekend: Weekend,
  reporting: Reporting,
  week: [Entry],
) -> Bool {
  (any entry in week {
    entry.movement is :release and entry.at.day >= weekend.friday + 2
  })
    and every entry in week {
      if ends_stay(entry, arrival, weekend, reporting, week) { entry.at.day >= weekend.friday + 2 }
    }
}

// Judges a weekend from the entries of its own week, which may be in any order.
pub fn judge(weekend: Weekend, reporting: Reporting, week: [Entry], now: WallTime) -> Attendance {
  claim (result is :served) == any entry in week {
    is_timely(entry, weekend, reporting) and is_held_until_sunday(entry, weekend, reporting, week)
  }

  spec came_on_time = any entry in week { is_timely(entry, weekend, reporting) }
  spec came = any entry in week {
    entry.movement is :check_in and entry.at.day < weekend.friday + 3
  }

  claim (result is :late) == (came and not came_on_time)
  claim (result is :missed) == (not came and is_past_grace(now, weekend, reporting))

  // Whoever came on time and was let go before Sunday may come back until the grace time is over.
  spec was_let_go = came_on_time and every entry in week {
    if is_timely(entry, weekend, reporting) {
      any other in week {
        ends_stay(other, entry, weekend, reporting, week) and other.at.day < weekend.friday + 2
      }
    }
  }

  claim (result is :left_early) == (was_let_go and is_past_grace(now, weekend, reporting))
  claim (result is :scheduled)
    == ((not came or was_let_go) and not is_past_grace(now, weekend, reporting))

  spec is_unreleased = any entry in week {
    is_timely(entry, weekend, reporting)
      and not week.any(other => ends_stay(other, entry, weekend, reporting, week))
  }

  claim (result is :in_custody) == (is_unreleased and now.day < weekend.friday + 3)
  claim (result is :no_release) == (is_unreleased and now.day >= weekend.friday + 3)

  // Nobody is said to have left early unless the log has a release before Sunday.
  claim if result is :left_early {
    any entry in week {
      entry.movement is :release and entry.at.day < weekend.friday + 2
    }
  }

  // Nobody loses a block while there's still time to check in, or earns one before its Sunday.
  spec is_all_known = every entry in week { not is_before(now, entry.at) }
  claim if is_all_known and not is_past_grace(now, weekend, reporting) {
    result is :scheduled | :in_custody
  }

  claim if is_all_known and result is :served { now.day >= weekend.friday + 2 }

  deadline = weekend.friday * minutes_per_day + reporting.time + reporting.grace

  if not week.any(entry => entry.movement is :check_in and entry.at.minutes() <= deadline) {
    if week.any(entry => entry.movement is :check_in and entry.at.day <= weekend.sunday()) {
      return :late
    }

    return if now.minutes() > deadline { :missed } else { :scheduled }
  }

  // Until the grace time is over, a check-in and a release in the same minute cancel out, and leave
  // the person where they were.
  logged = Set.of(week)
  moves = week.filter(entry => entry.at.minutes() > deadline or not logged.has(entry.opposite()))

  // Someone who comes too early may be sent away and come back, so the last timely check-in counts.
  let_go: Attendance = if now.minutes() > deadline { :left_early } else { :scheduled }
  arrivals = moves.filter(entry => entry.movement is :check_in and entry.at.minutes() <= deadline)
  arrival = arrivals.max_by(entry => entry.at.minutes()) else return let_go
  releases = moves.filter(entry => {
    entry.movement is :release and entry.at.minutes() > arrival.at.minutes()
  })

  prove week.has(arrival) and is_timely(arrival, weekend, reporting)
  prove every entry in week {
    releases.has(entry) == ends_stay(entry, arrival, weekend, reporting, week)
  }

  // What ends the last stay ends each earlier one too, unless that ended in its own minute.
  prove every entry in week {
    if is_timely(entry, weekend, reporting) {
      has_same_minute_release(entry, week) or not is_before(arrival.at, entry.at)
    }
  }

  prove every entry in week {
    if is_timely(entry, weekend, reporting) and not has_same_minute_release(entry, week) {
      every release in releases {
        week.has(release) and ends_stay(release, entry, weekend, reporting, week)
      }
    }
  }

  if releases.any(entry => entry.at.day < weekend.sunday()) { return let_go }
  if not releases.is_empty() { return :served }
  if now.day > weekend.sunday() { :no_release } else { :in_custody }
}
