// What the log of check-ins and releases says about one open weekend.
part attendance_spec, attendance_proofs

import ./custody_log { Entry, Logbook, Week, is_before, is_custody_change, is_paired }
import ./weekends { MinuteOfDay, WallTime, Weekend, minutes_per_day }

// A day at most, so that the grace time is always over before Sunday.
pub type GraceMinutes = Int where 0 <= it <= minutes_per_day

// When a person has to check in each Friday.
pub data Reporting { time: MinuteOfDay, grace: GraceMinutes }

pub type Attendance =
  | served      // checked in on time, and released on Sunday or later
  | late        // checked in during the weekend, but after the grace time
  | missed      // the grace time is over, with no check-in
  | left_early  // checked in on time, but released before Sunday and not back in time
  | no_release  // checked in on time, but Sunday is over and no release is logged
  | in_custody  // checked in on time, and not yet released
  | scheduled   // there's still time to check in

pub fn judge(week: Week, reporting: Reporting) -> Attendance {
  spec is_too_late = is_past_grace(week.now, week.weekend, reporting)
  spec is_sunday_over = week.now.day >= week.weekend.friday + 3
  claim (result is :served) == served_a_stay(week, reporting)
  claim (result is :late) == (came(week) and not came_on_time(week, reporting))
  claim (result is :missed) == (not came(week) and is_too_late)
  claim (result is :left_early) == (was_let_go(week, reporting) and is_too_late)
  claim (result is :no_release) == (is_unreleased(week, reporting) and is_sunday_over)
  claim (result is :in_custody) == (is_unreleased(week, reporting) and not is_sunday_over)
  claim (result is :scheduled)
    == ((not came(week) or was_let_go(week, reporting)) and not is_too_late)

  // Nobody is said to have left early unless the log has a release before Sunday.
  claim if result is :left_early { has_early_release(week) }

  // Nobody loses a block while there's still time to check in, or earns one before its Sunday.
  claim if is_all_known(week) and not is_too_late { result is :scheduled | :in_custody }
  claim if is_all_known(week) and result is :served { week.now.day >= week.weekend.friday + 2 }

  Week { weekend, entries, was_held, now } = week
  deadline = weekend.friday * minutes_per_day + reporting.time + reporting.grace

  if not entries.any(entry => entry.movement is :check_in and entry.at.minutes() <= deadline) {
    if entries.any(entry => entry.movement is :check_in and entry.at.day <= weekend.sunday()) {
      return :late
    }

    return if now.minutes() > deadline { :missed } else { :scheduled }
  }

  // Until the grace time is over, a check-in and a release in the same minute cancel out, and leave
  // the person where they were. So someone who was held, and begins the week that way, is checked
  // in.
  logged = Set.of(entries)
  first = entries.min_by(entry => entry.at.minutes()) else panic("the week has a check-in")
  moves = entries.filter(entry => {
    entry.at.minutes() > deadline
      or not logged.has(entry.opposite())
      or (was_held and entry.movement is :check_in and entry.at == first.at)
  })

  // Someone who comes too early may be sent away and come back, so the last timely check-in counts.
  let_go: Attendance = if now.minutes() > deadline { :left_early } else { :scheduled }
  arrivals = moves.filter(entry => entry.movement is :check_in and entry.at.minutes() <= deadline)
  prove every entry in entries {
    if is_timely(entry, weekend, reporting) and is_held_over(entry, week) {
      arrivals.has(Entry { movement: :check_in, at: first.at })
    }
  }

  arrival = arrivals.max_by(entry => entry.at.minutes()) else return let_go
  releases = moves.filter(entry => {
    entry.movement is :release and entry.at.minutes() > arrival.at.minutes()
  })

  prove entries.has(arrival) and is_timely(arrival, weekend, reporting)
  prove every entry in entries {
    releases.has(entry) == ends_stay(entry, arrival, week, reporting)
  }

  // What ends the last stay ends each other one too, unless that ended in its own minute.
  prove every entry in entries {
    if is_timely(entry, weekend, reporting) {
      is_paired(entry, entries) or not is_before(arrival.at, entry.at)
    }
  }

  prove every entry in entries {
    if is_timely(entry, weekend, reporting)
        and (not is_paired(entry, entries) or is_held_over(entry, week)) {
      every release in releases {
        is_before(entry.at, release.at)
          and entries.has(release)
          and ends_stay(release, entry, week, reporting)
      }
    }
  }

  if releases.any(entry => entry.at.day < weekend.sunday()) { return let_go }
  if not releases.is_empty() { return :served }
  if now.day > weekend.sunday() { :no_release } else { :in_custody }
}
