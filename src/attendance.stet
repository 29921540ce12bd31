// What the log of check-ins and releases says about one open weekend.
part attendance_spec, attendance_proofs

import ./custody_log { Entry, Logbook, Week, is_before, is_custody_change, is_paired }
import ./weekends { MinuteOfDay, WallTime, Weekend, minutes_per_day }

// A day at most, so that the grace time is always over before Sunday.
pub type GraceMinutes = Int where 0 <= it <= minutes_per_day

// When a person has to check in each Friday.
pub data Reporting { time: MinuteOfDay, grace: GraceMinutes }

// The last minute at which a check-in is on time, counted as WallTime.minutes counts.
fn Reporting.deadline(self, weekend: Weekend) -> Int {
  weekend.friday * minutes_per_day + @time + @grace
}

pub type Attendance =
  | served      // checked in on time, and released on Sunday or later
  | late        // checked in during the weekend, but after the grace time
  | missed      // the grace time is over, with no check-in
  | left_early  // checked in on time, but released before Sunday and not back in time
  | no_release  // checked in on time, but Sunday is over and no release is logged
  | in_custody  // checked in on time, and not yet released
  | scheduled   // there's still time to check in

// The claims say when each answer is given, in the terms of attendance_spec.stet.
pub fn judge(week: Week, reporting: Reporting) -> Attendance {
  spec now_is_past_grace = is_past_grace(week.now, week.weekend, reporting)
  spec is_sunday_over = week.now.day >= week.weekend.friday + 3
  claim (result is :served) == served_a_stay(week, reporting)
  claim (result is :late) == (came(week) and not came_on_time(week, reporting))
  claim (result is :missed) == (not came(week) and now_is_past_grace)
  claim (result is :left_early) == (was_let_go(week, reporting) and now_is_past_grace)
  claim (result is :no_release) == (is_unreleased(week, reporting) and is_sunday_over)
  claim (result is :in_custody) == (is_unreleased(week, reporting) and not is_sunday_over)
  claim (result is :scheduled)
    == ((not came(week) or was_let_go(week, reporting)) and not now_is_past_grace)

  // Nobody is said to have left early unless the log has a release before Sunday.
  claim if result is :left_early { has_early_release(week) }

  // Nobody loses a block while there's still time to check in, or earns one before its Sunday.
  claim if is_all_known(week) and not now_is_past_grace { result is :scheduled | :in_custody }
  claim if is_all_known(week) and result is :served { week.now.day >= week.weekend.friday + 2 }

  deadline = reporting.deadline(week.weekend)
  is_grace_over = week.now.minutes() > deadline
  sunday = week.weekend.sunday()
  if not week.entries.any(entry => entry.movement is :check_in and entry.at.minutes() <= deadline) {
    if week.entries.any(entry => entry.movement is :check_in and entry.at.day <= sunday) {
      return :late
    }

    return if is_grace_over { :missed } else { :scheduled }
  }

  // Until the deadline a person may come and go, so all that counts is where that left them. After
  // it, any release ends the stay, even with a check-in in the same minute.
  releases =
    week.entries.filter(entry => entry.movement is :release and entry.at.minutes() > deadline)

  proof stay_turns_on_deadline(week, reporting)
  if not week.is_held_after(deadline) or releases.any(entry => entry.at.day < sunday) {
    return if is_grace_over { :left_early } else { :scheduled }
  }

  if not releases.is_empty() { return :served }
  if week.now.day > sunday { :no_release } else { :in_custody }
}
