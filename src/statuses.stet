// What the calendar, the log and the orders make of one weekend's block.
part statuses_spec

import ./attendance { Attendance, Reporting, judge }
import ./court { Closure }
import ./court_orders { Order, Ruling, is_ordered, time_ordered }
import ./custody_log { Logbook }
import ./weekends { MinuteOfDay, Weekend }

pub type Status = postponed(List<Closure>) | open(Attendance) | excused | restored

pub fn Status.is_earning(self) -> Bool { self is :open(:served) | :restored }

// Whether the projection counts on this block. It supposes that each one still ahead will be
// served.
pub fn Status.is_counted_on(self) -> Bool {
  self is :open(:served | :in_custody | :scheduled) | :restored
}

table apply_rulings(seen: Attendance, has_restore: Bool, has_excuse: Bool) -> Status {
  :late or :missed or :left_early or :no_release | true | _ => :restored
  :late or :missed or :left_early or :scheduled | _ | true => :excused
  _ | _ | _ => :open(seen)
}

// Returns the weekend's status, and the ordered time if it was judged by that.
pub fn decide_status(
  weekend: Weekend,
  take closures: List<Closure>,
  usual: Reporting,
  ordered_time: MinuteOfDay?,
  logbook: Logbook,
  rulings: Set<Ruling>,
) -> (Status, MinuteOfDay?) {
  if not closures.is_empty() { return (:postponed(closures), none) }

  // An earlier time could cost the block's days, which no order may do.
  time_used = if ordered_time is some(minute) and minute >= usual.time { minute } else { none }
  seen = judge(logbook.week(weekend), Reporting { ..usual, time: time_used else usual.time })
  (apply_rulings(seen, rulings.has(:restore(weekend)), rulings.has(:excuse(weekend))), time_used)
}
