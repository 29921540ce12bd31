// The terms in which judge's claims are stated. None of this runs.
part of attendance

spec fn is_past_grace(at: WallTime, weekend: Weekend, reporting: Reporting) -> Bool {
  (at.day - weekend.friday) * 24 * 60 + at.minute - reporting.time > reporting.grace
}

spec fn is_timely(entry: Entry, weekend: Weekend, reporting: Reporting) -> Bool {
  entry.movement is :check_in and not is_past_grace(entry.at, weekend, reporting)
}

spec fn is_before_sunday(entry: Entry, weekend: Weekend) -> Bool {
  entry.at.day < weekend.friday + 2
}

// Whether a stay from before Friday was still going on at this check-in.
spec fn is_held_over(arrival: Entry, week: Week) -> Bool {
  week.was_held and every entry in week.entries {
    if entry.movement is :release and is_before(entry.at, arrival.at) {
      is_paired(entry, week.entries)
    }
  }
}

// Whether this entry ends the stay that began with that check-in. A release in the check-in's own
// minute does, unless the person was held over. A later one doesn't if the person is taken back, on
// time, in the same minute.
spec fn ends_stay(entry: Entry, arrival: Entry, week: Week, reporting: Reporting) -> Bool {
  is_taken_back = any other in week.entries {
    is_timely(other, week.weekend, reporting) and other.at == entry.at
  }

  is_turned_away = entry.at == arrival.at and not is_held_over(arrival, week)
  entry.movement is :release
    and (is_turned_away or (is_before(arrival.at, entry.at) and not is_taken_back))
}

// Whether a release is logged on Sunday or later, and none ends this stay before Sunday.
spec fn is_held_until_sunday(arrival: Entry, week: Week, reporting: Reporting) -> Bool {
  is_released_after_saturday = any entry in week.entries {
    entry.movement is :release and not is_before_sunday(entry, week.weekend)
  }

  is_released_after_saturday and every entry in week.entries {
    if ends_stay(entry, arrival, week, reporting) { not is_before_sunday(entry, week.weekend) }
  }
}

// Whether there's a check-in by the end of Sunday.
spec fn came(week: Week) -> Bool {
  any entry in week.entries {
    entry.movement is :check_in and entry.at.day < week.weekend.friday + 3
  }
}

spec fn came_on_time(week: Week, reporting: Reporting) -> Bool {
  any entry in week.entries { is_timely(entry, week.weekend, reporting) }
}

// Whether some stay began on time, and lasted until Sunday.
spec fn served_a_stay(week: Week, reporting: Reporting) -> Bool {
  any arrival in week.entries {
    is_timely(arrival, week.weekend, reporting) and is_held_until_sunday(arrival, week, reporting)
  }
}

// Whether the person came on time, but each such stay ended before Sunday.
spec fn was_let_go(week: Week, reporting: Reporting) -> Bool {
  came_on_time(week, reporting) and every arrival in week.entries {
    if is_timely(arrival, week.weekend, reporting) {
      any entry in week.entries {
        ends_stay(entry, arrival, week, reporting) and is_before_sunday(entry, week.weekend)
      }
    }
  }
}

// Whether some stay began on time, and nothing has ended it.
spec fn is_unreleased(week: Week, reporting: Reporting) -> Bool {
  any arrival in week.entries {
    is_timely(arrival, week.weekend, reporting)
      and not week.entries.any(entry => ends_stay(entry, arrival, week, reporting))
  }
}

spec fn has_early_release(week: Week) -> Bool {
  any entry in week.entries {
    entry.movement is :release and is_before_sunday(entry, week.weekend)
  }
}

// Whether no entry is after the report's time.
spec fn is_all_known(week: Week) -> Bool {
  every entry in week.entries { not is_before(week.now, entry.at) }
}
