// The log of check-ins and releases, and where it has a person.
import ./weekends { WallTime, Weekend, friday_of }

pub type Movement = check_in | release

pub data Entry { movement: Movement, at: WallTime }

pub fn Entry.is_known(self, now: WallTime) -> Bool { @at.minutes() <= now.minutes() }

// The other movement, in the same minute.
fn Entry.opposite(self) -> Entry {
  Entry { movement: if @movement is :check_in { :release } else { :check_in }, at: @at }
}

// The word that a case file and a report use for it.
pub fn Entry.word(self) -> Str {
  if @movement is :check_in { "in" } else { "out" }
}

// Returns the entries up to this minute that may change where the person is. A check-in and a
// release in the same minute cancel out, and leave them where they were.
fn changes_until(minute: Int, entries: [Entry]) -> List<Entry> {
  claim every entry: Entry {
    result.has(entry)
      == (entries.has(entry) and entry.at.minutes() <= minute and not is_paired(entry, entries))
  }

  logged = Set.of(entries)
  entries.filter(entry => entry.at.minutes() <= minute and not logged.has(entry.opposite()))
}

// The entries up to some time, by week. A week runs from Friday to Thursday, so that a release
// that's put off until Monday stays with its weekend.
pub type Logbook {
  by_friday: Map<Int, List<Entry>>,
  // earliest first, without a check-in and a release that share a minute
  pub readonly custody_changes: List<Entry>,
  pub readonly now: WallTime,
}
  claim every _, week in @by_friday {
    every entry in week { not is_before(@now, entry.at) }
  }
  claim every change in @custody_changes { not is_paired(change, @custody_changes) }
  claim every later in 0..@custody_changes.size {
    every earlier in 0..later {
      not is_before(@custody_changes[later].at, @custody_changes[earlier].at)
    }
  }

pub fn Logbook.new(entries: [Entry], now: WallTime) -> Logbook {
  // A weekend is given all of its own week's entries so far, and none from any other week.
  claim result.now == now
  claim every weekend: Weekend, entry: Entry {
    result.entries_of(weekend).has(entry)
      == (entries.has(entry)
        and weekend.friday <= entry.at.day < weekend.friday + 7
        and not is_before(now, entry.at))
  }

  claim every entry: Entry {
    result.custody_changes.has(entry) == is_custody_change(entry, entries, now)
  }

  known = entries.filter(entry => entry.is_known(now))
  var custody_changes = changes_until(now.minutes(), known)
  custody_changes.sort_by_int(entry => entry.at.minutes())
  Logbook { by_friday: known.group_by(entry => friday_of(entry.at.day)), custody_changes, now }
}

// All that one weekend is judged by.
pub data Week {
  weekend: Weekend,
  entries: List<Entry>,  // its own, from Friday to Thursday, in any order
  was_held: Bool,        // whether the person was in custody when Friday began
  now: WallTime,
}

pub fn Logbook.week(self, weekend: Weekend) -> Week {
  // The ledger's code and its claims both call this, so they couldn't show a slip here.
  claim result.weekend == weekend and result.now == @now
  claim result.entries == @entries_of(weekend) and result.was_held == @was_held(weekend)

  Week { weekend, entries: @entries_of(weekend), was_held: @was_held(weekend), now: @now }
}

pub fn Logbook.entries_of(self, weekend: Weekend) -> List<Entry> {
  @by_friday.get(weekend.friday) else []
}

// Whether the log last had the person in custody when this Friday began.
fn Logbook.was_held(self, weekend: Weekend) -> Bool {
  claim result == any arrival in @custody_changes {
    arrival.movement is :check_in
      and arrival.at.day < weekend.friday
      and every entry in @custody_changes {
        if entry.movement is :release and entry.at.day < weekend.friday {
          is_before(entry.at, arrival.at)
        }
      }
  }

  earlier = @custody_changes.partition_point(entry => entry.at.day < weekend.friday)
  earlier > 0 and @custody_changes[earlier - 1].movement is :check_in
}

// Whether the log has the person in custody once this minute is over. It's counted as
// WallTime.minutes counts.
pub fn Week.is_held_after(self, minute: Int) -> Bool {
  changes = changes_until(minute, @entries)
  latest = changes.max_by(entry => entry.at.minutes()) else return @was_held
  latest.movement is :check_in
}

// The rest are terms for claims, here and in attendance.stet. They never run.

pub spec fn is_before(a: WallTime, b: WallTime) -> Bool {
  a.day < b.day or (a.day == b.day and a.minute < b.minute)
}

// Whether the log has the other movement in this entry's minute.
pub spec fn is_paired(entry: Entry, log: [Entry]) -> Bool {
  any other in log { other.movement != entry.movement and other.at == entry.at }
}

pub spec fn is_custody_change(entry: Entry, log: [Entry], now: WallTime) -> Bool {
  log.has(entry) and not is_before(now, entry.at) and not is_paired(entry, log)
}
