// Weekends, and times as the jail's wall clock shows them. Nothing here has a time zone.
import time { Date, DayNumber, TimeOfDay }

pub const minutes_per_day = 24 * 60

pub type Days = Int where it >= 1

pub type MinuteOfDay = Int where 0 <= it < minutes_per_day

pub data WallTime { day: DayNumber, minute: MinuteOfDay }

// Day 1, January 2, 1970, was a Friday. The Sunday has to be a date too.
pub data Weekend { friday: DayNumber } where friday.floor_mod(7) == 1, friday + 2 <= last_day

pub const last_day = 2_932_896  // December 31, 9999

// Reads a date such as 2027-01-08.
pub fn parse_day(text: Str) -> DayNumber? { Date.parse(text)?.day_number() }

// Reads a time such as 18:05. Seconds are refused, since dropping them could make a late check-in
// look on time.
pub fn parse_minute(text: Str) -> MinuteOfDay? {
  if text.size != "HH:MM".size { return none }
  clock = try TimeOfDay.parse(text)
  clock.hour * 60 + clock.minute
}

pub fn day_text(day: DayNumber) -> Text { Date.from_day_number(day).text() }

pub fn minute_text(minute: MinuteOfDay) -> Text {
  "{(minute / 60).zero_pad(2)}:{(minute % 60).zero_pad(2)}"
}

// Reads a date and a time, with a space or a T between them.
pub fn WallTime.parse(text: Str) -> WallTime? {
  (date, clock) = if text.has('T') { text.cut('T') } else { text.cut(' ') }
  WallTime { day: try parse_day(date), minute: try parse_minute((try clock).trim_start()) }
}

pub WallTime is Shown {
  fn text(self) -> Text { "{day_text(@day)} {minute_text(@minute)}" }
}

pub WallTime is FromText {
  misfit = "must be a date and a time, as in 2027-01-11T09:00"
  fn read(text: Str) -> WallTime? { WallTime.parse(text) }
}

// Counts from the start of 1970, so that times can be compared.
pub fn WallTime.minutes(self) -> Int { @day * minutes_per_day + @minute }

// Returns the latest Friday that isn't after this day.
pub fn friday_of(day: DayNumber) -> Int {
  claim result.floor_mod(7) == 1 and result <= day < result + 7

  day - (day - 1).floor_mod(7)
}

// Returns none unless the day is a Friday whose weekend ends by the year 9999.
pub fn Weekend.starting(day: Int) -> Weekend? {
  friday = try DayNumber.of(day)
  if friday.floor_mod(7) != 1 or friday + 2 > last_day { return none }
  Weekend { friday }
}

pub fn Weekend.sunday(self) -> DayNumber { @friday + 2 }

pub Weekend is Shown {
  fn text(self) -> Text { "{day_text(@friday)} to {day_text(@sunday())}" }
}
