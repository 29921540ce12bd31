// Short ways for tests to write dates, times and log entries.
import time { DayNumber }
import ./attendance { Entry }
import ./weekends { WallTime, Weekend }

pub fn day(text: Str) -> DayNumber { weekends.parse_day(text) else panic("that's not a date") }

pub fn at(text: Str) -> WallTime { WallTime.parse(text) else panic("that's not a time") }

pub fn weekend(friday: Str) -> Weekend {
  Weekend.starting(day(friday)) else panic("that's not a Friday")
}

pub fn check_in(time: Str) -> Entry { Entry { movement: :check_in, at: at(time) } }

pub fn release(time: Str) -> Entry { Entry { movement: :release, at: at(time) } }
