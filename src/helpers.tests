// Short ways for tests to write dates and times.
import time { DayNumber }
import ./weekends { WallTime, Weekend }

pub fn day(text: Str) -> DayNumber { weekends.parse_day(text) else panic("that's not a date") }

pub fn at(text: Str) -> WallTime { WallTime.parse(text) else panic("that's not a time") }

pub fn weekend(friday: Str) -> Weekend {
  Weekend.starting(day(friday)) else panic("that's not a Friday")
}
