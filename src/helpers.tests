// Short ways for tests to write dates, times, log entries, orders, ledgers and lines.
import time { DayNumber }
import unicode
import ./attendance { Reporting }
import ./court { Calendar }
import ./court_orders { Order }
import ./custody_log { Entry, Logbook }
import ./ledger { Ledger, Sentence }
import ./weekends { Days, WallTime, Weekend }

pub fn day(text: Str) -> DayNumber { weekends.parse_day(text) else panic("that's not a date") }

pub fn at(text: Str) -> WallTime { WallTime.parse(text) else panic("that's not a time") }

pub fn weekend(friday: Str) -> Weekend {
  Weekend.starting(day(friday)) else panic("that's not a Friday")
}

pub fn check_in(time: Str) -> Entry { Entry { movement: :check_in, at: at(time) } }

pub fn release(time: Str) -> Entry { Entry { movement: :release, at: at(time) } }

pub fn credit(date: Str, days: Days, reason: Str = "") -> Order {
  Order { date: day(date), ruling: :credit(days), reason }
}

pub fn excuse(date: Str, friday: Str) -> Order {
  Order { date: day(date), ruling: :excuse(weekend(friday)), reason: "" }
}

pub fn restore(date: Str, friday: Str) -> Order {
  Order { date: day(date), ruling: :restore(weekend(friday)), reason: "" }
}

pub fn report_at(date: Str, friday: Str, clock: Str) -> Order {
  minute = weekends.parse_minute(clock) else panic("that's not a time")
  Order { date: day(date), ruling: :report(weekend(friday), minute), reason: "" }
}

// Tallies a sentence of two days a block, with the grace time ending at 18:30.
pub fn tallied(
  days: Days,
  entries: [Entry],
  now: Str,
  closed: Str = "",
  start: Str = "2027-01-08",
  orders: [Order] = [],
) -> Ledger {
  reporting = Reporting { time: 18 * 60, grace: 30 }
  sentence = Sentence { days, days_per_block: 2, start: weekend(start), reporting }
  Ledger.tally(sentence, Logbook.new(entries, at(now)), orders, Calendar.load(closed))
}

// All that Unicode counts as the end of a line.
pub const line_ends: List<Text> = [
  "\n",
  "\r\n",
  "\r",
  "\u{b}",
  "\u{c}",
  "\u{85}",
  "\u{2028}",
  "\u{2029}",
]

pub fn on_one_line(text: Str) -> Text {
  var line: Text = text
  for end in line_ends { line = line.replace(end, " ") }
  line
}

// Each bit of the pattern says whether one character is a capital.
pub fn with_capitals(text: Str, pattern: u16) -> Text {
  var written = ""
  for at, c in text.char_list() {
    is_capital = ((pattern >> (at % 16)) & 1) == 1
    written.push_char(if is_capital { unicode.upper_char(c) } else { unicode.lower_char(c) })
  }

  written
}
