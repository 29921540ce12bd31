// The calendar's one rule for reasons, in the real Go code. A reason needs quotes if it has a
// digit, the word "until" or "through", or, in a closure, a weekday. What it means doesn't matter.
import time { Date, DayNumber }
import unicode
import ./court { Calendar, InvalidCalendar, Kind, closed }
import ./helpers { on_one_line, weekend, with_capitals }
import ./weekends { Weekend }

const months: List<Text> = [
  "January", "February", "March", "April", "May", "June", "July", "August", "September", "October",
  "November", "December",
]

const weekdays: List<Text> = [
  "Monday", "Tuesday", "Wednesday", "Thursday", "Friday", "Saturday", "Sunday",
]

// What a word does to a reason that isn't quoted.
pub type Sort = plain | needs_quotes | needs_quotes_in_closure

// Many of the plain words hold, or are close to, one that needs quotes.
fn Sort.words(self) -> List<Text> {
  match self {
    :plain => months + [
      "to", "and", "till", "thru", "Untilled", "Breakthrough", "throughout", "Sunken", "Sundays",
      "Tues", "Weds", "Frid", "Fr", "Monitor", "Satō", "Ämon", "Día", "útil", "日曜日",
    ]
    :needs_quotes => ["until", "through", "0", "9", "24th", "B2", "２４", "٢٤"]
    :needs_quotes_in_closure => weekdays + weekdays.map(name => "{name[..3]}")
  }
}

pub data Word { sort: Sort, choice: u8, capitals: u16, gap: Char }

// The word, with the drawn capitals, and then some character that's no letter or digit.
fn Word.written(self) -> Text {
  words = @sort.words()
  word = with_capitals(words[Int(@choice) % words.size], @capitals)
  is_gap = not unicode.is_letter(@gap) and not unicode.is_digit(@gap)
  on_one_line(if is_gap { "{word}{@gap}" } else { "{word} " })
}

type Words = List<Word> where it.size <= 4

fn reason_shown(kind: Kind, dates: Str, reason: Str) -> Text {
  Calendar.load("{kind.name} {dates} {reason}").closures(weekend("2027-01-08"))[0].reason
}

test "a reason needs quotes just when one of its words does" (kind: Kind, words: Words) {
  reason = unicode.trim(words.map(word => word.written()).join(""))
  needs_quotes = words.any(word => {
    word.sort is :needs_quotes or (word.sort is :needs_quotes_in_closure and kind is :closure)
  })

  for dates in ["2027-01-08", "01-08", "2027-01-01..2027-01-08"] {
    expect reason_shown(kind, dates, "\"{reason}\"") == "\"{reason}\""
    if needs_quotes {
      for unquoted in ["{reason}", "\"{reason}.", "{reason}\"", "\"Roof\" {reason}."] {
        expect reason_shown(kind, dates, unquoted) fails InvalidCalendar { line: 1, .. }
      }
    } else {
      expect reason_shown(kind, dates, reason) == reason
    }
  }
}

test "each word is refused or allowed by itself" {
  (sort, kind) = (each(Sort.all), each(Kind.all))
  is_allowed = sort is :plain or (sort is :needs_quotes_in_closure and kind is :holiday)
  for word in sort.words() {
    if is_allowed {
      expect reason_shown(kind, "01-08", word) == word
    } else {
      expect reason_shown(kind, "01-08", word) fails InvalidCalendar { line: 1, .. }
    }
  }
}

test "any reason in quotes is allowed, and kept as it's written" (kind: Kind, text: Text) {
  reason = "\"{on_one_line(text)}\""
  expect reason_shown(kind, "2027-01-08", reason) == reason
}

test "only a line's dates close the jail, whatever its reason says" {
  reason = each(
    "to repair the roof",
    "- Christmas Day",
    "- May Day",
    "- Monitor upgrade",
    "Tilling the yard",
    "Washington's and Lincoln's Birthdays",
    "Till the roof is done",
    "Roof repairs to the end of January",
    "\"Roof repairs through 2027-01-24\"",
  )
  calendar = Calendar.load("closure 2027-01-08 {reason}")
  expect calendar.closures(weekend("2027-01-08"))
    == [closed(:closure, "2027-01-08", "2027-01-08", reason)]
  expect calendar.closures(weekend("2027-01-15")) == []
}

// The rest are reasons that clerks may really write, and many of them once showed a bug.

// Whether this line is refused, and the message asks for quotes.
fn asks_for_quotes(line: Str) -> Bool {
  _ = Calendar.load(line) catch e {
    return e.line == 1 and e.message.contains("quote the reason")
  }

  false
}

// Checks that a closure is refused for this reason, and that quotes are all that it lacks.
fn expect_needs_quotes(reason: Str) {
  expect asks_for_quotes("closure 2027-01-08 {reason}")
  expect Calendar.load("closure 2027-01-08 \"{reason}\"").closures(weekend("2027-01-08"))
    == [closed(:closure, "2027-01-08", "2027-01-08", "\"{reason}\"")]
}

test "a reason with a digit needs quotes" {
  reason = each(
    "COVID-19",
    "4th of July",
    "9/11 memorial",
    "Order 2011-12, rule 4.2.1",
    "Cells 40-48",
    "Repairs to the 2nd and 3rd floors",
    "Repairs to cells 40 to 48",
    "Good Friday - March 26",
    "Independence Day, July 4, 1776",
    "to 2027-01-20",
    ".. 2027-01-20",
    "2027-01-20 Repairs",
    "to 24",
    "- 24",
    ".. 24",
    "to the 24th",
    "and 9",
    "& 9",
    "to 1/24",
    "— Jan. 24",
    "up to January 24, roof",
    "Roof repairs, until January 24",
    "Roof repairs to 1/24/27",
    "Roof repairs to Jan 24",
    "Roof repairs, Jan 8-24",
    "Roof repairs, 8-24 January",
    "Repairs to the 24th inclusive",
  )
  expect_needs_quotes(reason)
}

expect asks_for_quotes("holiday 12-24 - 12-26")

test "a reason with until or through needs quotes" {
  reason = each(
    "Walk-through",
    "through next week",
    "(until further notice)",
    "_until further notice_",
    "Roof repairs until further notice",
    "Roof repairs through January",
  )
  expect_needs_quotes(reason)
}

test "a closure's reason with a weekday needs quotes" {
  expect_needs_quotes(each("Due to Thursday's storm", "to Sunday", "Repairs Weds-Sun"))
}

test "digits need quotes after any kind of dates, and between any words" {
  dates = each("2027-01-08", "01-08", "2027-01-01..2027-01-08")
  before = each("", "to ", "through ", "THRU ", "–", "... ", "(", "bis ", "Roof repairs until ")
  digits = each("2027-01-24", "01-24", "2027-1-24", "2027-02-30", "2027/01/24", "24.1.2027")
  for after in ["", ", roof", ".", ")", " Roof", "T09:00"] {
    expect asks_for_quotes("closure {dates} {before}{digits}{after}")
  }
}

test "digits need quotes in any text" (before: Text, date: DayNumber, after: Text) {
  reason = unicode.trim(on_one_line("{before}{weekends.day_text(date)}{after}"))
  if reason.starts_with("\"") and reason.ends_with("\"") { return }
  expect asks_for_quotes("closure 2027-01-08 {reason}")
}

// The ways in which a clerk may write a day. Each has a digit or is a weekday.
fn spellings(number: DayNumber) -> List<Text> {
  date = Date.from_day_number(number)
  (month, weekday) = (months[date.month - 1], weekdays[date.weekday() - 1])
  short_year = (date.year % 100).zero_pad(2)
  ordinal = match date.day {
    1 | 21 | 31 => "{date.day}st"
    2 | 22 => "{date.day}nd"
    3 | 23 => "{date.day}rd"
    else => "{date.day}th"
  }

  [
    "{date}",
    "{date.month}/{date.day}/{short_year}",
    "{date.day}.{date.month}.{short_year}",
    "{date.month}/{date.day}",
    "{month} {date.day}",
    "{month[..3]}. {ordinal}",
    "{date.day} {month[..3].upper_ascii()}",
    "the {ordinal} of {month}",
    "the {ordinal}",
    weekday,
    weekday[..3],
  ]
}

type DaysApart = Int where 3 <= it <= 60

test "a closure's reason that spells out a day needs quotes" (
  later: Weekend,
  apart: DaysApart,
  words: (Bool, Bool),
) {
  closed_day = DayNumber.of(later.friday - apart) else return
  before = if words.0 { "Roof repairs " } else { "" }
  after = if words.1 { ", wing 2" } else { "" }
  head = "closure {weekends.day_text(closed_day)} {before}"
  own_spellings = spellings(closed_day)
  var lines = List<Text>()
  for style, spelling in spellings(later.friday) {
    for link in ["to ", "up to ", "and ", "through ", "until\u{a0}", "TILL  "] {
      lines.push("{head}{link}{spelling}{after}")
    }

    for link in ["-", " – ", "..", " to "] {
      lines.push("{head}({own_spellings[style]}{link}{spelling}){after}")
    }
  }

  expect lines.filter(line => not asks_for_quotes(line)) == []
}
