// These tests call the real Go code, unless they set its answer.
import sim
import tasks
import time { Date }
import unicode
import ./helpers { day, line_ends, on_one_line, weekend, with_capitals }

fn closed(kind: Kind, first: Str, last: Str, reason: Str) -> Closure {
  Closure { kind, first: day(first), last: day(last), reason }
}

test "one calendar answers for many weekends, with just the days of each" {
  reason = "Roof repairs, wing #B"
  calendar = Calendar.load("closure 2027-01-10..2027-01-22 {reason}")
  expect calendar.closures(weekend("2027-01-01")) == []
  expect calendar.closures(weekend("2027-01-08"))
    == [closed(:closure, "2027-01-10", "2027-01-10", reason)]
  expect calendar.closures(weekend("2027-01-15"))
    == [closed(:closure, "2027-01-15", "2027-01-17", reason)]
  expect calendar.closures(weekend("2027-01-22"))
    == [closed(:closure, "2027-01-22", "2027-01-22", reason)]
  expect calendar.closures(weekend("2027-01-29")) == []
}

test "a holiday with no year comes back in each year that has it" {
  calendar = Calendar.load("holiday 01-01 New Year\nholiday 02-29")
  expect calendar.closures(weekend("2027-12-31"))
    == [closed(:holiday, "2028-01-01", "2028-01-01", "New Year")]
  expect calendar.closures(weekend("2028-12-29")) == []  // It's on the Monday.
  expect calendar.closures(weekend("2032-02-27"))
    == [closed(:holiday, "2032-02-29", "2032-02-29", "")]
  expect calendar.closures(weekend("2031-02-28")) == []
}

test "blank lines, comments, tabs and a file saved on Windows are fine" {
  calendar = Calendar.load("\u{feff}# 2027\r\n\r\n  holiday\t2027-03-26\tGood Friday\r\n")
  expect calendar.closures(weekend("2027-03-26"))
    == [closed(:holiday, "2027-03-26", "2027-03-26", "Good Friday")]
}

test "a comment hides no later line, whichever way lines end" {
  end = each(line_ends)
  text = "# 2027{end}closure 2027-01-15{end}"
  expect Calendar.load(text).closures(weekend("2027-01-15"))
    == [closed(:closure, "2027-01-15", "2027-01-15", "")]
  expect Calendar.load("{text}vacation") fails InvalidCalendar { line: 3, .. }
}

test "a line that isn't understood is refused, with its number" {
  line = each(
    "vacation 2027-01-08",
    "holiday",
    "holiday 2027-02-30",
    "holiday 02-30",
    "holiday 1-8",
    "closure 2027-01-08..",
    "closure 2027-01-09..2027-01-08",
    "closure 12-24..12-26",
    "closure 2027-01-08 to 2027-01-20",
    "closure 2027-01-08 .. 2027-01-20",
    "closure 2027-01-08 2027-01-20 Repairs",
    "holiday 12-24 - 12-26",
  )
  expect Calendar.load("# The court's year\n{line}\n") fails InvalidCalendar { line: 2, .. }
}

test "a second date is refused, whatever stands around it" {
  first = each("2027-01-08", "01-08", "2027-01-01..2027-01-08")
  between = each("", "to ", "through ", "THRU ", "–", "... ", "(", "bis ", "Roof repairs until ")
  last = each("2027-01-24", "01-24", "2027-1-24", "2027-02-30", "2027/01/24", "24.1.2027")
  for after in ["", ", roof", ".", ")", " Roof", "T09:00"] {
    line = "closure {first} {between}{last}{after}"
    expect Calendar.load(line) fails InvalidCalendar { line: 1, .. }
  }
}

test "no text but quotes hides a second date" (before: Text, last: DayNumber, after: Text) {
  reason = unicode.trim(on_one_line("{before}{weekends.day_text(last)}{after}"))
  if reason.starts_with("\"") and reason.ends_with("\"") { return }
  expect Calendar.load("closure 2027-01-08 {reason}") fails InvalidCalendar { line: 1, .. }
}

test "a second date on a line of its own is refused there" {
  text = "closure 2027-01-08 {each(line_ends)}1970-01-01"
  expect Calendar.load(text) fails InvalidCalendar { line: 2, .. }
}

test "a range whose end is cut short, or in words, is refused" {
  rest = each(
    "to 24",
    "- 24",
    ".. 24",
    "to the 24th",
    "and 9",
    "& 9",
    "to 1/24",
    "— Jan. 24",
    "up to January 24, roof",
    "to Sunday",
    "Roof repairs, until January 24",
    "through next week",
    "(until further notice)",
    "_until further notice_",
  )
  expect Calendar.load("closure 2027-01-08 {rest}") fails InvalidCalendar { line: 1, .. }
}

test "a range is refused after other words too" {
  reason = each(
    "Roof repairs to 1/24/27",
    "Roof repairs to Jan 24",
    "Roof repairs, Jan 8-24",
    "Roof repairs, 8-24 January",
    "Roof repairs until further notice",
    "Roof repairs through January",
    "Repairs to the 24th inclusive",
    "Repairs Weds-Sun",
  )
  expect Calendar.load("closure 2027-01-08 {reason}") fails InvalidCalendar { line: 1, .. }
}

const months: List<Text> = [
  "January", "February", "March", "April", "May", "June", "July", "August", "September", "October",
  "November", "December",
]

const weekdays: List<Text> = [
  "Monday", "Tuesday", "Wednesday", "Thursday", "Friday", "Saturday", "Sunday",
]

// The ways in which a clerk may write a day.
fn spellings(number: DayNumber) -> List<Text> {
  date = Date.from_day_number(number)
  (month, weekday) = (months[date.month - 1], weekdays[date.weekday() - 1])
  short_year = (date.year % 100).zero_pad(2)
  ordinal = match date.day {
    1 | 21 | 31 => "{date.day}st"
    2 | 22 => "{date.day}nd"
    3 | 23 => "{date.day}rd"
    else => "{date.day}th"
  }

  [
    "{date}",
    "{date.month}/{date.day}/{short_year}",
    "{date.day}.{date.month}.{short_year}",
    "{date.month}/{date.day}",
    "{month} {date.day}",
    "{month[..3]}. {ordinal}",
    "{date.day} {month[..3].upper_ascii()}",
    "the {ordinal} of {month}",
    "the {ordinal}",
    weekday,
    weekday[..3],
  ]
}

// Whether the line is accepted, and yet doesn't close this weekend.
fn leaves_open(line: Str, last: Weekend) -> Bool {
  calendar = Calendar.load(line) catch _ { return false }
  calendar.closures(last) == []
}

type Length = Int where 3 <= it <= 60

test "a line that gives a range never leaves its last day open" (
  last: Weekend,
  length: Length,
  words: (Bool, Bool),
) {
  first = DayNumber.of(last.friday - length) else return
  before = if words.0 { "Roof repairs " } else { "" }
  after = if words.1 { ", wing 2" } else { "" }
  head = "closure {weekends.day_text(first)} {before}"
  starts = spellings(first)
  var lines = List<Text>()
  for style, end in spellings(last.friday) {
    for link in ["to ", "up to ", "and ", "through ", "until\u{a0}", "TILL  "] {
      lines.push("{head}{link}{end}{after}")
    }

    for link in ["-", " – ", "..", " to "] {
      lines.push("{head}({starts[style]}{link}{end}){after}")
    }
  }

  expect lines.filter(line => leaves_open(line, last)) == []
}

test "any other reason closes just its line's dates, whatever it means" {
  reason = each(
    "to repair the roof",
    "- Christmas Day",
    "- May Day",
    "- Monitor upgrade",
    "Tilling the yard",
    "Washington's and Lincoln's Birthdays",
    "Till the roof is done",
    "Roof repairs to the end of January",
    "\"Roof repairs through 2027-01-24\"",
  )
  calendar = Calendar.load("closure 2027-01-08 {reason}")
  expect calendar.closures(weekend("2027-01-08"))
    == [closed(:closure, "2027-01-08", "2027-01-08", reason)]
  expect calendar.closures(weekend("2027-01-15")) == []
}

test "a reason that names no other day may still need quotes" {
  reason = each(
    "COVID-19",
    "4th of July",
    "9/11 memorial",
    "Order 2011-12, rule 4.2.1",
    "Cells 40-48",
    "Walk-through",
    "Due to Thursday's storm",
    "Repairs to the 2nd and 3rd floors",
    "Repairs to cells 40 to 48",
    "Good Friday - March 26",
    "Independence Day, July 4, 1776",
  )
  expect Calendar.load("closure 2027-01-08 {reason}") fails InvalidCalendar { line: 1, .. }
  expect Calendar.load("closure 2027-01-08 \"{reason}\"").closures(weekend("2027-01-08"))
    == [closed(:closure, "2027-01-08", "2027-01-08", "\"{reason}\"")]
}

// What a word does to a reason that isn't quoted.
pub type Sort = plain | needs_quotes | needs_quotes_in_closure

// Many of the plain words hold, or are close to, one that needs quotes.
fn Sort.words(self) -> List<Text> {
  match self {
    :plain => months + [
      "to", "and", "till", "thru", "Untilled", "Breakthrough", "throughout", "Sunken", "Sundays",
      "Tues", "Weds", "Frid", "Fr", "Monitor", "Satō", "Ämon", "Día", "útil", "日曜日",
    ]
    :needs_quotes => ["until", "through", "0", "9", "24th", "B2", "２４", "٢٤"]
    :needs_quotes_in_closure => weekdays + weekdays.map(name => "{name[..3]}")
  }
}

pub data Word { sort: Sort, choice: u8, capitals: u16, gap: Char }

// The word, with the drawn capitals, and then some character that's no letter or digit.
fn Word.written(self) -> Text {
  words = @sort.words()
  word = with_capitals(words[Int(@choice) % words.size], @capitals)
  is_gap = not unicode.is_letter(@gap) and not unicode.is_digit(@gap)
  on_one_line(if is_gap { "{word}{@gap}" } else { "{word} " })
}

type Words = List<Word> where it.size <= 4

fn reason_shown(kind: Kind, dates: Str, reason: Str) -> Text {
  Calendar.load("{kind.name} {dates} {reason}").closures(weekend("2027-01-08"))[0].reason
}

test "a reason needs quotes just when one of its words does" (kind: Kind, words: Words) {
  reason = unicode.trim(words.map(word => word.written()).join(""))
  needs_quotes = words.any(word => {
    word.sort is :needs_quotes or (word.sort is :needs_quotes_in_closure and kind is :closure)
  })

  for dates in ["2027-01-08", "01-08", "2027-01-01..2027-01-08"] {
    expect reason_shown(kind, dates, "\"{reason}\"") == "\"{reason}\""
    if needs_quotes {
      for unquoted in ["{reason}", "\"{reason}.", "{reason}\"", "\"Roof\" {reason}."] {
        expect reason_shown(kind, dates, unquoted) fails InvalidCalendar { line: 1, .. }
      }
    } else {
      expect reason_shown(kind, dates, reason) == reason
    }
  }
}

test "each word is refused or allowed by itself" {
  (sort, kind) = (each(Sort.all), each(Kind.all))
  is_allowed = sort is :plain or (sort is :needs_quotes_in_closure and kind is :holiday)
  for word in sort.words() {
    if is_allowed {
      expect reason_shown(kind, "01-08", word) == word
    } else {
      expect reason_shown(kind, "01-08", word) fails InvalidCalendar { line: 1, .. }
    }
  }
}

test "any reason in quotes is allowed, and kept as it's written" (kind: Kind, text: Text) {
  reason = "\"{on_one_line(text)}\""
  expect reason_shown(kind, "2027-01-08", reason) == reason
}

type Offset = Int where -10 <= it <= 10

test "a day is closed just when a range covers it" (
  asked: Weekend,
  ranges: List<(Offset, Offset)>,
) {
  spans = ranges.filter_map(((a, b)) => {
    (try DayNumber.of(asked.friday + min(a, b)), try DayNumber.of(asked.friday + max(a, b)))
  })

  lines = spans.map(((a, b)) => "closure {weekends.day_text(a)}..{weekends.day_text(b)}")
  closures = Calendar.load(lines.join("\n")).closures(asked)
  for number in asked.friday..=asked.sunday() {
    expect closures.count(closure => closure.first <= number <= closure.last)
      == spans.count(((a, b)) => a <= number <= b)
  }
}

fn month_and_day(number: DayNumber) -> Text { weekends.day_text(number)["YYYY-".size..] }

// The guard can't see a closure that's left out. In 28 years, each date falls on each weekday.
test "every yearly holiday closes its own day of every weekend, and no other" {
  dates = List.filled_by(366, number => month_and_day(day("2028-01-01") + number))
  calendar = Calendar.load(dates.map(date => "holiday {date} \"Feast {date}\"").join("\n"))
  start = weekend(each("1956-01-06", "2027-01-01", "2086-01-04")).friday
  for friday in start..start + 28 * 366 by 7 {
    expected = [friday, friday + 1, friday + 2].map(number => {
      reason = "\"Feast {month_and_day(number)}\""
      Closure { kind: :holiday, first: number, last: number, reason }
    })

    expect calendar.closures(Weekend { friday }) == expected
  }
}

// Whether the count of open weekends drops by one at each of these that's open, and at no other.
fn counts_each_weekend(calendar: Calendar, first: Weekend, weeks: Int) -> Bool {
  var current = first
  for _ in 0..weeks {
    next = Weekend.starting(current.friday + 7)
    later = if next is some(after) { calendar.open_weekends(after) } else { 0 }
    own = if calendar.closures(current) == [] { 1 } else { 0 }
    if calendar.open_weekends(current) != own + later { return false }
    current = next else break
  }

  true
}

type Days = Int where -3 <= it <= 60

test "the count of open weekends agrees with the closures" (
  drawn: Weekend,
  ranges: List<(Days, Days)>,
  holidays: List<Days>,
) {
  first = each(drawn, weekend("0000-01-07"), weekend("2000-02-04"), weekend("9999-11-12"))
  dated = ranges.filter_map(((a, b)) => {
    from = try DayNumber.of(first.friday + min(a, b))
    to = try DayNumber.of(first.friday + max(a, b))
    "closure {weekends.day_text(from)}..{weekends.day_text(to)}"
  })

  yearly =
    holidays.filter_map(after => "holiday {month_and_day(try DayNumber.of(first.friday + after))}")
  expect counts_each_weekend(Calendar.load((dated + yearly).join("\n")), first, 10)
}

// The dates repeat after 400 years, which have 20,871 weeks.
test "the count has the yearly holidays of every kind of year" {
  calendar = Calendar.load("holiday 01-01\nholiday 02-29\nholiday 12-31\nclosure 12-31 Stocktaking")
  expect counts_each_weekend(calendar, weekend("1999-12-31"), 21_000)
}

test "a closure outside the weekend that was asked about stops the program" {
  (first, last) = each(
    ("2027-01-07", "2027-01-08"),
    ("2027-01-10", "2027-01-11"),
    ("2027-01-15", "2027-01-15"),
    ("2027-01-10", "2027-01-08"),
  )
  sim.allow_panics(1)
  calendar = Calendar.load("")
  Court.closures.answer_next([closed(:closure, first, last, "")])
  expect tasks.isolated(
    () => calendar.closures(weekend("2027-01-08")).size
  ) fails tasks.StopReport { .. }
}
