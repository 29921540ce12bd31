// These tests call the real Go code, unless they set its answer.
import sim
import tasks
import ./helpers { day, line_ends, weekend }

pub fn closed(kind: Kind, first: Str, last: Str, reason: Str) -> Closure {
  Closure { kind, first: day(first), last: day(last), reason }
}

test "one calendar answers for many weekends, with just the days of each" {
  reason = "Roof repairs, wing #B"
  calendar = Calendar.load("closure 2027-01-10..2027-01-22 {reason}")
  expect calendar.closures(weekend("2027-01-01")) == []
  expect calendar.closures(weekend("2027-01-08"))
    == [closed(:closure, "2027-01-10", "2027-01-10", reason)]
  expect calendar.closures(weekend("2027-01-15"))
    == [closed(:closure, "2027-01-15", "2027-01-17", reason)]
  expect calendar.closures(weekend("2027-01-22"))
    == [closed(:closure, "2027-01-22", "2027-01-22", reason)]
  expect calendar.closures(weekend("2027-01-29")) == []
}

test "a holiday with no year comes back in each year that has it" {
  calendar = Calendar.load("holiday 01-01 New Year\nholiday 02-29")
  expect calendar.closures(weekend("2027-12-31"))
    == [closed(:holiday, "2028-01-01", "2028-01-01", "New Year")]
  expect calendar.closures(weekend("2028-12-29")) == []  // It's on the Monday.
  expect calendar.closures(weekend("2032-02-27"))
    == [closed(:holiday, "2032-02-29", "2032-02-29", "")]
  expect calendar.closures(weekend("2031-02-28")) == []
}

test "blank lines, comments, tabs and a file saved on Windows are fine" {
  calendar = Calendar.load("\u{feff}# 2027\r\n\r\n  holiday\t2027-03-26\tGood Friday\r\n")
  expect calendar.closures(weekend("2027-03-26"))
    == [closed(:holiday, "2027-03-26", "2027-03-26", "Good Friday")]
}

test "a comment hides no later line, whichever way lines end" {
  end = each(line_ends)
  text = "# 2027{end}closure 2027-01-15{end}"
  expect Calendar.load(text).closures(weekend("2027-01-15"))
    == [closed(:closure, "2027-01-15", "2027-01-15", "")]
  expect Calendar.load("{text}vacation") fails InvalidCalendar { line: 3, .. }
}

test "a reason ends with its line, whichever way lines end" {
  text = "closure 2027-01-08 {each(line_ends)}1970-01-01"
  expect Calendar.load(text) fails InvalidCalendar { line: 2, .. }
}

test "a line that isn't understood is refused, with its number" {
  line = each(
    "vacation 2027-01-08",
    "holiday",
    "holiday 2027-02-30",
    "holiday 02-30",
    "holiday 1-8",
    "closure 2027-01-08..",
    "closure 2027-01-09..2027-01-08",
    "closure 12-24..12-26",
  )
  expect Calendar.load("# The court's year\n{line}\n") fails InvalidCalendar { line: 2, .. }
}

type Offset = Int where -10 <= it <= 10

test "a day is closed just when a range covers it" (
  asked: Weekend,
  ranges: List<(Offset, Offset)>,
) {
  spans = ranges.filter_map(((a, b)) => {
    (try DayNumber.of(asked.friday + min(a, b)), try DayNumber.of(asked.friday + max(a, b)))
  })

  lines = spans.map(((a, b)) => "closure {weekends.day_text(a)}..{weekends.day_text(b)}")
  closures = Calendar.load(lines.join("\n")).closures(asked)
  for number in asked.friday..=asked.sunday() {
    expect closures.count(closure => closure.first <= number <= closure.last)
      == spans.count(((a, b)) => a <= number <= b)
  }
}

fn month_and_day(number: DayNumber) -> Text { weekends.day_text(number)["YYYY-".size..] }

// The guard can't see a closure that's left out. In 28 years, each date falls on each weekday.
test "every yearly holiday closes its own day of every weekend, and no other" {
  dates = List.filled_by(366, number => month_and_day(day("2028-01-01") + number))
  calendar = Calendar.load(dates.map(date => "holiday {date} \"Feast {date}\"").join("\n"))
  start = weekend(each("1956-01-06", "2027-01-01", "2086-01-04")).friday
  for friday in start..start + 28 * 366 by 7 {
    expected = [friday, friday + 1, friday + 2].map(number => {
      reason = "\"Feast {month_and_day(number)}\""
      Closure { kind: :holiday, first: number, last: number, reason }
    })

    expect calendar.closures(Weekend { friday }) == expected
  }
}

// The Go module searches only the weekends that its index has, so the tests of the count, below,
// can't see one that the index lacks. In 28 years, each date falls on each weekday.
test "a yearly holiday by itself closes just the weekends that it falls on" {
  date = each("01-01", "02-28", "02-29", "03-01", "12-31")
  calendar = Calendar.load("holiday {date}")
  start = weekend(each("0000-01-07", "2086-01-04", "9970-01-02")).friday
  for friday in start..start + 28 * 366 by 7 {
    falls_on_it = [friday, friday + 1, friday + 2].any(number => month_and_day(number) == date)
    expect (calendar.closures(Weekend { friday }) != []) == falls_on_it
  }
}

// Whether the count of open weekends drops by one at each of these that's open, and at no other.
fn counts_each_weekend(calendar: Calendar, first: Weekend, weeks: Int) -> Bool {
  var current = first
  for _ in 0..weeks {
    next = Weekend.starting(current.friday + 7)
    later = if next is some(after) { calendar.open_weekends(after) } else { 0 }
    own = if calendar.closures(current) == [] { 1 } else { 0 }
    if calendar.open_weekends(current) != own + later { return false }
    current = next else break
  }

  true
}

type Days = Int where -3 <= it <= 60

test "the count of open weekends agrees with the closures" (
  drawn: Weekend,
  ranges: List<(Days, Days)>,
  holidays: List<Days>,
) {
  first = each(drawn, weekend("0000-01-07"), weekend("2000-02-04"), weekend("9999-11-12"))
  dated = ranges.filter_map(((a, b)) => {
    from = try DayNumber.of(first.friday + min(a, b))
    to = try DayNumber.of(first.friday + max(a, b))
    "closure {weekends.day_text(from)}..{weekends.day_text(to)}"
  })

  yearly =
    holidays.filter_map(after => "holiday {month_and_day(try DayNumber.of(first.friday + after))}")
  expect counts_each_weekend(Calendar.load((dated + yearly).join("\n")), first, 10)
}

// The dates repeat after 400 years, which have 20,871 weeks.
test "the count has the yearly holidays of every kind of year" {
  calendar = Calendar.load("holiday 01-01\nholiday 02-29\nholiday 12-31\nclosure 12-31 Stocktaking")
  expect counts_each_weekend(calendar, weekend("1999-12-31"), 21_000)
}

test "a closure outside the weekend that was asked about stops the program" {
  (first, last) = each(
    ("2027-01-07", "2027-01-08"),
    ("2027-01-10", "2027-01-11"),
    ("2027-01-15", "2027-01-15"),
    ("2027-01-10", "2027-01-08"),
  )
  sim.allow_panics(1)
  calendar = Calendar.load("")
  Court.closures.answer_next([closed(:closure, first, last, "")])
  expect tasks.isolated(
    () => calendar.closures(weekend("2027-01-08")).size
  ) fails tasks.StopReport { .. }
}
