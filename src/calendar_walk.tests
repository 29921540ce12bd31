// When a sentence is refused as too long. These tests walk the calendar through Ledger.tally.
import ./court { Court }
import ./helpers { day, tallied, weekend }

fn every_day_a_holiday() -> Text {
  lines = List.filled_by(366, number => {
    "holiday {weekends.day_text(day("2028-01-01") + number)["YYYY-".size..]}"
  })

  lines.join("\n")
}

test "a sentence can't run past the last date" {
  expect tallied(4, [], "2027-01-07 09:00", start: "9999-12-17").blocks.size == 2
  expect tallied(5, [], "2027-01-07 09:00", start: "9999-12-17") fails NeverEnds {}
  expect tallied(Int.max_value(), [], "2027-01-07 09:00", start: "9999-01-01") fails NeverEnds {}
  expect tallied(
    1,
    [],
    "2027-01-07 09:00",
    "closure 9999-01-01..9999-12-31",
    "9999-01-01",
  ) fails NeverEnds {}
}

test "a sentence is refused if yearly holidays leave no weekend open" {
  expect tallied(1, [], "2027-01-07 09:00", every_day_a_holiday(), "9990-01-05") fails NeverEnds {}
}

// Counted back from the last day that there is.
type DaysBack = Int where 0 <= it < 140
type WeeksBack = Int where 0 <= it < 20
type ShortSentence = Int where 1 <= it <= 40
pub type Shut = range(DaysBack, DaysBack) | yearly(DaysBack)

fn date_before_end(days: Int) -> Text { weekends.day_text(weekends.last_day - days) }

fn Shut.line(self) -> Text {
  match self {
    :range(a, b) => "closure {date_before_end(max(a, b))}..{date_before_end(min(a, b))}"
    :yearly(back) => "holiday {date_before_end(back)["YYYY-".size..]}"
  }
}

test "a sentence is refused just when too few weekends are left, without trying those ahead" (
  days: ShortSentence,
  shut: List<Shut>,
  weeks: (WeeksBack, WeeksBack),
) {
  closed = shut.map(line => line.line()).join("\n")
  (ahead, all) = (min(weeks.0, weeks.1), max(weeks.0, weeks.1) + 1)
  calendar = Calendar.load(closed)
  open_ahead = List
    .filled_by(ahead, back => weekend(date_before_end(7 * back + 7)))
    .count(each => calendar.closures(each) == [])

  // It's a Monday, and nobody came on the weekends that are past.
  (start, now) = (date_before_end(7 * all), "{date_before_end(7 * ahead + 4)} 09:00")
  if 2 * open_ahead >= days {
    expect tallied(days, [], now, closed, start).days_left() == days
  } else {
    asked_before = Court.closures.calls.size
    expect tallied(days, [], now, closed, start) fails NeverEnds {}
    expect Court.closures.calls.size - asked_before <= all - ahead
  }
}

test "nor are the weekends ahead tried when there are thousands of years of them" {
  each_year = List.filled_by(7973, after => "closure {2027 + after}-01-01..{2027 + after}-12-31")
  (days, closed) = each(
    (6, "closure 2027-01-20..9999-12-31"),
    (6, "closure 2027-01-20..9999-12-20"),
    (6, each_year.join("\n")),
    (6, every_day_a_holiday()),
    (999_999, ""),
  )
  expect tallied(days, [], "2027-01-18 09:00", closed) fails NeverEnds {}
  expect Court.closures.calls.size <= 2
}
