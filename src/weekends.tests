import ./helpers { at, day, weekend }

test "a weekend starts on a Friday, and on no other day" (number: DayNumber) {
  is_friday = Date.from_day_number(number).weekday() == 5
  expect (Weekend.starting(number) is not none) == (is_friday and number != day("9999-12-31"))
}

test "weekends follow each other until the dates run out" {
  expect weekend("2027-12-31").text() == "2027-12-31 to 2028-01-02"
  expect Weekend.starting(day("2027-12-31") + 7) == weekend("2028-01-07")
  expect Weekend.starting(day("9999-12-24") + 7) is none
}

test "a week runs from Friday to Thursday" {
  expect friday_of(day(each("2027-01-08", "2027-01-10", "2027-01-14"))) == day("2027-01-08")
  expect friday_of(day("1970-01-01")) == day("1969-12-26")
}

test "a time reads back as it's written" (moment: WallTime) {
  expect WallTime.parse(moment.text()) == moment
}

expect at("2027-01-08T18:05") == WallTime { day: day("2027-01-08"), minute: 18 * 60 + 5 }
expect at("2027-01-08   18:05") == at("2027-01-08 18:05")

test "a time that's incomplete, too exact or impossible is refused" {
  text = each(
    "",
    "2027-01-08",
    "2027-01-08 6pm",
    "2027-01-08 24:00",
    "2027-02-30 18:00",
    "2027-01-08 18:30:59",
    "2027-01-08T18:30Z",
  )
  expect WallTime.parse(text) is none
}
