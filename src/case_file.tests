import ./helpers { check_in, credit, line_ends, on_one_line, release, weekend, with_capitals }

const terms =
  "sentence-days 10\nblock-days 2\nstart 2027-01-08\nreport-time 18:00\ngrace-minutes 30\n"

test "lines may come in any order, with comments and Windows line ends" {
  text =
    "\u{feff}# Dana Reyes\r\nout\t2027-01-10   18:05 # by bus\r\n\r\n{terms} in 2027-01-08T17:55"
  reporting = Reporting { time: 18 * 60, grace: 30 }
  expect parse(text) == Case {
    sentence: Sentence { days: 10, days_per_block: 2, start: weekend("2027-01-08"), reporting },
    entries: [release("2027-01-10 18:05"), check_in("2027-01-08 17:55")],
    orders: [],
  }
}

test "a comment doesn't hide a log whose lines end with a lone CR" {
  text = "{terms}# From the gate\rin 2027-01-08 17:55\rout 2027-01-10 18:05\r"
  expect parse(text).entries == [check_in("2027-01-08 17:55"), release("2027-01-10 18:05")]
}

test "a mistake has its line's number, whichever way lines end" {
  end = each(line_ends)
  expect parse("# Dana Reyes{end}{end}arrived{end}") fails InvalidCase.at_line(3, :unknown_word)
}

test "any case reads back as it's written" (drawn: Case) {
  // A file can't hold two orders on one subject, or a reason with a comment or a line end in it.
  // A reason that begins with a unit is refused, so that one gets a word in front.
  orders = Map.of(drawn.orders, order => {
    words = on_one_line(order.reason).replace("#", "").words().list().join(" ")
    reason = if wrong_unit(order.ruling, words) is none { words } else { "See {words}" }
    (order.subject(), Order { ..order, reason })
  })

  written = Case { ..drawn, orders: orders.values() }
  sentence = written.sentence
  var text = "sentence-days {sentence.days}\nblock-days {sentence.days_per_block}\n"
  text.add("start {weekends.day_text(sentence.start.friday)}\n")
  text.add("report-time {weekends.minute_text(sentence.reporting.time)}\n")
  text.add("grace-minutes {sentence.reporting.grace}\n")
  for entry in written.entries {
    text.add(if entry.movement is :check_in { "in {entry.at}\n" } else { "out {entry.at}\n" })
  }

  for order in written.orders {
    ruling = match order.ruling {
      :credit(days) => "credit {days}"
      :excuse(named) => "excuse {weekends.day_text(named.friday)}"
      :restore(named) => "restore {weekends.day_text(named.friday)}"
      :report(named, minute) => {
        "report {weekends.day_text(named.friday)} {weekends.minute_text(minute)}"
      }
    }

    text.add("order {weekends.day_text(order.date)} {ruling} {order.reason}\n")
  }

  expect parse(text) == written
}

test "each term has to be there, and only once" {
  at = each(0..5)
  line = terms.lines()[at]
  key = Key.all[at]
  expect parse(terms.replace(line, "")) fails InvalidCase.missing(missing) and missing == key
  expect parse(terms + line) fails InvalidCase.at_line(6, :repeated(repeated)) and repeated == key
}

test "a value that's out of range or malformed is refused" {
  line = each(
    "sentence-days 0",
    "sentence-days 99999999999999999999",
    "sentence-days 3 weeks",
    "block-days -2",
    "block-days",
    "start 2027-01-09",
    "start 9999-12-31",
    "report-time 24:00",
    "grace-minutes -1",
    "grace-minutes 1441",
    "in 2027-01-08",
    "out 2027-01-10 6:00 pm",
  )
  expect parse("\n{line}\n{terms}") fails InvalidCase.at_line(2, :bad_value(_))
}

test "an order may stand anywhere, and its reason runs up to a comment" {
  reason = "Held 2026-11-02 through 2026-11-04, order 7"
  text = "order\t2027-01-04  credit 3  {reason} # typed by Al\n{terms}order 2027-01-02 credit 1#x"
  expect parse(text).orders == [credit("2027-01-04", 3, reason), credit("2027-01-02", 1)]
}

test "a malformed order is refused" {
  rest = each(
    "",
    "2027-01-04",
    "2027-01-04 credit",
    "2027-01-04 credit # 3",
    "2027-01-04 credit 0",
    "2027-01-04 credit -1",
    "2027-01-04 credit 1.5",
    "2027-01-04 credit 3, Held on arrest",
    "2027-01-04 credit 99999999999999999999",
    "2027-01-04 credit 2027-01-08",
    "2027-01-04 excuse",
    "2027-01-04 excuse 3",
    "2027-01-04 excuse 2027-01-07",
    "2027-01-04 excuse 2027-01-09",
    "2027-01-04 excuse 2027-01-08..2027-01-15",
    "2027-01-19 restore",
    "2027-01-19 restore 2027-01-10",
    "2027-01-12 report",
    "2027-01-12 report 21:00",
    "2027-01-12 report 2027-01-15",
    "2027-01-12 report 2027-01-15 # 21:00",
    "2027-01-12 report 2027-01-15 Late shift",
    "2027-01-12 report 2027-01-15 24:00",
    "2027-01-12 report 2027-01-15 21:60",
    "2027-01-12 report 2027-01-15 9:00",
    "2027-01-12 report 2027-01-15 21:00:00",
    "2027-01-12 report 2027-01-15T21:00",
    "2027-01-12 report 2027-01-16 21:00",
    "2027-01-04 pardon 3",
    "2027-01-04 09:00 credit 3",
    "2027-02-30 credit 3",
    "credit 3 2027-01-04",
  )
  expect parse("{terms}order {rest}") fails InvalidCase.at_line(6, :bad_value(:order))
}

// What the clerk is told about a case that has these lines after its five terms.
fn refusal(lines: Str) -> Text? {
  _ = parse(terms + lines) catch e { return e.message() }
  none
}

test "a second credit with the same date is refused, whatever its days" {
  expect refusal("order 2027-01-04 credit 1\n\norder 2027-01-04 credit {each(1, 2)} Again")
    == "line 8: there's already a credit dated 2027-01-04"
  expect refusal("order 2027-01-04 credit 1\norder 2027-01-05 credit 1") is none
}

test "a second excuse of the same Friday is refused, whatever its date" {
  first = "order 2027-01-08 excuse 2027-01-08\n"
  expect refusal("{first}order {each("2027-01-08", "2027-03-01")} excuse 2027-01-08")
    == "line 7: there's already an order to excuse 2027-01-08"
  expect refusal("{first}order 2027-01-08 excuse 2027-01-15\norder 2027-01-08 credit 1") is none
}

test "a second restore of the same Friday is refused, but an excuse of it isn't" {
  first = "order 2027-01-19 restore 2027-01-08\n"
  expect refusal("{first}order {each("2027-01-19", "2027-03-01")} restore 2027-01-08")
    == "line 7: there's already an order to restore 2027-01-08"
  expect refusal("{first}order 2027-01-19 excuse 2027-01-08") is none
}

test "a second report order for the same Friday is refused, whatever its date and time" {
  first = "order 2027-01-12 report 2027-01-15 21:00\n"
  second = "order {each("2027-01-12", "2027-03-01")} report 2027-01-15 {each("21:00", "22:00")}"
  expect refusal(first + second) == "line 7: there's already an order to report 2027-01-15"

  other = each("report 2027-01-22 21:00", "excuse 2027-01-15", "restore 2027-01-15")
  expect refusal("{first}order 2027-01-19 {other}") is none
}

test "a restore has to be dated after its Sunday" {
  expect refusal("order {each("2027-01-04", "2027-01-08", "2027-01-10")} restore 2027-01-08")
    == "line 6: a restore has to be dated after its Sunday"
  expect refusal("order 2027-01-11 restore 2027-01-08") is none
}

// What a reason's first word would say about the order, if a person were reading it.
pub type Unit = half_day | longer_than_days | nothing

fn Unit.words(self) -> List<Text> {
  match self {
    :half_day => ["am", "pm"]
    :longer_than_days => ["week", "weeks", "weekends", "weekly", "month", "months", "month's"]
    :nothing => ["days", "Amended", "Amélie", "pms", "spam", "a", "wee", "Monday", "midweek", "2"]
  }
}

// Only a first word is read, so each of these may follow any.
const later_words: List<Text> = ["", " late shift", ", per the judge", ")", " pm", " weeks"]

// The first clause of the refusal, or nothing if the order is accepted.
fn advice(order: Str) -> Text { (refusal("order 2027-01-11 {order}") else "").cut(',').0 }

test "an order is refused just when its reason begins with a unit for it" (
  capitals: u16,
  dots: u16,
) {
  unit = each(Unit.all)
  opening = each("", "(", ". ")
  for word in unit.words() {
    var dotted: Text = opening
    for at, c in with_capitals(word, capitals).char_list() {
      dotted.add(if ((dots >> (at % 16)) & 1) == 1 { "{c}." } else { "{c}" })
    }

    for rest in later_words {
      reason = "{dotted}{rest}"
      expect advice("report 2027-01-08 09:00 {reason}")
        == if unit is :half_day { "line 6: use the 24-hour clock" } else { "" }
      expect advice("credit 2 {reason}")
        == if unit is :longer_than_days { "line 6: use days for a credit" } else { "" }
      expect advice("excuse 2027-01-08 {reason}") == "" == advice("restore 2027-01-08 {reason}")
    }
  }
}

expect parse("{terms}arrived 2027-01-08 18:00") fails InvalidCase.at_line(6, :unknown_word)

test "a damaged case is read or refused, and never crashes" (position: u16, damage: Char) {
  text = "{terms}in 2027-01-08 17:55\norder 2027-01-04 credit 3 Held\n"
    + "order 2027-01-12 report 2027-01-15 21:00\n"
  at = Int(position) % text.size
  _ = parse("{text[..at]}{damage}{text[at + 1..]}") catch e { expect e.message() != "" }
}
