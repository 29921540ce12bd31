import ./helpers { check_in, line_ends, release, weekend }

const terms =
  "sentence-days 10\nblock-days 2\nstart 2027-01-08\nreport-time 18:00\ngrace-minutes 30\n"

test "lines may come in any order, with comments and Windows line ends" {
  text =
    "\u{feff}# Dana Reyes\r\nout\t2027-01-10   18:05 # by bus\r\n\r\n{terms} in 2027-01-08T17:55"
  reporting = Reporting { time: 18 * 60, grace: 30 }
  expect parse(text) == Case {
    sentence: Sentence { days: 10, days_per_block: 2, start: weekend("2027-01-08"), reporting },
    entries: [release("2027-01-10 18:05"), check_in("2027-01-08 17:55")],
  }
}

test "a comment doesn't hide a log whose lines end with a lone CR" {
  text = "{terms}# From the gate\rin 2027-01-08 17:55\rout 2027-01-10 18:05\r"
  expect parse(text).entries == [check_in("2027-01-08 17:55"), release("2027-01-10 18:05")]
}

test "a mistake has its line's number, whichever way lines end" {
  end = each(line_ends)
  expect parse("# Dana Reyes{end}{end}arrived{end}") fails InvalidCase.at_line(3, :unknown_word)
}

test "any case reads back as it's written" (written: Case) {
  sentence = written.sentence
  var text = "sentence-days {sentence.days}\nblock-days {sentence.days_per_block}\n"
  text.add("start {weekends.day_text(sentence.start.friday)}\n")
  text.add("report-time {weekends.minute_text(sentence.reporting.time)}\n")
  text.add("grace-minutes {sentence.reporting.grace}\n")
  for entry in written.entries {
    text.add(if entry.movement is :check_in { "in {entry.at}\n" } else { "out {entry.at}\n" })
  }

  expect parse(text) == written
}

test "each term has to be there, and only once" {
  at = each(0..5)
  line = terms.lines()[at]
  key = Key.all[at]
  expect parse(terms.replace(line, "")) fails InvalidCase.missing(missing) and missing == key
  expect parse(terms + line) fails InvalidCase.at_line(6, :repeated(repeated)) and repeated == key
}

test "a value that's out of range or malformed is refused" {
  line = each(
    "sentence-days 0",
    "sentence-days 99999999999999999999",
    "sentence-days 3 weeks",
    "block-days -2",
    "block-days",
    "start 2027-01-09",
    "start 9999-12-31",
    "report-time 24:00",
    "grace-minutes -1",
    "grace-minutes 1441",
    "in 2027-01-08",
    "out 2027-01-10 6:00 pm",
  )
  expect parse("\n{line}\n{terms}") fails InvalidCase.at_line(2, :bad_value(_))
}

expect parse("{terms}arrived 2027-01-08 18:00") fails InvalidCase.at_line(6, :unknown_word)

test "a damaged case is read or refused, and never crashes" (position: u16, damage: Char) {
  text = "{terms}in 2027-01-08 17:55\n"
  at = Int(position) % text.size
  _ = parse("{text[..at]}{damage}{text[at + 1..]}") catch e { expect e.message() != "" }
}
