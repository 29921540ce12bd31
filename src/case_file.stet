// Reads one person's case: the terms of their sentence, their check-ins and releases, and the
// court's orders.
import unicode
import ./attendance { GraceMinutes, Reporting }
import ./court_orders { Order, Ruling, Subject }
import ./custody_log { Entry }
import ./ledger { Sentence }
import ./weekends { Days, MinuteOfDay, WallTime, Weekend }

pub data Case { sentence: Sentence, entries: List<Entry>, orders: List<Order> }

// A line begins with one of these words. Each but `in`, `out` and `order` has to come exactly once.
pub table Key   | word: Str       | takes: Str {
  sentence_days | "sentence-days" | "a whole number of days, at least 1"
  block_days    | "block-days"    | "a whole number of days, at least 1"
  start         | "start"         | "the date of a Friday, as in 2027-01-08"
  report_time   | "report-time"   | "a time, as in 18:00"
  grace_minutes | "grace-minutes" | "a whole number of minutes, from 0 to 1440"
  check_in      | "in"            | "a date and a time, as in 2027-01-08 18:00"
  release       | "out"           | "a date and a time, as in 2027-01-10 18:00"
  order         | "order"         | "a date, and then credit DAYS, excuse FRIDAY, restore FRIDAY or report FRIDAY HH:MM"
}

pub type Mistake =
  | unknown_word
  | bad_value(Key)
  | repeated(Key)
  | repeated_order(Subject)
  | early_restore
  | twelve_hour_clock
  | not_days

pub type InvalidCase = at_line(Int, Mistake) | missing(Key)

pub fn InvalidCase.message(self) -> Text {
  match self {
    :missing(key) => "there's no {key.word} line"
    :at_line(number, :bad_value(key)) => "line {number}: \"{key.word}\" takes {key.takes}"
    :at_line(number, :repeated(key)) => "line {number}: there's already a {key.word} line"
    :at_line(number, :repeated_order(Subject { kind, day })) => {
      order = if kind is :credit { "a credit dated" } else { "an order to {kind.name}" }
      "line {number}: there's already {order} {weekends.day_text(day)}"
    }
    :at_line(number, :early_restore) => "line {number}: a restore has to be dated after its Sunday"
    :at_line(number, :twelve_hour_clock) => {
      "line {number}: use the 24-hour clock, as in 21:00, and not am or pm"
    }
    :at_line(number, :not_days) => "line {number}: use days for a credit, and not weeks or months"
    :at_line(number, :unknown_word) => {
      "line {number}: expected one of {Key.all.map(key => key.word).join(", ")}"
    }
  }
}

// What has been read so far.
type Draft {
  days: Days? = none,
  days_per_block: Days? = none,
  start: Weekend? = none,
  report_time: MinuteOfDay? = none,
  grace: GraceMinutes? = none,
  entries: List<Entry> = [],
  orders: Map<Subject, Order> = Map(),
}

fn set_once<T>(edit term: T?, key: Key, take value: T?) {
  if value is none { fail Mistake.bad_value(key) }
  if term is not none { fail Mistake.repeated(key) }
  term = value
}

fn parse_days(text: Str) -> Days? { Days.of(try text.to_int()) }

fn parse_grace(text: Str) -> GraceMinutes? { GraceMinutes.of(try text.to_int()) }

fn parse_weekend(text: Str) -> Weekend? { Weekend.starting(try weekends.parse_day(text)) }

// Returns the ruling, and the words that follow it.
fn parse_ruling(words: [Str]) -> (Ruling, [Str])? {
  [word, value, ..] = words else return none
  match try court_orders.Kind.from_name(word) {
    :credit => (:credit(try parse_days(value)), words[2..])
    :excuse => (:excuse(try parse_weekend(value)), words[2..])
    :restore => (:restore(try parse_weekend(value)), words[2..])
    :report => {
      minute = try weekends.parse_minute(try words.get(2))
      (:report(try parse_weekend(value), minute), words[3..])
    }
  }
}

fn is_in_word(c: Char) -> Bool { unicode.is_letter(c) or unicode.is_digit(c) }

// Leaves out capitals and dots, so that the first word of "P.M., late shift" is "pm".
fn first_word(text: Str) -> Text {
  undotted = text.replace(".", "")
  (_, from_word) = unicode.split_prefix_where(undotted, c => not is_in_word(c))
  unicode.split_prefix_where(from_word, is_in_word).0.lower_ascii()
}

// Spots a reason that begins with the rest of its ruling, as in "09:00 pm" or "credit 2 weeks".
fn wrong_unit(ruling: Ruling, reason: Str) -> Mistake? {
  if reason.is_empty() { return none }
  word = first_word(reason)
  match ruling {
    :report(_, _) if word is "am" | "pm" => :twelve_hour_clock
    :credit(_) if word.starts_with("week") or word.starts_with("month") => :not_days
    else => none
  }
}

fn parse_order(text: Str) -> Order {
  malformed = Mistake.bad_value(:order)
  words = text.words().list()
  date_text = words.first() else fail malformed
  date = weekends.parse_day(date_text) else fail malformed
  (ruling, rest) = parse_ruling(words[1..]) else fail malformed
  if not ruling.may_be_dated(date) { fail Mistake.early_restore }
  reason = rest.join(" ")
  if wrong_unit(ruling, reason) is some(mistake) { fail mistake }
  Order { date, ruling, reason }
}

fn Draft.add(edit self, word: Str, value: Str) {
  key = Key.all.first_where(each => each.word == word) else fail Mistake.unknown_word
  match key {
    :sentence_days => set_once(edit @days, key, parse_days(value))
    :block_days => set_once(edit @days_per_block, key, parse_days(value))
    :start => set_once(edit @start, key, parse_weekend(value))
    :report_time => set_once(edit @report_time, key, weekends.parse_minute(value))
    :grace_minutes => set_once(edit @grace, key, parse_grace(value))
    :check_in | :release => {
      at = WallTime.parse(value) else fail Mistake.bad_value(key)
      @entries.push(Entry { movement: if key is :check_in { :check_in } else { :release }, at })
    }
    :order => {
      order = parse_order(value)
      subject = order.subject()
      if @orders.has(subject) { fail Mistake.repeated_order(subject) }
      @orders[subject] = order
    }
  }
}

// Whatever an editor may show as a new line is one, or a comment could hide the entries after it.
fn ends_line(c: Char) -> Bool {
  c is '\n' | '\r' | '\u{b}' | '\u{c}' | '\u{85}' | '\u{2028}' | '\u{2029}'
}

pub fn parse(text: Str) -> Case {
  var draft = Draft {}
  plain = text.trim_prefix("\u{feff}").replace("\r\n", "\n")
  for index, line in unicode.split_where(plain, ends_line) {
    (content, _comment) = line.cut('#')
    words = content.words().list()
    word = words.first() else continue
    draft.add(word, words[1..].join(" ")) catch e { fail InvalidCase.at_line(index + 1, e) }
  }

  sentence = Sentence {
    days: draft.days else fail InvalidCase.missing(:sentence_days),
    days_per_block: draft.days_per_block else fail InvalidCase.missing(:block_days),
    start: draft.start else fail InvalidCase.missing(:start),
    reporting: Reporting {
      time: draft.report_time else fail InvalidCase.missing(:report_time),
      grace: draft.grace else fail InvalidCase.missing(:grace_minutes),
    },
  }

  Case { sentence, entries: draft.entries, orders: draft.orders.values() }
}
