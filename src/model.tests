// A slow, plain model of the whole command, written from the spec and the notes. It shares no code
// with the program, and counts time in minutes from the start of the first weekend.
import time { Date }

const day_minutes = 24 * 60
const week_minutes = 7 * day_minutes

type Few = Int where 1 <= it <= 12
type DayOfWeek = Int where 0 <= it < 7  // Friday is 0.
type ClockMinute = Int where 0 <= it < day_minutes
type Grace = Int where 0 <= it <= day_minutes

// First weekends, each shortly before a date that's easy to get wrong.
pub table Start | friday: Str {
  new_year      | "2027-12-24"
  leap_day      | "2032-02-20"
  no_leap_day   | "2100-02-19"
  epoch         | "1969-12-26"
}

// The times in a week at which some rule turns.
pub type Instant =
  | friday_start
  | just_in_time
  | deadline
  | just_late
  | saturday_end
  | sunday_start
  | sunday_end
  | monday_start
  | thursday_end

pub fn Instant.minute(self, deadline: Int) -> Int {
  match self {
    :friday_start => 0
    :just_in_time => deadline - 1
    :deadline => deadline
    :just_late => deadline + 1
    :saturday_end => 2 * day_minutes - 1
    :sunday_start => 2 * day_minutes
    :sunday_end => 3 * day_minutes - 1
    :monday_start => 3 * day_minutes
    :thursday_end => week_minutes - 1
  }
}

// Random entries seldom make a served weekend, so the usual visits are drawn by name.
pub type Visit =
  | on_time
  | held_over
  | late
  | left_early
  | absent
  | unreleased
  | booked_again
  | odd(List<(Bool, Instant)>)

// Each entry has whether it's a check-in, and its time.
fn Visit.entries(self) -> List<(Bool, Instant)> {
  match self {
    :on_time => [(true, :deadline), (false, :sunday_start)]
    :held_over => [(true, :friday_start), (false, :monday_start)]
    :late => [(true, :just_late), (false, :sunday_end)]
    :left_early => [(true, :just_in_time), (false, :saturday_end)]
    :absent => []
    :unreleased => [(true, :deadline)]
    :booked_again => [(false, :deadline), (true, :deadline), (false, :sunday_start)]
    :odd(entries) => entries
  }
}

pub type Span = one_day | more_days(Few) | yearly
pub data Shutdown { is_holiday: Bool, first: DayOfWeek, span: Span }
pub data Week { visit: Visit, shutdowns: (Shutdown?, Shutdown?) }

// In many more weeks, yearly holidays could close every weekend, and the sentence would be refused.
type Weeks = List<Week> where it.size <= 26

// A case and a calendar. A report may be made in any of the weeks, so that the rest are still
// ahead.
pub data World {
  days: Few,
  days_per_block: Few,
  start: Start,
  report_time: ClockMinute,
  grace: Grace,
  weeks: Weeks,
}

pub data Logged { is_check_in: Bool, minute: Int }

type NearWeek = Int where -1 <= it <= 5
type Delay = Int where -8 <= it <= 8

// How many minutes a report order's time is after the case's, going round the clock.
pub type Shift = Int where -day_minutes < it < day_minutes
pub type Grant = credit(Few) | excuse | restore | report(Shift)

// An order that's dated near one of the first weekends, and names it unless it's a credit.
pub data Decree { grant: Grant, week: NearWeek, delay: Delay, has_reason: Bool }

// Its date, counted from the first Friday. A restore is never dated before the Monday.
pub fn Decree.day(self) -> Int {
  7 * @week + if @grant is :restore { 3 + @delay.abs() } else { @delay }
}

fn Decree.repeats(self, other: Decree) -> Bool {
  if @grant is :credit(_) { return other.grant is :credit(_) and @day() == other.day() }
  if @grant is :report(_) { return other.grant is :report(_) and @week == other.week }
  @grant == other.grant and @week == other.week
}

// Leaves out the orders for which a case would be refused.
pub fn without_repeats(drawn: [Decree]) -> List<Decree> {
  var kept = List<Decree>()
  for order in drawn {
    if not kept.any(other => order.repeats(other)) { kept.push(order) }
  }

  kept
}

// Every way that a weekend can go: each status that a past one can have, or closed.
pub fn weeks_of_each_kind() -> List<Week> {
  visits: List<Visit> = [:on_time, :late, :left_early, :absent, :unreleased]
  closure = Shutdown { is_holiday: false, first: 2, span: :one_day }
  visits.map(visit => Week { visit, shutdowns: (none, none) })
    + [Week { visit: :late, shutdowns: (closure, none) }]
}

// A line of the calendar, with its first day counted from the first Friday.
data Closed { kind: Text, first: Int, span: Span, reason: Text }

fn World.deadline(self) -> Int { @report_time + @grace }

pub fn World.date(self, day: Int) -> Date {
  Date.parse(@start.friday)?.plus_days(day) else panic("the tests' dates are near")
}

fn clock(minute: Int) -> Text {
  "{(minute.floor_mod(day_minutes) / 60).zero_pad(2)}:{minute.floor_mod(60).zero_pad(2)}"
}

pub fn World.time(self, minute: Int) -> Text {
  "{@date(minute.floor_div(day_minutes))} {clock(minute)}"
}

pub fn World.minute(self, week: Int, instant: Instant) -> Int {
  week * week_minutes + instant.minute(@deadline())
}

fn Logged.word(self) -> Str {
  if @is_check_in { "in" } else { "out" }
}

// The latest week comes first, since a log may be in any order.
fn World.log(self) -> List<Logged> {
  var log = List<Logged>()
  for week, Week { visit, .. } in reverse @weeks {
    for (is_check_in, instant) in visit.entries() {
      log.push(Logged { is_check_in, minute: @minute(week, instant) })
    }
  }

  log
}

fn World.calendar(self) -> List<Closed> {
  var lines = List<Closed>()
  for week, Week { shutdowns, .. } in reverse @weeks {
    for drawn in [shutdowns.0, shutdowns.1] {
      Shutdown { is_holiday, first, span } = drawn else continue
      kind = if is_holiday { "holiday" } else { "closure" }
      lines.push(Closed { kind, first: 7 * week + first, span, reason: "\"Order {lines.size}\"" })
    }
  }

  lines
}

fn World.month_and_day(self, day: Int) -> Text { "{@date(day)}"["YYYY-".size..] }

pub fn World.calendar_file(self) -> Text {
  @calendar()
    .map(line => {
      dates = match line.span {
        :one_day => "{@date(line.first)}"
        :more_days(more) => "{@date(line.first)}..{@date(line.first + more)}"
        :yearly => @month_and_day(line.first)
      }

      "{line.kind} {dates} {line.reason}\n"
    })
    .join("")
}

fn World.ruling(self, order: Decree) -> Text {
  match order.grant {
    :credit(days) => "credit {days}"
    :excuse => "excuse {@date(7 * order.week)}"
    :restore => "restore {@date(7 * order.week)}"
    :report(shift) => "report {@date(7 * order.week)} {clock(@report_time + shift)}"
  }
}

pub fn World.case_file(self, orders: [Decree]) -> Text {
  var text = "sentence-days {@days}\nblock-days {@days_per_block}\nstart {@date(0)}\n"
  text.add("report-time {clock(@report_time)}\ngrace-minutes {@grace}\n")
  for order in orders {
    reason = if order.has_reason { " See {@date(order.week)}" } else { "" }
    text.add("order {@date(order.day())} {@ruling(order)}{reason}\n")
  }

  for entry in @log() { text.add("{entry.word()} {@time(entry.minute)}\n") }
  text
}

fn World.covers(self, line: Closed, day: Int) -> Bool {
  match line.span {
    :one_day => day == line.first
    :more_days(more) => line.first <= day <= line.first + more
    :yearly => @month_and_day(day) == @month_and_day(line.first)
  }
}

// Says why a weekend is closed, as the report does: the dated lines, and then the yearly ones.
pub fn World.closures(self, week: Int) -> List<Text> {
  days = [7 * week, 7 * week + 1, 7 * week + 2]
  lines = @calendar()
  dated = lines.filter(line => line.span is not :yearly and days.any(day => @covers(line, day)))
  yearly = days.flat_map(day => lines.filter(line => line.span is :yearly and @covers(line, day)))
  (dated + yearly).map(line => "{line.kind}: {line.reason}")
}

// Follows one person through an open weekend, in the order that things happened. Here minutes count
// from the start of its own Friday, and the log has all that came before it too.
pub fn status(log: [Logged], deadline: Int, now: Int) -> Text {
  var is_held = false, was_on_time = false, was_late = false
  for minute in Set.of(log.map(entry => entry.minute)).keys().sorted() {
    // Within a minute, someone who's held is released first, and anyone else checks in first.
    for is_check_in in [not is_held, is_held] {
      if not log.has(Logged { is_check_in, minute }) { continue }
      if minute < 0 {
        is_held = is_check_in
      } else if is_check_in and minute <= deadline {
        is_held = true
        was_on_time = true
      } else if is_check_in {
        if minute < 3 * day_minutes { was_late = true }
      } else {
        if is_held and was_on_time and minute >= 2 * day_minutes { return "served" }
        is_held = false
      }
    }
  }

  if is_held and was_on_time {
    return if now < 3 * day_minutes { "in custody" } else { "no release logged" }
  }

  if now <= deadline { return "scheduled" }
  if was_on_time { return "forfeited, left early" }
  if was_late { "forfeited, late" } else { "forfeited, no check-in" }
}

// Says what the orders in force make of an open weekend's status.
fn overruled(plain: Str, week: Int, in_force: [Decree]) -> Text {
  grants = in_force.filter(order => order.week == week).map(order => order.grant)
  is_forfeited = plain.starts_with("forfeited")
  if grants.has(:restore) and (is_forfeited or plain == "no release logged") { return "restored" }
  if grants.has(:excuse) and (is_forfeited or plain == "scheduled") { return "excused" }
  plain
}

// Returns an open weekend's status, and whether it was judged by a report order's time.
fn World.judged(self, week: Int, log: [Logged], now: Int, in_force: [Decree]) -> (Text, Bool) {
  for order in in_force {
    if order.week == week and order.grant is :report(shift) {
      ordered = (@report_time + shift).floor_mod(day_minutes)
      if ordered < @report_time { continue }
      return (overruled(status(log, ordered + @grace, now), week, in_force), true)
    }
  }

  (overruled(status(log, @deadline(), now), week, in_force), false)
}

// Lists the orders, given the days that credit covers, each row's status, and the weeks that were
// judged by an ordered time.
fn World.order_lines(
  self,
  orders: [Decree],
  now: Int,
  by_credit: Int,
  statuses: [Text],
  retimed: [Int],
) -> List<Text> {
  // The words credit, excuse and restore happen to be in alphabetical order.
  listed = orders.sorted_by(order => (order.day(), order.grant is :report(_), @ruling(order)))
  var lines = List<Text>(), unclaimed = by_credit
  for order in listed {
    status_shown = statuses.get(order.week) else ""
    var effect: Text = "no effect"
    if order.day() * day_minutes > now {
      effect = "not yet in force"
    } else if order.grant is :credit(days) {
      effect = "counted {min(days, unclaimed)}"
      unclaimed = max(unclaimed - days, 0)
    } else if order.grant is :report(_) {
      if retimed.has(order.week) { effect = "applied" }
    } else if status_shown == if order.grant is :excuse { "excused" } else { "restored" } {
      effect = "applied"
    }

    reason = if order.has_reason { " (See {@date(order.week)})" } else { "" }
    lines.push("Order of {@date(order.day())}: {@ruling(order)}, {effect}{reason}")
  }

  lines
}

// Works the report out, one day of the sentence at a time, with single spaces between its words.
pub fn World.report(self, now: Int, orders: [Decree] = []) -> List<Text> {
  in_force = orders.filter(order => order.day() * day_minutes <= now)
  by_credit = min(@days, in_force.sum(order => if order.grant is :credit(days) { days } else { 0 }))
  var rows = List<Text>()
  var statuses = List<Text>()
  var retimed = List<Int>()
  var served = by_credit
  var planned = by_credit
  var week = 0
  while planned < @days {
    friday = week * week_minutes
    log = @log()
      .filter(entry => entry.minute < friday + week_minutes and entry.minute <= now)
      .map(entry => Logged { ..entry, minute: entry.minute - friday })

    var reopening = week
    while not @closures(reopening).is_empty() { reopening += 1 }
    (outcome, is_retimed) = if reopening == week {
      @judged(week, log, now - friday, in_force)
    } else {
      ("postponed to {@date(7 * reopening)}", false)
    }

    before = served
    for _ in 0..@days_per_block {
      if outcome is "served" | "restored" and served < @days { served += 1 }
      if outcome is "served" | "restored" | "in custody" | "scheduled" { planned += 1 }
    }

    own_entries = log.filter(entry => entry.minute >= 0)
    details = @closures(week) + own_entries.sorted_by(entry => entry.minute).map(entry => {
      match ["Fri", "Sat", "Sun"].get(entry.minute / day_minutes) {
        some(day) => "{entry.word()} {day} {clock(entry.minute)}"
        none => "{entry.word()} {@time(friday + entry.minute)}"
      }
    })

    rows.push("{@date(7 * week)} {outcome} {served - before} {details.join(", ")}".trim_end())
    statuses.push(outcome)
    if is_retimed { retimed.push(week) }
    week += 1
  }

  if week > 0 { rows.insert(0, "Friday Status Days Details") }
  rows += @order_lines(orders, now, by_credit, statuses, retimed)
  for entry in @log() {
    why = if entry.minute > now {
      "after the time of this report"
    } else if entry.minute < 0 {
      "before the first weekend"
    } else if by_credit == @days {
      "not needed"
    } else if entry.minute >= week * week_minutes {
      "after the last weekend"
    } else {
      continue
    }

    rows.push("Not counted: {entry.word()} {@time(entry.minute)} is {why}")
  }

  outlook = if served == @days { "complete" } else { "projected" }
  credited = if by_credit > 0 { " ({by_credit} by credit)" } else { "" }
  last = if week > 0 { "{@date(7 * week - 7)} to {@date(7 * week - 5)}" } else { "none" }
  head: List<Text> = [
    "standard input, as of {@time(now)}",
    "Sentence: {@days.with_noun("day", "days")}, {@days_per_block} for each block",
    "Check-in: Friday {clock(@report_time)}, with {@grace.with_noun("minute", "minutes")} of grace",
    "Days served: {served}{credited}",
    "Days left: {@days - served}",
    "Last weekend: {last} ({outlook})",
    "",
  ]
  head + rows
}
