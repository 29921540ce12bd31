// Writes a case's ledger out for the clerk.
import printf
import unicode
import ./attendance { Attendance }
import ./court { Closure }
import ./court_orders { Order }
import ./custody_log { Entry, Logbook }
import ./ledger { Block, Ledger, Outcome }
import ./weekends { Weekend, day_text, friday_of, minute_text }

pub table attendance_text(seen: Attendance) -> Str {
  :served     => "served"
  :late       => "forfeited, late"
  :missed     => "forfeited, no check-in"
  :left_early => "forfeited, left early"
  :no_release => "no release logged"
  :in_custody => "in custody"
  :scheduled  => "scheduled"
}

fn entry_text(entry: Entry, weekend: Weekend) -> Text {
  day_name =
    ["Fri", "Sat", "Sun"].get(entry.at.day - weekend.friday) else return "{entry.word()} {entry.at}"
  "{entry.word()} {day_name} {minute_text(entry.at.minute)}"
}

fn closure_text(closure: Closure) -> Text {
  if closure.reason.is_empty() {
    closure.kind.name
  } else {
    "{closure.kind.name}: {closure.reason}"
  }
}

fn details(block: Block, logbook: Logbook) -> Text {
  closures = if block.status is :postponed(found) { found.map(closure_text) } else { [] }
  entries = logbook.entries_of(block.weekend).sorted_by(entry => entry.at.minutes())
  (closures + entries.map(entry => entry_text(entry, block.weekend))).join(", ")
}

fn block_table(tally: Ledger, logbook: Logbook) -> Text {
  due = tally.due_weekends()
  var rows: List<List<Text>> = [["Friday", "Status", "Days", "Details"]]
  for at, block in tally.blocks {
    status: Text = match block.status {
      :postponed(_) => "postponed to {day_text(due[at].friday)}"
      :open(seen) => attendance_text(seen)
      :excused => "excused"
      :restored => "restored"
    }

    rows.push([day_text(block.weekend.friday), status, "{block.earned}", details(block, logbook)])
  }

  unicode.format_table(rows, [:left, :left, :right])
}

fn order_text(order: Order, outcome: Outcome) -> Text {
  ruling = match order.ruling {
    :credit(days) => "credit {days}"
    :excuse(weekend) => "excuse {day_text(weekend.friday)}"
    :restore(weekend) => "restore {day_text(weekend.friday)}"
    :report(weekend, minute) => "report {day_text(weekend.friday)} {minute_text(minute)}"
  }

  effect: Text = match outcome {
    :counted(days) => "counted {days}"
    :applied => "applied"
    :no_effect => "no effect"
    :not_yet_in_force => "not yet in force"
  }

  reason = if order.reason.is_empty() {
    ""
  } else {
    " ({printf.replace_control_chars(order.reason)})"
  }

  "Order of {day_text(order.date)}: {ruling}, {effect}{reason}"
}

// Says why an entry is in no block's row. It may be a mistyped date, so it's never just dropped.
fn why_left_out(entry: Entry, tally: Ledger, logbook: Logbook) -> Str? {
  if not entry.is_known(logbook.now) { return "is after the time of this report" }
  if entry.at.day < tally.sentence.start.friday { return "is before the first weekend" }
  last = tally.last_weekend() else return "is not needed"
  if friday_of(entry.at.day) > last.friday { return "is after the last weekend" }
  none
}

fn summary(tally: Ledger) -> Text {
  sentence = tally.sentence
  days = sentence.days.with_noun("day", "days")
  grace = sentence.reporting.grace.with_noun("minute", "minutes")
  outlook = if tally.days_left() == 0 { "complete" } else { "projected" }
  by_credit = if tally.days_by_credit > 0 { " ({tally.days_by_credit} by credit)" } else { "" }
  last = if tally.last_weekend() is some(weekend) { "{weekend}" } else { "none" }
  """
    Sentence:      {days}, {sentence.days_per_block} for each block
    Check-in:      Friday {minute_text(sentence.reporting.time)}, with {grace} of grace
    Days served:   {tally.days_served}{by_credit}
    Days left:     {tally.days_left()}
    Last weekend:  {last} ({outlook})
    """
}

pub fn write(title: Str, tally: Ledger, logbook: Logbook, entries: [Entry]) -> Text {
  var text = "{printf.replace_control_chars(title)}, as of {logbook.now}\n{summary(tally)}\n\n"
  if not tally.blocks.is_empty() { text.add(block_table(tally, logbook)) }
  for (order, outcome) in tally.outcomes() { text.add("{order_text(order, outcome)}\n") }
  for entry in entries {
    reason = why_left_out(entry, tally, logbook) else continue
    text.add("Not counted: {entry.word()} {entry.at} {reason}\n")
  }

  text
}
