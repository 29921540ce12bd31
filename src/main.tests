// These tests run the real main, and the real Go calendar, on a simulated machine.
import time { Date }
import server/scenarios { CommandResult, run_command, start_command, write_file }

const ann = """
  sentence-days 2
  block-days 2
  start 2027-01-08
  report-time 18:00
  grace-minutes 0

  """

const ann_report = """
  , as of 2027-01-07 09:00
  Sentence:      2 days, 2 for each block
  Check-in:      Friday 18:00, with 0 minutes of grace
  Days served:   0
  Days left:     2
  Last weekend:  2027-01-15 to 2027-01-17 (projected)

  Friday      Status                   Days  Details
  2027-01-08  postponed to 2027-01-15     0  closure: Flood
  2027-01-15  scheduled                   0

  """

const options = "--calendar court --as-of 2027-01-07T09:00"

fn with_tool(scene: fn()) {
  files = [("court", "closure 2027-01-09 Flood\n"), ("ann", ann), ("bob", ann)]
  scenarios.run(main, autostart: false, files: files.map(x => (x.0, x.1.bytes)), scene)
}

fn refused(exit_code: u8, message: Str) -> CommandResult {
  CommandResult { exit_code, stderr: "weekend-days: {message}\n" }
}

test "each case is reported in turn, from a file or standard input" with scenarios {
  with_tool(() => {
    expect run_command("{options} bob - ann", input: ann)
      == CommandResult { stdout: "bob{ann_report}\nstandard input{ann_report}\nann{ann_report}" }
  })
}

test "a mistake in one case doesn't stop the next" with scenarios {
  with_tool(() => {
    write_file("bob", "{ann}in 2027-01-08\n")
    message = "bob: line 6: \"in\" takes a date and a time, as in 2027-01-08 18:00"
    expect run_command("{options} bob ann")
      == CommandResult { ..refused(1, message), stdout: "ann{ann_report}" }
  })
}

test "a case that can't be reported exits with 1" with scenarios {
  with_tool(() => {
    expect run_command("{options} eve") == refused(1, "eve: no such file or folder")
    expect run_command("{options} -") == refused(1, "standard input: there's no sentence-days line")
    write_file("bob", [u8(0xff)])
    expect run_command("{options} bob") == refused(1, "bob: the text isn't UTF-8")
    write_file(
      "bob",
      ann.replace("2027-01-08", "9999-12-24").replace("sentence-days 2", "sentence-days 3"),
    )
    expect run_command("{options} bob")
      == refused(1, "bob: there aren't enough open weekends before the year 10000")
  })
}

test "nothing is reported without a sound calendar" with scenarios {
  with_tool(() => {
    expect run_command("--calendar none ann") == refused(2, "none: no such file or folder")
    write_file("court", "\nclosure 2027-01-09..2027-01-08\n")
    expect run_command("{options} ann")
      == refused(2, "court: line 2: the last day is before the first")

    // Read as one day, each of these would forfeit January 15 while the jail is shut.
    message = "a reason can't name more days: write a range as 2027-02-01..2027-02-14"
    for rest in ["through 2027-01-24", "to 2027-01-24, roof"] {
      write_file("court", "closure 2027-01-08 {rest}\n")
      expect run_command("{options} ann") == refused(2, "court: line 1: {message}")
    }
  })
}

test "a wrong command line exits with 2" with scenarios {
  with_tool(() => {
    for arguments in ["ann", "--calendar court", "--calendar court --as-of 2027-01-07 ann"] {
      result = run_command(arguments)
      expect result.exit_code == 2 and result.stdout == ""
    }

    expect run_command("--help").stdout.contains("usage")
  })
}

test "a reader that goes away ends the tool with 141" with scenarios {
  with_tool(() => {
    process = start_command("{options} ann")
    process.close_output()
    expect process.wait_for_exit(1m) == 141
  })
}

// What may happen on a past weekend, and the status that it earns if the jail is open.
table Visit  | arrival: Str | nights: Int | status: Str {
  on_time    | "18:30"      | 2           | "served"
  held_over  | "17:00"      | 3           | "served"
  late       | "18:31"      | 2           | "forfeited, late"
  left_early | "18:00"      | 1           | "forfeited, left early"
  absent     | ""           | 0           | "forfeited, no check-in"
}

type Few = Int where 1 <= it <= 12
type DayOfWeek = Int where 0 <= it < 7  // Friday is 0.

data PastWeek { visit: Visit, closed_on: DayOfWeek? }

fn date(week: Int, day: Int = 0) -> Date {
  Date.of(2027, 12, 3)?.plus_days(7 * week + day) else panic("the tests' dates are near")
}

fn PastWeek.is_closed(self) -> Bool { @closed_on is some(day) and day <= 2 }

// Works the report out from the spec's words, one day of credit at a time, with the spaces that
// line it up squeezed out. A row is compared as far as its days.
fn model(days: Int, days_per_block: Int, past: [PastWeek]) -> List<Text> {
  var rows = List<Text>(), served = 0, planned = 0, week = 0
  while planned < days {
    before = served
    var status: Text = if week < past.size { past[week].visit.status } else { "scheduled" }
    if week < past.size and past[week].is_closed() {
      var reopening = week
      while reopening < past.size and past[reopening].is_closed() { reopening += 1 }
      status = "postponed to {date(reopening)}"
    }

    for _ in 0..days_per_block {
      if status == "served" and served < days { served += 1 }
      if status == "served" or status == "scheduled" { planned += 1 }
    }

    rows.push("{date(week)} {status} {served - before}")
    week += 1
  }

  outlook = if served == days { "complete" } else { "projected" }
  head: List<Text> = [
    "Days served: {served}",
    "Days left: {days - served}",
    "Last weekend: {date(week - 1)} to {date(week - 1, 2)} ({outlook})",
    "",
    "Friday Status Days Details",
  ]
  head + rows
}

test "the report matches a simple model" (days: Few, days_per_block: Few, past: List<PastWeek>)
    with scenarios {
  var closures = "", record = "sentence-days {days}\nblock-days {days_per_block}\n"
  record.add("start {date(0)}\nreport-time 18:00\ngrace-minutes 30\n")
  for week, PastWeek { visit, closed_on } in reverse past {
    if closed_on is some(day) { closures.add("closure {date(week, day)}\n") }
    if visit is :absent { continue }
    record.add("in {date(week)} {visit.arrival}\nout {date(week, visit.nights)} 18:00\n")
  }

  with_tool(() => {
    write_file("court", closures)
    result = run_command("--calendar court --as-of {date(past.size)}T09:00 -", input: record)
    expect result.exit_code == 0
    lines = result.stdout.lines()[3..].filter(line => not line.starts_with("Not counted:"))
    expected = model(days, days_per_block, past)
    expect lines.size == expected.size
    for at, line in lines {
      expect (line.words().list().join(" ") + " ").starts_with(expected[at] + " ")
    }
  })
}
