// weekend-days --calendar FILE [--as-of TIME] CASE...
//
// Loads the court's calendar once, and reports on each case against it.
import cli
import io
import system
import zone
import ./case_file
import ./court { Calendar, Court }
import ./custody_log { Logbook }
import ./ledger { Ledger }
import ./report
import ./weekends { WallTime }

// Counts the days served under weekend sentences.
data Options {
  cases: Cases,        // a file with one person's sentence and log, or - for standard input
  calendar: cli.File,  // the court's holidays and closures
  as_of: WallTime?,    // report as of this local time, such as 2027-01-11T09:00, and not now
}

type Cases = List<cli.FileOrDash> where it.size > 0, "name at least one case"

Options is cli.Cli {
  cases as "CASE", calendar as "--calendar FILE", as_of as "--as-of TIME"
}

type Problem { message: Text }

const bad_case: u8 = 1
const cannot_start: u8 = 2
const output_lost: u8 = 3

fn local_now() -> WallTime {
  here = zone.local(system.time_zone()) catch e { fail Problem { message: "{e}" } }
  clock = here.to_local(Clock.now())
  WallTime { day: clock.date.day_number(), minute: clock.time.hour * 60 + clock.time.minute }
}

fn load_calendar(file: cli.File) -> Calendar {
  text = io.read_text(file.path()) catch e { fail Problem { message: "{e.unquoted()}" } }
  Calendar.load(text) catch e {
    fail Problem { message: "{file.text()}: line {e.line}: {e.message}" }
  }
}

fn report_on(file: cli.FileOrDash, calendar: Calendar, now: WallTime) -> Text {
  name = if file.path() is none { "standard input" } else { file.text() }
  bytes = io.reader_or_stdin(file.path()).read_all() catch e {
    fail Problem { message: "{e.unquoted()}" }
  }

  text = bytes.utf8() else fail Problem { message: "{name}: the text isn't UTF-8" }
  record = case_file.parse(text) catch e { fail Problem { message: "{name}: {e.message()}" } }
  logbook = Logbook.new(record.entries, now)
  tally = Ledger.tally(record.sentence, logbook, record.orders, calendar) catch _ {
    fail Problem { message: "{name}: there aren't enough open weekends before the year 10000" }
  }

  report.write(name, tally, logbook, record.entries)
}

fn complain(exit_code: u8, message: Str) -> u8 {
  io.report(exit_code, "weekend-days: {system.unquoted_line(message)}")
}

fn main() -> u8 {
  // Every case in a run is held against the same calendar.
  claim Court.load.calls.size <= 1

  // A second --calendar would otherwise take the first one's place, and its closures would be lost.
  options = cli.read<Options>("weekend-days", reject_repeats: true) catch e { return cli.report(e) }
  now = (options.as_of else local_now()) catch e { return complain(cannot_start, e.message) }
  calendar = load_calendar(options.calendar) catch e { return complain(cannot_start, e.message) }

  // A mistake in one person's case doesn't hold up the others.
  var exit_code: u8 = 0, separator = ""
  for file in options.cases {
    text = report_on(file, calendar, now) catch e {
      exit_code = complain(bad_case, e.message)
      continue
    }

    io.with_stdout(add => add(separator + text)) catch e {
      return complain(output_lost, "the output is incomplete: {e}")
    }

    separator = "\n"
  }

  exit_code
}
