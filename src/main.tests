// The command line and the exit codes. These tests run the real main, and the real Go calendar, on
// a simulated machine. So do those in main_*.tests, which share the helpers that come first here.
import server/scenarios { CommandResult, run_command, start_command, write_file }

// Runs the scene on a machine that has the program, and this calendar in the file court.
pub fn with_tool(calendar: Str, scene: fn()) {
  scenarios.run(main, autostart: false, files: [("court", calendar.bytes)], scene)
}

pub const christmas = "holiday 12-25 Christmas Day\n"

// This closes the weekend of January 22, 2027.
pub const boiler_repairs = christmas + "closure 2027-01-20..2027-01-26 Boiler repairs\n"

pub fn write_case(name: Str, days: Int, rest: Str) {
  terms = "block-days 2\nstart 2027-01-08\nreport-time 18:00\ngrace-minutes 30"
  write_file(name, "sentence-days {days}\n{terms}\n{rest}")
}

pub const served_weekend = "in 2027-01-08 17:55\nout 2027-01-10 18:00\n"

pub fn run_as_of(now: Str, cases: Str, input: Str = "") -> CommandResult {
  run_command("--calendar court --as-of {now} {cases}", input)
}

pub fn printed(stdout: Str) -> CommandResult { CommandResult { stdout } }

pub fn refused(exit_code: u8, message: Str) -> CommandResult {
  CommandResult { exit_code, stderr: "weekend-days: {message}\n" }
}

pub const malformed_order = "\"order\" takes a date, and then credit DAYS, excuse FRIDAY, restore FRIDAY or report FRIDAY HH:MM"

pub const unquoted_reason =
  "the reason may name more days: write a range, as in 2027-02-01..2027-02-14, "
    + "or quote the reason, as in \"COVID-19\""

const ann = """
  sentence-days 2
  block-days 2
  start 2027-01-08
  report-time 18:00
  grace-minutes 0

  """

const ann_report = """
  , as of 2027-01-07 09:00
  Sentence:      2 days, 2 for each block
  Check-in:      Friday 18:00, with 0 minutes of grace
  Days served:   0
  Days left:     2
  Last weekend:  2027-01-15 to 2027-01-17 (projected)

  Friday      Status                   Days  Details
  2027-01-08  postponed to 2027-01-15     0  closure: Flood
  2027-01-15  scheduled                   0

  """

const options = "--calendar court --as-of 2027-01-07T09:00"

fn with_ann_and_bob(scene: fn()) {
  with_tool("closure 2027-01-09 Flood\n", () => {
    for name in ["ann", "bob"] { write_file(name, ann) }
    scene()
  })
}

test "each case is reported in turn, from a file or standard input" with scenarios {
  with_ann_and_bob(() => {
    expect run_command("{options} bob - ann", input: ann)
      == CommandResult { stdout: "bob{ann_report}\nstandard input{ann_report}\nann{ann_report}" }
  })
}

test "a mistake in one case doesn't stop the next" with scenarios {
  with_ann_and_bob(() => {
    write_file("bob", "{ann}in 2027-01-08\n")
    message = "bob: line 6: \"in\" takes a date and a time, as in 2027-01-08 18:00"
    expect run_command("{options} bob ann")
      == CommandResult { ..refused(1, message), stdout: "ann{ann_report}" }
  })
}

test "each case that can't be reported gets its own message" with scenarios {
  with_tool(christmas, () => {
    terms = "block-days 2\nstart 2027-01-08\nreport-time 18:00\n"
    log = "in 2027-01-08 18:00\nout 2027-01-10 18:00\n"
    write_file("no-grace.txt", "sentence-days 2\n{terms}")
    write_file("good.txt", "sentence-days 1\n{terms}grace-minutes 1\n{log}")
    stderr = """
      weekend-days: no-grace.txt: there's no grace-minutes line
      weekend-days: absent.txt: no such file or folder

      """
    stdout = """
      good.txt, as of 2027-01-10 17:59
      Sentence:      1 day, 2 for each block
      Check-in:      Friday 18:00, with 1 minute of grace
      Days served:   0
      Days left:     1
      Last weekend:  2027-01-08 to 2027-01-10 (projected)

      Friday      Status      Days  Details
      2027-01-08  in custody     0  in Fri 18:00
      Not counted: out 2027-01-10 18:00 is after the time of this report

      """
    expect run_as_of("2027-01-10T17:59", "no-grace.txt absent.txt good.txt")
      == CommandResult { exit_code: 1, stdout, stderr }
  })
}

test "a case that can't be reported exits with 1" with scenarios {
  with_ann_and_bob(() => {
    expect run_command("{options} eve") == refused(1, "eve: no such file or folder")
    expect run_command("{options} -") == refused(1, "standard input: there's no sentence-days line")
    write_file("bob", "{ann}block-days 3\n")
    expect run_command("{options} bob")
      == refused(1, "bob: line 6: there's already a block-days line")
    write_file("bob", [u8(0xff)])
    expect run_command("{options} bob") == refused(1, "bob: the text isn't UTF-8")
    write_file(
      "bob",
      ann.replace("2027-01-08", "9999-12-24").replace("sentence-days 2", "sentence-days 3"),
    )
    expect run_command("{options} bob")
      == refused(1, "bob: there aren't enough open weekends before the year 10000")
  })
}

test "nothing is reported without a sound calendar" with scenarios {
  with_ann_and_bob(() => {
    expect run_command("--calendar none ann") == refused(2, "none: no such file or folder")
    write_file("court", "\nclosure 2027-01-09..2027-01-08\n")
    expect run_command("{options} ann")
      == refused(2, "court: line 2: the last day is before the first")

    // Read as one day, each of these would forfeit January 15 while the jail is shut.
    for rest in ["through 2027-01-24", "to 2027-01-24, roof"] {
      write_file("court", "closure 2027-01-08 {rest}\n")
      expect run_command("{options} ann") == refused(2, "court: line 1: {unquoted_reason}")
    }
  })
}

test "a second calendar is refused, and doesn't take the first one's place" with scenarios {
  with_ann_and_bob(() => {
    write_file("holidays", "holiday 12-25\n")
    expect run_command("{options} --calendar holidays ann")
      == refused(2, "--calendar was given twice (see --help)")
  })
}

test "a wrong command line exits with 2" with scenarios {
  with_ann_and_bob(() => {
    for arguments in ["ann", "--calendar court", "--calendar court --as-of 2027-01-07 ann"] {
      result = run_command(arguments)
      expect result.exit_code == 2 and result.stdout == ""
    }

    expect run_command("--help").stdout.contains("usage")
  })
}

test "a reader that goes away ends the tool with 141" with scenarios {
  with_ann_and_bob(() => {
    process = start_command("{options} ann")
    process.close_output()
    expect process.wait_for_exit(1m) == 141
  })
}
