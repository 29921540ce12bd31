// These tests run the real main, and the real Go calendar, on a simulated machine.
import time { Date }
import server/scenarios { CommandResult, run_command, start_command, write_file }
import ./helpers { line_ends, on_one_line }
import ./model { Instant, World }

const ann = """
  sentence-days 2
  block-days 2
  start 2027-01-08
  report-time 18:00
  grace-minutes 0

  """

const ann_report = """
  , as of 2027-01-07 09:00
  Sentence:      2 days, 2 for each block
  Check-in:      Friday 18:00, with 0 minutes of grace
  Days served:   0
  Days left:     2
  Last weekend:  2027-01-15 to 2027-01-17 (projected)

  Friday      Status                   Days  Details
  2027-01-08  postponed to 2027-01-15     0  closure: Flood
  2027-01-15  scheduled                   0

  """

const options = "--calendar court --as-of 2027-01-07T09:00"

fn with_tool(scene: fn()) {
  files = [("court", "closure 2027-01-09 Flood\n"), ("ann", ann), ("bob", ann)]
  scenarios.run(main, autostart: false, files: files.map(x => (x.0, x.1.bytes)), scene)
}

fn refused(exit_code: u8, message: Str) -> CommandResult {
  CommandResult { exit_code, stderr: "weekend-days: {message}\n" }
}

test "each case is reported in turn, from a file or standard input" with scenarios {
  with_tool(() => {
    expect run_command("{options} bob - ann", input: ann)
      == CommandResult { stdout: "bob{ann_report}\nstandard input{ann_report}\nann{ann_report}" }
  })
}

test "a mistake in one case doesn't stop the next" with scenarios {
  with_tool(() => {
    write_file("bob", "{ann}in 2027-01-08\n")
    message = "bob: line 6: \"in\" takes a date and a time, as in 2027-01-08 18:00"
    expect run_command("{options} bob ann")
      == CommandResult { ..refused(1, message), stdout: "ann{ann_report}" }
  })
}

test "a case that can't be reported exits with 1" with scenarios {
  with_tool(() => {
    expect run_command("{options} eve") == refused(1, "eve: no such file or folder")
    expect run_command("{options} -") == refused(1, "standard input: there's no sentence-days line")
    write_file("bob", "{ann}block-days 3\n")
    expect run_command("{options} bob")
      == refused(1, "bob: line 6: there's already a block-days line")
    write_file("bob", [u8(0xff)])
    expect run_command("{options} bob") == refused(1, "bob: the text isn't UTF-8")
    write_file(
      "bob",
      ann.replace("2027-01-08", "9999-12-24").replace("sentence-days 2", "sentence-days 3"),
    )
    expect run_command("{options} bob")
      == refused(1, "bob: there aren't enough open weekends before the year 10000")
  })
}

test "nothing is reported without a sound calendar" with scenarios {
  with_tool(() => {
    expect run_command("--calendar none ann") == refused(2, "none: no such file or folder")
    write_file("court", "\nclosure 2027-01-09..2027-01-08\n")
    expect run_command("{options} ann")
      == refused(2, "court: line 2: the last day is before the first")

    // Read as one day, each of these would forfeit January 15 while the jail is shut.
    message = "a reason can't name more days: write a range as 2027-02-01..2027-02-14"
    for rest in ["through 2027-01-24", "to 2027-01-24, roof"] {
      write_file("court", "closure 2027-01-08 {rest}\n")
      expect run_command("{options} ann") == refused(2, "court: line 1: {message}")
    }
  })
}

test "a second calendar is refused, and doesn't take the first one's place" with scenarios {
  with_tool(() => {
    write_file("holidays", "holiday 12-25\n")
    expect run_command("{options} --calendar holidays ann")
      == refused(2, "--calendar was given twice (see --help)")
  })
}

test "a wrong command line exits with 2" with scenarios {
  with_tool(() => {
    for arguments in ["ann", "--calendar court", "--calendar court --as-of 2027-01-07 ann"] {
      result = run_command(arguments)
      expect result.exit_code == 2 and result.stdout == ""
    }

    expect run_command("--help").stdout.contains("usage")
  })
}

test "a reader that goes away ends the tool with 141" with scenarios {
  with_tool(() => {
    process = start_command("{options} ann")
    process.close_output()
    expect process.wait_for_exit(1m) == 141
  })
}

// Runs the command on a world, and returns its report with single spaces between the words.
// `line_end` is what follows each line of both files.
fn reported(world: World, now: Int, line_end: Str = "\n") -> List<Text> {
  write_file("court", world.calendar_file().replace("\n", line_end))
  as_of = world.time(now).replace(" ", "T")
  input = world.case_file().replace("\n", line_end)
  result = run_command("--calendar court --as-of {as_of} -", input)
  expect result.exit_code == 0 and result.stderr == ""
  result.stdout.lines().map(line => line.words().list().join(" "))
}

type WeekNumber = Int where 0 <= it < 8

test "the report matches a simple model" (world: World, week: WeekNumber) with scenarios {
  with_tool(() => {
    // Before the sentence, at each turn of one week, and after all that's logged.
    times = [-1] + Instant.all.map(instant => world.minute(week, instant))
    for now in times + [world.minute(world.weeks.size, :friday_start)] {
      expect reported(world, now) == world.report(now)
    }
  })
}

test "comments change no report, however lines end" (world: World, remark: Text) with scenarios {
  comment = on_one_line("#{remark}")
  now = world.minute(world.weeks.size, :friday_start)
  expected = world.report(now)
  with_tool(() => {
    for end in line_ends {
      expect reported(world, now, "\n{comment}{end}") == expected
      expect reported(world, now, "{end}{comment}\n") == expected
    }
  })
}

test "the projected finish is never on a closed weekend" (
  world: World,
  week: WeekNumber,
  instant: Instant,
) with scenarios {
  with_tool(() => {
    finish = reported(world, world.minute(week, instant))[5].words().get(2)
    friday = Date.parse(finish else "") else panic("the report has no last weekend")
    expect world.closures((friday.day_number() - world.date(0).day_number()) / 7) == []
  })
}
