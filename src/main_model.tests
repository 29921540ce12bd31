// The whole command on drawn cases and calendars. The first tests compare it with model.tests, and
// the last ones look for harm without the model's report.
import time { Date }
import server/scenarios { write_file }
import ./helpers { line_ends, on_one_line }
import ./main { run_as_of, with_tool }
import ./model { Decree, Instant, World, without_repeats }

type WeekNumber = Int where 0 <= it < 8

type Decrees = List<Decree> where it.size <= 12

// Runs the command on a world, and returns its report with single spaces between the words.
// `line_end` is what follows each line of both files.
fn command_report(
  world: World,
  now: Int,
  line_end: Str = "\n",
  orders: [Decree] = [],
) -> List<Text> {
  write_file("court", world.calendar_file().replace("\n", line_end))
  as_of = world.time(now).replace(" ", "T")
  input = world.case_file(orders).replace("\n", line_end)
  result = run_as_of(as_of, "-", input)
  expect result.exit_code == 0 and result.stderr == ""
  result.stdout.lines().map(line => line.words().list().join(" "))
}

fn days_served(lines: [Text]) -> Int {
  lines[3].words().get(2)?.to_int() else panic("the report has no days served")
}

// The first minute of each order's date and the one before it, and a time after all that's logged.
fn turning_points(world: World, orders: [Decree]) -> List<Int> {
  starts = orders.map(order => order.day() * 24 * 60)
  Set.of(
    starts.flat_map(start => [start - 1, start]) + [world.minute(world.weeks.size, :friday_start)]
  ).keys()
}

test "the report matches a simple model" (world: World, week: WeekNumber) with scenarios {
  with_tool("", () => {
    // Before the sentence, at each turn of one week, and after all that's logged.
    times = [-1] + Instant.all.map(instant => world.minute(week, instant))
    for now in times + [world.minute(world.weeks.size, :friday_start)] {
      expect command_report(world, now) == world.report(now)
    }
  })
}

test "comments change no report, however lines end" (world: World, remark: Text) with scenarios {
  comment = on_one_line("#{remark}")
  now = world.minute(world.weeks.size, :friday_start)
  expected = world.report(now)
  with_tool("", () => {
    for end in line_ends {
      expect command_report(world, now, "\n{comment}{end}") == expected
      expect command_report(world, now, "{end}{comment}\n") == expected
    }
  })
}

test "a report with orders matches the model" (
  world: World,
  drawn: Decrees,
  week: WeekNumber,
  instant: Instant,
) with scenarios {
  orders = without_repeats(drawn)
  with_tool("", () => {
    for now in turning_points(world, orders) + [world.minute(week, instant)] {
      expect command_report(world, now, orders: orders) == world.report(now, orders)
    }
  })
}

// Random orders seldom meet on one weekend or one date, so this tries them all on the first two.
test "every set of orders on two weekends matches the model" with scenarios {
  kinds = model.weeks_of_each_kind()
  world = World {
    days: 5,
    days_per_block: 2,
    start: :new_year,
    report_time: 18 * 60,
    grace: 30,
    weeks: [each(kinds), each(kinds)],
  }

  // The excuses share a date, and so do the rest. The file has them out of order.
  possible = [
    Decree { grant: :restore, week: 1, delay: 0, has_reason: false },
    Decree { grant: :restore, week: 0, delay: 7, has_reason: false },
    Decree { grant: :excuse, week: 1, delay: -7, has_reason: false },
    Decree { grant: :excuse, week: 0, delay: 0, has_reason: true },
    Decree { grant: :credit(3), week: 1, delay: 3, has_reason: false },
  ]
  var sets: List<List<Decree>> = [[]]
  for order in possible { sets += sets.map(orders => orders + [order]) }

  with_tool("", () => {
    for orders in sets {
      for now in [world.minute(0, :deadline), world.minute(1, :monday_start)] {
        expect command_report(world, now, orders: orders) == world.report(now, orders)
      }
    }
  })
}

// A time that's one minute off changes the status of a check-in at the deadline, or just after it.
test "a report order on each kind of weekend matches the model" with scenarios {
  kinds = model.weeks_of_each_kind()
  week = each(kinds)
  world = World {
    days: 5,
    days_per_block: 2,
    start: :new_year,
    report_time: 18 * 60,
    grace: 30,
    weeks: [week, week, week],
  }

  // The restore shares the report order's date if that's after the weekend.
  grant = model.Grant.report(each(-2, -1, 0, 1, 345))
  report_order = Decree { grant, week: 1, delay: each(-3, 3), has_reason: true }
  excuse = Decree { grant: :excuse, week: 1, delay: 0, has_reason: false }
  restore = Decree { grant: :restore, week: 1, delay: 0, has_reason: false }
  other_orders: List<List<Decree>> = [[], [excuse], [restore], [restore, excuse]]
  with_tool("", () => {
    for others in other_orders {
      orders = [report_order] + others
      for now in Instant.all.map(instant => world.minute(1, instant)) {
        expect command_report(world, now, orders: orders) == world.report(now, orders)
      }
    }
  })
}

test "the projected finish is never on a closed weekend" (
  world: World,
  week: WeekNumber,
  instant: Instant,
) with scenarios {
  with_tool("", () => {
    finish = command_report(world, world.minute(week, instant))[5].words().get(2)
    friday = Date.parse(finish else "") else panic("the report has no last weekend")
    expect world.closures((friday.day_number() - world.date(0).day_number()) / 7) == []
  })
}

test "adding an order never lowers days served" (
  world: World,
  drawn: Decrees,
  week: WeekNumber,
  instant: Instant,
) with scenarios {
  orders = without_repeats(drawn)
  now = world.minute(week, instant)
  with_tool("", () => {
    served = List.filled_by(
      orders.size + 1,
      size => days_served(command_report(world, now, orders: orders[..size])),
    )
    expect served.is_sorted() and served.all(days => days <= world.days)
  })
}

test "before its date, an order only adds its own line" (world: World, drawn: Decrees)
    with scenarios {
  orders = without_repeats(drawn)
  with_tool("", () => {
    for order in orders {
      eve = order.day() * 24 * 60 - 1
      var lines = command_report(world, eve, orders: orders)
      lines.retain(line => not line.contains("not yet in force"))
      expect lines
        == command_report(world, eve, orders: orders.filter(other => other.day() < order.day()))
    }
  })
}

// A clerk acts on a forfeit, so only a new order may take one back.
test "a block that's forfeited stays so as its weekend goes on" (drawn: World, shift: model.Shift)
    with scenarios {
  world = World { ..drawn, weeks: [each(model.weeks_of_each_kind())] }
  orders = [Decree { grant: :report(shift), week: 0, delay: -1, has_reason: false }]
  times = Instant.all.map(instant => world.minute(0, instant)).sorted()
  with_tool("", () => {
    first_rows = times.map(now => command_report(world, now, orders: orders)[8])
    expect first_rows.map(row => row.contains("forfeited")).is_sorted()
  })
}
