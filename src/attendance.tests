import ./custody_log { Movement }
import ./helpers { at, check_in, release, weekend }
import ./model { Instant, Logged }
import ./report { attendance_text }

// Judges the weekend of January 8 to 10, on which the grace time ends at 18:30.
fn judged(entries: [Entry], now: Str = "2027-02-01 09:00") -> Attendance {
  week = Logbook.new(entries, at(now)).week(weekend("2027-01-08"))
  judge(week, Reporting { time: 18 * 60, grace: 30 })
}

test "the grace time's last minute is on time, and the next one is late" {
  sunday = release("2027-01-10 18:00")
  expect judged([check_in(each("2027-01-08 00:00", "2027-01-08 18:30")), sunday]) == :served
  expect judged([check_in(each("2027-01-08 18:31", "2027-01-10 09:00")), sunday]) == :late
}

test "a grace time may run past midnight" {
  reporting = Reporting { time: 23 * 60 + 45, grace: 30 }
  (arrival, expected) =
    each(("2027-01-09 00:15", Attendance.served), ("2027-01-09 00:16", Attendance.late))
  logbook = Logbook.new([check_in(arrival), release("2027-01-10 18:00")], at("2027-02-01 09:00"))
  expect judge(logbook.week(weekend("2027-01-08")), reporting) == expected
}

test "a release counts from Sunday until the next weekend" {
  friday = check_in("2027-01-08 18:00")
  expect judged([friday, release("2027-01-09 23:59")]) == :left_early
  expect judged([friday, release(each("2027-01-10 00:00", "2027-01-14 23:59"))]) == :served
  expect judged([friday, release("2027-01-15 00:00")]) == :no_release
}

test "a weekend isn't missed until the grace time is over" {
  expect judged([], now: "2027-01-08 18:30") == :scheduled
  expect judged([], now: "2027-01-08 18:31") == :missed
}

test "a release isn't overdue until Sunday is over" {
  expect judged([check_in("2027-01-08 18:00")], now: "2027-01-10 23:59") == :in_custody
  expect judged([check_in("2027-01-08 18:00")], now: "2027-01-11 00:00") == :no_release
}

test "an entry isn't counted before its time" {
  entries = [check_in("2027-01-08 18:00"), release("2027-01-10 18:00")]
  expect judged(entries, now: "2027-01-10 17:59") == :in_custody
  expect judged(entries, now: "2027-01-10 18:00") == :served
}

test "a check-in on a weekday, or a release by itself, is no attendance" {
  arrival = check_in(each("2027-01-07 23:59", "2027-01-11 00:00"))
  expect judged([arrival, release("2027-01-10 18:00")]) == :missed
}

test "someone who's sent away for coming too early can still serve the block" {
  sent_away = [check_in("2027-01-08 10:00"), release(each("2027-01-08 10:05", "2027-01-08 17:55"))]
  expect judged(sent_away + [check_in("2027-01-08 17:55"), release("2027-01-10 18:00")]) == :served
}

test "someone who's sent away has forfeited nothing until the grace time is over" {
  sent_away = [check_in("2027-01-08 10:00"), release(each("2027-01-08 10:00", "2027-01-08 10:05"))]
  expect judged(sent_away, now: each("2027-01-08 10:05", "2027-01-08 18:30")) == :scheduled
  expect judged(sent_away, now: "2027-01-08 18:31") == :left_early
}

// A check-in and a release in the same minute, in each order that a file may have them.
fn in_and_out(time: Str) -> List<Entry> {
  if each(true, false) { [check_in(time), release(time)] } else { [release(time), check_in(time)] }
}

test "someone who's checked in and released in the same minute isn't held" {
  turned_away = in_and_out("2027-01-08 18:00")
  expect judged(turned_away, now: "2027-01-09 12:00") == :left_early
  expect judged(turned_away) == :left_early

  sunday = release("2027-01-10 18:00")
  expect judged(turned_away + [sunday]) == :left_early
  expect judged(turned_away + [check_in("2027-01-08 18:31"), sunday]) == :left_early
  expect judged(turned_away + [check_in("2027-01-08 18:30"), sunday]) == :served

  earlier_visit = [check_in("2027-01-08 10:00"), release("2027-01-08 10:05")]
  expect judged(earlier_visit + turned_away, now: "2027-01-09 12:00") == :left_early
}

test "someone who's released and taken back in the same minute is still held, if it's on time" {
  friday = [check_in("2027-01-08 10:00")]
  taken_back = friday + in_and_out("2027-01-08 18:30")
  expect judged(taken_back, now: "2027-01-09 12:00") == :in_custody
  expect judged(taken_back + [release("2027-01-10 18:00")]) == :served
  expect judged(friday + in_and_out("2027-01-08 18:31") + [release("2027-01-10 18:00")])
    == :left_early
  expect judged(friday + in_and_out("2027-01-10 18:00")) == :served
}

test "a release after the grace time forfeits the block, even with a check-in in its minute" {
  stay = [check_in("2027-01-08 17:55"), release("2027-01-10 18:00")]
  expect judged(stay + in_and_out(each("2027-01-09 10:00", "2027-01-09 23:59"))) == :left_early
}

test "coming back doesn't undo an early release" {
  left = [check_in("2027-01-08 18:00"), release("2027-01-09 10:00")]
  expect judged(left + [check_in("2027-01-09 12:00"), release("2027-01-10 18:00")]) == :left_early
}

test "a second check-in, after the grace time, doesn't undo one that was on time" {
  twice = [check_in("2027-01-08 18:00"), check_in("2027-01-08 19:00")]
  expect judged(twice + [release("2027-01-10 18:00")]) == :served
}

type Hour = Int where 0 <= it < 24 * 4

test "the log's order and its repeats don't matter" (movements: List<(Movement, Hour)>) {
  friday = weekend("2027-01-08").friday
  entries = movements.map(((movement, hour)) => {
    Entry { movement, at: WallTime { day: friday + hour / 24, minute: hour % 24 * 60 } }
  })

  expect judged(entries.reversed() + entries)
    == judged(entries.sorted_by(each => each.at.minutes()))
}

fn minutes_into(start: Weekend, minutes: Int) -> WallTime {
  WallTime { day: start.friday + minutes.floor_div(24 * 60), minute: minutes.floor_mod(24 * 60) }
}

// Random logs seldom have two entries in one minute, so this tries every log that can be made of a
// few times, as of each of them. Two of the times are in the weeks before.
test "every small log gets the status that the model gives it" {
  asked = weekend("2027-01-08")
  reporting = Reporting { time: 18 * 60, grace: 30 }
  deadline = 18 * 60 + 30
  instants: List<Instant> = [
    :friday_start,
    :just_in_time,
    :deadline,
    :just_late,
    :sunday_start,
    :monday_start,
  ]
  minutes = instants.map(instant => instant.minute(deadline))
  now = each(minutes)
  var logs: List<List<Logged>> = [[]]
  for minute in [-14 * 24 * 60, -1] + minutes.filter(minute => minute <= now) {
    for is_check_in in [true, false] {
      logs += logs.map(log => log + [Logged { is_check_in, minute }])
    }
  }

  for log in logs {
    entries = log.map(entry => Entry {
      movement: if entry.is_check_in { :check_in } else { :release },
      at: minutes_into(asked, entry.minute),
    })

    logbook = Logbook.new(entries, minutes_into(asked, now))
    seen = judge(logbook.week(asked), reporting)
    expect attendance_text(seen) == model.status(log, deadline, now)
  }
}
