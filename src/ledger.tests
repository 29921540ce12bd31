import ./custody_log { Entry }
import ./helpers { check_in, credit, excuse, release, report_at, restore, tallied, weekend }

fn Ledger.earnings(self) -> List<Int> { @blocks.map(block => block.earned) }

fn Ledger.statuses(self) -> List<Status> { @blocks.map(block => block.status) }

fn Ledger.effects(self) -> List<Outcome> { @outcomes().map(each => each.1) }

// A log of the weekends of January 8, 15 and 22, with the second check-in at this time.
fn three_weekends(second_check_in: Str) -> List<Entry> {
  [
    check_in("2027-01-08 18:00"),
    release("2027-01-10 18:00"),
    check_in("2027-01-15 {second_check_in}"),
    release("2027-01-17 18:00"),
    check_in("2027-01-22 18:00"),
    release("2027-01-24 18:00"),
  ]
}

test "a sentence that hasn't begun is all scheduled" {
  ledger = tallied(5, [], "2027-01-07 09:00")
  expect ledger.statuses() == List.filled(3, Status.open(:scheduled))
  expect ledger.days_served == 0 and ledger.days_left() == 5
  expect ledger.last_weekend() == weekend("2027-01-22")
}

test "a late check-in forfeits its own block, and adds one weekend" {
  on_time = tallied(8, three_weekends("18:30"), "2027-01-25 09:00")
  expect on_time.earnings() == [2, 2, 2, 0] and on_time.last_weekend() == weekend("2027-01-29")

  late = tallied(8, three_weekends("18:31"), "2027-01-25 09:00")
  expect late.earnings() == [2, 0, 2, 0, 0] and late.last_weekend() == weekend("2027-02-05")
  expect late.blocks[1].status == :open(:late)
}

test "a closed weekend is neither forfeited nor counted, whatever the log says" {
  entries = three_weekends(each("18:00", "23:00"))
  ledger = tallied(6, entries, "2027-01-25 09:00", closed: "holiday 2027-01-17")
  expect ledger.blocks[1].status is :postponed(_)
  expect ledger.earnings() == [2, 0, 2, 0] and ledger.last_weekend() == weekend("2027-01-29")
}

test "the finish moves past any run of closed weekends" {
  closed = "closure 2027-01-01..2027-01-08\nclosure 2027-01-24..2027-02-05\nholiday 02-13"
  expect tallied(4, [], "2027-01-07 09:00", closed).last_weekend() == weekend("2027-02-19")
}

test "the last block earns only what's left, and a weekend after it earns nothing" {
  ledger = tallied(3, three_weekends("18:00"), "2027-06-01 09:00")
  expect ledger.earnings() == [2, 1] and ledger.days_left() == 0
  expect ledger.last_weekend() == weekend("2027-01-15")
}

test "a served block earns all of its days while an earlier one still has to be made up" {
  no_first_release = three_weekends("18:00").filter(entry => entry != release("2027-01-10 18:00"))
  expect tallied(3, no_first_release, "2027-01-18 09:00").earnings() == [0, 2, 0]
  expect tallied(3, no_first_release, "2027-01-25 09:00").earnings() == [0, 2, 1]
}

test "a block that's under way is counted on, but not yet credited" {
  ledger = tallied(2, [check_in("2027-01-08 18:00")], "2027-01-09 09:00")
  expect ledger.earnings() == [0] and ledger.days_left() == 2
}

test "being sent away for coming too early doesn't move the finish" {
  sent_away = [check_in("2027-01-08 10:00"), release("2027-01-08 10:05")]
  expect tallied(2, sent_away, "2027-01-08 12:00").last_weekend() == weekend("2027-01-08")
}

test "credit counts before any block, so the last earns less and later ones leave" {
  orders = [credit("2027-01-25", 3)]
  before = tallied(6, three_weekends("18:00"), "2027-01-24 23:59", orders: orders)
  expect before.earnings() == [2, 2, 2] and before.days_by_credit == 0

  after = tallied(6, three_weekends("18:00"), "2027-01-25 00:00", orders: orders)
  expect after.earnings() == [2, 1] and after.days_by_credit == 3 and after.days_served == 6
}

test "credits count earliest first, up to the sentence, however large they are" {
  huge = Int.max_value()
  orders = [credit("2027-01-06", huge), credit("2027-01-05", huge), credit("2027-01-04", 1)]
  ledger = tallied(4, [], "2027-01-07 09:00", orders: orders)
  expect ledger.effects() == [:counted(1), :counted(3), :counted(0)]
  expect ledger.days_served == 4 and ledger.blocks == [] and ledger.last_weekend() is none
}

test "a sentence that credit covers needs no open weekend" {
  closed = "closure 2027-01-01..9999-12-31"
  expect tallied(4, [], "2027-01-07 09:00", closed, orders: [credit("2027-01-04", 4)]).days_left()
    == 0
}

test "an excused block earns nothing, and a weekend is added in its place" {
  orders = [excuse("2027-01-07", "2027-01-15")]
  before = tallied(4, [], "2027-01-06 23:59", orders: orders)
  expect before.last_weekend() == weekend("2027-01-15")

  after = tallied(4, [], "2027-01-07 00:00", orders: orders)
  expect after.blocks[1].status == :excused and after.last_weekend() == weekend("2027-01-22")

  late = tallied(4, three_weekends("18:31"), "2027-01-25 09:00", orders: orders)
  expect late.blocks[1].status == :excused and late.earnings() == [2, 0, 2]
}

test "a postponed block is due on the next open weekend, even an excused one" {
  orders = [excuse("2027-01-04", "2027-01-08"), excuse("2027-01-04", "2027-01-15")]
  ledger = tallied(2, [], "2027-01-07 09:00", "holiday 01-09", orders: orders)
  expect ledger.due_weekends() == ["2027-01-15", "2027-01-15", "2027-01-22"].map(weekend)
  expect ledger.effects() == [:no_effect, :applied]
}

test "an excuse of a Friday that isn't in the table has no effect" {
  outside = excuse("2027-01-04", each("2027-01-01", "2027-01-22"))
  orders = [excuse("2027-01-03", "2027-01-08"), outside]
  ledger = tallied(2, [], "2027-01-07 09:00", orders: orders)
  expect ledger.effects() == [:applied, :no_effect]
}

test "a restore outranks an excuse, from its own date" {
  orders = [restore("2027-01-26", "2027-01-15"), excuse("2027-01-18", "2027-01-15")]
  before = tallied(5, three_weekends("18:31"), "2027-01-25 23:59", orders: orders)
  expect before.earnings() == [2, 0, 2, 0]
  expect before.effects() == [:applied, :not_yet_in_force]

  after = tallied(5, three_weekends("18:31"), "2027-01-26 00:00", orders: orders)
  expect after.earnings() == [2, 2, 1] and after.blocks[1].status == :restored
  expect after.effects() == [:no_effect, :applied]
}

test "a restore gives back any forfeited block, or one with no release" {
  friday = check_in("2027-01-08 18:00")
  logs: List<List<Entry>> = [
    [],
    [check_in("2027-01-08 18:31")],
    [friday, release("2027-01-09 07:00")],
    [friday],
  ]
  ledger = tallied(1, each(logs), "2027-01-11 00:00", orders: [restore("2027-01-11", "2027-01-08")])
  expect ledger.blocks == [Block { weekend: weekend("2027-01-08"), status: :restored, earned: 1 }]
  expect ledger.days_left() == 0
}

test "a restore has no effect on a weekend that's served, closed or not in the table" {
  orders =
    ["01-01", "01-08", "01-15", "01-29"].map(friday => restore("2027-02-01", "2027-{friday}"))
  ledger = tallied(4, three_weekends("18:31"), "2027-02-01 09:00", "holiday 01-17", orders: orders)
  expect ledger.earnings() == [2, 0, 2]
  expect ledger.effects().all(effect => effect is :no_effect)
}

test "a report order moves its weekend's check-in time, with the same grace" {
  orders = [report_at(each("2027-01-12", "2027-01-16", "2027-01-25"), "2027-01-15", "21:00")]
  on_time = tallied(6, three_weekends("21:30"), "2027-01-25 00:00", orders: orders)
  expect on_time.earnings() == [2, 2, 2] and on_time.effects() == [:applied]

  late = tallied(6, three_weekends("21:31"), "2027-01-25 00:00", orders: orders)
  expect late.blocks[1].status == :open(:late) and late.effects() == [:applied]
}

test "a report order does nothing before its date, or for another weekend" {
  (order, effect) = each(
    (report_at("2027-01-26", "2027-01-15", "21:00"), Outcome.not_yet_in_force),
    (report_at("2027-01-12", "2027-01-08", "21:00"), Outcome.applied),
    (report_at("2027-01-12", "2027-01-22", "21:00"), Outcome.applied),
    (report_at("2027-01-12", "2027-01-01", "21:00"), Outcome.no_effect),
    (report_at("2027-01-12", "2027-02-05", "21:00"), Outcome.no_effect),
  )
  ledger = tallied(6, three_weekends("20:55"), "2027-01-25 23:59", orders: [order])
  expect ledger.earnings() == [2, 0, 2, 0] and ledger.effects() == [effect]
}

test "a report order doesn't move with a postponed block" {
  orders = [report_at("2027-01-04", "2027-01-08", "21:00")]
  ledger = tallied(2, three_weekends("20:55"), "2027-01-25 09:00", "holiday 01-09", orders: orders)
  expect ledger.blocks[1].status == :open(:late) and ledger.effects() == [:no_effect]
}

test "a block is scheduled until the ordered time's grace is over, even on Saturday" {
  (clock, last_minute, too_late) = each(
    ("18:01", "2027-01-08 18:31", "2027-01-08 18:32"),
    ("23:45", "2027-01-09 00:15", "2027-01-09 00:16"),
  )
  orders = [report_at("2027-01-04", "2027-01-08", clock)]
  expect tallied(2, [], last_minute, orders: orders).statuses() == [:open(:scheduled)]
  expect tallied(2, [], too_late, orders: orders).statuses() == [:open(:missed), :open(:scheduled)]
}

test "an excuse or a restore acts on the status that the ordered time gives" {
  (other, status) = each(
    (excuse("2027-01-19", "2027-01-15"), Status.excused),
    (restore("2027-01-19", "2027-01-15"), Status.restored),
  )
  orders = [report_at("2027-01-19", "2027-01-15", "21:00"), other]
  on_time = tallied(6, three_weekends("21:30"), "2027-01-25 09:00", orders: orders)
  expect on_time.blocks[1].status == :open(:served) and on_time.effects() == [:no_effect, :applied]

  late = tallied(6, three_weekends("21:31"), "2027-01-25 09:00", orders: orders)
  expect late.blocks[1].status == status and late.effects() == [:applied, :applied]
}

// Each time here is earlier than the case's 18:00.
fn earlier_time(date: Str) -> Order {
  report_at(date, "2027-01-15", each("00:30", "16:00", "17:59"))
}

test "a time that's earlier than the case's has no effect, whatever the log says" {
  sent_away = [check_in("2027-01-15 10:00"), release("2027-01-15 10:05")]
  (entries, now, status) = each(
    (three_weekends("16:30"), "2027-01-25 09:00", Status.open(:served)),
    (three_weekends("17:55") + sent_away, "2027-01-25 09:00", Status.open(:served)),
    (three_weekends("18:31"), "2027-01-25 09:00", Status.open(:late)),
    (three_weekends("17:55"), "2027-01-15 16:31", Status.open(:scheduled)),
    (three_weekends("17:55"), "2027-01-17 17:59", Status.open(:in_custody)),
  )
  ledger = tallied(6, entries, now, orders: [earlier_time("2027-01-12")])
  expect ledger.blocks[1].status == status and ledger.effects() == [:no_effect]
  expect ledger.blocks == tallied(6, entries, now).blocks
  if status is :open(:served) { expect ledger.earnings() == [2, 2, 2] }
}

test "a time that's earlier than the case's has no effect, whatever its date or the other orders" {
  others: List<List<Order>> = [
    [],
    [excuse("2027-01-25", "2027-01-15")],
    [restore("2027-01-19", "2027-01-15")],
  ]
  orders = each(others) + [earlier_time(each("2027-01-12", "2027-01-25"))]
  ledger = tallied(6, three_weekends("17:55"), "2027-01-25 09:00", orders: orders)
  expect ledger.statuses() == List.filled(3, Status.open(:served))
  expect ledger.earnings() == [2, 2, 2] and ledger.days_served == 6
  expect ledger.effects() == List.filled(orders.size, Outcome.no_effect)
}
