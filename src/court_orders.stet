// What a judge has ordered in a case, and which of it is in force on a given day.
import time { DayNumber }
import ./weekends { Days, MinuteOfDay, Weekend }

pub type Ruling = credit(Days) | excuse(Weekend) | restore(Weekend) | report(Weekend, MinuteOfDay)

pub data Order { date: DayNumber, ruling: Ruling, reason: Text } where ruling.may_be_dated(date)

// A block can't be given back until its weekend is over.
pub fn Ruling.may_be_dated(self, date: DayNumber) -> Bool {
  if self is :restore(weekend) { date > weekend.sunday() } else { true }
}

pub fn Order.is_in_force(self, today: DayNumber) -> Bool { @date <= today }

// Orders of one date are listed in this order.
pub type Kind = credit | excuse | restore | report

// What a case may have only one order for: a credit's date, or the Friday that any other order
// names.
pub data Subject { kind: Kind, day: DayNumber }

pub fn Order.subject(self) -> Subject {
  match @ruling {
    :credit(_) => Subject { kind: :credit, day: @date }
    :excuse(weekend) => Subject { kind: :excuse, day: weekend.friday }
    :restore(weekend) => Subject { kind: :restore, day: weekend.friday }
    :report(weekend, _) => Subject { kind: :report, day: weekend.friday }
  }
}

pub fn in_listing_order(orders: [Order]) -> List<Order> {
  claim is_permutation(result, orders)
  claim every at in 1..result.size { result[at - 1].date <= result[at].date }

  orders.sorted_by(order => (order.date, Int(order.subject().kind), order.subject().day))
}

pub spec fn is_ordered(ruling: Ruling, orders: [Order], today: Int) -> Bool {
  any order in orders { order.ruling == ruling and order.date <= today }
}

pub fn rulings_in_force(orders: [Order], today: DayNumber) -> Set<Ruling> {
  claim every ruling: Ruling { result.has(ruling) == is_ordered(ruling, orders, today) }

  Set.of(orders.filter(order => order.is_in_force(today)).map(order => order.ruling))
}

// The check-in time that's ordered for this weekend. A case file can't have two. From any other
// caller, the later time counts, so that their order doesn't matter.
pub spec fn time_ordered(weekend: Weekend, orders: [Order], today: Int) -> MinuteOfDay? {
  claim if result is some(latest) { is_ordered(:report(weekend, latest), orders, today) }
  claim every order in orders {
    if order.ruling is :report(named, minute) and named == weekend and order.date <= today {
      result is some(latest) and minute <= latest
    }
  }

  last = try orders.last()
  others = time_ordered(weekend, orders[..orders.size - 1], today)
  if last.ruling is :report(named, minute) and named == weekend and last.date <= today {
    if others is some(other) and other > minute { other } else { minute }
  } else {
    others
  }
}

pub fn check_in_times(orders: [Order], today: DayNumber) -> Map<Weekend, MinuteOfDay> {
  claim every named: Weekend { result.get(named) == time_ordered(named, orders, today) }

  var times = Map<Weekend, MinuteOfDay>()
  for order in orders {
    if order.ruling is :report(weekend, minute) and order.is_in_force(today) {
      times[weekend] = max(minute, times.get(weekend) else minute)
    }
  }

  times
}

// The days that this order gives in a report on that day.
pub spec fn days_given(order: Order, today: Int) -> Int {
  if order.ruling is :credit(days) and order.date <= today { days } else { 0 }
}

// Adds up the credits that are in force, as far as the sentence.
pub fn credit_counted(orders: [Order], today: DayNumber, sentence_days: Days) -> Int {
  claim 0 <= result == min(sentence_days, orders.sum(order => days_given(order, today)))

  var counted = 0
  for order in orders {
    if order.ruling is :credit(days) and order.is_in_force(today) {
      counted += min(days, sentence_days - counted)
    }
  }

  counted
}
