// What each order did to a ledger, for the list under the table.
part of ledger

pub type Outcome = counted(Int) | applied | no_effect | not_yet_in_force

fn Ledger.block_of(self, weekend: Weekend) -> read Block? {
  @blocks.get((weekend.friday - @sentence.start.friday) / 7)
}

// Whether this weekend is in the table, with this status.
fn Ledger.shows(self, weekend: Weekend, status: Status) -> Bool {
  claim result == any block in @blocks { block.weekend == weekend and block.status == status }

  @block_of(weekend) is some(block) and block.status == status
}

// Whether this weekend is in the table, and was judged by an order for this time.
fn Ledger.used_time(self, weekend: Weekend, minute: MinuteOfDay) -> Bool {
  claim result == any block in @blocks { block.weekend == weekend and block.ordered_time == minute }

  @block_of(weekend) is some(block) and block.ordered_time == minute
}

// Returns every order with what it did, earliest first.
pub fn Ledger.outcomes(self) -> List<(Order, Outcome)> {
  claim is_permutation(result.map(each => each.0), @orders)
  claim every at in 1..result.size { result[at - 1].0.date <= result[at].0.date }
  claim every at in 0..result.size {
    is_outcome(
      result[at].1,
      result[at].0,
      result[..at].sum(each => days_given(each.0, @today)),
      self,
    )
  }

  // What's listed as counted is what went into the days served.
  claim result.sum(each => days_counted(each.1)) == @days_by_credit

  listed = court_orders.in_listing_order(@orders)
  proof permutation_sum(listed, @orders, order => days_given(order, @today))
  var outcomes = List<(Order, Outcome)>(), uncounted = @days_by_credit
  for done, order in listed {
    invariant outcomes.map(each => each.0) == listed[..done]
    invariant outcomes.sum(each => days_given(each.0, @today))
      == listed[..done].sum(each => days_given(each, @today))
    invariant uncounted
      == max(@days_by_credit - outcomes.sum(each => days_given(each.0, @today)), 0)
    invariant outcomes.sum(each => days_counted(each.1)) + uncounted == @days_by_credit
    invariant every at in 0..outcomes.size {
      is_outcome(
        outcomes[at].1,
        outcomes[at].0,
        outcomes[..at].sum(each => days_given(each.0, @today)),
        self,
      )
    }

    outcome: Outcome = match order.ruling {
      _ if not order.is_in_force(@today) => :not_yet_in_force
      :credit(days) => :counted(min(days, uncounted))
      :excuse(weekend) => if @shows(weekend, :excused) { :applied } else { :no_effect }
      :restore(weekend) => if @shows(weekend, :restored) { :applied } else { :no_effect }
      :report(weekend, minute) => if @used_time(weekend, minute) { :applied } else { :no_effect }
    }

    if outcome is :counted(days) { uncounted -= days }
    outcomes.push((order, outcome))
  }

  outcomes
}
