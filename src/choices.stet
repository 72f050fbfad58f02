// The rule that chooses between waiting and leaving, given when each would deliver every order.
import json { Json }
import ./runs { Minute }
import ./shifts { Bag, Order }

pub type Choice = wait | leave
pub Choice is Json

// What settled a choice. The first that tells the two apart is the one that counts.
pub type Reason =
  | waiting_breaks_chilled_limit
  | fewer_overdue_bags
  | fewer_stranded_orders
  | fewer_late_orders
  | earlier_deliveries
  | no_difference

pub Reason is Json

pub data Verdict { choice: Choice, reason: Reason }

// An order that's never delivered is late.
pub fn is_late(order: Order, delivery: Minute?) -> Bool {
  claim result == not (delivery is some(time) and time <= order.due)

  (delivery else return true) > order.due
}

pub fn is_overdue(bag: Bag, delivery: Minute?) -> Bool {
  claim result
    == (bag.chilled_until is some(limit) and not (delivery is some(time) and time <= limit))

  deadline = bag.chilled_until else return false
  (delivery else return true) > deadline
}

// Whether some chilled bag is overdue after waiting, but in time after leaving.
fn waiting_breaks_limit(orders: [Order], if_wait: [Minute?], if_leave: [Minute?]) -> Bool {
  require if_wait.size == orders.size, if_leave.size == orders.size

  any i, order in orders {
    order.bags.any(bag => is_overdue(bag, if_wait[i]) and not is_overdue(bag, if_leave[i]))
  }
}

pub fn choose(orders: [Order], if_wait: [Minute?], if_leave: [Minute?]) -> Verdict {
  require if_wait.size == orders.size, if_leave.size == orders.size

  claim if result.choice is :wait { keeps_limits(orders, if_wait, if_leave) }

  // Bags aren't left behind if waiting would deliver every order at least as soon.
  claim if every i in 0..orders.size { is_no_later(if_wait[i], if_leave[i]) } {
    result.choice is :wait
  }

  if waiting_breaks_limit(orders, if_wait, if_leave) {
    return Verdict { choice: :leave, reason: :waiting_breaks_chilled_limit }
  }

  // How much more harm waiting does than leaving, by each measure.
  var overdue_bags = 0, stranded_orders = 0, late_orders = 0, minutes = 0
  for i, order in orders {
    invariant if every j in 0..orders.size { is_no_later(if_wait[j], if_leave[j]) } {
      overdue_bags <= 0 and stranded_orders <= 0 and late_orders <= 0 and minutes <= 0
    }

    (waited, left) = (if_wait[i], if_leave[i])
    for bag in order.bags {
      overdue_bags += excess(is_overdue(bag, waited), is_overdue(bag, left))
    }

    stranded_orders += excess(waited is none, left is none)
    late_orders += excess(is_late(order, waited), is_late(order, left))
    if waited is some(time) and left is some(other_time) { minutes += time - other_time }
  }

  by_excess(overdue_bags, :fewer_overdue_bags)
    else by_excess(stranded_orders, :fewer_stranded_orders)
    else by_excess(late_orders, :fewer_late_orders)
    else by_excess(minutes, :earlier_deliveries)
    else Verdict { choice: :wait, reason: :no_difference }
}

// Every chilled bag that leaving would deliver in time is still in time after waiting.
pub spec fn keeps_limits(orders: [Order], if_wait: [Minute?], if_leave: [Minute?]) -> Bool {
  if_wait.size == orders.size and if_leave.size == orders.size and every i, order in orders {
    every bag in order.bags {
      if bag.chilled_until is some(limit) and if_leave[i] is some(left) and left <= limit {
        if_wait[i] is some(waited) and waited <= limit
      }
    }
  }
}

spec fn is_no_later(delivery: Minute?, other: Minute?) -> Bool {
  other is none or (delivery is some(time) and other is some(other_time) and time <= other_time)
}

fn excess(if_wait: Bool, if_leave: Bool) -> Int { Int(if_wait) - Int(if_leave) }

fn by_excess(amount: Int, reason: Reason) -> Verdict? {
  if amount == 0 { return none }
  Verdict { choice: if amount < 0 { :wait } else { :leave }, reason }
}
