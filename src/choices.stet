// The rule that chooses between waiting and leaving, given when each would deliver every order.
part proofs/choices

import json { Json }
import ./runs { Minute }
import ./shifts { Bag, Order }

pub type Choice = wait | leave
pub Choice is Json

// What settled a choice. The first that tells the two apart is the one that counts, unless the
// grace overrules it.
pub type Reason =
  | waiting_breaks_chilled_limit
  | fewer_overdue_bags
  | fewer_stranded_orders
  | fewer_late_orders
  | earlier_deliveries
  | no_difference
  | within_grace

pub Reason is Json

pub data Verdict { choice: Choice, reason: Reason }

// An order that's never delivered is late.
pub fn is_late(order: Order, delivery: Minute?) -> Bool {
  claim result == not (delivery is some(time) and time <= order.due)

  (delivery else return true) > order.due
}

pub fn is_overdue(bag: Bag, delivery: Minute?) -> Bool {
  claim result
    == (bag.chilled_until is some(limit) and not (delivery is some(time) and time <= limit))

  deadline = bag.chilled_until else return false
  (delivery else return true) > deadline
}

// Whether some chilled bag is overdue after waiting, but in time after leaving.
fn waiting_breaks_limit(orders: [Order], if_wait: [Minute?], if_leave: [Minute?]) -> Bool {
  require if_wait.size == orders.size, if_leave.size == orders.size

  any i, order in orders {
    order.bags.any(bag => is_overdue(bag, if_wait[i]) and not is_overdue(bag, if_leave[i]))
  }
}

// The grace overrules a comparison that favors leaving, but never a chilled bag's limit.
pub fn advise(
  orders: [Order],
  if_wait: [Minute?],
  if_leave: [Minute?],
  is_within_grace: Bool,
) -> Verdict {
  require if_wait.size == orders.size, if_leave.size == orders.size

  claim if result.choice is :wait { keeps_limits(orders, if_wait, if_leave) }
  claim result.reason == advised_reason(orders, if_wait, if_leave, is_within_grace)
  claim (result.choice is :wait) == advises_waiting(orders, if_wait, if_leave, is_within_grace)

  compared = choose(orders, if_wait, if_leave)
  is_overruled = is_within_grace
    and compared.choice is :leave
    and compared.reason is not :waiting_breaks_chilled_limit
  if is_overruled { Verdict { choice: :wait, reason: :within_grace } } else { compared }
}

fn choose(orders: [Order], if_wait: [Minute?], if_leave: [Minute?]) -> Verdict {
  require if_wait.size == orders.size, if_leave.size == orders.size

  claim if result.choice is :wait { keeps_limits(orders, if_wait, if_leave) }

  // Bags aren't left behind if waiting would deliver every order at least as soon.
  claim if every i in 0..orders.size { is_no_later(if_wait[i], if_leave[i]) } {
    result.choice is :wait
  }

  // The first reason that tells the two apart settles it, and is the one that's given.
  claim result.reason == deciding_reason(orders, if_wait, if_leave)
  claim (result.choice is :wait) == prefers_waiting(orders, if_wait, if_leave)

  if waiting_breaks_limit(orders, if_wait, if_leave) {
    return Verdict { choice: :leave, reason: :waiting_breaks_chilled_limit }
  }

  // How much more harm waiting does than leaving, by each measure.
  var overdue_bags = 0, stranded_orders = 0, late_orders = 0, minutes = 0
  for i, order in orders {
    // Each total is its reason's measure of the orders so far.
    invariant overdue_bags == extra_harm(:fewer_overdue_bags, orders, if_wait, if_leave, i)
    invariant stranded_orders == extra_harm(:fewer_stranded_orders, orders, if_wait, if_leave, i)
    invariant late_orders == extra_harm(:fewer_late_orders, orders, if_wait, if_leave, i)
    invariant minutes == extra_harm(:earlier_deliveries, orders, if_wait, if_leave, i)

    (waited, left) = (if_wait[i], if_leave[i])
    overdue_bags += extra_overdue_bags(order.bags, waited, left)
    stranded_orders += excess(waited is none, left is none)
    late_orders += excess(is_late(order, waited), is_late(order, left))

    // Minutes only count if both strand as many orders, so those that add nothing here cancel out.
    if waited is some(time) { minutes += time }
    if left is some(time) { minutes -= time }
  }

  by_excess(overdue_bags, :fewer_overdue_bags)
    else by_excess(stranded_orders, :fewer_stranded_orders)
    else by_excess(late_orders, :fewer_late_orders)
    else by_excess(minutes, :earlier_deliveries)
    else Verdict { choice: :wait, reason: :no_difference }
}

fn extra_overdue_bags(bags: [Bag], waited: Minute?, left: Minute?) -> Int {
  claim result == overdue_count(bags, waited) - overdue_count(bags, left)
  claim if is_no_later(waited, left) { result <= 0 }

  var extra = 0
  for bag in bags {
    extra += excess(is_overdue(bag, waited), is_overdue(bag, left))
  }

  extra
}

fn excess(if_wait: Bool, if_leave: Bool) -> Int { Int(if_wait) - Int(if_leave) }

fn by_excess(amount: Int, reason: Reason) -> Verdict? {
  if amount == 0 { return none }
  Verdict { choice: if amount < 0 { :wait } else { :leave }, reason }
}

// ## The rule, as README.md gives it

pub spec fn advises_waiting(
  orders: [Order],
  if_wait: [Minute?],
  if_leave: [Minute?],
  is_within_grace: Bool,
) -> Bool {
  if is_within_grace {
    keeps_limits(orders, if_wait, if_leave)
  } else {
    prefers_waiting(orders, if_wait, if_leave)
  }
}

pub spec fn advised_reason(
  orders: [Order],
  if_wait: [Minute?],
  if_leave: [Minute?],
  is_within_grace: Bool,
) -> Reason {
  if advises_waiting(orders, if_wait, if_leave, is_within_grace)
      and not prefers_waiting(orders, if_wait, if_leave) {
    :within_grace
  } else {
    deciding_reason(orders, if_wait, if_leave)
  }
}

// Whether the comparison favors waiting, without any grace.
pub spec fn prefers_waiting(orders: [Order], if_wait: [Minute?], if_leave: [Minute?]) -> Bool {
  reason = deciding_reason(orders, if_wait, if_leave)
  reason is not :waiting_breaks_chilled_limit
    and extra_harm(reason, orders, if_wait, if_leave, orders.size) <= 0
}

pub spec fn deciding_reason(orders: [Order], if_wait: [Minute?], if_leave: [Minute?]) -> Reason {
  count = orders.size
  if not keeps_limits(orders, if_wait, if_leave) {
    :waiting_breaks_chilled_limit
  } else if extra_harm(:fewer_overdue_bags, orders, if_wait, if_leave, count) != 0 {
    :fewer_overdue_bags
  } else if extra_harm(:fewer_stranded_orders, orders, if_wait, if_leave, count) != 0 {
    :fewer_stranded_orders
  } else if extra_harm(:fewer_late_orders, orders, if_wait, if_leave, count) != 0 {
    :fewer_late_orders
  } else if extra_harm(:earlier_deliveries, orders, if_wait, if_leave, count) != 0 {
    :earlier_deliveries
  } else {
    :no_difference
  }
}

// How much more harm waiting does than leaving to the first `count` orders, by a reason's measure.
spec fn extra_harm(
  reason: Reason,
  orders: [Order],
  if_wait: [Minute?],
  if_leave: [Minute?],
  count: Int,
) -> Int {
  if count <= 0 or count > orders.size or count > if_wait.size or count > if_leave.size { return 0 }
  at = count - 1
  extra_harm(reason, orders, if_wait, if_leave, at)
    + extra_harm_to(reason, orders[at], if_wait[at], if_leave[at])
}

spec fn extra_harm_to(reason: Reason, order: Order, waited: Minute?, left: Minute?) -> Int {
  match reason {
    :fewer_overdue_bags => overdue_count(order.bags, waited) - overdue_count(order.bags, left)
    :fewer_stranded_orders => Int(waited is none) - Int(left is none)
    :fewer_late_orders => Int(misses(waited, order.due)) - Int(misses(left, order.due))
    :earlier_deliveries => (waited else 0) - (left else 0)
    :waiting_breaks_chilled_limit | :no_difference | :within_grace => 0
  }
}

pub spec fn overdue_count(bags: [Bag], delivery: Minute?) -> Int {
  bags.count(bag => is_spoiled(bag, delivery))
}

pub spec fn is_spoiled(bag: Bag, delivery: Minute?) -> Bool {
  bag.chilled_until is some(limit) and misses(delivery, limit)
}

// Whether a delivery is after a deadline, or never happens.
pub spec fn misses(delivery: Minute?, deadline: Int) -> Bool {
  not (delivery is some(time) and time <= deadline)
}

// Every chilled bag that leaving would deliver in time is still in time after waiting.
pub spec fn keeps_limits(orders: [Order], if_wait: [Minute?], if_leave: [Minute?]) -> Bool {
  if_wait.size == orders.size and if_leave.size == orders.size and every i, order in orders {
    every bag in order.bags {
      if bag.chilled_until is some(limit) and if_leave[i] is some(left) and left <= limit {
        if_wait[i] is some(waited) and waited <= limit
      }
    }
  }
}

spec fn is_no_later(delivery: Minute?, other: Minute?) -> Bool {
  other is none or (delivery is some(time) and other is some(other_time) and time <= other_time)
}
