// Each is due at 60, and has a bag for each limit.
fn order(limits: [Minute?]) -> Order {
  bags = limits.map(chilled_until => Bag { label: "bag", chilled_until })
  Order { reference: "order", handoff: 0, ride: 0, due: 60, bags }
}

fn verdict(choice: Choice, reason: Reason) -> Verdict { Verdict { choice, reason } }

test "waiting that breaks one bag's limit isn't advised, however many others it saves" {
  orders = [order([30]), order([50, 50, 50])]
  expect choose(orders, [31, 40], [20, none]) == verdict(:leave, :waiting_breaks_chilled_limit)
  expect choose(orders, [30, 40], [20, none]) == verdict(:wait, :fewer_overdue_bags)
}

test "a bag that's overdue either way doesn't rule waiting out" {
  expect choose([order([10]), order([none])], [31, 40], [20, 90])
    == verdict(:wait, :fewer_late_orders)
}

test "a chilled bag counts for more than late orders, and so does a stranded order" {
  dry = order([none])
  expect choose([dry, dry, order([50])], [61, 61, 50], [20, 20, 51])
    == verdict(:wait, :fewer_overdue_bags)
  expect choose([dry, dry, dry], [61, 61, 61], [20, 20, none])
    == verdict(:wait, :fewer_stranded_orders)
}

test "otherwise fewer late orders win, then earlier deliveries, and then waiting" {
  orders = [order([none]), order([none])]
  expect choose(orders, [61, 61], [60, 300]) == verdict(:leave, :fewer_late_orders)
  expect choose(orders, [30, 30], [20, 39]) == verdict(:leave, :earlier_deliveries)
  expect choose(orders, [30, 30], [20, 41]) == verdict(:wait, :earlier_deliveries)
  expect choose(orders, [30, 30], [20, 40]) == verdict(:wait, :no_difference)
}

// By the orders that both deliver, the first would beat the second, that the third, and that the
// first.
test "choices that strand different orders are ranked by all the deliveries that each makes" {
  orders = [order([none]), order([none]), order([none])]
  first: List<Minute?> = [none, 20, 11]
  second: List<Minute?> = [10, none, 12]
  third: List<Minute?> = [11, 19, none]
  expect choose(orders, first, second) == verdict(:leave, :earlier_deliveries)
  expect choose(orders, second, third) == verdict(:wait, :earlier_deliveries)
  expect choose(orders, third, first) == verdict(:wait, :earlier_deliveries)
}

test "the grace is only the reason if the comparison favors leaving" {
  (orders, graced) = ([order([none]), order([none])], verdict(:wait, :within_grace))
  expect advise(orders, [61, 61], [60, 300], false) == verdict(:leave, :fewer_late_orders)
  expect advise(orders, [61, 61], [60, 300], true) == graced
  expect advise(orders, [30, 30], [20, 39], true) == graced
  expect advise(orders, [none, 30], [20, 40], true) == graced
  expect advise(orders, [30, 30], [20, 41], true) == verdict(:wait, :earlier_deliveries)
  expect advise(orders, [30, 30], [20, 40], true) == verdict(:wait, :no_difference)
}

test "the grace never breaks a chilled bag's limit, but one that's overdue anyway doesn't stop it" {
  orders = [order([30]), order([none])]
  expect advise(orders, [31, 40], [30, 41], true) == verdict(:leave, :waiting_breaks_chilled_limit)
  expect advise(orders, [35, 40], [31, 41], true) == verdict(:wait, :within_grace)
}
