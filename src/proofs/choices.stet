// What the search for advice needs to know about the rule.
part of choices

// An order that's delivered at the same time either way has no say. So two comparisons come out the
// same if they differ only in such orders.
pub proof fn same_preference(
  orders: [Order],
  a: [Minute?],
  b: [Minute?],
  c: [Minute?],
  d: [Minute?],
) {
  require a.size == orders.size, b.size == orders.size, c.size == orders.size, d.size == orders.size
  require every i in 0..orders.size {
    (a[i] == b[i] and c[i] == d[i]) or (a[i] == c[i] and b[i] == d[i])
  }

  claim prefers_waiting(orders, a, b) == prefers_waiting(orders, c, d)
  claim keeps_limits(orders, a, b) == keeps_limits(orders, c, d)

  prove every reason: Reason {
    extra_harm(reason, orders, a, b, orders.size) == extra_harm(reason, orders, c, d, orders.size)
  }
}

// ## The rule ranks timetables consistently

pub proof fn preference_carries_over(orders: [Order], a: [Minute?], b: [Minute?], c: [Minute?]) {
  require a.size == orders.size, b.size == orders.size, c.size == orders.size
  require prefers_waiting(orders, a, b), prefers_waiting(orders, b, c)
  claim prefers_waiting(orders, a, c)

  count = orders.size
  prove keeps_limits(orders, a, c)
  harm_adds_up(:fewer_overdue_bags, orders, a, b, c, count)
  harm_adds_up(:fewer_stranded_orders, orders, a, b, c, count)
  harm_adds_up(:fewer_late_orders, orders, a, b, c, count)
  harm_adds_up(:earlier_deliveries, orders, a, b, c, count)
}

proof fn harm_adds_up(
  reason: Reason,
  orders: [Order],
  a: [Minute?],
  b: [Minute?],
  c: [Minute?],
  count: Int,
) {
  require a.size == orders.size, b.size == orders.size, c.size == orders.size
  claim extra_harm(reason, orders, a, c, count)
    == extra_harm(reason, orders, a, b, count) + extra_harm(reason, orders, b, c, count)

  if count > 0 { harm_adds_up(reason, orders, a, b, c, count - 1) }
}
