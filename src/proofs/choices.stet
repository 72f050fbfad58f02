// What the search for advice needs to know about the rule.
part of choices

// An order that's delivered at the same time either way has no say. So two comparisons come out the
// same if they differ only in such orders.
pub proof fn same_preference(
  orders: [Order],
  a: [Minute?],
  b: [Minute?],
  c: [Minute?],
  d: [Minute?],
) {
  require a.size == orders.size, b.size == orders.size, c.size == orders.size, d.size == orders.size
  require every i in 0..orders.size {
    (a[i] == b[i] and c[i] == d[i]) or (a[i] == c[i] and b[i] == d[i])
  }

  claim prefers_waiting(orders, a, b) == prefers_waiting(orders, c, d)

  prove keeps_limits(orders, a, b) == keeps_limits(orders, c, d)
  prove every reason: Reason {
    extra_harm(reason, orders, a, b, orders.size) == extra_harm(reason, orders, c, d, orders.size)
  } by {
    same_harm(reason, orders, a, b, c, d, orders.size)
  }
}

proof fn same_harm(
  reason: Reason,
  orders: [Order],
  a: [Minute?],
  b: [Minute?],
  c: [Minute?],
  d: [Minute?],
  count: Int,
) {
  require a.size == orders.size, b.size == orders.size, c.size == orders.size, d.size == orders.size
  require every i in 0..orders.size {
    (a[i] == b[i] and c[i] == d[i]) or (a[i] == c[i] and b[i] == d[i])
  }

  claim extra_harm(reason, orders, a, b, count) == extra_harm(reason, orders, c, d, count)

  if count > 0 { same_harm(reason, orders, a, b, c, d, count - 1) }
}
