import ./runs { Run }
import ./shifts { Handoff }

// The first handoff's orders are delivered at 10, and the second's at 70. The third's are stranded.
fn shift_with(orders: List<Order>) -> Shift {
  Shift {
    runs: [Run { id: 1, start: 0, end: 50 }, Run { id: 2, start: 60, end: 110 }],
    handoffs: [
      Handoff { id: 1, run: 0, planned: 0, delay: 0 },
      Handoff { id: 2, run: 0, planned: 0, delay: 1 },
      Handoff { id: 3, run: 1, planned: 60, delay: 1 },
    ],
    orders,
  }
}

fn order(reference: Text, handoff: Size, due: Minute, limits: [Minute?] = []) -> Order {
  bags = List.filled_by(limits.size, i => Bag { label: "{i}", chilled_until: limits[i] })
  Order { reference, handoff, ride: 10, due, bags }
}

test "an order is late from the minute after its promise, or if it's stranded" {
  shift = shift_with([order("A", 0, 10), order("B", 0, 9), order("C", 1, 68), order("D", 2, 999)])
  timetable = shift.timetable([none, none])
  expect late_orders(shift, timetable).map(late => (late.reference, late.minutes_late))
    == [("B", some(1)), ("C", some(2)), ("D", none)]
  expect late_orders(shift, timetable, first_run: 1).map(late => late.reference) == ["C", "D"]
}

test "an order that an earlier run takes but can't deliver is still listed" {
  shift = shift_with([Order { ..order("A", 0, 999, [999]), ride: 411 }, order("B", 0, 9, [9])])
  timetable = shift.timetable([none, none])
  expect late_orders(shift, timetable, first_run: 1).map(late => late.reference) == ["A"]
  expect overdue_bags(shift, timetable, first_run: 1).map(bag => bag.order) == ["A"]
}

test "each of an order's chilled bags is judged by its own limit, even if the order is on time" {
  shift = shift_with([order("A", 0, 99, [9, 10, none, 8]), order("B", 2, 999, [none, 999])])
  timetable = shift.timetable([none, none])
  expect overdue_bags(shift, timetable).map(bag => "{bag.order}{bag.label}") == ["A0", "A3", "B1"]
  expect overdue_bags(shift, timetable, first_run: 1).map(bag => bag.order) == ["B"]
}
