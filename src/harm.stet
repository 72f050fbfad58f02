// The late orders and overdue chilled bags under a timetable, as they're sent. A time that's null
// means that the order is stranded.
import json { Json }
import ./choices { is_late, is_overdue, is_spoiled, keeps_limits, misses, overdue_count }
import ./runs { Minute }
import ./shifts { Bag, Order, Shift, Timetable }
import ./times { Time }

pub data LateOrder { reference: Text, due_at: Time, expected_at: Time?, minutes_late: Int? }
pub LateOrder is Json { writes_null = true }

pub data OverdueBag { order: Text, label: Text, chilled_until: Time, expected_at: Time? }
pub OverdueBag is Json { writes_null = true }

// These two leave out the orders that are delivered by a run before `first_run`.
pub fn late_orders(shift: Shift, timetable: Timetable, first_run: Size = 0) -> List<LateOrder> {
  claim are_late_orders(result, shift, timetable, first_run, shift.orders.size)

  var found = List<LateOrder>()
  for at, order in shift.orders {
    delivery = timetable.deliveries[at]
    if is_delivered_before(timetable, order, delivery, first_run) or not is_late(order, delivery) {
      continue
    }

    found.push(LateOrder {
      reference: order.reference,
      due_at: Time { minute: order.due },
      expected_at: delivery.map(minute => Time { minute }),
      minutes_late: delivery.map(minute => minute - order.due),
    })
  }

  found
}

pub fn overdue_bags(shift: Shift, timetable: Timetable, first_run: Size = 0) -> List<OverdueBag> {
  claim are_overdue_bags(result, shift, timetable, first_run, shift.orders.size)

  var found = List<OverdueBag>()
  for at, order in shift.orders {
    delivery = timetable.deliveries[at]
    if is_delivered_before(timetable, order, delivery, first_run) { continue }
    found.append(overdue_bags_of(order, delivery))
  }

  found
}

fn overdue_bags_of(order: Order, delivery: Minute?) -> List<OverdueBag> {
  claim result.size == overdue_count(order.bags, delivery)
  claim every bag in order.bags {
    if is_spoiled(bag, delivery) {
      any shown in result { shows_bag(shown, order, bag, delivery) }
    }
  }

  claim every shown in result {
    any bag in order.bags {
      is_spoiled(bag, delivery) and shows_bag(shown, order, bag, delivery)
    }
  }

  var found = List<OverdueBag>()
  for bag in order.bags {
    if bag.chilled_until is some(limit) and is_overdue(bag, delivery) {
      found.push(OverdueBag {
        order: order.reference,
        label: bag.label,
        chilled_until: Time { minute: limit },
        expected_at: delivery.map(minute => Time { minute }),
      })
    }
  }

  found
}

fn is_delivered_before(
  timetable: Timetable,
  order: Order,
  delivery: Minute?,
  first_run: Size,
) -> Bool {
  delivery is not none and timetable.pickups[order.handoff] is some(run) and run < first_run
}

// ## What the lists have to be

// Whether a list has each bag that another does.
pub spec fn has_all_bags(list: [OverdueBag], others: [OverdueBag]) -> Bool {
  every other in others {
    any bag in list { bag.order == other.order and bag.label == other.label }
  }
}

pub proof fn no_new_overdue_bags(
  shift: Shift,
  first_run: Int,
  if_wait: Timetable,
  if_leave: Timetable,
  waiting: [OverdueBag],
  leaving: [OverdueBag],
) {
  require are_overdue_bags(waiting, shift, if_wait, first_run, shift.orders.size)
  require are_overdue_bags(leaving, shift, if_leave, first_run, shift.orders.size)
  require keeps_limits(shift.orders, if_wait.deliveries, if_leave.deliveries)
  require every at in 0..shift.orders.size {
    is_listed(shift, if_wait, first_run, at) == is_listed(shift, if_leave, first_run, at)
  }

  claim has_all_bags(leaving, waiting)
}

// Whether the order at this position is stranded, or goes with the run at `first_run` or a later
// one.
pub spec fn is_listed(shift: Shift, timetable: Timetable, first_run: Int, at: Int) -> Bool {
  shift.orders.get(at) is some(order)
    and at < timetable.deliveries.size
    and (timetable.deliveries[at] is none
      or (timetable.pickups.get(order.handoff) is some(pickup)
        and not (pickup is some(run) and run < first_run)))
}

spec fn is_listed_late(shift: Shift, timetable: Timetable, first_run: Int, at: Int) -> Bool {
  is_listed(shift, timetable, first_run, at)
    and misses(timetable.deliveries[at], shift.orders[at].due)
}

// Of the first `count` orders, a list has each that's late, once and in order, and no other.
pub spec fn are_late_orders(
  list: [LateOrder],
  shift: Shift,
  timetable: Timetable,
  first_run: Int,
  count: Int,
) -> Bool {
  late = range_list(0, count).filter(at => is_listed_late(shift, timetable, first_run, at))
  list.size == late.size and every i, at in late {
    shift.orders.get(at) is some(order)
      and timetable.deliveries.get(at) is some(delivery)
      and shows_late_order(list[i], order, delivery)
  }
}

spec fn shows_late_order(shown: LateOrder, order: Order, delivery: Minute?) -> Bool {
  shown.reference == order.reference
    and shown.due_at.minute == order.due
    and shown.expected_at?.minute == delivery
    and match delivery {
      some(minute) => shown.minutes_late is some(late) and late == minute - order.due
      none => shown.minutes_late is none
    }
}

// Of their bags, it has each that's overdue, and no more than those.
pub spec fn are_overdue_bags(
  list: [OverdueBag],
  shift: Shift,
  timetable: Timetable,
  first_run: Int,
  count: Int,
) -> Bool {
  list.size == range_list(0, count).sum(at => if is_listed(shift, timetable, first_run, at) {
    overdue_count(shift.orders[at].bags, timetable.deliveries[at])
  } else {
    0
  })
    and (every at in 0..count {
      if is_listed(shift, timetable, first_run, at) {
        every bag in shift.orders[at].bags {
          if is_spoiled(bag, timetable.deliveries[at]) {
            any shown in list {
              shows_bag(shown, shift.orders[at], bag, timetable.deliveries[at])
            }
          }
        }
      }
    })
    and every shown in list {
      any at in 0..count {
        is_listed(shift, timetable, first_run, at) and any bag in shift.orders[at].bags {
          is_spoiled(bag, timetable.deliveries[at])
            and shows_bag(shown, shift.orders[at], bag, timetable.deliveries[at])
        }
      }
    }
}

spec fn shows_bag(shown: OverdueBag, order: Order, bag: Bag, delivery: Minute?) -> Bool {
  shown.order == order.reference
    and shown.label == bag.label
    and bag.chilled_until == some(shown.chilled_until.minute)
    and shown.expected_at?.minute == delivery
}
