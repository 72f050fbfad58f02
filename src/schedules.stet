// Turns the rows that were read into each courier's schedule, which a forecast is made from.
import server/db { Tx }
import ./gone_runs { are_gone, count_gone }
import ./plan_rows { BagRow, HandoffRow, OrderRow, ReportRow, Rows, read_rows }
import ./plans { PlannedRun }
import ./runs { Delay, Run, are_in_order }
import ./shifts { Bag, Grace, Handoff, Order, Shift }
import ./vans { Van, van_delay }

// A handoff, and how late its van will be there.
pub data Stop { row: HandoffRow, delay: Delay }

// One courier's part of a plan. A van's stops are its drop-offs, and its shift has only runs. A
// scooter's are its pickups, in the same order as its shift's handoffs.
pub type Schedule {
  pub readonly courier_id: Int,
  pub readonly shift: Shift,
  pub readonly drop_offs: List<Stop>,
  pub readonly pickups: List<Stop>,
}
  claim has_handoffs_of(@shift, @pickups)

// Each of the couriers has to have a run in the plan.
pub fn load(edit tx: Tx, plan_id: Int, courier_ids: [Int]) -> List<Schedule> {
  schedules_of(read_rows(edit tx, plan_id, courier_ids), courier_ids)
}

// The schedule of one of the scooters that these rows cover.
pub fn scooter_schedule(rows: Rows, id: Int) -> Schedule {
  claim result.courier_id == id
    and is_schedule_of(result, with_pickups_of(rows, id), runs_by_courier(rows.runs, rows.reports))

  schedules_of(with_pickups_of(rows, id), [id])[0]
}

fn with_pickups_of(rows: Rows, id: Int) -> Rows {
  claim result == Rows { ..rows, handoffs: result.handoffs }
  claim every row in rows.handoffs { result.handoffs.has(row) == (row.scooter_id == id) }

  Rows { ..rows, handoffs: rows.handoffs.filter(row => row.scooter_id == id) }
}

// ## From rows to schedules

fn schedules_of(rows: Rows, courier_ids: [Int]) -> List<Schedule> {
  claim result.size == courier_ids.size
  claim every i, schedule in result {
    schedule.courier_id == courier_ids[i]
      and is_schedule_of(schedule, rows, runs_by_courier(rows.runs, rows.reports))
  }

  by_courier = runs_by_courier(rows.runs, rows.reports)
  stops = stops_of(by_courier, rows.handoffs)
  cargo = Cargo(rows.orders, rows.bags)
  courier_ids.map(courier_id => {
    theirs = by_courier.get(courier_id) else panic("each courier has a run")
    pickups = stops.filter(stop => stop.row.scooter_id == courier_id)
    drop_offs = stops.filter(stop => stop.row.van_id == courier_id)
    proof rows_of_stops(stops, rows.handoffs, courier_id)
    gone = count_gone(courier_id, theirs, rows.gone, pickups)
    shift = shift_of(theirs, pickups, cargo, rows.grace, gone)
    Schedule { courier_id, shift, drop_offs, pickups }
  })
}

// A schedule has all of its courier's runs, handoffs and orders, each van's delay and the grace,
// and knows which of the runs have gone.
spec fn is_schedule_of(schedule: Schedule, rows: Rows, by_courier: Map<Int, List<Run>>) -> Bool {
  id = schedule.courier_id
  by_courier.get(id) is some(theirs)
    and schedule.shift.runs == theirs
    and schedule.shift.grace == rows.grace
    and are_gone(schedule.shift.gone, id, theirs, rows.gone, schedule.pickups)
    and schedule.pickups.map(stop => stop.row) == rows.handoffs.filter(row => row.scooter_id == id)
    and schedule.drop_offs.map(stop => stop.row) == rows.handoffs.filter(row => row.van_id == id)
    and (every stop in schedule.pickups { has_vans_delay(stop, by_courier) })
    and (every stop in schedule.drop_offs { has_vans_delay(stop, by_courier) })
    and has_handoffs_of(schedule.shift, schedule.pickups)
    and has_orders_of(schedule.shift, schedule.pickups, rows.orders, rows.bags)
}

// Picking a courier's stops picks their rows.
proof fn rows_of_stops(stops: [Stop], rows: [HandoffRow], id: Int) {
  require stops.size == rows.size, every i, stop in stops { stop.row == rows[i] }
  claim stops.filter(stop => stop.row.scooter_id == id).map(stop => stop.row)
    == rows.filter(row => row.scooter_id == id)
  claim stops.filter(stop => stop.row.van_id == id).map(stop => stop.row)
    == rows.filter(row => row.van_id == id)

  if stops.size > 0 {
    rows_of_stops(stops[..stops.size - 1], rows[..rows.size - 1], id)
  }
}

// ### Runs

spec fn is_run_of(run: Run, row: PlannedRun, reports: [ReportRow]) -> Bool {
  own = reports.filter(report => report.run_id == row.id)
  run.id == row.id
    and run.start == row.starts_at.minute
    and run.end == row.ends_at.minute
    and run.reports.size == own.size
    and every i, report in run.reports {
      report.from == own[i].from_at.minute and report.minutes == own[i].minutes
    }
}

spec fn are_runs_of(theirs: [Run], rows: [PlannedRun], reports: [ReportRow]) -> Bool {
  theirs.size == rows.size and every i, run in theirs { is_run_of(run, rows[i], reports) }
}

// A courier who has no runs is left out.
fn runs_by_courier(rows: [PlannedRun], reports: [ReportRow]) -> Map<Int, List<Run>> {
  claim every id, theirs in result {
    are_runs_of(theirs, rows.filter(row => row.courier_id == id), reports)
  }

  by_run = reports.group_by(report => report.run_id)
  var found = Map<Int, List<Run>>()
  for courier_id, theirs in rows.group_by(row => row.courier_id) {
    found[courier_id] = theirs.map(row => run_of(row, by_run.get(row.id) else []))
  }

  found
}

fn run_of(row: PlannedRun, reports: [ReportRow]) -> Run {
  Run {
    id: row.id,
    start: row.starts_at.minute,
    end: row.ends_at.minute,
    reports: reports.map(each => each.report()),
  }
}

// ### Handoffs

// Whether a stop is as late as its own van is, at its time in its own run.
spec fn has_vans_delay(stop: Stop, by_courier: Map<Int, List<Run>>) -> Bool {
  by_courier.get(stop.row.van_id) is some(theirs) and any at, run in theirs {
    run.id == stop.row.van_run_id
      and stop.delay == van_delay(theirs, at, stop.row.arrives_at.minute)
  }
}

fn stops_of(by_courier: Map<Int, List<Run>>, rows: [HandoffRow]) -> List<Stop> {
  claim result.size == rows.size
  claim every i, stop in result { stop.row == rows[i] and has_vans_delay(stop, by_courier) }

  var vans = Map<Int, Van>(), stops = List<Stop>()
  for row in rows {
    invariant every id, van in vans { by_courier.get(id) is some(theirs) and van.runs == theirs }

    theirs = by_courier.get(row.van_id) else panic("each van's runs were read")
    if not vans.has(row.van_id) { vans[row.van_id] = Van(theirs) }
    run = theirs.find_where(each => each.id == row.van_run_id) else panic("it's this van's")
    stops.push(Stop { row, delay: vans[row.van_id].delay_at(run, row.arrives_at.minute) })
  }

  stops
}

// A handoff is meant for its own run, or if it was left behind, for the first run after the last
// one that left it. Either may have gone.
spec fn is_handoff_of(handoff: Handoff, stop: Stop, theirs: [Run]) -> Bool {
  handoff.id == stop.row.id
    and handoff.planned == stop.row.arrives_at.minute
    and handoff.delay == stop.delay
    and handoff.is_left == (stop.row.left_by_start is not none)
    and match stop.row.left_by_start {
      some(left) => every at, run in theirs { (at < handoff.run) == (run.start <= left.minute) }
      none => theirs.get(handoff.run) is some(run) and run.id == stop.row.scooter_run_id
    }
}

spec fn has_handoffs_of(shift: Shift, pickups: [Stop]) -> Bool {
  shift.handoffs.size == pickups.size
    and every i, handoff in shift.handoffs { is_handoff_of(handoff, pickups[i], shift.runs) }
}

fn handoff_of(stop: Stop, theirs: [Run]) -> Handoff {
  require are_in_order(theirs)
  claim is_handoff_of(result, stop, theirs)

  run = match stop.row.left_by_start {
    some(left) => theirs.find_where(each => each.start > left.minute) else theirs.size
    none => theirs.find_where(each => each.id == stop.row.scooter_run_id)
      else panic("it's this scooter's")
  }

  Handoff {
    id: stop.row.id,
    run,
    planned: stop.row.arrives_at.minute,
    delay: stop.delay,
    is_left: stop.row.left_by_start is not none,
  }
}

fn shift_of(theirs: [Run], pickups: [Stop], cargo: Cargo, grace: Grace, gone: Size) -> Shift {
  claim result.runs == theirs and result.grace == grace and result.gone == gone
  claim has_handoffs_of(result, pickups)
  claim has_orders_of(result, pickups, cargo.order_rows, cargo.bag_rows)

  var orders = List<Order>()
  for handoff, stop in pickups {
    invariant every order in orders { order.handoff < handoff }
    invariant every at in 0..handoff {
      are_orders_of(
        orders.filter(order => order.handoff == at),
        pickups[at],
        cargo.order_rows,
        cargo.bag_rows,
      )
    }

    orders.append(cargo.orders_at(handoff, stop))
  }

  Shift {
    runs: theirs,
    handoffs: pickups.map(stop => handoff_of(stop, theirs)),
    orders,
    grace,
    gone,
  }
}

// ### Orders

spec fn has_orders_of(shift: Shift, pickups: [Stop], rows: [OrderRow], bags: [BagRow]) -> Bool {
  every at, stop in pickups {
    are_orders_of(shift.orders.filter(order => order.handoff == at), stop, rows, bags)
  }
}

// Whether these are a stop's orders, each once, with its promise, its planned time and its bags.
spec fn are_orders_of(orders: [Order], stop: Stop, rows: [OrderRow], bags: [BagRow]) -> Bool {
  own = rows.filter(row => row.handoff_id == stop.row.id)
  orders.size == own.size and every i, order in orders {
    order.reference == own[i].reference
      and order.due == own[i].due_at.minute
      and are_bags_of(order.bags, own[i].reference, bags)
      and stop.row.rides_from.minute + order.ride == own[i].planned_at.minute
  }
}

spec fn are_bags_of(bags: [Bag], reference: Text, rows: [BagRow]) -> Bool {
  own = rows.filter(row => row.reference == reference)
  bags.size == own.size and every i, bag in bags {
    bag.label == own[i].label and bag.chilled_until == own[i].chilled_until?.minute
  }
}

// Orders by their handoff's id, and bags by their order's reference.
type Cargo {
  orders: Map<Int, List<OrderRow>>,
  bags: Map<Text, List<BagRow>>,
  order_rows: ProofOnly<List<OrderRow>>,
  bag_rows: ProofOnly<List<BagRow>>,
}
  claim every id, own in @orders { own == @order_rows.filter(row => row.handoff_id == id) }
  claim every reference, own in @bags { own == @bag_rows.filter(row => row.reference == reference) }

fn Cargo.new(orders: [OrderRow], bags: [BagRow]) -> Cargo {
  claim result.order_rows == orders and result.bag_rows == bags

  Cargo {
    orders: orders.group_by(row => row.handoff_id),
    bags: bags.group_by(row => row.reference),
    order_rows: proof_only(orders),
    bag_rows: proof_only(bags),
  }
}

// The orders of a stop, which is at position `handoff` in its shift.
fn Cargo.orders_at(self, handoff: Size, stop: Stop) -> List<Order> {
  claim every order in result { order.handoff == handoff }
  claim are_orders_of(result, stop, @order_rows, @bag_rows)

  rows = @orders.get(stop.row.id) else panic("a handoff has an order")
  rows.map(row => Order {
    reference: row.reference,
    handoff,
    ride: row.planned_at.minute - stop.row.rides_from.minute,
    due: row.due_at.minute,
    bags: @bags_of(row.reference),
  })
}

fn Cargo.bags_of(self, reference: Text) -> List<Bag> {
  claim are_bags_of(result, reference, @bag_rows)

  rows = @bags.get(reference) else panic("an order has a bag")
  rows.map(row => Bag { label: row.label, chilled_until: row.chilled_until?.minute })
}
