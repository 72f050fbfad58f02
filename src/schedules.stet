// Reads what's been planned and reported into the values that a forecast is made from.
import sql { Row }
import server/db { Tx }
import ./access
import ./handoffs { BagRow, OrderRow }
import ./plans { PlannedRun }
import ./runs { Delay, Report, Run }
import ./shifts { Bag, Handoff, Order, Shift }
import ./times { Time }
import ./vans { Van, van_delay }

pub data HandoffRow is Row {
  id: Int,
  van_id: Int,
  van_run_id: Int,
  scooter_id: Int,
  scooter_run_id: Int,
  place: Text,
  arrives_at: Time,
  left_by_start: Time?,
}

// A handoff, and how late its van will be there.
pub data Stop { row: HandoffRow, delay: Delay }

// One courier's part of a plan. A van's stops are its drop-offs, and its shift has only runs. A
// scooter's are its pickups, in the same order as its shift's handoffs.
pub data Schedule { courier_id: Int, shift: Shift, drop_offs: List<Stop>, pickups: List<Stop> }

// The first scooters after an id that get bags from a van which has reported a delay in the plan.
// Nobody else can have a threatened handoff.
pub fn fed_by_late_vans(edit tx: Tx, plan_id: Int, after: Int, count: Int) -> List<Int> {
  in_plan = access.all_runs().where("plan_id = {plan_id}")
  tx.all<Int>("""
    select distinct scooter.courier_id from {access.all_handoffs()}
    join (select * from {in_plan}) van on van.id = van_run_id
    join (select * from {in_plan}) scooter on scooter.id = scooter_run_id
    where scooter.courier_id > {after} and van.courier_id in (
      select courier_id from {in_plan} join {access.all_reports()} on report.run_id = run.id
      where report.minutes > 0)
    order by scooter.courier_id limit {count}
    """)
}

// Each of the couriers has to have a run in the plan.
pub fn load(edit tx: Tx, plan_id: Int, courier_ids: [Int]) -> List<Schedule> {
  rows = tx.all<HandoffRow>("""
    select handoff.*, van.courier_id as van_id, scooter.courier_id as scooter_id
    from {access.all_handoffs()}
    join (select * from {access.all_runs()}) van on van.id = van_run_id
    join (select * from {access.all_runs()}) scooter on scooter.id = scooter_run_id
    where van.plan_id = {plan_id} and scooter.plan_id = {plan_id}
      and (van.courier_id = any({courier_ids}) or scooter.courier_id = any({courier_ids}))
    order by arrives_at, handoff.id
    """)

  by_courier = runs_of(edit tx, plan_id, courier_ids + rows.map(row => row.van_id))
  stops = stops_of(by_courier, rows)
  received = rows.filter(row => courier_ids.has(row.scooter_id)).map(row => row.id)
  cargo = cargo_of(edit tx, plan_id, received)
  courier_ids.map(courier_id => {
    theirs = by_courier.get(courier_id) else panic("each courier has a run")
    pickups = stops.filter(stop => stop.row.scooter_id == courier_id)
    drop_offs = stops.filter(stop => stop.row.van_id == courier_id)
    Schedule { courier_id, shift: shift_of(theirs, pickups, cargo), drop_offs, pickups }
  })
}

// Whether a stop is as late as its own van is, at its time in its own run.
spec fn has_vans_delay(stop: Stop, by_courier: Map<Int, List<Run>>) -> Bool {
  by_courier.get(stop.row.van_id) is some(theirs) and any at, run in theirs {
    run.id == stop.row.van_run_id
      and stop.delay == van_delay(theirs, at, stop.row.arrives_at.minute)
  }
}

fn stops_of(by_courier: Map<Int, List<Run>>, rows: [HandoffRow]) -> List<Stop> {
  claim result.size == rows.size
  claim every i, stop in result { stop.row == rows[i] and has_vans_delay(stop, by_courier) }

  var vans = Map<Int, Van>(), stops = List<Stop>()
  for row in rows {
    invariant every id, van in vans { by_courier.get(id) is some(theirs) and van.runs == theirs }

    theirs = by_courier.get(row.van_id) else panic("each van's runs were read")
    if not vans.has(row.van_id) { vans[row.van_id] = Van(theirs) }
    run = theirs.find_where(each => each.id == row.van_run_id) else panic("it's this van's")
    stops.push(Stop { row, delay: vans[row.van_id].delay_at(run, row.arrives_at.minute) })
  }

  stops
}

fn shift_of(theirs: [Run], pickups: [Stop], cargo: Cargo) -> Shift {
  var fed = List<Handoff>(), orders = List<Order>()
  for handoff, stop in pickups {
    own = theirs.find_where(each => each.id == stop.row.scooter_run_id)
      else panic("it's this scooter's")
    run = if stop.row.left_by_start is some(left) {
      theirs.count(each => each.start <= left.minute)
    } else {
      own
    }

    fed.push(Handoff {
      id: stop.row.id,
      run,
      planned: stop.row.arrives_at.minute,
      delay: stop.delay,
    })

    for row in cargo.orders.get(stop.row.id) else panic("a handoff has an order") {
      bags = cargo.bags.get(row.reference) else panic("an order has a bag")
      ride = row.planned_at.minute - theirs[own].start
      orders.push(Order { reference: row.reference, handoff, ride, due: row.due_at.minute, bags })
    }
  }

  Shift { runs: theirs, handoffs: fed, orders }
}

// Orders by their handoff's id, and bags by their order's reference.
data Cargo { orders: Map<Int, List<OrderRow>> = Map(), bags: Map<Text, List<Bag>> = Map() }

fn cargo_of(edit tx: Tx, plan_id: Int, handoff_ids: [Int]) -> Cargo {
  var cargo = Cargo {}
  orders = access.all_orders().where("handoff_id = any({handoff_ids})")
  for row in tx.all<OrderRow>("select * from {orders} order by planned_at, reference") {
    cargo.orders.get_or_insert(row.handoff_id, []).push(row)
  }

  bags = tx.all<BagRow>("""
    select * from {access.all_bags()}
    where plan_id = {plan_id} and reference in (select grocery_order.reference from {orders})
    order by label
    """)

  for row in bags {
    bag = Bag { label: row.label, chilled_until: row.chilled_until?.minute }
    cargo.bags.get_or_insert(row.reference, []).push(bag)
  }

  cargo
}

data ReportRow is Row { run_id: Int, from_at: Time, minutes: Delay }

// Each courier's runs in a plan, in order. A courier who has none is left out.
fn runs_of(edit tx: Tx, plan_id: Int, courier_ids: [Int]) -> Map<Int, List<Run>> {
  theirs = access.all_runs().where("plan_id = {plan_id} and courier_id = any({courier_ids})")
  var reports = Map<Int, List<Report>>(), found = Map<Int, List<Run>>()
  for row in tx.all<ReportRow>(
    "select * from {access.all_reports()} where run_id in (select run.id from {theirs})"
  ) {
    reports.get_or_insert(row.run_id, [])
      .push(Report { from: row.from_at.minute, minutes: row.minutes })
  }

  for row in tx.all<PlannedRun>("select * from {theirs} order by starts_at") {
    run = Run {
      id: row.id,
      start: row.starts_at.minute,
      end: row.ends_at.minute,
      reports: reports.swap_remove(row.id) else [],
    }

    found.get_or_insert(row.courier_id, []).push(run)
  }

  found
}
