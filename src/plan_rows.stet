// The rows that a forecast is made from, and reading them.
import sql { Row }
import server/db { Tx }
import ./access
import ./plans { Plan, PlannedRun }
import ./runs { Delay, Report }
import ./shifts { Grace }
import ./times { Time }

pub data ReportRow is Row { run_id: Int, from_at: Time, minutes: Delay }

pub fn ReportRow.report(self) -> Report { Report { from: @from_at.minute, minutes: @minutes } }

// A courier's runs have gone if they're planned to start by this time.
pub data GoneRow is Row { courier_id: Int, starts_at: Time }

pub data HandoffRow is Row {
  id: Int,
  van_id: Int,
  van_run_id: Int,
  scooter_id: Int,
  scooter_run_id: Int,
  place: Text,
  arrives_at: Time,
  left_by_start: Time?,
  // The planned start of the run that it was entered for, which a move doesn't change.
  rides_from: Time,
}

pub data OrderRow is Row {
  plan_id: Int,
  reference: Text,
  handoff_id: Int,
  planned_at: Time,
  due_at: Time,
}

pub data BagRow is Row { plan_id: Int, reference: Text, label: Text, chilled_until: Time? }

// What some couriers' forecasts depend on. The runs are in order, and include their vans'.
pub data Rows {
  grace: Grace,
  runs: List<PlannedRun>,
  reports: List<ReportRow>,
  gone: List<GoneRow>,
  handoffs: List<HandoffRow>,
  orders: List<OrderRow>,
  bags: List<BagRow>,
}

pub fn read_rows(edit tx: Tx, plan_id: Int, courier_ids: [Int]) -> Rows {
  stops = tx.all<HandoffRow>("""
    select handoff.*, van.courier_id as van_id, scooter.courier_id as scooter_id,
      coalesce(entered_start, scooter.starts_at) as rides_from
    from {access.all_handoffs()}
    join (select * from {access.all_runs()}) van on van.id = van_run_id
    join (select * from {access.all_runs()}) scooter on scooter.id = scooter_run_id
    where van.plan_id = {plan_id} and scooter.plan_id = {plan_id}
      and (van.courier_id = any({courier_ids}) or scooter.courier_id = any({courier_ids}))
    order by arrives_at, handoff.id
    """)

  with_vans = courier_ids + stops.map(row => row.van_id)
  theirs = access.all_runs().where("plan_id = {plan_id} and courier_id = any({with_vans})")
  received = stops.filter(row => courier_ids.has(row.scooter_id)).map(row => row.id)
  orders = access.all_orders().where("handoff_id = any({received})")
  plan = tx.find<Plan>(access.all_plans(), plan_id) else panic("each caller has found the plan")
  Rows {
    grace: plan.grace_minutes,
    runs: tx.all<PlannedRun>("select * from {theirs} order by starts_at"),
    reports: tx.all<ReportRow>(
      "select * from {access.all_reports()} where run_id in (select run.id from {theirs})"
    ),
    gone: tx.all<GoneRow>(
      "select * from {access.all_gone_runs()} where plan_id = {plan_id} and courier_id = any({courier_ids})"
    ),
    handoffs: stops,
    orders: tx.all<OrderRow>("select * from {orders} order by planned_at, reference"),
    bags: tx.all<BagRow>("""
      select * from {access.all_bags()}
      where plan_id = {plan_id} and reference in (select grocery_order.reference from {orders})
      order by label
      """),
  }
}
