// Which scooters a page of advice or harm covers.
import error
import server/db { Tx }
import server/http
import ./access { Dispatcher }
import ./plans { Plan }
import ./schedules { Schedule }

// These keep one page to a bounded amount of work.
const max_couriers = 50
pub const max_lines = 5_000

pub type CourierCount = Int where 1 <= it <= max_couriers

// A page covers up to `limit` couriers, whose ids are above `after`.
pub data PageQuery is http.Query { after: Int = 0, limit: CourierCount = max_couriers }

// The scooters that a list can have anything about.
pub type Scooters = fed_by_late_vans | with_orders

// Their schedules, and whether other scooters follow them.
pub fn load(
  dispatcher: Dispatcher,
  plan_id: Int,
  query: PageQuery,
  scooters: Scooters,
) -> (List<Schedule>, Bool) {
  db.snapshot(tx => {
    _ = error.found(tx.find<Plan>(access.plans(dispatcher), plan_id))
    (after, count) = (query.after, query.limit + 1)
    ids = match scooters {
      :fed_by_late_vans => fed_by_late_vans(dispatcher, edit tx, plan_id, after, count)
      :with_orders => with_orders(dispatcher, edit tx, plan_id, after, count)
    }

    (schedules.load(edit tx, plan_id, ids.first_items(query.limit)), ids.size > query.limit)
  })
}

// The first scooters after an id that get bags from a van which has reported a delay in the plan.
// Nobody else can have a threatened handoff.
fn fed_by_late_vans(
  dispatcher: Dispatcher,
  edit tx: Tx,
  plan_id: Int,
  after: Int,
  count: Int,
) -> List<Int> {
  in_plan = access.runs(dispatcher).where("plan_id = {plan_id}")
  tx.all<Int>("""
    select distinct scooter.courier_id from {access.handoffs(dispatcher)}
    join (select * from {in_plan}) van on van.id = van_run_id
    join (select * from {in_plan}) scooter on scooter.id = scooter_run_id
    where scooter.courier_id > {after} and van.courier_id in (
      select courier_id from {in_plan} join {access.reports(:dispatcher(dispatcher))} on report.run_id = run.id
      where report.minutes > 0)
    order by scooter.courier_id limit {count}
    """)
}

// The first scooters after an id that get any bags in the plan. Nobody else can have a late order.
fn with_orders(
  dispatcher: Dispatcher,
  edit tx: Tx,
  plan_id: Int,
  after: Int,
  count: Int,
) -> List<Int> {
  in_plan = access.runs(dispatcher).where("plan_id = {plan_id}")
  tx.all<Int>("""
    select distinct courier_id from {in_plan} join {access.handoffs(dispatcher)} on scooter_run_id = run.id
    where courier_id > {after} order by courier_id limit {count}
    """)
}
