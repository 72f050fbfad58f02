// Dispatchers enter handoffs, each with the orders whose bags it passes from a van to a scooter.
import error
import json { Json }
import server/db { Tx }
import server/http { Created }
import server/row
import server/verbs { Verbs }
import ./access { Dispatcher, Role }
import ./accounts { Added, Name }
import ./plan_rows { BagRow, OrderRow }
import ./plans { PlannedRun }
import ./quotas
import ./times { Time }

pub fn add_routes(edit router: http.Router<Text>) {
  router.with(
    http.Options { max_body: 1 << 20 },
    group => group.change("POST /plans/:plan_id/handoffs", add_handoff),
  )
  router.change("DELETE /handoffs/:id", remove_handoff)
}

data NewBag { label: Name, chilled_until: Time? = none }

data NewOrder { reference: Name, planned_at: Time, due_at: Time, bags: List<NewBag> }

data NewHandoff is Json {
  van_run_id: Int,
  scooter_run_id: Int,
  place: Name,
  arrives_at: Time,
  orders: List<NewOrder>,
}

fn add_handoff(
  dispatcher: Dispatcher,
  edit tx: Tx,
  plan_id: Int,
  new: NewHandoff,
) -> Created<Added> {
  van_run = find_run(dispatcher, edit tx, plan_id, new.van_run_id, :van)
  scooter_run = find_run(dispatcher, edit tx, plan_id, new.scooter_run_id, :scooter)
  check_times(new, van_run, scooter_run)
  check_orders(new.orders)
  check_room(dispatcher, edit tx, scooter_run, new.orders.sum(order => order.bags.size))

  references = new.orders.map(order => order.reference)
  taken = tx.one<Int>("""
    select handoff_id from {access.orders(dispatcher)}
    where plan_id = {plan_id} and reference = any({references}) limit 1
    """)

  if taken is some(id) {
    fail error.conflict("one of the orders is already in handoff {id}", code: "order_taken")
  }

  added = row.required(tx.execute_one<Added>("""
    insert into {access.handoffs(dispatcher)} (van_run_id, scooter_run_id, place, arrives_at)
    values ({new.van_run_id}, {new.scooter_run_id}, {new.place}, {new.arrives_at}) returning id
    """))

  var orders = List<OrderRow>(), bags = List<BagRow>()
  for order in new.orders {
    orders.push(OrderRow {
      plan_id,
      reference: order.reference,
      handoff_id: added.id,
      planned_at: order.planned_at,
      due_at: order.due_at,
    })

    for bag in order.bags {
      bags.push(BagRow {
        plan_id,
        reference: order.reference,
        label: bag.label,
        chilled_until: bag.chilled_until,
      })
    }
  }

  _ = tx.insert_all(access.orders(dispatcher), orders)
  _ = tx.insert_all(access.bags(dispatcher), bags)
  Created(added)
}

pub fn find_run(
  dispatcher: Dispatcher,
  edit tx: Tx,
  plan_id: Int,
  id: Int,
  role: Role,
) -> PlannedRun {
  tx.one<PlannedRun>("""
    select run.* from {access.runs(dispatcher)} join {access.accounts(dispatcher)} on account.id = run.courier_id
    where run.id = {id} and run.plan_id = {plan_id} and account.role = {role}
    """)
    else fail error.bad_request("run {id} isn't a {role}'s run in this plan", code: "wrong_run")
}

// The plan has to work when nobody is late.
fn check_times(new: NewHandoff, van_run: PlannedRun, scooter_run: PlannedRun) {
  error.check(
    van_run.includes(new.arrives_at),
    "arrives_at has to be within the van's run",
    code: "outside_run",
  )
  error.check(
    new.arrives_at.minute <= scooter_run.starts_at.minute,
    "the bags have to arrive by the start of the scooter's run",
    code: "arrives_too_late",
  )
  error.check(
    new.orders.all(order => scooter_run.includes(order.planned_at)),
    "each planned_at has to be within the scooter's run",
    code: "outside_run",
  )
}

fn check_orders(orders: [NewOrder]) {
  error.check(
    not orders.is_empty() and orders.all(order => not order.bags.is_empty()),
    "a handoff needs an order, and each order a bag",
    code: "no_bags",
  )

  error.check(
    are_distinct(orders.map(order => order.reference))
      and orders.all(order => are_distinct(order.bags.map(bag => bag.label))),
    "each order needs its own reference, and each of its bags its own label",
    code: "repeated_name",
  )
}

fn are_distinct(names: [Name]) -> Bool { Set.of(names).size == names.size }

fn check_room(dispatcher: Dispatcher, edit tx: Tx, scooter_run: PlannedRun, new_bags: Int) {
  loads = quotas.loads(dispatcher, scooter_run.plan_id, [scooter_run.courier_id])
  load = row.required(tx.one<quotas.Load>("select * from {loads}"))
  if not load.has_room_for(new_bags) { fail quotas.scooter_full() }
}

// Its orders and bags go with it.
fn remove_handoff(dispatcher: Dispatcher, edit tx: Tx, id: Int) {
  tx.must_change("delete from {access.handoffs(dispatcher)} where id = {id}")
}
