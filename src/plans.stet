// Dispatchers enter plans and their runs. A plan is work that belongs together, such as a day's.
import error
import json { Json }
import sql { Row }
import server/db { Page, Tx }
import server/http { Created }
import server/row
import server/verbs { Verbs }
import ./access { Dispatcher, Role, User }
import ./accounts { Added, Name, Paging }
import ./runs { max_delay }
import ./shifts { Grace }
import ./times { Time }

pub fn add_routes(edit router: http.Router<Text>) {
  router.change("POST /plans", add_plan)
  router.read("GET /plans", list_plans)
  router.change("PUT /plans/:id/grace", set_grace)
  router.change("POST /plans/:plan_id/runs", add_run)
  router.read("GET /runs", list_runs)
  router.change("DELETE /runs/:id", remove_run)
}

// For one courier in one plan.
const max_runs = 40

pub data Plan is Json, Row { id: Int, name: Text, grace_minutes: Grace }
data NewPlan is Json { name: Name }

fn add_plan(dispatcher: Dispatcher, edit tx: Tx, new: NewPlan) -> Created<Added> {
  Created(
    row.required(
      tx.execute_one<Added>(
        "insert into {access.plans(dispatcher)} (name) values ({new.name}) returning id"
      )
    )
  )
}

fn list_plans(dispatcher: Dispatcher, paging: Paging) -> Page<Plan> {
  db.page<Plan>(access.plans(dispatcher), "id desc", paging.page())
}

data NewGrace is Json { minutes: Grace }

fn set_grace(dispatcher: Dispatcher, edit tx: Tx, id: Int, new: NewGrace) {
  tx.must_change(
    "update {access.plans(dispatcher)} set grace_minutes = {new.minutes} where id = {id}"
  )
}

pub data PlannedRun is Json, Row {
  id: Int,
  plan_id: Int,
  courier_id: Int,
  starts_at: Time,
  ends_at: Time,
}

pub fn PlannedRun.includes(self, time: Time) -> Bool {
  @starts_at.minute <= time.minute <= @ends_at.minute
}

data NewRun is Json { courier_id: Int, starts_at: Time, ends_at: Time }

fn add_run(dispatcher: Dispatcher, edit tx: Tx, plan_id: Int, new: NewRun) -> Created<Added> {
  _ = error.found(tx.find<Plan>(access.plans(dispatcher), plan_id))
  role = tx.one<Role>("select role from {access.accounts(dispatcher)} where id = {new.courier_id}")
  error.check(
    role is some(:van | :scooter),
    "courier_id has to be a van or a scooter",
    code: "not_a_courier",
  )
  error.check(
    new.starts_at.minute < new.ends_at.minute,
    "a run has to end after it starts",
    code: "ends_too_early",
  )

  theirs = access.runs(dispatcher).where("courier_id = {new.courier_id}")
  reach = 1m * max_delay
  nearby = tx.all<PlannedRun>("""
    select * from {theirs}
    where plan_id = {plan_id}
      or (ends_at > {new.starts_at}::timestamptz - {reach}::interval
        and starts_at < {new.ends_at}::timestamptz + {reach}::interval)
    """)

  for other in nearby { check_apart(plan_id, new, other) }
  if nearby.count(other => other.plan_id == plan_id) >= max_runs {
    fail error.conflict("a courier can have {max_runs} runs in a plan", code: "too_many_runs")
  }

  Created(row.required(tx.execute_one<Added>("""
    insert into {access.runs(dispatcher)} (plan_id, courier_id, starts_at, ends_at)
    values ({plan_id}, {new.courier_id}, {new.starts_at}, {new.ends_at}) returning id
    """)))
}

// Each plan is forecast by itself. That's only right if no delay can reach from one into another,
// so a courier's plans have to be as far apart as the longest delay.
fn check_apart(plan_id: Int, new: NewRun, other: PlannedRun) {
  gap = max(
    new.starts_at.minute - other.ends_at.minute,
    other.starts_at.minute - new.ends_at.minute,
  )
  if gap < 0 {
    fail error.conflict("it overlaps the courier's run {other.id}", code: "runs_overlap")
  }

  if other.plan_id != plan_id and gap < max_delay {
    fail error.conflict(
      "it's within {max_delay} minutes of the courier's run {other.id}, so it belongs in plan {other.plan_id}",
      code: "plans_too_close",
    )
  }
}

data RunFilter is http.Query { plan_id: Int? = none, courier_id: Int? = none }

fn list_runs(user: User, filter: RunFilter, paging: Paging) -> Page<PlannedRun> {
  var rows = access.visible_runs(user)
  if filter.plan_id is some(id) { rows = rows.where("plan_id = {id}") }
  if filter.courier_id is some(id) { rows = rows.where("courier_id = {id}") }
  db.page<PlannedRun>(rows, "starts_at, id", paging.page())
}

fn remove_run(dispatcher: Dispatcher, edit tx: Tx, id: Int) {
  used = tx.one<Int>(
    "select id from {access.handoffs(dispatcher)} where van_run_id = {id} or scooter_run_id = {id} limit 1"
  )
  if used is some(handoff) {
    fail error.conflict("remove its handoff {handoff} first", code: "has_handoffs")
  }

  tx.must_change("delete from {access.runs(dispatcher)} where id = {id}")
}
