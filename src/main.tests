// These tests run the real server beside an empty database, on a simulated network and clock.
import sql
import tasks
import server/access_test { Customer }
import server/db { Schema }
import server/scenarios { Reply }
import server/test_db
import server/two_worlds
import ./runs { max_delay }
import ./scenes/replies { column, delays, deliveries, lateness, refusal, starts, times }
import ./scenes/requests {
  Person, SentOrder, add_person, add_plan, add_run, admin, admin_token, advice, at, dispatcher,
  forecast, harm, leave, move, moves_of, order, post_handoff, put_grace, report,
}

with scenarios

const test_settings: [Str] = ["ADMIN_TOKEN={admin_token}"]

pub fn with_server(scene: fn()) {
  test_db.run(main, database.Migrations.steps, settings: test_settings, scene)
}

// The server finds a database that has had only its first seven migrations, and these statements.
pub fn with_old_database(inserts: [Sql], scene: fn()) {
  test_db.run(
    main,
    database.Migrations.steps[..7],
    settings: test_settings,
    inserts: inserts,
    scene,
  )
}

// ## Accounts

test "a token that an older build stored for the admin stops working" {
  inserts: List<Sql> = ["update account set token_hash = 'hash' where id = 1"]
  with_old_database(inserts, () => {
    expect test_db.rows("select id from account where token_hash is not null").is_empty()
    expect write_directly("update account set token_hash = 'hash' where id = 1")
      == "a value is invalid (violates admin_token_is_a_setting)"
  })
}

// ## Handoffs

// A van's run from 09:00 to 11:00, and a scooter's runs of 50 minutes at 10:00 and 11:00.
data Morning { plan: Int, van: Person, van_run: Int, scooter: Person, scooter_runs: List<Int> }

fn add_morning() -> Morning {
  (plan, van, scooter) = (add_plan(), add_person("Van", "van"), add_person("Ayşe", "scooter"))
  van_run = add_run(plan, van, "09:00", "11:00")
  scooter_runs: List<Int> = [
    add_run(plan, scooter, "10:00", "10:50"),
    add_run(plan, scooter, "11:00", "11:50"),
  ]
  Morning { plan, van, van_run, scooter, scooter_runs }
}

fn Morning.hand_off(self, run: Int, arrives: Str, orders: [SentOrder]) -> Reply {
  post_handoff(@plan, @van_run, @scooter_runs[run], arrives, orders)
}

// ## Making a move

// Three scooters leave Moda. The first has runs A and B, the second C and D, and the third E. X is
// for A, but its van is 35 minutes late. The other van brings W for A, Y for C and Z for E.
data Corner {
  plan: Int,
  scooters: List<Person>,
  vans: List<Person>,
  van_runs: List<Int>,
  a: Int,
  b: Int,
  c: Int,
  d: Int,
  e: Int,
  x: Int,
  w: Int,
  y: Int,
  z: Int,
}

fn add_corner(y_place: Str = "Moda", y_bags: Size = 1) -> Corner {
  plan = add_plan()
  scooters = [1, 2, 3].map(n => add_person("Scooter {n}", "scooter"))
  a = add_run(plan, scooters[0], "10:00", "10:50")
  b = add_run(plan, scooters[0], "11:00", "11:50")
  c = add_run(plan, scooters[1], "10:35", "10:55")
  d = add_run(plan, scooters[1], "11:00", "11:30")
  e = add_run(plan, scooters[2], "10:20", "11:00")
  vans = [1, 2].map(n => add_person("Van {n}", "van"))
  van_runs = vans.map(van => add_run(plan, van, "09:00", "12:00"))
  ids = [
    post_handoff(plan, van_runs[0], a, "09:55", [
      order("X", "10:30", "11:00").with_bags(2, "11:15"),
    ]),
    post_handoff(plan, van_runs[1], a, "09:55", [
      order("W", "10:10", "10:30").with_bags(1, "10:30"),
    ]),
    post_handoff(
      plan,
      van_runs[1],
      c,
      "09:55",
      [order("Y", "10:45", "11:00").with_bags(y_bags)],
      y_place,
    ),
    post_handoff(plan, van_runs[1], e, "09:55", [
      order("Z", "10:40", "11:00").with_bags(1, "10:50"),
    ]),
  ].map(reply => reply.int_at("id"))
  expect report(vans[0], van_runs[0], 35).status() == 204
  Corner {
    plan,
    scooters,
    vans,
    van_runs,
    a,
    b,
    c,
    d,
    e,
    x: ids[0],
    w: ids[1],
    y: ids[2],
    z: ids[3],
  }
}

fn Corner.forecasts(self) -> List<Text> {
  (@scooters + @vans).map(courier => forecast(@plan, courier).body)
}

test "moved bags are no longer left behind, but the run that left them has still gone" {
  with_server(() => {
    day = add_corner()
    expect leave(day.scooters[0], day.x, day.a).status() == 204
    expect move(day.x, day.a).status() == 204
    expect forecast(day.plan, day.scooters[0]).json_at("pickups.0.is_left_behind") == "true"
    expect move(day.x, day.c).status() == 204
    expect forecast(day.plan, day.scooters[1]).json_at("pickups.0.is_left_behind") == "false"

    expect day.scooters[0].client.delete("/handoffs/{day.x}/left-behind").status() == 404
    expect admin().delete("/handoffs/{day.x}/left-behind").status() == 204
    for id in [day.x, day.z] { expect refusal(move(id, day.a)) == "409 run_has_gone" }
    expect move(day.x, day.b).status() == 204
    expect deliveries(forecast(day.plan, day.scooters[0])) == times(["11:30", "10:10"])
  })
}

test "a report closes its courier's earlier runs in the plan too, until it's taken back" {
  with_server(() => {
    day = add_corner()
    expect leave(day.scooters[0], day.x, day.b).status() == 204
    for run in [day.a, day.b] { expect refusal(move(day.z, run)) == "409 run_has_gone" }
    expect refusal(move(day.x, day.b)) == "409 run_has_gone"
    expect day.scooters[0].client.delete("/handoffs/{day.x}/left-behind").status() == 204

    // In the evening's plan, one report is made final and another stands.
    (plan, scooter) = (add_plan(), day.scooters[0])
    van_run = add_run(plan, day.vans[0], "19:00", "20:00")
    (first, second) =
      (add_run(plan, scooter, "20:00", "21:00"), add_run(plan, scooter, "21:00", "22:00"))
    id = post_handoff(plan, van_run, first, "20:00", [order("X", "20:10", "20:30")]).int_at("id")
    expect [leave(scooter, id, first), move(id, second), leave(scooter, id, second)].all(
      reply => reply.status() == 204
    )
    expect move(day.z, day.a).status() == 204
  })
}

test "removing a handoff forgets its standing report, but not one that a move made final" {
  with_server(() => {
    day = add_corner()
    _ = leave(day.scooters[1], day.y, day.c)
    _ = leave(day.scooters[0], day.x, day.b)
    expect move(day.x, day.e).status() == 204
    for path in ["/handoffs/{day.x}", "/handoffs/{day.y}", "/runs/{day.b}"] {
      expect admin().delete(path).status() == 204
    }

    new_b = add_run(day.plan, day.scooters[0], "11:00", "11:30")
    for run in [day.a, new_b] { expect refusal(move(day.z, run)) == "409 run_has_gone" }
    expect move(day.z, day.c).status() == 204
  })
}

// ## A plan's grace

// Three vans, and a scooter with runs A and B. `x` is the first handoff for A.
data NearMiss {
  plan: Int,
  scooter: Person,
  vans: List<Person>,
  van_runs: List<Int>,
  a: Int,
  b: Int,
  x: Int,
}

fn add_one_order(van: Int, sent: SentOrder) -> NearMiss {
  (plan, scooter) = (add_plan(), add_person("Scooter 1", "scooter"))
  (a, b) = (add_run(plan, scooter, "10:00", "10:50"), add_run(plan, scooter, "11:00", "11:50"))
  vans = [1, 2, 3].map(n => add_person("Van {n}", "van"))
  van_runs = vans.map(driver => add_run(plan, driver, "09:00", "12:00"))
  x = post_handoff(plan, van_runs[van - 1], a, "09:55", [sent]).int_at("id")
  NearMiss { plan, scooter, vans, van_runs, a, b, x }
}

// Van 1 brings X for A. Van 2 brings W, which is late if A starts more than 2 minutes late.
fn add_near_miss(x_due: Str = "12:00", x_chilled_until: Str? = none) -> NearMiss {
  day = add_one_order(van: 1, order("X", "10:30", x_due, x_chilled_until))
  day.bring(2, day.a, order("W", "10:10", "10:12"))
  day
}

// Vans are numbered from 1.
fn NearMiss.bring(self, van: Int, run: Int, sent: SentOrder) {
  expect post_handoff(@plan, @van_runs[van - 1], run, "09:55", [sent]).status() == 201
}

fn NearMiss.delay(self, van: Int, minutes: Int) {
  expect report(@vans[van - 1], @van_runs[van - 1], minutes).status() == 204
}

fn NearMiss.allow(self, minutes: Int) { expect put_grace(@plan, minutes).status() == 204 }

fn NearMiss.forecast(self) -> Reply { forecast(@plan, @scooter) }

// Each piece of advice, with when its run then starts. Dispatchers have to be shown the same.
fn NearMiss.advised(self) -> List<Text> {
  reply = advice(@plan)
  expect reply.json_at("items") == @forecast().json_at("advice")
  List.filled_by(reply.int_at("items.size"), i => {
    choice = reply.text_at("items.{i}.choice")
    start = reply.text_at("items.{i}.{choice}.starts_at")
    "{choice} {start[11..16]} {reply.text_at("items.{i}.reason")}"
  })
}

// ## Runs that have gone

// Van 1 also brings Y for A, which is chilled until 11:00, and is 10 minutes late.
fn add_near_miss_with_milk() -> NearMiss {
  day = add_near_miss()
  day.bring(1, day.a, order("Y", "10:30", "12:00").with_bags(1, "11:00"))
  day.delay(1, 10)
  day
}

fn NearMiss.expect_a_went_without_milk(self) {
  expect @advised().is_empty()
  expect starts(@forecast()) == times(["10:00", "11:00"])
  expect deliveries(@forecast()) == times(["11:30", "10:10", "11:30"])
  reply = harm(@plan)
  expect reply.int_at("items.size") == 1 and reply.json_at("items.0.late_orders") == "[]"
  expect column(reply, "items.0.overdue_bags", "order") == "Y"
}

// Van 1 brings X at 10:05, and van 3 brings V at 10:09. U is late if A waits for both.
fn add_near_miss_with_two_late_vans() -> NearMiss {
  day = add_near_miss()
  day.allow(5)
  day.delay(1, 10)
  day.delay(3, 14)
  day.bring(3, day.a, order("V", "10:20", "12:00"))
  day.bring(2, day.a, order("U", "10:15", "10:21"))
  day
}

test "a run that has left one handoff isn't told to wait for another, until that's taken back" {
  with_server(() => {
    day = add_near_miss_with_milk()
    expect leave(day.scooter, day.x, day.a).status() == 204
    day.expect_a_went_without_milk()

    expect day.scooter.client.delete("/handoffs/{day.x}/left-behind").status() == 204
    expect day.advised() == ["wait 10:05 fewer_overdue_bags", "wait 10:05 fewer_overdue_bags"]
  })
}

test "bags that come after their run has gone go on like left ones, even once those have moved" {
  with_server(() => {
    day = add_near_miss_with_milk()
    expect leave(day.scooter, day.x, day.a).status() == 204
    day.delay(1, 70)
    expect day.advised() == ["wait 11:05 fewer_stranded_orders", "wait 11:05 fewer_stranded_orders"]
    expect column(advice(day.plan), "items", "run_id") == "{day.b} {day.b}"

    day.delay(1, 10)
    other = add_run(day.plan, add_person("Scooter 2", "scooter"), "10:20", "10:50")
    expect move(day.x, other).status() == 204
    expect day.advised().is_empty() and deliveries(day.forecast()) == times(["10:10", "11:30"])
  })
}

test "a wait that isn't reported is lost once its run has gone" {
  with_server(() => {
    day = add_near_miss_with_two_late_vans()
    v = day.forecast().int_at("pickups.2.handoff_id")
    expect leave(day.scooter, v, day.a).status() == 204
    expect day.advised().is_empty() and starts(day.forecast()) == times(["10:00", "11:00"])
    expect deliveries(day.forecast()) == times(["11:30", "10:10", "11:20", "10:15"])
  })
}

test "a run that's reported as gone waits for nothing, though it names no bags" {
  with_server(() => {
    day = add_near_miss_with_milk()
    expect report(day.scooter, day.a, 0, gone: true).status() == 204
    day.expect_a_went_without_milk()

    other = add_run(day.plan, day.scooter, "12:00", "12:50")
    expect move(day.x, other).status() == 204
    expect refusal(move(day.x, day.a)) == "409 run_has_gone"
  })
}

test "reporting an advised wait as gone puts no bags on a run that's over" {
  with_server(() => {
    (plan, scooter) = (add_plan(), add_person("Scooter", "scooter"))
    a = add_run(plan, scooter, "10:00", "10:20")
    b = add_run(plan, scooter, "10:25", "10:45")
    c = add_run(plan, scooter, "10:50", "11:10")
    vans = [1, 2].map(n => add_person("Van {n}", "van"))
    van_runs = vans.map(van => add_run(plan, van, "09:00", "12:00"))
    x = post_handoff(plan, van_runs[0], a, "09:55", [order("X", "10:15", "11:20")]).int_at("id")
    _ = post_handoff(plan, van_runs[0], c, "10:20", [order("Y", "11:00", "11:35")])
    _ = post_handoff(plan, van_runs[1], b, "10:20", [order("Z", "10:35", "12:00")])
    expect report(vans[0], van_runs[0], 60).status() == 204 and leave(scooter, x, a).status() == 204
    expect column(advice(plan), "items", "run_id") == "{c} {c}"
    expect column(advice(plan), "items", "choice") == "wait wait"
    expect column(advice(plan), "items", "wait.starts_at") == times(["11:20", "11:20"])
    expect lateness(harm(plan), "items.0.late_orders") == ["X 15"]

    expect report(scooter, c, 30, gone: true).status() == 204
    reply = forecast(plan, scooter)
    expect reply.json_at("advice") == "[]" and starts(reply) == times(["10:00", "10:25", "11:20"])
    expect deliveries(reply) == times(["11:35", "11:30", "10:35"])
    expect column(reply, "pickups", "taken.run_id") == "{c} {c} {b}"
    expect lateness(harm(plan), "items.0.late_orders") == ["X 15"]
  })
}

test "a run has still gone after a report that doesn't say so, or once a later one is removed" {
  with_server(() => {
    day = add_near_miss()
    day.delay(1, 10)
    for _ in 0..2 {
      expect report(day.scooter, day.b, 0, gone: true).status() == 204
    }

    expect report(day.scooter, day.b, 8, "11:30").status() == 204 and day.advised().is_empty()
    expect admin().delete("/runs/{day.b}").status() == 204 and day.advised().is_empty()
  })
}

test "only a scooter's run is reported as gone, and a refused report saves nothing" {
  with_server(() => {
    (day, other) = (add_near_miss(), add_person("Scooter 2", "scooter"))
    day.delay(1, 10)
    expect report(day.scooter, day.a, 1).status() == 204
    (at_first, path) = (day.forecast().body, "/runs/{day.a}/delays")
    for body in [`{"minutes":0,"gone":"yes"}`, `{"gone":true}`] {
      expect day.scooter.client.post(path, body).status() == 400
    }

    for sender in [day.vans[0], dispatcher()] {
      for gone in [true, false] {
        expect refusal(report(sender, day.van_runs[0], 30, gone: gone)) == "400 not_a_scooter"
      }
    }

    for stranger in [other, day.vans[0]] {
      expect report(stranger, day.a, 0, gone: true).status() == 404
    }

    for (from, answer) in [("10:51", "400 outside_run"), ("10:30", "409 already_later")] {
      expect refusal(report(day.scooter, day.a, 0, from: from, gone: true)) == answer
    }

    expect day.forecast().body == at_first
    expect admin().post(path, `{"minutes":0,"gone":true}`).status() == 204
    expect day.advised().is_empty()
  })
}

// ## Taking back that a run has gone

test "a slip that a move made final can be taken back, which leaves an earlier report standing" {
  with_server(() => {
    (day, other) = (add_near_miss(), add_person("Scooter 2", "scooter"))
    z = add_run(day.plan, day.scooter, "18:00", "18:50")
    e = add_run(day.plan, other, "10:20", "10:50")
    q = post_handoff(day.plan, day.van_runs[1], e, "09:55", [order("Q", "10:30", "12:00")])
      .int_at("id")
    day.delay(1, 20)
    expect report(day.scooter, day.a, 0, gone: true).status() == 204
    expect leave(day.scooter, day.x, z).status() == 204
    for run in [day.b, z] {
      expect refusal(report(day.scooter, run, 5, gone: false)) == "409 run_has_gone"
    }

    expect starts(day.forecast()) == times(["10:00", "11:00", "18:00"])
    expect move(day.x, e).status() == 204 and refusal(move(q, day.b)) == "409 run_has_gone"

    expect report(day.scooter, day.b, 0, gone: false).status() == 204
    expect refusal(move(q, day.a)) == "409 run_has_gone" and move(q, day.b).status() == 204
  })
}

test "a run is advised again once it's said not to have gone" {
  with_server(() => {
    day = add_near_miss()
    day.delay(1, 10)
    expect report(day.scooter, day.a, 0, gone: true).status() == 204
    expect report(day.scooter, day.a, 8, "10:30").status() == 204 and day.advised().is_empty()
    expect report(day.scooter, day.a, 0, gone: false).status() == 204
    expect day.advised() == ["leave 10:00 fewer_late_orders"]

    // Only B's report says that A has gone.
    expect report(day.scooter, day.b, 0, gone: true).status() == 204 and day.advised().is_empty()
    expect report(day.scooter, day.b, 0, gone: false).status() == 204
    expect day.advised() == ["leave 10:00 fewer_late_orders"]
  })
}

test "taking back goes by just that courier's reports in that plan, even for a dispatcher" {
  with_server(() => {
    day = add_corner()
    (plan, scooter) = (add_plan(), day.scooters[0])
    van_run = add_run(plan, day.vans[0], "19:00", "20:00")
    (first, second) =
      (add_run(plan, scooter, "20:00", "21:00"), add_run(plan, scooter, "21:00", "22:00"))
    id = post_handoff(plan, van_run, first, "20:00", [order("X", "20:10", "20:30")]).int_at("id")
    for reply in [
      leave(scooter, id, first),
      report(scooter, second, 0, gone: true),
      leave(day.scooters[1], day.y, day.c),
      report(day.scooters[2], day.e, 0, gone: true),
      report(scooter, day.b, 0, gone: true),
      report(dispatcher(), day.a, 0, gone: false),
      move(day.z, day.b),
    ] {
      expect reply.status() == 204
    }

    expect [move(id, second), move(day.z, day.e)].map(refusal)
      == ["409 run_has_gone", "409 run_has_gone"]
  })
}

// ## Writes that race

// Each scooter's orders, with how many bags they have.
fn Corner.loads(self) -> List<Text> {
  @scooters.map(scooter => {
    reply = forecast(@plan, scooter)
    "{column(reply, "pickups", "orders.0.reference")}: {column(reply, "pickups", "orders.0.bags.size")}"
  })
}

test "a report of left bags that races their move is either refused, or made final" {
  with_server(() => {
    day = add_corner()
    statuses = simulate(only: [], () => tasks.map_index(2, i => {
      (if i == 0 { move(day.x, day.c) } else { leave(day.scooters[0], day.x, day.b) }).status()
    }))

    expect day.loads() == ["W: 1", "X Y: 2 1", "Z: 1"]
    expect forecast(day.plan, day.scooters[1]).json_at("pickups.0.is_left_behind") == "false"
    outcome = (statuses[0], statuses[1], move(day.z, day.b).status())
    expect outcome == (204, 404, 204) or outcome == (204, 204, 409)
  })
}

test "a move that races a report that its run has gone either comes first or is refused" {
  with_server(() => {
    day = add_corner()
    statuses = simulate(only: [], () => tasks.map_index(2, i => {
      (if i == 0 {
        move(day.x, day.c)
      } else {
        report(day.scooters[1], day.c, 0, gone: true)
      }).status()
    }))

    expect (statuses, day.loads()[1]) == ([204, 204], "X Y: 2 1")
      or (statuses, day.loads()[1]) == ([409, 204], "Y: 1")
    expect refusal(move(day.z, day.c)) == "409 run_has_gone"
  })
}

test "taking back that a run has gone, as its left bags move, is either refused or done in full" {
  with_server(() => {
    day = add_corner()
    expect leave(day.scooters[0], day.x, day.b).status() == 204
    statuses = simulate(only: [], () => tasks.map_index(2, i => {
      if i == 0 { return move(day.x, day.c).status() }
      report(day.scooters[0], day.b, 5, gone: false).status()
    }))

    delay = delays(forecast(day.plan, day.scooters[0]))[1].0
    outcome = (statuses[0], statuses[1], delay, move(day.z, day.b).status())
    expect outcome == (204, 409, 0, 409) or outcome == (204, 204, 5, 204)
  })
}

// ## Rules that the database keeps

// What the database says to a write that goes round the handlers.
fn write_directly(statement: Sql) -> Text {
  with db.Pool = db.new_pool(), db.Db = test_db.of_scene() {
    _ = db.execute(db.unchecked(statement)) catch e { return "{e.detail()}" }
  }

  "saved"
}

fn broke(rule: Str) -> Text { "it broke the rule {rule}" }

test "the database keeps a handoff in one plan, from a van's run to a scooter's start" {
  with_server(() => {
    (morning, other_plan) = (add_morning(), add_plan())
    _ = morning.hand_off(0, "09:55", [order("A", "10:20", "10:50")])
    (van_run, run) = (morning.van_run, morning.scooter_runs[0])
    (outside, too_late) = (broke("handoff_is_within_van_run"), broke("bags_arrive_by_start_of_run"))
    expect write_directly("update handoff set arrives_at = '2027-03-01T10:01+03'") == too_late
    expect write_directly("update run set starts_at = '2027-03-01T09:54+03' where id = {run}")
      == too_late
    expect write_directly("update handoff set arrives_at = '2027-03-01T08:59+03'") == outside
    expect write_directly("update run set ends_at = '2027-03-01T09:54+03' where id = {van_run}")
      == outside
    expect write_directly("update run set plan_id = {other_plan} where id = {van_run}")
      == broke("handoff_is_in_one_plan")
    expect write_directly("update handoff set left_by_start = '2027-03-01T09:59+03'")
      == broke("bags_are_not_left_by_an_earlier_run")
    expect write_directly("update handoff set arrives_at = '2027-03-01T09:00+03'") == "saved"
    expect write_directly("update handoff set arrives_at = '2027-03-01T10:00+03'") == "saved"
  })
}

test "the database takes a handoff only from a van to a scooter" {
  with_server(() => {
    morning = add_morning()
    later_van_run = add_run(morning.plan, morning.van, "11:00", "11:50")
    (first, second) = (morning.scooter_runs[0], morning.scooter_runs[1])
    wrong = broke("new_handoff_is_from_van_to_scooter")
    for (from, to, answer) in [
      (first, second, wrong),
      (morning.van_run, later_van_run, wrong),
      (morning.van_run, second, "saved"),
    ] {
      expect write_directly("""
        with added as (insert into handoff values (1, {from}, {to}, 'Moda', '2027-03-01T10:30+03')),
          ordered as (insert into grocery_order values ({morning.plan}, 'A', 1, '2027-03-01T11:10+03', now()))
        insert into bag values ({morning.plan}, 'A', 'bread', null)
        """)
        == answer
    }
  })
}

test "the database keeps each order within its run, and no handoff or order empty" {
  with_server(() => {
    morning = add_morning()
    _ = morning.hand_off(0, "09:55", [order("A", "10:20", "10:50")])
    outside = broke("order_is_within_entered_run")
    expect write_directly("update grocery_order set planned_at = '2027-03-01T09:59+03'") == outside
    expect write_directly("update grocery_order set planned_at = '2027-03-01T10:51+03'") == outside
    expect write_directly("update handoff set scooter_run_id = {morning.scooter_runs[1]}")
      == outside
    expect write_directly("update run set plan_id = {add_plan()}") == outside
    expect write_directly("delete from bag") == broke("order_has_a_bag")
    expect write_directly("delete from grocery_order") == broke("handoff_has_an_order")
    expect write_directly("update grocery_order set planned_at = '2027-03-01T10:50+03'") == "saved"
  })
}

test "the database keeps a moved handoff with a scooter, and its orders as they were planned" {
  with_server(() => {
    morning = add_morning()
    later_van_run = add_run(morning.plan, morning.van, "11:00", "11:50")
    id = morning.hand_off(0, "09:55", [order("A", "10:20", "10:50")]).int_at("id")
    expect move(id, morning.scooter_runs[1]).status() == 204
    expect write_directly("update handoff set scooter_run_id = {later_van_run}")
      == broke("moved_handoff_is_to_a_scooter")

    outside = broke("order_is_within_entered_run")
    expect write_directly("update grocery_order set planned_at = '2027-03-01T09:59+03'") == outside
    expect write_directly("update grocery_order set planned_at = '2027-03-01T10:51+03'") == outside
    expect write_directly("update grocery_order set planned_at = '2027-03-01T10:50+03'") == "saved"
  })
}

test "the database keeps a run's reports within it, and from shrinking along it" {
  with_server(() => {
    morning = add_morning()
    run = morning.van_run
    _ = report(morning.van, run, 10, "09:30")
    (shrinks, outside) = (broke("reports_never_shrink"), broke("report_is_within_run"))
    expect write_directly("insert into report values ({run}, '2027-03-01T09:31+03', 9)") == shrinks
    expect write_directly("insert into report values ({run}, '2027-03-01T09:29+03', 11)") == shrinks
    expect write_directly("insert into report values ({run}, '2027-03-01T08:59+03', 0)") == outside
    expect write_directly("insert into report values ({run}, '2027-03-01T11:01+03', 10)") == outside
    expect write_directly("insert into report values ({run}, '2027-03-01T11:00+03', 10)") == "saved"
    expect write_directly("update report set minutes = 9 where from_at = '2027-03-01T11:00+03'")
      == shrinks
  })
}

// The migration has the number 360 in it, so this fails if max_delay changes without a new rule.
test "the database keeps a courier's plans as far apart as the longest delay" {
  with_server(() => {
    (plan, other, ayse) = (add_plan(), add_plan(), add_person("Ayşe", "scooter"))
    (run, next) = (add_run(plan, ayse, "10:00", "11:00"), add_run(plan, ayse, "11:00", "11:30"))
    expect write_directly("update run set plan_id = {other} where id = {next}")
      == broke("moved_run_apart_from_other_plans")
    _ = admin().delete("/runs/{next}")

    for (gap, answer) in [
      (max_delay - 1, broke("new_run_apart_from_other_plans")),
      (max_delay, "saved"),
    ] {
      // The copy is moved by the run's own hour as well.
      for minutes in [60 + gap, -60 - gap] {
        expect write_directly("""
          insert into run (plan_id, courier_id, starts_at, ends_at)
          select {other}, courier_id, starts_at + {1m * minutes}::interval, ends_at + {1m * minutes}::interval
          from run where id = {run}
          """)
          == answer
      }
    }
  })
}

test "the database refuses runs that overlap, an order twice, and too long a delay" {
  with_server(() => {
    morning = add_morning()
    run = morning.scooter_runs[0]
    _ = morning.hand_off(0, "09:55", [order("A", "10:20", "10:50")])
    expect write_directly("update run set ends_at = '2027-03-01T11:01+03' where id = {run}")
      == "it already exists (violates one_run_at_a_time)"
    expect write_directly("insert into grocery_order select * from grocery_order")
      == "it already exists (violates grocery_order_pkey)"
    expect write_directly(
      "insert into report values ({run}, '2027-03-01T10:00+03', {max_delay + 1})"
    ) == "a value is invalid (violates report_minutes_check)"
  })
}

test "the database keeps a plan's grace from 0 to 15" {
  with_server(() => {
    _ = add_plan()
    for minutes in [-1, 16] {
      expect write_directly("update plan set grace_minutes = {minutes}")
        == "a value is invalid (violates plan_grace_minutes_check)"
    }
  })
}

test "the rules accept rows from before they were added, and their handoffs can be moved" {
  inserts: List<Sql> = [
    """
      insert into account (name, role) values ('Van', 'van'), ('Ayşe', 'scooter');
      insert into plan (name) values ('Monday');
      insert into run (plan_id, courier_id, starts_at, ends_at) values
        (1, 2, '2027-03-01T09:00+03', '2027-03-01T10:00+03'),
        (1, 3, '2027-03-01T10:00+03', '2027-03-01T10:50+03');
      insert into report values (1, '2027-03-01T09:00+03', 5), (1, '2027-03-01T10:00+03', 5);
      insert into handoff (van_run_id, scooter_run_id, place, arrives_at)
        values (1, 2, 'Moda', '2027-03-01T10:00+03');
      insert into grocery_order values (1, 'A', 1, '2027-03-01T10:00+03', '2027-03-01T10:30+03');
      insert into bag values (1, 'A', 'bread', null)
      """,
  ]

  with_old_database(inserts, () => {
    expect column(advice(1), "items", "choice") == "wait"
      and column(admin().get("/plans"), "items", "grace_minutes") == "0"
    expect write_directly("delete from bag") == broke("order_has_a_bag")

    ayse = Person { id: 3, client: admin() }
    expect deliveries(forecast(1, ayse)) == at("10:05")
    expect move(1, add_run(1, ayse, "11:00", "11:50")).status() == 204
    expect deliveries(forecast(1, ayse)) == at("11:00")
  })
}

// ## Every route

// A scooter with a van, a plan and a threatened handoff of their own.
fn set_up_courier(name: Str) -> Customer {
  (plan, van, scooter) =
    (add_plan(), add_person("{name}'s van", "van"), add_person(name, "scooter"))
  (van_run, run) = (add_run(plan, van, "09:00", "11:00"), add_run(plan, scooter, "10:00", "10:50"))
  id = post_handoff(plan, van_run, run, "09:55", [
    order("{name}'s order", "10:20", "10:30", "10:40"),
  ]).int_at("id")
  _ = report(van, van_run, 20, "09:30")
  _ = report(scooter, run, 1)
  _ = report(scooter, run, 1, gone: true)
  _ = leave(scooter, id, run)
  _ = scooter.client.delete("/handoffs/{id}/left-behind")
  _ = forecast(plan, scooter)
  _ = moves_of(id, "10:00")
  _ = put_grace(plan, 5)
  Customer {
    people: [scooter.client, van.client],
    staff: [admin()],
    staff_only: [
      "/accounts/*", "/plans", "/plans/:plan_id/runs", "/plans/:plan_id/handoffs",
      "/plans/:plan_id/advice", "/plans/:plan_id/harm", "/runs/:id", "/handoffs/:id",
      "/handoffs/:id/scooter-run", "/handoffs/:id/moves", "/plans/:id/grace",
    ],
  }
}

// This finds each route by itself, and fails if one courier can see or change another's data.
test "each route keeps couriers apart, and only dispatchers change a plan" {
  set_time_limit(5m)
  access_test.run(with_server, set_up_courier)
}

// ## What other couriers can tell

// Burak shares the morning's van with Ayşe, and is threatened by its delay.
fn add_burak(morning: Morning) -> Person {
  burak = add_person("Burak", "scooter")
  run = add_run(morning.plan, burak, "10:00", "10:50")
  _ = post_handoff(morning.plan, morning.van_run, run, "09:55", [order("B", "10:20", "10:30")])
  _ = report(morning.van, morning.van_run, 20)
  burak
}

test "neither a scooter's van nor another scooter can tell what it reports" {
  set_time_limit(5m)
  two_worlds.run(with_server, worlds => {
    morning = add_morning()
    (ayse, run) = (morning.scooter, morning.scooter_runs[0])
    id = morning.hand_off(0, "09:50", [order("A", "10:20", "10:30", "10:40")]).int_at("id")
    burak = add_burak(morning)
    _ = worlds.secretly(owner: ayse.client, outsiders: [burak.client, morning.van.client], () => {
      _ = report(ayse, run, 30)
      _ = report(ayse, run, 30, gone: true)
      leave(ayse, id, run)
    })

    worlds.also_get(
      [morning.van, ayse, burak].map(each => "/plans/{morning.plan}/couriers/{each.id}/forecast")
    )
  })
}

test "neither a scooter's van nor another scooter can tell what its orders are" {
  set_time_limit(5m)
  two_worlds.run(with_server, worlds => {
    morning = add_morning()
    burak = add_burak(morning)
    _ = worlds.secretly_either(
      owner: morning.scooter.client,
      outsiders: [burak.client, morning.van.client],
      () => morning.hand_off(0, "09:50", [order("A", "10:20", "10:30", "10:40")]),
      () => morning.hand_off(0, "09:50", [
        order("C", "10:10", "10:50"),
        order("D", "10:30", "10:50"),
      ]),
    )

    worlds.also_get(
      [morning.van, morning.scooter, burak].map(
        each => "/plans/{morning.plan}/couriers/{each.id}/forecast"
      )
    )
  })
}
