// These tests run the real server beside an empty database, on a simulated network and clock.
import sql
import server/access_test { Customer }
import server/db { Schema }
import server/scenarios { Reply }
import server/test_db
import server/two_worlds
import ./runs { max_delay }
import ./scenes/replies { column, deliveries }
import ./scenes/requests {
  Person, SentOrder, add_person, add_plan, add_run, admin, admin_token, advice, at, forecast, leave,
  move, moves_of, order, post_handoff, put_grace, report,
}

with scenarios

const test_settings: [Str] = ["ADMIN_TOKEN={admin_token}"]

pub fn with_server(scene: fn()) {
  test_db.run(main, database.Migrations.steps, settings: test_settings, scene)
}

// The server finds a database that has had only its first seven migrations, and these statements.
pub fn with_old_database(inserts: [Sql], scene: fn()) {
  test_db.run(
    main,
    database.Migrations.steps[..7],
    settings: test_settings,
    inserts: inserts,
    scene,
  )
}

// ## Accounts

test "a token that an older build stored for the admin stops working" {
  inserts: List<Sql> = ["update account set token_hash = 'hash' where id = 1"]
  with_old_database(inserts, () => {
    expect test_db.rows("select id from account where token_hash is not null").is_empty()
    expect write_directly("update account set token_hash = 'hash' where id = 1")
      == "a value is invalid (violates admin_token_is_a_setting)"
  })
}

// ## Handoffs

// A van's run from 09:00 to 11:00, and a scooter's runs of 50 minutes at 10:00 and 11:00.
data Morning { plan: Int, van: Person, van_run: Int, scooter: Person, scooter_runs: List<Int> }

fn add_morning() -> Morning {
  (plan, van, scooter) = (add_plan(), add_person("Van", "van"), add_person("Ayşe", "scooter"))
  van_run = add_run(plan, van, "09:00", "11:00")
  scooter_runs: List<Int> = [
    add_run(plan, scooter, "10:00", "10:50"),
    add_run(plan, scooter, "11:00", "11:50"),
  ]
  Morning { plan, van, van_run, scooter, scooter_runs }
}

fn Morning.hand_off(self, run: Int, arrives: Str, orders: [SentOrder]) -> Reply {
  post_handoff(@plan, @van_run, @scooter_runs[run], arrives, orders)
}

// ## Rules that the database keeps

// What the database says to a write that goes round the handlers.
fn write_directly(statement: Sql) -> Text {
  with db.Pool = db.new_pool(), db.Db = test_db.of_scene() {
    _ = db.execute(db.unchecked(statement)) catch e { return "{e.detail()}" }
  }

  "saved"
}

fn broke(rule: Str) -> Text { "it broke the rule {rule}" }

test "the database keeps a handoff in one plan, from a van's run to a scooter's start" {
  with_server(() => {
    (morning, other_plan) = (add_morning(), add_plan())
    _ = morning.hand_off(0, "09:55", [order("A", "10:20", "10:50")])
    (van_run, run) = (morning.van_run, morning.scooter_runs[0])
    (outside, too_late) = (broke("handoff_is_within_van_run"), broke("bags_arrive_by_start_of_run"))
    expect write_directly("update handoff set arrives_at = '2027-03-01T10:01+03'") == too_late
    expect write_directly("update run set starts_at = '2027-03-01T09:54+03' where id = {run}")
      == too_late
    expect write_directly("update handoff set arrives_at = '2027-03-01T08:59+03'") == outside
    expect write_directly("update run set ends_at = '2027-03-01T09:54+03' where id = {van_run}")
      == outside
    expect write_directly("update run set plan_id = {other_plan} where id = {van_run}")
      == broke("handoff_is_in_one_plan")
    expect write_directly("update handoff set left_by_start = '2027-03-01T09:59+03'")
      == broke("bags_are_not_left_by_an_earlier_run")
    expect write_directly("update handoff set arrives_at = '2027-03-01T09:00+03'") == "saved"
    expect write_directly("update handoff set arrives_at = '2027-03-01T10:00+03'") == "saved"
  })
}

test "the database takes a handoff only from a van to a scooter" {
  with_server(() => {
    morning = add_morning()
    later_van_run = add_run(morning.plan, morning.van, "11:00", "11:50")
    (first, second) = (morning.scooter_runs[0], morning.scooter_runs[1])
    wrong = broke("new_handoff_is_from_van_to_scooter")
    for (from, to, answer) in [
      (first, second, wrong),
      (morning.van_run, later_van_run, wrong),
      (morning.van_run, second, "saved"),
    ] {
      expect write_directly("""
        with added as (insert into handoff values (1, {from}, {to}, 'Moda', '2027-03-01T10:30+03')),
          ordered as (insert into grocery_order values ({morning.plan}, 'A', 1, '2027-03-01T11:10+03', now()))
        insert into bag values ({morning.plan}, 'A', 'bread', null)
        """)
        == answer
    }
  })
}

test "the database keeps each order within its run, and no handoff or order empty" {
  with_server(() => {
    morning = add_morning()
    _ = morning.hand_off(0, "09:55", [order("A", "10:20", "10:50")])
    outside = broke("order_is_within_entered_run")
    expect write_directly("update grocery_order set planned_at = '2027-03-01T09:59+03'") == outside
    expect write_directly("update grocery_order set planned_at = '2027-03-01T10:51+03'") == outside
    expect write_directly("update handoff set scooter_run_id = {morning.scooter_runs[1]}")
      == outside
    expect write_directly("update run set plan_id = {add_plan()}") == outside
    expect write_directly("delete from bag") == broke("order_has_a_bag")
    expect write_directly("delete from grocery_order") == broke("handoff_has_an_order")
    expect write_directly("update grocery_order set planned_at = '2027-03-01T10:50+03'") == "saved"
  })
}

test "the database keeps a moved handoff with a scooter, and its orders as they were planned" {
  with_server(() => {
    morning = add_morning()
    later_van_run = add_run(morning.plan, morning.van, "11:00", "11:50")
    id = morning.hand_off(0, "09:55", [order("A", "10:20", "10:50")]).int_at("id")
    expect move(id, morning.scooter_runs[1]).status() == 204
    expect write_directly("update handoff set scooter_run_id = {later_van_run}")
      == broke("moved_handoff_is_to_a_scooter")

    outside = broke("order_is_within_entered_run")
    expect write_directly("update grocery_order set planned_at = '2027-03-01T09:59+03'") == outside
    expect write_directly("update grocery_order set planned_at = '2027-03-01T10:51+03'") == outside
    expect write_directly("update grocery_order set planned_at = '2027-03-01T10:50+03'") == "saved"
  })
}

test "the database keeps a run's reports within it, and from shrinking along it" {
  with_server(() => {
    morning = add_morning()
    run = morning.van_run
    _ = report(morning.van, run, 10, "09:30")
    (shrinks, outside) = (broke("reports_never_shrink"), broke("report_is_within_run"))
    expect write_directly("insert into report values ({run}, '2027-03-01T09:31+03', 9)") == shrinks
    expect write_directly("insert into report values ({run}, '2027-03-01T09:29+03', 11)") == shrinks
    expect write_directly("insert into report values ({run}, '2027-03-01T08:59+03', 0)") == outside
    expect write_directly("insert into report values ({run}, '2027-03-01T11:01+03', 10)") == outside
    expect write_directly("insert into report values ({run}, '2027-03-01T11:00+03', 10)") == "saved"
    expect write_directly("update report set minutes = 9 where from_at = '2027-03-01T11:00+03'")
      == shrinks
  })
}

// The migration has the number 360 in it, so this fails if max_delay changes without a new rule.
test "the database keeps a courier's plans as far apart as the longest delay" {
  with_server(() => {
    (plan, other, ayse) = (add_plan(), add_plan(), add_person("Ayşe", "scooter"))
    (run, next) = (add_run(plan, ayse, "10:00", "11:00"), add_run(plan, ayse, "11:00", "11:30"))
    expect write_directly("update run set plan_id = {other} where id = {next}")
      == broke("moved_run_apart_from_other_plans")
    _ = admin().delete("/runs/{next}")

    for (gap, answer) in [
      (max_delay - 1, broke("new_run_apart_from_other_plans")),
      (max_delay, "saved"),
    ] {
      // The copy is moved by the run's own hour as well.
      for minutes in [60 + gap, -60 - gap] {
        expect write_directly("""
          insert into run (plan_id, courier_id, starts_at, ends_at)
          select {other}, courier_id, starts_at + {1m * minutes}::interval, ends_at + {1m * minutes}::interval
          from run where id = {run}
          """)
          == answer
      }
    }
  })
}

test "the database refuses runs that overlap, an order twice, and too long a delay" {
  with_server(() => {
    morning = add_morning()
    run = morning.scooter_runs[0]
    _ = morning.hand_off(0, "09:55", [order("A", "10:20", "10:50")])
    expect write_directly("update run set ends_at = '2027-03-01T11:01+03' where id = {run}")
      == "it already exists (violates one_run_at_a_time)"
    expect write_directly("insert into grocery_order select * from grocery_order")
      == "it already exists (violates grocery_order_pkey)"
    expect write_directly(
      "insert into report values ({run}, '2027-03-01T10:00+03', {max_delay + 1})"
    ) == "a value is invalid (violates report_minutes_check)"
  })
}

test "the database keeps a plan's grace from 0 to 15" {
  with_server(() => {
    _ = add_plan()
    for minutes in [-1, 16] {
      expect write_directly("update plan set grace_minutes = {minutes}")
        == "a value is invalid (violates plan_grace_minutes_check)"
    }
  })
}

test "the rules accept rows from before they were added, and their handoffs can be moved" {
  inserts: List<Sql> = [
    """
      insert into account (name, role) values ('Van', 'van'), ('Ayşe', 'scooter');
      insert into plan (name) values ('Monday');
      insert into run (plan_id, courier_id, starts_at, ends_at) values
        (1, 2, '2027-03-01T09:00+03', '2027-03-01T10:00+03'),
        (1, 3, '2027-03-01T10:00+03', '2027-03-01T10:50+03');
      insert into report values (1, '2027-03-01T09:00+03', 5), (1, '2027-03-01T10:00+03', 5);
      insert into handoff (van_run_id, scooter_run_id, place, arrives_at)
        values (1, 2, 'Moda', '2027-03-01T10:00+03');
      insert into grocery_order values (1, 'A', 1, '2027-03-01T10:00+03', '2027-03-01T10:30+03');
      insert into bag values (1, 'A', 'bread', null)
      """,
  ]

  with_old_database(inserts, () => {
    expect column(advice(1), "items", "choice") == "wait"
      and column(admin().get("/plans"), "items", "grace_minutes") == "0"
    expect write_directly("delete from bag") == broke("order_has_a_bag")

    ayse = Person { id: 3, client: admin() }
    expect deliveries(forecast(1, ayse)) == at("10:05")
    expect move(1, add_run(1, ayse, "11:00", "11:50")).status() == 204
    expect deliveries(forecast(1, ayse)) == at("11:00")
  })
}

// ## Every route

// A scooter with a van, a plan and a threatened handoff of their own.
fn set_up_courier(name: Str) -> Customer {
  (plan, van, scooter) =
    (add_plan(), add_person("{name}'s van", "van"), add_person(name, "scooter"))
  (van_run, run) = (add_run(plan, van, "09:00", "11:00"), add_run(plan, scooter, "10:00", "10:50"))
  id = post_handoff(plan, van_run, run, "09:55", [
    order("{name}'s order", "10:20", "10:30", "10:40"),
  ]).int_at("id")
  _ = report(van, van_run, 20, "09:30")
  _ = report(scooter, run, 1)
  _ = report(scooter, run, 1, gone: true)
  _ = leave(scooter, id, run)
  _ = scooter.client.delete("/handoffs/{id}/left-behind")
  _ = forecast(plan, scooter)
  _ = moves_of(id, "10:00")
  _ = put_grace(plan, 5)
  Customer {
    people: [scooter.client, van.client],
    staff: [admin()],
    staff_only: [
      "/accounts/*", "/plans", "/plans/:plan_id/runs", "/plans/:plan_id/handoffs",
      "/plans/:plan_id/advice", "/plans/:plan_id/harm", "/runs/:id", "/handoffs/:id",
      "/handoffs/:id/scooter-run", "/handoffs/:id/moves", "/plans/:id/grace",
    ],
  }
}

// This finds each route by itself, and fails if one courier can see or change another's data.
test "each route keeps couriers apart, and only dispatchers change a plan" {
  set_time_limit(5m)
  access_test.run(with_server, set_up_courier)
}

// ## What other couriers can tell

// Burak shares the morning's van with Ayşe, and is threatened by its delay.
fn add_burak(morning: Morning) -> Person {
  burak = add_person("Burak", "scooter")
  run = add_run(morning.plan, burak, "10:00", "10:50")
  _ = post_handoff(morning.plan, morning.van_run, run, "09:55", [order("B", "10:20", "10:30")])
  _ = report(morning.van, morning.van_run, 20)
  burak
}

test "neither a scooter's van nor another scooter can tell what it reports" {
  set_time_limit(5m)
  two_worlds.run(with_server, worlds => {
    morning = add_morning()
    (ayse, run) = (morning.scooter, morning.scooter_runs[0])
    id = morning.hand_off(0, "09:50", [order("A", "10:20", "10:30", "10:40")]).int_at("id")
    burak = add_burak(morning)
    _ = worlds.secretly(owner: ayse.client, outsiders: [burak.client, morning.van.client], () => {
      _ = report(ayse, run, 30)
      _ = report(ayse, run, 30, gone: true)
      leave(ayse, id, run)
    })

    worlds.also_get(
      [morning.van, ayse, burak].map(each => "/plans/{morning.plan}/couriers/{each.id}/forecast")
    )
  })
}

test "neither a scooter's van nor another scooter can tell what its orders are" {
  set_time_limit(5m)
  two_worlds.run(with_server, worlds => {
    morning = add_morning()
    burak = add_burak(morning)
    _ = worlds.secretly_either(
      owner: morning.scooter.client,
      outsiders: [burak.client, morning.van.client],
      () => morning.hand_off(0, "09:50", [order("A", "10:20", "10:30", "10:40")]),
      () => morning.hand_off(0, "09:50", [
        order("C", "10:10", "10:50"),
        order("D", "10:30", "10:50"),
      ]),
    )

    worlds.also_get(
      [morning.van, morning.scooter, burak].map(
        each => "/plans/{morning.plan}/couriers/{each.id}/forecast"
      )
    )
  })
}
