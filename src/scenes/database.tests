// The rules that the database keeps by itself, and data from older builds.
import sql
import server/db
import server/scenarios
import server/test_db
import /src/main { with_old_database, with_server }
import /src/runs { max_delay }
import ./days { add_morning }
import ./replies { column, deliveries }
import ./requests {
  Person, add_person, add_plan, add_run, admin, advice, at, forecast, move, order,
}

with scenarios

// What the database says to a write that goes round the handlers.
fn write_directly(statement: Sql) -> Text {
  with db.Pool = db.new_pool(), db.Db = test_db.of_scene() {
    _ = db.execute(db.unchecked(statement)) catch e { return "{e.detail()}" }
  }

  "saved"
}

fn broke(rule: Str) -> Text { "it broke the rule {rule}" }

// ## Writes that go round the handlers

test "the database keeps a handoff in one plan, from a van's run to a scooter's start" {
  with_server(() => {
    var day = add_morning()
    other_plan = add_plan()
    day.bring("van 1", "A", [order("X", "10:20", "10:50")])
    (outside, too_late) = (broke("handoff_is_within_van_run"), broke("bags_arrive_by_start_of_run"))
    expect write_directly("update handoff set arrives_at = '2027-03-01T10:01+03'") == too_late
    expect write_directly(
      "update run set starts_at = '2027-03-01T09:54+03' where id = {day.run("A")}"
    ) == too_late
    expect write_directly("update handoff set arrives_at = '2027-03-01T08:59+03'") == outside
    expect write_directly(
      "update run set ends_at = '2027-03-01T09:54+03' where id = {day.run("van 1")}"
    ) == outside
    expect write_directly("update run set plan_id = {other_plan} where id = {day.run("van 1")}")
      == broke("handoff_is_in_one_plan")
    expect write_directly("update handoff set left_by_start = '2027-03-01T09:59+03'")
      == broke("bags_are_not_left_by_an_earlier_run")
    expect write_directly("update handoff set arrives_at = '2027-03-01T09:00+03'") == "saved"
    expect write_directly("update handoff set arrives_at = '2027-03-01T10:00+03'") == "saved"
  })
}

test "the database takes a handoff only from a van to a scooter" {
  with_server(() => {
    var day = add_morning()
    day.add_run("van 1", "later", "11:00", "11:50")
    wrong = broke("new_handoff_is_from_van_to_scooter")
    for (from, to, answer) in [
      ("A", "B", wrong),
      ("van 1", "later", wrong),
      ("van 1", "B", "saved"),
    ] {
      expect write_directly("""
        with added as (insert into handoff values (1, {day.run(from)}, {day.run(to)}, 'Moda', '2027-03-01T10:30+03')),
          ordered as (insert into grocery_order values ({day.plan}, 'A', 1, '2027-03-01T11:10+03', now()))
        insert into bag values ({day.plan}, 'A', 'bread', null)
        """)
        == answer
    }
  })
}

test "the database keeps each order within its run, and no handoff or order empty" {
  with_server(() => {
    var day = add_morning()
    day.bring("van 1", "A", [order("X", "10:20", "10:50")])
    outside = broke("order_is_within_entered_run")
    expect write_directly("update grocery_order set planned_at = '2027-03-01T09:59+03'") == outside
    expect write_directly("update grocery_order set planned_at = '2027-03-01T10:51+03'") == outside
    expect write_directly("update handoff set scooter_run_id = {day.run("B")}") == outside
    expect write_directly("update run set plan_id = {add_plan()}") == outside
    expect write_directly("delete from bag") == broke("order_has_a_bag")
    expect write_directly("delete from grocery_order") == broke("handoff_has_an_order")
    expect write_directly("update grocery_order set planned_at = '2027-03-01T10:50+03'") == "saved"
  })
}

test "the database keeps a moved handoff with a scooter, and its orders as they were planned" {
  with_server(() => {
    var day = add_morning()
    day.add_run("van 1", "later", "11:00", "11:50")
    day.bring("van 1", "A", [order("X", "10:20", "10:50")])
    expect day.move("X", "B").status() == 204
    expect write_directly("update handoff set scooter_run_id = {day.run("later")}")
      == broke("moved_handoff_is_to_a_scooter")

    outside = broke("order_is_within_entered_run")
    expect write_directly("update grocery_order set planned_at = '2027-03-01T09:59+03'") == outside
    expect write_directly("update grocery_order set planned_at = '2027-03-01T10:51+03'") == outside
    expect write_directly("update grocery_order set planned_at = '2027-03-01T10:50+03'") == "saved"
  })
}

test "the database keeps a run's reports within it, and from shrinking along it" {
  with_server(() => {
    day = add_morning()
    run = day.run("van 1")
    day.delay("van 1", 10, "09:30")
    (shrinks, outside) = (broke("reports_never_shrink"), broke("report_is_within_run"))
    expect write_directly("insert into report values ({run}, '2027-03-01T09:31+03', 9)") == shrinks
    expect write_directly("insert into report values ({run}, '2027-03-01T09:29+03', 11)") == shrinks
    expect write_directly("insert into report values ({run}, '2027-03-01T08:59+03', 0)") == outside
    expect write_directly("insert into report values ({run}, '2027-03-01T11:01+03', 10)") == outside
    expect write_directly("insert into report values ({run}, '2027-03-01T11:00+03', 10)") == "saved"
    expect write_directly("update report set minutes = 9 where from_at = '2027-03-01T11:00+03'")
      == shrinks
  })
}

// The migration has the number 360 in it, so this fails if max_delay changes without a new rule.
test "the database keeps a courier's plans as far apart as the longest delay" {
  with_server(() => {
    (plan, other, ayse) = (add_plan(), add_plan(), add_person("Ayşe", "scooter"))
    (run, next) = (add_run(plan, ayse, "10:00", "11:00"), add_run(plan, ayse, "11:00", "11:30"))
    expect write_directly("update run set plan_id = {other} where id = {next}")
      == broke("moved_run_apart_from_other_plans")
    _ = admin().delete("/runs/{next}")

    for (gap, answer) in [
      (max_delay - 1, broke("new_run_apart_from_other_plans")),
      (max_delay, "saved"),
    ] {
      // The copy is moved by the run's own hour as well.
      for minutes in [60 + gap, -60 - gap] {
        expect write_directly("""
          insert into run (plan_id, courier_id, starts_at, ends_at)
          select {other}, courier_id, starts_at + {1m * minutes}::interval, ends_at + {1m * minutes}::interval
          from run where id = {run}
          """)
          == answer
      }
    }
  })
}

test "the database refuses runs that overlap, an order twice, and too long a delay" {
  with_server(() => {
    var day = add_morning()
    run = day.run("A")
    day.bring("van 1", "A", [order("X", "10:20", "10:50")])
    expect write_directly("update run set ends_at = '2027-03-01T11:01+03' where id = {run}")
      == "it already exists (violates one_run_at_a_time)"
    expect write_directly("insert into grocery_order select * from grocery_order")
      == "it already exists (violates grocery_order_pkey)"
    expect write_directly(
      "insert into report values ({run}, '2027-03-01T10:00+03', {max_delay + 1})"
    ) == "a value is invalid (violates report_minutes_check)"
  })
}

test "the database keeps a plan's grace from 0 to 15" {
  with_server(() => {
    _ = add_plan()
    for minutes in [-1, 16] {
      expect write_directly("update plan set grace_minutes = {minutes}")
        == "a value is invalid (violates plan_grace_minutes_check)"
    }
  })
}

// ## Data from older builds

test "a token that an older build stored for the admin stops working" {
  inserts: List<Sql> = ["update account set token_hash = 'hash' where id = 1"]
  with_old_database(inserts, () => {
    expect test_db.rows("select id from account where token_hash is not null").is_empty()
    expect write_directly("update account set token_hash = 'hash' where id = 1")
      == "a value is invalid (violates admin_token_is_a_setting)"
  })
}

test "the rules accept rows from before they were added, and their handoffs can be moved" {
  inserts: List<Sql> = [
    """
      insert into account (name, role) values ('Van', 'van'), ('Ayşe', 'scooter');
      insert into plan (name) values ('Monday');
      insert into run (plan_id, courier_id, starts_at, ends_at) values
        (1, 2, '2027-03-01T09:00+03', '2027-03-01T10:00+03'),
        (1, 3, '2027-03-01T10:00+03', '2027-03-01T10:50+03');
      insert into report values (1, '2027-03-01T09:00+03', 5), (1, '2027-03-01T10:00+03', 5);
      insert into handoff (van_run_id, scooter_run_id, place, arrives_at)
        values (1, 2, 'Moda', '2027-03-01T10:00+03');
      insert into grocery_order values (1, 'A', 1, '2027-03-01T10:00+03', '2027-03-01T10:30+03');
      insert into bag values (1, 'A', 'bread', null)
      """,
  ]

  with_old_database(inserts, () => {
    expect column(advice(1), "items", "choice") == "wait"
      and column(admin().get("/plans"), "items", "grace_minutes") == "0"
    expect write_directly("delete from bag") == broke("order_has_a_bag")

    ayse = Person { id: 3, client: admin() }
    expect deliveries(forecast(1, ayse)) == at("10:05")
    expect move(1, add_run(1, ayse, "11:00", "11:50")).status() == 204
    expect deliveries(forecast(1, ayse)) == at("11:00")
  })
}
