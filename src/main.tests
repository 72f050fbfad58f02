// A scene runs the real server beside an empty database, on a simulated network and clock. This
// file starts that server, and tests who may see and change what. scenes/ has a file for each other
// rule.
import sql
import server/access_test { Customer }
import server/db { Schema }
import server/scenarios { TestClient }
import server/test_db
import server/two_worlds
import ./scenes/days { Day, add_morning }
import ./scenes/requests {
  add_person, add_plan, add_run, admin, admin_token, forecast, leave, moves_of, order, post_handoff,
  put_grace, report,
}

with scenarios

const test_settings: [Str] = ["ADMIN_TOKEN={admin_token}"]

pub fn with_server(scene: fn()) {
  test_db.run(main, database.Migrations.steps, settings: test_settings, scene)
}

// The server finds a database that has had only its first seven migrations, and these statements.
pub fn with_old_database(inserts: [Sql], scene: fn()) {
  steps = database.Migrations.steps[..7]
  test_db.run(main, steps, settings: test_settings, inserts: inserts, scene)
}

// ## Every route

// A scooter with a van, a plan and a threatened handoff of their own.
fn set_up_courier(name: Str) -> Customer {
  (plan, van, scooter) =
    (add_plan(), add_person("{name}'s van", "van"), add_person(name, "scooter"))
  (van_run, run) = (add_run(plan, van, "09:00", "11:00"), add_run(plan, scooter, "10:00", "10:50"))
  id = post_handoff(plan, van_run, run, "09:55", [
    order("{name}'s order", "10:20", "10:30", "10:40"),
  ]).int_at("id")
  _ = report(van, van_run, 20, "09:30")
  _ = report(scooter, run, 1)
  _ = report(scooter, run, 1, gone: true)
  _ = leave(scooter, id, run)
  _ = scooter.client.delete("/handoffs/{id}/left-behind")
  _ = forecast(plan, scooter)
  _ = moves_of(id, "10:00")
  _ = put_grace(plan, 5)
  Customer {
    people: [scooter.client, van.client],
    staff: [admin()],
    staff_only: [
      "/accounts/*", "/plans", "/plans/:plan_id/runs", "/plans/:plan_id/handoffs",
      "/plans/:plan_id/advice", "/plans/:plan_id/harm", "/runs/:id", "/handoffs/:id",
      "/handoffs/:id/scooter-run", "/handoffs/:id/moves", "/plans/:id/grace",
    ],
  }
}

// This finds each route by itself, and fails if one courier can see or change another's data.
test "each route keeps couriers apart, and only dispatchers change a plan" {
  set_time_limit(5m)
  access_test.run(with_server, set_up_courier)
}

// ## What other couriers can tell

// Scooter 2 shares the morning's van with scooter 1, and is threatened by its delay.
fn add_second_scooter(edit day: Day) {
  day.add_scooter("scooter 2", [("C", "10:00", "10:50")])
  day.bring("van 1", "C", [order("Y", "10:20", "10:30")])
  day.delay("van 1", 20)
}

fn outsiders(day: Day) -> List<TestClient> {
  ["scooter 2", "van 1"].map(name => day.courier(name).client)
}

fn forecast_paths(day: Day) -> List<Text> {
  ["van 1", "scooter 1", "scooter 2"].map(
    name => "/plans/{day.plan}/couriers/{day.courier(name).id}/forecast"
  )
}

test "neither a scooter's van nor another scooter can tell what it reports" {
  set_time_limit(5m)
  two_worlds.run(with_server, worlds => {
    var day = add_morning()
    day.bring("van 1", "A", [order("X", "10:20", "10:30", "10:40")], arrives: "09:50")
    add_second_scooter(edit day)
    _ = worlds.secretly(owner: day.courier("scooter 1").client, outsiders: outsiders(day), () => {
      _ = day.report("A", 30)
      _ = day.report("A", 30, gone: true)
      day.leave("X", "A")
    })

    worlds.also_get(forecast_paths(day))
  })
}

test "neither a scooter's van nor another scooter can tell what its orders are" {
  set_time_limit(5m)
  two_worlds.run(with_server, worlds => {
    var day = add_morning()
    add_second_scooter(edit day)
    one_order = [order("X", "10:20", "10:30", "10:40")]
    two_orders = [order("V", "10:10", "10:50"), order("W", "10:30", "10:50")]
    _ = worlds.secretly_either(
      owner: day.courier("scooter 1").client,
      outsiders: outsiders(day),
      () => day.post_handoff("van 1", "A", one_order, arrives: "09:50"),
      () => day.post_handoff("van 1", "A", two_orders, arrives: "09:50"),
    )

    worlds.also_get(forecast_paths(day))
  })
}
