// A plan's harm: every scooter's late orders and overdue bags.
import tasks
import server/scenarios
import /src/main { with_server }
import ./days { Day, add_long_ride, add_three_scooters }
import ./replies { column, lateness }
import ./requests { add_person, add_plan, add_run, at, harm, order, post_handoff }

with scenarios

// The late orders of scooter 1, each with its minutes, and then its overdue bags. The plan's harm
// has to have just those.
fn only_harm(day: Day) -> List<Text> {
  (reply, own) = (day.harm(), day.forecast())
  expect column(reply, "items", "courier_id") == "{day.courier("scooter 1").id}"
  expect reply.json_at("next") == "null"
  for list in ["late_orders", "overdue_bags"] {
    expect reply.json_at("items.0.{list}") == own.json_at(list)
  }

  bags = List.filled_by(own.int_at("overdue_bags.size"), i => own.text_at("overdue_bags.{i}.label"))
  lateness(own, "late_orders") + bags
}

test "a plan's harm is what follows from the advice, and stays in sight once there's none" {
  with_server(() => {
    day = add_long_ride()
    expect only_harm(day) == ["Y 5"]
    expect day.leave("X", "A").status() == 204
    expect only_harm(day) == ["X 30", "milk"]

    expect day.leave("X", "C").status() == 204
    expect day.advice().body == `{"items":[],"next":null}`
    expect only_harm(day) == ["X null", "milk"]
    for list in ["late_orders", "overdue_bags"] {
      expect day.harm().json_at("items.0.{list}.0.expected_at") == "null"
    }
  })
}

test "a plan's harm has what a scooter's own delay does, and only dispatchers see it" {
  with_server(() => {
    day = add_long_ride(van_delay: none)
    expect day.harm().body == `{"items":[],"next":null}`
    day.delay("A", 60)
    expect only_harm(day) == ["X 25", "Y 50", "milk"]
    expect day.harm().text_at("items.0.overdue_bags.0.expected_at") == at("11:55")

    for courier in ["scooter 1", "van 1"] {
      expect day.courier(courier).client.get("/plans/{day.plan}/harm").status() == 403
    }

    expect harm(day.plan + 1).status() == 404
  })
}

test "harm that was planned is listed before any report, a page at a time" {
  with_server(() => {
    (plan, van) = (add_plan(), add_person("Van", "van"))
    van_run = add_run(plan, van, "09:00", "10:00")
    orders = [
      order("late", "10:10", "10:09"),
      order("fine", "10:10", "10:10", "10:10"),
      order("warm", "10:10", "10:30", "10:09"),
    ]
    scooters = orders.map(each => add_person("{each.reference}'s scooter", "scooter"))
    for i, scooter in reverse scooters {
      _ = post_handoff(plan, van_run, add_run(plan, scooter, "10:00", "10:50"), "09:55", [
        orders[i],
      ])
    }

    expect column(harm(plan), "items", "courier_id") == "{scooters[0].id} {scooters[2].id}"
    expect harm(plan, "?limit=1&after={scooters[0].id}").body
      == "\{\"items\":[],\"next\":{scooters[1].id}}"
    rest = harm(plan, "?limit=1&after={scooters[1].id}")
    expect column(rest, "items.0.overdue_bags", "order") == "warm"
      and rest.json_at("next") == "null"
    for limit in [0, 51] { expect harm(plan, "?limit={limit}").status() == 400 }
  })
}

test "a plan's harm has an order under just one scooter, while it's being moved" {
  with_server(() => {
    day = add_three_scooters()
    before = day.harm().body
    replies = simulate(only: [], () => tasks.map_index(3, i => {
      if i == 0 { day.move("X", "C") } else { day.harm() }
    }))

    after = day.harm().body
    expect replies[0].status() == 204 and before != after
    expect replies[1..].all(reply => reply.body == before or reply.body == after)
  })
}
