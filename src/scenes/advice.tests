// The advice to wait or to leave, as it's shown to couriers and to dispatchers.
import server/scenarios
import /src/main { with_server }
import ./days { add_morning }
import ./replies { column }
import ./requests { add_person, add_plan, add_run, advice, at, order, post_handoff, report }

with scenarios

test "a courier is told to wait, until waiting would spoil a bag that they already have" {
  with_server(() => {
    var day = add_morning()
    day.bring("van 1", "A", [order("held", "10:10", "10:20", "10:25")], arrives: "09:20")
    day.bring("van 1", "A", [order("X", "10:20", "10:50", "11:00"), order("Y", "10:30", "11:00")])
    day.delay("van 1", 5, "09:30")
    expect day.advice().body == `{"items":[],"next":null}`

    day.delay("van 1", 20, "09:30")
    reply = day.advice()
    expect column(reply, "items", "choice") == "wait"
      and reply.int_at("items.0.handoff_id") == day.handoff("X")
    expect reply.text_at("items.0.reason") == "fewer_overdue_bags"
    expect reply.text_at("items.0.ready_at") == at("10:00")
    expect reply.text_at("items.0.wait.starts_at") == at("10:15")
    expect column(reply, "items.0.wait.late_orders", "reference") == "held"
    expect column(reply, "items.0.wait.overdue_bags", "order") == ""
    expect reply.text_at("items.0.leave.starts_at") == at("10:00")
    expect reply.int_at("items.0.leave.taken.run_id") == day.run("B")
    expect column(reply, "items.0.leave.late_orders", "reference") == "X Y"
    expect column(reply, "items.0.leave.overdue_bags", "order") == "X"

    day.delay("van 1", 21, "09:30")
    own = day.forecast()
    expect own.json_at("advice") == day.advice().json_at("items")
    expect column(own, "advice", "choice") == "leave"
    expect own.text_at("advice.0.reason") == "waiting_breaks_chilled_limit"
    expect column(own, "advice.0.wait.overdue_bags", "expected_at") == at("10:26")
    expect own.text_at("pickups.1.taken.at") == at("11:00")
    expect column(own, "overdue_bags", "order") == "X"
  })
}

test "leaving on the last run strands the bags, and earlier runs' orders aren't listed again" {
  with_server(() => {
    var day = add_morning()
    day.bring("van 1", "A", [order("late anyway", "10:10", "10:05")], arrives: "09:20")
    day.bring("van 1", "B", [order("X", "11:20", "12:00", "12:00")], arrives: "10:55")
    day.delay("van 1", 10)
    reply = day.advice()
    expect column(reply, "items", "choice") == "wait"
    expect reply.json_at("items.0.leave.taken") == "null"
    expect column(reply, "items.0.leave.late_orders", "reference") == "X"
    expect reply.json_at("items.0.leave.overdue_bags.0.expected_at") == "null"
    expect column(day.forecast(), "late_orders", "reference") == "late anyway"
  })
}

test "a courier isn't held two hours for bags that their next run, which is late, could wait for" {
  with_server(() => {
    var day = add_morning()
    day.add_run("scooter 1", "C", "12:00", "12:50")
    day.bring("van 1", "A", [order("held", "10:10", "10:30")], arrives: "09:00")
    day.bring("van 1", "A", [order("X", "10:20", "12:30", "12:30")])

    // The bags come at 12:01, a minute after the second run can start.
    day.delay("van 1", 126, "09:30")
    day.delay("A", 70, "10:30")
    before = day.forecast()
    expect column(before, "advice", "choice") == "leave wait"
    expect before.text_at("advice.0.leave.taken.at") == at("12:01")
    expect before.int_at("late_orders.size") == 0 and before.int_at("overdue_bags.size") == 0

    expect day.leave("X", "A").status() == 204
    expect day.forecast().json_at("runs") == before.json_at("runs")
  })
}

test "advice covers each courier of a late van's later runs, a page at a time" {
  with_server(() => {
    (plan, van) = (add_plan(), add_person("Van", "van"))
    (first, second) = (add_run(plan, van, "08:00", "09:00"), add_run(plan, van, "09:00", "10:00"))
    scooters = ["Ayşe", "Burak", "Can"].map(name => add_person(name, "scooter"))
    for scooter in scooters {
      run = add_run(plan, scooter, "10:00", "10:50")
      _ = post_handoff(plan, second, run, "09:55", [order("{scooter.id}", "10:10", "10:30")])
    }

    _ = report(van, first, 10)
    page = advice(plan, "?limit=2")
    expect column(page, "items", "courier_id") == "{scooters[0].id} {scooters[1].id}"
    rest = advice(plan, "?limit=2&after={page.int_at("next")}")
    expect column(rest, "items", "courier_id") == "{scooters[2].id}"
      and rest.json_at("next") == "null"
    expect advice(plan + 1).status() == 404
      and van.client.get("/plans/{plan}/advice").status() == 403
  })
}
