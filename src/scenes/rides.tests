// A left or moved order keeps its ride, which can lengthen the run that takes it.
import server/scenarios
import /src/main { with_server }
import ./days { add_long_ride, add_three_scooters }
import ./replies { column, delays, deliveries, refusal, starts, times }
import ./requests { at, order }

with scenarios

test "a courier waits for milk whose ride would spoil it on the next run" {
  with_server(() => {
    day = add_long_ride()
    reply = day.advice()
    expect column(reply, "items", "choice") == "wait"
      and reply.int_at("items.0.run_id") == day.run("A")
    expect reply.text_at("items.0.reason") == "fewer_overdue_bags"
    expect reply.text_at("items.0.wait.starts_at") == at("10:15")
    expect column(reply, "items.0.wait.late_orders", "reference") == "Y"
    expect reply.int_at("items.0.wait.late_orders.0.minutes_late") == 5
    expect reply.int_at("items.0.wait.overdue_bags.size") == 0

    expect reply.int_at("items.0.leave.taken.run_id") == day.run("B")
    expect reply.text_at("items.0.leave.taken.at") == at("11:05")
    expect column(reply, "items.0.leave.late_orders", "reference") == "X"
    expect reply.int_at("items.0.leave.late_orders.0.minutes_late") == 30
    expect column(reply, "items.0.leave.overdue_bags", "expected_at") == at("12:00")
  })
}

test "a left order's ride lengthens the run that takes it, which delays the next" {
  with_server(() => {
    day = add_long_ride()
    expect day.leave("X", "A").status() == 204
    reply = day.forecast()
    expect deliveries(reply) == times(["12:00", "11:15"])
    expect starts(reply) == times(["10:00", "11:05", "12:00"])
    expect column(reply, "runs", "end.expected") == times(["11:00", "12:00", "12:30"])
    expect column(reply, "runs", "end.planned") == times(["11:00", "11:25", "12:00"])
    expect delays(day.forecast()) == [(0, 0), (0, 35), (30, 30)]
    expect day.advice().body == `{"items":[],"next":null}`
  })
}

test "a report doesn't include the added minutes, and can't be from a time among them" {
  with_server(() => {
    day = add_long_ride()
    expect day.leave("X", "A").status() == 204
    expect refusal(day.report("B", 10, "11:26")) == "400 outside_run"
    day.delay("B", 10, "11:20")
    reply = day.forecast()
    expect deliveries(reply) == times(["12:10", "11:15"])
    expect reply.text_at("runs.1.end.expected") == at("12:10")
    expect reply.text_at("runs.2.start.expected") == at("12:10")
  })
}

test "bags that come while a left order is being delivered aren't threatened" {
  with_server(() => {
    var day = add_long_ride()
    expect day.leave("X", "A").status() == 204
    day.bring("van 2", "C", [order("Z", "11:40", "12:30")], arrives: "11:25")
    day.delay("van 2", 20, "11:25")
    expect day.advice().body == `{"items":[],"next":null}`
    expect deliveries(day.forecast()) == times(["12:00", "11:15", "12:10"])
  })
}

// ## The limit of 360 minutes

test "an order that would end its run over 360 minutes late is stranded, though it's taken" {
  with_server(() => {
    day = add_long_ride()
    expect day.leave("X", "A").status() == 204
    day.delay("B", 325)
    before = day.forecast()
    expect before.text_at("pickups.0.orders.0.expected_at") == at("17:25")
    expect before.text_at("runs.1.end.expected") == at("17:25")
    expect before.int_at("runs.1.end.delay_minutes") == 360

    day.delay("B", 326)
    after = day.forecast()
    expect after.json_at("pickups.0.orders.0.expected_at") == "null"
    expect after.int_at("pickups.0.taken.run_id") == day.run("B")
    expect after.text_at("pickups.0.taken.at") == at("16:31")
    expect after.text_at("pickups.1.orders.0.expected_at") == at("16:41")
    expect after.text_at("runs.1.end.expected") == at("16:51")
  })
}

test "a moved ride that would end its run over 360 minutes late is stranded, though it's taken" {
  with_server(() => {
    var day = add_three_scooters()
    day.add_run("scooter 3", "long", "11:00", "18:00")
    orders = [order("fits", "17:30", "18:00"), order("too long", "17:31", "18:00")]
    day.bring("van 2", "long", orders, arrives: "10:00")
    expect day.move("fits", "D").status() == 204
    reply = day.forecast("scooter 2")
    expect reply.int_at("pickups.1.taken.run_id") == day.run("D")
    expect reply.text_at("pickups.1.orders.0.expected_at") == at("17:30")
    expect reply.json_at("pickups.1.orders.1.expected_at") == "null"
    expect delays(day.forecast("scooter 2")) == [(0, 0), (0, 360)]
  })
}
