// Entering and removing handoffs, and how a forecast shows them.
import tasks
import server/scenarios
import /src/main { with_server }
import ./days { add_morning, add_one_order }
import ./replies { refusal }
import ./requests { add_plan, admin, at, order, post_handoff }

with scenarios

test "a handoff goes from a van to a scooter of its plan, and works if nobody is late" {
  with_server(() => {
    (day, x) = (add_morning(), order("X", "10:20", "10:30"))
    expect refusal(day.post_handoff("A", "A", [x], arrives: "10:00")) == "400 wrong_run"
    expect refusal(day.post_handoff("van 1", "van 1", [x], arrives: "09:00")) == "400 wrong_run"
    expect refusal(post_handoff(add_plan(), day.run("van 1"), day.run("A"), "10:00", [x]))
      == "400 wrong_run"
    expect refusal(day.post_handoff("van 1", "A", [x], arrives: "08:59")) == "400 outside_run"
    expect refusal(day.post_handoff("van 1", "A", [x], arrives: "10:01")) == "400 arrives_too_late"
    expect refusal(day.post_handoff("van 1", "A", [order("X", "10:51", "11:00")], arrives: "10:00"))
      == "400 outside_run"
    expect refusal(day.post_handoff("van 1", "A", [], arrives: "10:00")) == "400 no_bags"
    expect refusal(day.post_handoff("van 1", "A", [x, x], arrives: "10:00")) == "400 repeated_name"
    expect day.post_handoff("van 1", "A", [x], arrives: "10:00").status() == 201
  })
}

test "an order is in one handoff, even if it's entered twice at once, until that's removed" {
  with_server(() => {
    (day, x) = (add_morning(), order("X", "10:20", "10:30", "10:40"))
    replies = tasks.map_index(2, _ => day.post_handoff("van 1", "A", [x], arrives: "10:00"))
    expect replies.map(reply => reply.status()).sorted() == [201, 409]
    expect refusal(day.post_handoff("van 1", "A", [x], arrives: "10:00")) == "409 order_taken"
    expect refusal(day.remove_run("van 1")) == "409 has_handoffs"

    id = replies.filter(reply => reply.status() == 201)[0].int_at("id")
    expect day.courier("scooter 1").client.delete("/handoffs/{id}").status() == 403
    expect admin().delete("/handoffs/{id}").status() == 204
    expect day.post_handoff("van 1", "A", [x], arrives: "10:00").status() == 201
  })
}

test "a handoff may bring a scooter to 400 bags, which is checked before its references are" {
  with_server(() => {
    day = add_one_order()
    (x, y) = (order("X", "11:10", "12:00"), order("Y", "11:10", "12:00"))
    expect refusal(day.post_handoff("van 1", "B", [x.with_bags(400)])) == "409 scooter_full"
    expect refusal(day.post_handoff("van 1", "B", [x.with_bags(399)])) == "409 order_taken"
    expect day.post_handoff("van 1", "B", [y.with_bags(399)]).status() == 201
  })
}

test "a run that's removed as it gets a handoff either goes or keeps that" {
  with_server(() => {
    day = add_morning()
    statuses = simulate(only: [], () => tasks.map_index(2, i => {
      if i == 0 { return day.remove_run("A").status() }

      day.post_handoff("van 1", "A", [order("X", "10:20", "10:50")]).status()
    }))

    reply = day.forecast()
    outcome = (statuses[0], statuses[1], reply.int_at("runs.size"), reply.int_at("pickups.size"))
    expect outcome == (204, 400, 1, 0) or outcome == (409, 201, 2, 1)
  })
}

test "a forecast gives each handoff's place and runs, and each order's promise and bags" {
  with_server(() => {
    var day = add_morning()
    day.bring("van 1", "A", [order("X", "10:20", "10:50", "10:45")])
    day.delay("van 1", 20)
    drops = day.forecast("van 1")
    expect drops.text_at("drop_offs.0.place") == "Moda"
    expect drops.int_at("drop_offs.0.run_id") == day.run("van 1")

    before = day.forecast()
    expect before.text_at("advice.0.place") == "Moda"
      and before.text_at("pickups.0.place") == "Moda"
    expect before.json_at("pickups.0.orders.0.bags") == `["dry","milk"]`
    expect before.text_at("pickups.0.orders.0.due_at") == at("10:50")
    expect before.json_at("pickups.0.is_left_behind") == "false"

    _ = day.leave("X", "A")
    after = day.forecast()
    expect after.json_at("pickups.0.is_left_behind") == "true"
    expect after.int_at("pickups.0.planned_run_id") == day.run("A")
  })
}

test "a forecast has all of a handoff or none, while that's being removed" {
  with_server(() => {
    var day = add_morning()
    day.bring("van 1", "A", [order("X", "10:20", "10:50", "10:40")])
    day.delay("van 1", 20)
    before = day.forecast().body
    replies = simulate(only: [], () => tasks.map_index(3, i => {
      if i == 0 { day.remove_handoff("X") } else { day.forecast() }
    }))

    after = day.forecast().body
    expect replies[0].status() == 204 and before != after
    expect replies[1..].all(reply => reply.body == before or reply.body == after)
  })
}
