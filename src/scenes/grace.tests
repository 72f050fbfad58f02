// A plan's grace, which keeps a courier from riding off when the van is nearly there.
import tasks
import server/scenarios
import /src/main { with_server }
import ./days { add_hurried_run, add_morning, add_two_late_vans }
import ./replies { column, deliveries, lateness, starts, times }
import ./requests { add_plan, admin, at, order, put_grace }

with scenarios

// ## Setting it

// Each plan's, from the newest to the oldest.
fn graces() -> Text { column(admin().get("/plans"), "items", "grace_minutes") }

test "only a dispatcher sets a plan's grace, to a whole number from 0 to 15" {
  with_server(() => {
    (day, _) = (add_morning(), add_plan())
    expect graces() == "0 0"
    expect put_grace(day.plan, 15).status() == 204 and graces() == "0 15"
    for body in [
      `{"minutes":16}`,
      `{"minutes":-1}`,
      `{"minutes":2.5}`,
      `{"minutes":"5"}`,
      `{"minutes":null}`,
      `{}`,
    ] {
      expect admin().put("/plans/{day.plan}/grace", body).status() == 400
    }

    for courier in ["scooter 1", "van 1"] {
      expect put_grace(day.plan, 5, day.courier(courier).client).status() == 403
    }

    expect put_grace(day.plan + 2, 5).status() == 404
    expect graces() == "0 15"
    for _ in 0..2 {
      expect put_grace(day.plan, 0).status() == 204 and graces() == "0 0"
    }
  })
}

test "of graces that are set at once, one stands, and each page of advice follows just one" {
  with_server(() => {
    day = add_two_late_vans()
    pages = [9, 5, 0].map(minutes => {
      day.set_grace(minutes)
      day.advice().body
    })

    replies = simulate(only: [], () => tasks.map_index(4, i => {
      if i < 2 { put_grace(day.plan, [9, 5][i]) } else { day.advice() }
    }))

    expect replies[..2].all(reply => reply.status() == 204)
    expect replies[2..].all(reply => pages.has(reply.body))
    expect [("9", pages[0]), ("5", pages[1])].has((graces(), day.advice().body))
  })
}

// ## The advice

test "a courier waits for a van within the grace, and dispatchers see what that costs" {
  with_server(() => {
    day = add_hurried_run()
    day.delay("van 1", 10)
    answers = [day.forecast().body, day.advice().body, day.harm().body]
    expect day.advised() == ["leave 10:00 fewer_late_orders"]
    expect day.harm().json_at("items") == "[]"

    day.set_grace(5)
    reply = day.forecast()
    expect day.advised() == ["wait 10:05 within_grace"]
    expect lateness(reply, "advice.0.wait.late_orders") == ["W 3"]
    expect lateness(reply, "advice.0.leave.late_orders").is_empty()
    expect deliveries(reply) == times(["10:35", "10:15"])
    expect starts(reply) == times(["10:05", "11:00"])
    expect lateness(day.harm(), "items.0.late_orders") == ["W 3"]

    for minutes in [0, 4] {
      day.set_grace(minutes)
      expect [day.forecast().body, day.advice().body, day.harm().body] == answers
    }
  })
}

test "a van beyond the grace is weighed as ever, and a wait that wins anyway keeps its reason" {
  with_server(() => {
    day = add_hurried_run()
    day.set_grace(5)
    day.delay("van 1", 11)
    expect day.advised() == ["leave 10:00 fewer_late_orders"]
    day.delay("van 1", 7)
    expect day.advised() == ["wait 10:02 earlier_deliveries"]
  })
}

test "a courier is told to leave a van within the grace, if waiting would spoil a bag" {
  with_server(() => {
    var day = add_hurried_run()
    day.bring("van 2", "A", [order("M", "10:20", "12:00", "10:24")])
    day.set_grace(15)
    day.delay("van 1", 9)
    expect day.advised() == ["wait 10:04 within_grace"]
    day.delay("van 1", 10)
    expect day.advised() == ["leave 10:00 waiting_breaks_chilled_limit"]
    expect day.harm().json_at("items") == "[]"
  })
}

test "the grace counts from when the run is ready, and not from its planned start" {
  with_server(() => {
    day = add_hurried_run()
    day.set_grace(5)
    day.delay("A", 2)
    day.delay("van 1", 12)
    expect day.advised() == ["wait 10:07 within_grace"]
    expect day.forecast().text_at("advice.0.ready_at") == at("10:02")
    day.delay("van 1", 13)
    expect day.advised() == ["leave 10:02 fewer_late_orders"]
  })
}

test "a run has one grace for all of its vans" {
  with_server(() => {
    day = add_two_late_vans()
    expect day.advised() == ["wait 10:05 within_grace", "leave 10:05 fewer_late_orders"]
    expect day.forecast().text_at("runs.0.start.expected") == at("10:05")
    expect deliveries(day.forecast()) == times(["10:35", "10:15", "11:20", "10:20"])

    day.set_grace(9)
    expect day.advised() == ["wait 10:09 within_grace", "wait 10:09 within_grace"]
    expect day.forecast().text_at("runs.0.start.expected") == at("10:09")
    expect lateness(day.forecast(), "late_orders") == ["W 7", "U 3"]
  })
}

test "a later run has the whole grace for bags that were left" {
  with_server(() => {
    var day = add_hurried_run(x_due: "13:00")
    day.add_run("scooter 1", "C", "12:00", "12:50")
    day.bring("van 2", "B", [order("Z", "11:10", "11:12")])
    day.delay("van 1", 68)
    expect day.leave("X", "A").status() == 204
    expect day.advised() == ["leave 11:00 fewer_late_orders"]
    expect deliveries(day.forecast()) == times(["12:30", "10:10", "11:10"])

    day.set_grace(5)
    expect day.advised() == ["wait 11:03 within_grace"]
    expect deliveries(day.forecast()) == times(["11:33", "10:10", "11:13"])
    expect lateness(day.forecast(), "late_orders") == ["Z 1"]
  })
}

test "a move is listed if the grace makes its run wait, and goes as it was shown" {
  with_server(() => {
    var day = add_hurried_run()
    day.add_scooter("scooter 2", [("E", "10:10", "10:50"), ("F", "11:00", "11:40")])
    day.bring("van 2", "E", [order("Y", "10:20", "10:22")])
    day.delay("van 1", 20)
    expect day.leave("X", "B").status() == 204
    expect day.listed_runs("X").is_empty()

    day.set_grace(5)
    reply = day.moves("X")
    expect day.listed_runs("X") == ["E"] and reply.text_at("items.0.starts_at") == at("10:15")
    expect lateness(reply, "items.0.before.late_orders") == ["X null"]
    expect lateness(reply, "items.0.after.late_orders") == ["Y 3"]

    expect day.move("X", "E").status() == 204
    expect day.forecast("scooter 2").text_at("pickups.0.taken.at") == at("10:15")
    expect column(day.harm(), "items", "courier_id") == "{day.courier("scooter 2").id}"
    for list in ["late_orders", "overdue_bags"] {
      expect day.harm().json_at("items.0.{list}") == reply.json_at("items.0.after.{list}")
    }
  })
}

// ## Runs that have gone

test "the grace doesn't bring back a run that's reported to have left the bags" {
  with_server(() => {
    day = add_hurried_run()
    day.set_grace(5)
    day.delay("van 1", 10)
    expect day.leave("X", "A").status() == 204
    expect day.advised().is_empty()
    expect day.forecast().text_at("runs.0.start.expected") == at("10:00")
    expect deliveries(day.forecast()) == times(["11:30", "10:10"])
  })
}

test "a wait that's reported as gone doesn't start the grace again, but the courier's delay does" {
  with_server(() => {
    day = add_two_late_vans()
    expect day.advised() == ["wait 10:05 within_grace", "leave 10:05 fewer_late_orders"]
    day.delay("A", 5)
    expect day.advised() == ["wait 10:09 within_grace"]
    expect lateness(day.forecast(), "late_orders") == ["W 7", "U 3"]

    expect day.report("A", 5, gone: true).status() == 204
    expect day.advised().is_empty() and starts(day.forecast()) == times(["10:05", "11:00"])
    expect deliveries(day.forecast()) == times(["10:35", "10:15", "11:20", "10:20"])
    expect lateness(day.harm(), "items.0.late_orders") == ["W 3"]
  })
}
