// Reporting a delay, and how it's passed on.
import json
import tasks
import server/scenarios
import server/test_db
import /src/main { with_server }
import /src/runs { max_delay }
import ./days { add_morning, add_one_order }
import ./replies { column, delays, refusal, starts, times }
import ./requests {
  SentBag, SentOrder, add_person, add_plan, add_run, admin, advice, at, forecast, order, report,
}

with scenarios

// ## Reports

test "a delay is pushed through later runs, and a new report replaces it" {
  with_server(() => {
    (plan, van) = (add_plan(), add_person("Van", "van"))
    _ = add_run(plan, van, "12:00", "13:00")
    first = add_run(plan, van, "09:00", "10:00")
    _ = add_run(plan, van, "10:10", "11:00")
    for _ in 0..2 { expect report(van, first, 25).status() == 204 }
    expect delays(forecast(plan, van)) == [(25, 25), (15, 15), (0, 0)]
    expect forecast(plan, van).text_at("runs.1.end.expected") == at("11:15")

    expect report(van, first, 40, "09:30").status() == 204
    expect delays(forecast(plan, van)) == [(25, 40), (30, 30), (0, 0)]
    expect refusal(report(van, first, 39, "09:31")) == "409 already_later"
    expect report(van, first, 0).status() == 204
    expect delays(forecast(plan, van)) == [(0, 0), (0, 0), (0, 0)]
  })
}

test "a run that's removed and added again has lost its delay" {
  with_server(() => {
    var day = add_one_order()
    day.delay("B", 20)
    expect starts(day.forecast()) == times(["10:00", "11:20"])
    expect day.forecast().text_at("runs.1.end.expected") == at("12:10")

    expect day.remove_run("B").status() == 204
    day.add_run("scooter 1", "B", "11:00", "11:50")
    expect starts(day.forecast()) == times(["10:00", "11:00"])
    expect day.forecast().text_at("runs.1.end.expected") == at("11:50")
  })
}

test "a report has to be in whole minutes, in range, and on the courier's own run" {
  with_server(() => {
    (plan, van, ayse) = (add_plan(), add_person("Van", "van"), add_person("Ayşe", "scooter"))
    run = add_run(plan, van, "09:00", "10:00")
    for minutes in ["-1", "361", "2.5"] {
      expect van.client.post("/runs/{run}/delays", `{"minutes":` + minutes + "}").status() == 400
    }

    for from in ["08:59", "10:01"] {
      expect refusal(report(van, run, 5, from)) == "400 outside_run"
    }

    expect report(ayse, run, 5).status() == 404
    expect ayse.client.get("/plans/{plan}/couriers/{van.id}/forecast").status() == 404
    expect delays(forecast(plan, van)) == [(0, 0)]
    expect admin().post("/runs/{run}/delays", `{"minutes":360}`).status() == 204
    expect delays(forecast(plan, van)) == [(360, 360)]
  })
}

test "of reports that are sent at once, one stands" {
  with_server(() => {
    (plan, van) = (add_plan(), add_person("Van", "van"))
    run = add_run(plan, van, "09:00", "10:00")
    expect tasks.map_index(3, i => report(van, run, 10 + i).status()) == [204, 204, 204]
    expect [(10, 10), (11, 11), (12, 12)].has(delays(forecast(plan, van))[0])
  })
}

test "two reports at once can't leave a run making up time" {
  with_server(() => {
    day = add_morning()
    statuses = simulate(only: [], () => tasks.map_index(2, i => {
      (if i == 0 {
        day.report("van 1", 20, "09:10")
      } else {
        day.report("van 1", 5, "09:30")
      }).status()
    }))

    // The smaller one is replaced if it came first, and refused if it came second.
    expect statuses == [204, 204] or statuses == [204, 409]
    expect test_db.rows("select minutes from report") == [[some("20")]]
  })
}

// ## From a van to its scooters

test "a van's delay reaches its later handoffs, and the scooter's later runs" {
  with_server(() => {
    var day = add_morning()
    day.add_run("van 1", "later", "11:05", "12:00")
    day.add_run("scooter 1", "C", "12:00", "12:50")
    day.bring("van 1", "A", [order("early", "10:10", "10:50")], arrives: "09:20")
    day.bring("van 1", "A", [order("X", "10:20", "10:50", "10:45")])
    day.bring("later", "C", [order("Y", "12:10", "12:12")], arrives: "11:45")
    expect delays(day.forecast()) == [(0, 0), (0, 0), (0, 0)]

    day.delay("van 1", 25, "09:30")
    drops = day.forecast("van 1")
    expect [0, 1, 2].map(i => drops.int_at("drop_offs.{i}.arrival.delay_minutes")) == [0, 25, 20]
    expect drops.int_at("pickups.size") == 0

    expect delays(day.forecast()) == [(20, 20), (10, 10), (5, 5)]
    reply = day.forecast()
    expect reply.text_at("pickups.1.arrival.expected") == at("10:20")
    expect reply.text_at("pickups.1.taken.at") == at("10:20")
    expect reply.int_at("pickups.1.taken.run_id") == day.run("A")
    expect reply.text_at("pickups.1.orders.0.expected_at") == at("10:40")
    expect reply.int_at("late_orders.size") == 1 and reply.int_at("overdue_bags.size") == 0
    expect reply.text_at("late_orders.0.reference") == "Y"
    expect reply.int_at("late_orders.0.minutes_late") == 3
  })
}

test "the longest delay is carried at the earliest and the latest times that a plan may have" {
  with_server(() => {
    (van, ayse) = (add_person("Van", "van"), add_person("Ayşe", "scooter"))
    for (start, end, expected) in [
      ("1970-01-01T00:00:00Z", "1970-01-01T00:01:00Z", "1970-01-01T09:01:00+03:00"),
      ("9998-12-31T23:58:00Z", "9998-12-31T23:59:00Z", "9999-01-01T08:59:00+03:00"),
    ] {
      plan = add_plan()
      run_ids = [van, ayse].map(courier => {
        body =
          json.object().int("courier_id", courier.id).text("starts_at", start).text("ends_at", end)
        admin().post("/plans/{plan}/runs", body.finish()).int_at("id")
      })

      sent = SentOrder {
        reference: "A",
        planned_at: end,
        due_at: end,
        bags: [SentBag { label: "milk", chilled_until: end }],
      }

      body = json.object()
        .int("van_run_id", run_ids[0])
        .int("scooter_run_id", run_ids[1])
        .text("place", "Moda")
        .text("arrives_at", start)
        .put("orders", [sent])
      expect admin().post("/plans/{plan}/handoffs", body.finish()).status() == 201
      expect report(van, run_ids[0], max_delay).status() == 204
      expect column(advice(plan), "items.0.wait.overdue_bags", "expected_at") == expected
    }
  })
}
