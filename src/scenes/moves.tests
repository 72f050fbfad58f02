// Moving a handoff to another run. gone_runs.tests has the moves to runs that have gone.
import tasks
import server/scenarios
import /src/main { with_server }
import ./days { add_three_scooters }
import ./replies { column, deliveries, refusal, starts, times }
import ./requests { add_plan, add_run, at, move, order }

with scenarios

// ## What a move changes

test "forecasts, advice, harm and access follow a handoff to another scooter, and back" {
  with_server(() => {
    day = add_three_scooters()
    (at_first, vans_own) = (day.forecasts(), day.forecast("van 1").body)
    expect day.move("X", "C").status() == 204
    reply = day.forecast("scooter 2")
    expect column(reply, "pickups", "handoff_id") == "{day.handoff("X")} {day.handoff("Y")}"
    expect reply.int_at("pickups.0.planned_run_id") == day.run("C")
    expect deliveries(reply) == times(["11:05", "10:45"])
    expect starts(reply) == times(["10:35", "11:05"])
    expect column(reply, "runs", "end.expected") == times(["11:05", "11:35"])
    expect reply.int_at("runs.0.end.delay_minutes") == 10

    expect column(day.forecast(), "pickups", "handoff_id") == "{day.handoff("W")}"
    expect day.forecast("van 1").body == vans_own
    expect day.advice().json_at("items") == "[]"
    expect column(day.harm(), "items", "courier_id") == "{day.courier("scooter 2").id}"
    expect column(day.harm(), "items.0.late_orders", "reference") == "X"
    expect day.leave("X", "A").status() == 404

    expect day.move("X", "A").status() == 204
    expect day.forecasts() == at_first
  })
}

test "a run is advised about bags that were moved to it, as about its own" {
  with_server(() => {
    day = add_three_scooters()
    expect day.move("X", "E").status() == 204
    waiting = day.advice()
    expect column(waiting, "items", "choice") == "wait"
      and waiting.int_at("items.0.run_id") == day.run("E")
    expect waiting.text_at("items.0.wait.starts_at") == at("10:30")
    expect waiting.text_at("items.0.reason") == "fewer_overdue_bags"
    expect day.harm().json_at("items") == "[]"

    day.delay("van 1", 36)
    leaving = day.advice()
    expect column(leaving, "items", "choice") == "leave"
    expect leaving.text_at("items.0.reason") == "waiting_breaks_chilled_limit"
    expect day.forecast("scooter 3").json_at("pickups.0.taken") == "null"
  })
}

test "a handoff that's moved to two scooters at once ends with one, and keeps its ride" {
  with_server(() => {
    day = add_three_scooters()
    statuses =
      simulate(only: [], () => tasks.map_index(2, i => day.move("X", ["C", "E"][i]).status()))
    expect statuses == [204, 204]
    expected = ["scooter 2", "scooter 3"].map(name => deliveries(day.forecast(name)))
    if day.loads() == ["W: 1", "X Y: 2 1", "Z: 1"] {
      expect expected == [times(["11:05", "10:45"]), at("10:40")]
    } else {
      expect day.loads() == ["W: 1", "Y: 1", "X Z: 2 1"]
      expect expected == [at("10:45"), times(["11:00", "10:50"])]
    }
  })
}

// ## When it's refused

test "only a dispatcher moves bags, to a scooter's run in their plan that starts once they're due" {
  with_server(() => {
    var day = add_three_scooters()
    day.add_run("scooter 3", "early", "09:30", "09:50")
    day.add_run("scooter 3", "just early", "09:54", "09:55")
    day.add_run("scooter 3", "on time", "09:55", "09:56")
    evening = add_run(add_plan(), day.courier("scooter 3"), "20:00", "21:00")
    at_first = day.forecasts()
    for run in [day.run("van 2"), evening, 999] {
      expect refusal(move(day.handoff("X"), run)) == "400 wrong_run"
    }

    for run in ["early", "just early"] {
      expect refusal(day.move("X", run)) == "400 arrives_too_late"
    }

    for courier in ["scooter 1", "van 1"] {
      expect move(day.handoff("X"), day.run("C"), day.courier(courier).client).status() == 403
    }

    expect move(999, day.run("C")).status() == 404
    expect day.forecasts() == at_first
    expect day.move("X", "on time").status() == 204
  })
}

test "the first reason to refuse a move is given, and a refusal leaves a report open" {
  with_server(() => {
    var day = add_three_scooters(y_bags: 399)
    day.add_run("scooter 2", "early", "09:30", "09:50")
    _ = day.leave("Y", "C")
    _ = day.leave("X", "A")
    at_first = day.forecasts()
    expect ["early", "C", "D"].map(run => refusal(day.move("X", run)))
      == ["400 arrives_too_late", "409 run_has_gone", "409 scooter_full"]
    expect day.forecasts() == at_first
    expect day.take_back("X").status() == 204
    expect day.move("Z", "A").status() == 204
  })
}

test "a scooter's bags are counted as they would be after a move, which frees the old run" {
  with_server(() => {
    day = add_three_scooters(y_bags: 399)
    expect refusal(day.move("X", "C")) == "409 scooter_full"
    expect day.move("Y", "D").status() == 204
    expect day.remove_run("C").status() == 204
    expect refusal(day.remove_run("D")) == "409 has_handoffs"
    expect deliveries(day.forecast("scooter 2")) == at("11:10")

    roomier = add_three_scooters(y_bags: 398)
    v = order("V", "11:10", "11:30")
    expect roomier.move("X", "C").status() == 204
    expect refusal(roomier.post_handoff("van 2", "D", [v], arrives: "10:50")) == "409 scooter_full"
    expect roomier.move("X", "E").status() == 204
    expect roomier.post_handoff("van 2", "D", [v], arrives: "10:50").status() == 201
  })
}

test "a move can bring a scooter to 60 handoffs, and no further" {
  with_server(() => {
    var day = add_three_scooters()
    for i in 0..58 {
      day.bring("van 2", "D", [order("{i}", "11:10", "11:30")], arrives: "10:50")
    }

    expect day.move("X", "C").status() == 204
    expect refusal(day.move("Z", "C")) == "409 scooter_full"
    expect day.move("X", "D").status() == 204
  })
}

test "of two moves and a new handoff that come at once for a scooter's last room, one gets it" {
  set_time_limit(120s)
  with_server(() => {
    day = add_three_scooters(y_bags: 398)
    statuses = simulate(only: [], () => tasks.map_index(3, i => match i {
      0 => day.move("X", "C").status()
      1 => day.move("Z", "D").status()
      else => day.post_handoff(
        "van 2",
        "D",
        [order("V", "11:10", "11:30").with_bags(2)],
        arrives: "10:50",
      ).status()
    }))

    expect day.loads() == match statuses {
      [204, 409, 409] => ["W: 1", "X Y: 2 398", "Z: 1"]
      [409, 204, 409] => ["X W: 2 1", "Y Z: 398 1", ": "]
      [409, 409, 201] => ["X W: 2 1", "Y V: 398 2", "Z: 1"]
      else => panic("the statuses were {statuses}")
    }
  })
}
