// Runs that have gone, because they're reported so or to have left some bags.
import tasks
import server/scenarios
import /src/main { with_server }
import ./days {
  Day, add_day, add_hurried_run, add_late_milk, add_one_order, add_three_scooters,
  add_two_late_vans,
}
import ./replies { column, delays, deliveries, lateness, refusal, starts, times }
import ./requests { add_person, admin, at, dispatcher, order, report }

with scenarios

fn expect_a_went_without_milk(day: Day) {
  expect day.advised().is_empty()
  expect starts(day.forecast()) == times(["10:00", "11:00"])
  expect deliveries(day.forecast()) == times(["11:30", "10:10", "11:30"])
  reply = day.harm()
  expect reply.int_at("items.size") == 1 and reply.json_at("items.0.late_orders") == "[]"
  expect column(reply, "items.0.overdue_bags", "order") == "Y"
}

// Another plan, in which van 1 brings X for the first of scooter 1's two runs.
fn add_evening(day: Day) -> Day {
  var evening = day.add_other_plan()
  evening.add_run("van 1", "van 1", "19:00", "20:00")
  evening.add_run("scooter 1", "first", "20:00", "21:00")
  evening.add_run("scooter 1", "second", "21:00", "22:00")
  evening.bring("van 1", "first", [order("X", "20:10", "20:30")], arrives: "20:00")
  evening
}

// ## Reporting it

test "only a scooter's run is reported as gone, and a refused report saves nothing" {
  with_server(() => {
    day = add_hurried_run()
    other = add_person("scooter 2", "scooter")
    day.delay("van 1", 10)
    day.delay("A", 1)
    (at_first, path) = (day.forecast().body, "/runs/{day.run("A")}/delays")
    for body in [`{"minutes":0,"gone":"yes"}`, `{"gone":true}`] {
      expect day.courier("scooter 1").client.post(path, body).status() == 400
    }

    for sender in [day.courier("van 1"), dispatcher()] {
      for gone in [true, false] {
        expect refusal(report(sender, day.run("van 1"), 30, gone: gone)) == "400 not_a_scooter"
      }
    }

    for stranger in [other, day.courier("van 1")] {
      expect report(stranger, day.run("A"), 0, gone: true).status() == 404
    }

    for (from, answer) in [("10:51", "400 outside_run"), ("10:30", "409 already_later")] {
      expect refusal(day.report("A", 0, from: from, gone: true)) == answer
    }

    expect day.forecast().body == at_first
    expect admin().post(path, `{"minutes":0,"gone":true}`).status() == 204
    expect day.advised().is_empty()
  })
}

test "a report that's wrong in several ways gets its 400 first, and then run_has_gone" {
  with_server(() => {
    day = add_one_order()
    day.delay("A", 10)
    expect day.leave("X", "A").status() == 204
    expect refusal(day.report("A", 5, "10:51", gone: false)) == "400 outside_run"
    expect refusal(day.report("A", 5, "10:30", gone: false)) == "409 run_has_gone"
    expect refusal(day.report("A", 5, "10:30")) == "409 already_later"
    expect starts(day.forecast()) == times(["10:10", "11:00"])
  })
}

test "a run has still gone after a report that doesn't say so, or once a later one is removed" {
  with_server(() => {
    day = add_hurried_run()
    day.delay("van 1", 10)
    for _ in 0..2 { expect day.report("B", 0, gone: true).status() == 204 }

    expect day.report("B", 8, "11:30").status() == 204 and day.advised().is_empty()
    expect day.remove_run("B").status() == 204 and day.advised().is_empty()
  })
}

// ## They wait for nothing

test "a run that's reported as gone waits for nothing, though it names no bags" {
  with_server(() => {
    var day = add_late_milk()
    expect day.report("A", 0, gone: true).status() == 204
    expect_a_went_without_milk(day)

    day.add_run("scooter 1", "C", "12:00", "12:50")
    expect day.move("X", "C").status() == 204
    expect refusal(day.move("X", "A")) == "409 run_has_gone"
  })
}

test "a run that has gone takes a new handoff's bags, but only if they're there in time" {
  with_server(() => {
    var day = add_one_order()
    expect day.report("A", 0, gone: true).status() == 204
    day.bring("van 2", "A", [order("N", "10:20", "11:00")])
    expect deliveries(day.forecast()) == times(["10:30", "10:20"])

    day.delay("van 2", 10)
    expect day.advised().is_empty() and deliveries(day.forecast()) == times(["10:30", "11:20"])
    expect lateness(day.forecast(), "late_orders") == ["N 20"]
  })
}

test "a van's report takes bags off a run that has gone, unless it's from after their handoff" {
  with_server(() => {
    day = add_one_order()
    expect day.report("A", 0, gone: true).status() == 204
    day.delay("van 1", 30, "10:00")
    expect deliveries(day.forecast()) == at("10:30")

    day.delay("van 1", 30)
    expect day.advised().is_empty() and deliveries(day.forecast()) == at("11:30")
  })
}

test "a run that has left one handoff isn't told to wait for another, until that's taken back" {
  with_server(() => {
    day = add_late_milk()
    expect day.leave("X", "A").status() == 204
    expect_a_went_without_milk(day)

    expect day.take_back("X").status() == 204
    expect day.advised() == ["wait 10:05 fewer_overdue_bags", "wait 10:05 fewer_overdue_bags"]
  })
}

test "bags that come after their run has gone go on like left ones, even once those have moved" {
  with_server(() => {
    var day = add_late_milk()
    expect day.leave("X", "A").status() == 204
    day.delay("van 1", 70)
    expect day.advised() == ["wait 11:05 fewer_stranded_orders", "wait 11:05 fewer_stranded_orders"]
    expect column(day.advice(), "items", "run_id") == "{day.run("B")} {day.run("B")}"

    day.delay("van 1", 10)
    day.add_scooter("scooter 2", [("E", "10:20", "10:50")])
    expect day.move("X", "E").status() == 204
    expect day.advised().is_empty() and deliveries(day.forecast()) == times(["10:10", "11:30"])
  })
}

test "a wait that isn't reported is lost once its run has gone" {
  with_server(() => {
    day = add_two_late_vans()
    expect day.leave("V", "A").status() == 204
    expect day.advised().is_empty() and starts(day.forecast()) == times(["10:00", "11:00"])
    expect deliveries(day.forecast()) == times(["11:30", "10:10", "11:20", "10:15"])
  })
}

test "reporting an advised wait as gone puts no bags on a run that's over" {
  with_server(() => {
    var day =
      add_day(runs: [("A", "10:00", "10:20"), ("B", "10:25", "10:45"), ("C", "10:50", "11:10")])
    day.bring("van 1", "A", [order("X", "10:15", "11:20")])
    day.bring("van 1", "C", [order("Y", "11:00", "11:35")], arrives: "10:20")
    day.bring("van 2", "B", [order("Z", "10:35", "12:00")], arrives: "10:20")
    day.delay("van 1", 60)
    expect day.leave("X", "A").status() == 204
    expect column(day.advice(), "items", "run_id") == "{day.run("C")} {day.run("C")}"
    expect column(day.advice(), "items", "choice") == "wait wait"
    expect column(day.advice(), "items", "wait.starts_at") == times(["11:20", "11:20"])
    expect lateness(day.harm(), "items.0.late_orders") == ["X 15"]

    expect day.report("C", 30, gone: true).status() == 204
    reply = day.forecast()
    expect reply.json_at("advice") == "[]" and starts(reply) == times(["10:00", "10:25", "11:20"])
    expect deliveries(reply) == times(["11:35", "11:30", "10:35"])
    expect column(reply, "pickups", "taken.run_id")
      == "{day.run("C")} {day.run("C")} {day.run("B")}"
    expect lateness(day.harm(), "items.0.late_orders") == ["X 15"]
  })
}

// ## They take no moves

test "a report closes its courier's earlier runs in the plan too, until it's taken back" {
  with_server(() => {
    day = add_three_scooters()
    expect day.leave("X", "B").status() == 204
    for run in ["A", "B"] { expect refusal(day.move("Z", run)) == "409 run_has_gone" }
    expect refusal(day.move("X", "B")) == "409 run_has_gone"
    expect day.take_back("X").status() == 204

    // In the evening's plan, one report is made final and another stands.
    evening = add_evening(day)
    expect evening.leave("X", "first").status() == 204
    expect evening.move("X", "second").status() == 204
    expect evening.leave("X", "second").status() == 204
    expect day.move("Z", "A").status() == 204
  })
}

test "moved bags are no longer left behind, but the run that left them has still gone" {
  with_server(() => {
    day = add_three_scooters()
    expect day.leave("X", "A").status() == 204
    expect day.move("X", "A").status() == 204
    expect day.forecast().json_at("pickups.0.is_left_behind") == "true"
    expect day.move("X", "C").status() == 204
    expect day.forecast("scooter 2").json_at("pickups.0.is_left_behind") == "false"

    expect day.take_back("X").status() == 404
    expect admin().delete("/handoffs/{day.handoff("X")}/left-behind").status() == 204
    for handoff in ["X", "Z"] { expect refusal(day.move(handoff, "A")) == "409 run_has_gone" }
    expect day.move("X", "B").status() == 204
    expect deliveries(day.forecast()) == times(["11:30", "10:10"])
  })
}

test "removing a handoff forgets its standing report, but not one that a move made final" {
  with_server(() => {
    var day = add_three_scooters()
    _ = day.leave("Y", "C")
    _ = day.leave("X", "B")
    expect day.move("X", "E").status() == 204
    for handoff in ["X", "Y"] { expect day.remove_handoff(handoff).status() == 204 }
    expect day.remove_run("B").status() == 204

    day.add_run("scooter 1", "new B", "11:00", "11:30")
    for run in ["A", "new B"] { expect refusal(day.move("Z", run)) == "409 run_has_gone" }
    expect day.move("Z", "C").status() == 204
  })
}

test "a report of left bags that races their move is either refused, or made final" {
  with_server(() => {
    day = add_three_scooters()
    statuses = simulate(only: [], () => tasks.map_index(2, i => {
      (if i == 0 { day.move("X", "C") } else { day.leave("X", "B") }).status()
    }))

    expect day.loads() == ["W: 1", "X Y: 2 1", "Z: 1"]
    expect day.forecast("scooter 2").json_at("pickups.0.is_left_behind") == "false"
    outcome = (statuses[0], statuses[1], day.move("Z", "B").status())
    expect outcome == (204, 404, 204) or outcome == (204, 204, 409)
  })
}

test "a move that races a report that its run has gone either comes first or is refused" {
  with_server(() => {
    day = add_three_scooters()
    statuses = simulate(only: [], () => tasks.map_index(2, i => {
      (if i == 0 { day.move("X", "C") } else { day.report("C", 0, gone: true) }).status()
    }))

    expect (statuses, day.loads()[1]) == ([204, 204], "X Y: 2 1")
      or (statuses, day.loads()[1]) == ([409, 204], "Y: 1")
    expect refusal(day.move("Z", "C")) == "409 run_has_gone"
  })
}

// ## Taking it back

test "a run is advised again once it's said not to have gone" {
  with_server(() => {
    day = add_hurried_run()
    day.delay("van 1", 10)
    expect day.report("A", 0, gone: true).status() == 204
    expect day.report("A", 8, "10:30").status() == 204 and day.advised().is_empty()
    expect day.report("A", 0, gone: false).status() == 204
    expect day.advised() == ["leave 10:00 fewer_late_orders"]

    // Only B's report says that A has gone.
    expect day.report("B", 0, gone: true).status() == 204 and day.advised().is_empty()
    expect day.report("B", 0, gone: false).status() == 204
    expect day.advised() == ["leave 10:00 fewer_late_orders"]
  })
}

test "a slip that a move made final can be taken back, which leaves an earlier report standing" {
  with_server(() => {
    var day = add_hurried_run()
    day.add_run("scooter 1", "Z", "18:00", "18:50")
    day.add_scooter("scooter 2", [("E", "10:20", "10:50")])
    day.bring("van 2", "E", [order("Q", "10:30", "12:00")])
    day.delay("van 1", 20)
    expect day.report("A", 0, gone: true).status() == 204
    expect day.leave("X", "Z").status() == 204
    for run in ["B", "Z"] {
      expect refusal(day.report(run, 5, gone: false)) == "409 run_has_gone"
    }

    expect starts(day.forecast()) == times(["10:00", "11:00", "18:00"])
    expect day.move("X", "E").status() == 204 and refusal(day.move("Q", "B")) == "409 run_has_gone"

    expect day.report("B", 0, gone: false).status() == 204
    expect refusal(day.move("Q", "A")) == "409 run_has_gone" and day.move("Q", "B").status() == 204
  })
}

test "taking back goes by just that courier's reports in that plan, even for a dispatcher" {
  with_server(() => {
    day = add_three_scooters()
    evening = add_evening(day)
    for reply in [
      evening.leave("X", "first"),
      evening.report("second", 0, gone: true),
      day.leave("Y", "C"),
      day.report("E", 0, gone: true),
      day.report("B", 0, gone: true),
      report(dispatcher(), day.run("A"), 0, gone: false),
      day.move("Z", "B"),
    ] {
      expect reply.status() == 204
    }

    expect [evening.move("X", "second"), day.move("Z", "E")].map(refusal)
      == ["409 run_has_gone", "409 run_has_gone"]
  })
}

test "taking back that a run has gone, as its left bags move, is either refused or done in full" {
  with_server(() => {
    day = add_three_scooters()
    expect day.leave("X", "B").status() == 204
    statuses = simulate(only: [], () => tasks.map_index(2, i => {
      if i == 0 { return day.move("X", "C").status() }
      day.report("B", 5, gone: false).status()
    }))

    delay = delays(day.forecast())[1].0
    outcome = (statuses[0], statuses[1], delay, day.move("Z", "B").status())
    expect outcome == (204, 409, 0, 409) or outcome == (204, 204, 5, 204)
  })
}
