// Reports that a run has left some bags. gone_runs.tests has what they mean for its other bags.
import tasks
import server/scenarios
import /src/main { with_server }
import ./days { add_morning }
import ./replies { column, refusal }
import ./requests { at, dispatcher, leave, order }

with scenarios

test "bags that a run has left stay off it, even if the van makes up its time" {
  with_server(() => {
    var day = add_morning()
    day.bring("van 1", "A", [order("X", "10:20", "10:50")])
    day.delay("van 1", 70)
    expect day.leave("X", "A").status() == 204
    expect column(day.advice(), "items", "run_id") == "{day.run("B")}"

    day.delay("van 1", 0)
    expect day.forecast().text_at("pickups.0.orders.0.expected_at") == at("11:20")
    expect day.leave("X", "B").status() == 204
    expect day.forecast().json_at("pickups.0.taken") == "null"
    expect column(day.forecast(), "late_orders", "reference") == "X"

    expect day.take_back("X").status() == 204
    expect day.forecast().text_at("pickups.0.orders.0.expected_at") == at("10:20")
  })
}

test "only a handoff's own scooter can leave its bags, on a run that could have taken them" {
  with_server(() => {
    var day = add_morning()
    day.add_scooter("scooter 2", [("C", "12:00", "13:00")])
    day.bring("van 1", "B", [order("X", "11:20", "11:50")], arrives: "10:55")
    for stranger in ["scooter 2", "van 1"] {
      expect leave(day.courier(stranger), day.handoff("X"), day.run("B")).status() == 404
      expect day.take_back("X", stranger).status() == 404
    }

    expect refusal(day.leave("X", "A")) == "400 wrong_run"
    expect refusal(leave(dispatcher(), day.handoff("X"), day.run("C"))) == "400 wrong_run"
  })
}

test "a late report of an earlier run doesn't put bags back on a run that has gone" {
  with_server(() => {
    var day = add_morning()
    day.bring("van 1", "A", [order("X", "10:20", "11:30", "11:40")])
    day.delay("van 1", 70)
    expect day.leave("X", "B").status() == 204

    late = day.leave("X", "A")
    expect column(day.forecast(), "overdue_bags", "order") == "X"
    expect refusal(late) == "409 left_by_later_run"
  })
}

test "in whatever order reports come, no run that's said to have left some bags takes them" {
  with_server(() => {
    var day = add_morning()
    day.add_run("scooter 1", "C", "12:00", "12:50")
    day.add_run("scooter 1", "D", "13:00", "13:50")
    names = ["A", "B", "C", "D"]
    day.bring("van 1", "A", [order("X", "10:20", "10:50")])

    // Each digit in base 3 is the position of a run that's reported.
    for reports in 0..27 {
      expect day.take_back("X").status() == 204
      gone = [reports % 3, reports / 3 % 3, reports / 9]
      for run in gone { _ = day.leave("X", names[run]) }
      expect day.forecast().int_at("pickups.0.taken.run_id")
        == day.run(names[(gone.max() else 0) + 1])
    }
  })
}

test "of two runs that are reported at once to have left some bags, neither takes them" {
  with_server(() => {
    var day = add_morning()
    day.bring("van 1", "A", [order("X", "10:20", "10:50")])
    statuses =
      simulate(only: [], () => tasks.map_index(2, i => day.leave("X", ["A", "B"][i]).status()))

    expect statuses == [204, 204] or statuses == [409, 204]
    expect day.forecast().json_at("pickups.0.taken") == "null"
  })
}
