// Which of a run's delays are kept when it's reported as gone.
import tasks
import server/scenarios
import /src/main { with_server }
import ./days { Day, add_day }
import ./replies { column, deliveries, lateness, refusal, starts, times }
import ./requests { order }

with scenarios

// Van 2 brings K for A. It's planned for 10:40, and is due and chilled until 10:50.
fn add_milk_run() -> Day {
  var day = add_day()
  day.bring("van 2", "A", [order("K", "10:40", "10:50").with_bags(1, "10:50")])
  day
}

// When A and B start, and then when each order is expected.
fn expected_times(day: Day) -> Text {
  reply = day.forecast()
  "{starts(reply)} {deliveries(reply)}"
}

test "setting off keeps a longer delay for later in the run, until a report takes that back" {
  with_server(() => {
    day = add_milk_run()
    day.delay("A", 20, "10:30")
    expect expected_times(day) == times(["10:00", "11:10", "11:00"])
    expect lateness(day.harm(), "items.0.late_orders") == ["K 10"]
    expect column(day.harm(), "items.0.overdue_bags", "order") == "K"

    at_first = (day.forecast().body, day.harm().body)
    for _ in 0..2 {
      expect day.report("A", 0, gone: true).status() == 204
      expect expected_times(day) == times(["10:00", "11:10", "11:00"])
      expect (day.forecast().body, day.harm().body) == at_first
    }

    body = each(`{"minutes":0}`, `{"minutes":0,"gone":false}`, `{"minutes":0,"gone":null}`)
    expect day.courier("scooter 1").client.post("/runs/{day.run("A")}/delays", body).status() == 204
    expect expected_times(day) == times(["10:00", "11:00", "10:40"])
    expect day.harm().json_at("items") == "[]"
  })
}

test "reporting an advised wait as gone keeps a longer delay for later in the run" {
  with_server(() => {
    var day = add_milk_run()
    day.delay("A", 20, "10:30")
    day.bring("van 1", "A", [order("X", "10:20", "10:40")])
    day.delay("van 1", 10)
    expect day.advised() == ["wait 10:05 fewer_late_orders"]

    expect day.report("A", 5, gone: true).status() == 204 and day.advised().is_empty()
    expect expected_times(day) == times(["10:05", "11:10", "11:00", "10:25"])
  })
}

test "setting off replaces the reports that aren't both later and longer" {
  with_server(() => {
    day = add_milk_run()
    day.delay("A", 15)
    day.delay("A", 20, "10:30")

    expect day.report("A", 5, gone: true).status() == 204
    expect expected_times(day) == times(["10:05", "11:10", "11:00"])
    expect day.report("A", 10, from: "10:30", gone: true).status() == 204
    expect expected_times(day) == times(["10:05", "11:00", "10:50"])
    expect day.report("A", 10, gone: true).status() == 204
    expect expected_times(day) == times(["10:10", "11:00", "10:50"])
    expect day.report("A", 5, gone: true).status() == 204
    expect expected_times(day) == times(["10:05", "11:00", "10:45"])
  })
}

test "a later delay that's reported just as its run sets off is kept, whichever comes first" {
  with_server(() => {
    day = add_milk_run()
    statuses = simulate(only: [], () => tasks.map_index(2, i => {
      if i == 0 { return day.report("A", 20, "10:30").status() }
      day.report("A", 5, gone: true).status()
    }))

    expect statuses == [204, 204] and expected_times(day) == times(["10:05", "11:10", "11:00"])
  })
}

// ## A run's 20 reports

test "the reports that are kept on setting off count toward the run's 20" {
  with_server(() => {
    day = add_milk_run()
    for n in 1..=20 { day.delay("A", n, "10:{n.zero_pad(2)}") }

    at_first = day.forecast().body
    expect refusal(day.report("A", 0, gone: true)) == "409 too_many_reports"
    expect day.forecast().body == at_first

    // A still takes moves, so it hasn't gone.
    expect day.move("K", "B").status() == 204 and day.move("K", "A").status() == 204

    expect day.report("A", 1, gone: true).status() == 204
    expect expected_times(day) == times(["10:01", "11:10", "11:00"])
    expect day.move("K", "B").status() == 204 and refusal(day.move("K", "A")) == "409 run_has_gone"
  })
}

test "a wait is lost if its report is refused as one too many, and the next run is reported gone" {
  with_server(() => {
    var day = add_day()
    day.bring("van 1", "A", [order("X", "10:20", "11:00")])
    day.delay("van 1", 10)
    for n in 1..=20 { day.delay("A", 8, "10:{n.zero_pad(2)}") }

    expect expected_times(day) == times(["10:05", "11:00", "10:28"])
    expect refusal(day.report("A", 5, gone: true)) == "409 too_many_reports"
    expect day.report("B", 0, gone: true).status() == 204
    expect expected_times(day) == times(["10:00", "11:00", "11:20"])

    // Once there's room, the wait can still be reported.
    day.delay("A", 8, "10:01")
    expect day.report("A", 5, gone: true).status() == 204
    expect expected_times(day) == times(["10:05", "11:00", "10:28"])
  })
}
