// Finding the moves that would help a handoff.
import server/scenarios
import /src/main { with_server }
import ./days { Day, add_day, add_hurried_run, add_late_milk, add_one_order, add_three_scooters }
import ./replies { column, lateness, refusal, starts, times }
import ./requests { at, moves_of, order }

with scenarios

// A new scooter's run from Moda, whose own order is in no hurry.
fn add_candidate(edit day: Day, name: Str, start: Str, bags: Size = 1) {
  day.add_scooter(name, [(name, start, "12:00")])
  day.bring("van 2", name, [order(name, "11:00", "18:00").with_bags(bags)])
}

// A new scooter, which has the name of its one run. A van brings it an order that's in no hurry.
fn add_neighbor(edit day: Day, name: Str, van: Str, start: Str = "10:00") {
  day.add_scooter(name, [(name, start, "10:50")])
  day.bring(van, name, [order("{name}'s order", "10:20", "11:00")])
}

// A has left X, which is due and chilled until 11:00. Van 1 brings it at 10:15.
fn add_left_milk() -> Day {
  day = add_hurried_run(x_due: "11:00", x_chilled_until: "11:00")
  day.delay("van 1", 20)
  expect day.leave("X", "A").status() == 204
  day
}

// A has left X. Another scooter's run, E, is advised to wait until 10:15 for van 3.
fn add_waiting_neighbor(x_chilled_until: Str) -> Day {
  var day = add_day(vans: 3)
  day.bring("van 1", "A", [order("X", "10:30", "12:00").with_bags(1, x_chilled_until)])
  expect day.leave("X", "A").status() == 204
  add_neighbor(edit day, "E", "van 3")
  day.delay("van 3", 20)
  reply = day.forecast("E")
  expect column(reply, "advice", "choice") == "wait" and starts(reply) == at("10:15")
  day
}

// ## Which moves are listed

test "the moves that would help are listed, best first, and nothing is saved" {
  with_server(() => {
    day = add_three_scooters()
    at_first = day.forecasts()
    reply = day.moves("X")
    expect column(reply, "items", "run_id") == "{day.run("E")} {day.run("C")}"
    expect column(reply, "items", "courier_id")
      == "{day.courier("scooter 3").id} {day.courier("scooter 2").id}"
    expect column(reply, "items", "starts_at") == times(["10:30", "10:35"])
    for i in 0..2 {
      expect column(reply, "items.{i}.before.late_orders", "reference") == "X"
      expect column(reply, "items.{i}.before.late_orders", "minutes_late") == "30"
      expect column(reply, "items.{i}.before.overdue_bags", "order") == "X X"
    }

    expect reply.json_at("items.0.after") == `{"late_orders":[],"overdue_bags":[]}`
    expect column(reply, "items.1.after.late_orders", "reference") == "X"
    expect column(reply, "items.1.after.late_orders", "minutes_late") == "5"
    expect reply.json_at("items.1.after.overdue_bags") == "[]"

    expect day.moves("X", "10:20").body == reply.body and day.listed_runs("X", "10:21") == ["C"]
    expect day.moves("Y").body == `{"items":[]}`
    expect day.forecasts() == at_first
  })
}

test "only a dispatcher finds moves, for a handoff that exists and from a real time" {
  with_server(() => {
    day = add_three_scooters()
    for courier in ["scooter 1", "van 1"] {
      expect day.courier(courier).client.get("/handoffs/{day.handoff("X")}/moves").status() == 403
    }

    expect moves_of(999).status() == 404 and day.moves("X", "25:00").status() == 400
  })
}

test "a run that wouldn't wait for the bags isn't listed, and those it strands can move again" {
  with_server(() => {
    var day = add_three_scooters()
    _ = day.move("X", "E")
    day.delay("van 1", 36)
    expect day.listed_runs("X") == ["C"]

    // This run leaves X to save its own bag. C would then take X, but that's another move.
    day.add_run("scooter 2", "short", "10:00", "10:10")
    day.bring("van 2", "short", [order("V", "10:05", "10:05", "10:05")])
    expect day.listed_runs("X") == ["C"]
  })
}

test "a move that would save two bags but spoil one isn't listed, though it's accepted" {
  with_server(() => {
    var day = add_three_scooters()
    v = order("V", "11:10", "11:30").with_bags(1, "11:14")
    day.bring("van 2", "D", [v], arrives: "10:50", place: "Bostancı")
    expect day.listed_runs("X") == ["E"]
    expect day.move("X", "C").status() == 204
    expect column(day.harm(), "items.0.overdue_bags", "order") == "V"
    expect column(day.harm(), "items.0.overdue_bags", "expected_at") == at("11:15")
  })
}

test "saved bags outrank stranded orders, and those outrank late ones" {
  with_server(() => {
    var day = add_three_scooters()
    _ = day.leave("X", "B")

    // X is stranded now. Each of these runs has two orders, which are due with no minute to spare.
    for (name, start) in [
      ("saves no bag", "10:50"),
      ("makes own late", "10:29"),
      ("X is late", "10:31"),
    ] {
      day.add_scooter(name, [(name, start, "12:00")])
      day.bring("van 2", name, [1, 2].map(n => order("{name} {n}", "11:00", "11:00")))
    }

    // E could still save X's bags, but its wait would push a long dry ride past the limit.
    day.add_scooter("scooter 4", [("long", "10:00", "18:00")])
    day.bring("van 2", "long", [order("far", "16:40", "18:00")])
    expect day.move("far", "E").status() == 204

    add_candidate(edit day, "in time", "10:30")
    expect day.listed_runs("X")
      == ["in time", "C", "X is late", "makes own late", "E", "saves no bag"]
  })
}

// ## Which runs are tried

test "a run with no handoff at exactly the same place isn't listed, though it's accepted" {
  with_server(() => {
    for y_place in ["Bostancı", "moda"] {
      day = add_three_scooters(y_place)
      expect day.listed_runs("X") == ["E"] and day.move("X", "C").status() == 204
    }
  })
}

test "a move that would be refused isn't listed" {
  with_server(() => {
    full = add_three_scooters(y_bags: 399)
    expect full.listed_runs("X") == ["E"]

    day = add_three_scooters(y_bags: 398)
    expect day.listed_runs("X") == ["E", "C"]
    _ = day.leave("Z", "E")
    expect day.listed_runs("X") == ["C"]
  })
}

test "only the 20 candidates nearest the expected arrival are tried, and ties go to the lower id" {
  with_server(() => {
    // X is expected at 10:30. A full scooter is no candidate, so it takes none of the places.
    var day = add_three_scooters()
    add_candidate(edit day, "full", "10:30", bags: 399)
    add_candidate(edit day, "tied with E", "10:40")
    nearer = List.filled_by(18, i => "nearer {i}")
    for i, name in nearer { add_candidate(edit day, name, "10:{21 + i / 2}") }
    expect day.listed_runs("X") == ["E"] + nearer + ["C"]
    expect day.listed_runs("X", "10:21") == nearer + ["C", "tied with E"]

    add_candidate(edit day, "nearest", "10:31")
    expect day.listed_runs("X") == nearer + ["C", "nearest"]
  })
}

test "of the candidates before `from`, only the 10 latest are tried, and ties go to the lower id" {
  with_server(() => {
    var day = add_left_milk()
    waiting = List.filled_by(11, i => "waiting {i}")
    for name in waiting { add_neighbor(edit day, name, "van 1") }
    expect day.listed_runs("X") == waiting and day.listed_runs("X", "10:05") == waiting[..10]

    // A run that's forecast to have started takes a place, but one that's reported gone doesn't.
    add_neighbor(edit day, "started", "van 2", start: "10:01")
    expect day.listed_runs("X", "10:05") == waiting[..9]
    expect day.report("started", 0, gone: true).status() == 204
    expect day.listed_runs("X", "10:05") == waiting[..10]

    // They take none of the 20 places, and are ranked with the runs that have those.
    later = List.filled_by(21, i => "later {i}")
    for name in later { add_neighbor(edit day, name, "van 2", start: "10:20") }
    expect day.listed_runs("X", "10:05") == waiting[..10] + later[..20]
  })
}

// ## Runs that are still at the corner

test "a run that's planned for before `from` is listed while it's still there, until it has gone" {
  with_server(() => {
    var day = add_left_milk()
    add_neighbor(edit day, "E", "van 1")
    for minutes in [0, 15] {
      if minutes > 0 { day.delay("E", minutes) }
      for from in ["10:05", "10:15"] {
        reply = day.moves("X", from)
        expect column(reply, "items", "run_id") == "{day.run("E")}"
        expect reply.text_at("items.0.starts_at") == at("10:15")
        expect lateness(reply, "items.0.before.late_orders") == ["X 30"]
        expect column(reply, "items.0.before.overdue_bags", "order") == "X"
        expect reply.json_at("items.0.after") == `{"late_orders":[],"overdue_bags":[]}`
      }

      expect day.listed_runs("X", "10:16").is_empty()
    }

    expect day.report("E", 15, gone: true).status() == 204 and day.listed_runs("X").is_empty()
    for from in ["09:00", "10:05", "10:15"] { expect day.listed_runs("X", from).is_empty() }
    expect refusal(day.move("X", "E")) == "409 run_has_gone"
  })
}

test "a run that would only be there at `from` because of the move isn't listed" {
  with_server(() => {
    var day = add_left_milk()
    add_neighbor(edit day, "E", "van 2")
    expect day.listed_runs("X") == ["E"] and day.listed_runs("X", "10:05").is_empty()
  })
}

test "each of a scooter's runs is listed by its own start, which its own delay can put past `from`" {
  with_server(() => {
    var day = add_one_order()
    expect day.leave("X", "B").status() == 204
    expect lateness(day.forecast(), "late_orders") == ["X null"]
    day.add_scooter("scooter 2", [("C", "10:10", "10:30"), ("D", "10:40", "11:20")])
    day.bring("van 2", "C", [order("Y", "10:20", "12:00")])
    day.bring("van 2", "D", [order("Z", "10:50", "12:00")])
    reply = day.moves("X")
    expect day.listed_runs("X") == ["C", "D"]
    expect column(reply, "items", "starts_at") == times(["10:10", "10:40"])
    for i in 0..2 {
      expect lateness(reply, "items.{i}.before.late_orders") == ["X null"]
      expect reply.json_at("items.{i}.before.overdue_bags") == "[]"
      expect reply.json_at("items.{i}.after") == `{"late_orders":[],"overdue_bags":[]}`
    }

    expect day.listed_runs("X", "10:11") == ["D"]
    day.delay("C", 5)
    expect day.listed_runs("X", "10:11") == ["C", "D"]
    expect day.moves("X", "10:11").text_at("items.0.starts_at") == at("10:15")
  })
}

test "a move that would have its run leave before `from` isn't listed, though it's accepted" {
  with_server(() => {
    day = add_waiting_neighbor(x_chilled_until: "10:32")
    for reply in [day.moves("X"), day.moves("X", "10:00")] {
      expect column(reply, "items", "run_id") == "{day.run("E")}"
      expect reply.text_at("items.0.starts_at") == at("10:00")
    }

    for from in ["10:01", "10:05"] { expect day.listed_runs("X", from).is_empty() }
    expect day.move("X", "E").status() == 204
  })
}

test "a waiting run is offered for bags that it has to leave with, once its delay is reported" {
  with_server(() => {
    day = add_waiting_neighbor(x_chilled_until: "10:40")
    expect day.listed_runs("X", "10:05").is_empty()

    day.delay("E", 5)
    reply = day.moves("X", "10:05")
    expect column(reply, "items", "run_id") == "{day.run("E")}"
    expect reply.text_at("items.0.starts_at") == at("10:05")
    expect reply.json_at("items.0.before.late_orders") == "[]"
    expect column(reply, "items.0.before.overdue_bags", "order") == "X"
    expect column(reply, "items.0.after.late_orders", "reference") == "E's order"
    expect reply.json_at("items.0.after.late_orders.0.expected_at") == "null"
    expect reply.json_at("items.0.after.overdue_bags") == "[]"
    expect day.listed_runs("X", "10:06").is_empty()
  })
}

test "a waiting run is offered for bags that can wait with it" {
  with_server(() => {
    day = add_waiting_neighbor(x_chilled_until: "10:45")
    reply = day.moves("X", "10:05")
    expect column(reply, "items", "run_id") == "{day.run("E")}"
    expect reply.text_at("items.0.starts_at") == at("10:15")
    expect reply.json_at("items.0.after") == `{"late_orders":[],"overdue_bags":[]}`
  })
}

test "a listed move can count on the giver's waiting run having left, until its delay is reported" {
  with_server(() => {
    var day = add_hurried_run(x_due: "11:00", x_chilled_until: "11:00")
    day.delay("van 1", 20)
    add_neighbor(edit day, "E", "van 1")
    expect starts(day.forecast()) == times(["10:15", "11:05"])

    // W is only in time if A leaves by 10:02.
    reply = day.moves("X", "10:05")
    expect column(reply, "items", "run_id") == "{day.run("E")}"
    expect lateness(reply, "items.0.before.late_orders") == ["W 13"]
    expect lateness(reply, "items.0.after.late_orders").is_empty()
    expect day.report("A", 5).status() == 204 and day.listed_runs("X", "10:05").is_empty()
  })
}

test "a listed move doesn't count on the giver's run waiting, once its left bags have moved" {
  with_server(() => {
    var day = add_late_milk()
    day.add_scooter("scooter 2", [("E", "10:20", "10:50")])
    day.bring("van 2", "E", [order("Q", "10:30", "12:00")])
    expect day.leave("X", "B").status() == 204
    reply = day.moves("X")
    expect day.listed_runs("X") == ["E"]
    expect lateness(reply, "items.0.before.late_orders") == ["X null"]
    expect column(reply, "items.0.after.overdue_bags", "order") == "Y"

    expect day.move("X", "E").status() == 204
    for list in ["late_orders", "overdue_bags"] {
      expect day.harm().json_at("items.0.{list}") == reply.json_at("items.0.after.{list}")
    }
  })
}
