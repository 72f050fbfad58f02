import ./choices { Choice }
import ./runs { Run }
import ./shifts { Bag, Handoff, Order }

// Runs of 50 minutes that start on the hour.
fn hourly(count: Size, handoffs: List<Handoff>, orders: List<Order>) -> Shift {
  Shift {
    runs: List.filled_by(count, i => Run { id: i, start: i * 60, end: i * 60 + 50 }),
    handoffs,
    orders,
  }
}

// Its bags are planned for the minute that its run starts.
fn late_for(run: Size, delay: Delay) -> Handoff { Handoff { id: 0, run, planned: run * 60, delay } }

fn order(handoff: Size, due: Minute, chilled_until: Minute? = none) -> Order {
  Order { reference: "order", handoff, ride: 10, due, bags: [Bag { label: "bag", chilled_until }] }
}

// The run, the handoff and the choice, for each comparison.
fn advised(shift: Shift) -> List<(Size, Size, Choice)> {
  forecast(shift).comparisons.map(each => (each.run, each.handoff, each.verdict.choice))
}

test "a handoff that's on time needs no advice" {
  expect advised(hourly(2, [late_for(0, 0)], [order(0, 30)])).is_empty()
  expect advised(hourly(0, [], [])).is_empty()
}

test "a courier waits for one van, but not for a later one that would spoil its bag" {
  shift = hourly(2, [late_for(0, 25), late_for(0, 5)], [order(0, 40), order(1, 40, 30)])
  expect advised(shift) == [(0, 1, :wait), (0, 0, :leave)]
  expect forecast(shift).timetable.deliveries == [70, 15]
}

test "bags that just miss the next run are waited for there, and not by their own" {
  shift = hourly(2, [late_for(0, 61), late_for(0, 0)], [order(0, 100), order(1, 30)])
  expect advised(shift) == [(0, 0, :leave), (1, 0, :wait)]
  expect forecast(shift).timetable.delays == [0, 1]
}

// If the second run left on time, its chilled bag would be lost whatever the first run did.
test "waiting isn't advised if it spoils a bag that a later, shorter wait would save" {
  shift = hourly(3, [late_for(0, 30), late_for(1, 5)], [order(0, 45), order(1, 200, 80)])
  expect advised(shift) == [(0, 0, :leave), (1, 1, :wait)]
  expect forecast(shift).comparisons[0].verdict.reason == :waiting_breaks_chilled_limit
}

test "a shift whose every run is threatened doesn't try every mix of choices" {
  shift = hourly(
    40,
    List.filled_by(40, i => late_for(i, 11 + i)),
    List.filled_by(40, i => order(i, i * 60 + 30)),
  )
  expect forecast(shift).timetable.pickups.all(pickup => pickup is not none)
}
