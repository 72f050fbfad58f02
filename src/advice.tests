import ./choices { Choice, Reason }
import ./runs { Report, Run }
import ./shifts { Bag, Grace, Handoff, Order }

// Runs of 50 minutes that start on the hour.
fn hourly(count: Size, handoffs: List<Handoff>, orders: List<Order>) -> Shift {
  Shift {
    runs: List.filled_by(count, i => Run { id: i, start: i * 60, end: i * 60 + 50 }),
    handoffs,
    orders,
  }
}

// Its bags are planned for the minute that its run starts.
fn late_for(run: Size, delay: Delay) -> Handoff { Handoff { id: 0, run, planned: run * 60, delay } }

fn order(handoff: Size, due: Minute, chilled_until: Minute? = none) -> Order {
  Order { reference: "order", handoff, ride: 10, due, bags: [Bag { label: "bag", chilled_until }] }
}

// The run, the handoff and the choice, for each comparison.
fn advised(shift: Shift) -> List<(Size, Size, Choice)> {
  forecast(shift).comparisons.map(each => (each.run, each.handoff, each.verdict.choice))
}

test "a handoff that's on time needs no advice" {
  expect advised(hourly(2, [late_for(0, 0)], [order(0, 30)])).is_empty()
  expect advised(hourly(0, [], [])).is_empty()
}

test "a courier waits for one van, but not for a later one that would spoil its bag" {
  shift = hourly(2, [late_for(0, 25), late_for(0, 5)], [order(0, 40), order(1, 40, 30)])
  expect advised(shift) == [(0, 1, :wait), (0, 0, :leave)]
  expect forecast(shift).timetable.deliveries == [70, 15]
}

test "bags that just miss the next run are waited for there, and not by their own" {
  shift = hourly(2, [late_for(0, 61), late_for(0, 0)], [order(0, 100), order(1, 30)])
  expect advised(shift) == [(0, 0, :leave), (1, 0, :wait)]
  expect forecast(shift).timetable.delays == [0, 1]
}

test "a run whose own wait makes it the last before left bags come is advised about them" {
  shift = hourly(
    3,
    [late_for(0, 0), late_for(0, 121), late_for(1, 50)],
    [order(0, 30, 30), order(1, 140), order(2, 120, 120)],
  )
  expect advised(shift) == [(0, 1, :leave), (1, 2, :wait), (1, 1, :leave)]
  expect forecast(shift).timetable.deliveries == [10, 170, 120]
}

// The second run carries an order until 160, so the third can't start before the bags come at 125.
test "a run that a left order lengthens may wait for bags that come before it ends" {
  shift = Shift {
    runs: [
      Run { id: 1, start: -50, end: 50 },
      Run { id: 2, start: 60, end: 110 },
      Run { id: 3, start: 120, end: 170 },
    ],
    handoffs: [
      Handoff { id: 1, run: 1, planned: -50, delay: 0, is_left: true },
      Handoff { id: 2, run: 1, planned: -50, delay: 175, is_left: true },
    ],
    orders: [Order { ..order(0, 160), ride: 100 }, order(1, 200)],
  }

  expect advised(shift) == [(1, 1, :leave)]
  expect forecast(shift).timetable.deliveries == [160, 170]
}

test "a wait that strands a dry order by the limit is advised if that saves a chilled bag" {
  shift = Shift {
    runs: [
      Run { id: 1, start: -400, end: 0 },
      Run { id: 2, start: 0, end: 10 },
      Run { id: 3, start: 60, end: 110 },
    ],
    handoffs: [
      Handoff { id: 1, run: 1, planned: -400, delay: 0, is_left: true },
      Handoff { id: 2, run: 2, planned: 60, delay: 0 },
      Handoff { id: 3, run: 1, planned: 0, delay: 1 },
    ],
    orders: [Order { ..order(0, 999), ride: 370 }, order(1, 999, 70), order(2, 999)],
  }

  expect advised(shift) == [(1, 2, :wait)]
  expect forecast(shift).timetable.deliveries == [none, 70, 11]
}

// If the second run left on time, its chilled bag would be lost whatever the first run did.
test "waiting isn't advised if it spoils a bag that a later, shorter wait would save" {
  shift = hourly(3, [late_for(0, 30), late_for(1, 5)], [order(0, 45), order(1, 200, 80)])
  expect advised(shift) == [(0, 0, :leave), (1, 1, :wait)]
  expect forecast(shift).comparisons[0].verdict.reason == :waiting_breaks_chilled_limit
}

test "a shift whose every run is threatened doesn't try every mix of choices" {
  shift = hourly(
    40,
    List.filled_by(40, i => late_for(i, 11 + i)),
    List.filled_by(40, i => order(i, i * 60 + 30)),
  )
  expect forecast(shift).timetable.pickups.all(pickup => pickup is not none)
}

// ## The grace

fn with_grace(shift: Shift, grace: Grace) -> Shift { Shift { ..copy shift, grace } }

fn reasons(shift: Shift) -> List<Reason> {
  forecast(shift).comparisons.map(each => each.verdict.reason)
}

// The first handoff is on time, and any wait makes its order late.
test "waiting for one van doesn't start the grace again for the next" {
  shift = hourly(
    2,
    [late_for(0, 0), late_for(0, 3), late_for(0, 6)],
    [order(0, 10), order(0, 13), order(1, 999), order(2, 999)],
  )
  expect reasons(with_grace(shift, 2)) == [:fewer_late_orders, :fewer_late_orders]
  expect reasons(with_grace(shift, 5)) == [:within_grace, :fewer_late_orders]
  expect reasons(with_grace(shift, 6)) == [:within_grace, :within_grace]
  expect [2, 5, 6].map(grace => forecast(with_grace(shift, grace)).timetable.delays[0]) == [0, 3, 6]
}

test "a van beyond the grace is waited for if that beats the wait which the grace decided" {
  shift = hourly(
    2,
    [late_for(0, 0), late_for(0, 3), late_for(0, 6)],
    [order(0, 10), order(1, 999), order(2, 999)],
  )
  expect forecast(shift).timetable.delays == [0, 0]
  expect reasons(with_grace(shift, 3)) == [:within_grace, :earlier_deliveries]
  expect forecast(with_grace(shift, 3)).timetable.delays == [6, 0]
}

// The first run's wait makes the second ready 5 minutes late.
test "each run has the whole grace, from when it's ready" {
  shift = hourly(
    3,
    [late_for(0, 0), late_for(0, 15), late_for(1, 0), late_for(1, 20)],
    [order(0, 10), order(0, 10), order(1, 999), order(2, 75), order(3, 999)],
  )
  expect reasons(with_grace(shift, 15)) == [:within_grace, :within_grace]
  expect forecast(with_grace(shift, 15)).timetable.delays == [15, 20, 10]
}

test "the grace doesn't spoil a bag that a shorter wait saves, or one on a later run" {
  saved = hourly(2, [late_for(0, 2), late_for(0, 3)], [order(0, 999, 12), order(1, 999)])
  expect reasons(with_grace(saved, 15)) == [:fewer_overdue_bags, :waiting_breaks_chilled_limit]

  later = hourly(2, [late_for(0, 11), late_for(1, 0)], [order(0, 999), order(1, 999, 70)])
  expect reasons(with_grace(later, 15)) == [:waiting_breaks_chilled_limit]
}

test "the grace may strand a dry order by the limit, but not a chilled one that would be in time" {
  handoffs: List<Handoff> = [late_for(0, 0), late_for(0, 1)]
  dry = hourly(2, handoffs, [Order { ..order(0, 999), ride: 410 }, order(1, 999)])
  expect reasons(dry) == [:fewer_stranded_orders] and reasons(with_grace(dry, 1)) == [:within_grace]

  chilled = hourly(2, handoffs, [Order { ..order(0, 999, 999), ride: 410 }, order(1, 999)])
  expect reasons(with_grace(chilled, 1)) == [:waiting_breaks_chilled_limit]
}

// ## Generated shifts
// Small numbers make ties and near misses common.

type Few = Int where 0 <= it <= 4
type Several = Int where 0 <= it <= 15

data DrawnOrder { ride: Few, spare: Several, limits: [Several?; 2] }
data DrawnHandoff { run: Few, early: Few, delay: Several, order: DrawnOrder, other: DrawnOrder? }
data DrawnRun { gap: Few, length: Few, report: (Few, Few)? }

data Drawn {
  runs: [DrawnRun; 5],
  run_count: Few,
  handoffs: [DrawnHandoff; 6],
  handoff_count: Few,
  grace: Grace?,
}

fn Drawn.shift(self) -> Shift {
  var runs = List<Run>(), handoffs = List<Handoff>(), orders = List<Order>(), time = 0
  for id, run in @runs[..@run_count + 1] {
    start = time + run.gap
    time = start + 1 + run.length
    var reports = List<Report>()
    if run.report is some((after, minutes)) {
      reports.push(Report { from: start + after, minutes })
    }

    runs.push(Run { id, start, end: time, reports })
  }

  for id, handoff in @handoffs[..@handoff_count + 2] {
    run = handoff.run % runs.size
    start = runs[run].start
    handoffs.push(Handoff { id, run, planned: start - handoff.early, delay: handoff.delay })
    for maybe in [some(handoff.order), handoff.other] {
      drawn = maybe else continue
      planned = start + drawn.ride
      bags =
        drawn.limits.map(limit => Bag { label: "bag", chilled_until: limit.map(n => planned + n) })
      orders.push(Order {
        reference: "order",
        handoff: id,
        ride: drawn.ride,
        due: planned + drawn.spare,
        bags,
      })
    }
  }

  Shift { runs, handoffs, orders, grace: @grace else 0 }
}

// The shift once a run is reported to have gone without some bags.
fn with_left(shift: Shift, handoff: Size, run: Size) -> Shift {
  var handoffs = copy shift.handoffs
  handoffs[handoff] = Handoff { ..handoffs[handoff], run: run + 1, is_left: true }
  Shift { ..copy shift, handoffs }
}

test "following each piece of advice gives the forecast" (drawn: Drawn) {
  made = forecast(drawn.shift())
  for each in made.comparisons {
    is_wait = each.verdict.choice is :wait
    expect (if is_wait { each.if_wait } else { each.if_leave }).deliveries
      == made.timetable.deliveries
    expect is_wait == (made.timetable.pickups[each.handoff] == some(each.run))
    expect each.if_wait.pickups[each.handoff] == some(each.run)
    expect each.if_leave.pickups[each.handoff] != some(each.run)
  }
}

test "bags within the grace are only left to save a chilled bag, and later ones get none" (
  drawn: Drawn,
) {
  shift = drawn.shift()
  for each in forecast(shift).comparisons {
    (waited, left) = (each.if_wait.deliveries, each.if_leave.deliveries)
    is_near = shift.handoffs[each.handoff].arrival() <= each.ready_at + shift.grace
    is_graced = is_near and model_is_safe(shift, waited, left)
    expect (each.verdict.choice is :wait) == (is_graced or model_waits(shift, waited, left))
    expect (each.verdict.reason is :within_grace)
      == (is_graced and not model_waits(shift, waited, left))
  }
}

test "no bag misses its run, or is stranded, without advice about it" (drawn: Drawn) {
  shift = drawn.shift()
  made = forecast(shift)
  for at, pickup in made.timetable.pickups {
    asked = made.comparisons.filter(each => each.handoff == at).map(each => each.run)
    if pickup != some(shift.handoffs[at].run) { expect asked.has(shift.handoffs[at].run) }
    if pickup is none { expect asked.has(shift.runs.size - 1) }
  }
}

test "a courier who reports left bags, and the runs so far as gone, is forecast what was shown" (
  drawn: Drawn,
) {
  shift = drawn.shift()
  for each in forecast(shift).comparisons {
    var after = Shift { ..with_left(shift, each.handoff, each.run), gone: each.run + 1 }
    for i, delay in each.if_leave.delays[..after.gone] {
      after.runs[i].reports.push(Report { from: shift.runs[i].start, minutes: delay })
    }

    expect forecast(after).timetable == each.if_leave
  }
}

// The test above fixes the runs so far, by their reports and by `gone`. This one leaves them free
// to wait, so it checks that marking the bags as left changes nothing later by itself. It can only
// compare the cases in which those runs still start as they were shown to.
test "marking bags as left is enough for what was shown, if the runs so far start the same" (
  drawn: Drawn,
) {
  shift = drawn.shift()
  for each in forecast(shift).comparisons {
    after = forecast(with_left(shift, each.handoff, each.run)).timetable
    if after.delays[..each.run + 1] == each.if_leave.delays[..each.run + 1] {
      expect after.delays == each.if_leave.delays and after.deliveries == each.if_leave.deliveries
    }
  }
}

test "the advice spoils no bag that would be in time if nobody waited" (drawn: Drawn) {
  shift = drawn.shift()
  unadvised = overdue(shift, shift.timetable(List.filled(shift.runs.size, none)).deliveries)
  expect overdue(shift, forecast(shift).timetable.deliveries).all(bag => unadvised.has(bag))
}

test "under any choice, each order has its whole ride before the next run starts" (
  drawn: Drawn,
  is_one_left: Bool,
) {
  var shift = drawn.shift()
  if is_one_left { shift = with_left(shift, 0, shift.handoffs[0].run) }
  made = forecast(shift)
  for shown in [made.timetable] + made.comparisons.flat_map(each => [each.if_wait, each.if_leave]) {
    starts = List.filled_by(shift.runs.size, i => shift.runs[i].start + shown.delays[i])
    for i, order in shift.orders {
      time = shown.deliveries[i] else continue
      run = shown.pickups[order.handoff] else panic("some run took it")
      expect time - starts[run] >= order.ride
      expect starts[run + 1..].all(start => start >= time)
    }
  }
}

// The shift if every run and van is so late that a few more minutes can strand an order.
fn near_the_limit(shift: Shift) -> Shift {
  late = max_delay - 15
  var moved = copy shift
  for edit run in moved.runs {
    for edit report in run.reports { report.minutes += late }
    run.reports.push(Report { from: run.start, minutes: late })
  }

  for edit handoff in moved.handoffs { handoff.delay += late }
  for edit order in moved.orders {
    order.ride *= 4
    order.due += late
    for edit bag in order.bags {
      bag.chilled_until = bag.chilled_until.map(limit => limit + late)
    }
  }

  moved
}

test "the forecast agrees with a slow model" (
  drawn: Drawn,
  is_one_left: Bool,
  is_very_late: Bool,
  gone: Few?,
) {
  var shift = if is_very_late { near_the_limit(drawn.shift()) } else { drawn.shift() }
  if is_one_left { shift = with_left(shift, 0, shift.handoffs[0].run) }
  shift = Shift { ..shift, gone: gone else 0 }
  (made, starts) = (forecast(shift), model_starts(shift, []))
  expect List.filled_by(starts.size, i => shift.runs[i].start + made.timetable.delays[i]) == starts
  expect made.timetable.deliveries == model_deliveries(shift, starts)
  for i, run in shift.runs {
    expect run.end + made.timetable.end_delays[i] == model_end(shift, starts[..i + 1])
  }
}

// ## The model
// It tries a run's start at every minute and remembers nothing, following README.md's words. It
// calls none of the program's functions.

fn model_time(run: Run, started: Minute, planned: Minute) -> Minute {
  reported =
    run.reports.filter(report => report.from <= planned).map(report => planned + report.minutes)
  max(started + planned - run.start, reported.max() else planned)
}

// The soonest that the next run can start, after these.
fn model_ready(shift: Shift, starts: [Minute]) -> Minute {
  (at, run) = (starts.size, shift.runs[starts.size])
  ready = model_time(run, run.start, run.start)
  if at == 0 { return ready }
  max(ready, model_end(shift, starts))
}

// When the last of these runs ends.
fn model_end(shift: Shift, starts: [Minute]) -> Minute {
  (at, run) = (starts.size - 1, shift.runs[starts.size - 1])
  made_so_far = model_deliveries(shift, starts).filter_map(time => time)
  max(model_time(run, starts[at], run.end), made_so_far.max() else run.end)
}

fn model_starts(shift: Shift, starts: List<Minute>) -> List<Minute> {
  at = starts.size
  run = shift.runs.get(at) else return starts
  ready = model_ready(shift, starts)
  var best = model_starts(shift, starts + [ready])
  if at < shift.gone { return best }
  for minute in ready + 1..=run.start + 360 {
    is_last_before = at + 1 == shift.runs.size or model_ready(shift, best[..at + 1]) >= minute
    is_asked = shift.handoffs.any(handoff => {
      handoff.planned + handoff.delay == minute
        and handoff.run <= at
        and (is_last_before or (handoff.run == at and not handoff.is_left))
    })

    if not is_asked { continue }
    waited = model_starts(shift, starts + [minute])
    (if_wait, if_leave) = (model_deliveries(shift, waited), model_deliveries(shift, best))
    is_graced = minute <= ready + shift.grace and model_is_safe(shift, if_wait, if_leave)
    if is_graced or model_waits(shift, if_wait, if_leave) { best = waited }
  }

  best
}

// What the first runs deliver, if they start at these times.
fn model_deliveries(shift: Shift, starts: [Minute]) -> List<Minute?> {
  var times = List<Minute?>.filled(shift.orders.size, none)
  for at, run in reverse shift.runs[..starts.size] {
    for i, order in shift.orders {
      handoff = shift.handoffs[order.handoff]
      if at >= handoff.run and starts[at] >= handoff.planned + handoff.delay {
        planned = run.start + order.ride
        time = model_time(run, starts[at], min(planned, run.end)) + max(planned - run.end, 0)
        times[i] = if time - run.end > 360 { none } else { time }
      }
    }
  }

  times
}

const far_off = 1_000_000

// Each bag is named by its order's position and its own.
fn overdue(shift: Shift, times: [Minute?]) -> List<(Int, Int)> {
  var found = List<(Int, Int)>()
  for i, order in shift.orders {
    for j, bag in order.bags {
      if bag.chilled_until is some(limit) and (times[i] else far_off) > limit { found.push((i, j)) }
    }
  }

  found
}

fn model_cost(shift: Shift, times: [Minute?]) -> (Int, Int, Int, Int) {
  var late = 0
  for i, order in shift.orders {
    if (times[i] else far_off) > order.due { late += 1 }
  }

  (
    overdue(shift, times).size,
    times.count(time => time is none),
    late,
    times.sum(time => time else far_off),
  )
}

fn model_is_safe(shift: Shift, waited: [Minute?], left: [Minute?]) -> Bool {
  overdue(shift, waited).all(bag => overdue(shift, left).has(bag))
}

fn model_waits(shift: Shift, waited: [Minute?], left: [Minute?]) -> Bool {
  model_is_safe(shift, waited, left) and model_cost(shift, waited) <= model_cost(shift, left)
}
