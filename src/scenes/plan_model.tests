// A plan as plain lists, for generated_plans.tests to compare the server with. It follows
// README.md's words, and shares no code with the handlers or the loading. Its times are minutes
// after 09:00.
import /src/advice
import /src/runs { Report, Run }
import /src/shifts { Bag, Grace, Handoff, Order, Shift }

// `reports` has the minutes that are reported from each planned time.
pub data ModelRun {
  id: Int,
  courier: Int,
  is_vans: Bool,
  start: Int,
  end: Int,
  reports: Map<Int, Int> = Map(),
}

pub data ModelOrder { reference: Text, planned: Int, due: Int, chilled_until: Int? }

// `left_at` is the planned start of the last run that's said to have left the bags.
pub data ModelHandoff {
  id: Int,
  van_run: Int,
  scooter_run: Int,
  arrives: Int,
  orders: List<ModelOrder>,
  left_at: Int? = none,
}

pub data Model {
  grace: Grace = 0,
  runs: List<ModelRun> = [],
  handoffs: List<ModelHandoff> = [],
  // The courier and the planned start of each run that's said to have gone, or to have left bags
  // which have since moved.
  gone_reports: List<(Int, Int)> = [],
}

pub fn Model.run(self, id: Int) -> ModelRun { @runs.filter(run => run.id == id)[0] }

pub fn Model.runs_of(self, courier: Int) -> List<ModelRun> {
  @runs.filter(run => run.courier == courier).sorted_by(run => run.start)
}

pub fn Model.drop_offs(self, courier: Int) -> List<ModelHandoff> {
  @handoffs.filter(each => @run(each.van_run).courier == courier).sorted_by(each => each.arrives)
}

pub fn Model.pickups(self, courier: Int) -> List<ModelHandoff> {
  @handoffs
    .filter(each => @run(each.scooter_run).courier == courier)
    .sorted_by(each => each.arrives)
}

// What the nearest report says of a planned minute.
pub fn ModelRun.reported(self, planned: Int) -> Int {
  @reports[@reports.keys().filter(from => from <= planned).max() else return 0]
}

// Returns false if the report is refused. These runs are too short to have 20.
pub fn ModelRun.report(edit self, from: Int, minutes: Int, gone: Bool = false) -> Bool {
  if @reported(from - 1) > minutes { return false }
  for at in from + 1..=@end {
    if not gone or (@reports.get(at) else 0) <= minutes { _ = @reports.swap_remove(at) }
  }

  @reports[from] = minutes
  true
}

pub fn Model.has_gone(self, run: ModelRun) -> Bool {
  reported = @pickups(run.courier).filter_map(each => each.left_at)
    + @gone_reports.filter(each => each.0 == run.courier).map(each => each.1)
  reported.any(start => start >= run.start)
}

// Returns the status and the code if the report is refused.
pub fn Model.say_gone(edit self, at: Int, from: Int, minutes: Int, gone: Bool) -> Text? {
  run = copy @runs[at]
  if run.is_vans { return "400 not_a_scooter" }
  if not gone
      and @pickups(run.courier).any(each => each.left_at is some(start) and start >= run.start) {
    return "409 run_has_gone"
  }

  if not @runs[at].report(from, minutes, gone) { return "409 already_later" }
  if gone {
    @gone_reports.push((run.courier, run.start))
  } else {
    @gone_reports.retain(each => each.0 != run.courier or each.1 < run.start)
  }

  none
}

// Returns the status and the code if the move is refused. These plans never reach a quota.
pub fn Model.move(edit self, at: Int, to: ModelRun) -> Text? {
  moved = copy @handoffs[at]
  from = @run(moved.scooter_run)
  if to.id == from.id { return none }
  if to.is_vans { return "400 wrong_run" }
  if to.start < moved.arrives { return "400 arrives_too_late" }
  if @has_gone(to) { return "409 run_has_gone" }

  if moved.left_at is some(start) { @gone_reports.push((from.courier, start)) }
  orders = moved.orders.map(order => ModelOrder {
    ..order,
    planned: to.start + order.planned - from.start,
  })

  @handoffs[at] = ModelHandoff { ..moved, scooter_run: to.id, orders, left_at: none }
  none
}

// Drives the van along its runs, a planned minute at a time.
pub fn Model.arrival(self, handoff: ModelHandoff) -> Int {
  var now = 0
  for run in @runs_of(@run(handoff.van_run).courier) {
    for planned in run.start..=run.end {
      if planned > run.start { now += 1 }
      now = max(now, planned + run.reported(planned))
      if run.id == handoff.van_run and planned == handoff.arrives { return now }
    }
  }

  panic("a handoff is within its van's run")
}

pub fn Model.shift(self, courier: Int) -> Shift {
  theirs = @runs_of(courier)
  var fed = List<Handoff>(), orders = List<Order>()
  for at, each in @pickups(courier) {
    own = @run(each.scooter_run)
    last_gone = each.left_at else (own.start - 1)
    run = theirs.count(other => other.start <= last_gone)
    fed.push(Handoff {
      id: each.id,
      run,
      planned: each.arrives,
      delay: @arrival(each) - each.arrives,
      is_left: each.left_at is not none,
    })

    for order in each.orders.sorted_by(order => order.planned) {
      var bags: List<Bag> = [Bag { label: "dry" }]
      if order.chilled_until is not none {
        bags.push(Bag { label: "milk", chilled_until: order.chilled_until })
      }

      orders.push(Order {
        reference: order.reference,
        handoff: at,
        ride: order.planned - own.start,
        due: order.due,
        bags,
      })
    }
  }

  gone = theirs.count(run => @has_gone(run))
  Shift { runs: theirs.map(as_run), handoffs: fed, orders, grace: @grace, gone }
}

fn as_run(run: ModelRun) -> Run {
  reports = List.filled_by(run.end - run.start + 1, i => Report {
    from: run.start + i,
    minutes: run.reported(run.start + i),
  })

  Run { id: run.id, start: run.start, end: run.end, reports }
}

fn Model.forecast_start(self, run: ModelRun) -> Int {
  earlier = @runs_of(run.courier).count(other => other.start < run.start)
  run.start + advice.forecast(@shift(run.courier)).timetable.delays[earlier]
}

// The sooner of when a run starts if the handoff at `at` is moved to it, and if it isn't.
pub fn Model.sooner_start(self, at: Int, run: ModelRun) -> Int {
  var moved = copy self
  _ = moved.move(at, run)
  min(@forecast_start(run), moved.forecast_start(run))
}

// The orders that are overdue, stranded and late. No order here has two chilled bags.
data Tally { overdue: List<Text> = [], stranded: Int = 0, late: Int = 0 }

fn Model.tally(self, couriers: [Int]) -> Tally {
  var tally = Tally {}
  for shift in couriers.map(courier => @shift(courier)) {
    for i, delivery in advice.forecast(shift).timetable.deliveries {
      (order, time) = (shift.orders[i], delivery else 1_000)
      if order.bags.any(bag => time > (bag.chilled_until else time)) {
        tally.overdue.push(order.reference)
      }

      tally.stranded += Int(delivery is none)
      tally.late += Int(time > order.due)
    }
  }

  tally
}

// The runs that a handoff's moves have to list. Every handoff here is at the same place, and there
// are fewer than 10 candidates.
pub fn Model.moves(self, at: Int) -> List<Int> {
  (id, giver) = (@handoffs[at].id, @run(@handoffs[at].scooter_run).courier)
  var ranked = List<(Int, Int, Int, Int)>()
  for run in @runs {
    if run.courier == giver or not @handoffs.any(each => each.scooter_run == run.id) { continue }
    var moved = copy self
    if moved.move(at, run) is not none { continue }

    shift = moved.shift(run.courier)
    position = shift.handoffs.find_where(each => each.id == id) else panic("it has moved")
    taker = advice.forecast(shift).timetable.pickups[position] else continue
    (before, after) = (@tally([giver, run.courier]), moved.tally([giver, run.courier]))
    changes = [
      after.overdue.size - before.overdue.size,
      after.stranded - before.stranded,
      after.late - before.late,
    ]
    if shift.runs[taker].id == run.id
        and after.overdue.all(each => before.overdue.has(each))
        and (changes.first_where(each => each != 0) else 0) < 0 {
      ranked.push((changes[0], changes[1], changes[2], run.id))
    }
  }

  ranked.sorted().map(each => each.3)
}
