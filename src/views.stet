// A forecast as it's sent. In all of these, a time that's null means that no run takes the bags.
import json { Json }
import ./advice { Comparison }
import ./choices { Choice, Reason }
import ./harm { LateOrder, OverdueBag, late_orders, overdue_bags }
import ./runs { Delay, Minute, Run }
import ./schedules { Schedule, Stop }
import ./shifts { Shift, Timetable }
import ./times { Time }

fn time(minute: Minute) -> Time { Time { minute } }

pub data Timing { planned: Time, expected: Time, delay_minutes: Delay }

fn timing(planned: Minute, delay: Delay) -> Timing {
  Timing { planned: time(planned), expected: time(planned + delay), delay_minutes: delay }
}

pub data RunView { id: Int, start: Timing, end: Timing }

fn run_view(run: Run, start_delay: Delay) -> RunView {
  RunView {
    id: run.id,
    start: timing(run.start, start_delay),
    end: timing(run.end, run.delay_at(start_delay, run.end)),
  }
}

// ## Handoffs

pub data DropOff { handoff_id: Int, run_id: Int, place: Text, arrival: Timing }

fn drop_off(stop: Stop) -> DropOff {
  DropOff {
    handoff_id: stop.row.id,
    run_id: stop.row.van_run_id,
    place: stop.row.place,
    arrival: timing(stop.row.arrives_at.minute, stop.delay),
  }
}

pub data Departure { run_id: Int, at: Time }

fn departure(shift: Shift, timetable: Timetable, run: Size) -> Departure {
  Departure { run_id: shift.runs[run].id, at: time(shift.runs[run].start + timetable.delays[run]) }
}

pub data Delivery { reference: Text, bags: List<Text>, due_at: Time, expected_at: Time? }
pub Delivery is Json { writes_null = true }

pub data Pickup {
  handoff_id: Int,
  planned_run_id: Int,
  place: Text,
  arrival: Timing,
  is_left_behind: Bool,
  taken: Departure?,
  orders: List<Delivery>,
}

pub Pickup is Json { writes_null = true }

fn pickup(schedule: Schedule, timetable: Timetable, handoff: Size) -> Pickup {
  var orders = List<Delivery>()
  for at, order in schedule.shift.orders {
    if order.handoff != handoff { continue }
    orders.push(Delivery {
      reference: order.reference,
      bags: order.bags.map(bag => bag.label),
      due_at: time(order.due),
      expected_at: timetable.deliveries[at].map(time),
    })
  }

  stop = schedule.pickups[handoff]
  Pickup {
    handoff_id: stop.row.id,
    planned_run_id: stop.row.scooter_run_id,
    place: stop.row.place,
    arrival: timing(stop.row.arrives_at.minute, stop.delay),
    is_left_behind: stop.row.left_by_start is not none,
    taken: timetable.pickups[handoff].map(run => departure(schedule.shift, timetable, run)),
    orders,
  }
}

// ## Advice

// What follows from a choice, for this run and the courier's later ones.
pub data Outcome {
  starts_at: Time,
  taken: Departure?,
  late_orders: List<LateOrder>,
  overdue_bags: List<OverdueBag>,
}

pub Outcome is Json { writes_null = true }

fn outcome(shift: Shift, comparison: Comparison, timetable: Timetable) -> Outcome {
  Outcome {
    starts_at: departure(shift, timetable, comparison.run).at,
    taken: timetable.pickups[comparison.handoff].map(run => departure(shift, timetable, run)),
    late_orders: late_orders(shift, timetable, comparison.run),
    overdue_bags: overdue_bags(shift, timetable, comparison.run),
  }
}

pub data Advice is Json {
  courier_id: Int,
  run_id: Int,
  handoff_id: Int,
  place: Text,
  ready_at: Time,
  bags_arrive_at: Time,
  choice: Choice,
  reason: Reason,
  wait: Outcome,
  leave: Outcome,
}

fn advice_view(schedule: Schedule, comparison: Comparison) -> Advice {
  shift = schedule.shift
  Advice {
    courier_id: schedule.courier_id,
    run_id: shift.runs[comparison.run].id,
    handoff_id: shift.handoffs[comparison.handoff].id,
    place: schedule.pickups[comparison.handoff].row.place,
    ready_at: time(comparison.ready_at),
    bags_arrive_at: time(shift.handoffs[comparison.handoff].arrival()),
    choice: comparison.verdict.choice,
    reason: comparison.verdict.reason,
    wait: outcome(shift, comparison, comparison.if_wait),
    leave: outcome(shift, comparison, comparison.if_leave),
  }
}

// `next` is the `after` for the following page.
pub data AdvicePage { items: List<Advice>, next: Int? }
pub AdvicePage is Json { writes_null = true }

// A page has all of a courier's advice or none. It ends early, at the courier who brings it to
// `max_lines` choices, orders and bags. `has_more` says whether other couriers follow these.
pub fn advice_page(loaded: [Schedule], has_more: Bool, max_lines: Int) -> AdvicePage {
  var items = List<Advice>(), lines = 0
  for at, schedule in loaded {
    for comparison in advice.forecast(schedule.shift).comparisons {
      item = advice_view(schedule, comparison)
      lines += item.wait.lines() + item.leave.lines()
      items.push(item)
    }

    is_cut_here = if at + 1 == loaded.size { has_more } else { lines >= max_lines }
    if is_cut_here { return AdvicePage { items, next: schedule.courier_id } }
  }

  AdvicePage { items, next: none }
}

fn Outcome.lines(self) -> Int { 1 + @late_orders.size + @overdue_bags.size }

// ## A courier's forecast

// All but `advice` is what happens if the courier follows that.
pub data ForecastView is Json {
  advice: List<Advice>,
  runs: List<RunView>,
  drop_offs: List<DropOff>,
  pickups: List<Pickup>,
  late_orders: List<LateOrder>,
  overdue_bags: List<OverdueBag>,
}

pub fn forecast_view(schedule: Schedule) -> ForecastView {
  shift = schedule.shift
  forecast = advice.forecast(shift)
  timetable = forecast.timetable
  ForecastView {
    advice: forecast.comparisons.map(comparison => advice_view(schedule, comparison)),
    runs: List.filled_by(shift.runs.size, at => run_view(shift.runs[at], timetable.delays[at])),
    drop_offs: schedule.drop_offs.map(drop_off),
    pickups: List.filled_by(shift.handoffs.size, at => pickup(schedule, timetable, at)),
    late_orders: late_orders(shift, timetable),
    overdue_bags: overdue_bags(shift, timetable),
  }
}
