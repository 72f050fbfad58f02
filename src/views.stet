// A forecast as it's sent. In all of these, a time that's null means that no run takes the bags.
import json { Json }
import ./advice
import ./choices { is_late, is_overdue }
import ./runs { Delay, Minute, Run }
import ./schedules { Schedule, Stop }
import ./shifts { Shift, Timetable }
import ./times { Time }

fn time(minute: Minute) -> Time { Time { minute } }

pub data Timing { planned: Time, expected: Time, delay_minutes: Delay }

fn timing(planned: Minute, delay: Delay) -> Timing {
  Timing { planned: time(planned), expected: time(planned + delay), delay_minutes: delay }
}

pub data RunView { id: Int, start: Timing, end: Timing }

fn run_view(run: Run, start_delay: Delay) -> RunView {
  RunView {
    id: run.id,
    start: timing(run.start, start_delay),
    end: timing(run.end, run.delay_at(start_delay, run.end)),
  }
}

// ## Handoffs

pub data DropOff { handoff_id: Int, run_id: Int, place: Text, arrival: Timing }

fn drop_off(stop: Stop) -> DropOff {
  DropOff {
    handoff_id: stop.row.id,
    run_id: stop.row.van_run_id,
    place: stop.row.place,
    arrival: timing(stop.row.arrives_at.minute, stop.delay),
  }
}

pub data Departure { run_id: Int, at: Time }

fn departure(shift: Shift, timetable: Timetable, run: Size) -> Departure {
  Departure { run_id: shift.runs[run].id, at: time(shift.runs[run].start + timetable.delays[run]) }
}

pub data Delivery { reference: Text, bags: List<Text>, due_at: Time, expected_at: Time? }
pub Delivery is Json { writes_null = true }

pub data Pickup {
  handoff_id: Int,
  planned_run_id: Int,
  place: Text,
  arrival: Timing,
  taken: Departure?,
  orders: List<Delivery>,
}

pub Pickup is Json { writes_null = true }

fn pickup(schedule: Schedule, timetable: Timetable, handoff: Size) -> Pickup {
  var orders = List<Delivery>()
  for at, order in schedule.shift.orders {
    if order.handoff != handoff { continue }
    orders.push(Delivery {
      reference: order.reference,
      bags: order.bags.map(bag => bag.label),
      due_at: time(order.due),
      expected_at: timetable.deliveries[at].map(time),
    })
  }

  stop = schedule.pickups[handoff]
  Pickup {
    handoff_id: stop.row.id,
    planned_run_id: stop.row.scooter_run_id,
    place: stop.row.place,
    arrival: timing(stop.row.arrives_at.minute, stop.delay),
    taken: timetable.pickups[handoff].map(run => departure(schedule.shift, timetable, run)),
    orders,
  }
}

// ## What goes wrong

pub data LateOrder { reference: Text, due_at: Time, expected_at: Time?, minutes_late: Int? }
pub LateOrder is Json { writes_null = true }

pub data OverdueBag { order: Text, label: Text, chilled_until: Time, expected_at: Time? }
pub OverdueBag is Json { writes_null = true }

fn harm(shift: Shift, timetable: Timetable) -> (List<LateOrder>, List<OverdueBag>) {
  var late_orders = List<LateOrder>(), overdue_bags = List<OverdueBag>()
  for at, order in shift.orders {
    delivery = timetable.deliveries[at]
    expected_at = delivery.map(time)
    if is_late(order, delivery) {
      minutes_late = delivery.map(minute => minute - order.due)
      late_orders.push(LateOrder {
        reference: order.reference,
        due_at: time(order.due),
        expected_at,
        minutes_late,
      })
    }

    for bag in order.bags {
      if bag.chilled_until is some(limit) and is_overdue(bag, delivery) {
        overdue_bags.push(OverdueBag {
          order: order.reference,
          label: bag.label,
          chilled_until: time(limit),
          expected_at,
        })
      }
    }
  }

  (late_orders, overdue_bags)
}

// ## A courier's forecast

pub data ForecastView is Json {
  runs: List<RunView>,
  drop_offs: List<DropOff>,
  pickups: List<Pickup>,
  late_orders: List<LateOrder>,
  overdue_bags: List<OverdueBag>,
}

pub fn forecast_view(schedule: Schedule) -> ForecastView {
  shift = schedule.shift
  timetable = advice.forecast(shift).timetable
  (late_orders, overdue_bags) = harm(shift, timetable)
  ForecastView {
    runs: List.filled_by(shift.runs.size, at => run_view(shift.runs[at], timetable.delays[at])),
    drop_offs: schedule.drop_offs.map(drop_off),
    pickups: List.filled_by(shift.handoffs.size, at => pickup(schedule, timetable, at)),
    late_orders,
    overdue_bags,
  }
}
