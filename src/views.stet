// A forecast as it's sent. In all of these, a time that's null means that the order is stranded.
import json { Json }
import ./advice { Comparison, Forecast }
import ./choices { Choice, Reason }
import ./harm {
  LateOrder, OverdueBag, are_late_orders, are_overdue_bags, has_all_bags, is_listed, late_orders,
  overdue_bags,
}
import ./runs { Delay, Minute, Run }
import ./schedules { Schedule, Stop }
import ./shifts { Shift, Timetable, is_timetable_of }
import ./times { Time }

fn time(minute: Minute) -> Time { Time { minute } }

pub data Timing { planned: Time, expected: Time, delay_minutes: Delay }

fn timing(planned: Minute, delay: Delay) -> Timing {
  Timing { planned: time(planned), expected: time(planned + delay), delay_minutes: delay }
}

pub data RunView { id: Int, start: Timing, end: Timing }

fn run_view(run: Run, start_delay: Delay, end_delay: Delay) -> RunView {
  RunView { id: run.id, start: timing(run.start, start_delay), end: timing(run.end, end_delay) }
}

// ## Handoffs

pub data DropOff { handoff_id: Int, run_id: Int, place: Text, arrival: Timing }

fn drop_off(stop: Stop) -> DropOff {
  DropOff {
    handoff_id: stop.row.id,
    run_id: stop.row.van_run_id,
    place: stop.row.place,
    arrival: timing(stop.row.arrives_at.minute, stop.delay),
  }
}

pub data Departure { run_id: Int, at: Time }

fn departure(shift: Shift, timetable: Timetable, run: Size) -> Departure {
  Departure { run_id: shift.runs[run].id, at: time(shift.runs[run].start + timetable.delays[run]) }
}

pub data Delivery { reference: Text, bags: List<Text>, due_at: Time, expected_at: Time? }
pub Delivery is Json { writes_null = true }

pub data Pickup {
  handoff_id: Int,
  planned_run_id: Int,
  place: Text,
  arrival: Timing,
  is_left_behind: Bool,
  taken: Departure?,
  orders: List<Delivery>,
}

pub Pickup is Json { writes_null = true }

fn pickup(schedule: Schedule, timetable: Timetable, handoff: Size) -> Pickup {
  claim shows_pickup(result, schedule, timetable, handoff)

  var orders = List<Delivery>()
  for at, order in schedule.shift.orders {
    invariant are_deliveries(orders, schedule.shift, timetable, handoff, at)

    if order.handoff != handoff { continue }
    orders.push(Delivery {
      reference: order.reference,
      bags: order.bags.map(bag => bag.label),
      due_at: time(order.due),
      expected_at: timetable.deliveries[at].map(time),
    })
  }

  stop = schedule.pickups[handoff]
  Pickup {
    handoff_id: stop.row.id,
    planned_run_id: stop.row.scooter_run_id,
    place: stop.row.place,
    arrival: timing(stop.row.arrives_at.minute, stop.delay),
    is_left_behind: stop.row.left_by_start is not none,
    taken: timetable.pickups[handoff].map(run => departure(schedule.shift, timetable, run)),
    orders,
  }
}

// ## Advice

// What follows from a choice, for this run and the courier's later ones.
pub data Outcome {
  starts_at: Time,
  taken: Departure?,
  late_orders: List<LateOrder>,
  overdue_bags: List<OverdueBag>,
}

pub Outcome is Json { writes_null = true }

fn outcome(shift: Shift, comparison: Comparison, timetable: Timetable) -> Outcome {
  claim shows_outcome(result, shift, comparison, timetable)

  Outcome {
    starts_at: departure(shift, timetable, comparison.run).at,
    taken: timetable.pickups[comparison.handoff].map(run => departure(shift, timetable, run)),
    late_orders: late_orders(shift, timetable, comparison.run),
    overdue_bags: overdue_bags(shift, timetable, comparison.run),
  }
}

pub data Advice is Json {
  courier_id: Int,
  run_id: Int,
  handoff_id: Int,
  place: Text,
  ready_at: Time,
  bags_arrive_at: Time,
  choice: Choice,
  reason: Reason,
  wait: Outcome,
  leave: Outcome,
}

fn advice_view(schedule: Schedule, comparison: Comparison) -> Advice {
  claim shows_comparison(result, schedule, comparison)

  shift = schedule.shift
  Advice {
    courier_id: schedule.courier_id,
    run_id: shift.runs[comparison.run].id,
    handoff_id: shift.handoffs[comparison.handoff].id,
    place: schedule.pickups[comparison.handoff].row.place,
    ready_at: time(comparison.ready_at),
    bags_arrive_at: time(shift.handoffs[comparison.handoff].arrival()),
    choice: comparison.verdict.choice,
    reason: comparison.verdict.reason,
    wait: outcome(shift, comparison, comparison.if_wait),
    leave: outcome(shift, comparison, comparison.if_leave),
  }
}

fn advice_views(schedule: Schedule, forecast: Forecast) -> List<Advice> {
  proved require is_timetable_of(schedule.shift, forecast.timetable)
  proved require every comparison in forecast.comparisons {
    advice.is_fair(schedule.shift, forecast.timetable, comparison)
  }

  claim shows_advice(result, schedule, forecast)
  claim every each in result { spoils_nothing(each) }
  claim every each in result { keeps_to_grace(each, schedule.shift.grace) }

  shown = forecast.comparisons.map(comparison => advice_view(schedule, comparison))
  prove every i, each in shown { spoils_nothing(each) } by {
    fair_advice_spoils_nothing(schedule, forecast.timetable, forecast.comparisons[i], each)
  }

  shown
}

fn advice_for(schedule: Schedule) -> List<Advice> {
  claim shows_advice(result, schedule, advice.forecast(schedule.shift))
  claim every each in result { spoils_nothing(each) }
  claim every each in result { keeps_to_grace(each, schedule.shift.grace) }

  advice_views(schedule, advice.forecast(schedule.shift))
}

fn Outcome.lines(self) -> Int { 1 + @late_orders.size + @overdue_bags.size }

// ## A courier's forecast

// All but `advice` is what happens if the courier follows that.
pub data ForecastView is Json {
  advice: List<Advice>,
  runs: List<RunView>,
  drop_offs: List<DropOff>,
  pickups: List<Pickup>,
  late_orders: List<LateOrder>,
  overdue_bags: List<OverdueBag>,
}

pub fn forecast_view(schedule: Schedule) -> ForecastView {
  claim shows_forecast(result, schedule, advice.forecast(schedule.shift))

  // The spec's rules, in the reply's own terms.
  claim every each in result.pickups {
    if each.taken is some(taken) { taken.at.minute >= each.arrival.expected.minute }
  }

  claim every i in 1..result.runs.size {
    result.runs[i].start.expected.minute >= result.runs[i - 1].end.expected.minute
  }

  claim every each in result.advice { spoils_nothing(each) }
  claim every each in result.advice { keeps_to_grace(each, schedule.shift.grace) }

  // Dispatchers are shown exactly these lists in the plan's harm.
  claim result.late_orders == harm_for(schedule).late_orders
    and result.overdue_bags == harm_for(schedule).overdue_bags

  shift = schedule.shift
  forecast = advice.forecast(shift)
  timetable = forecast.timetable
  ForecastView {
    advice: advice_views(schedule, forecast),
    runs: List.filled_by(
      shift.runs.size,
      at => run_view(shift.runs[at], timetable.delays[at], timetable.end_delays[at]),
    ),
    drop_offs: schedule.drop_offs.map(drop_off),
    pickups: List.filled_by(shift.handoffs.size, at => pickup(schedule, timetable, at)),
    late_orders: late_orders(shift, timetable),
    overdue_bags: overdue_bags(shift, timetable),
  }
}

// ## A plan's harm

pub data Harm { courier_id: Int, late_orders: List<LateOrder>, overdue_bags: List<OverdueBag> }

fn Harm.lines(self) -> Int { @late_orders.size + @overdue_bags.size }

pub fn harm_for(schedule: Schedule) -> Harm {
  claim result.courier_id == schedule.courier_id

  harm_under(schedule, advice.forecast(schedule.shift).timetable)
}

fn harm_under(schedule: Schedule, timetable: Timetable) -> Harm {
  Harm {
    courier_id: schedule.courier_id,
    late_orders: late_orders(schedule.shift, timetable),
    overdue_bags: overdue_bags(schedule.shift, timetable),
  }
}

// ## Pages

// `next` is the `after` for the following page.
pub data Page<T> { items: List<T>, next: Int? }
pub Page<T: Json> is Json { writes_null = true }

// A page has all of a courier's advice or none.
pub fn advice_page(loaded: [Schedule], has_more: Bool, max_lines: Int) -> Page<Advice> {
  claim every each in result.items { spoils_nothing(each) }

  // Nobody up to `next` is skipped, and that's only none if nobody is left.
  claim every at, schedule in loaded {
    if every i in 0..at { result.next != some(loaded[i].courier_id) } {
      every each in advice_for(schedule) { result.items.has(each) }
    }
  }

  claim match result.next {
    some(id) => any schedule in loaded { schedule.courier_id == id }
    none => loaded.is_empty() or not has_more
  }

  Page { items: by_courier, next } = cut_page(loaded, has_more, max_lines, advice_for, theirs => {
    theirs.sum(each => each.wait.lines() + each.leave.lines())
  })

  var items = List<Advice>()
  for theirs in take by_courier { items.append(theirs) }
  Page { items, next }
}

pub fn harm_page(loaded: [Schedule], has_more: Bool, max_lines: Int) -> Page<Harm> {
  // It covers the couriers up to `next`, and that's only none if nobody is left.
  claim match result.next {
    some(id) => any at, schedule in loaded {
      schedule.courier_id == id and lists_harm(result.items, loaded.map(harm_for)[..at + 1])
    }
    none => lists_harm(result.items, loaded.map(harm_for)) and (loaded.is_empty() or not has_more)
  }

  var page = cut_page(loaded, has_more, max_lines, harm_for, theirs => theirs.lines())
  spec covered = page.items
  page.items.retain(theirs => theirs.lines() > 0)
  prove lists_harm(page.items, covered)
  page
}

// An item for each courier, up to the one who brings the page to `max_lines` choices, orders and
// bags. `has_more` says whether other couriers follow these.
fn cut_page<T: Equal + Copy>(
  loaded: [Schedule],
  has_more: Bool,
  max_lines: Int,
  item_for: fn(Schedule) -> T,
  lines_in: fn(T) -> Int,
) -> Page<T> {
  claim result.items.size <= loaded.size
  claim result.items == loaded.map(item_for)[..result.items.size]
  claim match result.next {
    some(id) => result.items.size > 0 and loaded[result.items.size - 1].courier_id == id
    none => result.items.size == loaded.size and (loaded.is_empty() or not has_more)
  }

  var items = List<T>(), lines = 0
  for at, schedule in loaded {
    invariant at < loaded.size or loaded.is_empty() or not has_more
    invariant items == loaded.map(item_for)[..at]

    theirs = item_for(schedule)
    lines += lines_in(theirs)
    items.push(theirs)
    is_cut_here = if at + 1 == loaded.size { has_more } else { lines >= max_lines }
    if is_cut_here { return Page { items, next: schedule.courier_id } }
  }

  Page { items, next: none }
}

// ## For the search for moves

// Which run takes a handoff's bags, and when. It's none if they're stranded.
pub data Taker { handoff_id: Int, taken: Departure? }

// The parts of a scooter's forecast that a move is judged by.
pub data Outlook { harm: Harm, starts: List<Departure>, takers: List<Taker> }

pub fn outlook(schedule: Schedule) -> Outlook {
  claim result.harm == harm_for(schedule)
  claim if forecast_view(schedule) returns shown {
    result.starts.size == shown.runs.size and every i, run in shown.runs {
      result.starts[i].run_id == run.id and result.starts[i].at == run.start.expected
    }
  }

  claim if forecast_view(schedule) returns shown {
    result.takers.size == shown.pickups.size and every i, each in shown.pickups {
      result.takers[i].handoff_id == each.handoff_id and result.takers[i].taken == each.taken
    }
  }

  shift = schedule.shift
  timetable = advice.forecast(shift).timetable
  Outlook {
    harm: harm_under(schedule, timetable),
    starts: List.filled_by(shift.runs.size, run => departure(shift, timetable, run)),
    takers: List.filled_by(shift.handoffs.size, at => Taker {
      handoff_id: schedule.pickups[at].row.id,
      taken: timetable.pickups[at].map(run => departure(shift, timetable, run)),
    }),
  }
}

pub fn Outlook.taken(self, handoff_id: Int) -> Departure? {
  claim any each in @takers { each.handoff_id == handoff_id and each.taken == result }

  taker =
    @takers.first_where(each => each.handoff_id == handoff_id) else panic("it's this scooter's")
  taker.taken
}

// ## What a reply has to show

// Each of these couriers who has a late order or an overdue bag is listed, once and in order, and
// nobody else is.
spec fn lists_harm(items: [Harm], all: [Harm]) -> Bool {
  items == all.filter(each => each.late_orders.size > 0 or each.overdue_bags.size > 0)
}

// If waiting is advised, each bag that's listed as overdue under it is listed under leaving too.
spec fn spoils_nothing(shown: Advice) -> Bool {
  shown.choice is :leave or has_all_bags(shown.leave.overdue_bags, shown.wait.overdue_bags)
}

// Only a chilled bag's limit sends a courier off within the grace. That's never the reason for bags
// that come later, or if it's 0.
spec fn keeps_to_grace(shown: Advice, grace: Int) -> Bool {
  minutes = shown.bags_arrive_at.minute - shown.ready_at.minute
  (if minutes <= grace {
    shown.choice is :wait or shown.reason is :waiting_breaks_chilled_limit
  }) and if shown.reason is :within_grace { shown.choice is :wait and 0 < minutes <= grace }
}

proof fn fair_advice_spoils_nothing(
  schedule: Schedule,
  forecast: Timetable,
  comparison: Comparison,
  shown: Advice,
) {
  require is_timetable_of(schedule.shift, forecast),
    advice.is_fair(schedule.shift, forecast, comparison)
  require shows_comparison(shown, schedule, comparison)
  claim spoils_nothing(shown)

  (shift, run) = (schedule.shift, comparison.run)
  if shown.choice is :wait {
    prove every at in 0..shift.orders.size {
      is_listed(shift, comparison.if_wait, run, at)
        == is_listed(shift, comparison.if_leave, run, at)
    } by {
      advice.earlier_orders_are_unaffected(shift, forecast, comparison, at)
    }

    harm.no_new_overdue_bags(
      shift, run, comparison.if_wait, comparison.if_leave, shown.wait.overdue_bags,
      shown.leave.overdue_bags,
    )
  }
}

spec fn shows_forecast(shown: ForecastView, schedule: Schedule, forecast: Forecast) -> Bool {
  (shift, timetable) = (schedule.shift, forecast.timetable)
  shows_advice(shown.advice, schedule, forecast)
    and are_late_orders(shown.late_orders, shift, timetable, 0, shift.orders.size)
    and are_overdue_bags(shown.overdue_bags, shift, timetable, 0, shift.orders.size)
    and shown.runs.size == shift.runs.size
    and (every i, run in shift.runs {
      timetable.delays.get(i) is some(delay)
        and timetable.end_delays.get(i) is some(end_delay)
        and shown.runs[i].id == run.id
        and shows_timing(shown.runs[i].start, run.start, delay)
        and shows_timing(shown.runs[i].end, run.end, end_delay)
    })
    and shown.drop_offs.size == schedule.drop_offs.size
    and (every i, stop in schedule.drop_offs {
      shown.drop_offs[i].handoff_id == stop.row.id
        and shows_timing(shown.drop_offs[i].arrival, stop.row.arrives_at.minute, stop.delay)
    })
    and shown.pickups.size == schedule.pickups.size
    and every i, each in shown.pickups { shows_pickup(each, schedule, timetable, i) }
}

spec fn shows_timing(shown: Timing, planned: Int, delay: Int) -> Bool {
  shown.planned.minute == planned
    and shown.delay_minutes == delay
    and shown.expected.minute == planned + delay
}

spec fn shows_pickup(
  shown: Pickup,
  schedule: Schedule,
  timetable: Timetable,
  handoff: Int,
) -> Bool {
  schedule.pickups.get(handoff) is some(stop)
    and shown.handoff_id == stop.row.id
    and shows_timing(shown.arrival, stop.row.arrives_at.minute, stop.delay)
    and shows_taker(shown.taken, schedule.shift, timetable, handoff)
    and are_deliveries(shown.orders, schedule.shift, timetable, handoff, schedule.shift.orders.size)
}

// Of the first `count` orders, a list has just this handoff's.
spec fn are_deliveries(
  list: [Delivery],
  shift: Shift,
  timetable: Timetable,
  handoff: Int,
  count: Int,
) -> Bool {
  own = range_list(0, count)
    .filter(at => shift.orders.get(at) is some(order) and order.handoff == handoff)
  list.size == own.size and every i, at in own {
    shift.orders.get(at) is some(order)
      and timetable.deliveries.get(at) is some(delivery)
      and list[i].reference == order.reference
      and list[i].expected_at?.minute == delivery
  }
}

spec fn shows_taker(shown: Departure?, shift: Shift, timetable: Timetable, handoff: Int) -> Bool {
  taker = timetable.pickups.get(handoff) else return false
  match taker {
    some(run) => shown is some(taken)
      and shows_start(taken.at, shift, timetable, run)
      and taken.run_id == shift.runs[run].id
    none => shown is none
  }
}

spec fn shows_start(shown: Time, shift: Shift, timetable: Timetable, at: Int) -> Bool {
  shift.runs.get(at) is some(run)
    and timetable.delays.get(at) is some(delay)
    and shown.minute == run.start + delay
}

spec fn shows_advice(shown: [Advice], schedule: Schedule, forecast: Forecast) -> Bool {
  shown.size == forecast.comparisons.size and every i, comparison in forecast.comparisons {
    shows_comparison(shown[i], schedule, comparison)
  }
}

spec fn shows_comparison(shown: Advice, schedule: Schedule, comparison: Comparison) -> Bool {
  shift = schedule.shift
  shift.runs.get(comparison.run) is some(run)
    and shift.handoffs.get(comparison.handoff) is some(handoff)
    and shown.courier_id == schedule.courier_id
    and shown.run_id == run.id
    and shown.handoff_id == handoff.id
    and shown.ready_at.minute == comparison.ready_at
    and shown.bags_arrive_at.minute == handoff.planned + handoff.delay
    and shown.choice == comparison.verdict.choice
    and shown.reason == comparison.verdict.reason
    and shows_outcome(shown.wait, shift, comparison, comparison.if_wait)
    and shows_outcome(shown.leave, shift, comparison, comparison.if_leave)
}

spec fn shows_outcome(
  shown: Outcome,
  shift: Shift,
  comparison: Comparison,
  timetable: Timetable,
) -> Bool {
  shows_start(shown.starts_at, shift, timetable, comparison.run)
    and shows_taker(shown.taken, shift, timetable, comparison.handoff)
    and are_late_orders(shown.late_orders, shift, timetable, comparison.run, shift.orders.size)
    and are_overdue_bags(shown.overdue_bags, shift, timetable, comparison.run, shift.orders.size)
}
