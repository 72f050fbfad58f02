// A scooter's runs with the handoffs that feed them, and what happens for a given choice of waits.
part proofs/shifts

import ./runs { Delay, Minute, Run, are_in_order, are_reports_within, max_delay, reported }

// A van drops bags, which the run at position `run` of the shift is meant to take. Once they're
// reported as left, that's the first run that hasn't gone without them, or one past the last.
pub data Handoff { id: Int, run: Size, planned: Minute, delay: Delay, is_left: Bool = false }

pub fn Handoff.arrival(self) -> Minute { @planned + @delay }

// A bag that isn't chilled has no limit.
pub data Bag { label: Text, chilled_until: Minute? = none }

// `handoff` is a position in the shift. The order is planned for delivery `ride` minutes after the
// start of whichever run takes it, and is promised by `due`.
pub data Order { reference: Text, handoff: Size, ride: Size, due: Minute, bags: List<Bag> }

// How many minutes a run that's ready waits for bags, even if leaving compares better.
pub type Grace = Int where 0 <= it <= 15

pub data Shift {
  runs: List<Run>,
  handoffs: List<Handoff>,
  orders: List<Order>,
  grace: Grace = 0,
  gone: Size = 0,  // How many of the first runs have set off, and so can't wait any more.
}
  where are_in_order(@runs)
    and (every handoff in @handoffs {
      handoff.run == @runs.size
        or (handoff.run < @runs.size and handoff.planned <= @runs[handoff.run].start)
    })
    and (every order in @orders { order.handoff < @handoffs.size })

// For each run, the position of the last handoff that it waits for, if any.
pub type Waits = List<Size?>

// Only `Shift.timetable` makes one, so its claims hold for each that's shown.
pub type Timetable {
  pub readonly delays: List<Delay>,  // How late each run starts.
  // How late each run ends, with the minutes that left or moved orders add to it.
  pub readonly end_delays: List<Delay>,
  // Which run takes each handoff's bags, or none if they're stranded.
  pub readonly pickups: List<Size?>,
  // When each order is delivered, or none if it's stranded. It can be, even if its bags are taken.
  pub readonly deliveries: List<Minute?>,
}

pub fn Shift.timetable(self, waits: Waits) -> Timetable {
  require @allows(waits)
  claim result.delays.size == @runs.size and result.pickups.size == @handoffs.size
  claim result.end_delays.size == @runs.size and result.deliveries.size == @orders.size

  // No bag leaves a handoff before it arrives.
  claim every i, pickup in result.pickups {
    if pickup is some(run) {
      run < @runs.size
        and @runs[run].start + result.delays[run] >= @handoffs[i].planned + @handoffs[i].delay
    }
  }

  // Nor is it delivered before then, or if no run took it.
  claim every i, order in @orders {
    if result.deliveries[i] is some(time) {
      result.pickups[order.handoff] is not none
        and time >= @handoffs[order.handoff].planned + @handoffs[order.handoff].delay
    }
  }

  // No order is delivered in less than its ride, whichever run takes it, and the courier starts no
  // later run until it has been.
  claim every i, order in @orders {
    if result.pickups[order.handoff] is some(run) and result.deliveries[i] is some(time) {
      time - (@runs[run].start + result.delays[run]) >= order.ride
        and every later in run + 1..@runs.size { time <= @runs[later].start + result.delays[later] }
    }
  }

  // A delivery is as late as its run's start, or as a report from partway through that run. An
  // order that's taken is only stranded if that would be too long after the run's planned end.
  claim every i, order in @orders {
    if result.pickups[order.handoff] is some(run) {
      match result.deliveries[i] {
        some(time) => time == end_of_ride(order, @runs[run], result.delays[run])
        none => end_of_ride(order, @runs[run], result.delays[run]) > @runs[run].end + max_delay
      }
    }
  }

  // It's made while that run is under way, so never while the courier is on another.
  claim every i, order in @orders {
    if result.pickups[order.handoff] is some(run) and result.deliveries[i] is some(time) {
      @runs[run].start + result.delays[run] <= time <= @runs[run].end + result.end_delays[run]
    }
  }

  // A run never makes up time. It only gets longer to deliver an order whose ride is longer than
  // it.
  claim every at, run in @runs {
    result.end_delays[at] >= run.delay_at(result.delays[at], run.end)
      and (result.end_delays[at] == run.delay_at(result.delays[at], run.end)
        or any i, order in @orders {
          result.pickups[order.handoff] == some(at)
            and order.ride > run.end - run.start
            and result.deliveries[i] is some(time)
            and time == run.end + result.end_delays[at]
        })
  }

  // Bags aren't left lying once a run could take them.
  claim every i, handoff in @handoffs {
    every run in 0..@runs.size {
      if can_take(self, result.delays, run, handoff) {
        result.pickups[i] is some(taker) and handoff.run <= taker <= run
      }
    }
  }

  // No courier starts a run before finishing the previous one.
  claim every i in 1..@runs.size {
    @runs[i].start + result.delays[i] >= @runs[i - 1].end + result.end_delays[i - 1]
  }

  // A run that waits is still there when the bags arrive.
  claim every i, wait in waits {
    if wait is some(at) {
      @runs[i].start + result.delays[i] >= @handoffs[at].planned + @handoffs[at].delay
    }
  }

  // Only a report, the previous run or the awaited bags can hold a run back.
  claim every i, run in @runs {
    result.delays[i] == run.delay_at(0, run.start)
      or (i > 0 and run.start + result.delays[i] == @runs[i - 1].end + result.end_delays[i - 1])
      or (waits[i] is some(at)
        and run.start + result.delays[i] == @handoffs[at].planned + @handoffs[at].delay)
  }

  // A delay grows only by the minutes that are added to earlier runs, whichever runs wait.
  claim every limit: Delay {
    if are_reports_within(@runs, limit) and every handoff in @handoffs { handoff.delay <= limit } {
      every run, delay in result.delays { delay <= limit + minutes_added(self, result.delays, run) }
    }
  }

  // Nor does it grow on the way to a delivery.
  claim every limit: Delay {
    if are_reports_within(@runs, limit) and every handoff in @handoffs { handoff.delay <= limit } {
      every i, order in @orders {
        if result.pickups[order.handoff] is some(run) and result.deliveries[i] is some(time) {
          0
            <= time - (@runs[run].start + order.ride)
            <= limit + minutes_added(self, result.delays, run)
        }
      }
    }
  }

  // All of it is as the definitions below say.
  claim result.delays == delays_after(self, waits) and is_timetable_of(self, result)

  delays = @delays(waits)
  timetable = Timetable {
    delays,
    end_delays: List.filled_by(@runs.size, run => @end_delay(delays, run)),
    pickups: @pickups(delays),
    deliveries: @deliveries(delays),
  }

  prove is_timetable_of(self, timetable)
  prove every run in 0..@runs.size { is_ended_right(self, timetable, run) } by {
    ends_with_last_delivery(self, timetable, run)
  }

  timetable
}

fn Shift.delays(self, waits: Waits) -> List<Delay> {
  require @allows(waits)
  claim result == delays_after(self, waits) and follows_waits(self, waits, result)
  claim every limit: Delay {
    if are_reports_within(@runs, limit) and every handoff in @handoffs { handoff.delay <= limit } {
      every run, delay in result { delay <= limit + minutes_added(self, result, run) }
    }
  } by {
    delays_are_accounted_for(self, waits, result, limit, result.size)
  }

  var delays = List<Delay>()
  for wait in waits { delays.push(@next_delay(delays, wait)) }

  delays
}

// How late the next run starts, if the ones before it start this late.
pub fn Shift.next_delay(self, delays: [Delay], wait: Size?) -> Delay {
  require delays.size < @runs.size
  claim result == next_delay(self, delays, wait)

  (at, run) = (delays.size, @runs[delays.size])
  own = run.delay_at(@minutes_to_wait(at, wait), run.start)
  if at == 0 { return own }
  max(own, @runs[at - 1].end + @end_delay(delays, at - 1) - run.start)
}

// A run ends no sooner than its last delivery.
fn Shift.end_delay(self, delays: [Delay], at: Size) -> Delay {
  require at < delays.size <= @runs.size
  claim result == end_delay(self, delays, at)

  run = @runs[at]
  var longest = run.delay_at(delays[at], run.end)
  for order in @orders {
    if order.ride <= run.end - run.start { continue }
    handoff = @handoffs[order.handoff]
    if not @can_take(delays, at, handoff) or (at > 0 and @can_take(delays, at - 1, handoff)) {
      continue
    }

    if delivery(order, run, delays[at]) is some(time) and time - run.end > longest {
      longest = time - run.end
    }
  }

  longest
}

// A run can't wait for bags that are meant for a later one.
fn Shift.allows(self, waits: Waits) -> Bool {
  waits.size == @runs.size and every run, wait in waits {
    wait is none
      or (wait is some(handoff) and handoff < @handoffs.size and @handoffs[handoff].run <= run)
  }
}

// How long after its planned start a run has to be held for a handoff.
fn Shift.minutes_to_wait(self, run: Size, wait: Size?) -> Delay {
  handoff = wait else return 0
  max(@handoffs[handoff].arrival() - @runs[run].start, 0)
}

fn Shift.can_take(self, delays: [Delay], run: Size, handoff: Handoff) -> Bool {
  handoff.run <= run and @runs[run].start + delays[run] >= handoff.arrival()
}

fn Shift.pickup(self, delays: [Delay], handoff: Handoff) -> Size? {
  require delays.size == @runs.size
  claim result == taker(self, delays, handoff, @runs.size)

  for run in handoff.run..@runs.size {
    if @can_take(delays, run, handoff) { return run }
  }

  none
}

fn Shift.pickups(self, delays: [Delay]) -> List<Size?> {
  @handoffs.map(handoff => @pickup(delays, handoff))
}

// When each order is delivered, if the runs start this late.
pub fn Shift.deliveries(self, delays: [Delay]) -> List<Minute?> {
  require delays.size == @runs.size
  claim result == deliveries_under(self, delays)

  pickups = @pickups(delays)
  @orders.map(order => {
    run = try pickups[order.handoff]
    delivery(order, @runs[run], delays[run])
  })
}

// An order keeps its whole ride. It's stranded if that would hold the run for longer than any delay
// can, since the courier's next plan may start then.
fn delivery(order: Order, run: Run, start_delay: Delay) -> Minute? {
  claim result == delivered_by(order, run, start_delay)

  planned = run.start + order.ride
  time = planned + run.delay_at(start_delay, min(planned, run.end))
  if time - run.end <= max_delay { time } else { none }
}

// ## What a timetable has to be
// In these, `delays` says how late each of the shift's first runs starts.

// The least delay that the next run can start with.
pub spec fn least_delay(shift: Shift, delays: [Int]) -> Int {
  claim result >= 0

  at = delays.size
  run = shift.runs.get(at) else return 0
  own = reported(run.reports, run.start)
  if at == 0 { return own }
  max(own, shift.runs[at - 1].end + end_delay(shift, delays, at - 1) - run.start)
}

// How late a run ends. The start of the one before matters too, since that decides what's left.
pub spec fn end_delay(shift: Shift, delays: [Int], run: Int) -> Int {
  if not (0 <= run < delays.size) { return 0 }
  end_delay_with(shift, run, delays.get(run - 1) else 0, delays[run], shift.orders.size)
}

// The same for a run that starts `delay` late, if there were only the first `count` orders.
spec fn end_delay_with(shift: Shift, at: Int, previous_delay: Int, delay: Int, count: Int) -> Int {
  opaque

  claim delay <= result <= max(delay, max_delay)
  claim if shift.runs.get(at) is some(run) { result >= reported(run.reports, run.end) }

  run = shift.runs.get(at) else return delay
  order = shift.orders.get(count - 1) else return max(delay, reported(run.reports, run.end))
  without = end_delay_with(shift, at, previous_delay, delay, count - 1)
  if carries(shift, at, previous_delay, delay, order)
      and delivered_by(order, run, delay) is some(time) {
    max(without, time - run.end)
  } else {
    without
  }
}

// Whether a run can take an order's bags, and the one before couldn't.
spec fn carries(shift: Shift, run: Int, previous_delay: Int, delay: Int, order: Order) -> Bool {
  shift.handoffs.get(order.handoff) is some(handoff)
    and handoff.run <= run
    and wait_for(shift, run, handoff) <= delay
    and (handoff.run == run or wait_for(shift, run - 1, handoff) > previous_delay)
}

spec fn are_end_delays(shift: Shift, delays: [Int], ends: [Int]) -> Bool {
  ends.size == delays.size and every run, end in ends { end == end_delay(shift, delays, run) }
}

// All the minutes that left or moved orders add to the first `count` runs.
spec fn minutes_added(shift: Shift, delays: [Int], count: Int) -> Int {
  claim result >= 0

  if count <= 0 or count > shift.runs.size or count > delays.size { return 0 }
  (at, run) = (count - 1, shift.runs[count - 1])
  minutes_added(shift, delays, at)
    + end_delay(shift, delays, at)
    - max(delays[at], reported(run.reports, run.end))
}

pub spec fn are_starts_rising(shift: Shift, delays: [Int]) -> Bool {
  delays.size <= shift.runs.size and every j in 0..delays.size {
    every i in 0..j {
      shift.runs[i].start + delays[i] <= shift.runs[j].start + delays[j]
    }
  }
}

pub proof fn starts_keep_rising(shift: Shift, delays: [Int], next: Int) {
  require delays.size < shift.runs.size, next >= least_delay(shift, delays)
  claim if are_starts_rising(shift, delays) { are_starts_rising(shift, delays + [next]) }
}

// How long after its planned start a run is held for a handoff. It's negative if that comes sooner.
pub spec fn wait_for(shift: Shift, run: Int, handoff: Handoff) -> Int {
  if 0 <= run < shift.runs.size {
    handoff.planned + handoff.delay - shift.runs[run].start
  } else {
    0
  }
}

// The delays of the first runs, if those wait for these handoffs.
pub spec fn delays_after(shift: Shift, waits: [Size?]) -> [Int] {
  claim result.size == waits.size
  claim if waits.size <= shift.runs.size { are_starts_rising(shift, result) }

  if waits.size == 0 { return [] }
  run = waits.size - 1
  before = delays_after(shift, waits[..run])
  if run < shift.runs.size {
    proof starts_keep_rising(shift, before, next_delay(shift, before, waits[run]))
  }

  before + [next_delay(shift, before, waits[run])]
}

pub spec fn next_delay(shift: Shift, delays: [Int], wait: Size?) -> Int {
  least = least_delay(shift, delays)
  if wait is some(at) and shift.handoffs.get(at) is some(handoff) {
    max(least, wait_for(shift, delays.size, handoff))
  } else {
    least
  }
}

// Whether the run at this position takes a handoff's bags, if no earlier one has.
pub spec fn can_take(shift: Shift, delays: [Int], run: Int, handoff: Handoff) -> Bool {
  handoff.run <= run < shift.runs.size
    and run < delays.size
    and shift.runs[run].start + delays[run] >= handoff.planned + handoff.delay
}

// Which of the first `count` runs takes them, if any.
pub spec fn taker(shift: Shift, delays: [Int], handoff: Handoff, count: Int) -> Int? {
  claim if result is some(run) { run < count and can_take(shift, delays, run, handoff) }
  claim every run in 0..count {
    if can_take(shift, delays, run, handoff) { result is some(first) and first <= run }
  }

  if count <= 0 { return none }
  if taker(shift, delays, handoff, count - 1) is some(run) { return run }
  if can_take(shift, delays, count - 1, handoff) { count - 1 } else { none }
}

// When a run that starts `start_delay` late would get to an order's address.
spec fn end_of_ride(order: Order, run: Run, start_delay: Int) -> Int {
  planned = run.start + order.ride
  planned + max(start_delay, reported(run.reports, min(planned, run.end)))
}

pub spec fn delivered_by(order: Order, run: Run, start_delay: Int) -> Int? {
  time = end_of_ride(order, run, start_delay)
  if time > run.end + max_delay { none } else { time }
}

pub spec fn delivery_under(shift: Shift, delays: [Int], order: Order) -> Int? {
  handoff = try shift.handoffs.get(order.handoff)
  run = try taker(shift, delays, handoff, shift.runs.size)
  delivered_by(order, shift.runs[run], delays[run])
}

pub spec fn deliveries_under(shift: Shift, delays: [Int]) -> [Int?] {
  claim result.size == shift.orders.size
  claim every i, order in shift.orders { result[i] == delivery_under(shift, delays, order) }

  shift.orders.map(order => delivery_under(shift, delays, order))
}

// Whether the rest of a timetable is what its `delays` lead to.
pub spec fn is_timetable_of(shift: Shift, timetable: Timetable) -> Bool {
  timetable.delays.size == shift.runs.size
    and are_end_delays(shift, timetable.delays, timetable.end_delays)
    and timetable.pickups.size == shift.handoffs.size
    and (every i, handoff in shift.handoffs {
      timetable.pickups[i] == taker(shift, timetable.delays, handoff, shift.runs.size)
    })
    and timetable.deliveries == deliveries_under(shift, timetable.delays)
}
