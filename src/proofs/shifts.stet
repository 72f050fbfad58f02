// What follows from the definitions of a run's start and end.
part of shifts

// Each run starts as `next_delay` says, after those before it.
spec fn follows_waits(shift: Shift, waits: [Size?], delays: [Int]) -> Bool {
  delays.size == waits.size
    and every run, delay in delays { delay == next_delay(shift, delays[..run], waits[run]) }
}

// ## A run ends with its last delivery

proof fn longest_ride_counts(shift: Shift, at: Int, previous_delay: Int, delay: Int, count: Int) {
  require 0 <= at < shift.runs.size, 0 <= count <= shift.orders.size

  spec run = shift.runs[at]
  spec end = run.end + end_delay_with(shift, at, previous_delay, delay, count)
  claim every i in 0..count {
    if carries(shift, at, previous_delay, delay, shift.orders[i])
        and delivered_by(shift.orders[i], run, delay) is some(time) {
      time <= end
    }
  }

  claim end == run.end + max(delay, reported(run.reports, run.end)) or any i in 0..count {
    carries(shift, at, previous_delay, delay, shift.orders[i])
      and shift.orders[i].ride > run.end - run.start
      and delivered_by(shift.orders[i], run, delay) == some(end)
  }

  if count > 0 {
    longest_ride_counts(shift, at, previous_delay, delay, count - 1)
  }
}

spec fn is_ended_right(shift: Shift, timetable: Timetable, at: Int) -> Bool {
  run = shift.runs.get(at) else return false
  if not is_timetable_of(shift, timetable) { return false }
  end = run.end + timetable.end_delays[at]
  (every i, order in shift.orders {
    if timetable.pickups[order.handoff] == some(at) and timetable.deliveries[i] is some(time) {
      time <= end
    }
  })
    and (end == run.end + max(timetable.delays[at], reported(run.reports, run.end))
      or any i, order in shift.orders {
        timetable.pickups[order.handoff] == some(at)
          and order.ride > run.end - run.start
          and timetable.deliveries[i] is some(time)
          and time == end
      })
}

proof fn ends_with_last_delivery(shift: Shift, timetable: Timetable, at: Int) {
  require is_timetable_of(shift, timetable), are_starts_rising(shift, timetable.delays)
  require 0 <= at < shift.runs.size
  claim is_ended_right(shift, timetable, at)

  (previous_delay, delay) = (timetable.delays.get(at - 1) else 0, timetable.delays[at])
  longest_ride_counts(shift, at, previous_delay, delay, shift.orders.size)
}

// ## Only added minutes make a delay grow

proof fn delays_are_accounted_for(
  shift: Shift,
  waits: [Size?],
  delays: [Int],
  limit: Int,
  count: Int,
) {
  require follows_waits(shift, waits, delays),
    delays.size == shift.runs.size,
    0 <= count <= delays.size
  require every at, wait in waits {
    if wait is some(handoff) {
      handoff < shift.handoffs.size and shift.handoffs[handoff].run <= at
    }
  }

  require limit >= 0, are_reports_within(shift.runs, limit)
  require every handoff in shift.handoffs { handoff.delay <= limit }
  claim every run in 0..count { delays[run] <= limit + minutes_added(shift, delays, run) }

  if count > 0 {
    delays_are_accounted_for(shift, waits, delays, limit, count - 1)
  }
}
