// What follows from the definitions of a run's start and end.
part of shifts

// Each run starts as `next_delay` says, after those before it.
spec fn follows_waits(shift: Shift, waits: [Size?], delays: [Int]) -> Bool {
  delays.size == waits.size
    and every run, delay in delays { delay == next_delay(shift, delays[..run], waits[run]) }
}

// ## A run ends with its last delivery

proof fn longest_ride_counts(shift: Shift, at: Int, previous_delay: Int, delay: Int, count: Int) {
  require 0 <= at < shift.runs.size, 0 <= count <= shift.orders.size

  spec run = shift.runs[at]
  spec end = run.end + end_delay_with(shift, at, previous_delay, delay, count)
  claim every i in 0..count {
    if carries(shift, at, previous_delay, delay, shift.orders[i])
        and delivered_by(shift.orders[i], run, delay) is some(time) {
      time <= end
    }
  }

  claim end == run.end + max(delay, reported(run.reports, run.end)) or any i in 0..count {
    carries(shift, at, previous_delay, delay, shift.orders[i])
      and shift.orders[i].ride > run.end - run.start
      and delivered_by(shift.orders[i], run, delay) == some(end)
  }

  if count > 0 {
    longest_ride_counts(shift, at, previous_delay, delay, count - 1)
  }
}

spec fn is_ended_right(shift: Shift, timetable: Timetable, at: Int) -> Bool {
  run = shift.runs.get(at) else return false
  if not is_timetable_of(shift, timetable) { return false }
  end = run.end + timetable.end_delays[at]
  (every i, order in shift.orders {
    if timetable.pickups[order.handoff] == some(at) and timetable.deliveries[i] is some(time) {
      time <= end
    }
  })
    and (end == run.end + max(timetable.delays[at], reported(run.reports, run.end))
      or any i, order in shift.orders {
        timetable.pickups[order.handoff] == some(at)
          and order.ride > run.end - run.start
          and timetable.deliveries[i] is some(time)
          and time == end
      })
}

proof fn ends_with_last_delivery(shift: Shift, timetable: Timetable, at: Int) {
  require is_timetable_of(shift, timetable), are_starts_rising(shift, timetable.delays)
  require 0 <= at < shift.runs.size
  claim is_ended_right(shift, timetable, at)

  (previous_delay, delay) = (timetable.delays.get(at - 1) else 0, timetable.delays[at])
  longest_ride_counts(shift, at, previous_delay, delay, shift.orders.size)
}

// ## Only added minutes make a delay grow

proof fn delays_are_accounted_for(
  shift: Shift,
  waits: [Size?],
  delays: [Int],
  limit: Int,
  count: Int,
) {
  require follows_waits(shift, waits, delays),
    delays.size == shift.runs.size,
    0 <= count <= delays.size
  require every at, wait in waits {
    if wait is some(handoff) {
      handoff < shift.handoffs.size and shift.handoffs[handoff].run <= at
    }
  }

  require limit >= 0, are_reports_within(shift.runs, limit)
  require every handoff in shift.handoffs { handoff.delay <= limit }
  claim every run in 0..count { delays[run] <= limit + minutes_added(shift, delays, run) }

  if count > 0 {
    delays_are_accounted_for(shift, waits, delays, limit, count - 1)
  }
}

// ## Reporting a delay that a run has anyway

// Whether `after` has the same plan and news, except for the reports of the run at `at`.
pub spec fn differs_in_reports(after: Shift, shift: Shift, at: Int) -> Bool {
  0 <= at < shift.runs.size
    and (after.handoffs, after.orders, after.grace) == (shift.handoffs, shift.orders, shift.grace)
    and after.runs.size == shift.runs.size
    and (every i, run in shift.runs {
      after.runs[i].start == run.start
        and after.runs[i].end == run.end
        and (i == at or after.runs[i].reports == run.reports)
    })
}

// Whether those only add that it's at least `delay` late from its start.
pub spec fn has_report_added(after: Shift, shift: Shift, at: Int, delay: Int) -> Bool {
  differs_in_reports(after, shift, at)
    and every planned in shift.runs[at].start..=shift.runs[at].end {
      reported(after.runs[at].reports, planned)
        == max(delay, reported(shift.runs[at].reports, planned))
    }
}

proof fn report_keeps_end(
  after: Shift,
  shift: Shift,
  at: Int,
  delay: Int,
  run: Int,
  previous_delay: Int,
  start_delay: Int,
  count: Int,
) {
  require has_report_added(after, shift, at, delay), 0 <= run < shift.runs.size
  require run != at or start_delay >= delay, 0 <= count <= shift.orders.size
  claim end_delay_with(after, run, previous_delay, start_delay, count)
    == end_delay_with(shift, run, previous_delay, start_delay, count)

  if count > 0 {
    report_keeps_end(after, shift, at, delay, run, previous_delay, start_delay, count - 1)
  }
}

// A run that starts at least as late as it's reported to be goes just as it would have.
pub proof fn report_keeps_times(after: Shift, shift: Shift, at: Int, delay: Int, delays: [Int]) {
  require has_report_added(after, shift, at, delay), delays.size <= shift.runs.size
  require delays.size <= at or delays[at] >= delay
  claim every run in 0..delays.size {
    end_delay(after, delays, run) == end_delay(shift, delays, run)
  } by {
    previous_delay = delays.get(run - 1) else 0
    report_keeps_end(after, shift, at, delay, run, previous_delay, delays[run], shift.orders.size)
  }

  claim least_delay(after, delays)
    == max(least_delay(shift, delays), if delays.size == at { delay } else { 0 })
  claim every handoff in shift.handoffs {
    taker(after, delays, handoff, shift.runs.size) == taker(shift, delays, handoff, shift.runs.size)
  }

  claim deliveries_under(after, delays) == deliveries_under(shift, delays)
}
