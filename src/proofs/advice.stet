// Why the search, with its memory, gives what `advised_delays` defines, and what follows from that.
part of advice

// Whether two lists of delays are equal from a position on.
spec fn agree_from(a: [Int], b: [Int], from: Int) -> Bool {
  a.size == b.size and every i in 0..a.size { i < from or a[i] == b[i] }
}

spec fn agree_before(a: [Int], b: [Int], count: Int) -> Bool {
  a.size == b.size and every i in 0..a.size { i >= count or a[i] == b[i] }
}

// ## Only the last settled delay, and the least for the next run, matter

// Bags that are there when the run at `last` starts go with it or an earlier one, and the rest can
// only go with later ones.
proof fn delivery_is_settled_or_open(
  shift: Shift,
  a: [Int],
  b: [Int],
  c: [Int],
  d: [Int],
  last: Int,
  order: shifts.Order,
) {
  require a.size == shift.runs.size, 0 <= last < a.size
  require are_starts_rising(shift, a), are_starts_rising(shift, c)
  require agree_before(a, b, last + 1), agree_before(c, d, last + 1)
  require agree_from(a, c, last), agree_from(b, d, last)
  claim (delivery_under(shift, a, order) == delivery_under(shift, b, order)
      and delivery_under(shift, c, order) == delivery_under(shift, d, order))
    or (delivery_under(shift, a, order) == delivery_under(shift, c, order)
      and delivery_under(shift, b, order) == delivery_under(shift, d, order))
}

proof fn same_choice(shift: Shift, a: [Int], b: [Int], c: [Int], d: [Int], last: Int) {
  require a.size == shift.runs.size, 0 <= last < a.size
  require are_starts_rising(shift, a), are_starts_rising(shift, c)
  require agree_before(a, b, last + 1), agree_before(c, d, last + 1)
  require agree_from(a, c, last), agree_from(b, d, last)
  claim every is_within_grace: Bool {
    is_chosen(shift, a, b, is_within_grace) == is_chosen(shift, c, d, is_within_grace)
  }

  (under_a, under_b) = (deliveries_under(shift, a), deliveries_under(shift, b))
  (under_c, under_d) = (deliveries_under(shift, c), deliveries_under(shift, d))
  prove every i in 0..shift.orders.size {
    (under_a[i] == under_b[i] and under_c[i] == under_d[i])
      or (under_a[i] == under_c[i] and under_b[i] == under_d[i])
  } by {
    delivery_is_settled_or_open(shift, a, b, c, d, last, shift.orders[i])
  }

  choices.same_preference(shift.orders, under_a, under_b, under_c, under_d)
}

proof fn same_ending(shift: Shift, settled: [Int], other: [Int], longest: Int) {
  require 0 < settled.size <= shift.runs.size, other.size == settled.size
  require are_starts_rising(shift, settled), are_starts_rising(shift, other)
  require settled[settled.size - 1] == other[other.size - 1]
  require least_delay(shift, settled) == least_delay(shift, other)
  decreases (shift.runs.size - settled.size, max(longest, 0))
  claim agree_from(
    advised_delays(shift, settled, longest),
    advised_delays(shift, other, longest),
    settled.size - 1,
  )

  if settled.size < shift.runs.size {
    least = least_delay(shift, settled)
    delay = max(least, longest)
    same_ending(shift, settled + [delay], other + [delay], max_delay)
    if longest > least {
      same_ending(shift, settled, other, longest - 1)
      same_choice(
        shift,
        advised_delays(shift, settled + [delay], max_delay),
        advised_delays(shift, settled, longest - 1),
        advised_delays(shift, other + [delay], max_delay),
        advised_delays(shift, other, longest - 1),
        settled.size - 1,
      )
    }
  }
}

// ## Waits and their delays

// A run's delay doesn't depend on the waits after it.
proof fn first_delays(shift: Shift, waits: [Size?], count: Int) {
  require 0 <= count <= waits.size
  claim delays_after(shift, waits)[..count] == delays_after(shift, waits[..count])
  claim if count < waits.size {
    delays_after(shift, waits)[count]
      == next_delay(shift, delays_after(shift, waits[..count]), waits[count])
  }

  if count < waits.size {
    shorter = waits[..waits.size - 1]
    first_delays(shift, shorter, count)
  }
}

// Nor on those before it, except through the previous run's delay and its own least.
proof fn later_delays(shift: Shift, first: [Size?], waits: [Size?], count: Int) {
  require 0 < first.size <= count <= waits.size

  spec run = first.size
  spec ours = delays_after(shift, first)
  spec theirs = delays_after(shift, waits)

  require ours[run - 1] == theirs[run - 1]
  require least_delay(shift, ours) == least_delay(shift, theirs[..run])

  claim delays_after(shift, first + waits[run..count]) == ours + theirs[run..count]

  if count > run {
    later_delays(shift, first, waits, count - 1)
    first_delays(shift, waits, count - 1)
    prove least_delay(shift, ours + theirs[run..count - 1])
      == least_delay(shift, theirs[..count - 1])
  }
}

spec fn are_right(shift: Shift, starts: Starts) -> Bool {
  starts.delays == delays_after(shift, starts.waits)
}

// Whether these starts begin with the settled ones, and go on as `advised_delays` says.
spec fn is_advised(shift: Shift, settled: Starts, longest: Int, starts: Starts) -> Bool {
  are_right(shift, starts) and starts.delays == advised_delays(shift, settled.delays, longest)
}

// ## The search's memory

spec fn is_memory_right(shift: Shift, found: Map<(Size, Delay, Delay), Starts>) -> Bool {
  every key, starts in found { is_found_for(shift, key.0, key.1, key.2, starts) }
}

spec fn is_found_for(
  shift: Shift,
  run: Int,
  previous_delay: Int,
  least: Int,
  found: Starts,
) -> Bool {
  opaque
  0 <= run < found.delays.size
    and are_right(shift, found)
    and found.delays == advised_delays(shift, found.delays[..run], max_delay)
    and (run == 0 or found.delays[run - 1] == previous_delay)
    and least_delay(shift, found.delays[..run]) == least
}

proof fn memory_applies(shift: Shift, settled: Starts, found: Starts) {
  spec run = settled.delays.size

  require are_right(shift, settled), run < shift.runs.size
  require is_found_for(
    shift,
    run,
    settled.delays.last() else 0,
    least_delay(shift, settled.delays),
    found,
  )

  claim found.waits.size == shift.runs.size and found.delays.size == shift.runs.size
  claim settled.delays + found.delays[run..] == advised_delays(shift, settled.delays, max_delay)
  claim settled.delays + found.delays[run..]
    == delays_after(shift, settled.waits + found.waits[run..])

  if run > 0 {
    later_delays(shift, settled.waits, found.waits, shift.runs.size)
    same_ending(shift, settled.delays, found.delays[..run], max_delay)
  }
}

// ## Trying each threatened handoff is as good as trying each minute

// Whether a run that can start `least` minutes late could wait for the handoff at this position,
// and would then be later than that, but at most `longest` minutes late.
spec fn is_to_come(shift: Shift, run: Int, least: Int, longest: Int, at: Int) -> Bool {
  shift.handoffs.get(at) is some(handoff)
    and handoff.run <= run
    and least < wait_for(shift, run, handoff) <= longest
}

spec fn lists_arrivals(shift: Shift, run: Int, least: Int, longest: Int, handoffs: [Size]) -> Bool {
  (every at in handoffs { is_to_come(shift, run, least, longest, at) })
    and (every at in 0..shift.handoffs.size {
      if is_to_come(shift, run, least, longest, at) { handoffs.has(at) }
    })
    and every j in 0..handoffs.size {
      every i in 0..j {
        wait_for(shift, run, shift.handoffs[handoffs[i]])
          <= wait_for(shift, run, shift.handoffs[handoffs[j]])
      }
    }
}

// The longest wait among the first `count` of these handoffs.
spec fn tried_until(shift: Shift, settled: [Int], handoffs: [Size], count: Int) -> Int {
  if handoffs.get(count - 1) is some(at) and shift.handoffs.get(at) is some(handoff) {
    wait_for(shift, settled.size, handoff)
  } else {
    least_delay(shift, settled)
  }
}

// Minutes in which no bags arrive change nothing.
proof fn skip_minutes(shift: Shift, settled: [Int], shorter: Int, longer: Int) {
  require least_delay(shift, settled) <= shorter
  require shorter <= longer or shorter == least_delay(shift, settled)
  require every handoff in shift.handoffs {
    not (handoff.run <= settled.size and shorter < wait_for(shift, settled.size, handoff) <= longer)
  }

  decreases max(longer - shorter, 0)
  claim advised_delays(shift, settled, longer) == advised_delays(shift, settled, shorter)

  if shorter < longer { skip_minutes(shift, settled, shorter, longer - 1) }
}

// Nothing that the run may wait for arrives after the last of the handoffs.
proof fn all_are_tried(shift: Shift, settled: [Int], handoffs: [Size], longest: Int) {
  require lists_arrivals(shift, settled.size, least_delay(shift, settled), longest, handoffs)
  claim advised_delays(shift, settled, longest)
    == advised_delays(shift, settled, tried_until(shift, settled, handoffs, handoffs.size))

  tried = tried_until(shift, settled, handoffs, handoffs.size)
  prove every at, handoff in shift.handoffs {
    if is_to_come(shift, settled.size, least_delay(shift, settled), longest, at) {
      wait_for(shift, settled.size, handoff) <= tried
    }
  }
}

// One turn of the loop in `best_of`.
proof fn one_more_wait(shift: Shift, settled: [Int], handoffs: [Size], longest: Int, at: Int) {
  require lists_arrivals(shift, settled.size, least_delay(shift, settled), longest, handoffs)
  require 0 <= at < handoffs.size, settled.size < shift.runs.size

  spec tried = tried_until(shift, settled, handoffs, at)
  spec wait = tried_until(shift, settled, handoffs, at + 1)
  spec if_leave = advised_delays(shift, settled, tried)
  spec if_wait = advised_delays(shift, settled + [wait], max_delay)
  claim is_to_come(shift, settled.size, least_delay(shift, settled), longest, handoffs[at])
  claim advised_delays(shift, settled, wait)
    == if is_awaited(shift, if_leave, settled.size, wait)
        and is_chosen(shift, if_wait, if_leave, wait - least_delay(shift, settled) <= shift.grace) {
          if_wait
        } else {
          if_leave
        }

  if tried < wait { skip_minutes(shift, settled, tried, wait - 1) }
}

// ## Comparisons

spec fn goes_on_from(shift: Shift, timetable: Timetable, settled: Starts) -> Bool {
  settled.delays.size < shift.runs.size
    and are_right(shift, settled)
    and is_timetable_of(shift, timetable)
    and timetable.delays[..settled.delays.size] == settled.delays
}

// No earlier run can have taken the bags of a threatened handoff.
proof fn taken_if_there(shift: Shift, earlier: [Int], delays: [Int], handoff: Handoff) {
  require are_starts_rising(shift, earlier),
    earlier.size < shift.runs.size,
    delays.size == shift.runs.size
  require every i, delay in earlier { delays[i] == delay }
  require handoff.run <= earlier.size,
    wait_for(shift, earlier.size, handoff) > least_delay(shift, earlier)
  claim (taker(shift, delays, handoff, shift.runs.size) == some(earlier.size))
    == (delays[earlier.size] >= wait_for(shift, earlier.size, handoff))
}

// ## The forecast follows the advice

// Settling more runs as they're advised doesn't change the advice for the rest.
proof fn advice_holds_later(shift: Shift, settled: [Int], longest: Int, count: Int) {
  require settled.size < count <= shift.runs.size
  decreases (shift.runs.size - settled.size, max(longest, 0))

  spec delays = advised_delays(shift, settled, longest)
  claim advised_delays(shift, delays[..count], max_delay) == delays

  least = least_delay(shift, settled)
  next = settled + [max(least, longest)]
  if longest > least and delays == advised_delays(shift, settled, longest - 1) {
    advice_holds_later(shift, settled, longest - 1, count)
  } else {
    if count > next.size { advice_holds_later(shift, next, max_delay, count) }
  }
}

// Each winner beat the one before, so the last beats them all. If the first wait after `shorter` is
// beyond the grace, so are the rest, and each won by comparison. Otherwise none broke a limit.
proof fn beats_shorter_waits(shift: Shift, settled: [Int], shorter: Int, longer: Int) {
  require settled.size < shift.runs.size, are_starts_rising(shift, settled)
  require least_delay(shift, settled) <= shorter <= longer
  decreases longer - shorter

  spec is_within_grace = shorter + 1 - least_delay(shift, settled) <= shift.grace
  claim is_chosen(
    shift,
    advised_delays(shift, settled, longer),
    advised_delays(shift, settled, shorter),
    is_within_grace,
  )

  (best, first) = (advised_delays(shift, settled, longer), advised_delays(shift, settled, shorter))
  if shorter < longer {
    beats_shorter_waits(shift, settled, shorter, longer - 1)
    previous = advised_delays(shift, settled, longer - 1)
    if best != previous and not is_within_grace {
      choices.preference_carries_over(
        shift.orders,
        deliveries_under(shift, best),
        deliveries_under(shift, previous),
        deliveries_under(shift, first),
      )
    }
  }
}

// If a run doesn't wait this long in the end, then this wait lost, and so did all longer ones.
proof fn longer_waits_lost(shift: Shift, settled: [Int], wait: Int, longest: Int) {
  require settled.size < shift.runs.size, least_delay(shift, settled) < wait <= longest
  require is_awaited(shift, advised_delays(shift, settled, longest), settled.size, wait)
  require advised_delays(shift, settled, longest)[settled.size] < wait
  decreases longest - wait
  claim advised_delays(shift, settled, longest) == advised_delays(shift, settled, wait - 1)
  claim not is_chosen(
    shift,
    advised_delays(shift, settled + [wait], max_delay),
    advised_delays(shift, settled, wait - 1),
    wait - least_delay(shift, settled) <= shift.grace,
  )

  if wait < longest { longer_waits_lost(shift, settled, wait, longest - 1) }
}

proof fn fair_advice_is_followed(shift: Shift, forecast: Timetable, comparison: Comparison) {
  require is_timetable_of(shift, forecast), forecast.delays == advised_delays(shift, [], max_delay)
  require is_fair(shift, forecast, comparison)
  claim is_followed(forecast, comparison)

  run = comparison.run
  prove is_threatened(shift, forecast, run, comparison.handoff)
  handoff = shift.handoffs[comparison.handoff]
  (earlier, wait) = (forecast.delays[..run], wait_for(shift, run, handoff))
  if run > 0 { advice_holds_later(shift, [], max_delay, run) }
  prove are_starts_rising(shift, earlier) and wait <= max_delay
  if forecast.delays[run] >= wait {
    beats_shorter_waits(shift, earlier, wait - 1, max_delay)
  } else {
    longer_waits_lost(shift, earlier, wait, max_delay)
  }
}

// ## Runs that have gone

proof fn no_wait_is_tried(shift: Shift, settled: [Int], longest: Int) {
  require settled.size < shift.runs.size, settled.size < shift.gone
  decreases max(longest, 0)
  claim advised_delays(shift, settled, longest)
    == advised_delays(shift, settled + [least_delay(shift, settled)], max_delay)

  if longest > least_delay(shift, settled) { no_wait_is_tried(shift, settled, longest - 1) }
}

proof fn gone_run_never_waits(shift: Shift, run: Int) {
  require 0 <= run < shift.runs.size, run < shift.gone

  spec delays = advised_delays(shift, [], max_delay)
  claim delays[run] == least_delay(shift, delays[..run])

  if run > 0 { advice_holds_later(shift, [], max_delay, run) }
  no_wait_is_tried(shift, delays[..run], max_delay)
}

// Once a run's start is settled, reporting it changes no later run's advice.
proof fn report_keeps_later_advice(
  after: Shift,
  shift: Shift,
  at: Int,
  settled: [Int],
  longest: Int,
) {
  require 0 <= at < settled.size <= shift.runs.size, has_report_added(after, shift, at, settled[at])
  require after.gone == max(shift.gone, at + 1)
  decreases (shift.runs.size - settled.size, max(longest, 0))
  claim advised_delays(after, settled, longest) == advised_delays(shift, settled, longest)

  run = settled.size
  if run < shift.runs.size {
    report_keeps_times(after, shift, at, settled[at], settled)
    least = least_delay(shift, settled)
    report_keeps_later_advice(after, shift, at, settled + [max(least, longest)], max_delay)
    if longest > least {
      report_keeps_later_advice(after, shift, at, settled, longest - 1)
      if_leave = advised_delays(shift, settled, longest - 1)
      if_wait = advised_delays(shift, settled + [longest], max_delay)
      report_keeps_times(after, shift, at, settled[at], if_leave[..run + 1])
      prove is_awaited(after, if_leave, run, longest) == is_awaited(shift, if_leave, run, longest)
      report_keeps_times(after, shift, at, settled[at], if_leave)
      report_keeps_times(after, shift, at, settled[at], if_wait)
      is_near = longest - least <= shift.grace
      prove is_chosen(after, if_wait, if_leave, is_near)
        == is_chosen(shift, if_wait, if_leave, is_near)
    }
  }
}

// The first `count` runs, which have all gone, start as they were forecast to.
proof fn report_keeps_earlier_starts(after: Shift, shift: Shift, at: Int, count: Int) {
  spec delays = advised_delays(shift, [], max_delay)

  require 0 <= at < shift.runs.size, has_report_added(after, shift, at, delays[at])
  require at <= shift.gone, 0 <= count <= at + 1 <= after.gone

  claim advised_delays(after, [], max_delay) == advised_delays(after, delays[..count], max_delay)

  if count > 0 {
    run = count - 1
    report_keeps_earlier_starts(after, shift, at, run)
    report_keeps_times(after, shift, at, delays[at], delays[..run])
    if run > 0 { advice_holds_later(shift, [], max_delay, run) }
    if run < at { gone_run_never_waits(shift, run) }
    no_wait_is_tried(after, delays[..run], max_delay)
  }
}

// ## What must never happen

proof fn missed_bags_are_threatened(shift: Shift, waits: [Size?], timetable: Timetable, at: Int) {
  require is_timetable_of(shift, timetable), timetable.delays == delays_after(shift, waits)
  require 0 <= at < shift.handoffs.size, shift.handoffs[at].run < shift.runs.size

  spec handoff = shift.handoffs[at]
  claim handoff.is_left
    or timetable.pickups[at] == some(handoff.run)
    or handoff.run < shift.gone
    or is_threatened(shift, timetable, handoff.run, at)
  claim timetable.pickups[at] is not none
    or shift.runs.size <= shift.gone
    or is_threatened(shift, timetable, shift.runs.size - 1, at)

  first_delays(shift, waits, handoff.run)
}

proof fn advice_spoils_nothing(shift: Shift, settled: [Int], longest: Int) {
  decreases (max(shift.runs.size - settled.size, 0), max(longest, 0))
  claim choices.keeps_limits(
    shift.orders,
    deliveries_under(shift, advised_delays(shift, settled, longest)),
    deliveries_under(shift, without_waits(shift, settled)),
  )

  if settled.size < shift.runs.size {
    least = least_delay(shift, settled)
    if longest <= least {
      advice_spoils_nothing(shift, settled + [least], max_delay)
    } else {
      advice_spoils_nothing(shift, settled, longest - 1)
      (best, previous) =
        (advised_delays(shift, settled, longest), advised_delays(shift, settled, longest - 1))
      prove best == previous or is_chosen(shift, best, previous, longest - least <= shift.grace)
      prove choices.keeps_limits(
        shift.orders,
        deliveries_under(shift, best),
        deliveries_under(shift, previous),
      )
    }
  }
}

proof fn same_first_runs(shift: Shift, a: Timetable, b: Timetable, count: Int, at: Int) {
  require is_timetable_of(shift, a), is_timetable_of(shift, b)
  require 0 <= count <= shift.runs.size, 0 <= at < shift.orders.size
  require a.delays[..count] == b.delays[..count]
  claim has_same_start(shift, a, b, count, at)
}
