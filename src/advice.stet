// Finds a shift's threatened handoffs, and compares waiting with leaving at each.
//
// What a choice costs depends on the choices after it. A later run that waits five minutes may save
// bags that would otherwise look lost either way. So both sides of a comparison follow the advice
// that later runs would then be given.
part proofs/advice

import ./choices { Verdict, advise, advises_waiting }
import ./runs { Delay, Minute, Report, max_delay, with_report }
import ./shifts {
  Handoff, Shift, Timetable, Waits, are_starts_rising, can_take, delays_after, deliveries_under,
  delivery_under, differs_in_reports, has_report_added, is_timetable_of, least_delay, next_delay,
  report_keeps_times, starts_keep_rising, taker, wait_for,
}

// The run at position `run` could start at `ready_at`, before the bags of `handoff` have arrived.
pub data Comparison {
  run: Size,
  handoff: Size,
  ready_at: Minute,
  if_wait: Timetable,
  if_leave: Timetable,
  verdict: Verdict,
}

// `timetable` is what happens if the courier follows all of the advice.
pub data Forecast { timetable: Timetable, comparisons: List<Comparison> }

pub fn forecast(shift: Shift) -> Forecast {
  // The search, for all that it skips and remembers, finds what trying every minute would.
  claim result.timetable.delays == advised_delays(shift, [], max_delay)
  claim is_timetable_of(shift, result.timetable)

  // No courier is forecast to start a run before finishing the previous one.
  claim every run, delay in result.timetable.delays {
    delay >= least_delay(shift, result.timetable.delays[..run])
  }

  // A run that has gone is never advised, and never forecast to wait.
  claim every comparison in result.comparisons { comparison.run >= shift.gone }
  claim every run, delay in result.timetable.delays {
    if run < shift.gone { delay == least_delay(shift, result.timetable.delays[..run]) }
  } by {
    if run < shift.gone { gone_run_never_waits(shift, run) }
  }

  // Waiting is never advised if it alone breaks a chilled bag's limit.
  claim every comparison in result.comparisons {
    if comparison.verdict.choice is :wait {
      choices.keeps_limits(
        shift.orders, comparison.if_wait.deliveries, comparison.if_leave.deliveries,
      )
    }
  }

  // Each verdict is the rule's own, for the two timetables that are shown with it.
  claim every comparison in result.comparisons { has_rules_verdict(shift, comparison) }

  // Bags that come within the grace are only left to save a chilled bag.
  claim every comparison in result.comparisons {
    if comes_within_grace(shift, comparison) and comparison.verdict.choice is :leave {
      not choices.keeps_limits(
        shift.orders, comparison.if_wait.deliveries, comparison.if_leave.deliveries,
      )
    }
  }

  // Each comparison is of a threatened handoff, and really sets waiting for it beside leaving.
  claim every comparison in result.comparisons { is_fair(shift, result.timetable, comparison) }

  // Every threatened handoff has one.
  claim every run in 0..shift.runs.size {
    every at in 0..shift.handoffs.size {
      if is_threatened(shift, result.timetable, run, at) { has_advice(result.comparisons, run, at) }
    }
  }

  // The forecast is just what's shown under each advised choice, so no two pieces of advice clash.
  claim every comparison in result.comparisons { is_followed(result.timetable, comparison) }

  // No bag misses its own run, or is stranded, without a word to the run that could have waited.
  claim every at, handoff in shift.handoffs {
    if handoff.run < shift.runs.size { is_taken_or_advised(shift, result, at) }
  }

  // Nor does it lie waiting for a later run, unless the last that goes before it comes was asked,
  // or has gone.
  claim every at in 0..shift.handoffs.size {
    every run in 0..shift.runs.size {
      if just_misses(shift, result.timetable, run, at) {
        run < shift.gone or has_advice(result.comparisons, run, at)
      }
    }
  }

  // Following the advice spoils no bag that would have been in time if the courier never waited.
  claim choices.keeps_limits(
    shift.orders,
    result.timetable.deliveries,
    deliveries_under(shift, without_waits(shift, [])),
  )

  var search = Search {}, comparisons = List<Comparison>()
  advised = search.complete(shift, Starts {})
  timetable = shift.timetable(advised.waits)
  for run in 0..shift.runs.size {
    proof first_delays(shift, advised.waits, run)
    comparisons.append(search.compare_all(shift, timetable, advised.first(run)))
  }

  prove every comparison in comparisons { is_followed(timetable, comparison) } by {
    fair_advice_is_followed(shift, timetable, comparison)
  }

  prove every at, handoff in shift.handoffs {
    if handoff.run < shift.runs.size {
      (handoff.is_left
          or timetable.pickups[at] == some(handoff.run)
          or handoff.run < shift.gone
          or is_threatened(shift, timetable, handoff.run, at))
        and (timetable.pickups[at] is not none
          or shift.runs.size <= shift.gone
          or is_threatened(shift, timetable, shift.runs.size - 1, at))
    }
  } by {
    missed_bags_are_threatened(shift, advised.waits, timetable, at)
  }

  proof advice_spoils_nothing(shift, [], max_delay)
  Forecast { timetable, comparisons }
}

// A courier who reports each run in turn as gone, with its forecast delay, changes no time in their
// forecast, whatever they had reported before. `after` is the shift once they've sent `sent` for
// the run at `at`, whose reports may then be read in any order.
pub proof fn reporting_gone_changes_nothing(shift: Shift, at: Size, sent: Report, after: Shift) {
  require at < shift.runs.size, at <= shift.gone, after.gone == max(shift.gone, at + 1)
  require sent.from == shift.runs[at].start,
    sent.minutes == advised_delays(shift, [], max_delay)[at]
  require differs_in_reports(after, shift, at)
  require is_permutation(after.runs[at].reports, with_report(shift.runs[at].reports, sent, true))
  claim if forecast(shift) returns at_first {
    if forecast(after) returns now { now.timetable == at_first.timetable }
  }

  delays = advised_delays(shift, [], max_delay)
  if at > 0 { advice_holds_later(shift, [], max_delay, at) }
  prove sent.minutes >= least_delay(shift, delays[..at])

  // The forecast delay is no less than what was reported for the start, so no delay is lost.
  prove has_report_added(after, shift, at, delays[at])
  report_keeps_earlier_starts(after, shift, at, at + 1)
  report_keeps_later_advice(after, shift, at, delays[..at + 1], max_delay)
  advice_holds_later(shift, [], max_delay, at + 1)
  report_keeps_times(after, shift, at, delays[at], delays)
}

// A comparison for each threatened handoff of the first run that isn't `settled`.
fn Search.compare_all(
  edit self,
  shift: Shift,
  advised: Timetable,
  settled: Starts,
) -> List<Comparison> {
  proved require is_memory_right(shift, @found) and goes_on_from(shift, advised, settled)
  claim is_memory_right(shift, @found)
  claim every comparison in result { is_fair(shift, advised, comparison) }
  claim every at in 0..shift.handoffs.size {
    if is_threatened(shift, advised, settled.delays.size, at) {
      has_advice(result, settled.delays.size, at)
    }
  }

  run = settled.delays.size
  ready_at = shift.runs[run].start + shift.next_delay(settled.delays, none)
  next_ready_at = next_start(shift, advised.delays, run)
  threats = still_to_come(shift, run, ready_at)
    .filter(at => may_wait(shift, run, next_ready_at, shift.handoffs[at]))
  var comparisons = List<Comparison>()
  for at, handoff in threats {
    invariant is_memory_right(shift, @found) and comparisons.size == at
    invariant every i, comparison in comparisons {
      comparison.run == run
        and comparison.handoff == threats[i]
        and is_fair(shift, advised, comparison)
    }

    comparisons.push(@compare(shift, advised, settled, ready_at, handoff))
  }

  comparisons
}

fn Search.compare(
  edit self,
  shift: Shift,
  advised: Timetable,
  settled: Starts,
  ready_at: Minute,
  handoff: Size,
) -> Comparison {
  proved require is_memory_right(shift, @found) and goes_on_from(shift, advised, settled)
  proved require is_threatened(shift, advised, settled.delays.size, handoff)
  proved require ready_at
    == shift.runs[settled.delays.size].start + least_delay(shift, settled.delays)
  claim is_memory_right(shift, @found)
  claim result.run == settled.delays.size
    and result.handoff == handoff
    and is_fair(shift, advised, result)

  run = settled.delays.size
  spec wait = wait_for(shift, run, shift.handoffs[handoff])

  // Leaving these bags needn't mean leaving those that come sooner, and a courier who waits for
  // later ones takes these too.
  arrival = shift.handoffs[handoff].arrival()
  sooner =
    still_to_come(shift, run, ready_at).filter(other => shift.handoffs[other].arrival() < arrival)
  if_leave = shift.timetable(@best_of(shift, settled, sooner, proof_only(wait - 1)).waits)
  if_wait = if advised.pickups[handoff] == some(run) {
    advised
  } else {
    shift.timetable(@complete(shift, settled.followed_by(shift, handoff)).waits)
  }

  proof taken_if_there(shift, settled.delays, if_wait.delays, shift.handoffs[handoff])
  proof taken_if_there(shift, settled.delays, advised.delays, shift.handoffs[handoff])
  prove if_leave.delays[..run] == advised.delays[..run]
    and if_wait.delays[..run] == advised.delays[..run]
  is_within_grace = arrival - ready_at <= shift.grace
  verdict = advise(shift.orders, if_wait.deliveries, if_leave.deliveries, is_within_grace)
  Comparison { run, handoff, ready_at, if_wait, if_leave, verdict }
}

// The handoffs that a run would miss by starting at `ready_at`, in order of arrival. They're its
// own, and any that an earlier run has left.
fn still_to_come(shift: Shift, run: Size, ready_at: Minute) -> List<Size> {
  require run < shift.runs.size
  claim lists_arrivals(shift, run, ready_at - shift.runs[run].start, max_delay, result)

  var found = List<Size>()
  for at, handoff in shift.handoffs {
    invariant every other in found {
      other < at and is_to_come(shift, run, ready_at - shift.runs[run].start, max_delay, other)
    }

    invariant every other in 0..at {
      if is_to_come(shift, run, ready_at - shift.runs[run].start, max_delay, other) {
        found.has(other)
      }
    }

    if handoff.run <= run and handoff.arrival() > ready_at { found.push(at) }
  }

  found.sorted_by(at => shift.handoffs[at].arrival())
}

// Bags that were left are no concern of this run's while the next could still wait for them.
fn may_wait(shift: Shift, run: Size, next_ready_at: Minute?, handoff: Handoff) -> Bool {
  if run < shift.gone or handoff.run > run { return false }
  if handoff.run == run and not handoff.is_left { return true }
  handoff.arrival() <= (next_ready_at else return true)
}

// The soonest that the run after this one could start, if there is one.
fn next_start(shift: Shift, delays: [Delay], run: Size) -> Minute? {
  require run < shift.runs.size, delays.size == shift.runs.size
  claim every handoff in shift.handoffs {
    may_wait(shift, run, result, handoff) == may_wait_for(shift, delays, run, handoff)
  }

  next = try shift.runs.get(run + 1)
  next.start + shift.next_delay(delays[..run + 1], none)
}

// The waits of a shift's first runs, and how late each of those then starts. The search keeps both,
// since working the delays out again would take most of its time.
data Starts { waits: Waits = [], delays: List<Delay> = [] }

fn Starts.first(self, count: Size) -> Starts {
  Starts { waits: @waits[..count], delays: @delays[..count] }
}

fn Starts.followed_by(self, shift: Shift, wait: Size?) -> Starts {
  Starts { waits: @waits + [wait], delays: @delays + [shift.next_delay(@delays, wait)] }
}

// The advice for the runs from some position on depends only on how late the one before started,
// which fixes the bags that are still to be taken, and on how soon this one can. Remembering it
// keeps the search from doubling with every run.
type Search { found: Map<(Size, Delay, Delay), Starts> = Map() }

// Adds the advised waits to those that are `settled` for the first runs.
// allow(may-not-terminate): each level settles one more run, and a shift has a few dozen at most.
fn Search.complete(edit self, shift: Shift, settled: Starts) -> Starts {
  proved require settled.delays.size <= shift.runs.size and are_right(shift, settled)
  proved require is_memory_right(shift, @found)
  claim is_memory_right(shift, @found)
  claim is_advised(shift, settled, max_delay, result)

  run = settled.delays.size
  if run == shift.runs.size { return copy settled }
  least = shift.next_delay(settled.delays, none)
  key = (run, settled.delays.last() else 0, least)
  if @found.get(key) is some(found) {
    proof memory_applies(shift, settled, found)
    return Starts {
      waits: settled.waits + found.waits[run..],
      delays: settled.delays + found.delays[run..],
    }
  }

  arrivals = still_to_come(shift, run, shift.runs[run].start + least)
  best = @best_of(shift, settled, arrivals, proof_only(max_delay))
  @found[key] = copy best
  best
}

// Like `complete`, if the next run may only wait for these handoffs, which are those that come
// within `longest` minutes. Each longer wait has to be chosen over the best of the shorter ones.
fn Search.best_of(
  edit self,
  shift: Shift,
  settled: Starts,
  handoffs: [Size],
  longest: ProofOnly<Int>,
) -> Starts {
  proved require settled.delays.size < shift.runs.size and are_right(shift, settled)
  proved require is_memory_right(shift, @found)
  proved require lists_arrivals(
    shift,
    settled.delays.size,
    least_delay(shift, settled.delays),
    longest,
    handoffs,
  )
  claim is_memory_right(shift, @found)
  claim is_advised(shift, settled, longest, result)

  run = settled.delays.size
  var best = @complete(shift, settled.followed_by(shift, none))
  proof all_are_tried(shift, settled.delays, handoffs, longest)
  if handoffs.is_empty() { return best }

  // The grace counts from the start without any wait, so one wait doesn't renew it for the next.
  ready_at = shift.runs[run].start + best.delays[run]
  var if_leave = shift.deliveries(best.delays), next_ready_at = next_start(shift, best.delays, run)
  for at, handoff in handoffs {
    invariant is_advised(shift, settled, tried_until(shift, settled.delays, handoffs, at), best)
    invariant if_leave == deliveries_under(shift, best.delays)
    invariant every other in shift.handoffs {
      may_wait(shift, run, next_ready_at, other) == may_wait_for(shift, best.delays, run, other)
    }

    proof one_more_wait(shift, settled.delays, handoffs, longest, at)

    // To wait for one handoff is to wait for all that come in its minute.
    arrival = shift.handoffs[handoff].arrival()
    is_asked = shift.handoffs.any(
      other => other.arrival() == arrival and may_wait(shift, run, next_ready_at, other)
    )
    if not is_asked { continue }

    waited = @complete(shift, settled.followed_by(shift, handoff))
    if_wait = shift.deliveries(waited.delays)
    if advise(shift.orders, if_wait, if_leave, arrival - ready_at <= shift.grace).choice is :wait {
      best = waited
      if_leave = if_wait
      next_ready_at = next_start(shift, best.delays, run)
    }
  }

  best
}

// ## What the advice has to be
// This tries every minute and remembers nothing.

// How late every run starts if the first ones are `settled`, the next waits until at most `longest`
// minutes after its planned start, and all of those that aren't settled follow their advice.
pub spec fn advised_delays(shift: Shift, settled: [Int], longest: Int) -> [Int] {
  decreases (max(shift.runs.size - settled.size, 0), max(longest, 0))
  claim result.size == max(settled.size, shift.runs.size)
  claim every i, delay in settled { result[i] == delay }
  claim if settled.size < shift.runs.size {
    least_delay(shift, settled) <= result[settled.size] <= max(least_delay(shift, settled), longest)
  }

  claim if are_starts_rising(shift, settled) { are_starts_rising(shift, result) }

  run = settled.size
  if run >= shift.runs.size { return settled }
  least = least_delay(shift, settled)
  proof starts_keep_rising(shift, settled, max(least, longest))
  if longest <= least { return advised_delays(shift, settled + [least], max_delay) }
  if_leave = advised_delays(shift, settled, longest - 1)
  if not is_awaited(shift, if_leave, run, longest) { return if_leave }
  if_wait = advised_delays(shift, settled + [longest], max_delay)
  if is_chosen(shift, if_wait, if_leave, longest - least <= shift.grace) {
    if_wait
  } else {
    if_leave
  }
}

// A run that hasn't gone may wait for its own bags. It may wait for those that an earlier run left
// if, with these delays, no later run could start before they arrive.
pub spec fn may_wait_for(shift: Shift, delays: [Int], run: Int, handoff: Handoff) -> Bool {
  shift.gone <= run
    and handoff.run <= run < delays.size
    and ((handoff.run == run and not handoff.is_left)
      or wait_for(shift, run + 1, handoff) <= least_delay(shift, delays[..run + 1]))
}

// Whether such bags arrive this many minutes after the run's planned start.
spec fn is_awaited(shift: Shift, delays: [Int], run: Int, minutes: Int) -> Bool {
  any handoff in shift.handoffs {
    may_wait_for(shift, delays, run, handoff) and wait_for(shift, run, handoff) == minutes
  }
}

spec fn is_chosen(shift: Shift, if_wait: [Int], if_leave: [Int], is_within_grace: Bool) -> Bool {
  opaque
  advises_waiting(
    shift.orders,
    deliveries_under(shift, if_wait),
    deliveries_under(shift, if_leave),
    is_within_grace,
  )
}

// Whether a run could start before some bags arrive, if the earlier runs go as forecast.
pub spec fn is_threatened(shift: Shift, forecast: Timetable, run: Int, at: Int) -> Bool {
  0 <= run < forecast.delays.size
    and shift.handoffs.get(at) is some(handoff)
    and may_wait_for(shift, forecast.delays, run, handoff)
    and wait_for(shift, run, handoff) > least_delay(shift, forecast.delays[..run])
}

pub spec fn has_advice(comparisons: [Comparison], run: Int, handoff: Int) -> Bool {
  any comparison in comparisons { comparison.run == run and comparison.handoff == handoff }
}

pub spec fn is_fair(shift: Shift, forecast: Timetable, comparison: Comparison) -> Bool {
  opaque
  Comparison { run, handoff, ready_at, if_wait, if_leave, verdict: _ } = comparison
  if not is_threatened(shift, forecast, run, handoff) { return false }
  (earlier, wait) = (forecast.delays[..run], wait_for(shift, run, shift.handoffs[handoff]))
  ready_at == shift.runs[run].start + least_delay(shift, earlier)
    and is_timetable_of(shift, if_wait)
    and is_timetable_of(shift, if_leave)
    // The earlier runs go as forecast either way.
    and if_wait.delays[..run] == earlier
    and if_leave.delays[..run] == earlier
    // In one the run takes the bags, and in the other it has gone before they arrive.
    and if_wait.pickups[handoff] == some(run)
    and if_leave.delays[run] < wait
    and if_leave.pickups[handoff] != some(run)
    // Otherwise both follow the advice.
    and if_leave.delays == advised_delays(shift, earlier, wait - 1)
    and (if forecast.delays[run] >= wait {
      if_wait == forecast
    } else {
      if_wait.delays == advised_delays(shift, earlier + [wait], max_delay)
    })
    and has_rules_verdict(shift, comparison)
}

pub spec fn has_rules_verdict(shift: Shift, comparison: Comparison) -> Bool {
  (if_wait, if_leave) = (comparison.if_wait.deliveries, comparison.if_leave.deliveries)
  is_near = comes_within_grace(shift, comparison)
  comparison.verdict.reason == choices.advised_reason(shift.orders, if_wait, if_leave, is_near)
    and (comparison.verdict.choice is :wait)
      == advises_waiting(shift.orders, if_wait, if_leave, is_near)
}

spec fn comes_within_grace(shift: Shift, comparison: Comparison) -> Bool {
  shift.handoffs.get(comparison.handoff) is some(handoff)
    and handoff.planned + handoff.delay <= comparison.ready_at + shift.grace
}

pub spec fn is_followed(forecast: Timetable, comparison: Comparison) -> Bool {
  is_wait = comparison.verdict.choice is :wait
  forecast == (if is_wait { comparison.if_wait } else { comparison.if_leave })
    and is_wait
      == (forecast.pickups.get(comparison.handoff) is some(some(run)) and run == comparison.run)
}

pub spec fn is_taken_or_advised(shift: Shift, forecast: Forecast, at: Int) -> Bool {
  handoff = shift.handoffs.get(at) else return false
  pickup = forecast.timetable.pickups.get(at) else return false
  (handoff.is_left
      or pickup == some(handoff.run)
      or handoff.run < shift.gone
      or has_advice(forecast.comparisons, handoff.run, at))
    and (pickup is not none
      or shift.runs.size <= shift.gone
      or has_advice(forecast.comparisons, shift.runs.size - 1, at))
}

// Whether a run goes without some bags, and they're there before the next could start.
pub spec fn just_misses(shift: Shift, forecast: Timetable, run: Int, at: Int) -> Bool {
  shift.handoffs.get(at) is some(handoff)
    and handoff.run <= run < forecast.delays.size
    and forecast.delays[run] < wait_for(shift, run, handoff)
    and wait_for(shift, run + 1, handoff) <= least_delay(shift, forecast.delays[..run + 1])
}

// How late every run starts if none waits after the `settled` ones.
pub spec fn without_waits(shift: Shift, settled: [Int]) -> [Int] {
  decreases max(shift.runs.size - settled.size, 0)

  if settled.size >= shift.runs.size { return settled }
  without_waits(shift, settled + [least_delay(shift, settled)])
}

// An order that goes with an earlier run fares as forecast, whichever choice is made.
pub proof fn earlier_orders_are_unaffected(
  shift: Shift,
  forecast: Timetable,
  comparison: Comparison,
  at: Int,
) {
  require is_timetable_of(shift, forecast), is_fair(shift, forecast, comparison)
  require 0 <= at < shift.orders.size
  claim has_same_start(shift, comparison.if_wait, forecast, comparison.run, at)
  claim has_same_start(shift, comparison.if_leave, forecast, comparison.run, at)

  // Each side starts the earlier runs as the forecast does.
  same_first_runs(shift, comparison.if_wait, forecast, comparison.run, at)
  same_first_runs(shift, comparison.if_leave, forecast, comparison.run, at)
}

// If one of the first `count` runs takes an order in either timetable, it does in both, as soon.
pub spec fn has_same_start(shift: Shift, a: Timetable, b: Timetable, count: Int, at: Int) -> Bool {
  order = shift.orders.get(at) else return false
  (in_a, in_b) = (a.pickups.get(order.handoff), b.pickups.get(order.handoff))
  if (in_a is some(some(run)) and run < count) or (in_b is some(some(other)) and other < count) {
    in_a == in_b and a.deliveries.get(at) == b.deliveries.get(at)
  } else {
    true
  }
}
