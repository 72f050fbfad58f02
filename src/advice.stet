// Finds a shift's threatened handoffs, and compares waiting with leaving at each.
//
// What a choice costs depends on the choices after it. A later run that waits five minutes may save
// bags that would otherwise look lost either way. So both sides of a comparison follow the advice
// that later runs would then be given.
import ./choices { Verdict, choose }
import ./runs { Delay, Minute }
import ./shifts { Shift, Timetable, Waits }

// The run at position `run` could start at `ready_at`, before the bags of `handoff` have arrived.
pub data Comparison {
  run: Size,
  handoff: Size,
  ready_at: Minute,
  if_wait: Timetable,
  if_leave: Timetable,
  verdict: Verdict,
}

// `timetable` is what happens if the courier follows all of the advice.
pub data Forecast { timetable: Timetable, comparisons: List<Comparison> }

pub fn forecast(shift: Shift) -> Forecast {
  // Waiting is never advised if it alone breaks a chilled bag's limit.
  claim every comparison in result.comparisons {
    if comparison.verdict.choice is :wait {
      choices.keeps_limits(
        shift.orders, comparison.if_wait.deliveries, comparison.if_leave.deliveries,
      )
    }
  }

  // Each verdict is the rule's own, for the two timetables that are shown with it.
  claim every comparison in result.comparisons {
    comparison.verdict
      == choose(shift.orders, comparison.if_wait.deliveries, comparison.if_leave.deliveries)
  }

  var search = Search {}, comparisons = List<Comparison>()
  advised = search.complete(shift, [])
  timetable = shift.timetable(advised)
  for run in 0..shift.runs.size {
    settled = advised[..run]
    ready_at = shift.runs[run].start + without_more_waits(shift, settled).delays[run]
    threats = threatened(shift, run, ready_at)
    for handoff in threats {
      // Leaving these bags needn't mean leaving those that come sooner, and a courier who waits for
      // later ones takes these too.
      arrival = shift.handoffs[handoff].arrival()
      sooner = threats.filter(other => shift.handoffs[other].arrival() < arrival)
      if_leave = shift.timetable(search.best_of(shift, settled, sooner))
      if_wait = if timetable.pickups[handoff] == some(run) {
        timetable
      } else {
        shift.timetable(search.complete(shift, followed_by(settled, handoff)))
      }

      verdict = choose(shift.orders, if_wait.deliveries, if_leave.deliveries)
      comparisons.push(Comparison { run, handoff, ready_at, if_wait, if_leave, verdict })
    }
  }

  Forecast { timetable, comparisons }
}

// The handoffs that a run would miss by starting at `ready_at`, in order of arrival. They're its
// own, and any earlier run's whose bags come in its turn, which lasts until the next run's planned
// start.
fn threatened(shift: Shift, run: Size, ready_at: Minute) -> List<Size> {
  var found = List<Size>()
  for at, handoff in shift.handoffs {
    is_in_turn = run + 1 == shift.runs.size or handoff.arrival() <= shift.runs[run + 1].start
    is_its_job = handoff.run == run or (handoff.run < run and is_in_turn)
    if is_its_job and handoff.arrival() > ready_at { found.push(at) }
  }

  found.sorted_by(at => shift.handoffs[at].arrival())
}

// The advice for the runs from some position on depends only on how late the one before started,
// since that fixes both when the courier is free and which bags are still to be taken. Remembering
// it keeps the search from doubling with every run.
type Search { endings: Map<(Size, Delay), Waits> = Map() }

// Adds the advised waits to those that are `settled` for the first runs.
// allow(may-not-terminate): each level settles one more run, and a shift has a few dozen at most.
fn Search.complete(edit self, shift: Shift, settled: [Size?]) -> Waits {
  run = settled.size
  if run == shift.runs.size { return copy settled }
  delays = without_more_waits(shift, settled).delays
  key = (run, if run == 0 { 0 } else { delays[run - 1] })
  if @endings.get(key) is some(ending) { return settled + ending }
  best = @best_of(shift, settled, threatened(shift, run, shift.runs[run].start + delays[run]))
  @endings[key] = copy best[run..]
  best
}

// Like `complete`, if the next run may only wait for these handoffs. Each longer wait has to be
// chosen over the best of the shorter ones.
fn Search.best_of(edit self, shift: Shift, settled: [Size?], handoffs: [Size]) -> Waits {
  var best = @complete(shift, followed_by(settled, none))
  if handoffs.is_empty() { return best }
  var if_leave = shift.timetable(best)
  for handoff in handoffs {
    waits = @complete(shift, followed_by(settled, handoff))
    if_wait = shift.timetable(waits)
    if choose(shift.orders, if_wait.deliveries, if_leave.deliveries).choice is :wait {
      best = waits
      if_leave = if_wait
    }
  }

  best
}

fn followed_by(settled: [Size?], wait: Size?) -> Waits { settled + [wait] }

fn without_more_waits(shift: Shift, settled: [Size?]) -> Timetable {
  var waits: Waits = copy settled
  waits.grow_to(shift.runs.size, none)
  shift.timetable(waits)
}
