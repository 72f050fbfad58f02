// Which runs the search for a handoff's moves tries.
import server/db { Tx }
import ./access { Dispatcher }
import ./moves { HandoffToMove }
import ./plans { PlannedRun }
import ./runs { Minute }
import ./schedules
import ./times { Time, is_before }

const max_nearest = 20
const max_earlier = 10

// The candidates that are nearest the bags' expected arrival. One that's planned to start before
// `from` may be late, and so still be there, so the latest of those are tried too.
pub fn runs_to_try(
  dispatcher: Dispatcher,
  edit tx: Tx,
  handoff: HandoffToMove,
  from: Time?,
) -> List<PlannedRun> {
  arrival = expected_arrival(edit tx, handoff)
  var nearest = List<PlannedRun>(), earlier = List<PlannedRun>()
  for run in read_candidates(dispatcher, edit tx, handoff) {
    if is_before(run.starts_at, from) { earlier.push(run) } else { nearest.push(run) }
  }

  nearest.sort_by(run => ((run.starts_at.minute - arrival).abs(), run.id))
  earlier.sort_by(run => (-run.starts_at.minute, run.id))
  nearest.first_items(max_nearest) + earlier.first_items(max_earlier)
}

// Other scooters' runs that have a handoff at the same place, and that a move would be accepted
// for.
fn read_candidates(
  dispatcher: Dispatcher,
  edit tx: Tx,
  handoff: HandoffToMove,
) -> List<PlannedRun> {
  others = access.runs(dispatcher)
    .where("plan_id = {handoff.plan_id} and courier_id <> {handoff.scooter_id}")
  at_the_place = tx.all<PlannedRun>("""
    select * from {others}
    where exists (select 1 from {access.handoffs(dispatcher)}
      where handoff.scooter_run_id = run.id and handoff.place = {handoff.place})
    """)

  moves.accepted_runs(dispatcher, edit tx, handoff, at_the_place)
}

fn expected_arrival(edit tx: Tx, handoff: HandoffToMove) -> Minute {
  loaded = schedules.load(edit tx, handoff.plan_id, [handoff.scooter_id])
  found = loaded[0].shift.handoffs.first_where(each => each.id == handoff.id)
    else panic("it's this scooter's")
  found.arrival()
}
