// Dispatchers move a handoff to another run, of any scooter in its plan.
import error
import json { Json }
import sql { Row }
import server/db { Tx }
import server/http
import server/verbs { Verbs }
import ./access { Dispatcher }
import ./gone_runs
import ./handoffs
import ./plans { PlannedRun }
import ./quotas { Load }
import ./times { Time }

pub fn add_routes(edit router: http.Router<Text>) {
  router.change("PUT /handoffs/:id/scooter-run", move_handoff)
}

data NewRun is Json { run_id: Int }

// No order or bag is written. Their rides still count from the run that they were entered for,
// whose times the handoff keeps, since that run may now be removed.
fn move_handoff(dispatcher: Dispatcher, edit tx: Tx, id: Int, new: NewRun) {
  handoff = find_handoff(dispatcher, edit tx, id)
  if new.run_id == handoff.scooter_run_id { return }

  run = handoffs.find_run(dispatcher, edit tx, handoff.plan_id, new.run_id, :scooter)
  receivers = read_receivers(dispatcher, edit tx, handoff, [run.courier_id])
  if refusal(handoff, run, receivers[run.courier_id]) is some(reason) { fail reason.error() }

  // The report no longer counts for these bags, but its run has still gone.
  if handoff.left_by_start is some(start) {
    gone_runs.record(:dispatcher(dispatcher), edit tx, handoff.plan_id, handoff.scooter_id, start)
  }

  own = access.runs(dispatcher).where("id = {handoff.scooter_run_id}")
  tx.must_change("""
    update {access.handoffs(dispatcher)}
    set scooter_run_id = {run.id}, left_by_start = null,
      entered_start = coalesce(entered_start, (select starts_at from {own})),
      entered_end = coalesce(entered_end, (select ends_at from {own}))
    where id = {id}
    """)
}

// ## Which moves are accepted

pub data HandoffToMove is Row {
  id: Int,
  plan_id: Int,
  scooter_id: Int,
  scooter_run_id: Int,
  place: Text,
  arrives_at: Time,
  left_by_start: Time?,
  bags: Int,
}

pub fn find_handoff(dispatcher: Dispatcher, edit tx: Tx, id: Int) -> HandoffToMove {
  error.found(tx.one<HandoffToMove>("""
    select handoff.*, run.plan_id, run.courier_id as scooter_id, (
      select count(*) from {access.orders(dispatcher)} join {access.bags(dispatcher)} using (plan_id, reference)
      where handoff_id = {id}) as bags
    from {access.handoffs(dispatcher)} join {access.runs(dispatcher)} on run.id = scooter_run_id
    where handoff.id = {id}
    """))
}

// Those of some scooters' runs in the handoff's plan that a move would be accepted for.
pub fn accepted_runs(
  dispatcher: Dispatcher,
  edit tx: Tx,
  handoff: HandoffToMove,
  runs: [PlannedRun],
) -> List<PlannedRun> {
  courier_ids = Set.of(runs.map(run => run.courier_id)).keys()
  receivers = read_receivers(dispatcher, edit tx, handoff, courier_ids)
  runs.filter(run => refusal(handoff, run, receivers[run.courier_id]) is none)
}

// What decides whether a scooter can be given the handoff. Its load leaves that one out.
data Receiver is Row {
  load: Load,
  // The planned start of its last run that's reported to have gone, or to have left any bags.
  // `gone_runs.count_gone` finds the same for a forecast.
  last_gone: Time?,
}

// Each of the scooters has to have a run in the handoff's plan.
fn read_receivers(
  dispatcher: Dispatcher,
  edit tx: Tx,
  handoff: HandoffToMove,
  courier_ids: [Int],
) -> Map<Int, Receiver> {
  loads = quotas.loads(dispatcher, handoff.plan_id, courier_ids, moving: handoff.id)
  rows = tx.all<Receiver>("""
    select *, greatest(last_left, (
      select max(gone_run.starts_at) from {access.gone_runs(:dispatcher(dispatcher))}
      where gone_run.plan_id = {handoff.plan_id} and gone_run.courier_id = loads.courier_id)) as last_gone
    from (select * from {loads}) loads
    """)

  Map.of(rows, row => (row.load.courier_id, row))
}

type Refusal = arrives_too_late | run_has_gone | scooter_full

fn refusal(handoff: HandoffToMove, run: PlannedRun, receiver: Receiver) -> Refusal? {
  if run.starts_at.minute < handoff.arrives_at.minute { return :arrives_too_late }
  if gone_runs.has_gone(run.starts_at.minute, receiver.last_gone?.minute) { return :run_has_gone }

  if not receiver.load.has_room_for(handoff.bags) { return :scooter_full }

  none
}

fn Refusal.error(self) -> error.Error {
  match self {
    :arrives_too_late => error.bad_request(
      "the run is planned to start before the bags arrive",
      code: "arrives_too_late",
    )
    :run_has_gone => error.conflict(
      "that run, or a later one of its courier, is reported to have gone or left some bags",
      code: "run_has_gone",
    )
    :scooter_full => quotas.scooter_full()
  }
}
