// Which of a scooter's runs have gone. Each report of that is kept as the run's planned start, and
// covers all of its courier's runs in the plan that are planned to start by then. There are two
// kinds:
// - A row of gone_run is a report with `"gone": true`, or one of left bags that a move made final.
// - A handoff's left_by_start is a report of left bags that still stands.
import error
import server/db { Tx }
import ./access { Caller, User }
import ./plan_rows { GoneRow, HandoffRow }
import ./plans { PlannedRun }
import ./runs { Minute, Run, are_in_order }
import ./schedules { Stop }
import ./times { Time }

// ## Saving it

pub fn record(caller: Caller, edit tx: Tx, plan_id: Int, courier_id: Int, starts_at: Time) {
  tx.execute("""
    insert into {access.gone_runs(caller)} (plan_id, courier_id, starts_at)
    values ({plan_id}, {courier_id}, {starts_at}) on conflict do nothing
    """)
}

// A later run can only have gone if this one has, so its reports are taken back too.
pub fn take_back(user: User, edit tx: Tx, run: PlannedRun) {
  tx.execute("""
    delete from {access.gone_runs(:user(user))}
    where plan_id = {run.plan_id} and courier_id = {run.courier_id} and starts_at >= {run.starts_at}
    """)
}

// It can't be taken back while a standing report of left bags says the same.
pub fn check_none_left(user: User, edit tx: Tx, run: PlannedRun) {
  left = tx.one<Int>("""
    select handoff.id from {access.pickups(user)} join {access.visible_runs(user)} on run.id = scooter_run_id
    where plan_id = {run.plan_id} and courier_id = {run.courier_id} and left_by_start >= {run.starts_at}
    order by handoff.id limit 1
    """)

  if left is some(id) {
    fail error.conflict(
      "this run or a later one is reported to have left handoff {id}, so take that back first",
      code: "run_has_gone",
    )
  }
}

// ## Deciding it

// `last_gone` is the latest start in the courier's reports of either kind. A forecast finds that
// with `count_gone`, in rows that may be those of a trial move. A move finds it in SQL, with
// `moves.read_receivers`, so that a search needn't read every candidate's rows. A change to one
// needs the same in the other.
pub fn has_gone(start: Minute, last_gone: Minute?) -> Bool {
  last_gone is some(last) and start <= last
}

// How many of a courier's first runs have gone.
pub fn count_gone(courier_id: Int, theirs: [Run], rows: [GoneRow], pickups: [Stop]) -> Size {
  require are_in_order(theirs)
  claim are_gone(result, courier_id, theirs, rows, pickups)

  reported = rows.filter(row => row.courier_id == courier_id).map(row => row.starts_at.minute)
    + pickups.filter_map(stop => stop.row.left_by_start?.minute)
  last = reported.max()
  theirs.find_where(run => not has_gone(run.start, last)) else theirs.size
}

// ## Which runs have to count as gone

// Whether a courier's run that's planned for `start`, or a later one, is reported to have gone.
pub spec fn is_reported_gone(rows: [GoneRow], courier_id: Int, start: Int) -> Bool {
  any row in rows {
    row.courier_id == courier_id and start <= row.starts_at.minute
  }
}

// Whether such a run is reported to have left these bags.
pub spec fn is_left_since(row: HandoffRow, start: Int) -> Bool {
  row.left_by_start is some(left) and start <= left.minute
}

// Whether just the first `count` of a courier's runs have gone.
pub spec fn are_gone(count: Int, id: Int, theirs: [Run], rows: [GoneRow], pickups: [Stop]) -> Bool {
  every at, run in theirs {
    (at < count)
      == (is_reported_gone(rows, id, run.start)
        or any stop in pickups { is_left_since(stop.row, run.start) })
  }
}
