// Couriers report delays, runs that have gone and bags that they've left, or a dispatcher does for
// them.
import error
import json { Json }
import server/db { Tx }
import server/http
import server/verbs { Verbs }
import ./access { Role, User }
import ./gone_runs
import ./plan_rows { ReportRow }
import ./plans { PlannedRun }
import ./runs { Delay, Report, with_report }
import ./times { Time }

pub fn add_routes(edit router: http.Router<Text>) {
  router.change("POST /runs/:id/delays", report_delay)
  router.change("PUT /handoffs/:id/left-behind", report_left_behind)
  router.change("DELETE /handoffs/:id/left-behind", withdraw_left_behind)
}

// ## Delays

// How many parts of one run can each have their own delay.
const max_reports = 20

// `from` is the planned time of the first thing that's late, and is the run's start if it's left
// out. `gone` says that the run has set off, since minutes alone can't tell a wait that's over from
// a delay that's to come.
data NewReport is Json { minutes: Delay, from: Time? = none, gone: Bool? = none }

// A report replaces what earlier ones said of the rest of the run, so one that's sent twice counts
// once, and a mistake can be corrected. But setting off is no news of a longer delay that's to
// come, so a report that says so keeps those.
fn report_delay(user: User, edit tx: Tx, id: Int, new: NewReport) {
  run = error.found(tx.find<PlannedRun>(access.visible_runs(user), id))
  from = new.from else run.starts_at
  error.check(
    run.includes(from),
    "from has to be within the run's planned times",
    code: "outside_run",
  )

  if new.gone is some(gone) { check_gone(user, edit tx, run, gone) }

  report = Report { from: from.minute, minutes: new.minutes }
  standing = reports_after(read_reports(user, edit tx, id), report, new.gone else false)
  save_reports(user, edit tx, id, report, standing)
  match new.gone {
    some(true) => gone_runs.record(:user(user), edit tx, run.plan_id, run.courier_id, run.starts_at)
    some(false) => gone_runs.take_back(user, edit tx, run)
    none => {}
  }
}

fn check_gone(user: User, edit tx: Tx, run: PlannedRun, gone: Bool) {
  role =
    tx.one<Role>("select role from {access.visible_accounts(user)} where id = {run.courier_id}")
  error.check(role is some(:scooter), "gone is only for a scooter's run", code: "not_a_scooter")
  if not gone { gone_runs.check_none_left(user, edit tx, run) }
}

// The reports that stand once a run has a new one. It fails if that one is refused.
fn reports_after(before: [Report], new: Report, gone: Bool) -> List<Report> {
  earlier = before.filter(report => report.from < new.from)
  if earlier.map(report => report.minutes).max() is some(most) and most > new.minutes {
    fail error.conflict(
      "the run was reported {most} minutes late before then, so correct that report first",
      code: "already_later",
    )
  }

  after = with_report(before, new, gone)
  if after.size > max_reports {
    fail error.conflict(
      if gone {
        "a run can have {max_reports} reports, so first replace some by reporting without gone"
      } else {
        "a run can have {max_reports} reports, so report from an earlier time"
      },
      code: "too_many_reports",
    )
  }

  after
}

fn read_reports(user: User, edit tx: Tx, run_id: Int) -> List<Report> {
  tx.all<ReportRow>("select * from {access.reports(:user(user))} where run_id = {run_id}")
    .map(row => row.report())
}

// Of the reports that stand, all but the new one are saved already.
fn save_reports(user: User, edit tx: Tx, run_id: Int, new: Report, standing: [Report]) {
  (reports, from) = (access.reports(:user(user)), Time { minute: new.from })
  kept = standing.map(report => Time { minute: report.from }).filter(time => time != from)
  tx.execute("delete from {reports} where run_id = {run_id} and from_at <> all({kept})")
  tx.execute(
    "insert into {reports} (run_id, from_at, minutes) values ({run_id}, {from}, {new.minutes})"
  )
}

// ## Bags that were left

data LeftBehind is Json { run_id: Int }

// Advice is worked out afresh from the latest reports. Without this, better news of the van could
// put the bags back on a run that has already gone.
fn report_left_behind(user: User, edit tx: Tx, id: Int, left: LeftBehind) {
  (pickups, visible) = (access.pickups(user), access.visible_runs(user))
  planned = error.found(
    tx.one<PlannedRun>(
      "select run.* from {pickups} join {visible} on run.id = scooter_run_id where handoff.id = {id}"
    )
  )
  run = tx.one<PlannedRun>("""
    select * from {visible}
    where id = {left.run_id} and plan_id = {planned.plan_id} and courier_id = {planned.courier_id}
      and starts_at >= {planned.starts_at}
    """)
    else fail error.bad_request(
      "run_id has to be the handoff's scooter run, or a later one of that courier in its plan",
      code: "wrong_run",
    )

  // Reports can come out of order, and an older one mustn't undo a newer.
  if tx.one<Int>("select id from {pickups} where id = {id} and left_by_start > {run.starts_at}")
      is not none {
    fail error.conflict(
      "a later run was reported to have left the bags, so take that back first",
      code: "left_by_later_run",
    )
  }

  tx.must_change("update {pickups} set left_by_start = {run.starts_at} where id = {id}")
}

fn withdraw_left_behind(user: User, edit tx: Tx, id: Int) {
  tx.must_change("update {access.pickups(user)} set left_by_start = null where id = {id}")
}
