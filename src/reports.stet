// Couriers report delays, or a dispatcher does for them.
import error
import json { Json }
import server/db { Tx }
import server/http
import server/verbs { Verbs }
import ./access { User }
import ./plans { PlannedRun }
import ./runs { Delay }
import ./times { Time }

pub fn add_routes(edit router: http.Router<Text>) {
  router.change("POST /runs/:id/delays", report_delay)
}

// How many parts of one run can each have their own delay.
const max_reports = 20

// `from` is the planned time of the first thing that's late, and is the run's start if it's left
// out.
data NewReport is Json { minutes: Delay, from: Time? = none }

// A report replaces what earlier ones said of the rest of the run, so one that's sent twice counts
// once, and a mistake can be corrected.
fn report_delay(user: User, edit tx: Tx, id: Int, new: NewReport) {
  run = error.found(tx.find<PlannedRun>(access.visible_runs(user), id))
  from = new.from else run.starts_at
  error.check(
    run.includes(from),
    "from has to be within the run's planned times",
    code: "outside_run",
  )

  reports = access.reports(user)
  kept = tx.all<Int>("select minutes from {reports} where run_id = {id} and from_at < {from}")
  if kept.max() is some(most) and most > new.minutes {
    fail error.conflict(
      "the run was reported {most} minutes late before then, so correct that report first",
      code: "already_later",
    )
  }

  if kept.size >= max_reports {
    fail error.conflict(
      "a run can have {max_reports} reports, so report from an earlier time",
      code: "too_many_reports",
    )
  }

  tx.execute("delete from {reports} where run_id = {id} and from_at >= {from}")
  tx.execute(
    "insert into {reports} (run_id, from_at, minutes) values ({id}, {from}, {new.minutes})"
  )
}
