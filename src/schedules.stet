// Reads what's been planned and reported into the values that a forecast is made from.
import sql { Row }
import server/db { Tx }
import ./access
import ./plans { PlannedRun }
import ./runs { Delay, Report, Run }
import ./times { Time }

data ReportRow is Row { run_id: Int, from_at: Time, minutes: Delay }

// Each courier's runs in a plan, in order. A courier who has none is left out.
pub fn runs_of(edit tx: Tx, plan_id: Int, courier_ids: [Int]) -> Map<Int, List<Run>> {
  theirs = access.all_runs().where("plan_id = {plan_id} and courier_id = any({courier_ids})")
  var reports = Map<Int, List<Report>>(), found = Map<Int, List<Run>>()
  for row in tx.all<ReportRow>(
    "select * from {access.all_reports()} where run_id in (select run.id from {theirs})"
  ) {
    reports.get_or_insert(row.run_id, [])
      .push(Report { from: row.from_at.minute, minutes: row.minutes })
  }

  for row in tx.all<PlannedRun>("select * from {theirs} order by starts_at") {
    run = Run {
      id: row.id,
      start: row.starts_at.minute,
      end: row.ends_at.minute,
      reports: reports.swap_remove(row.id) else [],
    }

    found.get_or_insert(row.courier_id, []).push(run)
  }

  found
}
