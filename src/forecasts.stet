// The routes that forecast. Nothing that they work out is stored, so it can't go stale.
import error
import server/db { Tx }
import server/http
import server/verbs { Verbs }
import ./access { User }
import ./runs { Delay, start_delays }
import ./schedules
import ./views { ForecastView }

pub fn add_routes(edit router: http.Router<Text>) {
  router.query("GET /plans/:plan_id/couriers/:courier_id/forecast", show_forecast)
}

fn show_forecast(user: User, edit tx: Tx, plan_id: Int, courier_id: Int) -> ForecastView {
  _ = error.found(
    tx.one<Int>(
      "select id from {access.visible_runs(user)} where plan_id = {plan_id} and courier_id = {courier_id} limit 1"
    )
  )
  theirs = error.found(schedules.runs_of(edit tx, plan_id, [courier_id]).swap_remove(courier_id))
  delays = start_delays(theirs, List<Delay>.filled(theirs.size, 0))
  ForecastView { runs: List.filled_by(theirs.size, i => views.run_view(theirs[i], delays[i])) }
}
