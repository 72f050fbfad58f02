// The routes that forecast. Nothing that they work out is stored, so it can't go stale. Each reads
// one snapshot, and gives its connection back before it computes.
import error
import json
import server/db
import server/http
import server/verbs { Verbs }
import ./access { User }
import ./schedules
import ./views

pub fn add_routes(edit router: http.Router<Text>) {
  router.read("GET /plans/:plan_id/couriers/:courier_id/forecast", show_forecast)
}

fn show_forecast(
  user: User,
  request: http.Request,
  plan_id: Int,
  courier_id: Int,
) -> http.Response {
  loaded = db.snapshot(tx => {
    theirs = access.visible_runs(user).where("plan_id = {plan_id} and courier_id = {courier_id}")
    _ = error.found(tx.one<Int>("select id from {theirs} limit 1"))
    schedules.load(edit tx, plan_id, [courier_id])
  })

  http.json(200, request.compute(() => json.encode(views.forecast_view(loaded[0]))))
}
