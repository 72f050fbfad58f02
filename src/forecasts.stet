// The routes that forecast. Nothing that they work out is stored, so it can't go stale. Each reads
// one snapshot, and gives its connection back before it computes.
import error
import json
import server/db
import server/http
import server/verbs { Verbs }
import ./access { Dispatcher, User }
import ./candidates { runs_to_try }
import ./move_search { find_moves }
import ./moves
import ./pages { PageQuery, max_lines }
import ./plan_rows
import ./schedules
import ./times { Time }
import ./views

pub fn add_routes(edit router: http.Router<Text>) {
  // At the quotas, these compute for longer than a request usually may. They also hold up to 200 MB
  // of JSON, which is copied as it grows, beside the values that it's written from.
  router.with(http.Options { slow: :finish, memory: 1 << 30 }, group => {
    group.read("GET /plans/:plan_id/couriers/:courier_id/forecast", show_forecast)

    // These make up to 62 forecasts, and with long rides moved onto short runs, one can take 2 s.
    group.with(http.Options { time_limit: 5m }, lists => {
      lists.read("GET /plans/:plan_id/advice", list_advice)
      lists.read("GET /plans/:plan_id/harm", list_harm)
      lists.read("GET /handoffs/:id/moves", list_moves)
    })
  })
}

fn show_forecast(
  user: User,
  request: http.Request,
  plan_id: Int,
  courier_id: Int,
) -> http.Response {
  loaded = db.snapshot(tx => {
    theirs = access.visible_runs(user).where("plan_id = {plan_id} and courier_id = {courier_id}")
    _ = error.found(tx.one<Int>("select id from {theirs} limit 1"))
    schedules.load(edit tx, plan_id, [courier_id])
  })

  http.json(200, request.compute(() => json.encode(views.forecast_view(loaded[0]))))
}

fn list_advice(
  dispatcher: Dispatcher,
  request: http.Request,
  plan_id: Int,
  query: PageQuery,
) -> http.Response {
  (loaded, has_more) = pages.load(dispatcher, plan_id, query, :fed_by_late_vans)
  http.json(200, request.compute(() => json.encode(views.advice_page(loaded, has_more, max_lines))))
}

fn list_harm(
  dispatcher: Dispatcher,
  request: http.Request,
  plan_id: Int,
  query: PageQuery,
) -> http.Response {
  (loaded, has_more) = pages.load(dispatcher, plan_id, query, :with_orders)
  http.json(200, request.compute(() => json.encode(views.harm_page(loaded, has_more, max_lines))))
}

// `from` leaves out the runs that are forecast to start before it, with the move or without.
data MoveQuery is http.Query { from: Time? = none }

fn list_moves(
  dispatcher: Dispatcher,
  request: http.Request,
  id: Int,
  query: MoveQuery,
) -> http.Response {
  (rows, giver_id, tried) = db.snapshot(tx => {
    handoff = moves.find_handoff(dispatcher, edit tx, id)
    chosen = runs_to_try(dispatcher, edit tx, handoff, query.from)
    ids = [handoff.scooter_id] + chosen.map(run => run.courier_id)
    (plan_rows.read_rows(edit tx, handoff.plan_id, ids), handoff.scooter_id, chosen)
  })

  http.json(
    200,
    request.compute(() => json.encode(find_moves(rows, id, giver_id, tried, query.from))),
  )
}
