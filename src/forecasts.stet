// The routes that forecast. Nothing that they work out is stored, so it can't go stale. Each reads
// one snapshot, and gives its connection back before it computes.
import error
import json
import server/db
import server/http
import server/verbs { Verbs }
import ./access { Dispatcher, User }
import ./plans { Plan }
import ./schedules
import ./views

pub fn add_routes(edit router: http.Router<Text>) {
  // At the quotas, these compute for longer than a request usually may. They also hold up to 200 MB
  // of JSON, which is copied as it grows, beside the values that it's written from.
  router.with(http.Options { slow: :finish, memory: 1 << 30 }, group => {
    group.read("GET /plans/:plan_id/couriers/:courier_id/forecast", show_forecast)
    group.read("GET /plans/:plan_id/advice", list_advice)
    group.read("GET /plans/:plan_id/harm", list_harm)
  })
}

fn show_forecast(
  user: User,
  request: http.Request,
  plan_id: Int,
  courier_id: Int,
) -> http.Response {
  loaded = db.snapshot(tx => {
    theirs = access.visible_runs(user).where("plan_id = {plan_id} and courier_id = {courier_id}")
    _ = error.found(tx.one<Int>("select id from {theirs} limit 1"))
    schedules.load(edit tx, plan_id, [courier_id])
  })

  http.json(200, request.compute(() => json.encode(views.forecast_view(loaded[0]))))
}

// These keep one page of advice or harm to a bounded amount of work.
const max_couriers = 50
const max_lines = 5_000

type CourierCount = Int where 1 <= it <= max_couriers

// A page covers up to `limit` couriers, whose ids are above `after`.
data PageQuery is http.Query { after: Int = 0, limit: CourierCount = max_couriers }

fn list_advice(
  dispatcher: Dispatcher,
  request: http.Request,
  plan_id: Int,
  query: PageQuery,
) -> http.Response {
  (loaded, has_more) = db.snapshot(tx => {
    _ = error.found(tx.find<Plan>(access.plans(dispatcher), plan_id))
    ids = schedules.fed_by_late_vans(edit tx, plan_id, query.after, query.limit + 1)
    (schedules.load(edit tx, plan_id, ids.first_items(query.limit)), ids.size > query.limit)
  })

  http.json(200, request.compute(() => json.encode(views.advice_page(loaded, has_more, max_lines))))
}

fn list_harm(
  dispatcher: Dispatcher,
  request: http.Request,
  plan_id: Int,
  query: PageQuery,
) -> http.Response {
  (loaded, has_more) = db.snapshot(tx => {
    _ = error.found(tx.find<Plan>(access.plans(dispatcher), plan_id))
    ids = schedules.with_orders(edit tx, plan_id, query.after, query.limit + 1)
    (schedules.load(edit tx, plan_id, ids.first_items(query.limit)), ids.size > query.limit)
  })

  http.json(200, request.compute(() => json.encode(views.harm_page(loaded, has_more, max_lines))))
}
