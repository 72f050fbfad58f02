// The requests that the scenes send. Each `add_` has to be accepted, and gives what it added.
import json { Json }
import server/scenarios { Reply, TestClient, as_user }

// A time of day, such as "10:30", as it's sent and shown.
pub fn at(clock: Str) -> Text { "2027-03-01T{clock}:00+03:00" }

// ## Accounts

pub const admin_token: Str = "the admin's token for tests"

pub data Person { id: Int, client: TestClient }

pub fn with_token(name: Str, token: Str) -> TestClient {
  as_user(name).with_header("authorization", "Bearer {token}")
}

pub fn admin() -> TestClient { with_token("admin", admin_token) }

// The admin, for a request that a courier would usually send.
pub fn dispatcher() -> Person { Person { id: 1, client: admin() } }

pub fn add_person(name: Str, role: Str) -> Person {
  body = json.object().text("name", name).text("role", role).finish()
  id = admin().post("/accounts", body).int_at("id")
  Person { id, client: with_token(name, admin().post("/accounts/{id}/token", "").text_at("token")) }
}

// ## Plans and runs

pub fn add_plan() -> Int {
  admin().post("/plans", `{"name":"Kadıköy, Monday"}`).int_at("id")
}

pub fn put_grace(plan: Int, minutes: Int, client: TestClient = admin()) -> Reply {
  client.put("/plans/{plan}/grace", json.object().int("minutes", minutes).finish())
}

pub fn post_run(plan: Int, courier: Person, start: Str, end: Str) -> Reply {
  body = json.object()
    .int("courier_id", courier.id)
    .text("starts_at", at(start))
    .text("ends_at", at(end))
  admin().post("/plans/{plan}/runs", body.finish())
}

pub fn add_run(plan: Int, courier: Person, start: Str, end: Str) -> Int {
  post_run(plan, courier, start, end).int_at("id")
}

// ## Handoffs

pub data SentBag { label: Text, chilled_until: Text? = none }
pub data SentOrder is Json { reference: Text, planned_at: Text, due_at: Text, bags: List<SentBag> }

// An order with a dry bag, and a chilled one if it has a limit.
pub fn order(reference: Str, planned: Str, due: Str, chilled_until: Str? = none) -> SentOrder {
  var bags: List<SentBag> = [SentBag { label: "dry" }]
  if chilled_until is some(clock) {
    bags.push(SentBag { label: "milk", chilled_until: at(clock) })
  }

  SentOrder { reference, planned_at: at(planned), due_at: at(due), bags }
}

// The order with these bags in place of its own.
pub fn SentOrder.with_bags(self, count: Size, chilled_until: Str? = none) -> SentOrder {
  bags = List.filled_by(count, i => SentBag { label: "{i}", chilled_until: chilled_until.map(at) })
  SentOrder { ..self, bags }
}

pub fn post_handoff(
  plan: Int,
  van_run: Int,
  scooter_run: Int,
  arrives: Str,
  orders: [SentOrder],
  place: Str = "Moda",
) -> Reply {
  body = json.object()
    .int("van_run_id", van_run)
    .int("scooter_run_id", scooter_run)
    .text("place", place)
    .text("arrives_at", at(arrives))
    .put("orders", orders)

  admin().post("/plans/{plan}/handoffs", body.finish())
}

pub fn move(handoff: Int, run: Int, client: TestClient = admin()) -> Reply {
  client.put("/handoffs/{handoff}/scooter-run", json.object().int("run_id", run).finish())
}

// ## Reports

pub fn report(
  sender: Person,
  run: Int,
  minutes: Int,
  from: Str? = none,
  gone: Bool? = none,
) -> Reply {
  var body = json.object().int("minutes", minutes)
  if from is some(clock) { body = body.text("from", at(clock)) }
  if gone is some(value) { body = body.put("gone", value) }
  sender.client.post("/runs/{run}/delays", body.finish())
}

pub fn leave(sender: Person, handoff: Int, run: Int) -> Reply {
  sender.client.put("/handoffs/{handoff}/left-behind", json.object().int("run_id", run).finish())
}

// ## Forecasts

pub fn forecast(plan: Int, courier: Person) -> Reply {
  courier.client.get("/plans/{plan}/couriers/{courier.id}/forecast")
}

pub fn advice(plan: Int, query: Str = "") -> Reply { admin().get("/plans/{plan}/advice{query}") }

pub fn harm(plan: Int, query: Str = "") -> Reply { admin().get("/plans/{plan}/harm{query}") }

pub fn moves_of(handoff: Int, from: Str? = none) -> Reply {
  query = from.map(clock => "?from={at(clock).bytes.percent_encode()}") else ""
  admin().get("/handoffs/{handoff}/moves{query}")
}
