// Entering, listing and removing plans and runs.
import tasks
import server/scenarios
import /src/main { with_server }
import ./replies { refusal }
import ./requests { add_person, add_plan, add_run, admin, at, post_run }

with scenarios

// This runs many times, and loses a different reply inside `simulate` each time.
test "a retry with the same key adds one plan, even if a reply is lost" {
  with_server(() => {
    client = admin().with_header("idempotency-key", "k")
    _ = simulate(only: [:lost_reply], () => client.post("/plans", `{"name":"Monday"}`))
    expect client.post("/plans", `{"name":"Monday"}`).status() == 201
    expect admin().get("/plans").int_at("items.size") == 1
  })
}

test "a courier lists their own runs in order, and a dispatcher can list and remove anyone's" {
  with_server(() => {
    (plan, van, ayse) = (add_plan(), add_person("Van", "van"), add_person("Ayşe", "scooter"))
    _ = add_run(plan, ayse, "11:00", "11:50")
    _ = add_run(plan, van, "09:00", "12:00")
    first = add_run(plan, ayse, "10:00", "11:00")
    own = ayse.client.get("/runs")
    expect own.int_at("items.size") == 2 and own.text_at("items.0.starts_at") == at("10:00")
    expect admin().get("/plans").text_at("items.0.name") == "Kadıköy, Monday"
    expect ayse.client.delete("/runs/{first}").status() == 403
    expect admin().delete("/runs/{first}").status() == 204
    expect admin().get("/runs?plan_id={plan}").int_at("items.size") == 2
    expect admin().get("/runs?courier_id={van.id}").int_at("items.size") == 1
  })
}

test "a run needs a plan, a courier who is free, and some time" {
  with_server(() => {
    (plan, ayse) = (add_plan(), add_person("Ayşe", "scooter"))
    _ = add_run(plan, ayse, "10:00", "11:00")
    expect post_run(plan + 1, ayse, "12:00", "13:00").status() == 404
    expect refusal(post_run(plan, add_person("Deniz", "dispatcher"), "12:00", "13:00"))
      == "400 not_a_courier"
    expect refusal(post_run(plan, ayse, "12:00", "12:00")) == "400 ends_too_early"
    expect refusal(post_run(plan, ayse, "10:59", "12:00")) == "409 runs_overlap"
    expect refusal(post_run(plan, ayse, "09:00", "10:01")) == "409 runs_overlap"
  })
}

test "a courier's plans are too far apart for a delay to cross" {
  with_server(() => {
    (plan, other, ayse) = (add_plan(), add_plan(), add_person("Ayşe", "scooter"))
    _ = add_run(plan, ayse, "10:00", "11:00")
    expect refusal(post_run(other, ayse, "16:59", "18:00")) == "409 plans_too_close"
    expect refusal(post_run(other, ayse, "03:00", "04:01")) == "409 plans_too_close"
    expect post_run(other, ayse, "17:00", "18:00").status() == 201
    expect post_run(other, ayse, "03:00", "04:00").status() == 201
  })
}

test "of clashing runs that are entered at once, one is saved" {
  with_server(() => {
    (plan_ids, ayse) = ([add_plan(), add_plan()], add_person("Ayşe", "scooter"))
    statuses = tasks.map_index(
      4,
      i => post_run(plan_ids[i % 2], ayse, "1{i % 2}:00", "1{i % 2}:30").status(),
    )
    expect statuses.sorted() == [201, 409, 409, 409]
  })
}
