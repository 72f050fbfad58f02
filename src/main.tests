// These tests run the real server beside an empty database, on a simulated network and clock.
import json
import keys { FakeKeys }
import server/db { Schema }
import server/scenarios { TestClient, anonymous, as_user }
import server/test_db

with scenarios

const admin_token: Str = "the admin's token for tests"

// The test database accepts any client, so its password is empty.
with Keys, KeyChecks =
  FakeKeys.with_keys([("DATABASE_URL", "".bytes), ("ADMIN_TOKEN", admin_token.bytes)])

fn with_server(scene: fn()) { test_db.run(main, database.Migrations.steps, scene) }

fn with_token(name: Str, token: Str) -> TestClient {
  as_user(name).with_header("authorization", "Bearer {token}")
}

fn admin() -> TestClient { with_token("admin", admin_token) }

// ## Accounts

data Person { id: Int, client: TestClient }

fn add_person(name: Str, role: Str) -> Person {
  body = json.object().text("name", name).text("role", role).finish()
  id = admin().post("/accounts", body).int_at("id")
  Person { id, client: with_token(name, admin().post("/accounts/{id}/token", "").text_at("token")) }
}

test "only dispatchers hand out tokens, and a new token ends the last one" {
  with_server(() => {
    (ayse, deniz) = (add_person("Ayşe", "scooter"), add_person("Deniz", "dispatcher"))
    path = "/accounts/{ayse.id}/token"
    expect anonymous().post(path, "").status() == 401
    expect ayse.client.post(path, "").status() == 403
    expect deniz.client.post(path, "").status() == 201
    expect ayse.client.post(path, "").status() == 401
  })
}
