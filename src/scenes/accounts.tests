// Accounts and their tokens.
import server/scenarios { TestClient, anonymous }
import /src/access { Role }
import /src/main { with_server }
import ./requests { add_person, admin, dispatcher, with_token }

with scenarios

test "only dispatchers hand out tokens, and a new token ends the last one" {
  with_server(() => {
    (ayse, deniz) = (add_person("Ayşe", "scooter"), add_person("Deniz", "dispatcher"))
    path = "/accounts/{ayse.id}/token"
    expect anonymous().post(path, "").status() == 401
    expect ayse.client.post(path, "").status() == 403
    expect deniz.client.post(path, "").status() == 201
    expect ayse.client.post(path, "").status() == 401
  })
}

test "whoever's token is asked for, just one of theirs works afterward" {
  with_server(() => {
    people = [dispatcher()] + Role.all.map(role => add_person("a {role.name}", role.name))
    for person in people {
      reply = admin().post("/accounts/{person.id}/token", "")
      var clients: List<TestClient> = [person.client]
      if reply.status() == 201 { clients.push(with_token("new", reply.text_at("token"))) }
      expect clients.count(client => client.get("/runs").status() == 200) == 1
    }
  })
}

test "the admin's token is a setting, so the service doesn't pretend to replace it" {
  with_server(() => {
    reply = admin().post("/accounts/1/token", "")
    expect reply.status() == 409 and reply.text_at("code") == "token_is_a_setting"
  })
}

test "dispatchers list the accounts, without their tokens" {
  with_server(() => {
    ayse = add_person("Ayşe", "scooter")
    expect admin().get("/accounts").json_at("items.1") == `{"id":2,"name":"Ayşe","role":"scooter"}`
    expect ayse.client.get("/accounts").status() == 403
  })
}
