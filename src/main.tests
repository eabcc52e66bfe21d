// These tests run the real server beside an empty database, on a simulated network and clock.
import json
import keys { FakeKeys }
import server/db { Schema }
import server/scenarios { TestClient, anonymous, as_user }
import server/test_db
import ./role { Role }

with scenarios

const admin_token: Str = "the admin's token for tests"

// The test database accepts any client, so its password is empty.
with Keys, KeyChecks =
  FakeKeys.with_keys([("DATABASE_URL", "".bytes), ("ADMIN_TOKEN", admin_token.bytes)])

fn with_server(scene: fn()) { test_db.run(main, database.Migrations.steps, scene) }

fn with_token(name: Str, token: Str) -> TestClient {
  as_user(name).with_header("authorization", "Bearer {token}")
}

fn admin() -> TestClient { with_token("admin", admin_token) }

fn add_person(name: Str, rank: Role) -> TestClient {
  body = json.object().put("name", name).put("role", rank).finish()
  id = admin().post("/accounts", body).int_at("id")
  with_token(name, admin().post("/accounts/{id}/token", "").text_at("token"))
}

// ## Accounts

test "an admin adds accounts, each with one of the roles" {
  with_server(() => {
    expect admin().post("/accounts", `{"name":"Sari","role":"observer"}`).int_at("id") == 2
    expect admin().post("/accounts", `{"name":"Sari","role":"chief"}`).status() == 400
    expect admin().post("/accounts", `{"name":"Sari"}`).status() == 400
    expect anonymous().post("/accounts", `{"name":"Sari","role":"admin"}`).status() == 401
  })
}

test "only admins manage accounts" {
  with_server(() => {
    for rank in [Role.guest, Role.observer, Role.reviewer] {
      person = add_person(rank.name, rank)
      expect person.get("/accounts").status() == 403
      expect person.post("/accounts", `{"name":"Sari","role":"admin"}`).status() == 403
      expect person.post("/accounts/1/token", "").status() == 403
      expect person.delete("/accounts/1/token").status() == 403
    }

    expect add_person("ann", :admin).get("/accounts").int_at("items.size") == 5
  })
}

test "a token stops working when it's replaced or revoked" {
  with_server(() => {
    first = add_person("ann", :admin)
    second = with_token("ann", admin().post("/accounts/2/token", "").text_at("token"))
    expect first.get("/accounts").status() == 401 and second.get("/accounts").status() == 200
    expect admin().delete("/accounts/2/token").status() == 204
    expect second.get("/accounts").status() == 401
    expect admin().post("/accounts/3/token", "").status() == 404
  })
}
