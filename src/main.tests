// These tests run the real server beside an empty database, on a simulated network and clock.
import json
import keys { FakeKeys }
import server/db { Schema }
import server/scenarios { TestClient, anonymous, as_user, wait }
import server/test_db
import ./role { Role }

with scenarios

const admin_token: Str = "the admin's token for tests"

// The test database accepts any client, so its password is empty.
with Keys, KeyChecks =
  FakeKeys.with_keys([("DATABASE_URL", "".bytes), ("ADMIN_TOKEN", admin_token.bytes)])

fn with_server(scene: fn()) { test_db.run(main, database.Migrations.steps, scene) }

fn with_token(name: Str, token: Str) -> TestClient {
  as_user(name).with_header("authorization", "Bearer {token}")
}

fn admin() -> TestClient { with_token("admin", admin_token) }

fn add_person(name: Str, rank: Role) -> TestClient {
  body = json.object().put("name", name).put("role", rank).finish()
  id = admin().post("/accounts", body).int_at("id")
  with_token(name, admin().post("/accounts/{id}/token", "").text_at("token"))
}

// ## Accounts

test "an admin adds accounts, each with one of the roles" {
  with_server(() => {
    expect admin().post("/accounts", `{"name":"Sari","role":"observer"}`).int_at("id") == 2
    expect admin().post("/accounts", `{"name":"Sari","role":"chief"}`).status() == 400
    expect admin().post("/accounts", `{"name":"Sari"}`).status() == 400
    expect anonymous().post("/accounts", `{"name":"Sari","role":"admin"}`).status() == 401
  })
}

test "only admins manage accounts" {
  with_server(() => {
    for rank in [Role.guest, Role.observer, Role.reviewer] {
      person = add_person(rank.name, rank)
      expect person.get("/accounts").status() == 403
      expect person.post("/accounts", `{"name":"Sari","role":"admin"}`).status() == 403
      expect person.post("/accounts/1/token", "").status() == 403
      expect person.delete("/accounts/1/token").status() == 403
    }

    expect add_person("ann", :admin).get("/accounts").int_at("items.size") == 5
  })
}

test "a token stops working when it's replaced or revoked" {
  with_server(() => {
    first = add_person("ann", :admin)
    second = with_token("ann", admin().post("/accounts/2/token", "").text_at("token"))
    expect first.get("/accounts").status() == 401 and second.get("/accounts").status() == 200
    expect admin().delete("/accounts/2/token").status() == 204
    expect second.get("/accounts").status() == 401
    expect admin().post("/accounts/3/token", "").status() == 404
  })
}

// ## Sites and visits
// The clock starts on 2027-03-01, at 09:00 UTC.

test "a reviewer adds a site, with its own tolerances or the usual ones" {
  with_server(() => {
    (reviewer, observer) = (add_person("rini", :reviewer), add_person("oki", :observer))
    expect observer.post("/sites", `{"name":"Ridge"}`).status() == 403
    expect reviewer.post("/sites", `{"name":"Ridge"}`).body
      == `{"id":1,"name":"Ridge","max_distance_m":25.00,"max_height_difference_m":5.00}`
    expect reviewer.post("/sites", `{"name":"Ridge"}`).text_at("code") == "name_taken"
    expect reviewer.post("/sites", `{"name":"Swamp","max_distance_m":-1}`).status() == 400
    expect reviewer.post("/sites", `{"name":"Swamp","max_distance_m":7.5}`).status() == 201
    expect add_person("gus", :guest).get("/sites").json_at("items.1.max_distance_m") == "7.50"
    expect anonymous().get("/sites").status() == 401
  })
}

test "a site has one visit a day, which can be completed and reopened" {
  with_server(() => {
    (observer, guest) = (add_person("oki", :observer), add_person("gus", :guest))
    _ = admin().post("/sites", `{"name":"Ridge"}`)
    for day in ["2026-02-01", "2026-01-01"] {
      expect observer.post("/sites/1/visits", json.object().put("day", day).finish()).status()
        == 201
    }

    expect observer.post("/sites/1/visits", `{"day":"2026-01-01"}`).text_at("code")
      == "visit_exists"
    expect observer.post("/sites/2/visits", `{"day":"2026-01-01"}`).status() == 404
    expect guest.post("/sites/1/visits", `{"day":"2026-03-01"}`).status() == 403

    (done, reopened) = (`{"is_complete":true}`, `{"is_complete":false}`)
    expect guest.patch("/sites/1/visits/2026-01-01", done).status() == 403
    expect observer.patch("/sites/1/visits/2026-01-02", done).status() == 404
    expect observer.patch("/sites/1/visits/2026-01-01", done).status() == 200
    expect observer.patch("/sites/1/visits/2026-02-01", done).status() == 200
    expect observer.patch("/sites/1/visits/2026-02-01", reopened).status() == 200
    expect guest.get("/sites/1/visits").json_at("items")
      == `[{"day":"2026-01-01","is_complete":true},{"day":"2026-02-01","is_complete":false}]`
    expect guest.get("/sites/2/visits").status() == 404
  })
}

test "a visit can't be dated later than today in Borneo" {
  with_server(() => {
    _ = admin().post("/sites", `{"name":"Ridge"}`)
    expect admin().post("/sites/1/visits", `{"day":"0227-03-01"}`).status() == 400
    expect admin().post("/sites/1/visits", `{"day":"2027-03-02"}`).status() == 400
    wait(7h)
    expect admin().post("/sites/1/visits", `{"day":"2027-03-02"}`).status() == 201
  })
}
