// These tests run the real server beside an empty database, on a simulated network and clock.
import keys { FakeKeys }
import server/db { Schema }
import server/scenarios { TestClient, anonymous, as_user }
import server/test_db

with scenarios

const admin_token: Str = "the admin's token for tests"

// The test database accepts any client, so its password is empty.
with Keys, KeyChecks =
  FakeKeys.with_keys([("DATABASE_URL", "".bytes), ("ADMIN_TOKEN", admin_token.bytes)])

fn with_server(scene: fn()) { test_db.run(main, database.Migrations.steps, scene) }

fn with_token(name: Str, token: Str) -> TestClient {
  as_user(name).with_header("authorization", "Bearer {token}")
}

fn admin() -> TestClient { with_token("admin", admin_token) }

// ## Accounts

test "an admin adds accounts, each with one of the roles" {
  with_server(() => {
    expect admin().post("/accounts", `{"name":"Sari","role":"observer"}`).int_at("id") == 2
    expect admin().post("/accounts", `{"name":"Sari","role":"chief"}`).status() == 400
    expect admin().post("/accounts", `{"name":"Sari"}`).status() == 400
    expect anonymous().post("/accounts", `{"name":"Sari","role":"admin"}`).status() == 401
  })
}
