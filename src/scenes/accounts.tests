// Accounts and their tokens.
import keys { KeyChecks }
import server/scenarios { anonymous }
import ../role { Role }
import ./helpers { add_person, admin, admin_token, with_server, with_token }

with scenarios, Keys, KeyChecks = helpers.server_keys()

test "an admin adds accounts, each with one of the roles" {
  with_server(() => {
    expect admin().post("/accounts", `{"name":"Sari","role":"observer"}`).int_at("id") == 2
    expect admin().post("/accounts", `{"name":"Sari","role":"chief"}`).status() == 400
    expect admin().post("/accounts", `{"name":"Sari"}`).status() == 400
    expect anonymous().post("/accounts", `{"name":"Sari","role":"admin"}`).status() == 401
  })
}

test "only admins manage accounts" {
  with_server(() => {
    for rank in [Role.guest, Role.observer, Role.reviewer] {
      person = add_person(rank.name, rank)
      expect person.get("/accounts").status() == 403
      expect person.post("/accounts", `{"name":"Sari","role":"admin"}`).status() == 403
      expect person.post("/accounts/1/token", "").status() == 403
      expect person.delete("/accounts/1/token").status() == 403
    }

    expect add_person("ann", :admin).get("/accounts").int_at("items.size") == 5
  })
}

test "a token stops working when it's replaced or revoked" {
  with_server(() => {
    first = add_person("ann", :admin)
    second = with_token("ann", admin().post("/accounts/2/token", "").text_at("token"))
    expect first.get("/accounts").status() == 401 and second.get("/accounts").status() == 200
    expect admin().delete("/accounts/2/token").status() == 204
    expect second.get("/accounts").status() == 401
    expect admin().post("/accounts/3/token", "").status() == 404
  })
}

test "no request ends the first admin's ADMIN_TOKEN" {
  with_server(() => {
    expect admin().post("/accounts/1/token", "").status() == 201
    expect admin().delete("/accounts/1/token").status() == 204
    expect admin().get("/accounts").status() == 200
    expect with_token("eve", admin_token + "!").get("/accounts").status() == 401
  })
}

test "revoking a token keeps its account, and leaves other tokens alone" {
  with_server(() => {
    (ann, bo) = (add_person("ann", :guest), add_person("bo", :guest))
    expect admin().delete("/accounts/2/token").status() == 204
    expect ann.get("/sites").status() == 401 and bo.get("/sites").status() == 200
    expect admin().get("/accounts").json_at("items.1") == `{"id":2,"name":"ann","role":"guest"}`
  })
}

test "the health check needs no token" {
  with_server(() => expect anonymous().get("/healthz").status() == 200)
}
