// Sites, their visits, and the limits that they set.
import json
import keys { KeyChecks }
import tasks
import server/db { Schema }
import server/scenarios { anonymous, wait }
import server/test_db
import ../database
import ../sites { Meters }
import ./helpers {
  Seen, add_person, add_site, admin, date_of, enter, join, make_repair, move,
  nest_with_249_sightings, reject, set_complete, with_server, with_stored,
}

with scenarios, Keys, KeyChecks = helpers.server_keys()

// ## Sites and visits

test "a reviewer adds a site, with its own tolerances or the usual ones" {
  with_server(() => {
    (reviewer, observer) = (add_person("rini", :reviewer), add_person("oki", :observer))
    expect observer.post("/sites", `{"name":"Ridge"}`).status() == 403
    expect reviewer.post("/sites", `{"name":"Ridge"}`).body
      == `{"id":1,"name":"Ridge","max_distance_m":25.00,"max_height_difference_m":5.00}`
    expect reviewer.post("/sites", `{"name":"Ridge"}`).text_at("code") == "name_taken"
    expect reviewer.post("/sites", `{"name":"Swamp","max_distance_m":-1}`).status() == 400
    expect reviewer.post("/sites", `{"name":"Swamp","max_distance_m":7.5}`).status() == 201
    expect add_person("gus", :guest).get("/sites").json_at("items.1.max_distance_m") == "7.50"
    expect anonymous().get("/sites").status() == 401
  })
}

test "a site has one visit a day, which can be completed and reopened" {
  with_server(() => {
    (observer, guest) = (add_person("oki", :observer), add_person("gus", :guest))
    _ = add_site(:no_visits)
    for day in ["2026-02-01", "2026-01-01"] {
      expect observer.post("/sites/1/visits", json.object().put("day", day).finish()).status()
        == 201
    }

    expect observer.post("/sites/1/visits", `{"day":"2026-01-01"}`).text_at("code")
      == "visit_exists"
    expect observer.post("/sites/2/visits", `{"day":"2026-01-01"}`).status() == 404
    expect guest.post("/sites/1/visits", `{"day":"2026-03-01"}`).status() == 403

    (done, reopened) = (`{"is_complete":true}`, `{"is_complete":false}`)
    expect guest.patch("/sites/1/visits/2026-01-01", done).status() == 403
    expect observer.patch("/sites/1/visits/2026-01-02", done).status() == 404
    expect observer.patch("/sites/1/visits/2026-01-01", done).status() == 200
    expect observer.patch("/sites/1/visits/2026-02-01", done).status() == 200
    expect observer.patch("/sites/1/visits/2026-02-01", reopened).status() == 200
    expect guest.get("/sites/1/visits").json_at("items")
      == `[{"day":"2026-01-01","is_complete":true},{"day":"2026-02-01","is_complete":false}]`
    expect guest.get("/sites/2/visits").status() == 404
  })
}

test "a visit can't be dated later than today in Borneo" {
  with_server(() => {
    _ = add_site(:no_visits)
    expect admin().post("/sites/1/visits", `{"day":"0227-03-01"}`).status() == 400
    expect admin().post("/sites/1/visits", `{"day":"2027-03-02"}`).status() == 400
    expect admin().post("/sites/1/visits", `{"day":"1899-12-31"}`).status() == 400
    expect admin().post("/sites/1/visits", `{"day":"1900-01-01"}`).status() == 201
    wait(6h + 55m)
    expect admin().post("/sites/1/visits", `{"day":"2027-03-02"}`).status() == 400
    wait(5m)
    expect admin().post("/sites/1/visits", `{"day":"2027-03-02"}`).status() == 201
  })
}

// ## A site's tolerances

test "each site has its own numbers and tolerances" {
  with_server(() => {
    _ = add_site()
    _ = enter(Seen { month: 1, number: 7 })
    swamp = add_site(name: "Swamp", max_distance_m: 5)
    expect enter(Seen { month: 1, number: 7 }, swamp).int_at("nest_id") == 2
    expect enter(Seen { month: 2, number: 7, along: 6 }, swamp).text_at("conflict.reason")
      == "too_far"
  })
}

test "every route goes by the site's own limits, whether they're tighter or looser than usual" {
  (distance, rise): (Int, Meters) = each((4, 0), (10, 1.25), (60, 12.5))
  with_server(() => {
    _ = add_site()  // This one has the usual limits.
    site = add_site(name: "Swamp", max_distance_m: Meters(distance), max_height_difference_m: rise)
    _ = enter(Seen { month: 1, number: 7, along: 0, height: 10 }, site)

    at_limit = Seen { month: 2, number: 7, along: distance - 1, height: 10 + rise }
    too_far = Seen { ..at_limit, along: distance + 1 }
    too_high = Seen { ..at_limit, height: 10.01 + rise }
    expect enter(too_far, site).text_at("conflict.reason") == "too_far"
    expect enter(too_high, site).text_at("conflict.reason") == "height_differs"

    shown = [admin().get("{site}/nests/1").body, admin().get("{site}/nests").json_at("items.0")]
    for nest in shown {
      expect nest.contains("too_far") and nest.contains("height_differs")
    }

    // The same again as nests 2, 3 and 4, of which only the last can be joined to the first.
    for at, seen in [too_far, too_high, at_limit] {
      _ = enter(Seen { ..seen, number: 8 + at }, site)
    }

    set_complete(date_of(2), true, site)
    path = "{site}/suggestions"
    expect admin().get(path).int_at("items.size") == 2
    expect admin().get(path).json_at("items.1.remedies.0.repair") == join(1, 4)
    expect make_repair(join(1, 2), site).text_at("code") == "too_far"
    expect make_repair(join(1, 3), site).text_at("code") == "height_differs"
    expect make_repair(join(1, 4), site).status() == 201
    expect enter(Seen { ..at_limit, month: 3 }, site).text_at("status") == "accepted"
  })
}

// ## Quotas
// test/largest.py tries the quotas of a whole site.

test "a nest takes its 250th sighting, and neither observers nor a repair can add another" {
  with_stored(database.Migrations.steps, [nest_with_249_sightings], () => {
    replies = tasks.map_index(3, _ => enter(Seen { month: 1, number: 7 }))
    expect replies.count(reply => reply.status() == 201) == 1
    expect replies.count(reply => reply.contains("over_quota")) == 2

    other = enter(Seen { month: 1, number: 8 })
    (sighting_id, other_nest_id) = (other.int_at("id"), other.int_at("nest_id"))
    expect make_repair(reject(sighting_id)).status() == 201
    for body in [move(sighting_id, to: 1), join(1, other_nest_id), join(other_nest_id, 1)] {
      expect make_repair(body).text_at("code") == "over_quota"
    }

    expect test_db.rows("select count(*) from sighting group by nest_id order by nest_id")
      == [["250"], ["1"]]
  })
}
