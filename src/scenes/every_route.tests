// These tests find the routes by themselves, including any that's added later.
import json
import keys { KeyChecks }
import server/access_test { Customer }
import server/request_search
import server/scenarios
import server/test_db
import ./helpers {
  Seen, add_person, admin, cut, date_of, exchange, mark, move, reject, restore, unmark, vouch,
  with_server,
}

with scenarios, Keys, KeyChecks = helpers.server_keys()

fn set_up_team(name: Str) -> Customer {
  reviewer = add_person("{name} reviewer", :reviewer)
  observer = add_person("{name} observer", :observer)
  guest = add_person("{name} guest", :guest)

  site = "/sites/{reviewer.post("/sites", json.object().put("name", name).finish()).int_at("id")}"
  for month in 1..=3 {
    _ = observer.post("{site}/visits", json.object().put("day", date_of(month)).finish())
  }

  _ = observer.patch("{site}/visits/{date_of(3)}", `{"is_complete":true}`)
  filed = [(1, 7), (1, 8), (2, 7), (2, 8), (2, 8)].map(((month, number)) => {
    observer.post("{site}/sightings", Seen { month, number }.body())
  })

  // One repair of each kind.
  (nest_id, other_nest_id) = (filed[0].int_at("nest_id"), filed[1].int_at("nest_id"))
  sighting_id = filed[4].int_at("id")
  for body in [
    reject(sighting_id),
    restore(sighting_id),
    mark(sighting_id),
    unmark(sighting_id),
    move(sighting_id, to: nest_id),
    exchange(nest_id, other_nest_id, from_month: 2),
    cut(nest_id, from_month: 2),
  ] {
    expect reviewer.post("{site}/repairs", body).status() == 201
  }

  suggested = reviewer.get("{site}/suggestions").json_at("items.1.remedies.0.repair")
  expect reviewer.post("{site}/repairs", suggested).text_at("repair.kind") == "join"
  expect reviewer.post("{site}/repairs", vouch(filed[0].int_at("id"))).status() == 201

  Customer {
    people: [reviewer, observer, guest],
    staff: [admin()],
    staff_only: ["/accounts/*"],
    refused: [
      (guest, "POST PUT PATCH DELETE /*"),
      (guest, "/sites/:site_id/suggestions"),
      (observer, "POST /sites"),
      (observer, "/sites/:site_id/repairs"),
    ],
    never_sees: [([guest], "select latitude, longitude from sighting")],
    never_changes: [([guest, observer], "select * from repair")],
  }
}

test "each role is kept to its own routes" {
  set_time_limit(5m)
  access_test.run(with_server, set_up_team, [:shared("/sites/*")], read_rows: test_db.rows)
}

test "no request breaks one of the database's rules, or gets a 500" (seed: request_search.Seed) {
  set_time_limit(5m)
  request_search.run(with_server, seed, set_up_team)
}
