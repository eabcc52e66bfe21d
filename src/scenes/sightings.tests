// Entering a sighting. numbers.tests covers which nest it goes to.
import keys { KeyChecks }
import tasks
import server/scenarios
import server/test_db
import ./helpers { Seen, add_person, add_site, admin, enter, with_server }

with scenarios, Keys, KeyChecks = helpers.server_keys()

test "a sighting is filed under the nest with its number, even if it's disputed" {
  with_server(() => {
    _ = add_site()
    expect enter(Seen { month: 1, number: 7, decay: :recent }).body
      == `{"id":1,"nest_id":1,"status":"accepted"}`
    expect enter(Seen { month: 1, number: 8 }).body == `{"id":2,"nest_id":2,"status":"accepted"}`
    expect enter(Seen { month: 2, number: 7, decay: :old, along: 20, height: 15 }).body
      == `{"id":3,"nest_id":1,"status":"accepted"}`

    for (seen, reason) in [
      (Seen { month: 1, number: 7, decay: :recent }, "same_visit"),
      (Seen { month: 3, number: 7, decay: :old, along: 30 }, "too_far"),
      (Seen { month: 3, number: 7, decay: :old, height: 16 }, "height_differs"),
      (Seen { month: 3, number: 7, decay: :fresh }, "decay_reversed"),
    ] {
      reply = enter(seen)
      expect reply.int_at("nest_id") == 1 and reply.text_at("status") == "disputed"
      expect reply.text_at("conflict.reason") == reason and reply.int_at("conflict.other_id") == 1
    }

    expect enter(Seen { month: 4, number: 7, was_rebuilt: true }).text_at("status") == "accepted"
  })
}

test "a sighting needs an observer, a visit and values that are in range" {
  with_server(() => {
    (path, body) = ("{add_site()}/sightings", Seen { month: 1, number: 7 }.body())
    expect add_person("gus", :guest).post(path, body).status() == 403
    expect admin().post("/sites/2/sightings", body).status() == 404
    expect enter(Seen { month: 7, number: 7 }).text_at("code") == "no_such_visit"
    expect enter(Seen { month: 1, number: -1 }).text_at("field") == "number"
    expect enter(Seen { month: 1, number: 7, height: 121 }).text_at("field") == "height_m"
    expect admin().post(path, body.replace("-2.31642", "-92")).text_at("field")
      == "location.latitude"
    expect test_db.rows("select id from nest").is_empty()
    expect add_person("oki", :observer).post(path, body).status() == 201
    expect test_db.rows("select name from account join sighting on observer_id = account.id")
      == [["oki"]]
  })
}

test "a height is from 0 to 120 m in whole centimeters, and a number is whole" {
  with_server(() => {
    (path, body) = ("{add_site()}/sightings", Seen { month: 1, number: 7 }.body())
    for (height, status) in [
      ("0", 201),
      ("120", 201),
      ("-0.01", 400),
      ("120.01", 400),
      ("9.999", 400),
    ] {
      expect admin().post(path, body.replace("10.00", height)).status() == status
    }

    expect admin().post(path, body.replace(`"number":7`, `"number":7.5`)).status() == 400
  })
}

test "a sighting is shown just as it was entered, and isn't a rebuilding unless it says so" {
  with_server(() => {
    _ = add_site()
    seen = `"visit":"2026-02-01","number":0,"location":{"latitude":1.2345678901234,"longitude":-179.5},"height_m":17.25,"decay":"very_old"`
    observer = add_person("oki", :observer)
    for ending in ["}", `,"was_rebuilt":true}`] {
      _ = observer.post("/sites/1/sightings", `{` + seen + ending)
    }

    shown = observer.get("/sites/1/nests/1")
    expect shown.json_at("sightings.0").ends_with(seen + `,"was_rebuilt":false,"observer_id":2}`)
    expect shown.json_at("sightings.1").ends_with(seen + `,"was_rebuilt":true,"observer_id":2}`)
  })
}

test "when several observers enter one nest at once, one sighting is accepted" {
  with_server(() => {
    _ = add_site()
    replies = tasks.map_index(4, _ => enter(Seen { month: 1, number: 7 }))
    expect replies.all(reply => reply.int_at("nest_id") == 1)
    expect replies.count(reply => reply.text_at("status") == "accepted") == 1
  })
}

test "a retry doesn't enter a sighting twice, even if a reply is lost" {
  with_server(() => {
    (path, body) = ("{add_site()}/sightings", Seen { month: 1, number: 7 }.body())
    observer = add_person("oki", :observer).with_header("idempotency-key", "k")
    _ = simulate(only: [:lost_reply], () => observer.post(path, body))
    expect observer.post(path, body).text_at("status") == "accepted"
    expect test_db.rows("select id from sighting").size == 1
  })
}
