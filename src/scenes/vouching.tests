// Vouching for a sighting whose readings aren't trusted.
import keys { KeyChecks }
import tasks
import server/scenarios
import server/test_db
import ../sites { Meters }
import ./helpers {
  Seen, add_person, add_site, admin, enter, join, lifetimes, lives, make_repair, observations,
  old_nest, placements, problems, refusal_of, reject, remedies, restore, vouch, with_server,
  with_was_slip,
}

with scenarios, Keys, KeyChecks = helpers.server_keys()

test "a bad first height is vouched for, and is disputed once it's restored" {
  with_server(() => {
    _ = add_site(:complete_until(8))
    for month in 2..=7 {
      _ = enter(old_nest(month, 7, height: if month == 2 { 41 } else { 14 }))
    }

    expect lifetimes(admin()) == ["0 to 212"] and problems() == ["disputed 2"]
    expect remedies() == ["vouch 1 (5)", "cut 1 at 2026-03-01 (5)", "vouch 2 (1)"]

    expect make_repair(vouch(1)).status() == 201
      and placements() == "1v 1 1 1 1 1"
      and problems() == []
    shown = admin().get("/sites/1/nests/1")
    expect shown.json_at("sightings.0.height_m") == "41.00" and not shown.contains("conflict")
    expect lifetimes(admin()) == ["150 to 212, vouched"]
    expect admin().get("/sites/1/lifetimes").json_at("items.0.is_disputed") == "false"

    expect make_repair(restore(1)).status() == 201 and placements() == "1? 1 1 1 1 1"
    expect admin().get("/sites/1/nests/1").text_at("sightings.0.conflict.reason")
      == "height_differs"
    expect lifetimes(admin()) == ["122 to 212"]
    expect admin().get("/sites/1/lifetimes").json_at("items.0.is_disputed") == "true"
  })
}

test "a vouched sighting holds its visit until it's rejected" {
  with_server(() => {
    _ = add_site(:complete_until(4))
    for month in 2..=3 { _ = enter(old_nest(month, 7)) }
    expect make_repair(vouch(2)).status() == 201
      and refusal_of(make_repair(vouch(2))) == "409 changes_nothing"

    expect enter(old_nest(3, 7)).json_at("conflict") == `{"reason":"same_visit","other_id":2}`
    expect refusal_of(make_repair(vouch(3))) == "409 same_visit"

    _ = enter(old_nest(3, 12))
    expect refusal_of(make_repair(join(1, 2))) == "409 same_visit"
    expect placements() == "1 1v 1? 2"

    expect make_repair(reject(2)).status() == 201 and placements() == "1 1x 1 2"
    expect lifetimes(admin())[0] == "28 to 90"
  })
}

test "a vouched rebuilding counts, and can't be taken from under the sightings that rely on it" {
  with_server(() => {
    _ = add_site(:complete_until(5))
    _ = enter(Seen { ..old_nest(2, 7), decay: :very_old })
    _ = enter(Seen { ..old_nest(3, 7, height: 30), decay: :fresh, was_rebuilt: true })
    _ = enter(Seen { ..old_nest(4, 7), decay: :recent })
    expect placements() == "1 1? 1?"

    expect make_repair(vouch(2)).status() == 201 and placements() == "1 1v 1"
    expect lifetimes(admin()) == ["59 to 120, vouched"]
    expect admin().get("/sites/1/lifetimes").json_at("items.0.was_rebuilt") == "true"

    for body in [reject(2), restore(2)] {
      expect refusal_of(make_repair(body)) == "409 decay_reversed"
    }

    expect placements() == "1 1v 1"
  })
}

test "a vouched rebuilding is corrected by setting aside the sightings that rely on it" {
  with_server(() => {
    _ = add_site(:complete_until(5))
    rebuilt = Seen { ..old_nest(3, 7, height: 30), decay: :fresh, was_rebuilt: true }
    for seen in [Seen { ..old_nest(2, 7), decay: :very_old }, rebuilt] { _ = enter(seen) }
    expect make_repair(vouch(2)).status() == 201
    _ = enter(Seen { ..old_nest(4, 7), decay: :recent })
    _ = enter(Seen { ..rebuilt, height: 25 })

    expect refusal_of(make_repair(reject(2))) == "409 decay_reversed"
    expect refusal_of(make_repair(vouch(4))) == "409 same_visit"
    for body in [reject(3), reject(2), vouch(4), restore(3)] {
      expect make_repair(body).status() == 201
    }

    expect placements() == "1 1x 1 1v"
    expect lifetimes(admin()) == ["59 to 120, vouched"] and lives(admin())[0].was_rebuilt
  })
}

test "only a reviewer vouches, which is logged, and which a guest sees without coordinates" {
  with_server(() => {
    _ = add_site(:complete_until(5))
    for month in 2..=4 { _ = enter(old_nest(month, 7)) }
    _ = make_repair(reject(3))
    expect lifetimes(admin()) == ["28 to 90"]

    (guest, observer) = (add_person("gus", :guest), add_person("oki", :observer))
    (reviewer, before) = (add_person("rini", :reviewer), observations())
    (path, body) = ("/sites/1/repairs", vouch(3))
    for person in [guest, observer] { expect person.post(path, body).status() == 403 }
    expect reviewer.post(path, with_was_slip(body, "true")).status() == 400
    expect reviewer.post("{add_site(name: "Swamp")}/repairs", body).status() == 404
    expect test_db.rows("select id from repair").size == 1 and placements() == "1 1 1x"
    expect guest.get("/sites/1/nests?status=vouched").int_at("items.size") == 0

    expect reviewer.post(path, body).status() == 201 and observations() == before
    expect lifetimes(guest) == ["59 to 120, vouched"]
    log = reviewer.get(path)
    expect log.json_at("items.1.repair") == body
      and log.json_at("items.1.changes")
        == `[{"sighting_id":3,"before":{"nest_id":1,"status":"rejected"},"after":{"nest_id":1,"status":"vouched"}}]`

    start = `{"id":3,"status":"vouched","visit":"2026-04-01","number":7,`
    location = `"location":{"latitude":-2.31642,"longitude":113.90817},`
    end = `"height_m":14.00,"decay":"old","was_rebuilt":false,"observer_id":1}`
    for (viewer, shown) in [(guest, start + end), (observer, start + location + end)] {
      expect viewer.get("/sites/1/nests?status=vouched").json_at("items.0.sightings.2") == shown
    }
  })
}

test "of two vouches for one visit, one is made, while an observer is entering a third sighting" {
  with_server(() => {
    _ = add_site()
    _ = enter(Seen { month: 1, number: 7 })
    for height in [20, 30] {
      _ = enter(Seen { month: 2, number: 7, height: Meters(height) })
    }

    statuses = tasks.map_index(3, task => match task {
      0 => make_repair(vouch(2)).status()
      1 => make_repair(vouch(3)).status()
      else => enter(Seen { month: 2, number: 7 }).status()
    })

    expect (statuses == [201, 409, 201] and placements() == "1 1v 1? 1?")
      or (statuses == [409, 201, 201] and placements() == "1 1? 1v 1?")
      or (statuses == [409, 409, 201] and placements() == "1 1? 1? 1")
  })
}
