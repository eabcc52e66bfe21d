// Making repairs. Vouching and marks have files of their own.
import keys { KeyChecks }
import tasks
import server/scenarios { becomes_true }
import server/test_db
import ../role { Role }
import ./helpers {
  Seen, add_person, add_site, admin, cut, enter, exchange, first_remedy, join, lifetimes,
  make_repair, move, observations, old_nest, placements, reject, restore, with_server,
}

with scenarios, Keys, KeyChecks = helpers.server_keys()

test "a join leaves one nest, which both numbers then lead to" {
  with_server(() => {
    _ = add_site()
    _ = enter(Seen { month: 1, number: 7 })
    _ = enter(Seen { month: 2, number: 8, decay: :recent })

    (reviewer, body) = (add_person("rini", :reviewer), join(1, 2))
    for rank in [Role.guest, Role.observer] {
      expect add_person(rank.name, rank).post("/sites/1/repairs", body).status() == 403
    }

    reply = reviewer.post("/sites/1/repairs", body)
    expect reply.status() == 201
      and reply.int_at("reviewer_id") == 2
      and reply.json_at("repair") == body
    expect reply.json_at("changes")
      == `[{"sighting_id":2,"before":{"nest_id":2,"status":"accepted"},"after":{"nest_id":1,"status":"accepted"}}]`
    expect reviewer.get("/sites/1/repairs").json_at("items") == "[{reply.body}]"
    expect reviewer.get("/sites/1/nests/2").status() == 404 and make_repair(body).status() == 404

    _ = enter(Seen { month: 3, number: 8, decay: :old })
    _ = enter(Seen { month: 4, number: 7, decay: :old })
    expect placements() == "1 1 1 1"
  })
}

test "an exchange swaps two histories, and alters no observation" {
  with_server(() => {
    _ = add_site()
    for month in 1..=3 {
      _ = enter(Seen { month, number: 7, height: 10 })
      _ = enter(Seen { month, number: 8, height: 12, along: 5 })
    }

    before = observations()
    expect make_repair(exchange(1, 2, from_month: 2)).status() == 201
    expect placements() == "1 2 2 1 2 1" and observations() == before
  })
}

test "an exchange that's posted twice with no idempotency key undoes itself" {
  with_server(() => {
    _ = add_site(:complete_until(5))
    for month in 2..=4 { _ = enter(old_nest(month, 7)) }
    for month in 2..=3 { _ = enter(old_nest(month, 8, along: 10)) }
    (before, at_first) = (admin().get("/sites/1/nests").body, lifetimes(admin()))
    expect at_first == ["59 to 120", "28 to 90"]

    for expected in [at_first.reversed(), at_first] {
      reply = make_repair(exchange(1, 2, from_month: 3))
      expect reply.status() == 201 and reply.int_at("changes.size") == 3
      expect lifetimes(admin()) == expected
    }

    expect admin().get("/sites/1/nests").body == before
    expect admin().get("/sites/1/repairs").int_at("items.size") == 2
  })
}

test "crossed histories can be exchanged when the rebuilding that explains one is disputed" {
  with_server(() => {
    _ = add_site()

    // The numbers are swapped from February, when the lower nest was rebuilt.
    for seen in [
      Seen { month: 1, number: 7, height: 10, decay: :very_old },
      Seen { month: 1, number: 8, height: 16, decay: :recent },
      Seen { month: 2, number: 8, height: 10, decay: :fresh, was_rebuilt: true },
      Seen { month: 2, number: 7, height: 16, decay: :recent },
      Seen { month: 3, number: 8, height: 11, decay: :recent },
      Seen { month: 3, number: 7, height: 16, decay: :old },
    ] {
      _ = enter(seen)
    }

    expect placements() == "1 2 2? 1? 2 1?"
    expect first_remedy() == exchange(1, 2, from_month: 2)
    expect make_repair(first_remedy()).status() == 201 and placements() == "1 2 1 2 1 2"
  })
}

test "a rebuilding that later sightings rely on can be rejected once its correction is entered" {
  with_server(() => {
    _ = add_site()
    _ = enter(Seen { month: 1, number: 7, decay: :very_old })
    _ = enter(Seen { month: 2, number: 7, height: 12, was_rebuilt: true })
    _ = enter(Seen { month: 3, number: 7, decay: :recent })

    expect make_repair(reject(2)).text_at("code") == "decay_reversed"

    _ = enter(Seen { month: 2, number: 7, height: 11, was_rebuilt: true })
    expect make_repair(reject(2)).status() == 201
    expect placements() == "1 1x 1 1"
  })
}

test "a sighting can be rejected, restored and moved" {
  with_server(() => {
    _ = add_site()
    for _ in 0..2 { _ = enter(Seen { month: 1, number: 7 }) }
    for (body, expected) in [
      (reject(1), "1x 1"),
      (restore(1), "1? 1"),
      (move(1), "2 1"),
      (reject(2), "2 1x"),
      (move(2, to: 2), "2 2x"),
    ] {
      expect make_repair(body).status() == 201 and placements() == expected
    }

    expect test_db.rows("select id from nest") == [["2"]]
  })
}

test "a deleted nest's id isn't used again, and a repair is only in its own site's log" {
  with_server(() => {
    _ = add_site()
    for (month, number) in [(1, 7), (2, 8)] { _ = enter(Seen { month, number }) }
    _ = make_repair(join(1, 2))
    _ = make_repair(cut(1, from_month: 2))
    expect placements() == "1 3"
    expect admin().get("/sites/1/repairs").int_at("items.size") == 2
    expect admin().get("{add_site(name: "Swamp")}/repairs").int_at("items.size") == 0
  })
}

test "a repair that's refused says why, and leaves no trace" {
  with_server(() => {
    _ = add_site()
    _ = enter(Seen { month: 1, number: 7, decay: :old })
    _ = enter(Seen { month: 2, number: 8 })
    _ = enter(Seen { month: 3, number: 9, decay: :old }, add_site(name: "Swamp"))

    expect make_repair(join(1, 2)).body
      == `{"error":"sightings 1 and 2 would contradict each other","code":"decay_reversed"}`
    expect make_repair(cut(1, from_month: 2)).text_at("code") == "changes_nothing"
    expect make_repair(`{"kind":"cut","nest_id":1,"from_visit":"2026-02-02"}`).text_at("code")
      == "no_such_visit"
    expect make_repair(`{"kind":"glue","nest_id":1}`).status() == 400

    // The third nest and sighting are another site's.
    expect make_repair(join(1, 3)).status() == 404
    expect make_repair(move(1, to: 3)).status() == 404
    expect make_repair(reject(3)).status() == 404

    expect placements() == "1 2 3" and test_db.rows("select id from nest").size == 3
    expect admin().get("/sites/1/repairs").int_at("items.size") == 0
  })
}

test "of two joins that can't both be right, one is made, while an observer is entering sightings" {
  with_server(() => {
    _ = add_site()
    for (month, number) in [(1, 7), (2, 8), (2, 9)] { _ = enter(Seen { month, number }) }
    statuses = tasks.map_index(3, task => match task {
      0 => make_repair(join(1, 2)).status()
      1 => make_repair(join(1, 3)).status()
      else => enter(Seen { month: 3, number: 8 }).status()
    })

    expect (statuses == [201, 409, 201] and placements() == "1 1 3 1")
      or (statuses == [409, 201, 201] and placements() == "1 2 1 2")
  })
}

// A second exchange would undo the first.
test "an exchange is made once, whatever fails before it's retried" {
  with_server(() => {
    _ = add_site()
    for (month, number) in [(1, 7), (1, 8), (2, 7), (2, 8)] { _ = enter(Seen { month, number }) }
    reviewer = admin().with_header("idempotency-key", "k")
    body = exchange(1, 2, from_month: 2)
    _ = simulate(() => reviewer.post("/sites/1/repairs", body))
    expect becomes_true(2m, () => reviewer.post("/sites/1/repairs", body).end is :status(201))
    expect placements() == "1 2 2 1" and test_db.rows("select id from repair").size == 1
  })
}
