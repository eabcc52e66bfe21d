// Marks on sightings whose number was a slip. Nest A has the id 1, and B has 2.
import keys { KeyChecks }
import tasks
import server/scenarios
import server/test_db
import ../role { Role }
import ./helpers {
  Seen, add_person, add_site, admin, close_neighbor, cut, enter, exchange, first_remedy, join,
  lifetimes, make_repair, mark, marked_ids, move, observations, old_nest, placements, problems,
  refusal_of, reject, restore, unmark, vouch, with_server, with_was_slip,
}

with scenarios, Keys, KeyChecks = helpers.server_keys()

// A is #7 and B is #8, but in March each is entered with the other's number.
fn swap_close_neighbors() {
  _ = add_site(:complete_until(7))
  for seen in [old_nest(2, 7), close_neighbor(2, 8), old_nest(3, 8), close_neighbor(3, 7)] {
    _ = enter(seen)
  }
}

// B is 200 m from A. In March only B is seen, and it's entered with A's number.
fn move_distant_slip() {
  _ = add_site(:complete_until(7))
  for seen in [old_nest(2, 7), old_nest(2, 8, along: 200), old_nest(3, 7, along: 200)] {
    _ = enter(seen)
  }

  expect placements() == "1 2 1?"
  expect make_repair(move(3, to: 2, was_slip: true)).status() == 201
}

// ## Marking by a move or an exchange

test "every role sees a slip's mark beside the number that was written, and the log has it too" {
  with_server(() => {
    swap_close_neighbors()
    before = observations()
    body = exchange(1, 2, from_month: 3, was_slip: true)
    reply = make_repair(body)
    expect reply.json_at("repair") == body and not reply.json_at("changes").contains("was_slip")
    expect admin().get("/sites/1/repairs").json_at("items") == "[{reply.body}]"
    expect marked_ids() == [3, 4] and observations() == before

    for rank in Role.all {
      viewer = add_person(rank.name, rank)
      for (nest, written) in [(1, 8), (2, 7)] {
        shown = viewer.get("/sites/1/nests/{nest}")
        expect not shown.json_at("sightings.0").contains("was_slip")
        expect shown.json_at("sightings.1.was_slip") == "true"
          and shown.int_at("sightings.1.number") == written
        expect viewer.get("/sites/1/nests").json_at("items.{nest - 1}") == shown.body
      }
    }
  })
}

test "a move or an exchange that wasn't a slip takes away the marks of just those that it moves" {
  says_false = each(false, true)
  with_server(() => {
    swap_close_neighbors()
    for seen in [old_nest(4, 7), close_neighbor(4, 8)] { _ = enter(seen) }
    _ = make_repair(exchange(1, 2, from_month: 3, was_slip: true))
    expect marked_ids() == [3, 4, 5, 6]

    (back, away) = (exchange(1, 2, from_month: 4), move(3))
    sent = [back, away].map(body => if says_false { with_was_slip(body, "false") } else { body })
    expect make_repair(sent[0]).json_at("repair") == back
    expect marked_ids() == [3, 4] and enter(old_nest(5, 7)).int_at("nest_id") == 1

    expect make_repair(sent[1]).json_at("repair") == away
    expect marked_ids() == [4]
  })
}

test "a mark outlasts a rejection, a join, a restoration, a cut and its dispute's being settled" {
  with_server(() => {
    _ = add_site()
    for month in [1, 2, 2] { _ = enter(Seen { month, number: 7 }) }
    for (body, expected) in [
      (move(2, was_slip: true), "1 2 1"),
      (reject(2), "1 2x 1"),
      (join(1, 2), "1 1x 1"),
      (restore(2), "1 1? 1"),
      (cut(1, from_month: 2), "1 3? 3"),
      (move(3), "1 3 4"),
    ] {
      expect make_repair(body).status() == 201 and placements() == expected and marked_ids() == [2]
    }
  })
}

test "only a move or an exchange takes was_slip, and only as true or false" {
  with_server(() => {
    _ = add_site()
    for (month, number) in [(1, 7), (2, 7), (3, 8), (3, 8)] { _ = enter(Seen { month, number }) }
    _ = make_repair(reject(4))
    before = test_db.rows("select * from sighting order by id")

    for body in [cut(1, from_month: 2), join(1, 2), reject(1), restore(4), vouch(1)] {
      for value in ["true", "false", "null"] {
        expect make_repair(with_was_slip(body, value)).status() == 400
      }
    }

    for value in [`"yes"`, "1", "null"] {
      expect make_repair(with_was_slip(move(1), value)).status() == 400
    }

    expect test_db.rows("select * from sighting order by id") == before
    expect admin().get("/sites/1/repairs").int_at("items.size") == 1
  })
}

// ## Where a marked number leads

test "after a slip the right numbers lead to the right nests, and otherwise they stay swapped" {
  was_slip = each(true, false)
  with_server(() => {
    swap_close_neighbors()
    _ = make_repair(exchange(1, 2, from_month: 3, was_slip: was_slip))
    for month in 4..=6 { _ = enter(old_nest(month, 7)) }
    _ = enter(close_neighbor(4, 8))

    (long, short) = ("120 to 181", "59 to 120")
    expect lifetimes(admin()) == if was_slip { [long, short] } else { [short, long] }
    expect marked_ids() == if was_slip { [3, 4] } else { [] }
  })
}

test "a slip that was moved doesn't take its number along" {
  with_server(() => {
    move_distant_slip()
    _ = enter(old_nest(4, 7))
    expect placements() == "1 2 2 1" and marked_ids() == [3]
  })
}

test "a slip's correction follows it and is marked, even if the slip was rejected first" {
  rejects_first = each(true, false)
  with_server(() => {
    move_distant_slip()
    if rejects_first { _ = make_repair(reject(3)) }
    correction = enter(old_nest(3, 7, along: 200, height: 15))
    expect correction.int_at("nest_id") == 2 and not correction.contains("was_slip")
    if not rejects_first {
      expect correction.text_at("conflict.reason") == "same_visit"
      _ = make_repair(reject(3))
    }

    _ = enter(old_nest(4, 7))
    expect placements() == "1 2 2x 2 1" and marked_ids() == [3, 4]
  })
}

test "a slip to an unused number doesn't capture the nest that later gets it" {
  with_server(() => {
    _ = add_site(:complete_until(7))
    for seen in [old_nest(2, 7), old_nest(3, 12)] { _ = enter(seen) }
    _ = make_repair(move(2, to: 1, was_slip: true))
    for month in 4..=6 { _ = enter(old_nest(month, 12, along: 15, height: 16)) }
    expect placements() == "1 1 3 3 3" and marked_ids() == [2]
    expect lifetimes(admin()) == ["28 to 90", "61 to 122"]
    expect problems() == ["renumbered 3"] and first_remedy() == join(1, 3)

    // On its own visit it still leads its correction.
    _ = enter(old_nest(3, 12, height: 15))
    expect placements() == "1 1 3 3 3 1?" and marked_ids() == [2, 6]
  })
}

test "on its own visit, a marked sighting comes after one that stands, and ties with a rejected one" {
  moved = each(1, 2)
  with_server(() => {
    _ = add_site()
    for _ in 0..2 { _ = enter(Seen { month: 1, number: 7 }) }
    _ = make_repair(move(moved, was_slip: true))
    expect enter(Seen { month: 1, number: 7 }).int_at("nest_id") == 1 and marked_ids() == [moved]

    for sighting_id in [3 - moved, 3] { _ = make_repair(reject(sighting_id)) }

    nest_id = enter(Seen { month: 1, number: 7 }).int_at("nest_id")
    expect (nest_id, marked_ids()) == if moved == 1 { (2, [1, 4]) } else { (1, [2]) }
  })
}

test "a correction that's entered while its slip is being moved is marked just if it follows it" {
  with_server(() => {
    _ = add_site()
    for month in 1..=2 { _ = enter(Seen { month, number: 7 }) }
    statuses = tasks.map_index(2, task => match task {
      0 => make_repair(move(2, was_slip: true)).status()
      else => enter(Seen { month: 2, number: 7 }).status()
    })

    expect statuses == [201, 201]
    expect (placements() == "1 2 2?" and marked_ids() == [2, 3])
      or (placements() == "1 2 1" and marked_ids() == [2])
  })
}

// ## Marking an earlier slip

test "a slip that was moved earlier can be marked, though it's the cause of a later dispute" {
  with_server(() => {
    _ = add_site(:complete_until(5))
    distant = Seen { ..old_nest(2, 8, along: 200), decay: :recent }
    for seen in [old_nest(2, 7), distant, old_nest(3, 7, along: 200)] { _ = enter(seen) }
    _ = make_repair(move(3, to: 2))
    _ = enter(Seen { ..distant, month: 4 })
    expect placements() == "1 2 2 2?"

    reply = make_repair(mark(3))
    expect reply.status() == 201 and placements() == "1 2 2 2?"
    expect admin().get("/sites/1/nests/2").json_at("sightings.1.was_slip") == "true"
    expect test_db.rows("select id from nest").size == 2
    expect reply.json_at("repair") == mark(3) and reply.json_at("changes") == "[]"
    expect admin().get("/sites/1/repairs").json_at("items.1") == reply.body

    _ = enter(old_nest(4, 7))
    expect placements() == "1 2 2 2? 1" and lifetimes(admin())[0] == "59 to 120"
  })
}

test "a stray that's alone in its nest can be marked, and leads its number again once unmarked" {
  is_unmarked = each(false, true)
  with_server(() => {
    _ = add_site(:complete_until(6))
    for seen in [old_nest(2, 7), old_nest(3, 7, along: 200), old_nest(3, 7)] { _ = enter(seen) }
    _ = make_repair(move(2))
    expect make_repair(mark(2)).status() == 201

    if is_unmarked {
      expect make_repair(unmark(2)).json_at("changes") == "[]"
      expect not admin().get("/sites/1/nests/2").contains("was_slip")
      _ = enter(old_nest(4, 7))
      expect placements() == "1 2 1 2?"
    } else {
      for month in 4..=5 { _ = enter(old_nest(month, 7)) }
      expect placements() == "1 2 1 1 1" and lifetimes(admin()) == ["89 to 151", "0 to 59"]
    }
  })
}

test "unmarking a slip leaves the mark on the correction that followed it" {
  with_server(() => {
    _ = add_site(:complete_until(5))
    for seen in [old_nest(2, 7), old_nest(2, 8, along: 200), old_nest(3, 7, along: 200)] {
      _ = enter(seen)
    }

    expect make_repair(move(3, to: 2, was_slip: true)).status() == 201
    _ = enter(old_nest(3, 7, along: 200, height: 15))
    for (body, expected) in [(unmark(3), "1 2 2 2?"), (reject(3), "1 2 2x 2")] {
      expect make_repair(body).status() == 201 and placements() == expected and marked_ids() == [4]
    }

    _ = enter(old_nest(4, 7))
    expect placements() == "1 2 2x 2 1" and lifetimes(admin()) == ["59 to 120", "28 to 90"]
  })
}

test "only a reviewer marks or unmarks, on the sighting's own site, and a refusal isn't logged" {
  with_server(() => {
    (path, elsewhere) = ("{add_site()}/repairs", "{add_site(name: "Swamp")}/repairs")
    _ = enter(old_nest(2, 7))
    (observer, reviewer) = (add_person("oki", :observer), add_person("rini", :reviewer))
    expect refusal_of(reviewer.post(path, unmark(1))) == "409 changes_nothing"

    for logged, (body, of_missing) in [(mark(1), mark(2)), (unmark(1), unmark(2))] {
      marks = marked_ids()
      expect observer.post(path, body).status() == 403
      expect reviewer.post(elsewhere, body).status() == 404
      expect reviewer.post(path, of_missing).status() == 404
      for value in ["true", "false", "null"] {
        expect reviewer.post(path, with_was_slip(body, value)).status() == 400
      }

      expect marked_ids() == marks and reviewer.post(path, body).status() == 201
      expect refusal_of(reviewer.post(path, body)) == "409 changes_nothing"
      expect test_db.rows("select id from repair").size == logged + 1
    }
  })
}

test "a sighting of any status can be marked and unmarked, and keeps that status" {
  with_server(() => {
    _ = add_site()
    for month in [1, 2, 3, 3] { _ = enter(old_nest(month, 7)) }
    expect make_repair(reject(1)).status() == 201 and make_repair(vouch(2)).status() == 201
    for id in 1..=4 {
      expect make_repair(mark(id)).status() == 201 and marked_ids() == [id]
      expect placements() == "1x 1v 1 1?"
      expect make_repair(unmark(id)).status() == 201 and marked_ids() == []
      expect placements() == "1x 1v 1 1?"
    }
  })
}

test "of two reviewers who mark a slip at once, one does, while an observer is entering its number" {
  with_server(() => {
    _ = add_site()
    _ = enter(old_nest(2, 7))
    statuses = tasks.map_index(3, task => match task {
      0 | 1 => make_repair(mark(1)).status()
      else => enter(old_nest(2, 7)).status()
    })

    expect statuses == [201, 409, 201] or statuses == [409, 201, 201]
    expect placements() == "1 1?" and test_db.rows("select id from repair").size == 1
    expect marked_ids() == [1] or marked_ids() == [1, 2]
  })
}
