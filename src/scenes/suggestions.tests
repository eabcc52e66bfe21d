// What's suggested to a reviewer. src/suggest.tests has more cases, without a server.
import keys { KeyChecks }
import time
import server/scenarios
import ../history { Decay }
import ../sites { Meters }
import ./helpers {
  Seen, add_person, add_site, admin, close_neighbor, date_of, enter, first_remedy, join, lifetimes,
  lives, make_repair, move, old_nest, placements, problems, refusal_of, reject, remedies, restore,
  set_complete, vouch, with_server,
}

with scenarios, Keys, KeyChecks = helpers.server_keys()

fn uneven_visits() -> List<time.Date> {
  [time.Date { year: 2025, month: 12, day: 1 }, date_of(1)]
    + [1, 8, 15, 22].map(day => date_of(4, day))
    + [date_of(8)]
}

// ## Disputes

test "a reviewer untangles a site by posting the repairs that are suggested" {
  with_server(() => {
    path = "{add_site()}/suggestions"
    for (month, number, height) in [(1, 7, 10), (1, 8, 20), (2, 7, 20), (2, 8, 10), (3, 9, 10)] {
      _ = enter(Seen { month, number, height: Meters(height) })
    }

    set_complete(date_of(3), true)
    expect add_person("oki", :observer).get(path).status() == 403
    expect placements() == "1 2 1? 2? 3"
    first = admin().get(path)
    expect first.text_at("items.0.problem") == "disputed"
      and first.text_at("items.0.conflict.reason") == "height_differs"
    expect first.json_at("items.0.remedies.0")
      == `{"repair":{"kind":"exchange","nest_id":1,"other_nest_id":2,"from_visit":"2026-02-01"},"settles":2}`

    for expected in ["1 2 2 1 3", "1 2 2 1 1"] {
      expect make_repair(first_remedy()).status() == 201
      expect placements() == expected
    }

    expect admin().get(path).body == `{"items":[]}`
  })
}

test "a grade that was too far gone is vouched for, though it's the later ones that are disputed" {
  with_server(() => {
    _ = add_site(:complete_until(8))
    grades: List<Decay> = [:fresh, :very_old, :recent, :old, :old, :very_old]
    for at, decay in grades { _ = enter(Seen { ..old_nest(2 + at, 7), decay }) }
    expect remedies() == ["vouch 2 (3)", "cut 1 at 2026-04-01 (3)", "vouch 3 (1)"]

    expect make_repair(vouch(2)).status() == 201 and placements() == "1 1v 1 1 1 1"
    expect lifetimes(admin()) == ["150 to 212, vouched"]
  })
}

test "a position that drifted can be vouched for, which is only suggested if it's near" {
  along = each(30, 60)
  with_server(() => {
    _ = add_site(:complete_until(6))
    for seen in [old_nest(2, 7), old_nest(3, 7), old_nest(4, 7, along)] { _ = enter(seen) }
    offered: List<Text> = ["vouch 3 (1)", "cut 1 at 2026-04-01 (1)", "reject 3 (1)"]
    expect remedies() == offered.last_items(if along == 30 { 3 } else { 2 })
    expect lifetimes(admin()) == ["28 to 120"]

    expect make_repair(vouch(3)).status() == 201 and lifetimes(admin()) == ["59 to 120, vouched"]
  })
}

test "a nest that's twice in the same new place calls for a cut before a vouch" {
  with_server(() => {
    _ = add_site(:complete_until(6))
    for month in 2..=5 {
      _ = enter(old_nest(month, 7, along: if month < 4 { 0 } else { 30 }))
    }

    expect remedies() == ["cut 1 at 2026-04-01 (2)", "vouch 3 (1)", "move 3 to new (1)"]
  })
}

test "a mark doesn't change what's suggested, and isn't in it" {
  (was_slip, along) = (each(true, false), each(0, 60))
  with_server(() => {
    _ = add_site()
    for seen in [Seen { month: 1, number: 7 }, Seen { month: 2, number: 8, along, height: 20 }] {
      _ = enter(seen)
    }

    _ = make_repair(reject(2))
    _ = make_repair(move(2, to: 1, was_slip: was_slip))
    _ = make_repair(restore(2))

    // A move to a new nest would do what the cut does, apart from the mark.
    cutting = `{"repair":{"kind":"cut","nest_id":1,"from_visit":"2026-02-01"},"settles":1}`
    rejection = `{"repair":{"kind":"reject","sighting_id":2},"settles":1}`
    vouches = `{"repair":{"kind":"vouch","sighting_id":2},"settles":1},`
      + `{"repair":{"kind":"vouch","sighting_id":1},"settles":1}`
    expect admin().get("/sites/1/suggestions").json_at("items.0.remedies")
      == if along == 0 { "[{vouches},{cutting}]" } else { "[{cutting},{rejection}]" }
  })
}

test "a nest that was seen on the visit before is offered for a move, though a later one is nearer" {
  with_server(() => {
    _ = add_site(:complete_on(uneven_visits()))
    for seen in [old_nest(1, 7), old_nest(1, 8, along: 200)] { _ = enter(seen) }
    for (day, number) in [(22, 7), (1, 8)] {
      expect enter(Seen { ..old_nest(4, number), day }).status() == 201
    }

    expect remedies() == ["move 4 to 1 (1)", "cut 2 at 2026-04-01 (1)", "reject 4 (1)"]
  })
}

test "a remedy is still made when its dispute is over" {
  with_server(() => {
    _ = add_site(:complete_until(5))
    for seen in [old_nest(2, 7), old_nest(3, 7, height: 16), old_nest(3, 7)] { _ = enter(seen) }
    stale = first_remedy()
    expect stale == reject(3)
    expect make_repair(reject(2)).status() == 201 and lifetimes(admin()) == ["28 to 90"]

    expect make_repair(stale).status() == 201 and placements() == "1 1x 1x"
    expect lifetimes(admin()) == ["0 to 59"]
    expect lives(admin()).all(life => not life.is_disputed and not life.was_rebuilt)
  })
}

// ## Two entries on one visit
// Nest A has the id 1, and B has 2. March's entries are sightings 3 and 4.

fn see_close_neighbors_in_february() {
  _ = add_site(:complete_until(4))
  for seen in [old_nest(2, 7), close_neighbor(2, 8)] { _ = enter(seen) }
}

test "a close neighbor that was entered under a nest's number is moved, whichever came first" {
  is_neighbor_first = each(true, false)
  with_server(() => {
    see_close_neighbors_in_february()
    (a, b) = (old_nest(3, 7), close_neighbor(3, 7))
    for seen in if is_neighbor_first { [b, a] } else { [a, b] } { _ = enter(seen) }

    (wrong, right) = if is_neighbor_first { (3, 4) } else { (4, 3) }
    expect remedies() == ["move {wrong} to 2 (1)", "reject 4 (1)", "move {right} to 2 (1)"]
    expect make_repair(first_remedy()).status() == 201
    expect placements() == if is_neighbor_first { "1 2 2 1" } else { "1 2 1 2" }
    expect lifetimes(admin()) == ["28 to 90", "28 to 90"] and problems() == []
  })
}

test "a true double entry is rejected before either entry is moved to a close neighbor" {
  with_server(() => {
    see_close_neighbors_in_february()
    for _ in 0..2 { _ = enter(old_nest(3, 7)) }
    expect remedies() == ["reject 4 (1)", "move 4 to 2 (1)", "move 3 to 2 (1)"]
  })
}

test "a vouched sighting that holds the visit isn't offered for a move" {
  with_server(() => {
    see_close_neighbors_in_february()
    _ = enter(close_neighbor(3, 7))
    expect make_repair(vouch(3)).status() == 201
    _ = enter(old_nest(3, 7))
    expect remedies() == ["reject 4 (1)", "move 4 to 2 (1)", "move 4 to new (1)"]
  })
}

// ## Renumberings

test "only complete visits keep two nests from being paired, in whatever order they were marked" {
  with_server(() => {
    path = "{add_site()}/suggestions"
    for (month, number) in [(1, 7), (6, 8)] { _ = enter(Seen { month, number }) }
    for month in [6, 4, 1] { set_complete(date_of(month), true) }
    expect admin().get(path).text_at("items.0.problem") == "renumbered"

    set_complete(date_of(2), true)
    expect admin().get(path).body == `{"items":[]}`
  })
}

test "a join isn't suggested until the new nest's first visit, or a later one, is complete" {
  with_server(() => {
    _ = add_site(:complete_until(4))
    for month in 3..=4 { set_complete(date_of(month), false) }
    _ = enter(Seen { ..old_nest(2, 7), decay: :fresh })
    _ = enter(Seen { ..old_nest(3, 12, along: 15), decay: :recent })
    expect problems() == []

    set_complete(date_of(4), true)
    expect problems() == ["renumbered 2"] and first_remedy() == join(1, 2)
    set_complete(date_of(4), false)
    expect problems() == []
    set_complete(date_of(3), true)
    expect problems() == ["renumbered 2"] and first_remedy() == join(1, 2)

    expect enter(Seen { ..old_nest(3, 7), decay: :recent }).text_at("status") == "accepted"
    expect problems() == []
  })
}

test "a reviewer can join two nests before any visit is complete" {
  with_server(() => {
    _ = add_site()
    for (month, number) in [(2, 7), (3, 12)] { _ = enter(old_nest(month, number)) }
    expect problems() == []
    expect make_repair(join(1, 2)).status() == 201
  })
}

test "vouching for a bad reading lets a renumbered nest be found and joined" {
  with_server(() => {
    _ = add_site(:complete_until(6))
    for seen in [old_nest(2, 7), old_nest(3, 7, height: 9.5)] { _ = enter(seen) }
    for month in 4..=5 { _ = enter(old_nest(month, 12, height: 15)) }
    expect problems() == [] and refusal_of(make_repair(join(1, 2))) == "409 height_differs"

    _ = make_repair(vouch(2))
    expect problems() == ["renumbered 3"]
    expect first_remedy() == join(1, 2)
    expect make_repair(join(1, 2)).status() == 201 and lifetimes(admin()) == ["89 to 151, vouched"]
  })
}

test "a nest that was seen on the visit before is offered for a join, though a later one is nearer" {
  with_server(() => {
    _ = add_site(:complete_on(uneven_visits()))
    _ = enter(old_nest(1, 7))
    for (day, number) in [(22, 7), (1, 12), (8, 12), (15, 12)] {
      expect enter(Seen { ..old_nest(4, number), day }).status() == 201
    }

    expect problems() == ["renumbered 3", "returned 2"]
    expect first_remedy() == join(1, 2)

    expect make_repair(first_remedy()).status() == 201 and lifetimes(admin()) == ["111 to 243"]
  })
}

test "only the five closest nests are tried, even if none would do and a sixth would" {
  with_server(() => {
    _ = add_site(:complete_until(4))
    _ = enter(old_nest(2, 7, along: 20))
    for number in 1..=5 {
      _ = enter(Seen { ..old_nest(2, number, along: number), decay: :very_old })
    }

    _ = enter(old_nest(3, 12))
    expect problems() == []

    expect make_repair(reject(2)).status() == 201
    expect problems() == ["renumbered 7"] and remedies() == ["join 1 7 (0)"]
  })
}

test "in the order of joins, a meter of height counts as five on the ground" {
  with_server(() => {
    _ = add_site(:complete_until(4))
    for seen in [old_nest(2, 7, along: 9), old_nest(2, 8, height: 16), old_nest(2, 9, along: 11)] {
      _ = enter(seen)
    }

    _ = enter(old_nest(3, 12))
    expect remedies() == ["join 1 4 (0)", "join 2 4 (0)", "join 3 4 (0)"]
  })
}

// ## Gaps

test "a gap that a renumbered nest would fill is suggested last, and the join closes it" {
  with_server(() => {
    _ = add_site(:complete_until(7))
    for (month, number) in [(2, 7), (3, 7), (4, 12), (5, 12), (6, 7)] {
      _ = enter(old_nest(month, number))
    }

    expect problems() == ["renumbered 3", "returned 5"]

    expect first_remedy() == join(1, 2) and make_repair(join(1, 2)).status() == 201
    expect problems() == [] and lifetimes(admin()) == ["120 to 181"]
  })
}

test "gaps are suggested after disputes and by nest id, even in nests that still stand" {
  with_server(() => {
    _ = add_site(:complete_until(6))
    for (month, number) in [(3, 7), (1, 8), (4, 8), (6, 7), (6, 8), (6, 8)] {
      _ = enter(old_nest(month, number, along: 100 * number))
    }

    expect problems() == ["disputed 6", "returned 4", "returned 3"] and lifetimes(admin()) == []
  })
}
