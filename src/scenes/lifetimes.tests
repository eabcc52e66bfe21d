// The report of lifetimes.
import keys { KeyChecks }
import server/scenarios
import ../role { Role }
import ./helpers {
  Seen, add_person, add_site, admin, cut, date_of, enter, first_remedy, join, lifetimes,
  make_repair, old_nest, placements, problems, reject, set_complete, vouch, with_server,
}

with scenarios, Keys, KeyChecks = helpers.server_keys()

// ## Bounds and flags

test "joining a renumbered nest turns two short lifetimes into one long one" {
  with_server(() => {
    (path, guest) = ("{add_site()}/lifetimes", add_person("gus", :guest))
    for (month, number) in [(2, 7), (3, 7), (4, 8)] { _ = enter(Seen { month, number }) }
    expect guest.get(path).body == `{"items":[]}`

    // May's visit is left incomplete, so it says nothing about a nest that it didn't find.
    for month in [1, 2, 3, 4, 6] { set_complete(date_of(month), true) }
    split = guest.get(path)
    expect split.int_at("items.0.shortest_days") == 28
      and split.int_at("items.0.longest_days") == 90
    expect split.int_at("items.1.shortest_days") == 0 and split.int_at("items.1.longest_days") == 92

    _ = make_repair(join(1, 2))
    expect guest.get(path).json_at("items")
      == `[{"nest_id":1,"shortest_days":59,"longest_days":151,`
        + `"absent_before":"2026-01-01","first_seen":"2026-02-01","last_seen":"2026-04-01",`
        + `"absent_after":"2026-06-01","was_rebuilt":false,"is_disputed":false,"has_gap":false,`
        + `"has_vouched":false}]`
    expect guest.get("/sites/2/lifetimes").status() == 404
  })
}

test "a lifetime says if it's open-ended, spans a rebuilding or is disputed" {
  with_server(() => {
    path = "{add_site()}/lifetimes"
    _ = enter(Seen { month: 1, number: 7, decay: :old })
    _ = enter(Seen { month: 2, number: 7, was_rebuilt: true })
    _ = enter(Seen { month: 3, number: 7, height: 30 })
    for month in 1..=4 { set_complete(date_of(month), true) }
    expect admin().get(path).json_at("items")
      == `[{"nest_id":1,"shortest_days":31,"longest_days":null,`
        + `"absent_before":null,"first_seen":"2026-01-01","last_seen":"2026-02-01",`
        + `"absent_after":"2026-04-01","was_rebuilt":true,"is_disputed":true,"has_gap":false,`
        + `"has_vouched":false}]`
  })
}

test "only an accepted rebuilding flags a lifetime, and a rejected sighting is no dispute" {
  with_server(() => {
    path = "{add_site()}/lifetimes"
    _ = enter(Seen { month: 1, number: 7 })
    _ = enter(Seen { month: 2, number: 7, height: 30, was_rebuilt: true })
    set_complete(date_of(3), true)
    expect admin().get(path).contains(`"was_rebuilt":false,"is_disputed":true`)

    expect make_repair(reject(2)).status() == 201
    expect admin().get(path).contains(`"was_rebuilt":false,"is_disputed":false`)
  })
}

// ## Gaps

test "a number that's used again months later flags the lifetime, until the nest is cut" {
  with_server(() => {
    _ = add_site(:complete_until(12))
    _ = enter(Seen { month: 2, number: 7, height: 14 })
    _ = enter(Seen { month: 11, number: 7, height: 14, along: 20 })
    for rank in Role.all {
      expect lifetimes(add_person(rank.name, rank)) == ["273 to 334 with a gap"]
    }

    body = cut(1, from_month: 11)
    expect admin().get("/sites/1/suggestions").json_at("items")
      == `[{"problem":"returned","nest_id":1,"sighting_id":2,"remedies":[{"repair":`
        + body
        + `,"settles":0}]}]`
    expect make_repair(body).status() == 201
    expect lifetimes(admin()) == ["0 to 59", "0 to 61"] and problems() == []
  })
}

test "a gap closes when a visit is reopened, or has a sighting of any status" {
  with_server(() => {
    _ = add_site(:complete_until(6))
    for month in [2, 5] { _ = enter(old_nest(month, 7)) }
    expect lifetimes(admin()) == ["89 to 151 with a gap"]

    set_complete(date_of(4), false)
    expect lifetimes(admin()) == ["89 to 151"] and problems() == []

    set_complete(date_of(4), true)
    expect enter(old_nest(3, 7, height: 30)).text_at("status") == "disputed"
    expect lifetimes(admin()) == ["89 to 151"]

    expect make_repair(reject(3)).status() == 201
    expect lifetimes(admin()) == ["89 to 151"]
  })
}

test "a vouched sighting can end a gap, and has a lifetime of its own after the cut" {
  with_server(() => {
    _ = add_site(:complete_until(7))
    for seen in [old_nest(2, 7), old_nest(6, 7, height: 30)] { _ = enter(seen) }
    expect lifetimes(admin()) == ["0 to 181"]

    _ = make_repair(vouch(2))
    expect lifetimes(admin()) == ["120 to 181 with a gap, vouched"] and problems() == ["returned 2"]

    expect make_repair(first_remedy()).status() == 201 and placements() == "1 2v"
    expect lifetimes(admin()) == ["0 to 59", "0 to 61, vouched"]
  })
}
