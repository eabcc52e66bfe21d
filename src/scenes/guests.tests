// What a guest can learn of where nests are. The first two tests find each route by themselves,
// including any that's added later.
import keys { KeyChecks }
import server/scenarios { Reply, anonymous }
import server/two_worlds
import ./helpers {
  Seen, add_person, add_site, admin, cut, date_of, enter, exchange, join, make_repair, mark, move,
  placements, reject, restore, set_complete, unmark, vouch, with_server,
}

with scenarios, Keys, KeyChecks = helpers.server_keys()

test "nothing that a guest is sent depends on where a lone sighting is" {
  set_time_limit(5m)
  two_worlds.run(with_server, worlds => {
    _ = add_site()
    guest = add_person("gus", :guest)
    _ = worlds.secretly_either(
      owner: admin(),
      outsiders: [guest, anonymous()],
      () => enter(Seen { month: 1, number: 7 }),
      () => enter(Seen { month: 1, number: 7, along: 4_000, longitude: 114.2 }),
    )
    set_complete(date_of(2), true)
    worlds.also_get(["/sites/1/nests/1", "/sites/1/nests?latitude=-2.31642&longitude=113.90817"])
  })
}

// Where a survey's sightings are, in meters along the trail. `near` is within the limit of `first`.
data Layout { first: Int, near: Int, far: Int, neighbor: Int, longitude: F64 }

// Makes each kind of repair, and leaves each kind of dispute, a rejected sighting, a marked one, a
// vouched one and a number that comes back.
fn survey_with_disputes(layout: Layout) -> Reply {
  Layout { first, near, far, neighbor, longitude } = layout
  for seen in [
    Seen { month: 2, number: 7, along: first, decay: :old },
    Seen { month: 3, number: 7, along: near, decay: :old },
    Seen { month: 3, number: 7, along: first, decay: :old },
    Seen { month: 4, number: 7, along: far, decay: :old },
    Seen { month: 4, number: 7, along: near, decay: :old, height: 20 },
    Seen { month: 4, number: 7, along: near },
    Seen { month: 2, number: 8, along: neighbor },
    Seen { month: 3, number: 8, along: far },
    Seen { month: 4, number: 8, along: neighbor },
    Seen { month: 5, number: 9, along: near, was_rebuilt: true },
  ] {
    _ = enter(Seen { ..seen, longitude })
  }

  for (body, status) in [
    (join(2, 3), 409),
    (join(1, 3), 201),
    (cut(2, from_month: 4), 201),
    (exchange(2, 4, from_month: 4), 201),
    (reject(4), 201),
    (restore(4), 201),
    (reject(9), 201),
    (move(8, was_slip: true), 201),
    (mark(3), 201),
    (unmark(3), 201),
  ] {
    expect make_repair(body).status() == status
  }

  for (month, along) in [(2, first), (5, near)] {
    _ = enter(Seen { month, number: 10, along, longitude })
  }

  _ = enter(Seen { month: 2, number: 11, along: far, longitude })
  _ = enter(Seen { month: 3, number: 11, along: neighbor, longitude })
  expect make_repair(vouch(14)).status() == 201

  expect placements() == "1 1 1? 1? 1? 1? 2 5 2x 1 6 6 7 7v"
  shown = admin().get("/sites/1/nests/1")
  for reason in ["same_visit", "too_far", "height_differs", "decay_reversed"] {
    expect shown.contains(reason)
  }

  shown
}

test "a guest can't tell two surveys apart if the same sightings are within the distance limit" {
  set_time_limit(5m)

  // Every distance differs, as do the hemisphere and the order along the trail.
  here = Layout { first: 0, near: 1, far: 27, neighbor: 60, longitude: 113.90817 }
  there = Layout {
    first: 300_000,
    near: 299_976,
    far: 291_000,
    neighbor: 299_000,
    longitude: -75.2,
  }

  two_worlds.run(with_server, worlds => {
    _ = add_site()
    guest = add_person("gus", :guest)
    _ = worlds.secretly_either(
      owner: admin(),
      outsiders: [guest, anonymous()],
      () => survey_with_disputes(here),
      () => survey_with_disputes(there),
    )
    for month in [1, 3, 4, 6] { set_complete(date_of(month), true) }
    worlds.also_get([1, 2, 5, 7].map(id => "/sites/1/nests/{id}"))
    worlds.also_get(
      [
        "status=disputed", "status=vouched", "number=8", "limit=1",
        "latitude=-2.31642&longitude=113.90817&within_m=30",
      ].map(query => "/sites/1/nests?{query}")
    )
  })
}

test "a guest does learn whether two sightings of a nest are within the distance limit" {
  along = each(24, 26)
  with_server(() => {
    path = "{add_site()}/nests/1"
    _ = enter(Seen { month: 1, number: 7 })
    _ = enter(Seen { month: 2, number: 7, along })
    verdict = if along < 25 {
      `"accepted"`
    } else {
      `"disputed","conflict":{"reason":"too_far","other_id":1}`
    }

    rest = `,"visit":"2026-02-01","number":7,"height_m":10.00,"decay":"fresh","was_rebuilt":false,"observer_id":1}`
    expect add_person("gus", :guest).get(path).json_at("sightings.1")
      == `{"id":2,"status":` + verdict + rest
  })
}
