// Showing nests, and finding them.
import keys { KeyChecks }
import server/scenarios
import ../role { Role }
import ../sites { Meters }
import ./helpers {
  Seen, add_person, add_site, admin, enter, histories_found, join, make_repair, move, nests_found,
  old_nest, pages_of, placements, reject, vouch, with_server,
}

with scenarios, Keys, KeyChecks = helpers.server_keys()

// ## Histories

test "a nest is shown in the order of its visits, and to a guest without its location" {
  with_server(() => {
    path = "{add_site()}/nests"
    _ = enter(Seen { month: 2, number: 7 })
    _ = enter(Seen { month: 1, number: 7, decay: :old })

    (observer, guest) = (add_person("oki", :observer), add_person("gus", :guest))
    start = `{"id":2,"status":"disputed","conflict":{"reason":"decay_reversed","other_id":1},"visit":"2026-01-01","number":7,`
    location = `"location":{"latitude":-2.31642,"longitude":113.90817},`
    end = `"height_m":10.00,"decay":"old","was_rebuilt":false,"observer_id":1}`
    expect observer.get("{path}/1").json_at("sightings.0") == start + location + end
    expect observer.get(path).json_at("items.0.sightings.0") == start + location + end
    expect guest.get("{path}/1").json_at("sightings.0") == start + end
    expect guest.get(path).json_at("items.0.sightings.0") == start + end

    expect guest.get("{path}/2").status() == 404
    expect guest.get("{add_site(name: "Swamp")}/nests/1").status() == 404
  })
}

test "nests are paged, and found by status or number" {
  with_server(() => {
    path = "{add_site()}/nests"
    for number in [7, 8, 9, 8] { _ = enter(Seen { month: 1, number }) }

    first = admin().get("{path}?limit=2")
    expect first.int_at("items.size") == 2 and first.int_at("items.1.sightings.size") == 2
    expect admin().get("{path}?after={first.text_at("next")}").int_at("items.0.id") == 3

    for query in ["status=disputed", "number=8"] {
      found = admin().get("{path}?{query}")
      expect found.int_at("items.size") == 1 and found.int_at("items.0.id") == 2
      expect found.int_at("items.0.sightings.size") == 2
    }
  })
}

// ## Searching by place

// P and Q are 111 m apart.
const at_p: Str = "latitude=-2.3&longitude=113.9"

const at_q: Str = "latitude=-2.301&longitude=113.9"

fn seen_at(number: Int, latitude: F64, longitude: F64 = 113.9, month: Int = 1) -> Seen {
  Seen { ..old_nest(month, number), latitude, longitude }
}

// They're 0, 22.2, 33.4 and 31.4 m from P.
fn enter_four_near_p(site: Str) {
  for seen in [
    seen_at(1, -2.3),
    seen_at(2, -2.3002),
    seen_at(3, -2.3003),
    seen_at(4, -2.3002, 113.9002),
  ] {
    expect enter(seen, site).status() == 201
  }
}

test "a search finds the nests within a distance of a point" {
  with_server(() => {
    enter_four_near_p(add_site())
    observer = add_person("oki", :observer)
    expect nests_found(observer, at_p) == [1, 2]
    expect nests_found(observer, "{at_p}&within_m=0") == [1]
    expect nests_found(observer, "{at_p}&within_m=32") == [1, 2, 4]
    expect nests_found(observer, "{at_p}&within_m=34") == [1, 2, 3, 4]
    expect observer.get("/sites/1/nests?{at_q}&within_m=1000").body
      == observer.get("/sites/1/nests").body
    expect observer.get("/sites/1/nests?latitude=2.3&longitude=113.9").body == `{"items":[]}`
  })
}

test "a search keeps to its site, and goes by that site's limit unless it gives a distance" {
  with_server(() => {
    enter_four_near_p(add_site())
    swamp = add_site(name: "Swamp", max_distance_m: 40)
    enter_four_near_p(swamp)
    observer = add_person("oki", :observer)
    expect nests_found(observer, at_p, swamp) == [5, 6, 7, 8]
    expect nests_found(observer, "{at_p}&within_m=25", swamp) == [5, 6]
  })
}

test "a search finds a nest by a sighting of any status, and shows its whole history" {
  with_server(() => {
    _ = add_site()
    for (month, latitude) in [(1, -2.3), (2, -2.3), (3, -2.301)] {
      _ = enter(seen_at(7, latitude, month: month))
    }

    expect placements() == "1 1 1?"

    observer = add_person("oki", :observer)
    for query in [at_p, at_q, "{at_q}&status=disputed"] {
      expect histories_found(observer, query) == [(1, [1, 2, 3])]
    }

    expect nests_found(observer, "{at_q}&status=accepted") == []
    expect make_repair(vouch(3)).status() == 201
    expect histories_found(observer, at_q) == [(1, [1, 2, 3])]
    expect make_repair(reject(3)).status() == 201
    expect histories_found(observer, at_q) == [(1, [1, 2, 3])]
    expect make_repair(move(3)).status() == 201
    expect histories_found(observer, at_q) == [(2, [3])]
  })
}

test "one sighting has to have both the number and the place" {
  with_server(() => {
    _ = add_site()
    _ = enter(seen_at(7, -2.3))
    _ = enter(seen_at(12, -2.3002, month: 2))
    expect make_repair(join(1, 2)).status() == 201

    observer = add_person("oki", :observer)
    expect histories_found(observer, "{at_p}&within_m=10&number=7") == [(1, [1, 2])]
    expect nests_found(observer, "{at_p}&within_m=10&number=12") == []
    expect histories_found(observer, "{at_p}&within_m=23&number=12") == [(1, [1, 2])]
  })
}

test "a search's pages are full, though other nests come between those that match" {
  with_server(() => {
    _ = add_site()
    for number in 1..=120 {
      _ = enter(seen_at(number, if number % 2 == 1 { -2.3 } else { -2.301 }))
    }

    observer = add_person("oki", :observer)
    expect pages_of(observer, "{at_p}&limit=25").map(page => page.size) == [25, 25, 10]
    expect nests_found(observer, "{at_p}&limit=25") == List.filled_by(60, n => 2 * n + 1)
  })
}

test "a search lists each nest once, while others are entered and joined between its pages" {
  with_server(() => {
    _ = add_site()
    for number in 1..=4 { _ = enter(seen_at(number, -2.3, month: number)) }

    observer = add_person("oki", :observer)
    next = observer.get("/sites/1/nests?{at_p}&limit=2").text_at("next")
    expect make_repair(join(1, 2)).status() == 201
    for number in [1, 5] { _ = enter(seen_at(number, -2.3, month: 5)) }
    expect nests_found(observer, "{at_p}&after={next}") == [3, 4, 5]
  })
}

test "a search reaches across the equator, the date line and a pole" {
  with_server(() => {
    _ = add_site()
    for seen in [seen_at(1, 0.0001, 110.0), seen_at(2, 0.0, 179.9999), seen_at(3, 89.9999, 0.0)] {
      _ = enter(seen)
    }

    observer = add_person("oki", :observer)
    for (point, nest) in [
      ("latitude=-0.0001&longitude=110", 1),
      ("latitude=0&longitude=-179.9999", 2),
      ("latitude=89.9999&longitude=180", 3),
    ] {
      expect nests_found(observer, point) == [nest]
      expect nests_found(observer, "{point}&within_m=22") == []
    }
  })
}

test "a search and the site's limit agree to the centimeter" {
  with_server(() => {
    observer = add_person("oki", :observer)
    var verdicts = Set<Bool>()
    limits: List<Meters> = [22.22, 22.23, 22.24, 22.25, 22.26]
    for limit in limits {
      site = add_site(name: "{limit}", max_distance_m: limit)
      _ = enter(seen_at(1, -2.3), site)
      is_near = enter(seen_at(1, -2.3002, month: 2), site).text_at("status") == "accepted"
      verdicts.add(is_near)

      _ = enter(seen_at(2, -2.3002), site)
      for query in [at_p, "{at_p}&within_m={limit}"] {
        expect nests_found(observer, query, site).size == if is_near { 2 } else { 1 }
      }
    }

    expect verdicts.size == 2
  })
}

test "a search needs a site, a whole point, and numbers that are in range" {
  with_server(() => {
    path = "{add_site()}/nests"
    for viewer in [add_person("oki", :observer), add_person("gus", :guest)] {
      for query in [
        "latitude=-2.3", "longitude=113.9", "within_m=10", "latitude=-2.3&within_m=10",
        "latitude=91&longitude=113.9", "latitude=-2.3&longitude=-180.1",
        "latitude=NaN&longitude=113.9", "latitude=-2.3&longitude=inf",
        "latitude=-2.3&longitude=east", "latitude=&longitude=",
      ] {
        expect viewer.get("{path}?{query}").status() == 400
      }

      for within in ["-1", "1000.01", "2.345", "NaN", ""] {
        expect viewer.get("{path}?{at_p}&within_m={within}").status() == 400
      }

      expect viewer.get("/sites/2/nests?{at_p}").status() == 404
      expect viewer.get("{path}?status=&number=").status() == 200
    }
  })
}

test "a misspelled filter is ignored" {
  with_server(() => {
    _ = add_site(:complete_until(2))
    for (number, along) in [(7, 0), (8, 20), (9, 200)] {
      _ = enter(Seen { ..seen_at(number, -2.3, month: 2), along })
    }

    observer = add_person("oki", :observer)
    expect nests_found(observer, "{at_p}&within_m=3") == [1]
    expect nests_found(observer, "{at_p}&within=3") == [1, 2]
    expect nests_found(observer, "lat=-2.3&lon=113.9") == [1, 2, 3]
  })
}

test "only a guest is refused a search, whether or not it would find a nest" {
  rank = each(Role.all)
  with_server(() => {
    enter_four_near_p(add_site())
    viewer = add_person("pat", rank)
    for query in [at_p, at_q, "{at_p}&within_m=1000", "{at_p}&number=1"] {
      expect viewer.get("/sites/1/nests?{query}").status() == if rank == :guest { 403 } else { 200 }
    }

    expect nests_found(viewer, "number=1") == [1]
  })
}

test "place doesn't decide how a guest's malformed search is refused" {
  with_server(() => {
    enter_four_near_p(add_site())
    guest = add_person("gus", :guest)
    for mistake in ["after=x", "limit=x", "number=x", "status=x", "within_m=x"] {
      (near, far) =
        (guest.get("/sites/1/nests?{at_p}&{mistake}"), guest.get("/sites/1/nests?{at_q}&{mistake}"))
      expect near.status() is 400 | 403 and (near.status(), near.body) == (far.status(), far.body)
    }
  })
}
