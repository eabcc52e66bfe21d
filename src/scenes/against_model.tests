// The server against the plain model in src/model.tests, on generated surveys.
import json
import keys { KeyChecks }
import time
import server/scenarios { TestClient }
import server/test_db
import ../history { Sighting, Status }
import ../model { Model }
import ../place { Coordinates }
import ../repair { Chosen, Cut, Exchange, Join, Move }
import ../review { Posted }
import ../samples { Drawn, SmallDay, SmallNest, Step, meters_along, meters_high }
import ../sites { Meters }
import ./helpers {
  Seen, add_person, add_site, admin, date_of, enter, histories_found, lives, make_repair, mark,
  marked_ids, set_complete, suspects, unmark, with_server,
}

with scenarios, Keys, KeyChecks = helpers.server_keys()

// Stands for one of the nests or sightings that there are by then.
type Pick = Int where 0 <= it <= 11

type Action =
  | enter(Drawn)
  | set_complete(SmallDay, Bool)
  | use_other_site(Drawn)
  | join(Pick, Pick)
  | cut(Pick, SmallDay)
  | exchange(Pick, Pick, SmallDay, was_slip: Bool)
  | move(Pick, Pick?, was_slip: Bool)
  | reject(Pick)
  | restore(Pick)
  | vouch(Pick)
  | mark(Pick)
  | unmark(Pick)

// What's drawn as a day stands for a month, from January.
fn visit_of(day: SmallDay) -> time.Date { date_of(day + 1) }

// What's drawn as the nest is the number that the observer gave it.
fn as_seen(drawn: Drawn) -> Seen {
  Drawn { nest, day, decay, along, up, was_rebuilt } = drawn
  Seen {
    month: day + 1,
    number: nest,
    decay,
    along: meters_along(along),
    height: Meters(meters_high(up)),
    was_rebuilt,
  }
}

fn enter_in_both(edit site: Model, drawn: Drawn) {
  (number, visit) = (drawn.nest, visit_of(drawn.day).day_number())
  reply = enter(as_seen(drawn))
  (id, nest) = (reply.int_at("id"), reply.int_at("nest_id"))
  if site.leader(number, visit) is some(leader) {
    expect nest == leader.nest
  } else {
    expect not site.nests().has(nest)
  }

  site.enter(drawn.as_sighting(id, nest, visit), number)
  expect reply.text_at("status") == site.sightings[site.sightings.size - 1].status.name
}

fn repair_both(edit site: Model, wanted: Posted) {
  (before, reply) = (copy site.sightings, make_repair(json.encode(wanted)))
  last_id = test_db.rows("select last_value from nest_id_seq")[0][0]?.to_int()
  match site.repair(wanted, new_nest: last_id else panic("it's a number")) {
    :pointless => expect reply.text_at("code") == "changes_nothing"
    :contradictory => expect reply.status() == 409 and reply.contains("contradict")
    :made =>
      expect reply.int_at("changes.size") == before.count(each => not site.sightings.has(each))
  }
}

fn act_on_both(edit site: Model, action: Action) {
  (nests, ids) = (site.nests(), site.sightings.map(each => each.id))
  match action {
    :enter(drawn) => enter_in_both(edit site, drawn)
    :set_complete(day, is_complete) => {
      set_complete(visit_of(day), is_complete)
      site.is_complete[visit_of(day).day_number()] = is_complete
    }
    :use_other_site(drawn) => {
      expect enter(as_seen(drawn), "/sites/2").status() == 201
      set_complete(visit_of(drawn.day), true, "/sites/2")
    }
    :join(a, b) =>
      repair_both(edit site, :join(Join { nest_id: pick(nests, a), other_nest_id: pick(nests, b) }))
    :cut(a, day) =>
      repair_both(edit site, :cut(Cut { nest_id: pick(nests, a), from_visit: visit_of(day) }))
    :exchange(a, b, day, was_slip) => repair_both(edit site, :exchange(Exchange {
      nest_id: pick(nests, a),
      other_nest_id: pick(nests, b),
      from_visit: visit_of(day),
      was_slip,
    }))
    :move(a, b, was_slip) => repair_both(edit site, :move(Move {
      sighting_id: pick(ids, a),
      to_nest_id: b.map(n => pick(nests, n)),
      was_slip,
    }))
    :reject(a) => repair_both(edit site, :reject(Chosen { sighting_id: pick(ids, a) }))
    :restore(a) => repair_both(edit site, :restore(Chosen { sighting_id: pick(ids, a) }))
    :vouch(a) => repair_both(edit site, :vouch(Chosen { sighting_id: pick(ids, a) }))
    :mark(a) => repair_both(edit site, :mark(Chosen { sighting_id: pick(ids, a) }))
    :unmark(a) => repair_both(edit site, :unmark(Chosen { sighting_id: pick(ids, a) }))
  }
}

fn pick(ids: [Int], n: Pick) -> Int { ids[n % ids.size] }

// Starts the server and the model, and gives both the same history before the scene begins.
fn with_model(history: [Action], scene: fn(edit Model)) {
  with_server(() => {
    for name in ["Ridge", "Swamp"] { _ = add_site(name: name) }
    var site = Model {}
    for action in history { act_on_both(edit site, action) }
    scene(edit site)
  })
}

fn entering(all: [Drawn]) -> List<Action> { all.map(drawn => :enter(drawn)) }

fn completing(days: [SmallDay]) -> List<Action> { days.map(day => :set_complete(day, true)) }

fn slipping(slips: [Pick]) -> List<Action> { slips.map(slip => :move(slip, none, true)) }

test "the server agrees with a plain model, whatever is entered, completed and repaired" (
  first: [Drawn; 6],
  actions: [Action; 24],
) {
  set_time_limit(2m)
  with_model([], site => {
    for action in entering(first) + actions[..] {
      act_on_both(edit site, action)
      stored =
        test_db.rows("select id, nest_id, status from sighting where site_id = 1 order by id")
      expect stored.map(row => row.filter_map(cell => cell).join(" "))
        == site.sightings.map(each => "{each.id} {each.nest} {each.status}")
      expect marked_ids() == site.marked.keys().sorted()
      expect lives(admin()) == site.lifetimes()
    }
  })
}

test "the gaps that are flagged and suggested are the plain model's, when most visits are complete" (
  first: [Drawn; 6],
  actions: [Action; 6],
) {
  set_time_limit(2m)

  // They're all alike, so that few are disputed.
  alike = first.map(drawn => Drawn { ..drawn, decay: :old, along: 0, up: 0 })
  with_model(completing([0, 1, 2, 3, 4, 5]) + entering(alike), site => {
    for action in actions {
      act_on_both(edit site, action)
      expect lives(admin()) == site.lifetimes()
      expect suspects()
          .filter(each => each.problem == "returned")
          .map(each => (each.nest_id, each.sighting_id))
        == site.nests().filter_map(nest => site.end_of_gap(nest)).map(end => (end.nest, end.id))
    }
  })
}

// A radius is a multiple of 14 m, which isn't a whole step, so that rounding decides nothing.
type Reach = Int where 0 <= it <= 3

type PageSize = Int where 1 <= it <= 3

data Search { along: Step, reach: Reach?, status: Status?, number: SmallNest?, limit: PageSize }

fn search_both(site: Model, viewer: TestClient, search: Search) {
  Search { along, reach, status, number, limit } = search
  Coordinates { latitude, longitude } =
    Seen { month: 1, number: 1, along: meters_along(along) }.location()
  within_m = reach.map(multiple => multiple * 14)
  var query = "latitude={latitude}&longitude={longitude}&limit={limit}"
  if within_m is some(meters) { query.add("&within_m={meters}") }
  if status is some(wanted) { query.add("&status={wanted}") }
  if number is some(wanted) { query.add("&number={wanted}") }

  center = samples.sighting(id: 0, nest: 0, day: 0, along: meters_along(along)).seen.point
  expected = site.search(center, 100 * (within_m else 25), status, number)
  expect histories_found(viewer, query) == expected.map(nest => {
    history = site.sightings.filter(each => each.nest == nest).sorted_by(each => each.seen.day)
    (nest, history.map(each => each.id))
  })
}

test "a search's pages have the plain model's nests once each, and it changes nothing" (
  first: [Drawn; 8],
  actions: [Action; 8],
  searches: [Search; 12],
) {
  set_time_limit(2m)
  with_model(entering(first) + actions[..], site => {
    observer = add_person("oki", :observer)
    before = observer.get("/sites/1/nests").body
    for search in searches { search_both(site, observer, search) }
    expect observer.get("/sites/1/nests").body == before
  })
}

// Only another nest's sighting with the same visit and number could leave its nest in doubt.
test "whatever was repaired, a correction goes to the nest of the sighting that it replaces" (
  first: [Drawn; 10],
  actions: [Action; 10],
  corrected: Drawn,
) {
  set_time_limit(2m)
  rejects_first = each(true, false)
  with_model(entering(first) + actions[..], site => {
    for wrong in copy site.sightings {
      number = site.numbers.get(wrong.id) else panic("it was entered")
      twins = site.sightings.filter(
        each => each.seen.day == wrong.seen.day and site.numbers.get(each.id) == number
      )
      if twins.any(each => each.nest != wrong.nest) { continue }

      rejection = Posted.reject(Chosen { sighting_id: wrong.id })
      day = time.Date.from_day_number(wrong.seen.day).month - 1
      if rejects_first { repair_both(edit site, rejection) }
      enter_in_both(edit site, Drawn { ..corrected, nest: number, day })
      if not rejects_first { repair_both(edit site, rejection) }
      expect site.sightings.last()?.nest == wrong.nest
    }
  })
}

// This doesn't ask the model where a number leads.
test "a marked sighting never draws its number from the nests where that stands, on another visit" (
  first: [Drawn; 10],
  slips: [Pick; 3],
  actions: [Action; 6],
  later: [Drawn; 8],
) {
  set_time_limit(2m)
  with_model(entering(first) + slipping(slips) + actions[..], site => {
    for drawn in later {
      bearers = site.sightings.filter(each => site.numbers.get(each.id) == drawn.nest)
      standing = bearers.filter(each => not site.is_rejected_or_marked(each))
      that_day = bearers.filter(each => each.seen.day == visit_of(drawn.day).day_number())
      enter_in_both(edit site, drawn)
      expect standing.is_empty()
        or (standing + that_day).any(each => each.nest == site.sightings.last()?.nest)
    }
  })
}

// There are few sightings, so that a number often has none but marked ones.
test "only an unmarked sighting, or one on the same visit, leads a new one to its nest" (
  first: [Drawn; 4],
  slips: [Pick; 3],
  actions: [Action; 4],
  later: [Drawn; 6],
) {
  set_time_limit(2m)
  with_model(entering(first) + slipping(slips) + actions[..], site => {
    for drawn in later {
      (nests, day) = (site.nests(), visit_of(drawn.day).day_number())
      leaders = site.sightings.filter(
        each => site.numbers.get(each.id) == drawn.nest
          and (each.seen.day == day or not site.marked.has(each.id))
      )
      enter_in_both(edit site, drawn)
      nest = site.sightings[site.sightings.size - 1].nest
      expect if nests.has(nest) { leaders.any(each => each.nest == nest) } else { leaders == [] }
    }
  })
}

// All that's stored and reported of the first site, but for its marks.
fn survey_without_marks() -> (List<List<Text?>>, List<Text>) {
  stored = test_db.rows("select (to_jsonb(sighting) - 'was_slip')::text from sighting order by id")
    + test_db.rows("select id from nest order by id")
  (stored, ["lifetimes", "suggestions"].map(report => admin().get("/sites/1/{report}").body))
}

test "whatever was repaired, any sighting's mark can be changed, and nothing else changes" (
  first: [Drawn; 8],
  actions: [Action; 8],
) {
  set_time_limit(2m)
  with_model(completing([0, 2, 3, 5]) + entering(first) + actions[..], site => {
    before = survey_without_marks()
    for Sighting { id, .. } in site.sightings {
      for _ in 0..2 {
        marks = marked_ids()
        reply = make_repair(if marks.has(id) { unmark(id) } else { mark(id) })
        expect reply.status() == 201 and reply.json_at("changes") == "[]"
        expect marked_ids()
          == if marks.has(id) {
            marks.filter(other => other != id)
          } else {
            (marks + [id]).sorted()
          }

        expect survey_without_marks() == before
      }
    }
  })
}
