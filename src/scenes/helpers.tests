// What the scenes in this folder share. A scene runs the real server beside an empty database, on a
// simulated network and clock, which starts on 2027-03-01 at 09:00 UTC.
import json { Json }
import keys { FakeKeys }
import sql
import time { Date }
import server/db { Schema }
import server/scenarios { Reply, TestClient, as_user }
import server/test_db
import ../database
import ../history { Decay }
import ../main
import ../model { Life }
import ../place { Coordinates }
import ../role { Role }
import ../samples { in_words }
import ../sites { Meters }
import ../suggest { Remedy }

// ## The server and its callers

pub const admin_token: Str = "the admin's token for tests"

// The test database accepts any client, so its password is empty.
pub fn server_keys() -> FakeKeys {
  FakeKeys.with_keys([("DATABASE_URL", "".bytes), ("ADMIN_TOKEN", admin_token.bytes)])
}

pub fn with_server(scene: fn()) { with_stored(database.Migrations.steps, [], scene) }

// Starts the server on a database that has had these steps, and then these inserts.
pub fn with_stored(steps: [db.Step], inserts: [Sql], scene: fn()) {
  test_db.run(main.main, steps, inserts: inserts, scene)
}

pub fn with_token(name: Str, token: Str) -> TestClient {
  as_user(name).with_header("authorization", "Bearer {token}")
}

pub fn admin() -> TestClient { with_token("admin", admin_token) }

pub fn add_person(name: Str, rank: Role) -> TestClient {
  body = json.object().put("name", name).put("role", rank).finish()
  id = admin().post("/accounts", body).int_at("id")
  with_token(name, admin().post("/accounts/{id}/token", "").text_at("token"))
}

pub fn refusal_of(reply: Reply) -> Text { "{reply.status()} {reply.text_at("code")}" }

// ## Sites and visits

// The helpers use this site unless they're given another.
const first_site: Str = "/sites/1"

// Visits are on the first of each month of 2026, unless a test says otherwise.
pub fn date_of(month: Int, day: Int = 1) -> Date { Date { year: 2026, month, day } }

// A site's visits. The first two are monthly, from January to the month that's given.
pub type Calendar = open_until(Int) | complete_until(Int) | complete_on(List<Date>) | no_visits

data NewSite is Json { name: Text, max_distance_m: Meters?, max_height_difference_m: Meters? }

// Returns the site's path.
pub fn add_site(
  visits: Calendar = :open_until(6),
  name: Str = "Ridge",
  max_distance_m: Meters? = none,
  max_height_difference_m: Meters? = none,
) -> Text {
  body = json.encode(NewSite { name, max_distance_m, max_height_difference_m })
  site = "/sites/{admin().post("/sites", body).int_at("id")}"
  days: List<Date> = match visits {
    :open_until(month) | :complete_until(month) => List.filled_by(month, at => date_of(at + 1))
    :complete_on(given) => given
    :no_visits => []
  }

  for day in days {
    expect admin().post("{site}/visits", json.object().put("day", day).finish()).status() == 201
    if visits is not :open_until(_) { set_complete(day, true, site) }
  }

  site
}

pub fn set_complete(day: Date, is_complete: Bool, site: Str = first_site) {
  body = json.object().put("is_complete", is_complete).finish()
  expect admin().patch("{site}/visits/{day}", body).status() == 200
}

// ## Sightings

// `along` is the distance north of the trailhead. It and the height are in meters.
pub data Seen {
  month: Int,
  day: Int = 1,
  number: Int,
  decay: Decay = :fresh,
  along: Int = 0,
  height: Meters = 10,
  was_rebuilt: Bool = false,
  latitude: F64 = -2.31642,  // the trailhead's
  longitude: F64 = 113.90817,
}

pub fn Seen.location(self) -> Coordinates {
  Coordinates { latitude: @latitude + F64(@along) / 111_195.08, longitude: @longitude }
}

pub fn Seen.body(self) -> Text {
  json.object()
    .put("visit", date_of(@month, @day))
    .put("number", @number)
    .put("location", @location())
    .put("height_m", @height)
    .put("decay", @decay)
    .put("was_rebuilt", @was_rebuilt)
    .finish()
}

pub fn old_nest(month: Int, number: Int, along: Int = 0, height: Meters = 14) -> Seen {
  Seen { month, number, decay: :old, along, height }
}

pub fn close_neighbor(month: Int, number: Int) -> Seen {
  old_nest(month, number, along: 10, height: 17)
}

pub fn enter(seen: Seen, site: Str = first_site) -> Reply {
  admin().post("{site}/sightings", seen.body())
}

// ## Repairs

pub fn make_repair(body: Str, site: Str = first_site) -> Reply {
  admin().post("{site}/repairs", body)
}

// The rest of these return a repair's JSON. They spell it out as README.md does, and don't use the
// server's types, so that a change to the API's names is noticed.

pub fn join(nest_id: Int, other_nest_id: Int) -> Text {
  of_kind("join").put("nest_id", nest_id).put("other_nest_id", other_nest_id).finish()
}

pub fn cut(nest_id: Int, from_month: Int) -> Text {
  of_kind("cut").put("nest_id", nest_id).put("from_visit", date_of(from_month)).finish()
}

pub fn exchange(nest_id: Int, other_nest_id: Int, from_month: Int, was_slip: Bool = false) -> Text {
  body = of_kind("exchange")
    .put("nest_id", nest_id)
    .put("other_nest_id", other_nest_id)
    .put("from_visit", date_of(from_month))
  if was_slip { body.put("was_slip", true).finish() } else { body.finish() }
}

pub fn move(sighting_id: Int, to: Int? = none, was_slip: Bool = false) -> Text {
  var body = of_kind("move").put("sighting_id", sighting_id)
  if to is some(nest_id) { body = body.put("to_nest_id", nest_id) }
  if was_slip { body = body.put("was_slip", true) }
  body.finish()
}

pub fn reject(sighting_id: Int) -> Text { naming("reject", sighting_id) }
pub fn restore(sighting_id: Int) -> Text { naming("restore", sighting_id) }
pub fn vouch(sighting_id: Int) -> Text { naming("vouch", sighting_id) }
pub fn mark(sighting_id: Int) -> Text { naming("mark", sighting_id) }
pub fn unmark(sighting_id: Int) -> Text { naming("unmark", sighting_id) }

// Adds that field to any repair. `value` is JSON.
pub fn with_was_slip(body: Str, value: Str) -> Text {
  body.replace("}", `,"was_slip":` + value + "}")
}

fn naming(kind: Str, sighting_id: Int) -> Text {
  of_kind(kind).put("sighting_id", sighting_id).finish()
}

fn of_kind(kind: Str) -> json.Writer { json.object().put("kind", kind) }

// ## Lists and reports

data Identified is Json { id: Int }

pub data ListedNest is Json { id: Int, sightings: List<Identified> }

data NestPage is Json { items: List<ListedNest>, next: Text? }

// Follows a list of nests to its end.
pub fn pages_of(viewer: TestClient, query: Str, site: Str = first_site) -> List<List<ListedNest>> {
  var pages = List<List<ListedNest>>(), after = ""
  loop {
    page = json.decode<NestPage>(viewer.get("{site}/nests?{query}{after}").body)
    pages.push(page.items)
    after = "&after={page.next else return pages}"
  }
}

pub fn nests_found(viewer: TestClient, query: Str, site: Str = first_site) -> List<Int> {
  pages_of(viewer, query, site).flat_map(page => page.map(nest => nest.id))
}

// Each nest's id, with those of its sightings.
pub fn histories_found(viewer: TestClient, query: Str) -> List<(Int, List<Int>)> {
  pages_of(viewer, query)
    .flat_map(page => page.map(nest => (nest.id, nest.sightings.map(each => each.id))))
}

data Lives is Json { items: List<Life> }

pub fn lives(viewer: TestClient) -> List<Life> {
  json.decode<Lives>(viewer.get("/sites/1/lifetimes").body).items
}

// The same in words, from shortest to longest days.
pub fn lifetimes(viewer: TestClient) -> List<Text> {
  lives(viewer).map(life => {
    longest = life.longest_days else panic("January's visit came before it")
    "{life.shortest_days} to {longest}"
      + (if life.has_gap { " with a gap" } else { "" })
      + (if life.has_vouched { ", vouched" } else { "" })
  })
}

pub data Suspect is Json { problem: Text, nest_id: Int, sighting_id: Int }

data Suspects is Json { items: List<Suspect> }

pub fn suspects() -> List<Suspect> {
  json.decode<Suspects>(admin().get("/sites/1/suggestions").body).items
}

// Each suggestion's problem, and the id of the sighting that it names.
pub fn problems() -> List<Text> { suspects().map(each => "{each.problem} {each.sighting_id}") }

// The JSON of the first suggestion's first repair.
pub fn first_remedy() -> Text {
  admin().get("/sites/1/suggestions").json_at("items.0.remedies.0.repair")
}

data Advice is Json { remedies: List<Remedy> }

// The first suggestion's remedies, each with what it settles.
pub fn remedies() -> List<Text> {
  json.decode<Advice>(admin().get("/sites/1/suggestions").json_at("items.0")).remedies
    .map(remedy => "{in_words(remedy.repair, with_dates: true)} ({remedy.settles})")
}

// ## What's stored

// Each sighting's nest in the order of entry, with ? if it's disputed, x if it's rejected and v if
// it's vouched.
pub fn placements() -> Text {
  test_db.rows("""
    select nest_id || case status
      when 'accepted' then '' when 'disputed' then '?' when 'vouched' then 'v' else 'x' end
    from sighting order by id
    """)
    .map(row => row[0] else panic("it's never null"))
    .join(" ")
}

pub fn marked_ids() -> List<Int> {
  test_db.rows("select id from sighting where was_slip order by id")
    .map(row => row[0]?.to_int() else panic("it's a number"))
}

pub fn observations() -> List<List<Text?>> {
  test_db.rows("""
    select id, day, number, latitude, longitude, height_m, decay, was_rebuilt, observer_id
    from sighting order by id
    """)
}

pub const nest_with_249_sightings: Sql = """
  insert into site (name, max_distance_m, max_height_difference_m) values ('Ridge', 25, 5);
  insert into visit (site_id, day) values (1, '2026-01-01');
  with added as (insert into nest (site_id) values (1))
  insert into sighting (site_id, nest_id, status, day, number, latitude, longitude, height_m, decay,
      was_rebuilt, observer_id)
    select 1, 1, 'rejected', '2026-01-01', 7, -2.3, 113.9, 10, 'old', false, 1
    from generate_series(1, 249)
  """
