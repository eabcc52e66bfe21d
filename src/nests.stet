// Shows nests with their histories. This is the only module that replies with an observation.
import error
import json { Json }
import sql { Row }
import time { Date }
import server/db { Page, Tx }
import server/http
import server/owned
import server/verbs { Verbs }
import ./access { SignedIn }
import ./history { Conflict, Decay, Status, Tolerance }
import ./place { Circle, Coordinates, Latitude, Location, Longitude }
import ./records { Height, Record }
import ./role { Role }
import ./secrecy
import ./sites { Allowance }

pub fn add_routes(edit router: http.Router<Text>) {
  router.query("GET /sites/:site_id/nests", list_nests)
  router.query("GET /sites/:site_id/nests/:nest_id", show_nest)
}

data SightingView {
  id: Int,
  status: Status,
  conflict: Conflict?,  // why it's disputed
  visit: Date,
  number: Int,
  was_slip: Bool = false,
  location: Coordinates?,
  height_m: Height,
  decay: Decay,
  was_rebuilt: Bool,
  observer_id: Int,
}

SightingView is Json { omits_defaults = true }

data NestView is Json { id: Int, sightings: List<SightingView> }

spec fn has_no_location(nest: NestView) -> Bool {
  every shown in nest.sightings { shown.location is none }
}

fn view_sighting(record: Record, conflict: Conflict?, viewer: Role) -> SightingView {
  SightingView {
    id: record.id,
    status: record.status,
    conflict,
    visit: record.day,
    number: record.number,
    was_slip: record.was_slip,
    location: record.location.shown_to(viewer),
    height_m: record.height_m,
    decay: record.decay,
    was_rebuilt: record.was_rebuilt,
    observer_id: record.observer_id,
  }
}

// No field gives a location away, including any that's added later.
pub proof fn location_is_hidden_from_guests(
  record: Record,
  conflict: Conflict?,
  elsewhere: Location,
) {
  claim identical(
    view_sighting(record, conflict, :guest),
    view_sighting(Record { ..record, location: elsewhere }, conflict, :guest),
  )
}

fn view_nest(id: Int, stored: [Record], tolerance: Tolerance, viewer: Role) -> NestView {
  claim result.id == id and result.sightings.size == stored.size
  claim every shown in result.sightings { (shown.location is none) == (viewer == :guest) }
  claim every at in 0..stored.size {
    conflict = if stored[at].status == :disputed {
      history.conflict_by_the_rule(records.to_sightings(stored), at, tolerance)
    } else {
      none
    }

    identical(result.sightings[at], view_sighting(stored[at], conflict, viewer))
  }

  all = records.to_sightings(stored)
  sightings = List.filled_by(stored.size, at => {
    conflict = if all[at].status == :disputed {
      history.find_conflict(all, at, tolerance)
    } else {
      none
    }

    view_sighting(stored[at], conflict, viewer)
  })

  NestView { id, sightings }
}

// Beyond that, a guest only learns which of a nest's sightings are within the limit of each other.
pub proof fn a_nest_looks_alike_to_guests(
  id: Int,
  here: [Record],
  there: [Record],
  tolerance: Tolerance,
) {
  require here.size == there.size and every at in 0..here.size {
    identical(there[at], Record { ..here[at], location: there[at].location })
  }

  require secrecy.look_alike(records.to_sightings(here), records.to_sightings(there), tolerance)

  claim if view_nest(id, here, tolerance, :guest) returns first
      and view_nest(id, there, tolerance, :guest) returns second {
    identical(first, second)
  }

  (a, b) = (records.to_sightings(here), records.to_sightings(there))
  prove every at in 0..here.size {
    history.conflict_by_the_rule(a, at, tolerance) == history.conflict_by_the_rule(b, at, tolerance)
  } by {
    secrecy.conflicts_look_alike(a, b, at, tolerance)
  }
}

fn show_nest(caller: SignedIn, edit tx: Tx, site_id: Int, nest_id: Int) -> NestView {
  claim if succeeds and caller.role == Int(Role.guest) { has_no_location(result) }

  tolerance = sites.find(edit tx, site_id).tolerance()
  stored = records.of_nests(edit tx, site_id, [nest_id])
  if stored.is_empty() { fail error.not_found() }
  view_nest(nest_id, stored, tolerance, access.role_of(caller))
}

// Keeps the nests that have a sighting which matches every filter that's given.
data Filter is http.Query { status: Status? = none, number: Int? = none }
data NestKey is Row { id: Int }

// The filter by place. Blanks are refused, or a form sent with no position would list every nest.
data Near { latitude: Latitude? = none, longitude: Longitude? = none, within_m: Allowance? = none }
Near is http.Query { null_is_none = false }

spec fn is_left_out(near: Near) -> Bool {
  near.latitude is none and near.longitude is none and near.within_m is none
}

// Returns none if the request doesn't search by place.
fn Near.circle(self, tolerance: Tolerance, viewer: Role) -> Circle? {
  claim succeeds
    == (is_left_out(self)
      or (@latitude is not none and @longitude is not none and viewer != :guest))
  claim if succeeds { (result is none) == is_left_out(self) }

  // It measures as the site's limit does.
  claim if succeeds
      and result is some(circle)
      and @latitude is some(latitude)
      and @longitude is some(longitude) {
    limit = if @within_m is some(meters) {
      Tolerance { ..tolerance, distance: meters.units }
    } else {
      tolerance
    }

    every location: Location {
      circle.has(location) == history.is_near(
        Location(Coordinates { latitude, longitude }).point(),
        location.point(),
        limit,
      )
    }
  }

  if @latitude is none and @longitude is none and @within_m is none { return none }

  center = Location(Coordinates {
    latitude: error.check_field("latitude", @latitude, "is needed to search by place"),
    longitude: error.check_field("longitude", @longitude, "is needed to search by place"),
  })

  radius_cm = @within_m?.units else tolerance.distance
  some(
    center.circle_for(viewer, radius_cm) else fail error.forbidden("a guest can't search by place")
  )
}

data Spot is Row { nest_id: Int, location: Location }

fn nests_in(circle: Circle, spots: [Spot]) -> Set<Int> {
  claim every spot in spots {
    if circle.has(spot.location) { result.has(spot.nest_id) }
  }

  claim every id in result {
    any spot in spots { spot.nest_id == id and circle.has(spot.location) }
  }

  var found = Set<Int>()
  for spot in spots {
    if circle.has(spot.location) { found.add(spot.nest_id) }
  }

  found
}

fn list_nests(
  caller: SignedIn,
  edit tx: Tx,
  site_id: Int,
  filter: Filter,
  near: Near,
  paging: owned.Wanted<50>,
) -> Page<NestView> {
  claim if succeeds and caller.role == Int(Role.guest) {
    every nest in result.items { has_no_location(nest) }
  }

  // Which nests a search finds would give their locations away too.
  claim if caller.role == Int(Role.guest) and not is_left_out(near) { fails }
  claim if caller.role == Int(Role.guest) or is_left_out(near) { nests_in never called }

  tolerance = sites.find(edit tx, site_id).tolerance()
  var matching = access.sightings(site_id)
  if filter.status is some(status) { matching = matching.where("status = {status}") }
  if filter.number is some(number) { matching = matching.where("number = {number}") }

  keys: sql.Rows<NestKey> = if near.circle(tolerance, access.role_of(caller)) is some(circle) {
    // Distances aren't worked out in SQL, so that they round just as they do for the site's limit.
    spots = tx.all<Spot>("select nest_id, latitude, longitude from {matching}")
    "select id from unnest({nests_in(circle, spots).keys()}::bigint[]) as id"
  } else {
    "select distinct nest_id as id from {matching}"
  }

  page = tx.page<NestKey>(keys, "id", paging.page())
  stored = records.of_nests(edit tx, site_id, page.items.map(key => key.id))
  items = page.items.map(key => {
    view_nest(
      key.id,
      stored.filter(record => record.nest_id == key.id),
      tolerance,
      access.role_of(caller),
    )
  })

  Page { items, next: page.next }
}
