// Observers enter what they saw. A sighting that contradicts its nest's history is kept, as
// disputed, since it's the evidence that a reviewer needs.
import json { Json }
import sql { Row }
import server/db { Tx }
import server/http { Created }
import server/row
import server/verbs { Verbs }
import ./access { LockedSite, Observer }
import ./history { Conflict, Decay, Status }
import ./place { Coordinates, Location }
import ./quotas
import ./records { Height }
import ./sites { Day }

pub fn add_routes(edit router: http.Router<Text>) {
  router.change("POST /sites/:site_id/sightings", add_sighting)
}

type NestNumber = Int where it >= 0

data NewSighting is Json {
  visit: Day,
  number: NestNumber,
  location: Coordinates,
  height_m: Height,
  decay: Decay,
  was_rebuilt: Bool = false,
}

data Filed is Json { id: Int, nest_id: Int, status: Status, conflict: Conflict? }

fn add_sighting(observer: Observer, edit tx: Tx, site_id: Int, new: NewSighting) -> Created<Filed> {
  site = access.lock_site(edit tx, observer.caller, site_id)
  tolerance = sites.find(edit tx, site_id).tolerance()
  sites.require_visit(edit tx, site_id, new.visit)

  lead = follow_number(edit tx, site, new)
  nest_id = lead?.nest_id else records.add_nest(edit tx, site)
  was_slip = lead?.was_slip else false
  id = row.required(tx.execute_one<Int>("""
    insert into {site.sightings()}
      (site_id, nest_id, status, was_slip, day, number, latitude, longitude, height_m, decay,
        was_rebuilt, observer_id)
    values ({site_id}, {nest_id}, {Status.disputed}, {was_slip}, {new.visit}, {new.number},
      {new.location.latitude}, {new.location.longitude}, {new.height_m}, {new.decay},
      {new.was_rebuilt}, {access.account_id(observer.caller)})
    returning id
    """))
  quotas.check(
    :sightings_per_site,
    row.required(tx.one<Int>("select count(*) from {site.sightings()}")),
  )

  before = records.to_sightings(records.of_nests(edit tx, site_id, [nest_id]))
  var after = copy before
  history.settle(edit after, tolerance)
  records.save(edit tx, site, before, after)

  at = after.find_where(sighting => sighting.id == id) else panic("it was just added to this nest")
  Created(Filed {
    id,
    nest_id,
    status: after[at].status,
    conflict: history.find_conflict(after, at, tolerance),
  })
}

data Lead is Row { nest_id: Int, was_slip: Bool }

// A number leads to the nest that bore it at the nearest visit, so it follows a repair. A rejected
// sighting comes last and a marked one doesn't count, except on this very visit, where the new one
// is likely its correction. That has the same wrong number as a marked one, so it's marked too.
fn follow_number(edit tx: Tx, site: LockedSite, new: NewSighting) -> Lead? {
  tx.one<Lead>("""
    select nest_id, was_slip from {site.sightings()}
    where number = {new.number} and (day = {new.visit}::date or not was_slip)
    order by day <> {new.visit}::date, status = 'rejected' or was_slip,
      abs(day - {new.visit}::date), id
    limit 1
    """)
}
