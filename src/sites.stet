// A site is a transect or a plot that's walked as a whole on each visit.
import error
import json { Json }
import sql { Row }
import time { Date }
import server/db { Page, Tx }
import server/http { Created }
import server/owned
import server/row
import server/row_ids { Id }
import server/verbs { Verbs }
import ./access { Observer, Reviewer, SignedIn, Sites }
import ./history { Tolerance }
import ./quotas

pub fn add_routes(edit router: http.Router<Text>) {
  router.change("POST /sites", add_site)
  router.read("GET /sites", list_sites)
  router.change("POST /sites/:site_id/visits", add_visit)
  router.query("GET /sites/:site_id/visits", list_visits)
  router.change("PATCH /sites/:site_id/visits/:day", set_completion)
}

// ## Sites

pub type Meters = Decimal(2)

type Name = Text where 1 <= it.char_count() <= 100
pub type Allowance = Meters where 0 <= it <= 1_000

data NewSite is Json {
  name: Name,
  max_distance_m: Allowance = 25,
  max_height_difference_m: Allowance = 5,
}

pub data Site {
  id: Id<Sites>,
  name: Text,
  max_distance_m: Allowance,
  max_height_difference_m: Allowance,
}

pub Site is Json
pub Site is Row

pub fn Site.tolerance(self) -> Tolerance {
  claim result.distance == @max_distance_m.units and result.height == @max_height_difference_m.units

  Tolerance { distance: @max_distance_m.units, height: @max_height_difference_m.units }
}

// Fails with 404 if there's none.
pub fn find(edit tx: Tx, id: Int) -> Site { error.found(tx.find<Site>(access.sites(), id)) }

fn add_site(reviewer: Reviewer, edit tx: Tx, new: NewSite) -> Created<Site> {
  Created(
    tx.execute_one<Site>("""
      insert into {access.sites_to_add(reviewer)} (name, max_distance_m, max_height_difference_m)
      values ({new.name}, {new.max_distance_m}, {new.max_height_difference_m})
      on conflict (name) do nothing returning *
      """)
      else fail error.conflict("a site has that name already", code: "name_taken")
  )
}

fn list_sites(_: SignedIn, paging: owned.Wanted<100>) -> Page<Site> {
  db.page<Site>(access.sites(), "id", paging.page())
}

// ## Visits

// An earlier year is a slip of the keyboard.
pub type Day = Date where it.year >= 1900

// A visit is complete once the whole site has been searched, and all its sightings entered. Only
// then does it show that a nest wasn't there.
data Visit is Json, Row { day: Date, is_complete: Bool }
data NewVisit is Json { day: Day }
data Completion is Json { is_complete: Bool }

// Borneo's clocks are at most eight hours ahead of UTC.
fn today_in_borneo() -> Date { time.date(Clock.now() + 8h) }

pub fn require_visit(edit tx: Tx, site_id: Int, day: Date) {
  if tx.one<Visit>("select * from {access.visits(site_id)} where day = {day}") is none {
    fail error.conflict("the site has no visit on that day", code: "no_such_visit")
  }
}

fn add_visit(observer: Observer, edit tx: Tx, site_id: Int, new: NewVisit) -> Created<Visit> {
  site = access.lock_site(edit tx, observer.caller, site_id)
  if new.day > today_in_borneo() {
    fail error.with_field(error.bad_request("is in the future"), "day")
  }

  visit = tx.execute_one<Visit>("""
    insert into {site.visits()} (site_id, day) values ({site_id}, {new.day})
    on conflict (site_id, day) do nothing returning *
    """)
    else fail error.conflict("the site has a visit on that day already", code: "visit_exists")
  quotas.check(:visits_per_site, row.required(tx.one<Int>("select count(*) from {site.visits()}")))
  Created(visit)
}

fn list_visits(_: SignedIn, edit tx: Tx, site_id: Int, paging: owned.Wanted<100>) -> Page<Visit> {
  _ = find(edit tx, site_id)
  tx.page<Visit>(access.visits(site_id), "day", paging.page())
}

fn set_completion(
  observer: Observer,
  edit tx: Tx,
  site_id: Int,
  day: Day,
  wanted: Completion,
) -> Visit {
  site = access.lock_site(edit tx, observer.caller, site_id)
  error.found(
    tx.execute_one<Visit>(
      "update {site.visits()} set is_complete = {wanted.is_complete} where day = {day} returning *"
    )
  )
}
