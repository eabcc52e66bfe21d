// Reviewers make repairs. Each is logged, so that a mistaken one can be traced and reversed.
import error
import json { Json }
import sql { Row }
import server/db { Page, Tx }
import server/http { Created }
import server/owned
import server/row
import server/verbs { Verbs }
import ./access { LockedSite, Reviewer }
import ./history { Sighting, Status }
import ./records
import ./repair { Refusal, Repair }
import ./sites

pub fn add_routes(edit router: http.Router<Text>) {
  router.change("POST /sites/:site_id/repairs", make_repair)
  router.query("GET /sites/:site_id/repairs", list_repairs)
}

data Placement is Json { nest_id: Int, status: Status }
data Change is Json { sighting_id: Int, before: Placement, after: Placement }

data Outcome { repair: Repair, changes: List<Change> }
Outcome is Json { is_saved = true }

data Logged is Row { id: Int, reviewer_id: Int, made_at: Moment, outcome: json.AsText<Outcome> }

data LoggedView is Json {
  id: Int,
  reviewer_id: Int,
  made_at: Moment,
  repair: Repair,
  changes: List<Change>,
}

fn Logged.view(self) -> LoggedView {
  Outcome { repair: made, changes } = @outcome.value
  LoggedView { id: @id, reviewer_id: @reviewer_id, made_at: @made_at, repair: made, changes }
}

fn make_repair(
  reviewer: Reviewer,
  edit tx: Tx,
  site_id: Int,
  wanted: Repair,
) -> Created<LoggedView> {
  site = access.lock_site(edit tx, reviewer.caller, site_id)
  tolerance = sites.find(edit tx, site_id).tolerance()
  if wanted.first_visit() is some(day) { sites.require_visit(edit tx, site_id, day) }

  nest_ids = nests_touched(edit tx, site, wanted)
  before = records.to_sightings(records.of_nests(edit tx, site_id, nest_ids))
  new_nest = if wanted.needs_new_nest() { records.add_nest(edit tx, site) } else { repair.no_nest }
  after = repair.apply(before, wanted, new_nest, tolerance) catch refusal { fail explain(refusal) }
  records.save(edit tx, site, before, after, wanted.mark_for_moved())
  records.remove_empty_nests(edit tx, site, nest_ids)
  if wanted is :mark(chosen) | :unmark(chosen) {
    has_changed = records.set_mark(edit tx, site, chosen.sighting_id, was_slip: wanted is :mark(_))
    if not has_changed { fail explain(:changes_nothing) }
  }

  outcome = json.AsText(Outcome { repair: wanted, changes: changes_between(before, after) })
  Created(
    row.required(tx.execute_one<Logged>("""
      insert into {site.repairs()} (site_id, reviewer_id, outcome)
      values ({site_id}, {access.account_id(reviewer.caller)}, {outcome}) returning *
      """))
      .view()
  )
}

fn nests_touched(edit tx: Tx, site: LockedSite, wanted: Repair) -> List<Int> {
  match wanted {
    :join(join) => [join.nest_id, join.other_nest_id]
    :cut(cut) => [cut.nest_id]
    :exchange(pair) => [pair.nest_id, pair.other_nest_id]
    :move(move) => {
      source = nest_of(edit tx, site, move.sighting_id)
      if move.to_nest_id is some(target) { [source, target] } else { [source] }
    }
    :reject(chosen) | :restore(chosen) | :vouch(chosen) | :mark(chosen) | :unmark(chosen) => [
      nest_of(edit tx, site, chosen.sighting_id),
    ]
  }
}

fn nest_of(edit tx: Tx, site: LockedSite, sighting_id: Int) -> Int {
  tx.one<Int>("select nest_id from {access.sightings(site.id)} where id = {sighting_id}")
    else fail explain(:not_found)
}

fn explain(refusal: Refusal) -> error.Error {
  match refusal {
    :not_found => error.not_found("the site has no such nest or sighting")
    :changes_nothing => error.conflict("that wouldn't change any history", code: "changes_nothing")
    :contradiction(id, conflict) => error.conflict(
      "sightings {id} and {conflict.other_id} would contradict each other",
      code: "{conflict.reason}",
    )
  }
}

fn changes_between(before: [Sighting], after: [Sighting]) -> List<Change> {
  require before.size == after.size

  List
    .filled_by(after.size, at => Change {
      sighting_id: after[at].id,
      before: Placement { nest_id: before[at].nest, status: before[at].status },
      after: Placement { nest_id: after[at].nest, status: after[at].status },
    })
    .filter(change => change.before != change.after)
}

fn list_repairs(
  reviewer: Reviewer,
  edit tx: Tx,
  site_id: Int,
  paging: owned.Wanted<100>,
) -> Page<LoggedView> {
  _ = sites.find(edit tx, site_id)
  page = tx.page<Logged>(access.repairs(reviewer, site_id), "id", paging.page())
  Page { items: page.items.map(logged => logged.view()), next: page.next }
}
