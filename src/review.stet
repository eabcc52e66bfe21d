// Reviewers make repairs. Each is logged, so that a mistaken one can be traced and reversed.
import error
import json { Json }
import sql { Row }
import server/db { Page, Tx }
import server/http { Created }
import server/owned
import server/row
import server/verbs { Verbs }
import ./access { LockedSite, Reviewer }
import ./history { Sighting, Status }
import ./records { Record }
import ./repair { Chosen, Cut, Exchange, Join, Move, Refusal, Repair }
import ./sites

pub fn add_routes(edit router: http.Router<Text>) {
  router.change("POST /sites/:site_id/repairs", make_repair)
  router.query("GET /sites/:site_id/repairs", list_repairs)
}

// ## What each kind of repair changes

// What a reviewer posts. The last two change no history, so they aren't Repairs, and can be neither
// checked by the rules nor suggested.
pub type Posted =
  | join(Join)
  | cut(Cut)
  | exchange(Exchange)
  | move(Move)
  | reject(Chosen)
  | restore(Chosen)
  | vouch(Chosen)
  | mark(Chosen)
  | unmark(Chosen)

pub Posted is Json { tag = :member("kind") }

type Effect = on_histories(Repair, Marks) | on_one_mark(sighting_id: Int, was_slip: Bool)

// Either every mark is kept, or it's set on each sighting that goes to another nest.
type Marks = kept | set_on_moved(was_slip: Bool)

fn Posted.effect(self) -> Effect {
  claim if result is :on_histories(:vouch(chosen), _) { self == :vouch(chosen) }

  match self {
    :join(join) => :on_histories(:join(join), :kept)
    :cut(cut) => :on_histories(:cut(cut), :kept)
    :exchange(pair) => :on_histories(:exchange(pair), :set_on_moved(pair.was_slip))
    :move(move) => :on_histories(:move(move), :set_on_moved(move.was_slip))
    :reject(chosen) => :on_histories(:reject(chosen), :kept)
    :restore(chosen) => :on_histories(:restore(chosen), :kept)
    :vouch(chosen) => :on_histories(:vouch(chosen), :kept)
    :mark(chosen) => :on_one_mark(chosen.sighting_id, was_slip: true)
    :unmark(chosen) => :on_one_mark(chosen.sighting_id, was_slip: false)
  }
}

// ## The log

data Placement is Json { nest_id: Int, status: Status }
data Change is Json { sighting_id: Int, before: Placement, after: Placement }

data Outcome { repair: Posted, changes: List<Change> }
Outcome is Json { is_saved = true }

data Logged is Row { id: Int, reviewer_id: Int, made_at: Moment, outcome: json.AsText<Outcome> }

data LoggedView is Json {
  id: Int,
  reviewer_id: Int,
  made_at: Moment,
  repair: Posted,
  changes: List<Change>,
}

fn Logged.view(self) -> LoggedView {
  Outcome { repair: made, changes } = @outcome.value
  LoggedView { id: @id, reviewer_id: @reviewer_id, made_at: @made_at, repair: made, changes }
}

fn list_repairs(
  reviewer: Reviewer,
  edit tx: Tx,
  site_id: Int,
  paging: owned.Wanted<100>,
) -> Page<LoggedView> {
  _ = sites.find(edit tx, site_id)
  page = tx.page<Logged>(access.repairs(reviewer, site_id), "id", paging.page())
  Page { items: page.items.map(logged => logged.view()), next: page.next }
}

// ## Making a repair

fn make_repair(
  reviewer: Reviewer,
  edit tx: Tx,
  site_id: Int,
  wanted: Posted,
) -> Created<LoggedView> {
  // The rules aren't asked whether a mark may change, and no nest or status changes with it.
  claim if wanted is :mark(_) | :unmark(_) {
    repair.apply never called
      and records.save never called
      and records.add_nest never called
      and records.remove_empty_nests never called
  }

  site = access.lock_site(edit tx, reviewer.caller, site_id)
  changes: List<Change> = match wanted.effect() {
    :on_histories(made, marks) => change_histories(edit tx, site, made, marks)
    :on_one_mark(sighting_id, was_slip) => {
      change_mark(edit tx, site, sighting_id, was_slip)
      []
    }
  }

  outcome = json.AsText(Outcome { repair: wanted, changes })
  Created(
    row.required(tx.execute_one<Logged>("""
      insert into {site.repairs()} (site_id, reviewer_id, outcome)
      values ({site_id}, {access.account_id(reviewer.caller)}, {outcome}) returning *
      """))
      .view()
  )
}

fn change_histories(edit tx: Tx, site: LockedSite, wanted: Repair, marks: Marks) -> List<Change> {
  tolerance = sites.find(edit tx, site.id).tolerance()
  if wanted.first_visit() is some(day) { sites.require_visit(edit tx, site.id, day) }

  nest_ids = nests_touched(edit tx, site, wanted)
  stored = records.of_nests(edit tx, site.id, nest_ids)
  before = records.to_sightings(stored)
  new_nest = if wanted.needs_new_nest() { records.add_nest(edit tx, site) } else { repair.no_nest }
  after = repair.apply(before, wanted, new_nest, tolerance) catch refusal { fail explain(refusal) }
  records.save(edit tx, site, before, after)
  records.remove_empty_nests(edit tx, site, nest_ids)

  if marks is :set_on_moved(was_slip) {
    var ids = List<Int>()
    for at, record in stored {
      if after[at].nest != record.nest_id and record.was_slip != was_slip { ids.push(record.id) }
    }

    records.set_marks(edit tx, site, ids, was_slip)
  }

  changes_between(before, after)
}

fn change_mark(edit tx: Tx, site: LockedSite, sighting_id: Int, was_slip: Bool) {
  if find(edit tx, site, sighting_id).was_slip == was_slip { fail explain(:changes_nothing) }
  records.set_marks(edit tx, site, [sighting_id], was_slip)
}

fn nests_touched(edit tx: Tx, site: LockedSite, wanted: Repair) -> List<Int> {
  match wanted {
    :join(join) => [join.nest_id, join.other_nest_id]
    :cut(cut) => [cut.nest_id]
    :exchange(pair) => [pair.nest_id, pair.other_nest_id]
    :move(move) => {
      source = find(edit tx, site, move.sighting_id).nest_id
      if move.to_nest_id is some(target) { [source, target] } else { [source] }
    }
    :reject(chosen) | :restore(chosen) | :vouch(chosen) => [
      find(edit tx, site, chosen.sighting_id).nest_id,
    ]
  }
}

fn find(edit tx: Tx, site: LockedSite, sighting_id: Int) -> Record {
  tx.one<Record>("select * from {access.sightings(site.id)} where id = {sighting_id}")
    else fail explain(:not_found)
}

fn explain(refusal: Refusal) -> error.Error {
  match refusal {
    :not_found => error.not_found("the site has no such nest or sighting")
    :changes_nothing => error.conflict("that wouldn't change any history", code: "changes_nothing")
    :contradiction(id, conflict) => error.conflict(
      "sightings {id} and {conflict.other_id} would contradict each other",
      code: "{conflict.reason}",
    )
  }
}

fn changes_between(before: [Sighting], after: [Sighting]) -> List<Change> {
  require before.size == after.size

  List
    .filled_by(after.size, at => Change {
      sighting_id: after[at].id,
      before: Placement { nest_id: before[at].nest, status: before[at].status },
      after: Placement { nest_id: after[at].nest, status: after[at].status },
    })
    .filter(change => change.before != change.after)
}
