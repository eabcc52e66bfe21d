// The repairs that change histories, and what each does to a list of sightings. What they do to
// marks is in src/review.stet, since a Sighting doesn't have its mark.
import json { Json }
import time { Date }
import ./history { Conflict, Sighting, Tolerance, is_sound }
import ./secrecy { look_alike }

pub type Repair =
  | join(Join)
  | cut(Cut)
  | exchange(Exchange)
  | move(Move)
  | reject(Chosen)
  | restore(Chosen)
  | vouch(Chosen)

pub Repair is Json { tag = :member("kind") }

// The other nest's sightings go to the first.
pub data Join { nest_id: Int, other_nest_id: Int }

// The sightings from that visit onward go to a new nest.
pub data Cut { nest_id: Int, from_visit: Date }

// The two nests swap their sightings from that visit onward.
pub data Exchange { nest_id: Int, other_nest_id: Int, from_visit: Date, was_slip: Bool = false }
pub Exchange is Json { omits_defaults = true }

// One sighting goes to another nest, or to a new one. That mends a mix-up that lasted one visit.
pub data Move { sighting_id: Int, to_nest_id: Int? = none, was_slip: Bool = false }
pub Move is Json { omits_defaults = true }

pub data Chosen { sighting_id: Int }

pub type Refusal = not_found | changes_nothing | contradiction(sighting_id: Int, conflict: Conflict)

pub fn Repair.needs_new_nest(self) -> Bool {
  self is :cut(_) or self is :move(Move { to_nest_id: none, .. })
}

// Stands for the new nest when none will be saved. Stored ids start at 1.
pub const no_nest = 0

pub fn Repair.first_visit(self) -> Date? {
  match self {
    :cut(cut) => cut.from_visit
    :exchange(pair) => pair.from_visit
    :join(_) | :move(_) | :reject(_) | :restore(_) | :vouch(_) => none
  }
}

// Returns `all` after the repair. It has to hold the whole of each nest that the repair touches.
// `new_nest` is an unused id, for a repair that needs one.
//
// A repair never costs a sighting its acceptance, unless it rejects or vouches for that one. If
// confirmed sightings would still contradict each other once the disputes are settled, it's
// refused, and the reviewer decides which to give up.
pub fn apply(
  all: [Sighting],
  repair: Repair,
  new_nest: Int,
  tolerance: Tolerance,
) -> List<Sighting> {
  claim if succeeds {
    is_sound(result, tolerance) and history.has_no_needless_dispute(result, tolerance)
  }

  // No sighting is lost, added or altered, and each goes where the repair says.
  claim if succeeds {
    result.size == all.size and every at in 0..all.size {
      result[at].id == all[at].id
        and result[at].seen == all[at].seen
        and result[at].nest == destination(all[at], repair, new_nest)
    }
  }

  // A sighting is only rejected, restored or vouched for by name.
  claim if succeeds {
    every at in 0..all.size {
      if repair == :reject(Chosen { sighting_id: all[at].id }) {
        result[at].status == :rejected
      } else if repair == :restore(Chosen { sighting_id: all[at].id }) {
        result[at].status is :accepted | :disputed
      } else if repair == :vouch(Chosen { sighting_id: all[at].id }) {
        result[at].status == :vouched
      } else {
        result[at].status == all[at].status
          or (all[at].status == :disputed and result[at].status == :accepted)
      }
    }
  }

  // Then the disputes are settled in their usual order.
  claim if succeeds {
    result == history.settled(reconnect(all, repair, new_nest), tolerance)
  }

  // It's judged by that result, in which a refusal's conflict is a real one.
  claim fails
    == (mistake_in(repair, all) is not none
      or not is_sound(history.settled(reconnect(all, repair, new_nest), tolerance), tolerance))

  claim if fails :contradiction(id, conflict) {
    outcome = history.settled(reconnect(all, repair, new_nest), tolerance)
    any at in 0..outcome.size {
      outcome[at].id == id
        and outcome[at].counts_as_confirmed()
        and history.conflict_by_the_rule(outcome, at, tolerance) == some(conflict)
    }
  }

  // If a vouched sighting would share its visit, that's the reason that's given.
  claim if fails :contradiction(_, conflict) {
    outcome = history.settled(reconnect(all, repair, new_nest), tolerance)
    every at in 0..outcome.size, other in 0..outcome.size {
      if outcome[at].status == :vouched and history.contests_vouched_visit(outcome, at, other) {
        conflict.reason == :same_visit
      }
    }
  }

  // A reviewer who has found the true histories is never refused, and no dispute is left.
  claim if mistake_in(repair, all) is none
      and is_sound(history.with_all_accepted(reconnect(all, repair, new_nest)), tolerance) {
    succeeds and every sighting in result { sighting.status != :disputed }
  }

  if mistake_in(repair, all) is some(refusal) { fail refusal }
  var repaired = reconnect(all, repair, new_nest)

  // Settling comes first, since a rebuilding that it accepts may explain a fresher grade.
  history.settle(edit repaired, tolerance)
  spec moved = reconnect(all, repair, new_nest)
  prove if is_sound(history.with_all_accepted(moved), tolerance) {
    repaired == history.with_all_accepted(moved)
  } by {
    history.true_histories_are_accepted(moved, repaired, tolerance)
  }

  at_fault =
    history.find_vouched_first(repaired, (at, _) => history.has_conflict(repaired, at, tolerance))
  if at_fault is some(at) and history.find_conflict(repaired, at, tolerance) is some(conflict) {
    fail Refusal.contradiction(repaired[at].id, conflict)
  }

  repaired
}

// A reviewer can always cut a history in two. Neither half can contradict itself.
pub proof fn a_cut_is_sound(all: [Sighting], cut: Cut, new_nest: Int, tolerance: Tolerance) {
  require is_sound(all, tolerance), not has_nest(all, new_nest)

  claim is_sound(reconnect(all, :cut(cut), new_nest), tolerance)
}

// No reading keeps a reviewer from vouching for a sighting, so long as no other holds its visit.
pub proof fn a_vouch_is_sound(all: [Sighting], at: Size, tolerance: Tolerance) {
  require is_sound(all, tolerance), at < all.size
  require every other in 0..all.size {
    other == at
      or (all[other].id != all[at].id
        and not (history.is_confirmed_in(all[other], all[at].nest)
          and all[other].seen.day == all[at].seen.day))
  }

  claim is_sound(reconnect(all, :vouch(Chosen { sighting_id: all[at].id }), no_nest), tolerance)
}

spec fn with_slip(repair: Repair, was_slip: Bool) -> Repair {
  match repair {
    :exchange(pair) => :exchange(Exchange { ..pair, was_slip })
    :move(move) => :move(Move { ..move, was_slip })
    else => repair
  }
}

// Whether a repair is called a slip has no bearing on whether it's made, or on what's accepted.
pub proof fn a_slip_is_repaired_alike(
  all: [Sighting],
  repair: Repair,
  was_slip: Bool,
  new_nest: Int,
  tolerance: Tolerance,
) {
  claim if apply(all, repair, new_nest, tolerance) returns repaired {
    apply(all, with_slip(repair, was_slip), new_nest, tolerance) == repaired
  }

  prove reconnect(all, with_slip(repair, was_slip), new_nest) == reconnect(all, repair, new_nest)
}

// A repair that's made in one of two such surveys is made in the other, and they still look alike.
pub proof fn a_repair_looks_alike(
  here: [Sighting],
  there: [Sighting],
  repair: Repair,
  new_nest: Int,
  tolerance: Tolerance,
) {
  require look_alike(here, there, tolerance)

  claim if apply(here, repair, new_nest, tolerance) returns repaired {
    look_alike(repaired, apply(there, repair, new_nest, tolerance), tolerance)
  }

  prove mistake_in(repair, here) == mistake_in(repair, there)

  (moved_here, moved_there) =
    (reconnect(here, repair, new_nest), reconnect(there, repair, new_nest))
  prove look_alike(moved_here, moved_there, tolerance)
  secrecy.settling_looks_alike(moved_here, moved_there, tolerance)
  secrecy.the_same_pairs_contradict(
    history.settled(moved_here, tolerance),
    history.settled(moved_there, tolerance),
    tolerance,
  )
}

spec fn destination(sighting: Sighting, repair: Repair, new_nest: Int) -> Int {
  Sighting { id, nest, seen, .. } = sighting
  match repair {
    :join(join) if nest == join.other_nest_id => join.nest_id
    :cut(cut) if nest == cut.nest_id and seen.day >= cut.from_visit.day_number() => new_nest
    :exchange(pair) if nest == pair.nest_id and seen.day >= pair.from_visit.day_number() =>
      pair.other_nest_id
    :exchange(pair) if nest == pair.other_nest_id and seen.day >= pair.from_visit.day_number() =>
      pair.nest_id
    :move(move) if id == move.sighting_id => move.to_nest_id else new_nest
    else => nest
  }
}

fn is_from(sighting: Sighting, visit: Date) -> Bool { sighting.seen.day >= visit.day_number() }

fn reconnect(all: [Sighting], repair: Repair, new_nest: Int) -> List<Sighting> {
  all.map(sighting => reconnect_one(sighting, repair, new_nest))
}

fn reconnect_one(sighting: Sighting, repair: Repair, new_nest: Int) -> Sighting {
  // `apply` is judged by this result even when it refuses, so it has claims of its own.
  claim result.nest == destination(sighting, repair, new_nest) and result.seen == sighting.seen
  claim repair is :reject(_) | :restore(_) | :vouch(_) or result.status == sighting.status

  var nest = sighting.nest, status = sighting.status
  match repair {
    :join(join) => if nest == join.other_nest_id { nest = join.nest_id }
    :cut(cut) => if nest == cut.nest_id and is_from(sighting, cut.from_visit) { nest = new_nest }
    :exchange(pair) => if is_from(sighting, pair.from_visit) {
      if nest == pair.nest_id {
        nest = pair.other_nest_id
      } else if nest == pair.other_nest_id {
        nest = pair.nest_id
      }
    }
    :move(move) => if sighting.id == move.sighting_id { nest = move.to_nest_id else new_nest }
    :reject(chosen) => if sighting.id == chosen.sighting_id { status = :rejected }
    :restore(chosen) => if sighting.id == chosen.sighting_id { status = :disputed }
    :vouch(chosen) => if sighting.id == chosen.sighting_id { status = :vouched }
  }

  Sighting { ..sighting, nest, status }
}

// Says whether the repair names something that isn't there, or would at most rename a nest.
fn mistake_in(repair: Repair, all: [Sighting]) -> Refusal? {
  changes_something = match repair {
    :join(Join { nest_id, other_nest_id }) => {
      if not has_nest(all, nest_id) or not has_nest(all, other_nest_id) { return :not_found }
      nest_id != other_nest_id
    }
    :cut(Cut { nest_id, from_visit }) => {
      if not has_nest(all, nest_id) { return :not_found }
      spans(all, [nest_id], from_visit)
    }
    :exchange(Exchange { nest_id, other_nest_id, from_visit, .. }) => {
      if not has_nest(all, nest_id) or not has_nest(all, other_nest_id) { return :not_found }
      nest_id != other_nest_id and spans(all, [nest_id, other_nest_id], from_visit)
    }
    :move(Move { sighting_id, to_nest_id, .. }) => {
      moved = all.first_where(each => each.id == sighting_id) else return :not_found
      if to_nest_id is some(target) {
        if not has_nest(all, target) { return :not_found }
        target != moved.nest
      } else {
        all.count(each => each.nest == moved.nest) > 1
      }
    }
    :reject(Chosen { sighting_id }) => {
      chosen = all.first_where(each => each.id == sighting_id) else return :not_found
      chosen.status != :rejected
    }
    :restore(Chosen { sighting_id }) => {
      chosen = all.first_where(each => each.id == sighting_id) else return :not_found
      chosen.status is :rejected | :vouched
    }
    :vouch(Chosen { sighting_id }) => {
      chosen = all.first_where(each => each.id == sighting_id) else return :not_found
      chosen.status != :vouched
    }
  }

  if changes_something { none } else { :changes_nothing }
}

fn has_nest(all: [Sighting], nest: Int) -> Bool { all.any(each => each.nest == nest) }

// Whether these nests have sightings both before the visit and from it onward.
fn spans(all: [Sighting], nests: [Int], visit: Date) -> Bool {
  all.any(each => nests.has(each.nest) and is_from(each, visit))
    and all.any(each => nests.has(each.nest) and not is_from(each, visit))
}
