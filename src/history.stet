// What makes a nest's history sound, and which sightings it can accept. Nothing here depends on the
// order of a list, except which conflict is named when there are several.
import json { Json }
import sql { Row }
import time { DayNumber }
import ./place { Point }

// The usual grades, from a nest of green leaves to a bare frame of branches.
pub type Decay = fresh | recent | old | very_old
pub Decay is Json
pub Decay is Row

pub type Centimeters = Int where 0 <= it <= 100_000

// What an observer saw. A site has one visit a day at most, so the day stands for the visit.
pub data Observation {
  day: DayNumber,
  point: Point,
  height: Centimeters,
  decay: Decay,
  was_rebuilt: Bool,
}

// Accepted sightings agree with each other. A disputed one contradicts them, and waits for a
// repair. A rejected one has been set aside by a reviewer. A vouched one is of its nest on a
// reviewer's word, and its place, height and grade aren't trusted.
pub type Status = accepted | disputed | rejected | vouched
pub Status is Json
pub Status is Row

pub data Sighting { id: Int, nest: Int, status: Status, seen: Observation }

// Only confirmed sightings make up a history.
pub inline fn Sighting.is_confirmed(self) -> Bool { @status is :accepted | :vouched }

// How far two sightings of one nest may differ.
pub data Tolerance { distance: Centimeters, height: Centimeters }

pub type Reason = same_visit | too_far | height_differs | decay_reversed
pub Reason is Json

// Why a sighting doesn't fit, and the confirmed sighting that it contradicts.
pub data Conflict { reason: Reason, other_id: Int }
pub Conflict is Json

// ## The rules
// These are only for claims. A list may hold the sightings of several nests.

// This doesn't call `is_confirmed`, or a slip there would change what's claimed too.
pub spec fn Sighting.counts_as_confirmed(self) -> Bool { @status is :accepted | :vouched }

pub spec fn is_confirmed_in(sighting: Sighting, nest: Int) -> Bool {
  sighting.counts_as_confirmed() and sighting.nest == nest
}

pub spec fn was_rebuilt_between(all: [Sighting], nest: Int, after: Int, through: Int) -> Bool {
  any witness in all {
    is_confirmed_in(witness, nest)
      and witness.seen.was_rebuilt
      and after < witness.seen.day <= through
  }
}

spec fn runs_backward(
  all: [Sighting],
  nest: Int,
  earlier: Observation,
  later: Observation,
) -> Bool {
  earlier.day < later.day
    and Int(later.decay) < Int(earlier.decay)
    and not later.was_rebuilt
    and not was_rebuilt_between(all, nest, earlier.day, later.day)
}

pub spec fn is_near(a: Point, b: Point, tolerance: Tolerance) -> Bool {
  a.squared_distance(b) <= tolerance.distance * tolerance.distance
}

spec fn readings_agree(
  all: [Sighting],
  nest: Int,
  a: Observation,
  b: Observation,
  tolerance: Tolerance,
) -> Bool {
  is_near(a.point, b.point, tolerance)
    and -tolerance.height <= a.height - b.height <= tolerance.height
    and not runs_backward(all, nest, a, b)
    and not runs_backward(all, nest, b, a)
}

spec fn agree(all: [Sighting], a: Sighting, b: Sighting, tolerance: Tolerance) -> Bool {
  a.seen.day != b.seen.day
    and (a.status == :vouched
      or b.status == :vouched
      or readings_agree(all, a.nest, a.seen, b.seen, tolerance))
}

// A sighting is compared with all of its nest's confirmed ones, and not just the last, or a history
// could drift from one tree to another in small steps.
pub spec fn fits(all: [Sighting], at: Int, tolerance: Tolerance) -> Bool {
  0 <= at < all.size and every other in 0..all.size {
    if other != at and is_confirmed_in(all[other], all[at].nest) {
      agree(all, all[at], all[other], tolerance)
    }
  }
}

pub spec fn is_sound(all: [Sighting], tolerance: Tolerance) -> Bool {
  every at in 0..all.size {
    if all[at].counts_as_confirmed() { fits(all, at, tolerance) }
  }
}

pub spec fn has_no_needless_dispute(all: [Sighting], tolerance: Tolerance) -> Bool {
  every at in 0..all.size {
    if all[at].status == :disputed { not fits(all, at, tolerance) }
  }
}

pub spec fn has_same_observations(before: [Sighting], after: [Sighting]) -> Bool {
  after.size == before.size and every at in 0..before.size {
    after[at].id == before[at].id and after[at].seen == before[at].seen
  }
}

// What being sound means for a survey.
pub proof fn sound_histories_keep_the_rules(
  all: [Sighting],
  tolerance: Tolerance,
  a: Size,
  b: Size,
) {
  require is_sound(all, tolerance), a < all.size, b < all.size, a != b
  require all[a].counts_as_confirmed(), is_confirmed_in(all[b], all[a].nest)

  claim all[a].seen.day != all[b].seen.day
  claim if all[a].status == :accepted and all[b].status == :accepted {
    (first, second) = (all[a].seen, all[b].seen)
    is_near(first.point, second.point, tolerance)
      and first.height - second.height <= tolerance.height
      and if first.day < second.day and Int(second.decay) < Int(first.decay) {
        was_rebuilt_between(all, all[a].nest, first.day, second.day)
      }
  }
}

// ## Which conflict is named
// These are only for claims too.

pub spec fn contradicts(all: [Sighting], at: Int, other: Int, tolerance: Tolerance) -> Bool {
  0 <= at < all.size
    and 0 <= other < all.size
    and other != at
    and is_confirmed_in(all[other], all[at].nest)
    and not agree(all, all[at], all[other], tolerance)
}

// Whether `all[other]` holds the visit of `all[at]`, and one of them is vouched.
pub spec fn contests_vouched_visit(all: [Sighting], at: Int, other: Int) -> Bool {
  0 <= at < all.size
    and 0 <= other < all.size
    and other != at
    and is_confirmed_in(all[other], all[at].nest)
    and all[other].seen.day == all[at].seen.day
    and (all[at].status == :vouched or all[other].status == :vouched)
}

// A vouched sighting that holds the visit is named first, and otherwise the first that contradicts.
pub spec fn conflict_by_the_rule(all: [Sighting], at: Int, tolerance: Tolerance) -> Conflict? {
  positions = range_list(0, all.size)
  if positions.find_where(
    each => contests_vouched_visit(all, at, each) and all[each].status == :vouched
  ) is some(rival) {
    return Conflict { reason: :same_visit, other_id: all[rival].id }
  }

  other = positions.find_where(each => contradicts(all, at, each, tolerance)) else return none
  reason = reason_by_the_rule(all[at].seen, all[other].seen, tolerance)
  Conflict { reason, other_id: all[other].id }
}

// Why two sightings disagree, given that they do.
spec fn reason_by_the_rule(a: Observation, b: Observation, tolerance: Tolerance) -> Reason {
  if a.day == b.day { return :same_visit }
  if not is_near(a.point, b.point, tolerance) { return :too_far }
  if -tolerance.height <= a.height - b.height <= tolerance.height {
    :decay_reversed
  } else {
    :height_differs
  }
}

spec fn is_no_later_with_vouched_first(all: [Sighting], a: Int, b: Int) -> Bool {
  0 <= a < all.size
    and 0 <= b < all.size
    and if all[a].status == all[b].status { a <= b } else { all[a].status == :vouched }
}

// ## Finding a conflict
// This is the code that carries those rules out.

pub fn Tolerance.allows_distance(self, a: Observation, b: Observation) -> Bool {
  a.point.squared_distance(b.point) <= @distance * @distance
}

pub fn Tolerance.allows_heights(self, a: Observation, b: Observation) -> Bool {
  (a.height - b.height).abs() <= @height
}

// Returns the position of the first confirmed sighting that's wanted, taking the vouched ones
// before the accepted. Every conflict that's named is found in this order, since a second entry of
// a vouched sighting would repeat its bad reading, and that isn't the trouble.
pub inline fn find_vouched_first(all: [Sighting], is_wanted: fn(Int, Sighting) -> Bool) -> Int? {
  claim match result {
    none => every at, each in all { not (each.counts_as_confirmed() and is_wanted(at, each)) }
    some(found) => 0 <= found < all.size
      and all[found].counts_as_confirmed()
      and is_wanted(found, all[found])
      and every at, each in all {
        if each.counts_as_confirmed() and is_wanted(at, each) {
          is_no_later_with_vouched_first(all, found, at)
        }
      }
  }

  var first_accepted: Int? = none
  for at, sighting in all {
    invariant if first_accepted is some(first) {
      0 <= first < at and all[first].status == :accepted and is_wanted(first, all[first])
    }

    match sighting.status {
      :vouched => if is_wanted(at, sighting) { return at }
      :accepted => if first_accepted is none and is_wanted(at, sighting) { first_accepted = at }
      :disputed | :rejected => {}
    }
  }

  first_accepted
}

// Returns the conflict to name between `all[at]` and the other confirmed sightings of its nest.
pub fn find_conflict(all: [Sighting], at: Size, tolerance: Tolerance) -> Conflict? {
  require at < all.size
  claim (result is none) == fits(all, at, tolerance)
  claim result == conflict_by_the_rule(all, at, tolerance)

  sighting = all[at]
  stretch = stretch_around(all, sighting.nest, sighting.seen.day)
  other = try find_vouched_first(
    all,
    (index, each) => index != at and find_reason(sighting, stretch, each, tolerance) is not none,
  )
  reason = try find_reason(sighting, stretch, all[other], tolerance)
  proof the_rule_takes_vouched_first(all, at, other, tolerance)
  Conflict { reason, other_id: all[other].id }
}

proof fn the_rule_takes_vouched_first(all: [Sighting], at: Int, other: Int, tolerance: Tolerance) {
  require contradicts(all, at, other, tolerance)
  require every each in 0..all.size {
    if contradicts(all, at, each, tolerance) { is_no_later_with_vouched_first(all, other, each) }
  }

  claim conflict_by_the_rule(all, at, tolerance) == some(Conflict {
    reason: reason_by_the_rule(all[at].seen, all[other].seen, tolerance),
    other_id: all[other].id,
  })

  positions = range_list(0, all.size)
  if all[other].status == :vouched {
    prove positions.find_where(
      each => contests_vouched_visit(all, at, each) and all[each].status == :vouched
    ) == some(other)
  }
}

// This is quicker than `find_conflict`, since any conflict will do.
pub fn has_conflict(all: [Sighting], at: Size, tolerance: Tolerance) -> Bool {
  require at < all.size
  claim result == not fits(all, at, tolerance)

  sighting = all[at]
  stretch = stretch_around(all, sighting.nest, sighting.seen.day)
  for index, other in all {
    if index != at and find_reason(sighting, stretch, other, tolerance) is not none { return true }
  }

  false
}

// Why `other` keeps the sighting from being confirmed, if it does. `stretch` is the sighting's.
inline fn find_reason(
  sighting: Sighting,
  stretch: Stretch,
  other: Sighting,
  tolerance: Tolerance,
) -> Reason? {
  if not other.is_confirmed() or other.nest != sighting.nest { return none }

  (own, theirs) = (sighting.seen, other.seen)
  if own.day == theirs.day { return :same_visit }
  if sighting.status == :vouched or other.status == :vouched { return none }
  if not tolerance.allows_distance(own, theirs) { return :too_far }
  if not tolerance.allows_heights(own, theirs) { return :height_differs }

  (earlier, later) = if theirs.day < own.day { (theirs, own) } else { (own, theirs) }
  may_be_fresher = later.was_rebuilt or theirs.day < stretch.start or theirs.day >= stretch.end
  if Int(later.decay) < Int(earlier.decay) and not may_be_fresher { :decay_reversed } else { none }
}

// The days around a sighting in which its nest wasn't rebuilt. It starts on the day of the last
// rebuilding, and ends before the day of the next.
data Stretch { start: Int, end: Int }

fn stretch_around(all: [Sighting], nest: Int, day: DayNumber) -> Stretch {
  claim every after: DayNumber {
    was_rebuilt_between(all, nest, after, day) == (after < result.start)
  }

  claim every through: DayNumber {
    was_rebuilt_between(all, nest, day, through) == (result.end <= through)
  }

  var start = Int.min_value(), end = Int.max_value()
  for other in all {
    if not other.is_confirmed() or other.nest != nest or not other.seen.was_rebuilt { continue }
    if other.seen.day <= day {
      start = max(start, other.seen.day)
    } else {
      end = min(end, other.seen.day)
    }
  }

  Stretch { start, end }
}

// ## Settling disputes

pub spec fn only_accepts_disputed(before: [Sighting], after: [Sighting]) -> Bool {
  after.size == before.size and every at in 0..before.size {
    after[at] == before[at]
      or (before[at].status == :disputed
        and after[at] == Sighting { ..before[at], status: :accepted })
  }
}

spec fn could_be_accepted(all: [Sighting], at: Int, tolerance: Tolerance) -> Bool {
  fits(all, at, tolerance) and all[at].status == :disputed
}

// The earlier visit goes first, and then the sighting that was entered earlier.
spec fn goes_before(all: [Sighting], a: Int, b: Int) -> Bool {
  0 <= a < all.size
    and 0 <= b < all.size
    and (all[a].seen.day, all[a].id, a) < (all[b].seen.day, all[b].id, b)
}

pub spec fn is_next(all: [Sighting], at: Int, tolerance: Tolerance) -> Bool {
  could_be_accepted(all, at, tolerance) and every rival in 0..all.size {
    if goes_before(all, rival, at) { not could_be_accepted(all, rival, tolerance) }
  }
}

// Accepts the first of the disputed sightings that fit, and starts again, until none does.
pub spec fn settled(all: [Sighting], tolerance: Tolerance) -> [Sighting] {
  decreases all.count(each => each.status == :disputed)

  at = range_list(0, all.size).find_where(each => is_next(all, each, tolerance)) else return all
  settled(all.with_item_at(at, Sighting { ..all[at], status: :accepted }), tolerance)
}

proof fn accepting_the_next_keeps_the_outcome(all: [Sighting], at: Size, tolerance: Tolerance) {
  require is_next(all, at, tolerance)
  claim settled(all.with_item_at(at, Sighting { ..all[at], status: :accepted }), tolerance)
    == settled(all, tolerance)

  prove range_list(0, all.size).find_where(each => is_next(all, each, tolerance)) == some(at)
}

// Accepts each disputed sighting that fits. A new sighting starts as disputed, so this is the only
// way that any is accepted.
pub fn settle(edit all: List<Sighting>, tolerance: Tolerance) {
  claim only_accepts_disputed(old all, all)
  claim if is_sound(old all, tolerance) { is_sound(all, tolerance) }
  claim has_no_needless_dispute(all, tolerance)
  claim all == settled(old all, tolerance)

  order = positions_by_priority(all)
  var done = 0
  while done < order.size {
    invariant only_accepts_disputed(old all, all)
    invariant every tried in order[..done] { not could_be_accepted(all, tried, tolerance) }
    invariant if is_sound(old all, tolerance) { is_sound(all, tolerance) }
    invariant settled(all, tolerance) == settled(old all, tolerance)

    at = order[done]
    done += 1
    if all[at].status != :disputed or has_conflict(all, at, tolerance) { continue }

    // None of those before it fits, so this is the one that `settled` would accept.
    prove is_next(all, at, tolerance)
    proof accepting_the_next_keeps_the_outcome(all, at, tolerance)

    // A rebuilding can make room for those that were passed over since the last one, and they go
    // before any later rival. Going back to the very start would make a long history slow.
    if all[at].seen.was_rebuilt {
      since = stretch_around(all, all[at].nest, all[at].seen.day).start
      done = order.partition_point(each => all[each].seen.day < since)
    }

    all[at].status = :accepted
  }
}

fn positions_by_priority(all: [Sighting]) -> List<Int> {
  claim every at in result { 0 <= at < all.size }
  claim every at in 0..all.size { result.has(at) }
  claim every a in 0..result.size, b in 0..result.size {
    if a < b { goes_before(all, result[a], result[b]) }
  }

  List.filled_by(all.size, at => at).sorted_by(at => (all[at].seen.day, all[at].id, at))
}

// ## True histories
// Which sightings are disputed depends on the order that they came in, and on the nests that they
// were in before. These lemmas show that neither matters once each is in a nest that it agrees
// with.

pub spec fn with_all_accepted(all: [Sighting]) -> [Sighting] {
  all.map(each => if each.status == :disputed {
    Sighting { ..each, status: :accepted }
  } else {
    each
  })
}

// `after` is `before` with its disputes settled.
pub proof fn true_histories_are_accepted(
  before: [Sighting],
  after: [Sighting],
  tolerance: Tolerance,
) {
  require only_accepts_disputed(before, after), has_no_needless_dispute(after, tolerance)
  require is_sound(with_all_accepted(before), tolerance)

  claim after == with_all_accepted(before)

  prove every at in 0..after.size { after[at].status != :disputed } by {
    a_true_sighting_is_accepted(after, at, tolerance)
  }
}

// Whether `all[at]` might only fit once `all[other]` is accepted. A rebuilding needs no excuse for
// its own grade, so it can only wait for a later one.
spec fn may_wait_for(all: [Sighting], at: Int, other: Int) -> Bool {
  0 <= at < all.size
    and 0 <= other < all.size
    and all[other].status == :disputed
    and all[other].seen.was_rebuilt
    and (not all[at].seen.was_rebuilt or all[at].seen.day < all[other].seen.day)
}

proof fn a_true_sighting_is_accepted(all: [Sighting], at: Int, tolerance: Tolerance) {
  require 0 <= at < all.size
  require is_sound(with_all_accepted(all), tolerance), has_no_needless_dispute(all, tolerance)
  claim all[at].status != :disputed
  decreases range_list(0, all.size).count(each => may_wait_for(all, at, each))

  if range_list(0, all.size).find_where(each => may_wait_for(all, at, each)) is some(other) {
    a_true_sighting_is_accepted(all, other, tolerance)
  } else {
    a_true_sighting_fits(all, at, tolerance)
  }
}

proof fn a_true_sighting_fits(all: [Sighting], at: Int, tolerance: Tolerance) {
  require 0 <= at < all.size, is_sound(with_all_accepted(all), tolerance)
  require every other in 0..all.size { not may_wait_for(all, at, other) }
  claim if all[at].status == :disputed { fits(all, at, tolerance) }
}
