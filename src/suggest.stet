// Suggests repairs. This module only guesses which ones are worth trying. `repair.apply` decides
// whether each works, as it will when a reviewer asks for it.
import json { Json }
import time { Date, DayNumber }
import ./gap
import ./history { Conflict, Observation, Sighting, Tolerance }
import ./quotas { Quota }
import ./repair { Chosen, Cut, Exchange, Join, Move, Repair }

// Each item of `nests` is all the sightings of one nest.
pub data Survey {
  tolerance: Tolerance,
  complete_days: List<DayNumber>,
  nests: List<List<Sighting>>,
} where complete_days.is_sorted()

// A sighting is suspect if it's disputed, if it begins a nest where another has just vanished, or
// if it ends a gap.
pub type Problem = disputed | renumbered | returned
pub Problem is Json

// `settles` is how many fewer sightings would be disputed after the repair.
pub data Remedy { repair: Repair, settles: Int }
pub Remedy is Json

// The remedies are alternatives, with the likeliest first.
pub data Suggestion {
  problem: Problem,
  nest_id: Int,
  sighting_id: Int,
  conflict: Conflict?,
  remedies: List<Remedy>,
}

pub Suggestion is Json

const most_remedies = 3
const most_neighbors = 5

// Disputes come first, since those are sure to need a repair.
pub fn for_survey(survey: Survey) -> List<Suggestion> {
  claim every suggestion in result {
    any nest in survey.nests { keeps_every_promise(survey, nest, suggestion) }
  }

  survey.nests.filter_map(nest => for_dispute(survey, nest))
    + survey.nests.filter_map(nest => for_renumbering(survey, nest))
    + survey.nests.filter_map(nest => for_return(survey, nest))
}

// Only a nest's earliest dispute is looked at, since the later ones often have the same cause.
fn for_dispute(survey: Survey, nest: [Sighting]) -> Suggestion? {
  claim if result is some(suggestion) { keeps_every_promise(survey, nest, suggestion) }

  suspect = try nest.filter(each => each.status == :disputed).min_by(each => each.seen.day)
  at = nest.find(suspect) else panic("it came from this nest")
  conflict =
    history.conflict_of(nest, at, survey.tolerance) else panic("it would have been accepted")
  rival =
    nest.first_where(each => each.id == conflict.other_id) else panic("a conflict is within a nest")
  from_visit = Date.from_day_number(max(suspect.seen.day, rival.seen.day))

  // Of two remedies that settle as much, the likelier is the closer match, and then the one that's
  // tried first.
  var trials = List<Trial>()
  rejection = Repair.reject(Chosen { sighting_id: suspect.id })
  if is_copy(suspect.seen, rival.seen, survey.tolerance) {
    try_out(edit trials, survey, nest, [], rejection, mismatch_of(suspect.seen, rival.seen))
  }

  for Neighbor { position, mismatch } in neighbors(survey, suspect, _ => true) {
    other = survey.nests[position]
    move = Move { sighting_id: suspect.id, to_nest_id: other[0].nest }
    exchange = Exchange { nest_id: suspect.nest, other_nest_id: other[0].nest, from_visit }
    try_out(edit trials, survey, nest, other, :move(move), mismatch)
    try_out(edit trials, survey, nest, other, :exchange(exchange), mismatch)
  }

  // The sighting that holds the visit may be a neighbor's, which just happened to be entered first.
  if rival.seen.day == suspect.seen.day and rival.status == :accepted {
    for Neighbor { position, mismatch } in neighbors(survey, rival, _ => true) {
      invariant every trial in trials {
        keeps_promises_of_a_remedy(survey, trial.remedy.repair, suspect.seen.day)
      }

      other = survey.nests[position]
      move = Move { sighting_id: rival.id, to_nest_id: other[0].nest }
      try_out(edit trials, survey, nest, other, :move(move), mismatch)
    }
  }

  // Either of the two may have the bad reading.
  if may_have_drifted(suspect.seen, rival.seen, survey.tolerance) {
    try_out(edit trials, survey, nest, [], :vouch(Chosen { sighting_id: suspect.id }))
    try_out(edit trials, survey, nest, [], :vouch(Chosen { sighting_id: rival.id }))
  }

  try_out(edit trials, survey, nest, [], :cut(Cut { nest_id: suspect.nest, from_visit }))
  try_out(edit trials, survey, nest, [], :move(Move { sighting_id: suspect.id }))
  try_out(edit trials, survey, nest, [], rejection)

  trials.retain(
    trial => trial.remedy.settles > 0
      and not trial.after.any(each => each.id == suspect.id and each.status == :disputed)
  )
  trials.sort_by(trial => (-trial.remedy.settles, trial.mismatch))
  Suggestion {
    problem: :disputed,
    nest_id: suspect.nest,
    sighting_id: suspect.id,
    conflict,
    remedies: best_of(trials),
  }
}

fn is_copy(a: Observation, b: Observation, tolerance: Tolerance) -> Bool {
  a.day == b.day
    and a.decay == b.decay
    and tolerance.allows_distance(a, b)
    and tolerance.allows_heights(a, b)
}

fn may_have_drifted(a: Observation, b: Observation, tolerance: Tolerance) -> Bool {
  a.point.squared_distance(b.point) <= (2 * tolerance.distance).pow(2)
}

fn for_renumbering(survey: Survey, nest: [Sighting]) -> Suggestion? {
  claim if result is some(suggestion) { keeps_every_promise(survey, nest, suggestion) }

  first = try nest.filter(each => each.status == :accepted).min_by(each => each.seen.day)

  // Until its visit or a later one is complete, a nest that seems missing may just not be entered.
  last_complete = try survey.complete_days.last()
  if last_complete < first.seen.day { return none }

  var trials = List<Trial>()
  for Neighbor { position, .. } in neighbors(
    survey,
    first,
    other => went_missing(other, first.seen.day),
  ) {
    invariant every trial in trials {
      keeps_promises_of_a_remedy(survey, trial.remedy.repair, first.seen.day)
    }

    other = survey.nests[position]
    try_out(edit trials, survey, nest, other, :join(Join {
      nest_id: other[0].nest,
      other_nest_id: first.nest,
    }))
  }

  if trials.is_empty() { return none }
  Suggestion {
    problem: :renumbered,
    nest_id: first.nest,
    sighting_id: first.id,
    conflict: none,
    remedies: best_of(trials),
  }
}

fn went_missing(nest: [Sighting], day: DayNumber) -> Bool {
  nest.any(each => each.status == :accepted and each.seen.day < day)
    and not nest.any(each => each.status == :accepted and each.seen.day == day)
}

fn for_return(survey: Survey, nest: [Sighting]) -> Suggestion? {
  claim if result is some(suggestion) { keeps_every_promise(survey, nest, suggestion) }
  claim if result is some(suggestion) {
    gap.first_end(nest, survey.complete_days) is some(end)
      and suggestion.sighting_id == end.id
      and suggestion.remedies.size == 1
      and suggestion.remedies[0].repair is :cut(cut)
      and cut.nest_id == end.nest
      and cut.from_visit.day_number() == end.seen.day
  }

  suspect = try gap.first_end(nest, survey.complete_days)
  from_visit = Date.from_day_number(suspect.seen.day)

  var trials = List<Trial>()
  try_out(edit trials, survey, nest, [], :cut(Cut { nest_id: suspect.nest, from_visit }))
  if trials.is_empty() { return none }
  Suggestion {
    problem: :returned,
    nest_id: suspect.nest,
    sighting_id: suspect.id,
    conflict: none,
    remedies: best_of(trials),
  }
}

// ## Trying a repair

data Trial { remedy: Remedy, mismatch: Int, after: List<Sighting> }

// Adds a trial unless the repair would be refused, or does just what an earlier one did. A repair
// that doesn't rest on two sightings being alike counts as the worst of matches.
fn try_out(
  edit trials: List<Trial>,
  survey: Survey,
  nest: [Sighting],
  other: [Sighting],
  candidate: Repair,
  mismatch: Int = Int.max_value(),
) {
  claim every trial in trials { trial.remedy.repair == candidate or (old trials).has(trial) }
  claim trials.size <= (old trials).size + 1

  if candidate.needs_new_nest() and survey.nests.size >= Quota.nests_per_site.most { return }

  before = nest + other
  after = repair.apply(
    before, candidate, repair.no_nest, survey.tolerance,
  ) catch repair.Refusal(_) {
    return
  }

  is_too_long =
    after.group_by(each => each.nest).any((_, all) => all.size > Quota.sightings_per_nest.most)
  if is_too_long or trials.any(trial => trial.after == after) { return }

  settles = count_disputed(before) - count_disputed(after)
  trials.push(Trial { remedy: Remedy { repair: candidate, settles }, mismatch, after })
}

fn count_disputed(all: [Sighting]) -> Int { all.count(each => each.status == :disputed) }

fn best_of(trials: [Trial]) -> List<Remedy> {
  trials.first_items(most_remedies).map(trial => trial.remedy)
}

// ## Finding the nests that a sighting could be of

// `position` is the nest's among the survey's.
data Neighbor { position: Int, mismatch: Int }

// Returns the other nests that were seen at about the same place and time as `suspect`, with the
// closest match first, and on a tie the older nest.
fn neighbors(
  survey: Survey,
  suspect: Sighting,
  is_wanted: fn([Sighting]) -> Bool,
) -> List<Neighbor> {
  claim every neighbor in result {
    0 <= neighbor.position < survey.nests.size
      and was_seen_near_in_visits(survey, survey.nests[neighbor.position], suspect.seen.day)
  }

  // A nest that matches is only left out if five others are in.
  claim result.size == 5 or every index, other in survey.nests {
    if matches_in_time_and_place(survey, other, suspect.seen)
        and other[0].nest != suspect.nest
        and is_wanted(other) {
      any neighbor in result { neighbor.position == index }
    }
  }

  // These are the second complete visits before and after the suspect's.
  (days, day) = (survey.complete_days, suspect.seen.day)
  since = days.get(days.partition_point(each => each < day) - 2) else Int.min_value()
  until = days.get(days.partition_point(each => each <= day) + 1) else Int.max_value()

  prove every other: DayNumber {
    (since <= other <= until) == not has_two_visits_between(days, other, day)
  }

  var found = List<Neighbor>()
  for index, other in survey.nests {
    invariant every neighbor in found {
      0 <= neighbor.position < survey.nests.size
        and was_seen_near_in_visits(survey, survey.nests[neighbor.position], day)
    }

    invariant every at, passed in survey.nests[..index] {
      if matches_in_time_and_place(survey, passed, suspect.seen)
          and passed[0].nest != suspect.nest
          and is_wanted(passed) {
        any neighbor in found { neighbor.position == at }
      }
    }

    if other[0].nest == suspect.nest { continue }
    nearest = nearest_in_time(other, day, since, until) else continue
    is_close = survey.tolerance.allows_distance(nearest, suspect.seen)
      and survey.tolerance.allows_heights(nearest, suspect.seen)
    if is_close and is_wanted(other) {
      found.push(Neighbor { position: index, mismatch: mismatch_of(nearest, suspect.seen) })
    }
  }

  found.sorted_by(each => (each.mismatch, each.position)).first_items(most_neighbors)
}

// A nest's sighting on the day itself is left out, since that may be the other half of a mix-up.
fn nearest_in_time(nest: [Sighting], day: DayNumber, since: Int, until: Int) -> Observation? {
  claim if result is some(seen) {
    seen.day != day
      and since <= seen.day <= until
      and any each in nest { each.status == :accepted and each.seen == seen }
  }

  claim every each in nest {
    if each.status == :accepted and each.seen.day != day and since <= each.seen.day <= until {
      result is some(seen) and (seen.day - day).abs() <= (each.seen.day - day).abs()
    }
  }

  var nearest: Observation? = none
  for each in nest {
    if each.status != :accepted or each.seen.day == day { continue }
    if each.seen.day < since or each.seen.day > until { continue }
    if nearest is some(best) and (best.day - day).abs() <= (each.seen.day - day).abs() { continue }
    nearest = each.seen
  }

  nearest
}

// Under a canopy, a height is measured about five times as well as a position.
fn mismatch_of(a: Observation, b: Observation) -> Int {
  a.point.squared_distance(b.point) + (5 * (a.height - b.height)).pow(2)
}

// ## What's promised of a suggestion
// The rest of this file is only for claims.

spec fn keeps_every_promise(survey: Survey, nest: [Sighting], suggestion: Suggestion) -> Bool {
  suggestion.remedies.size <= 3 and any suspect in nest {
    suspect.id == suggestion.sighting_id and every remedy in suggestion.remedies {
      keeps_promises_of_a_remedy(survey, remedy.repair, suspect.seen.day)
    }
  }
}

// `day` is the suspect's.
spec fn keeps_promises_of_a_remedy(survey: Survey, made: Repair, day: Int) -> Bool {
  partner_is_near_in_visits(survey, made, day)
    and not joins_before_visit_is_complete(survey, made, day)
    and made is not :mark(_) | :unmark(_)
}

// Whether the nest that a repair gives a sighting to, if it names one, was seen near that day.
spec fn partner_is_near_in_visits(survey: Survey, made: Repair, day: Int) -> Bool {
  partner: Int? = match made {
    :join(join) => join.nest_id
    :exchange(pair) => pair.other_nest_id
    :move(move) => move.to_nest_id
    :cut(_) | :reject(_) | :restore(_) | :vouch(_) | :mark(_) | :unmark(_) => none
  }

  if partner is some(id) {
    any nest in survey.nests {
      was_seen_near_in_visits(survey, nest, day) and nest[0].nest == id
    }
  }
}

// A join takes a nest for missing from that day's visit, when it may just not be entered yet.
spec fn joins_before_visit_is_complete(survey: Survey, made: Repair, day: Int) -> Bool {
  made is :join(_) and every visit in survey.complete_days { visit < day }
}

// ## What's promised of the search for nests

// If two of the nest's sightings are equally near in time, this asks that both be within the
// limits.
spec fn matches_in_time_and_place(survey: Survey, nest: [Sighting], seen: Observation) -> Bool {
  was_seen_near_in_visits(survey, nest, seen.day) and every each in nest {
    if is_nearest_in_days(survey, nest, each, seen.day) {
      history.is_near(each.seen.point, seen.point, survey.tolerance)
        and (each.seen.height - seen.height).abs() <= survey.tolerance.height
    }
  }
}

spec fn is_nearest_in_days(survey: Survey, nest: [Sighting], sighting: Sighting, day: Int) -> Bool {
  is_near_in_visits(survey, sighting, day) and every other in nest {
    if is_near_in_visits(survey, other, day) {
      (sighting.seen.day - day).abs() <= (other.seen.day - day).abs()
    }
  }
}

spec fn was_seen_near_in_visits(survey: Survey, nest: [Sighting], day: Int) -> Bool {
  nest.size > 0 and any each in nest { is_near_in_visits(survey, each, day) }
}

// A nest may have been overlooked on one complete visit in between, but not on two.
spec fn is_near_in_visits(survey: Survey, sighting: Sighting, day: Int) -> Bool {
  sighting.status == :accepted
    and sighting.seen.day != day
    and not has_two_visits_between(survey.complete_days, sighting.seen.day, day)
}

spec fn has_two_visits_between(days: [DayNumber], a: Int, b: Int) -> Bool {
  any first in 0..days.size, second in 0..days.size {
    first != second and min(a, b) < days[first] < max(a, b) and min(a, b) < days[second] < max(a, b)
  }
}
