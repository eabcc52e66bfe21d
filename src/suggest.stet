// Suggests repairs. This module only guesses which ones are worth trying. `repair.apply` decides
// whether each works, as it will when a reviewer asks for it.
import json { Json }
import time { Date, DayNumber }
import ./gap
import ./history { Conflict, Observation, Sighting, Tolerance }
import ./quotas { Quota }
import ./repair { Chosen, Cut, Exchange, Join, Move, Repair }

// Each item of `nests` is all the sightings of one nest.
pub data Survey {
  tolerance: Tolerance,
  complete_days: List<DayNumber>,
  nests: List<List<Sighting>>,
} where complete_days.is_sorted()

// A sighting is suspect if it's disputed, if it begins a nest where another has just vanished, or
// if it ends a gap.
pub type Problem = disputed | renumbered | returned
pub Problem is Json

// `settles` is how many fewer sightings would be disputed after the repair.
pub data Remedy { repair: Repair, settles: Int }
pub Remedy is Json

// The remedies are alternatives, with the likeliest first.
pub data Suggestion {
  problem: Problem,
  nest_id: Int,
  sighting_id: Int,
  conflict: Conflict?,
  remedies: List<Remedy>,
}

pub Suggestion is Json

const most_remedies = 3
const most_neighbors = 5

// Disputes come first, since those are sure to need a repair.
pub fn for_survey(survey: Survey) -> List<Suggestion> {
  claim every suggestion in result {
    any nest in survey.nests { keeps_every_promise(survey, nest, suggestion) }
  }

  survey.nests.filter_map(nest => for_dispute(survey, nest))
    + survey.nests.filter_map(nest => for_renumbering(survey, nest))
    + survey.nests.filter_map(nest => for_return(survey, nest))
}

// ## Disputes

fn for_dispute(survey: Survey, nest: [Sighting]) -> Suggestion? {
  claim if result is some(suggestion) { keeps_every_promise(survey, nest, suggestion) }

  dispute = try earliest_dispute(nest, survey.tolerance)
  var working = List<Ranked>()
  for candidate in candidates_for(survey, dispute) {
    invariant every each in working {
      keeps_promises_of_a_remedy(survey, each.trial.remedy.repair, dispute.suspect.seen.day)
    }

    trial = try_out(survey, nest, candidate.neighbor, candidate.repair) else continue
    if trial.ends(dispute) {
      working.push(Ranked { rank: rank_of(candidate, trial), trial })
    }
  }

  working.sort_by(each => each.rank)
  Suggestion {
    problem: :disputed,
    nest_id: dispute.suspect.nest,
    sighting_id: dispute.suspect.id,
    conflict: dispute.conflict,
    remedies: first_distinct(working),
  }
}

// `rival` is the sighting that the conflict names.
data Dispute { suspect: Sighting, conflict: Conflict, rival: Sighting }

// Only a nest's earliest dispute is looked at, since the later ones often have the same cause.
fn earliest_dispute(nest: [Sighting], tolerance: Tolerance) -> Dispute? {
  claim if result is some(dispute) { nest.has(dispute.suspect) }

  suspect = try nest.filter(each => each.status == :disputed).min_by(each => each.seen.day)
  at = nest.find(suspect) else panic("it came from this nest")
  conflict = history.find_conflict(nest, at, tolerance) else panic("it would have been accepted")
  rival =
    nest.first_where(each => each.id == conflict.other_id) else panic("a conflict is within a nest")
  Dispute { suspect, conflict, rival }
}

// What may have gone wrong, with the likeliest first. A remedy that rests on one of the first three
// takes two sightings for the same nest, so it has their mismatch.
type Cause =
  | entered_twice
  | suspect_is_a_neighbor
  | rival_is_a_neighbor
  | suspect_was_misread
  | rival_was_misread
  | number_was_reused
  | suspect_is_a_new_nest
  | unknown

data Candidate { cause: Cause, repair: Repair, mismatch: Int? = none, neighbor: Neighbor? = none }

// The repairs that are worth trying. Their order here doesn't matter.
fn candidates_for(survey: Survey, dispute: Dispute) -> List<Candidate> {
  claim every candidate in result {
    keeps_promises_of_a_remedy(survey, candidate.repair, dispute.suspect.seen.day)
  }

  Dispute { suspect, rival, .. } = dispute
  from_visit = Date.from_day_number(max(suspect.seen.day, rival.seen.day))
  var all: List<Candidate> = [
    rejection_of(dispute, survey.tolerance),
    Candidate {
      cause: :number_was_reused,
      repair: :cut(Cut { nest_id: suspect.nest, from_visit }),
    },
    Candidate { cause: :suspect_is_a_new_nest, repair: :move(Move { sighting_id: suspect.id }) },
  ]

  if may_have_drifted(suspect.seen, rival.seen, survey.tolerance) {
    all.push(Candidate {
      cause: :suspect_was_misread,
      repair: :vouch(Chosen { sighting_id: suspect.id }),
    })

    all.push(Candidate {
      cause: :rival_was_misread,
      repair: :vouch(Chosen { sighting_id: rival.id }),
    })
  }

  for neighbor in neighbors(survey, suspect, _ => true) {
    move = Move { sighting_id: suspect.id, to_nest_id: neighbor.nest_id }
    exchange = Exchange { nest_id: suspect.nest, other_nest_id: neighbor.nest_id, from_visit }
    all.push(with_neighbor(:suspect_is_a_neighbor, :move(move), neighbor))
    all.push(with_neighbor(:suspect_is_a_neighbor, :exchange(exchange), neighbor))
  }

  // The sighting that holds the visit may be a neighbor's, which just happened to be entered first.
  if rival.seen.day == suspect.seen.day and rival.status == :accepted {
    for neighbor in neighbors(survey, rival, _ => true) {
      move = Move { sighting_id: rival.id, to_nest_id: neighbor.nest_id }
      all.push(with_neighbor(:rival_is_a_neighbor, :move(move), neighbor))
    }
  }

  all
}

fn with_neighbor(cause: Cause, made: Repair, neighbor: Neighbor) -> Candidate {
  Candidate { cause, repair: made, mismatch: neighbor.mismatch, neighbor }
}

fn rejection_of(dispute: Dispute, tolerance: Tolerance) -> Candidate {
  Dispute { suspect, rival, .. } = dispute
  rejection = Repair.reject(Chosen { sighting_id: suspect.id })
  if is_copy(suspect.seen, rival.seen, tolerance) {
    Candidate {
      cause: :entered_twice,
      repair: rejection,
      mismatch: mismatch_of(suspect.seen, rival.seen),
    }
  } else {
    Candidate { cause: :unknown, repair: rejection }
  }
}

fn is_copy(a: Observation, b: Observation, tolerance: Tolerance) -> Bool {
  a.day == b.day
    and a.decay == b.decay
    and tolerance.allows_distance(a, b)
    and tolerance.allows_heights(a, b)
}

fn may_have_drifted(a: Observation, b: Observation, tolerance: Tolerance) -> Bool {
  a.point.squared_distance(b.point) <= (2 * tolerance.distance).pow(2)
}

fn Trial.ends(self, dispute: Dispute) -> Bool {
  @remedy.settles > 0
    and not @after.any(each => each.id == dispute.suspect.id and each.status == :disputed)
}

// ## The order of a dispute's remedies

type Rank = (Int, Bool, Int, Int, Int, Bool)
data Ranked { rank: Rank, trial: Trial }

// The lowest comes first, and each line only breaks the ties of those above it.
fn rank_of(candidate: Candidate, trial: Trial) -> Rank {
  (
    -trial.remedy.settles,                // the remedy that settles the most
    candidate.mismatch is none,           // one that takes two sightings for the same nest
    candidate.mismatch else 0,            // among those, the closest match
    Int(candidate.cause),                 // the likeliest cause
    candidate.neighbor?.position else 0,  // among those with a neighbor, the oldest nest
    candidate.repair is :exchange(_),     // a move before an exchange
  )
}

// A remedy is left out if it does just what an earlier one does.
fn first_distinct(in_order: [Ranked]) -> List<Remedy> {
  claim result.size <= most_remedies
  claim every remedy in result {
    any each in in_order { each.trial.remedy == remedy }
  }

  var remedies = List<Remedy>()
  for at, each in in_order {
    if remedies.size == most_remedies { break }
    if in_order[..at].all(earlier => earlier.trial.after != each.trial.after) {
      remedies.push(each.trial.remedy)
    }
  }

  remedies
}

// ## Renumberings

fn for_renumbering(survey: Survey, nest: [Sighting]) -> Suggestion? {
  claim if result is some(suggestion) { keeps_every_promise(survey, nest, suggestion) }

  first = try nest.filter(each => each.status == :accepted).min_by(each => each.seen.day)

  // Until its visit or a later one is complete, a nest that seems missing may just not be entered.
  last_complete = try survey.complete_days.last()
  if last_complete < first.seen.day { return none }

  var joins = List<Remedy>()
  for neighbor in neighbors(survey, first, other => went_missing(other, first.seen.day)) {
    invariant every remedy in joins {
      keeps_promises_of_a_remedy(survey, remedy.repair, first.seen.day)
    }

    join = Join { nest_id: neighbor.nest_id, other_nest_id: first.nest }
    if try_out(survey, nest, neighbor, :join(join)) is some(trial) { joins.push(trial.remedy) }
  }

  if joins.is_empty() { return none }
  Suggestion {
    problem: :renumbered,
    nest_id: first.nest,
    sighting_id: first.id,
    conflict: none,
    remedies: joins.first_items(most_remedies),
  }
}

fn went_missing(nest: [Sighting], day: DayNumber) -> Bool {
  nest.any(each => each.status == :accepted and each.seen.day < day)
    and not nest.any(each => each.status == :accepted and each.seen.day == day)
}

// ## Gaps

fn for_return(survey: Survey, nest: [Sighting]) -> Suggestion? {
  claim if result is some(suggestion) { keeps_every_promise(survey, nest, suggestion) }
  claim if result is some(suggestion) {
    gap.first_end(nest, survey.complete_days) is some(end)
      and suggestion.sighting_id == end.id
      and suggestion.remedies.size == 1
      and suggestion.remedies[0].repair is :cut(cut)
      and cut.nest_id == end.nest
      and cut.from_visit.day_number() == end.seen.day
  }

  suspect = try gap.first_end(nest, survey.complete_days)
  from_visit = Date.from_day_number(suspect.seen.day)
  trial = try try_out(survey, nest, none, :cut(Cut { nest_id: suspect.nest, from_visit }))
  Suggestion {
    problem: :returned,
    nest_id: suspect.nest,
    sighting_id: suspect.id,
    conflict: none,
    remedies: [trial.remedy],
  }
}

// ## Trying a repair

data Trial { remedy: Remedy, after: List<Sighting> }

// Returns none if the repair would be refused. `neighbor` is the other nest that it names, if any.
fn try_out(survey: Survey, nest: [Sighting], neighbor: Neighbor?, made: Repair) -> Trial? {
  claim if result is some(trial) { trial.remedy.repair == made }

  if made.needs_new_nest() and survey.nests.size >= Quota.nests_per_site.most { return none }

  before = if neighbor is some(other) { nest + survey.nests[other.position] } else { copy nest }
  after = repair.apply(before, made, repair.no_nest, survey.tolerance) catch repair.Refusal(_) {
    return none
  }

  is_too_long =
    after.group_by(each => each.nest).any((_, all) => all.size > Quota.sightings_per_nest.most)
  if is_too_long { return none }

  settles = count_disputed(before) - count_disputed(after)
  Trial { remedy: Remedy { repair: made, settles }, after }
}

fn count_disputed(all: [Sighting]) -> Int { all.count(each => each.status == :disputed) }

// ## Finding the nests that a sighting could be of

// `position` is the nest's among the survey's.
data Neighbor { nest_id: Int, position: Int, mismatch: Int }

// Returns the other nests that were seen at about the same place and time as `suspect`, with the
// closest match first, and on a tie the older nest.
fn neighbors(
  survey: Survey,
  suspect: Sighting,
  is_wanted: fn([Sighting]) -> Bool,
) -> List<Neighbor> {
  claim every neighbor in result {
    0 <= neighbor.position < survey.nests.size
      and was_seen_near_in_visits(survey, survey.nests[neighbor.position], suspect.seen.day)
      and survey.nests[neighbor.position][0].nest == neighbor.nest_id
  }

  // A nest that matches is only left out if five others are in.
  claim result.size == 5 or every index, other in survey.nests {
    if matches_in_time_and_place(survey, other, suspect.seen)
        and other[0].nest != suspect.nest
        and is_wanted(other) {
      any neighbor in result { neighbor.position == index }
    }
  }

  // These are the second complete visits before and after the suspect's.
  (days, day) = (survey.complete_days, suspect.seen.day)
  since = days.get(days.partition_point(each => each < day) - 2) else Int.min_value()
  until = days.get(days.partition_point(each => each <= day) + 1) else Int.max_value()

  prove every other: DayNumber {
    (since <= other <= until) == not has_two_visits_between(days, other, day)
  }

  var found = List<Neighbor>()
  for index, other in survey.nests {
    invariant every neighbor in found {
      0 <= neighbor.position < survey.nests.size
        and was_seen_near_in_visits(survey, survey.nests[neighbor.position], day)
        and survey.nests[neighbor.position][0].nest == neighbor.nest_id
    }

    invariant every at, passed in survey.nests[..index] {
      if matches_in_time_and_place(survey, passed, suspect.seen)
          and passed[0].nest != suspect.nest
          and is_wanted(passed) {
        any neighbor in found { neighbor.position == at }
      }
    }

    if other[0].nest == suspect.nest { continue }
    nearest = nearest_in_time(other, day, since, until) else continue
    is_close = survey.tolerance.allows_distance(nearest, suspect.seen)
      and survey.tolerance.allows_heights(nearest, suspect.seen)
    if is_close and is_wanted(other) {
      mismatch = mismatch_of(nearest, suspect.seen)
      found.push(Neighbor { nest_id: other[0].nest, position: index, mismatch })
    }
  }

  found.sorted_by(each => (each.mismatch, each.position)).first_items(most_neighbors)
}

// A nest's sighting on the day itself is left out, since that may be the other half of a mix-up.
fn nearest_in_time(nest: [Sighting], day: DayNumber, since: Int, until: Int) -> Observation? {
  claim if result is some(seen) {
    seen.day != day
      and since <= seen.day <= until
      and any each in nest { each.status == :accepted and each.seen == seen }
  }

  claim every each in nest {
    if each.status == :accepted and each.seen.day != day and since <= each.seen.day <= until {
      result is some(seen) and (seen.day - day).abs() <= (each.seen.day - day).abs()
    }
  }

  var nearest: Observation? = none
  for each in nest {
    if each.status != :accepted or each.seen.day == day { continue }
    if each.seen.day < since or each.seen.day > until { continue }
    if nearest is some(best) and (best.day - day).abs() <= (each.seen.day - day).abs() { continue }
    nearest = each.seen
  }

  nearest
}

// Under a canopy, a height is measured about five times as well as a position.
fn mismatch_of(a: Observation, b: Observation) -> Int {
  a.point.squared_distance(b.point) + (5 * (a.height - b.height)).pow(2)
}

// ## What's promised of a suggestion
// The rest of this file is only for claims.

spec fn keeps_every_promise(survey: Survey, nest: [Sighting], suggestion: Suggestion) -> Bool {
  suggestion.remedies.size <= 3 and any suspect in nest {
    suspect.id == suggestion.sighting_id and every remedy in suggestion.remedies {
      keeps_promises_of_a_remedy(survey, remedy.repair, suspect.seen.day)
    }
  }
}

// `day` is the suspect's.
spec fn keeps_promises_of_a_remedy(survey: Survey, made: Repair, day: Int) -> Bool {
  partner_is_near_in_visits(survey, made, day)
    and not joins_before_visit_is_complete(survey, made, day)
}

// Whether the nest that a repair gives a sighting to, if it names one, was seen near that day.
spec fn partner_is_near_in_visits(survey: Survey, made: Repair, day: Int) -> Bool {
  partner: Int? = match made {
    :join(join) => join.nest_id
    :exchange(pair) => pair.other_nest_id
    :move(move) => move.to_nest_id
    :cut(_) | :reject(_) | :restore(_) | :vouch(_) => none
  }

  if partner is some(id) {
    any nest in survey.nests {
      was_seen_near_in_visits(survey, nest, day) and nest[0].nest == id
    }
  }
}

// A join takes a nest for missing from that day's visit, when it may just not be entered yet.
spec fn joins_before_visit_is_complete(survey: Survey, made: Repair, day: Int) -> Bool {
  made is :join(_) and every visit in survey.complete_days { visit < day }
}

// ## What's promised of the search for nests

// If two of the nest's sightings are equally near in time, this asks that both be within the
// limits.
spec fn matches_in_time_and_place(survey: Survey, nest: [Sighting], seen: Observation) -> Bool {
  was_seen_near_in_visits(survey, nest, seen.day) and every each in nest {
    if is_nearest_in_days(survey, nest, each, seen.day) {
      history.is_near(each.seen.point, seen.point, survey.tolerance)
        and (each.seen.height - seen.height).abs() <= survey.tolerance.height
    }
  }
}

spec fn is_nearest_in_days(survey: Survey, nest: [Sighting], sighting: Sighting, day: Int) -> Bool {
  is_near_in_visits(survey, sighting, day) and every other in nest {
    if is_near_in_visits(survey, other, day) {
      (sighting.seen.day - day).abs() <= (other.seen.day - day).abs()
    }
  }
}

spec fn was_seen_near_in_visits(survey: Survey, nest: [Sighting], day: Int) -> Bool {
  nest.size > 0 and any each in nest { is_near_in_visits(survey, each, day) }
}

// A nest may have been overlooked on one complete visit in between, but not on two.
spec fn is_near_in_visits(survey: Survey, sighting: Sighting, day: Int) -> Bool {
  sighting.status == :accepted
    and sighting.seen.day != day
    and not has_two_visits_between(survey.complete_days, sighting.seen.day, day)
}

spec fn has_two_visits_between(days: [DayNumber], a: Int, b: Int) -> Bool {
  any first in 0..days.size, second in 0..days.size {
    first != second and min(a, b) < days[first] < max(a, b) and min(a, b) < days[second] < max(a, b)
  }
}
