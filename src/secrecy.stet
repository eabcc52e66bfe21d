// What a guest can learn of where sightings are: which pairs of them are within the site's distance
// limit, and nothing else. A guest is sent no coordinates, but sees each sighting's nest, status
// and conflict. These lemmas show that those come out the same wherever the sightings are, as long
// as the same pairs are within the limit.
import ./history { Observation, Sighting, Tolerance, conflict_by_the_rule, fits, is_sound, settled }

// This doesn't call the rules' own test, or a change to that would change what's promised too.
spec fn are_within_limit(a: Sighting, b: Sighting, tolerance: Tolerance) -> Bool {
  a.seen.point.squared_distance(b.seen.point) <= tolerance.distance * tolerance.distance
}

pub spec fn differ_only_in_place(here: [Sighting], there: [Sighting]) -> Bool {
  here.size == there.size and every at in 0..here.size {
    there[at]
      == Sighting { ..here[at], seen: Observation { ..here[at].seen, point: there[at].seen.point } }
  }
}

// Two surveys that a guest mustn't be able to tell apart.
pub spec fn look_alike(here: [Sighting], there: [Sighting], tolerance: Tolerance) -> Bool {
  differ_only_in_place(here, there) and every a in 0..here.size, b in 0..here.size {
    are_within_limit(here[a], here[b], tolerance) == are_within_limit(there[a], there[b], tolerance)
  }
}

pub proof fn the_same_pairs_contradict(here: [Sighting], there: [Sighting], tolerance: Tolerance) {
  require look_alike(here, there, tolerance)
  claim every at in 0..here.size, other in 0..here.size {
    history.contradicts(here, at, other, tolerance)
      == history.contradicts(there, at, other, tolerance)
  }

  claim every at in 0..here.size { fits(here, at, tolerance) == fits(there, at, tolerance) }
}

pub proof fn conflicts_look_alike(
  here: [Sighting],
  there: [Sighting],
  at: Size,
  tolerance: Tolerance,
) {
  require look_alike(here, there, tolerance), at < here.size
  claim conflict_by_the_rule(here, at, tolerance) == conflict_by_the_rule(there, at, tolerance)

  the_same_pairs_contradict(here, there, tolerance)
}

pub proof fn settling_looks_alike(here: [Sighting], there: [Sighting], tolerance: Tolerance) {
  require look_alike(here, there, tolerance)
  claim look_alike(settled(here, tolerance), settled(there, tolerance), tolerance)
  decreases here.count(each => each.status == :disputed)

  the_same_pairs_contradict(here, there, tolerance)

  next = range_list(0, here.size).find_where(each => history.is_next(here, each, tolerance))
  prove next
    == range_list(0, there.size).find_where(each => history.is_next(there, each, tolerance))
  if next is some(at) {
    settling_looks_alike(
      here.with_item_at(at, Sighting { ..here[at], status: :accepted }),
      there.with_item_at(at, Sighting { ..there[at], status: :accepted }),
      tolerance,
    )
  }
}
