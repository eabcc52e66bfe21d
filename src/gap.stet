// Finds where a nest went unseen for so long that its number may have passed to another nest.
import time { DayNumber }
import ./history { Sighting }

spec fn is_unseen_on(nest: [Sighting], day: Int) -> Bool {
  every each in nest { each.seen.day != day }
}

spec fn has_none_accepted_between(nest: [Sighting], since: Int, until: Int) -> Bool {
  every each in nest {
    not (each.status == :accepted and since < each.seen.day < until)
  }
}

spec fn was_missed_twice(nest: [Sighting], complete: [DayNumber], since: Int, until: Int) -> Bool {
  any first in complete, second in complete {
    since < first < second < until and is_unseen_on(nest, first) and is_unseen_on(nest, second)
  }
}

// A gap lies between two successive accepted sightings, if two complete visits between them have no
// sighting in the nest, of any status.
pub spec fn is_end(nest: [Sighting], complete: [DayNumber], later: Sighting) -> Bool {
  later.status == :accepted and any earlier in nest {
    earlier.status == :accepted
      and has_none_accepted_between(nest, earlier.seen.day, later.seen.day)
      and was_missed_twice(nest, complete, earlier.seen.day, later.seen.day)
  }
}

pub spec fn is_in(nest: [Sighting], complete: [DayNumber]) -> Bool {
  any later in nest { is_end(nest, complete, later) }
}

// Returns the sighting that ends the earliest gap. `nest` is one nest's sightings, in any order,
// and `complete` is the days of its site's complete visits.
pub fn first_end(nest: [Sighting], complete: [DayNumber]) -> Sighting? {
  require complete.is_sorted()
  claim (result is not none) == is_in(nest, complete)
  claim if result is some(end) {
    nest.has(end) and is_end(nest, complete, end) and every other in nest {
      if is_end(nest, complete, other) { end.seen.day <= other.seen.day }
    }
  }

  accepted = nest.filter(each => each.status == :accepted).sorted_by(each => each.seen.day)
  for at in 1..accepted.size {
    (since, until) = (accepted[at - 1].seen.day, accepted[at].seen.day)
    from = complete.partition_point(visit => visit <= since)
    to = complete.partition_point(visit => visit < until)
    if from < to and has_two_misses(nest, complete[from..to]) { return accepted[at] }
  }

  none
}

// Searching from both ends passes over no more visits than the nest has sightings.
fn has_two_misses(nest: [Sighting], visits: [DayNumber]) -> Bool {
  visits.first_where(visit => is_missed(nest, visit))
    != visits.last_where(visit => is_missed(nest, visit))
}

fn is_missed(nest: [Sighting], visit: DayNumber) -> Bool {
  nest.all(each => each.seen.day != visit)
}
