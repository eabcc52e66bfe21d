// Finds where a nest went unseen for so long that its number may have passed to another nest.
import time { DayNumber }
import ./history { Sighting }
import ./secrecy

spec fn is_unseen_on(nest: [Sighting], day: Int) -> Bool {
  every each in nest { each.seen.day != day }
}

spec fn has_none_confirmed_between(nest: [Sighting], since: Int, until: Int) -> Bool {
  every each in nest {
    not (each.counts_as_confirmed() and since < each.seen.day < until)
  }
}

spec fn was_missed_twice(nest: [Sighting], complete: [DayNumber], since: Int, until: Int) -> Bool {
  any first in complete, second in complete {
    since < first < second < until and is_unseen_on(nest, first) and is_unseen_on(nest, second)
  }
}

// A gap lies between two successive confirmed sightings, if two complete visits between them have
// no sighting in the nest, of any status.
pub spec fn is_end(nest: [Sighting], complete: [DayNumber], later: Sighting) -> Bool {
  later.counts_as_confirmed() and any earlier in nest {
    earlier.counts_as_confirmed()
      and has_none_confirmed_between(nest, earlier.seen.day, later.seen.day)
      and was_missed_twice(nest, complete, earlier.seen.day, later.seen.day)
  }
}

pub spec fn is_in(nest: [Sighting], complete: [DayNumber]) -> Bool {
  any later in nest { is_end(nest, complete, later) }
}

// Returns the sighting that ends the earliest gap. `nest` is one nest's sightings, in any order,
// and `complete` is the days of its site's complete visits.
pub fn first_end(nest: [Sighting], complete: [DayNumber]) -> Sighting? {
  require complete.is_sorted()
  claim (result is not none) == is_in(nest, complete)
  claim if result is some(end) {
    nest.has(end) and is_end(nest, complete, end) and every other in nest {
      if is_end(nest, complete, other) { end.seen.day <= other.seen.day }
    }
  }

  confirmed = nest.filter(each => each.is_confirmed()).sorted_by(each => each.seen.day)
  prove every each in confirmed { nest.has(each) and each.counts_as_confirmed() }
  prove every each in nest {
    if each.counts_as_confirmed() { confirmed.has(each) }
  }

  for at, later in confirmed {
    invariant every passed in confirmed[..at] { not is_end(nest, complete, passed) }

    if at == 0 { continue }
    earlier = confirmed[at - 1]
    prove has_none_confirmed_between(nest, earlier.seen.day, later.seen.day)
    if has_two_misses(nest, complete, earlier.seen.day, later.seen.day) { return later }
  }

  none
}

// Searching from both ends passes over no more visits than the nest has sightings.
fn has_two_misses(nest: [Sighting], complete: [DayNumber], since: Int, until: Int) -> Bool {
  proved require complete.is_sorted()
  claim result == was_missed_twice(nest, complete, since, until)

  later = complete[complete.partition_point(visit => visit <= since)..]
  between = later[..later.partition_point(visit => visit < until)]
  first = between.first_where(visit => is_missed(nest, visit)) else return false
  between.last_where(visit => is_missed(nest, visit)) != first
}

fn is_missed(nest: [Sighting], visit: DayNumber) -> Bool {
  nest.all(each => each.seen.day != visit)
}

// Wherever a nest went unseen on two complete visits in a row, and was confirmed at some time
// before and some time after, it has a gap.
pub proof fn a_long_absence_is_a_gap(
  nest: [Sighting],
  complete: [DayNumber],
  first: DayNumber,
  second: DayNumber,
) {
  require complete.has(first), complete.has(second), first < second
  require every each in nest { each.seen.day < first or second < each.seen.day }
  require any each in nest { each.counts_as_confirmed() and each.seen.day < first }

  require any each in nest { each.counts_as_confirmed() and second < each.seen.day }

  claim is_in(nest, complete)

  confirmed = nest.filter(each => each.counts_as_confirmed())
  if confirmed.filter(each => each.seen.day < first).max_by(each => each.seen.day) is some(earlier)
      and confirmed.filter(each => second < each.seen.day).min_by(each => each.seen.day)
        is some(later) {
    prove has_none_confirmed_between(nest, earlier.seen.day, later.seen.day)
    prove is_end(nest, complete, later)
  }
}

pub proof fn place_is_ignored(here: [Sighting], there: [Sighting], complete: [DayNumber]) {
  require secrecy.differ_only_in_place(here, there)
  claim is_in(here, complete) == is_in(there, complete)
}
