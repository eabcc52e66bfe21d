// How long a vanished nest could have lasted. Nobody sees a nest built or fall, so all that's known
// is that each happened between two visits.
import time { DayNumber }
import ./history { Sighting }
import ./secrecy

pub data Lifetime {
  first_seen: DayNumber,
  last_seen: DayNumber,

  // The complete visits on either side. There's none before a nest that the survey began with.
  absent_before: DayNumber?,
  absent_after: DayNumber,

  shortest_days: Int,
  longest_days: Int?,
}

// Whether a nest could have been built on one day and fallen on the other. It stood at each of its
// confirmed sightings. A complete visit can only have overlooked it between two sightings, of which
// the disputed ones may yet prove to be its own.
spec fn could_have_stood(nest: [Sighting], complete: [DayNumber], built: Int, fell: Int) -> Bool {
  (every sighting in nest {
    if sighting.counts_as_confirmed() { built <= sighting.seen.day <= fell }
  })
    and every visit in complete {
      if built < visit < fell {
        (any sighting in nest { sighting.status != :rejected and sighting.seen.day <= visit })
          and (any sighting in nest { sighting.status != :rejected and sighting.seen.day >= visit })
      }
    }
}

spec fn is_before_all(nest: [Sighting], visit: Int) -> Bool {
  every sighting in nest { sighting.status == :rejected or visit < sighting.seen.day }
}

spec fn is_after_all(nest: [Sighting], visit: Int) -> Bool {
  every sighting in nest { sighting.status == :rejected or sighting.seen.day < visit }
}

spec fn has_vanished(nest: [Sighting], complete: [DayNumber]) -> Bool {
  (any sighting in nest { sighting.counts_as_confirmed() })
    and any visit in complete { is_after_all(nest, visit) }
}

// `nest` is one nest's sightings, and `complete` is the days of its site's complete visits.
pub fn of(nest: [Sighting], complete: [DayNumber]) -> Lifetime? {
  claim (result is not none) == has_vanished(nest, complete)

  // Whatever really happened is within the bounds.
  claim if result is some(life) {
    every built: Int, fell: Int {
      if could_have_stood(nest, complete, built, fell) {
        life.shortest_days <= fell - built
          and if life.longest_days is some(most) { fell - built <= most }
      }
    }
  }

  // The bounds are no wider than they have to be.
  claim if result is some(life) {
    could_have_stood(nest, complete, life.first_seen, life.first_seen + life.shortest_days)
      and match life.longest_days {
        some(most) => could_have_stood(nest, complete, life.absent_after - most, life.absent_after)
        none => every built: Int {
          if built <= life.first_seen { could_have_stood(nest, complete, built, life.last_seen) }
        }
      }
  }

  // The days that are reported are the ones that the bounds come from.
  claim if result is some(life) {
    (any sighting in nest {
      sighting.counts_as_confirmed() and sighting.seen.day == life.first_seen
    })
      and (any sighting in nest {
        sighting.counts_as_confirmed() and sighting.seen.day == life.last_seen
      })
      and (every sighting in nest {
        if sighting.counts_as_confirmed() { life.first_seen <= sighting.seen.day <= life.last_seen }
      })
      and life.shortest_days == life.last_seen - life.first_seen
  }

  claim if result is some(life) {
    complete.has(life.absent_after)
      and (every visit in complete { is_after_all(nest, visit) == (visit >= life.absent_after) })
      and match life.absent_before {
        some(day) => complete.has(day)
          and life.longest_days == some(life.absent_after - day)
          and every visit in complete { is_before_all(nest, visit) == (visit <= day) }
        none => life.longest_days is none
          and every visit in complete { not is_before_all(nest, visit) }
      }
  }

  certain = nest.filter(sighting => sighting.is_confirmed()).map(sighting => sighting.seen.day)
  possible =
    nest.filter(sighting => sighting.status != :rejected).map(sighting => sighting.seen.day)
  (first_seen, last_seen) = (try certain.min(), try certain.max())
  (earliest, latest) = (try possible.min(), try possible.max())

  // Without these two steps, the proof needs a long search.
  prove every visit: Int { is_before_all(nest, visit) == (visit < earliest) }
  prove every visit: Int { is_after_all(nest, visit) == (visit > latest) }

  absent_before = complete.filter(visit => visit < earliest).max()
  absent_after = try complete.filter(visit => visit > latest).min()
  prove every built: Int, fell: Int {
    if could_have_stood(nest, complete, built, fell) {
      built <= first_seen
        and last_seen <= fell <= absent_after
        and if absent_before is some(day) { day <= built }
    }
  }

  Lifetime {
    first_seen,
    last_seen,
    absent_before,
    absent_after,
    shortest_days: last_seen - first_seen,
    longest_days: absent_before.map(visit => absent_after - visit),
  }
}

pub proof fn place_is_ignored(here: [Sighting], there: [Sighting], complete: [DayNumber]) {
  require secrecy.differ_only_in_place(here, there)
  claim of(here, complete) == of(there, complete)
}
