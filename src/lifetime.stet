// How long a vanished nest could have lasted. Nobody sees a nest built or fall, so all that's known
// is that each happened between two visits.
import time { DayNumber }
import ./history { Sighting }

pub data Lifetime {
  first_seen: DayNumber,
  last_seen: DayNumber,

  // The complete visits on either side. There's none before a nest that the survey began with.
  absent_before: DayNumber?,
  absent_after: DayNumber,

  shortest_days: Int,
  longest_days: Int?,
}

// Whether a nest could have been built on one day and fallen on the other. It stood at each of its
// accepted sightings. A complete visit can only have overlooked it between two sightings, of which
// the disputed ones may yet prove to be its own.
spec fn could_have_stood(nest: [Sighting], complete: [DayNumber], built: Int, fell: Int) -> Bool {
  (every sighting in nest {
    if sighting.status == :accepted { built <= sighting.seen.day <= fell }
  })
    and every visit in complete {
      if built < visit < fell {
        (any sighting in nest { sighting.status != :rejected and sighting.seen.day <= visit })
          and (any sighting in nest { sighting.status != :rejected and sighting.seen.day >= visit })
      }
    }
}

spec fn has_vanished(nest: [Sighting], complete: [DayNumber]) -> Bool {
  (any sighting in nest { sighting.status == :accepted }) and any visit in complete {
    every sighting in nest { sighting.status == :rejected or sighting.seen.day < visit }
  }
}

// `nest` is one nest's sightings, and `complete` is the days of its site's complete visits.
pub fn of(nest: [Sighting], complete: [DayNumber]) -> Lifetime? {
  claim (result is not none) == has_vanished(nest, complete)

  // Whatever really happened is within the bounds.
  claim if result is some(life) {
    every built: Int, fell: Int {
      if could_have_stood(nest, complete, built, fell) {
        life.shortest_days <= fell - built
          and if life.longest_days is some(most) { fell - built <= most }
      }
    }
  }

  // The bounds are no wider than they have to be.
  claim if result is some(life) {
    could_have_stood(nest, complete, life.first_seen, life.first_seen + life.shortest_days)
      and match life.longest_days {
        some(most) => could_have_stood(nest, complete, life.absent_after - most, life.absent_after)
        none => every built: Int {
          if built <= life.first_seen { could_have_stood(nest, complete, built, life.last_seen) }
        }
      }
  }

  certain = nest.filter(sighting => sighting.status == :accepted).map(sighting => sighting.seen.day)
  possible =
    nest.filter(sighting => sighting.status != :rejected).map(sighting => sighting.seen.day)
  (first_seen, last_seen) = (try certain.min(), try certain.max())
  (earliest, latest) = (try possible.min(), try possible.max())

  absent_before = complete.filter(visit => visit < earliest).max()
  absent_after = try complete.filter(visit => visit > latest).min()
  Lifetime {
    first_seen,
    last_seen,
    absent_before,
    absent_after,
    shortest_days: last_seen - first_seen,
    longest_days: absent_before.map(visit => absent_after - visit),
  }
}
