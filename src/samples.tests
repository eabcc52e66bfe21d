// Sightings for the tests of the rules, along a straight trail, and a plain model of those rules.
import ./history { Decay, Observation, Sighting, Status, Tolerance }
import ./place { Coordinates, Location }

pub const tolerance = Tolerance { distance: 2_500, height: 500 }

const meters_per_degree = 111_195.08

// An accepted sighting. `along` is its distance along the trail, and both lengths are in meters.
pub fn sighting(
  id: Int,
  nest: Int,
  day: Int,
  decay: Decay = :fresh,
  along: Int = 0,
  height: Int = 10,
  was_rebuilt: Bool = false,
  status: Status = :accepted,
) -> Sighting {
  point =
    Location(Coordinates { latitude: F64(along) / meters_per_degree, longitude: 114.0 }).point()
  Sighting {
    id,
    nest,
    status,
    seen: Observation { day, point, height: height * 100, decay, was_rebuilt },
  }
}

// These have few values, so that generated sightings often meet.
pub type SmallNest = Int where 1 <= it <= 3
pub type SmallDay = Int where 0 <= it <= 5
pub type Step = Int where 0 <= it <= 2

// One step is within the tolerance, and two aren't.
pub data Drawn {
  nest: SmallNest,
  day: SmallDay,
  decay: Decay,
  along: Step,
  up: Step,
  was_rebuilt: Bool,
}

// The sightings are all disputed, as new ones are, and their ids are their positions.
pub fn from_drawn(drawn: [Drawn]) -> List<Sighting> {
  List.filled_by(drawn.size, id => {
    Drawn { nest, day, decay, along, up, was_rebuilt } = drawn[id]
    sighting(id, nest, day, decay, along * 15, 10 + up * 3, was_rebuilt, :disputed)
  })
}

// The rules as the spec words them, by walking each history in order.
pub fn keeps_the_rules(all: [Sighting]) -> Bool {
  for first in all {
    walk = all
      .filter(each => each.nest == first.nest and each.status is :accepted | :vouched)
      .sorted_by(each => each.seen.day)
    var grade = Decay.fresh
    for at, sighting in walk {
      seen = sighting.seen
      if at > 0 and seen.day == walk[at - 1].seen.day { return false }
      if seen.was_rebuilt { grade = :fresh }
      if sighting.status == :vouched { continue }

      if Int(seen.decay) < Int(grade) { return false }
      grade = seen.decay
      for earlier in walk[..at].filter(each => each.status == :accepted) {
        if earlier.seen.point.squared_distance(seen.point).isqrt() > 2_500 { return false }
        if (earlier.seen.height - seen.height).abs() > 500 { return false }
      }
    }
  }

  true
}

pub fn settle_slowly(edit all: List<Sighting>) {
  loop {
    first = all
        .filter(each => each.status == :disputed and would_fit(all, each))
        .min_by(each => (each.seen.day, each.id))
      else return
    all = all.map(each => if each.id == first.id { accepting(each) } else { each })
  }
}

// It's tried with one accepted or vouched sighting at a time, since midway through a repair those
// may contradict each other.
fn would_fit(all: [Sighting], disputed: Sighting) -> Bool {
  walk = all.filter(each => each.nest == disputed.nest and each.status is :accepted | :vouched)
  walk.all(other => {
    var pair = [other, accepting(disputed)].sorted_by(each => each.seen.day)
    (since, until) = (pair[0].seen.day, pair[1].seen.day)
    if walk.any(each => each.seen.was_rebuilt and since < each.seen.day < until) {
      pair[1].seen.was_rebuilt = true
    }

    keeps_the_rules(pair)
  })
}

fn accepting(sighting: Sighting) -> Sighting { Sighting { ..sighting, status: :accepted } }
