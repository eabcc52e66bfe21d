// Sightings for the tests of the rules, along a straight trail.
import ./history { Decay, Observation, Sighting, Status, Tolerance }
import ./place { Coordinates, Location }

pub const tolerance = Tolerance { distance: 2_500, height: 500 }

const meters_per_degree = 111_195.08

// An accepted sighting. `along` is its distance along the trail, and both lengths are in meters.
pub fn sighting(
  id: Int,
  nest: Int,
  day: Int,
  decay: Decay = :fresh,
  along: Int = 0,
  height: Int = 10,
  was_rebuilt: Bool = false,
  status: Status = :accepted,
) -> Sighting {
  point =
    Location(Coordinates { latitude: F64(along) / meters_per_degree, longitude: 114.0 }).point()
  Sighting {
    id,
    nest,
    status,
    seen: Observation { day, point, height: height * 100, decay, was_rebuilt },
  }
}

// These have few values, so that generated sightings often meet.
pub type SmallNest = Int where 1 <= it <= 3
pub type SmallDay = Int where 0 <= it <= 5
pub type Step = Int where 0 <= it <= 2

// One step is within the tolerance, and two aren't.
pub data Drawn {
  nest: SmallNest,
  day: SmallDay,
  decay: Decay,
  along: Step,
  up: Step,
  was_rebuilt: Bool,
}

// The sightings are all disputed, as new ones are, and their ids are their positions.
pub fn from_drawn(drawn: [Drawn]) -> List<Sighting> {
  List.filled_by(drawn.size, id => {
    Drawn { nest, day, decay, along, up, was_rebuilt } = drawn[id]
    sighting(id, nest, day, decay, along * 15, 10 + up * 3, was_rebuilt, :disputed)
  })
}
