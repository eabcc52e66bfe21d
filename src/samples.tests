// Sightings for the tests of the rules, along a straight trail.
import ./history { Decay, Observation, Sighting, Status, Tolerance }
import ./place { Coordinates, Location }

pub const tolerance = Tolerance { distance: 2_500, height: 500 }

const meters_per_degree = 111_195.08

// An accepted sighting. `along` is its distance along the trail, and both lengths are in meters.
pub fn sighting(
  id: Int,
  nest: Int,
  day: Int,
  decay: Decay = :fresh,
  along: Int = 0,
  height: Int = 10,
  was_rebuilt: Bool = false,
  status: Status = :accepted,
) -> Sighting {
  point =
    Location(Coordinates { latitude: F64(along) / meters_per_degree, longitude: 114.0 }).point()
  Sighting {
    id,
    nest,
    status,
    seen: Observation { day, point, height: height * 100, decay, was_rebuilt },
  }
}

// These have few values, so that generated sightings often meet.
pub type SmallNest = Int where 1 <= it <= 3
pub type SmallDay = Int where 0 <= it <= 5

// Along the trail or up a tree, one step is within the tolerance, and two aren't.
pub type Step = Int where 0 <= it <= 2

pub fn meters_along(steps: Step) -> Int { steps * 15 }
pub fn meters_high(steps: Step) -> Int { 10 + steps * 3 }

pub data Drawn {
  nest: SmallNest,
  day: SmallDay,
  decay: Decay,
  along: Step,
  up: Step,
  was_rebuilt: Bool,
}

// It's disputed, as a new sighting is.
pub fn Drawn.as_sighting(self, id: Int, nest: Int, day: Int) -> Sighting {
  sighting(id, nest, day, @decay, meters_along(@along), meters_high(@up), @was_rebuilt, :disputed)
}

// The sightings' ids are their positions.
pub fn from_drawn(drawn: [Drawn]) -> List<Sighting> {
  List.filled_by(drawn.size, id => drawn[id].as_sighting(id, drawn[id].nest, drawn[id].day))
}
