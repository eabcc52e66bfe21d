// What the tests share: sightings along a straight trail, and words for a suggested repair.
import time { Date }
import ./history { Decay, Observation, Sighting, Status, Tolerance }
import ./place { Coordinates, Location }
import ./repair { Repair }

pub const tolerance = Tolerance { distance: 2_500, height: 500 }

const meters_per_degree = 111_195.08

// An accepted sighting. `along` is its distance along the trail, and both lengths are in meters.
pub fn sighting(
  id: Int,
  nest: Int,
  day: Int,
  decay: Decay = :fresh,
  along: Int = 0,
  height: Int = 10,
  was_rebuilt: Bool = false,
  status: Status = :accepted,
) -> Sighting {
  point =
    Location(Coordinates { latitude: F64(along) / meters_per_degree, longitude: 114.0 }).point()
  Sighting {
    id,
    nest,
    status,
    seen: Observation { day, point, height: height * 100, decay, was_rebuilt },
  }
}

// These have few values, so that generated sightings often meet.
pub type SmallNest = Int where 1 <= it <= 3
pub type SmallDay = Int where 0 <= it <= 5

// Along the trail or up a tree, one step is within the tolerance, and two aren't.
pub type Step = Int where 0 <= it <= 2

pub fn meters_along(steps: Step) -> Int { steps * 15 }
pub fn meters_high(steps: Step) -> Int { 10 + steps * 3 }

pub data Drawn {
  nest: SmallNest,
  day: SmallDay,
  decay: Decay,
  along: Step,
  up: Step,
  was_rebuilt: Bool,
}

// It's disputed, as a new sighting is.
pub fn Drawn.as_sighting(self, id: Int, nest: Int, day: Int) -> Sighting {
  sighting(id, nest, day, @decay, meters_along(@along), meters_high(@up), @was_rebuilt, :disputed)
}

// The sightings' ids are their positions.
pub fn from_drawn(drawn: [Drawn]) -> List<Sighting> {
  List.filled_by(drawn.size, id => drawn[id].as_sighting(id, drawn[id].nest, drawn[id].day))
}

// A visit is given by its day's number, as for `sighting`, unless `with_dates` is true.
pub fn in_words(made: Repair, with_dates: Bool = false) -> Text {
  match made {
    :join(join) => "join {join.nest_id} {join.other_nest_id}"
    :cut(cut) => "cut {cut.nest_id} at {visit_in_words(cut.from_visit, with_dates)}"
    :exchange(pair) => "exchange {pair.nest_id} {pair.other_nest_id} at "
      + visit_in_words(pair.from_visit, with_dates)
    :move(move) => "move {move.sighting_id} to {move.to_nest_id.map(id => "{id}") else "new"}"
    :reject(chosen) => "reject {chosen.sighting_id}"
    :restore(chosen) => "restore {chosen.sighting_id}"
    :vouch(chosen) => "vouch {chosen.sighting_id}"
  }
}

fn visit_in_words(day: Date, with_dates: Bool) -> Text {
  if with_dates { "{day}" } else { "{day.day_number()}" }
}
