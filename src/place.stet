// Where a nest is. A Location has no JSON form, so a reply can only get at its coordinates through
// `shown_to`, which gives a guest nothing. Nor can a guest have a Circle to search.
import json { Json }
import sql { Row }
import ./role { Role }

// In degrees, as a GPS receiver gives them.
pub type Latitude = F64 where -90.0 <= it <= 90.0
pub type Longitude = F64 where -180.0 <= it <= 180.0

pub data Coordinates { latitude: Latitude, longitude: Longitude }
pub Coordinates is Json

pub type Location { latitude: Latitude, longitude: Longitude }
pub Location is Row

pub fn Location.new(coordinates: Coordinates) -> Location {
  Location { latitude: coordinates.latitude, longitude: coordinates.longitude }
}

pub fn Location.shown_to(self, viewer: Role) -> Coordinates? {
  claim (result is none) == (viewer == :guest)

  match viewer {
    :guest => none
    :observer | :reviewer | :admin => Coordinates { latitude: @latitude, longitude: @longitude }
  }
}

// ## Distances

const earth_radius_cm = 637_100_880

type Axis = Int where -earth_radius_cm <= it <= earth_radius_cm

// A point on the globe, in centimeters from its center. Distances between points are whole-number
// arithmetic, which is quick, the same in both directions, and has no seam at the date line.
pub type Point { x: Axis, y: Axis, z: Axis }

pub fn Location.point(self) -> Point {
  (north, east) = (@latitude.to_radians(), @longitude.to_radians())
  Point {
    x: axis(north.cos() * east.cos()),
    y: axis(north.cos() * east.sin()),
    z: axis(north.sin()),
  }
}

fn axis(share_of_radius: F64) -> Axis {
  (share_of_radius * F64(earth_radius_cm)).round().to_int(-earth_radius_cm, earth_radius_cm)
    else panic("sines and cosines are between -1 and 1")
}

// The square of the straight distance, in square centimeters. Over a forest, that distance differs
// from the one along the ground by far less than a centimeter.
pub fn Point.squared_distance(self, other: Point) -> Int {
  (dx, dy, dz) = (@x - other.x, @y - other.y, @z - other.z)
  dx * dx + dy * dy + dz * dz
}

// ## Searching

// The places that are at most `radius_cm` from a point.
pub check Circle { center: Point, radius_cm: Int }

// A guest gets none, since a few dozen searches would narrow a nest down to its exact location.
pub fn Location.circle_for(self, viewer: Role, radius_cm: Int) -> Circle? {
  claim (result is none) == (viewer == :guest)

  match viewer {
    :guest => none
    :observer | :reviewer | :admin => Circle { center: @point(), radius_cm }
  }
}

pub fn Circle.has(self, location: Location) -> Bool {
  @center.squared_distance(location.point()) <= @radius_cm * @radius_cm
}
