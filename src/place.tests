fn point_at(latitude: Latitude, longitude: Longitude) -> Point {
  Location(Coordinates { latitude, longitude }).point()
}

fn centimeters(a: Point, b: Point) -> Int { a.squared_distance(b).isqrt() }

// A degree of a great circle is 111,195 m. Rounding moves each point by less than a centimeter.
test "distances are right in Borneo, far north and across the date line" {
  expect 11_118 <= centimeters(point_at(-2.316, 113.908), point_at(-2.317, 113.908)) <= 11_121
  expect 11_118 <= centimeters(point_at(0.0, 113.908), point_at(0.0, 113.909)) <= 11_121
  expect 5_558 <= centimeters(point_at(60.0, 10.0), point_at(60.0, 10.001)) <= 5_561
  expect 11_118 <= centimeters(point_at(0.0, 179.9995), point_at(0.0, -179.9995)) <= 11_121
  expect centimeters(point_at(90.0, 0.0), point_at(-90.0, 0.0)) == 2 * earth_radius_cm
}

test "every location is on the globe" (latitude: Latitude, longitude: Longitude) {
  from_center = centimeters(point_at(latitude, longitude), Point { x: 0, y: 0, z: 0 })
  expect (from_center - earth_radius_cm).abs() <= 1
}

test "everyone but a guest is shown the coordinates" (coordinates: Coordinates, viewer: Role) {
  expect Location(coordinates).shown_to(viewer) == if viewer == :guest { none } else { coordinates }
}
