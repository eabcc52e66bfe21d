import ./history { Status }
import ./samples { sighting }

// The id of the sighting that ends the earliest gap, if every tenth day has a complete visit.
fn end_of(nest: [Sighting]) -> Int? { first_end(nest, List.filled_by(10, n => n * 10))?.id }

test "a gap takes two complete visits between the sightings, and not counting their own" {
  expect end_of([sighting(1, 1, 10), sighting(2, 1, each(11, 20, 30))]) is none
  expect end_of([sighting(1, 1, each(10, 19)), sighting(2, 1, each(31, 40, 9_999))]) == 2
}

test "a nest that's missed once at a time, or only before and after its life, has no gap" {
  expect end_of([sighting(1, 1, 30), sighting(2, 1, 50), sighting(3, 1, 70)]) is none
  expect end_of([sighting(1, 1, 50)]) is none and end_of([]) is none
  expect first_end([sighting(1, 1, 10), sighting(2, 1, 90)], []) is none
}

test "a disputed or rejected sighting fills its own visit, but can't begin, end or divide a gap" {
  status = each(Status.disputed, Status.rejected)
  (first, doubted) = (sighting(1, 1, 10), sighting(2, 1, 30, status: status))
  expect end_of([first, doubted, sighting(3, 1, 40)]) is none
  expect end_of([first, doubted, sighting(3, 1, 50)]) == 3
  expect end_of([doubted, sighting(3, 1, 90)]) is none
  expect end_of([first, sighting(2, 1, 90, status: status)]) is none

  // This one is on a visit that isn't complete.
  expect end_of([first, sighting(2, 1, 25, status: status), sighting(3, 1, 40)]) == 3
}

test "a vouched sighting begins, ends and divides a gap, as an accepted one does" {
  status = each(Status.accepted, Status.vouched)
  (first, last) = (sighting(1, 1, 10, status: status), sighting(3, 1, 40, status: status))
  expect end_of([first, sighting(2, 1, 40, status: :vouched)]) == 2
  expect end_of([sighting(2, 1, 10, status: :vouched), last]) == 3
  expect end_of([first, sighting(2, 1, 25, status: :vouched), last]) is none
}

test "a rebuilding doesn't excuse a gap" {
  expect end_of([sighting(1, 1, 10, :old), sighting(2, 1, 40, was_rebuilt: true)]) == 2
}

test "the earliest gap is found, in whatever order the sightings are" {
  nest = [sighting(1, 1, 90), sighting(2, 1, 0), sighting(3, 1, 40), sighting(4, 1, 10)]
  expect end_of(nest) == 3 and end_of(nest.reversed()) == 3
}
