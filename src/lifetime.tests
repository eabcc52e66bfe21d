import ./samples { sighting }

fn bounds(nest: [Sighting], complete: [DayNumber]) -> (Int, Int?)? {
  life = try of(nest, complete)
  some((life.shortest_days, life.longest_days))
}

test "a lifetime is bounded by the sightings, and by the complete visits around them" {
  nest = [sighting(1, 1, 70), sighting(2, 1, 30)]
  expect of(nest, [130, 0, 50, 10, 30, 100, 70]) == Lifetime {
    first_seen: 30,
    last_seen: 70,
    absent_before: 10,
    absent_after: 100,
    shortest_days: 40,
    longest_days: 90,
  }

  expect bounds(nest[..1], [60, 70, 80]) == some((0, some(20)))
}

test "a nest that the survey began with has no longest lifetime" {
  expect bounds([sighting(1, 1, 10), sighting(2, 1, 30)], [10, 30, 50]) == some((20, none))
}

test "a nest hasn't vanished until a later visit is complete" {
  expect of([sighting(1, 1, 30)], [10, 30]) is none
  expect of([sighting(1, 1, 30)], []) is none
  expect of([], [10]) is none
  expect of([sighting(1, 1, 30, status: :rejected)], [10, 50]) is none
}

test "a disputed sighting widens the bounds, and a rejected one doesn't count" {
  first = sighting(1, 1, 20)
  complete: List<DayNumber> = [10, 20, 30, 40]
  expect bounds([first, sighting(2, 1, 30, status: :disputed)], complete) == some((0, some(30)))
  expect bounds([first, sighting(2, 1, 40, status: :disputed)], complete) is none
  expect bounds([first, sighting(2, 1, 30, status: :rejected)], complete) == some((0, some(20)))
}

test "a vouched sighting counts as an accepted one does, even in a nest that has none" {
  (first, last) = (sighting(1, 1, 20), sighting(2, 1, 30))
  (vouched_first, vouched_last) =
    (Sighting { ..first, status: :vouched }, Sighting { ..last, status: :vouched })
  complete: List<DayNumber> = [10, 20, 30, 40]
  expect of([each(first, vouched_first), each(last, vouched_last)], complete)
    == of([first, last], complete)
  expect bounds([vouched_last], complete) == some((0, some(20)))
}
