import ./model { keeps_the_rules, settle_slowly }
import ./samples { Drawn, from_drawn, sighting, tolerance }

fn reason_for_last(all: [Sighting]) -> Reason? {
  find_conflict(all, all.size - 1, tolerance)?.reason
}

test "a sighting is checked for its visit, location, height and decay" {
  first = sighting(1, nest: 1, day: 10, decay: :old)
  expect reason_for_last([first, sighting(2, 1, 20, :old, along: 24, height: 15)]) is none
  expect reason_for_last([first, sighting(2, 1, 10, :old)]) == :same_visit
  expect reason_for_last([first, sighting(2, 1, 20, :old, along: 26)]) == :too_far
  expect reason_for_last([first, sighting(2, 1, 20, :old, height: each(4, 16))]) == :height_differs
  expect reason_for_last([first, sighting(2, 1, 20, :recent)]) == :decay_reversed
  expect reason_for_last([first, sighting(2, 1, 5, :very_old)]) == :decay_reversed
}

test "only a nest's own accepted sightings count against one" {
  other = each(
    sighting(1, 2, 10),
    sighting(1, 1, 10, status: :disputed),
    sighting(1, 1, 10, status: :rejected),
  )
  expect reason_for_last([other, sighting(2, 1, 10)]) is none
}

test "a history can't drift in small steps" {
  all = [sighting(1, 1, 10), sighting(2, 1, 20, along: 20), sighting(3, 1, 30, along: 40)]
  expect find_conflict(all, 2, tolerance) == Conflict { reason: :too_far, other_id: 1 }
}

test "rebuilding excuses a fresher grade from that visit on, and not before it" {
  (worn, rebuilt) = (sighting(1, 1, 10, :very_old), sighting(2, 1, 30, :recent, was_rebuilt: true))
  expect reason_for_last([worn, rebuilt]) is none
  expect reason_for_last([worn, rebuilt, sighting(3, 1, 40, :recent)]) is none
  expect reason_for_last([worn, rebuilt, sighting(3, 1, 40, :fresh)]) == :decay_reversed
  expect reason_for_last([worn, rebuilt, sighting(3, 1, 20, :old)]) == :decay_reversed
}

test "a vouched sighting's readings contradict nothing, on either side of it" {
  odd = sighting(1, 1, 20, each(Decay.all), along: 9_000, height: 100, status: :vouched)
  plain = sighting(2, 1, each(10, 30), :recent, status: each(Status.accepted, Status.vouched))
  expect reason_for_last([odd, plain]) is none and reason_for_last([plain, odd]) is none
}

test "a vouched sighting holds its visit, and that conflict is named before any other" {
  (first, vouched) = (sighting(1, 1, 10), sighting(2, 1, 20, height: 40, status: :vouched))
  again = sighting(3, 1, 20, height: each(10, 40), status: each(Status.all))
  expect find_conflict([first, vouched, again], 2, tolerance)
    == Conflict { reason: :same_visit, other_id: 2 }
  expect reason_for_last([again, vouched])
    == if again.status is :accepted | :vouched { some(Reason.same_visit) } else { none }
  expect reason_for_last([vouched, Sighting { ..again, nest: 2 }]) is none
}

test "a vouched sighting excuses a fresher grade only if it records a rebuilding" {
  (worn, odd) = (sighting(1, 1, 10, :very_old), sighting(2, 1, 30, :old, status: :vouched))
  rebuilt = sighting(2, 1, 30, :old, was_rebuilt: true, status: :vouched)
  expect reason_for_last([worn, odd, sighting(3, 1, 40, :old)]) == :decay_reversed
  expect reason_for_last([worn, rebuilt, sighting(3, 1, 40, :fresh)]) is none
  expect reason_for_last([worn, rebuilt, sighting(3, 1, 20, :old)]) == :decay_reversed
}

test "a rebuilding that's entered late settles the disputes after it" {
  var all: List<Sighting> = [
    sighting(1, 1, 10, :very_old),
    sighting(2, 1, 30, :recent, status: :disputed),
    sighting(3, 1, 20, :fresh, was_rebuilt: true, status: :disputed),
  ]
  settle(edit all, tolerance)
  expect all.all(each => each.status == :accepted)
}

fn accepted_by_settling(take all: List<Sighting>) -> List<Int> {
  settle(edit all, tolerance)
  all.filter(each => each.status == :accepted).map(each => each.id)
}

test "of two disputed rivals, the earlier visit's is accepted, or else the one entered first" {
  entered_first = sighting(1, 1, 20, status: :disputed)
  expect accepted_by_settling([entered_first, sighting(2, 1, 10, :old, status: :disputed)]) == [2]
  expect accepted_by_settling([sighting(2, 1, 20, status: :disputed), entered_first]) == [1]
}

test "when a rebuilding makes room for a rival on each side of it, the earlier is accepted" {
  all: List<Sighting> = [
    sighting(1, 1, 10, :old),
    sighting(2, 1, 50, :old),
    sighting(3, 1, 20, :very_old, along: -15, status: :disputed),
    sighting(4, 1, 40, :recent, along: 15, status: :disputed),
    sighting(5, 1, 30, :fresh, was_rebuilt: true, status: :disputed),
  ]
  expect accepted_by_settling(all) == [1, 2, 3, 5]
}

test "settling keeps the rules, and leaves only what would break them" (drawn: List<Drawn>) {
  var all = from_drawn(drawn)
  settle(edit all, tolerance)
  expect keeps_the_rules(all)
  for at, left in all {
    if left.status != :disputed { continue }
    var forced = copy all
    forced[at].status = :accepted
    expect not keeps_the_rules(forced)
  }
}

test "settling is the same as accepting the first that fits, over and over" (drawn: List<Drawn>) {
  var all = from_drawn(drawn), expected = from_drawn(drawn)
  settle(edit all, tolerance)
  settle_slowly(edit expected)
  expect all == expected
}

test "settling around vouched sightings is the plain model's too" (
  vouched: [Drawn; 3],
  drawn: List<Drawn>,
) {
  var all = from_drawn(vouched[..] + drawn)
  for at in 0..vouched.size { all[at].status = :vouched }
  var expected = copy all
  settle(edit all, tolerance)
  settle_slowly(edit expected)
  expect all == expected
}

test "settling doesn't depend on the order of the list" (drawn: List<Drawn>) {
  var forward = from_drawn(drawn), backward = from_drawn(drawn).reversed()
  settle(edit forward, tolerance)
  settle(edit backward, tolerance)
  expect forward == backward.reversed()
}
