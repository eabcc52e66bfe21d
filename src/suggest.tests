import ./history { Decay, Status }
import ./samples { Drawn, from_drawn, in_words, sighting, tolerance }

// Every tenth day has a complete visit.
fn suggestions(all: [Sighting]) -> List<Suggestion> {
  nests = all.group_by(each => each.nest).values()
  for_survey(Survey { tolerance, complete_days: List.filled_by(10, n => n * 10), nests })
}

fn advice(all: [Sighting]) -> List<Text> {
  suggestions(all).map(each => each.remedies.map(remedy => in_words(remedy.repair)).join(", "))
}

test "a new nest is matched with those that have just vanished, closest first" {
  (far, near) = (sighting(1, 1, 10, :recent, along: 20), sighting(2, 2, 10, :recent, along: 3))
  expect advice([far, near, sighting(3, 3, each(20, 30), :old)]) == ["join 2 3, join 1 3"]

  // It's too long after, too fresh or too high.
  expect advice([
    far,
    near,
    each(sighting(3, 3, 40, :old), sighting(3, 3, 20), sighting(3, 3, 20, :old, height: 16)),
  ]) == []
}

test "a renumbering waits just until the first accepted sighting's visit, or a later one, is complete" (
  is_complete: [Bool; 5],
) {
  // The new nest's first sighting may not be accepted.
  status = each(Status.accepted, Status.rejected, Status.vouched)
  nests: List<List<Sighting>> = [
    [sighting(1, 1, 10)],
    [sighting(2, 2, 20, status: status), sighting(3, 2, 30), sighting(4, 2, 40)],
  ]
  days: List<DayNumber> = [10, 20, 30, 40, 50]
  complete_days = days.filter(day => is_complete[day / 10 - 1])
  first_day = if status == :accepted { 20 } else { 30 }
  expect for_survey(Survey { tolerance, complete_days, nests })
      .any(each => each.problem == :renumbered)
    == complete_days.any(day => day >= first_day)
}

test "nests that are still standing don't crowd out the one that vanished" {
  var all: List<Sighting> = [sighting(0, 1, 10, along: 20), sighting(1, 2, 20)]
  for nest in 3..10 {
    all += [sighting(2 * nest, nest, 10), sighting(2 * nest + 1, nest, 20)]
  }

  expect advice(all) == ["join 1 2"]
}

test "a number that passed to a new nest calls for a cut, unless its one sighting was misjudged" {
  along = each(0, 60)
  all = [
    sighting(1, 1, 10, :very_old, along),
    sighting(2, 1, 20, status: :disputed),
    sighting(3, 1, 30, status: :disputed),
  ]
  expect advice(all) == [
    if along == 0 {
      "vouch 1, cut 1 at 20, vouch 2"
    } else {
      "cut 1 at 20, move 2 to new, reject 2"
    },
  ]
}

test "a mix-up that lasted one visit calls for a move" {
  along = each(0, 60)
  all = [
    sighting(1, 1, 10, along: along),
    sighting(2, 1, 20, height: 20, status: :disputed),
    sighting(3, 1, 30, along: along),
    sighting(4, 2, 10, height: 20),
    sighting(5, 2, 30, height: 20),
  ]
  expect advice(all) == [
    if along == 0 {
      "move 2 to 2, vouch 2, move 2 to new"
    } else {
      "move 2 to 2, move 2 to new, reject 2"
    },
  ]
}

test "a sighting is paired with a nest that was overlooked once in between, but not twice" {
  // The suspect and the other nest's sighting may each be on a complete visit, or between two.
  (day, other_day) = (each(40, 45), each(0..90))
  all = [
    sighting(1, 1, day),
    sighting(2, 1, day, height: 20, status: :disputed),
    sighting(3, 2, other_day, height: 20),
  ]
  between = List
    .filled_by(10, n => n * 10)
    .count(visit => min(day, other_day) < visit < max(day, other_day))
  expect advice(all)[0].contains("move 2 to 2") == (other_day != day and between <= 1)
}

type Interval = Int where 1 <= it <= 120
type VisitNumber = Int where 0 <= it <= 8
data Visit { days_after_last: Interval, is_complete: Bool, saw_other_nest: Bool }

test "whether a nest is offered depends on the complete visits in between, however they're spaced" (
  visits: [Visit; 9],
  at: VisitNumber,
) {
  days = List.filled_by(9, n => visits[..n + 1].sum(visit => Int(visit.days_after_last)))
  complete = List.filled_by(9, n => n).filter(n => visits[n].is_complete)
  seen_on = List.filled_by(9, n => n).filter(n => visits[n].saw_other_nest and n != at)
  if seen_on.is_empty() { return }

  // Either of the visit's two entries may be the other nest's.
  wrong = each(11, 12)
  entries = [(11, Status.accepted), (12, Status.disputed)].map(((id, status)) => {
    sighting(id, 1, days[at], height: if id == wrong { 20 } else { 10 }, status: status)
  })

  found = for_survey(Survey {
    tolerance,
    complete_days: complete.map(n => days[n]),
    nests: [entries, seen_on.map(n => sighting(n, 2, days[n], height: 20))],
  })

  expect found[0].remedies.any(remedy => in_words(remedy.repair) == "move {wrong} to 2")
    == seen_on.any(n => complete.count(visit => min(n, at) < visit < max(n, at)) <= 1)
}

test "a nest is matched by its nearest sighting that's near enough in visits, or on a tie the earlier" {
  // Nest 2 is a closer match than nest 3 by one of its sightings, but not by the other. Day 61 is
  // past two complete visits.
  (close_day, other_day, is_first) =
    each((45, 55, true), (55, 45, false), (45, 53, true), (53, 45, false), (30, 61, true))
  all = [
    sighting(1, 1, 49, height: 30),
    sighting(2, 1, 49, status: :disputed),
    sighting(3, 2, close_day),
    sighting(4, 2, other_day, along: 20),
    sighting(5, 3, 40, along: 10),
  ].sorted_by(each => each.seen.day)
  expect advice(all)[0]
    .starts_with(if is_first { "move 2 to 2, move 2 to 3" } else { "move 2 to 3, move 2 to 2" })
}

test "a nest gets up to three remedies, for its earliest dispute alone" {
  all: List<Sighting> = [
    sighting(1, 1, 10),
    sighting(2, 1, 30, height: 30, status: :disputed),
    sighting(3, 1, 20, height: 20, status: :disputed),
    sighting(4, 1, 40),
  ] + List.filled_by(4, n => sighting(5 + n, 2 + n, 10, along: 9 - n, height: 20))
  expect advice(all) == ["move 3 to 5, move 3 to 4, move 3 to 3"]
}

test "a vouch is only suggested for sightings within twice the site's own distance limit" {
  (first, second) = (sighting(1, 1, 10), sighting(2, 1, 20, along: 40, status: :disputed))
  distance = each(1_990, 2_010)
  limits = Tolerance { distance, height: 500 }
  found = for_survey(Survey { tolerance: limits, complete_days: [], nests: [[first, second]] })
  expect found[0].remedies.map(remedy => in_words(remedy.repair))
    == if distance > 2_000 {
      ["vouch 2", "vouch 1", "cut 1 at 20"]
    } else {
      ["cut 1 at 20", "reject 2"]
    }
}

test "at a site that allows no distance, a vouch is suggested for two sightings in one spot" {
  nest: List<Sighting> = [sighting(1, 1, 10), sighting(2, 1, 20, height: 20, status: :disputed)]
  limits = Tolerance { distance: 0, height: 500 }
  found = for_survey(Survey { tolerance: limits, complete_days: [], nests: [nest] })
  expect in_words(found[0].remedies[0].repair) == "vouch 2"
}

test "a vouch isn't suggested if it would settle other disputes, but not the earliest" {
  all = [
    sighting(1, 1, 10, height: 10),
    sighting(2, 1, 20, height: 14),
    sighting(3, 1, 30, height: 30, status: :disputed),
    sighting(4, 1, 40, height: 17, status: :disputed),
    sighting(5, 1, 50, height: 17, status: :disputed),
  ]
  expect advice(all) == ["vouch 3, cut 1 at 30, move 3 to new"]
}

test "nests aren't matched by their vouched sightings" {
  (vouched, later) = (sighting(1, 1, 10, status: :vouched), sighting(2, 2, 20))
  expect advice([vouched, later]) == []
  expect advice([sighting(1, 1, 10), Sighting { ..later, status: :vouched }]) == []

  disputed = [later, sighting(3, 2, 20, height: 20, status: :disputed)]
  expect advice(disputed + [sighting(1, 1, 10, height: 20, status: :vouched)])
    == ["move 3 to new, reject 3"]
}

test "a vouched sighting that was entered twice calls for a rejection of the other" {
  all = [
    sighting(1, 1, 10),
    sighting(2, 1, 20, height: 40, status: :vouched),
    sighting(3, 1, 20, height: 40, status: :disputed),
  ]
  expect advice(all) == ["reject 3, move 3 to new"]
}

test "a sighting that was entered twice calls for a rejection, and another nest's doesn't" {
  first = sighting(1, 1, 10)
  expect advice([first, sighting(2, 1, 10, along: 2, status: :disputed)])
    == ["reject 2, move 2 to new"]
  expect advice([first, sighting(2, 1, 10, along: 90, status: :disputed)])
    == ["move 2 to new, reject 2"]
  unlike = each(
    sighting(2, 1, 10, :old, status: :disputed),
    sighting(2, 1, 10, height: 20, status: :disputed),
  )
  expect advice([first, unlike]) == ["move 2 to new, reject 2"]
}

// A place in a grove, where most nests are within the limits of each other, but not all.
type Pace = Int where 0 <= it <= 6
data Spot { along: Pace, up: Pace }

fn Spot.sighting(self, id: Int, nest: Int, day: Int) -> Sighting {
  sighting(id, nest, day, along: 5 * @along, height: 10 + @up, status: :disputed)
}

// Each spot has a nest, which is seen on day 10. The entries are for day 20, in the first nest.
fn grove(spots: [Spot], entries: [Spot]) -> List<Sighting> {
  var all = List.filled_by(spots.size, at => spots[at].sighting(at + 1, at + 1, 10))
  for at, spot in entries { all.push(spot.sighting(101 + at, 1, 20)) }
  history.settle(edit all, tolerance)
  all
}

test "with exact readings, the first remedy undoes any neighbor's entry under a nest's number" (
  drawn: [Spot; 8],
) {
  spots = Set.of(drawn).keys()
  for at in 1..spots.size {
    for entries in [[spots[0], spots[at]], [spots[at], spots[0]]] {
      all = grove(spots, entries)
      repaired = repair.apply(all, suggestions(all)[0].remedies[0].repair, 100, tolerance)
      for each in repaired {
        expect each.status == :accepted
        expect Observation { ..each.seen, day: 10 } == all[each.nest - 1].seen
      }
    }
  }
}

test "the remedies for two entries on a visit go by closest match, and then rejection first" (
  others: [Spot; 3],
  holder: Spot,
  second: Spot,
) {
  is_vouched = each(false, true)
  var all = grove([second] + others[..], [holder, second])
  if all[4].status != :accepted { return }
  if is_vouched { all[4].status = :vouched }

  // Each is a remedy and the two sightings that it takes for one nest, in the order for ties.
  var pairs: List<(Text, Sighting, Sighting)> = [("reject 102", all[5], all[4])]
  for moved in if is_vouched { all[5..] } else { all[4..].reversed() } {
    for nest in all[1..4] { pairs.push(("move {moved.id} to {nest.nest}", moved, nest)) }
  }

  ranked = pairs
    .filter(((_, a, b)) => {
      tolerance.allows_distance(a.seen, b.seen) and tolerance.allows_heights(a.seen, b.seen)
    })
    .sorted_by(((_, a, b)) => mismatch_of(a.seen, b.seen))
    .map(((words, _, _)) => words)
  expect advice(all)[0] == (ranked + ["move 102 to new"]).first_items(3).join(", ")
}

test "a move that settles more comes before the rejection of an exact copy" {
  all = [
    sighting(1, 1, 20, was_rebuilt: true, status: each(Status.accepted, Status.vouched)),
    sighting(2, 1, 20, was_rebuilt: true, status: :disputed),
    sighting(3, 2, 10, :old, along: 20),
    sighting(4, 2, 30, :recent, along: 20, status: :disputed),
  ]
  expect suggestions(all)[0].remedies.map(remedy => (in_words(remedy.repair), remedy.settles))
    == if all[0].status == :accepted {
      [("move 2 to 2", 2), ("move 1 to 2", 2), ("reject 2", 1)]
    } else {
      [("move 2 to 2", 2), ("reject 2", 1), ("move 2 to new", 1)]
    }
}

test "crossed histories call for an exchange, even if the later visit was entered first" {
  all = [
    sighting(1, 1, 20, height: 20),
    sighting(2, 2, 20),
    sighting(3, 1, 10, status: :disputed),
    sighting(4, 2, 10, height: 20, status: :disputed),
  ]
  expect in_words(suggestions(all)[0].remedies[0].repair) == "exchange 1 2 at 20"
}

test "crossed histories that contradict nothing get no suggestion" {
  all = [
    sighting(1, 1, 10),
    sighting(2, 2, 10, along: 20),
    sighting(3, 1, 20, along: 20),
    sighting(4, 2, 20),
  ]
  expect advice(all) == []
}

test "a join that would pass the quota isn't suggested" {
  size = each(Quota.sightings_per_nest.most - 1, Quota.sightings_per_nest.most)
  all = List.filled_by(size, id => sighting(id, 1, id - size)) + [sighting(999, 2, 0)]
  expect advice(all).is_empty() == (size == Quota.sightings_per_nest.most)
}

test "a new nest isn't suggested for a site that has no room for one" {
  most = Quota.nests_per_site.most
  nests = each(most - 1, most)
  along = each(0, 60)
  disputed = [sighting(0, 1, 10, :old), sighting(1, 1, 20, along: along, status: :disputed)]

  // The other nests have only a rejected sighting, so nothing is suggested for them.
  others = List.filled_by(nests - 1, n => sighting(2 + n, 2 + n, 10, status: :rejected))
  expect advice(others + disputed)
    == if along == 0 {
      [if nests < most { "vouch 1, vouch 0, cut 1 at 20" } else { "vouch 1, vouch 0, reject 1" }]
    } else {
      [if nests < most { "cut 1 at 20, reject 1" } else { "reject 1" }]
    }
}

test "a nest with gaps calls for a cut at the earliest, which may settle a dispute too" {
  all = [
    sighting(1, 1, 0, :old),
    sighting(2, 1, 30, :old, along: 20),
    sighting(3, 1, 40, :old, along: 40, status: :disputed),
    sighting(4, 1, 90, :old, along: 20),
  ]
  expect suggestions(all).filter(each => each.problem == :returned) == [
    Suggestion {
      problem: :returned,
      nest_id: 1,
      sighting_id: 2,
      conflict: none,
      remedies: [
        Remedy {
          repair: :cut(Cut { nest_id: 1, from_visit: Date.from_day_number(30) }),
          settles: 1,
        },
      ],
    },
  ]
}

test "a gap gets no suggestion in a site that has no room for another nest" {
  most = Quota.nests_per_site.most
  nests = each(most - 1, most)
  others = List.filled_by(nests - 1, n => sighting(2 + n, 2 + n, 10, status: :rejected))
  expect advice(others + [sighting(0, 1, 10), sighting(1, 1, 40)])
    == if nests < most { ["cut 1 at 40"] } else { [] }
}

test "a remedy settles as much as it says, when the disputes of two nests become rivals" {
  all = [
    sighting(0, 2, 0, :very_old),
    sighting(1, 1, 1, :very_old),
    sighting(2, 2, 2, :recent, height: 16, was_rebuilt: true, status: :disputed),
    sighting(3, 2, 1, :very_old, along: 15, height: 13),
    sighting(4, 2, 2, :very_old, along: 30, status: :disputed),
    sighting(5, 1, 0, :recent, along: 30, status: :disputed),
  ]
  for remedy in suggestions(all).flat_map(each => each.remedies) {
    expect count_disputed(repair.apply(all, remedy.repair, 100, tolerance)) == 3 - remedy.settles
  }
}

test "every remedy works as promised, and following them ends all disputes and gaps" (
  drawn: List<Drawn>,
) {
  // The sightings are all before the second complete visit, or else spread over several.
  spacing = each(1, 15)
  var all = from_drawn(drawn.first_items(20))
  for edit each in all { each.seen.day *= spacing }
  history.settle(edit all, tolerance)

  // None of them has been vouched for, or some have.
  for sighting_id in 0..each(0, 4) {
    all = repair.apply(all, :vouch(Chosen { sighting_id }), repair.no_nest, tolerance) catch _ {
      continue
    }
  }

  var new_nest = 100
  while suggestions(all).first() is some(next) {
    for remedy in suggestions(all).flat_map(each => each.remedies) {
      after = repair.apply(all, remedy.repair, new_nest, tolerance)
      expect count_disputed(all) - count_disputed(after) == remedy.settles
    }

    all = repair.apply(all, next.remedies[0].repair, new_nest, tolerance)
    new_nest += 1
  }

  expect count_disputed(all) == 0
  for _, nest in all.group_by(each => each.nest) {
    expect gap.first_end(nest, List.filled_by(10, n => n * 10)) is none
  }
}
