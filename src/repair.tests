import ./history { Reason, Status }
import ./model { keeps_the_rules }
import ./samples { Drawn, SmallDay, SmallNest, from_drawn, sighting, tolerance }

const new_nest = 99

fn on(day: time.DayNumber) -> Date { Date.from_day_number(day) }

fn join(nest_id: Int, other_nest_id: Int) -> Repair { :join(Join { nest_id, other_nest_id }) }
fn cut(nest_id: Int, day: time.DayNumber) -> Repair { :cut(Cut { nest_id, from_visit: on(day) }) }

fn exchange(nest_id: Int, other_nest_id: Int, day: time.DayNumber) -> Repair {
  :exchange(Exchange { nest_id, other_nest_id, from_visit: on(day) })
}

fn move(sighting_id: Int, to_nest_id: Int?) -> Repair { :move(Move { sighting_id, to_nest_id }) }
fn reject(sighting_id: Int) -> Repair { :reject(Chosen { sighting_id }) }
fn restore(sighting_id: Int) -> Repair { :restore(Chosen { sighting_id }) }
fn vouch(sighting_id: Int) -> Repair { :vouch(Chosen { sighting_id }) }

// Each sighting's nest, with ? if it's disputed, x if it's rejected and v if it's vouched.
fn after(all: [Sighting], repair: Repair) -> Text {
  apply(all, repair, new_nest, tolerance)
    .map(each => match each.status {
      :accepted => "{each.nest}"
      :disputed => "{each.nest}?"
      :rejected => "{each.nest}x"
      :vouched => "{each.nest}v"
    })
    .join(" ")
}

test "a join is checked for visits, location, height and decay" {
  first = sighting(1, nest: 1, day: 10, decay: :old)
  expect after([first, sighting(2, 2, 20, :old)], join(1, 2)) == "1 1"
  expect after([first, sighting(2, 2, 20, :fresh, was_rebuilt: true)], join(2, 1)) == "2 2"
  for (second, reason) in [
    (sighting(2, 2, 10, :old), Reason.same_visit),
    (sighting(2, 2, 20, :old, along: 26), Reason.too_far),
    (sighting(2, 2, 20, :old, height: 16), Reason.height_differs),
    (sighting(2, 2, 20, :fresh), Reason.decay_reversed),
  ] {
    _ = after([first, second], join(1, 2)) catch refusal {
      expect refusal == :contradiction(1, Conflict { reason, other_id: 2 })
      continue
    }

    expect false
  }
}

test "a cut gives a reused number's sightings a nest of their own" {
  all = [
    sighting(1, 1, 10, :very_old),
    sighting(2, 1, 20, status: :disputed),
    sighting(3, 1, 30, :very_old),
  ]
  expect after(all, cut(1, 20)) == "1 99 99"
  expect after(all, cut(1, 30)) == "1 1? 99"
  expect after(all, cut(1, each(10, 31))) fails :changes_nothing
}

test "an exchange uncrosses two histories, and can't cross them again" {
  all = [
    sighting(1, 1, 10, height: 10),
    sighting(2, 2, 10, height: 20),
    sighting(3, 1, 20, height: 20, status: :disputed),
    sighting(4, 2, 20, height: 10, status: :disputed),
    sighting(5, 3, 20),
  ]
  expect after(all, exchange(1, 2, 20)) == "1 2 2 1 3"
  expect after(
    apply(all, exchange(1, 2, 20), new_nest, tolerance),
    exchange(1, 2, 20),
  ) fails :contradiction(_, _)
  expect after(
    all,
    each(exchange(1, 2, 10), exchange(1, 2, 21), exchange(1, 1, 20)),
  ) fails :changes_nothing
}

test "one of two sightings on a visit can be moved or rejected" {
  all = [sighting(1, 1, 10), sighting(2, 1, 10, status: :disputed), sighting(3, 2, 5)]
  expect after(all, move(2, none)) == "1 99 2"
  expect after(all, move(1, 2)) == "2 1 2"
  expect after(all, reject(1)) == "1x 1 2"
  expect after(apply(all, reject(1), new_nest, tolerance), restore(1)) == "1? 1 2"
  expect after(all, each(move(1, 1), move(3, none), restore(1), join(1, 1))) fails :changes_nothing
}

test "a rebuilding can't be taken from under the sightings that rely on it" {
  all = [sighting(1, 1, 10, :old), sighting(2, 1, 20, was_rebuilt: true), sighting(3, 1, 30)]
  expect after(all, each(reject(2), move(2, none))) fails :contradiction(_, _)
}

test "a sighting of any other status can be vouched for, however far off it is" {
  status = each(Status.disputed, Status.rejected)
  all = [sighting(1, 1, 10, :old), sighting(2, 1, 20, along: 9_000, height: 99, status: status)]
  expect after(all, vouch(2)) == "1 1v"
  expect after(all, vouch(1)) == if status == :disputed { "1v 1" } else { "1v 1x" }
  expect after(apply(all, vouch(2), new_nest, tolerance), vouch(2)) fails :changes_nothing
}

test "a sighting stays vouched wherever it goes, until it's rejected or restored" {
  all = [sighting(1, 1, 10), sighting(2, 1, 20, height: 40, status: :vouched), sighting(3, 2, 5)]
  expect after(all, join(2, 1)) == "2 2v 2"
  expect after(all, each(cut(1, 20), move(2, none))) == "1 99v 2"
  expect after(all, each(exchange(1, 2, 20), move(2, 2))) == "1 2v 2"
  expect after(all, reject(2)) == "1 1x 2" and after(all, restore(2)) == "1 1? 2"
  expect after(all[1..], restore(2)) == "1 2"
}

test "a restored sighting gives up its visit to a rival that was entered earlier" {
  all = [sighting(1, 1, 10, status: :disputed), sighting(2, 1, 10, status: :vouched)]
  expect after(all, restore(2)) == "1 1?"
}

test "a repair that would share a vouched sighting's visit gets same_visit, whatever else is wrong" {
  all = [
    sighting(1, 1, 10),
    sighting(2, 1, 20, status: :vouched),
    sighting(3, 2, 20, height: each(10, 40), status: each(Status.accepted, Status.vouched)),
  ]
  expect after(all, each(join(1, 2), join(2, 1), move(3, 1), move(2, 2))) fails :contradiction(
    2,
    Conflict { reason: :same_visit, other_id: 3 },
  )
}

test "a repair can only name what's there" {
  repair = each(
    join(1, 7),
    join(7, 1),
    cut(7, 20),
    exchange(1, 7, 20),
    move(7, 1),
    move(1, 7),
    reject(7),
    restore(7),
    vouch(7),
  )
  expect after([sighting(1, 1, 10), sighting(2, 1, 20)], repair) fails :not_found
}

type SmallId = Int where 0 <= it <= 5

type DrawnRepair =
  | join(SmallNest, SmallNest)
  | cut(SmallNest, SmallDay)
  | exchange(SmallNest, SmallNest, SmallDay)
  | move(SmallId, SmallNest?)
  | reject(SmallId)
  | restore(SmallId)
  | vouch(SmallId)

test "any run of repairs keeps the rules and the observations" (
  drawn: List<Drawn>,
  repairs: List<DrawnRepair>,
) {
  var all = from_drawn(drawn)
  history.settle(edit all, tolerance)
  for count, next in repairs {
    repair = match next {
      :join(a, b) => join(a, b)
      :cut(nest, day) => cut(nest, day)
      :exchange(a, b, day) => exchange(a, b, day)
      :move(id, nest) => move(id, nest)
      :reject(id) => reject(id)
      :restore(id) => restore(id)
      :vouch(id) => vouch(id)
    }

    all = apply(all, repair, new_nest + count, tolerance) catch refusal {
      if refusal is :contradiction(_, _) {
        expect next is not :cut(_, _)
          and not keeps_the_rules(reconnect(all, repair, new_nest + count))
      }

      continue
    }

    expect keeps_the_rules(all)
    expect all.map(each => each.seen) == from_drawn(drawn).map(each => each.seen)
  }
}
