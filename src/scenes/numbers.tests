// Which nest a new sighting's number leads to. marks.tests covers numbers that were a slip.
import keys { KeyChecks }
import server/scenarios
import ./helpers {
  Seen, add_site, admin, cut, date_of, enter, first_remedy, join, lifetimes, make_repair,
  marked_ids, move, old_nest, placements, problems, reject, set_complete, vouch, with_server,
}

with scenarios, Keys, KeyChecks = helpers.server_keys()

test "after a cut, a number leads to the nest that bore it at the time" {
  with_server(() => {
    _ = add_site()
    _ = enter(Seen { month: 2, number: 7, decay: :very_old })
    _ = enter(Seen { month: 3, number: 7 })
    expect make_repair(cut(1, from_month: 3)).status() == 201
    _ = enter(Seen { month: 4, number: 7, decay: :recent })
    _ = enter(Seen { month: 1, number: 7, decay: :old })
    expect placements() == "1 2 2 1"
  })
}

test "a late entry goes to the nearest visit's nest, even if that's on the other side of a cut" {
  with_server(() => {
    _ = add_site(:complete_until(7))
    for month in [2, 3, 6] { _ = enter(old_nest(month, 7)) }
    expect make_repair(cut(1, from_month: 4)).status() == 201

    _ = enter(old_nest(4, 7))
    expect placements() == "1 1 2 1" and lifetimes(admin()) == ["59 to 120", "0 to 61"]
    expect problems() == ["renumbered 3"] and first_remedy() == join(1, 2)
  })
}

test "on a tie, a number leads to the sighting that was entered first" {
  // March and June are each 46 days from April 16. Either may be entered first, and be in either
  // nest.
  (months, moved) = (each([3, 6], [6, 3]), each(1, 2))
  with_server(() => {
    _ = admin().post("{add_site()}/visits", `{"day":"2026-04-16"}`)
    for month in months { _ = enter(Seen { month, number: 7 }) }
    _ = make_repair(move(moved))

    _ = enter(Seen { month: 4, day: 16, number: 7 })
    expect placements() == if moved == 1 { "2 1 2" } else { "1 2 1" }
  })
}

test "a number only leads to another visit's rejected sighting if no other has it" {
  with_server(() => {
    _ = add_site()
    _ = enter(Seen { month: 1, number: 7 })
    _ = make_repair(reject(1))
    _ = enter(Seen { month: 6, number: 7 })
    expect placements() == "1x 1"

    // The rejected one is nearer, and was entered first.
    _ = make_repair(move(2))
    _ = enter(Seen { month: 2, number: 7, height: 30 })
    expect placements() == "1x 2 2?"

    // A disputed one counts as much as an accepted one.
    _ = make_repair(move(2))
    _ = enter(Seen { month: 4, number: 7 })
    expect placements() == "1x 3 2 2?"
    _ = enter(Seen { month: 5, number: 7 })
    expect placements() == "1x 3 2 2? 2?"
  })
}

test "on its own visit too, a number leads to a sighting that stands before a rejected one" {
  with_server(() => {
    _ = add_site()
    for _ in 0..2 { _ = enter(Seen { month: 1, number: 7 }) }
    _ = make_repair(move(2))
    _ = make_repair(reject(1))
    _ = enter(Seen { month: 1, number: 7 })
    expect placements() == "1x 2 2?"
  })
}

test "a sighting that's rejected and entered again stays on its side of a cut" {
  with_server(() => {
    path = "{add_site()}/lifetimes"
    for month in 1..=4 { _ = enter(Seen { month, number: 7 }) }
    for month in 1..=5 { set_complete(date_of(month), true) }
    _ = make_repair(cut(1, from_month: 3))
    before = admin().get(path).body

    // February's visit is nearer to March's than April's is.
    _ = make_repair(reject(3))
    _ = enter(Seen { month: 3, number: 7, height: 11 })
    expect placements() == "1 1 2x 2 2" and admin().get(path).body == before
  })
}

test "a vouched sighting leads its number as an accepted one does, and keeps any mark" {
  was_slip = each(true, false)
  with_server(() => {
    _ = add_site()
    for month in [1, 3] { _ = enter(Seen { month, number: 7 }) }
    _ = make_repair(move(2, was_slip: was_slip))
    for body in [reject(2), vouch(2)] { expect make_repair(body).status() == 201 }

    _ = enter(Seen { month: 4, number: 7 })
    expect (placements(), marked_ids()) == if was_slip { ("1 2v 1", [2]) } else { ("1 2v 2", []) }
  })
}
