// What the database refuses by itself, and what it holds from older builds.
import error
import keys { KeyChecks }
import sql
import server/db { Schema }
import server/scenarios
import server/test_db
import ../database
import ../history { Decay }
import ./helpers {
  Seen, add_site, admin, enter, make_repair, mark, move, nest_with_249_sightings, placements,
  refusal_of, unmark, vouch, with_server, with_stored,
}

with scenarios, Keys, KeyChecks = helpers.server_keys()

// ## The database's own rules

test "the database refuses a write that would break a rule" {
  with_server(() => {
    _ = add_site()
    _ = enter(Seen { month: 1, number: 7, decay: :old })
    _ = enter(Seen { month: 1, number: 7, decay: :old })
    _ = enter(Seen { month: 2, number: 7 })
    before = test_db.rows("select * from sighting order by id")

    with db.Pool = db.new_pool(), db.Db = test_db.of_scene() {
      expect db.execute("update sighting set status = 'accepted' where id = 2") fails error.Error {
        status: 409,
        ..,
      }

      expect db.execute("update sighting set status = 'accepted' where id = 3") fails error.Error {
        status: 500,
        ..,
      }

      expect db.execute("update sighting set height_m = 11 where id = 2") fails error.Error {
        status: 500,
        ..,
      }

      expect db.execute("delete from sighting where id = 2") fails error.Error { status: 500, .. }
      expect db.execute("delete from nest") fails error.Error { status: 409, .. }
      expect db.execute("insert into nest (site_id) values (1)") fails error.Error {
        status: 500,
        ..,
      }

      expect db.execute("update visit set day = day + 1") fails error.Error { status: 409, .. }
      expect test_db.rows("select * from sighting order by id") == before
      expect db.execute("update sighting set status = 'rejected' where id = 2") == 1
    }
  })
}

test "the database holds accepted heights to the site's own limit, which can't be changed" {
  with_server(() => {
    _ = add_site(max_height_difference_m: 2)
    _ = enter(Seen { month: 1, number: 7, height: 10 })
    _ = enter(Seen { month: 2, number: 7, height: 12 })
    _ = enter(Seen { month: 3, number: 7, height: 9.99 })
    expect placements() == "1 1 1?"

    with db.Pool = db.new_pool(), db.Db = test_db.of_scene() {
      expect db.execute("update sighting set status = 'accepted'") fails error.Error {
        status: 500,
        ..,
      }

      expect db.execute("update site set max_distance_m = 1") fails error.Error { status: 500, .. }
      expect db.execute("update site set max_height_difference_m = 3") fails error.Error {
        status: 500,
        ..,
      }

      expect db.execute("update site set name = 'Swamp'") fails error.Error { status: 500, .. }
    }
  })
}

// Returns the HTTP status that a request would fail with, if the database refuses the change.
fn refusal_to_set(id: Int, status: Str) -> Int? {
  with db.Pool = db.new_pool(), db.Db = test_db.of_scene() {
    _ = db.execute("update sighting set status = {status} where id = {id}") catch error.Error(e) {
      return e.status
    }
  }

  none
}

test "the database lets one sighting hold a visit, whether it's accepted or vouched" {
  (first, second) = (each("accepted", "vouched"), each("accepted", "vouched"))
  with_server(() => {
    _ = add_site()
    for _ in 0..2 { _ = enter(Seen { month: 1, number: 7 }) }
    expect refusal_to_set(1, first) is none and refusal_to_set(2, second) == 409
    expect refusal_to_set(1, "rejected") is none and refusal_to_set(2, second) is none
    expect refusal_to_set(1, "doubted") is not none
  })
}

test "the database compares accepted readings across a vouched sighting, but not with it" {
  decay = each(Decay.fresh, Decay.very_old)
  with_server(() => {
    _ = add_site()
    _ = enter(Seen { month: 1, number: 7, decay: :old })
    _ = enter(Seen { month: 2, number: 7, decay, height: 40 })
    _ = enter(Seen { month: 3, number: 7, decay: :recent })
    _ = enter(Seen { month: 3, number: 7, decay: :old, height: 40 })
    _ = enter(Seen { month: 4, number: 7, decay: :old })
    expect placements() == "1 1? 1? 1? 1" and refusal_to_set(2, "vouched") is none
    for id in 2..=4 { expect refusal_to_set(id, "accepted") == 500 }
  })
}

test "the database counts a vouched rebuilding from its own visit on, and won't let it be taken away" {
  with_server(() => {
    _ = add_site()
    _ = enter(Seen { month: 1, number: 7, decay: :very_old })
    _ = enter(Seen { month: 2, number: 7, decay: :old })
    _ = enter(Seen { month: 3, number: 7, decay: :very_old, height: 40, was_rebuilt: true })
    _ = enter(Seen { month: 4, number: 7, decay: :recent })
    _ = enter(Seen { month: 5, number: 7, decay: :fresh })
    expect refusal_to_set(4, "accepted") == 500
    expect refusal_to_set(3, "vouched") is none and refusal_to_set(4, "accepted") is none
    expect refusal_to_set(2, "accepted") == 500 and refusal_to_set(5, "accepted") == 500
    expect refusal_to_set(3, "rejected") == 500 and refusal_to_set(3, "disputed") == 500
  })
}

// ## What an older build stored

const repair_from_before_marks: Sql = """
  insert into repair (site_id, reviewer_id, outcome)
    values (1, 1, '\{"repair":\{"kind":"move","sighting_id":1,"to_nest_id":1},"changes":[]}')
  """

test "sightings and repairs that were stored before there were marks have none" {
  old_steps = database.Migrations.steps[..13]  // those before add_was_slip
  with_stored(old_steps, [nest_with_249_sightings, repair_from_before_marks], () => {
    shown = admin().get("/sites/1/nests/1")
    expect shown.int_at("sightings.size") == 249 and not shown.contains("was_slip")
    expect admin().get("/sites/1/repairs").json_at("items.0.repair") == move(1, to: 1)
  })
}

test "a sighting that was stored before there was vouching can be vouched for" {
  old_steps = database.Migrations.steps[..14]  // those before add_vouched
  with_stored(old_steps, [nest_with_249_sightings, repair_from_before_marks], () => {
    expect make_repair(vouch(249)).status() == 201
      and refusal_of(make_repair(vouch(1))) == "409 same_visit"
    expect admin().get("/sites/1/repairs").int_at("items.size") == 2
  })
}

const marking_from_an_older_build: Sql = """
  insert into repair (site_id, reviewer_id, outcome) values
    (1, 1, '\{"repair":\{"kind":"mark","sighting_id":1},"changes":[]}'),
    (1, 1, '\{"repair":\{"kind":"unmark","sighting_id":1},"changes":[]}')
  """

test "a mark and an unmark that an older build logged are still listed" {
  with_stored(
    database.Migrations.steps,
    [nest_with_249_sightings, marking_from_an_older_build],
    () => {
      log = admin().get("/sites/1/repairs")
      expect log.json_at("items.0.repair") == mark(1) and log.json_at("items.1.repair") == unmark(1)
    },
  )
}
