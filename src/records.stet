// Sightings as they're stored, and the only ways that a stored sighting changes.
import sql { Row }
import time { Date }
import server/db { Tx }
import server/row
import ./access { LockedSite }
import ./history { Decay, Observation, Sighting, Status }
import ./place { Location }
import ./quotas
import ./sites { Meters }

// Borneo's tallest tree is just over 100 m.
pub type Height = Meters where 0 <= it <= 120

pub data Record {
  id: Int,
  nest_id: Int,
  status: Status,

  // The mark of a number that was written by mistake. It only affects where that number leads, so a
  // Sighting doesn't have it, and the rules can't depend on it.
  was_slip: Bool,

  // The rest is the observation, which never changes.
  day: Date,
  number: Int,  // what the observer called the nest
  location: Location,
  height_m: Height,
  decay: Decay,
  was_rebuilt: Bool,
  observer_id: Int,
}

pub Record is Row

spec fn stands_for(sighting: Sighting, record: Record) -> Bool {
  Sighting { id, nest, status, seen } = sighting
  (id, nest, status) == (record.id, record.nest_id, record.status)
    and seen.day == record.day.day_number()
    and seen.point == record.location.point()
    and seen.height == record.height_m.units
    and (seen.decay, seen.was_rebuilt) == (record.decay, record.was_rebuilt)
}

pub fn to_sightings(stored: [Record]) -> List<Sighting> {
  // The rules are applied to what was stored.
  claim result.size == stored.size
    and every at in 0..stored.size { stands_for(result[at], stored[at]) }

  stored.map(record => Sighting {
    id: record.id,
    nest: record.nest_id,
    status: record.status,
    seen: Observation {
      day: record.day.day_number(),
      point: record.location.point(),
      height: record.height_m.units,
      decay: record.decay,
      was_rebuilt: record.was_rebuilt,
    },
  })
}

// No rule, lifetime or suggestion can depend on a mark, since they're only given these.
pub proof fn marks_are_ignored(stored: [Record], remarked: [Record]) {
  require stored.size == remarked.size and every at in 0..stored.size {
    identical(remarked[at], Record { ..stored[at], was_slip: remarked[at].was_slip })
  }

  claim if to_sightings(stored) returns first and to_sightings(remarked) returns second {
    first == second
  }
}

// Returns the sightings of these nests, by visit and then as they were entered.
pub fn of_nests(edit tx: Tx, site_id: Int, nest_ids: [Int]) -> List<Record> {
  tx.all<Record>(
    "select * from {access.sightings(site_id)} where nest_id = any({nest_ids}) order by day, id"
  )
}

pub fn of_site(edit tx: Tx, site_id: Int) -> List<Record> {
  tx.all<Record>("select * from {access.sightings(site_id)} order by nest_id, day, id")
}

// The caller has to give the nest a sighting before it commits.
pub fn add_nest(edit tx: Tx, site: LockedSite) -> Int {
  quotas.check(
    :nests_per_site,
    row.required(tx.one<Int>("select count(*) from {site.nests()}")) + 1,
  )
  row.required(
    tx.execute_one<Int>("insert into {site.nests()} (site_id) values ({site.id}) returning id")
  )
}

pub fn remove_empty_nests(edit tx: Tx, site: LockedSite, ids: [Int]) {
  tx.execute("""
    delete from {site.nests()} where id = any({ids})
      and not exists (select 1 from {site.sightings()} where sighting.nest_id = nest.id)
    """)
}

// Saves the nest and the status of each sighting whose place in `after` differs from `before`. The
// lists have to hold the whole of each nest.
pub fn save(edit tx: Tx, site: LockedSite, before: [Sighting], after: [Sighting]) {
  require before.size == after.size
  claim if succeeds {
    every sighting in after { after.count(each => each.nest == sighting.nest) <= 250 }
  }

  for sighting in after {
    quotas.check(:sightings_per_nest, after.count(each => each.nest == sighting.nest))
  }

  changed = List.filled_by(after.size, at => at).filter(at => after[at] != before[at])
  for (nest, status), group in changed.group_by(at => (after[at].nest, after[at].status)) {
    tx.must_change("""
      update {site.sightings()} set nest_id = {nest}, status = {status}
      where id = any({group.map(at => after[at].id)})
      """)
  }
}

pub fn set_marks(edit tx: Tx, site: LockedSite, ids: [Int], was_slip: Bool) {
  if ids.is_empty() { return }
  tx.execute("update {site.sightings()} set was_slip = {was_slip} where id = any({ids})")
}
