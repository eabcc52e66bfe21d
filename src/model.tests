// A plain model of what README.md and NOTES.md describe, for the code to be compared with. It calls
// none of the server's rules, and has to stay that way, or one slip would change both.
import json { Json }
import time { Date }
import ./history { Decay, Sighting, Status }
import ./place { Point }
import ./repair { Exchange, Move }
import ./review { Posted }

// ## The rules of a history

// The rules as the spec words them, by walking each history in order.
pub fn keeps_the_rules(all: [Sighting]) -> Bool {
  for first in all {
    walk = all
      .filter(each => each.nest == first.nest and each.status is :accepted | :vouched)
      .sorted_by(each => each.seen.day)
    var grade = Decay.fresh
    for at, sighting in walk {
      seen = sighting.seen
      if at > 0 and seen.day == walk[at - 1].seen.day { return false }
      if seen.was_rebuilt { grade = :fresh }
      if sighting.status == :vouched { continue }

      if Int(seen.decay) < Int(grade) { return false }
      grade = seen.decay
      for earlier in walk[..at].filter(each => each.status == :accepted) {
        if earlier.seen.point.squared_distance(seen.point).isqrt() > 2_500 { return false }
        if (earlier.seen.height - seen.height).abs() > 500 { return false }
      }
    }
  }

  true
}

pub fn settle_slowly(edit all: List<Sighting>) {
  loop {
    first = all
        .filter(each => each.status == :disputed and would_fit(all, each))
        .min_by(each => (each.seen.day, each.id))
      else return
    all = all.map(each => if each.id == first.id { accepting(each) } else { each })
  }
}

// It's tried with one accepted or vouched sighting at a time, since midway through a repair those
// may contradict each other.
fn would_fit(all: [Sighting], disputed: Sighting) -> Bool {
  walk = all.filter(each => each.nest == disputed.nest and each.status is :accepted | :vouched)
  walk.all(other => {
    var pair = [other, accepting(disputed)].sorted_by(each => each.seen.day)
    (since, until) = (pair[0].seen.day, pair[1].seen.day)
    if walk.any(each => each.seen.was_rebuilt and since < each.seen.day < until) {
      pair[1].seen.was_rebuilt = true
    }

    keeps_the_rules(pair)
  })
}

fn accepting(sighting: Sighting) -> Sighting { Sighting { ..sighting, status: :accepted } }

// ## One site

pub data Model {
  sightings: List<Sighting> = [],       // in the order of entry
  numbers: Map<Int, Int> = Map(),       // by the sighting's id
  marked: Set<Int> = Set(),             // the sightings' ids
  is_complete: Map<Int, Bool> = Map(),  // by the visit's day
}

pub fn Model.nests(self) -> List<Int> { Set.of(@sightings.map(each => each.nest)).keys().sorted() }

// The nests that have one sighting which matches all of these.
pub fn Model.search(
  self,
  center: Point,
  within_cm: Int,
  status: Status?,
  number: Int?,
) -> List<Int> {
  @nests().filter(nest => @sightings.any(each => {
    each.nest == nest
      and F64(each.seen.point.squared_distance(center)).sqrt() <= F64(within_cm)
      and (status is none or status == each.status)
      and (number is none or number == @numbers.get(each.id))
  }))
}

pub fn Model.is_rejected_or_marked(self, sighting: Sighting) -> Bool {
  sighting.status == :rejected or @marked.has(sighting.id)
}

// The sighting that leads a new one with this number to its nest.
pub fn Model.leader(self, number: Int, day: Int) -> Sighting? {
  ever = @sightings.filter(each => @numbers.get(each.id) == number)
  that_day = ever.filter(each => each.seen.day == day)
  bearers = if that_day.is_empty() {
    ever.filter(each => not @marked.has(each.id))
  } else {
    that_day
  }

  counted = bearers.filter(
    each => not @is_rejected_or_marked(each) or bearers.all(other => @is_rejected_or_marked(other))
  )
  gap = try counted.map(each => (each.seen.day - day).abs()).min()
  counted.first_where(each => (each.seen.day - day).abs() == gap)
}

pub fn Model.enter(edit self, sighting: Sighting, number: Int) {
  if @leader(number, sighting.seen.day) is some(leader)
      and @marked.has(leader.id)
      and leader.seen.day == sighting.seen.day {
    @marked.add(sighting.id)
  }

  @sightings.push(Sighting { ..sighting, status: :disputed })
  @numbers[sighting.id] = number
  settle_slowly(edit @sightings)
}

pub type Verdict = made | pointless | contradictory

pub fn Model.repair(edit self, wanted: Posted, new_nest: Int) -> Verdict {
  if wanted is :mark(chosen) | :unmark(chosen) {
    if @marked.has(chosen.sighting_id) == (wanted is :mark(_)) { return :pointless }
    @marked.retain(id => id != chosen.sighting_id)
    if wanted is :mark(_) { @marked.add(chosen.sighting_id) }
    return :made
  }

  var after = @sightings.map(each => repaired(each, wanted, new_nest))
  if shape(after) == shape(@sightings) { return :pointless }

  settle_slowly(edit after)
  if not keeps_the_rules(after) { return :contradictory }

  for at, sighting in after {
    if sighting.nest == @sightings[at].nest { continue }
    match wanted {
      :move(Move { was_slip: true, .. }) | :exchange(Exchange { was_slip: true, .. }) =>
        @marked.add(sighting.id)
      :move(_) | :exchange(_) => @marked.retain(id => id != sighting.id)
      else => {}
    }
  }

  @sightings = after
  :made
}

fn repaired(sighting: Sighting, wanted: Posted, new_nest: Int) -> Sighting {
  Sighting { id, nest, status, seen } = sighting
  day = Date.from_day_number(seen.day)
  match wanted {
    :join(join) if nest == join.other_nest_id => Sighting { ..sighting, nest: join.nest_id }
    :cut(cut) if nest == cut.nest_id and day >= cut.from_visit => Sighting {
      ..sighting,
      nest: new_nest,
    }
    :exchange(pair)
      if [pair.nest_id, pair.other_nest_id].has(nest) and day >= pair.from_visit => Sighting {
        ..sighting,
        nest: pair.nest_id + pair.other_nest_id - nest,
      }
    :move(move) if id == move.sighting_id => Sighting {
      ..sighting,
      nest: move.to_nest_id else new_nest,
    }
    :reject(chosen) if id == chosen.sighting_id => Sighting { ..sighting, status: :rejected }
    :restore(chosen) if id == chosen.sighting_id and status != :accepted => Sighting {
      ..sighting,
      status: :disputed,
    }
    :vouch(chosen) if id == chosen.sighting_id => Sighting { ..sighting, status: :vouched }
    else => sighting
  }
}

// Each sighting's status and the first sighting of its nest, which renaming a nest doesn't change.
fn shape(all: [Sighting]) -> List<(Status, Int?)> {
  all.map(each => (each.status, all.find_where(other => other.nest == each.nest)))
}

pub data Life {
  nest_id: Int,
  shortest_days: Int,
  longest_days: Int?,
  was_rebuilt: Bool,
  is_disputed: Bool,
  has_gap: Bool,
  has_vouched: Bool,
}

pub Life is Json

pub fn Model.lifetimes(self) -> List<Life> { @nests().filter_map(nest => @life_of(nest)) }

fn Model.life_of(self, nest_id: Int) -> Life? {
  counted = @sightings
    .filter(each => each.nest == nest_id and each.status != :rejected)
    .sorted_by(each => each.seen.day)
  sure = counted.filter(each => each.status != :disputed)
  visits = @is_complete.keys().filter(day => @is_complete.get(day) == true).sorted()
  fell = try visits.first_where(day => counted.all(each => each.seen.day < day))
  built = visits.last_where(day => counted.all(each => day < each.seen.day))
  Life {
    nest_id,
    shortest_days: (try sure.last()).seen.day - sure[0].seen.day,
    longest_days: built.map(day => fell - day),
    was_rebuilt: sure.any(each => each.seen.was_rebuilt),
    is_disputed: sure.size < counted.size,
    has_gap: @end_of_gap(nest_id) is not none,
    has_vouched: counted.any(each => each.status == :vouched),
  }
}

// Walks through the days, counting the misses since the nest's last accepted or vouched sighting.
pub fn Model.end_of_gap(self, nest_id: Int) -> Sighting? {
  nest = @sightings.filter(each => each.nest == nest_id)
  var misses = 0, has_begun = false
  for day in Set.of(@is_complete.keys() + nest.map(each => Int(each.seen.day))).keys().sorted() {
    that_day = nest.filter(each => each.seen.day == day)
    if that_day.first_where(each => each.status is :accepted | :vouched) is some(sure) {
      if has_begun and misses >= 2 { return sure }
      misses = 0
      has_begun = true
    } else if that_day.is_empty() and @is_complete.get(day) == true {
      misses += 1
    }
  }

  none
}
