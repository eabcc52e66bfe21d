// Reports on a whole site. Each reads it at one moment, and then works without holding a
// connection.
import json { Json }
import time { Date, DayNumber }
import server/db
import server/http { Request }
import server/verbs { Verbs }
import ./access { Reviewer, SignedIn }
import ./gap
import ./history { Sighting }
import ./lifetime { Lifetime }
import ./records
import ./secrecy
import ./sites
import ./suggest { Suggestion, Survey }

pub fn add_routes(edit router: http.Router<Text>) {
  // Reading the largest site takes a tenth of a second, and finding its suggestions a few seconds.
  router.with(http.Options { cpu: 1s, slow: :finish }, group => {
    group.read("GET /sites/:site_id/lifetimes", list_lifetimes)
    group.read("GET /sites/:site_id/suggestions", list_suggestions)
  })
}

fn read_survey(site_id: Int) -> Survey {
  db.snapshot(tx => {
    tolerance = sites.find(edit tx, site_id).tolerance()
    days = tx.all<Date>("select day from {access.visits(site_id)} where is_complete order by day")
    all = records.to_sightings(records.of_site(edit tx, site_id))
    Survey {
      tolerance,
      complete_days: days.map(day => day.day_number()),
      nests: all.group_by(sighting => sighting.nest).values(),
    }
  })
}

data Report<T> { items: List<T> }
Report<T: Json> is Json

// ## Lifetimes

data LifetimeView {
  nest_id: Int,
  shortest_days: Int,
  longest_days: Int?,
  absent_before: Date?,
  first_seen: Date,
  last_seen: Date,
  absent_after: Date,
  was_rebuilt: Bool,
  is_disputed: Bool,
  has_gap: Bool,
  has_vouched: Bool,
}

LifetimeView is Json { writes_null = true }

spec fn shows(shown: LifetimeView, life: Lifetime) -> Bool {
  shown.shortest_days == life.shortest_days
    and shown.longest_days == life.longest_days
    and shown.absent_before.map(day => day.day_number()) == life.absent_before
    and shown.first_seen.day_number() == life.first_seen
    and shown.last_seen.day_number() == life.last_seen
    and shown.absent_after.day_number() == life.absent_after
}

fn view_lifetime(nest: [Sighting], complete_days: [DayNumber]) -> LifetimeView? {
  require complete_days.is_sorted()

  // The report has each vanished nest, with the bounds and days that were proved for it.
  claim (result is none) == (lifetime.of(nest, complete_days) is none)
  claim if result is some(shown) and lifetime.of(nest, complete_days) is some(life) {
    shown.nest_id == nest[0].nest and shows(shown, life)
  }

  // An analyst may leave a flagged nest out, so a flag mustn't be missing or needless.
  claim if result is some(shown) {
    shown.was_rebuilt == (any each in nest { each.counts_as_confirmed() and each.seen.was_rebuilt })
      and shown.is_disputed == (any each in nest { each.status == :disputed })
      and shown.has_gap == gap.is_in(nest, complete_days)
      and shown.has_vouched == (any each in nest { each.status == :vouched })
  }

  life = try lifetime.of(nest, complete_days)
  LifetimeView {
    nest_id: nest[0].nest,
    shortest_days: life.shortest_days,
    longest_days: life.longest_days,
    absent_before: life.absent_before.map(day => Date.from_day_number(day)),
    first_seen: Date.from_day_number(life.first_seen),
    last_seen: Date.from_day_number(life.last_seen),
    absent_after: Date.from_day_number(life.absent_after),
    was_rebuilt: nest.any(sighting => sighting.is_confirmed() and sighting.seen.was_rebuilt),
    is_disputed: nest.any(sighting => sighting.status == :disputed),
    has_gap: gap.first_end(nest, complete_days) is not none,
    has_vouched: nest.any(sighting => sighting.status == :vouched),
  }
}

pub proof fn a_lifetime_says_nothing_of_place(
  here: [Sighting],
  there: [Sighting],
  complete_days: [DayNumber],
) {
  require secrecy.differ_only_in_place(here, there), complete_days.is_sorted()

  claim view_lifetime(here, complete_days) == view_lifetime(there, complete_days)

  lifetime.place_is_ignored(here, there, complete_days)
  gap.place_is_ignored(here, there, complete_days)
}

fn list_lifetimes(_: SignedIn, request: Request, site_id: Int) -> Report<LifetimeView> {
  survey = read_survey(site_id)
  Report {
    items: request.compute(
      () => survey.nests.filter_map(nest => view_lifetime(nest, survey.complete_days))
    ),
  }
}

// ## Suggestions

fn list_suggestions(_: Reviewer, request: Request, site_id: Int) -> Report<Suggestion> {
  survey = read_survey(site_id)
  Report { items: request.compute(() => suggest.for_survey(survey)) }
}
