# Notes

## Open questions
None.

## Rules that must always hold
1. Every sighting belongs to exactly one nest. None is ever lost, even if it contradicts the others.
2. A nest has at most one sighting per visit that's accepted or vouched.
3. The decay of a nest's accepted sightings only runs backward across a rebuilding that's accepted or
   vouched.
4. A nest stays put: its accepted sightings agree on its location and height.
5. No repair alters what an observer wrote down.
6. A guest never sees an exact location. All that the service tells a guest about place is whether
   two sightings are within the site's distance limit of each other.
7. A vanished nest's true lifetime lies between the shortest and the longest that are reported, if its
   history and the complete visits are right.
8. A lifetime is flagged `has_gap` exactly when its nest has a gap: two successive sightings, each
   accepted or vouched, with at least two complete visits between them that have no sighting in that
   nest, of any status.
9. A marked sighting (`was_slip`) never decides where a sighting from another visit goes. Marking or
   unmarking one changes no observation, nest, status, lifetime or suggestion, and nothing about which
   sightings a nest accepts.
10. Only a reviewer's `vouch` makes a sighting vouched, and it costs no other sighting its acceptance.
11. A search by place changes nothing. Taken together, its pages list each matching nest once, and no
    other.
12. Whether a nest was seen near enough in time to be matched depends on the complete visits in between,
    and never on the number of days.

## Other rules

### Accounts, visits and lists
- All accounts share one survey, and any of them may read every site.
- Accounts are trusted. There's no rate limit, any observer may complete or reopen a visit with no record
  of who did, and rejected sightings count toward the quotas.
- An account's role never changes, and an account is never deleted. To end its access, revoke its
  token. The first admin's ADMIN_TOKEN can only be changed in the settings.
- A visit has one day, which can't be before 1900, or after today in Borneo (UTC+8).
- A complete visit still takes sightings, so that a mistake can be put right.
- A height is from 0 to 120 m, with at most two decimal places. A nest's number is a whole number.
- A blank `status` or `number` filters nothing.
- A guest's search by place gets 404 if there's no such site. A malformed one may get 400 or 403, so
  long as place doesn't decide which.

### Numbers and marks
- A nest's number belongs to its site. The nearest visit may be before or after, and a tie goes to the
  sighting that was entered first. A rejected sighting on another visit only counts if all that have
  the number are rejected or marked. On the same visit, a rejected or marked one counts if all there that
  have the number are rejected or marked. So a correction goes to the nest of the sighting that it
  replaces, unless another nest has a sighting with that visit and number too.
- A sighting of any status can be marked, and only a move, an exchange, `mark` and `unmark` change its
  mark. Only the first two take `was_slip`, and the other two are logged with empty `changes`. The field
  is shown only where it's true: on a sighting in its nest's history, to every role, and on a repair in
  the log.

### Disputes and repairs
- Of two sightings that contradict each other, the one that was accepted first stays accepted. If both
  are disputed and either would fit, it's the one from the earlier visit, or entered earlier. A restored
  sighting is disputed again, so a rival may be accepted in its place.
- Where there are several conflicts, one over a vouched sighting's visit is named first, as
  `same_visit`. That goes for a disputed sighting, and for a repair that's refused.
- A sighting of any other status can be vouched for, and a cut or an exchange takes sightings of every
  status along.
- A repair that would at most rename a nest is refused, as is a cut from a day with no visit, and a
  `mark` or an `unmark` of a sighting that's so already.
- A nest that a repair leaves empty is deleted, and its id isn't used again.

### Lifetimes
- A nest has vanished when a later complete visit lacks it.
- A lifetime is the number of days from the date a nest was built to the date it fell, and spans any
  rebuilding. A rejected sighting counts for nothing in its bounds. A disputed one doesn't lengthen the
  shortest lifetime, but the nest isn't taken to be absent until after it. A nest whose sightings are
  all vouched has a lifetime too.
- A gap doesn't change a lifetime's bounds, and a rebuilding doesn't excuse it. Its two visits needn't
  be in a row.

### Suggestions
- Only a nest's earliest dispute gets a suggestion.
- A nest is matched by its accepted sighting that's nearest in days, among those on another visit than
  the suspect's with at most one complete visit in between, and on a tie by the earlier. That has to be
  within the site's limits of the suspect. A visit on which the nest has only a vouched sighting counts
  as one that overlooked it. Only the five closest such nests are tried, where a meter of height counts
  as five on the ground, and joins are offered in that order.
- A disputed sighting is taken for a copy if it has the visit and grade of the one that its conflict
  names, and is within the limits of it. A vouched sighting's readings are used for that too.
- A dispute's remedies include vouching for either of its two sightings, unless they're over twice the
  site's distance limit apart. For `same_visit`, they include moving the sighting that holds the visit,
  if it's accepted, to each of the nests that match it.
- A remedy that settles more comes first. Among those that settle as much, the rejection of a copy and
  the remedies with another existing nest go by closest match. A move compares the moved sighting with
  that nest, and the rejection compares the two entries. Ties go to the rejection, and then to moving
  the disputed one. Next come the vouch for the disputed sighting, the vouch for the other, and the cut.
- A renumbering is only suggested once the visit of the new nest's first accepted sighting, or a later
  visit, is complete. A reviewer may still join sooner.
- A nest with a gap, vanished or not, gets one `returned` suggestion, which names the sighting that ends
  the earliest gap. These come last, by nest id.
- A remedy isn't suggested if it would pass a quota. So a site with no room for another nest gets no
  `returned` suggestion, though its lifetimes are still flagged.
