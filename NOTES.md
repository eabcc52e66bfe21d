# Notes

## Open questions
None.

## Rules that must always hold
1. Every sighting belongs to exactly one nest. None is ever lost, even if it contradicts the others.
2. A nest has at most one sighting per visit that's accepted or vouched.
3. The decay of a nest's accepted sightings only runs backward across a rebuilding that's accepted or
   vouched.
4. A nest stays put: its accepted sightings agree on its location and height.
5. Reconnecting histories never alters what an observer wrote down.
6. A guest never sees an exact location. All that the service tells a guest about place is whether
   two sightings are within the site's distance limit of each other.
7. A vanished nest's true lifetime lies between the shortest and the longest that are reported, if its
   history and the complete visits are right.
8. A lifetime is flagged `has_gap` exactly when its nest has a gap: two successive sightings, each
   accepted or vouched, with at least two complete visits between them that have no sighting in that
   nest, of any status.
9. A mark (`was_slip`) alters nothing that an observer wrote down, and nothing about which sightings a
   nest accepts. Marking or unmarking changes no observation, nest, status, lifetime or suggestion.
10. A marked sighting never decides where a sighting from another visit goes.
11. Only a reviewer's `vouch` makes a sighting vouched. It alters nothing that was observed, and costs
    no other sighting its acceptance.
12. Taken together, the pages of a search by place list each matching nest once, and no other.
13. A search changes nothing, and the filter by place has no effect on a request that doesn't use it.
14. Whether a nest was seen near enough in time to be matched depends on the complete visits in between,
    and never on the number of days.

## Other rules
- All accounts share one survey, and any of them may read every site.
- Accounts are trusted. There's no rate limit, nothing records who completed or reopened a visit, and
  rejected sightings count toward the quotas.
- A guest sees no coordinates, not even rough ones, but does see that a dispute is `too_far`.
- Two sightings of one nest may differ by 25 m on the ground and 5 m in height, unless the site was
  given other limits. Only a vouched sighting is exempt, and the database needn't check distances.
- A site's name and tolerances can't be changed, since its histories were accepted under them.
- A visit has one day, which can't be before 1900, or after today in Borneo (UTC+8).
- Any observer may complete or reopen a visit.
- A complete visit still takes sightings, so that a mistake can be put right.
- A nest's number belongs to its site. A sighting goes to the nest that bore that number at the
  nearest visit, before or after, and on a tie to the one entered first. A rejected sighting on another
  visit only counts if all that have the number are rejected or marked, and a marked one never does. On
  the same visit, either counts if all there that have the number are rejected or marked. So a
  correction with the same visit and number goes to the nest of the sighting that it replaces, unless
  another nest has a sighting with those too. If none counts, a new nest begins.
- A move or an exchange with `was_slip` true marks each sighting that it puts in another nest, whatever
  its status. Without that, it takes their marks away. No other repair takes the field, and only `mark`
  and `unmark` also change a mark. Those change no other sighting's, even a correction's that followed it.
- A new sighting is marked if a marked one on the same visit led it to its nest.
- `was_slip` is shown only where it's true: on a sighting in its nest's history, to every role, and on
  a repair in the log. A suggested repair never has it, and marks don't change what's suggested.
- Of two sightings that contradict each other, the one that was accepted first stays accepted. If
  both are disputed and either would fit, it's the one from the earlier visit, or entered earlier.
- A sighting of any other status can be vouched for. Its location, height and grade then contradict
  nothing, however far off they are, but it holds its visit, and a rebuilding that it records counts.
- Where there are several conflicts, one over a vouched sighting's visit is named first, as
  `same_visit`. That goes for a disputed sighting, and for a repair that's refused.
- A sighting stays vouched until it's rejected or restored. Once restored, it's checked like any
  disputed one, so a rival on its visit that was entered earlier may be accepted in its place.
- A cut or an exchange takes sightings of every status along.
- A repair that would at most rename a nest is refused, as is a cut from a day with no visit.
- A nest that a repair leaves empty is deleted, and its id isn't used again.
- A nest has vanished when a later complete visit lacks it. Complete visits are trusted at both ends
  of its life.
- A lifetime is the number of days from the date a nest was built to the date it fell, and spans any
  rebuilding. A rejected sighting counts for nothing in its bounds. A disputed one doesn't lengthen
  the shortest lifetime, but the nest isn't taken to be absent until after it. A vouched one counts as
  an accepted one does, even in a nest that has none, and flags the lifetime `has_vouched`.
- A gap doesn't change a lifetime's bounds, and a rebuilding doesn't excuse it. Its two visits needn't
  be in a row.
- A lifetime isn't flagged for a repair that's suggested in another nest, or for a renumbering.
- Suggestions look at the earliest dispute of each nest, and give up to three remedies.
- A nest is matched by its accepted sighting that's nearest in days, among those on another visit than
  the suspect's with at most one complete visit in between, and on a tie by the earlier. That has to be
  within the site's limits of the suspect. Only the five closest such nests are tried, even if none of
  them would do and a sixth would.
- Nests are paired by their accepted sightings alone, so a complete visit on which one has only a
  vouched sighting counts there as a visit that overlooked it.
- A `same_visit` dispute's remedies include moving the sighting that holds the visit, if it's accepted,
  to each of the five nests closest to it.
- A disputed sighting is taken for a copy if it has the visit and grade of the one that its conflict
  names, and is within the limits of it. A vouched sighting's readings are used for that too.
- A remedy that settles more comes first, even before the rejection of a copy. Among those that settle
  as much, that rejection and the moves to existing nests go by closest match, in which a meter of
  height counts as five on the ground. A move compares the moved sighting with that nest, and the
  rejection compares the two entries. Ties go to the rejection, and then to moving the disputed one.
- A dispute's remedies include vouching for the disputed sighting, and for the one that its conflict
  names, unless the two are over twice the site's distance limit apart. Among remedies that settle as
  much, they come in that order, after those with another existing nest, and just before the cut.
- A renumbering is only suggested once the visit of the new nest's first accepted sighting, or a later
  visit, is complete. A reviewer may still join sooner.
- A nest with a gap, vanished or not, gets one `returned` suggestion. It names the sighting that ends
  the earliest gap, and its one remedy is a cut from that visit. These come last, by nest id.
- A remedy isn't suggested if it would pass a quota. So a site with no room for another nest gets no
  `returned` suggestion, though its lifetimes are still flagged.
- Two crossed histories that contradict nothing get no suggestion, but can still be exchanged.
- Given both `status` and `number`, the list of nests looks for one sighting that has both. A blank
  one filters nothing, unlike a blank `latitude`, `longitude` or `within_m`, which gets 400.
- A guest may not search by place. A well-formed search gets 403, or 404 if there's no such site. A
  malformed one may get 400 or 403, so long as place doesn't decide which.
- Each page of a list shows the site as it is then. So a repair between two pages can move a sighting
  to a nest that the list has passed.
- A height is from 0 to 120 m, with at most two decimal places. A nest's number is a whole number.
- An account's role never changes, and an account is never deleted. To end its access, revoke its
  token. The first admin's ADMIN_TOKEN can only be changed in the settings.
