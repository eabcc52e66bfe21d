# Notes

## Open questions
SPEC.md is silent on these. Each has the answer that the program follows until the owner gives one.

- **When has a nest vanished?** When a later visit that's marked complete has no sighting of it. So
  a complete visit is trusted to have found every standing nest. If it overlooked one at either end
  of its life, the longest lifetime is too short.
- **Is a number that comes back after a long absence the same nest?** Yes, if the sightings agree. A
  fresh nest in February and another 20 m away in November, with eight complete visits between that
  found neither, are reported as one that lasted at least 273 days. There's no flag or suggestion. The
  alternative is to suggest a cut wherever a nest was overlooked on two complete visits in a row.
- **Should a lifetime be flagged while a suggested repair would change it?** It isn't, unless the nest
  itself has a dispute. A nest that was renumbered, or whose last sighting is disputed under a
  neighbor's number, is reported as vanishing too early. A flag would tell guests more about which
  nests are neighbors.
- **After a mix-up is repaired, do observers keep the swapped numbers?** They're taken to. If they go
  back to the right ones, the next sightings are filed crosswise, and two nests within the site's
  limits of each other show no dispute. The alternative is to let a reviewer say which number a nest
  now has.
- **Can a visit take several days?** It's entered under one of them, so a lifetime's bounds can be off
  by those days. The alternative is to give a visit a first and a last day.
- **Does rebuilding start a new lifetime?** No. The lifetime spans it, and the report flags the nest,
  so that an analyst can leave it out.
- **How far may two sightings of one nest differ?** By 25 m on the ground and 5 m in height, unless
  the site was given other limits. A reviewer can't override them.
- **May guests see a rough location?** They see none. A nest whose sightings fell on both sides of a
  grid line would give its place away.
- **May guests see that two sightings are too far apart?** Yes, as they see every dispute and its
  reason. That says nothing of where either is. Hiding only the reason wouldn't hide it, since a guest
  can rule out the other three from the days, heights and grades.
- **Is every account trusted not to do harm?** Yes. Rejected sightings count toward the quotas and are
  never deleted, so a runaway upload can fill a site for good. Nothing records who completed or
  reopened a visit. There's no rate limit, so a guest who asks for hundreds of a full site's reports at
  once holds up everyone else for ten seconds or more.

## Rules that must always hold
1. Every sighting belongs to exactly one nest. None is ever lost, even if it contradicts the others.
2. A nest has at most one accepted sighting per visit.
3. A nest's decay never runs backward unless rebuilding was recorded.
4. A nest stays put: its accepted sightings agree on its location and height.
5. Reconnecting histories never alters what an observer wrote down.
6. A guest never sees an exact location. All that the service tells a guest about place is whether
   two sightings are within the site's distance limit of each other.
7. A vanished nest's true lifetime lies between the shortest and the longest that are reported, if its
   history and the complete visits are right.

## Other rules
- All accounts share one survey, and any of them may read every site.
- A site's name and tolerances can't be changed, since its histories were accepted under them.
- A visit's day can't be before 1900, or after today in Borneo (UTC+8).
- Any observer may complete or reopen a visit.
- A complete visit still takes sightings, so that a mistake can be put right.
- A nest's number belongs to its site. A sighting goes to the nest that bore that number at the
  nearest visit, before or after, and on a tie to the one entered first. A rejected sighting only
  counts if no other has the number, or if it's on the same visit and no other there has it. So a
  correction with the same visit and number goes to the nest of the sighting that it replaces, unless
  another nest has a sighting with those too.
- Of two sightings that contradict each other, the one that was accepted first stays accepted. If
  both are disputed and either would fit, it's the one from the earlier visit, or entered earlier.
- A cut or an exchange takes disputed and rejected sightings along with the accepted ones.
- A repair that would at most rename a nest is refused, as is a cut from a day with no visit.
- A nest that a repair leaves empty is deleted, and its id isn't used again.
- A lifetime is the number of days from the date a nest was built to the date it fell. A rejected
  sighting counts for nothing in it. A disputed one doesn't lengthen the shortest lifetime, but the
  nest isn't taken to be absent until after it.
- Suggestions look at the earliest dispute of each nest, and give up to three remedies. They only
  pair a sighting with a nest that was overlooked on at most one complete visit in between. Only the five
  closest such nests are tried, even if none of them would do and a sixth would.
- A remedy isn't suggested if it would pass a quota.
- Two crossed histories that contradict nothing get no suggestion, but can still be exchanged.
- Given both `status` and `number`, the list of nests looks for one sighting that has both.
- A height is from 0 to 120 m, with at most two decimal places. A nest's number is a whole number.
- An account's role never changes, and an account is never deleted. To end its access, revoke its
  token. The first admin's ADMIN_TOKEN can only be changed in the settings.
