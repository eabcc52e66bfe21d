# Reviews

## 2027-01-09, of 43dea6d

Two bugs, both small. I found no lost data, broken history, leaked location or panic.

Unless an example says otherwise, its site has the default limits, its visits are complete and on the
first of each month of 2026, and a sighting is `old`, 14 m high and at one place.

### Bugs

**1. With unevenly spaced visits, the nest that was seen on the visit just before isn't suggested.**

- Input: visits on 2025-12-01, and on 1 January, 1, 8, 15 and 22 April and 1 August 2026. #7 is seen on
  1 January and 22 April. #12 is seen on 1, 8 and 15 April. Get the suggestions.
- Right: `renumbered`, to join #12's nest to #7's, and then `returned`. NOTES.md says that the five
  closest nests that were overlooked on at most one complete visit in between are tried. #7's is the only
  other nest, and no visit lies between 1 January and 1 April. Posted by hand, the join is made, and gives
  one lifetime of 111 to 243 days with no gap. It's also suggested if #7's second sighting is left out, or
  if that visit is on 22 July.
- Seen: only `returned`, to cut #7's nest. A reviewer who knows that #7 stood all along leaves it uncut,
  as README.md says to. The nest is then counted twice, and the extra lifetime, 14 to 111 days, has no
  flag. (After the cut, the joins are suggested.)
- Disputes lose a remedy too. On the same visits, #7 is seen on 1 January and 22 April, and #8 is seen
  200 m north on 1 January. On 1 April, #7's nest is entered as #8. Moving that sighting to #7's nest
  should be the first remedy, and is if 22 April's sighting is left out. With it, only a cut and a
  rejection are offered.

**2. A guest's search with a bad `after` gets 403, not 400.** This harms nobody.

- Input: `GET /sites/1/nests?latitude=-2.3&longitude=113.9&after=x`, as a guest.
- Right: 400, which other roles get. NOTES.md says "A guest's search gets 400 or 404 where anyone's would".
- Seen: 403.

### For the owner to decide

These aren't counted as bugs. I saw each one, and each could hurt a user.

- **The first remedy can reject a good sighting.** #7 and #8, which is 10 m north and 17 m high, are seen
  in February. In March #8's nest is entered as #7, and then the real #7 is. The first remedy rejects the
  real one as a double entry, and none moves the wrong one. After it, #8's nest lasted 0 to 59 days and not
  28 to 90, with no flag and no suggestion.
- **It can also undo a correction.** An observer enters 16 m, and then again with 14 m, but can't reject the
  old entry or say which is right. The first remedy rejects the 14 m.
- **A slip that's repaired early captures the real sighting.** In the first example, move the wrong #7 with
  `was_slip` before the real one is entered. The real one then goes to #8's nest too, where it's
  disputed, and the first remedy rejects it.
- **A late entry can ignore a cut.** #7 is seen in February, March and June, and cut from April. April's #7,
  entered afterward, is accepted in the old nest, whose shortest lifetime goes from 28 days to 59.
- **A misspelled filter is ignored,** though a misspelled field in a body gets 400. `within=3` searches
  25 m, and `lat=…&lon=…` lists the whole site.
- **A repair between two pages can hide a match.** With `limit=1` and #1 to #3 at one point, join #3's nest
  to #1's after the first page. No page shows #3.
- **A guest can't search by place.** This is still the open question in NOTES.md. I agree with the 403.

These lifetimes are wrong, under rules that the owner has already settled. Nothing is suggested for any
of them, so having the suggestions reviewed doesn't catch them.

| What happened | What's reported |
|-|-|
| A nest is seen in February, overlooked twice, and renumbered in May | Two lifetimes, with no flag |
| #7 is used in February, and on a new nest 20 m away in April | One lifetime, with no flag |
| The same in February and May, with a rejected #7 in March | One lifetime, with no flag |
| Two nests 10 m apart swap numbers from March | Swapped lifetimes, with no flag |
| A nest is renumbered, and five closer nests that can't be joined to it vanished then too | Two lifetimes, with no flag |
| A nest whose only sighting is vouched is renumbered | Two lifetimes, the first with `has_vouched` |
| A fresh nest 45 m away takes an old one's number, and the first remedy, a vouch, is posted | One lifetime, with `has_vouched` |

### What I tried, and found right

- 200 random sites with uneven visits, each given 50 sightings or repairs, against a separate checker of
  observations, statuses, lifetimes, gaps and paged searches. Posting random remedies always worked,
  settled as much as they said, and came to an end.
- A stranger and each role on most routes, another site's ids, and odd names, dates, numbers and queries.
- Twelve callers entering, repairing and reading one site at once, and one idempotency key sent 30 times
  at once.
- Killing the server during 500 uploads, and sending them all again by key. Each was stored once.
- Six sites of 49,000 to 50,000 sightings, in other shapes than test/largest.py's. Suggestions took up to
  3.4 s, and any other single request under 0.2 s. 500 uploads, 100 at a time, were all taken.
