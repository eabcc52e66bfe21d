# Reviews

## 2027-01-09, of 43dea6d

Two bugs, both small. I found no lost data, broken history, leaked location or panic.

Unless an example says otherwise, its site has the default limits, its visits are complete and on the
first of each month of 2026, and a sighting is `old`, 14 m high and at one place.

### Bugs

**1. With unevenly spaced visits, the nest that was seen on the visit just before isn't suggested.**

- Input: visits on 2025-12-01, and on 1 January, 1, 8, 15 and 22 April and 1 August 2026. #7 is seen on
  1 January and 22 April. #12 is seen on 1, 8 and 15 April. Get the suggestions.
- Right: `renumbered`, to join #12's nest to #7's, and then `returned`. NOTES.md says that the five
  closest nests that were overlooked on at most one complete visit in between are tried. #7's is the only
  other nest, and no visit lies between 1 January and 1 April. Posted by hand, the join is made, and gives
  one lifetime of 111 to 243 days with no gap. It's also suggested if #7's second sighting is left out, or
  if that visit is on 22 July.
- Seen: only `returned`, to cut #7's nest. A reviewer who knows that #7 stood all along leaves it uncut,
  as README.md says to. The nest is then counted twice, and the extra lifetime, 14 to 111 days, has no
  flag. (After the cut, the joins are suggested.)
- Disputes lose a remedy too. On the same visits, #7 is seen on 1 January and 22 April, and #8 is seen
  200 m north on 1 January. On 1 April, #7's nest is entered as #8. Moving that sighting to #7's nest
  should be the first remedy, and is if 22 April's sighting is left out. With it, only a cut and a
  rejection are offered.

**2. A guest's search with a bad `after` gets 403, not 400.** This harms nobody.

- Input: `GET /sites/1/nests?latitude=-2.3&longitude=113.9&after=x`, as a guest.
- Right: 400, which other roles get. NOTES.md says "A guest's search gets 400 or 404 where anyone's would".
- Seen: 403.

### For the owner to decide

These aren't counted as bugs. I saw each one, and each could hurt a user.

- **The first remedy can reject a good sighting.** #7 and #8, which is 10 m north and 17 m high, are seen
  in February. In March #8's nest is entered as #7, and then the real #7 is. The first remedy rejects the
  real one as a double entry, and none moves the wrong one. After it, #8's nest lasted 0 to 59 days and not
  28 to 90, with no flag and no suggestion.
- **It can also undo a correction.** An observer enters 16 m, and then again with 14 m, but can't reject the
  old entry or say which is right. The first remedy rejects the 14 m.
- **A slip that's repaired early captures the real sighting.** In the first example, move the wrong #7 with
  `was_slip` before the real one is entered. The real one then goes to #8's nest too, where it's
  disputed, and the first remedy rejects it.
- **A late entry can ignore a cut.** #7 is seen in February, March and June, and cut from April. April's #7,
  entered afterward, is accepted in the old nest, whose shortest lifetime goes from 28 days to 59.
- **A misspelled filter is ignored,** though a misspelled field in a body gets 400. `within=3` searches
  25 m, and `lat=…&lon=…` lists the whole site.
- **A repair between two pages can hide a match.** With `limit=1` and #1 to #3 at one point, join #3's nest
  to #1's after the first page. No page shows #3.
- **A guest can't search by place.** This is still the open question in NOTES.md. I agree with the 403.

These lifetimes are wrong, under rules that the owner has already settled. Nothing is suggested for any
of them, so having the suggestions reviewed doesn't catch them.

| What happened | What's reported |
|-|-|
| A nest is seen in February, overlooked twice, and renumbered in May | Two lifetimes, with no flag |
| #7 is used in February, and on a new nest 20 m away in April | One lifetime, with no flag |
| The same in February and May, with a rejected #7 in March | One lifetime, with no flag |
| Two nests 10 m apart swap numbers from March | Swapped lifetimes, with no flag |
| A nest is renumbered, and five closer nests that can't be joined to it vanished then too | Two lifetimes, with no flag |
| A nest whose only sighting is vouched is renumbered | Two lifetimes, the first with `has_vouched` |
| A fresh nest 45 m away takes an old one's number, and the first remedy, a vouch, is posted | One lifetime, with `has_vouched` |

### What I tried, and found right

- 200 random sites with uneven visits, each given 50 sightings or repairs, against a separate checker of
  observations, statuses, lifetimes, gaps and paged searches. Posting random remedies always worked,
  settled as much as they said, and came to an end.
- A stranger and each role on most routes, another site's ids, and odd names, dates, numbers and queries.
- Twelve callers entering, repairing and reading one site at once, and one idempotency key sent 30 times
  at once.
- Killing the server during 500 uploads, and sending them all again by key. Each was stored once.
- Six sites of 49,000 to 50,000 sightings, in other shapes than test/largest.py's. Suggestions took up to
  3.4 s, and any other single request under 0.2 s. 500 uploads, 100 at a time, were all taken.

## 2027-01-09, second review, of 9925227

Two more bugs, both small. I found no lost data, leaked location or panic. The code hasn't changed since
the review above, so its two bugs stand. The examples have the same defaults as its do.

### Bugs

**1. README.md's way to mark an earlier slip can fail, and can leave a false nest behind.**

It says "To mark one that was repaired earlier, move it to a new nest, and then back with `was_slip`".
A suggested repair never has the mark, so a reviewer who posts one as it is relies on this. Each refusal
below follows the rules for repairs, but README.md makes no exception for them.

- Input: in February, #7 is seen, and #8 is `recent` and 200 m north. In March #8's nest is entered as #7.
  Post the first remedy, which moves it to #8's. In April #8 is `recent`, and so is disputed. Then move
  March's to a new nest, and back with `was_slip`.
- Right: March's is in #8's nest and marked, and nothing else has changed.
- Seen: the first move is made, and April's is accepted. The move back gets 409 `decay_reversed`. March's
  is left in a nest of its own, with a lifetime of 0 to 59 days. The dispute is gone, nothing is flagged
  and nothing is suggested. If March's was entered a second time instead, it's 409 `same_visit`.
- A sighting that's alone in its nest can't take the first step. #7 is seen in February. In March a new
  nest 200 m north is entered as #7, and then the real #7 is. Post the first remedy, which moves the
  stray to a new nest. Moving it to a new nest again gets 409 `changes_nothing`, so it stays unmarked, and
  April's and May's real #7 go to the stray's nest.
- Nor can a rebuilding that a later sighting relies on. That gets 409 `decay_reversed`.

**2. Rejecting the copy of a vouched rebuilding isn't always suggested first.** This is rare.

- Input: #7 is seen in February. In March it's `fresh`, rebuilt and 30 m high. Vouch for that, and enter it
  again. #8 is 30 m high, `old` in February and `recent` in April. Get the suggestions.
- Right: the copy's first remedy rejects it. NOTES.md says "If a disputed sighting has its visit and grade,
  and is within the limits of it, rejecting the copy is suggested first". (The ticket on vouching put the
  remedy that settles most first, so the owner may have meant that to win.)
- Seen: the first remedy moves the copy to #8's nest, and the rejection is second. Once it's posted, one
  observation counts as a rebuilding of both nests, and nothing more is suggested.

### For the owner to decide

These aren't counted as bugs. I saw each one, and each could hurt a user.

- **A slip to an unused number captures the nest that later gets it.** #7 is seen in February, and is entered
  as #12 in March, which is moved back with `was_slip`. A new nest, 15 m north and 16 m high, is the real #12
  from April to June. All of it goes to #7's nest. There's one lifetime of 120 to 181 days, with no flag or
  suggestion, where there should be 28 to 90 and 61 to 122. README.md gives the rule, but not this result.
- **A double entry can become a nest.** #7, and #8 200 m north, are seen in February. In March #8's nest is
  entered as #7, twice. The first remedies move one entry to #8's nest, and cut the copy off as a third nest,
  of 0 to 59 days, with no flag. Likewise if #7 is 20 m north in March, and is entered again at 28 m: the
  conflict is `too_far` from February's, and the first remedy gives the copy a nest.
- **A join is suggested while a visit is still being entered.** #7 is `fresh` in February. On March's open
  visit, #12 is entered first, `recent` and 15 m north, and joining it to #7 is suggested. If that's posted,
  the first remedy for the real #7, also `recent`, rejects it. Two nests end as one, with no flag.
- **A remedy is still made when its dispute is over.** March's #7 is entered at 16 m and then at 14 m. One
  reviewer rejects the 16 m. Another posts the first remedy from a list that was fetched before that, which
  rejects the 14 m. The lifetime goes from 28 to 90 days to 0 to 59, with no flag.
- **An exchange that's made twice undoes itself,** if the two nests are within the limits of each other.
  Both calls get 201. An `idempotency-key` only prevents that for a day, which README.md doesn't say: a
  retry after 23 hours changed nothing, and one after 25 swapped the histories back.
- **A full nest seems to vanish.** With daily visits, its 251st sighting gets 409 `over_quota`. Once that
  visit is complete, the nest is reported to have lasted 249 to 251 days, with no flag.

### What I tried, and found right

- 1,500 sites with two nests whose true histories were known, and one of six kinds of mix-up, entered
  forward, backward or shuffled. First remedies recovered 1,411, including all whose nests were 200 m
  apart. In each of the other 89, a vouch for the neighbor's sighting came first, as README.md warns.
- Upgrading 40 random sites from a build before marks and vouching (0e40233). Histories, logs and lifetimes
  were the same. Then the old build writing beside the new, and two new copies writing at once. The
  log accounted for every change of nest.
- Cutting the database's connections 90 times during 1,600 uploads to two copies, with retries by key.
  Each was stored once.
- One key used by another account, at another site, after a refusal, and after its token was replaced or
  revoked. A page's `next` used on other lists. Repeated and encoded filters, as a guest too. Exponents and
  tiny values in coordinates and heights.
- A database of 40 sites with 49,000 sightings each, before and after `analyze`. Searches took under 0.1 s,
  lifetimes under 0.2 s, and suggestions under 2 s.
