#!/usr/bin/env python3
"""Runs each route on sites that are as large as the quotas allow, with every nest in one tree."""
import datetime
import os
import subprocess
import time

import harness

# Site 1 has the most nests, and site 2 the longest. Site 3 has nests that any join would fill.
# The later half of each nest of the first two is disputed, as it's too high.
# Site 4 has room for one more visit, one more nest and two more sightings.
# In site 5 each nest has a gap between every two sightings, and in site 6 only before its last.
# In site 7 each nest's first height is wrong, so the rest are disputed, but for a vouched tenth.
# Site 8 alone is spread out. Its nests are 11 m apart along a trail, and no two sightings coincide.
# Site 9 has the most nests and site 10 the longest, each with two entries on its last visit. Half of the
# other nests lack that visit, so either entry can be moved to those.
FILL = """
insert into visit select site.id, date '2000-01-01' + n, true from site, generate_series(0, 4999) n
  where (site.id, n) <> (4, 4999);
insert into nest (site_id) select 1 from generate_series(1, 5000);
insert into nest (site_id) select 2 from generate_series(1, 200);
insert into nest (site_id) select 3 from generate_series(1, 400);
insert into sighting (site_id, nest_id, status, day, number, latitude, longitude, height_m, decay,
    was_rebuilt, observer_id)
  select site_id, id, case when is_high then 'disputed' else 'accepted' end,
    date '2000-01-01' + start + n, id, -2.3, 113.9, 10 + 10 * ((id + is_high::int) % 2), 'old', true, 1
  from nest
    join (values (1, 10), (2, 250), (3, 125)) as shape (site_id, size) using (site_id),
    generate_series(0, size - 1) n,
    lateral (select site_id < 3 and n >= size / 2 as is_high,
      case when site_id = 3 then (id / 2 % 2 * 125)::int else 0 end as start) as plan;
insert into nest (site_id) select 4 from generate_series(1, 4999);
insert into sighting (site_id, nest_id, status, day, number, latitude, longitude, height_m, decay,
    was_rebuilt, observer_id)
  select 4, 5601 + n % 4999, 'accepted', date '2000-01-01' + n / 4999, 1, -2.3, 113.9, 10, 'old', false, 1
  from generate_series(0, 49997) n;
insert into nest (site_id) select 5 from generate_series(1, 4999);
insert into nest (site_id) select 6 from generate_series(1, 200);
insert into sighting (site_id, nest_id, status, day, number, latitude, longitude, height_m, decay,
    was_rebuilt, observer_id)
  select site_id, id, 'accepted', date '2000-01-01' + case when n < size - 1 then n * step else 4990 end,
    id, -2.3, 113.9, 10, 'old', false, 1
  from nest join (values (5, 10, 500), (6, 250, 2)) as shape (site_id, size, step) using (site_id),
    generate_series(0, size - 1) n;
insert into nest (site_id) select 7 from generate_series(1, 200);
insert into sighting (site_id, nest_id, status, day, number, latitude, longitude, height_m, decay,
    was_rebuilt, observer_id)
  select 7, id, case when n = 0 then 'accepted' when n % 10 = 9 then 'vouched' else 'disputed' end,
    date '2000-01-01' + n, id, -2.3, 113.9, case when n = 0 then 40 else 10 end, 'old', true, 1
  from nest, generate_series(0, 249) n where site_id = 7;
insert into nest (site_id) select 8 from generate_series(1, 5000);
insert into sighting (site_id, nest_id, status, day, number, latitude, longitude, height_m, decay,
    was_rebuilt, observer_id)
  select 8, id, 'accepted', date '2000-01-01' + n, number, -2.3 + number * 1e-4, 113.9 + n * 1e-6, 10,
    'old', false, 1
  from (select id, row_number() over (order by id) as number from nest where site_id = 8) as numbered,
    generate_series(0, 9) n;
insert into nest (site_id) select 9 from generate_series(1, 5000);
insert into nest (site_id) select 10 from generate_series(1, 200);
insert into sighting (site_id, nest_id, status, day, number, latitude, longitude, height_m, decay,
    was_rebuilt, observer_id)
  select site_id, id, case when n = size - 1 then 'disputed' else 'accepted' end,
    date '2000-01-01' + case when n < size - 2 then n else size - 2 + (id % 2)::int end,
    id, -2.3, 113.9, 10, 'old', false, 1
  from nest join (values (9, 10), (10, 249)) as shape (site_id, size) using (site_id),
    generate_series(0, size - 1) n;
analyze visit, nest, sighting;
"""


def date(day):
    return str(datetime.date(2000, 1, 1) + datetime.timedelta(days=day))


def sighting(number):
    location = {"latitude": -2.3, "longitude": 113.9}
    return {"visit": date(300), "number": number, "location": location, "height_m": 10, "decay": "old"}


with harness.server() as client:

    def timed(method, path, body=None):
        start = time.monotonic()
        reply = client.call(method, path, body)
        print(f"{time.monotonic() - start:6.2f} s  {method} {path} {body or ''}")
        return reply

    def over_quota(path, body, quota):
        status, reply = client.send("POST", path, body)
        assert status == 409 and reply["code"] == "over_quota" and quota in reply["error"], reply

    for name in [
        "many", "long", "joinable", "nearly full", "many gaps", "late gaps", "bad readings", "trail",
        "many doubles", "long doubles",
    ]:
        client.call("POST", "/sites", {"name": name})
    subprocess.run(["psql", "-q", "-v", "ON_ERROR_STOP=1", os.environ["DATABASE_URL"], "-c", FILL], check=True)

    over_quota("/sites/1/visits", {"day": date(5000)}, "visits_per_site")
    over_quota("/sites/1/sightings", sighting(1), "sightings_per_site")
    over_quota("/sites/1/repairs", {"kind": "cut", "nest_id": 1, "from_visit": date(5)}, "nests_per_site")
    last = timed("GET", "/sites/2/nests/5001")["sightings"][-1]["id"]
    over_quota("/sites/2/repairs", {"kind": "move", "sighting_id": last, "to_nest_id": 5002}, "sightings_per_nest")

    # Each of these searches finds every sighting of its site.
    everywhere = "latitude=-2.3&longitude=113.9&within_m=1000"
    for site in range(1, 8):
        assert timed("GET", f"/sites/{site}/nests?{everywhere}") == timed("GET", f"/sites/{site}/nests")
    assert timed("GET", "/sites/1/nests?latitude=2.3&longitude=113.9")["items"] == []

    # Postgres plans a statement afresh only the first few times that a connection sends it.
    start = time.monotonic()
    for _ in range(40):
        assert len(client.call("GET", f"/sites/4/nests?{everywhere}&number=1")["items"]) == 50
    assert (time.monotonic() - start) / 40 < 1, "a search should take under a second"

    middle = "/sites/8/nests?latitude=-2.05&longitude=113.9"
    for nests, reach in [(timed("GET", middle)["items"], 2), (client.all_pages(f"{middle}&within_m=1000"), 89)]:
        assert [nest["sightings"][0]["number"] for nest in nests] == list(range(2500 - reach, 2501 + reach))

    timed("POST", "/sites/4/visits", {"day": date(4999)})
    over_quota("/sites/4/visits", {"day": date(5000)}, "visits_per_site")
    timed("POST", "/sites/4/sightings", sighting(2))
    over_quota("/sites/4/sightings", sighting(3), "nests_per_site")
    timed("POST", "/sites/4/sightings", sighting(2))
    over_quota("/sites/4/sightings", sighting(2), "sightings_per_site")

    for site, nests, suspects, settles in [(1, 5000, 5000, 10), (2, 200, 200, 250), (3, 400, 200, 0)]:
        assert len(timed("GET", f"/sites/{site}/visits")["items"]) == 100
        assert len(timed("GET", f"/sites/{site}/nests")["items"]) == 50
        assert len(timed("GET", f"/sites/{site}/lifetimes")["items"]) == nests
        suggestions = timed("GET", f"/sites/{site}/suggestions")["items"]
        assert len(suggestions) == suspects
        remedy = suggestions[0]["remedies"][0]
        assert remedy["settles"] == settles, remedy
        assert timed("POST", f"/sites/{site}/repairs", remedy["repair"])["changes"]
        assert len(timed("GET", f"/sites/{site}/repairs")["items"]) == 1

    for site, nests, end in [(5, 4999, 500), (6, 200, 4990)]:
        lifetimes = timed("GET", f"/sites/{site}/lifetimes")["items"]
        assert [life["has_gap"] for life in lifetimes] == [True] * nests
        suggestions = timed("GET", f"/sites/{site}/suggestions")["items"]
        ids = [life["nest_id"] for life in lifetimes]
        cuts = [{"kind": "cut", "nest_id": id, "from_visit": date(end)} for id in ids]
        assert [each["remedies"] for each in suggestions] == [[{"repair": cut, "settles": 0}] for cut in cuts]

        slip = {"kind": "exchange", "nest_id": ids[0], "other_nest_id": ids[1], "from_visit": date(1), "was_slip": True}
        timed("POST", f"/sites/{site}/repairs", slip)
        first, *later = timed("GET", f"/sites/{site}/nests")["items"][0]["sightings"]
        assert "was_slip" not in first and all(each["was_slip"] for each in later)
        timed("POST", f"/sites/{site}/repairs", cuts[0])

    # That cut took the last of site 5's room for nests.
    assert timed("GET", "/sites/5/suggestions")["items"] == []
    assert sum(life["has_gap"] for life in timed("GET", "/sites/5/lifetimes")["items"]) == 4999

    assert [life["has_vouched"] for life in timed("GET", "/sites/7/lifetimes")["items"]] == [True] * 200
    first = timed("GET", "/sites/7/nests?status=vouched")["items"][0]["sightings"][0]["id"]
    suggestions = timed("GET", "/sites/7/suggestions")["items"]
    assert [each["remedies"][0]["settles"] for each in suggestions] == [224] * 200
    vouch = {"kind": "vouch", "sighting_id": first}
    assert vouch in [remedy["repair"] for remedy in suggestions[0]["remedies"]]
    assert len(timed("POST", "/sites/7/repairs", vouch)["changes"]) == 225
    assert len(timed("POST", "/sites/7/repairs", {"kind": "restore", "sighting_id": first})["changes"]) == 1

    for site, nests in [(9, 5000), (10, 200)]:
        suggestions = timed("GET", f"/sites/{site}/suggestions")["items"]
        assert [each["conflict"]["reason"] for each in suggestions] == ["same_visit"] * nests
        for each in suggestions:
            assert [remedy["repair"]["kind"] for remedy in each["remedies"]] == ["reject", "move", "move"], each
        for kind in ["mark", "unmark"]:
            marking = {"kind": kind, "sighting_id": suggestions[0]["sighting_id"]}
            assert timed("POST", f"/sites/{site}/repairs", marking)["changes"] == []
