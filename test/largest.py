#!/usr/bin/env python3
"""Runs each route on sites that are as large as the quotas allow.

Each site is one function: its shape is in the decorator, and its checks are in the body.
"""
import datetime
import os
import subprocess
import time
from concurrent.futures import ThreadPoolExecutor

import harness

# ## Filling a site and calling it

# A shape is made of SQL expressions, in which `k` counts the site's nests from 1, and `n` counts a
# nest's sightings from 0. `day` is the number of a visit. Every visit is complete.
USUAL_SHAPE = {
    "visits": 5000,
    "day": "n",
    "number": "k",
    "status": "'accepted'",
    "height": 10,
    "was_rebuilt": "false",
    "latitude": -2.3,
    "longitude": 113.9,
}

FILL = """
insert into visit select {site}, date '2000-01-01' + n, true from generate_series(0, {visits} - 1) n;
insert into nest (site_id) select {site} from generate_series(1, {nests});
insert into sighting (site_id, nest_id, status, day, number, latitude, longitude, height_m, decay,
    was_rebuilt, observer_id)
  select {site}, id, {status}, date '2000-01-01' + ({day}), {number}, {latitude}, {longitude}, {height},
    'old', {was_rebuilt}, 1
  from (select id, row_number() over (order by id)::int as k from nest where site_id = {site}) as numbered,
    generate_series(0, {size} - 1) n;
"""

# This finds every sighting that's in the usual place.
EVERYWHERE = "latitude=-2.3&longitude=113.9&within_m=1000"

SITES = []


def shape(nests, size, **unusual):
    """Adds a site that has `nests` nests of `size` sightings each."""
    return lambda check: SITES.append((check, {**USUAL_SHAPE, **unusual, "nests": nests, "size": size}))


def run_sql(statements):
    subprocess.run(["psql", "-q", "-v", "ON_ERROR_STOP=1", os.environ["DATABASE_URL"], "-c", statements], check=True)


def date(day):
    return str(datetime.date(2000, 1, 1) + datetime.timedelta(days=day))


def sighting(number):
    location = {"latitude": -2.3, "longitude": 113.9}
    return {"visit": date(300), "number": number, "location": location, "height_m": 10, "decay": "old"}


class Site:
    def __init__(self, client, name, its_shape):
        self.client, self.name, self.nests = client, name, its_shape["nests"]
        id = client.call("POST", "/sites", {"name": name})["id"]
        self.path = f"/sites/{id}"
        run_sql(FILL.format(site=id, **its_shape))

    def timed(self, method, route, body=None):
        start = time.monotonic()
        reply = self.client.call(method, f"{self.path}/{route}", body)
        print(f"{time.monotonic() - start:6.2f} s  {self.name}: {method} {route} {body or ''}")
        return reply

    def items(self, route):
        return self.timed("GET", route)["items"]

    def repair(self, body):
        """Returns what it changed."""
        return self.timed("POST", "repairs", body)["changes"]

    def check_over_quota(self, route, body, quota):
        status, reply = self.client.send("POST", f"{self.path}/{route}", body)
        assert status == 409 and reply["code"] == "over_quota" and quota in reply["error"], reply

    def check_search_finds_all(self):
        assert self.timed("GET", f"nests?{EVERYWHERE}") == self.timed("GET", "nests")


# ## Nests that are confused with each other


def crossed_from(middle):
    """Nests are 10 m and 20 m high by turns, and from `middle` on, each has the other height."""
    return {
        "height": f"10 + 10 * ((k + (n >= {middle})::int) % 2)",
        "status": f"case when n >= {middle} then 'disputed' else 'accepted' end",
        "was_rebuilt": "true",
    }


def check_review(site, suspects, settles):
    """Reads each list and report, and posts the first remedy."""
    assert len(site.items("visits")) == 100
    assert len(site.items("nests")) == 50
    assert len(site.items("lifetimes")) == site.nests
    suggestions = site.items("suggestions")
    assert len(suggestions) == suspects
    remedy = suggestions[0]["remedies"][0]
    assert remedy["settles"] == settles, remedy
    assert site.repair(remedy["repair"])
    assert len(site.items("repairs")) == 1


@shape(nests=5000, size=10, **crossed_from(5))
def many_crossed_nests(site):
    """It's at each of a site's three quotas."""
    cut = {"kind": "cut", "nest_id": site.items("nests")[0]["id"], "from_visit": date(5)}
    site.check_over_quota("visits", {"day": date(5000)}, "visits_per_site")
    site.check_over_quota("sightings", sighting(1), "sightings_per_site")
    site.check_over_quota("repairs", cut, "nests_per_site")
    site.check_search_finds_all()
    assert site.items("nests?latitude=2.3&longitude=113.9") == []
    check_review(site, suspects=5000, settles=10)


@shape(nests=200, size=250, **crossed_from(125))
def long_crossed_nests(site):
    """Each nest is at its quota."""
    first, second = [nest["id"] for nest in site.items("nests?limit=2")]
    last = site.timed("GET", f"nests/{first}")["sightings"][-1]["id"]
    site.check_over_quota("repairs", {"kind": "move", "sighting_id": last, "to_nest_id": second}, "sightings_per_nest")
    site.check_search_finds_all()
    check_review(site, suspects=200, settles=250)


@shape(nests=400, size=125, day="k / 2 % 2 * 125 + n", height="10 + 10 * (k % 2)", was_rebuilt="true")
def renumbered_nests(site):
    """Half of the nests begin just as the others vanish, and any join would fill a nest."""
    site.check_search_finds_all()
    check_review(site, suspects=200, settles=0)


# ## A site that's nearly full


@shape(visits=4999, nests=4999, size="10 + (k <= 8)::int", number=1)
def nearly_full(site):
    """It has room for one more visit, one more nest and two more sightings."""
    site.check_search_finds_all()

    # Postgres plans a statement afresh only the first few times that a connection sends it.
    start = time.monotonic()
    for _ in range(40):
        assert len(site.client.call("GET", f"{site.path}/nests?{EVERYWHERE}&number=1")["items"]) == 50
    assert (time.monotonic() - start) / 40 < 1, "a search should take under a second"

    site.timed("POST", "visits", {"day": date(4999)})
    site.check_over_quota("visits", {"day": date(5000)}, "visits_per_site")
    site.timed("POST", "sightings", sighting(2))
    site.check_over_quota("sightings", sighting(3), "nests_per_site")
    site.timed("POST", "sightings", sighting(2))
    site.check_over_quota("sightings", sighting(2), "sightings_per_site")


# ## Gaps


def check_gaps(site, first_gap_ends):
    """Expects a cut to be suggested for every nest. Then exchanges two as a slip, and makes one cut."""
    lifetimes = site.items("lifetimes")
    assert [life["has_gap"] for life in lifetimes] == [True] * site.nests
    suggestions = site.items("suggestions")
    ids = [life["nest_id"] for life in lifetimes]
    cuts = [{"kind": "cut", "nest_id": id, "from_visit": date(first_gap_ends)} for id in ids]
    assert [each["remedies"] for each in suggestions] == [[{"repair": cut, "settles": 0}] for cut in cuts]

    site.repair({"kind": "exchange", "nest_id": ids[0], "other_nest_id": ids[1], "from_visit": date(1), "was_slip": True})
    first, *later = site.items("nests")[0]["sightings"]
    assert "was_slip" not in first and all(each["was_slip"] for each in later)
    site.repair(cuts[0])


@shape(nests=4999, size=10, day="case when n < 9 then n * 500 else 4990 end")
def many_gaps(site):
    """Each nest has a gap between every two sightings."""
    site.check_search_finds_all()
    check_gaps(site, first_gap_ends=500)

    # That cut took the last of the room for nests.
    assert site.items("suggestions") == []
    assert sum(life["has_gap"] for life in site.items("lifetimes")) == 4999


@shape(nests=200, size=250, day="case when n < 249 then n * 2 else 4990 end")
def late_gaps(site):
    """Each nest is overlooked on every other visit, but only has a gap before its last sighting."""
    site.check_search_finds_all()
    check_gaps(site, first_gap_ends=4990)


# ## Bad readings


@shape(
    nests=200,
    size=250,
    height="case when n = 0 then 40 else 10 end",
    status="case when n = 0 then 'accepted' when n % 10 = 9 then 'vouched' else 'disputed' end",
    was_rebuilt="true",
)
def bad_first_heights(site):
    """Each nest's first height is wrong, so 224 sightings are disputed, and the other 25 are vouched."""
    site.check_search_finds_all()
    assert [life["has_vouched"] for life in site.items("lifetimes")] == [True] * site.nests
    first = site.items("nests?status=vouched")[0]["sightings"][0]["id"]
    suggestions = site.items("suggestions")
    assert [each["remedies"][0]["settles"] for each in suggestions] == [224] * site.nests
    vouch = {"kind": "vouch", "sighting_id": first}
    assert vouch in [remedy["repair"] for remedy in suggestions[0]["remedies"]]
    assert len(site.repair(vouch)) == 225
    assert len(site.repair({"kind": "restore", "sighting_id": first})) == 1


# ## Searching a site that's spread out


@shape(nests=5000, size=10, latitude="-2.3 + k * 1e-4", longitude="113.9 + n * 1e-6")
def trail(site):
    """Its nests are 11 m apart along a trail, and no two sightings coincide."""
    middle = "nests?latitude=-2.05&longitude=113.9"  # where nest 2,500 is
    within_25_m = site.items(middle)
    within_1000_m = site.client.all_pages(f"{site.path}/{middle}&within_m=1000")
    for nests, reach in [(within_25_m, 2), (within_1000_m, 89)]:
        assert [nest["sightings"][0]["number"] for nest in nests] == list(range(2500 - reach, 2501 + reach))


# ## Double entries


def entered_twice_from(n):
    """Sighting `n` and the next share the nest's last visit. Half of the other nests lack that visit,
    so either entry can be moved to those."""
    return {
        "day": f"case when n < {n} then n else {n} + k % 2 end",
        "status": f"case when n > {n} then 'disputed' else 'accepted' end",
    }


def check_double_entries(site):
    suggestions = site.items("suggestions")
    assert [each["conflict"]["reason"] for each in suggestions] == ["same_visit"] * site.nests
    for each in suggestions:
        assert [remedy["repair"]["kind"] for remedy in each["remedies"]] == ["reject", "move", "move"], each
    for kind in ["mark", "unmark"]:
        assert site.repair({"kind": kind, "sighting_id": suggestions[0]["sighting_id"]}) == []


@shape(nests=5000, size=10, **entered_twice_from(8))
def many_double_entries(site):
    check_double_entries(site)


@shape(nests=200, size=249, **entered_twice_from(247))
def double_entries_in_long_nests(site):
    """Each nest has room for one more sighting."""
    check_double_entries(site)


# All are filled before any is checked, so that each statement has to pick its site out of a large table.
with harness.server() as client, ThreadPoolExecutor(4) as pool:
    filling = {check: pool.submit(Site, client, check.__name__, its_shape) for check, its_shape in SITES}
    filled = {check: future.result() for check, future in filling.items()}
    run_sql("analyze visit, nest, sighting")
    for check, site in filled.items():
        check(site)
