#!/usr/bin/env python3
"""Surveys a made-up forest whose true histories are known, with observers who confuse its nests.

The sightings go to two copies of the server at once. A reviewer then takes the first suggestion
until none is left. That has to recover the true histories, and bound each true lifetime.
"""
import datetime
import itertools
import random
from concurrent.futures import ThreadPoolExecutor

import harness

GRADES = ["fresh", "recent", "old", "very_old"]
METERS_PER_DEGREE = 111_195
VISITS = range(0, 540, 30)
rng = random.Random(1)
numbers = itertools.count(1)


def date(day):
    return str(datetime.date(2024, 1, 1) + datetime.timedelta(days=day))


class Nest:
    def __init__(self, north, height, built):
        self.north, self.height, self.built = north, height, built
        self.fell = built + rng.randrange(130, 300)
        self.visits = [day for day in VISITS if built <= day <= self.fell]
        self.numbers = dict.fromkeys(self.visits, next(numbers))

    def sighting(self, day):
        return {
            "visit": date(day),
            "number": self.numbers[day],
            "location": {
                "latitude": -2.3 + (self.north + rng.uniform(-5, 5)) / METERS_PER_DEGREE,
                "longitude": 113.9 + rng.uniform(-5, 5) / METERS_PER_DEGREE,
            },
            "height_m": round(self.height + rng.uniform(-1.5, 1.5), 1),
            "decay": GRADES[4 * (day - self.built) // (self.fell - self.built + 1)],
        }


def grove(north, mistake):
    """Returns two neighboring nests, which the observers get wrong in the given way."""
    a = Nest(north, 12, built=rng.randrange(-20, 60))
    if mistake == "number reused":
        b = Nest(north + 5, 22, built=a.fell + 1)
        b.numbers = dict.fromkeys(b.visits, a.numbers[a.visits[0]])
        return [a, b]

    b = Nest(north + 8, 22, built=a.built)
    shared = [day for day in a.visits if day in b.visits]
    if mistake == "renumbered":
        a.numbers.update(dict.fromkeys(a.visits[2:], next(numbers)))
    elif mistake == "swapped":
        first, second = a.numbers[shared[0]], b.numbers[shared[0]]
        a.numbers.update(dict.fromkeys(a.visits[2:], second))
        b.numbers.update(dict.fromkeys(b.visits[2:], first))
    elif mistake == "swapped once":
        day = shared[1]
        a.numbers[day], b.numbers[day] = b.numbers[day], a.numbers[day]
    return [a, b]


mistakes = ["none", "renumbered", "swapped", "swapped once", "number reused"] * 8
nests = [nest for index, mistake in enumerate(mistakes) for nest in grove(100 * index, mistake)]

with harness.server(0) as first, harness.server(1) as second, ThreadPoolExecutor(8) as pool:
    first.call("POST", "/sites", {"name": "Ridge"})
    entered, truth = {}, {}
    for day in VISITS:
        first.call("POST", "/sites/1/visits", {"day": date(day)})
        standing = [nest for nest in nests if day in nest.visits]
        bodies = [nest.sighting(day) for nest in standing]
        replies = pool.map(
            lambda client, body: client.call("POST", "/sites/1/sightings", body),
            itertools.cycle([first, second]),
            bodies,
        )
        for nest, body, reply in zip(standing, bodies, replies):
            entered[reply["id"]], truth[reply["id"]] = body, nest
        first.call("PATCH", f"/sites/1/visits/{date(day)}", {"is_complete": True})

    # Two reviewers race to make each repair, and only one may succeed.
    repairs = 0
    while suggestions := first.call("GET", "/sites/1/suggestions")["items"]:
        repair = suggestions[0]["remedies"][0]["repair"]
        replies = pool.map(lambda each: each.send("POST", "/sites/1/repairs", repair), [first, second])
        assert sorted(status for status, _ in replies) in ([201, 404], [201, 409]), repair
        repairs += 1
        assert repairs <= 2 * len(mistakes), "the suggestions don't end"

    found = {}
    for nest in second.all_pages("/sites/1/nests"):
        (found[nest["id"]],) = {truth[sighting["id"]] for sighting in nest["sightings"]}
        for sighting in nest["sightings"]:
            assert sighting["status"] == "accepted", sighting
            assert entered.pop(sighting["id"]).items() <= sighting.items(), sighting
    assert not entered and len(found) == len(nests)

    lifetimes = second.call("GET", "/sites/1/lifetimes")["items"]
    assert len(lifetimes) == sum(nest.fell < VISITS[-1] for nest in nests)
    for life in lifetimes:
        nest = found[life["nest_id"]]
        assert 0 <= nest.fell - nest.built - life["shortest_days"] < 60, life
        if nest.built <= VISITS[0]:
            assert life["longest_days"] is None, life
        else:
            assert 0 <= life["longest_days"] - (nest.fell - nest.built) <= 60, life

print(f"{repairs} repairs untangled {len(nests)} nests")
