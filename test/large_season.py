#!/usr/bin/env python3
"""Has the built program, $PROGRAM, book 40 proposals over 13 weeks, and checks the seasons.

Optional arguments give the numbers of readers, proposals and weekly starts.
"""
import itertools
import random
import sys
from datetime import date, timedelta

from program import readers_in, run

PARTS = ["subject", "layout", "offer", "sender"]
COUNTRIES = [f"c{n}" for n in range(12)]
REST_DAYS = 7
reader_count, proposal_count, weeks = map(int, sys.argv[1:] or (100_000, 40, 13))
rng = random.Random(1)
starts = [date(2027, 3, 1) + timedelta(weeks=week) for week in range(weeks)]

# Some countries are much rarer than others.
country_of = {
    f"r{n}": COUNTRIES[int(rng.random() ** 2 * len(COUNTRIES))] for n in range(reader_count)
}
history = [
    {"id": "old", "ended": ended, "readers": rng.sample(list(country_of), reader_count // 10)}
    for ended in ("2027-02-24", "2027-03-10")
]
proposals, audiences = [], {}
for n in range(proposal_count):
    countries = rng.sample(COUNTRIES, rng.choice([1, 3, 6, 12]))
    audiences[f"t{n}"] = {reader for reader, country in country_of.items() if country in countries}
    proposals.append({
        "id": f"t{n}",
        "changes": rng.sample(PARTS, rng.choice([1, 1, 2, 2, 3])),
        "priority": rng.randrange(10),
        "audience": [{"attribute": "country", "one_of": countries}],
        "days": rng.choice([3, 7, 7, 14, 21]),
        "not_before": str(rng.choice([starts[0], starts[0], rng.choice(starts)])),
    })


def has_rested(ended, start):
    return (date.fromisoformat(start) - date.fromisoformat(ended)).days - 1 >= REST_DAYS


def ruled_out(start, days):
    end = str(date.fromisoformat(start) + timedelta(days - 1))
    return set().union(*(
        past["readers"]
        for past in history
        if not has_rested(past["ended"], start)
        and not ("started" in past and has_rested(end, past["started"]))
    ))


def book(share):
    """Each test asks for up to this share of its audience. Returns the started tests."""
    for proposal in proposals:
        proposal["size"] = max(2, int(len(audiences[proposal["id"]]) * share * rng.uniform(0.3, 1)))
    done = run({
        "start": str(starts[0]),
        "later_starts": [str(day) for day in starts[1:]],
        "seed": 7,
        "rest_days": REST_DAYS,
        "parts": PARTS,
        "subscribers": [
            {"id": reader, "attributes": {"country": country}}
            for reader, country in country_of.items()
        ],
        "history": history,
        "proposals": proposals,
    })
    print(f"with up to {share:.0%} of each audience: {done.seconds:.1f} s")

    started = []
    for proposal, test in zip(proposals, done.tests(), strict=True):
        suitable = [str(day) for day in starts if str(day) >= proposal["not_before"]]
        told = test.get("waited", test)
        if "on" in told:
            resting = audiences[test["id"]] & ruled_out(told["on"], proposal["days"])
            assert told["resting"] == len(resting)
        if test["status"] == "postponed":
            assert test["on"] == suitable[-1]
            continue
        missed = suitable[: suitable.index(test["start"])]
        assert test.get("waited", {}).get("on") == max(missed, default=None)
        length = date.fromisoformat(test["end"]) - date.fromisoformat(test["start"])
        assert length.days + 1 == proposal["days"]
        readers = set(readers_in(test))
        assert len(readers) == proposal["size"] and readers <= audiences[test["id"]]
        assert readers.isdisjoint(ruled_out(test["start"], proposal["days"]))
        started.append({**test, "readers": readers, "changes": set(proposal["changes"])})

    for a, b in itertools.combinations(sorted(started, key=lambda test: test["start"]), 2):
        if a["start"] == b["start"]:
            may_share = a["changes"].isdisjoint(b["changes"])
        else:
            may_share = has_rested(a["end"], b["start"])
        assert may_share or a["readers"].isdisjoint(b["readers"])
    return started


roomy = book(share=0.02)
assert len(roomy) == proposal_count and not any("waited" in test for test in roomy)

crowded = book(share=0.8)
assert len(crowded) < proposal_count and any("waited" in test for test in crowded)

# The same proposals are made again, around the crowded season's tests.
history += [
    {
        "id": test["id"],
        "started": test["start"],
        "ended": test["end"],
        "readers": sorted(test["readers"]),
    }
    for test in crowded
]
carried = book(share=0.1)
assert any(
    past["started"] > test["end"] and not test["readers"].isdisjoint(past["readers"])
    for test in carried
    for past in history[2:]
)
