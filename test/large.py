#!/usr/bin/env python3
"""Runs the built program, $PROGRAM, on a large list, and checks its plans.

The tests' sizes are counted from a hidden seating that fills nearly every reader's slots, so there
is a way to start them all. Optional arguments give the numbers of readers and proposals.
"""
import itertools
import random
import sys

from program import readers_in, run

PARTS = ["subject", "layout", "offer", "sender"]
COUNTRIES = [f"c{n}" for n in range(12)]
reader_count, proposal_count = map(int, sys.argv[1:] or (100_000, 40))
rng = random.Random(1)

# Some countries are much rarer than others.
profiles = {
    f"r{n}": (COUNTRIES[int(rng.random() ** 2 * len(COUNTRIES))], rng.randrange(20))
    for n in range(reader_count)
}
resting = set(rng.sample(list(profiles), reader_count // 10))
proposals = [
    {
        "id": f"t{n}",
        "changes": rng.sample(PARTS, rng.choice([1, 1, 2, 2, 3])),
        "priority": rng.randrange(10),
        "groups": ["A", "B", "C"],
        "audience": [
            {"attribute": "country", "one_of": rng.sample(COUNTRIES, rng.choice([1, 3, 6, 12]))},
            {"attribute": "opens", "at_least": rng.choice([0, 0, 5, 15])},
        ],
    }
    for n in range(proposal_count)
]


def matches(profile, proposal):
    countries, opens = proposal["audience"]
    return profile[0] in countries["one_of"] and profile[1] >= opens["at_least"]


def harmless_tests(profile):
    chosen, changed = [], set()
    for proposal in rng.sample(proposals, len(proposals)):
        if matches(profile, proposal) and changed.isdisjoint(proposal["changes"]):
            chosen.append(proposal["id"])
            changed.update(proposal["changes"])
    return chosen


choices = {p: [harmless_tests(p) for _ in range(8)] for p in sorted(set(profiles.values()))}
hidden_sizes = {proposal["id"]: 0 for proposal in proposals}
for reader, profile in profiles.items():
    if reader not in resting:
        for test in rng.choice(choices[profile]):
            hidden_sizes[test] += 1


def count_postponed(load):
    for proposal in proposals:
        proposal["size"] = max(3, int(hidden_sizes[proposal["id"]] * load))
    done = run({
        "start": "2027-03-15",
        "seed": 7,
        "rest_days": 7,
        "parts": PARTS,
        "subscribers": [
            {"id": reader, "attributes": {"country": country, "opens": opens}}
            for reader, (country, opens) in profiles.items()
        ],
        "history": [{"id": "old", "ended": "2027-03-08", "readers": sorted(resting)}],
        "proposals": proposals,
    })
    print(f"at {load:.0%} of the hidden sizes: {done.seconds:.1f} s")

    started, postponed = [], 0
    for proposal, decision in zip(proposals, done.tests(), strict=True):
        if decision["status"] == "postponed":
            assert (decision["reason"] == "competition") == bool(decision["blocked_by"])
            postponed += 1
            continue
        sizes = [len(group["readers"]) for group in decision["groups"]]
        readers = set(readers_in(decision))
        assert len(readers) == sum(sizes) == proposal["size"] and max(sizes) - min(sizes) <= 1
        assert readers.isdisjoint(resting)
        assert all(matches(profiles[reader], proposal) for reader in readers)
        started.append((set(proposal["changes"]), readers))
    for (parts, readers), (other_parts, other_readers) in itertools.combinations(started, 2):
        assert parts.isdisjoint(other_parts) or readers.isdisjoint(other_readers)
    return postponed


assert count_postponed(load=0.99) == 0
assert count_postponed(load=1.5) > 0
