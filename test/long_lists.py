#!/usr/bin/env python3
"""Runs the built program, $PROGRAM, on requests whose lists are as long as the mailing list."""
import json
import os
import subprocess

READERS = 200_000
IDS = [str(n) for n in range(READERS)]


def readers_drawn(customers=IDS, history=(), **proposal):
    """Plans one test that needs half of the readers, and returns their ids in order."""
    request = json.dumps({
        "start": "2027-03-15",
        "seed": 7,
        "rest_days": 7,
        "parts": [],
        "subscribers": [
            {"id": reader, "attributes": {"customer": customer}}
            for reader, customer in zip(IDS, customers)
        ],
        "history": history,
        "proposals": [{"id": "offer", "changes": [], "size": READERS // 2, **proposal}],
    })

    # This takes under a second, but far longer if each reader is compared with a whole list.
    output = subprocess.check_output([os.environ["PROGRAM"]], input=request.encode(), timeout=20)
    groups = json.loads(output)["tests"][0]["groups"]
    return sorted((reader for group in groups for reader in group["readers"]), key=int)


for spell in (int, float, lambda n: n / 7, lambda n: f"customer-{n:012}"):
    customers = [spell(n) for n in range(READERS)]
    for limit, expected in (("none_of", IDS[1::2]), ("one_of", IDS[::2])):
        audience = [{"attribute": "customer", limit: customers[::2]}]
        assert readers_drawn(customers, audience=audience) == expected

one_long_test = [{"id": "old", "ended": "2027-03-14", "readers": IDS[::2]}]
many_tests = [{"id": reader, "ended": "2027-03-14", "readers": [reader]} for reader in IDS[::2]]
assert readers_drawn(history=one_long_test) == IDS[1::2]
assert readers_drawn(history=many_tests, groups=IDS[::2]) == IDS[1::2]
