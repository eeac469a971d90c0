#!/usr/bin/env python3
"""Runs the built program, $PROGRAM, on audiences that list tens of thousands of values."""
import json
import os
import subprocess

READERS = 100_000


def readers_drawn(values, limit, listed):
    request = json.dumps({
        "start": "2027-03-15",
        "seed": 7,
        "rest_days": 7,
        "parts": [],
        "subscribers": [
            {"id": str(n), "attributes": {"customer": value}} for n, value in enumerate(values)
        ],
        "proposals": [{
            "id": "offer",
            "changes": [],
            "size": READERS // 2,
            "audience": [{"attribute": "customer", limit: listed}],
        }],
    })

    # This takes under a second, but minutes if each reader is compared with the whole list.
    output = subprocess.check_output([os.environ["PROGRAM"]], input=request.encode(), timeout=20)
    groups = json.loads(output)["tests"][0]["groups"]
    return sorted(int(reader) for group in groups for reader in group["readers"])


customers = list(range(READERS))
assert readers_drawn(customers, "none_of", customers[::2]) == customers[1::2]
