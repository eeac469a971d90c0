#!/usr/bin/env python3
"""Has the built program, $PROGRAM, book tests around a year that's already booked.

An optional argument gives the number of readers.
"""
import sys
from datetime import date, timedelta

from program import readers_in, run

IDS = [f"r{n}" for n in range(int(sys.argv[1]) if sys.argv[1:] else 1_000_000)]
DAILY = range(1, 365)


def day(n):
    return str(date(2027, 3, 1) + timedelta(n))


# Each week's test has a tenth of the list, in turn.
WEEKLY_TESTS = [
    {"id": f"week{w}", "started": day(7 * w), "ended": day(7 * w + 6), "readers": IDS[w % 10 :: 10]}
    for w in range(52)
]


def book(later_starts, proposals, timeout=None):
    """Returns the plan's tests, and the seconds that they took."""
    done = run({
        "start": day(0),
        "later_starts": [day(n) for n in later_starts],
        "seed": 1,
        "rest_days": 7,
        "parts": ["subject"],
        "subscribers": [{"id": reader} for reader in IDS],
        "history": WEEKLY_TESTS,
        "proposals": [
            {"id": f"t{n}", "changes": ["subject"], "size": 1000, "days": 7, **proposal}
            for n, proposal in enumerate(proposals)
        ],
    }, timeout=timeout)
    print(f"{len(proposals)} tests and {len(later_starts)} later starts: {done.seconds:.1f} s")
    return done.tests(), done.seconds


# The limit goes by this machine's speed. Going through the history for each start takes 60 times as
# long as this does.
alone, seconds = book([], [{}])
limit = 5 * seconds + 5
assert alone[0]["start"] == day(0)
assert book(DAILY, [{}], limit)[0] == alone

# A test that wants everyone has to try every start.
[everyone], _ = book(DAILY, [{"size": len(IDS)}], limit)
assert everyone["status"] == "postponed" and everyone["on"] == day(364)
assert everyone["resting"] == len(WEEKLY_TESTS[-1]["readers"])

# Each day that gets a test is planned and audited.
spread, _ = book(DAILY, [{"not_before": day(7 * w)} for w in range(52)], limit)
for w, test in enumerate(spread):
    assert test["start"] == day(7 * w)
    tenths = {int(reader[1:]) % 10 for reader in readers_in(test)}
    assert tenths == set(range(10)) - {near % 10 for near in (w - 1, w, w + 1) if 0 <= near < 52}
