#!/usr/bin/env python3
"""Runs the built program, $PROGRAM, on requests whose lists are as long as the mailing list."""
from program import readers_in, run

READERS = 200_000
IDS = [str(n) for n in range(READERS)]


def plan_offer(customers=IDS, history=(), **proposal):
    """Plans one test that needs half of the readers."""
    request = {
        "start": "2027-03-15",
        "seed": 7,
        "rest_days": 7,
        "parts": [],
        "subscribers": [
            {"id": reader, "attributes": {"customer": customer}}
            for reader, customer in zip(IDS, customers)
        ],
        "history": history,
        "proposals": [{"id": "offer", "changes": [], "size": READERS // 2, **proposal}],
    }

    # This takes under a second, but far longer if each reader is compared with a whole list.
    return run(request, timeout=20)


def readers_drawn(*arguments, **named):
    """Returns the ids of that test's readers, in order."""
    [offer] = plan_offer(*arguments, **named).tests()
    return sorted(readers_in(offer), key=int)


SPELLINGS = [
    int,
    float,
    lambda n: n / 7,
    lambda n: f"customer-{n:012}",
    # Floats can't tell these apart, whether they differ in their digits or in their exponents.
    lambda n: 89490200001234567890 + n,
    lambda n: -(10**24) - n,
    lambda n: 10**60 + n * 10**20,
    lambda n: f"#0.1{n:030}",
    lambda n: f"#1.{n:025}e5",
    lambda n: f"#1e{400 + n}",
    lambda n: f"#1e-{400 + n}",
]
for spell in SPELLINGS:
    customers = [spell(n) for n in range(READERS)]
    for limit, expected in (("none_of", IDS[1::2]), ("one_of", IDS[::2])):
        audience = [{"attribute": "customer", limit: customers[::2]}]
        assert readers_drawn(customers, audience=audience) == expected

# Nor are numbers that are too large to compare tried one by one.
huge = [f"#1e{10**15 + n}" if n % 2 else n for n in range(READERS)]
for limit in ({"one_of": huge}, {"none_of": huge[1::2]}):
    assert readers_drawn(huge, audience=[{"attribute": "customer", **limit}]) == IDS[::2]

# Half of the customer numbers are text, and the list has only numbers.
mixed = [str(n) if n % 2 else n for n in range(READERS)]
numbers = {"attribute": "customer", "none_of": mixed[::2]}

# One text at its very end is enough.
audience = [{**numbers, "none_of": mixed[::2] + ["nobody"]}]
assert readers_drawn(mixed, audience=audience) == IDS[1::2]

# A range keeps the text out anyway.
audience = [{**numbers, "none_of": list(range(1, READERS, 2)), "at_least": 0}]
assert readers_drawn(mixed, audience=audience) == IDS[::2]

# Only the last subscriber would get past the list.
audience = [numbers, {"attribute": "customer", "one_of": mixed[::2] + IDS[-1:]}]
done = plan_offer(mixed, audience=audience)
message = f'''"offer" has a none_of that can't match "{IDS[-1]}", whose "customer" is text'''
assert (done.exit_code, done.output, done.error) == (1, "", f"readers: {message}\n")

one_long_test = [{"id": "old", "ended": "2027-03-14", "readers": IDS[::2]}]
many_tests = [{"id": reader, "ended": "2027-03-14", "readers": [reader]} for reader in IDS[::2]]
assert readers_drawn(history=one_long_test) == IDS[1::2]
assert readers_drawn(history=many_tests, groups=IDS[::2]) == IDS[1::2]
