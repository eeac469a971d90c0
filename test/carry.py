#!/usr/bin/env python3
"""Runs the built program, $PROGRAM, on README.md's season, and carries it into the next request."""
import json
import pathlib

from program import readers_in, run

request = json.loads((pathlib.Path(__file__).parent / "../examples/season.json").read_text())
assert run(request, "--summary").lines() == [
    "short starts with 4 readers (A: 2, B: 2), from 2027-03-01 to 2027-03-07.",
    "emoji starts with 4 readers (A: 2, B: 2), from 2027-03-15 to 2027-03-21. On 2027-03-08 it needs"
    " 4 readers, but could get 2, because short runs from 2027-03-01 to 2027-03-07 and holds 4 of"
    " its audience.",
    "easter starts with 2 readers (A: 1, B: 1), from 2027-03-22 to 2027-03-26.",
    "win-back is postponed. On 2027-03-29 it needs 9 readers, but its audience has only 6.",
]

request["history"] = request.get("history", []) + [
    {
        "id": test["id"],
        "started": test["start"],
        "ended": test["end"],
        "readers": readers_in(test),
    }
    for test in run(request).tests()
    if test["status"] == "started"
]

# Easter's two readers rest until the end of April 2.
request["start"], request["later_starts"] = "2027-04-02", ["2027-04-03"]
request["proposals"] = [{"id": "all", "changes": [], "size": 6, "days": 1}]
assert run(request, "--summary").lines() == [
    "all starts with 6 readers (A: 3, B: 3), from 2027-04-03 to 2027-04-03. On 2027-04-02 it needs"
    " 6 readers, but its audience has 6, with 2 resting.",
]

# Emoji hasn't begun, and has four readers from March 15. Carrying them forward doesn't keep them
# from a test that leaves them their week's rest first.
request["history"] = [past for past in request["history"] if past["id"] != "short"]
request["start"], request["later_starts"] = "2027-03-05", []
request["proposals"] = [
    {"id": "three-days", "changes": [], "size": 6, "days": 3},
    {"id": "four-days", "changes": [], "size": 6, "days": 4},
]
assert run(request, "--summary").lines() == [
    "three-days starts with 6 readers (A: 3, B: 3), from 2027-03-05 to 2027-03-07.",
    "four-days is postponed. On 2027-03-05 it needs 6 readers, but its audience has 6, with 4"
    " resting.",
]
