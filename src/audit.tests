import ./builders { among, booked, date, lasting, proposal, request_for, weekly }
import ./plan { Started }

// r7 is resting, and r6 is outside b's audience.
fn sample_request() -> Request {
  var request = request_for(8, [
    proposal("a", "subject", 2),
    among([0, 1, 2, 3, 4, 5, 7], proposal("b", "offer subject", 4)),
    proposal("c", "layout", 2),
  ])
  request.history = [booked("old", none, "2027-03-14", [7])]
  request
}

fn started(id: Str, first: Str, second: Str) -> Decision {
  groups = [("A", first), ("B", second)].map(((name, readers)) => {
    Group { name, readers: readers.words().map(reader => "{reader}") }
  })

  :started(Started { id, groups })
}

fn passes_with(b: Decision) -> Bool {
  passes(sample_request(), Plan { tests: [started("a", "r0", "r1"), b, started("c", "r0", "r2")] })
}

test "a sound plan passes" { expect passes_with(started("b", "r2 r3", "r4 r5")) }

test "each kind of broken plan is caught" {
  expect not passes_with(started("b", "r2 r3", "r4 r1"))  // in a conflicting test
  expect not passes_with(started("b", "r2 r3", "r4 r7"))  // resting
  expect not passes_with(started("b", "r2 r3", "r4 r6"))  // outside the audience
  expect not passes_with(started("b", "r2 r3", "r4 r9"))  // not a subscriber
  expect not passes_with(started("b", "r2 r3", "r4 r2"))  // in both groups
  expect not passes_with(started("b", "r2 r3", "r4"))     // too few
  expect not passes_with(started("b", "r2 r3 r4", "r5"))  // uneven
  expect not passes_with(started("x", "r2 r3", "r4 r5"))  // another test
  expect not passes(sample_request(), Plan { tests: [started("a", "r0", "r1")] })
}

fn running(start: Str, end: Str, take decision: Decision) -> Decision {
  if edit decision is :started(test) { (test.start, test.end) = (date(start), date(end)) }
  decision
}

// Test a has r0 and r1 in the third week, and r7 rests until the second.
fn passes_in_season(changes: Str, b: Decision) -> Bool {
  var request = weekly(5, request_for(8, [
    lasting(7, proposal("a", "subject", 2)),
    lasting(7, proposal("b", changes, 2), end_by: "2027-04-04"),
  ]))
  request.history = [booked("old", none, "2027-02-28", [7])]
  passes(request, Plan {
    tests: [running("2027-03-15", "2027-03-21", started("a", "r0", "r1")), b],
  })
}

test "a sound season passes" {
  expect passes_in_season("subject", running("2027-03-01", "2027-03-07", started("b", "r0", "r1")))
  expect passes_in_season("subject", running("2027-03-08", "2027-03-14", started("b", "r2", "r7")))
  expect passes_in_season("layout", running("2027-03-15", "2027-03-21", started("b", "r0", "r1")))
  expect passes_in_season("subject", running("2027-03-29", "2027-04-04", started("b", "r0", "r1")))
}

test "each kind of broken season is caught" {
  (changes, start, end, reader) = each(
    ("subject", "2027-03-15", "2027-03-21", "r0"),  // in a conflicting test of the same day
    ("layout", "2027-03-08", "2027-03-14", "r0"),   // given no rest before a harmless test
    ("layout", "2027-03-22", "2027-03-28", "r0"),   // given no rest after one
    ("layout", "2027-03-01", "2027-03-07", "r7"),   // resting from the history
    ("layout", "2027-03-02", "2027-03-08", "r2"),   // not one of the starts
    ("layout", "2027-03-01", "2027-03-06", "r2"),   // too short
  )
  expect not passes_in_season(changes, running(start, end, started("b", reader, "r3")))
  expect not passes_in_season("layout", started("b", "r2", "r3"))  // no dates
}

test "a test that leaves its readers no whole rest before one in the history is caught" {
  (next, is_sound) = each(("2027-03-15", true), ("2027-03-14", false), ("2027-03-07", false))
  var request = weekly(1, request_for(2, [lasting(7, proposal("a", "subject", 2))]))
  request.history = [booked("sale", next, "2027-03-21", [1])]
  plan = Plan { tests: [running("2027-03-01", "2027-03-07", started("a", "r0", "r1"))] }
  expect passes(request, plan) == is_sound
}

test "a reader who's booked for later is judged by the length of each of their own tests" {
  (long_reader, is_sound) = each(("r2", true), ("r1", false))
  var request = weekly(1, request_for(4, [
    lasting(7, proposal("short", "subject", 2)),
    lasting(8, proposal("long", "layout", 2)),
  ]))
  request.history = [booked("sale", "2027-03-15", "2027-03-21", [1])]
  short = running("2027-03-01", "2027-03-07", started("short", "r0", "r1"))
  long = running("2027-03-01", "2027-03-08", started("long", "r0", long_reader))
  expect passes(request, Plan { tests: [short, long] }) == is_sound
}
