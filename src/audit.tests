import ./plan { Started }
import ./request { PastTest }
import ./samples { among, date, proposal, request_for }

// r7 is resting, and r6 is outside b's audience.
fn sample_request() -> Request {
  var request = request_for(8, [
    proposal("a", "subject", 2),
    among([0, 1, 2, 3, 4, 5, 7], proposal("b", "offer subject", 4)),
    proposal("c", "layout", 2),
  ])
  request.history = [PastTest { id: "old", ended: date("2027-03-14"), readers: ["r7"] }]
  request
}

fn started(id: Str, first: Str, second: Str) -> Decision {
  groups = [("A", first), ("B", second)].map(((name, readers)) => {
    Group { name, readers: readers.words().map(reader => "{reader}") }
  })

  :started(Started { id, groups })
}

fn passes_with(b: Decision) -> Bool {
  passes(sample_request(), Plan { tests: [started("a", "r0", "r1"), b, started("c", "r0", "r2")] })
}

test "a sound plan passes" { expect passes_with(started("b", "r2 r3", "r4 r5")) }

test "each kind of broken plan is caught" {
  expect not passes_with(started("b", "r2 r3", "r4 r1"))  // in a conflicting test
  expect not passes_with(started("b", "r2 r3", "r4 r7"))  // resting
  expect not passes_with(started("b", "r2 r3", "r4 r6"))  // outside the audience
  expect not passes_with(started("b", "r2 r3", "r4 r9"))  // not a subscriber
  expect not passes_with(started("b", "r2 r3", "r4 r2"))  // in both groups
  expect not passes_with(started("b", "r2 r3", "r4"))     // too few
  expect not passes_with(started("b", "r2 r3 r4", "r5"))  // uneven
  expect not passes_with(started("x", "r2 r3", "r4 r5"))  // another test
  expect not passes(sample_request(), Plan { tests: [started("a", "r0", "r1")] })
}
