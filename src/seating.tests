import ./builders { set_of }

// Each test is given as its size, its eligible readers, and a letter for each part that it changes.
fn seating_for(tests: [(Int, List<Size>, Str)]) -> Seating {
  Seating.new(List.filled_by(tests.size, i => {
    (size, eligible, parts) = tests[i]
    var rivals = List<Size>()
    for j, other in tests {
      if j != i and parts.bytes.any(part => other.2.bytes.has(part)) { rivals.push(j) }
    }

    Demand { size, eligible: set_of(eligible), rivals }
  }))
}

// Admits the tests in order, and returns the readers that each ends up with.
fn seated(tests: [(Int, List<Size>, Str)]) -> List<List<Size>> {
  var seating = seating_for(tests)
  for test in 0..tests.size { _ = seating.admit(test) }
  List.filled_by(tests.size, test => seating.readers(test))
}

test "rivals get different readers" {
  expect seated([(2, [0, 1, 2, 3], "s"), (2, [0, 1, 2, 3], "s")]) == [[0, 1], [2, 3]]
}

test "harmless tests share readers, and leave room for a rival of both" {
  all: List<Size> = [0, 1, 2, 3]
  expect seated([(2, all, "s"), (2, all, "l"), (2, all, "sl")]) == [[0, 1], [0, 1], [2, 3]]
}

test "a test that doesn't fit takes nobody from those behind it" {
  all: List<Size> = [0, 1, 2]
  expect seated([(2, all, "s"), (2, all, "s"), (1, all, "s")]) == [[0, 1], [], [2]]
}

test "a broad test hands its rare readers to a narrow one" {
  expect seated([(2, [0, 1, 2, 3], "s"), (2, [0, 1], "s")]) == [[2, 3], [0, 1]]
}

test "readers are passed along a chain of tests" {
  expect seated([(1, [1, 2], "s"), (1, [0, 1], "s"), (1, [0], "s")]) == [[2], [1], [0]]
}

test "harmless tests are moved onto the same readers to make room" {
  expect seated([(1, [0, 2], "s"), (1, [1, 2], "l"), (2, [0, 1], "sl")]) == [[2], [2], [0, 1]]
}

test "two tests trade places, so that the harmless one shares with the newcomer" {
  expect seated([(1, [0, 1], "sl"), (1, [0, 1], "l"), (1, [0], "s")]) == [[1], [0], [0]]
}

test "moves that weren't enough are undone" {
  expect seated([(2, [0, 1, 2], "s"), (2, [0, 1], "s")]) == [[0, 1], []]
}

test "a test that missed can ask again, and its earlier miss is still explained" {
  all: List<Size> = [0, 1, 2]
  var seating = seating_for([(2, all, "s"), (2, all, "l"), (2, all, "s")])
  expect seating.admit(0) is none and seating.admit(1) is none
  miss = seating.admit(2) else panic("there's no room for it")

  // Now its rival is the second test, and no longer the first.
  seating.replace_demand(2, Demand { size: 2, eligible: set_of([0, 3]), rivals: [1] })
  expect seating.admit(2) is none
  expect seating.demands.map(demand => demand.rivals) == [[], [2], [1]]
  expect [0, 1, 2].map(test => seating.readers(test)) == [[0, 1], [1, 2], [0, 3]]
  expect miss.shortfall() == Shortfall { available: 1, holders: [Holder { test: 0, held: 2 }] }
}
