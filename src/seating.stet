// Shares readers among tests. Both are numbers here: a test is its index among the demands, and
// readers with low numbers are taken first. So tests that don't conflict pile onto the same
// readers, which leaves the most for a test that conflicts with them all.
import bitset { BitSet }

pub data Demand {
  size: Int,
  eligible: BitSet,    // the readers in its audience who aren't resting
  rivals: List<Size>,  // the other tests that it conflicts with
}

// `available` is the most readers that were found for a test that didn't fit.
pub data Shortfall { available: Int, holders: List<Holder> }

// A rival, and how many of the test's eligible readers it kept.
pub data Holder { test: Size, held: Int }

// The sets are Frozen so that a search can save them all cheaply, and go back to them.
pub type Seating {
  demands: List<Demand>,
  members: List<Frozen<BitSet>>,
  quotas: List<Int>,  // how many members each test has, except in the middle of a search
}

// The tests whose readers a search has to leave alone. They only grow until it backs up, and it
// only backs up when a test is stuck, so it takes polynomial time.
type Pinned {
  moved: BitSet = BitSet.new(),  // those that have taken readers in the chain of moves so far
  stuck: BitSet = BitSet.new(),  // those that couldn't replace the readers that they gave up
}

fn Pinned.has(self, test: Size) -> Bool { @moved.has(test) or @stuck.has(test) }

pub fn Seating.new(take demands: List<Demand>) -> Seating {
  members = List.filled(demands.size, Frozen.of(BitSet.new()))
  Seating { members, quotas: List.filled(demands.size, 0), demands }
}

pub fn Seating.readers(self, test: Size) -> List<Size> { @members[test].list() }

// Gives a test its full size, or changes nothing and says what it lacked. Tests that were admitted
// earlier may have to swap some readers for others, but they keep their sizes.
pub fn Seating.admit(edit self, test: Size) -> Shortfall? {
  size = @demands[test].size
  before = @members

  // Readers are found in batches, for speed. A search that fails costs much more than one that
  // succeeds, so batches shrink faster than they grow. It gives up only when it can't find one
  // more.
  var batch = min(size, @demands[test].eligible.count())
  while batch > 0 {
    if @grow(test, batch) {
      batch = min(batch * 2, size - @quotas[test])
    } else {
      batch = if batch == 1 { 0 } else { batch.ceil_div(8) }
    }
  }

  if @quotas[test] == size { return none }

  // Rivals have now moved aside as far as they can, so those that are left are the ones to blame.
  shortfall = Shortfall { available: @quotas[test], holders: @blame(test) }
  @members = before
  @quotas[test] = 0
  shortfall
}

// Returns rivals that would free enough readers for a test if they were all withdrawn, with the
// largest first. It's empty if the test wouldn't fit even without any rivals.
fn Seating.blame(self, test: Size) -> List<Holder> {
  demand = @demands[test]
  var surplus = demand.eligible.count() - demand.size
  if surplus < 0 { return [] }

  holders = demand.rivals.map(rival => {
    Holder { test: rival, held: demand.eligible.count_shared(@members[rival].value) }
  })

  // A rival is excused if the test would still fit beside it and those that are already excused.
  var left = copy demand.eligible, blamed = List<Holder>()
  for holder in holders.sorted_by(holder => holder.held) {
    lost = left.count_shared(@members[holder.test].value)
    if lost <= surplus {
      left.remove_all(@members[holder.test].value)
      surplus -= lost
    } else {
      blamed.push(holder)
    }
  }

  blamed.reversed()
}

// Gives a test `count` more readers, or returns false and changes nothing.
fn Seating.grow(edit self, test: Size, count: Int) -> Bool {
  var pinned = Pinned {}
  @quotas[test] += count
  if @fill(test, edit pinned) { return true }
  @quotas[test] -= count
  false
}

// Brings a test up to its quota, or returns false and leaves the members as they were. It may take
// readers from rivals, who then have to be filled in their turn. This is the augmenting path of a
// bipartite matching, except that it branches, since one reader can be in several rivals.
fn Seating.fill(edit self, test: Size, edit pinned: Pinned) -> Bool {
  missing = @quotas[test] - @members[test].count()
  if missing == 0 { return true }

  pinned.moved.add(test)
  members_before = @members
  moved_before = pinned.moved
  while @choose(test, missing, pinned) is some(readers) {
    losers = @seat(test, readers)
    if losers.all(loser => @fill(loser, edit pinned)) { return true }

    // One of the losers is now stuck, so the next choice will be a different one.
    @members = members_before
    pinned.moved = moved_before
  }

  pinned.stuck.add(test)
  false
}

// Picks more readers for a test: first those whom no rival has, and then those of unpinned rivals.
fn Seating.choose(self, test: Size, count: Int, pinned: Pinned) -> BitSet? {
  var allowed = copy @demands[test].eligible, movable = List<Size>()
  allowed.remove_all(@members[test].value)
  for rival in @demands[test].rivals {
    if pinned.has(rival) { allowed.remove_all(@members[rival].value) } else { movable.push(rival) }
  }

  if allowed.count() < count { return none }
  free = @without(allowed, movable)
  var chosen = lowest(free, count)
  missing = count - chosen.count()
  if missing == 0 { return chosen }

  // Each rival that loses a reader needs a search of its own, so spare all those that can be
  // spared.
  allowed.remove_all(free)
  var surplus = allowed.count() - missing
  for rival in movable {
    held = allowed.count_shared(@members[rival].value)
    if 0 < held <= surplus {
      allowed.remove_all(@members[rival].value)
      surplus -= held
    }
  }

  chosen.add_all(lowest(allowed, missing))
  chosen
}

// Returns those of the readers who are in none of these tests.
fn Seating.without(self, take readers: BitSet, tests: [Size]) -> BitSet {
  for test in tests { readers.remove_all(@members[test].value) }
  readers
}

// Returns the lowest `count` readers, or all of them if there are fewer.
fn lowest(readers: BitSet, count: Int) -> BitSet {
  var result = BitSet.new(), size = 0
  for reader in readers.iter() {
    if size == count { break }
    result.add(reader)
    size += 1
  }

  result
}

// Moves these readers into a test and out of its rivals, and returns the rivals that lost any.
fn Seating.seat(edit self, test: Size, readers: BitSet) -> List<Size> {
  losers = @demands[test].rivals.filter(rival => @members[rival].has_any(readers))
  for loser in losers {
    @members[loser].edit_value(members => members.remove_all(readers))
  }

  @members[test].edit_value(members => members.add_all(readers))
  losers
}
