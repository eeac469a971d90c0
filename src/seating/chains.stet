// Searches for a chain of moves, in which a test takes readers from its rivals, who replace them in
// their turn. It begins at `fill`.
part of seating

// What a search has to leave alone. The moved and stuck tests keep their readers. They only grow
// until it backs up, and it only backs up when a test is stuck, so it takes polynomial time.
type Pinned {
  moved: BitSet = BitSet.new(),  // those that have taken readers in the chain of moves so far
  stuck: BitSet = BitSet.new(),  // those that couldn't replace the readers that they gave up
  ban: Ban = Ban {},
}

// None of these tests may take any of these readers.
type Ban { tests: BitSet = BitSet.new(), readers: ReaderSet = ReaderSet.new() }

fn Pinned.has(self, test: Size) -> Bool { @moved.has(test) or @stuck.has(test) }

// Brings a test up to its quota, or returns false and leaves the members as they were. It may take
// readers from rivals, who then have to be filled in their turn. This is the augmenting path of a
// bipartite matching, except that it branches, since one reader can be in several rivals.
fn Seating.fill(edit self, test: Size, edit pinned: Pinned) -> Bool {
  proved require test < @demands.size, @are_filled(pinned.moved)
  decreases (@count_others(pinned.moved), 0)
  claim if result {
    @members[test].size() == @quotas[test]
  } else {
    identical(@members, old @members)
  }

  claim every other in 0..@demands.size { @members[other].size() >= (old @members)[other].size() }

  // A test that lacks just one reader gets one, if any is free.
  claim if not result
      and @members[test].size() + 1 == @quotas[test]
      and not (old pinned).ban.tests.has(test) {
    @has_none_free(test)
  }

  // The search ends because it keeps pinning more tests.
  claim has_all(pinned.stuck, (old pinned).stuck), has_all(pinned.moved, (old pinned).moved)
  claim if result { @are_filled(pinned.moved) } else { pinned.stuck.has(test) }
  claim if @are_tests((old pinned).stuck) { @are_tests(pinned.stuck) }

  missing = @quotas[test] - @members[test].count()
  if missing == 0 { return true }

  pinned.moved.add(test)
  members_before = @members
  moved_before = pinned.moved
  while @choose(test, missing, pinned) is some(readers) {
    // Each try begins from the same seating, with more tests known to be stuck.
    invariant identical(@members, members_before), identical(pinned.moved, moved_before)
    decreases @count_others(pinned.stuck)

    losers = @seat(test, readers)
    spec stuck_before = pinned.stuck
    prove every loser in losers { not pinned.has(loser) }
    proof fewer_others(self, (old pinned).moved, pinned.moved)
    if @fill_each(losers, edit pinned) { return true }
    proof fewer_others(self, stuck_before, pinned.stuck)

    // One of the losers is now stuck, so the next choice will be a different one.
    @members = members_before
    pinned.moved = moved_before
  }

  pinned.stuck.add(test)
  false
}

// Fills these tests in turn, and stops at the first that can't be filled.
fn Seating.fill_each(edit self, tests: [Size], edit pinned: Pinned) -> Bool {
  proved require @are_filled(pinned.moved), every test in tests { test < @demands.size }
  decreases (@count_others(pinned.moved), 1)
  claim has_all(pinned.stuck, (old pinned).stuck)
  claim if @are_tests((old pinned).stuck) { @are_tests(pinned.stuck) }
  claim if result {
    @are_filled(pinned.moved)
      and has_all(pinned.moved, (old pinned).moved)
      and every test in tests { @members[test].size() == @quotas[test] }
  } else {
    any test in tests { pinned.stuck.has(test) }
  }

  claim every other in 0..@demands.size { @members[other].size() >= (old @members)[other].size() }

  for test in tests {
    invariant @are_filled(pinned.moved),
      has_all(pinned.moved, (old pinned).moved),
      has_all(pinned.stuck, (old pinned).stuck)

    if not @fill(test, edit pinned) { return false }
  }

  true
}

// Picks more readers for a test: first those whom no rival has, and then those of unpinned rivals.
fn Seating.choose(self, test: Size, count: Int, pinned: Pinned) -> ReaderSet? {
  proved require test < @demands.size, count > 0
  claim if result is some(readers) {
    readers.size() == count
      and readers.is_within(@demands[test].eligible)
      and readers.is_apart_from(@members[test].value)
      and every rival in @demands[test].rivals {
        if pinned.has(rival) { readers.is_apart_from(@members[rival].value) }
      }
  }

  claim if count == 1 and not pinned.ban.tests.has(test) and not @has_none_free(test) {
    result is some(readers)
      and every rival in @demands[test].rivals { readers.is_apart_from(@members[rival].value) }
  }

  var allowed = copy @demands[test].eligible, movable = List<Size>()
  allowed.remove_all(@members[test].value)
  if pinned.ban.tests.has(test) { allowed.remove_all(pinned.ban.readers) }
  for at, rival in @demands[test].rivals {
    invariant every other in @demands[test].rivals[..at] {
      if pinned.has(other) { allowed.is_apart_from(@members[other].value) }
    }

    invariant allowed.is_within(@demands[test].eligible),
      allowed.is_apart_from(@members[test].value)
    invariant every other in movable { @demands[test].rivals.has(other) }
    invariant every other in @demands[test].rivals[..at] { pinned.has(other) or movable.has(other) }
    invariant if not pinned.ban.tests.has(test) {
      every reader: Int {
        if @is_free(reader, test) { allowed.has(reader) }
      }
    }

    if pinned.has(rival) { allowed.remove_all(@members[rival].value) } else { movable.push(rival) }
  }

  if allowed.count() < count { return none }
  spec candidates = allowed
  free = @without(allowed, movable)
  prove if not pinned.ban.tests.has(test) {
    every reader: Int {
      if @is_free(reader, test) { free.has(reader) }
    }
  }

  prove every rival in @demands[test].rivals { free.is_apart_from(@members[rival].value) }
  var chosen = free.lowest(count)
  missing = count - chosen.count()
  if missing == 0 { return chosen }

  // Each rival that loses a reader needs a search of its own, so spare all those that can be
  // spared.
  allowed.remove_all(free)
  var surplus = allowed.count() - missing
  for rival in movable {
    invariant allowed.is_within(candidates)
    invariant allowed.is_apart_from(chosen), 0 <= surplus == allowed.size() - missing

    held = allowed.count_shared(@members[rival].value)
    if 0 < held <= surplus {
      allowed.remove_all(@members[rival].value)
      surplus -= held
    }
  }

  chosen.add_all(allowed.lowest(missing))
  chosen
}

// Returns those of the readers who are in none of these tests.
fn Seating.without(self, take readers: ReaderSet, tests: [Size]) -> ReaderSet {
  proved require every test in tests { test < @demands.size }
  claim every n: Int {
    result.has(n) == ((old readers).has(n) and every test in tests { not @members[test].has(n) })
  }

  for test in tests { readers.remove_all(@members[test].value) }
  readers
}

// Moves these readers into a test and out of its rivals, and returns the rivals that lost any.
fn Seating.seat(edit self, test: Size, readers: ReaderSet) -> List<Size> {
  proved require test < @demands.size,
    readers.is_within(@demands[test].eligible),
    readers.is_apart_from(@members[test].value)
  proved require @members[test].size() + readers.size() <= @quotas[test]
  claim @members[test].size() == (old @members)[test].size() + readers.size()
  claim every loser in result {
    @demands[test].rivals.has(loser) and not readers.is_apart_from((old @members)[loser].value)
  }

  claim every other in 0..@demands.size {
    other == test or result.has(other) or identical(@members[other], (old @members)[other])
  }

  losers = @demands[test].rivals.filter(rival => @members[rival].has_any(readers))
  spec before = @members
  for at, loser in losers {
    invariant every other in 0..before.size {
      if losers[..at].has(other) {
        @members[other].is_within(before[other].value) and @members[other].is_apart_from(readers)
      } else {
        identical(@members[other], before[other])
      }
    }

    @members[loser].edit_value(members => members.remove_all(readers))
  }

  prove every other in 0..before.size { @members[other].is_within(before[other].value) }
  prove every rival in @demands[test].rivals { @members[rival].is_apart_from(readers) }
  prove identical(@members[test], before[test])
  prove keeps_rivals_apart(@demands, @members)
  @members[test].edit_value(members => members.add_all(readers))
  losers
}
