// Grows a test toward its size, a batch of readers at a time. Each batch is found by a chain of
// moves (chains.stet), which may follow a trade (trades.stet).
part of seating

// Which readers a test is growing with.
type Source =
  | anyone                      // any who are eligible
  | trade(Overlap)              // the same, once this overlap's holder has given up as many
  | sample(outside: ReaderSet)  // just those of a sample, which has all but these

// A search that gains just a reader or two at a time can take minutes. So one for a sample ends
// when it can't gain one in this many of those that the test lacks. With up to two lesser tests,
// it can gain half of them at a time if there's room for them all.
const patience = 64

// Returns the smallest batch that's worth a search, for a test that lacks this many readers.
fn Source.smallest_batch(self, lacking: Int) -> Int {
  if self is :sample(_) { max(lacking / patience, 1) } else { 1 }
}

// Gives a test as many readers as can be found for it, and returns whether that's its full size.
//
// A chain of moves never takes a reader back from a test that it has passed through. So it misses
// the trade in which a test gives one reader to two harmless rivals, and gets one from each of
// them. That's tried last, since sharing narrows their samples. With three tests, it's the only
// other way to gain a reader.
fn Seating.find_room(edit self, test: Size) -> Bool {
  proved require test < @demands.size, @is_settled()
  claim @is_settled(), @only_grew(test, old self)
  claim result == (@quotas[test] == @demands[test].size)
  claim result or @has_none_free(test)

  var stuck = @grow_fully(test, min(@demands[test].size, @demands[test].eligible.count()))
  while @lacks(test) > 0 {
    decreases @lacks(test)

    lacked = @lacks(test)
    for overlap in @overlaps(test, stuck) {
      invariant @is_settled(), @only_grew(test, old self), @lacks(test) <= lacked
      invariant @lacks(test) < lacked or @has_none_free(test)

      _ = @grow_fully(test, 1, :trade(overlap))
    }

    if @lacks(test) == lacked { return false }
    stuck = @grow_fully(test, 1)
  }

  true
}

fn Seating.lacks(self, test: Size) -> Int { @demands[test].size - @quotas[test] }

// Adds readers to a test until it's full or can't find the smallest batch, and returns the tests
// that the last search found to be stuck.
fn Seating.grow_fully(edit self, test: Size, first_batch: Int, source: Source = :anyone) -> BitSet {
  proved require test < @demands.size, @is_settled()
  proved require if source is :trade(overlap) { overlap.holder < @demands.size }
  claim @are_tests(result)
  claim @quotas[test] > old @quotas[test] or identical(self, old self)
  claim if source is :anyone and first_batch > 0 { @lacks(test) == 0 or @has_none_free(test) }
  claim @is_settled(), @only_grew(test, old self)

  // Readers are found in batches, for speed. A search that fails costs much more than one that
  // succeeds, so batches shrink faster than they grow.
  var batch = min(first_batch, @lacks(test)), pinned = Pinned {}
  while batch >= source.smallest_batch(@lacks(test)) {
    invariant if source is :anyone and first_batch > 0 and batch <= 0 {
      @lacks(test) == 0 or @has_none_free(test)
    }

    decreases (@lacks(test), batch)

    pinned = Pinned {}
    if @grow(test, batch, source, edit pinned) {
      batch = min(batch * 2, @lacks(test))
    } else {
      batch = if batch == 1 { 0 } else { batch.ceil_div(8) }
    }
  }

  pinned.stuck
}

// Gives a test `count` more readers, or returns false and changes nothing.
fn Seating.grow(edit self, test: Size, count: Int, source: Source, edit pinned: Pinned) -> Bool {
  proved require test < @demands.size, @is_settled(), 0 < count <= @lacks(test)
  proved require every other: Int { not pinned.moved.has(other) }
  proved require if source is :trade(overlap) { overlap.holder < @demands.size }
  claim if @are_tests((old pinned).stuck) { @are_tests(pinned.stuck) }
  claim @is_settled(), @only_grew(test, old self)
  claim if result { @quotas[test] == old @quotas[test] + count } else { identical(self, old self) }
  claim if count == 1 and source is :anyone and not result { @has_none_free(test) }

  before = @members
  pinned.ban = match source {
    :anyone => Ban {}
    :trade(overlap) => {
      // The readers that the holder gives up are kept for the two harmless tests to share.
      vacated = @vacate(overlap, count) else return false
      Ban { tests: overlap.rivals, readers: vacated }
    }
    :sample(outside) => Ban { tests: BitSet.of([test]), readers: outside }
  }

  @quotas[test] += count
  if @fill(test, edit pinned) { return true }
  @quotas[test] -= count
  @members = before
  false
}
