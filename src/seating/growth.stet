// Grows a test toward its size, a batch of readers at a time. Each batch is found by a chain of
// moves (chains.stet), which may follow a trade (trades.stet).
part of seating

// Gives a test as many readers as can be found for it, and returns whether that's its full size.
//
// A chain of moves never takes a reader back from a test that it has passed through. So it misses
// the trade in which a test gives one reader to two harmless rivals, and gets one from each of
// them. That's tried last, since sharing narrows their samples. With three tests, it's the only
// other way to gain a reader.
fn Seating.find_room(edit self, test: Size) -> Bool {
  proved require test < @demands.size, @is_settled()
  claim @is_settled(), @only_grew(test, old self)
  claim result == (@quotas[test] == @demands[test].size)
  claim result or @has_none_free(test)

  var stuck = @grow_fully(test, min(@demands[test].size, @demands[test].eligible.count()))
  while @lacks(test) > 0 {
    decreases @lacks(test)

    lacked = @lacks(test)
    for overlap in @overlaps(test, stuck) {
      invariant @is_settled(), @only_grew(test, old self), @lacks(test) <= lacked
      invariant @lacks(test) < lacked or @has_none_free(test)

      _ = @grow_fully(test, 1, overlap)
    }

    if @lacks(test) == lacked { return false }
    stuck = @grow_fully(test, 1)
  }

  true
}

fn Seating.lacks(self, test: Size) -> Int { @demands[test].size - @quotas[test] }

// Adds readers to a test until it's full or can't find one more, and returns the tests that the
// last search found to be stuck.
fn Seating.grow_fully(edit self, test: Size, first_batch: Int, overlap: Overlap? = none) -> BitSet {
  proved require test < @demands.size, @is_settled()
  proved require if overlap is some(shared) { shared.holder < @demands.size }
  claim @are_tests(result)
  claim @quotas[test] > old @quotas[test] or identical(self, old self)
  claim if overlap is none and first_batch > 0 { @lacks(test) == 0 or @has_none_free(test) }
  claim @is_settled(), @only_grew(test, old self)

  // Readers are found in batches, for speed. A search that fails costs much more than one that
  // succeeds, so batches shrink faster than they grow.
  var batch = min(first_batch, @lacks(test)), pinned = Pinned {}
  while batch > 0 {
    invariant if overlap is none and first_batch > 0 and batch <= 0 {
      @lacks(test) == 0 or @has_none_free(test)
    }

    decreases (@lacks(test), batch)

    pinned = Pinned {}
    if @grow(test, batch, overlap, edit pinned) {
      batch = min(batch * 2, @lacks(test))
    } else {
      batch = if batch == 1 { 0 } else { batch.ceil_div(8) }
    }
  }

  pinned.stuck
}

// Gives a test `count` more readers, or returns false and changes nothing. If there's an overlap,
// its holder first gives up as many, for the two harmless tests to share.
fn Seating.grow(edit self, test: Size, count: Int, overlap: Overlap?, edit pinned: Pinned) -> Bool {
  proved require test < @demands.size, @is_settled(), 0 < count <= @lacks(test)
  proved require every other: Int { not pinned.moved.has(other) }
  proved require if overlap is some(shared) { shared.holder < @demands.size }
  claim if @are_tests((old pinned).stuck) { @are_tests(pinned.stuck) }
  claim @is_settled(), @only_grew(test, old self)
  claim if result { @quotas[test] == old @quotas[test] + count } else { identical(self, old self) }
  claim if count == 1 and overlap is none and not (old pinned).barred.has(test) and not result {
    @has_none_free(test)
  }

  before = @members
  if overlap is some(shared) {
    pinned.reserved = @vacate(shared, count) else return false
    pinned.barred = shared.rivals
  }

  @quotas[test] += count
  if @fill(test, edit pinned) { return true }
  @quotas[test] -= count
  @members = before
  false
}
