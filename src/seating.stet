// Shares readers among tests. Both are numbers here: a test is its index among the demands, and
// readers with low numbers are taken first. So tests that don't conflict pile onto the same
// readers, which leaves the most for a test that conflicts with them all.
import bitset { BitSet }
import ./reader_set { ReaderSet }

pub data Demand {
  size: Int,
  eligible: ReaderSet,  // the readers in its audience who aren't resting
  rivals: List<Size>,   // the other tests that it conflicts with
}

// `available` is the most readers that were found for a test that didn't fit.
pub data Shortfall { available: Int, holders: List<Holder> }

// A rival, and how many of the test's eligible readers it kept.
pub data Holder { test: Size, held: Int }

// The sets are Frozen so that a search can save them all cheaply, and go back to them.
pub type Seating {
  demands: Frozen<List<Demand>>,
  members: List<Frozen<ReaderSet>>,
  quotas: List<Int>,     // how many members each test has, except in the middle of a search
  admitted: List<Size>,  // in the order that they came
}

// What a search has to leave alone. The moved and stuck tests keep their readers. They only grow
// until it backs up, and it only backs up when a test is stuck, so it takes polynomial time.
type Pinned {
  moved: BitSet = BitSet.new(),  // those that have taken readers in the chain of moves so far
  stuck: BitSet = BitSet.new(),  // those that couldn't replace the readers that they gave up
  reserved: ReaderSet = ReaderSet.new(),  // readers who are being kept for two tests to share
  barred: BitSet = BitSet.new(),  // the tests that may not take them
}

fn Pinned.has(self, test: Size) -> Bool { @moved.has(test) or @stuck.has(test) }

// The readers whom two harmless tests could share, if a rival of both didn't hold some of them.
type Overlap {
  readers: ReaderSet,
  rivals: BitSet,  // the tests that conflict with both
  holder: Size,    // the one of those that's asked to move
}

// A large round has thousands of overlaps, and trying each costs a search. A round of three has at
// most one.
const overlaps_per_pass = 16

pub fn Seating.new(take demands: List<Demand>) -> Seating { Seating.empty(Frozen.of(demands)) }

fn Seating.empty(take demands: Frozen<List<Demand>>) -> Seating {
  members = List.filled(demands.size, Frozen.of(ReaderSet.new()))
  Seating { members, quotas: List.filled(demands.size, 0), admitted: [], demands }
}

pub fn Seating.readers(self, test: Size) -> List<Size> { @members[test].list() }

// Gives a test its full size, or changes nothing and says what it lacked. Tests that were admitted
// earlier may have to swap some readers for others, but they keep their sizes.
pub fn Seating.admit(edit self, test: Size) -> Shortfall? {
  before = @members
  if @find_room(test) {
    @admitted.push(test)
    return none
  }

  @clear_audience(test)
  shortfall = Shortfall { available: @quotas[test], holders: @blame(test) }
  @members = before
  @quotas[test] = 0
  shortfall
}

// Moves a test's rivals out of its audience, as far as there are free readers for them elsewhere.
// The search only moves a rival where that gains a reader, and it doesn't if a second rival stays.
fn Seating.clear_audience(edit self, test: Size) {
  for rival in @demands[test].rivals {
    var held = copy @members[rival].value
    held.retain_all(@demands[test].eligible)
    if held.is_empty() { continue }

    var elsewhere = @without(@demands[rival].eligible, @demands[rival].rivals + [rival])
    elsewhere.remove_all(@demands[test].eligible)
    taken = elsewhere.lowest(held.count())
    @members[rival].edit_value(members => {
      members.remove_all(held.lowest(taken.count()))
      members.add_all(taken)
    })
  }
}

// Returns rivals that would make room for a test if they were all withdrawn, and of which none
// could stay, with the largest first. It's empty if the test wouldn't fit even without any rivals.
fn Seating.blame(self, test: Size) -> List<Holder> {
  demand = @demands[test]
  if demand.eligible.count() < demand.size { return [] }

  var holders = demand.rivals.filter(rival => @admitted.has(rival)).map(rival => {
    Holder { test: rival, held: demand.eligible.count_shared(@members[rival].value) }
  })

  holders.sort_by(holder => holder.held)

  // Each trial plans the round again, so begin with the few suspects, if they're enough.
  var blamed = @suspects(test, holders)
  if not @has_room_without(test, blamed) { blamed = holders }

  // Try to excuse each in turn, smallest first. The search can miss, so excusing one casts doubt on
  // those that seemed needed, and this goes around until all have failed in a row.
  var at = 0, failures = 0
  while blamed.size > 1 and failures < blamed.size {
    others = blamed[..at] + blamed[at + 1..]
    if @has_room_without(test, others) {
      blamed = others
      failures = 0
    } else {
      at += 1
      failures += 1
    }

    if at == blamed.size { at = 0 }
  }

  blamed.reversed()
}

// Returns holders whose readers would be enough for a test even if nobody else moved. It leaves out
// the earlier ones if it can.
fn Seating.suspects(self, test: Size, holders: [Holder]) -> List<Holder> {
  demand = @demands[test]
  var left = copy demand.eligible, suspects = List<Holder>()
  var surplus = left.count() - demand.size
  for holder in holders {
    lost = left.count_shared(@members[holder.test].value)
    if lost <= surplus {
      left.remove_all(@members[holder.test].value)
      surplus -= lost
    } else {
      suspects.push(holder)
    }
  }

  suspects
}

// Whether a test and the admitted ones would all start if these were withdrawn. What the search
// finds depends on where it begins, so this begins with nobody seated, as the next plan would.
fn Seating.has_room_without(self, test: Size, withdrawn: [Holder]) -> Bool {
  var seating = Seating.empty(@demands)
  for other in @admitted {
    if withdrawn.any(holder => holder.test == other) { continue }
    if not seating.find_room(other) { return false }
  }

  seating.find_room(test)
}

// Gives a test as many readers as can be found for it, and returns whether that's its full size.
//
// A chain of moves never takes a reader back from a test that it has passed through. So it misses
// the trade in which a test gives one reader to two harmless rivals, and gets one from each of
// them. That's tried last, since sharing narrows their samples. With three tests, it's the only
// other way to gain a reader.
fn Seating.find_room(edit self, test: Size) -> Bool {
  var stuck = @grow_fully(test, min(@demands[test].size, @demands[test].eligible.count()))
  while @lacks(test) > 0 {
    lacked = @lacks(test)
    for overlap in @overlaps(test, stuck) { _ = @grow_fully(test, 1, overlap) }
    if @lacks(test) == lacked { return false }
    stuck = @grow_fully(test, 1)
  }

  true
}

fn Seating.lacks(self, test: Size) -> Int { @demands[test].size - @quotas[test] }

// Adds readers to a test until it's full or can't find one more, and returns the tests that the
// last search found to be stuck.
fn Seating.grow_fully(edit self, test: Size, first_batch: Int, overlap: Overlap? = none) -> BitSet {
  // Readers are found in batches, for speed. A search that fails costs much more than one that
  // succeeds, so batches shrink faster than they grow.
  var batch = min(first_batch, @lacks(test)), pinned = Pinned {}
  while batch > 0 {
    pinned = Pinned {}
    if @grow(test, batch, overlap, edit pinned) {
      batch = min(batch * 2, @lacks(test))
    } else {
      batch = if batch == 1 { 0 } else { batch.ceil_div(8) }
    }
  }

  pinned.stuck
}

// Gives a test `count` more readers, or returns false and changes nothing. If there's an overlap,
// its holder first gives up as many, for the two harmless tests to share.
fn Seating.grow(edit self, test: Size, count: Int, overlap: Overlap?, edit pinned: Pinned) -> Bool {
  before = @members
  if overlap is some(shared) {
    pinned.reserved = @vacate(shared, count) else return false
    pinned.barred = shared.rivals
  }

  @quotas[test] += count
  if @fill(test, edit pinned) { return true }
  @quotas[test] -= count
  @members = before
  false
}

// Moves an overlap's holder from `count` of its readers to others outside it, and returns those
// that it left. Returns none, and changes nothing, if it can't.
fn Seating.vacate(edit self, overlap: Overlap, count: Int) -> ReaderSet? {
  var held = copy overlap.readers
  held.retain_all(@members[overlap.holder].value)
  if held.count() < count { return none }

  before = @members
  vacated = held.lowest(count)
  @members[overlap.holder].edit_value(members => members.remove_all(vacated))
  var pinned = Pinned { barred: overlap.rivals, reserved: overlap.readers }
  if @fill(overlap.holder, edit pinned) { return vacated }
  @members = before
  none
}

// Returns the overlaps among the stuck tests that are likeliest to make room for a newcomer: those
// of the newcomer itself and of the largest tests.
fn Seating.overlaps(self, newcomer: Size, stuck: BitSet) -> List<Overlap> {
  tests = stuck.list().sorted_by(test => (test != newcomer, -@demands[test].size))
  var overlaps = List<Overlap>()
  for i, first in tests {
    first_rivals = BitSet.of(@demands[first].rivals)
    for second in tests[..i] {
      if first_rivals.has(second) { continue }
      var readers = copy @demands[first].eligible, rivals = BitSet.of(@demands[second].rivals)
      readers.retain_all(@demands[second].eligible)
      rivals.retain_all(first_rivals)
      for holder in tests {
        if not rivals.has(holder) or not @members[holder].has_any(readers) { continue }
        overlaps.push(Overlap { readers, rivals, holder })
        if overlaps.size == overlaps_per_pass { return overlaps }
      }
    }
  }

  overlaps
}

// Brings a test up to its quota, or returns false and leaves the members as they were. It may take
// readers from rivals, who then have to be filled in their turn. This is the augmenting path of a
// bipartite matching, except that it branches, since one reader can be in several rivals.
fn Seating.fill(edit self, test: Size, edit pinned: Pinned) -> Bool {
  missing = @quotas[test] - @members[test].count()
  if missing == 0 { return true }

  pinned.moved.add(test)
  members_before = @members
  moved_before = pinned.moved
  while @choose(test, missing, pinned) is some(readers) {
    losers = @seat(test, readers)
    if losers.all(loser => @fill(loser, edit pinned)) { return true }

    // One of the losers is now stuck, so the next choice will be a different one.
    @members = members_before
    pinned.moved = moved_before
  }

  pinned.stuck.add(test)
  false
}

// Picks more readers for a test: first those whom no rival has, and then those of unpinned rivals.
fn Seating.choose(self, test: Size, count: Int, pinned: Pinned) -> ReaderSet? {
  var allowed = copy @demands[test].eligible, movable = List<Size>()
  allowed.remove_all(@members[test].value)
  if pinned.barred.has(test) { allowed.remove_all(pinned.reserved) }
  for rival in @demands[test].rivals {
    if pinned.has(rival) { allowed.remove_all(@members[rival].value) } else { movable.push(rival) }
  }

  if allowed.count() < count { return none }
  free = @without(allowed, movable)
  var chosen = free.lowest(count)
  missing = count - chosen.count()
  if missing == 0 { return chosen }

  // Each rival that loses a reader needs a search of its own, so spare all those that can be
  // spared.
  allowed.remove_all(free)
  var surplus = allowed.count() - missing
  for rival in movable {
    held = allowed.count_shared(@members[rival].value)
    if 0 < held <= surplus {
      allowed.remove_all(@members[rival].value)
      surplus -= held
    }
  }

  chosen.add_all(allowed.lowest(missing))
  chosen
}

// Returns those of the readers who are in none of these tests.
fn Seating.without(self, take readers: ReaderSet, tests: [Size]) -> ReaderSet {
  for test in tests { readers.remove_all(@members[test].value) }
  readers
}

// Moves these readers into a test and out of its rivals, and returns the rivals that lost any.
fn Seating.seat(edit self, test: Size, readers: ReaderSet) -> List<Size> {
  losers = @demands[test].rivals.filter(rival => @members[rival].has_any(readers))
  for loser in losers {
    @members[loser].edit_value(members => members.remove_all(readers))
  }

  @members[test].edit_value(members => members.add_all(readers))
  losers
}
