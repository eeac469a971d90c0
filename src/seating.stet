// Shares readers among tests. Both are numbers here: a test is its index among the demands, and
// readers with low numbers are taken first. So tests that don't conflict pile onto the same
// readers, which leaves the most for a test that conflicts with them all.
import bitset { BitSet }
import random
import ./lottery
import ./reader_set { ReaderSet, shares_add_up, size_of_cover }

part redraw, seating_terms, proofs/seating

pub data Demand {
  size: Int,
  eligible: ReaderSet,  // the readers in its audience who aren't resting
  rivals: List<Size>,   // the other tests that it can't share readers with
}

// `available` is the most readers that were found for a test that didn't fit.
pub data Shortfall { available: Int, holders: List<Holder> }

// A rival, and how many of the test's eligible readers it kept.
pub data Holder { test: Size, held: Int }

// The sets are Frozen so that a search can save them all cheaply, and go back to them.
pub type Seating {
  pub readonly demands: Frozen<List<Demand>>,
  pub readonly members: List<Frozen<ReaderSet>>,
  quotas: List<Int>,  // how many members each test has, except in the middle of a search
  pub readonly admitted: List<Size>,  // in the order that they came
}
  claim are_consistent(@demands)
  claim keeps_rivals_apart(@demands, @members)
  claim @quotas.size == @demands.size
  claim every test in 0..@demands.size {
    @members[test].size() <= @quotas[test] <= @demands[test].size
  }
  claim @admitted.all_distinct(test => test), every test in @admitted { test < @demands.size }

// A test that didn't fit, and the seating in which it came closest. Finding whom to blame takes far
// longer than the search did, so that's left until someone asks.
pub type Miss { pub readonly test: Size, pub readonly closest: Seating }
  claim @closest.is_short(@test)

// What a search has to leave alone. The moved and stuck tests keep their readers. They only grow
// until it backs up, and it only backs up when a test is stuck, so it takes polynomial time.
type Pinned {
  moved: BitSet = BitSet.new(),  // those that have taken readers in the chain of moves so far
  stuck: BitSet = BitSet.new(),  // those that couldn't replace the readers that they gave up
  reserved: ReaderSet = ReaderSet.new(),  // readers who are being kept for other tests
  barred: BitSet = BitSet.new(),  // the tests that may not take them
}

fn Pinned.has(self, test: Size) -> Bool { @moved.has(test) or @stuck.has(test) }

// The readers whom two harmless tests could share, if a rival of both didn't hold some of them.
type Overlap {
  readers: ReaderSet,
  rivals: BitSet,  // the tests that conflict with both
  holder: Size,    // the one of those that's asked to move
}

// A large round has thousands of overlaps, and trying each costs a search. A round of three has at
// most one.
const overlaps_per_pass = 16

pub fn Seating.new(take demands: List<Demand>) -> Seating {
  proved require are_consistent(demands)
  claim identical(result.demands.value, old demands),
    result.admitted.is_empty(),
    result.is_all_or_nothing()

  Seating.empty(Frozen.of(demands))
}

fn Seating.empty(take demands: Frozen<List<Demand>>) -> Seating {
  proved require are_consistent(demands)
  claim identical(result.demands, old demands),
    result.admitted.is_empty(),
    result.is_all_or_nothing()

  members = List.filled(demands.size, Frozen.of(ReaderSet.new()))
  Seating { members, quotas: List.filled(demands.size, 0), admitted: [], demands }
}

pub fn Seating.readers(self, test: Size) -> List<Size> {
  proved require test < @demands.size, @is_all_or_nothing()
  claim result.all_distinct(reader => reader), every reader in result { @members[test].has(reader) }
  claim if @admitted.has(test) { result.size == @demands[test].size }

  @members[test].list()
}

// Changes what a test asks for before it's admitted, such as to try it on another day.
pub fn Seating.replace_demand(edit self, test: Size, demand: Demand) {
  proved require test < @demands.size, @is_all_or_nothing(), not @admitted.has(test)
  proved require demand.size >= 0, demand.rivals.all_distinct(rival => rival)
  proved require every rival in demand.rivals { rival < @demands.size and rival != test }
  claim @is_all_or_nothing(), @admitted == old @admitted
  claim replaces((old @demands).value, @demands.value, test, demand)

  @demands = Frozen.of(with_demand(@demands.value, test, demand))
}

fn with_demand(before: [Demand], test: Size, demand: Demand) -> List<Demand> {
  proved require test < before.size, are_consistent(before)
  proved require demand.size >= 0, demand.rivals.all_distinct(rival => rival)
  proved require every rival in demand.rivals { rival < before.size and rival != test }
  claim replaces(before, result, test, demand), are_consistent(result)

  List.filled_by(before.size, other => {
    if other == test { demand } else { before[other].with_rival(test, demand.rivals.has(other)) }
  })
}

// Rivals are kept in order, so that the search doesn't depend on which days were tried before.
fn Demand.with_rival(self, test: Size, is_rival: Bool) -> Demand {
  proved require @rivals.all_distinct(rival => rival)
  claim result.size == @size, identical(result.eligible, @eligible)
  claim result.rivals.all_distinct(rival => rival)
  claim every rival: Size {
    result.rivals.has(rival) == if rival == test { is_rival } else { @rivals.has(rival) }
  }

  var rivals = @rivals.filter(rival => rival != test)
  if is_rival { rivals.insert(rivals.count(rival => rival < test), test) }
  Demand { size: @size, eligible: @eligible, rivals }
}

// Gives a test its full size, or changes nothing and returns how close it came. Tests that were
// admitted earlier may have to swap some readers for others, but they keep their sizes.
pub fn Seating.admit(edit self, test: Size) -> Miss? {
  proved require test < @demands.size, @is_all_or_nothing(), not @admitted.has(test)
  claim @is_all_or_nothing()
  claim if result is none { @admitted == old @admitted + [test] } else { identical(self, old self) }
  claim if result is some(miss) { miss.test == test and miss.closest.is_attempt(test, self) }

  before = @members
  if @find_room(test) {
    @admitted.push(test)
    return none
  }

  proof rivals_hold_the_rest(self, test)
  miss = Miss { test, closest: self }
  @members = before
  @quotas[test] = 0
  miss
}

// Says what the test lacked, and which rivals are to blame.
pub fn Miss.shortfall(self) -> Shortfall {
  claim @closest.is_shortfall(@test, result)

  // The counts are all those of one seating, in which the test has what's available.
  claim any best: Seating {
    best.is_attempt(@test, @closest)
      and best.members[@test].size() == result.available
      and best.has_moved_aside(@test)
      and best.are_counted(result.holders, @test)
      and result.holders == best.blame(@test)
  }

  var best = copy @closest
  best.clear_audience(@test)
  shortfall = Shortfall { available: best.quotas[@test], holders: best.blame(@test) }
  spec demand = best.demands[@test]
  prove every holder in shortfall.holders {
    holder.held + shortfall.available <= demand.eligible.size()
  } by {
    shares_add_up(demand.eligible, best.members[holder.test].value, best.members[@test].value)
  }

  prove if demand.eligible.size() >= demand.size {
    demand.rivals.has(best.admitted_rivals(@test)[0])
  }

  shortfall
}

// Moves a test's rivals out of its audience, as far as there are free readers for them elsewhere.
// The search only moves a rival where that gains a reader, and it doesn't if a second rival stays.
fn Seating.clear_audience(edit self, test: Size) {
  proved require test < @demands.size, @is_settled()
  claim @is_settled(), @has_moved_aside(test)

  for at, rival in @demands[test].rivals {
    invariant @is_settled(), keeps_rivals_apart(@demands, @members)

    // A rival that has moved aside stays that way, since only readers of the audience are freed.
    invariant every other in @demands[test].rivals[..at] { @is_out_of_the_way(other, test) }

    var held = copy @members[rival].value
    held.retain_all(@demands[test].eligible)
    if held.is_empty() { continue }

    var elsewhere = @without(@demands[rival].eligible, @demands[rival].rivals + [rival])
    elsewhere.remove_all(@demands[test].eligible)
    taken = elsewhere.lowest(held.count())
    spec before = self

    @members[rival].edit_value(members => {
      members.remove_all(held.lowest(taken.count()))
      members.add_all(taken)
    })

    prove @is_out_of_the_way(rival, test)
    prove every other in @demands[test].rivals[..at] {
      every reader: Int {
        if @is_free(reader, other) {
          before.is_free(reader, other) or @demands[test].eligible.has(reader)
        }
      }
    }
  }
}

// Returns rivals that would make room for a test if they were all withdrawn, and of which none
// could stay, with the largest first. It's empty if the test wouldn't fit even without any rivals.
fn Seating.blame(self, test: Size) -> List<Holder> {
  proved require test < @demands.size
  claim @are_rivals(result, test), @are_counted(result, test)
  claim result.is_empty()
    == (@demands[test].eligible.size() < @demands[test].size
      or every rival in @demands[test].rivals { not @admitted.has(rival) })

  // Withdrawing them all makes room, or else does as well as withdrawing every rival.
  claim result.is_empty()
    or @waiting_without(test, result.reversed()).is_empty()
    or any all: List<Holder> {
      @has_every_rival(all, test)
        and are_among(@waiting_without(test, result.reversed()), @waiting_without(test, all))
    }

  // If any of them stayed, some test would wait that otherwise wouldn't.
  claim result.size <= 1 or every i in 0..result.size {
    not are_among(
      @waiting_without(test, result.reversed().without(i)),
      @waiting_without(test, result.reversed()),
    )
  }

  demand = @demands[test]
  if demand.eligible.count() < demand.size { return [] }

  var holders = demand.rivals.filter(rival => @admitted.has(rival)).map(rival => {
    Holder { test: rival, held: demand.eligible.count_shared(@members[rival].value) }
  })

  holders.sort_by(holder => holder.held)
  spec all_holders = holders
  prove @are_counted(holders, test)
  prove every holder in holders {
    @admitted.has(holder.test) and demand.rivals.has(holder.test)
  }

  prove @has_every_rival(holders, test)

  // Each trial plans the round again, so begin with the few suspects, if they're enough.
  var blamed = @suspects(test, holders)
  var waiting = @waiting_without(test, blamed)
  if blamed.is_empty() or not waiting.is_empty() {
    blamed = holders
    waiting = @waiting_without(test, blamed)
  }

  needed = @excuse(test, blamed, waiting)
  proof reversed_twice(needed)
  prove are_picked_from(needed, all_holders)
  prove every holder in needed.reversed() { all_holders.has(holder) }
  prove @are_rivals(needed.reversed(), test)
  needed.reversed()
}

// Tries to excuse each holder in turn, smallest first, and returns those that are left. `at_first`
// has the tests that would wait if all were withdrawn, and one is excused if that adds none.
//
// The search can miss, so excusing one casts doubt on those that seemed needed, and this goes
// around until all have failed in a row.
fn Seating.excuse(self, test: Size, holders: [Holder], at_first: [Size]) -> List<Holder> {
  proved require test < @demands.size, are_picked_from(holders, holders)
  claim are_picked_from(result, holders), result.is_empty() == holders.is_empty()
  claim if at_first == @waiting_without(test, holders) {
    are_among(@waiting_without(test, result), at_first)
      and (result.size <= 1 or every i in 0..result.size {
        not are_among(@waiting_without(test, result.without(i)), @waiting_without(test, result))
      })
  }

  var blamed = copy holders, waiting = copy at_first, at = 0, failures = 0
  while blamed.size > 1 and failures < blamed.size {
    invariant are_among(waiting, at_first)
    invariant if at_first == @waiting_without(test, holders) {
      waiting == @waiting_without(test, blamed)
    }

    // The last `failures` holders before `at`, going around, couldn't be excused.
    invariant every i in 0..blamed.size {
      if at - failures <= i < at or i >= at - failures + blamed.size {
        not are_among(@waiting_without(test, blamed.without(i)), waiting)
      }
    }

    decreases (blamed.size, blamed.size - failures)

    others = blamed[..at] + blamed[at + 1..]
    would_wait = @waiting_without(test, others)
    if would_wait.all(other => waiting.has(other)) {
      blamed = others
      waiting = would_wait
      failures = 0
    } else {
      at += 1
      failures += 1
    }

    if at == blamed.size { at = 0 }
  }

  blamed
}

// Returns holders whose readers would be enough for a test even if nobody else moved. It leaves out
// the earlier ones if it can.
fn Seating.suspects(self, test: Size, holders: [Holder]) -> List<Holder> {
  proved require test < @demands.size, every holder in holders { holder.test < @demands.size }
  proved require are_picked_from(holders, holders)
  claim are_picked_from(result, holders)

  demand = @demands[test]
  var left = copy demand.eligible, suspects = List<Holder>()
  var surplus = left.count() - demand.size
  for at, holder in holders {
    invariant are_picked_from(suspects, holders[..at])

    lost = left.count_shared(@members[holder.test].value)
    if lost <= surplus {
      left.remove_all(@members[holder.test].value)
      surplus -= lost
    } else {
      suspects.push(holder)
    }
  }

  suspects
}

// Returns those of a test and the admitted ones that would wait if these were withdrawn. What the
// search finds depends on where it begins, so this begins with nobody seated, as the next plan
// would.
fn Seating.waiting_without(self, test: Size, withdrawn: [Holder]) -> List<Size> {
  proved require test < @demands.size
  claim any other: Seating {
    identical(other.demands, @demands)
      and (other.is_full(test) or result.has(test))
      and other.seats_all(@admitted, withdrawn, result)
  }

  var seating = Seating.empty(@demands), waiting = List<Size>()
  for at, other in @admitted {
    invariant seating.seats_all(@admitted[..at], withdrawn, waiting)

    if withdrawn.any(holder => holder.test == other) { continue }
    members = seating.members
    quota = seating.quotas[other]
    if not seating.find_room(other) {
      seating.members = members
      seating.quotas[other] = quota
      waiting.push(other)
    }
  }

  if not seating.find_room(test) { waiting.push(test) }
  waiting
}

// Gives a test as many readers as can be found for it, and returns whether that's its full size.
//
// A chain of moves never takes a reader back from a test that it has passed through. So it misses
// the trade in which a test gives one reader to two harmless rivals, and gets one from each of
// them. That's tried last, since sharing narrows their samples. With three tests, it's the only
// other way to gain a reader.
fn Seating.find_room(edit self, test: Size) -> Bool {
  proved require test < @demands.size, @is_settled()
  claim @is_settled(), @only_grew(test, old self)
  claim result == (@quotas[test] == @demands[test].size)
  claim result or @has_none_free(test)

  var stuck = @grow_fully(test, min(@demands[test].size, @demands[test].eligible.count()))
  while @lacks(test) > 0 {
    decreases @lacks(test)

    lacked = @lacks(test)
    for overlap in @overlaps(test, stuck) {
      invariant @is_settled(), @only_grew(test, old self), @lacks(test) <= lacked
      invariant @lacks(test) < lacked or @has_none_free(test)

      _ = @grow_fully(test, 1, overlap)
    }

    if @lacks(test) == lacked { return false }
    stuck = @grow_fully(test, 1)
  }

  true
}

fn Seating.lacks(self, test: Size) -> Int { @demands[test].size - @quotas[test] }

// Adds readers to a test until it's full or can't find one more, and returns the tests that the
// last search found to be stuck.
fn Seating.grow_fully(edit self, test: Size, first_batch: Int, overlap: Overlap? = none) -> BitSet {
  proved require test < @demands.size, @is_settled()
  proved require if overlap is some(shared) { shared.holder < @demands.size }
  claim @are_tests(result)
  claim @quotas[test] > old @quotas[test] or identical(self, old self)
  claim if overlap is none and first_batch > 0 { @lacks(test) == 0 or @has_none_free(test) }
  claim @is_settled(), @only_grew(test, old self)

  // Readers are found in batches, for speed. A search that fails costs much more than one that
  // succeeds, so batches shrink faster than they grow.
  var batch = min(first_batch, @lacks(test)), pinned = Pinned {}
  while batch > 0 {
    invariant if overlap is none and first_batch > 0 and batch <= 0 {
      @lacks(test) == 0 or @has_none_free(test)
    }

    decreases (@lacks(test), batch)

    pinned = Pinned {}
    if @grow(test, batch, overlap, edit pinned) {
      batch = min(batch * 2, @lacks(test))
    } else {
      batch = if batch == 1 { 0 } else { batch.ceil_div(8) }
    }
  }

  pinned.stuck
}

// Gives a test `count` more readers, or returns false and changes nothing. If there's an overlap,
// its holder first gives up as many, for the two harmless tests to share.
fn Seating.grow(edit self, test: Size, count: Int, overlap: Overlap?, edit pinned: Pinned) -> Bool {
  proved require test < @demands.size, @is_settled(), 0 < count <= @lacks(test)
  proved require every other: Int { not pinned.moved.has(other) }
  proved require if overlap is some(shared) { shared.holder < @demands.size }
  claim if @are_tests((old pinned).stuck) { @are_tests(pinned.stuck) }
  claim @is_settled(), @only_grew(test, old self)
  claim if result { @quotas[test] == old @quotas[test] + count } else { identical(self, old self) }
  claim if count == 1 and overlap is none and not (old pinned).barred.has(test) and not result {
    @has_none_free(test)
  }

  before = @members
  if overlap is some(shared) {
    pinned.reserved = @vacate(shared, count) else return false
    pinned.barred = shared.rivals
  }

  @quotas[test] += count
  if @fill(test, edit pinned) { return true }
  @quotas[test] -= count
  @members = before
  false
}

// Moves an overlap's holder from `count` of its readers to others outside it, and returns those
// that it left. Returns none, and changes nothing, if it can't.
fn Seating.vacate(edit self, overlap: Overlap, count: Int) -> ReaderSet? {
  proved require overlap.holder < @demands.size, @is_settled(), count > 0
  claim @is_settled()
  claim if result is none { identical(self, old self) }

  var held = copy overlap.readers
  held.retain_all(@members[overlap.holder].value)
  if held.count() < count { return none }

  before = @members
  vacated = held.lowest(count)
  @members[overlap.holder].edit_value(members => members.remove_all(vacated))
  var pinned = Pinned { barred: overlap.rivals, reserved: overlap.readers }
  if @fill(overlap.holder, edit pinned) { return vacated }
  @members = before
  none
}

// Returns the overlaps among the stuck tests that are likeliest to make room for a newcomer: those
// of the newcomer itself and of the largest tests.
fn Seating.overlaps(self, newcomer: Size, stuck: BitSet) -> List<Overlap> {
  proved require @are_tests(stuck)
  claim every overlap in result { overlap.holder < @demands.size }

  tests = stuck.list().sorted_by(test => (test != newcomer, -@demands[test].size))
  var overlaps = List<Overlap>()
  for i, first in tests {
    first_rivals = BitSet.of(@demands[first].rivals)
    for second in tests[..i] {
      if first_rivals.has(second) { continue }
      var readers = copy @demands[first].eligible, rivals = BitSet.of(@demands[second].rivals)
      readers.retain_all(@demands[second].eligible)
      rivals.retain_all(first_rivals)
      for holder in tests {
        if not rivals.has(holder) or not @members[holder].has_any(readers) { continue }
        overlaps.push(Overlap { readers, rivals, holder })
        if overlaps.size == overlaps_per_pass { return overlaps }
      }
    }
  }

  overlaps
}

// Brings a test up to its quota, or returns false and leaves the members as they were. It may take
// readers from rivals, who then have to be filled in their turn. This is the augmenting path of a
// bipartite matching, except that it branches, since one reader can be in several rivals.
fn Seating.fill(edit self, test: Size, edit pinned: Pinned) -> Bool {
  proved require test < @demands.size, @are_filled(pinned.moved)
  decreases (@count_others(pinned.moved), 0)
  claim if result {
    @members[test].size() == @quotas[test]
  } else {
    identical(@members, old @members)
  }

  claim every other in 0..@demands.size { @members[other].size() >= (old @members)[other].size() }

  // A test that lacks just one reader gets one, if any is free.
  claim if not result
      and @members[test].size() + 1 == @quotas[test]
      and not (old pinned).barred.has(test) {
    @has_none_free(test)
  }

  // The search ends because it keeps pinning more tests.
  claim has_all(pinned.stuck, (old pinned).stuck), has_all(pinned.moved, (old pinned).moved)
  claim if result { @are_filled(pinned.moved) } else { pinned.stuck.has(test) }
  claim if @are_tests((old pinned).stuck) { @are_tests(pinned.stuck) }

  missing = @quotas[test] - @members[test].count()
  if missing == 0 { return true }

  pinned.moved.add(test)
  members_before = @members
  moved_before = pinned.moved
  while @choose(test, missing, pinned) is some(readers) {
    // Each try begins from the same seating, with more tests known to be stuck.
    invariant identical(@members, members_before), identical(pinned.moved, moved_before)
    decreases @count_others(pinned.stuck)

    losers = @seat(test, readers)
    spec stuck_before = pinned.stuck
    prove every loser in losers { not pinned.has(loser) }
    proof fewer_others(self, (old pinned).moved, pinned.moved)
    if @fill_each(losers, edit pinned) { return true }
    proof fewer_others(self, stuck_before, pinned.stuck)

    // One of the losers is now stuck, so the next choice will be a different one.
    @members = members_before
    pinned.moved = moved_before
  }

  pinned.stuck.add(test)
  false
}

// Fills these tests in turn, and stops at the first that can't be filled.
fn Seating.fill_each(edit self, tests: [Size], edit pinned: Pinned) -> Bool {
  proved require @are_filled(pinned.moved), every test in tests { test < @demands.size }
  decreases (@count_others(pinned.moved), 1)
  claim has_all(pinned.stuck, (old pinned).stuck)
  claim if @are_tests((old pinned).stuck) { @are_tests(pinned.stuck) }
  claim if result {
    @are_filled(pinned.moved)
      and has_all(pinned.moved, (old pinned).moved)
      and every test in tests { @members[test].size() == @quotas[test] }
  } else {
    any test in tests { pinned.stuck.has(test) }
  }

  claim every other in 0..@demands.size { @members[other].size() >= (old @members)[other].size() }

  for test in tests {
    invariant @are_filled(pinned.moved),
      has_all(pinned.moved, (old pinned).moved),
      has_all(pinned.stuck, (old pinned).stuck)

    if not @fill(test, edit pinned) { return false }
  }

  true
}

// Picks more readers for a test: first those whom no rival has, and then those of unpinned rivals.
fn Seating.choose(self, test: Size, count: Int, pinned: Pinned) -> ReaderSet? {
  proved require test < @demands.size, count > 0
  claim if result is some(readers) {
    readers.size() == count
      and readers.is_within(@demands[test].eligible)
      and readers.is_apart_from(@members[test].value)
      and every rival in @demands[test].rivals {
        if pinned.has(rival) { readers.is_apart_from(@members[rival].value) }
      }
  }

  claim if count == 1 and not pinned.barred.has(test) and not @has_none_free(test) {
    result is some(readers)
      and every rival in @demands[test].rivals { readers.is_apart_from(@members[rival].value) }
  }

  var allowed = copy @demands[test].eligible, movable = List<Size>()
  allowed.remove_all(@members[test].value)
  if pinned.barred.has(test) { allowed.remove_all(pinned.reserved) }
  for at, rival in @demands[test].rivals {
    invariant every other in @demands[test].rivals[..at] {
      if pinned.has(other) { allowed.is_apart_from(@members[other].value) }
    }

    invariant allowed.is_within(@demands[test].eligible),
      allowed.is_apart_from(@members[test].value)
    invariant every other in movable { @demands[test].rivals.has(other) }
    invariant every other in @demands[test].rivals[..at] { pinned.has(other) or movable.has(other) }
    invariant if not pinned.barred.has(test) {
      every reader: Int {
        if @is_free(reader, test) { allowed.has(reader) }
      }
    }

    if pinned.has(rival) { allowed.remove_all(@members[rival].value) } else { movable.push(rival) }
  }

  if allowed.count() < count { return none }
  spec candidates = allowed
  free = @without(allowed, movable)
  prove if not pinned.barred.has(test) {
    every reader: Int {
      if @is_free(reader, test) { free.has(reader) }
    }
  }

  prove every rival in @demands[test].rivals { free.is_apart_from(@members[rival].value) }
  var chosen = free.lowest(count)
  missing = count - chosen.count()
  if missing == 0 { return chosen }

  // Each rival that loses a reader needs a search of its own, so spare all those that can be
  // spared.
  allowed.remove_all(free)
  var surplus = allowed.count() - missing
  for rival in movable {
    invariant allowed.is_within(candidates)
    invariant allowed.is_apart_from(chosen), 0 <= surplus == allowed.size() - missing

    held = allowed.count_shared(@members[rival].value)
    if 0 < held <= surplus {
      allowed.remove_all(@members[rival].value)
      surplus -= held
    }
  }

  chosen.add_all(allowed.lowest(missing))
  chosen
}

// Returns those of the readers who are in none of these tests.
fn Seating.without(self, take readers: ReaderSet, tests: [Size]) -> ReaderSet {
  proved require every test in tests { test < @demands.size }
  claim every n: Int {
    result.has(n) == ((old readers).has(n) and every test in tests { not @members[test].has(n) })
  }

  for test in tests { readers.remove_all(@members[test].value) }
  readers
}

// Moves these readers into a test and out of its rivals, and returns the rivals that lost any.
fn Seating.seat(edit self, test: Size, readers: ReaderSet) -> List<Size> {
  proved require test < @demands.size,
    readers.is_within(@demands[test].eligible),
    readers.is_apart_from(@members[test].value)
  proved require @members[test].size() + readers.size() <= @quotas[test]
  claim @members[test].size() == (old @members)[test].size() + readers.size()
  claim every loser in result {
    @demands[test].rivals.has(loser) and not readers.is_apart_from((old @members)[loser].value)
  }

  claim every other in 0..@demands.size {
    other == test or result.has(other) or identical(@members[other], (old @members)[other])
  }

  losers = @demands[test].rivals.filter(rival => @members[rival].has_any(readers))
  spec before = @members
  for at, loser in losers {
    invariant every other in 0..before.size {
      if losers[..at].has(other) {
        @members[other].is_within(before[other].value) and @members[other].is_apart_from(readers)
      } else {
        identical(@members[other], before[other])
      }
    }

    @members[loser].edit_value(members => members.remove_all(readers))
  }

  prove every other in 0..before.size { @members[other].is_within(before[other].value) }
  prove every rival in @demands[test].rivals { @members[rival].is_apart_from(readers) }
  prove identical(@members[test], before[test])
  prove keeps_rivals_apart(@demands, @members)
  @members[test].edit_value(members => members.add_all(readers))
  losers
}
