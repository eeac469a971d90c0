// Shares readers among tests. Both are numbers here: a test is its index among the demands, and
// readers with low numbers are taken first. So tests that don't conflict pile onto the same
// readers, which leaves the most for a test that conflicts with them all.
//
// This file keeps the seating, and admits tests to it one at a time. The rest is in seating/:
// 1. growth.stet finds room for the test that's being admitted, a batch of readers at a time.
// 2. chains.stet finds each batch, by moving rivals onto other readers.
// 3. trades.stet has harmless tests share more readers, when moves alone aren't enough.
// 4. blame.stet picks the rivals to name, if the test still doesn't fit.
// 5. redraw.stet swaps the tests' readers for fair samples, once all have had their turns.
import bitset { BitSet }
import random
import ./lottery
import ./reader_set { ReaderSet, shares_add_up, size_of_cover }

part seating/growth, seating/chains, seating/trades, seating/blame, seating/redraw
part seating/terms, proofs/seating

pub data Demand {
  size: Int,
  eligible: ReaderSet,  // the readers in its audience who aren't resting
  rivals: List<Size>,   // the other tests that it can't share readers with
}

// The sets are Frozen so that a search can save them all cheaply, and go back to them.
pub type Seating {
  pub readonly demands: Frozen<List<Demand>>,
  pub readonly members: List<Frozen<ReaderSet>>,
  quotas: List<Int>,  // how many members each test has, except in the middle of a search
  pub readonly admitted: List<Size>,  // in the order that they came
}
  claim are_consistent(@demands)
  claim keeps_rivals_apart(@demands, @members)
  claim @quotas.size == @demands.size
  claim every test in 0..@demands.size {
    @members[test].size() <= @quotas[test] <= @demands[test].size
  }
  claim @admitted.all_distinct(test => test), every test in @admitted { test < @demands.size }

// A test that didn't fit, and the seating in which it came closest. Finding whom to blame takes far
// longer than the search did, so that's left until someone asks.
pub type Miss { pub readonly test: Size, pub readonly closest: Seating }
  claim @closest.is_short(@test)

pub fn Seating.new(take demands: List<Demand>) -> Seating {
  proved require are_consistent(demands)
  claim identical(result.demands.value, old demands),
    result.admitted.is_empty(),
    result.is_all_or_nothing()

  Seating.empty(Frozen.of(demands))
}

fn Seating.empty(take demands: Frozen<List<Demand>>) -> Seating {
  proved require are_consistent(demands)
  claim identical(result.demands, old demands),
    result.admitted.is_empty(),
    result.is_all_or_nothing()

  members = List.filled(demands.size, Frozen.of(ReaderSet.new()))
  Seating { members, quotas: List.filled(demands.size, 0), admitted: [], demands }
}

pub fn Seating.readers(self, test: Size) -> List<Size> {
  proved require test < @demands.size, @is_all_or_nothing()
  claim result.all_distinct(reader => reader), every reader in result { @members[test].has(reader) }
  claim if @admitted.has(test) { result.size == @demands[test].size }

  @members[test].list()
}

// Changes what a test asks for before it's admitted, such as to try it on another day.
pub fn Seating.replace_demand(edit self, test: Size, demand: Demand) {
  proved require test < @demands.size, @is_all_or_nothing(), not @admitted.has(test)
  proved require demand.size >= 0, demand.rivals.all_distinct(rival => rival)
  proved require every rival in demand.rivals { rival < @demands.size and rival != test }
  claim @is_all_or_nothing(), @admitted == old @admitted
  claim replaces((old @demands).value, @demands.value, test, demand)

  @demands = Frozen.of(with_demand(@demands.value, test, demand))
}

fn with_demand(before: [Demand], test: Size, demand: Demand) -> List<Demand> {
  proved require test < before.size, are_consistent(before)
  proved require demand.size >= 0, demand.rivals.all_distinct(rival => rival)
  proved require every rival in demand.rivals { rival < before.size and rival != test }
  claim replaces(before, result, test, demand), are_consistent(result)

  List.filled_by(before.size, other => {
    if other == test { demand } else { before[other].with_rival(test, demand.rivals.has(other)) }
  })
}

// Rivals are kept in order, so that the search doesn't depend on which days were tried before.
fn Demand.with_rival(self, test: Size, is_rival: Bool) -> Demand {
  proved require @rivals.all_distinct(rival => rival)
  claim result.size == @size, identical(result.eligible, @eligible)
  claim result.rivals.all_distinct(rival => rival)
  claim every rival: Size {
    result.rivals.has(rival) == if rival == test { is_rival } else { @rivals.has(rival) }
  }

  var rivals = @rivals.filter(rival => rival != test)
  if is_rival { rivals.insert(rivals.count(rival => rival < test), test) }
  Demand { size: @size, eligible: @eligible, rivals }
}

// Gives a test its full size, or changes nothing and returns how close it came. Tests that were
// admitted earlier may have to swap some readers for others, but they keep their sizes.
pub fn Seating.admit(edit self, test: Size) -> Miss? {
  proved require test < @demands.size, @is_all_or_nothing(), not @admitted.has(test)
  claim @is_all_or_nothing()
  claim if result is none { @admitted == old @admitted + [test] } else { identical(self, old self) }
  claim if result is some(miss) { miss.test == test and miss.closest.is_attempt(test, self) }

  before = @members
  if @find_room(test) {
    @admitted.push(test)
    return none
  }

  proof rivals_hold_the_rest(self, test)
  miss = Miss { test, closest: self }
  @members = before
  @quotas[test] = 0
  miss
}
