// A set of readers, by their numbers. It's a BitSet that does its own counting, since proofs don't
// know what a BitSet's counts give, and a test's size is a count.
import bitset { BitSet }

pub type ReaderSet { bits: BitSet }

// No set has a number this large.
const limit = 1 << 60

spec fn numbers() -> [Int] { range_list(0, limit) }

pub spec fn ReaderSet.has(self, reader: Int) -> Bool {
  opaque

  claim if result { 0 <= reader < limit }

  0 <= reader < limit and @bits.has(reader)
}

pub spec fn ReaderSet.size(self) -> Int {
  opaque

  claim 0 <= result <= limit
  claim (result == 0) == every n: Int { not @has(n) }

  numbers().count(n => @has(n))
}

pub spec fn ReaderSet.shared(self, other: ReaderSet) -> Int {
  opaque

  claim 0 <= result <= min(@size(), other.size())
  claim (result == 0) == @is_apart_from(other)
  claim if @is_within(other) { result == @size() }
  claim if other.is_within(self) { result == other.size() }

  numbers().count(n => @has(n) and other.has(n))
}

pub spec fn ReaderSet.is_within(self, other: ReaderSet) -> Bool {
  every n: Int {
    if @has(n) { other.has(n) }
  }
}

pub spec fn ReaderSet.is_apart_from(self, other: ReaderSet) -> Bool {
  every n: Int { not (@has(n) and other.has(n)) }
}

pub fn ReaderSet.new() -> ReaderSet {
  claim every n: Int { not result.has(n) }
  claim result.size() == 0

  ReaderSet { bits: BitSet.new() }
}

pub fn ReaderSet.is_empty(self) -> Bool {
  claim result == (@size() == 0)

  @bits.is_empty()
}

pub fn ReaderSet.has_any(self, other: ReaderSet) -> Bool {
  claim result == not @is_apart_from(other)

  @bits.has_any(other.bits)
}

pub fn ReaderSet.count(self) -> Size {
  claim result == @size()

  @count_shared(self)
}

pub fn ReaderSet.count_shared(self, other: ReaderSet) -> Size {
  claim result == @shared(other)

  ours = @bits.key()
  theirs = other.bits.key()
  var count = 0
  for at in 0..min(ours.size, theirs.size) {
    invariant 0 <= count <= 64 * at
    invariant count == range_list(0, 64 * at).count(n => @has(n) and other.has(n))

    proof count_word(self, other, at, ours[at] & theirs[at])
    count += (ours[at] & theirs[at]).count_ones()
  }

  proof count_below(64 * min(ours.size, theirs.size), n => @has(n) and other.has(n))
  count
}

pub fn ReaderSet.add(edit self, reader: Size) {
  claim every n: Int { @has(n) == (n == reader or (old self).has(n)) }
  claim @size() == (old self).size() + Int(not (old self).has(reader))

  spec before = self
  @bits.add(reader)
  proof count_differs_at(numbers(), reader, n => @has(n), n => before.has(n))
}

pub fn ReaderSet.add_all(edit self, other: ReaderSet) {
  claim every n: Int { @has(n) == ((old self).has(n) or other.has(n)) }
  claim @size() == (old self).size() + other.size() - (old self).shared(other)

  @bits.add_all(other.bits)
}

pub fn ReaderSet.remove_all(edit self, other: ReaderSet) {
  claim every n: Int { @has(n) == ((old self).has(n) and not other.has(n)) }
  claim @size() == (old self).size() - (old self).shared(other)

  @bits.remove_all(other.bits)
}

pub fn ReaderSet.retain_all(edit self, other: ReaderSet) {
  claim every n: Int { @has(n) == ((old self).has(n) and other.has(n)) }
  claim @size() == (old self).shared(other)

  @bits.retain_all(other.bits)
}

// Returns the lowest `count` readers, or all of them if there are fewer.
pub fn ReaderSet.lowest(self, count: Int) -> ReaderSet {
  require count >= 0
  claim result.is_within(self)
  claim result.size() == min(count, @size())
  claim if count >= @size() { @is_within(result) }

  var lowest = ReaderSet.new(), size = 0
  for reader in @bits.iter() {
    invariant size == lowest.size() and size <= count
    invariant every n: Int { @has(n) == (lowest.has(n) or _rest.has(n)) }
    invariant every n: Int { not (lowest.has(n) and _rest.has(n)) }

    if size == count { break }
    lowest.add(reader)
    size += 1
  }

  lowest
}

// Returns the readers in ascending order.
pub fn ReaderSet.list(self) -> List<Size> {
  claim result.size == @size(), result.all_distinct(n => n)
  claim every n in result { @has(n) }

  readers = @bits.list()
  spec members = numbers().filter(n => @has(n))
  prove every j in 0..readers.size {
    every i in 0..j { readers[i] < readers[j] }
  }

  prove every n in readers { @has(n) and numbers()[n] == n and members.has(n) }
  proof pigeonhole(readers, n => Int(n), members)
  proof pigeonhole(members, n => n, readers.map(n => Int(n)))
  readers
}

// A word's set bits are the readers that both sets have among the next 64.
proof fn count_word(a: ReaderSet, b: ReaderSet, at: Size, word: u64) {
  require every k in 0..64 {
    has_bit(word, k) == (a.has(64 * at + k) and b.has(64 * at + k))
  }

  claim range_list(0, 64 * at + 64).count(n => a.has(n) and b.has(n))
    == range_list(0, 64 * at).count(n => a.has(n) and b.has(n)) + word.count_ones()

  prove word.count_ones() == range_list(0, 64).count(k => has_bit(word, k))
  prove every j in 0..65 {
    range_list(0, 64 * at + j).count(n => a.has(n) and b.has(n))
      == range_list(0, 64 * at).count(n => a.has(n) and b.has(n))
        + range_list(0, j).count(k => has_bit(word, k))
  }
}

proof fn count_below(end: Int, is_member: fn(Int) -> Bool) {
  require 0 <= end <= limit, every n in end..limit { not is_member(n) }
  claim numbers().count(is_member) == range_list(0, end).count(is_member)

  range_list_join(0, end, limit)
  count_join(range_list(0, end), range_list(end, limit), is_member)
  count_range(range_list(end, limit), is_member)
}

// If `first` and the picked sets have all of a set's readers, it's no larger than they are
// together.
pub proof fn size_of_cover(
  whole: ReaderSet,
  first: ReaderSet,
  sets: [Frozen<ReaderSet>],
  picks: [Int],
) {
  require every pick in picks { 0 <= pick < sets.size }
  require every n: Int {
    if whole.has(n) {
      first.has(n) or any pick in picks { sets[pick].has(n) }
    }
  }

  claim whole.size() <= first.size() + picks.sum(pick => sets[pick].size())

  size_of_union(first, sets, picks)
  prove whole.size() <= numbers().count(n => is_in_any(n, first, sets, picks))
}

spec fn is_in_any(n: Int, first: ReaderSet, sets: [Frozen<ReaderSet>], picks: [Int]) -> Bool {
  first.has(n) or any pick in picks { 0 <= pick < sets.size and sets[pick].has(n) }
}

proof fn size_of_union(first: ReaderSet, sets: [Frozen<ReaderSet>], picks: [Int]) {
  require every pick in picks { 0 <= pick < sets.size }
  claim numbers().count(n => is_in_any(n, first, sets, picks))
    <= first.size() + picks.sum(pick => sets[pick].size())

  if picks.last() is some(last) {
    others = picks[..picks.size - 1]
    size_of_union(first, sets, others)
    prove every n in numbers() {
      is_in_any(n, first, sets, picks) == (is_in_any(n, first, sets, others) or sets[last].has(n))
    }

    prove numbers().count(n => is_in_any(n, first, sets, picks))
      <= numbers().count(n => is_in_any(n, first, sets, others))
        + numbers().count(n => sets[last].has(n))
  }
}

pub proof fn shares_add_up(whole: ReaderSet, a: ReaderSet, b: ReaderSet) {
  require a.is_apart_from(b)
  claim whole.shared(a) + whole.shared(b) <= whole.size()
}

// A set that only has numbers below `end` can be counted from those.
pub proof fn counts_below(set: ReaderSet, other: ReaderSet, end: Size) {
  require every n: Int {
    if set.has(n) { n < end }
  }

  claim set.size() == range_list(0, end).count(n => set.has(n))
  claim set.shared(other) == range_list(0, end).count(n => set.has(n) and other.has(n))

  count_below(end, n => set.has(n))
  count_below(end, n => set.has(n) and other.has(n))
}

pub proof fn size_of_difference(whole: ReaderSet, removed: ReaderSet, rest: ReaderSet) {
  require every n: Int { rest.has(n) == (whole.has(n) and not removed.has(n)) }
  claim rest.size() == whole.size() - whole.shared(removed)
}
