// A set of readers, by their numbers. It's a BitSet that does its own counting, since proofs don't
// know what a BitSet's counts give, and a test's size is a count.
import bitset { BitSet }

part proofs/reader_set

pub type ReaderSet { bits: BitSet }

// No set has a number this large.
const limit = 1 << 60

spec fn numbers() -> [Int] { range_list(0, limit) }

pub spec fn ReaderSet.has(self, reader: Int) -> Bool {
  opaque

  claim if result { 0 <= reader < limit }

  0 <= reader < limit and @bits.has(reader)
}

pub spec fn ReaderSet.size(self) -> Int {
  opaque

  claim 0 <= result <= limit
  claim (result == 0) == every n: Int { not @has(n) }

  numbers().count(n => @has(n))
}

pub spec fn ReaderSet.shared(self, other: ReaderSet) -> Int {
  opaque

  claim 0 <= result <= min(@size(), other.size())
  claim (result == 0) == @is_apart_from(other)
  claim if @is_within(other) { result == @size() }
  claim if other.is_within(self) { result == other.size() }

  numbers().count(n => @has(n) and other.has(n))
}

pub spec fn ReaderSet.is_within(self, other: ReaderSet) -> Bool {
  every n: Int {
    if @has(n) { other.has(n) }
  }
}

pub spec fn ReaderSet.is_apart_from(self, other: ReaderSet) -> Bool {
  every n: Int { not (@has(n) and other.has(n)) }
}

pub fn ReaderSet.new() -> ReaderSet {
  claim every n: Int { not result.has(n) }
  claim result.size() == 0

  ReaderSet { bits: BitSet.new() }
}

pub fn ReaderSet.is_empty(self) -> Bool {
  claim result == (@size() == 0)

  @bits.is_empty()
}

pub fn ReaderSet.has_any(self, other: ReaderSet) -> Bool {
  claim result == not @is_apart_from(other)

  @bits.has_any(other.bits)
}

pub fn ReaderSet.count(self) -> Size {
  claim result == @size()

  @count_shared(self)
}

pub fn ReaderSet.count_shared(self, other: ReaderSet) -> Size {
  claim result == @shared(other)

  ours = @bits.key()
  theirs = other.bits.key()
  var count = 0
  for at in 0..min(ours.size, theirs.size) {
    invariant count == range_list(0, 64 * at).count(n => @has(n) and other.has(n))

    proof count_word(self, other, at, ours[at] & theirs[at])
    count += (ours[at] & theirs[at]).count_ones()
  }

  proof count_below(64 * min(ours.size, theirs.size), n => @has(n) and other.has(n))
  count
}

pub fn ReaderSet.add(edit self, reader: Size) {
  claim every n: Int { @has(n) == (n == reader or (old self).has(n)) }
  claim @size() == (old self).size() + Int(not (old self).has(reader))

  spec before = self
  @bits.add(reader)
  proof count_differs_at(numbers(), reader, n => @has(n), n => before.has(n))
}

pub fn ReaderSet.add_all(edit self, other: ReaderSet) {
  claim every n: Int { @has(n) == ((old self).has(n) or other.has(n)) }
  claim @size() == (old self).size() + other.size() - (old self).shared(other)

  @bits.add_all(other.bits)
}

pub fn ReaderSet.remove_all(edit self, other: ReaderSet) {
  claim every n: Int { @has(n) == ((old self).has(n) and not other.has(n)) }
  claim @size() == (old self).size() - (old self).shared(other)

  @bits.remove_all(other.bits)
}

pub fn ReaderSet.retain_all(edit self, other: ReaderSet) {
  claim every n: Int { @has(n) == ((old self).has(n) and other.has(n)) }
  claim @size() == (old self).shared(other)

  @bits.retain_all(other.bits)
}

// Returns the lowest `count` readers, or all of them if there are fewer.
pub fn ReaderSet.lowest(self, count: Int) -> ReaderSet {
  require count >= 0
  claim result.is_within(self)
  claim result.size() == min(count, @size())
  claim if count >= @size() { @is_within(result) }

  var lowest = ReaderSet.new(), size = 0
  for reader in @bits.iter() {
    invariant size == lowest.size() and size <= count
    invariant every n: Int { @has(n) == (lowest.has(n) or _rest.has(n)) }
    invariant every n: Int { not (lowest.has(n) and _rest.has(n)) }

    if size == count { break }
    lowest.add(reader)
    size += 1
  }

  lowest
}

// Returns the readers in ascending order.
pub fn ReaderSet.list(self) -> List<Size> {
  claim result.size == @size(), result.all_distinct(n => n)
  claim every n in result { @has(n) }

  readers = @bits.list()
  spec members = numbers().filter(n => @has(n))
  prove every j in 0..readers.size {
    every i in 0..j { readers[i] < readers[j] }
  }

  prove every n in readers { @has(n) and numbers()[n] == n and members.has(n) }
  proof pigeonhole(readers, n => Int(n), members)
  proof pigeonhole(members, n => n, readers.map(n => Int(n)))
  readers
}
