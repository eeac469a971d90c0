// Draws a fair sample of readers, which still comes as early in their order as it can.
import random
import xxh
import ./reader_set { ReaderSet }

// Two readers are of one kind if they're in just the same audiences. Nothing but their numbers
// tells them apart, and those are random, so either can stand in for the other in a sample.
pub type Kind = u64

// A season's first day takes readers by their numbers, and each later day has a seed to shuffle
// them.
pub type Order = by_number | shuffled(seed: u64)

// Returns each reader's kind, which is the XOR of a random tag for each of their audiences.
pub fn kinds_of(audiences: [ReaderSet], edit rng: random.Rng) -> List<Kind> {
  claim every audience in audiences {
    every reader: Int {
      if audience.has(reader) { reader < result.size }
    }
  }

  var kinds = List<Kind>()
  for audience in audiences {
    tag = rng.next()
    for reader in audience.list() {
      kinds.grow_to(reader + 1, 0)
      kinds[reader] ^= tag
    }
  }

  kinds
}

fn line_up(pool: ReaderSet, order: Order) -> List<Size> {
  claim result.size == pool.size(), result.all_distinct(reader => reader)
  claim every reader in result { pool.has(reader) }

  var readers = pool.list()
  if order is :shuffled(seed) {
    readers.sort_by_int(reader => Int(xxh.xxh64(u64(reader).le_bytes(), seed) >> 1))
  }

  readers
}

// Returns the pool's first readers in this order.
pub fn first(pool: ReaderSet, count: Int, order: Order) -> ReaderSet {
  proved require 0 <= count <= pool.size()
  claim result.is_within(pool), result.size() == count

  if order is :by_number { return pool.lowest(count) }
  readers = line_up(pool, order)
  var drawn = ReaderSet.new()
  for at in 0..count {
    invariant every n: Int {
      if drawn.has(n) { readers[..at].has(n) }
    }

    drawn.add(readers[at])
  }

  drawn
}

pub spec fn have_kinds(readers: ReaderSet, kinds: [Kind]) -> Bool {
  every reader: Int {
    if readers.has(reader) { reader < kinds.size }
  }
}

// Chance decides how many of each kind are drawn, and then the first of that kind are taken.
pub fn draw(
  pool: ReaderSet,
  count: Int,
  kinds: [Kind],
  order: Order,
  edit rng: random.Rng,
) -> ReaderSet {
  proved require 0 <= count <= pool.size(), have_kinds(pool, kinds)
  claim result.is_within(pool), result.size() == count

  readers = line_up(pool, order)
  in_order = readers.map(reader => kinds[reader])
  var shuffled = copy in_order
  rng.shuffle(edit shuffled)

  first_of_kinds(readers, in_order, shuffled[..count])
}

// Swaps as many of a sample's readers as it can for spare ones of the same kinds.
pub fn with_stand_ins(
  take sample: ReaderSet,
  take spare: ReaderSet,
  kinds: [Kind],
  order: Order,
) -> ReaderSet {
  proved require have_kinds(sample, kinds), have_kinds(spare, kinds)
  claim result.size() == (old sample).size()
  claim every n: Int {
    if result.has(n) { (old sample).has(n) or (old spare).has(n) }
  }

  var needed = copy sample
  needed.remove_all(spare)
  spare.remove_all(sample)
  sample.remove_all(needed)
  readers = line_up(spare, order) + line_up(needed, order)
  in_order = readers.map(reader => kinds[reader])
  sample.add_all(first_of_kinds(readers, in_order, in_order[spare.count()..]))
  sample
}

// For each of `to_match`, takes the next reader of that kind. `in_order` has the readers' kinds.
fn first_of_kinds(readers: [Size], in_order: [Kind], to_match: [Kind]) -> ReaderSet {
  proved require readers.all_distinct(reader => reader), in_order.size == readers.size
  proved require every kind: Kind {
    to_match.count(k => k == kind) <= in_order.count(k => k == kind)
  }

  claim result.size() == to_match.size
  claim every n: Int {
    if result.has(n) { readers.has(n) }
  }

  var wanted = Map<Kind, Int>()
  for at, matched in to_match {
    invariant wanted.values().sum() == at
    invariant every kind: Kind {
      (wanted.get(kind) else 0) == to_match[..at].count(k => k == kind)
    }

    wanted.increment(matched)
  }

  var drawn = ReaderSet.new()
  for at, reader in readers {
    invariant drawn.size() + wanted.values().sum() == to_match.size
    invariant every n: Int {
      if drawn.has(n) { readers[..at].has(n) }
    }

    invariant every kind: Kind {
      0 <= (wanted.get(kind) else 0) <= in_order[at..].count(k => k == kind)
    }

    if edit wanted.get(in_order[at]) is some(left) and left > 0 {
      left -= 1
      drawn.add(reader)
    }
  }

  prove every _, left in wanted { left == 0 }
  drawn
}
