// Draws a fair sample of readers, which still comes as early in their order as it can.
import random
import xxh
import ./reader_set { ReaderSet }

// Two readers are of one kind if they're in just the same audiences. Nothing but their numbers
// tells them apart, and those are random, so either can stand in for the other in a sample.
pub type Kind = u64

// A season's first day takes readers by their numbers, and each later day has a seed to shuffle
// them.
pub type Order = by_number | shuffled(seed: u64)

// Returns each reader's kind, which is the XOR of a random tag for each of their audiences.
pub fn kinds_of(audiences: [ReaderSet], edit rng: random.Rng) -> List<Kind> {
  claim every audience in audiences {
    every reader: Int {
      if audience.has(reader) { reader < result.size }
    }
  }

  var kinds = List<Kind>()
  for audience in audiences {
    tag = rng.next()
    for reader in audience.list() {
      kinds.grow_to(reader + 1, 0)
      kinds[reader] ^= tag
    }
  }

  kinds
}

fn line_up(pool: ReaderSet, order: Order) -> List<Size> {
  claim result.size == pool.size(), result.all_distinct(reader => reader)
  claim every reader in result { pool.has(reader) }

  var readers = pool.list()
  if order is :shuffled(seed) {
    readers.sort_by_int(reader => Int(xxh.xxh64(u64(reader).le_bytes(), seed) >> 1))
  }

  readers
}

// Chance decides how many of each kind are drawn, and then the first of that kind are taken.
pub fn draw(
  pool: ReaderSet,
  count: Int,
  kinds: [Kind],
  order: Order,
  edit rng: random.Rng,
) -> ReaderSet {
  proved require 0 <= count <= pool.size(),
    every reader: Int {
      if pool.has(reader) { reader < kinds.size }
    }

  claim result.is_within(pool), result.size() == count

  readers = line_up(pool, order)
  prove count <= readers.size
  prove every reader in readers { reader < kinds.size }
  in_order = readers.map(reader => kinds[reader])
  var shuffled = copy in_order, wanted = Map<Kind, Int>()
  rng.shuffle(edit shuffled)
  for at in 0..count {
    invariant wanted.values().sum() == at
    invariant every kind: Kind {
      (wanted.get(kind) else 0) == shuffled[..at].count(k => k == kind)
    }

    wanted.increment(shuffled[at])
  }

  prove every kind: Kind {
    shuffled[..count].count(k => k == kind) <= in_order.count(k => k == kind)
  } by {
    prove shuffled.count(k => k == kind) == in_order.count(k => k == kind)
  }

  var drawn = ReaderSet.new()
  for at, reader in readers {
    invariant drawn.size() + wanted.values().sum() == count
    invariant every n: Int {
      if drawn.has(n) { readers[..at].has(n) }
    }

    invariant every kind: Kind {
      0 <= (wanted.get(kind) else 0) <= in_order[at..].count(k => k == kind)
    }

    if edit wanted.get(in_order[at]) is some(left) and left > 0 {
      left -= 1
      drawn.add(reader)
    }
  }

  prove every _, left in wanted { left == 0 }
  drawn
}
