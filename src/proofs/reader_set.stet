// Facts about the sizes of sets.
part of reader_set

// A word's set bits are the readers that both sets have among the next 64.
proof fn count_word(a: ReaderSet, b: ReaderSet, at: Size, word: u64) {
  require every k in 0..64 {
    has_bit(word, k) == (a.has(64 * at + k) and b.has(64 * at + k))
  }

  claim range_list(0, 64 * at + 64).count(n => a.has(n) and b.has(n))
    == range_list(0, 64 * at).count(n => a.has(n) and b.has(n)) + word.count_ones()

  prove word.count_ones() == range_list(0, 64).count(k => has_bit(word, k))
  prove every j in 0..65 {
    range_list(0, 64 * at + j).count(n => a.has(n) and b.has(n))
      == range_list(0, 64 * at).count(n => a.has(n) and b.has(n))
        + range_list(0, j).count(k => has_bit(word, k))
  }
}

proof fn count_below(end: Int, is_member: fn(Int) -> Bool) {
  require 0 <= end <= limit, every n in end..limit { not is_member(n) }
  claim numbers().count(is_member) == range_list(0, end).count(is_member)

  range_list_join(0, end, limit)
}

// If `first` and the picked sets have all of a set's readers, it's no larger than they are
// together.
pub proof fn size_of_cover(
  whole: ReaderSet,
  first: ReaderSet,
  sets: [Frozen<ReaderSet>],
  picks: [Int],
) {
  require every pick in picks { 0 <= pick < sets.size }
  require every n: Int {
    if whole.has(n) {
      first.has(n) or any pick in picks { sets[pick].has(n) }
    }
  }

  claim whole.size() <= first.size() + picks.sum(pick => sets[pick].size())

  size_of_union(first, sets, picks)
}

spec fn is_in_any(n: Int, first: ReaderSet, sets: [Frozen<ReaderSet>], picks: [Int]) -> Bool {
  first.has(n) or any pick in picks { 0 <= pick < sets.size and sets[pick].has(n) }
}

proof fn size_of_union(first: ReaderSet, sets: [Frozen<ReaderSet>], picks: [Int]) {
  require every pick in picks { 0 <= pick < sets.size }
  claim numbers().count(n => is_in_any(n, first, sets, picks))
    <= first.size() + picks.sum(pick => sets[pick].size())

  if picks.last() is some(last) {
    others = picks[..picks.size - 1]
    size_of_union(first, sets, others)
  }
}

pub proof fn shares_add_up(whole: ReaderSet, a: ReaderSet, b: ReaderSet) {
  require a.is_apart_from(b)
  claim whole.shared(a) + whole.shared(b) <= whole.size()
}

// A set that only has numbers below `end` can be counted from those.
pub proof fn counts_below(set: ReaderSet, other: ReaderSet, end: Size) {
  require every n: Int {
    if set.has(n) { n < end }
  }

  claim set.size() == range_list(0, end).count(n => set.has(n))
  claim set.shared(other) == range_list(0, end).count(n => set.has(n) and other.has(n))

  count_below(end, n => set.has(n))
  count_below(end, n => set.has(n) and other.has(n))
}
