// Shares readers among tests. Both are numbers here: a test is its index among the demands, and
// readers with low numbers are taken first. So tests that don't conflict pile onto the same
// readers, which leaves the most for a test that conflicts with them all.
import bitset { BitSet }

pub data Demand {
  size: Int,
  eligible: BitSet,    // the readers in its audience who aren't resting
  rivals: List<Size>,  // the other tests that it conflicts with
}

pub type Seating { demands: List<Demand>, members: List<BitSet> }

pub fn Seating.new(take demands: List<Demand>) -> Seating {
  Seating { members: List.filled(demands.size, BitSet.new()), demands }
}

pub fn Seating.readers(self, test: Size) -> List<Size> { @members[test].list() }

// Gives a test its full size, or returns false and changes nothing.
pub fn Seating.admit(edit self, test: Size) -> Bool {
  demand = @demands[test]
  var free = copy demand.eligible
  for rival in demand.rivals { free.remove_all(@members[rival]) }
  if free.count() < demand.size { return false }
  @members[test] = BitSet.of(free.list().first_items(demand.size))
  true
}
