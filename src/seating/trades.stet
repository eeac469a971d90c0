// Finds readers whom two harmless tests could share, and moves the rival that holds them aside.
// `find_room` tries these trades when no chain of moves gains a reader.
part of seating

// The readers whom two harmless tests could share, if a rival of both didn't hold some of them.
type Overlap {
  readers: ReaderSet,
  rivals: BitSet,  // the tests that conflict with both
  holder: Size,    // the one of those that's asked to move
}

// A large round has thousands of overlaps, and trying each costs a search. A round of three has at
// most one.
const overlaps_per_pass = 16

// Returns the overlaps among the stuck tests that are likeliest to make room for a newcomer: those
// of the newcomer itself and of the largest tests.
fn Seating.overlaps(self, newcomer: Size, stuck: BitSet) -> List<Overlap> {
  proved require @are_tests(stuck)
  claim every overlap in result { overlap.holder < @demands.size }

  tests = stuck.list().sorted_by(test => (test != newcomer, -@demands[test].size))
  var overlaps = List<Overlap>()
  for i, first in tests {
    first_rivals = BitSet.of(@demands[first].rivals)
    for second in tests[..i] {
      if first_rivals.has(second) { continue }
      var readers = copy @demands[first].eligible, rivals = BitSet.of(@demands[second].rivals)
      readers.retain_all(@demands[second].eligible)
      rivals.retain_all(first_rivals)
      for holder in tests {
        if not rivals.has(holder) or not @members[holder].has_any(readers) { continue }
        overlaps.push(Overlap { readers, rivals, holder })
        if overlaps.size == overlaps_per_pass { return overlaps }
      }
    }
  }

  overlaps
}

// Moves an overlap's holder from `count` of its readers to others outside it, and returns those
// that it left. Returns none, and changes nothing, if it can't.
fn Seating.vacate(edit self, overlap: Overlap, count: Int) -> ReaderSet? {
  proved require overlap.holder < @demands.size, @is_settled(), count > 0
  claim @is_settled()
  claim if result is none { identical(self, old self) }

  var held = copy overlap.readers
  held.retain_all(@members[overlap.holder].value)
  if held.count() < count { return none }

  before = @members
  vacated = held.lowest(count)
  @members[overlap.holder].edit_value(members => members.remove_all(vacated))
  var pinned = Pinned { ban: Ban { tests: overlap.rivals, readers: overlap.readers } }
  if @fill(overlap.holder, edit pinned) { return vacated }
  @members = before
  none
}
