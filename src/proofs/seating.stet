part of seating

// Pinning a test leaves fewer that aren't pinned.
proof fn fewer_others(seating: Seating, before: BitSet, after: BitSet) {
  require has_all(after, before)
  claim 0 <= seating.count_others(after) <= seating.count_others(before)
  claim if any test in 0..seating.demands.size { after.has(test) and not before.has(test) } {
    seating.count_others(after) < seating.count_others(before)
  }
}

// If no eligible reader is free, a test and its admitted rivals have them all between them.
proof fn rivals_hold_the_rest(seating: Seating, test: Size) {
  require test < seating.demands.size, seating.has_none_free(test)
  require every other in 0..seating.demands.size {
    other == test or seating.admitted.has(other) or seating.quotas[other] == 0
  }

  claim seating.demands[test].eligible.size()
    <= seating.quotas[test] + total_size(seating.demands, seating.admitted_rivals(test))

  rivals = seating.admitted_rivals(test)
  prove every rival in seating.demands[test].rivals {
    seating.members[rival].size() == 0 or rivals.has(rival)
  } by {
    prove range_list(0, seating.demands.size)[rival] == rival
  }

  size_of_cover(
    seating.demands[test].eligible,
    seating.members[test].value,
    seating.members,
    rivals,
  )
}
