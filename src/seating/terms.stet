// The terms that the seating's claims are written in. None of this runs.
part of seating

// Conflicts go both ways, and no test conflicts with itself.
pub spec fn are_consistent(demands: [Demand]) -> Bool {
  every test, demand in demands {
    demand.size >= 0
      and demand.rivals.all_distinct(rival => rival)
      and every rival in demand.rivals {
        rival < demands.size and rival != test and demands[rival].rivals.has(test)
      }
  }
}

// The test has this demand, and the others are as they were, except in whether it's their rival.
pub spec fn replaces(before: [Demand], after: [Demand], test: Size, demand: Demand) -> Bool {
  after.size == before.size
    and test < after.size
    and identical(after[test], demand)
    and every other in 0..after.size {
      other == test
        or (after[other].size == before[other].size
          and identical(after[other].eligible, before[other].eligible)
          and every rival: Size {
            rival == test or after[other].rivals.has(rival) == before[other].rivals.has(rival)
          })
    }
}

// Each test has only eligible readers, and none that a rival has.
pub spec fn keeps_rivals_apart(demands: [Demand], members: [Frozen<ReaderSet>]) -> Bool {
  members.size == demands.size and every test, demand in demands {
    members[test].is_within(demand.eligible) and every rival in demand.rivals {
      rival < members.size and members[test].is_apart_from(members[rival].value)
    }
  }
}

// No test is waiting for readers to replace those that it gave up.
spec fn Seating.is_settled(self) -> Bool {
  every test in 0..@demands.size { @members[test].size() == @quotas[test] }
}

// The admitted tests have their full sizes, and the others have nobody.
pub spec fn Seating.is_all_or_nothing(self) -> Bool {
  @is_settled() and every test in 0..@demands.size {
    @quotas[test] == if @admitted.has(test) { @demands[test].size } else { 0 }
  }
}

// The admitted tests that conflict with this one.
pub spec fn Seating.admitted_rivals(self, test: Size) -> [Int] {
  require test < @demands.size

  range_list(0, @demands.size).filter(other => @is_admitted_rival(other, test))
}

pub spec fn Seating.is_admitted_rival(self, other: Int, test: Size) -> Bool {
  test < @demands.size
    and @demands[test].rivals.any(rival => rival == other)
    and @admitted.any(admitted => admitted == other)
}

// A test lacks readers, though it has found all those whom its rivals can't be holding.
pub spec fn Seating.is_short(self, test: Size) -> Bool {
  test < @demands.size
    and @is_settled()
    and @quotas[test] < @demands[test].size
    and @demands[test].eligible.size()
      <= @quotas[test] + total_size(@demands, @admitted_rivals(test))
}

// A test only waits once it has found every eligible reader whom its rivals can't be holding, and
// they're blamed just if it has enough eligible readers.
pub spec fn Seating.is_shortfall(self, test: Size, shortfall: Shortfall) -> Bool {
  require test < @demands.size

  demand = @demands[test]
  eligible = demand.eligible.size()
  0 <= shortfall.available < demand.size
    and eligible - total_size(@demands, @admitted_rivals(test)) <= shortfall.available <= eligible
    and shortfall.holders.is_empty() == (eligible < demand.size)
    and @are_rivals(shortfall.holders, test)
    and every holder in shortfall.holders {
      0 <= holder.held <= min(@demands[holder.test].size, eligible - shortfall.available)
    }
}

// These are admitted rivals of the test, with none twice, and the largest holder first.
pub spec fn Seating.are_rivals(self, holders: [Holder], test: Size) -> Bool {
  test < @demands.size
    and holders.all_distinct(holder => holder.test)
    and (every i in 1..holders.size { holders[i - 1].held >= holders[i].held })
    and every holder in holders {
      @admitted.has(holder.test) and @demands[test].rivals.has(holder.test)
    }
}

// Each holder has just as many of the test's eligible readers as it's said to.
spec fn Seating.are_counted(self, holders: [Holder], test: Size) -> Bool {
  test < @demands.size and every holder in holders {
    holder.test < @demands.size
      and holder.held == @demands[test].eligible.shared(@members[holder.test].value)
  }
}

// This is another seating of the same tests, at the same sizes, and of one more.
pub spec fn Seating.is_attempt(self, test: Size, before: Seating) -> Bool {
  identical(@demands, before.demands)
    and @admitted == before.admitted
    and @is_settled()
    and @only_grew(test, before)
}

spec fn Seating.has_moved_aside(self, test: Size) -> Bool {
  test < @demands.size and every rival in @demands[test].rivals { @is_out_of_the_way(rival, test) }
}

// A rival has none of the test's eligible readers, or has no other free readers to move to.
spec fn Seating.is_out_of_the_way(self, rival: Size, test: Size) -> Bool {
  test < @demands.size
    and rival < @demands.size
    and (@members[rival].is_apart_from(@demands[test].eligible) or every reader: Int {
      if @is_free(reader, rival) { @demands[test].eligible.has(reader) }
    })
}

// What these tests need, all together.
pub spec fn total_size(demands: [Demand], tests: [Int]) -> Int {
  tests.sum(test => if 0 <= test < demands.size { demands[test].size } else { 0 })
}

// A test could have this reader with nobody moving.
spec fn Seating.is_free(self, reader: Int, test: Size) -> Bool {
  test < @demands.size
    and @demands[test].eligible.has(reader)
    and not @members[test].has(reader)
    and every rival in @demands[test].rivals { not @members[rival].has(reader) }
}

spec fn Seating.has_none_free(self, test: Size) -> Bool {
  every reader: Int { not @is_free(reader, test) }
}

// Every test has the quota that it had before, except that this one's may be larger.
spec fn Seating.only_grew(self, test: Size, before: Seating) -> Bool {
  @quotas.size == before.quotas.size and every other in 0..@quotas.size {
    if other == test {
      @quotas[other] >= before.quotas[other]
    } else {
      @quotas[other] == before.quotas[other]
    }
  }
}

spec fn has_all(tests: BitSet, some_tests: BitSet) -> Bool {
  every test: Int {
    if some_tests.has(test) { tests.has(test) }
  }
}

// How many tests aren't among these.
spec fn Seating.count_others(self, tests: BitSet) -> Int {
  range_list(0, @demands.size).count(test => 0 <= test < @demands.size and not tests.has(test))
}

// Each of these tests has its quota.
spec fn Seating.are_filled(self, tests: BitSet) -> Bool {
  every test in 0..@demands.size {
    if tests.has(test) { @members[test].size() == @quotas[test] }
  }
}

// Each of these numbers is that of a test.
spec fn Seating.are_tests(self, tests: BitSet) -> Bool {
  every test: Int {
    if tests.has(test) { 0 <= test < @demands.size }
  }
}

spec fn Seating.is_full(self, test: Size) -> Bool {
  test < @demands.size and @members[test].size() == @demands[test].size
}

// Each of these tests has its full size, unless it's withdrawn or waiting.
spec fn Seating.seats_all(self, tests: [Size], withdrawn: [Holder], waiting: [Size]) -> Bool {
  every test in tests {
    @is_full(test) or withdrawn.any(holder => holder.test == test) or waiting.has(test)
  }
}

spec fn are_among(some_tests: [Size], tests: [Size]) -> Bool {
  every test in some_tests { tests.has(test) }
}

spec fn Seating.has_every_rival(self, holders: [Holder], test: Size) -> Bool {
  test < @demands.size and every rival in @demands[test].rivals {
    if @admitted.has(rival) { holders.any(holder => holder.test == rival) }
  }
}

// These are some of the holders, with none twice, and the smallest first.
spec fn are_picked_from(picked: [Holder], holders: [Holder]) -> Bool {
  (every holder in picked { holders.has(holder) }) and every j in 0..picked.size {
    every i in 0..j {
      picked[i].test != picked[j].test and picked[i].held <= picked[j].held
    }
  }
}

// The tests are as they were, except that they may have fewer eligible readers.
spec fn Seating.narrows(self, before: Seating) -> Bool {
  @admitted == before.admitted
    and @demands.size == before.demands.size
    and every test, demand in @demands {
      demand.size == before.demands[test].size
        and identical(demand.rivals, before.demands[test].rivals)
        and demand.eligible.is_within(before.demands[test].eligible)
    }
}

// The demands are as they were, except that these tests can't have these readers.
spec fn are_without(before: [Demand], after: [Demand], tests: [Size], readers: ReaderSet) -> Bool {
  after.size == before.size and every test, demand in after {
    demand.size == before[test].size
      and identical(demand.rivals, before[test].rivals)
      and every reader: Int {
        demand.eligible.has(reader)
          == (before[test].eligible.has(reader) and not (tests.has(test) and readers.has(reader)))
      }
  }
}

// Each admitted test has its turn, and its eligible readers have their kinds.
spec fn Seating.can_draw(self, turns: [Turn], kinds: [lottery.Kind]) -> Bool {
  turns.size == @admitted.size and every at, test in @admitted {
    turns[at].test == test and lottery.have_kinds(@demands[test].eligible, kinds)
  }
}
