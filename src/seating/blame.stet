// Says what a test that missed could have had, and picks the rivals to blame. It does that by
// trials, each of which withdraws some rivals and calls `find_room` for the other tests again.
part of seating

// `available` is the most readers that were found for a test that didn't fit.
pub data Shortfall { available: Int, holders: List<Holder> }

// A rival, and how many of the test's eligible readers it kept.
pub data Holder { test: Size, held: Int }

// Says what the test lacked, and which rivals are to blame.
pub fn Miss.shortfall(self) -> Shortfall {
  claim @closest.is_shortfall(@test, result)

  // The counts are all those of one seating, in which the test has what's available.
  claim any best: Seating {
    best.is_attempt(@test, @closest)
      and best.members[@test].size() == result.available
      and best.has_moved_aside(@test)
      and best.are_counted(result.holders, @test)
      and result.holders == best.blame(@test)
  }

  var best = copy @closest
  best.clear_audience(@test)
  shortfall = Shortfall { available: best.quotas[@test], holders: best.blame(@test) }
  spec demand = best.demands[@test]
  prove every holder in shortfall.holders {
    holder.held + shortfall.available <= demand.eligible.size()
  } by {
    shares_add_up(demand.eligible, best.members[holder.test].value, best.members[@test].value)
  }

  prove if demand.eligible.size() >= demand.size {
    demand.rivals.has(best.admitted_rivals(@test)[0])
  }

  shortfall
}

// Moves a test's rivals out of its audience, as far as there are free readers for them elsewhere.
// The search only moves a rival where that gains a reader, and it doesn't if a second rival stays.
fn Seating.clear_audience(edit self, test: Size) {
  proved require test < @demands.size, @is_settled()
  claim @is_settled(), @has_moved_aside(test)

  for at, rival in @demands[test].rivals {
    invariant @is_settled(), keeps_rivals_apart(@demands, @members)

    // A rival that has moved aside stays that way, since only readers of the audience are freed.
    invariant every other in @demands[test].rivals[..at] { @is_out_of_the_way(other, test) }

    var held = copy @members[rival].value
    held.retain_all(@demands[test].eligible)
    if held.is_empty() { continue }

    var elsewhere = @without(@demands[rival].eligible, @demands[rival].rivals + [rival])
    elsewhere.remove_all(@demands[test].eligible)
    taken = elsewhere.lowest(held.count())
    spec before = self

    @members[rival].edit_value(members => {
      members.remove_all(held.lowest(taken.count()))
      members.add_all(taken)
    })

    prove @is_out_of_the_way(rival, test)
    prove every other in @demands[test].rivals[..at] {
      every reader: Int {
        if @is_free(reader, other) {
          before.is_free(reader, other) or @demands[test].eligible.has(reader)
        }
      }
    }
  }
}

// Returns rivals that would make room for a test if they were all withdrawn, and of which none
// could stay, with the largest first. It's empty if the test wouldn't fit even without any rivals.
fn Seating.blame(self, test: Size) -> List<Holder> {
  proved require test < @demands.size
  claim @are_rivals(result, test), @are_counted(result, test)
  claim result.is_empty()
    == (@demands[test].eligible.size() < @demands[test].size
      or every rival in @demands[test].rivals { not @admitted.has(rival) })

  // Withdrawing them all makes room, or else does as well as withdrawing every rival.
  claim result.is_empty()
    or @waiting_without(test, result.reversed()).is_empty()
    or any all: List<Holder> {
      @has_every_rival(all, test)
        and are_among(@waiting_without(test, result.reversed()), @waiting_without(test, all))
    }

  // If any of them stayed, some test would wait that otherwise wouldn't.
  claim result.size <= 1 or every i in 0..result.size {
    not are_among(
      @waiting_without(test, result.reversed().without(i)),
      @waiting_without(test, result.reversed()),
    )
  }

  demand = @demands[test]
  if demand.eligible.count() < demand.size { return [] }

  var holders = demand.rivals.filter(rival => @admitted.has(rival)).map(rival => {
    Holder { test: rival, held: demand.eligible.count_shared(@members[rival].value) }
  })

  holders.sort_by(holder => holder.held)
  spec all_holders = holders
  prove @are_counted(holders, test)
  prove every holder in holders {
    @admitted.has(holder.test) and demand.rivals.has(holder.test)
  }

  prove @has_every_rival(holders, test)

  // Each trial plans the round again, so begin with the few suspects, if they're enough.
  var blamed = @suspects(test, holders)
  var waiting = @waiting_without(test, blamed)
  if blamed.is_empty() or not waiting.is_empty() {
    blamed = holders
    waiting = @waiting_without(test, blamed)
  }

  needed = @excuse(test, blamed, waiting)
  proof reversed_twice(needed)
  prove are_picked_from(needed, all_holders)
  prove every holder in needed.reversed() { all_holders.has(holder) }
  prove @are_rivals(needed.reversed(), test)
  needed.reversed()
}

// Tries to excuse each holder in turn, smallest first, and returns those that are left. `at_first`
// has the tests that would wait if all were withdrawn, and one is excused if that adds none.
//
// The search can miss, so excusing one casts doubt on those that seemed needed, and this goes
// around until all have failed in a row.
fn Seating.excuse(self, test: Size, holders: [Holder], at_first: [Size]) -> List<Holder> {
  proved require test < @demands.size, are_picked_from(holders, holders)
  claim are_picked_from(result, holders), result.is_empty() == holders.is_empty()
  claim if at_first == @waiting_without(test, holders) {
    are_among(@waiting_without(test, result), at_first)
      and (result.size <= 1 or every i in 0..result.size {
        not are_among(@waiting_without(test, result.without(i)), @waiting_without(test, result))
      })
  }

  var blamed = copy holders, waiting = copy at_first, at = 0, failures = 0
  while blamed.size > 1 and failures < blamed.size {
    invariant are_among(waiting, at_first)
    invariant if at_first == @waiting_without(test, holders) {
      waiting == @waiting_without(test, blamed)
    }

    // The last `failures` holders before `at`, going around, couldn't be excused.
    invariant every i in 0..blamed.size {
      if at - failures <= i < at or i >= at - failures + blamed.size {
        not are_among(@waiting_without(test, blamed.without(i)), waiting)
      }
    }

    decreases (blamed.size, blamed.size - failures)

    others = blamed[..at] + blamed[at + 1..]
    would_wait = @waiting_without(test, others)
    if would_wait.all(other => waiting.has(other)) {
      blamed = others
      waiting = would_wait
      failures = 0
    } else {
      at += 1
      failures += 1
    }

    if at == blamed.size { at = 0 }
  }

  blamed
}

// Returns holders whose readers would be enough for a test even if nobody else moved. It leaves out
// the earlier ones if it can.
fn Seating.suspects(self, test: Size, holders: [Holder]) -> List<Holder> {
  proved require test < @demands.size, every holder in holders { holder.test < @demands.size }
  proved require are_picked_from(holders, holders)
  claim are_picked_from(result, holders)

  demand = @demands[test]
  var left = copy demand.eligible, suspects = List<Holder>()
  var surplus = left.count() - demand.size
  for at, holder in holders {
    invariant are_picked_from(suspects, holders[..at])

    lost = left.count_shared(@members[holder.test].value)
    if lost <= surplus {
      left.remove_all(@members[holder.test].value)
      surplus -= lost
    } else {
      suspects.push(holder)
    }
  }

  suspects
}

// Returns those of a test and the admitted ones that would wait if these were withdrawn. What the
// search finds depends on where it begins, so this begins with nobody seated, as the next plan
// would.
fn Seating.waiting_without(self, test: Size, withdrawn: [Holder]) -> List<Size> {
  proved require test < @demands.size
  claim any other: Seating {
    identical(other.demands, @demands)
      and (other.is_full(test) or result.has(test))
      and other.seats_all(@admitted, withdrawn, result)
  }

  var seating = Seating.empty(@demands), waiting = List<Size>()
  for at, other in @admitted {
    invariant seating.seats_all(@admitted[..at], withdrawn, waiting)

    if withdrawn.any(holder => holder.test == other) { continue }
    members = seating.members
    quota = seating.quotas[other]
    if not seating.find_room(other) {
      seating.members = members
      seating.quotas[other] = quota
      waiting.push(other)
    }
  }

  if not seating.find_room(test) { waiting.push(test) }
  waiting
}
