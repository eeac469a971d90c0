// Draws the admitted tests' samples. The search takes the lowest readers who are free, and those
// are no fair sample once a rival has picked them over. So the tests draw again in order of
// importance, and the lesser ones only stay seated to show that there's still room for them.
part of seating

// A search that gains just a reader or two at a time can take minutes. So one for a sample ends
// when it can't gain one in this many of those that the test lacks. With up to two lesser tests,
// it can gain half of them at a time if there's room for them all.
const patience = 64

// How a test draws. It gets the same sample each time that it's tried, since a fresh one would
// favor the samples that happen to fit.
data Turn { test: Size, order: lottery.Order, seed: u64, has_first_pick: Bool }

// The tests that have drawn have `samples`, and the others are still in `seating`. There, a test's
// eligible readers are just those whom its more important rivals have left.
type Drawing { seating: Seating, samples: List<Frozen<ReaderSet>> }

// Gives each admitted test a fair sample, or else as much of one as leaves room for the others.
pub fn Seating.redraw(edit self, orders: [lottery.Order], edit rng: random.Rng) {
  proved require @is_all_or_nothing(), orders.size == @demands.size
  claim @is_all_or_nothing()

  kinds = lottery.kinds_of(@admitted.map(test => @demands[test].eligible), edit rng)
  turns = @turns(orders, edit rng)
  samples = List.filled(@demands.size, Frozen.of(ReaderSet.new()))
  var drawing = Drawing { seating: self, samples }, done = 0, batch = turns.size

  // Moving the lesser tests aside is what takes the time, so that's done for many turns at once.
  while done < turns.size {
    next = turns[done..].first_items(batch)
    if (copy drawing).after_fair(next, kinds) is some(further) {
      drawing = further
      done += next.size
      batch = 2 * next.size
    } else if next.size > 1 {
      batch = next.size.ceil_div(4)
    } else {
      drawing.seating.seat_nearest(next[0], kinds)
      drawing.keep(next[0].test)
      done += 1
    }
  }

  @members = drawing.samples
}

fn Seating.turns(self, orders: [lottery.Order], edit rng: random.Rng) -> List<Turn> {
  var turns = List<Turn>(), ahead = BitSet.new()
  for test in @admitted {
    has_first_pick = not @demands[test].rivals.any(rival => ahead.has(rival))
    turns.push(Turn { test, order: orders[test], seed: rng.next(), has_first_pick })
    ahead.add(test)
  }

  turns
}

fn Turn.draw(self, pool: ReaderSet, count: Int, kinds: [lottery.Kind]) -> ReaderSet {
  // If nobody has picked the pool over, its first readers are a fair sample, whatever their kinds.
  if @has_first_pick { return lottery.first(pool, count, @order) }
  var rng = random.new(@seed)
  lottery.draw(pool, count, kinds, @order, edit rng)
}

// Gives each of these tests a fair sample. Returns none if some test then has no ready way to
// replace the readers that it lost.
fn Drawing.after_fair(take self, turns: [Turn], kinds: [lottery.Kind]) -> Drawing? {
  for turn in turns {
    demand = @seating.demands[turn.test]
    if demand.eligible.count() < demand.size { return none }
    @seating.reseat(turn.test, turn.draw(demand.eligible, demand.size, kinds))
    @keep(turn.test)
  }

  if @seating.refill() { self } else { none }
}

// Makes a test's members its sample.
fn Drawing.keep(edit self, test: Size) {
  @samples[test] = @seating.members[test]
  @seating.withdraw(test)
}

// Takes a test out, along with its readers, whom its rivals then can't have.
fn Seating.withdraw(edit self, test: Size) {
  readers = replace(edit @members[test], Frozen.of(ReaderSet.new()))
  @quotas[test] = 0
  @demands.edit_value(demands => {
    for rival in copy demands[test].rivals { demands[rival].eligible.remove_all(readers.value) }
  })
}

// Gives a test these readers in place of its own. Its rivals are left short of any that they had.
fn Seating.reseat(edit self, test: Size, readers: ReaderSet) {
  @members[test] = Frozen.of(ReaderSet.new())
  _ = @seat(test, readers)
}

fn Seating.refill(edit self) -> Bool {
  for test in copy @admitted {
    var pinned = Pinned {}
    if not @fill(test, edit pinned) { return false }
  }

  true
}

// Gives a test as much of a fair sample as there's room for, and draws the rest from those who are
// left.
fn Seating.seat_nearest(edit self, turn: Turn, kinds: [lottery.Kind]) {
  test = turn.test
  demand = copy @demands[test]
  before = @members
  var drawn = turn.draw(demand.eligible, demand.size, kinds)
  stuck = @take_most(test, drawn)

  // A sample is as fair with other readers of the same kinds. Some may be of no use to the rivals
  // that are stuck, since they're in a test that this one can share them with.
  if @lacks(test) > 0 {
    var spare = copy demand.eligible
    for rival in demand.rivals {
      if stuck.has(rival) { spare.remove_all(@demands[rival].eligible) }
    }

    swapped = lottery.with_stand_ins(drawn, spare, kinds, turn.order)
    if swapped.count_shared(drawn) < demand.size { _ = @take_most(test, swapped) }
    drawn = swapped
  }

  _ = @take_most(test, demand.eligible)
  if @lacks(test) > 0 {
    @members = before
    @quotas[test] = demand.size
  }

  var left = @without(demand.eligible, demand.rivals)
  drawn.retain_all(left)
  left.remove_all(drawn)
  var rng = random.new(turn.seed)
  drawn.add_all(lottery.draw(left, demand.size - drawn.count(), kinds, turn.order, edit rng))
  @members[test] = Frozen.of(drawn)
}

// Gives a test as many of these readers as can be found quickly, and no others. Returns the tests
// that the last search found to be stuck.
fn Seating.take_most(edit self, test: Size, readers: ReaderSet) -> BitSet {
  @members[test].edit_value(members => members.retain_all(readers))
  @quotas[test] = @members[test].count()
  var others = copy @demands[test].eligible
  others.remove_all(readers)

  var batch = @lacks(test), pinned = Pinned {}
  while batch > 0 and batch >= @lacks(test) / patience {
    pinned = Pinned { reserved: others, barred: BitSet.of([test]) }
    if @grow(test, batch, none, edit pinned) {
      batch = min(batch * 2, @lacks(test))
    } else {
      batch = if batch == 1 { 0 } else { batch.ceil_div(8) }
    }
  }

  pinned.stuck
}
