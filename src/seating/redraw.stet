// Draws the admitted tests' samples. The search takes the lowest readers who are free, and those
// are no fair sample once a rival has picked them over. So the tests draw again in order of
// importance, and the lesser ones only stay seated to show that there's still room for them.
part of seating

// How a test draws. It gets the same sample each time that it's tried, since a fresh one would
// favor the samples that happen to fit.
data Turn { test: Size, order: lottery.Order, seed: u64, has_first_pick: Bool }

// The first `done` of the admitted tests have `samples`, and the others are still in `seating`.
// There, a test's eligible readers are just those whom its more important rivals have left.
type Drawing { seating: Seating, samples: List<Frozen<ReaderSet>>, done: Size }
  claim keeps_rivals_apart(@seating.demands, @samples)
  claim every demand in @seating.demands {
    every rival in demand.rivals { demand.eligible.is_apart_from(@samples[rival].value) }
  }
  claim @done <= @seating.admitted.size
  claim every test, demand in @seating.demands {
    @samples[test].size() == (if @seating.admitted[..@done].has(test) { demand.size } else { 0 })
      and @seating.quotas[test]
        == (if @seating.admitted[@done..].has(test) { demand.size } else { 0 })
  }

// Gives each admitted test a fair sample, or else as much of one as leaves room for the others.
pub fn Seating.redraw(edit self, orders: [lottery.Order], edit rng: random.Rng) {
  proved require @is_all_or_nothing(), orders.size == @demands.size
  claim @is_all_or_nothing()

  kinds = lottery.kinds_of(@admitted.map(test => @demands[test].eligible), edit rng)
  turns = @turns(orders, edit rng)
  samples = List.filled(@demands.size, Frozen.of(ReaderSet.new()))
  var drawing = Drawing { seating: self, samples, done: 0 }, batch = turns.size

  // Moving the lesser tests aside is what takes the time, so that's done for many turns at once.
  //
  // These batches are of a few dozen tests, where `grow_fully`'s are of thousands of readers, so a
  // failure only cuts one to a quarter. Any factor would be sound. But the batches decide where the
  // lesser tests move to, so another factor would change who is drawn for a seed.
  while drawing.done < turns.size {
    invariant drawing.seating.is_settled(), drawing.seating.narrows(self)
    invariant batch > 0 or turns.is_empty()
    decreases (turns.size - drawing.done, batch)

    count = min(batch, turns.size - drawing.done)
    if (copy drawing).after_fair(count, turns, kinds) is some(further) {
      drawing = further
      batch = 2 * count
    } else if count > 1 {
      batch = count.ceil_div(4)
    } else {
      drawing.draw_nearest(turns, kinds)
    }
  }

  @members = drawing.samples
}

fn Seating.turns(self, orders: [lottery.Order], edit rng: random.Rng) -> List<Turn> {
  proved require orders.size == @demands.size
  claim result.size == @admitted.size, every at, turn in result { turn.test == @admitted[at] }

  var turns = List<Turn>(), ahead = BitSet.new()
  for test in @admitted {
    has_first_pick = not @demands[test].rivals.any(rival => ahead.has(rival))
    turns.push(Turn { test, order: orders[test], seed: rng.next(), has_first_pick })
    ahead.add(test)
  }

  turns
}

fn Turn.draw(self, pool: ReaderSet, count: Int, kinds: [lottery.Kind]) -> ReaderSet {
  proved require 0 <= count <= pool.size(), lottery.have_kinds(pool, kinds)
  claim result.is_within(pool), result.size() == count

  // If nobody has picked the pool over, its first readers are a fair sample, whatever their kinds.
  if @has_first_pick { return lottery.first(pool, count, @order) }
  var rng = random.new(@seed)
  lottery.draw(pool, count, kinds, @order, edit rng)
}

// Gives each of the next tests a fair sample. Returns none if some test then has no ready way to
// replace the readers that it lost.
fn Drawing.after_fair(take self, count: Size, turns: [Turn], kinds: [lottery.Kind]) -> Drawing? {
  proved require @seating.can_draw(turns, kinds), @done + count <= turns.size
  claim if result is some(further) {
    further.done == (old self).done + count
      and further.seating.is_settled()
      and further.seating.narrows((old self).seating)
  }

  for at in 0..count {
    invariant @done == (old self).done + at, @seating.narrows((old self).seating)

    turn = turns[@done]
    demand = @seating.demands[turn.test]
    if demand.eligible.count() < demand.size { return none }
    @seating.reseat(turn.test, turn.draw(demand.eligible, demand.size, kinds))
    @keep_next()
  }

  if @seating.refill() { self } else { none }
}

fn Drawing.draw_nearest(edit self, turns: [Turn], kinds: [lottery.Kind]) {
  proved require @seating.can_draw(turns, kinds), @done < turns.size, @seating.is_settled()
  claim @done == old @done + 1, @seating.is_settled(), @seating.narrows(old @seating)

  @seating.seat_nearest(turns[@done], kinds)
  @keep_next()
}

// Makes the next test's members its sample.
fn Drawing.keep_next(edit self) {
  proved require @done < @seating.admitted.size, @seating.is_full(@seating.admitted[@done])
  claim @done == old @done + 1, @seating.narrows(old @seating)
  claim if (old @seating).is_settled() { @seating.is_settled() }

  test = @seating.admitted[@done]
  @samples[test] = @seating.members[test]
  @seating.lock_in(test)
  @done += 1
}

// Makes a test's readers its own for good. It leaves the search, and its rivals can't have them.
fn Seating.lock_in(edit self, test: Size) {
  proved require test < @demands.size
  claim @quotas == (old @quotas).with_item_at(test, 0)
  claim if (old self).is_settled() { @is_settled() }
  claim are_without(
    (old @demands).value,
    @demands.value,
    (old @demands)[test].rivals,
    (old @members)[test].value,
  )

  readers = replace(edit @members[test], Frozen.of(ReaderSet.new()))
  @quotas[test] = 0
  rivals = copy @demands[test].rivals
  @demands.edit_value(demands => remove_from(edit demands, rivals, readers.value))
}

fn remove_from(edit demands: List<Demand>, tests: [Size], readers: ReaderSet) {
  proved require every test in tests { test < demands.size }
  claim are_without(old demands, demands, tests, readers)

  for test in tests { demands[test].eligible.remove_all(readers) }
}

// Gives a test these readers in place of its own. Its rivals are left short of any that they had.
fn Seating.reseat(edit self, test: Size, readers: ReaderSet) {
  proved require test < @demands.size, readers.is_within(@demands[test].eligible)
  proved require readers.size() == @quotas[test]
  claim @members[test].size() == @quotas[test]

  @members[test] = Frozen.of(ReaderSet.new())
  _ = @seat(test, readers)
}

// Brings every test back up to its quota, or returns false if one can't be.
fn Seating.refill(edit self) -> Bool {
  proved require every test in 0..@demands.size { @admitted.has(test) or @quotas[test] == 0 }
  claim if result { @is_settled() }

  for test in copy @admitted {
    var pinned = Pinned {}
    if not @fill(test, edit pinned) { return false }
  }

  true
}

// Gives a test as much of a fair sample as there's room for, and makes up its size from others.
fn Seating.seat_nearest(edit self, turn: Turn, kinds: [lottery.Kind]) {
  proved require @is_settled(), @is_full(turn.test)
  proved require lottery.have_kinds(@demands[turn.test].eligible, kinds)
  claim @is_settled(), @quotas == old @quotas

  test = turn.test
  demand = copy @demands[test]
  before = @members
  var drawn = turn.draw(demand.eligible, demand.size, kinds)
  stuck = @take_most(test, drawn)

  // A sample is as fair with other readers of the same kinds. Some may be of no use to the rivals
  // that are stuck, since they're in a test that this one can share them with.
  if @lacks(test) > 0 {
    var spare = copy demand.eligible
    for rival in demand.rivals {
      if stuck.has(rival) { spare.remove_all(@demands[rival].eligible) }
    }

    swapped = lottery.with_stand_ins(drawn, spare, kinds, turn.order)
    if swapped.count_shared(drawn) < demand.size { _ = @take_most(test, swapped) }
    drawn = swapped
  }

  // The search can miss room for the rest, but the test had its full size before.
  _ = @take_most(test, demand.eligible)
  if @lacks(test) > 0 {
    @members = before
    @quotas[test] = demand.size
  }

  @draw_beside_rivals(turn, drawn, kinds)
}

// Gives a test the wanted readers whom no rival has, and draws the rest from all whom none has.
fn Seating.draw_beside_rivals(
  edit self,
  turn: Turn,
  take wanted: ReaderSet,
  kinds: [lottery.Kind],
) {
  proved require @is_settled(), @is_full(turn.test), wanted.size() <= @demands[turn.test].size
  proved require lottery.have_kinds(@demands[turn.test].eligible, kinds)
  claim @is_settled()

  demand = @demands[turn.test]
  var left = @without(demand.eligible, demand.rivals), rng = random.new(turn.seed)
  prove left.size() >= demand.size
  wanted.retain_all(left)
  left.remove_all(wanted)
  rest = lottery.draw(left, demand.size - wanted.count(), kinds, turn.order, edit rng)
  wanted.add_all(rest)
  @members[turn.test] = Frozen.of(wanted)
}

// Gives a test as many of these readers as can be found quickly, and no others. Returns the tests
// that the last search found to be stuck.
fn Seating.take_most(edit self, test: Size, readers: ReaderSet) -> BitSet {
  proved require test < @demands.size, @is_settled()
  claim @is_settled(), @quotas == (old @quotas).with_item_at(test, @quotas[test])

  @members[test].edit_value(members => members.retain_all(readers))
  @quotas[test] = @members[test].count()
  var outside = copy @demands[test].eligible
  outside.remove_all(readers)
  @grow_fully(test, @lacks(test), :sample(outside))
}
