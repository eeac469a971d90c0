// Compares the planner with an exhaustive search on small requests. The search is written from the
// spec, and calls nothing of the planner's.
import random
import ./blame { expect_right_blame }
import ./builders { among, booked, proposal, readers_in, request_for }
import ./plan { Plan, Postponed }
import ./planner { make_plan }
import ./request { Request }

const reader_count = 8
const single_parts: List<Text> = ["subject", "layout"]

const mixed_parts: List<Text> = [
  "subject", "layout", "offer", "subject layout", "subject offer", "layout offer", "offer sender",
]

data Wish { parts: Text, size: Int, priority: Int, audience: List<Int> }
data World { wishes: List<Wish>, resting: Int }

fn random_world(seed: Int, parts: [Text]) -> World {
  var rng = random.new(seed)
  readers = List.filled_by(reader_count, n => n)
  wishes = List.filled_by(rng.between(3, 6), _ => Wish {
    parts: parts[rng.below(parts.size)],
    size: rng.between(1, 4),
    priority: rng.below(3),
    audience: rng.sample(readers, rng.between(2, reader_count)),
  })

  World { wishes, resting: rng.below(reader_count * 2) }
}

fn World.request(self, seed: Int) -> Request {
  var request = request_for(reader_count, [], seed)
  request.history = [booked("old", none, "2027-03-10", [@resting])]
  for i, wish in @wishes {
    var proposed = among(wish.audience, proposal("{i}", wish.parts, wish.size, wish.priority))
    proposed.groups.truncate(wish.size)
    request.proposals.push(proposed)
  }

  request
}

fn World.clash(self, a: Int, b: Int) -> Bool {
  @wishes[a].parts.words().any(part => @wishes[b].parts.contains(part))
}

// Whether these tests can all have their full sizes at once. It tries every way to seat them.
fn World.can_seat(self, tests: [Int], seated: [(Int, Int)] = []) -> Bool {
  test = tests.first() else return true
  @choices(test, seated).any(readers => @can_seat(tests[1..], seated + [(test, readers)]))
}

// Every set of readers that a test could have beside the seated ones. A set has a bit for each.
fn World.choices(self, test: Int, seated: [(Int, Int)]) -> List<Int> {
  allowed = @free_for(test, seated)
  var choices = List<Int>()
  for readers in 0..(1 << reader_count) {
    if (readers & ~allowed) == 0 and u8(readers).count_ones() == @wishes[test].size {
      choices.push(readers)
    }
  }

  choices
}

// The rested readers of a test's audience whom neither it nor a rival has.
fn World.free_for(self, test: Int, seated: [(Int, Int)]) -> Int {
  var allowed = 0
  for n in @wishes[test].audience {
    if n != @resting { allowed |= 1 << n }
  }

  for (other, readers) in seated {
    if @clash(test, other) { allowed &= ~readers }
  }

  allowed
}

// The started tests that outrank this one.
fn World.ahead_of(self, test: Int, plan: Plan) -> List<Int> {
  List.filled_by(@wishes.size, i => i).filter(other => {
    plan.tests[other] is :started(_)
      and (-@wishes[other].priority, other) < (-@wishes[test].priority, test)
  })
}

// Whether a test was postponed though it would fit beside the started tests that outrank it.
fn has_needless_postponement(seed: Int, parts: [Text]) -> Bool {
  world = random_world(seed, parts)
  plan = make_plan(world.request(seed))
  for test, decision in plan.tests {
    if decision is :postponed(_) and world.can_seat([test] + world.ahead_of(test, plan)) {
      return true
    }
  }

  false
}

test "when each test changes one part, none is postponed needlessly" {
  for seed in 0..2000 { expect not has_needless_postponement(seed, single_parts) }
}

// This problem is NP-hard, so the planner can't always find the way.
test "when tests change several parts, under 1 in 1000 tight requests has a needless postponement" {
  set_time_limit(120s)
  var misses = 0
  for seed in 0..6000 { misses += Int(has_needless_postponement(seed, mixed_parts)) }
  expect misses < 6
}

fn World.resized(self, test: Int, size: Int) -> World {
  var world = copy self
  world.wishes[test].size = size
  world
}

fn expect_true_story(world: World, plan: Plan, test: Int, postponed: Postponed) {
  wish = world.wishes[test]
  resting = Int(wish.audience.has(world.resting))
  expect (postponed.needed, postponed.in_audience, postponed.resting)
    == (wish.size, wish.audience.size, resting)
  expect (postponed.reason is :small_audience) == (wish.audience.size < wish.size)
  expect (postponed.reason is :competition) == world.can_seat([test])
  expect (postponed.reason is :competition) == (postponed.blocked_by.size > 0)

  ahead = world.ahead_of(test, plan)
  expect postponed.available < wish.size
  expect world.resized(test, postponed.available).can_seat([test] + ahead)

  blamed = postponed.blocked_by.map(blocker => blocker.id.to_int() else panic("ids are numbers"))
  expect blamed.all(rival => ahead.has(rival) and world.clash(test, rival))
  if blamed.size > 0 {
    expect world.can_seat([test] + ahead.filter(other => not blamed.has(other)))
  }
}

test "a postponement's reason is true, and withdrawing those that it blames would make room" {
  set_time_limit(120s)
  for seed in 0..2000 {
    world = random_world(seed, mixed_parts)
    plan = make_plan(world.request(seed))
    for test, decision in plan.tests {
      if decision is :postponed(postponed) { expect_true_story(world, plan, test, postponed) }
    }
  }
}

// Whether these tests can be seated so that each blocker has just as many of the postponed test's
// audience as it's said to hold, and has no free reader outside that audience to move to.
fn World.can_seat_as_told(
  self,
  waiting: Int,
  held: Map<Int, Int>,
  tests: [Int],
  seated: [(Int, Int)] = [],
) -> Bool {
  audience = @free_for(waiting, [])
  test = tests.first() else return held.all(
    (rival, count) => count == 0 or (@free_for(rival, seated) & ~audience) == 0
  )

  @choices(test, seated).any(readers => {
    (not held.has(test) or u8(readers & audience).count_ones() == held[test])
      and @can_seat_as_told(waiting, held, tests[1..], seated + [(test, readers)])
  })
}

test "what's available and what each blocker holds are true of one seating" {
  set_time_limit(120s)
  parts = each(single_parts, mixed_parts)
  for seed in 0..2000 {
    world = random_world(seed, parts)
    plan = make_plan(world.request(seed))
    for test, decision in plan.tests {
      :postponed(postponed) = decision else continue
      held = Map.of(postponed.blocked_by, blocker => {
        (blocker.id.to_int() else panic("ids are numbers"), blocker.held)
      })

      tests = [test] + world.ahead_of(test, plan)
      expect world.resized(test, postponed.available).can_seat_as_told(test, held, tests)
    }
  }
}

test "withdrawing the blamed tests lets a test start, and none of them could have stayed" {
  set_time_limit(120s)
  parts = each(single_parts, mixed_parts)
  for seed in 0..3000 { expect_right_blame(random_world(seed, parts).request(seed)) }
}

test "withdrawing the less important proposals never changes whether a test starts, or why not" {
  for seed in 0..1000 {
    request = random_world(seed, mixed_parts).request(seed)
    plan = make_plan(request)
    for test, proposed in request.proposals {
      kept = request.proposals.filter(other => other.priority >= proposed.priority)
      at = kept.find_where(other => other.id == proposed.id) else panic("it's among them")
      alone = make_plan(Request { ..request, proposals: kept }).tests[at]
      expect readers_in(alone).size == readers_in(plan.tests[test]).size
      if alone is :postponed(_) { expect alone == plan.tests[test] }
    }
  }
}
