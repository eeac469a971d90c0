import ./builders { among, booked, booked_by_id, proposal, reader_id, readers_in, request_for }
import ./plan { Blocker }
import ./request { Proposal }

fn sizes(request: Request) -> List<Int> {
  make_plan(request).tests.map(decision => readers_in(decision).size)
}

test "the higher priority wins, and a tie goes to the proposal that's listed first" {
  first = proposal("first", "subject", 6)
  expect sizes(request_for(10, [first, proposal("b", "subject", 5, priority: 1)])) == [0, 5]
  expect sizes(request_for(10, [first, proposal("b", "subject", 5)])) == [6, 0]
  expect sizes(request_for(10, [proposal("b", "subject", 5, Int.min_value()), first])) == [0, 6]
}

test "harmless tests can each have the whole list" {
  expect sizes(request_for(10, [proposal("a", "subject", 10), proposal("b", "offer", 10)]))
    == [10, 10]
}

test "a test only gets rested readers from its audience" {
  var request = request_for(10, [among([1, 2, 3], proposal("a", "subject", 2))], seed: each(0..5))
  request.history = [booked_by_id("old", none, "2027-03-14", ["r2", "gone"])]
  expect readers_in(make_plan(request).tests[0]) == ["r1", "r3"]
}

test "a postponement tells a small audience from a resting one and from competition" {
  var request = request_for(4, [
    proposal("winner", "subject", 2),
    proposal("huge", "offer", Int.max_value()),
    proposal("everyone", "offer", 4),
    proposal("loser", "subject", 2),
  ])
  request.history = [booked("old", none, "2027-03-14", [0])]
  tests = make_plan(request).tests
  expect tests[1] is :postponed(Postponed { reason: :small_audience, in_audience: 4, .. })
  expect tests[2] is :postponed(Postponed { reason: :resting, needed: 4, resting: 1, .. })
  expect tests[3] is :postponed(Postponed { id: "loser", reason: :competition, .. })
}

test "an empty list postpones everything, and an invalid request has no plan" {
  a = proposal("a", "subject", 2)
  expect sizes(request_for(0, [a])) == [0]
  expect sizes(request_for(3, [])) == []
  expect make_plan(request_for(9, [a, a])) fails :repeated_proposal("a")
}

test "the seed decides the plan, and the order of the subscribers doesn't" {
  request = request_for(50, [proposal("a", "subject", 10), proposal("b", "subject", 10)])
  expect make_plan(Request { ..request, subscribers: request.subscribers.reversed() })
    == make_plan(request)
  expect make_plan(Request { ..request, seed: -1 }) != make_plan(request)
}

test "each reader is as likely to be drawn as any other" {
  var times_drawn = Map<Text, Int>()
  for seed in 0..1000 {
    plan = make_plan(request_for(8, [proposal("a", "subject", 2)], seed))
    for reader in readers_in(plan.tests[0]) { times_drawn.increment(reader) }
  }

  for n in 0..8 { expect 200 <= times_drawn[reader_id(n)] <= 300 }
}

test "a reader's group in one test says nothing about their group in another" {
  request = request_for(1000, [proposal("a", "subject", 1000), proposal("b", "offer", 1000)])
  [:started(a), :started(b)] = make_plan(request).tests else panic("both tests should start")
  in_both = Set.of(a.groups[0].readers).intersection(Set.of(b.groups[0].readers))
  expect 220 <= in_both.size <= 280
}

fn last_blockers(request: Request) -> List<Blocker> {
  some(:postponed(postponed)) = make_plan(request).tests.last() else panic("it should be postponed")
  postponed.blocked_by
}

test "the rival that can't move is blamed, and not one that can, or a harmless one" {
  request = request_for(
    10,
    [
      proposal("broad", "subject", 6),
      among([0, 1, 2], proposal("narrow", "offer subject", 3)),
      proposal("harmless", "layout", 10),
      among([0, 1, 2, 3], proposal("late", "sender subject", 2)),
    ],
    seed: each(0..10),
  )
  expect last_blockers(request) == [Blocker { id: "narrow", parts: ["subject"], held: 3 }]
}

test "one rival is blamed if withdrawing it is enough, and several if it takes several" {
  rivals: List<Proposal> = [proposal("small", "subject", 3), proposal("large", "subject", 6)]
  expect last_blockers(request_for(10, rivals + [proposal("late", "subject", 7)])).map(b => b.id)
    == ["large"]
  expect last_blockers(request_for(10, rivals + [proposal("late", "subject", 8)])).map(b => b.id)
    == ["large", "small"]
}

test "rivals that share the same readers are both blamed" {
  request = request_for(4, [
    proposal("a", "subject", 4),
    proposal("b", "layout", 4),
    proposal("late", "subject layout", 2),
  ])
  expect last_blockers(request).map(blocker => blocker.id).sorted() == ["a", "b"]
}

test "a part that the request lists twice is named once" {
  var request =
    request_for(2, [proposal("a", "offer subject", 2), proposal("b", "subject offer", 2)])
  request.parts = ["subject", "offer", "subject"]
  expect last_blockers(request) == [Blocker { id: "a", parts: ["subject", "offer"], held: 2 }]
}
