// Each test gets a fair sample whenever that leaves room for the others, and else as much of one as
// fits. These are chosen cases, and fair_model.tests tries generated ones.
import random
import ./audience { Condition }
import ./builders {
  booked_by_id, lasting, living_in, proposal, readers_in, request_by_country, request_for, weekly,
}
import ./plan { Decision, Started }
import ./planner { make_plan }
import ./request { Proposal, Request }

fn large_list(take proposals: List<Proposal>, seed: Int) -> Request {
  request_by_country([("US", 3000), ("GB", 3000), ("DE", 3000)], proposals, seed)
}

fn count_germans(decision: Decision) -> Int {
  readers_in(decision).count(reader => reader.starts_with("de"))
}

test "a small test of one country doesn't keep that country out of a test of everyone" {
  proposals: List<Proposal> = [
    living_in("DE", proposal("german", "subject", 100)),
    proposal("everyone", "subject", 210),
  ]
  plan = make_plan(large_list(proposals, seed: each(0..5)))
  expect 45 <= count_germans(plan.tests[1]) <= 95
}

test "a test of everyone isn't given just the country that its rival passed over" {
  proposals: List<Proposal> = [
    living_in("DE", proposal("german", "layout", 100)),
    proposal("relaunch", "subject layout", 200),
    proposal("everyone", "subject", 90),
  ]
  plan = make_plan(large_list(proposals, seed: each(0..5)))
  expect 15 <= count_germans(plan.tests[2]) <= 45
}

test "a test that gives up one country replaces those readers from all the others" {
  proposals: List<Proposal> = [
    proposal("everyone", "subject", 900),
    living_in("DE", proposal("german", "subject", 300)),
    living_in("GB", proposal("british", "subject", 3000)),
  ]
  plan = make_plan(large_list(proposals, seed: each(0..5)))
  expect 380 <= count_germans(plan.tests[0]) <= 480
}

const parts: List<Text> = ["subject", "layout", "offer", "subject layout", "layout offer"]

// Each reader has about half of the topics, and most tests are for the readers of one topic. With
// many topics, hardly any two readers are in the same audiences.
fn roomy_round(seed: Int, topics: [Text]) -> Request {
  var rng = random.new(seed), request = request_for(10_000, [], seed)
  for edit subscriber in request.subscribers {
    for topic in topics { subscriber.attributes[topic] = :flag(rng.chance(0.5)) }
  }

  for test in 0..topics.size + 3 {
    changes = parts[rng.below(parts.size)]
    var proposed = proposal("{test}", changes, rng.between(50, 120), priority: rng.below(3))
    if topics.get(test) is some(topic) {
      proposed.audience = [Condition { attribute: topic, one_of: [:flag(true)] }]
    }

    request.proposals.push(proposed)
  }

  request
}

test "in a roomy round, every test has its audience's share of each sort of reader" {
  set_time_limit(120s)
  topics = List.filled_by(each(1, 3, 16), n => "topic-{n}")
  request = roomy_round(each(0..10), topics)
  plan = make_plan(request)
  for test, proposed in request.proposals {
    members = Set.of(readers_in(plan.tests[test]))
    drawn = request.subscribers.filter(subscriber => members.has(subscriber.id))
    for topic in topics {
      count = drawn.count(subscriber => subscriber.attributes[topic] == :flag(true))
      if proposed.audience.any(condition => condition.attribute == topic) {
        expect count == proposed.size
      } else {
        // This is four and a half standard deviations.
        expect F64(2 * count - proposed.size).abs() <= 4.5 * F64(proposed.size).sqrt()
      }
    }
  }
}

test "behind a narrow rival, each reader is about as likely to be drawn as any other" {
  proposals: List<Proposal> = [
    living_in("DE", proposal("german", "subject", 2)),
    proposal("everyone", "subject", 2),
  ]
  var times_drawn = Map<Text, Int>()
  for seed in 0..4000 {
    plan = make_plan(request_by_country([("US", 20), ("DE", 20)], proposals, seed))
    for reader in readers_in(plan.tests[1]) { times_drawn.increment(reader) }
  }

  expect times_drawn.size == 40
  for _, times in times_drawn { expect 140 <= times <= 270 }
}

test "harmless tests still overlap when one of them has a narrow rival" {
  proposals: List<Proposal> = [
    living_in("DE", proposal("german", "subject", 100)),
    proposal("everyone", "subject", 210),
    proposal("harmless", "layout", 900),
  ]
  plan = make_plan(large_list(proposals, seed: each(0..5)))
  expect Set.of(plan.tests.flat_map(decision => readers_in(decision))).size == 900
}

// The test runs for a week, from this Monday of March 2027.
fn from_march(day: Int, take proposed: Proposal) -> Proposal {
  lasting(7, proposed, not_before: "2027-03-{day.zero_pad(2)}")
}

fn all_from_march(day: Int, take request: Request) -> Request {
  for edit proposed in request.proposals { proposed = from_march(day, proposed) }
  request
}

fn count_shared(a: Decision, b: Decision) -> Int {
  Set.of(readers_in(a)).intersection(Set.of(readers_in(b))).size
}

test "tests of different days have only as many readers in common as chance gives" {
  proposals = [1, 15, 29].map(day => from_march(day, proposal("{day}", "subject", 900)))
  tests = make_plan(weekly(5, large_list(proposals, seed: each(0..5)))).tests
  for (a, b) in [(0, 1), (0, 2), (1, 2)] { expect 55 <= count_shared(tests[a], tests[b]) <= 125 }
}

test "each day's draw is fresh, even where hardly any two readers are in the same audiences" {
  var request = weekly(5, roomy_round(each(0..3), List.filled_by(16, n => "topic-{n}")))
  for edit proposed in request.proposals { proposed.days = 7 }
  for day in [1, 15, 29] {
    request.proposals.push(from_march(day, proposal("on-{day}", "", 1000)))
  }

  tests = make_plan(request).tests.reversed()
  for (a, b) in [(0, 1), (0, 2), (1, 2)] { expect 60 <= count_shared(tests[a], tests[b]) <= 140 }
}

test "on a later day, each reader is as likely to be drawn as any other" {
  proposals = [1, 8, 22].map(day => from_march(day, proposal("{day}", "subject", 2)))
  test = each(1, 2)
  var times_drawn = Map<Text, Int>()
  for seed in 0..1000 {
    plan = make_plan(weekly(5, request_for(8, proposals, seed)))
    for reader in readers_in(plan.tests[test]) { times_drawn.increment(reader) }
  }

  expect times_drawn.size == 8
  for _, times in times_drawn { expect 200 <= times <= 300 }
}

test "on a later day, a lesser test of one country doesn't skew a test of everyone" {
  proposals: List<Proposal> = [
    from_march(15, proposal("everyone", "subject", 900)),
    from_march(each(8, 15, 22), living_in("DE", proposal("german", "subject", 2400))),
  ]
  plan = make_plan(weekly(5, large_list(proposals, seed: each(0..5))))
  expect 250 <= count_germans(plan.tests[0]) <= 350
  expect count_germans(plan.tests[1]) == 2400
}

test "on a later day, a small test of one country doesn't keep that country out of its rival" {
  proposals: List<Proposal> = [
    from_march(each(8, 15), living_in("DE", proposal("german", "subject", 100))),
    from_march(15, proposal("everyone", "subject", 210)),
  ]
  plan = make_plan(weekly(5, large_list(proposals, seed: each(0..5))))
  expect 45 <= count_germans(plan.tests[1]) <= 95
}

test "a short test has its share of readers who are booked for June, even behind a long rival" {
  day = each(1, 8)
  proposals: List<Proposal> = [
    Proposal { ..from_march(day, proposal("long", "subject", 100)), days: 120 },
    from_march(day, proposal("short", "subject", 900)),
  ]
  var request = weekly(5, large_list(proposals, seed: each(0..5)))
  readers = List.filled_by(3000, n => "de{n + 1}")
  request.history = [booked_by_id("june", "2027-06-07", "2027-06-13", readers)]
  plan = make_plan(request)
  expect count_germans(plan.tests[0]) == 0
  expect 250 <= count_germans(plan.tests[1]) <= 350
}

test "harmless tests of a later day still overlap" {
  proposals: List<Proposal> = [
    from_march(each(1, 8), proposal("earlier", "subject", 900)),
    from_march(15, proposal("emoji", "subject", 210)),
    from_march(15, proposal("wide", "layout", 900)),
  ]
  tests = make_plan(weekly(5, large_list(proposals, seed: each(0..5)))).tests
  expect count_shared(tests[1], tests[2]) == 210
}

test "the seed decides a season, and the order of the subscribers doesn't" {
  proposals = [8, 15].map(day => from_march(day, proposal("{day}", "subject", 10)))
  request = weekly(5, request_for(50, proposals))
  expect make_plan(Request { ..request, subscribers: request.subscribers.reversed() })
    == make_plan(request)
  expect count_shared(
    make_plan(Request { ..request, seed: 2 }).tests[0],
    make_plan(request).tests[0],
  ) < 10
}

test "two lesser tests don't skew the most important one, however they're listed" {
  proposals: List<Proposal> = [
    proposal("lesser", "subject", 1500, priority: 1),
    proposal("top", "subject", 900, priority: 2),
    living_in("DE", proposal("german", "subject", 2400)),
  ]
  order = each([0, 1, 2], [0, 2, 1], [1, 0, 2], [1, 2, 0], [2, 0, 1], [2, 1, 0])
  round = large_list(order.map(at => proposals[at]), seed: each(1..4))
  request = each(round, weekly(2, all_from_march(1, round)), weekly(2, all_from_march(8, round)))
  tests = make_plan(request).tests
  expect tests.all(decision => decision is :started(_))
  expect 250 <= count_germans(tests[order.find(1) else panic("it's listed")]) <= 350
}

test "a two-reader test ahead of mine doesn't let a lesser one skew it" {
  proposals: List<Proposal> = [
    proposal("tiny", "subject", 2),
    proposal("everyone", "subject", 900),
    living_in("DE", proposal("german", "subject", 2400)),
  ]
  round = large_list(proposals, seed: each(1..6))
  request = each(round, weekly(2, all_from_march(1, round)), weekly(2, all_from_march(8, round)))
  tests = make_plan(request).tests
  expect 250 <= count_germans(tests[1]) <= 350
  expect count_germans(tests[2]) == 2400
}

test "a lesser test that needs some of a fair sample starts, and takes just those" {
  proposals: List<Proposal> = [
    proposal("top", "subject", 900),
    proposal("lesser", "subject", 1500),
    living_in("DE", proposal("german", "subject", 2800)),
  ]
  round = large_list(proposals, seed: each(1..4))
  tests = make_plan(each(round, weekly(2, all_from_march(8, round)))).tests
  expect tests.map(count_germans) == [200, 0, 2800]
}

test "a test of a later day shares more readers with an earlier one, sooner than be skewed" {
  // With a fresh draw, March 15 would leave only 3,500 readers for the week between.
  proposals: List<Proposal> = [
    from_march(1, living_in("DE", proposal("german", "subject", 2000))),
    from_march(15, proposal("everyone", "subject", 4500)),
    from_march(8, proposal("between", "subject", 3900)),
  ]
  tests = make_plan(weekly(3, large_list(proposals, seed: each(1..6)))).tests
  expect tests[2] is :started(Started { waited: none, .. })
  expect 1420 <= count_germans(tests[1]) <= 1580
}

test "a test that can't have a fair sample still gets a fresh draw where there's room" {
  proposals: List<Proposal> = [
    from_march(1, living_in("US GB", proposal("earlier", "subject", 600))),
    from_march(15, proposal("everyone", "subject", 900)),
    from_march(8, living_in("DE", proposal("german", "subject", 3000))),
  ]
  tests = make_plan(weekly(3, large_list(proposals, seed: each(1..6)))).tests
  expect count_germans(tests[1]) == 0
  expect 55 <= count_shared(tests[0], tests[1]) <= 125
}

test "a lesser test starts even if it needs all of one country, or all but one reader" {
  (is_season, first, second, germans) = each((false, 40, 20, 30), (true, 2, 45, 29))
  round = request_by_country(
    [("US", 30), ("GB", 30), ("DE", 30)],
    [
      proposal("first", "subject", first),
      proposal("second", "subject", second),
      living_in("DE", proposal("german", "subject", germans)),
    ],
  )
  request = if is_season { weekly(2, all_from_march(8, round)) } else { round }
  expect make_plan(request).tests.map(decision => readers_in(decision).size)
    == [first, second, germans]
}
