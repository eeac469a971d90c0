// Checks the planner on lists of any size, with audiences by country. They're too large to search,
// so the room for a test is found by counting seats, which calls nothing of the planner's.
import random
import ./blame { expect_right_blame }
import ./builders { booked_by_id, living_in, proposal, request_by_country }
import ./plan { Plan }
import ./planner { make_plan }
import ./request { Proposal, Request }

// There are enough for three audiences to overlap in every way.
const countries: List<Text> = ["US", "GB", "DE", "FR", "JP", "BR", "IN"]

const mixed_parts: List<Text> = [
  "subject",
  "layout",
  "offer",
  "sender",
  "subject layout",
  "subject offer",
  "layout offer",
  "offer sender",
  "subject layout offer",
]

data Wish { parts: Text, audience: List<Text>, size: Int = 0 }

// `counts` has the readers in each country, and the most important wish is first.
data Round { counts: List<Int>, wishes: List<Wish> = [] }

fn Round.request(self, seed: Int) -> Request {
  proposals = List.filled_by(@wishes.size, test => {
    wish = @wishes[test]
    var proposed = living_in(wish.audience.join(" "), proposal("{test}", wish.parts, wish.size))
    proposed.groups.truncate(wish.size)
    proposed
  })

  request_by_country(
    List.filled_by(@counts.size, i => (countries[i][..], @counts[i])),
    proposals,
    seed,
  )
}

fn Round.clash(self, a: Int, b: Int) -> Bool {
  @wishes[a].parts.words().any(part => @wishes[b].parts.contains(part))
}

// The most of these tests that one reader could be in.
fn Round.most_at_once(self, tests: [Int]) -> Int {
  first = tests.first() else return 0
  harmless = tests[1..].filter(other => not @clash(first, other))
  max(1 + @most_at_once(harmless), @most_at_once(tests[1..]))
}

// The seats that the whole list has for these tests.
fn Round.seats(self, tests: [Int]) -> Int {
  var seats = 0
  for i, count in @counts {
    seats += count * @most_at_once(tests.filter(test => @wishes[test].audience.has(countries[i])))
  }

  seats
}

// A test can't have more readers than the seats that any of the others leave over. With up to two
// others it can have just that many, and with more this may overstate the room.
fn Round.room(self, test: Int, others: [Int], counted: [Int] = []) -> Int {
  other =
    others.first() else return @seats([test] + counted) - counted.sum(rival => @wishes[rival].size)
  min(@room(test, others[1..], counted), @room(test, others[1..], counted + [other]))
}

fn started_before(test: Int, plan: Plan) -> List<Int> {
  List.filled_by(test, other => other).filter(other => plan.tests[other] is :started(_))
}

fn random_audience(edit rng: random.Rng, country_count: Int) -> List<Text> {
  rng.sample(countries[..country_count], rng.between(1, country_count))
}

// Most of these rounds have two harmless tests and a rival of both, in any order. A size is often
// just what there's room for, or one more.
fn round_of_three(seed: Int, largest_country: Int) -> Round {
  var rng = random.new(seed)
  country_count = rng.between(3, countries.size)
  var round = Round { counts: List.filled_by(country_count, _ => rng.between(1, largest_country)) }
  var changes: List<Text> = ["subject", "offer", "subject offer"]
  if rng.chance(0.25) {
    changes = List.filled_by(3, _ => mixed_parts[rng.below(mixed_parts.size)])
  }

  rng.shuffle(edit changes)

  var fitting = List<Int>()
  for test, parts in changes {
    round.wishes.push(Wish { parts, audience: random_audience(edit rng, country_count) })
    room = round.room(test, fitting)
    size = if test == 2 or rng.chance(0.1) { room + rng.below(2) } else { rng.between(0, room) }
    round.wishes[test].size = max(size, 1)
    if round.wishes[test].size <= room { fitting.push(test) }
  }

  round
}

test "of three proposals, one waits only if there's no room, and is told the most it could have" {
  set_time_limit(120s)
  (largest_country, rounds) = each((3, 10_000), (30, 3000), (1000, 200))
  for seed in 0..rounds {
    round = round_of_three(seed, largest_country)
    plan = make_plan(round.request(seed))
    for test, decision in plan.tests {
      if decision is :postponed(postponed) {
        room = round.room(test, started_before(test, plan))
        expect room < postponed.needed
        expect postponed.available == room
      }
    }
  }
}

// Adds readers who are resting, to each country. Some of the others have only just had their rest.
fn add_history(edit request: Request, resting_counts: [Int], edit rng: random.Rng) {
  rested = request.subscribers.map(subscriber => subscriber.id).filter(_ => rng.chance(0.3))
  counts = List.filled_by(resting_counts.size, i => (countries[i][..], resting_counts[i]))
  var resting = request_by_country(counts, []).subscribers
  for edit subscriber in resting { subscriber.id = "resting-{subscriber.id}" }
  request.history = [
    booked_by_id("recent", none, "2027-03-08", resting.map(reader => reader.id)),
    booked_by_id("earlier", none, "2027-03-07", rested),
  ]
  request.subscribers.append(resting)
}

// Lists the proposals in any order, with priorities that rank them as before, often by a tie.
// Returns each one's new place.
fn relist(edit request: Request, edit rng: random.Rng) -> List<Int> {
  levels = [-1, 0, 1, Int.max_value()]
  priorities = List.filled_by(request.proposals.size, _ => levels[rng.below(levels.size)])
  places = List.filled_by(priorities.size, at => at).sorted_by(at => (-priorities[at], at))
  for rank, proposed in copy request.proposals {
    request.proposals[places[rank]] = Proposal { ..proposed, priority: priorities[places[rank]] }
  }

  places
}

test "of three proposals with priorities and resting readers, just those that have room start" {
  set_time_limit(120s)
  (largest_country, rounds) = each((3, 6000), (30, 2000), (1000, 100))
  for seed in 0..rounds {
    round = round_of_three(seed, largest_country)
    var request = round.request(seed), rng = random.new(-seed - 1)
    resting_counts = round.counts.map(_ => rng.between(0, largest_country))
    add_history(edit request, resting_counts, edit rng)
    places = relist(edit request, edit rng)
    plan = make_plan(request)

    var started = List<Int>()
    for test, wish in round.wishes {
      room = round.room(test, started)
      expect (plan.tests[places[test]] is :started(_)) == (wish.size <= room)
      if plan.tests[places[test]] is :postponed(postponed) {
        resting = Round { ..round, counts: resting_counts }.seats([test])
        expect (postponed.available, postponed.resting, postponed.in_audience)
          == (room, resting, resting + round.seats([test]))
      } else {
        started.push(test)
      }
    }

    expect_right_blame(request)
  }
}

// How many of a test's audience a rival has to hold, if nothing keeps it from the rest of its own.
fn Round.least_held(self, rival: Int, test: Int) -> Int {
  var elsewhere = 0
  for i, count in @counts {
    is_elsewhere =
      @wishes[rival].audience.has(countries[i]) and not @wishes[test].audience.has(countries[i])
    if is_elsewhere { elsewhere += count }
  }

  max(@wishes[rival].size - elsewhere, 0)
}

test "rivals that are harmless to each other are said to hold only what they can't give up" {
  for seed in 0..3000 {
    var round = round_of_three(seed, 30)
    if round.clash(0, 1) { continue }

    // The last test wants its whole audience, so that every rival in it is blamed.
    round.wishes[2].size = round.seats([2])
    :postponed(postponed) = make_plan(round.request(seed)).tests[2] else continue
    for blocker in postponed.blocked_by {
      expect blocker.held == round.least_held(blocker.id.to_int() else panic("ids are numbers"), 2)
    }
  }
}

test "rivals of many tests are said to hold only what they can't give up" {
  parts: List<Text> = ["subject", "layout", "offer", "sender"]
  for seed in 0..1000 {
    var rng = random.new(seed)
    var round = Round { counts: List.filled_by(countries.size, _ => rng.between(1, 20)) }

    // Four harmless tests come first, then a rival of them all that wants its whole audience, and
    // then three lesser ones.
    for test, changes in parts + [parts.join(" ")] + rng.sample(mixed_parts, 3) {
      round.wishes.push(Wish {
        parts: changes,
        audience: random_audience(edit rng, countries.size),
      })

      seats = round.seats([test])
      round.wishes[test].size = if test == 4 { seats } else { rng.between(1, seats) }
    }

    var expected = Map<Text, Int>(), told = Map<Text, Int>()
    for rival in 0..4 {
      if round.least_held(rival, 4) > 0 { expected["{rival}"] = round.least_held(rival, 4) }
    }

    if make_plan(round.request(seed)).tests[4] is :postponed(postponed) {
      told = Map.of(postponed.blocked_by, blocker => (blocker.id, blocker.held))
    }

    expect told == expected
  }
}

// Each test asks for 10% to 70% of its audience, on a list of 1,200 to 6,000 readers.
fn crowded_round(seed: Int) -> Round {
  var rng = random.new(seed)
  country_count = rng.between(3, 6)
  var round = Round { counts: List.filled_by(country_count, _ => rng.between(400, 1000)) }
  for test in 0..rng.between(4, 10) {
    parts = mixed_parts[rng.below(mixed_parts.size)]
    round.wishes.push(Wish { parts, audience: random_audience(edit rng, country_count) })
    round.wishes[test].size = round.seats([test]) * rng.between(10, 70) / 100
  }

  round
}

// Whether a test was postponed though counting can't show that there's no room for it.
fn has_doubtful_postponement(seed: Int) -> Bool {
  round = crowded_round(seed)
  plan = make_plan(round.request(seed))
  for test, decision in plan.tests {
    if decision is :postponed(postponed)
        and round.room(test, started_before(test, plan)) >= postponed.needed {
      return true
    }
  }

  false
}

test "on lists of thousands, under 1 in 200 crowded rounds has a needless postponement" {
  set_time_limit(120s)
  var misses = 0
  for seed in 0..2000 { misses += Int(has_doubtful_postponement(seed)) }
  expect misses < 10
}

test "on lists of thousands, withdrawing the blamed tests is enough, and none could have stayed" {
  set_time_limit(120s)
  for seed in 0..300 { expect_right_blame(crowded_round(seed).request(seed)) }
}

// The search misses most often in rounds like these, which have many tests that only just fit.
fn packed_round(seed: Int) -> Round {
  var rng = random.new(seed)
  var round = Round { counts: List.filled_by(countries.size, _ => rng.between(5, 15)) }
  for test in 0..30 {
    parts = mixed_parts[rng.below(mixed_parts.size)]
    round.wishes.push(Wish { parts, audience: random_audience(edit rng, countries.size) })
    round.wishes[test].size = rng.between(1, round.seats([test]) / 3)
  }

  round
}

test "the blame holds in rounds of thirty, where the search can miss room" {
  set_time_limit(120s)
  for seed in 0..300 { expect_right_blame(packed_round(seed).request(seed)) }
}
