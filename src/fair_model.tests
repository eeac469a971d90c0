// Checks that each test gets a fair sample if that leaves room for the lesser ones. The room is
// found by counting seats, which is exact for up to two lesser tests and may overstate it for more.
// It goes by README.md's definition of a fair sample, and calls nothing of the planner's.
import random
import time
import ./builders {
  booked_by_id, days_after, living_in, proposal, readers_in, request_by_country, weekly,
}
import ./planner { make_plan }
import ./request { Proposal, Request }

const countries: List<Text> = ["US", "GB", "DE", "FR", "JP"]

const parts: List<Text> = [
  "subject",
  "subject",
  "layout",
  "offer",
  "subject layout",
  "subject offer",
  "subject layout offer",
]

// Half of the requests are seasons of week-long tests. Tests of everyone ask for a smaller share
// than narrow ones do, and the readers of the first country may be resting on the first day.
fn random_request(seed: Int, test_count: Int, largest_country: Int) -> Request {
  var rng = random.new(seed)
  names = countries[..rng.between(2, countries.size)]
  counts = names.map(name => (name[..], rng.between(largest_country / 3, largest_country)))
  var request = request_by_country(counts, [], seed)
  is_season = rng.chance(0.5)
  if is_season { request = weekly(4, request) }
  if rng.chance(0.2) {
    readers = List.filled_by(counts[0].1, n => "us{n + 1}")
    request.history = [booked_by_id("old", none, "{days_after(request.start, -1)}", readers)]
  }

  for test in 0..test_count {
    audience = rng.sample(counts, if rng.chance(0.4) { counts.size } else { rng.between(1, 2) })
    percent = if audience.size == counts.size { rng.between(1, 45) } else { rng.between(10, 95) }
    size = max(audience.sum(country => country.1) * percent * 3 / (100 * min(test_count, 5)), 1)
    var proposed = living_in(
      audience.map(country => country.0).join(" "),
      proposal("{test}", parts[rng.below(parts.size)], size, priority: rng.below(4)),
    )
    proposed.groups = ["all"]
    if is_season {
      (proposed.days, proposed.not_before) = (7, days_after(request.start, 7 * rng.below(3)))
    }

    request.proposals.push(proposed)
  }

  request
}

// A started test. Readers are given by their places in the list, as true for each that it has.
data Booked { proposed: Proposal, day: Int, rested: List<Bool>, members: List<Bool> }

// A plan's started tests, with the most important first. A set of them has a bit for each.
data Outcome { request: Request, tests: List<Booked> }

fn flags_for(request: Request, ids: [Text]) -> List<Bool> {
  set = Set.of(ids)
  request.subscribers.map(subscriber => set.has(subscriber.id))
}

fn outcome_of(take request: Request) -> Outcome {
  var tests = List<Booked>()
  resting = flags_for(request, request.history.flat_map(past => past.readers))
  for at, decision in make_plan(request).tests {
    :started(started) = decision else continue
    proposed = request.proposals[at]
    day = time.days_between(request.start, started.start else request.start)
    audience = proposed.audience[0].one_of else panic("it lists countries")
    rested = List.filled_by(request.subscribers.size, n => {
      audience.has(request.subscribers[n].attributes["country"]) and not (day == 0 and resting[n])
    })

    tests.push(Booked { proposed, day, rested, members: flags_for(request, readers_in(decision)) })
  }

  Outcome { request, tests: tests.sorted_by(test => -test.proposed.priority) }
}

fn Outcome.rivals(self, test: Int) -> Int {
  var rivals = 0
  ours = @tests[test]
  for other, theirs in @tests {
    clash = if ours.day == theirs.day {
      ours.proposed.changes.any(part => theirs.proposed.changes.has(part))
    } else {
      (ours.day - theirs.day).abs() < 14
    }

    if other != test and clash { rivals |= 1 << other }
  }

  rivals
}

// For each reader, the tests from this one on that could have them beside the tests before it.
fn Outcome.open_to(self, test: Int) -> List<Int> {
  rivals = List.filled_by(@tests.size, other => @rivals(other))
  List.filled_by(@request.subscribers.size, n => {
    var open = 0
    for other in test..@tests.size { open |= Int(@tests[other].rested[n]) << other }
    for other in 0..test {
      if @tests[other].members[n] { open &= ~rivals[other] }
    }

    open
  })
}

// Whether every set of the lesser tests would have enough seats, if this test had these readers.
fn Outcome.leaves_room(self, test: Int, sample: [Bool]) -> Bool {
  var readers_open_to = Map<Int, Int>()
  rivals = @rivals(test)
  for n, open in @open_to(test) {
    readers_open_to.increment(if sample[n] { open & ~rivals } else { open })
  }

  // For each set, the most of its tests that one reader could be in, and all that they need.
  var at_once: List<Int> = [0], needed: List<Int> = [0]
  for last, booked in @tests {
    harmless = ~@rivals(last)
    for others in 0..(1 << last) {
      at_once.push(max(at_once[others], 1 + at_once[others & harmless]))
      needed.push(needed[others] + booked.proposed.size)
    }
  }

  for set in 0..needed.size by 2 << test {
    seats = readers_open_to.map((open, count) => count * at_once[open & set]).sum()
    if seats < needed[set] { return false }
  }

  true
}

// Whether a test has too many or too few of some country, though there was room for the most of
// each that chance would give it. Chance is allowed five standard deviations.
fn Outcome.is_needlessly_skewed(self, test: Int) -> Bool {
  open = @open_to(test)
  rivals = @rivals(test)
  pool = List.filled_by(open.size, n => n).filter(n => ((open[n] >> test) & 1) == 1)
  share = F64(@tests[test].proposed.size) / F64(pool.size)
  var ample = List.filled(open.size, false), is_skewed = false
  for _, readers in pool.group_by(n => @request.subscribers[n].id.first_bytes(2)) {
    expected = share * F64(readers.size)
    margin =
      1.0 + 5.0 * (expected * (1.0 - share) * (1.0 - F64(readers.size) / F64(pool.size))).sqrt()
    if (F64(readers.count(n => @tests[test].members[n])) - expected).abs() > margin {
      is_skewed = true
    }

    // Within a country, it can have those whom the fewest of its lesser rivals could.
    least_wanted = readers.sorted_by(n => u64(open[n] & rivals).count_ones())
    for n in least_wanted.first_items((expected + margin).to_int_clamped(0, readers.size)) {
      ample[n] = true
    }
  }

  is_skewed and @leaves_room(test, ample)
}

// The readers whom a test would draw on its day, if it were the only proposal.
fn Outcome.sample_alone(self, test: Int) -> List<Bool> {
  var proposed = copy @tests[test].proposed
  if proposed.days is not none {
    proposed.not_before = days_after(@request.start, @tests[test].day)
  }

  flags_for(@request, readers_in(make_plan(Request { ..@request, proposals: [proposed] }).tests[0]))
}

// Whether a test with no more important rival lacks the very readers whom it would draw alone,
// though those would leave room. This needs no margin for chance, so it can see a single reader.
fn Outcome.is_needlessly_moved(self, test: Int) -> Bool {
  if (@rivals(test) & ((1 << test) - 1)) != 0 { return false }
  sample = @sample_alone(test)
  sample != @tests[test].members and @leaves_room(test, sample)
}

fn Outcome.has_needless_skew(self) -> Bool {
  List
    .filled_by(@tests.size, test => test)
    .any(test => { @is_needlessly_skewed(test) or @is_needlessly_moved(test) })
}

// Plans again, with the last test as large as it can be beside a fair sample for the first.
fn Outcome.packed(take self) -> Outcome {
  if @tests.size < 2 { return self }
  sample = @sample_alone(0)
  last = @tests.size - 1
  for power in reverse 0..13 {
    @tests[last].proposed.size += 1 << power
    if not @leaves_room(0, sample) { @tests[last].proposed.size -= 1 << power }
  }

  grown = @tests[last].proposed
  for edit proposed in @request.proposals {
    if proposed.id == grown.id { proposed.size = grown.size }
  }

  outcome_of(@request)
}

fn has_needless_skew(seed: Int, test_count: Int, largest_country: Int, is_packed: Bool) -> Bool {
  outcome = outcome_of(random_request(seed, test_count, largest_country))
  (if is_packed { outcome.packed() } else { outcome }).has_needless_skew()
}

test "of three proposals, each gets a fair sample whenever that leaves room" {
  set_time_limit(120s)
  (largest_country, requests) = each((6, 3000), (60, 1500), (1500, 400))
  is_packed = each(false, true)
  for seed in 0..requests {
    expect not has_needless_skew(seed, 3, largest_country, is_packed)
  }
}

test "of four to ten proposals, under 1 in 100 crowded requests has a needless skew" {
  set_time_limit(120s)
  is_packed = each(false, true)
  var misses = 0
  for seed in 0..600 {
    misses += Int(has_needless_skew(seed, 4 + seed % 7, 1500, is_packed))
  }

  expect misses < 6
}
