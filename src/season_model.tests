// Compares the planner with an exhaustive search on small seasons. The search is written from the
// rules, counts days as plain numbers, and calls nothing of the planner's.
import random
import time
import ./builders { among, date, days_after, proposal, reader_id, readers_in, request_for }
import ./plan { Decision, Plan, Postponed }
import ./planner { make_plan }
import ./request { PastTest, Proposal, Request }

const reader_count = 6
const parts: List<Text> = ["", "subject", "subject", "layout", "subject layout", "layout offer"]

// A set of readers has a bit for each.
data Wish { parts: Text, size: Int, priority: Int, audience: Int, days: Int, from: Int, until: Int }
data Past { started: Int? = none, ended: Int, readers: Int }
data Season { starts: List<Int>, rest_days: Int, history: List<Past>, wishes: List<Wish> }

// A test on a day, with a size.
data Slot { test: Int, day: Int, size: Int }

fn size_of(readers: Int) -> Int { u8(readers).count_ones() }

fn numbers_in(readers: Int) -> List<Int> {
  List.filled_by(reader_count, n => n).filter(n => ((readers >> n) & 1) == 1)
}

fn date_of(day: Int) -> time.Date { days_after(date("2027-02-25"), day) }

fn day_of(day: time.Date?) -> Int {
  time.days_between(date_of(0), day else panic("it's a season"))
}

// If it's `dated`, its history also has tests that say when they start, and most haven't begun.
fn random_season(seed: Int, test_count: Int, dated: Bool) -> Season {
  var rng = random.new(seed), starts: List<Int> = [0]
  for _ in 0..rng.below(5) { starts.push(starts[starts.size - 1] + rng.between(1, 4)) }
  everyone = (1 << reader_count) - 1
  wishes = List.filled_by(test_count, _ => {
    days = rng.between(1, 5)
    suitable = starts[rng.below(starts.size)]
    Wish {
      parts: parts[rng.below(parts.size)],
      size: rng.between(1, 4),
      priority: rng.below(3),
      audience: rng.between(0, everyone) | rng.between(0, everyone),
      days,
      from: if rng.chance(0.4) { suitable - rng.below(3) } else { -99 },
      until: if rng.chance(0.3) { suitable + days - 1 + rng.below(3) } else { 99 },
    }
  })

  var history = List.filled_by(rng.below(3), _ => Past {
    ended: rng.between(-4, 6),
    readers: rng.between(0, everyone) & rng.between(0, everyone),
  })

  rest_days = rng.below(4)
  for _ in 0..if dated { rng.between(1, 3) } else { 0 } {
    started = rng.between(-3, 18)
    readers = rng.between(0, everyone)
    past = Past { started, ended: started + rng.below(4), readers }
    history.insert(rng.below(history.size + 1), past)
  }

  Season { starts, rest_days, history, wishes }
}

fn Season.request(self, seed: Int) -> Request {
  proposals = List.filled_by(@wishes.size, test => {
    wish = @wishes[test]
    Proposal {
      ..among(numbers_in(wish.audience), proposal("{test}", wish.parts, wish.size, wish.priority)),
      groups: ["all"],
      days: wish.days,
      not_before: if wish.from == -99 { none } else { date_of(wish.from) },
      end_by: if wish.until == 99 { none } else { date_of(wish.until) },
    }
  })

  Request {
    ..request_for(reader_count, proposals, seed),
    start: date_of(0),
    later_starts: @starts[1..].map(date_of),
    rest_days: @rest_days,
    history: @history.map(past => PastTest {
      id: "old",
      started: past.started.map(date_of),
      ended: date_of(past.ended),
      readers: numbers_in(past.readers).map(reader_id),
    }),
  }
}

fn Season.slot(self, test: Int, day: Int) -> Slot { Slot { test, day, size: @wishes[test].size } }
fn Season.last_day(self, slot: Slot) -> Int { slot.day + @wishes[slot.test].days - 1 }
fn Season.has_rested(self, ended: Int, day: Int) -> Bool { day - ended - 1 >= @rest_days }

fn Season.suitable_days(self, test: Int) -> List<Int> {
  wish = @wishes[test]
  @starts.filter(day => day >= wish.from and @last_day(@slot(test, day)) <= wish.until)
}

fn Season.shared_parts(self, a: Int, b: Int) -> List<Text> {
  all: List<Text> = ["subject", "layout", "offer"]
  all.filter(part => @wishes[a].parts.contains(part) and @wishes[b].parts.contains(part))
}

fn Season.can_share(self, a: Slot, b: Slot) -> Bool {
  if a.day == b.day { return @shared_parts(a.test, b.test).is_empty() }
  @has_rested(@last_day(a), b.day) or @has_rested(@last_day(b), a.day)
}

// The readers of a test's audience whom the history doesn't rule out.
fn Season.rested(self, slot: Slot) -> Int {
  var readers = @wishes[slot.test].audience
  for past in @history {
    runs_first = past.started is some(day) and @has_rested(@last_day(slot), day)
    if not runs_first and not @has_rested(past.ended, slot.day) { readers &= ~past.readers }
  }

  readers
}

fn Season.free_for(self, slot: Slot, seated: [(Slot, Int)]) -> Int {
  var free = @rested(slot)
  for (other, readers) in seated {
    if not @can_share(slot, other) { free &= ~readers }
  }

  free
}

// Whether these tests can all have their sizes at once. It tries every way to seat them.
fn Season.can_seat(self, slots: [Slot], seated: [(Slot, Int)] = []) -> Bool {
  slot = slots.first() else return true
  free = @free_for(slot, seated)
  for readers in 0..=free {
    if (readers & ~free) == 0
        and size_of(readers) == slot.size
        and @can_seat(slots[1..], seated + [(slot, readers)]) {
      return true
    }
  }

  false
}

fn first_day(decision: Decision) -> Int? {
  if decision is :started(started) { day_of(started.start) } else { none }
}

// The booked tests that outrank this one.
fn Season.ahead_of(self, test: Int, plan: Plan) -> List<Slot> {
  List
    .filled_by(@wishes.size, other => other)
    .filter(other => (-@wishes[other].priority, other) < (-@wishes[test].priority, test))
    .filter_map(other => @slot(other, try first_day(plan.tests[other])))
}

fn Season.missed_days(self, test: Int, plan: Plan) -> List<Int> {
  start = first_day(plan.tests[test])
  @suitable_days(test).filter(day => start is not some(first) or day < first)
}

fn has_needless_wait(seed: Int, test_count: Int, dated: Bool) -> Bool {
  season = random_season(seed, test_count, dated)
  plan = make_plan(season.request(seed))
  for test in 0..test_count {
    ahead = season.ahead_of(test, plan)
    for day in season.missed_days(test, plan) {
      if season.can_seat([season.slot(test, day)] + ahead) { return true }
    }
  }

  false
}

test "of three proposals, each gets the earliest suitable day that has room" {
  set_time_limit(120s)
  dated = each(false, true)
  for seed in 0..10_000 { expect not has_needless_wait(seed, 3, dated) }
}

test "of four to seven proposals, under 1 in 500 tight seasons has a needless wait" {
  set_time_limit(120s)
  dated = each(false, true)
  var misses = 0
  for seed in 0..6000 { misses += Int(has_needless_wait(seed, 4 + seed % 4, dated)) }
  expect misses < 12
}

test "each test runs on suitable days, with rested readers whom no rival has" {
  set_time_limit(120s)
  dated = each(false, true)
  for seed in 0..3000 {
    season = random_season(seed, 6, dated)
    var seated = List<(Slot, Int)>()
    for test, decision in make_plan(season.request(seed)).tests {
      :started(started) = decision else continue
      slot = season.slot(test, day_of(started.start))
      readers = readers_in(decision).sum(id => 1 << (id[1..].to_int() else panic("it's a number")))
      expect season.suitable_days(test).has(slot.day)
      expect day_of(started.end) == season.last_day(slot)
      expect size_of(readers) == slot.size and (readers & ~season.free_for(slot, seated)) == 0
      seated.push((slot, readers))
    }
  }
}

fn Season.expect_true_story(self, slot: Slot, ahead: [Slot], told: Postponed) {
  audience = size_of(@wishes[slot.test].audience)
  rested = size_of(@rested(slot))
  expect (told.needed, told.in_audience, told.resting) == (slot.size, audience, audience - rested)
  expect (told.reason is :small_audience) == (audience < slot.size)
  expect (told.reason is :competition) == (rested >= slot.size)
  expect (told.reason is :competition) == (told.blocked_by.size > 0)
  expect told.available < slot.size and @can_seat([Slot { ..slot, size: told.available }] + ahead)
  if ahead.size <= 2 {
    expect not @can_seat([Slot { ..slot, size: told.available + 1 }] + ahead)
  }

  blamed = told.blocked_by.map(blocker => {
    rival = ahead.first_where(other => "{other.test}" == blocker.id) else panic("it isn't ahead")
    expect not @can_share(slot, rival)
    expect (day_of(blocker.start), day_of(blocker.end)) == (rival.day, @last_day(rival))
    expect blocker.parts == @shared_parts(slot.test, rival.test)
    expect blocker.held <= size_of(@rested(slot) & @rested(rival))
    rival
  })

  // Withdrawing the blamed tests makes room. Where the search is exact, none could have stayed.
  others = ahead.filter(other => not blamed.has(other))
  if blamed.size > 0 { expect @can_seat([slot] + others) }
  if ahead.size <= 2 {
    expect blamed.all(rival => not @can_seat([slot, rival] + others))
  }
}

test "a test that missed a day is told the truth about the latest" {
  set_time_limit(120s)
  dated = each(false, true)
  for seed in 0..4000 {
    season = random_season(seed, 3 + seed % 4, dated)
    plan = make_plan(season.request(seed))
    for test, decision in plan.tests {
      expect decision.explanation().map(told => day_of(told.on))
        == season.missed_days(test, plan).max()
      told = decision.explanation() else continue
      season.expect_true_story(
        season.slot(test, day_of(told.on)),
        season.ahead_of(test, plan),
        told,
      )
    }
  }
}

test "withdrawing the less important proposals never changes a test's day, or why it waited" {
  set_time_limit(120s)
  dated = each(false, true)
  for seed in 0..1500 {
    season = random_season(seed, 7, dated)
    request = season.request(seed)
    plan = make_plan(request)
    for test, proposed in request.proposals {
      kept = List
        .filled_by(7, other => other)
        .filter(other => (-season.wishes[other].priority, other) <= (-proposed.priority, test))
      proposals = kept.map(other => request.proposals[other])
      at = kept.find(test) else panic("it's among them")
      alone = make_plan(Request { ..request, proposals }).tests[at]
      expect first_day(alone) == first_day(plan.tests[test])
      expect alone.explanation() == plan.tests[test].explanation()
    }
  }
}

test "without later starts, the plan is the same whether or not the history says when tests start" {
  for seed in 0..500 {
    var request = random_season(seed, 4, true).request(seed)
    request.later_starts = none
    for edit proposed in request.proposals {
      (proposed.days, proposed.not_before, proposed.end_by) = (none, none, none)
    }

    plan = make_plan(request)
    for edit past in request.history { past.started = none }
    expect make_plan(request) == plan
  }
}
