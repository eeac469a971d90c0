// An exhaustive search on small requests, and the checks that compare a plan with it. The search is
// written from the rules, counts days as plain numbers, and calls nothing of the planner's.
// round_model.tests and season_model.tests generate its worlds.
import time
import ./builders { among, date, days_after, proposal, reader_id, readers_in, request_for }
import ./plan { Decision, Plan, Postponed }
import ./planner { make_plan }
import ./request { PastTest, Proposal, Request }

// A set of readers has a bit for each.
pub data Wish {
  parts: Text,
  size: Int,
  priority: Int,
  audience: Int,
  groups: List<Text> = ["all"],
  days: Int = 1,
  from: Int? = none,
  until: Int? = none,
}

pub data Past { started: Int? = none, ended: Int, readers: Int }

// It's a season if it has `later_starts`, and otherwise a round. Its first start is day 0.
pub data World {
  reader_count: Int,
  later_starts: List<Int>? = none,
  rest_days: Int,
  history: List<Past>,
  wishes: List<Wish>,
}

// A test on a day, with a size.
data Slot { test: Int, day: Int, size: Int }

fn size_of(readers: Int) -> Int { u64(readers).count_ones() }

fn numbers_in(readers: Int) -> List<Int> {
  List.filled_by(63, n => n).filter(n => ((readers >> n) & 1) == 1)
}

fn date_of(day: Int) -> time.Date { days_after(date("2027-02-25"), day) }

// A round's plan gives no dates, since everything is on its one day.
fn day_of(day: time.Date?) -> Int { time.days_between(date_of(0), day else date_of(0)) }

fn World.date_given(self, day: Int) -> time.Date? { @later_starts.map(_ => date_of(day)) }

pub fn World.request(self, seed: Int) -> Request {
  proposals = List.filled_by(@wishes.size, test => {
    wish = @wishes[test]
    Proposal {
      ..among(numbers_in(wish.audience), proposal("{test}", wish.parts, wish.size, wish.priority)),
      groups: wish.groups,
      days: @later_starts.map(_ => wish.days),
      not_before: wish.from.map(date_of),
      end_by: wish.until.map(date_of),
    }
  })

  Request {
    ..request_for(@reader_count, proposals, seed),
    start: date_of(0),
    later_starts: @later_starts.map(days => days.map(date_of)),
    rest_days: @rest_days,
    history: @history.map(past => PastTest {
      id: "old",
      started: past.started.map(date_of),
      ended: date_of(past.ended),
      readers: numbers_in(past.readers).map(reader_id),
    }),
  }
}

fn World.slot(self, test: Int, day: Int) -> Slot { Slot { test, day, size: @wishes[test].size } }
fn World.last_day(self, slot: Slot) -> Int { slot.day + @wishes[slot.test].days - 1 }
fn World.has_rested(self, ended: Int, day: Int) -> Bool { day - ended - 1 >= @rest_days }

fn World.suitable_days(self, test: Int) -> List<Int> {
  wish = @wishes[test]
  ([0] + (@later_starts else [])).filter(day => {
    (wish.from is not some(first) or day >= first)
      and (wish.until is not some(last) or @last_day(@slot(test, day)) <= last)
  })
}

fn World.shared_parts(self, a: Int, b: Int) -> List<Text> {
  all: List<Text> = ["subject", "layout", "offer", "sender"]
  all.filter(part => @wishes[a].parts.contains(part) and @wishes[b].parts.contains(part))
}

fn World.can_share(self, a: Slot, b: Slot) -> Bool {
  if a.day == b.day { return @shared_parts(a.test, b.test).is_empty() }
  @has_rested(@last_day(a), b.day) or @has_rested(@last_day(b), a.day)
}

// The readers of a test's audience whom the history doesn't rule out.
fn World.rested(self, slot: Slot) -> Int {
  var readers = @wishes[slot.test].audience
  for past in @history {
    runs_first = past.started is some(day) and @has_rested(@last_day(slot), day)
    if not runs_first and not @has_rested(past.ended, slot.day) { readers &= ~past.readers }
  }

  readers
}

// The rested readers of a test's audience whom neither it nor a rival has.
fn World.free_for(self, slot: Slot, seated: [(Slot, Int)]) -> Int {
  var free = @rested(slot)
  for (other, readers) in seated {
    if not @can_share(slot, other) { free &= ~readers }
  }

  free
}

// Every set of readers that a test could have beside the seated ones.
fn World.choices(self, slot: Slot, seated: [(Slot, Int)]) -> List<Int> {
  free = @free_for(slot, seated)
  var choices = List<Int>()
  for readers in 0..=free {
    if (readers & ~free) == 0 and size_of(readers) == slot.size { choices.push(readers) }
  }

  choices
}

// Whether these tests can all have their sizes at once. It tries every way to seat them.
fn World.can_seat(self, slots: [Slot], seated: [(Slot, Int)] = []) -> Bool {
  slot = slots.first() else return true
  @choices(slot, seated).any(readers => @can_seat(slots[1..], seated + [(slot, readers)]))
}

// The same, where each blocker also has just as many of `audience` as it's said to hold, and has no
// free reader outside it to move to.
fn World.can_seat_as_told(
  self,
  audience: Int,
  held: Map<Int, Int>,
  slots: [Slot],
  seated: [(Slot, Int)] = [],
) -> Bool {
  slot = slots.first() else return seated.all(((rival, _)) => {
    (held.get(rival.test) else 0) == 0 or (@free_for(rival, seated) & ~audience) == 0
  })

  @choices(slot, seated).any(readers => {
    (not held.has(slot.test) or size_of(readers & audience) == held[slot.test])
      and @can_seat_as_told(audience, held, slots[1..], seated + [(slot, readers)])
  })
}

fn first_day(decision: Decision) -> Int? {
  if decision is :started(started) { day_of(started.start) } else { none }
}

fn World.tests(self) -> List<Int> { List.filled_by(@wishes.size, test => test) }

fn World.outranks(self, a: Int, b: Int) -> Bool {
  (-@wishes[a].priority, a) < (-@wishes[b].priority, b)
}

// The started tests that outrank this one.
fn World.ahead_of(self, test: Int, plan: Plan) -> List<Slot> {
  @tests()
    .filter(other => @outranks(other, test))
    .filter_map(other => @slot(other, try first_day(plan.tests[other])))
}

fn World.missed_days(self, test: Int, plan: Plan) -> List<Int> {
  start = first_day(plan.tests[test])
  @suitable_days(test).filter(day => start is not some(first) or day < first)
}

// Whether a test missed a day on which it would fit beside the started tests that outrank it.
pub fn World.has_needless_wait(self, seed: Int) -> Bool {
  plan = make_plan(@request(seed))
  @tests().any(test => {
    ahead = @ahead_of(test, plan)
    @missed_days(test, plan).any(day => @can_seat([@slot(test, day)] + ahead))
  })
}

pub fn World.expect_sound_starts(self, seed: Int) {
  var seated = List<(Slot, Int)>()
  for test, decision in make_plan(@request(seed)).tests {
    :started(started) = decision else continue
    slot = @slot(test, day_of(started.start))
    readers = readers_in(decision).sum(id => 1 << (id[1..].to_int() else panic("it's a number")))
    expect @suitable_days(test).has(slot.day)
    expect (started.start, started.end) == (@date_given(slot.day), @date_given(@last_day(slot)))
    expect size_of(readers) == slot.size and (readers & ~@free_for(slot, seated)) == 0
    seated.push((slot, readers))
  }
}

// Each test that missed a day is told the truth about the latest, and no other is told anything.
pub fn World.expect_true_stories(self, seed: Int) {
  plan = make_plan(@request(seed))
  for test, decision in plan.tests {
    latest = @missed_days(test, plan).max()
    expect decision.explanation().map(told => told.on) == latest.map(day => @date_given(day))
    told = decision.explanation() else continue
    slot = @slot(test, day_of(told.on))
    @expect_true_counts(slot, @ahead_of(test, plan), told)
    @expect_true_blockers(slot, @ahead_of(test, plan), told)
  }
}

fn World.expect_true_counts(self, slot: Slot, ahead: [Slot], told: Postponed) {
  audience = size_of(@wishes[slot.test].audience)
  rested = size_of(@rested(slot))
  expect (told.needed, told.in_audience, told.resting) == (slot.size, audience, audience - rested)
  expect (told.reason is :small_audience) == (audience < slot.size)
  expect (told.reason is :competition) == (rested >= slot.size)
  expect (told.reason is :competition) == (told.blocked_by.size > 0)
  expect told.available < slot.size and @can_seat([Slot { ..slot, size: told.available }] + ahead)
  if ahead.size <= 2 {
    expect not @can_seat([Slot { ..slot, size: told.available + 1 }] + ahead)
  }
}

fn World.expect_true_blockers(self, slot: Slot, ahead: [Slot], told: Postponed) {
  blamed = told.blocked_by.map(blocker => {
    rival = ahead.first_where(other => "{other.test}" == blocker.id) else panic("it isn't ahead")
    expect not @can_share(slot, rival)
    expect (blocker.start, blocker.end) == (@date_given(rival.day), @date_given(@last_day(rival)))
    expect blocker.parts == @shared_parts(slot.test, rival.test)
    expect blocker.held <= size_of(@rested(slot) & @rested(rival))
    rival
  })

  // Withdrawing the blamed tests makes room. Where the planner is exact, none could have stayed.
  others = ahead.filter(other => not blamed.has(other))
  if blamed.size > 0 { expect @can_seat([slot] + others) }
  if ahead.size <= 2 {
    expect blamed.all(rival => not @can_seat([slot, rival] + others))
  }
}

// What's available and what each blocker holds are true of one seating.
pub fn World.expect_one_seating(self, seed: Int) {
  plan = make_plan(@request(seed))
  for test, decision in plan.tests {
    told = decision.explanation() else continue
    held = Map.of(told.blocked_by, blocker => {
      (blocker.id.to_int() else panic("ids are numbers"), blocker.held)
    })

    slot = Slot { test, day: day_of(told.on), size: told.available }
    expect @can_seat_as_told(@rested(slot), held, [slot] + @ahead_of(test, plan))
  }
}

// Plans again for each test, without those of lower priority, and then without all that it
// outranks.
pub fn World.expect_lesser_tests_not_to_matter(self, seed: Int) {
  request = @request(seed)
  plan = make_plan(request)
  for test, decision in plan.tests {
    with_ties = @tests().filter(other => @wishes[other].priority >= @wishes[test].priority)
    for kept in [with_ties, with_ties.filter(other => not @outranks(test, other))] {
      proposals = kept.map(other => request.proposals[other])
      at = kept.find(test) else panic("it's among them")
      alone = make_plan(Request { ..request, proposals }).tests[at]
      expect first_day(alone) == first_day(decision)
      expect readers_in(alone).size == readers_in(decision).size
      expect alone.explanation() == decision.explanation()
    }
  }
}
