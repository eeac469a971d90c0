// The library's entry point, which turns a request into a plan. It reads and writes nothing.
import random
import time { Date }
import xxh
import ./audience { Audience, Condition, Subscriber, belongs }
import ./audit
import ./groups
import ./cohorts { Cohort, are_cohorts, cohorts_of, is_ruled_out }
import ./lottery
import ./plan { Blocker, Decision, Plan, Postponed, Reason, Started, Waited }
import ./reader_set { ReaderSet, counts_below }
import ./reasons
import ./request { Invalid, Proposal, Request, is_valid }
import ./rest
import ./season
import ./seating { Demand, Miss, Seating, Shortfall, are_consistent, replaces, total_size }

part proofs/planner

// It can't read a clock, a file or a random number, so the plan depends on the request alone.
pub fn make_plan(request: Request) -> Plan fails Invalid uses nothing {
  claim succeeds == is_valid(request)
  claim if succeeds { audit.keeps_promises(request, result) }
  claim if succeeds { audit.rests_around_history(request, result) }
  claim if succeeds { audit.heeds_exclusions(request, result) }
  claim if succeeds { reasons.explains_missed_days(request, result) }
  claim never panics except ["deep recursion"]
  claim terminates

  request.validate()
  plan = search(request)

  // It's proved that this can't fail. It stays since that proof trusts the libraries' claims.
  if not audit.passes(request, plan) { panic("the plan that was found breaks a promise") }
  plan
}

fn search(request: Request) -> Plan {
  proved require is_valid(request)
  claim audit.keeps_promises(request, result), reasons.explains_missed_days(request, result)

  draw = Draw.new(request)
  var days = List.filled(request.proposals.size, request.start)  // when each was last tried
  var seating = Seating.new(draw.demands(days))
  var told = List<Postponed?>.filled(request.proposals.size, none)
  ranking = by_priority(request)
  for turn, test in ranking {
    invariant draw.is_booking(days, seating), told.size == request.proposals.size

    // Only tests that outrank this one are booked so far.
    invariant every other in seating.admitted { ranking[..turn].has(other) }
    invariant every other in ranking[..turn] {
      is_told(request, days, seating.admitted, other, told[other])
    }

    spec days_before = days
    spec admitted_before = seating.admitted
    explanation = draw.book(test, edit days, edit seating)
    prove every other in ranking[..turn] {
      is_told(request, days, seating.admitted, other, told[other])
    } by {
      stays_told(
        request,
        days_before,
        admitted_before,
        days,
        seating.admitted,
        test,
        other,
        told[other],
      )
    }

    told[test] = explanation
  }

  var rng = random.new(request.seed)
  seating.redraw(days.map(day => order_on(request, day)), edit rng)
  draw.finish(days, seating, told)
}

// Admits a test on the earliest suitable day that has room, and explains the latest that it missed.
fn Draw.book(self, test: Size, edit days: List<Date>, edit seating: Seating) -> Postponed? {
  proved require is_valid(@request), @is_booking(days, seating), test < days.size
  proved require every other in seating.admitted {
    reasons.outranks(@request.proposals, other, test)
  }

  claim @is_booking(days, seating), is_told(@request, days, seating.admitted, test, result)
  claim only_books(test, old days, (old seating).admitted, days, seating.admitted)

  proposal = @request.proposals[test]
  suitable = season.suitable_days(@request, proposal)
  spec booked = seating.admitted
  spec ahead = days_ahead(@request, days, booked, test)
  var latest: (Date, Miss)? = none
  for at, day in suitable {
    invariant @is_booking(days, seating), seating.admitted == booked
    invariant only_books(test, old days, booked, days, seating.admitted)
    invariant every missed in suitable[..at] {
      reasons.is_crowded(@request, proposal, missed, ahead)
    }

    invariant if latest is some((on, miss)) {
      at > 0 and on == suitable[at - 1] and @is_miss(miss, test, on, ahead)
    } else {
      at == 0
    }

    @move(test, day, edit days, edit seating)
    proof ahead_is_unchanged(@request, old days, booked, days, seating.admitted, test, test)
    miss = seating.admit(test) else break
    proof miss_is_on(self, days, seating, miss)
    proof miss_is_crowded(self, miss, test, day, ahead)
    latest = (day, miss)
  }

  proof ahead_is_unchanged(@request, old days, booked, days, seating.admitted, test, test)
  spec start = booked_day(days, seating.admitted, test)
  prove every day: Date {
    if reasons.has_missed(@request, proposal, start, day) {
      reasons.is_crowded(@request, proposal, day, ahead) and latest is some((on, _)) and day <= on
    }
  }

  (on, last_miss) = try latest
  shortfall = last_miss.shortfall()
  proof holders_are_ahead(self, last_miss, test, on, ahead, shortfall)
  told = @explain(days, test, on, shortfall)
  proof report_is_justified(self, days, last_miss, test, on, ahead, shortfall, told)
  told
}

// Has a test that isn't booked ask for this day's readers, beside this day's rivals.
fn Draw.move(self, test: Size, day: Date, edit days: List<Date>, edit seating: Seating) {
  proved require @is_booking(days, seating), test < days.size, not seating.admitted.has(test)
  proved require is_valid(@request), season.is_start(@request, day)
  claim @is_booking(days, seating), seating.admitted == (old seating).admitted
  claim days == (old days).with_item_at(test, day)

  if day == days[test] { return }
  spec before = seating.demands.value
  days[test] = day
  demand = @demand(days, test)
  seating.replace_demand(test, demand)
  proof demands_are_moved(self, old days, days, before, seating.demands.value, test)
}

// The tests ask for seats on these days, and each that's admitted is on a day that suits it.
spec fn Draw.is_booking(self, days: [Date], seating: Seating) -> Bool {
  seating.is_all_or_nothing()
    and @are_demands(days, seating.demands)
    and every test in seating.admitted {
      season.suits(@request, @request.proposals[test], days[test])
    }
}

// Groups are dealt last, since a test's readers aren't settled until every test has had its turn.
fn Draw.finish(self, days: [Date], seating: Seating, told: [Postponed?]) -> Plan {
  proved require is_valid(@request), @is_booking(days, seating), told.size == days.size
  proved require every test in 0..told.size {
    is_told(@request, days, seating.admitted, test, told[test])
  }

  claim audit.keeps_promises(@request, result), reasons.explains_missed_days(@request, result)

  tests = List<Decision>.filled_by(@request.proposals.size, test => {
    if told[test] is some(postponed) and not seating.admitted.has(test) {
      return :postponed(postponed)
    }

    :started(@start(test, days[test], seating.readers(test), told[test]))
  })

  prove every test, decision in tests {
    reasons.start_of(@request, decision) == booked_day(days, seating.admitted, test)
      and decision.explanation() == told[test]
      and audit.is_as_proposed(@request, @request.proposals[test], decision)
  }

  // What's true of the seating's numbers is true of the plan's ids.
  prove every test, decision in tests {
    @is_drawn_from(seating.members[test].value, audit.members(decision))
  }

  prove every i in 0..tests.size {
    every j in 0..tests.size {
      if @are_rivals(days, i, j) { audit.are_apart(tests[i], tests[j]) }
    }
  } by {
    prove if @are_rivals(days, i, j) { seating.demands[i].rivals.has(j) }
    ids_are_apart(self, seating.members[i].value, seating.members[j].value, tests[i], tests[j])
  }

  prove every test, decision in tests {
    every id in audit.members(decision) {
      not rest.is_resting(@request, id, days[test], @request.proposals[test].days)
    }
  } by {
    ids_are_rested(
      self,
      test,
      days[test],
      seating.demands[test].eligible,
      seating.members[test].value,
      decision,
    )
  }

  proof plan_keeps_apart(self, days, tests)
  proof plan_explains(@request, days, seating.admitted, told, Plan { tests })
  Plan { tests }
}

// The sort is stable, so a tie goes to the proposal that's listed first.
fn by_priority(request: Request) -> List<Size> {
  claim result.size == request.proposals.size, result.all_distinct(test => test)
  claim every test in result { test < request.proposals.size }
  claim every test in 0..request.proposals.size { result.has(test) }
  claim every j in 0..result.size {
    every i in 0..j { reasons.outranks(request.proposals, result[i], result[j]) }
  }

  var tests = List<Size>.filled_by(request.proposals.size, test => test)
  tests.sort_with((a, b) => request.proposals[a].priority > request.proposals[b].priority)
  tests
}

// The subscribers in the order that the seed draws them. A reader's number is their place in it.
type Draw {
  request: read Request,
  indexes: List<Size>,         // each reader's index among the request's subscribers
  audiences: List<ReaderSet>,  // the readers who match each proposal
  cohorts: List<Cohort>,       // the readers whom the history may rule out
}
  claim @indexes.size == @request.subscribers.size, @indexes.all_distinct(index => index)
  claim every index in @indexes { index < @request.subscribers.size }
  claim is_permutation(@indexes.map(index => Int(index)), range_list(0, @request.subscribers.size))
  claim @audiences.size == @request.proposals.size
  claim every test, proposal in @request.proposals {
    every reader: Int {
      @audiences[test].has(reader)
        == (0 <= reader < @indexes.size
          and belongs(@request.subscribers[@indexes[reader]], proposal.audience))
    }
  }
  claim are_cohorts(@request, @indexes, @cohorts)

// Each of these ids is that of a reader in the set.
spec fn Draw.is_drawn_from(self, readers: ReaderSet, ids: [Text]) -> Bool {
  every id in ids {
    any reader, index in @indexes { readers.has(reader) and @request.subscribers[index].id == id }
  }
}

fn Draw.new(request: Request) -> Draw {
  proved require is_valid(request)
  claim identical(result.request, request)

  // Readers are sorted by a hash, and not shuffled, so that the list's order makes no difference.
  hashes = request.subscribers.map(subscriber => seeded_hash(request, subscriber.id))
  var indexes = List<Size>.filled_by(hashes.size, index => index)
  prove indexes.map(index => Int(index)) == range_list(0, request.subscribers.size)
  indexes.sort_by(index => (hashes[index], request.subscribers[index].id[..]))

  // Sorting loses nobody. Saying so here keeps the proof quick.
  prove is_permutation(indexes.map(index => Int(index)), range_list(0, request.subscribers.size))

  matchers = request.proposals.map(proposal => Audience(proposal.audience))
  var audiences = List.filled(request.proposals.size, ReaderSet.new())
  for reader, index in indexes {
    invariant audiences.size == request.proposals.size
    invariant every test, proposal in request.proposals {
      every n: Int {
        audiences[test].has(n)
          == (0 <= n < reader and belongs(request.subscribers[indexes[n]], proposal.audience))
      }
    }

    subscriber = request.subscribers[index]
    for test, matcher in matchers {
      invariant audiences.size == request.proposals.size
      invariant every other, proposed in request.proposals {
        every n: Int {
          audiences[other].has(n)
            == (0 <= n < reader + Int(other < test)
              and belongs(request.subscribers[indexes[n]], proposed.audience))
        }
      }

      if matcher.has(subscriber) { audiences[test].add(reader) }
    }
  }

  Draw { request, cohorts: cohorts_of(request, indexes), indexes, audiences }
}

// The readers whom the history rules out for this test, if it starts on this day.
fn Draw.resting(self, test: Size, day: Date) -> ReaderSet {
  proved require test < @request.proposals.size, season.is_start(@request, day)
  claim every reader: Int {
    result.has(reader)
      == is_ruled_out(@request, @indexes, reader, day, @request.proposals[test].days)
  }

  cohorts.ruled_out(@request, @cohorts, day, @request.proposals[test].days)
}

fn seeded_hash(request: Request, id: Str) -> u64 { xxh.xxh64(id, u64.wrap(request.seed)) }

// Each day has its own order, so that the same readers aren't picked every time.
fn order_on(request: Request, day: Date) -> lottery.Order {
  if day == request.start { :by_number } else { :shuffled(seeded_hash(request, "{day}")) }
}

// What each test asks for, if they start on these days.
fn Draw.demands(self, days: [Date]) -> List<Demand> {
  proved require is_valid(@request), @are_starts(days)
  claim @are_demands(days, result), are_consistent(result)

  List.filled_by(@request.proposals.size, test => @demand(days, test))
}

spec fn Draw.are_starts(self, days: [Date]) -> Bool {
  days.size == @request.proposals.size and every day in days { season.is_start(@request, day) }
}

spec fn Draw.are_demands(self, days: [Date], demands: [Demand]) -> Bool {
  @are_starts(days)
    and demands.size == @request.proposals.size
    and every test in 0..demands.size { @is_demand(days, test, demands[test]) }
}

spec fn Draw.is_demand(self, days: [Date], test: Size, demand: Demand) -> Bool {
  test < @request.proposals.size
    and test < days.size
    and demand.size == @request.proposals[test].size
    and demand.rivals.all_distinct(rival => rival)
    and @is_eligible(test, days[test], demand.eligible)
    and every rival: Size { demand.rivals.has(rival) == @are_rivals(days, test, rival) }
}

spec fn Draw.is_eligible(self, test: Size, day: Date, eligible: ReaderSet) -> Bool {
  test < @request.proposals.size and every reader: Int {
    eligible.has(reader)
      == (@audiences[test].has(reader)
        and not is_ruled_out(@request, @indexes, reader, day, @request.proposals[test].days))
  }
}

spec fn Draw.are_rivals(self, days: [Date], a: Int, b: Int) -> Bool {
  proposals = @request.proposals
  days.size == proposals.size
    and 0 <= a < days.size
    and 0 <= b < days.size
    and a != b
    and season.are_rivals(@request, proposals[a], days[a], proposals[b], days[b])
}

fn Draw.demand(self, days: [Date], test: Size) -> Demand {
  proved require test < @request.proposals.size, @are_starts(days)
  claim @is_demand(days, test, result)

  proposal = @request.proposals[test]
  var eligible = copy @audiences[test], rivals = List<Size>()
  eligible.remove_all(@resting(test, days[test]))
  for rival, other in @request.proposals {
    invariant every n: Size { rivals.has(n) == (n < rival and @are_rivals(days, test, n)) }

    if rival != test and season.clash(@request, proposal, days[test], other, days[rival]) {
      rivals.push(rival)
    }
  }

  Demand { size: proposal.size, eligible, rivals }
}

fn Draw.start(self, test: Size, day: Date, readers: [Size], told: Postponed?) -> Started {
  proved require is_valid(@request),
    test < @request.proposals.size,
    readers.size == @request.proposals[test].size
  proved require readers.all_distinct(reader => reader),
    every reader in readers { @audiences[test].has(reader) }
  proved require season.suits(@request, @request.proposals[test], day)
  claim audit.is_as_proposed(@request, @request.proposals[test], :started(result))
  claim (result.start else @request.start) == day
  claim result.waited == if told is some(missed) { Waited.of(missed) } else { none }
  claim every id in groups.readers_of(result.groups) {
    any reader in readers { @request.subscribers[@indexes[reader]].id == id }
  }

  proposal = @request.proposals[test]
  ids = readers.map(reader => @request.subscribers[@indexes[reader]].id)

  // Each test has its own generator. Otherwise two tests with the same readers would have the same
  // groups, and nobody could tell their effects apart.
  var rng = random.new(seeded_hash(@request, proposal.id))
  (start, end) = season.dates(@request, proposal, day)
  waited = if told is some(missed) { Waited.of(missed) } else { none }
  Started {
    id: proposal.id,
    start,
    end,
    waited,
    groups: groups.deal(ids, proposal.groups, edit rng),
  }
}

fn Draw.explain(self, days: [Date], test: Size, day: Date, shortfall: Shortfall) -> Postponed {
  proved require is_valid(@request), test < @request.proposals.size
  proved require @are_starts(days), season.is_start(@request, day)
  proved require every holder in shortfall.holders {
    holder.test < days.size
      and season.suits(@request, @request.proposals[holder.test], days[holder.test])
  }

  claim @is_report(result, days, test, day, shortfall)

  proposal = @request.proposals[test]
  in_audience = @audiences[test].count()
  ruled_out = @resting(test, day)
  resting = @audiences[test].count_shared(ruled_out)
  proof audience_is_counted(self, proposal, day, @audiences[test], ruled_out)
  blocked_by = shortfall.holders.map(holder => {
    rival = @request.proposals[holder.test]
    (start, end) = season.dates(@request, rival, days[holder.test])
    Blocker { id: rival.id, start, end, parts: @shared_parts(proposal, rival), held: holder.held }
  })

  Postponed {
    id: proposal.id,
    on: if @request.later_starts is none { none } else { day },
    reason: reason_for(proposal.size, in_audience, resting),
    needed: proposal.size,
    in_audience,
    resting,
    available: shortfall.available,
    blocked_by,
  }
}

// Returns the parts that both tests change, once each, in the request's order.
fn Draw.shared_parts(self, a: Proposal, b: Proposal) -> List<Text> {
  claim result.all_distinct(part => part)
  claim every part: Text {
    result.has(part) == (@request.parts.has(part) and a.changes.has(part) and b.changes.has(part))
  }

  var shared = List<Text>()
  for part in @request.parts {
    if a.changes.has(part) and b.changes.has(part) { shared.push_unique(part) }
  }

  shared
}

fn reason_for(needed: Int, in_audience: Size, resting: Size) -> Reason {
  if in_audience < needed { return :small_audience }
  if in_audience - resting < needed { :resting } else { :competition }
}
