// The library's entry point, which turns a request into a plan. It reads and writes nothing.
//
// It numbers the readers (roster.stet), and books each test in order of priority (seating.stet),
// explaining any day that it missed (waits.stet). Then it draws the samples and deals the groups.
import random
import time { Date }
import ./audit
import ./groups
import ./lottery
import ./plan { Decision, Plan, Postponed, Started, Waited }
import ./reader_set { ReaderSet }
import ./reasons
import ./request { Invalid, Request, is_valid }
import ./rest
import ./roster { Roster, eligible_is_counted, seeded_hash }
import ./season
import ./seating { Demand, Miss, Seating, Shortfall, are_consistent, replaces, total_size }
import ./waits

part proofs/planner

// It can't read a clock, a file or a random number, so the plan depends on the request alone.
pub fn make_plan(request: Request) -> Plan fails Invalid uses nothing {
  claim succeeds == is_valid(request)
  claim if succeeds { audit.keeps_promises(request, result) }
  claim if succeeds { audit.rests_around_history(request, result) }
  claim if succeeds { audit.heeds_exclusions(request, result) }
  claim if succeeds { reasons.explains_missed_days(request, result) }
  claim never panics except ["deep recursion"]
  claim terminates

  request.validate()
  plan = search(request)

  // It's proved that this can't fail. It stays since that proof trusts the libraries' claims.
  if not audit.passes(request, plan) { panic("the plan that was found breaks a promise") }
  plan
}

fn search(request: Request) -> Plan {
  proved require is_valid(request)
  claim audit.keeps_promises(request, result), reasons.explains_missed_days(request, result)

  roster = Roster.new(request)
  var days = List.filled(request.proposals.size, request.start)  // when each was last tried
  var seating = Seating.new(roster.demands(days))
  var told = List<Postponed?>.filled(request.proposals.size, none)
  ranking = by_priority(request)
  for turn, test in ranking {
    invariant is_booking(roster, days, seating), told.size == request.proposals.size

    // Only tests that outrank this one are booked so far.
    invariant every other in seating.admitted { ranking[..turn].has(other) }
    invariant every other in ranking[..turn] {
      is_told(request, days, seating.admitted, other, told[other])
    }

    spec days_before = days
    spec admitted_before = seating.admitted
    explanation = book(roster, test, edit days, edit seating)
    prove every other in ranking[..turn] {
      is_told(request, days, seating.admitted, other, told[other])
    } by {
      stays_told(
        request,
        days_before,
        admitted_before,
        days,
        seating.admitted,
        test,
        other,
        told[other],
      )
    }

    told[test] = explanation
  }

  var rng = random.new(request.seed)
  seating.redraw(days.map(day => order_on(request, day)), edit rng)
  finish(roster, days, seating, told)
}

// Admits a test on the earliest suitable day that has room, and explains the latest that it missed.
fn book(roster: Roster, test: Size, edit days: List<Date>, edit seating: Seating) -> Postponed? {
  proved require is_valid(roster.request), is_booking(roster, days, seating), test < days.size
  proved require every other in seating.admitted {
    reasons.outranks(roster.request.proposals, other, test)
  }

  claim is_booking(roster, days, seating),
    is_told(roster.request, days, seating.admitted, test, result)
  claim only_books(test, old days, (old seating).admitted, days, seating.admitted)

  proposal = roster.request.proposals[test]
  suitable = season.suitable_days(roster.request, proposal)
  spec booked = seating.admitted
  spec ahead = days_ahead(roster.request, days, booked, test)
  var latest: (Date, Miss)? = none
  for at, day in suitable {
    invariant is_booking(roster, days, seating), seating.admitted == booked
    invariant only_books(test, old days, booked, days, seating.admitted)
    invariant every missed in suitable[..at] {
      reasons.is_crowded(roster.request, proposal, missed, ahead)
    }

    invariant if latest is some((on, miss)) {
      at > 0 and on == suitable[at - 1] and is_miss(roster, miss, test, on, ahead)
    } else {
      at == 0
    }

    move(roster, test, day, edit days, edit seating)
    proof ahead_is_unchanged(roster.request, old days, booked, days, seating.admitted, test, test)
    miss = seating.admit(test) else break
    proof miss_is_on(roster, days, seating, miss)
    proof miss_is_crowded(roster, miss, test, day, ahead)
    latest = (day, miss)
  }

  proof ahead_is_unchanged(roster.request, old days, booked, days, seating.admitted, test, test)
  spec start = booked_day(days, seating.admitted, test)
  prove every day: Date {
    if reasons.has_missed(roster.request, proposal, start, day) {
      reasons.is_crowded(roster.request, proposal, day, ahead)
        and latest is some((on, _))
        and day <= on
    }
  }

  (on, last_miss) = try latest
  shortfall = last_miss.shortfall()
  proof holders_are_ahead(roster, last_miss, test, on, ahead, shortfall)
  told = waits.explain(roster, days, test, on, shortfall)
  proof report_is_justified(roster, days, last_miss, test, on, ahead, shortfall, told)
  told
}

// Has a test that isn't booked ask for this day's readers, beside this day's rivals.
fn move(roster: Roster, test: Size, day: Date, edit days: List<Date>, edit seating: Seating) {
  proved require is_booking(roster, days, seating), test < days.size, not seating.admitted.has(test)
  proved require is_valid(roster.request), season.is_start(roster.request, day)
  claim is_booking(roster, days, seating), seating.admitted == (old seating).admitted
  claim days == (old days).with_item_at(test, day)

  if day == days[test] { return }
  spec before = seating.demands.value
  days[test] = day
  demand = roster.demand(days, test)
  seating.replace_demand(test, demand)
  proof demands_are_moved(roster, old days, days, before, seating.demands.value, test)
}

// The tests ask for seats on these days, and each that's admitted is on a day that suits it.
spec fn is_booking(roster: Roster, days: [Date], seating: Seating) -> Bool {
  seating.is_all_or_nothing()
    and roster.are_demands(days, seating.demands)
    and every test in seating.admitted {
      season.suits(roster.request, roster.request.proposals[test], days[test])
    }
}

// Groups are dealt last, since a test's readers aren't settled until every test has had its turn.
fn finish(roster: Roster, days: [Date], seating: Seating, told: [Postponed?]) -> Plan {
  proved require is_valid(roster.request), is_booking(roster, days, seating), told.size == days.size
  proved require every test in 0..told.size {
    is_told(roster.request, days, seating.admitted, test, told[test])
  }

  claim audit.keeps_promises(roster.request, result),
    reasons.explains_missed_days(roster.request, result)

  tests = List<Decision>.filled_by(roster.request.proposals.size, test => {
    if told[test] is some(postponed) and not seating.admitted.has(test) {
      return :postponed(postponed)
    }

    :started(start_test(roster, test, days[test], seating.readers(test), told[test]))
  })

  prove every test, decision in tests {
    reasons.start_of(roster.request, decision) == booked_day(days, seating.admitted, test)
      and decision.explanation() == told[test]
      and audit.is_as_proposed(roster.request, roster.request.proposals[test], decision)
  }

  // What's true of the seating's numbers is true of the plan's ids.
  prove every test, decision in tests {
    roster.are_ids_of(seating.members[test].value, audit.members(decision))
  }

  prove every i in 0..tests.size {
    every j in 0..tests.size {
      if roster.are_rivals(days, i, j) { audit.are_apart(tests[i], tests[j]) }
    }
  } by {
    prove if roster.are_rivals(days, i, j) { seating.demands[i].rivals.has(j) }
    ids_are_apart(roster, seating.members[i].value, seating.members[j].value, tests[i], tests[j])
  }

  prove every test, decision in tests {
    every id in audit.members(decision) {
      not rest.is_resting(roster.request, id, days[test], roster.request.proposals[test].days)
    }
  } by {
    ids_are_rested(
      roster,
      test,
      days[test],
      seating.demands[test].eligible,
      seating.members[test].value,
      decision,
    )
  }

  proof plan_keeps_apart(roster, days, tests)
  proof plan_explains(roster.request, days, seating.admitted, told, Plan { tests })
  Plan { tests }
}

// The sort is stable, so a tie goes to the proposal that's listed first.
fn by_priority(request: Request) -> List<Size> {
  claim result.size == request.proposals.size, result.all_distinct(test => test)
  claim every test in result { test < request.proposals.size }
  claim every test in 0..request.proposals.size { result.has(test) }
  claim every j in 0..result.size {
    every i in 0..j { reasons.outranks(request.proposals, result[i], result[j]) }
  }

  var tests = List<Size>.filled_by(request.proposals.size, test => test)
  tests.sort_with((a, b) => request.proposals[a].priority > request.proposals[b].priority)
  tests
}

// Each day has its own order, so that the same readers aren't picked every time.
fn order_on(request: Request, day: Date) -> lottery.Order {
  if day == request.start { :by_number } else { :shuffled(seeded_hash(request, "{day}")) }
}

fn start_test(roster: Roster, test: Size, day: Date, readers: [Size], told: Postponed?) -> Started {
  proved require is_valid(roster.request),
    test < roster.request.proposals.size,
    readers.size == roster.request.proposals[test].size
  proved require readers.all_distinct(reader => reader),
    every reader in readers { roster.audiences[test].has(reader) }
  proved require season.suits(roster.request, roster.request.proposals[test], day)
  claim audit.is_as_proposed(roster.request, roster.request.proposals[test], :started(result))
  claim (result.start else roster.request.start) == day
  claim result.waited == if told is some(missed) { Waited.of(missed) } else { none }
  claim every id in groups.readers_of(result.groups) {
    any reader in readers { roster.request.subscribers[roster.indexes[reader]].id == id }
  }

  proposal = roster.request.proposals[test]
  ids = readers.map(reader => roster.request.subscribers[roster.indexes[reader]].id)

  // Each test has its own generator. Otherwise two tests with the same readers would have the same
  // groups, and nobody could tell their effects apart.
  var rng = random.new(seeded_hash(roster.request, proposal.id))
  (start, end) = season.dates(roster.request, proposal, day)
  waited = if told is some(missed) { Waited.of(missed) } else { none }
  Started {
    id: proposal.id,
    start,
    end,
    waited,
    groups: groups.deal(ids, proposal.groups, edit rng),
  }
}
