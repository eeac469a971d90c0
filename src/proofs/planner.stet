// The steps from what's proved of a Seating, in numbers, to what's claimed of a plan.
part of planner

// Different readers have different ids.
proof fn ids_are_apart(
  roster: Roster,
  ours: ReaderSet,
  theirs: ReaderSet,
  a: Decision,
  b: Decision,
) {
  require is_valid(roster.request), ours.is_apart_from(theirs)
  require roster.are_ids_of(ours, audit.members(a)), roster.are_ids_of(theirs, audit.members(b))
  claim audit.are_apart(a, b)
}

// A test's readers are eligible, so the history doesn't rule out their ids.
proof fn ids_are_rested(
  roster: Roster,
  test: Size,
  day: Date,
  eligible: ReaderSet,
  readers: ReaderSet,
  decision: Decision,
) {
  require season.is_start(roster.request, day), roster.is_eligible(test, day, eligible)
  require readers.is_within(eligible), roster.are_ids_of(readers, audit.members(decision))
  claim every id in audit.members(decision) {
    not rest.is_resting(roster.request, id, day, roster.request.proposals[test].days)
  }
}

// Keeping rivals apart keeps the promises that are worded by a plan's own dates.
proof fn plan_keeps_apart(roster: Roster, days: [Date], tests: [Decision]) {
  require days.size == tests.size, tests.size == roster.request.proposals.size
  require every test, decision in tests {
    if decision is :started(started) {
      (started.start else roster.request.start) == days[test]
        and season.are_dates(roster.request.proposals[test], days[test], started.start, started.end)
    }
  }

  require every i in 0..tests.size {
    every j in 0..tests.size {
      if roster.are_rivals(days, i, j) { audit.are_apart(tests[i], tests[j]) }
    }
  }

  require every test, decision in tests {
    every id in audit.members(decision) {
      not rest.is_resting(roster.request, id, days[test], roster.request.proposals[test].days)
    }
  }

  claim audit.keeps_conflicts_apart(roster.request, tests),
    audit.respects_rest(roster.request, tests)
}

// Moving one test changes no other's demand, except in whether the two are rivals.
proof fn demands_are_moved(
  roster: Roster,
  old_days: [Date],
  days: [Date],
  before: [Demand],
  after: [Demand],
  test: Size,
) {
  require roster.are_demands(old_days, before), roster.are_starts(days), test < after.size
  require every other in 0..days.size { other == test or days[other] == old_days[other] }
  require roster.is_demand(days, test, after[test]), are_consistent(after)
  require replaces(before, after, test, after[test])
  claim roster.are_demands(days, after)

  prove every other in 0..after.size { roster.is_demand(days, other, after[other]) } by {
    prove roster.are_rivals(days, other, test) == roster.are_rivals(days, test, other)
  }
}

spec fn booked_day(days: [Date], admitted: [Size], test: Int) -> Date? {
  if admitted.any(other => other == test) { days.get(test) } else { none }
}

// The day of each admitted test that outranks this one, and none for all the others.
spec fn days_ahead(request: Request, days: [Date], admitted: [Size], test: Int) -> [Date?] {
  range_list(0, request.proposals.size).map(other => {
    if reasons.outranks(request.proposals, other, test) {
      booked_day(days, admitted, other)
    } else {
      none
    }
  })
}

// A test has had its turn, and this is what it's told.
spec fn is_told(
  request: Request,
  days: [Date],
  admitted: [Size],
  test: Size,
  told: Postponed?,
) -> Bool {
  start = booked_day(days, admitted, test)
  test < request.proposals.size
    and reasons.is_explained(request, test, start, told, days_ahead(request, days, admitted, test))
    and if told is some(postponed) {
      postponed.id == request.proposals[test].id and (start is none or postponed.on is not none)
    } else {
      start is not none
    }
}

// Every other test is booked as it was, or still isn't.
spec fn only_books(
  test: Size,
  old_days: [Date],
  was_admitted: [Size],
  days: [Date],
  admitted: [Size],
) -> Bool {
  (admitted == was_admitted or admitted == was_admitted + [test])
    and days.size == old_days.size
    and every other in 0..days.size { other == test or days[other] == old_days[other] }
}

proof fn ahead_is_unchanged(
  request: Request,
  old_days: [Date],
  was_admitted: [Size],
  days: [Date],
  admitted: [Size],
  newcomer: Size,
  test: Size,
) {
  require only_books(newcomer, old_days, was_admitted, days, admitted)
  require not reasons.outranks(request.proposals, newcomer, test)
  claim identical(
    days_ahead(request, days, admitted, test),
    days_ahead(request, old_days, was_admitted, test),
  )
}

// Booking a less important test changes nothing about what the others are told.
proof fn stays_told(
  request: Request,
  old_days: [Date],
  was_admitted: [Size],
  days: [Date],
  admitted: [Size],
  newcomer: Size,
  test: Size,
  told: Postponed?,
) {
  require only_books(newcomer, old_days, was_admitted, days, admitted)
  require reasons.outranks(request.proposals, test, newcomer)
  require is_told(request, old_days, was_admitted, test, told)
  claim is_told(request, days, admitted, test, told)

  ahead_is_unchanged(request, old_days, was_admitted, days, admitted, newcomer, test)
}

// The test missed on this day, with just these tests ahead of it.
spec fn is_miss(roster: Roster, miss: Miss, test: Size, day: Date, ahead: [Date?]) -> Bool {
  proposals = roster.request.proposals
  demands = miss.closest.demands
  miss.test == test
    and season.is_start(roster.request, day)
    and demands.size == proposals.size
    and test < demands.size
    and (every other in 0..demands.size { demands[other].size == proposals[other].size })
    and roster.is_eligible(test, day, demands[test].eligible)
    and identical(
      miss.closest.admitted_rivals(test),
      reasons.rivals_on(roster.request, proposals[test], day, ahead),
    )
}

proof fn miss_is_on(roster: Roster, days: [Date], seating: Seating, miss: Miss) {
  require roster.are_demands(days, seating.demands), miss.closest.is_attempt(miss.test, seating)
  require every other in seating.admitted {
    reasons.outranks(roster.request.proposals, other, miss.test)
  }

  claim is_miss(
    roster,
    miss,
    miss.test,
    days[miss.test],
    days_ahead(roster.request, days, seating.admitted, miss.test),
  )

  test = miss.test
  day = days[test]
  proposal = roster.request.proposals[test]
  ahead = days_ahead(roster.request, days, seating.admitted, test)
  prove every other in 0..seating.demands.size {
    reasons.is_rival_on(roster.request, proposal, day, ahead, other)
      == miss.closest.is_admitted_rival(other, test)
  }
}

// The seating's counts are those of the request.
proof fn miss_is_counted(roster: Roster, miss: Miss, test: Size, day: Date, ahead: [Date?]) {
  require is_miss(roster, miss, test, day, ahead)

  spec proposal = roster.request.proposals[test]

  claim miss.closest.demands[test].eligible.size()
    == reasons.audience_size(roster.request, proposal)
      - reasons.resting_size(roster.request, proposal, day)
  claim total_size(miss.closest.demands, miss.closest.admitted_rivals(test))
    == reasons.taken_by(roster.request, reasons.rivals_on(roster.request, proposal, day, ahead))

  eligible_is_counted(roster, test, day, miss.closest.demands[test].eligible)
}

proof fn miss_is_crowded(roster: Roster, miss: Miss, test: Size, day: Date, ahead: [Date?]) {
  require is_miss(roster, miss, test, day, ahead)
  claim reasons.is_crowded(roster.request, roster.request.proposals[test], day, ahead)

  miss_is_counted(roster, miss, test, day, ahead)
}

proof fn holders_are_ahead(
  roster: Roster,
  miss: Miss,
  test: Size,
  day: Date,
  ahead: [Date?],
  shortfall: Shortfall,
) {
  require is_miss(roster, miss, test, day, ahead), miss.closest.are_rivals(shortfall.holders, test)
  claim every holder in shortfall.holders {
    reasons.is_rival_on(roster.request, roster.request.proposals[test], day, ahead, holder.test)
  }

  prove every holder in shortfall.holders {
    miss.closest.admitted_rivals(test).has(holder.test)
  } by {
    prove range_list(0, miss.closest.demands.size)[holder.test] == holder.test
  }
}

proof fn report_is_justified(
  roster: Roster,
  days: [Date],
  miss: Miss,
  test: Size,
  day: Date,
  ahead: [Date?],
  shortfall: Shortfall,
  postponed: Postponed,
) {
  require is_valid(roster.request), is_miss(roster, miss, test, day, ahead)
  require miss.closest.is_shortfall(test, shortfall)
  require waits.is_report(roster, postponed, days, test, day, shortfall)
  require every other, start in ahead { start is none or start == days.get(other) }
  claim reasons.is_justified(roster.request, roster.request.proposals[test], day, postponed, ahead)

  proposal = roster.request.proposals[test]
  miss_is_counted(roster, miss, test, day, ahead)
  holders_are_ahead(roster, miss, test, day, ahead, shortfall)
  prove reasons.has_true_blockers(roster.request, proposal, day, postponed, ahead)
}

proof fn plan_explains(
  request: Request,
  days: [Date],
  admitted: [Size],
  told: [Postponed?],
  plan: Plan,
) {
  require plan.tests.size == request.proposals.size, told.size == plan.tests.size
  require every test, decision in plan.tests {
    is_told(request, days, admitted, test, told[test])
      and reasons.start_of(request, decision) == booked_day(days, admitted, test)
      and decision.explanation() == told[test]
  }

  claim reasons.explains_missed_days(request, plan)

  prove every test in 0..plan.tests.size {
    identical(
      reasons.starts_ahead(request, plan.tests, test),
      days_ahead(request, days, admitted, test),
    )
  }
}
