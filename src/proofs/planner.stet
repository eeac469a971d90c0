// The steps from what's proved of a Seating, in numbers, to what's claimed of a plan.
part of planner

// Different readers have different ids.
proof fn ids_are_apart(draw: Draw, ours: ReaderSet, theirs: ReaderSet, a: Decision, b: Decision) {
  require is_valid(draw.request), ours.is_apart_from(theirs)
  require draw.is_drawn_from(ours, audit.members(a)), draw.is_drawn_from(theirs, audit.members(b))
  claim audit.are_apart(a, b)
}

// A postponement passes on a shortfall's counts unchanged, with the rivals' names.
spec fn Draw.is_report(
  self,
  postponed: Postponed,
  test: Size,
  day: Date,
  shortfall: Shortfall,
) -> Bool {
  proposals = @request.proposals
  test < proposals.size
    and reasons.has_true_counts(@request, proposals[test], postponed)
    and reasons.has_true_reason(postponed)
    and postponed.in_audience - postponed.resting
      == @audiences[test].size() - @audiences[test].shared(@resting[day])
    and postponed.available == shortfall.available
    and postponed.blocked_by.size == shortfall.holders.size
    and every i, holder in shortfall.holders {
      holder.test < proposals.size
        and postponed.blocked_by[i].held == holder.held
        and reasons.names(postponed.blocked_by[i], proposals[holder.test], proposals[test])
    }
}

// The draw has each subscriber once, so counting readers counts subscribers.
proof fn audience_is_counted(draw: Draw, day: Date, readers: ReaderSet, audience: [Condition]) {
  require every n: Int {
    readers.has(n)
      == (0 <= n < draw.order.size and belongs(draw.request.subscribers[draw.order[n]], audience))
  }

  claim readers.size() == draw.request.subscribers.count(reader => belongs(reader, audience))
  claim readers.shared(draw.resting[day]) == draw.request.subscribers.count(
    reader => belongs(reader, audience) and rest.is_resting(draw.request, reader.id, day)
  )

  counts_below(readers, draw.resting[day], draw.order.size)
  count_in_order(draw, n => readers.has(n), reader => belongs(reader, audience))
  count_in_order(
    draw,
    n => readers.has(n) and draw.resting[day].has(n),
    reader => belongs(reader, audience) and rest.is_resting(draw.request, reader.id, day),
  )
}

proof fn count_in_order(
  draw: Draw,
  has_number: fn(Int) -> Bool,
  has_subscriber: fn(Subscriber) -> Bool,
) {
  require every n, index in draw.order {
    has_number(n) == has_subscriber(draw.request.subscribers[index])
  }

  claim range_list(0, draw.order.size).count(has_number)
    == draw.request.subscribers.count(has_subscriber)

  subscribers = draw.request.subscribers
  order = draw.order.map(index => Int(index))
  prove every k in 0..order.size + 1 {
    range_list(0, k).count(has_number)
      == order[..k].count(i => 0 <= i < subscribers.size and has_subscriber(subscribers[i]))
  }
}

// The admitted tests that outrank this one and conflict with it.
spec fn admitted_ahead(request: Request, admitted: [Size], test: Int) -> [Int] {
  range_list(0, request.proposals.size)
    .filter(other => is_admitted_ahead(request, admitted, other, test))
}

spec fn is_admitted_ahead(request: Request, admitted: [Size], rival: Int, test: Int) -> Bool {
  admitted.any(other => other == rival) and reasons.is_rival_ahead(request.proposals, rival, test)
}

spec fn are_justified(
  request: Request,
  admitted: [Size],
  postponements: Map<Int, Postponed>,
) -> Bool {
  every test, postponed in postponements {
    0 <= test < request.proposals.size
      and postponed.id == request.proposals[test].id
      and reasons.is_justified(request, test, postponed, admitted_ahead(request, admitted, test))
  }
}

proof fn report_is_justified(
  draw: Draw,
  days: [Date],
  seating: Seating,
  test: Size,
  shortfall: Shortfall,
  postponed: Postponed,
) {
  require is_valid(draw.request),
    draw.are_demands(days, seating.demands),
    test < seating.demands.size
  require seating.is_shortfall(test, shortfall),
    draw.is_report(postponed, test, days[test], shortfall)
  require every other in seating.admitted { reasons.outranks(draw.request.proposals, other, test) }
  claim reasons.is_justified(
    draw.request,
    test,
    postponed,
    admitted_ahead(draw.request, seating.admitted, test),
  )

  rivals = admitted_ahead(draw.request, seating.admitted, test)
  prove draw.is_demand(days, test, seating.demands[test])
  size_of_difference(draw.audiences[test], draw.resting[days[test]], seating.demands[test].eligible)
  prove every other in 0..seating.demands.size {
    is_admitted_ahead(draw.request, seating.admitted, other, test)
      == (seating.admitted.has(other) and seating.demands[test].rivals.has(other))
  }

  prove identical(rivals, seating.admitted_rivals(test))
  prove reasons.lacks_readers(draw.request, postponed, rivals)
  prove every holder in shortfall.holders { rivals.has(holder.test) } by {
    prove range_list(0, seating.demands.size)[holder.test] == holder.test
  }

  prove reasons.has_true_blockers(draw.request, draw.request.proposals[test], postponed, rivals)
}

// Admitting a less important test changes nothing about why the others wait.
proof fn stay_justified(
  request: Request,
  admitted: [Size],
  newcomer: Size,
  postponements: Map<Int, Postponed>,
) {
  require are_justified(request, admitted, postponements)
  require every test, _ in postponements { reasons.outranks(request.proposals, test, newcomer) }
  claim are_justified(request, admitted + [newcomer], postponements)

  prove every test, _ in postponements {
    identical(
      admitted_ahead(request, admitted + [newcomer], test),
      admitted_ahead(request, admitted, test),
    )
  } by {
    newcomer_is_not_ahead(request, admitted, newcomer, test)
  }
}

proof fn newcomer_is_not_ahead(request: Request, admitted: [Size], newcomer: Size, test: Int) {
  require not reasons.outranks(request.proposals, newcomer, test)
  claim identical(
    admitted_ahead(request, admitted + [newcomer], test),
    admitted_ahead(request, admitted, test),
  )

  filter_same(
    range_list(0, request.proposals.size),
    other => is_admitted_ahead(request, admitted + [newcomer], other, test),
    other => is_admitted_ahead(request, admitted, other, test),
  )
}

proof fn plan_explains(
  request: Request,
  admitted: [Size],
  postponements: Map<Int, Postponed>,
  plan: Plan,
) {
  require are_justified(request, admitted, postponements), plan.tests.size == request.proposals.size
  require every test, decision in plan.tests {
    (decision is :started(_)) == admitted.has(test)
      and if decision is :postponed(postponed) { postponements.get(test) == postponed }
  }

  claim reasons.explains_postponements(request, plan)

  prove every test in 0..plan.tests.size {
    identical(
      reasons.rivals_ahead(request, plan.tests, test),
      admitted_ahead(request, admitted, test),
    )
  }
}
