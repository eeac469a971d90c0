// The steps from what's proved of a Seating, in numbers, to what's claimed of a plan.
part of planner

// Different readers have different ids.
proof fn ids_are_apart(draw: Draw, ours: ReaderSet, theirs: ReaderSet, a: Decision, b: Decision) {
  require is_valid(draw.request), ours.is_apart_from(theirs)
  require draw.is_drawn_from(ours, audit.members(a)), draw.is_drawn_from(theirs, audit.members(b))
  claim audit.are_apart(a, b)
}

// A postponement passes on a shortfall's counts unchanged, with the rivals' names.
spec fn Draw.is_report(
  self,
  postponed: Postponed,
  days: [Date],
  test: Size,
  day: Date,
  shortfall: Shortfall,
) -> Bool {
  proposals = @request.proposals
  test < proposals.size
    and days.size == proposals.size
    and @resting.has(day)
    and reasons.has_true_counts(@request, proposals[test], day, postponed)
    and (postponed.on else @request.start) == day
    and (postponed.on is none) == (@request.later_starts is none)
    and reasons.has_true_reason(postponed)
    and postponed.in_audience - postponed.resting
      == @audiences[test].size() - @audiences[test].shared(@resting[day])
    and postponed.available == shortfall.available
    and postponed.blocked_by.size == shortfall.holders.size
    and every i, holder in shortfall.holders {
      holder.test < proposals.size
        and postponed.blocked_by[i].held == holder.held
        and reasons.names(
          postponed.blocked_by[i],
          proposals[holder.test],
          days[holder.test],
          proposals[test],
        )
    }
}

// The draw has each subscriber once, so counting readers counts subscribers.
proof fn audience_is_counted(draw: Draw, day: Date, readers: ReaderSet, audience: [Condition]) {
  require every n: Int {
    readers.has(n)
      == (0 <= n < draw.order.size and belongs(draw.request.subscribers[draw.order[n]], audience))
  }

  claim readers.size() == draw.request.subscribers.count(reader => belongs(reader, audience))
  claim readers.shared(draw.resting[day]) == draw.request.subscribers.count(
    reader => belongs(reader, audience) and rest.is_resting(draw.request, reader.id, day)
  )

  counts_below(readers, draw.resting[day], draw.order.size)
  count_in_order(draw, n => readers.has(n), reader => belongs(reader, audience))
  count_in_order(
    draw,
    n => readers.has(n) and draw.resting[day].has(n),
    reader => belongs(reader, audience) and rest.is_resting(draw.request, reader.id, day),
  )
}

proof fn count_in_order(
  draw: Draw,
  has_number: fn(Int) -> Bool,
  has_subscriber: fn(Subscriber) -> Bool,
) {
  require every n, index in draw.order {
    has_number(n) == has_subscriber(draw.request.subscribers[index])
  }

  claim range_list(0, draw.order.size).count(has_number)
    == draw.request.subscribers.count(has_subscriber)

  subscribers = draw.request.subscribers
  order = draw.order.map(index => Int(index))
  prove every k in 0..order.size + 1 {
    range_list(0, k).count(has_number)
      == order[..k].count(i => 0 <= i < subscribers.size and has_subscriber(subscribers[i]))
  }
}
