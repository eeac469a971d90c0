// Counting a roster's readers counts the request's subscribers.
part of roster

// The roster has each subscriber once, so counting readers counts subscribers.
pub proof fn audience_is_counted(
  roster: Roster,
  proposal: Proposal,
  day: Date,
  readers: ReaderSet,
  resting: ReaderSet,
) {
  require every n: Int {
    readers.has(n)
      == (0 <= n < roster.indexes.size
        and belongs(roster.request.subscribers[roster.indexes[n]], proposal.audience))
  }

  require every n: Int {
    resting.has(n) == is_ruled_out(roster.request, roster.indexes, n, day, proposal.days)
  }

  claim readers.size() == reasons.audience_size(roster.request, proposal)
  claim readers.shared(resting) == reasons.resting_size(roster.request, proposal, day)

  counts_below(readers, resting, roster.indexes.size)
  count_by_number(roster, n => readers.has(n), reader => belongs(reader, proposal.audience))
  count_by_number(
    roster,
    n => readers.has(n) and resting.has(n),
    reader => belongs(reader, proposal.audience)
      and rest.is_resting(roster.request, reader.id, day, proposal.days),
  )
}

pub proof fn eligible_is_counted(roster: Roster, test: Size, day: Date, eligible: ReaderSet) {
  require roster.is_eligible(test, day, eligible)
  claim eligible.size()
    == reasons.audience_size(roster.request, roster.request.proposals[test])
      - reasons.resting_size(roster.request, roster.request.proposals[test], day)

  proposal = roster.request.proposals[test]
  counts_below(eligible, eligible, roster.indexes.size)
  count_by_number(
    roster,
    n => eligible.has(n),
    reader => belongs(reader, proposal.audience)
      and not rest.is_resting(roster.request, reader.id, day, proposal.days),
  )
}

proof fn count_by_number(
  roster: Roster,
  has_number: fn(Int) -> Bool,
  has_subscriber: fn(Subscriber) -> Bool,
) {
  require every n, index in roster.indexes {
    has_number(n) == has_subscriber(roster.request.subscribers[index])
  }

  claim range_list(0, roster.indexes.size).count(has_number)
    == roster.request.subscribers.count(has_subscriber)

  subscribers = roster.request.subscribers
  indexes = roster.indexes.map(index => Int(index))
  prove every k in 0..indexes.size + 1 {
    range_list(0, k).count(has_number)
      == indexes[..k].count(i => 0 <= i < subscribers.size and has_subscriber(subscribers[i]))
  }
}
