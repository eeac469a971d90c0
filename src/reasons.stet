// What a test has to be told if it misses a day, in terms of the request and the finished plan.
// Only claims use it.
import time { Date }
import ./audience { belongs }
import ./plan { Blocker, Decision, Plan, Postponed }
import ./request { Proposal, Request }
import ./rest { is_resting }
import ./season

pub spec fn explains_missed_days(request: Request, plan: Plan) -> Bool {
  plan.tests.size == request.proposals.size and every test, decision in plan.tests {
    is_explained(
      request,
      test,
      start_of(request, decision),
      decision.explanation(),
      starts_ahead(request, plan.tests, test),
    )
  }
}

pub spec fn start_of(request: Request, decision: Decision) -> Date? {
  if decision is :started(started) { started.start else request.start } else { none }
}

// The first day of each started test that outranks this one, and none for all the others.
pub spec fn starts_ahead(request: Request, tests: [Decision], test: Int) -> [Date?] {
  range_list(0, request.proposals.size).map(other => {
    if outranks(request.proposals, other, test) and tests.get(other) is some(decision) {
      start_of(request, decision)
    } else {
      none
    }
  })
}

// Those of the tests ahead that couldn't share readers with a proposal that started on this day.
pub spec fn rivals_on(request: Request, proposal: Proposal, day: Date, ahead: [Date?]) -> [Int] {
  range_list(0, request.proposals.size)
    .filter(other => is_rival_on(request, proposal, day, ahead, other))
}

pub spec fn is_rival_on(
  request: Request,
  proposal: Proposal,
  day: Date,
  ahead: [Date?],
  other: Int,
) -> Bool {
  0 <= other < min(request.proposals.size, ahead.size)
    and ahead[other] is some(start)
    and season.are_rivals(request, proposal, day, request.proposals[other], start)
}

pub spec fn outranks(proposals: [Proposal], a: Int, b: Int) -> Bool {
  0 <= a < proposals.size
    and 0 <= b < proposals.size
    and (proposals[a].priority > proposals[b].priority
      or (proposals[a].priority == proposals[b].priority and a < b))
}

// A test only misses days that the tests ahead of it crowd, and is told about the latest of those.
pub spec fn is_explained(
  request: Request,
  test: Int,
  start: Date?,
  told: Postponed?,
  ahead: [Date?],
) -> Bool {
  opaque

  proposal = request.proposals.get(test) else return false
  (every day: Date {
    if has_missed(request, proposal, start, day) {
      is_crowded(request, proposal, day, ahead)
        and told is some(postponed)
        and day <= (postponed.on else request.start)
    }
  })
    and if told is some(postponed) {
      (postponed.on is none) == (request.later_starts is none)
        and has_missed(request, proposal, start, postponed.on else request.start)
        and is_justified(request, proposal, postponed.on else request.start, postponed, ahead)
    }
}

pub spec fn has_missed(request: Request, proposal: Proposal, start: Date?, day: Date) -> Bool {
  season.suits(request, proposal, day) and if start is some(first) { day < first }
}

// The proposal would be short on this day, once its rivals had all taken their readers from its
// audience. So a less important test can't take the room that they leave.
pub spec fn is_crowded(request: Request, proposal: Proposal, day: Date, ahead: [Date?]) -> Bool {
  opaque

  audience_size(request, proposal)
      - resting_size(request, proposal, day)
      - taken_by(request, rivals_on(request, proposal, day, ahead))
    < proposal.size
}

pub spec fn audience_size(request: Request, proposal: Proposal) -> Int {
  request.subscribers.count(reader => belongs(reader, proposal.audience))
}

pub spec fn resting_size(request: Request, proposal: Proposal, day: Date) -> Int {
  request.subscribers.count(
    reader => belongs(reader, proposal.audience)
      and is_resting(request, reader.id, day, proposal.days)
  )
}

pub spec fn taken_by(request: Request, rivals: [Int]) -> Int {
  rivals.sum(rival => request.proposals.get(rival)?.size else 0)
}

pub spec fn is_justified(
  request: Request,
  proposal: Proposal,
  day: Date,
  postponed: Postponed,
  ahead: [Date?],
) -> Bool {
  opaque

  has_true_counts(request, proposal, day, postponed)
    and has_true_reason(postponed)
    and lacks_readers(request, postponed, rivals_on(request, proposal, day, ahead))
    and has_true_blockers(request, proposal, day, postponed, ahead)
}

pub spec fn has_true_counts(
  request: Request,
  proposal: Proposal,
  day: Date,
  postponed: Postponed,
) -> Bool {
  postponed.id == proposal.id
    and postponed.needed == proposal.size
    and postponed.in_audience == audience_size(request, proposal)
    and postponed.resting == resting_size(request, proposal, day)
}

spec fn rested(postponed: Postponed) -> Int { postponed.in_audience - postponed.resting }

pub spec fn has_true_reason(postponed: Postponed) -> Bool {
  match postponed.reason {
    :small_audience => postponed.in_audience < postponed.needed
    :resting => rested(postponed) < postponed.needed <= postponed.in_audience
    :competition => postponed.needed <= rested(postponed)
  }
}

// What's available isn't enough, but is at least what these rivals would have to leave.
pub spec fn lacks_readers(request: Request, postponed: Postponed, rivals: [Int]) -> Bool {
  max(rested(postponed) - taken_by(request, rivals), 0) <= postponed.available <= rested(postponed)
    and postponed.available < postponed.needed
}

pub spec fn has_true_blockers(
  request: Request,
  proposal: Proposal,
  day: Date,
  postponed: Postponed,
  ahead: [Date?],
) -> Bool {
  blockers = postponed.blocked_by
  (blockers.size > 0) == (postponed.reason is :competition)
    and blockers.all_distinct(blocker => blocker.id)
    and (every i in 1..blockers.size { blockers[i - 1].held >= blockers[i].held })
    and every blocker in blockers {
      blocker.held <= rested(postponed) - postponed.available and any rival in 0..ahead.size {
        is_rival_on(request, proposal, day, ahead, rival)
          and ahead[rival] is some(start)
          and names(blocker, request.proposals[rival], start, proposal)
          and 0 <= blocker.held <= request.proposals[rival].size
      }
    }
}

pub spec fn names(blocker: Blocker, rival: Proposal, start: Date, proposal: Proposal) -> Bool {
  blocker.id == rival.id
    and season.are_dates(rival, start, blocker.start, blocker.end)
    and blocker.parts.all_distinct(part => part)
    and every part: Text {
      blocker.parts.has(part) == (rival.changes.has(part) and proposal.changes.has(part))
    }
}
