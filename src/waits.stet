// Tells a test why it missed a day, by turning the seating's numbers back into the request's terms.
import time { Date }
import ./plan { Blocker, Postponed, Reason }
import ./reasons
import ./request { Proposal, Request, is_valid }
import ./roster { Roster, audience_is_counted }
import ./season
import ./seating { Shortfall }

pub fn explain(
  roster: Roster,
  days: [Date],
  test: Size,
  day: Date,
  shortfall: Shortfall,
) -> Postponed {
  proved require is_valid(roster.request), test < roster.request.proposals.size
  proved require roster.are_starts(days), season.is_start(roster.request, day)
  proved require every holder in shortfall.holders {
    holder.test < days.size
      and season.suits(roster.request, roster.request.proposals[holder.test], days[holder.test])
  }

  claim is_report(roster, result, days, test, day, shortfall)

  proposal = roster.request.proposals[test]
  in_audience = roster.audiences[test].count()
  ruled_out = roster.resting(test, day)
  resting = roster.audiences[test].count_shared(ruled_out)
  proof audience_is_counted(roster, proposal, day, roster.audiences[test], ruled_out)
  blocked_by = shortfall.holders.map(holder => {
    rival = roster.request.proposals[holder.test]
    (start, end) = season.dates(roster.request, rival, days[holder.test])
    Blocker {
      id: rival.id,
      start,
      end,
      parts: shared_parts(roster.request, proposal, rival),
      held: holder.held,
    }
  })

  Postponed {
    id: proposal.id,
    on: if roster.request.later_starts is none { none } else { day },
    reason: reason_for(proposal.size, in_audience, resting),
    needed: proposal.size,
    in_audience,
    resting,
    available: shortfall.available,
    blocked_by,
  }
}

// A postponement passes on a shortfall's counts unchanged, with the rivals' names.
pub spec fn is_report(
  roster: Roster,
  postponed: Postponed,
  days: [Date],
  test: Size,
  day: Date,
  shortfall: Shortfall,
) -> Bool {
  proposals = roster.request.proposals
  test < proposals.size
    and days.size == proposals.size
    and reasons.has_true_counts(roster.request, proposals[test], day, postponed)
    and (postponed.on else roster.request.start) == day
    and (postponed.on is none) == (roster.request.later_starts is none)
    and reasons.has_true_reason(postponed)
    and postponed.available == shortfall.available
    and postponed.blocked_by.size == shortfall.holders.size
    and every i, holder in shortfall.holders {
      holder.test < proposals.size
        and postponed.blocked_by[i].held == holder.held
        and reasons.names(
          postponed.blocked_by[i],
          proposals[holder.test],
          days[holder.test],
          proposals[test],
        )
    }
}

// Returns the parts that both tests change, once each, in the request's order.
fn shared_parts(request: Request, a: Proposal, b: Proposal) -> List<Text> {
  claim result.all_distinct(part => part)
  claim every part: Text {
    result.has(part) == (request.parts.has(part) and a.changes.has(part) and b.changes.has(part))
  }

  var shared = List<Text>()
  for part in request.parts {
    if a.changes.has(part) and b.changes.has(part) { shared.push_unique(part) }
  }

  shared
}

fn reason_for(needed: Int, in_audience: Size, resting: Size) -> Reason {
  if in_audience < needed { return :small_audience }
  if in_audience - resting < needed { :resting } else { :competition }
}
