// What a postponement has to say, in terms of the request and the finished plan. Only claims use
// it.
import ./audience { belongs }
import ./plan { Blocker, Decision, Plan, Postponed }
import ./request { Proposal, Request }
import ./rest { is_resting }

pub spec fn explains_postponements(request: Request, plan: Plan) -> Bool {
  plan.tests.size == request.proposals.size and every test, decision in plan.tests {
    if decision is :postponed(postponed) {
      is_justified(request, test, postponed, rivals_ahead(request, plan.tests, test))
    }
  }
}

// The started tests that outrank this one and conflict with it.
pub spec fn rivals_ahead(request: Request, tests: [Decision], test: Int) -> [Int] {
  range_list(0, request.proposals.size).filter(other => {
    tests.get(other) is some(:started(_)) and is_rival_ahead(request.proposals, other, test)
  })
}

pub spec fn is_rival_ahead(proposals: [Proposal], rival: Int, test: Int) -> Bool {
  outranks(proposals, rival, test) and proposals[test].conflicts_with(proposals[rival])
}

pub spec fn outranks(proposals: [Proposal], a: Int, b: Int) -> Bool {
  0 <= a < proposals.size
    and 0 <= b < proposals.size
    and (proposals[a].priority > proposals[b].priority
      or (proposals[a].priority == proposals[b].priority and a < b))
}

pub spec fn is_justified(request: Request, test: Int, postponed: Postponed, rivals: [Int]) -> Bool {
  opaque

  0 <= test < request.proposals.size
    and has_true_counts(request, request.proposals[test], postponed)
    and has_true_reason(postponed)
    and lacks_readers(request, postponed, rivals)
    and has_true_blockers(request, request.proposals[test], postponed, rivals)
}

pub spec fn has_true_counts(request: Request, proposal: Proposal, postponed: Postponed) -> Bool {
  postponed.id == proposal.id
    and postponed.needed == proposal.size
    and postponed.in_audience
      == request.subscribers.count(reader => belongs(reader, proposal.audience))
    and postponed.resting == request.subscribers.count(
      reader => belongs(reader, proposal.audience) and is_resting(request, reader.id, request.start)
    )
}

spec fn rested(postponed: Postponed) -> Int { postponed.in_audience - postponed.resting }

pub spec fn has_true_reason(postponed: Postponed) -> Bool {
  match postponed.reason {
    :small_audience => postponed.in_audience < postponed.needed
    :resting => rested(postponed) < postponed.needed <= postponed.in_audience
    :competition => postponed.needed <= rested(postponed)
  }
}

// A test waits only if it would be short once these rivals had all taken their readers from its
// audience. So a less important test can't take the room that they leave.
pub spec fn lacks_readers(request: Request, postponed: Postponed, rivals: [Int]) -> Bool {
  taken = rivals.sum(rival => request.proposals.get(rival)?.size else 0)
  max(rested(postponed) - taken, 0) <= postponed.available <= rested(postponed)
    and postponed.available < postponed.needed
}

pub spec fn has_true_blockers(
  request: Request,
  proposal: Proposal,
  postponed: Postponed,
  rivals: [Int],
) -> Bool {
  blockers = postponed.blocked_by
  (blockers.size > 0) == (postponed.reason is :competition)
    and blockers.all_distinct(blocker => blocker.id)
    and (every i in 1..blockers.size { blockers[i - 1].held >= blockers[i].held })
    and every blocker in blockers {
      blocker.held <= rested(postponed) - postponed.available and any rival in rivals {
        0 <= rival < request.proposals.size
          and names(blocker, request.proposals[rival], proposal)
          and 0 <= blocker.held <= request.proposals[rival].size
      }
    }
}

pub spec fn names(blocker: Blocker, rival: Proposal, proposal: Proposal) -> Bool {
  blocker.id == rival.id and blocker.parts.all_distinct(part => part) and every part: Text {
    blocker.parts.has(part) == (rival.changes.has(part) and proposal.changes.has(part))
  }
}
