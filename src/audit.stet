// The promises that a plan makes to readers and editors, and a check that it keeps them. The check
// works from the request and the finished plan alone, so it holds however the plan was found.
import ./audience { Audience, Subscriber, belongs, is_same_type }
import ./groups { Group, is_balanced, readers_of }
import ./plan { Decision, Plan }
import ./request { Proposal, Request, first_repeat, is_valid }
import ./rest

pub spec fn members(decision: Decision) -> [Text] {
  if decision is :started(started) { readers_of(started.groups) } else { [] }
}

pub spec fn are_apart(a: Decision, b: Decision) -> Bool {
  every reader in members(a) { not members(b).has(reader) }
}

pub spec fn keeps_conflicts_apart(proposals: [Proposal], tests: [Decision]) -> Bool {
  tests.size == proposals.size and every i in 0..tests.size {
    every j in 0..i {
      if proposals[i].conflicts_with(proposals[j]) { are_apart(tests[i], tests[j]) }
    }
  }
}

pub spec fn respects_rest(request: Request, tests: [Decision]) -> Bool {
  every decision in tests {
    every reader in members(decision) { not rest.is_resting(request, reader) }
  }
}

pub spec fn is_full(proposal: Proposal, readers: [Text]) -> Bool {
  readers.size == proposal.size and every i in 0..readers.size {
    every j in 0..i { readers[i] != readers[j] }
  }
}

pub spec fn is_in_audience(request: Request, proposal: Proposal, reader: Text) -> Bool {
  any subscriber in request.subscribers {
    subscriber.id == reader and belongs(subscriber, proposal.audience)
  }
}

pub spec fn is_as_proposed(request: Request, proposal: Proposal, decision: Decision) -> Bool {
  match decision {
    :postponed(postponed) => postponed.id == proposal.id
    :started(started) => started.id == proposal.id
      and started.groups.map(group => group.name) == proposal.groups
      and is_balanced(started.groups)
      and is_full(proposal, members(decision))
      and every reader in members(decision) { is_in_audience(request, proposal, reader) }
  }
}

pub spec fn keeps_promises(request: Request, plan: Plan) -> Bool {
  keeps_conflicts_apart(request.proposals, plan.tests)
    and respects_rest(request, plan.tests)
    and every i, decision in plan.tests { is_as_proposed(request, request.proposals[i], decision) }
}

// Whoever is in a test was compared with a value of their own type in each of its exclusion lists.
pub spec fn heeds_exclusions(request: Request, plan: Plan) -> Bool {
  plan.tests.size == request.proposals.size and every i, decision in plan.tests {
    every subscriber in request.subscribers {
      if members(decision).has(subscriber.id) { was_screened(subscriber, request.proposals[i]) }
    }
  }
}

spec fn was_screened(subscriber: Subscriber, proposal: Proposal) -> Bool {
  every condition in proposal.audience {
    condition.none_of.size == 0
      or (subscriber.attributes.get(condition.attribute) is some(value)
        and any listed in condition.none_of { is_same_type(value, listed) })
  }
}

pub fn passes(request: Request, plan: Plan) -> Bool {
  claim if result { keeps_promises(request, plan) }
  claim if is_valid(request) and keeps_promises(request, plan) { result }

  plan.tests.size == request.proposals.size
    and check_proposals(request, plan.tests)
    and check_rest(request, plan.tests)
    and check_conflicts(request.proposals, plan.tests)
}

fn list_members(decision: Decision) -> List<Text> {
  claim result == members(decision)

  if decision is :started(started) { started.groups.flat_map(group => group.readers) } else { [] }
}

fn check_rest(request: Request, tests: [Decision]) -> Bool {
  claim result == respects_rest(request, tests)

  resting = rest.resting_readers(request)
  tests.all(decision => list_members(decision).all(reader => not resting.has(reader)))
}

// Going part by part looks at each assignment a few times, and not once for each rival.
fn check_conflicts(proposals: [Proposal], tests: [Decision]) -> Bool {
  require tests.size == proposals.size
  claim result == keeps_conflicts_apart(proposals, tests)

  var parts = Set<Text>()
  for i, proposal in proposals {
    invariant every j in 0..i {
      every part in proposals[j].changes { parts.has(part) }
    }

    parts.extend(proposal.changes)
  }

  parts.all(part => check_part(proposals, tests, part))
}

fn check_part(proposals: [Proposal], tests: [Decision], part: Text) -> Bool {
  require tests.size == proposals.size
  claim result == is_part_unshared(proposals, tests, part)

  var taken = Set<Text>()
  for i, decision in tests {
    invariant is_part_unshared(proposals, tests[..i], part)
    invariant every j in 0..i {
      if proposals[j].changes.has(part) {
        every reader in members(tests[j]) { taken.has(reader) }
      }
    }

    invariant every reader in taken {
      any j in 0..i {
        proposals[j].changes.has(part) and members(tests[j]).has(reader)
      }
    }

    if not proposals[i].changes.has(part) { continue }
    readers = list_members(decision)
    if readers.any(reader => taken.has(reader)) { return false }
    taken.extend(readers)
  }

  true
}

spec fn is_part_unshared(proposals: [Proposal], tests: [Decision], part: Text) -> Bool {
  tests.size <= proposals.size and every i in 0..tests.size {
    every j in 0..i {
      if proposals[i].changes.has(part) and proposals[j].changes.has(part) {
        are_apart(tests[i], tests[j])
      }
    }
  }
}

fn check_proposals(request: Request, tests: [Decision]) -> Bool {
  require tests.size == request.proposals.size
  spec is_sound = every i, decision in tests {
    is_as_proposed(request, request.proposals[i], decision)
  }

  claim if result { is_sound }
  claim if is_valid(request) and is_sound { result }

  var index_of = Map<Text, Size>()
  for index, subscriber in request.subscribers { index_of[subscriber.id] = index }
  for i, decision in tests {
    if not check_proposal(request, index_of, request.proposals[i], decision) { return false }
  }

  true
}

fn check_proposal(
  request: Request,
  index_of: Map<Text, Size>,
  proposal: Proposal,
  decision: Decision,
) -> Bool {
  proved require every id, index in index_of {
    index < request.subscribers.size and request.subscribers[index].id == id
  }

  proved require every subscriber in request.subscribers { index_of.has(subscriber.id) }
  claim if result { is_as_proposed(request, proposal, decision) }
  claim if is_valid(request) and is_as_proposed(request, proposal, decision) { result }

  match decision {
    :postponed(postponed) => postponed.id == proposal.id
    :started(started) => {
      readers = list_members(decision)
      audience = Audience(proposal.audience)
      started.id == proposal.id
        and started.groups.map(group => group.name) == proposal.groups
        and check_balance(started.groups)
        and readers.size == proposal.size
        and first_repeat(readers) is none
        and readers.all(reader => {
          index_of.get(reader) is some(index) and audience.has(request.subscribers[index])
        })
    }
  }
}

fn check_balance(groups: [Group]) -> Bool {
  claim result == is_balanced(groups)

  smallest = groups.min_by(group => group.readers.size) else return true
  groups.all(group => group.readers.size <= smallest.readers.size + 1)
}
