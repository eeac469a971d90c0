// The library's entry point, which turns a request into a plan. It reads and writes nothing.
import random
import xxh
import ./audit
import ./groups
import ./plan { Blocker, Decision, Plan, Postponed, Reason, Started }
import ./reader_set { ReaderSet }
import ./request { Invalid, Request, is_valid }
import ./rest
import ./seating { Demand, Seating, Shortfall, are_consistent }

// It can't read a clock, a file or a random number, so the plan depends on the request alone.
pub fn make_plan(request: Request) -> Plan fails Invalid uses nothing {
  claim succeeds == is_valid(request)
  claim if succeeds { audit.keeps_promises(request, result) }

  request.validate()
  plan = search(request)
  if not audit.passes(request, plan) { panic("the plan that was found breaks a promise") }
  plan
}

fn search(request: Request) -> Plan {
  proved require is_valid(request)

  draw = Draw.new(request)
  var seating = Seating.new(draw.demands())
  var postponements = Map<Int, Postponed>()
  ranking = by_priority(request)
  for turn, test in ranking {
    invariant seating.is_all_or_nothing(), seating.demands.size == request.proposals.size
    invariant every other in seating.admitted { ranking[..turn].has(other) }

    if seating.admit(test) is some(shortfall) {
      postponements[test] = draw.postpone(test, shortfall)
    }
  }

  // Groups are dealt last, since a test's readers aren't settled until every test has had its turn.
  tests = List<Decision>.filled_by(request.proposals.size, test => match postponements.get(test) {
    some(postponed) => :postponed(postponed)
    none => :started(draw.start(test, seating.readers(test)))
  })

  Plan { tests }
}

// The sort is stable, so a tie goes to the proposal that's listed first.
fn by_priority(request: Request) -> List<Size> {
  claim result.size == request.proposals.size, result.all_distinct(test => test)
  claim every test in result { test < request.proposals.size }

  var tests = List<Size>.filled_by(request.proposals.size, test => test)
  tests.sort_with((a, b) => request.proposals[a].priority > request.proposals[b].priority)
  tests
}

// The subscribers in the order that the seed draws them. A reader's number is their place in it.
type Draw {
  request: read Request,
  order: List<Size>,           // each reader's index among the request's subscribers
  audiences: List<ReaderSet>,  // the readers who match each proposal
  resting: ReaderSet,
}

fn Draw.new(request: Request) -> Draw {
  claim identical(result.request, request)

  // Readers are sorted by a hash, and not shuffled, so that the list's order makes no difference.
  hashes = request.subscribers.map(subscriber => seeded_hash(request, subscriber.id))
  var order = List<Size>.filled_by(hashes.size, index => index)
  order.sort_by(index => (hashes[index], request.subscribers[index].id[..]))

  resting_ids = rest.resting_readers(request)
  var audiences = List.filled(request.proposals.size, ReaderSet.new()), resting = ReaderSet.new()
  for reader, index in order {
    subscriber = request.subscribers[index]
    if resting_ids.has(subscriber.id) { resting.add(reader) }
    for test, proposal in request.proposals {
      if subscriber.is_in(proposal.audience) { audiences[test].add(reader) }
    }
  }

  Draw { request, order, audiences, resting }
}

fn seeded_hash(request: Request, id: Str) -> u64 { xxh.xxh64(id, u64.wrap(request.seed)) }

fn Draw.demands(self) -> List<Demand> {
  proved require is_valid(@request)
  claim result.size == @request.proposals.size, are_consistent(result)
  claim every test: Size {
    if test < result.size { @is_demand(test, result[test]) }
  }

  List.filled_by(@request.proposals.size, test => @demand(test))
}

spec fn Draw.is_demand(self, test: Size, demand: Demand) -> Bool {
  proposals = @request.proposals
  test < proposals.size and demand.size == proposals[test].size and every rival: Size {
    demand.rivals.has(rival)
      == (rival < proposals.size
        and rival != test
        and proposals[test].conflicts_with(proposals[rival]))
  }
}

fn Draw.demand(self, test: Size) -> Demand {
  proved require test < @request.proposals.size
  claim @is_demand(test, result)

  proposal = @request.proposals[test]
  var eligible = copy @audiences[test], rivals = List<Size>()
  eligible.remove_all(@resting)
  for rival, other in @request.proposals {
    if rival != test and proposal.conflicts_with(other) { rivals.push(rival) }
  }

  Demand { size: proposal.size, eligible, rivals }
}

fn Draw.start(self, test: Size, readers: [Size]) -> Started {
  proposal = @request.proposals[test]
  ids = readers.map(reader => @request.subscribers[@order[reader]].id)

  // Each test has its own generator. Otherwise two tests with the same readers would have the same
  // groups, and nobody could tell their effects apart.
  var rng = random.new(seeded_hash(@request, proposal.id))
  Started { id: proposal.id, groups: groups.deal(ids, proposal.groups, edit rng) }
}

fn Draw.postpone(self, test: Size, shortfall: Shortfall) -> Postponed {
  proposal = @request.proposals[test]
  in_audience = @audiences[test].count()
  resting = @audiences[test].count_shared(@resting)
  blocked_by = shortfall.holders.map(holder => {
    rival = @request.proposals[holder.test]
    parts = @request.parts.filter(part => proposal.changes.has(part) and rival.changes.has(part))
    Blocker { id: rival.id, parts, held: holder.held }
  })

  Postponed {
    id: proposal.id,
    reason: reason_for(proposal.size, in_audience, resting),
    needed: proposal.size,
    in_audience,
    resting,
    available: shortfall.available,
    blocked_by,
  }
}

fn reason_for(needed: Int, in_audience: Size, resting: Size) -> Reason {
  if in_audience < needed { return :small_audience }
  if in_audience - resting < needed { :resting } else { :competition }
}
