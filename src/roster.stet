// A request in numbers, as the seating needs it: who each reader is, and what each test asks for.
import time { Date }
import xxh
import ./audience { Audience, Subscriber, belongs }
import ./cohorts { Cohort, are_cohorts, cohorts_of, is_ruled_out }
import ./reader_set { ReaderSet, counts_below }
import ./reasons
import ./request { Proposal, Request, is_valid }
import ./rest
import ./season
import ./seating { Demand, are_consistent }

part proofs/roster

// A reader's number is their place among the subscribers, once the seed has sorted them.
pub type Roster {
  pub readonly request: read Request,
  pub readonly indexes: List<Size>,         // each reader's index among the request's subscribers
  pub readonly audiences: List<ReaderSet>,  // the readers who match each proposal
  cohorts: List<Cohort>,                    // the readers whom the history may rule out
}
  claim @indexes.size == @request.subscribers.size, @indexes.all_distinct(index => index)
  claim every index in @indexes { index < @request.subscribers.size }
  claim is_permutation(@indexes.map(index => Int(index)), range_list(0, @request.subscribers.size))
  claim @audiences.size == @request.proposals.size
  claim every test, proposal in @request.proposals {
    every reader: Int {
      @audiences[test].has(reader)
        == (0 <= reader < @indexes.size
          and belongs(@request.subscribers[@indexes[reader]], proposal.audience))
    }
  }
  claim are_cohorts(@request, @indexes, @cohorts)

pub fn Roster.new(request: Request) -> Roster {
  proved require is_valid(request)
  claim identical(result.request, request)

  // Readers are sorted by a hash, and not shuffled, so that the list's order makes no difference.
  hashes = request.subscribers.map(subscriber => seeded_hash(request, subscriber.id))
  var indexes = List<Size>.filled_by(hashes.size, index => index)
  prove indexes.map(index => Int(index)) == range_list(0, request.subscribers.size)
  indexes.sort_by(index => (hashes[index], request.subscribers[index].id[..]))

  // Sorting loses nobody. Saying so here keeps the proof quick.
  prove is_permutation(indexes.map(index => Int(index)), range_list(0, request.subscribers.size))

  matchers = request.proposals.map(proposal => Audience(proposal.audience))
  var audiences = List.filled(request.proposals.size, ReaderSet.new())
  for reader, index in indexes {
    invariant audiences.size == request.proposals.size
    invariant every test, proposal in request.proposals {
      every n: Int {
        audiences[test].has(n)
          == (0 <= n < reader and belongs(request.subscribers[indexes[n]], proposal.audience))
      }
    }

    subscriber = request.subscribers[index]
    for test, matcher in matchers {
      invariant audiences.size == request.proposals.size
      invariant every other, proposed in request.proposals {
        every n: Int {
          audiences[other].has(n)
            == (0 <= n < reader + Int(other < test)
              and belongs(request.subscribers[indexes[n]], proposed.audience))
        }
      }

      if matcher.has(subscriber) { audiences[test].add(reader) }
    }
  }

  Roster { request, cohorts: cohorts_of(request, indexes), indexes, audiences }
}

// Each of these ids is that of a reader in the set.
pub spec fn Roster.are_ids_of(self, readers: ReaderSet, ids: [Text]) -> Bool {
  every id in ids {
    any reader, index in @indexes { readers.has(reader) and @request.subscribers[index].id == id }
  }
}

// The readers whom the history rules out for this test, if it starts on this day.
pub fn Roster.resting(self, test: Size, day: Date) -> ReaderSet {
  proved require test < @request.proposals.size, season.is_start(@request, day)
  claim every reader: Int {
    result.has(reader)
      == is_ruled_out(@request, @indexes, reader, day, @request.proposals[test].days)
  }

  cohorts.ruled_out(@request, @cohorts, day, @request.proposals[test].days)
}

pub fn seeded_hash(request: Request, id: Str) -> u64 { xxh.xxh64(id, u64.wrap(request.seed)) }

// What each test asks for, if they start on these days.
pub fn Roster.demands(self, days: [Date]) -> List<Demand> {
  proved require is_valid(@request), @are_starts(days)
  claim @are_demands(days, result), are_consistent(result)

  List.filled_by(@request.proposals.size, test => @demand(days, test))
}

pub fn Roster.demand(self, days: [Date], test: Size) -> Demand {
  proved require test < @request.proposals.size, @are_starts(days)
  claim @is_demand(days, test, result)

  proposal = @request.proposals[test]
  var eligible = copy @audiences[test], rivals = List<Size>()
  eligible.remove_all(@resting(test, days[test]))
  for rival, other in @request.proposals {
    invariant every n: Size { rivals.has(n) == (n < rival and @are_rivals(days, test, n)) }

    if rival != test and season.clash(@request, proposal, days[test], other, days[rival]) {
      rivals.push(rival)
    }
  }

  Demand { size: proposal.size, eligible, rivals }
}

pub spec fn Roster.are_starts(self, days: [Date]) -> Bool {
  days.size == @request.proposals.size and every day in days { season.is_start(@request, day) }
}

pub spec fn Roster.are_demands(self, days: [Date], demands: [Demand]) -> Bool {
  @are_starts(days)
    and demands.size == @request.proposals.size
    and every test in 0..demands.size { @is_demand(days, test, demands[test]) }
}

pub spec fn Roster.is_demand(self, days: [Date], test: Size, demand: Demand) -> Bool {
  test < @request.proposals.size
    and test < days.size
    and demand.size == @request.proposals[test].size
    and demand.rivals.all_distinct(rival => rival)
    and @is_eligible(test, days[test], demand.eligible)
    and every rival: Size { demand.rivals.has(rival) == @are_rivals(days, test, rival) }
}

pub spec fn Roster.is_eligible(self, test: Size, day: Date, eligible: ReaderSet) -> Bool {
  test < @request.proposals.size and every reader: Int {
    eligible.has(reader)
      == (@audiences[test].has(reader)
        and not is_ruled_out(@request, @indexes, reader, day, @request.proposals[test].days))
  }
}

pub spec fn Roster.are_rivals(self, days: [Date], a: Int, b: Int) -> Bool {
  proposals = @request.proposals
  days.size == proposals.size
    and 0 <= a < days.size
    and 0 <= b < days.size
    and a != b
    and season.are_rivals(@request, proposals[a], days[a], proposals[b], days[b])
}
