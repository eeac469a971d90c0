// The promises that a plan makes to readers and editors, and a check that it keeps them. The check
// works from the request and the finished plan alone, so it holds however the plan was found.
import time { Date }
import ./audience { Audience, Subscriber, belongs, is_same_type }
import ./groups { Group, is_balanced, readers_of }
import ./plan { Decision, Plan, Started }
import ./request { PastTest, Proposal, Request, first_repeat, is_valid }
import ./rest { Span }
import ./season

pub spec fn members(decision: Decision) -> [Text] {
  if decision is :started(started) { readers_of(started.groups) } else { [] }
}

pub spec fn are_apart(a: Decision, b: Decision) -> Bool {
  every reader in members(a) { not members(b).has(reader) }
}

// A test that's given no dates starts on the request's own day.
pub fn first_day(request: Request, decision: Decision) -> Date {
  if decision is :started(started) and started.start is some(day) { day } else { request.start }
}

// How long a test runs, going by its dates.
pub fn days_of(decision: Decision) -> Int? {
  :started(Started { start: some(start), end: some(end), .. }) = decision else return none
  time.days_between(start, end) + 1
}

pub spec fn keeps_conflicts_apart(request: Request, tests: [Decision]) -> Bool {
  tests.size == request.proposals.size and every i in 0..tests.size {
    every j in 0..i {
      if first_day(request, tests[i]) == first_day(request, tests[j])
          and request.proposals[i].conflicts_with(request.proposals[j]) {
        are_apart(tests[i], tests[j])
      }
    }
  }
}

// Nobody joins a test while they're in, or resting from, one that started earlier, in the history
// or in this plan.
pub spec fn respects_rest(request: Request, tests: [Decision]) -> Bool {
  every decision in tests { is_rested(request, tests, decision) }
}

pub spec fn is_rested(request: Request, tests: [Decision], decision: Decision) -> Bool {
  day = first_day(request, decision)
  (every reader in members(decision) {
    not rest.is_resting(request, reader, day, days_of(decision))
  })
    and every earlier in tests {
      if keeps_readers_on(request, earlier, day) { are_apart(decision, earlier) }
    }
}

// This test started before that day, and its readers are still in it or resting from it.
pub fn keeps_readers_on(request: Request, decision: Decision, day: Date) -> Bool {
  claim result
    == (decision is :started(started)
      and started.start is some(start)
      and started.end is some(end)
      and start < day
      and day.day_number() - end.day_number() - 1 < request.rest_days)

  :started(Started { start: some(start), end: some(end), .. }) = decision else return false
  start < day and rest.is_resting_after(request, end, day)
}

pub spec fn is_on_time(request: Request, proposal: Proposal, started: Started) -> Bool {
  day = started.start else request.start
  season.suits(request, proposal, day)
    and season.are_dates(proposal, day, started.start, started.end)
}

pub spec fn is_full(proposal: Proposal, readers: [Text]) -> Bool {
  readers.size == proposal.size and every i in 0..readers.size {
    every j in 0..i { readers[i] != readers[j] }
  }
}

pub spec fn is_in_audience(request: Request, proposal: Proposal, reader: Text) -> Bool {
  any subscriber in request.subscribers {
    subscriber.id == reader and belongs(subscriber, proposal.audience)
  }
}

pub spec fn is_as_proposed(request: Request, proposal: Proposal, decision: Decision) -> Bool {
  match decision {
    :postponed(postponed) => postponed.id == proposal.id
    :started(started) => started.id == proposal.id
      and started.groups.map(group => group.name) == proposal.groups
      and is_on_time(request, proposal, started)
      and is_balanced(started.groups)
      and is_full(proposal, members(decision))
      and every reader in members(decision) { is_in_audience(request, proposal, reader) }
  }
}

pub spec fn keeps_promises(request: Request, plan: Plan) -> Bool {
  keeps_conflicts_apart(request, plan.tests)
    and respects_rest(request, plan.tests)
    and every i, decision in plan.tests { is_as_proposed(request, request.proposals[i], decision) }
}

// Whoever is in both a new test and one in the history has a whole rest between them, whichever
// comes first. This goes by their dates, and calls nothing in rest.stet.
pub spec fn rests_around_history(request: Request, plan: Plan) -> Bool {
  every decision in plan.tests {
    every past in request.history {
      every reader in members(decision) {
        if past.readers.has(reader) {
          has_rest_between(request, past.ended, first_day(request, decision))
            or (decision is :started(started)
              and started.end is some(end)
              and past.started is some(next)
              and has_rest_between(request, end, next))
        }
      }
    }
  }
}

spec fn has_rest_between(request: Request, last: Date, first: Date) -> Bool {
  first.day_number() - last.day_number() - 1 >= request.rest_days
}

// Whoever is in a test was compared with a value of their own type in each of its exclusion lists.
pub spec fn heeds_exclusions(request: Request, plan: Plan) -> Bool {
  plan.tests.size == request.proposals.size and every i, decision in plan.tests {
    every subscriber in request.subscribers {
      if members(decision).has(subscriber.id) { was_screened(subscriber, request.proposals[i]) }
    }
  }
}

spec fn was_screened(subscriber: Subscriber, proposal: Proposal) -> Bool {
  every condition in proposal.audience {
    condition.none_of.size == 0
      or (subscriber.attributes.get(condition.attribute) is some(value)
        and any listed in condition.none_of { is_same_type(value, listed) })
  }
}

pub fn passes(request: Request, plan: Plan) -> Bool {
  claim if result { keeps_promises(request, plan) }
  claim if is_valid(request) and keeps_promises(request, plan) { result }

  days = Set.of(plan.tests.map(decision => first_day(request, decision)))
  plan.tests.size == request.proposals.size
    and check_proposals(request, plan.tests)
    and days.all(day => check_history(request, plan.tests, day))
    and days.all(day => check_rest(request, plan.tests, day))
    and days.all(day => check_conflicts(request, plan.tests, day))
}

fn list_members(decision: Decision) -> List<Text> {
  claim result == members(decision)

  if decision is :started(started) { started.groups.flat_map(group => group.readers) } else { [] }
}

// The history rules out nobody who starts a test on this day.
//
// An entry that hasn't begun may leave room for a short test before it, but not for a long one. So
// the day's tests can't all be judged alike, though their lengths are all that tells them apart.
// Going by lengths, this skips an entry that's too close to none, and reads any other just once.
fn check_history(request: Request, tests: [Decision], day: Date) -> Bool {
  claim result == every decision in tests {
    if first_day(request, decision) == day {
      every reader in members(decision) {
        not rest.is_resting(request, reader, day, days_of(decision))
      }
    }
  }

  starting = tests.filter(decision => first_day(request, decision) == day)
  lengths = Set.of(starting.map(decision => days_of(decision)))
  by_reader = lengths_by_reader(starting)
  prove every decision in tests {
    if first_day(request, decision) == day {
      starting.has(decision) and lengths.has(days_of(decision))
    }
  }

  prove every decision in starting {
    every reader in members(decision) { has_length(by_reader, reader, days_of(decision)) }
  }

  request.history.all(past => {
    not lengths.any(days => Span.of(past).is_too_close(request, day, days))
      or check_entry(request, past, day, by_reader)
  })
}

// None of this entry's readers is in a test of this day whose length brings it too close.
fn check_entry(
  request: Request,
  past: PastTest,
  day: Date,
  by_reader: Map<Text, List<Int?>>,
) -> Bool {
  claim result == every reader in past.readers {
    every days: Int? {
      not (has_length(by_reader, reader, days) and Span.of(past).is_too_close(request, day, days))
    }
  }

  past.readers.all(reader => {
    lengths = by_reader.get(reader) else return true
    not lengths.any(days => Span.of(past).is_too_close(request, day, days))
  })
}

// How long each reader's tests run. One reader can be in harmless tests of several lengths, and has
// to be clear of the history in each. Outside a season, a test's length is none.
fn lengths_by_reader(tests: [Decision]) -> Map<Text, List<Int?>> {
  claim every reader: Text {
    every days: Int? {
      has_length(result, reader, days) == runs_for(tests, reader, days)
    }
  }

  var by_reader = Map<Text, List<Int?>>()
  for at, decision in tests {
    invariant every reader: Text {
      every days: Int? {
        has_length(by_reader, reader, days) == runs_for(tests[..at], reader, days)
      }
    }

    length = days_of(decision)
    readers = list_members(decision)
    for done, member in readers {
      invariant every reader: Text {
        every days: Int? {
          has_length(by_reader, reader, days)
            == (runs_for(tests[..at], reader, days)
              or (days == length and readers[..done].has(reader)))
        }
      }

      by_reader.get_or_insert(member, []).push_unique(length)
    }
  }

  by_reader
}

spec fn has_length(by_reader: Map<Text, List<Int?>>, reader: Text, days: Int?) -> Bool {
  by_reader.get(reader) is some(lengths) and lengths.has(days)
}

spec fn runs_for(tests: [Decision], reader: Text, days: Int?) -> Bool {
  any decision in tests { days_of(decision) == days and members(decision).has(reader) }
}

fn check_rest(request: Request, tests: [Decision], day: Date) -> Bool {
  claim result == every decision in tests {
    if first_day(request, decision) == day {
      every earlier in tests {
        if keeps_readers_on(request, earlier, day) { are_apart(decision, earlier) }
      }
    }
  }

  var resting = Set<Text>()
  for at, decision in tests {
    invariant every reader: Text {
      resting.has(reader) == any earlier in tests[..at] {
        keeps_readers_on(request, earlier, day) and members(earlier).has(reader)
      }
    }

    if keeps_readers_on(request, decision, day) { resting.extend(list_members(decision)) }
  }

  tests.all(decision => {
    first_day(request, decision) != day
      or list_members(decision).all(reader => not resting.has(reader))
  })
}

// Going part by part looks at each assignment a few times, and not once for each rival.
fn check_conflicts(request: Request, tests: [Decision], day: Date) -> Bool {
  require tests.size == request.proposals.size
  claim result == every i in 0..tests.size {
    every j in 0..i {
      if first_day(request, tests[i]) == day
          and first_day(request, tests[j]) == day
          and request.proposals[i].conflicts_with(request.proposals[j]) {
        are_apart(tests[i], tests[j])
      }
    }
  }

  var parts = Set<Text>()
  for i, proposal in request.proposals {
    invariant every j in 0..i {
      every part in request.proposals[j].changes { parts.has(part) }
    }

    parts.extend(proposal.changes)
  }

  parts.all(part => {
    check_apart(tests, List.filled_by(tests.size, i => {
      first_day(request, tests[i]) == day and request.proposals[i].changes.has(part)
    }))
  })
}

fn check_apart(tests: [Decision], is_picked: [Bool]) -> Bool {
  require tests.size == is_picked.size
  claim result == share_nobody(tests, is_picked)

  var taken = Set<Text>()
  for i, decision in tests {
    invariant every j in 0..i {
      if is_picked[j] {
        every reader in members(tests[j]) { taken.has(reader) }
      }
    }

    invariant every reader in taken {
      any j in 0..i { is_picked[j] and members(tests[j]).has(reader) }
    }

    if not is_picked[i] { continue }
    readers = list_members(decision)
    if readers.any(reader => taken.has(reader)) { return false }
    taken.extend(readers)
  }

  true
}

spec fn share_nobody(tests: [Decision], is_picked: [Bool]) -> Bool {
  tests.size <= is_picked.size and every i in 0..tests.size {
    every j in 0..i {
      if is_picked[i] and is_picked[j] { are_apart(tests[i], tests[j]) }
    }
  }
}

fn check_proposals(request: Request, tests: [Decision]) -> Bool {
  require tests.size == request.proposals.size
  spec is_sound = every i, decision in tests {
    is_as_proposed(request, request.proposals[i], decision)
  }

  claim if result { is_sound }
  claim if is_valid(request) and is_sound { result }

  var index_of = Map<Text, Size>()
  for index, subscriber in request.subscribers { index_of[subscriber.id] = index }
  for i, decision in tests {
    if not check_proposal(request, index_of, request.proposals[i], decision) { return false }
  }

  true
}

fn check_proposal(
  request: Request,
  index_of: Map<Text, Size>,
  proposal: Proposal,
  decision: Decision,
) -> Bool {
  proved require every id, index in index_of {
    index < request.subscribers.size and request.subscribers[index].id == id
  }

  proved require every subscriber in request.subscribers { index_of.has(subscriber.id) }
  claim if result { is_as_proposed(request, proposal, decision) }
  claim if is_valid(request) and is_as_proposed(request, proposal, decision) { result }

  match decision {
    :postponed(postponed) => postponed.id == proposal.id
    :started(started) => {
      readers = list_members(decision)
      audience = Audience(proposal.audience)
      started.id == proposal.id
        and started.groups.map(group => group.name) == proposal.groups
        and check_dates(request, proposal, started)
        and check_balance(started.groups)
        and readers.size == proposal.size
        and first_repeat(readers) is none
        and readers.all(reader => {
          index_of.get(reader) is some(index) and audience.has(request.subscribers[index])
        })
    }
  }
}

fn check_dates(request: Request, proposal: Proposal, started: Started) -> Bool {
  claim result == is_on_time(request, proposal, started)

  if not season.suitable_days(request, proposal).has(started.start else request.start) {
    return false
  }

  match (started.start, started.end) {
    (some(start), some(end)) => proposal.days == time.days_between(start, end) + 1
    (none, none) => proposal.days is none
    else => false
  }
}

fn check_balance(groups: [Group]) -> Bool {
  claim result == is_balanced(groups)

  smallest = groups.min_by(group => group.readers.size) else return true
  groups.all(group => group.readers.size <= smallest.readers.size + 1)
}
