// What the planner is given: the mailing list, its recent tests and the editors' proposals.
import json { Json }
import time
import ./audience { Audience, Condition, Subscriber, ValueType, belongs, slips_past }
import ./gaps { falls_in, gaps_in, who_fall_in }
import ./season

pub type Days = Int where it >= 0
pub type GroupNames = List<Text> where it.size >= 1, "has to name at least one group"

pub data Request {
  start: time.Date,                       // the first day on which tests may start
  later_starts: List<time.Date>? = none,  // the others, if it books a whole season
  seed: Int,
  rest_days: Days,
  parts: List<Text>,  // the parts of the email that a test can change
  subscribers: List<Subscriber>,
  history: List<PastTest> = [],
  proposals: List<Proposal>,
}

// A test that's already booked. It may still be running, or not have begun.
pub data PastTest {
  id: Text,
  started: time.Date? = none,  // its first day
  ended: time.Date,            // its last day
  readers: List<Text>,
}

pub data Proposal {
  id: Text,
  changes: List<Text>,
  size: Int,          // how many readers it needs, in all its groups together
  priority: Int = 0,  // the highest goes first
  audience: List<Condition> = [],
  groups: GroupNames = ["A", "B"],

  // Only a season's proposals have these, and each of them needs `days`.
  days: Int? = none,  // how long it runs, counting its first and last days
  not_before: time.Date? = none,
  end_by: time.Date? = none,
}

pub Request is Json

// Two tests conflict if they change the same part, since a reader's response could be due to
// either.
pub fn Proposal.conflicts_with(self, other: Proposal) -> Bool {
  claim result == any part in @changes { other.changes.has(part) }

  @changes.any(part => other.changes.has(part))
}

pub type Invalid =
  | repeated_subscriber(id: Text)
  | repeated_proposal(id: Text)
  | repeated_group(proposal: Text, group: Text)
  | unknown_part(proposal: Text, part: Text)
  | empty_group(proposal: Text)
  | unordered_starts
  | missing_days(proposal: Text)
  | no_suitable_day(proposal: Text)
  | dates_without_season(proposal: Text)
  | started_after_ended(past_test: Text)
  | mismatched_none_of(proposal: Text, subscriber: Text, attribute: Text, value_type: ValueType)

pub Invalid is Shown {
  fn text(self) -> Text {
    match self {
      :repeated_subscriber(id) => "two subscribers have the id {json.quote(id)}"
      :repeated_proposal(id) => "two proposals have the id {json.quote(id)}"
      :repeated_group(id, group) => "{json.quote(id)} has two groups named {json.quote(group)}"
      :unknown_part(id, part) => "{json.quote(id)} changes {json.quote(part)}, which isn't in parts"
      :empty_group(id) => "{json.quote(id)} needs a size of at least one reader for each group"
      :unordered_starts => "later_starts has to be strictly rising, and after start"
      :missing_days(id) => "{json.quote(id)} needs days, of at least 1"
      :no_suitable_day(id) =>
        "no day suits {json.quote(id)}, since it would start too early or end too late"
      :dates_without_season(id) =>
        "{json.quote(id)} has days, not_before or end_by, which need later_starts"
      :started_after_ended(id) => "{json.quote(id)} in the history starts after it ends"
      :mismatched_none_of(id, subscriber, attribute, value_type) =>
        "{json.quote(id)} has a none_of that can't match {json.quote(subscriber)}, "
          + "whose {json.quote(attribute)} is {value_type.description}"
    }
  }
}

pub spec fn is_valid(request: Request) -> Bool {
  request.subscribers.all_distinct(subscriber => subscriber.id)
    and request.proposals.all_distinct(proposal => proposal.id)
    and (every proposal in request.proposals {
      proposal.groups.all_distinct(name => name)
        and proposal.size >= proposal.groups.size
        and every part in proposal.changes { request.parts.has(part) }
    })
    and season.has_rising_starts(request)
    and (every proposal in request.proposals { has_valid_dates(request, proposal) })
    and has_valid_history(request)
    and every proposal in request.proposals { can_exclude(proposal.audience, request.subscribers) }
}

pub spec fn has_valid_dates(request: Request, proposal: Proposal) -> Bool {
  opaque

  if request.later_starts is none {
    proposal.days is none and proposal.not_before is none and proposal.end_by is none
  } else {
    proposal.days is some(days)
      and days >= 1
      and any day: time.Date { season.suits(request, proposal, day) }
  }
}

spec fn has_valid_history(request: Request) -> Bool {
  opaque

  every past in request.history {
    if past.started is some(day) { day <= past.ended }
  }
}

// Nobody is in the audience past a `none_of` that could never have matched them.
spec fn can_exclude(audience: [Condition], subscribers: [Subscriber]) -> Bool {
  every subscriber in subscribers {
    if belongs(subscriber, audience) {
      every condition in audience { not slips_past(subscriber, condition) }
    }
  }
}

pub fn Request.validate(self) fails Invalid {
  claim succeeds == is_valid(self)

  if first_repeat(@subscribers.map(s => s.id)) is some(id) { fail :repeated_subscriber(id) }
  if first_repeat(@proposals.map(p => p.id)) is some(id) { fail :repeated_proposal(id) }
  for proposal in @proposals {
    if first_repeat(proposal.groups) is some(group) { fail :repeated_group(proposal.id, group) }
    if proposal.size < proposal.groups.size { fail :empty_group(proposal.id) }

    // If editors could spell a part in two ways, their tests wouldn't be seen to conflict.
    for part in proposal.changes {
      if not @parts.has(part) { fail :unknown_part(proposal.id, part) }
    }
  }

  if not season.check_starts(self) { fail :unordered_starts }
  for at, proposal in @proposals {
    invariant every earlier in @proposals[..at] { has_valid_dates(self, earlier) }

    @check_dates(proposal)
  }

  @check_history()

  // This comes last, so that any other mistake is named first.
  @check_exclusions()
}

fn Request.check_dates(self, proposal: Proposal) fails Invalid {
  claim succeeds == has_valid_dates(self, proposal)

  if @later_starts is none {
    if proposal.days is none and proposal.not_before is none and proposal.end_by is none { return }
    fail :dates_without_season(proposal.id)
  }

  if not (proposal.days is some(days) and days >= 1) { fail :missing_days(proposal.id) }
  if season.suitable_days(self, proposal).is_empty() { fail :no_suitable_day(proposal.id) }
}

fn Request.check_history(self) fails Invalid {
  claim succeeds == has_valid_history(self)

  for past in @history {
    if past.started is some(day) and day > past.ended { fail :started_after_ended(past.id) }
  }
}

// A `none_of` of the wrong type would let in the very readers that it was meant to keep out.
fn Request.check_exclusions(self) fails Invalid {
  claim succeeds == every proposal in @proposals { can_exclude(proposal.audience, @subscribers) }

  // Few subscribers fall in any gap, so only those are tried on each audience.
  all_gaps = @proposals.flat_map(proposal => gaps_in(proposal.audience))
  suspects = who_fall_in(all_gaps, @subscribers)
  if suspects.is_empty() { return }
  for proposal in @proposals { proposal.check_suspects(@subscribers, suspects) }
}

fn Proposal.check_suspects(self, subscribers: [Subscriber], suspects: [Size]) fails Invalid {
  proved require every index in suspects { index < subscribers.size }
  proved require every index, subscriber in subscribers {
    suspects.has(index) or every condition in @audience { not slips_past(subscriber, condition) }
  }

  claim succeeds == can_exclude(@audience, subscribers)

  audience = Audience(@audience)
  gaps = gaps_in(@audience)
  for index in suspects {
    subscriber = subscribers[index]
    if audience.has(subscriber)
        and gaps.first_where(gap => falls_in(subscriber, gap)) is some(gap) {
      fail :mismatched_none_of(@id, subscriber.id, gap.attribute, gap.value_type)
    }
  }
}

pub fn first_repeat(names: [Text]) -> Text? {
  claim (result is none) == every i in 0..names.size {
    every j in 0..i { names[i] != names[j] }
  }

  var seen = Set<Text>()
  for name in names {
    if not seen.add(name) { return name }
  }

  none
}
