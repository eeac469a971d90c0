// Builds the requests that other tests use, and reads their plans.
import json
import time
import ./audience { Condition, Subscriber, Value }
import ./plan { Decision }
import ./planner { make_plan }
import ./reader_set { ReaderSet }
import ./request { PastTest, Proposal, Request }
import ./summary { summarize }

pub fn date(text: Str) -> time.Date { time.Date.read(text) else panic("that isn't a date") }

// `days` has spaces between them.
pub fn dates(days: Str) -> List<time.Date> { days.words().map(day => date(day)) }

pub fn reader_id(n: Int) -> Text { "r{n}" }

// The readers are r0, r1 and so on, and each has its number as the attribute n.
pub fn request_for(reader_count: Int, take proposals: List<Proposal>, seed: Int = 1) -> Request {
  Request {
    start: date("2027-03-15"),
    seed,
    rest_days: 7,
    parts: ["subject", "layout", "offer", "sender"],
    subscribers: List.filled_by(reader_count, n => Subscriber {
      id: reader_id(n),
      attributes: Map.of_pairs([("n", :number(json.Number.from_int(n)))]),
    }),
    proposals,
  }
}

// `changes` has the parts' names, with spaces between them.
pub fn proposal(id: Str, changes: Str, size: Int, priority: Int = 0) -> Proposal {
  Proposal { id, changes: changes.words().map(part => "{part}"), size, priority }
}

// Limits a proposal's audience to the readers with these numbers.
pub fn among(readers: [Int], take proposal: Proposal) -> Proposal {
  values = readers.map(n => Value.number(json.Number.from_int(n)))
  Proposal { ..proposal, audience: [Condition { attribute: "n", one_of: values }] }
}

// A list with this many readers in each country. Their ids are us1, us2 and so on.
pub fn request_by_country(
  counts: [(Str, Int)],
  take proposals: List<Proposal>,
  seed: Int = 1,
) -> Request {
  subscribers = counts.flat_map(((country, count)) => List.filled_by(count, n => Subscriber {
    id: "{country.lower_ascii()}{n + 1}",
    attributes: Map.of_pairs([("country", :text(country))]),
  }))

  Request { ..request_for(0, proposals, seed), subscribers }
}

// A list with 100 readers in each of US, GB and DE.
pub fn three_countries(take proposals: List<Proposal>, seed: Int = 1) -> Request {
  request_by_country([("US", 100), ("GB", 100), ("DE", 100)], proposals, seed)
}

// Limits a proposal's audience to these countries, which have spaces between them.
pub fn living_in(countries: Str, take proposal: Proposal) -> Proposal {
  values = countries.words().map(country => Value.text(country))
  Proposal { ..proposal, audience: [Condition { attribute: "country", one_of: values }] }
}

// Makes a request into a season that starts on 2027-03-01, and has this many weekly starts in all.
// Five are the Mondays of March. For any other days, set its `later_starts` afterward.
pub fn weekly(weeks: Int, take request: Request) -> Request {
  start = date("2027-03-01")
  later_starts = List.filled_by(weeks - 1, week => days_after(start, 7 * (week + 1)))
  Request { ..request, start, later_starts }
}

pub fn days_after(day: time.Date, days: Int) -> time.Date {
  day.plus_days(days) else panic("that isn't a date")
}

pub fn lasting(
  days: Int,
  take proposal: Proposal,
  not_before: Str? = none,
  end_by: Str? = none,
) -> Proposal {
  Proposal {
    ..proposal,
    days,
    not_before: not_before.map(text => date(text)),
    end_by: end_by.map(text => date(text)),
  }
}

// A history entry for the readers with these numbers.
pub fn booked(id: Str, started: Str?, ended: Str, readers: [Int]) -> PastTest {
  booked_by_id(id, started, ended, readers.map(reader_id))
}

pub fn booked_by_id(id: Str, started: Str?, ended: Str, take readers: List<Text>) -> PastTest {
  PastTest { id, started: started.map(text => date(text)), ended: date(ended), readers }
}

// Plans the request, and returns the summary's line for each test.
pub fn summary_of(request: Request) -> List<Text> {
  summarize(make_plan(request)).lines().map(line => "{line}")
}

// Returns a test's readers in order of their ids, or none at all if it was postponed.
pub fn readers_in(decision: Decision) -> List<Text> {
  :started(started) = decision else return []
  started.groups.flat_map(group => group.readers).sorted()
}

pub fn set_of(readers: [Size]) -> ReaderSet {
  var set = ReaderSet.new()
  for reader in readers { set.add(reader) }
  set
}
