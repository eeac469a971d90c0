// The days on which a test may start, and which tests can then share readers. A request without
// `later_starts` has just one such day.
import time { Date }
import ./request { Proposal, Request, has_valid_dates }

const last_date = Date { year: 9999, month: 12, day: 31 }

pub spec fn is_start(request: Request, day: Date) -> Bool {
  day == request.start or (request.later_starts is some(later) and later.has(day))
}

// The later starts are strictly rising, and after the first.
pub spec fn has_rising_starts(request: Request) -> Bool {
  if request.later_starts is some(later) {
    every j in 0..later.size {
      request.start < later[j] and every i in 0..j { later[i] < later[j] }
    }
  }
}

// Which days suit a proposal. This calls none of the code that finds them.
pub spec fn suits(request: Request, proposal: Proposal, day: Date) -> Bool {
  is_start(request, day)
    and (if proposal.not_before is some(earliest) { earliest <= day })
    and if proposal.days is some(days) {
      day.day_number() + days - 1
        <= (proposal.end_by else Date { year: 9999, month: 12, day: 31 }).day_number()
    }
}

pub fn start_days(request: Request) -> List<Date> {
  claim every day: Date { result.has(day) == is_start(request, day) }
  claim has_rising_starts(request) == every j in 0..result.size {
    every i in 0..j { result[i] < result[j] }
  }

  var days: List<Date> = [request.start]
  if request.later_starts is some(later) { days.extend(later) }
  days
}

pub fn check_starts(request: Request) -> Bool {
  claim result == has_rising_starts(request)

  days = start_days(request)
  for at in 1..days.size {
    invariant every j in 0..at {
      every i in 0..j { days[i] < days[j] }
    }

    if days[at] <= days[at - 1] { return false }
  }

  true
}

// Returns the days that suit a proposal, with the earliest first.
pub fn suitable_days(request: Request, proposal: Proposal) -> List<Date> {
  claim every day: Date { result.has(day) == suits(request, proposal, day) }
  claim if has_rising_starts(request) {
    every j in 0..result.size {
      every i in 0..j { result[i] < result[j] }
    }
  }

  start_days(request).filter(day => allows(proposal, day))
}

fn allows(proposal: Proposal, day: Date) -> Bool {
  if proposal.not_before is some(earliest) and day < earliest { return false }
  days = proposal.days else return true
  days <= time.days_between(day, proposal.end_by else last_date) + 1
}

// The first and last days that a plan gives for a test. It only gives them in a season.
pub spec fn are_dates(proposal: Proposal, day: Date, start: Date?, end: Date?) -> Bool {
  if proposal.days is some(days) {
    start == day and end is some(last) and last.day_number() == day.day_number() + days - 1
  } else {
    start is none and end is none
  }
}

pub fn dates(request: Request, proposal: Proposal, start: Date) -> (Date?, Date?) {
  proved require has_valid_dates(request, proposal), suits(request, proposal, start)
  claim are_dates(proposal, start, result.0, result.1)

  days = proposal.days else return (none, none)
  (start, start.plus_days(days - 1))
}

// Two tests with these first days can't have a reader in common.
pub spec fn are_rivals(
  request: Request,
  a: Proposal,
  a_day: Date,
  b: Proposal,
  b_day: Date,
) -> Bool {
  if a_day == b_day {
    a.conflicts_with(b)
  } else if a_day < b_day {
    days_off(a, a_day, b_day) < request.rest_days
  } else {
    days_off(b, b_day, a_day) < request.rest_days
  }
}

// The whole days between a test's last day and the next one's first.
spec fn days_off(proposal: Proposal, start: Date, next: Date) -> Int {
  last_day = start.day_number() + (proposal.days else 1) - 1
  next.day_number() - last_day - 1
}

pub fn clash(request: Request, a: Proposal, a_day: Date, b: Proposal, b_day: Date) -> Bool {
  claim result == are_rivals(request, a, a_day, b, b_day)

  if a_day == b_day { return a.conflicts_with(b) }

  // Only a season has two different days, and there every proposal has its `days`.
  length = (if a_day < b_day { a.days } else { b.days }) else 1
  time.days_between(a_day, b_day).abs() < i128(length) + request.rest_days
}
