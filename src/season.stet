// The days on which a test may start. A request without `later_starts` has just one.
import time { Date }
import ./request { Proposal, Request }

const last_date = Date { year: 9999, month: 12, day: 31 }

pub spec fn is_start(request: Request, day: Date) -> Bool {
  day == request.start or (request.later_starts is some(later) and later.has(day))
}

// The later starts are strictly rising, and after the first.
pub spec fn has_rising_starts(request: Request) -> Bool {
  if request.later_starts is some(later) {
    every j in 0..later.size {
      request.start < later[j] and every i in 0..j { later[i] < later[j] }
    }
  }
}

// Which days suit a proposal. This calls none of the code that finds them.
pub spec fn suits(request: Request, proposal: Proposal, day: Date) -> Bool {
  is_start(request, day)
    and (if proposal.not_before is some(earliest) { earliest <= day })
    and if proposal.days is some(days) {
      day.day_number() + days - 1
        <= (proposal.end_by else Date { year: 9999, month: 12, day: 31 }).day_number()
    }
}

pub fn start_days(request: Request) -> List<Date> {
  claim every day: Date { result.has(day) == is_start(request, day) }
  claim has_rising_starts(request) == every j in 0..result.size {
    every i in 0..j { result[i] < result[j] }
  }

  var days: List<Date> = [request.start]
  if request.later_starts is some(later) { days.extend(later) }
  days
}

pub fn check_starts(request: Request) -> Bool {
  claim result == has_rising_starts(request)

  days = start_days(request)
  for at in 1..days.size {
    invariant every j in 0..at {
      every i in 0..j { days[i] < days[j] }
    }

    if days[at] <= days[at - 1] { return false }
  }

  true
}

// Returns the days that suit a proposal, with the earliest first.
pub fn suitable_days(request: Request, proposal: Proposal) -> List<Date> {
  claim every day: Date { result.has(day) == suits(request, proposal, day) }
  claim if has_rising_starts(request) {
    every j in 0..result.size {
      every i in 0..j { result[i] < result[j] }
    }
  }

  start_days(request).filter(day => allows(proposal, day))
}

fn allows(proposal: Proposal, day: Date) -> Bool {
  if proposal.not_before is some(earliest) and day < earliest { return false }
  days = proposal.days else return true
  days <= time.days_between(day, proposal.end_by else last_date) + 1
}
