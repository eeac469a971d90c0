// The rest period that follows a test.
import time { Date }
import ./request { PastTest, Request }

// When a test in the history runs, which is all that decides whether it rules its readers out.
pub data Span { started: Date?, ended: Date }

pub fn Span.of(past: PastTest) -> Span { Span { started: past.started, ended: past.ended } }

// Readers get `rest_days` whole days off between a test's last day and the next one's first.
pub fn is_resting_after(request: Request, ended: Date, day: Date) -> Bool {
  claim result == (day.day_number() - ended.day_number() - 1 < request.rest_days)

  // Whatever the rest period is, nobody is taken while an earlier test is still running.
  claim if ended >= day { result }

  time.days_between(ended, day) <= request.rest_days
}

// A test that starts on `day` and runs for `days` is over, and its readers have rested, before
// `next`. Outside a season a test has no `days`, and so no last day.
pub fn is_clear_by(request: Request, day: Date, days: Int?, next: Date) -> Bool {
  claim result
    == (days is some(length)
      and day < next
      and next.day_number() - (day.day_number() + length - 1) - 1 >= request.rest_days)

  length = days else return false
  day < next and time.days_between(day, next) >= i128(length) + request.rest_days
}

// The history keeps this reader out of a test that starts on `day` and runs for `days`.
pub spec fn is_resting(request: Request, reader: Text, day: Date, days: Int?) -> Bool {
  any past in request.history {
    rules_out(request, past, day, days) and past.readers.has(reader)
  }
}

// This reads the entry itself, and not its Span, so that a slip there can't change it.
spec fn rules_out(request: Request, past: PastTest, day: Date, days: Int?) -> Bool {
  is_resting_after(request, past.ended, day)
    and not (past.started is some(next) and is_clear_by(request, day, days, next))
}

// A test with this span can't share readers with one that starts on `day` and runs for `days`.
pub fn Span.is_too_close(self, request: Request, day: Date, days: Int?) -> Bool {
  if @started is some(next) and is_clear_by(request, day, days, next) { return false }
  is_resting_after(request, @ended, day)
}
