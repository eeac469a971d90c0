// The rest period that follows a test.
import time
import ./request { PastTest, Request }

// Readers get `rest_days` whole days off between a test's last day and the next one's first.
pub fn is_resting_after(request: Request, past: PastTest) -> Bool {
  claim result == (request.start.day_number() - past.ended.day_number() - 1 < request.rest_days)

  // Whatever the rest period is, nobody is taken while an earlier test is still running.
  claim if past.ended >= request.start { result }

  time.days_between(past.ended, request.start) <= request.rest_days
}

pub spec fn is_resting(request: Request, reader: Text) -> Bool {
  any past in request.history { is_resting_after(request, past) and past.readers.has(reader) }
}

pub fn resting_readers(request: Request) -> Set<Text> {
  claim every reader: Text { result.has(reader) == is_resting(request, reader) }

  var resting = Set<Text>()
  for past in request.history {
    if is_resting_after(request, past) { resting.extend(past.readers) }
  }

  resting
}
