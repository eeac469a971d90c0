// The rest period that follows a test.
import time { Date }
import ./request { Request }

// Readers get `rest_days` whole days off between a test's last day and the next one's first.
pub fn is_resting_after(request: Request, ended: Date, day: Date) -> Bool {
  claim result == (day.day_number() - ended.day_number() - 1 < request.rest_days)

  // Whatever the rest period is, nobody is taken while an earlier test is still running.
  claim if ended >= day { result }

  time.days_between(ended, day) <= request.rest_days
}

// The history keeps this reader out of a test that starts on this day.
pub spec fn is_resting(request: Request, reader: Text, day: Date) -> Bool {
  any past in request.history {
    is_resting_after(request, past.ended, day) and past.readers.has(reader)
  }
}

pub fn resting_readers(request: Request, day: Date) -> Set<Text> {
  claim every reader: Text { result.has(reader) == is_resting(request, reader, day) }

  var resting = Set<Text>()
  for past in request.history {
    if is_resting_after(request, past.ended, day) { resting.extend(past.readers) }
  }

  resting
}
