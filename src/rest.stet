// The rest period that follows a test.
import time { Date }
import ./request { PastTest, Request }

// Readers get `rest_days` whole days off between a test's last day and the next one's first.
pub fn is_resting_after(request: Request, ended: Date, day: Date) -> Bool {
  claim result == (day.day_number() - ended.day_number() - 1 < request.rest_days)

  // Whatever the rest period is, nobody is taken while an earlier test is still running.
  claim if ended >= day { result }

  time.days_between(ended, day) <= request.rest_days
}

// A test that starts on `day` and runs for `days` is over, and its readers have rested, before
// `next`. Outside a season a test has no `days`, and so no last day.
pub fn is_clear_by(request: Request, day: Date, days: Int?, next: Date) -> Bool {
  claim result
    == (days is some(length)
      and day < next
      and next.day_number() - (day.day_number() + length - 1) - 1 >= request.rest_days)

  length = days else return false
  day < next and time.days_between(day, next) >= i128(length) + request.rest_days
}

// The history keeps this reader out of a test that starts on `day` and runs for `days`.
pub spec fn is_resting(request: Request, reader: Text, day: Date, days: Int?) -> Bool {
  any past in request.history {
    rules_out(request, past, day, days) and past.readers.has(reader)
  }
}

spec fn rules_out(request: Request, past: PastTest, day: Date, days: Int?) -> Bool {
  is_resting_after(request, past.ended, day)
    and not (past.started is some(next) and is_clear_by(request, day, days, next))
}

// The readers whom the history may keep out of a test that starts on some day.
pub data Holds {
  now: Set<Text> = Set(),          // those who can't join it, however short it is
  later: Map<Text, Date> = Map(),  // the first day of each reader's next test after that
}

pub fn Holds.keep_out(self, request: Request, reader: Text, day: Date, days: Int?) -> Bool {
  @now.has(reader)
    or (@later.get(reader) is some(next) and not is_clear_by(request, day, days, next))
}

pub fn holds_on(request: Request, day: Date) -> Holds {
  claim every reader: Text {
    every days: Int? {
      result.keep_out(request, reader, day, days) == is_resting(request, reader, day, days)
    }
  }

  var holds = Holds {}
  for at, past in request.history {
    invariant every reader: Text {
      every days: Int? {
        holds.keep_out(request, reader, day, days) == any earlier in request.history[..at] {
          rules_out(request, earlier, day, days) and earlier.readers.has(reader)
        }
      }
    }

    if not is_resting_after(request, past.ended, day) { continue }
    if past.started is some(next) and day < next {
      spec before = holds
      for done, reader in past.readers {
        invariant identical(holds.now, before.now)
        invariant every other: Text {
          holds.later.get(other)
            == if past.readers[..done].has(other) {
              min(before.later.get(other) else next, next)
            } else {
              before.later.get(other)
            }
        }

        edit earliest = holds.later.get_or_insert(reader, next)
        earliest = min(earliest, next)
      }
    } else {
      holds.now.extend(past.readers)
    }
  }

  holds
}
