// The history in readers' numbers. Its ids are looked up just once, so that it's quick to ask about
// any number of days and tests. Here, `indexes` has each reader's index among the subscribers.
import time { Date }
import ./reader_set { ReaderSet }
import ./request { PastTest, Request }
import ./rest { Span }
import ./season

// The readers of all the history's tests that have the same span.
pub type Cohort { span: Span, readers: Readers }

// A set takes a bit for every subscriber, which is too much for each of many small tests.
type Readers = few(List<Size>) | many(ReaderSet)

spec fn Readers.has(self, reader: Int) -> Bool {
  match self {
    :few(list) => any n in list { n == reader }
    :many(set) => set.has(reader)
  }
}

spec fn Cohort.keeps_out(self, request: Request, reader: Int, day: Date, days: Int?) -> Bool {
  @readers.has(reader) and @span.is_too_close(request, day, days)
}

// The reader with this number is a subscriber who's resting.
pub spec fn is_ruled_out(
  request: Request,
  indexes: [Size],
  reader: Int,
  day: Date,
  days: Int?,
) -> Bool {
  0 <= reader < indexes.size
    and indexes[reader] < request.subscribers.size
    and rest.is_resting(request, request.subscribers[indexes[reader]].id, day, days)
}

pub spec fn are_cohorts(request: Request, indexes: [Size], cohorts: [Cohort]) -> Bool {
  opaque

  every day: Date {
    if season.is_start(request, day) {
      every reader: Int {
        every days: Int? {
          is_ruled_out(request, indexes, reader, day, days)
            == any cohort in cohorts { cohort.keeps_out(request, reader, day, days) }
        }
      }
    }
  }
}

// Each reader is a different subscriber, with a different id.
spec fn is_numbering(request: Request, indexes: [Size]) -> Bool {
  request.subscribers.all_distinct(subscriber => subscriber.id)
    and indexes.all_distinct(index => index)
    and every index in indexes { index < request.subscribers.size }
}

pub fn cohorts_of(request: Request, indexes: [Size]) -> List<Cohort> {
  proved require is_numbering(request, indexes), season.has_rising_starts(request)
  claim are_cohorts(request, indexes, result)

  by_span = readers_by_span(request, indexes)
  cohorts = by_span.map((span, readers) => Cohort { span, readers: pack(readers, indexes.size) })

  prove every span, readers in by_span {
    any cohort in cohorts {
      cohort.span == span and every reader in readers { cohort.readers.has(reader) }
    }
  }

  prove every past in request.history {
    every reader, index in indexes {
      if is_recent(request, past) and past.readers.has(request.subscribers[index].id) {
        by_span.get(Span.of(past)) is some(readers) and readers.has(reader)
      }
    }
  }

  prove every day: Date {
    if season.is_start(request, day) { request.start <= day }
  }

  cohorts
}

// Leaves out the tests whose readers have rested by the first start.
fn readers_by_span(request: Request, indexes: [Size]) -> Map<Span, List<Size>> {
  proved require is_numbering(request, indexes)
  claim are_by_span(request, indexes, request.history, result)

  var by_span = Map<Span, List<Size>>()
  if not request.history.any(past => is_recent(request, past)) { return by_span }

  number_of = numbers_by_id(request, indexes)
  for at, past in request.history {
    invariant are_by_span(request, indexes, request.history[..at], by_span)

    if not is_recent(request, past) { continue }
    readers = past.readers.filter_map(id => number_of.get(id))
    by_span.get_or_insert(Span.of(past), []).append(readers)
  }

  by_span
}

fn numbers_by_id(request: Request, indexes: [Size]) -> Map<Text, Size> {
  proved require is_numbering(request, indexes)
  claim every id: Text {
    every reader: Size {
      (result.get(id) == reader)
        == (reader < indexes.size and request.subscribers[indexes[reader]].id == id)
    }
  }

  var number_of = Map<Text, Size>()
  for at, index in indexes { number_of[request.subscribers[index].id] = at }

  number_of
}

fn is_recent(request: Request, past: PastTest) -> Bool {
  rest.is_resting_after(request, past.ended, request.start)
}

spec fn are_by_span(
  request: Request,
  indexes: [Size],
  history: [PastTest],
  by_span: Map<Span, List<Size>>,
) -> Bool {
  every span: Span {
    every reader: Size {
      (by_span.get(span) is some(readers) and readers.has(reader))
        == (reader < indexes.size
          and indexes[reader] < request.subscribers.size
          and any past in history {
            is_recent(request, past)
              and Span.of(past) == span
              and past.readers.has(request.subscribers[indexes[reader]].id)
          })
    }
  }
}

fn pack(readers: [Size], reader_count: Size) -> Readers {
  claim every reader: Int {
    result.has(reader) == any n in readers { n == reader }
  }

  if readers.size < reader_count / 64 { return :few(copy readers) }
  var set = ReaderSet.new()
  add_each(readers, edit set)
  :many(set)
}

fn Readers.add_to(self, edit set: ReaderSet) {
  claim every reader: Int { set.has(reader) == ((old set).has(reader) or @has(reader)) }

  match self {
    :few(list) => add_each(list, edit set)
    :many(readers) => set.add_all(readers)
  }
}

fn add_each(readers: [Size], edit set: ReaderSet) {
  claim every reader: Int {
    set.has(reader) == ((old set).has(reader) or any n in readers { n == reader })
  }

  for added in readers { set.add(added) }
}

// The readers whom the history rules out for a test that starts on `day` and runs for `days`.
pub fn ruled_out(request: Request, cohorts: [Cohort], day: Date, days: Int?) -> ReaderSet {
  claim every reader: Int {
    result.has(reader) == any cohort in cohorts { cohort.keeps_out(request, reader, day, days) }
  }

  var readers = ReaderSet.new()
  for cohort in cohorts {
    if cohort.span.is_too_close(request, day, days) { cohort.readers.add_to(edit readers) }
  }

  readers
}
