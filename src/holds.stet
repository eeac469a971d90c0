// The history in readers' numbers. Its ids are looked up just once, so that it's quick to ask about
// any number of days and tests. Here, `order` has each reader's index among the subscribers.
import time { Date }
import ./reader_set { ReaderSet }
import ./request { PastTest, Request }
import ./rest
import ./season

// The readers of all the history's tests that have the same dates.
pub type Hold { started: Date?, ended: Date, readers: Readers }

// A set takes a bit for every subscriber, which is too much for each of many small tests.
type Readers = few(List<Size>) | many(ReaderSet)

spec fn Readers.has(self, reader: Int) -> Bool {
  match self {
    :few(list) => any n in list { n == reader }
    :many(set) => set.has(reader)
  }
}

spec fn Hold.keeps_out(self, request: Request, reader: Int, day: Date, days: Int?) -> Bool {
  @readers.has(reader) and rest.is_too_close(request, @started, @ended, day, days)
}

pub spec fn is_resting(
  request: Request,
  order: [Size],
  reader: Int,
  day: Date,
  days: Int?,
) -> Bool {
  0 <= reader < order.size
    and order[reader] < request.subscribers.size
    and rest.is_resting(request, request.subscribers[order[reader]].id, day, days)
}

pub spec fn are_holds(request: Request, order: [Size], holds: [Hold]) -> Bool {
  opaque

  every day: Date {
    if season.is_start(request, day) {
      every reader: Int {
        every days: Int? {
          is_resting(request, order, reader, day, days)
            == any hold in holds { hold.keeps_out(request, reader, day, days) }
        }
      }
    }
  }
}

// The order has different subscribers, with different ids.
spec fn is_order(request: Request, order: [Size]) -> Bool {
  request.subscribers.all_distinct(subscriber => subscriber.id)
    and order.all_distinct(index => index)
    and every index in order { index < request.subscribers.size }
}

pub fn holds_of(request: Request, order: [Size]) -> List<Hold> {
  proved require is_order(request, order), season.has_rising_starts(request)
  claim are_holds(request, order, result)

  by_dates = readers_by_dates(request, order)
  holds = by_dates.map(((started, ended), readers) => {
    Hold { started, ended, readers: pack(readers, order.size) }
  })

  prove every dates, readers in by_dates {
    any hold in holds {
      (hold.started, hold.ended) == dates and every reader in readers { hold.readers.has(reader) }
    }
  }

  prove every past in request.history {
    every reader, index in order {
      if is_recent(request, past) and past.readers.has(request.subscribers[index].id) {
        by_dates.get((past.started, past.ended)) is some(readers) and readers.has(reader)
      }
    }
  }

  prove every day: Date {
    if season.is_start(request, day) { request.start <= day }
  }

  holds
}

// Leaves out the tests whose readers have rested by the first start.
fn readers_by_dates(request: Request, order: [Size]) -> Map<(Date?, Date), List<Size>> {
  proved require is_order(request, order)
  claim are_by_dates(request, order, request.history, result)

  var by_dates = Map<(Date?, Date), List<Size>>()
  if not request.history.any(past => is_recent(request, past)) { return by_dates }

  number_of = numbers_by_id(request, order)
  for at, past in request.history {
    invariant are_by_dates(request, order, request.history[..at], by_dates)

    if not is_recent(request, past) { continue }
    readers = past.readers.filter_map(id => number_of.get(id))
    by_dates.get_or_insert((past.started, past.ended), []).append(readers)
  }

  by_dates
}

fn numbers_by_id(request: Request, order: [Size]) -> Map<Text, Size> {
  proved require is_order(request, order)
  claim every id: Text {
    every reader: Size {
      (result.get(id) == reader)
        == (reader < order.size and request.subscribers[order[reader]].id == id)
    }
  }

  var number_of = Map<Text, Size>()
  for at, index in order { number_of[request.subscribers[index].id] = at }

  number_of
}

fn is_recent(request: Request, past: PastTest) -> Bool {
  rest.is_resting_after(request, past.ended, request.start)
}

spec fn are_by_dates(
  request: Request,
  order: [Size],
  history: [PastTest],
  by_dates: Map<(Date?, Date), List<Size>>,
) -> Bool {
  every dates: (Date?, Date) {
    every reader: Size {
      (by_dates.get(dates) is some(readers) and readers.has(reader))
        == (reader < order.size
          and order[reader] < request.subscribers.size
          and any past in history {
            is_recent(request, past)
              and (past.started, past.ended) == dates
              and past.readers.has(request.subscribers[order[reader]].id)
          })
    }
  }
}

fn pack(readers: [Size], reader_count: Size) -> Readers {
  claim every reader: Int {
    result.has(reader) == any n in readers { n == reader }
  }

  if readers.size < reader_count / 64 { return :few(copy readers) }
  var set = ReaderSet.new()
  add_each(readers, edit set)
  :many(set)
}

fn Readers.add_to(self, edit set: ReaderSet) {
  claim every reader: Int { set.has(reader) == ((old set).has(reader) or @has(reader)) }

  match self {
    :few(list) => add_each(list, edit set)
    :many(readers) => set.add_all(readers)
  }
}

fn add_each(readers: [Size], edit set: ReaderSet) {
  claim every reader: Int {
    set.has(reader) == ((old set).has(reader) or any n in readers { n == reader })
  }

  for added in readers { set.add(added) }
}

// The readers whom the history rules out for a test that starts on `day` and runs for `days`.
pub fn resting(request: Request, holds: [Hold], day: Date, days: Int?) -> ReaderSet {
  claim every reader: Int {
    result.has(reader) == any hold in holds { hold.keeps_out(request, reader, day, days) }
  }

  var ruled_out = ReaderSet.new()
  for hold in holds {
    if rest.is_too_close(request, hold.started, hold.ended, day, days) {
      hold.readers.add_to(edit ruled_out)
    }
  }

  ruled_out
}
