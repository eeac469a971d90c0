import ./request { PastTest }
import ./samples { date, request_for }

// The new tests start on 2027-03-15.
fn resting(rest_days: Int, history: [(Str, Str)]) -> List<Text> {
  var request = request_for(0, [])
  request.rest_days = rest_days
  for (reader, ended) in history {
    request.history.push(PastTest { id: "past", ended: date(ended), readers: [reader] })
  }

  resting_readers(request, request.start).keys()
}

test "a reader gets the whole rest period, and no more" {
  expect resting(7, [("ann", "2027-03-07"), ("bob", "2027-03-08")]) == ["bob"]
}

test "with no rest period, a reader is free the day after a test ends" {
  expect resting(0, [("ann", "2027-03-14"), ("bob", "2027-03-15")]) == ["bob"]
}

test "a test that hasn't ended keeps its readers" {
  expect resting(0, [("ann", "9999-12-31")]) == ["ann"]
}

test "the latest test counts, wherever it is in the history" {
  expect resting(7, [("ann", "2027-03-10"), ("ann", "2026-01-01")]) == ["ann"]
  expect resting(7, [("ann", "2026-01-01"), ("ann", "2027-03-10")]) == ["ann"]
}

test "the rest period can be as long as you like" {
  expect resting(Int.max_value(), [("ann", "0001-01-01")]) == ["ann"]
}
