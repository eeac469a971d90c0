import ./samples { booked, date, reader_id, request_for }

// The new tests start on 2027-03-15.
fn resting(rest_days: Int, history: [(Str, Str)]) -> List<Text> {
  var request = request_for(0, [])
  request.rest_days = rest_days
  for (reader, ended) in history {
    request.history.push(PastTest { id: "past", ended: date(ended), readers: [reader] })
  }

  holds_on(request, request.start).now.keys()
}

test "a reader gets the whole rest period, and no more" {
  expect resting(7, [("ann", "2027-03-07"), ("bob", "2027-03-08")]) == ["bob"]
}

test "with no rest period, a reader is free the day after a test ends" {
  expect resting(0, [("ann", "2027-03-14"), ("bob", "2027-03-15")]) == ["bob"]
}

test "a test that hasn't ended keeps its readers" {
  expect resting(0, [("ann", "9999-12-31")]) == ["ann"]
}

test "the latest test counts, wherever it is in the history" {
  expect resting(7, [("ann", "2027-03-10"), ("ann", "2026-01-01")]) == ["ann"]
  expect resting(7, [("ann", "2026-01-01"), ("ann", "2027-03-10")]) == ["ann"]
}

test "the rest period can be as long as you like" {
  expect resting(Int.max_value(), [("ann", "0001-01-01")]) == ["ann"]
}

test "a reader is held from their earliest test that still matters, wherever it is in the history" {
  var request = request_for(0, [])
  request.history = [
    booked("rested", "2027-03-01", "2027-03-07", [0]),
    booked("june", "2027-06-07", "2027-06-13", [0, 1, 2, 3]),
    booked("april", "2027-04-05", "2027-09-01", [1]),
    booked("running", "2027-03-10", "2027-03-20", [2]),
    booked("undated", none, "2027-12-01", [3]),
  ]
  if each(true, false) { request.history.reverse() }
  holds = holds_on(request, request.start)
  expect holds.now == Set.of([reader_id(2), reader_id(3)])
  expect (holds.later["r0"], holds.later["r1"]) == (date("2027-06-07"), date("2027-04-05"))
}
