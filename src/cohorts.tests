import ./builders { booked, booked_by_id, request_for }

// The ids of those who can't join a test of this length on the request's first day.
fn kept_out(request: Request, days: Int?) -> List<Text> {
  indexes = List<Size>.filled_by(request.subscribers.size, index => index)
  readers = ruled_out(request, cohorts_of(request, indexes), request.start, days)
  readers.list().map(reader => request.subscribers[reader].id)
}

// The new tests start on 2027-03-15.
fn resting_after(rest_days: Int, history: [(Str, Str)]) -> List<Text> {
  var request = request_for(2, [])
  request.rest_days = rest_days
  for (reader, ended) in history {
    request.history.push(booked_by_id("past", none, ended, [reader]))
  }

  kept_out(request, none)
}

test "a reader gets the whole rest period, and no more" {
  expect resting_after(7, [("r0", "2027-03-07"), ("r1", "2027-03-08")]) == ["r1"]
}

test "with no rest period, a reader is free the day after a test ends" {
  expect resting_after(0, [("r0", "2027-03-14"), ("r1", "2027-03-15")]) == ["r1"]
}

test "a test that hasn't ended keeps its readers" {
  expect resting_after(0, [("r0", "9999-12-31")]) == ["r0"]
}

test "the latest test counts, wherever it is in the history" {
  expect resting_after(7, [("r0", "2027-03-10"), ("r0", "2026-01-01")]) == ["r0"]
  expect resting_after(7, [("r0", "2026-01-01"), ("r0", "2027-03-10")]) == ["r0"]
}

test "the rest period can be as long as you like" {
  expect resting_after(Int.max_value(), [("r0", "0001-01-01")]) == ["r0"]
}

test "a reader is ruled out by their earliest test that still matters, wherever it is in the history" {
  // On the longer list, these few readers aren't kept in sets.
  var request = request_for(each(4, 1000), [])
  request.history = [
    booked("rested", "2027-03-01", "2027-03-07", [0]),
    booked("june", "2027-06-07", "2027-06-13", [0, 1, 2, 3]),
    booked("april", "2027-04-05", "2027-09-01", [1]),
    booked("running", "2027-03-10", "2027-03-20", [2]),
    booked("undated", none, "2027-12-01", [3]),
  ]
  if each(true, false) { request.history.reverse() }

  // With its week's rest, a test of 14 days is just clear of April 5, and one of 77 of June 7.
  for days in [1, 14] { expect kept_out(request, days) == ["r2", "r3"] }
  for days in [15, 77] { expect kept_out(request, days) == ["r1", "r2", "r3"] }
  expect kept_out(request, 78) == ["r0", "r1", "r2", "r3"]
}

test "tests with the same dates all rule out their readers, and other ids are ignored" {
  var request = request_for(each(4, 1000), [])
  request.history = [
    booked("subject", "2027-03-08", "2027-03-14", [0, 1]),
    booked("layout", "2027-03-08", "2027-03-14", [1, 3, 1000]),
  ]
  expect kept_out(request, 7) == ["r0", "r1", "r3"]
}
