// Which day each of a season's tests gets.
import ./planner { make_plan }
import ./request { PastTest, Proposal, Request }
import ./samples { among, date, lasting, proposal, readers_in, request_for, weekly }
import ./summary { summarize }

// The starts are the five Mondays of March 2027, and readers rest for a week.
fn march(reader_count: Int, take proposals: List<Proposal>, seed: Int = 1) -> Request {
  weekly(5, request_for(reader_count, proposals, seed))
}

// The day of the month on which each test starts, or 0 if it's postponed.
fn first_days(request: Request) -> List<Int> {
  make_plan(request).tests.map(decision => {
    if decision is :started(started) and started.start is some(day) { Int(day.day) } else { 0 }
  })
}

fn week_of(id: Str, changes: Str, size: Int, priority: Int = 0) -> Proposal {
  lasting(7, proposal(id, changes, size, priority))
}

test "in order of priority, each test gets the earliest day with room, or is postponed" {
  proposals = List.filled_by(4, n => week_of("{n}", "subject", 4, priority: n))
  expect first_days(march(4, proposals)) == [0, 29, 15, 1]
  expect first_days(march(8, proposals)) == [15, 15, 1, 1]
}

test "readers get their whole rest between two tests, and no more" {
  (rest_days, second) = each((0, 8), (1, 15), (7, 15), (8, 22), (21, 29), (Int.max_value(), 0))
  request = march(2, [week_of("a", "subject", 2), week_of("b", "subject", 2)])
  expect first_days(Request { ..request, rest_days }) == [1, second]
}

test "harmless tests only share readers if they start on the same day" {
  first = week_of("a", "subject", 2)
  expect first_days(march(2, [first, lasting(3, proposal("b", "", 2))])) == [1, 1]
  expect first_days(march(2, [first, lasting(3, proposal("b", "", 2), "2027-03-02")])) == [1, 15]
}

test "a lesser test runs first only if its readers will have rested" {
  easter = lasting(7, proposal("easter", "offer", 2, priority: 9), not_before: "2027-03-15")
  expect first_days(march(2, [lasting(7, proposal("a", "subject", 2)), easter])) == [1, 15]
  expect first_days(march(2, [lasting(8, proposal("a", "subject", 2)), easter])) == [15, 15]
  expect first_days(march(2, [lasting(8, proposal("a", "offer", 2)), easter])) == [29, 15]
}

test "the history's rest is judged on each test's own first day" {
  var request = march(4, [week_of("all", "subject", 4), among([0, 1], week_of("two", "offer", 2))])
  request.history = [PastTest { id: "old", ended: date("2027-03-08"), readers: ["r3"] }]
  expect first_days(request) == [22, 1]
}

test "a booked test swaps its readers for one that starts on another day" {
  narrow = among([0, 1], lasting(7, proposal("narrow", "layout", 2), not_before: "2027-03-08"))
  request = march(6, [week_of("broad", "subject", 4), narrow], seed: each(0..10))
  expect first_days(request) == [1, 8]
  expect readers_in(make_plan(request).tests[0]) == ["r2", "r3", "r4", "r5"]
}

test "a test is given its dates, even if there are no later starts" {
  request = weekly(1, request_for(4, [week_of("short", "subject", 4)]))
  expect summarize(make_plan(request))
    == "short starts with 4 readers (A: 2, B: 2), from 2027-03-01 to 2027-03-07.\n"
}

test "a test can run until the last day that there is" {
  var request = march(2, [week_of("a", "subject", 2), lasting(1, proposal("b", "subject", 2))])
  request.later_starts = [date("9999-12-31")]
  expect summarize(make_plan(request)).contains("from 9999-12-31 to 9999-12-31.")
}
