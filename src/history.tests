// What a test in the history does to a new one, once it says when it starts. Each request
// starts on 2027-03-01, and readers rest for a week unless it says otherwise.
import ./builders {
  booked, date, dates, days_after, lasting, proposal, readers_in, request_for, summary_of, weekly,
}
import ./planner { make_plan }
import ./request { PastTest, Request }

fn summer_sale() -> PastTest {
  booked("summer-sale", "2027-06-07", "2027-06-13", [0, 1, 2, 3])
}

test "a short test in March can use the readers who are booked for June" {
  var request = weekly(2, request_for(4, [lasting(7, proposal("short", "subject", 4))]))
  request.history = [summer_sale()]
  expect summary_of(request)
    == ["short starts with 4 readers (A: 2, B: 2), from 2027-03-01 to 2027-03-07."]
}

test "with no rest period, a test can end the day before the entry starts" {
  var request = weekly(3, request_for(4, [
    lasting(7, proposal("week", "subject", 4)),
    lasting(8, proposal("eight-days", "layout", 2)),
  ]))
  request.history = [booked("spring-sale", "2027-03-08", "2027-03-14", [0, 1, 2, 3])]
  expect summary_of(Request { ..request, rest_days: 0 }) == [
    "week starts with 4 readers (A: 2, B: 2), from 2027-03-01 to 2027-03-07.",
    "eight-days starts with 2 readers (A: 1, B: 1), from 2027-03-15 to 2027-03-22. On 2027-03-08 it needs 2 readers, but its audience has 4, with 4 resting.",
  ]
}

test "readers get their whole rest before the entry starts, and no more" {
  (rest_days, started, resting) = each(
    (7, "2027-03-15", 0),
    (7, "2027-03-14", 4),
    (7, "2027-03-08", 4),
    (1, "2027-03-09", 0),
    (1, "2027-03-08", 4),
    (7, "9999-12-31", 0),
    (Int.max_value(), "9999-12-31", 4),
  )
  var request = weekly(1, request_for(4, [lasting(7, proposal("short", "subject", 4))]))
  request.history = [booked("sale", started, "9999-12-31", [0, 1, 2, 3])]
  told = make_plan(Request { ..request, rest_days }).tests[0].explanation()
  expect (told?.resting else 0) == resting
}

test "each entry is judged by itself, and resting depends on how long the test is" {
  var request = weekly(1, request_for(6, [
    lasting(7, proposal("everyone", "subject", 6)),
    lasting(42, proposal("long", "layout", 3)),
    lasting(7, proposal("short", "offer", 5)),
  ]))
  request.history = [
    booked("easter", "2027-04-05", "2027-04-11", [0, 1, 2, 3]),
    booked("winter", none, "2027-02-28", [0]),
  ]
  expect summary_of(request) == [
    "everyone is postponed. On 2027-03-01 it needs 6 readers, but its audience has 6, with 1 resting.",
    "long is postponed. On 2027-03-01 it needs 3 readers, but its audience has 6, with 4 resting.",
    "short starts with 5 readers (A: 3, B: 2), from 2027-03-01 to 2027-03-07.",
  ]
}

test "a short test moves onto booked readers for a long one, and the history isn't blamed" {
  var request = weekly(1, request_for(6, [
    lasting(7, proposal("short", "subject", 3, priority: 9)),
    lasting(120, proposal("long", "subject", 2, priority: 5)),
    lasting(7, proposal("emoji", "subject", 4)),
  ]))
  request.later_starts = dates("2027-03-15")
  request.history = [summer_sale()]
  expect readers_in(make_plan(request).tests[1]) == ["r4", "r5"]
  expect summary_of(request) == [
    "short starts with 3 readers (A: 2, B: 1), from 2027-03-01 to 2027-03-07.",
    "long starts with 2 readers (A: 1, B: 1), from 2027-03-01 to 2027-06-28.",
    "emoji starts with 4 readers (A: 2, B: 2), from 2027-03-15 to 2027-03-21. On 2027-03-01 it needs 4 readers, but could get 1, because short also changes subject and holds 3 of its audience.",
  ]
}

test "a test that isn't over in time waits until the entry's readers have rested" {
  var request = weekly(1, request_for(4, [lasting(28, proposal("month", "layout", 2))]))
  request.later_starts = dates("2027-03-22 2027-03-29 2027-04-05")
  request.history = [booked("one-day", "2027-03-28", "2027-03-28", [0, 1, 2])]
  expect summary_of(request) == [
    "month starts with 2 readers (A: 1, B: 1), from 2027-04-05 to 2027-05-02. On 2027-03-29 it needs 2 readers, but its audience has 4, with 3 resting.",
  ]
}

test "an entry that has begun, or doesn't say when it does, rules out its readers now" {
  var request = weekly(2, request_for(4, [lasting(7, proposal("short", "subject", 3))]))
  request.history = [
    booked("winter", "2027-02-22", "2027-02-28", [0, 1]),
    booked("summer-sale", none, "2027-06-13", [2]),
  ]
  expect summary_of(request) == [
    "short starts with 3 readers (A: 2, B: 1), from 2027-03-08 to 2027-03-14. On 2027-03-01 it needs 3 readers, but its audience has 4, with 3 resting.",
  ]
}

test "without later starts, a test has no last day" {
  var request = request_for(4, [proposal("short", "subject", 2)])
  request.start = date("2027-03-01")
  request.history = [booked("summer-sale", "2027-06-07", "2027-06-13", [0, 1, 2])]
  expect summary_of(request)
    == ["short is postponed. It needs 2 readers, but its audience has 4, with 3 resting."]
}

test "with daily starts, a test gets the first gap in the history that's long enough" {
  var request = weekly(1, request_for(4, [
    lasting(7, proposal("whole", "subject", 4)),
    lasting(7, proposal("pair", "subject", 2)),
  ]))
  request.history = [
    booked("first", "2027-03-01", "2027-03-07", [0, 1]),
    booked("easter", "2027-03-22", "2027-03-28", [0, 1, 2]),
    booked("may", "2027-05-03", "2027-05-09", [3]),
  ]
  request.later_starts = List.filled_by(60, n => days_after(request.start, n + 1))
  expect summary_of(request) == [
    "whole starts with 4 readers (A: 2, B: 2), from 2027-04-05 to 2027-04-11. On 2027-04-04 it needs 4 readers, but its audience has 4, with 3 resting.",
    "pair starts with 2 readers (A: 1, B: 1), from 2027-03-01 to 2027-03-07.",
  ]
}
