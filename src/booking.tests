// Which day each of a season's tests gets, and what it's told about those that it missed.
// Unless a test says otherwise, the starts are the Mondays of March 2027, and readers rest for a
// week.
import ./builders {
  among, booked, dates, lasting, living_in, proposal, readers_in, request_by_country, request_for,
  summary_of, weekly,
}
import ./planner { make_plan }
import ./request { Proposal, Request }
import ./summary { summarize }

// The day of the month on which each test starts, or 0 if it's postponed.
fn first_days(request: Request) -> List<Int> {
  make_plan(request).tests.map(decision => {
    if decision is :started(started) and started.start is some(day) { Int(day.day) } else { 0 }
  })
}

fn week_of(id: Str, changes: Str, size: Int, priority: Int = 0) -> Proposal {
  lasting(7, proposal(id, changes, size, priority))
}

test "in order of priority, each test gets the earliest day with room, or is postponed" {
  proposals = List.filled_by(4, n => week_of("{n}", "subject", 4, priority: n))
  expect first_days(weekly(5, request_for(4, proposals))) == [0, 29, 15, 1]
  expect first_days(weekly(5, request_for(8, proposals))) == [15, 15, 1, 1]
}

test "readers get their whole rest between two tests, and no more" {
  (rest_days, second) = each((0, 8), (1, 15), (7, 15), (8, 22), (21, 29), (Int.max_value(), 0))
  request = weekly(5, request_for(2, [week_of("a", "subject", 2), week_of("b", "subject", 2)]))
  expect first_days(Request { ..request, rest_days }) == [1, second]
}

test "harmless tests only share readers if they start on the same day" {
  first = week_of("a", "subject", 2)
  expect first_days(weekly(5, request_for(2, [first, lasting(3, proposal("b", "", 2))]))) == [1, 1]
  expect first_days(weekly(5, request_for(2, [
    first,
    lasting(3, proposal("b", "", 2), "2027-03-02"),
  ]))) == [1, 15]
}

test "a lesser test runs first only if its readers will have rested" {
  easter = lasting(7, proposal("easter", "offer", 2, priority: 9), not_before: "2027-03-15")
  expect first_days(weekly(5, request_for(2, [lasting(7, proposal("a", "subject", 2)), easter])))
    == [1, 15]
  expect first_days(weekly(5, request_for(2, [lasting(8, proposal("a", "subject", 2)), easter])))
    == [15, 15]
  expect first_days(weekly(5, request_for(2, [lasting(8, proposal("a", "offer", 2)), easter])))
    == [29, 15]
}

test "the history's rest is judged on each test's own first day" {
  var request = weekly(5, request_for(4, [
    week_of("all", "subject", 4),
    among([0, 1], week_of("two", "offer", 2)),
  ]))
  request.history = [booked("old", none, "2027-03-08", [3])]
  expect first_days(request) == [22, 1]
}

test "a booked test swaps its readers for one that starts on another day" {
  narrow = among([0, 1], lasting(7, proposal("narrow", "layout", 2), not_before: "2027-03-08"))
  request = weekly(5, request_for(6, [week_of("broad", "subject", 4), narrow], seed: each(0..10)))
  expect first_days(request) == [1, 8]
  expect readers_in(make_plan(request).tests[0]) == ["r2", "r3", "r4", "r5"]
}

test "a test is given its dates, even if there are no later starts" {
  request = weekly(1, request_for(4, [week_of("short", "subject", 4)]))
  expect summarize(make_plan(request))
    == "short starts with 4 readers (A: 2, B: 2), from 2027-03-01 to 2027-03-07.\n"
}

test "a test can run until the last day that there is" {
  var request =
    weekly(5, request_for(2, [week_of("a", "subject", 2), lasting(1, proposal("b", "subject", 2))]))
  request.later_starts = dates("9999-12-31")
  expect summarize(make_plan(request)).contains("from 9999-12-31 to 9999-12-31.")
}

test "a test is told about the latest day that it missed" {
  request = weekly(5, request_for(6, [
    week_of("short", "subject", 4),
    week_of("emoji", "subject", 4),
    lasting(3, proposal("wide", "layout", 6)),
    week_of("win-back", "offer", 9),
  ]))
  expect summary_of(request) == [
    "short starts with 4 readers (A: 2, B: 2), from 2027-03-01 to 2027-03-07.",
    "emoji starts with 4 readers (A: 2, B: 2), from 2027-03-15 to 2027-03-21. On 2027-03-08 it needs 4 readers, but could get 2, because short runs from 2027-03-01 to 2027-03-07 and holds 4 of its audience.",
    "wide starts with 6 readers (A: 3, B: 3), from 2027-03-01 to 2027-03-03.",
    "win-back is postponed. On 2027-03-29 it needs 9 readers, but its audience has only 6.",
  ]
}

test "a later test can be blamed, and isn't said to hold those whom the history rules out" {
  var request =
    weekly(5, request_for(4, [week_of("emoji", "subject", 2), week_of("renewal", "offer", 4, 9)]))
  request.history = [booked("winter", none, "2027-02-28", [0, 1])]
  expect summary_of(request) == [
    "emoji starts with 2 readers (A: 1, B: 1), from 2027-03-08 to 2027-03-14. On 2027-03-01 it needs 2 readers, but could get 0, because renewal runs from 2027-03-08 to 2027-03-14 and holds 2 of its audience.",
    "renewal starts with 4 readers (A: 2, B: 2), from 2027-03-08 to 2027-03-14. On 2027-03-01 it needs 4 readers, but its audience has 4, with 2 resting.",
  ]
}

test "only the days that suit a test count as missed" {
  request = weekly(5, request_for(4, [
    lasting(7, proposal("easter", "offer", 4, priority: 9), not_before: "2027-03-15"),
    week_of("week", "offer", 2),
    lasting(8, proposal("longer", "offer", 2)),
    lasting(8, proposal("soon", "offer", 2), end_by: "2027-03-22"),
  ]))
  expect summary_of(request) == [
    "easter starts with 4 readers (A: 2, B: 2), from 2027-03-15 to 2027-03-21.",
    "week starts with 2 readers (A: 1, B: 1), from 2027-03-01 to 2027-03-07.",
    "longer starts with 2 readers (A: 1, B: 1), from 2027-03-29 to 2027-04-05. On 2027-03-22 it needs 2 readers, but could get 0, because easter runs from 2027-03-15 to 2027-03-21 and holds 4 of its audience.",
    "soon is postponed. On 2027-03-15 it needs 2 readers, but could get 0, because easter also changes offer and holds 4 of its audience.",
  ]
}

test "a harmless test of another day can be blamed" {
  request = weekly(
    5,
    request_by_country(
      [("DE", 2), ("US", 4)],
      [
        lasting(14, proposal("broad", "subject", 4, priority: 2)),
        living_in("DE", lasting(7, proposal("german", "layout", 2), not_before: "2027-03-02")),
        living_in("US", lasting(1, proposal("flash", "offer", 3), "2027-03-15", "2027-03-15")),
      ],
    ),
  )
  expect summary_of(request) == [
    "broad starts with 4 readers (A: 2, B: 2), from 2027-03-01 to 2027-03-14.",
    "german starts with 2 readers (A: 1, B: 1), from 2027-03-08 to 2027-03-14.",
    "flash is postponed. On 2027-03-15 it needs 3 readers, but could get 0, because broad runs from 2027-03-01 to 2027-03-14 and holds 4 of its audience.",
  ]
}

test "tests of the same day and of another can be blamed together" {
  var request = weekly(
    1,
    request_by_country(
      [("DE", 3), ("US", 2)],
      [
        living_in("DE", lasting(1, proposal("short", "subject", 3))),
        living_in("DE", lasting(3, proposal("wide", "layout", 3))),
        living_in("US", lasting(1, proposal("coupon", "offer", 2), not_before: "2027-03-03")),
        lasting(1, proposal("sale", "offer", 5), not_before: "2027-03-02", end_by: "2027-03-03"),
        lasting(1, proposal("emoji", "subject", 5)),
      ],
    ),
  )
  request.later_starts = dates("2027-03-02 2027-03-03 2027-03-04")
  request.rest_days = 0
  expect summary_of(request) == [
    "short starts with 3 readers (A: 2, B: 1), from 2027-03-01 to 2027-03-01.",
    "wide starts with 3 readers (A: 2, B: 1), from 2027-03-01 to 2027-03-03.",
    "coupon starts with 2 readers (A: 1, B: 1), from 2027-03-03 to 2027-03-03.",
    "sale is postponed. On 2027-03-03 it needs 5 readers, but could get 0, because wide runs from 2027-03-01 to 2027-03-03 and holds 3 of its audience, and coupon also changes offer and holds 2 of its audience.",
    "emoji starts with 5 readers (A: 3, B: 2), from 2027-03-04 to 2027-03-04. On 2027-03-03 it needs 5 readers, but could get 2, because wide runs from 2027-03-01 to 2027-03-03 and holds 3 of its audience.",
  ]
}

// Reader n is of country n % 4, and has n / 4 % 5 points.
fn aimed_at(countries: [Int], least_points: Int, take proposed: Proposal) -> Proposal {
  readers = List.filled_by(2000, n => n)
  among(readers.filter(n => countries.has(n % 4) and n / 4 % 5 >= least_points), proposed)
}

// This is README.md's example of a limit. If the search learns to find this room, change both.
test "the search can miss by a test's whole size, where another order starts every test" {
  var request = weekly(2, request_for(2000, [
    aimed_at([0, 1, 3], 0, week_of("a", "layout offer", 750)),
    aimed_at([0, 1, 2, 3], 1, week_of("b", "subject layout", 240)),
    aimed_at([0, 1], 3, week_of("c", "offer", 160)),
    lasting(7, proposal("d", "offer subject", 900), not_before: "2027-03-08"),
    aimed_at([0, 1, 2, 3], 2, lasting(21, proposal("e", "subject", 600))),
    aimed_at([1, 2, 3], 3, lasting(7, proposal("f", "offer", 90), not_before: "2027-03-08")),
  ]))
  expect first_days(request) == [1, 1, 1, 8, 1, 0]
  expect summary_of(request)[5].contains("it needs 90 readers, but could get 0")

  request.proposals.swap(4, 5)
  expect first_days(request) == [1, 1, 1, 8, 8, 1]
}
