import ./builders { booked, proposal, request_for, summary_of }
import ./planner { make_plan }

test "each test gets a line that says what happened to it" {
  var request = request_for(8, [
    proposal("a", "subject offer", 5),
    proposal("b", "subject", 2),
    proposal("huge", "layout", 9),
    proposal("all", "layout", 8),
    proposal("late", "offer subject", 6),
  ])
  request.history = [booked("old", none, "2027-03-14", [0])]
  expect summary_of(request) == [
    "a starts with 5 readers (A: 3, B: 2).",
    "b starts with 2 readers (A: 1, B: 1).",
    "huge is postponed. It needs 9 readers, but its audience has only 8.",
    "all is postponed. It needs 8 readers, but its audience has 8, with 1 resting.",
    "late is postponed. It needs 6 readers, but could get 0, because a also changes subject and offer and holds 5 of its audience, and b also changes subject and holds 2 of its audience.",
  ]
}

test "a name can't add a line or an escape code" {
  summary = summarize(make_plan(request_for(2, [proposal("a\nb\u{1b}", "subject", 2)])))
  expect summary.lines().size == 1 and not summary.contains("\u{1b}")
}
