// Which tests are named when another is postponed.
import random
import ./builders { among, living_in, proposal, request_for, summary_of, three_countries }
import ./plan { Plan }
import ./planner { make_plan }
import ./request { Proposal, Request }

// Does what an editor would do with each postponement: withdraws tests, and plans the round again.
pub fn expect_right_blame(request: Request) {
  plan = make_plan(request)
  for test, decision in plan.tests {
    :postponed(postponed) = decision else continue
    if postponed.reason is not :competition { continue }

    round = round_of(request, plan, test)
    blamed = postponed.blocked_by.map(blocker => blocker.id)
    expect all_start_without(round, blamed)
    for staying in blamed {
      expect not all_start_without(round, blamed.filter(id => id != staying))
    }

    expect postponed.blocked_by.map(blocker => -blocker.held).is_sorted()
  }
}

// The postponed test, and the started ones that outrank it.
fn round_of(request: Request, plan: Plan, test: Int) -> Request {
  var proposals = List<Proposal>()
  for other, proposed in request.proposals {
    is_ahead = (-proposed.priority, other) < (-request.proposals[test].priority, test)
    if other == test or (is_ahead and plan.tests[other] is :started(_)) { proposals.push(proposed) }
  }

  Request { ..request, proposals }
}

fn waiting_without(request: Request, withdrawn: [Text]) -> Set<Text> {
  proposals = request.proposals.filter(proposed => not withdrawn.has(proposed.id))
  Set.of(make_plan(Request { ..request, proposals }).tests.filter_map(decision => {
    if decision is :postponed(postponed) { postponed.id } else { none }
  }))
}

fn all_start_without(request: Request, withdrawn: [Text]) -> Bool {
  waiting_without(request, withdrawn).is_empty()
}

test "a rival that could sit wholly outside the audience isn't blamed" {
  summary = summary_of(three_countries([
    living_in("DE", proposal("german", "layout", 100)),
    proposal("coupon", "offer", 100),
    living_in("GB DE", proposal("europe", "layout offer", 200)),
  ]))
  expect summary == [
    "german starts with 100 readers (A: 50, B: 50).",
    "coupon starts with 100 readers (A: 50, B: 50).",
    "europe is postponed. It needs 200 readers, but could get 100, because german also changes layout and holds 100 of its audience.",
  ]
}

test "a rival that could move onto a blamed test's readers isn't blamed" {
  summary = summary_of(three_countries([
    living_in("US GB", proposal("english", "subject", 200)),
    living_in("US DE", proposal("emoji", "subject", 40)),
    living_in("GB DE", proposal("europe", "subject", 200)),
  ]))
  expect summary == [
    "english starts with 200 readers (A: 100, B: 100).",
    "emoji starts with 40 readers (A: 20, B: 20).",
    "europe is postponed. It needs 200 readers, but could get 60, because english also changes subject and holds 100 of its audience.",
  ]
}

test "a postponed test isn't blamed, though it would take the room first" {
  summary = summary_of(three_countries([
    proposal("first", "subject", 200),
    proposal("second", "subject", 200),
    proposal("third", "subject", 200),
  ]))
  expect summary == [
    "first starts with 200 readers (A: 100, B: 100).",
    "second is postponed. It needs 200 readers, but could get 100, because first also changes subject and holds 200 of its audience.",
    "third is postponed. It needs 200 readers, but could get 100, because first also changes subject and holds 200 of its audience.",
  ]
}

test "a blamed rival is only said to hold the readers that it can't give up" {
  summary = summary_of(three_countries([
    living_in("DE", proposal("german", "layout", 100)),
    proposal("coupon", "offer", 120),
    living_in("GB DE", proposal("europe", "layout offer", 200)),
  ]))
  expect summary[2]
    == "europe is postponed. It needs 200 readers, but could get 100, because german also changes layout and holds 100 of its audience, and coupon also changes offer and holds 20 of its audience."
}

// A test that needs one of these readers.
fn one_of(readers: [Int], id: Str, changes: Str) -> Proposal {
  Proposal { ..among(readers, proposal(id, changes, 1)), groups: ["all"] }
}

// These five all start. But without `pin`, the search goes another way, and can't seat `fragile`.
fn fragile_round(take late: Proposal) -> Request {
  request_for(5, [
    one_of([2, 4], "a", "offer sender"),
    one_of([3, 4], "b", "layout"),
    one_of([2, 3], "c", "offer layout"),
    one_of([2], "pin", "offer subject"),
    one_of([2, 4], "fragile", "sender layout"),
    late,
  ])
}

test "a rival isn't excused if a started test would then lose its place" {
  request = fragile_round(one_of([2], "late", "layout subject"))
  expect summary_of(request)[5]
    == "late is postponed. It needs 1 reader, but could get 0, because fragile also changes layout and holds 1 of its audience, and pin also changes subject and holds 1 of its audience."
  expect_right_blame(request)

  // Withdrawing just `pin` would start the late test, but in place of `fragile`.
  proposals = request.proposals.filter(proposed => proposed.id != "pin")
  expect make_plan(Request { ..request, proposals }).tests.map(decision => decision is :started(_))
    == [true, true, true, false, true]
}

test "a test's only rival is blamed, even if the search would then miss another test's place" {
  request = fragile_round(one_of([2], "late", "subject"))
  expect summary_of(request)[5]
    == "late is postponed. It needs 1 reader, but could get 0, because pin also changes subject and holds 1 of its audience."
}

test "a bystander isn't blamed just because the search would miss another test's place" {
  var request = fragile_round(one_of([2], "late", "subject"))
  request.proposals.insert(0, one_of([0], "bystander", "subject"))
  expect summary_of(request)[6]
    == "late is postponed. It needs 1 reader, but could get 0, because pin also changes subject and holds 1 of its audience."
}

test "where the search misses, each blamed test is still worth withdrawing" {
  set_time_limit(120s)
  parts: List<Text> = ["subject", "subject", "subject layout", "subject offer", "sender"]
  var misses = 0
  for seed in 0..3000 {
    var rng = random.new(seed), request = fragile_round(one_of([2], "late", "subject"))
    for n in 0..rng.between(1, 3) {
      audience = rng.sample([0, 1, 2, 3, 4], rng.between(1, 3))
      extra = one_of(audience, "extra-{n}", parts[rng.below(parts.size)])
      request.proposals.insert(rng.below(request.proposals.size), extra)
    }

    plan = make_plan(request)
    for test, decision in plan.tests {
      :postponed(postponed) = decision else continue
      round = round_of(request, plan, test)
      blamed = postponed.blocked_by.map(blocker => blocker.id)
      rivals = round.proposals.filter(other => other.conflicts_with(request.proposals[test]))
      all_rivals = rivals.map(rival => rival.id).filter(id => id != postponed.id)

      // Withdrawing the blamed tests does as well as withdrawing every rival, and fewer do worse.
      waiting = waiting_without(round, blamed)
      expect not waiting.has(postponed.id)
      expect waiting_without(round, all_rivals).has_all(waiting)
      for staying in blamed {
        expect not waiting.has_all(waiting_without(round, blamed.filter(id => id != staying)))
      }

      misses += Int(not waiting.is_empty())
    }
  }

  expect misses >= 100
}
