// Rounds in which there's only room if harmless tests share the readers that they have in common.
import random
import ./builders {
  booked_by_id, living_in, proposal, readers_in, request_by_country, summary_of, three_countries,
}
import ./planner { make_plan }
import ./request { Proposal }

fn emoji() -> Proposal { living_in("US GB", proposal("emoji", "subject", 100)) }
fn coupon(size: Int = 100) -> Proposal { living_in("US DE", proposal("coupon", "offer", size)) }
fn relaunch(size: Int) -> Proposal { proposal("relaunch", "subject offer", size) }

test "two harmless tests share a country, so that a rival of both can start" {
  expect summary_of(three_countries([emoji(), coupon(), relaunch(180)])) == [
    "emoji starts with 100 readers (A: 50, B: 50).",
    "coupon starts with 100 readers (A: 50, B: 50).",
    "relaunch starts with 180 readers (A: 90, B: 90).",
  ]
}

test "the room is found to the last reader" {
  request = three_countries([emoji(), coupon(), relaunch(200)], seed: 2)
  expect summary_of(request) == [
    "emoji starts with 100 readers (A: 50, B: 50).",
    "coupon starts with 100 readers (A: 50, B: 50).",
    "relaunch starts with 200 readers (A: 100, B: 100).",
  ]
}

test "a test that still doesn't fit is told the most that it could have" {
  expect summary_of(three_countries([emoji(), coupon(90), relaunch(220)])) == [
    "emoji starts with 100 readers (A: 50, B: 50).",
    "coupon starts with 90 readers (A: 45, B: 45).",
    "relaunch is postponed. It needs 220 readers, but could get 200, because emoji also changes subject and holds 100 of its audience, and coupon also changes offer and holds 90 of its audience.",
  ]
}

test "the room is found when the test with two parts comes first" {
  var request = three_countries([relaunch(180), emoji(), coupon()], seed: 3)
  readers = List.filled_by(10, n => "us{n + 1}")
  request.history = [booked_by_id("winter-sale", none, "2027-03-10", readers)]
  expect summary_of(request) == [
    "relaunch starts with 180 readers (A: 90, B: 90).",
    "emoji starts with 100 readers (A: 50, B: 50).",
    "coupon starts with 100 readers (A: 50, B: 50).",
  ]
}

test "the room is found when three tests have to share, and another is in the round" {
  request = request_by_country(
    [("US", 100), ("GB", 100), ("DE", 100), ("FR", 100)],
    [
      emoji(),
      coupon(),
      living_in("US FR", proposal("one-column", "layout", 100)),
      proposal("first-name", "sender", 400),
      proposal("relaunch", "subject offer layout", 280),
    ],
  )
  expect summary_of(request) == [
    "emoji starts with 100 readers (A: 50, B: 50).",
    "coupon starts with 100 readers (A: 50, B: 50).",
    "one-column starts with 100 readers (A: 50, B: 50).",
    "first-name starts with 400 readers (A: 200, B: 200).",
    "relaunch starts with 280 readers (A: 140, B: 140).",
  ]
}

test "the room is found among many other proposals, in any order" {
  seed = each(0..50)
  parts: List<Text> = ["subject", "offer", "layout", "sender", "subject offer", "layout offer"]
  var proposals = List.filled_by(12, n => proposal("small-{n}", parts[n % parts.size], 2))
  proposals.append([emoji(), coupon(), relaunch(180), proposal("huge", "subject", 301)])
  var rng = random.new(seed)
  rng.shuffle(edit proposals)
  plan = make_plan(three_countries(proposals, seed))
  expect plan.tests.count(decision => decision is :started(_)) == proposals.size - 1
}

test "a test is drawn from its whole audience unless a test that starts needs the room" {
  seed = each(0..5)
  alone = make_plan(three_countries([emoji()], seed)).tests[0]
  expect 35 <= readers_in(alone).count(reader => reader.starts_with("us")) <= 65

  // One fits without sharing, and the other doesn't fit even with it.
  request = three_countries([emoji(), coupon(), relaunch(each(120, 201))], seed)
  expect make_plan(request).tests[0] == alone
}
