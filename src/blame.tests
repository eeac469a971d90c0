// Which tests are named when another is postponed.
import ./planner { make_plan }
import ./request { Proposal }
import ./samples { living_in, proposal, three_countries }
import ./summary { summarize }

fn summary_of(take proposals: List<Proposal>) -> Text {
  summarize(make_plan(three_countries(proposals)))
}

test "a rival that could sit wholly outside the audience isn't blamed" {
  summary = summary_of([
    living_in("DE", proposal("german", "layout", 100)),
    proposal("coupon", "offer", 100),
    living_in("GB DE", proposal("europe", "layout offer", 200)),
  ])
  expect summary.lines() == [
    "german starts with 100 readers (A: 50, B: 50).",
    "coupon starts with 100 readers (A: 50, B: 50).",
    "europe is postponed. It needs 200 readers, but could get 100, because german also changes layout and holds 100 of its audience.",
  ]
}

test "a rival that could move onto a blamed test's readers isn't blamed" {
  summary = summary_of([
    living_in("US GB", proposal("english", "subject", 200)),
    living_in("US DE", proposal("emoji", "subject", 40)),
    living_in("GB DE", proposal("europe", "subject", 200)),
  ])
  expect summary.lines() == [
    "english starts with 200 readers (A: 100, B: 100).",
    "emoji starts with 40 readers (A: 20, B: 20).",
    "europe is postponed. It needs 200 readers, but could get 60, because english also changes subject and holds 100 of its audience.",
  ]
}

test "a postponed test isn't blamed, though it would take the room first" {
  summary = summary_of([
    proposal("first", "subject", 200),
    proposal("second", "subject", 200),
    proposal("third", "subject", 200),
  ])
  expect summary.lines() == [
    "first starts with 200 readers (A: 100, B: 100).",
    "second is postponed. It needs 200 readers, but could get 100, because first also changes subject and holds 200 of its audience.",
    "third is postponed. It needs 200 readers, but could get 100, because first also changes subject and holds 200 of its audience.",
  ]
}
