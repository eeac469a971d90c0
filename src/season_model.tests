// Compares the planner with an exhaustive search on small seasons.
import random
import ./exhaustive { Past, Wish, World }
import ./planner { make_plan }

const reader_count = 6
const parts: List<Text> = ["", "subject", "subject", "layout", "subject layout", "layout offer"]

// If it's `dated`, its history also has tests that say when they start, and most haven't begun.
fn random_season(seed: Int, test_count: Int, dated: Bool) -> World {
  var rng = random.new(seed), starts: List<Int> = [0]
  for _ in 0..rng.below(5) { starts.push(starts[starts.size - 1] + rng.between(1, 4)) }
  everyone = (1 << reader_count) - 1
  wishes = List.filled_by(test_count, _ => {
    days = rng.between(1, 5)
    suitable = starts[rng.below(starts.size)]
    Wish {
      parts: parts[rng.below(parts.size)],
      size: rng.between(1, 4),
      priority: rng.below(3),
      audience: rng.between(0, everyone) | rng.between(0, everyone),
      days,
      from: if rng.chance(0.4) { suitable - rng.below(3) } else { none },
      until: if rng.chance(0.3) { suitable + days - 1 + rng.below(3) } else { none },
    }
  })

  var history = List.filled_by(rng.below(3), _ => Past {
    ended: rng.between(-4, 6),
    readers: rng.between(0, everyone) & rng.between(0, everyone),
  })

  rest_days = rng.below(4)
  for _ in 0..if dated { rng.between(1, 3) } else { 0 } {
    started = rng.between(-3, 18)
    readers = rng.between(0, everyone)
    past = Past { started, ended: started + rng.below(4), readers }
    history.insert(rng.below(history.size + 1), past)
  }

  World { reader_count, later_starts: copy starts[1..], rest_days, history, wishes }
}

test "of three proposals, each gets the earliest suitable day that has room" {
  set_time_limit(120s)
  dated = each(false, true)
  for seed in 0..10_000 {
    expect not random_season(seed, 3, dated).has_needless_wait(seed)
  }
}

test "of four to seven proposals, under 1 in 500 tight seasons has a needless wait" {
  set_time_limit(120s)
  dated = each(false, true)
  var misses = 0
  for seed in 0..6000 {
    misses += Int(random_season(seed, 4 + seed % 4, dated).has_needless_wait(seed))
  }

  expect misses < 12
}

test "each test runs on suitable days, with rested readers whom no rival has" {
  set_time_limit(120s)
  dated = each(false, true)
  for seed in 0..3000 { random_season(seed, 6, dated).expect_sound_starts(seed) }
}

test "a test that missed a day is told the truth about the latest" {
  set_time_limit(120s)
  dated = each(false, true)
  for seed in 0..4000 {
    random_season(seed, 3 + seed % 4, dated).expect_true_stories(seed)
  }
}

test "withdrawing the less important proposals never changes a test's day, or why it waited" {
  set_time_limit(120s)
  dated = each(false, true)
  for seed in 0..1500 {
    random_season(seed, 7, dated).expect_lesser_tests_not_to_matter(seed)
  }
}

test "without later starts, the plan is the same whether or not the history says when tests start" {
  for seed in 0..500 {
    var request = random_season(seed, 4, true).request(seed)
    request.later_starts = none
    for edit proposed in request.proposals {
      (proposed.days, proposed.not_before, proposed.end_by) = (none, none, none)
    }

    plan = make_plan(request)
    for edit past in request.history { past.started = none }
    expect make_plan(request) == plan
  }
}
