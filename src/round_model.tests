// Compares the planner with an exhaustive search on small rounds.
import random
import ./blame { expect_right_blame }
import ./exhaustive { Past, Wish, World }

const reader_count = 8
const single_parts: List<Text> = ["subject", "layout"]

const mixed_parts: List<Text> = [
  "subject", "layout", "offer", "subject layout", "subject offer", "layout offer", "offer sender",
]

// One reader is resting, and half of the time they aren't a subscriber.
fn random_round(seed: Int, parts: [Text]) -> World {
  var rng = random.new(seed)
  readers = List.filled_by(reader_count, n => n)
  wishes = List.filled_by(rng.between(3, 6), _ => {
    changes = parts[rng.below(parts.size)]
    size = rng.between(1, 4)
    Wish {
      parts: changes,
      size,
      priority: rng.below(3),
      audience: rng.sample(readers, rng.between(2, reader_count)).sum(n => 1 << n),
      groups: if size == 1 { ["A"] } else { ["A", "B"] },
    }
  })

  past = Past { ended: -5, readers: 1 << rng.below(reader_count * 2) }
  World { reader_count, rest_days: 7, history: [past], wishes }
}

test "when each test changes one part, none is postponed needlessly" {
  for seed in 0..2000 {
    expect not random_round(seed, single_parts).has_needless_wait(seed)
  }
}

// This problem is NP-hard, so the planner can't always find the way.
test "when tests change several parts, under 1 in 1000 tight requests has a needless postponement" {
  set_time_limit(120s)
  var misses = 0
  for seed in 0..6000 {
    misses += Int(random_round(seed, mixed_parts).has_needless_wait(seed))
  }

  expect misses < 6
}

test "a postponement's reason is true, and withdrawing those that it blames would make room" {
  set_time_limit(120s)
  for seed in 0..2000 { random_round(seed, mixed_parts).expect_true_stories(seed) }
}

test "what's available and what each blocker holds are true of one seating" {
  set_time_limit(120s)
  parts = each(single_parts, mixed_parts)
  for seed in 0..2000 { random_round(seed, parts).expect_one_seating(seed) }
}

test "withdrawing the blamed tests lets a test start, and none of them could have stayed" {
  set_time_limit(120s)
  parts = each(single_parts, mixed_parts)
  for seed in 0..3000 { expect_right_blame(random_round(seed, parts).request(seed)) }
}

test "withdrawing the less important proposals never changes whether a test starts, or why not" {
  set_time_limit(120s)
  for seed in 0..1000 {
    random_round(seed, mixed_parts).expect_lesser_tests_not_to_matter(seed)
  }
}
