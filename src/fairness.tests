// Where there's room to spare, a test's readers are like its audience.
import ./plan { Decision }
import ./planner { make_plan }
import ./request { Proposal, Request }
import ./samples { living_in, proposal, readers_in, request_by_country }

fn large_list(take proposals: List<Proposal>, seed: Int) -> Request {
  request_by_country([("US", 3000), ("GB", 3000), ("DE", 3000)], proposals, seed)
}

fn count_germans(decision: Decision) -> Int {
  readers_in(decision).count(reader => reader.starts_with("de"))
}

test "a small test of one country doesn't keep that country out of a test of everyone" {
  proposals: List<Proposal> = [
    living_in("DE", proposal("german", "subject", 100)),
    proposal("everyone", "subject", 210),
  ]
  plan = make_plan(large_list(proposals, seed: each(0..5)))
  expect 45 <= count_germans(plan.tests[1]) <= 95
}

test "a test of everyone isn't given just the country that its rival passed over" {
  proposals: List<Proposal> = [
    living_in("DE", proposal("german", "layout", 100)),
    proposal("relaunch", "subject layout", 200),
    proposal("everyone", "subject", 90),
  ]
  plan = make_plan(large_list(proposals, seed: each(0..5)))
  expect 15 <= count_germans(plan.tests[2]) <= 45
}
