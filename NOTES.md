# Notes

## Rules that must always hold
1. No reader joins two tests that start on the same day and change the same part of the email.
2. Nobody is booked into a test while they're in, or resting from, one that started earlier, in the
   history or in this plan. So a new test leaves its readers a whole rest before any test in the
   history that they're booked for.
3. A test gets its full required size, all different readers from its own audience, or doesn't start.
4. A test's groups differ in size by at most one reader.
5. A less important test never makes mine start later, or not at all.
6. If my test misses a day that suits it, I'm told truly why it missed the latest such day, and which
   competing tests took its readers.
7. The same request and seed give the same plan.
8. In a round of three proposals, my test misses a day only if there's truly no room for it then.
9. No test is blamed that could have stayed while mine started on that day, as far as the planner can
   find.
10. If a fair sample for my test leaves room for every started test, I get one: always with three
    proposals, and otherwise as far as the planner can find. A sample is fair if it's drawn at random
    from all of the test's rested audience that its more important rivals have left.
11. Nobody gets into my test past a `none_of` that lists values, but none of the type that theirs has.
12. My request is refused for that only if some subscriber would otherwise be in an audience in that way.
13. My test only starts on a day that suits it, and runs for just its `days`.
14. With room to spare, each day gets a fresh draw, so the same readers aren't picked every time.
15. If the history costs my test a day, I'm told truly how many of its audience the history rules out.

## Other rules
- Everyone has the same rest period, counted from the end of their own tests.
- A reader in a test that hasn't ended joins none that starts later, not even a harmless one.
- Priority is strict. One important test outweighs any number of lesser ones.
- Groups are balanced by size, and aren't matched on readers' attributes.
- Between equal priorities, the proposal that's listed first wins.
- A less important test can change which readers a more important one gets, but not how many.
- Samples are settled in order of importance. A test that can't have a fair one keeps as much of it as
  it can, even if giving up more would let a lesser test's be fair. Its sample is judged by the one
  draw that the seed gives it, so with almost no room to spare, the seed decides whether that fits.
- A postponed test holds no readers, so a less important one may start in its place.
- Among readers who are in just the same audiences, the tests of one day all draw in the same order.
  So harmless tests overlap, which leaves more readers untested. Their samples are only narrowed to
  overlap further for a test that then starts.
- A fair sample comes before a fresh one. If it only fits by reusing the readers of another day's test,
  it reuses them.
- A fresh draw doesn't take turns. A rested reader is as likely to be drawn again as anyone else.
- A test's rivals are those that it can't share readers with on the day in question, and only they are
  blamed. One that merely keeps a rival from moving aside isn't named. The largest holder comes first.
  If there's a choice of whom to blame, the smaller holders are excused first.
- A rival is excused if no more tests would wait with it than without it, of mine and the started ones
  that outrank mine. So one that holds none of my audience is only blamed if the search would otherwise
  miss some test's place.
- The order of the subscribers makes no difference to the plan.
- If a size doesn't divide evenly, the first groups get the extra readers.
- A subscriber who lacks an attribute meets no condition on it, not even `none_of`. Only numbers meet
  `at_least` and `at_most`, which include their ends.
- Each `none_of` has to list a subscriber's type by itself, even if another condition on the same
  attribute lists it.
- Ids, parts and text values are compared exactly, including case. Numbers are compared by value.
- A number whose exponent has over 15 digits can't be compared exactly. A subscriber doesn't meet a
  limit that depends on such a comparison, unless it's `none_of` and the two are plainly far apart.
- Readers in the history who aren't subscribers are ignored.
- A test that changes no parts conflicts with nothing that starts on the same day.
- A history entry whose `started` is after its `ended` is named after any other mistake, except for a
  `none_of` that can't match. It's refused even if it's long past or has no readers.
- A request is refused if it has an unknown field, repeats a subscriber's or a proposal's id or a
  test's group name, changes a part that isn't in `parts`, or has a test with no groups, or with fewer
  readers than groups.
