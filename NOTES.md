# Notes

## Rules that must always hold
1. No reader joins two tests that start on the same day and change the same part of the email.
2. Nobody is booked into a test while they're in, or resting from, one that started earlier, in the
   history or in this plan, even if the two are harmless. So a new test leaves its readers a whole rest
   before any test in the history that they're booked for.
3. A test gets its full required size, all different readers from its own audience, or doesn't start.
4. A test's groups differ in size by at most one reader.
5. My test only starts on a day that suits it, and runs for just its `days`.
6. Less important tests, however many, never make mine start later, or not at all. They can change
   which readers it gets, but not how many.
7. In a round of three proposals, my test misses a day only if there's truly no room for it then.
8. If my test misses a day that suits it, I'm told truly why it missed the latest such day: how many of
   its audience the history rules out, and which competing tests took its readers. No test is blamed
   that could have stayed while mine started on that day, as far as the planner can find.
9. If a fair sample for my test leaves room for every started test, I get one: always with three
   proposals, and otherwise as far as the planner can find. A sample is fair if it's drawn at random
   from all of the test's rested audience that its more important rivals have left.
10. With room to spare, each day gets a fresh draw, so the same readers aren't picked every time.
11. Nobody gets into my test past a `none_of` that lists values, but none of the type that theirs has.
    My request is refused for that only if some subscriber would otherwise be in an audience that way.
12. The same request and seed give the same plan.

## Other rules
- A postponed test holds no readers, so a less important one may start in its place.
- A test that can't have a fair sample keeps as much of it as fits, even if giving up more would let a
  lesser test's be fair. Its sample is judged by the one draw that the seed gives it, so with almost no
  room to spare, the seed decides whether that fits.
- A fair sample comes before a fresh one. If it only fits by reusing the readers of another day's test,
  it reuses them. Nor does a fresh draw take turns: a rested reader is as likely to be drawn again as
  anyone else.
- Among readers who are in just the same audiences, the tests of one day all draw in the same order.
  So harmless tests overlap, which leaves more readers untested. Their samples are only narrowed to
  overlap further for a test that then starts.
- Groups aren't matched on readers' attributes. If a size doesn't divide evenly, the first groups get
  the extra readers.
- A test that merely keeps my rival from moving aside isn't blamed. A rival is excused if no more tests
  would wait with it than without it, of mine and the started ones that outrank mine, and the smaller
  holders are excused first. So one that holds none of my audience is only blamed if the search would
  otherwise miss some test's place.
- A subscriber who lacks an attribute meets no condition on it, not even `none_of`. Only numbers meet
  `at_least` and `at_most`, which include their ends.
- Each `none_of` has to list a subscriber's type by itself, even if another condition on the same
  attribute lists it.
- Ids, parts and text values are compared exactly, including case. Numbers are compared by value, but
  one whose exponent has over 15 digits can't be. A subscriber doesn't meet a limit that depends on such
  a comparison, unless it's `none_of` and the two are plainly far apart.
- A history entry whose `started` is after its `ended` is named after any other mistake, except for a
  `none_of` that can't match. It's refused even if it's long past or has no readers.
