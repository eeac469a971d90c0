# Notes

## Open questions
- **Is the rest period the same for everyone?** The spec says "their rest period". Here a request has
  one `rest_days`, counted for each reader from the end of that reader's own tests.
- **May a reader who is in a test that hasn't ended join a harmless one?** Here they may not, which
  is the safer reading of "any test during their rest period".
- **Does one important test outweigh several lesser ones?** Here it does. Priority is strict, and the
  plan doesn't try to start as many tests as it can.
- **Does "balances" ask for more than equal sizes?** Here groups are drawn at random and have equal
  sizes. They aren't matched on readers' attributes.

## Rules that must always hold
1. No reader joins two tests that change the same part of the email.
2. No reader joins any test during their rest period.
3. A test gets its full required size, all different readers from its own audience, or doesn't start.
4. A test's groups differ in size by at most one reader.
5. My test is never postponed for a less important one.
6. If my test is postponed, I'm told truly why, and which competing tests took its readers.
7. The same request and seed give the same plan.

## Other rules
- Between equal priorities, the proposal that's listed first wins.
- A less important test can change which readers a more important one gets, but not how many.
- A postponed test holds no readers, so a less important one may start in its place.
- Harmless tests are put on the same readers where they can be, which leaves more readers untested.
- Only tests that conflict with a postponed one are blamed. One that merely keeps a rival from moving
  aside isn't named. The largest holder comes first.
- The order of the subscribers makes no difference to the plan.
- If a size doesn't divide evenly, the first groups get the extra readers.
- A subscriber who lacks an attribute meets no condition on it, not even `none_of`. Only numbers meet
  `at_least` and `at_most`, which include their ends.
- Ids, parts and text values are compared exactly, including case. Numbers are compared by value.
- Readers in the history who aren't subscribers are ignored.
- A test that changes no parts conflicts with nothing.
- A request is refused if it has an unknown field, repeats a subscriber's or a proposal's id or a
  test's group name, changes a part that isn't in `parts`, or has a test with no groups, or with fewer
  readers than groups.
