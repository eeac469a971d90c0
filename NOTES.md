# Notes

## Open questions
- **Is the rest period the same for everyone?** The spec says "their rest period". Here a request has
  one `rest_days`, counted for each reader from the end of that reader's own tests.
- **May a reader who is in a test that hasn't ended join a harmless one?** Here they may not, which
  is the safer reading of "any test during their rest period".
- **Does one important test outweigh several lesser ones?** Here it does. Priority is strict, and the
  plan doesn't try to start as many tests as it can.
- **Does "balances" ask for more than equal sizes?** Here groups are drawn at random and have equal
  sizes. They aren't matched on readers' attributes.

## Rules that must always hold
1. No reader joins two tests that change the same part of the email.
2. No reader joins any test during their rest period.
3. A test gets its full required size, all different readers from its own audience, or doesn't start.
4. A test's groups differ in size by at most one reader.
5. My test is never postponed for a less important one.
6. If my test is postponed, I'm told truly why, and which competing tests took its readers.
7. The same request and seed give the same plan.
