# Reviews

## 2027-01-09, of c5af6a9

Three bugs: one skewed sample, and two requests that take minutes. I saw no break of SPEC.md's rules on
conflicts, rest, sizes or groups, and no panic.

### What I tried
- 30,000 small drawn rounds and seasons, with dated histories and tied priorities, against my own
  exhaustive search. Every start, `resting` and blame was right, and `available` was too low 7 times, all
  with four or more tests. Shuffling the subscribers and the history, or dropping lesser proposals,
  changed no decision.
- 12,000 rounds of 20,000 readers, built from a known seating and then shrunk or overfilled. And 4,440
  blames in rounds of 600 readers, planned again without the blamed tests, which all held.
- About 90 odd requests and command lines: repeated keys, cut or doubled JSON, bad encodings, control
  characters, extreme dates and numbers, numbers that round alike, and a full disk.
- The library from another project, the make-up of samples, and large lists with one thing changed at a time.

### Bugs

**1. With room to spare, a lesser test skews an important test's sample, if any rival outranks it.**
Take 9,000 subscribers with ids `US0` to `US2999`, `GB0` to `GB2999` and `DE0` to `DE2999`, each with that
`country`. Use `"start": "2027-03-01"`, `"seed": 1`, `"rest_days": 7`, `"parts": ["subject"]`, and:

    {"id": "tiny", "changes": ["subject"], "size": 2},
    {"id": "everyone", "changes": ["subject"], "size": 900},
    {"id": "german", "changes": ["subject"], "size": 2400,
     "audience": [{"attribute": "country", "one_of": ["DE"]}]}

- *Right:* `everyone` has about 300 Germans. Rule 10 of NOTES.md says that where no test needs the room,
  a test is drawn from its whole audience. None needs it: `german` can spare 600 Germans, and 63% of the
  list is in no test. README.md allows a narrow rival to skew a sample, but only in a crowded round.
- *Seen:* it has 99, and 68 to 99 over seeds 1 to 20, with no warning. So its result stands for a list
  that's a tenth German, and not a third. A season's first day is the same.
- *To compare:* without the two-reader `tiny` it has 274 to 337. With all three tests on a later day of a
  season it has 270 to 322. Every test starts at its full size in each of these.

**2. A carried season makes one small proposal take minutes, if there are many starts.**
This is a million readers, with a year of weekly tests booked, each on a tenth of the list:

    import json, sys
    from datetime import date, timedelta
    day = lambda d: str(date(2027, 3, 1) + timedelta(d))
    ids = [f"r{i}" for i in range(1_000_000)]
    json.dump({
        "start": day(0), "later_starts": [day(d) for d in range(1, 365)],
        "seed": 1, "rest_days": 7, "parts": ["subject"], "subscribers": [{"id": r} for r in ids],
        "history": [{"id": f"week{w}", "started": day(7 * w), "ended": day(7 * w + 6),
                     "readers": ids[w % 10::10]} for w in range(52)],
        "proposals": [{"id": "t", "changes": ["subject"], "size": 1000, "days": 7}],
    }, sys.stdout)

- *Right:* a few seconds. The one test starts on the first day, and with `"later_starts": []` the same
  plan, byte for byte, takes 3.6 s. README.md only warns of crowded seasons, where tests miss days.
- *Seen:* 319 s, or 50 s with weekly starts. With 100,000 readers, daily starts take 22 s, against 0.4 s.

**3. A long `none_of` of 20-digit numbers takes minutes.**
Take 100,000 subscribers, where subscriber `i` has the number 89490200001234567890 + `i` as `card`, as
with card or SIM numbers that are issued in order. Propose one test of 1,000 readers, with a `none_of`
on `card` that lists every second one of them.

- *Right:* about a second. Numbers are compared by value, and with cards from 100000000 on, the same plan,
  byte for byte, takes 0.4 s.
- *Seen:* 132 s. With 25 digits, I stopped it after 400 s.

### For the owner to decide
These gaps are named in README.md or NOTES.md. I tried each, and each could hurt a user.
- **Rest before a booked test** is still the open question in NOTES.md. With a week's rest, a test of March
  1 to 7 is refused readers who are booked from March 8, though the ticket's words allow it. I'd keep that,
  since SPEC.md forbids the other reading.
- **A mixed `none_of` lets in those it names.** `["10115", 20095]` started a test with both the reader whose
  value is 10115 and the one whose value is `"20095"`, with no warning.
- **History ids that match nobody are ignored.** With subscribers `a` to `d`, and `A` to `D` in a test that's
  still running, all four were booked. An export that changes its ids' form ends every rest, with no warning.
- **A test can wait though there's room.** That happened in 17 of 7,261 rounds with a known seating, all
  with five or more proposals. In one, every test was 5% smaller than in that seating. The plan
  then blames a rival, and doesn't say that it may have missed.
- **Withdrawing the blamed test may not help.** If `a`, `b` and `c` each want all the readers, `c` is told
  that `a` is the cause. Withdraw `a`, and `c` waits for `b`.

## 2027-01-09, a second review, of fefc8cd

One more bug, a skewed sample. The code hasn't changed since the review above, so its bugs are still open.
I saw no panic, and no break of SPEC.md's rules on conflicts, rest, sizes or groups.

### What I tried
- The make-up of samples in 21,000 drawn rounds and seasons, of 9,000 or 12,000 readers. That found the bug
  below. A skew like bug 1 above was in 207 of 2,338 roomy rounds, so that one isn't rare.
- Starts in 4,900 seasons of up to 40 tests of everyone's subject, and starts and `available` in 5,000 rounds
  of up to 60 one-part tests, against exact counts. All were right.
- 2,209 blames in seasons of 25 or 40 proposals, planned again without the blamed tests. All were as
  README.md says. And about 5,000 crowded rounds and seasons with other seeds or ranks, to find missed room.
- 1,000 requests with no `started`, against the build from before that ticket. The plans and times were the same.
- The time of 19,000 drawn requests, and of a dozen kinds of very large ones, most with a million readers.
  None took over 40 s.
- About 50 nulls, wrong types and odd dates, and input from a link, a pipe, a folder and the program's own plan.

### Bug

**Two lesser tests skew the most important test's sample, on any day, though neither needs its readers.**
Take the 9,000 subscribers of bug 1 above, with the same `start`, `seed`, `rest_days` and `parts`, and:

    {"id": "lesser", "changes": ["subject"], "size": 1500, "priority": 1},
    {"id": "top", "changes": ["subject"], "size": 900, "priority": 2},
    {"id": "german", "changes": ["subject"], "size": 2400,
     "audience": [{"attribute": "country", "one_of": ["DE"]}]}

- *Right:* `top` has about 300 Germans, by rule 10 of NOTES.md. `german` can spare 600, `lesser` can fill up
  from the other countries, and 47% of the list is in no test. README.md allows a skew in a crowded round,
  but just listing `top` first gives it 274 to 337 Germans, and all three still start. The priorities all
  differ, so their order in the list shouldn't matter.
- *Seen:* it has 19, and 11 to 24 over seeds 1 to 20, with no warning. So the most important result stands
  for a list that's 2% German, and not a third. `lesser` has about 150 Germans, and 400 more are in no test.
- *On a later day,* with `"later_starts": ["2027-03-08"]`, and `"days": 7, "not_before": "2027-03-08"` in each
  proposal, it has 8 to 25. There, listing `top` first doesn't cure it: 18 of the 20 seeds give 44 to 60.
- *It differs from bug 1,* which needs a first day and a rival that outranks the test. Of drawn requests in
  which a fair sample for the top test would fit, it was skewed in 53 of 2,884 rounds, and in 395 of 5,966
  seasons that had it on a later day.

### For the owner to decide
- **Needless waits are common in a large, crowded season, and the seed decides them.** README.md says that the
  search can miss room, but its table stops at ten proposals, with rates under 1 in 500. And it says only that
  the seed decides who is drawn, and their groups. I drew requests for 4,000 readers, in which each test wants
  5% to 50% of its audience, and planned each with seeds 1 to 3. Some test's day, or whether it started at all,
  changed with the seed in:

  | Proposals | Rounds | Seasons of 13 weekly starts |
  |-|-|-|
  | 25 | 19 of 600 | 23 of 300 |
  | 40 | 17 of 400 | 70 of 150 |

- **Such a miss needn't be a near one.** Here `f` is postponed, and told that it "needs 90 readers, but could get
  0", with each of seeds 1 to 40. Swap it with `e`, and all six start, with the others on the same days as before.

      import json, sys
      def test(id, changes, size, day, days=7, c=(0, 1, 2, 3), p=0):
          return {"id": id, "changes": changes.split(), "size": size, "days": days,
                  "not_before": f"2027-03-0{day}",
                  "audience": [{"attribute": "c", "one_of": c}, {"attribute": "p", "at_least": p}]}
      json.dump({
          "start": "2027-03-01", "later_starts": ["2027-03-08"], "seed": 1, "rest_days": 7,
          "parts": ["subject", "layout", "offer"],
          "subscribers": [{"id": f"r{i}", "attributes": {"c": i % 4, "p": i // 4 % 5}} for i in range(2000)],
          "proposals": [
              test("a", "layout offer", 750, 1, c=[0, 1, 3]), test("b", "subject layout", 240, 1, p=1),
              test("c", "offer", 160, 1, c=[0, 1], p=3), test("d", "offer subject", 900, 8),
              test("e", "subject", 600, 1, days=21, p=2), test("f", "offer", 90, 8, c=[1, 2, 3], p=3),
          ],
      }, sys.stdout)

- **`"one_of": null` lets in everyone who has the attribute,** while `[]` lets in nobody, and a null `none_of` is
  refused. Go writes a list that was never added to as null, so an empty list of invitees could become the whole
  mailing list. A null `at_least` is dropped too. Neither is among the nulls that NOTES.md counts as left out.
