# Readers for Newsletter Tests

Several editors may want to test subject lines, layouts and offers on the same mailing list, and there
may not be enough readers for them all. This library, and the small command that drives it, decides
which tests can start and which readers each of them gets.

You give it your subscribers, your recent tests and the editors' proposals. Tests that change the same
part of the email get different readers, while harmless ones, which have no part in common, may share
them. Readers get a rest between tests. A broad test gives up its rare readers to a narrow one if it can
have others. A test that can't get its full size is postponed, and is told why.

## Planning your tests

Write the request as JSON. [examples/spring.json](examples/spring.json) is a complete one, with ten
subscribers, one recent test and five proposals. Run these two commands in this folder to build the
program and plan that request:

    stet build
    tmp/main --summary examples/spring.json

The second command prints a line about each proposal:

    short-subject starts with 5 readers (A: 3, B: 2).
    german-subject starts with 2 readers (A: 1, B: 1).
    one-column starts with 6 readers (control: 2, narrow: 2, wide: 2).
    loyalty-coupon is postponed. It needs 2 readers, but could get 1, because short-subject also changes subject and holds 3 of its audience.
    win-back is postponed. It needs 2 readers, but its audience has 2, with 1 resting.

Leave out `--summary` to get the whole plan as JSON, with the readers in each group. A request like this
one, whose tests all start on one day, is a *round*. If you give it further days on which tests may
start, the planner books [a whole season](#a-season) at once.

The rest of this page says [what is proved](#what-is-proved) and [what is only tested](#what-is-only-tested),
and gives [the limits](#limits) to know before you rely on a plan. The [reference](#reference) and the
[measurements](#measurements) come last.

## What is proved

A test's *rivals* on a day are the tests that it then couldn't share readers with. One test *outranks*
another if its priority is higher, or is the same and it's listed first. A reader is *rested* if the
history doesn't rule them out for that test on that day. A day *suits* a test if it may start then, and
in a round that's the one day. The following is proved of the library's `make_plan`, for every request.

**Readers are kept apart and rested.**
- No reader is in two tests that start on the same day and change the same part.
- Nobody is booked into a test while they're in, or resting from, one that started earlier, in the
  history or in this plan.
- Whoever is in both a new test and one in the history has at least `rest_days` whole days between
  them, whichever comes first. The history rules out just the readers who wouldn't get those days. A new
  test can come before an entry only if the request is a season and the entry has `started`.

**A test that starts gets what it asked for.**
- It has exactly its required size, with no reader twice, and each of them meets every limit of every
  condition in its audience.
- Its groups are the ones that it named, and differ in size by at most one reader.
- In a season, it starts on a day that suits it and runs for just its `days`. A round's plan has no dates.
- A number meets a `one_of` only if Stet's `Number.compare` finds it equal to a listed one. It gets past
  a `none_of` only if `Number.compare` finds it different from every listed number that rounds to the
  same float. Both hold for lists of any length.
- Nobody gets in past a `none_of` that lists only values of other types than theirs.

**A test that misses a day is told why.**
- A test never misses a suitable day if its audience has enough rested readers for its own size plus the
  full sizes of all the started rivals that outrank it. A less important test can't take that room.
- A test that missed a suitable day is given an explanation, for the latest such day. No other test is.
- In that explanation, `reason`, `needed`, `in_audience` and `resting` are right. `available` is less
  than `needed`, no more than the rested audience, and at least that audience less those rivals' sizes.
- `blocked_by` has entries if the reason is competition, and otherwise none. Each is a different started
  rival that outranks the test, with its true dates and just the parts that both change. The largest
  `held` is first.

**A request gets a plan unless it has one of these mistakes.**
- It repeats a subscriber's or a proposal's id, or a test's group name.
- It has a test that changes a part that isn't in `parts`, or has fewer readers than groups.
- It breaks a season's rules for starts, days and dates.
- It has a history entry that starts after it ends.
- It has [a `none_of` of the wrong type](#types-in-a-condition) for someone in that audience.

Two more things are proved of the search, in src/seating/blame.stet, but it's only tested that
`make_plan` reports them.
- `available` and `held` are true counts for one way of sharing out the readers, in which the started
  tests that outrank the one that missed all have their full sizes. There, no blocker could swap a reader
  of that test's audience for a free one outside it. It needn't be the way that the plan ends up with.
- The planner picks whom to blame by trials, in which it withdraws some rivals and seats the other tests
  again. If a trial finds room, that room is really there. Where several rivals are blamed, a trial with
  any one of them staying reported no room for a test that otherwise had it.

The compiler also checks that planning can't read a clock, a file or a random number, so a plan depends
on the request and its seed alone. And every finished plan is audited for conflicts, rest, dates, sizes,
audiences and groups. One that failed would be a panic, but it's proved that none does.

The proofs begin at a `Request` and end at a `Plan`. They suppose that memory and the stack don't run
out, and the search goes a level deeper for each test in a chain of moves. They trust Stet's libraries,
including how two JSON numbers compare and how days are counted.

## What is only tested

- **Finding room is only tested,** beyond the simple count above. In a round of three proposals, a test
  always starts if there's room beside the started tests that outrank it, on a list of any size, and
  `available` is the most that it could have. That's tested with resting readers and mixed priorities
  too, and on small seasons. No test in a round is postponed needlessly if each changes one part.
- **It's only tested that the right rivals are blamed,** since a trial could wrongly report no room. The
  tests check that withdrawing the blamed tests makes room, and that none of them could have stayed. A
  round is planned again without them, and a season is compared with an exhaustive search.
- **Samples are only tested.** The tests check that they're [fair](#the-plan) where that leaves room,
  that each day's are fresh, and that harmless tests overlap.
- **It's only tested that equal numbers round to the same float.** The planner uses that float to pass
  over most of a list, so a slip there could miss a listed number. It then matches numbers by their exact
  digits. That step is proved to agree with `Number.compare`, and is tested against it as well.
- **It's only tested that some things make no difference.** The order of the subscribers never changes a
  plan, and a history entry's `started` never changes a round's. Less important tests never change whether
  or when a test starts, or why it waits.
- **The command is only tested.** That covers reading and writing the JSON, which nulls are refused, the
  summary, the exit codes, and which mistake a refusal names.

## Limits

**A test can wait though there's room for it.** In general the problem is NP-hard, so the planner can
miss room, and `available` can be too low. The plan then blames a rival, and doesn't say that it may have
missed. That's [rare with up to ten proposals](#needless-waits), but it's common in large, crowded seasons.

**The seed can change a test's day,** or whether it starts at all, since the search begins from the
readers that the seed puts first. With 4,000 readers, 40 proposals and 13 weekly starts, some test's day
changed between seeds 1 to 3 in 45 of 60 drawn seasons.

**A miss needn't be a near one.** In one season of six proposals for 2,000 readers, the last is postponed
and told that it "needs 90 readers, but could get 0". Yet if it's swapped with the one before it, all six
start, and the other five keep their days. That season is the last test in
[src/booking.tests](src/booking.tests).

**History ids that match no subscriber are ignored,** with no warning. Ids are compared exactly, so an
export that changes their form, such as from `ada` to `ADA`, ends every rest.

**A `none_of` that mixes types can miss someone,** as [Types in a condition](#types-in-a-condition) shows.

**A large, crowded request can take many minutes.** A million readers and 100 proposals took 20 to
60 seconds in our trials, but one such round was reported to run for over 500 seconds. There are more
times under [Speed](#speed).

## Reference

### The command

`tmp/main` reads the request from the file that you name, or else from standard input. It prints the plan
as JSON, or with `--summary` a line about each test. It exits with 0 if it made a plan, even one with
postponements, 1 for a mistake in the request, 2 for a wrong option or a file that can't be read, and 3
if the output was lost.

### The library

In your own project, run `stet add THIS_FOLDER news/readers`, and write `import news/readers`.
[readers.stet](readers.stet) lists what that gives you.

`make_plan` takes a `Request` and returns a `Plan`, or fails with `Invalid`. It reads and writes
nothing. [examples/demo.stet](examples/demo.stet) is a whole program that calls it. To read a request
from JSON, use `json.decode_strict`, since `json.decode` would skip a misspelled `history`.

### The request

A request has these fields. It's refused if it has any other, or if a proposal's `groups` is empty.

| Field | Meaning |
|-|-|
| `start` | The day that the tests would start. |
| `later_starts` | Optional. Further days on which they may start, which makes it [a season](#a-season). |
| `seed` | A whole number that decides who is drawn, and their groups. In a crowded request it [can also change a test's day](#limits). Use a new one for each round, or the same readers will be drawn first. |
| `rest_days` | How many whole days off every reader gets between the end of one of their tests and the start of the next. |
| `parts` | The parts of the email that a test may change. |
| `subscribers` | Each has an `id`, and may have `attributes`, whose values are text, numbers or booleans. |
| `history` | Optional. Each earlier test has an `id`, its last day as `ended`, and its `readers`. It may have its first day as `started`, which [may be in the future](#carrying-a-season-into-the-next-request), but not after `ended`. |
| `proposals` | Each has an `id`, the parts that it `changes`, which may be none, and its `size`, which counts all its groups. It may have a `priority`, `groups` and an `audience`, which are otherwise 0, `["A", "B"]` and everyone. The highest priority goes first, and a tie goes to the one that's listed first. |

An audience is a list of conditions, which all have to hold. Each names an `attribute`, and any of
`one_of`, `none_of`, `at_least` and `at_most`. A limit that's left out keeps nobody out, and an empty
`one_of` lets nobody in.

A null counts as left out in `at_least`, `at_most`, `later_starts`, `days`, `not_before`, `end_by` and
`started`. Anywhere else it's refused, with its place, so write an empty `one_of` or `none_of` as `[]`.

#### Types in a condition

A value is text, a number or a boolean, and is never converted, so `"1000"` isn't `1000`. A `none_of`
of the wrong type would keep nobody out. So a request is refused if a proposal's audience has a
subscriber whose value is of a type that the condition's `none_of` doesn't list at all:

    readers: "coupon" has a none_of that can't match "ada", whose "customer" is a number

That names the first such proposal, then its first such subscriber, then their first such condition,
each as listed. Any other mistake in the request is named before it. A resting subscriber counts, and
so does a proposal that would be postponed. A subscriber who's outside the audience anyway doesn't,
and an empty `none_of` is never refused.

**To put it right,** write the list's values in the type that the subscribers have, as in
`[1000, 1001]`, or export the attribute in the list's type. If the subscribers have both types, list
each value both ways, as in `[10115, "10115"]`. If those of the other type shouldn't be in the test at
all, keep them out with another limit, as `at_least` does for everything but numbers.

**A mixed list can still miss someone.** One value of the subscriber's type is enough to pass. So
`["10115", 20095]` is accepted, and doesn't keep out a reader whose value is the number 10115.

A wrong type in `one_of`, a range on values that aren't numbers, and an attribute that nobody has are
not refused. They only keep readers out, and a postponement gives the audience's size.

### The plan

`tests` has an entry for each proposal, in order, with its `id` and `status`.
- A `started` test has `groups`, each with a `name` and its `readers`.
- A `postponed` test has a `reason`, which is `small_audience`, `resting` or `competition`, and the
  counts `needed`, `in_audience`, `resting` and `available`. For competition, `blocked_by` has the
  tests that would make room if they were all withdrawn, each with its `id`, the `parts` that both
  change, and how many of the audience it `held` after moving to any free readers outside it.

None of the blamed tests can be left off: with only the others withdrawn, the planner would still
find no room. Room is judged beside the started tests that outrank the postponed one. So once the
blamed tests are withdrawn, a more important postponed test may take that room first. On rare
occasions the search then misses another started test's place, but only if it would also miss it with
every rival withdrawn.

`available` and the blockers' `held` can add up to less than `needed`, since withdrawing a test also
lets other rivals move aside.

A test's groups are drawn at random from its readers, so they can be compared with each other. Its
sample is *fair* if it's drawn at random from all of its rested audience that its more important rivals
have left. In order of importance, each test gets a fair sample whenever that leaves room for every
started test, in a round and on any day of a season. With three proposals that's always so, and with
more it holds [as far as the planner can find](#fair-samples).

A lesser test that does need some of those readers still starts. The more important one then keeps as
much of its sample as the planner finds room for, and makes up its size from other readers. The plan
doesn't say when that has happened. And a fair sample is only like the whole audience if the more
important rivals haven't taken much of one part of it.

### A season

A request with `later_starts` books each test on one of those days or on `start`. They have to be
strictly rising and after `start`, and the list may be empty. Its proposals have more fields, which are
refused in any other request.

| Field | Meaning |
|-|-|
| `days` | How long it runs, counting its first and last days. It's required, and at least 1. |
| `not_before` | Optional. The test can't start before this date. |
| `end_by` | Optional. The test has to end on or before this date, which is 9999-12-31 if it's left out. |

A start *suits* a proposal if it meets both, and a proposal that no day suits is refused.
[examples/season.json](examples/season.json) has five weekly starts, six readers and a week's rest.

    tmp/main --summary examples/season.json

That command prints:

    short starts with 4 readers (A: 2, B: 2), from 2027-03-01 to 2027-03-07.
    emoji starts with 4 readers (A: 2, B: 2), from 2027-03-15 to 2027-03-21. On 2027-03-08 it needs 4 readers, but could get 2, because short runs from 2027-03-01 to 2027-03-07 and holds 4 of its audience.
    easter starts with 2 readers (A: 1, B: 1), from 2027-03-22 to 2027-03-26.
    win-back is postponed. On 2027-03-29 it needs 9 readers, but its audience has only 6.

In order of priority, each test gets the earliest suitable day with room for its full size beside the
tests already booked. Those may swap readers, but keep their days and sizes. With no such day, it's
postponed.
- The history's rest is judged on each test's own first day. A test may also use the readers of an entry
  that hasn't begun, if at least `rest_days` whole days lie between its last day and the entry's
  `started`. Each entry is judged by itself, so another may still rule the same reader out.
- Tests that start on the same day share readers unless they change the same part.
- Tests that start on different days may share a reader if at least `rest_days` whole days lie between
  them, even if they change the same part. Otherwise they share nobody, even if they're harmless. A
  lesser test may run before an important one.
- With room to spare, each day gets a fresh draw from the seed.

#### A season's plan

A started test has `start` and `end`, its first and last days. A test that missed any suitable day is
explained for the latest one that it missed, which is given as `on`. A postponed test has that beside
its other fields. A started one has `waited`, with `on`, `reason`, the four counts and `blocked_by`.
In the library, `decision.explanation()` gives either as a `Postponed`.

`resting` counts only the readers whom the history rules out for that test on that day, so it may differ
between a short test and a long one. `held` leaves those out, and a test in the history is never blamed.
Any test of this plan that outranks the one that missed, and couldn't share readers with it, can be blamed,
even a harmless or a later one. So a blocker has its `start` and `end`, and its `parts` may be empty.

Blame supposes that the other tests keep their days. If you withdraw the blamed tests and book the
season again, a more important test may move up and take that room first.

#### Carrying a season into the next request

Add each started test to `history`, with its `start` as `started`, its `end` as `ended`, and the readers
of all its groups. Keep the older history, since its readers may still be resting. In Python:

    request["history"] = request.get("history", []) + [
        {
            "id": test["id"],
            "started": test["start"],
            "ended": test["end"],
            "readers": [reader for group in test["groups"] for reader in group["readers"]],
        }
        for test in plan["tests"]
        if test["status"] == "started"
    ]

Then give the request its new starts, seed and proposals, along with any postponed ones that are still
wanted. Include the tests that are still running or haven't begun. They keep their days and readers, and
a new test can use those readers first if it leaves them their whole rest. So with a week's rest, readers
who are booked from March 15 can join a test that ends by March 7.

An entry without `started` keeps its readers out of every new test until it has ended and they've
rested. So does any entry in a request without `later_starts`, where a new test has no last day.

## Measurements

### Needless waits

These are the drawn, crowded requests in which the planner missed room, from longer runs of the tests.

| List | Proposals | Rounds with a needless wait | Judged by |
|-|-|-|-|
| 8 readers | 3 to 6 | 6 of 60,000 | an exhaustive search |
| 6 readers, in seasons of up to 5 starts | 4 to 7 | 38 of 60,000 | an exhaustive search |
| The same, with history entries that have `started` | 4 to 7 | 15 of 60,000 | an exhaustive search |
| 1,200 to 6,000 readers, with audiences by country | 4 to 10 | at most 37 of 20,000 | a count of seats, which can overstate the room |

Those rates don't hold for more proposals. Larger requests have no exact judge, but if a test's day
changes with the seed, the planner missed room with one of the seeds. These requests had 4,000 readers,
and each was planned with seeds 1 to 3. In the first two rows, each test wanted 5% to 50% of its audience.

| Proposals | Rounds in which the seed changed a start | The same, in seasons of 13 weekly starts |
|-|-|-|
| 25 | 19 of 600 | 23 of 300 |
| 40 | 17 of 400 | 70 of 150 |
| 40, in a separate trial | not measured | 45 of 60 |

### Fair samples

The planner can also miss the room for a fair sample, if there are more than three proposals. These are
drawn, crowded requests, half of them seasons, with audiences by country. A *packed* one has its last
test as large as it can be beside a fair sample for the first.

| List | Proposals | Requests with a needless skew | The same, packed |
|-|-|-|-|
| 4 to 7,500 readers | 3 | 0 of 100,000 | 0 of 100,000 |
| 1,000 to 7,500 readers | 4 to 10 | at most 8 of 10,000 | at most 45 of 10,000 |

Room is judged by a count of seats, which can overstate it for more than three. A test with no more
important rival counts as skewed if it lacks even one of the readers that it would draw alone. Any test
does if a country's share is off by over five standard deviations, which was so in just 2 and 8 of those.

In 2,000 rounds and seasons of 25 or 40 proposals for 12,000 readers, the most important test always got
its fair sample. They were built to have room for it, with the other tests at 90% or 99% of sizes that
fill the list. The lesser tests' samples weren't measured there, and nor were larger requests.

### Speed

With more demand than the list can meet, 100,000 readers and 40 proposals took 1 to 4
seconds. A million readers and 100 proposals took 20 to 60 seconds in the rounds that were timed here,
but that's no upper limit: one such round was reported to run for over 500. The time grows fastest with
the number of postponements, since finding whom to blame plans the round again for each suspect. On
20,000 readers, 500 proposals take about 30 seconds, and a thousand take minutes. That varies widely
with the round: one of 200 proposals, with mixed sizes, took 50 to 80 seconds.

A season searches again for each day that a test misses. With 100,000 readers, 40 proposals and 13
weekly starts, a roomy one takes under a second. Half of the crowded ones that were drawn took under 5
seconds, about one in seven took 12 or more, and the slowest took 38. The slow ones have many
overlapping audiences that nearly fill the list, where the search may gain just a reader or two at a
time. That grows faster than the list does: such a season took over 5 minutes for a million readers,
and about 5 for 100,000 readers with 100 proposals and 52 starts.

Finding fair samples seldom adds more than half to those times. It adds most where a hundred or more
tests with unrelated audiences only just fit. On 100,000 readers, 100 such proposals took 5 seconds and
a thousand took 18, of which booking them was 1 and 3.

Starts that no test tries cost next to nothing. With a million readers and a year of weekly tests in
the history, one proposal takes about 2 seconds, even with daily starts. A `one_of` or `none_of` can be
as long as the mailing list, however many digits its numbers have.
