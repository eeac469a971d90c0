# Readers for Newsletter Tests

Shares a newsletter's readers among competing tests. Tests that change the same part of the email
get different readers, and harmless ones overlap. A broad test gives up its rare readers to a narrow
one, if it can have others. A test that can't get its full size is postponed, and told why.

## The command

    stet build
    tmp/main --summary examples/spring.json

prints

    short-subject starts with 5 readers (A: 3, B: 2).
    german-subject starts with 2 readers (A: 1, B: 1).
    one-column starts with 6 readers (control: 2, narrow: 2, wide: 2).
    loyalty-coupon is postponed. It needs 2 readers, but could get 1, because short-subject also changes subject and holds 3 of its audience.
    win-back is postponed. It needs 2 readers, but its audience has 2, with 1 resting.

Without `--summary` it prints the whole plan as JSON, and without a file it reads standard input. It
exits with 0 if it made a plan, even one with postponements, 1 for a mistake in the request, 2 for a
wrong option or a file that can't be read, and 3 if the output was lost.

## The library

`make_plan` in src/planner.stet takes a `Request` and returns a `Plan`, or fails with `Invalid`. It
reads and writes nothing. [examples/demo.stet](examples/demo.stet) is a whole program that calls it.

## The request

[examples/spring.json](examples/spring.json) is a complete one.

| Field | Meaning |
|-|-|
| `start` | The day that the tests would start. |
| `seed` | A whole number that decides who is drawn, and their groups. Use a new one for each round, or the same readers will be drawn first. |
| `rest_days` | How many whole days off a reader gets between two tests. |
| `parts` | The parts of the email that a test may change. |
| `subscribers` | Each has an `id`, and may have `attributes`, whose values are text, numbers or booleans. |
| `history` | Optional. Each earlier test has an `id`, its last day as `ended`, and its `readers`. |
| `proposals` | Each has an `id`, the parts that it `changes`, and its `size`, which counts all its groups. It may have a `priority` (0, and the highest goes first), `groups` (`["A", "B"]`) and an `audience` (everyone). |

An audience is a list of conditions, which all have to hold. Each names an `attribute`, and any of
`one_of`, `none_of`, `at_least` and `at_most`.

## The plan

`tests` has an entry for each proposal, in order, with its `id` and `status`.
- A `started` test has `groups`, each with a `name` and its `readers`.
- A `postponed` test has a `reason`, which is `small_audience`, `resting` or `competition`, and the
  counts `needed`, `in_audience`, `resting` and `available`. For competition, `blocked_by` has the
  tests that would make room if they were all withdrawn, each with its `id`, the `parts` that both
  change, and how many of the audience it `held` after moving aside as far as it could.

None of the blamed tests can be left off: with only the others withdrawn, the planner would still
find no room. Room is judged beside the started tests that outrank the postponed one. So once the
blamed tests are withdrawn, a more important postponed test may take that room first.

A test's groups are drawn at random from its readers, so they can be compared with each other. But
its readers aren't a fair sample of its audience where a narrow rival takes part of that, or where it
has to share readers with a harmless test to make room for another. If no test needs the room, it's
drawn from its whole audience.

## How sure it is

**Checked on every call.** A finished plan is audited, and one that failed would be a panic, and not
an answer. It's proved that in any plan that passes:
- no reader is in two tests that change the same part;
- no reader is in a test during their rest period;
- a started test has exactly its required size, with no reader twice, all from its audience;
- its groups are the ones that it named, and differ in size by at most one reader.

**Proved.** The resting readers are exactly those of the tests that ended fewer than `rest_days` whole
days before the start, or haven't ended. Dealing readers into groups balances them, and neither
loses nor repeats anyone.

**Only tested.** Whether a subscriber meets an audience's conditions, the JSON and the summary,
priorities, the reasons for postponements, which tests are blamed, and that the seed's draw is fair
and repeatable.

It's also only tested that a test starts when there's room for it beside the started tests that
outrank it. In a round of three proposals it always does, on a list of any size, and `available` is
the most that it could have. Nor is a test postponed needlessly if each test changes one part.

Otherwise the problem is NP-hard. The planner can miss room that's there, and `available` can be too
low. These are the drawn, crowded rounds in which it did, from longer runs of the tests:

| List | Proposals | Rounds with a needless postponement | Judged by |
|-|-|-|-|
| 8 readers | 3 to 6 | 6 of 60,000 | an exhaustive search |
| 1,200 to 6,000 readers, with audiences by country | 4 to 10 | at most 37 of 20,000 | a count of seats, which can overstate the room |

**Speed.** With more demand than the list can meet, 100,000 readers and 40 proposals take 1 to 4
seconds, and a million readers and 100 proposals take 20 to 60 seconds. The time grows fastest with
the number of postponements, since finding whom to blame plans the round again for each suspect. On
20,000 readers, 500 proposals take about 30 seconds, and a thousand take minutes.
