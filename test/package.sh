#!/bin/sh
# Adds the library to another project, as its user would, and calls it from there.
set -eu
library="$(cd "$(dirname "$0")/.." && pwd)"

stet new user tool empty > /dev/null
cd user
stet add "$library" news/readers
cat > src/main.stet <<'END'
import json
import time
import news/readers

fn request(size: Int) -> readers.Request {
  paid = readers.Value.flag(true)
  audience: List<readers.Condition> = [readers.Condition { attribute: "paid", one_of: [paid] }]
  readers.Request {
    start: time.Date { year: 2027, month: 3, day: 15 },
    seed: 1,
    rest_days: 14,
    parts: ["subject"],
    subscribers: ["ada", "ben", "cem"].map(id => {
      readers.Subscriber { id, attributes: Map.of_pairs([("paid", paid)]) }
    }),
    history: [
      readers.PastTest { id: "old", ended: time.Date { year: 2027, month: 3, day: 8 }, readers: ["cem"] },
    ],
    proposals: ["emoji", "question"].map(id => {
      readers.Proposal { id, changes: ["subject"], size, audience }
    }),
  }
}

fn show_start(test: readers.Started) {
  groups: [readers.Group] = test.groups
  Console.print(groups.flat_map(group => group.readers).sorted().join(" "))
}

fn show_wait(test: readers.Postponed) {
  blocker: readers.Blocker = test.blocked_by[0]
  Console.print("{test.reason == readers.Reason.competition} {blocker.id}")
}

fn show_mismatch() {
  var round = request(2)
  round.proposals[1].audience = [readers.Condition { attribute: "paid", none_of: [:text("true")] }]
  _ = readers.make_plan(round) catch :mismatched_none_of(test, reader, attribute, value_type) {
    return Console.print("{test} {reader} {attribute} {value_type == readers.ValueType.flag}")
  }
}

fn show_season() {
  var season = request(2)
  season.later_starts = [time.Date { year: 2027, month: 4, day: 5 }]
  for edit proposal in season.proposals { proposal.days = 7 }
  :started(test) = readers.make_plan(season).tests[1] else return
  waited: readers.Waited = test.waited else return
  Console.print("{test.start else return} {waited.on} {waited.blocked_by[0].end else return}")
}

fn show_booked() {
  var season = request(3)
  season.later_starts = []
  for edit proposal in season.proposals { proposal.days = 7 }
  season.history[0].started = time.Date { year: 2027, month: 6, day: 7 }
  season.history[0].ended = time.Date { year: 2027, month: 6, day: 13 }
  if readers.make_plan(season).tests[0] is :started(test) { show_start(test) }
}

fn main() {
  plan: readers.Plan = readers.make_plan(json.decode_strict<readers.Request>(json.encode(request(2))))
  decisions: [readers.Decision] = plan.tests
  for decision in decisions {
    match decision {
      :started(test) => show_start(test)
      :postponed(test) => show_wait(test)
    }
  }

  Console.print(readers.summarize(plan).lines()[0])
  show_mismatch()
  show_season()
  show_booked()
  _ = readers.make_plan(request(1)) catch readers.Invalid(mistake) { return Console.print("{mistake}") }
}
END

stet run src/main.stet > printed
diff - printed <<'END'
ada ben
true emoji
emoji starts with 2 readers (A: 1, B: 1).
question ada paid true
2027-04-05 2027-03-15 2027-03-21
ada ben cem
"emoji" needs a size of at least one reader for each group
END
