#!/bin/sh
# Adds the library to another project, as its user would, and calls it from there.
set -eu
library="$(cd "$(dirname "$0")/.." && pwd)"

stet new user tool empty > /dev/null
cd user
stet add "$library" news/readers
cat > src/main.stet <<'END'
import time
import news/readers { Proposal, Request, Subscriber, make_plan, summarize }

fn main() {
  plan = make_plan(Request {
    start: time.Date { year: 2027, month: 3, day: 15 },
    seed: 1,
    rest_days: 14,
    parts: ["subject"],
    subscribers: ["ada", "ben", "cem"].map(id => Subscriber { id }),
    proposals: [Proposal { id: "emoji", changes: ["subject"], size: 3 }],
  })

  Console.print(summarize(plan).trim())
}
END
test "$(stet run src/main.stet)" = "emoji starts with 3 readers (A: 2, B: 1)."
