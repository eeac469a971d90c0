// Calls the library directly. Two subject tests want three of the same four readers.
import readers { Proposal, Request, Subscriber, make_plan }
import time

fn main() {
  plan = make_plan(Request {
    start: time.Date { year: 2027, month: 3, day: 15 },
    seed: 1,
    rest_days: 14,
    parts: ["subject"],
    subscribers: ["ada", "ben", "cem", "dot"].map(id => Subscriber { id }),
    proposals: [
      Proposal { id: "emoji", changes: ["subject"], size: 3 },
      Proposal { id: "question", changes: ["subject"], size: 3, priority: 1 },
    ],
  })

  for decision in plan.tests {
    match decision {
      :started(test) => for group in test.groups {
        Console.print("{test.id} {group.name}: {group.readers.join(", ")}")
      }
      :postponed(test) => for blocker in test.blocked_by {
        Console.print("{test.id} waits for {blocker.id}")
      }
    }
  }
}
