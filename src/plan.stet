// What the planner returns. Its dates are all none unless the request has `later_starts`.
import json { Json }
import time { Date }
import ./groups { Group }

// There's a decision for each proposal, in the request's order.
pub data Plan { tests: List<Decision> }

pub type Decision = started(Started) | postponed(Postponed)

pub data Started {
  id: Text,
  start: Date? = none,     // its first day
  end: Date? = none,       // its last day
  waited: Waited? = none,  // none if it got the first day that suits it
  groups: List<Group>,
}

pub data Postponed {
  id: Text,
  on: Date? = none,  // the last day that suits it, which the rest is about
  reason: Reason,
  needed: Int,
  in_audience: Int,
  resting: Int,               // how many of its audience the history rules out
  available: Int,             // the most readers that the planner could find for it
  blocked_by: List<Blocker>,  // empty unless the reason is competition
}

// Why a started test missed the latest suitable day before its own, in a postponement's terms.
pub data Waited {
  on: Date,
  reason: Reason,
  needed: Int,
  in_audience: Int,
  resting: Int,
  available: Int,
  blocked_by: List<Blocker>,
}

// Returns none outside a season, where no test starts after it has missed a day.
pub fn Waited.of(told: Postponed) -> Waited? {
  Postponed { on, reason, needed, in_audience, resting, available, blocked_by, .. } = told
  Waited { on: try on, reason, needed, in_audience, resting, available, blocked_by }
}

// What a test is told about the latest day that it missed, whether or not it started later.
pub fn Decision.explanation(self) -> Postponed? {
  match self {
    :postponed(postponed) => postponed
    :started(started) => {
      Waited { on, reason, needed, in_audience, resting, available, blocked_by } =
        try started.waited
      Postponed { id: started.id, on, reason, needed, in_audience, resting, available, blocked_by }
    }
  }
}

// A started test that outranks the one that missed a day. Withdrawing all its blockers would make
// room on that day, and the planner finds none if any of them stays.
pub data Blocker {
  id: Text,
  start: Date? = none,
  end: Date? = none,
  parts: List<Text>,  // what they both change, which may be nothing if their days differ
  held: Int,  // how many of the audience it still had, once it had moved aside as far as it could
}

// A test is given the first reason that applies.
pub type Reason = small_audience | resting | competition

pub Plan is Json
pub Decision is Json { tag = :member("status") }
