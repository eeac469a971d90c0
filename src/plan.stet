// What the planner returns. Its dates are all none unless the request has `later_starts`.
import json { Json }
import time { Date }
import ./groups { Group }

// There's a decision for each proposal, in the request's order.
pub data Plan { tests: List<Decision> }

pub type Decision = started(Started) | postponed(Postponed)

pub data Started {
  id: Text,
  start: Date? = none,  // its first day
  end: Date? = none,    // its last day
  groups: List<Group>,
}

pub data Postponed {
  id: Text,
  reason: Reason,
  needed: Int,
  in_audience: Int,
  resting: Int,               // how many of its audience are in their rest period
  available: Int,             // the most readers that the planner could find for it
  blocked_by: List<Blocker>,  // empty unless the reason is competition
}

// A started test that outranks the postponed one. Withdrawing all its blockers would make room,
// and the planner finds none if any of them stays.
pub data Blocker {
  id: Text,
  parts: List<Text>,  // what they both change
  held: Int,  // how many of the audience it still had, once it had moved aside as far as it could
}

// A test is given the first reason that applies.
pub type Reason = small_audience | resting | competition

pub Plan is Json
pub Decision is Json { tag = :member("status") }
