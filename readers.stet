// Shares a newsletter's readers among competing tests. This is all that other projects can import.
pub module

import ./src/audience
import ./src/audit
import ./src/groups
import ./src/plan
import ./src/planner
import ./src/reasons
import ./src/request
import ./src/summary

pub type Request = request.Request
pub type Days = request.Days
pub type Subscriber = audience.Subscriber
pub type Value = audience.Value
pub type ValueType = audience.ValueType
pub type PastTest = request.PastTest
pub type Proposal = request.Proposal
pub type GroupNames = request.GroupNames
pub type Condition = audience.Condition
pub type Invalid = request.Invalid

pub type Plan = plan.Plan
pub type Decision = plan.Decision
pub type Started = plan.Started
pub type Waited = plan.Waited
pub type Group = groups.Group
pub type Postponed = plan.Postponed
pub type Reason = plan.Reason
pub type Blocker = plan.Blocker

// Decides which proposals start, when, and with which readers. It reads and writes nothing.
pub fn make_plan(round: Request) -> Plan fails Invalid uses nothing {
  claim succeeds == request.is_valid(round)
  claim if succeeds { audit.keeps_promises(round, result) }
  claim if succeeds { audit.rests_around_history(round, result) }
  claim if succeeds { audit.heeds_exclusions(round, result) }
  claim if succeeds { reasons.explains_missed_days(round, result) }
  claim never panics except ["deep recursion"]
  claim terminates

  planner.make_plan(round)
}

// Returns a line about each test, for editors.
pub fn summarize(finished: Plan) -> Text { summary.summarize(finished) }
