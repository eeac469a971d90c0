// A plan in words, for editors.
import printf
import time { Date }
import ./plan { Blocker, Decision, Plan, Postponed, Started }

pub fn summarize(plan: Plan) -> Text {
  var summary = ""
  for decision in plan.tests {
    line = match decision {
      :started(started) => describe_start(started)
      :postponed(postponed) => describe_postponement(postponed)
    }

    // Editors choose the names, so one could hold a line break or a terminal's escape code.
    summary.add("{printf.replace_control_chars(line)}\n")
  }

  summary
}

fn describe_start(started: Started) -> Text {
  total = started.groups.sum(group => group.readers.size)
  groups = started.groups.map(group => "{group.name}: {group.readers.size}").join(", ")
  dates = if from_to(started.start, started.end) is some(run) { ", {run}" } else { "" }
  "{started.id} starts with {readers(total)} ({groups}){dates}."
}

fn describe_postponement(postponed: Postponed) -> Text {
  why = match postponed.reason {
    :small_audience => "its audience has only {postponed.in_audience}"
    :resting => "its audience has {postponed.in_audience}, with {postponed.resting} resting"
    :competition => {
      blockers = postponed.blocked_by.map(describe_blocker).join(", and ")
      "could get {postponed.available}, because {blockers}"
    }
  }

  "{postponed.id} is postponed. It needs {readers(postponed.needed)}, but {why}."
}

fn describe_blocker(blocker: Blocker) -> Text {
  parts = blocker.parts.join(" and ")
  "{blocker.id} also changes {parts} and holds {blocker.held} of its audience"
}

fn from_to(start: Date?, end: Date?) -> Text? { "from {try start} to {try end}" }

fn readers(count: Int) -> Text { count.with_noun("reader", "readers") }
