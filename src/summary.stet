// A plan in words, for editors.
import printf
import time { Date }
import ./plan { Blocker, Decision, Plan, Postponed, Started }

pub fn summarize(plan: Plan) -> Text {
  var summary = ""
  for decision in plan.tests {
    var line = match decision {
      :started(started) => describe_start(started)
      :postponed(postponed) => "{postponed.id} is postponed."
    }

    if decision.explanation() is some(told) { line.add(" {describe_miss(told)}") }

    // Editors choose the names, so one could hold a line break or a terminal's escape code.
    summary.add("{printf.replace_control_chars(line)}\n")
  }

  summary
}

fn describe_start(started: Started) -> Text {
  total = started.groups.sum(group => group.readers.size)
  groups = started.groups.map(group => "{group.name}: {group.readers.size}").join(", ")
  dates = if from_to(started.start, started.end) is some(run) { ", {run}" } else { "" }
  "{started.id} starts with {readers(total)} ({groups}){dates}."
}

fn describe_miss(postponed: Postponed) -> Text {
  why = match postponed.reason {
    :small_audience => "its audience has only {postponed.in_audience}"
    :resting => "its audience has {postponed.in_audience}, with {postponed.resting} resting"
    :competition => {
      blockers =
        postponed.blocked_by.map(rival => describe_blocker(rival, postponed.on)).join(", and ")
      "could get {postponed.available}, because {blockers}"
    }
  }

  subject = if postponed.on is some(day) { "On {day} it" } else { "It" }
  "{subject} needs {readers(postponed.needed)}, but {why}."
}

fn describe_blocker(blocker: Blocker, on: Date?) -> Text {
  clash = if blocker.start != on and from_to(blocker.start, blocker.end) is some(run) {
    "runs {run}"
  } else {
    "also changes {blocker.parts.join(" and ")}"
  }

  "{blocker.id} {clash} and holds {blocker.held} of its audience"
}

fn from_to(start: Date?, end: Date?) -> Text? { "from {try start} to {try end}" }

fn readers(count: Int) -> Text { count.with_noun("reader", "readers") }
