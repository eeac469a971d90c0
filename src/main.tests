// These tests run the real main on a simulated machine.
import server/scenarios { CommandResult, run_command }

const request_json = """
  \{
    "start": "2027-03-15", "seed": 1, "rest_days": 7, "parts": ["subject"],
    "subscribers": [\{"id": "ann"}, \{"id": "bob"}],
    "history": [\{"id": "old", "ended": "2027-03-10", "readers": ["bob"]}],
    "proposals": [
      \{"id": "solo", "changes": ["subject"], "size": 1, "groups": ["all"]},
      \{"id": "pair", "changes": ["subject"], "size": 2}
    ]
  }
  """

fn with_tool(scene: fn()) {
  scenarios.run(main, autostart: false, files: [("request.json", request_json)], scene)
}

test "prints the plan for a file or for standard input" with scenarios {
  started = `{"status":"started","id":"solo","groups":[{"name":"all","readers":["ann"]}]}`
  postponed = `{"status":"postponed","id":"pair","reason":"resting",`
    + `"needed":2,"in_audience":2,"resting":1,"available":0,"blocked_by":[]}`
  expected = CommandResult { stdout: json.pretty("\{\"tests\":[{started},{postponed}]}") + "\n" }
  with_tool(() => {
    expect run_command("request.json") == expected
    expect run_command("", input: request_json) == expected
  })
}

test "prints a season's dates, and why a test waited" with scenarios {
  input = request_json
    .replace(`"seed"`, `"later_starts": ["2027-03-16", "2027-03-17"], "seed"`)
    .replace(`"rest_days": 7`, `"rest_days": 5`)
    .replace(`{"id": "ann"}, `, "")
    .replace(`"size": 1`, `"days": 3, "size": 1`)
    .replace(`["subject"], "size": 2`, `[], "days": 1, "size": 1, "groups": ["all"]`)
    .replace(`"id": "pair"`, `"id": "late", "not_before": "2027-03-17"`)
  started = `{"status":"started","id":"solo","start":"2027-03-16","end":"2027-03-18",`
    + `"waited":{"on":"2027-03-15","reason":"resting",`
    + `"needed":1,"in_audience":1,"resting":1,"available":0,"blocked_by":[]},`
    + `"groups":[{"name":"all","readers":["bob"]}]}`
  postponed = `{"status":"postponed","id":"late","on":"2027-03-17","reason":"competition",`
    + `"needed":1,"in_audience":1,"resting":0,"available":0,"blocked_by":[`
    + `{"id":"solo","start":"2027-03-16","end":"2027-03-18","parts":[],"held":1}]}`
  expected = CommandResult { stdout: json.pretty("\{\"tests\":[{started},{postponed}]}") + "\n" }
  with_tool(() => { expect run_command("", input: input) == expected })
}

fn expect_refusal(replaced: Str, replacement: Str, message: Str) {
  expect run_command("", input: request_json.replace(replaced, replacement))
    == CommandResult { exit_code: 1, stderr: "readers: {message}\n" }
}

test "started may be null, and makes no difference without later_starts" with scenarios {
  undated = request_json.replace("2027-03-10", "2027-06-13")
  input = undated.replace(`"ended"`, "\"started\": {each("null", `"2027-06-07"`)}, \"ended\"")
  with_tool(() => {
    expect run_command("", input: input) == run_command("", input: undated)
    expect run_command("", input: input).stdout.contains(`"resting": 1`)
  })
}

test "a mistake in the request is named, and no plan is printed" with scenarios {
  with_tool(() => {
    expect_refusal(
      "history",
      "histroy",
      `line 4: histroy isn't allowed here. Did you mean history?`,
    )
    expect_refusal(`"rest_days": 7`, `"rest_days": -1`, `"rest_days": must be at least 0`)
    expect_refusal("03-10", "02-30", `"history[0].ended": must be a date, such as 2026-01-02`)
    expect_refusal(
      `"ended"`,
      `"started": "2027-03-11", "ended"`,
      `"old" in the history starts after it ends`,
    )
    expect_refusal(`["all"]`, "[]", `"proposals[0].groups": has to name at least one group`)
    expect_refusal("pair", "solo", `two proposals have the id "solo"`)
    expect_refusal(
      `"parts": ["subject"]`,
      `"parts": []`,
      `"solo" changes "subject", which isn't in parts`,
    )
  })
}

test "a mistake in a season names later_starts or the proposal" with scenarios {
  with_tool(() => {
    expect_refusal(
      `"seed"`,
      `"later_starts": ["2027-03-22", "2027-03-22"], "seed"`,
      "later_starts has to be strictly rising, and after start",
    )
    expect_refusal(`"seed"`, `"later_starts": [], "seed"`, `"solo" needs days, of at least 1`)
    expect_refusal(
      `"size": 2`,
      `"size": 2, "days": 7`,
      `"pair" has days, not_before or end_by, which need later_starts`,
    )

    input = request_json
      .replace(`"seed"`, `"later_starts": [], "seed"`)
      .replace(`"size"`, `"days": 7, "end_by": "2027-03-20", "size"`)
    message = `no day suits "solo", since it would start too early or end too late`
    expect run_command("", input: input)
      == CommandResult { exit_code: 1, stderr: "readers: {message}\n" }
  })
}

test "a none_of that can't match a reader is refused, with its names quoted" with scenarios {
  input = request_json
    .replace(`{"id": "bob"}`, `{"id": "b\"ob", "attributes": {"zip\ncode": 10115}}`)
    .replace(`"size": 2`, `"size": 2, "audience": [{"attribute": "zip\ncode", "none_of": ["1"]}]`)
  message = `"pair" has a none_of that can't match "b\"ob", whose "zip\ncode" is a number`
  with_tool(() => {
    expect run_command("", input: input)
      == CommandResult { exit_code: 1, stderr: "readers: {message}\n" }
  })
}

test "a missing file and a closed output have their own exit codes" with scenarios {
  with_tool(() => {
    expect run_command("x")
      == CommandResult { exit_code: 2, stderr: "readers: \"x\": no such file or folder\n" }

    process = scenarios.start_command("request.json")
    process.close_output()
    expect process.wait_for_exit(1m) == 3
  })
}

test "a damaged request is planned or refused, and never panics" (position: u16, new_byte: u8?) {
  var input = copy request_json.bytes
  index = Int(position) % input.size
  if new_byte is some(byte) { input[index] = byte } else { input.truncate(index) }
  request = json.decode_strict<Request>(input) catch _ { return }
  plan = planner.make_plan(request) catch _ { return }
  expect plan.tests.size == request.proposals.size
}

test "a null one_of is refused, just as a null none_of is" with scenarios {
  list = each("one_of", "none_of")
  with_tool(() => {
    expect_refusal(
      `"size": 2`,
      "\"size\": 2, \"audience\": [\{\"attribute\": \"customer\", \"{list}\": null}]",
      "\"proposals[1].audience[0].{list}\": is null",
    )
  })
}

test "a null at_least or at_most counts as left out, and an empty one_of has nobody"
    with scenarios {
  input = `
    {
      "start": "2027-03-01", "seed": 1, "rest_days": 7, "parts": ["subject"],
      "subscribers": [
        {"id": "ada", "attributes": {"opens": 0}}, {"id": "ben", "attributes": {"opens": 2}},
        {"id": "cem", "attributes": {"opens": 4}}, {"id": "dot", "attributes": {"opens": 6}}
      ],
      "proposals": [
        {"id": "keen", "changes": ["subject"], "size": 4,
         "audience": [{"attribute": "opens", "at_least": 2, "at_most": null}]},
        {"id": "quiet", "changes": ["subject"], "size": 2,
         "audience": [{"attribute": "opens", "at_least": null, "at_most": 2}]},
        {"id": "invitees", "changes": ["subject"], "size": 2,
         "audience": [{"attribute": "opens", "one_of": []}]}
      ]
    }
    `
  with_tool(() => {
    expect run_command("--summary", input: input).stdout.lines() == [
      "keen is postponed. It needs 4 readers, but its audience has only 3.",
      "quiet starts with 2 readers (A: 1, B: 1).",
      "invitees is postponed. It needs 2 readers, but its audience has only 0.",
    ]
  })
}
