// A `none_of` that can't match a reader of its audience gets the request refused.
import json
import ./audience { Condition, Subscriber, Value }
import ./planner { make_plan }
import ./request { PastTest, Proposal, Request }
import ./samples { date, proposal, request_for }
import ./summary { summarize }

const names: List<Text> = ["ada", "ben", "cem", "dot", "eli"]

const customers: List<Text> = [
  `{"customer": 1000}`,
  `{"customer": 1001}`,
  `{"customer": 1002}`,
  `{"customer": 1003}`,
]

const zips: List<Text> = [
  `{"zip": "01067"}`,
  `{"zip": "01069"}`,
  `{"zip": 10115}`,
  `{"zip": 10115}`,
  `{"zip": 20095}`,
]

// Each of `attributes` is one subscriber's, as JSON.
fn round(attributes: [Text], take proposals: List<Proposal>) -> Request {
  subscribers = List.filled_by(attributes.size, i => Subscriber {
    id: names[i],
    attributes: json.decode<Map<Text, Value>>(attributes[i]) catch _ { panic("that isn't JSON") },
  })

  Request { ..request_for(0, proposals), subscribers }
}

fn aimed(id: Str, changes: Str, size: Int, audience: Str) -> Proposal {
  Proposal {
    ..proposal(id, changes, size),
    audience: json.decode_strict<List<Condition>>(audience),
  }
}

// Returns the plan's summary, or else the reason that there's no plan.
fn outcome(request: Request) -> Text {
  summarize(make_plan(request)) catch e { "{e}" }
}

test "customer numbers that are listed as text are refused" {
  coupon = aimed("coupon", "offer", 4, `[{"attribute": "customer", "none_of": ["1000", "1001"]}]`)
  expect outcome(round(customers, [coupon]))
    == `"coupon" has a none_of that can't match "ada", whose "customer" is a number`
}

test "a boolean that's listed as text is refused" {
  readers: List<Text> = [
    `{}`,
    `{"opted_out": true}`,
    `{"opted_out": false}`,
    `{"opted_out": false}`,
  ]
  coupon = aimed("coupon", "offer", 2, `[{"attribute": "opted_out", "none_of": ["true"]}]`)
  expect outcome(round(readers, [coupon]))
    == `"coupon" has a none_of that can't match "ben", whose "opted_out" is a boolean`
}

test "a list is refused if it can only match some of its audience" {
  coupon = aimed("coupon", "offer", 2, `[{"attribute": "zip", "none_of": ["10115", "01067"]}]`)
  expect outcome(round(zips, [coupon]))
    == `"coupon" has a none_of that can't match "cem", whose "zip" is a number`
}

test "one value of each type is enough, and values still aren't converted" {
  expect outcome(round(zips, [
    aimed("coupon", "offer", 2, `[{"attribute": "zip", "none_of": [10115, "01067"]}]`),
    aimed("emoji", "subject", 3, `[{"attribute": "zip", "none_of": [10115, "01067"]}]`),
    aimed("wide", "layout", 4, `[{"attribute": "zip", "none_of": ["10115", 20095]}]`),
  ])).lines()
    == [
      "coupon starts with 2 readers (A: 1, B: 1).",
      "emoji is postponed. It needs 3 readers, but its audience has only 2.",
      "wide starts with 4 readers (A: 2, B: 2).",
    ]
}

test "a resting reader and a hopeless proposal count, and the first proposal listed is named" {
  coupon = aimed("coupon", "offer", 2, `[{"attribute": "customer", "none_of": ["1000"]}]`)
  var request = round(
    [`{"customer": 1000}`, `{"customer": 1001}`, `{"customer": "1002"}`],
    [
      proposal("emoji", "subject", 2),
      aimed("win-back", "offer", 50, `[{"attribute": "customer", "none_of": [1002]}]`),
      Proposal { ..coupon, priority: 9 },
    ],
  )
  request.history = [PastTest { id: "old", ended: date("2027-03-12"), readers: ["cem"] }]
  expect outcome(request)
    == `"win-back" has a none_of that can't match "cem", whose "customer" is text`
}

test "a subscriber who's outside the audience anyway doesn't count" {
  readers: List<Text> = [
    `{"country": "DE", "opens": 3}`,
    `{"country": "DE", "opens": 7}`,
    `{"country": "DE", "opens": 9}`,
    `{"country": "US", "opens": "n/a"}`,
    `{"country": "DE"}`,
  ]
  germans = `[{"attribute": "opens", "none_of": [7]}, {"attribute": "country", "one_of": ["DE"]}]`
  expect outcome(round(readers, [
    aimed("coupon", "offer", 2, germans),
    aimed("emoji", "subject", 3, `[{"attribute": "opens", "none_of": [7], "at_least": 0}]`),
  ])).lines()
    == [
      "coupon starts with 2 readers (A: 1, B: 1).",
      "emoji is postponed. It needs 3 readers, but its audience has only 2.",
    ]
}

test "an empty none_of, an attribute that nobody has and a one_of of the wrong type are planned" {
  expect outcome(round(customers, [
    aimed("coupon", "offer", 4, `[{"attribute": "customer", "none_of": []}]`),
    aimed("emoji", "subject", 2, `[{"attribute": "custmer", "none_of": ["1000"]}]`),
    aimed("wide", "layout", 2, `[{"attribute": "customer", "one_of": ["1000", "1001"]}]`),
  ])).lines()
    == [
      "coupon starts with 4 readers (A: 2, B: 2).",
      "emoji is postponed. It needs 2 readers, but its audience has only 0.",
      "wide is postponed. It needs 2 readers, but its audience has only 0.",
    ]
}

test "any other mistake is named first, even in a later proposal" {
  coupon = aimed("coupon", "offer", 2, `[{"attribute": "customer", "none_of": ["1000"]}]`)
  expect outcome(round(customers, [coupon, proposal("emoji", "subjct", 2)]))
    == `"emoji" changes "subjct", which isn't in parts`
  expect outcome(round(customers, [coupon, proposal("emoji", "subject", 1)]))
    == `"emoji" needs a size of at least one reader for each group`
}
