// A `none_of` that can't match a reader of its audience gets the request refused.
import json
import random
import ./audience { Condition, Subscriber, Value }
import ./builders { booked_by_id, proposal, request_for }
import ./planner { make_plan }
import ./request { Proposal, Request }
import ./summary { summarize }

const names: List<Text> = ["ada", "ben", "cem", "dot", "eli"]

const customers: List<Text> = [
  `{"customer": 1000}`,
  `{"customer": 1001}`,
  `{"customer": 1002}`,
  `{"customer": 1003}`,
]

const zips: List<Text> = [
  `{"zip": "01067"}`,
  `{"zip": "01069"}`,
  `{"zip": 10115}`,
  `{"zip": 10115}`,
  `{"zip": 20095}`,
]

// Each of `attributes` is one subscriber's, as JSON.
fn round(attributes: [Text], take proposals: List<Proposal>) -> Request {
  subscribers = List.filled_by(attributes.size, i => Subscriber {
    id: names[i],
    attributes: json.decode<Map<Text, Value>>(attributes[i]) catch _ { panic("that isn't JSON") },
  })

  Request { ..request_for(0, proposals), subscribers }
}

fn aimed(id: Str, changes: Str, size: Int, audience: Str) -> Proposal {
  Proposal {
    ..proposal(id, changes, size),
    audience: json.decode_strict<List<Condition>>(audience),
  }
}

// Returns the plan's summary, or else the reason that there's no plan.
fn outcome(request: Request) -> Text {
  summarize(make_plan(request)) catch e { "{e}" }
}

test "customer numbers that are listed as text are refused" {
  coupon = aimed("coupon", "offer", 4, `[{"attribute": "customer", "none_of": ["1000", "1001"]}]`)
  expect outcome(round(customers, [coupon]))
    == `"coupon" has a none_of that can't match "ada", whose "customer" is a number`
}

test "a boolean that's listed as text is refused" {
  readers: List<Text> = [
    `{}`,
    `{"opted_out": true}`,
    `{"opted_out": false}`,
    `{"opted_out": false}`,
  ]
  coupon = aimed("coupon", "offer", 2, `[{"attribute": "opted_out", "none_of": ["true"]}]`)
  expect outcome(round(readers, [coupon]))
    == `"coupon" has a none_of that can't match "ben", whose "opted_out" is a boolean`
}

test "a list is refused if it can only match some of its audience" {
  coupon = aimed("coupon", "offer", 2, `[{"attribute": "zip", "none_of": ["10115", "01067"]}]`)
  expect outcome(round(zips, [coupon]))
    == `"coupon" has a none_of that can't match "cem", whose "zip" is a number`
}

test "one value of each type is enough, and values still aren't converted" {
  expect outcome(round(zips, [
    aimed("coupon", "offer", 2, `[{"attribute": "zip", "none_of": [10115, "01067"]}]`),
    aimed("emoji", "subject", 3, `[{"attribute": "zip", "none_of": [10115, "01067"]}]`),
    aimed("wide", "layout", 4, `[{"attribute": "zip", "none_of": ["10115", 20095]}]`),
  ])).lines()
    == [
      "coupon starts with 2 readers (A: 1, B: 1).",
      "emoji is postponed. It needs 3 readers, but its audience has only 2.",
      "wide starts with 4 readers (A: 2, B: 2).",
    ]
}

test "a resting reader and a hopeless proposal count, and the first proposal listed is named" {
  coupon = aimed("coupon", "offer", 2, `[{"attribute": "customer", "none_of": ["1000"]}]`)
  var request = round(
    [`{"customer": 1000}`, `{"customer": 1001}`, `{"customer": "1002"}`],
    [
      proposal("emoji", "subject", 2),
      aimed("win-back", "offer", 50, `[{"attribute": "customer", "none_of": [1002]}]`),
      Proposal { ..coupon, priority: 9 },
    ],
  )
  request.history = [booked_by_id("old", none, "2027-03-12", ["cem"])]
  expect outcome(request)
    == `"win-back" has a none_of that can't match "cem", whose "customer" is text`
}

test "a subscriber who's outside the audience anyway doesn't count" {
  readers: List<Text> = [
    `{"country": "DE", "opens": 3}`,
    `{"country": "DE", "opens": 7}`,
    `{"country": "DE", "opens": 9}`,
    `{"country": "US", "opens": "n/a"}`,
    `{"country": "DE"}`,
  ]
  germans = `[{"attribute": "opens", "none_of": [7]}, {"attribute": "country", "one_of": ["DE"]}]`
  expect outcome(round(readers, [
    aimed("coupon", "offer", 2, germans),
    aimed("emoji", "subject", 3, `[{"attribute": "opens", "none_of": [7], "at_least": 0}]`),
  ])).lines()
    == [
      "coupon starts with 2 readers (A: 1, B: 1).",
      "emoji is postponed. It needs 3 readers, but its audience has only 2.",
    ]
}

test "an empty none_of, an attribute that nobody has and a one_of of the wrong type are planned" {
  expect outcome(round(customers, [
    aimed("coupon", "offer", 4, `[{"attribute": "customer", "none_of": []}]`),
    aimed("emoji", "subject", 2, `[{"attribute": "custmer", "none_of": ["1000"]}]`),
    aimed("wide", "layout", 2, `[{"attribute": "customer", "one_of": ["1000", "1001"]}]`),
  ])).lines()
    == [
      "coupon starts with 4 readers (A: 2, B: 2).",
      "emoji is postponed. It needs 2 readers, but its audience has only 0.",
      "wide is postponed. It needs 2 readers, but its audience has only 0.",
    ]
}

test "any other mistake is named first, even in a later proposal" {
  coupon = aimed("coupon", "offer", 2, `[{"attribute": "customer", "none_of": ["1000"]}]`)
  expect outcome(round(customers, [coupon, proposal("emoji", "subjct", 2)]))
    == `"emoji" changes "subjct", which isn't in parts`
  expect outcome(round(customers, [coupon, proposal("emoji", "subject", 1)]))
    == `"emoji" needs a size of at least one reader for each group`
}

// The model works on values as they're written in JSON, and calls nothing of the planner's.
const written_values: List<Text> = ["1", "2", `"1"`, `"true"`, "true", "false"]
const attribute_names: List<Text> = ["a", "b"]

data Limits { attribute: Text, one_of: List<Text>?, none_of: List<Text>, is_ranged: Bool }
data World { readers: List<Map<Text, Text>>, audiences: List<List<Limits>> }

fn random_world(edit rng: random.Rng) -> World {
  readers = List.filled_by(rng.between(0, names.size), _ => {
    Map.of(rng.sample(attribute_names, rng.between(1, 2)), name => {
      (name, written_values[rng.below(written_values.size)])
    })
  })

  audiences = List.filled_by(rng.between(1, 3), _ => List.filled_by(rng.below(4), _ => Limits {
    attribute: attribute_names[rng.below(attribute_names.size)],
    one_of: if rng.below(4) == 0 { rng.sample(written_values, 4) } else { none },
    none_of: rng.sample(written_values, rng.below(4)),
    is_ranged: rng.below(6) == 0,
  }))

  World { readers, audiences }
}

fn Limits.json(self) -> Text {
  one_of = if @one_of is some(values) { "\"one_of\": [{values.join(", ")}], " } else { "" }
  at_least = if @is_ranged { "2" } else { "null" }
  "\{\"attribute\": \"{@attribute}\", {one_of}"
    + "\"none_of\": [{@none_of.join(", ")}], \"at_least\": {at_least}}"
}

fn Limits.let_in(self, reader: Map<Text, Text>) -> Bool {
  value = reader.get(@attribute) else return false
  (@one_of else written_values).has(value)
    and not @none_of.has(value)
    and (value == "2" or not @is_ranged)
}

fn type_of(value: Str) -> Text {
  if value.starts_with("\"") { return "text" }
  if value.to_int() is none { "a boolean" } else { "a number" }
}

fn World.refusal(self) -> Text? {
  for test, audience in @audiences {
    for i, reader in @readers {
      if not audience.all(limits => limits.let_in(reader)) { continue }
      for limits in audience {
        held = type_of(reader[limits.attribute])
        if limits.none_of.size > 0 and not limits.none_of.map(value => type_of(value)).has(held) {
          return "\"t{test}\" has a none_of that can't match \"{names[i]}\", "
            + "whose \"{limits.attribute}\" is {held}"
        }
      }
    }
  }

  none
}

// The seed, the sizes, the priorities and who is resting should all make no difference.
fn World.request(self, edit rng: random.Rng) -> Request {
  attributes = @readers.map(reader => {
    "\{{reader.map((name, value) => "\"{name}\": {value}").join(", ")}}"
  })

  proposals = List.filled_by(@audiences.size, test => {
    audience = "[{@audiences[test].map(limits => limits.json()).join(", ")}]"
    Proposal { ..aimed("t{test}", "offer", rng.between(2, 4), audience), priority: rng.below(3) }
  })

  resting = booked_by_id("old", none, "2027-03-12", rng.sample(names, 2))
  Request { ..round(attributes, proposals), seed: rng.below(100), history: [resting] }
}

test "a drawn request is refused just when the rule says, and its first mismatch is named" {
  var refusals = 0
  for seed in 0..3000 {
    var rng = random.new(seed)
    world = random_world(edit rng)
    request = world.request(edit rng)
    if world.refusal() is some(message) {
      expect outcome(request) == message
      refusals += 1
    } else {
      expect make_plan(request) succeeds
    }
  }

  // Both answers have to be common, or the test would show little.
  expect 500 <= refusals <= 2500
}
