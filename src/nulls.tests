// A null that's quietly dropped can lift a limit, so each is refused unless README.md lists it.
import json
import ./request { Request }

// This has every field that a request can have.
const complete = `
  {
    "start": "2027-03-01", "later_starts": ["2027-03-08"], "seed": 1, "rest_days": 7,
    "parts": ["subject"],
    "subscribers": [{"id": "ann", "attributes": {"n": 7}}],
    "history": [{"id": "old", "started": "2027-02-01", "ended": "2027-02-07", "readers": ["ann"]}],
    "proposals": [{
      "id": "offer", "changes": ["subject"], "size": 2, "priority": 1, "groups": ["A"],
      "days": 7, "not_before": "2027-03-01", "end_by": "2027-04-01",
      "audience": [{"attribute": "n", "one_of": [7], "none_of": [8], "at_least": 1, "at_most": 9}]
    }]
  }
  `

const may_be_null: List<Text> = [
  "later_starts", "started", "days", "not_before", "end_by", "at_least", "at_most",
]

// The path to each value inside this one.
fn places_in(tree: json.Tree) -> List<List<Text>> {
  children: List<(Text, json.Tree)> = match tree {
    :list(items) => List.filled_by(items.size, i => ("{i}", items[i]))
    :object(fields) => List.filled_by(fields.names.size, i => (fields.names[i], fields.values[i]))
    else => []
  }

  children.flat_map(((step, child)) => [[step]] + places_in(child).map(path => [step] + path))
}

fn refused_at(request: json.Tree) -> Text {
  _ = json.decode_strict<Request>(request.json()) catch e { return e.path }
  "nowhere"
}

test "a null anywhere in a request is refused by its place, or is known to count as left out" {
  whole = json.decode<json.Tree>(complete)
  places = places_in(whole)
  path = places[each(0..places.size)].map(step => step[..])
  var with_null = copy whole, without = copy whole
  expect with_null.put_at(path, :null) and without.remove_at(path) is not none
  if may_be_null.has(path[path.size - 1]) {
    expect json.decode_strict<Request>(with_null.json())
      == json.decode_strict<Request>(without.json())
  } else {
    steps = path.map(step => if step.to_int() is none { ".{step}" } else { "[{step}]" })
    expect refused_at(with_null) == steps.join("")[1..]
  }
}

test "a request is written as JSON that reads back the same, with or without its limits" {
  var request = json.decode_strict<Request>(complete)
  edit condition = request.proposals[0].audience[0]
  condition.one_of = each(none, [], condition.one_of)
  condition.at_least = each(none, condition.at_least)
  condition.at_most = each(none, condition.at_most)
  expect json.decode_strict<Request>(json.encode(request)) == request
}
