import json

const ann = `{"id": "ann", "attributes": {"country": "DE", "opens": 7, "paid": true, "zip": "10"}}`

fn has_ann(audience: Str) -> Bool {
  json.decode<Subscriber>(ann).is_in(json.decode_strict<List<Condition>>(audience))
}

test "an audience with no conditions has everyone" { expect has_ann("[]") }

test "one_of and none_of compare values exactly" {
  expect has_ann(`[{"attribute": "country", "one_of": ["FR", "DE"]}]`)
  expect has_ann(`[{"attribute": "paid", "one_of": [true]}]`)
  expect has_ann(`[{"attribute": "opens", "one_of": [7.0]}]`)
  expect has_ann(`[{"attribute": "country", "none_of": ["FR"]}]`)
  expect not has_ann(`[{"attribute": "country", "none_of": ["FR", "DE"]}]`)
  expect not has_ann(`[{"attribute": "country", "one_of": ["de"]}]`)
  expect not has_ann(`[{"attribute": "country", "one_of": []}]`)
  expect not has_ann(`[{"attribute": "opens", "one_of": ["7"]}]`)
}

test "a range includes both its ends, and only numbers" {
  expect has_ann(`[{"attribute": "opens", "at_least": 7, "at_most": 7}]`)
  expect not has_ann(`[{"attribute": "opens", "at_least": 7.5}]`)
  expect not has_ann(`[{"attribute": "opens", "at_most": 6}]`)
  expect not has_ann(`[{"attribute": "zip", "at_least": 0}]`)
  expect not has_ann(`[{"attribute": "zip", "at_most": 99}]`)
}

test "every condition has to hold" {
  expect has_ann(`[{"attribute": "paid"}, {"attribute": "opens", "at_least": 7}]`)
  expect not has_ann(`[{"attribute": "paid"}, {"attribute": "opens", "at_least": 8}]`)
}

test "a missing attribute meets no condition" {
  expect not has_ann(`[{"attribute": "contry", "none_of": ["DE"]}]`)
  expect not has_ann(`[{"attribute": "age"}]`)
}

test "none_of compares numbers by value" {
  expect not has_ann(`[{"attribute": "opens", "none_of": [7.0]}]`)
  expect not has_ann(`[{"attribute": "opens", "none_of": [3, 70e-1]}]`)
  expect has_ann(`[{"attribute": "opens", "none_of": [7.01, "7", true]}]`)
}

test "each of a condition's limits has to hold, whatever others it has" {
  // Ann meets the first choice of each, and not the second.
  one_of = each("[6, 7.0]", "[6, 8]", "null")
  none_of = each("[8]", "[8, 7.0]", "[]")
  at_least = each("7", "7.5", "null")
  at_most = each("7", "6.5", "null")
  limits = "\"one_of\": {one_of}, \"none_of\": {none_of}, "
    + "\"at_least\": {at_least}, \"at_most\": {at_most}"
  is_kept_out = one_of == "[6, 8]" or none_of == "[8, 7.0]" or at_least == "7.5" or at_most == "6.5"
  expect has_ann("[\{\"attribute\": \"opens\", {limits}}]") == not is_kept_out
}

test "a number that's too large to compare doesn't slip past none_of" {
  bob = json.decode<Subscriber>(`{"id": "bob", "attributes": {"opens": 1e1000000000000000}}`)
  huge = each("1e1000000000000000", "10e999999999999999")
  audience = "[\{\"attribute\": \"opens\", \"none_of\": [{huge}]}]"
  expect not bob.is_in(json.decode_strict<List<Condition>>(audience))
}
