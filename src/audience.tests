import json
import random

const ann = `{"id": "ann", "attributes": {"country": "DE", "opens": 7, "paid": true, "zip": "10"}}`

fn is_in(subscriber: Subscriber, audience: Str) -> Bool {
  Audience(json.decode_strict<List<Condition>>(audience)).has(subscriber)
}

fn has_ann(audience: Str) -> Bool { is_in(json.decode<Subscriber>(ann), audience) }

test "an audience with no conditions has everyone" { expect has_ann("[]") }

test "one_of and none_of compare values exactly" {
  expect has_ann(`[{"attribute": "country", "one_of": ["FR", "DE"]}]`)
  expect has_ann(`[{"attribute": "paid", "one_of": [true]}]`)
  expect has_ann(`[{"attribute": "opens", "one_of": [7.0]}]`)
  expect has_ann(`[{"attribute": "country", "none_of": ["FR"]}]`)
  expect not has_ann(`[{"attribute": "country", "none_of": ["FR", "DE"]}]`)
  expect not has_ann(`[{"attribute": "country", "one_of": ["de"]}]`)
  expect not has_ann(`[{"attribute": "country", "one_of": []}]`)
  expect not has_ann(`[{"attribute": "opens", "one_of": ["7"]}]`)
}

test "a range includes both its ends, and only numbers" {
  expect has_ann(`[{"attribute": "opens", "at_least": 7, "at_most": 7}]`)
  expect not has_ann(`[{"attribute": "opens", "at_least": 7.5}]`)
  expect not has_ann(`[{"attribute": "opens", "at_most": 6}]`)
  expect not has_ann(`[{"attribute": "zip", "at_least": 0}]`)
  expect not has_ann(`[{"attribute": "zip", "at_most": 99}]`)
}

test "every condition has to hold" {
  expect has_ann(`[{"attribute": "paid"}, {"attribute": "opens", "at_least": 7}]`)
  expect not has_ann(`[{"attribute": "paid"}, {"attribute": "opens", "at_least": 8}]`)
}

test "a missing attribute meets no condition" {
  expect not has_ann(`[{"attribute": "contry", "none_of": ["DE"]}]`)
  expect not has_ann(`[{"attribute": "age"}]`)
}

test "none_of compares numbers by value" {
  expect not has_ann(`[{"attribute": "opens", "none_of": [7.0]}]`)
  expect not has_ann(`[{"attribute": "opens", "none_of": [3, 70e-1]}]`)
  expect has_ann(`[{"attribute": "opens", "none_of": [7.01, "7", true]}]`)
}

test "each of a condition's limits has to hold, whatever others it has" {
  // Ann meets the first choice of each, and not the second.
  one_of = each(`"one_of": [6, 7.0],`, `"one_of": [6, 8],`, "")
  none_of = each("[8]", "[8, 7.0]", "[]")
  at_least = each("7", "7.5", "null")
  at_most = each("7", "6.5", "null")
  limits = "{one_of} \"none_of\": {none_of}, " + "\"at_least\": {at_least}, \"at_most\": {at_most}"
  is_kept_out =
    one_of.contains("8") or none_of == "[8, 7.0]" or at_least == "7.5" or at_most == "6.5"
  expect has_ann("[\{\"attribute\": \"opens\", {limits}}]") == not is_kept_out
}

test "a number that's too large to compare doesn't slip past none_of" {
  bob = json.decode<Subscriber>(`{"id": "bob", "attributes": {"opens": 1e1000000000000000}}`)
  huge = each("1e1000000000000000", "10e999999999999999")
  audience = "[\{\"attribute\": \"opens\", \"none_of\": [{huge}]}]"
  expect not is_in(bob, audience)
}

test "a number that's too large to compare still differs from an ordinary one" {
  expect has_ann(`[{"attribute": "opens", "none_of": [1e1000000000000000]}]`)
  expect not has_ann(`[{"attribute": "opens", "none_of": [7e0000000000000000]}]`)
}

// The numbers in a row are equal, and differ from those of other rows, though some round alike.
const spellings: List<Text> = [
  "0 -0 0.0 -0.0 0e5",
  "1e-400 10e-401",
  "-1e-400",
  "7 7.0 70e-1 0.7E+1 7e-00000000000000000000000 0.07e+00000000000000000000002",
  "-7 -7.00",
  "0.1 1e-1",
  "0.1000000000000000000001",
  "9007199254740992 9.007199254740992e15",
  "9007199254740993 9007199254740993.0 90071992547409930000000000e-10",
  "123456789012345678901234567890 1.2345678901234567890123456789e29",
  "1e400 10e399",
  "2e400",
  "-1e400",
  `"7"`,
  "true",
]

test "a value is in a list just if it's there in some spelling" {
  row = each(0..spellings.size)
  others = spellings.filter(other => other != spellings[row]).join(" ").replace(" ", ", ")
  for value in spellings[row].words() {
    bob = json.decode<Subscriber>("\{\"id\": \"bob\", \"attributes\": \{\"n\": {value}}}")
    expect not is_in(bob, "[\{\"attribute\": \"n\", \"one_of\": [{others}]}]")
    expect is_in(bob, "[\{\"attribute\": \"n\", \"none_of\": [{others}]}]")
    for same in spellings[row].words() {
      expect is_in(bob, "[\{\"attribute\": \"n\", \"one_of\": [{others}, {same}]}]")
      expect not is_in(bob, "[\{\"attribute\": \"n\", \"none_of\": [{others}, {same}]}]")
    }
  }
}

test "cards of 20 digits are told apart by their last, however they're spelled" {
  (limit, expected) = each(
    (
      `"none_of": [8.949020000123456789e19, 89490200001234567892.000, 89490200001234567894, `
        + `-89490200001234567895, 89490200001234567896.5]`,
      "13567",
    ),
    (
      `"one_of": [8.949020000123456789e19, 89490200001234567891, 8949020000123456789700e-2, `
        + `89490200001234567898]`,
      "017",
    ),
  )
  for n in 0..8 {
    bob = json.decode<Subscriber>(
      "\{\"id\": \"bob\", \"attributes\": \{\"card\": 8949020000123456789{n}}}"
    )
    expect is_in(bob, "[\{\"attribute\": \"card\", {limit}}]") == expected.contains("{n}")
  }
}

// There are few enough values that many are equal or round alike, and each has many spellings.
fn random_number(edit rng: random.Rng) -> json.Number {
  sign = if rng.chance(0.2) { "-" } else { "" }
  zeros = rng.below(3)
  length = [1, 15, 18, 20, 25][rng.below(5)]
  digits = "8" + "0".repeat(length - 1) + "{rng.below(2)}" + "0".repeat(zeros)
  scale = [0, 0, 0, -20, 400, -400, 10.pow(15), -(10.pow(15))][rng.below(8)] - zeros
  point = rng.below(digits.size)
  source = match rng.below(4) {
    0 => "{digits}E{scale}"
    1 => "0.00{digits}e{scale + digits.size + 2}"
    2 if point > 0 => "{digits[..point]}.{digits[point..]}e{scale + digits.size - point}"
    else => if rng.chance(0.1) { "0" } else { digits[..digits.size - zeros] }
  }

  json.Number.of(sign + source) else panic("it's a number")
}

test "a list has a number just if comparing it with each listed one says so" {
  var rng = random.new(1), matches = 0
  for _ in 0..5000 {
    number = random_number(edit rng)
    listed = List.filled_by(rng.below(20), _ => random_number(edit rng))
    is_listed = listed.any(other => number.compare(other) == 0)
    is_doubtful = listed.any(other => {
      number.compare(other) is none
        and number.float().map(x => x.abs()) == other.float().map(x => x.abs())
    })

    bob = Subscriber { id: "bob", attributes: Map.of_pairs([("n", :number(number))]) }
    values = listed.map(other => Value.number(other))
    expect Audience([Condition { attribute: "n", one_of: values }]).has(bob) == is_listed
    expect Audience([Condition { attribute: "n", none_of: values }]).has(bob)
      == not (is_listed or is_doubtful)
    matches += Int(is_listed)
  }

  // Both answers have to be common, or the test would show little.
  expect 500 <= matches <= 4500
}
