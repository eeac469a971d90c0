// Subscribers, and the conditions by which a proposal picks its audience from them.
import json { Json }

pub type Value = text(Text) | number(json.Number) | flag(Bool)

pub Value is Json { tag = :untagged }

pub data Subscriber { id: Text, attributes: Map<Text, Value> = Map() }

pub Subscriber is Json

// A condition on one attribute. Each of its limits that's given has to hold.
pub data Condition {
  attribute: Text,
  one_of: List<Value>? = none,
  none_of: List<Value> = [],
  at_least: json.Number? = none,
  at_most: json.Number? = none,
}

pub Condition is Json

// Who is in an audience. This calls none of the code below, so that a slip there can't change it.
pub spec fn belongs(subscriber: Subscriber, audience: [Condition]) -> Bool {
  every condition in audience {
    subscriber.attributes.get(condition.attribute) is some(value) and satisfies(value, condition)
  }
}

spec fn satisfies(value: Value, condition: Condition) -> Bool {
  (if condition.one_of is some(allowed) {
    any other in allowed { is_same(value, other) }
  })
    and (every other in condition.none_of { is_different(value, other) })
    and (if condition.at_least is some(low) {
      value is :number(number) and number.compare(low) is some(order) and order >= 0
    })
    and (if condition.at_most is some(high) {
      value is :number(number) and number.compare(high) is some(order) and order <= 0
    })
}

spec fn is_same(a: Value, b: Value) -> Bool {
  if a is :number(x) and b is :number(y) { x.compare(y) == 0 } else { a == b }
}

// Two numbers are neither the same nor different if an exponent is too long to compare.
spec fn is_different(a: Value, b: Value) -> Bool {
  if a is :number(x) and b is :number(y) {
    x.compare(y) is some(order) and order != 0
  } else {
    a != b
  }
}

// An audience with no conditions has every subscriber.
pub fn Subscriber.is_in(self, audience: [Condition]) -> Bool {
  claim result == belongs(self, audience)

  // Whatever else an audience says, a value that it names in `none_of` keeps a subscriber out.
  claim every condition in audience {
    if @attributes.get(condition.attribute) is some(value) and condition.none_of.has(value) {
      not result
    }
  }

  audience.all(condition => @meets(condition))
}

// A subscriber who lacks the attribute meets no condition on it, not even a `none_of`. Otherwise a
// misspelled attribute would let in the very readers that it was meant to keep out.
fn Subscriber.meets(self, condition: Condition) -> Bool {
  @attributes.get(condition.attribute) is some(value) and condition.accepts(value)
}

fn Condition.accepts(self, value: Value) -> Bool {
  if @one_of is some(allowed) and not allowed.any(other => value.equals(other) == true) {
    return false
  }

  if @at_least is some(low) and not (value.compare(low) is some(order) and order >= 0) {
    return false
  }

  if @at_most is some(high) and not (value.compare(high) is some(order) and order <= 0) {
    return false
  }

  @none_of.all(other => value.equals(other) == false)
}

// Numbers are compared by value, since `==` would tell 7 from 7.0. Returns none for two numbers
// that can't be compared.
fn Value.equals(self, other: Value) -> Bool? {
  if self is :number(a) and other is :number(b) { (try a.compare(b)) == 0 } else { self == other }
}

// Returns none if this value isn't a number.
fn Value.compare(self, other: json.Number) -> Int? {
  if self is :number(number) { number.compare(other) } else { none }
}
