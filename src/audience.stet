// Subscribers, and the conditions by which a proposal picks its audience from them.
import json { Json }
import ./number_keys { Exact, exact, exact_agrees, rounded }

part audience/condition_json, audience/value_set

pub type Value = text(Text) | number(json.Number) | flag(Bool)

pub Value is Json { tag = :untagged }

pub table ValueType | description: Str {
  text              | "text"
  number            | "a number"
  flag              | "a boolean"
}

pub data Subscriber { id: Text, attributes: Map<Text, Value> = Map() }

pub Subscriber is Json

// A condition on one attribute. Each of its limits that's given has to hold.
pub data Condition {
  attribute: Text,
  one_of: List<Value>? = none,
  none_of: List<Value> = [],
  at_least: json.Number? = none,
  at_most: json.Number? = none,
}

// Who is in an audience. This calls none of the code that matches them, apart from `rounded`, so
// that a slip there can't change it.
pub spec fn belongs(subscriber: Subscriber, audience: [Condition]) -> Bool {
  every condition in audience {
    subscriber.attributes.get(condition.attribute) is some(value) and satisfies(value, condition)
  }
}

spec fn satisfies(value: Value, condition: Condition) -> Bool {
  opaque

  (if condition.one_of is some(allowed) {
    any other in allowed { is_same(value, other) }
  })
    and (every other in condition.none_of { is_different(value, other) })
    and (if condition.at_least is some(low) {
      value is :number(number) and number.compare(low) is some(sign) and sign >= 0
    })
    and (if condition.at_most is some(high) {
      value is :number(number) and number.compare(high) is some(sign) and sign <= 0
    })
}

// Equal numbers always round alike. That's spelled out since proofs don't know it.
spec fn is_same(a: Value, b: Value) -> Bool {
  if a is :number(x) and b is :number(y) {
    rounded(x) == rounded(y) and x.compare(y) == 0
  } else {
    a == b
  }
}

// Numbers that round alike are neither the same nor different if an exponent is too long to
// compare.
spec fn is_different(a: Value, b: Value) -> Bool {
  if a is :number(x) and b is :number(y) {
    rounded(x) != rounded(y) or (x.compare(y) is some(sign) and sign != 0)
  } else {
    a != b
  }
}

// The condition's `none_of` lists values, but none of the type that this subscriber's has.
pub spec fn slips_past(subscriber: Subscriber, condition: Condition) -> Bool {
  subscriber.attributes.get(condition.attribute) is some(value)
    and condition.none_of.size > 0
    and every other in condition.none_of { not is_same_type(value, other) }
}

pub spec fn is_same_type(a: Value, b: Value) -> Bool {
  match a {
    :text(_) => b is :text(_)
    :number(_) => b is :number(_)
    :flag(_) => b is :flag(_)
  }
}

// An audience's conditions, ready to be tried on many subscribers.
pub type Audience { pub readonly conditions: List<Condition>, lookups: List<Lookups> }
  claim @lookups.size == @conditions.size
  claim every i, condition in @conditions { @lookups[i].are_of(condition) }

// A condition's `one_of` and `none_of`, ready to be searched.
type Lookups { one_of: ValueSet, none_of: ValueSet }

spec fn Lookups.are_of(self, condition: Condition) -> Bool {
  @none_of.has_just(condition.none_of) and @one_of.has_just(condition.one_of else [])
}

pub fn Audience.new(conditions: [Condition]) -> Audience {
  claim identical(result.conditions, conditions)

  lookups = conditions.map(condition => Lookups {
    one_of: ValueSet.new(condition.one_of else []),
    none_of: ValueSet.new(condition.none_of),
  })

  Audience { conditions: copy conditions, lookups }
}

// An audience with no conditions has every subscriber.
pub fn Audience.has(self, subscriber: Subscriber) -> Bool {
  claim result == belongs(subscriber, @conditions)

  // Whatever else an audience says, a value that it names in `none_of` keeps a subscriber out.
  claim every condition in @conditions {
    if subscriber.attributes.get(condition.attribute) is some(value)
        and condition.none_of.has(value) {
      not result
    }
  }

  // A number only meets a `one_of` if `compare` finds it equal to a listed one. This names no
  // helper of ours, so no slip in one can change it.
  claim every condition in @conditions {
    if result
        and subscriber.attributes.get(condition.attribute) is some(:number(number))
        and condition.one_of is some(allowed) {
      any value in allowed { value is :number(listed) and number.compare(listed) == 0 }
    }
  }

  for i, condition in @conditions {
    // A subscriber who lacks the attribute meets no condition on it, not even a `none_of`.
    // Otherwise a misspelled attribute would let in the very readers that it was meant to keep out.
    value = subscriber.attributes.get(condition.attribute) else return false
    if not condition.accepts(value, @lookups[i]) { return false }
  }

  true
}

fn Condition.accepts(self, value: Value, lookups: Lookups) -> Bool {
  proved require lookups.are_of(self)
  claim result == satisfies(value, self)

  proof look_up_agrees(lookups.none_of, @none_of, value)
  proof look_up_agrees(lookups.one_of, @one_of else [], value)
  if @one_of is not none and lookups.one_of.look_up(value) != :listed { return false }
  if @at_least is some(low) and not (value.compare(low) is some(sign) and sign >= 0) {
    return false
  }

  if @at_most is some(high) and not (value.compare(high) is some(sign) and sign <= 0) {
    return false
  }

  lookups.none_of.look_up(value) == :unlisted
}

pub fn Value.value_type(self) -> ValueType {
  match self {
    :text(_) => :text
    :number(_) => :number
    :flag(_) => :flag
  }
}

// Returns none if this value isn't a number.
fn Value.compare(self, other: json.Number) -> Int? {
  if self is :number(number) { number.compare(other) } else { none }
}
