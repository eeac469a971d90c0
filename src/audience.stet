// Subscribers, and the conditions by which a proposal picks its audience from them.
import json { Json }

pub type Value = text(Text) | number(json.Number) | flag(Bool)

pub Value is Json { tag = :untagged }

pub table ValueType | description: Str {
  text              | "text"
  number            | "a number"
  flag              | "a boolean"
}

pub data Subscriber { id: Text, attributes: Map<Text, Value> = Map() }

pub Subscriber is Json

// A condition on one attribute. Each of its limits that's given has to hold.
pub data Condition {
  attribute: Text,
  one_of: List<Value>? = none,
  none_of: List<Value> = [],
  at_least: json.Number? = none,
  at_most: json.Number? = none,
}

// A condition in JSON. Some exports write an empty list as null, so a null `one_of` is refused, and
// not taken as no limit. Only the fields with a second `?` can be null.
data WrittenCondition {
  attribute: Text,
  one_of: List<Value>? = none,
  none_of: List<Value> = [],
  at_least: json.Number?? = none,
  at_most: json.Number?? = none,
}

pub WrittenCondition is Json { null_is_none = false }

pub Condition is StandIn {
  fn stand_in(self) -> WrittenCondition {
    WrittenCondition {
      attribute: @attribute,
      one_of: @one_of,
      none_of: @none_of,
      at_least: @at_least.map(low => some(low)),
      at_most: @at_most.map(high => some(high)),
    }
  }

  fn from_stand_in(take written: WrittenCondition) -> Condition? {
    WrittenCondition { attribute, one_of, none_of, at_least, at_most } = take written
    Condition {
      attribute,
      one_of,
      none_of,
      at_least: at_least else none,
      at_most: at_most else none,
    }
  }
}

// Who is in an audience. This calls none of the code that matches them, apart from `rounded` and
// `exact`, so that a slip there can't change it.
pub spec fn belongs(subscriber: Subscriber, audience: [Condition]) -> Bool {
  every condition in audience {
    subscriber.attributes.get(condition.attribute) is some(value) and satisfies(value, condition)
  }
}

spec fn satisfies(value: Value, condition: Condition) -> Bool {
  opaque

  (if condition.one_of is some(allowed) {
    any other in allowed { is_same(value, other) }
  })
    and (every other in condition.none_of { is_different(value, other) })
    and (if condition.at_least is some(low) {
      value is :number(number) and number.compare(low) is some(sign) and sign >= 0
    })
    and (if condition.at_most is some(high) {
      value is :number(number) and number.compare(high) is some(sign) and sign <= 0
    })
}

// Equal numbers always round alike. That's spelled out since proofs don't know it.
spec fn is_same(a: Value, b: Value) -> Bool {
  if a is :number(x) and b is :number(y) {
    rounded(x) == rounded(y) and exact(x) is not none and exact(x) == exact(y)
  } else {
    a == b
  }
}

// Numbers that round alike are neither the same nor different if an exponent is too long to
// compare.
spec fn is_different(a: Value, b: Value) -> Bool {
  if a is :number(x) and b is :number(y) {
    rounded(x) != rounded(y)
      or (exact(x) is some(ours) and exact(y) is some(theirs) and ours != theirs)
  } else {
    a != b
  }
}

// The condition's `none_of` lists values, but none of the type that this subscriber's has.
pub spec fn slips_past(subscriber: Subscriber, condition: Condition) -> Bool {
  subscriber.attributes.get(condition.attribute) is some(value)
    and condition.none_of.size > 0
    and every other in condition.none_of { not is_same_type(value, other) }
}

pub spec fn is_same_type(a: Value, b: Value) -> Bool {
  match a {
    :text(_) => b is :text(_)
    :number(_) => b is :number(_)
    :flag(_) => b is :flag(_)
  }
}

// The bits of the nearest float, with no sign. It's infinite for a number that's too large.
fn rounded(number: json.Number) -> u64 { (number.float() else F64.infinity()).abs().bits() }

// A number is 0.`digits` times ten to the `power`. The digits have no zero at either end, so each
// value has just one such form.
data Exact { is_negative: Bool = false, digits: Text = "", power: Int = 0 }

// `json.Number.compare` refuses an exponent of over 15 digits.
const exponent_limit = 1_000_000_000_000_000

// Returns none for a number whose exponent is too long to compare.
fn exact(number: json.Number) -> Exact? {
  unsigned = number.source.trim_prefix("-")
  (mantissa, written) = unsigned.cut(if unsigned.has('E') { 'E' } else { 'e' })
  exponent = try (written else "0").to_int()
  if not -exponent_limit < exponent < exponent_limit { return none }

  (whole, fraction) = mantissa.cut('.')
  padded = "{whole}{fraction else ""}"
  digits = padded.trim_chars("0")
  if digits.is_empty() { return Exact {} }
  power = exponent + whole.size - padded.skip(0, "0")
  Exact { is_negative: number.source.starts_with("-"), digits, power }
}

// An audience's conditions, ready to be tried on many subscribers.
pub type Audience { pub readonly conditions: List<Condition>, lists: List<Lists> }
  claim @lists.size == @conditions.size
  claim every i, condition in @conditions { @lists[i].are_of(condition) }

// A condition's `one_of` and `none_of`, which can be as long as the mailing list.
type Lists { one_of: Listed, none_of: Listed }

// A list's values, which take one lookup to search however many of them round alike.
type Listed {
  texts: Set<Text> = Set(),
  flags: Set<Bool> = Set(),
  floats: Set<u64> = Set(),             // each number, rounded
  numbers: Set<(u64, Exact?)> = Set(),  // each number, rounded and exact
}

spec fn Lists.are_of(self, condition: Condition) -> Bool {
  @none_of.holds_just(condition.none_of)
    and if condition.one_of is some(allowed) { @one_of.holds_just(allowed) }
}

spec fn Listed.holds_just(self, values: [Value]) -> Bool {
  (every text: Text {
    @texts.has(text) == any value in values { value is :text(t) and t == text }
  })
    and (every flag: Bool {
      @flags.has(flag) == any value in values { value is :flag(f) and f == flag }
    })
    and (every float: u64 {
      @floats.has(float) == any value in values { value is :number(n) and rounded(n) == float }
    })
    and every key: (u64, Exact?) {
      @numbers.has(key)
        == any value in values { value is :number(n) and (rounded(n), exact(n)) == key }
    }
}

pub fn Audience.new(conditions: [Condition]) -> Audience {
  claim identical(result.conditions, conditions)

  lists = conditions.map(condition => Lists {
    one_of: Listed.new(condition.one_of else []),
    none_of: Listed.new(condition.none_of),
  })

  Audience { conditions: copy conditions, lists }
}

fn Listed.new(values: [Value]) -> Listed {
  claim result.holds_just(values)

  var listed = Listed {}
  for at, value in values {
    invariant listed.holds_just(values[..at])

    match value {
      :text(text) => listed.texts.add(text)
      :flag(flag) => listed.flags.add(flag)
      :number(number) => {
        listed.floats.add(rounded(number))
        listed.numbers.add((rounded(number), exact(number)))
      }
    }
  }

  listed
}

// Returns none if that depends on a number that can't be compared.
fn Listed.has(self, value: Value) -> Bool? {
  match value {
    :text(text) => @texts.has(text)
    :flag(flag) => @flags.has(flag)
    :number(number) => {
      float = rounded(number)
      if not @floats.has(float) { return false }
      if @numbers.has((float, some(try exact(number)))) { return true }
      if @numbers.has((float, none)) { none } else { false }
    }
  }
}

// An audience with no conditions has every subscriber.
pub fn Audience.has(self, subscriber: Subscriber) -> Bool {
  claim result == belongs(subscriber, @conditions)

  // Whatever else an audience says, a value that it names in `none_of` keeps a subscriber out.
  claim every condition in @conditions {
    if subscriber.attributes.get(condition.attribute) is some(value)
        and condition.none_of.has(value) {
      not result
    }
  }

  for i, condition in @conditions {
    // A subscriber who lacks the attribute meets no condition on it, not even a `none_of`.
    // Otherwise a misspelled attribute would let in the very readers that it was meant to keep out.
    value = subscriber.attributes.get(condition.attribute) else return false
    if not condition.accepts(value, @lists[i]) { return false }
  }

  true
}

fn Condition.accepts(self, value: Value, lists: Lists) -> Bool {
  proved require lists.are_of(self)
  claim result == satisfies(value, self)

  if @one_of is not none and lists.one_of.has(value) != true { return false }
  if @at_least is some(low) and not (value.compare(low) is some(sign) and sign >= 0) {
    return false
  }

  if @at_most is some(high) and not (value.compare(high) is some(sign) and sign <= 0) {
    return false
  }

  prove every other in @none_of {
    if other is :number(number) {
      lists.none_of.floats.has(rounded(number))
        and lists.none_of.numbers.has((rounded(number), exact(number)))
    }
  }

  prove if lists.none_of.has(value) == false {
    every other in @none_of { is_different(value, other) }
  }

  lists.none_of.has(value) == false
}

pub fn Value.value_type(self) -> ValueType {
  match self {
    :text(_) => :text
    :number(_) => :number
    :flag(_) => :flag
  }
}

// Returns none if this value isn't a number.
fn Value.compare(self, other: json.Number) -> Int? {
  if self is :number(number) { number.compare(other) } else { none }
}
