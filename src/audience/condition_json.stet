// A condition in JSON. Some exports write an empty list as null, so a null `one_of` is refused, and
// not taken as no limit.
part of audience

// Only the fields with a second `?` can be null.
data WrittenCondition {
  attribute: Text,
  one_of: List<Value>? = none,
  none_of: List<Value> = [],
  at_least: json.Number?? = none,
  at_most: json.Number?? = none,
}

pub WrittenCondition is Json { null_is_none = false }

pub Condition is StandIn {
  fn stand_in(self) -> WrittenCondition {
    WrittenCondition {
      attribute: @attribute,
      one_of: @one_of,
      none_of: @none_of,
      at_least: @at_least.map(low => some(low)),
      at_most: @at_most.map(high => some(high)),
    }
  }

  fn from_stand_in(take written: WrittenCondition) -> Condition? {
    WrittenCondition { attribute, one_of, none_of, at_least, at_most } = take written
    Condition {
      attribute,
      one_of,
      none_of,
      at_least: at_least else none,
      at_most: at_most else none,
    }
  }
}
