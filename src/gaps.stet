// Finds the values that an exclusion list could never match, since it has none of their type.
import ./audience { Condition, Subscriber, ValueType, slips_past }

// A type that a `none_of` on this attribute doesn't list at all.
pub data Gap { attribute: Text, value_type: ValueType }

pub fn falls_in(subscriber: Subscriber, gap: Gap) -> Bool {
  subscriber.attributes.get(gap.attribute) is some(value) and value.value_type() == gap.value_type
}

// The gaps are in the order of their conditions. An empty `none_of` has none.
pub fn gaps_in(audience: [Condition]) -> List<Gap> {
  claim every subscriber: Subscriber {
    (any gap in result { falls_in(subscriber, gap) })
      == any condition in audience { slips_past(subscriber, condition) }
  }

  var gaps = List<Gap>()
  for condition in audience {
    if condition.none_of.is_empty() { continue }
    for value_type in ValueType.all {
      if not condition.none_of.any(value => value.value_type() == value_type) {
        gaps.push(Gap { attribute: condition.attribute, value_type })
      }
    }
  }

  gaps
}

// Returns the indexes of the subscribers who fall in any of these gaps, in order.
pub fn who_fall_in(gaps: [Gap], subscribers: [Subscriber]) -> List<Size> {
  claim every index in result { index < subscribers.size }
  claim every index, subscriber in subscribers {
    result.has(index) == any gap in gaps { falls_in(subscriber, gap) }
  }

  by_attribute = types_by_attribute(gaps)
  List<Size>.filled_by(subscribers.size, index => index).filter(index => {
    subscribers[index].attributes.any((attribute, value) => {
      by_attribute.get(attribute) is some(types) and types.has(value.value_type())
    })
  })
}

fn types_by_attribute(gaps: [Gap]) -> Map<Text, List<ValueType>> {
  claim every gap in gaps {
    result.get(gap.attribute) is some(types) and types.has(gap.value_type)
  }

  claim every attribute, types in result {
    every value_type in types {
      any gap in gaps { gap.attribute == attribute and gap.value_type == value_type }
    }
  }

  var found = Map<Text, List<ValueType>>()
  for gap in gaps {
    found.get_or_insert(gap.attribute, []).push_unique(gap.value_type)
  }

  found
}
