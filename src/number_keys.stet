// Takes numbers apart, into keys by which one can be looked up in a long list.
import decimal
import json { Number }

// The bits of the nearest float, with no sign. It's infinite for a number that's too large.
pub fn rounded(number: Number) -> u64 { (number.float() else F64.infinity()).abs().bits() }

// A number is `digits` times ten to the `power`. The digits have no zero at either end, so each
// value has just one such form.
pub data Exact { is_negative: Bool = false, digits: Text = "", power: Int = 0 }

// `Number.compare` refuses an exponent of over 15 digits.
const exponent_limit = 1_000_000_000_000_000

// Returns none for a number whose exponent is too long to compare. This reads a number by std's
// `decimal`, and not by hand, since that's what lets `exact_agrees` be proved.
pub fn exact(number: Number) -> Exact? {
  written = try decimal.split(number.source)
  if not -exponent_limit < written.exponent < exponent_limit { return none }
  (digits, power) = written.significant()
  if digits.is_empty() { return Exact {} }
  Exact { is_negative: written.is_negative, digits, power }
}

// Matching two numbers' exact forms gives the same answer as comparing the numbers.
pub proof fn exact_agrees(a: Number, b: Number) {
  claim (a.compare(b) is none) == (exact(a) is none or exact(b) is none)
  claim (a.compare(b) == 0) == (exact(a) is not none and exact(a) == exact(b))

  if exact(a) is not none and exact(a) == exact(b) { same_form_is_equal(a, b) }
}

proof fn same_form_is_equal(a: Number, b: Number) {
  require exact(a) is not none and exact(a) == exact(b)
  claim a.compare(b) == 0

  prove a.compare(b) is not none

  if decimal.split(a.source) is some(ours) and decimal.split(b.source) is some(theirs) {
    prove ours.significant() == theirs.significant()
    prove ours.significant().0.is_empty() or ours.is_negative == theirs.is_negative
  }
}
