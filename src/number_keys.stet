// Takes numbers apart, into keys by which one can be looked up in a long list.
import json

// The bits of the nearest float, with no sign. It's infinite for a number that's too large.
pub fn rounded(number: json.Number) -> u64 { (number.float() else F64.infinity()).abs().bits() }

// A number is 0.`digits` times ten to the `power`. The digits have no zero at either end, so each
// value has just one such form.
pub data Exact { is_negative: Bool = false, digits: Text = "", power: Int = 0 }

// `json.Number.compare` refuses an exponent of over 15 digits.
const exponent_limit = 1_000_000_000_000_000

// Returns none for a number whose exponent is too long to compare.
pub fn exact(number: json.Number) -> Exact? {
  unsigned = number.source.trim_prefix("-")
  (mantissa, written) = unsigned.cut(if unsigned.has('E') { 'E' } else { 'e' })
  exponent = try (written else "0").to_int()
  if not -exponent_limit < exponent < exponent_limit { return none }

  (whole, fraction) = mantissa.cut('.')
  padded = "{whole}{fraction else ""}"
  digits = padded.trim_chars("0")
  if digits.is_empty() { return Exact {} }
  power = exponent + whole.size - padded.skip(0, "0")
  Exact { is_negative: number.source.starts_with("-"), digits, power }
}
