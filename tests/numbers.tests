// What the tests' builders do with a slot that holds a number.

import structure_guard { Refused }

pub fn digits_only(value: Str) -> Str {
  if not value.bytes.all(byte => byte.is_digit()) { fail Refused {} }
  value
}

// This is data that's worked out from the value.
pub fn parity(number: Str) -> Str {
  if number.bytes.last() is some(digit) and digit % 2 == 0 { "even" } else { "odd" }
}
