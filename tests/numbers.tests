// Builders for the tests whose slot holds a number.

import structure_guard { Refused, Report, Slot }
import ./sql

pub fn digits_only(value: Str) -> Str {
  if not value.bytes.all(byte => byte.is_digit()) { fail Refused {} }
  value
}

// This is data that's worked out from the value.
pub fn parity(number: Str) -> Str {
  if number.bytes.last() is some(digit) and digit % 2 == 0 { "even" } else { "odd" }
}

// The builder refuses every awkward value, so it only writes those that locate its slot.
pub fn check_number(write: fn(Str) -> Text) -> Report {
  structure_guard.check(
    [Slot("n", plain: "4711")],
    sql.symbols,
    values => write(digits_only(values[0])),
    sql.tokenize,
    sql.decode,
  )
}
