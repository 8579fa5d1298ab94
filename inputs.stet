// What a caller says about each slot.

// A place in the template where a value goes. `plain` is its value in the harmless run, and is how
// the slot is found in the output, so it mustn't occur in the template's own text. Give one only if
// the builder wouldn't accept a short word such as "zq0x".
pub data Slot {
  name: Text,
  plain: Text?,

  // Real values that the builder has to accept, and bring back exactly.
  required: List<Text> = [],

  // The slot also gets long values, of every number of characters up to this one.
  length: Int? = none,
}

pub const max_length = 4096

pub fn Slot.new(
  take name: Text,
  take plain: Text? = none,
  take required: List<Text> = [],
  length: Int? = none,
) -> Slot {
  Slot { name, plain, required, length }
}
