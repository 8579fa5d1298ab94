// Why a check couldn't be made. None of these says whether the builder is safe.

import json
import ./inputs { max_length }

pub type Problem =
  | no_slots
  | no_symbols
  | empty_symbol
  | repeated_slot(Text)  // This and the next two hold a slot's name.
  | unusable_plain_value(Text)
  | slot_not_found(Text)
  | plain_values_refused
  | plain_output_unreadable(Text)  // This holds the output.
  | not_repeatable
  | length_out_of_range(Text)  // This holds a slot's name.
  | no_slots_named
  | unknown_slot(Text)  // This holds a name in `only`.

Problem is Shown {
  fn text(self) -> Text {
    match self {
      :no_slots => "there are no slots to check"
      :no_symbols => "there are no symbols to try"
      :empty_symbol => "a symbol is empty"
      :repeated_slot(name) => "two slots are named {name}"
      :unusable_plain_value(name) => "the plain value of {name} is empty, or overlaps the template's text or another slot's value"
      :slot_not_found(name) => "no token of the harmless run decodes to the plain value of {name}"
      :plain_values_refused => "the builder refused the plain values, so give its slots others"
      :plain_output_unreadable(output) =>
        "the tokenizer rejected the harmless run: {json.quote(output)}"
      :not_repeatable => "the same values gave different results on two runs"
      :length_out_of_range(name) =>
        "the length of {name} isn't from 1 to {max_length.with_commas()}"
      :no_slots_named => "the list of slots to check is empty"
      :unknown_slot(name) => "there is no slot named {name}"
    }
  }
}
