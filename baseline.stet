// The harmless run, and the rule that every other run is held to.

import ./patterns { Pattern, spelled }

// One unit of the output, as the caller's tokenizer sees it. `text` is as it was written, with its
// quotes and escapes. A value has to be within one token, whose kind doesn't depend on the value.
pub data Token { kind: Text, text: Text }

// A token and what the caller's decoder made of it.
pub data Decoded { token: Token, value: Text? }

// A token of the harmless run. `written` is its text. It has a value if it's data, and none if it's
// syntax.
pub data Expected { token: Token, written: Pattern, value: Pattern? }

pub data Baseline { plain_values: List<Text>, output: Pattern, tokens: List<Expected> }

// What a run is held to. One that locates a slot has to keep the structure and bring back that
// slot's value, but other data may be worked out from the value, as a total or a weekday is.
// One with a required value may differ only in the data of tokens that hold no slot.
pub type Rule = exact | required | locating(Size)

pub fn Baseline.new(plain_values: [Text], output: Str, tokens: [Decoded]) -> Baseline {
  Baseline {
    plain_values,
    output: Pattern(output, plain_values),
    tokens: tokens.map(each => Expected {
      token: each.token,
      written: Pattern(each.token.text, plain_values),
      value: each.value.map(value => Pattern(value, plain_values)),
    }),
  }
}

// A place is where a slot's value stands in the output, and a slot may have several. This returns
// the slot of each place that's in a token of data, from left to right.
pub fn Baseline.places_in_tokens(self) -> List<Size> { @tokens.flat_map(token => token.slots()) }

// The same, along with each place where a plain value stands in a part that the tokenizer skips.
pub fn Baseline.places_in_output(self) -> List<Size> {
  if not @skips_a_plain_value() { return @places_in_tokens() }

  // The output is searched for the plain values, and first for each token whose text doesn't show
  // its slots, since it's syntax or has a plain value escaped.
  var slots_in = Map<Text, List<Size>>()
  for each in @tokens {
    if each.written.slots() != each.slots() and not each.token.text.is_empty() {
      slots_in[each.token.text] = each.slots()
    }
  }

  for slot, value in @plain_values { slots_in[value] = [slot] }
  texts = slots_in.keys().sorted_by(text => -text.size)
  Pattern(@output.fill(@plain_values), texts).slots().flat_map(at => slots_in[texts[at]])
}

fn Baseline.skips_a_plain_value(self) -> Bool {
  var skipped = List.filled(@plain_values.size, 0)
  for slot in @output.slots() { skipped[slot] += 1 }
  for slot in @tokens.flat_map(each => each.written.slots()) { skipped[slot] -= 1 }
  skipped.any(count => count > 0)
}

// Returns the harmless output, with `values` written unescaped in the token `at` and nowhere else.
pub fn Baseline.output_with(self, at: Size, values: [Text]) -> Text {
  first = @tokens[..at].sum(each => each.written.hole_count())
  end = first + @tokens[at].written.hole_count()
  var output = copy @output, hole = 0
  for edit piece in output.pieces {
    :slot(slot) = piece else continue
    if first <= hole < end { piece = :fixed(values[slot]) }
    hole += 1
  }

  output.fill(@plain_values)
}

// The rule for passing: the output has the same tokens, and each value is back in its place.
pub fn Baseline.is_kept(self, tokens: [Decoded], values: [Text], rule: Rule = :exact) -> Bool {
  claim result == @is_unchanged(tokens, values, rule)

  if tokens.size != @tokens.size { return false }
  for at, expected in @tokens {
    if not expected.is_met(tokens[at], values, rule) { return false }
  }

  true
}

// Data may be spelled another way than in the harmless run, as when a CSV field gains quotes.
// Syntax may not.
pub fn Expected.is_met(self, found: Decoded, values: [Text], rule: Rule) -> Bool {
  claim result == @is_matched(found, values, rule)

  if found.token.kind != @token.kind { return false }
  pattern = @value else return found.token.text == @token.text
  value = found.value else return false
  match rule {
    :exact => value == pattern.fill(values)
    :required => pattern.hole_count() == 0 or value == pattern.fill(values)
    :locating(slot) => value.count(values[slot]) >= pattern.copies_due(slot, value, values)
  }
}

pub fn Expected.slots(self) -> List<Size> {
  if @value is some(pattern) { pattern.slots() } else { [] }
}

// The claims are written in terms of these definitions, which are never compiled.

pub spec fn Baseline.is_unchanged(self, tokens: [Decoded], values: [Text], rule: Rule) -> Bool {
  tokens.size == @tokens.size
    and every at, expected in @tokens { expected.is_matched(tokens[at], values, rule) }
}

pub spec fn Expected.is_matched(self, found: Decoded, values: [Text], rule: Rule) -> Bool {
  found.token.kind == @token.kind
    and if @value is some(pattern) {
      found.value is some(value) and match rule {
        :exact => value.bytes == spelled(pattern.pieces, values)
        :required => (every piece in pattern.pieces { piece is :fixed(_) })
          or value.bytes == spelled(pattern.pieces, values)
        :locating(slot) => slot < values.size
          and value.count(values[slot]) >= pattern.copies_due(slot, value, values)
      }
    } else {
      found.token.text == @token.text
    }
}
