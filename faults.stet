// Names the fault in a run that didn't keep to the baseline.

import ./baseline { Baseline, Decoded, Expected, Rule, Token }
import ./misreads
import ./patterns { Piece }
import ./probes { Fill }

// From the most serious to the least.
pub table FaultKind | title: Str {
  missing_escape    | "missing escape"
  double_escape     | "double escape"
  lost_characters   | "lost characters"
  changed_value     | "changed value"
  refused_value     | "refused value"
}

// What was seen to be wrong. A token is none if the tokens had run out.
pub type Symptom =
  | unreadable_output
  | wrong_token(Token?, Token?)  // The baseline's token, and then the one in its place.
  | undecodable_token(Token)
  | wrong_value(Text, Text)  // What a token should have decoded to, and then what it did.
  | refusal                  // The builder refused a required value.

pub data Fault { kind: FaultKind, output: Text, symptom: Symptom }

// Returns what's wrong with the builder's `output` for `values`, or none if it passes.
// `read` tokenizes and decodes a text.
pub fn find_fault(
  baseline: Baseline,
  values: [Text],
  output: Str,
  read: fn(Str) -> List<Decoded>?,
  rule: Rule = :exact,
) -> Fault? {
  claim (result is none)
    == (read(output) is some(tokens)
      and baseline.is_unchanged(tokens, values, rule)
      and not found_a_bare_copy())
  claim if rule is :exact { not found_a_bare_copy() }
  claim if result is some(fault) { fault.output == output }

  run = Run { baseline, values, output, rule }
  tokens = read(output) else return run.broken(:unreadable_output, none)
  if not baseline.is_kept(tokens, values, rule) { return run.diagnose(tokens, read) }
  if rule is :exact { return none }
  Fault { kind: :missing_escape, output, symptom: try run.bare_copy(tokens, read) }
}

type Run { baseline: read Baseline, values: [Text], output: Str, rule: Rule }

// Other data may differ in a run that isn't held to the strict rule, but not because it's a copy of
// the value that's written as it is and read as something else.
fn Run.bare_copy(self, tokens: [Decoded], read: fn(Str) -> List<Decoded>?) -> Symptom? {
  slot = try @tried_slot()
  value = @values[slot]
  if @has_other_value(slot) {
    if @baseline.is_kept(tokens, @values) { return none }

    // The template may have it by chance, as it has &amp; wherever it means an ampersand.
    if @baseline.output.fill(@baseline.plain_values).contains(value) { return none }
  }

  place = try misreads.find(value, @output, read)
  wanted = "{place.before}{value}{place.after}"
  found = place.found else return :wrong_value(wanted, "")
  if found.value is some(data) {
    :wrong_value(wanted, data)
  } else {
    :undecodable_token(found.token)
  }
}

fn Run.tried_slot(self) -> Size? {
  if @rule is :locating(slot) { return slot }
  for slot in 0..@values.size {
    if @has_other_value(slot) { return slot }
  }

  none
}

// A change of structure comes first, even if an earlier token has a wrong value.
fn Run.diagnose(self, tokens: [Decoded], read: fn(Str) -> List<Decoded>?) -> Fault {
  expected = @baseline.tokens
  for at in 0..max(expected.size, tokens.size) {
    if expected.get(at) is some(wanted) and tokens.get(at) is some(found) {
      if @has_same_shape(wanted, found) { continue }
    }

    return @broken(:wrong_token(expected.get(at)?.token, tokens.get(at)?.token), tokens)
  }

  var wrong = List<Size>()
  for at, found in tokens {
    if not expected[at].is_met(found, @values, @rule) { wrong.push(at) }
  }

  (kind, at) = @worst_of(wrong, tokens, read)
  symptom: Symptom = if tokens[at].value is some(value) {
    :wrong_value(@wanted(at), value)
  } else {
    :undecodable_token(tokens[at].token)
  }

  Fault { kind, output: @output, symptom }
}

// Whether the slot has another value than its plain one in this run.
fn Run.has_other_value(self, slot: Size) -> Bool { @values[slot] != @baseline.plain_values[slot] }

// Leaves out what the tokens of the tried values say.
fn Run.has_same_shape(self, expected: Expected, found: Decoded) -> Bool {
  if expected.is_met(found, @values, @rule) { return true }
  found.token.kind == expected.token.kind and expected.slots().any(slot => @has_other_value(slot))
}

// A value that's stripped to nothing may take its token with it, but no escape is missing then.
fn Run.broken(self, take symptom: Symptom, tokens: [Decoded]?) -> Fault {
  kind: FaultKind = if @is_stripped(tokens) {
    :lost_characters
  } else if tokens is some(found) and @has_only_other_data_changed(found) {
    :changed_value
  } else {
    :missing_escape
  }

  Fault { kind, output: @output, symptom }
}

// A copy of the value in another form, as in capitals, was taken for the template's own data.
fn Run.has_only_other_data_changed(self, tokens: [Decoded]) -> Bool {
  if tokens.size != @baseline.tokens.size { return false }
  for at, expected in @baseline.tokens {
    found = tokens[at]
    if expected.is_met(found, @values, @rule) { continue }
    is_data = expected.value is not none and found.value is not none
    if not is_data or found.token.kind != expected.token.kind { return false }
    if expected.slots().any(slot => @has_other_value(slot)) { return false }
  }

  true
}

fn Run.is_stripped(self, tokens: [Decoded]?) -> Bool {
  var emptied = copy @values
  for slot, edit value in emptied {
    if @has_other_value(slot) { value.clear() }
  }

  if @output == @baseline.output.fill(emptied) { return true }
  if @output == @baseline.output.fill(@values) { return false }

  // The value may have been stripped in one place, and escaped in another.
  found = tokens else return false
  var at = 0
  for expected in @baseline.tokens {
    if found.get(at) is some(next) and @has_same_shape(expected, next) {
      at += 1
    } else if expected.value.map(pattern => pattern.fill(emptied)) != "" {
      return false
    }
  }

  at == found.size
}

// The `wrong` tokens are in their places, but don't hold what they should, and each may be wrong in
// a different way. This returns the most serious fault, and the first token that has it. There may
// be one in every row of a page, so nothing here may go over the whole output for each.
fn Run.worst_of(
  self,
  wrong: [Size],
  tokens: [Decoded],
  read: fn(Str) -> List<Decoded>?,
) -> (FaultKind, Size) {
  is_all_bare = @output == @baseline.output.fill(@values)
  var misread = List<(Size, Str)>()
  for at in wrong {
    value = tokens[at].value else return (:missing_escape, at)
    if @is_unescaped(@baseline.tokens[at], tokens[at].token, is_all_bare) {
      return (:missing_escape, at)
    }

    misread.push((at, value))
  }

  var tried = Set<Likeness>()
  for (at, value) in misread {
    quotes = quotes_of(tokens[at].token)
    if not tried.add(@likeness(at, value, quotes)) { continue }
    if quotes.any(quote => @is_escaped_again(at, @wanted(at), value, quote, read)) {
      return (:double_escape, at)
    }
  }

  for (at, value) in misread {
    if is_subsequence(value, @wanted(at)) { return (:lost_characters, at) }
  }

  (:changed_value, wrong[0])
}

fn Run.wanted(self, at: Size) -> Text {
  pattern = @baseline.tokens[at].value else panic("a token that holds a slot is data")
  pattern.fill(@values)
}

// Tokens that have these in common are all escaped twice, or none is.
data Likeness { kind: Text, outline: List<Piece>, quotes: List<Text>, came_back: Fill? }

fn Run.likeness(self, at: Size, decoded: Str, quotes: [Text]) -> Likeness {
  expected = @baseline.tokens[at]
  came_back = @came_back(at, decoded)
  Likeness { kind: expected.token.kind, outline: expected.written.outline(), quotes, came_back }
}

// Returns the token's first slot whose value isn't plain, with the value that would make the token
// `decoded`.
fn Run.came_back(self, at: Size, decoded: Str) -> Fill? {
  pattern = try @baseline.tokens[at].value
  slot = try pattern.slots().first_where(each => @has_other_value(each))
  Fill { slot, value: try pattern.value_of(slot, decoded, @values) }
}

// `is_all_bare` says that the output is the harmless one with the values put in as they are.
fn Run.is_unescaped(self, expected: Expected, found: Token, is_all_bare: Bool) -> Bool {
  // If the plain value is escaped itself, the token's text doesn't show where a value would go.
  if not expected.written.slots().any(slot => @has_other_value(slot)) { return false }

  // The token may not have it all, since a tokenizer skips what turns into a comment or a space.
  is_all_bare or found.text == expected.written.fill(@values)
}

// Some escapes only work inside quotes that the plain value didn't need, as in CSV. This returns
// what might go around a value in this token, starting with nothing.
fn quotes_of(found: Token) -> List<Text> {
  quotes: List<Text> = ["", "\"", "'", "`"]
  quotes.filter(quote => quote.is_empty() or found.text.contains(quote))
}

// A value was escaped too often if what came back is itself an escaped form of it. To find out,
// this writes what came back into the harmless output as it is, and reads that. Handing it straight
// to the decoder would give the decoder a token that its tokenizer never makes.
fn Run.is_escaped_again(
  self,
  at: Size,
  wanted: Str,
  decoded: Str,
  quote: Str,
  read: fn(Str) -> List<Decoded>?,
) -> Bool {
  var value = copy decoded
  while value.size >= wanted.size {
    decreases value.size

    back = @came_back(at, value) else return false
    var values = copy @values
    values[back.slot] = "{quote}{back.value}{quote}"
    tokens = read(@baseline.output_with(at, values)) else return false

    // A quote that ends the token early leaves it empty, whatever came back.
    if @values[back.slot].is_empty() and tokens.size != @baseline.tokens.size { return false }
    again = tokens.get(at)?.value else return false
    if again == wanted { return true }
    if again.size >= value.size { return false }
    value = again
  }

  false
}

// Whether `part` is `whole` with none or more of its characters left out.
fn is_subsequence(part: Str, whole: Str) -> Bool {
  var rest = part
  for char in whole.chars {
    var after = rest
    if after.next_char() == char { rest = after }
  }

  rest.is_empty()
}

// The claims are written in terms of this definition, which is never compiled.

pub spec fn found_a_bare_copy() -> Bool {
  any Run.bare_copy returned symptom { symptom is not none }
}
