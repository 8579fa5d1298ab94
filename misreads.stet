// Finds where an output has a value as it is, and reads it as something else. The value isn't in
// the data there, so the place is found by reading the output again with a marker in its stead.

import ./baseline { Decoded }
import ./patterns { is_punctuation }

// The token `found` should decode to `before`, the value and then `after`. It's none if the tokens
// run out first.
pub data Place { before: Text, after: Text, found: Decoded? }

// Returns the first place where `value` is misread, other than within a sound copy of `apart_from`.
// `read` tokenizes and decodes a text.
pub fn find(
  value: Str,
  output: Str,
  read: fn(Str) -> List<Decoded>?,
  apart_from: Str = "",
) -> Place? {
  if value.is_empty() or not output.contains(value) { return none }
  tokens = try read(output)
  marker = marker_for(value, output)

  // Nearly always, one reading clears all the places at once.
  if read(output.replace(value, marker)) is some(marked) {
    unmarked = marked.map(token => token.value.map(data => data.replace(marker, value)))
    if unmarked == tokens.map(token => token.value) { return none }
  }

  var from = 0
  while output.bytes[from..].find_bytes(value) is some(offset) {
    start = from + offset
    from = start + 1
    marked = read("{output[..start]}{marker}{output[start + value.size..]}") else continue
    place = place_of(marker, marked, tokens) else continue

    // Mere punctuation that makes or ends a token is taken for the template's own.
    is_syntax = marked.size != tokens.size or place.found?.value is none
    if is_syntax and value.bytes.all(is_punctuation) { continue }
    if place.misreads(value) and not place.overlaps(apart_from) { return place }
  }

  none
}

// Returns a harmless text that isn't in the output. It's a number if the value may be one.
fn marker_for(value: Str, output: Str) -> Text {
  var marker: Text = if value.bytes.any(byte => byte.is_letter()) { "zqjk" } else { "7351" }
  while output.contains(marker) { marker = "{marker}{marker[1..]}" }
  marker
}

// Returns none if the marker changes no token, is in syntax, or changes a token before its own.
fn place_of(marker: Str, marked: [Decoded], tokens: [Decoded]) -> Place? {
  var at = 0
  while marked.get(at) == tokens.get(at) {
    if at == tokens.size { return none }
    at += 1
  }

  // The marker is in a part that the tokenizer skips, and the value has broken out of that.
  found = tokens.get(at)
  if not marked.any(each => each.token.text.lower_ascii().contains(marker)) {
    return Place { before: "", after: "", found }
  }

  // A decoder may fold the case of what it reads.
  data = try marked.get(at)?.value
  start = try data.lower_ascii().bytes.find_bytes(marker)
  Place { before: data[..start], after: data[start + marker.size..], found }
}

// A value isn't misread if it only overlaps an escape, as 20 does %20, since the text beside it is
// then read differently too. Nor is it if it's inside its own escape, as 100% is in 100%25.
fn Place.misreads(self, value: Str) -> Bool {
  data = @found?.value else return true
  ends_early = data.size < @before.size + value.size
  data.starts_with(@before) and (data.ends_with(@after) or ends_early) and not @overlaps(value)
}

// Whether the token's data has a copy of `value` that's at least partly in this place.
fn Place.overlaps(self, value: Str) -> Bool {
  data = @found?.value else return false
  start = max(0, @before.size - value.size + 1)
  end = data.size - if data.ends_with(@after) { max(0, @after.size - value.size + 1) } else { 0 }
  not value.is_empty() and start < end and data.bytes[start..end].contains(value)
}
