// Uses the package as a caller would, on notations that the standard library reads.

import codec
import csv
import json
import structure_guard { FaultKind, Report, Slot, Token }
import ./form
import ./reports { examples }

// This parser decodes as it goes, so the decoder has nothing left to do.
fn csv_tokens(text: Str) -> List<Token>? {
  var tokens = List<Token>()
  for row in csv.rows(text, ',') catch _ { return none } {
    for cell in row { tokens.push(Token { kind: "cell", text: cell }) }
    tokens.push(Token { kind: "end of row", text: "" })
  }

  tokens
}

fn check_csv(cell: fn(Str) -> Text) -> Report {
  structure_guard.check(
    [Slot("name"), Slot("note")],
    [",", "\"", "\n", "\r", " "],
    values => "1,{cell(values[0])},{cell(values[1])}\n",
    csv_tokens,
    token => if token.kind == "cell" { token.text } else { none },
  )
}

fn quoted(value: Str) -> Text { "\"{value.replace("\"", "\"\"")}\"" }

fn quoted_if_it_has(special: Str, value: Str) -> Text {
  if special.bytes.any(byte => value.has(byte)) { quoted(value) } else { value }
}

test "CSV may be quoted always, or only where it's needed" {
  check_csv(quoted).require_passed()
  check_csv(value => quoted_if_it_has(",\"\r\n", value)).require_passed()
}

test "CSV that doesn't quote line breaks lacks an escape" {
  expect examples(check_csv(value => quoted_if_it_has(",\"", value)).slots[0])
    == [(:missing_escape, "\n"), (:missing_escape, "\r")]
}

test "CSV that's quoted twice is a double escape" {
  found = check_csv(value => quoted_if_it_has(",\"\r\n", quoted_if_it_has(",\"\r\n", value)))
  expect examples(found.slots[0])
    == [",", "\"", "\n", "\r"].map(value => (FaultKind.double_escape, Text(value)))
}

test "so is CSV whose quotes are doubled before they're given to the writer" {
  found = check_csv(value => quoted_if_it_has(",\"\r\n", value.replace("\"", "\"\"")))
  expect examples(found.slots[0]) == [(:double_escape, "\"")]
}

test "CSV that's trimmed loses characters" {
  expect examples(check_csv(value => quoted(value.trim_chars(" "))).slots[0])
    == [(:lost_characters, " ")]
}

fn json_tokens(text: Str) -> List<Token>? {
  var tokens = List<Token>(), rest = text
  while not rest.is_empty() {
    var size = rest.bytes.find_or_end('"')
    is_string = size == 0
    if is_string {
      size = 1
      while (try rest.get(size)) != '"' {
        size += if rest[size] == '\\' { 2 } else { 1 }
      }

      size += 1
    }

    tokens.push(Token { kind: if is_string { "string" } else { "syntax" }, text: rest[..size] })
    rest = rest[size..]
  }

  tokens
}

fn check_json(string: fn(Str) -> Text) -> Report {
  structure_guard.check(
    [Slot("key"), Slot("value")],
    ["\"", "\\", "\n", "\\u0041", "é", "😀"],
    values => "\{{string(values[0])}: [1, {string(values[1])}]}",
    json_tokens,
    token => if token.kind == "string" { json.try_decode<Text>(token.text) } else { none },
  )
}

fn inside_quotes(string: Str) -> Str { string[1..string.size - 1] }

test "the standard JSON writer passes" { check_json(json.quote).require_passed() }

test "JSON that only escapes quotes lacks two escapes" {
  expect examples(check_json(value => "\"{value.replace("\"", "\\\"")}\"").slots[0])
    == [(:missing_escape, "\\"), (:missing_escape, "\n")]
}

test "JSON that's escaped twice is a double escape" {
  expect examples(check_json(value => json.quote(inside_quotes(json.quote(value)))).slots[0])
    == [(:double_escape, "\""), (:double_escape, "\\"), (:double_escape, "\n")]
}

test "a builder that keeps only ASCII loses whole characters" {
  found = check_json(value => json.quote(value.bytes.filter(byte => byte < 128).utf8_lossy()))
  expect examples(found.slots[0]) == [(:lost_characters, "é"), (:lost_characters, "😀")]
}

test "a space that comes back as a plus is a double escape" {
  found = structure_guard.check(
    [Slot("value")],
    [" "],
    values => form.escape(form.escape(values[0])),
    text => [Token { kind: "value", text }],
    form.decode,
  )
  expect examples(found.slots[0]) == [(:double_escape, " ")]
}

// Only the decoder can tell where the slot is.
test "a value may be encoded beyond recognition" {
  structure_guard
    .check(
      [Slot("value")],
      ["=", "é"],
      values => "v={codec.hex(values[0])}",
      text => text.split('=').map(part => Token { kind: "part", text: part }),
      token => (try codec.from_hex(token.text)).into_text(),
    )
    .require_passed()
}
