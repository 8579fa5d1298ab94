// Checks a query builder that has a mistake in each slot, and then the mended one.

import structure_guard { Refused, Slot, Token }

const symbols: List<Text> = ["'", ";", "--", " "]

// Splits SQL into strings and the syntax between them. A quote in a string is written twice.
fn tokenize(query: Str) -> List<Token>? {
  var tokens = List<Token>(), rest = query
  while not rest.is_empty() {
    is_string = rest[0] == '\''
    var size = rest.bytes.find_or_end('\'')
    while is_string and rest.get(size) == '\'' {
      size += (try rest.bytes[size + 1..].find('\'')) + 2
    }

    tokens.push(Token { kind: if is_string { "string" } else { "syntax" }, text: rest[..size] })
    rest = rest[size..]
  }

  tokens
}

fn decode(token: Token) -> Text? {
  if token.kind != "string" { return none }
  token.text[1..token.text.size - 1].replace("''", "'")
}

fn escape(value: Str) -> Text { value.replace("'", "''") }

fn careless_query(name: Str, city: Str, note: Str) -> Text {
  "INSERT INTO guests VALUES ('{name}', '{escape(escape(city))}', '{escape(note.replace(";", ""))}')"
}

fn careful_query(name: Str, city: Str, note: Str) -> Text {
  if note.has(';') { fail Refused {} }
  "INSERT INTO guests VALUES ('{escape(name)}', '{escape(city)}', '{escape(note)}')"
}

fn main() {
  slots = [Slot("name"), Slot("city"), Slot("note")]
  careless =
    structure_guard.check(slots, symbols, v => careless_query(v[0], v[1], v[2]), tokenize, decode)
  Console.print("The careless builder:\n{careless}\n")

  careful =
    structure_guard.check(slots, symbols, v => careful_query(v[0], v[1], v[2]), tokenize, decode)
  Console.print("The careful builder:\n{careful}")
  careful.require_passed()
}
