// A small part of SQL for the tests: strings, in which a quote is written twice, and syntax.

import ../baseline { Token }

pub const symbols: List<Text> = ["'", ";"]

pub fn tokenize(query: Str) -> List<Token>? {
  var tokens = List<Token>(), rest = query
  while not rest.is_empty() {
    is_string = rest[0] == '\''
    var size = rest.bytes.find_or_end('\'')
    while is_string and rest.get(size) == '\'' {
      size += (try rest.bytes[size + 1..].find('\'')) + 2
    }

    tokens.push(Token { kind: if is_string { "string" } else { "syntax" }, text: rest[..size] })
    rest = rest[size..]
  }

  tokens
}

// A NUL character is malformed data.
pub fn decode(token: Token) -> Text? {
  if token.kind != "string" or token.text.has(0) { return none }
  token.text[1..token.text.size - 1].replace("''", "'")
}
