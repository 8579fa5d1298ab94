// A small part of SQL for the tests: strings, in which a quote is written twice, and syntax.

import ../baseline { Token }

pub const symbols: List<Text> = ["'", ";"]

pub fn escape(value: Str) -> Text { value.replace("'", "''") }

// All that's between two strings is one token of syntax.
pub fn tokenize(query: Str) -> List<Token>? {
  var tokens = List<Token>(), rest = query
  while not rest.is_empty() {
    token = try first_token(rest, rest.bytes.find_or_end('\''))
    rest = rest[token.text.size..]
    tokens.push(token)
  }

  tokens
}

// This skips spaces and comments, and each other character outside a string is a token of syntax.
pub fn tokenize_without_comments(query: Str) -> List<Token>? {
  var tokens = List<Token>(), rest = query.trim_start()
  while not rest.is_empty() {
    if rest.strip_prefix("/*") is some(comment) {
      rest = (try comment.cut_text("*/").1).trim_start()
      continue
    }

    token = try first_token(rest, rest.first_chars(1).size)
    rest = rest[token.text.size..].trim_start()
    tokens.push(token)
  }

  tokens
}

// Returns the string that `text` begins with, or none if that isn't closed. If it doesn't begin
// with one, its first `syntax_size` bytes are the token.
fn first_token(text: Str, syntax_size: Int) -> Token? {
  if text[0] != '\'' { return Token { kind: "syntax", text: text[..syntax_size] } }
  var size = 0
  while text.get(size) == '\'' { size += (try text.bytes[size + 1..].find('\'')) + 2 }
  Token { kind: "string", text: text[..size] }
}

// A NUL character is malformed data.
pub fn decode(token: Token) -> Text? {
  if token.kind != "string" or token.text.has(0) { return none }
  token.text[1..token.text.size - 1].replace("''", "'")
}
