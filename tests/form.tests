// A web form for the tests: pairs of a name and a value, in which a plus stands for a space.

import ../baseline { Token }

pub const symbols: List<Text> = ["&", "=", "%", "+", " "]

pub fn escape(value: Str) -> Text { value.percent_encode(space_is_plus: true) }

pub fn tokenize(query: Str) -> List<Token>? {
  var tokens = List<Token>()
  for pair in query.split('&') {
    [key, value] = pair.split('=').list() else return none
    tokens.extend([Token { kind: "key", text: key }, Token { kind: "value", text: value }])
  }

  tokens
}

pub fn decode(token: Token) -> Text? {
  if token.kind == "value" { token.text.replace("+", " ").percent_decode() } else { none }
}
