// Fields between bars for the tests. There are no escapes, so a field stands for its own text.

import ../baseline { Token }

pub fn tokenize(line: Str) -> List<Token>? {
  line.split('|').map(text => Token { kind: "field", text })
}

pub fn decode(token: Token) -> Text? { token.text }
