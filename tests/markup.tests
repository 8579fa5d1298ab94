// A small part of HTML for the tests: tags, attributes in double quotes, text and four entities.

import ../baseline { Token }

pub const symbols: List<Text> = ["<", ">", "\"", "&", "&lt;", " "]

pub fn escape(value: Str) -> Text {
  value.replace("&", "&amp;").replace("<", "&lt;").replace(">", "&gt;").replace("\"", "&quot;")
}

pub fn tokenize(page: Str) -> List<Token>? {
  var tokens = List<Token>(), rest = page, is_in_tag = false
  while not rest.is_empty() {
    (kind, size) = if not is_in_tag and rest[0] != '<' {
      ("text", rest.bytes.find_or_end('<'))
    } else if rest[0] == '"' {
      ("attribute", (try rest.bytes[1..].find('"')) + 2)
    } else {
      is_in_tag = rest[0] != '>'
      ("tag", if is_in_tag { try rest.bytes.find_in(ascii_set("\">")) } else { 1 })
    }

    tokens.push(Token { kind, text: rest[..size] })
    rest = rest[size..]
  }

  if is_in_tag { none } else { tokens }
}

pub fn decode(token: Token) -> Text? {
  if token.kind == "tag" { return none }
  text = if token.kind == "text" { token.text[..] } else { token.text[1..token.text.size - 1] }
  text.replace("&lt;", "<").replace("&gt;", ">").replace("&quot;", "\"").replace("&amp;", "&")
}
