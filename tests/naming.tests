// Each fault has to get the name that README.md gives it, however the notation escapes a value.

import structure_guard { FaultKind, Report, Slot, Token }

fn examples(report: Report) -> List<(FaultKind, Text)> {
  report.slots[0].examples.map(each => (each.kind, each.fills[0].value))
}

fn decode_percents(token: Token) -> Text? {
  if token.kind == "value" { token.text.percent_decode() } else { none }
}

// Reads lines such as `name = value # comment`, and skips the comments and the spaces.
fn setting_tokens(text: Str) -> List<Token>? {
  var tokens = List<Token>()
  for line in text.lines() {
    (name, value) = line.cut('#').0.cut('=')
    tokens.push(Token { kind: "name", text: name.trim() })
    tokens.push(Token { kind: "value", text: (try value).trim() })
  }

  tokens
}

test "a value that starts a comment lacks an escape, even if the tokenizer skips comments" {
  report = structure_guard.check(
    [Slot("name")],
    ["#"],
    values => "name = {values[0]}\nage = 7",
    setting_tokens,
    decode_percents,
  )
  expect examples(report) == [(:missing_escape, "#")]
}
