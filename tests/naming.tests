// Each fault has to get the name that README.md gives it, however the notation escapes a value.

import structure_guard { FaultKind, Slot, Token }
import ./markup

// The slot is at the $. Each of the symbols has to be escaped there.
table Notation | template: Str       | symbols: Str {
  html         | `<a b="$">it</a>`   | "\""
  settings     | "name = $\nage = 7" | "# \n%"
}

fn Notation.escape(self, value: Str) -> Text {
  match self {
    :html => markup.escape(value)
    :settings => value.percent_encode()
  }
}

fn Notation.tokenize(self, text: Str) -> List<Token>? {
  match self {
    :html => markup.tokenize(text)
    :settings => setting_tokens(text)
  }
}

fn Notation.decode(self, token: Token) -> Text? {
  match self {
    :html => markup.decode(token)
    :settings => if token.kind == "value" { token.text.percent_decode() } else { none }
  }
}

// Reads lines such as `name = value # comment`, and skips the comments and the spaces.
fn setting_tokens(text: Str) -> List<Token>? {
  var tokens = List<Token>()
  for line in text.lines() {
    (name, value) = line.cut('#').0.cut('=')
    tokens.push(Token { kind: "name", text: name.trim() })
    tokens.push(Token { kind: "value", text: (try value).trim() })
  }

  tokens
}

fn Notation.symbol_list(self) -> List<Text> { @symbols.char_list().map(char => "{char}") }

// Returns the examples for a builder that puts what `write` returns in the slot.
fn Notation.examples(self, plain: Text?, write: fn(Str) -> Text) -> List<(FaultKind, Text)> {
  report = structure_guard.check(
    [Slot("name", plain)],
    @symbol_list(),
    values => @template.replace("$", write(values[0])),
    text => @tokenize(text),
    token => @decode(token),
  )
  report.slots[0].examples.map(each => (each.kind, each.fills[0].value))
}

test "a value that starts a comment lacks an escape, even if the tokenizer skips comments" {
  found = Notation.settings.examples(none, value => value.percent_encode().replace("%23", "#"))
  expect found == [(:missing_escape, "#")]
}

test "a builder that gets one symbol wrong has just that example, under the right name" {
  notation = each(Notation.all)
  symbol = each(notation.symbol_list())
  kind = each(FaultKind.all)
  written: Text = match kind {
    :missing_escape => symbol
    :double_escape => notation.escape(notation.escape(symbol))
    :lost_characters => ""
    :changed_value => "?"
  }

  found = notation.examples(none, value => {
    value.split_text(symbol).map(part => notation.escape(part)).join(written)
  })

  expect found == [(kind, symbol)]
}
