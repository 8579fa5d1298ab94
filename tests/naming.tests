// Each fault has to get the name that README.md gives it, however the notation escapes a value.

import structure_guard { FaultKind, Slot, Token }
import ./form
import ./markup
import ./reports

// The slot is at the $. Each of the symbols has to be escaped there.
table Notation | template: Str       | symbols: Str {
  html         | `<a b="$">it</a>`   | "\""
  settings     | "name = $\nage = 7" | "# \n%"
  form         | "q=$&page=1"        | "&= +%"
  csv          | "$"                 | "\""
  yaml         | "$"                 | "'"
}

fn Notation.escape(self, value: Str) -> Text {
  match self {
    :html => markup.escape(value)
    :settings => value.percent_encode()
    :form => form.escape(value)
    :csv | :yaml => value.replace(@symbols, @symbols.repeat(2))
  }
}

// These two only put a value in quotes if it has one.
fn Notation.enclose(self, escaped: Str) -> Text {
  needs_quotes = self is :csv | :yaml and escaped.contains(@symbols)
  if needs_quotes { "{@symbols}{escaped}{@symbols}" } else { escaped }
}

fn Notation.tokenize(self, text: Str) -> List<Token>? {
  match self {
    :html => markup.tokenize(text)
    :settings => setting_tokens(text)
    :form => if text.has(' ') { none } else { form.tokenize(text) }  // A bare space is malformed.
    :csv | :yaml => [Token { kind: "value", text }]
  }
}

fn Notation.decode(self, token: Token) -> Text? {
  match self {
    :html => markup.decode(token)
    :form => form.decode(token)
    _ if token.kind != "value" => none
    :settings => token.text.percent_decode()
    :csv | :yaml => unquote(token.text, @symbols)
  }
}

fn unquote(text: Str, quote: Str) -> Text? {
  if not text.contains(quote) { return text }
  inside = try (try text.strip_prefix(quote)).strip_suffix(quote)
  if inside.replace(quote.repeat(2), "").contains(quote) { return none }
  inside.replace(quote.repeat(2), quote)
}

// Reads lines such as `name = value # comment`, and skips the comments and the spaces.
fn setting_tokens(text: Str) -> List<Token>? {
  var tokens = List<Token>()
  for line in text.lines() {
    (name, value) = line.cut('#').0.cut('=')
    tokens.push(Token { kind: "name", text: name.trim() })
    tokens.push(Token { kind: "value", text: (try value).trim() })
  }

  tokens
}

fn Notation.symbol_list(self) -> List<Text> { @symbols.char_list().map(char => "{char}") }

// Returns the examples for a builder that puts what `write` returns in the slot.
fn Notation.examples(self, plain: Text?, write: fn(Str) -> Text) -> List<(FaultKind, Text)> {
  report = structure_guard.check(
    [Slot("name", plain)],
    @symbol_list(),
    values => @template.replace("$", @enclose(write(values[0]))),
    text => @tokenize(text),
    token => @decode(token),
  )
  reports.examples(report.slots[0])
}

test "a value that starts a comment lacks an escape, even if the tokenizer skips comments" {
  found = Notation.settings.examples(none, value => value.percent_encode().replace("%23", "#"))
  expect found == [(:missing_escape, "#")]
}

test "a symbol that's dropped doesn't lack an escape, even if the plain value needs one" {
  found = Notation.form.examples("a@b.co", value => Notation.form.escape(value.replace("&", "")))
  expect found == [(:lost_characters, "&")]
}

test "a builder that gets one symbol wrong has just that example, under the right name" {
  notation = each(Notation.all)
  symbol = each(notation.symbol_list())
  kind = each(FaultKind.all)
  written: Text = match kind {
    :missing_escape => symbol
    :double_escape => notation.escape(notation.escape(symbol))
    :lost_characters => ""
    :changed_value => "?"
    :refused_value => return  // No way of writing a symbol is a refusal.
  }

  found = notation.examples(none, value => {
    value.split_text(symbol).map(part => notation.escape(part)).join(written)
  })

  expect found == [(kind, symbol)]
}

test "a builder that escapes all that it writes is never said to lack an escape" (
  notation: Notation,
  pick: u8,
  stand_in: Text?,
  limit: u8,
) {
  symbol = notation.symbol_list()[Int(pick) % notation.symbols.size]
  plain: Text = each("zq0x", "a@b<c", "<é>")
  found = notation.examples(plain, value => {
    short = value.first_chars(plain.size + Int(limit))
    notation.escape(short.replace(symbol, stand_in else ""))
  })

  expect found.all(((kind, _)) => kind != :missing_escape)
}

// What a template may make of a value, which then doesn't look like the plain one.
type Alteration = capitals | initial | backward | length

fn Alteration.apply(self, value: Str) -> Text {
  match self {
    :capitals => value.upper_ascii()
    :initial => value.first_chars(1)
    :backward => value.char_list().reversed().map(char => "{char}").join("")
    :length => "{value.size}"
  }
}

test "an altered copy of a value only lacks an escape if it changes the structure" {
  alteration = each(Alteration.all)
  template = each(`<a b="$1">$0</a>`, `<a b="$0" c="($1)">`, `<b>$1</b>$0<i>$1</i>`)
  is_escaped = each(true, false)
  report = structure_guard.check([Slot("name")], ["<", "\""], values => {
    altered = alteration.apply(values[0])
    template
      .replace("$0", markup.escape(values[0]))
      .replace("$1", if is_escaped { markup.escape(altered) } else { altered })
  }, markup.tokenize, markup.decode)

  expect not report.passed()
  expect report.slots[0].examples.any(example => example.kind == :missing_escape)
    == (not is_escaped and alteration != :length)
}
