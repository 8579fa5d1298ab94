// One cut gets one example, whatever the plain value has in common with the symbols.
// test/large.sh has the first of these at the greatest length.

import structure_guard { FaultKind, Slot }
import ./markup
import ./reports { examples }

const html_symbols: List<Text> = [
  "<", ">", "\"", "'", "&", "&lt;", "&gt;", "&amp;", "&quot;", "&#x27;", "=", "/", "<!--", "-->",
  ";", "#", "`", " ", "\t", "\n",
]

fn body_examples(slot: Slot, symbols: [Text], write: fn(Str) -> Text) -> List<(FaultKind, Text)> {
  report = structure_guard.check([slot], symbols, values => {
    "<p>{markup.escape(write(values[0]))}</p>"
  }, markup.tokenize, markup.decode, 2)

  examples(report.slots[0])
}

test "a cut gets one example of lost characters with the default plain value" {
  expect body_examples(Slot("body", length: 50), html_symbols, value => value.first_chars(40))
    == [(:lost_characters, "{"zq0x".repeat(10)}z"), (:missing_escape, "{"zq0x".repeat(9)}zq0&amp;")]
}

type Picks = List<u8> where 1 <= it.size <= 4
type Cut = Int where 30 <= it <= 45

// The plain value is made of the symbols' own characters. The cut is beyond every combination.
test "a cut gets one example whatever the plain value is, and other faults keep theirs" (
  picks: Picks,
  cut: Cut,
  drops_quotes: Bool,
  drops_doubles: Bool,
) {
  plain = picks.map(pick => "{Char("qx27 *z"[Int(pick) % 7])}").join("")
  symbols: List<Text> = ["*", " ", "x27", "qu", "'", "_", "="]
  found = body_examples(Slot("body", plain, length: 50), symbols, value => {
    if drops_quotes and value.has('\'') { return "{value.replace("'", "")}" }
    if drops_doubles and value != plain and ["**", "__"].has(value) { return value[..1] }
    value.first_chars(cut)
  })

  var short = List<Text>()
  if drops_quotes { short.push("'") }
  if drops_doubles { short.push("__") }
  if drops_doubles and plain != "**" { short.push("**") }
  expect found.all(each => each.0 == :lost_characters)
  values = found.map(each => Text(each.1))
  expect values.filter(value => value.size <= cut).sorted() == short.sorted()

  // Filler that has another fault's example inside it gets none, so the symbols show the cut.
  long = values.filter(value => value.size > cut)
  filler = plain.repeat(50).first_chars(cut + 1)
  if short.has("**") and plain.has('*') {
    expect not long.is_empty()
  } else {
    expect long == [filler]
  }
}
