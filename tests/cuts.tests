// One cut gets one example, whatever the plain value has in common with the symbols. test/large.sh
// has the first of these at the greatest length.

import structure_guard { FaultKind, Slot }
import ./markup

const html_symbols: List<Text> = [
  "<", ">", "\"", "'", "&", "&lt;", "&gt;", "&amp;", "&quot;", "&#x27;", "=", "/", "<!--", "-->",
  ";", "#", "`", " ", "\t", "\n",
]

fn examples(slot: Slot, symbols: [Text], write: fn(Str) -> Text) -> List<(FaultKind, Text)> {
  report = structure_guard.check([slot], symbols, values => {
    "<p>{markup.escape(write(values[0]))}</p>"
  }, markup.tokenize, markup.decode, 2)

  report.slots[0].examples.map(each => (each.kind, each.fills[0].value))
}

test "a cut gets one example of lost characters with the default plain value" {
  expect examples(Slot("body", length: 50), html_symbols, value => value.first_chars(40))
    == [(:lost_characters, "{"zq0x".repeat(10)}z"), (:missing_escape, "{"zq0x".repeat(9)}zq0&amp;")]
}
