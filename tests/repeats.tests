// Rule 3 in NOTES.md holds where two neighboring places are the same slot's.

import structure_guard { Report, Slot }
import ./fields
import ./markup
import ./reports { examples_with_output }

// Returns the report, and the values that the builder was given.
fn check_twice(between: Str, write: fn(Str) -> Text) -> (Report, List<Text>) {
  var given = List<Text>()
  report = structure_guard.check([Slot("name")], ["&lt;"], values => {
    given.push(values[0])
    "<b>{write(values[0])}{between}{write(values[0])}</b>"
  }, markup.tokenize, markup.decode)

  (report, given)
}

fn escape_whole_symbol(value: Str) -> Text { value.replace("&lt;", "&amp;lt;") }

test "a symbol that two copies of a value make where they meet is found" {
  (report, _) = check_twice("", escape_whole_symbol)
  expect not report.passed()
  expect examples_with_output(report.slots[0]) == [(:missing_escape, "lt;&", "<b>lt;&lt;&</b>")]
}

test "two copies pass if every ampersand is escaped" {
  (report, given) = check_twice("", value => value.replace("&", "&amp;"))
  expect report.passed() and given.has("lt;&") and given.has("lt;zq0x&")
}

test "two copies pass with fixed text between them, and are still neighbors" {
  (report, given) = check_twice(" ", escape_whole_symbol)
  expect report.passed() and given.has("lt;&")
}

type Places = List<u8> where it.size <= 6

// This looks at what meets in the output, and not at how the values are made.
test "every two symbols, and every symbol cut in two, meet between every two neighboring places" (
  places: Places,
) {
  symbols: List<Text> = ["<", "&lt;", "é]>"]
  var order = places.map(place => Int(place) % 3)
  for slot in 0..3 { _ = order.push_unique(slot) }
  var lines = List<List<Text>>()
  report = structure_guard.check([Slot("a"), Slot("b"), Slot("c")], symbols, values => {
    line = order.map(slot => Text(values[slot]))
    lines.push(line)
    line.join("|")
  }, fields.tokenize, fields.decode, 2)

  report.require_passed()
  var meetings: List<(Text, Text)> = [
    ("&", "lt;"),
    ("&l", "t;"),
    ("&lt", ";"),
    ("é", "]>"),
    ("é]", ">"),
  ]
  for first in symbols {
    meetings.extend(symbols.map(second => (Text(first), Text(second))))
  }

  for at in 1..order.size {
    for (end, start) in meetings {
      expect lines.any(line => line[at - 1].ends_with(end) and line[at].starts_with(start))
    }
  }
}
