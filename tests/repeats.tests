// Rule 3 in NOTES.md holds where two neighboring places are the same slot's.

import structure_guard { Report, Slot }
import ./markup

// Returns the report, and the values that the builder was given.
fn check_twice(between: Str, write: fn(Str) -> Text) -> (Report, List<Text>) {
  var given = List<Text>()
  report = structure_guard.check([Slot("name")], ["&lt;"], values => {
    given.push(values[0])
    "<b>{write(values[0])}{between}{write(values[0])}</b>"
  }, markup.tokenize, markup.decode)

  (report, given)
}

fn escape_whole_symbol(value: Str) -> Text { value.replace("&lt;", "&amp;lt;") }

test "a symbol that two copies of a value make where they meet is found" {
  (report, _) = check_twice("", escape_whole_symbol)
  expect not report.passed()
  expect report.slots[0].examples.map(each => (each.kind, each.fills[0].value, each.output))
    == [(:missing_escape, "lt;&", "<b>lt;&lt;&</b>")]
}

test "two copies pass if every ampersand is escaped" {
  (report, given) = check_twice("", value => value.replace("&", "&amp;"))
  expect report.passed() and given.has("lt;&") and given.has("lt;zq0x&")
}

test "two copies pass with fixed text between them, and are still neighbors" {
  (report, given) = check_twice(" ", escape_whole_symbol)
  expect report.passed() and given.has("lt;&")
}
