// Rules 1 and 2 in NOTES.md hold for the values that locate a slot, as they do for awkward ones.

import structure_guard { FaultKind, Refused, Report, Slot, Token }
import ./sql

fn digits_only(value: Str) -> Str {
  if not value.bytes.all(byte => byte.is_digit()) { fail Refused {} }
  value
}

// The builder refuses every awkward value, so it only writes those that locate its slot.
fn check_number(write: fn(Str) -> Text) -> Report {
  structure_guard.check(
    [Slot("n", plain: "4711")],
    sql.symbols,
    values => write(digits_only(values[0])),
    sql.tokenize,
    sql.decode,
  )
}

fn examples(report: Report) -> List<(FaultKind, Text, Text)> {
  report.slots[0].examples.map(each => (each.kind, each.fills[0].value, each.output))
}

fn summary(report: Report) -> Text { "{report}".lines()[0] }

fn parity(number: Str) -> Str {
  if number[number.size - 1] % 2 == 0 { "even" } else { "odd" }
}

test "a digit that's written as a quote lacks an escape" {
  report = check_number(n => "x = '{n.replace("2", "'")}'")
  expect summary(report) == "n: FAILED (0 intact, 60 refused, 1 faulty)"
  expect examples(report) == [(:missing_escape, "2", "x = '''")]
}

test "a digit that's dropped is lost" {
  report = check_number(n => "x = '{n.replace("2", "")}'")
  expect summary(report) == "n: FAILED (0 intact, 60 refused, 1 faulty)"
  expect examples(report) == [(:lost_characters, "2", "x = ''")]
}

test "a digit that adds a field to a CSV line lacks an escape" {
  report = structure_guard.check(
    [Slot("n", plain: "4711")],
    [",", "\""],
    values => "a,{digits_only(values[0]).replace("2", ",2")}",
    line => line.split(',').map(text => Token { kind: "field", text }),
    token => token.text,
  )

  expect summary(report) == "n: FAILED (0 intact, 60 refused, 1 faulty)"
  expect examples(report) == [(:missing_escape, "2", "a,,2")]
}

test "data that's worked out from the value may change, in its token or in another" {
  template = each("x = '$n' AND y = '$p'", "x = '$n is $p'")
  report = check_number(n => template.replace("$n", n).replace("$p", parity(n)))
  expect "{report}" == "n: passed (0 intact, 60 refused, 0 faulty)"
}

test "a plain value that's in the template is an error, whatever its slot's own place shows" {
  two = each("2", "")
  expect check_number(
    n => "y = '4711' AND x = '{n.replace("2", two)}'"
  ) fails :unusable_plain_value("n")
}
