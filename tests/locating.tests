// Rules 1 and 2 in NOTES.md hold for the values that locate a slot, as they do for awkward ones.
// Whether a plain value is in the template is tested in templates.tests.

import structure_guard { FaultKind, Refused, Report, Slot, Token }
import ./numbers { check_number, digits_only, parity }
import ./reports { examples_with_output }
import ./sql

fn summary(report: Report) -> Text { "{report}".lines()[0] }

test "a digit that's written as a quote lacks an escape" {
  report = check_number(n => "x = '{n.replace("2", "'")}'")
  expect summary(report) == "n: FAILED (0 intact, 60 refused, 1 faulty)"
  expect examples_with_output(report.slots[0]) == [(:missing_escape, "2", "x = '''")]
}

test "a digit that's dropped is lost" {
  report = check_number(n => "x = '{n.replace("2", "")}'")
  expect summary(report) == "n: FAILED (0 intact, 60 refused, 1 faulty)"
  expect examples_with_output(report.slots[0]) == [(:lost_characters, "2", "x = ''")]
}

test "a digit that adds a field to a CSV line lacks an escape" {
  report = structure_guard.check(
    [Slot("n", plain: "4711")],
    [",", "\""],
    values => "a,{digits_only(values[0]).replace("2", ",2")}",
    line => line.split(',').map(text => Token { kind: "field", text }),
    token => token.text,
  )

  expect summary(report) == "n: FAILED (0 intact, 60 refused, 1 faulty)"
  expect examples_with_output(report.slots[0]) == [(:missing_escape, "2", "a,,2")]
}

test "data that's worked out from the value may change, in its token or in another" {
  template = each("x = '$n' AND y = '$p'", "x = '$n is $p'")
  report = check_number(n => template.replace("$n", n).replace("$p", parity(n)))
  expect "{report}" == "n: passed (0 intact, 60 refused, 0 faulty)"
}

// The slot is at $n and $m, and $d is data that's worked out from a harmless value.
table Layout | template: Str {
  alone      | "x = '$n'"
  beside     | "y = '$d' AND x = '$n'"
  within     | "x = '$n is $d'"
  twice      | "y = '$m' AND x = '$n'"
  one_token  | "x = '$m or $n'"
  lookalike  | "x = '$n of 4712'"
}

// Which harmless values a builder takes decides how its slot is located.
table Manner      | plain: Str | refused: Str {
  takes_similar   | "4711"     | ""
  refuses_similar | "4711"     | "4712"
  has_no_similar  | "*"        | ""
}

// What's written at $n and at the end of the query, where $m is the value as it should be.
table Damage      | written: Str | ending: Str | kind: FaultKind {
  breaks_out      | "$m'"        | ""          | :missing_escape
  adds_tokens     | "$m' OR '"   | ""          | :missing_escape
  adds_an_ending  | "$m"         | ";"         | :missing_escape
  cannot_decode   | "$m\u{0}"    | ""          | :missing_escape
  drops_the_value | ""           | ""          | :lost_characters
  replaces_it     | "?"          | ""          | :changed_value
}

data Builder { layout: Layout, manner: Manner, is_varied: Bool = true }

fn Builder.write(self, value: Str, damage: Damage?) -> Text {
  if value == @manner.refused or value.has('\'') { fail Refused {} }
  derived = if @is_varied and value != @manner.plain and not value.has(';') { "new" } else { "old" }
  query = @layout.template.replace("$n", damage?.written else "$m") + (damage?.ending else "")
  query.replace("$m", value).replace("$d", derived)
}

fn Builder.check(self, build: fn(Str) -> Text fails Refused) -> Report {
  slots = [Slot("n", @manner.plain)]
  structure_guard.check(slots, sql.symbols, values => build(values[0]), sql.tokenize, sql.decode, 2)
}

// The values come from watching a check, so this covers any that it's taught to try later.
test "a builder that's wrong for any one value that it's given fails, with that value" {
  builder = Builder { layout: each(Layout.all), manner: each(Manner.all) }
  var accepted = Set<Text>()
  sound = builder.check(value => {
    query = builder.write(value, none)
    if value != builder.manner.plain { accepted.add(value) }
    query
  })

  sound.require_passed()
  expect accepted.any(value => not value.has(';'))
  damage = each(Damage.all)
  for unlucky in accepted {
    // An awkward value may be shortened to a harmless one, and other data mustn't change then.
    is_harmless = not unlucky.has(';')
    broken = Builder { ..builder, is_varied: is_harmless }
    report = broken.check(value => {
      broken.write(value, if value == unlucky { damage } else { none })
    })

    // In one token, there's no telling a change in other data from a change in the value.
    is_blurred = builder.layout == :within and damage == :drops_the_value and is_harmless
    kind = if is_blurred { FaultKind.changed_value } else { damage.kind }
    expect not report.passed()
    expect examples_with_output(report.slots[0]) == [(kind, unlucky, broken.write(unlucky, damage))]
    expect (report.slots[0].intact + 1, report.slots[0].refused)
      == (sound.slots[0].intact + Int(is_harmless), sound.slots[0].refused)
  }
}

test "other data doesn't change how a fault is named, shortened or described" {
  report = check_number(n => "y = '{parity(n)}' AND x = '{n.replace("2", "")}'")
  expect examples_with_output(report.slots[0]) == [(:lost_characters, "2", "y = 'even' AND x = ''")]
  expect report.slots[0].examples[0].symptom == :wrong_value("2", "")
}

test "a copy of the value in the token's own text doesn't stand in for it" {
  report = check_number(n => "x = 'page {n.replace("2", "")} of 4712'")
  expect examples_with_output(report.slots[0]) == [(:lost_characters, "2", "x = 'page  of 4712'")]
}

test "data that happened to equal the value may change too" {
  report = check_number(n => "x = '{n} comes before {(n.to_int() else 0) + 1}'")
  expect report.passed()
}

test "other data that can't be decoded fails the slot" {
  report = check_number(n => "x = '{n}' AND y = '{if n.has('2') { "\u{0}" } else { "" }}'")
  expect examples_with_output(report.slots[0])
    == [(:missing_escape, "2", "x = '2' AND y = '\u{0}'")]
}

test "a locating fault that's gone when it's run again is an error" {
  var is_first = true
  expect check_number(n => {
    if n == "4711" or not replace(edit is_first, false) { "x = '{n}'" } else { "x = '" }
  }) fails :not_repeatable
}

test "a locating fault fails only its own slot, and is listed after a symbol's" {
  slots = [Slot("bad", plain: "4711"), Slot("good", plain: "5711")]
  report = structure_guard.check(slots, sql.symbols, values => {
    "x = '{values[0].replace("2", "'")}' AND y = '{sql.escape(values[1])}'"
  }, sql.tokenize, sql.decode)

  expect examples_with_output(report.slots[0]).map(each => each.1) == ["'", "2"]
  expect report.slots[1].passed()
}
