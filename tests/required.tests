// Rule 7 in NOTES.md: a slot has to carry each of its required values.

import structure_guard { FaultKind, Refused, Report, Slot }
import ./markup
import ./numbers { digits_only, parity }
import ./reports { counts, examples, examples_with_output }
import ./sql { escape }

fn check(slot: Slot, build: fn(Str) -> Text fails Refused) -> Report {
  structure_guard.check([slot], sql.symbols, values => build(values[0]), sql.tokenize, sql.decode)
}

fn query(value: Str) -> Text { "x = '{escape(value)}'" }

fn name_slot() -> Slot { Slot("name", required: ["O'Brien", "Ann", "", "'", "Ann"]) }
fn number_slot() -> Slot { Slot("n", plain: "4711", required: ["4712"]) }

test "a required value counts once, even if it's listed twice or is awkward too" {
  expect "{check(name_slot(), query)}" == "name: passed (63 intact, 0 refused, 0 faulty)"
}

test "the plain value may be required" {
  expect counts(check(Slot("name", required: ["zq0x"]), query).slots[0]) == (61, 0, 0)
}

test "a required value that comes back with something added is changed" {
  slot = check(number_slot(), n => query(digits_only(n).replace("2", "22"))).slots[0]
  expect counts(slot) == (0, 60, 1)
  expect examples_with_output(slot) == [(:changed_value, "2", "x = '22'")]
}

test "data in a token that holds no slot may differ" {
  report = check(number_slot(), n => "x = '{digits_only(n)}' AND y = '{parity(n)}'")
  expect "{report}" == "n: passed (1 intact, 60 refused, 0 faulty)"
}

test "data in the slot's own token may not, and nor may syntax" {
  (template, kind) =
    each(("x = '$n is $p'", FaultKind.changed_value), ("x = '$n' AND $p", FaultKind.missing_escape))

  slot = Slot("n", plain: "4711", required: ["8"])
  report = check(slot, n => {
    if n == "4712" { fail Refused {} }
    template.replace("$n", digits_only(n)).replace("$p", parity(n))
  })

  expect counts(report.slots[0]) == (0, 60, 1) and report.slots[0].examples[0].kind == kind
}

test "nor may a token that holds another slot, though that slot isn't blamed" {
  report = structure_guard.check([number_slot(), Slot("note")], sql.symbols, values => {
    "x = '{digits_only(values[0])}' AND y = '{escape(values[1])} {parity(values[0])}'"
  }, sql.tokenize, sql.decode)

  expect examples_with_output(report.slots[0])
    == [(:changed_value, "2", "x = '2' AND y = 'zq1x even'")]
  expect report.slots[1].passed()
}

test "other data still has to decode" {
  report = check(Slot("name", required: ["Ann"]), name => {
    "{query(name)} AND y = '{if name.has('A') { "\u{0}" } else { "" }}'"
  })

  expect examples_with_output(report.slots[0])
    == [(:missing_escape, "A", "x = 'A' AND y = '\u{0}'")]
}

test "other data doesn't change how a fault is named or shortened" {
  report = check(Slot("n", plain: "4711", required: ["380"]), n => {
    "y = '{parity(n)}' AND x = '{digits_only(n).replace("8", "")}'"
  })

  expect examples_with_output(report.slots[0]) == [(:lost_characters, "8", "y = 'even' AND x = ''")]
}

test "a required value that's awkward too is held to the stricter rule" {
  (value, faulty) = each((";;;", 1), (";;;;", 0))
  report = check(Slot("name", required: [value]), name => {
    "{query(name)} AND y = '{if name == value { "new" } else { "old" }}'"
  })

  expect report.slots[0].faulty == faulty
}

test "a value that's faulty when it's required and when it locates the slot is two runs" {
  slot = check(number_slot(), n => query(digits_only(n).replace("2", ""))).slots[0]
  expect counts(slot) == (0, 60, 2)
  expect examples_with_output(slot) == [(:lost_characters, "2", "x = ''")]
}

test "the empty value is judged like any other" {
  (written, kind) = each(
    ("NULL", FaultKind.missing_escape),
    ("'none'", FaultKind.changed_value),
    ("' '", FaultKind.changed_value),
  )

  report = check(name_slot(), name => if name.is_empty() { "x = {written}" } else { query(name) })
  expect counts(report.slots[0]) == (62, 0, 1)
  expect examples_with_output(report.slots[0]) == [(kind, "", "x = {written}")]
}

test "a fault of the empty value doesn't hide another value's" {
  report = check(Slot("name", required: ["", "Zoë"]), name => {
    if name.is_empty() { "x = NULL" } else { query(name.replace("ë", "e")) }
  })

  expect examples_with_output(report.slots[0])
    == [(:missing_escape, "", "x = NULL"), (:changed_value, "ë", "x = 'e'")]
}

test "the empty value needs a tokenizer that keeps an empty token" {
  (template, is_kept) = each((`<a b="$">`, true), ("<b>$</b>", false))
  report = structure_guard.check([Slot("name", required: [""])], ["<"], values => {
    template.replace("$", markup.escape(values[0]))
  }, markup.tokenize, markup.decode)

  expect report.passed() == is_kept
}

fn query_without_quotes(value: Str) -> Text {
  if value.has('\'') { fail Refused {} }
  query(value)
}

test "refusing a required value fails the slot, and refusing one that contains it doesn't" {
  report = check(name_slot(), query_without_quotes)
  expect examples_with_output(report.slots[0])
    == [(:refused_value, "O'Brien", ""), (:refused_value, "'", "")]
  expect "{report}".lines() == [
    "name: FAILED (15 intact, 46 refused, 2 faulty)",
    `  refused value with name = "O'Brien"`,
    "    the builder refused it",
    `  refused value with name = "'"`,
    "    the builder refused it",
  ]
}

test "every refusal is listed once, in the order given, after a pair's and a locating example" {
  required: List<Text> = ["a'b", "", "''", "a'b", "'", "Zoë", "a'bc"]
  slots = [Slot("first", required: required), Slot("second")]
  report = structure_guard.check(slots, sql.symbols, values => {
    if values[0].is_empty() or values[0].has('\'') { fail Refused {} }
    ending = if values == [";", ";"] { ";" } else { "" }
    "{query(values[0].replace("ë", "e").replace("y", ""))} AND {query(values[1])}{ending}"
  }, sql.tokenize, sql.decode)

  expect examples(report.slots[0]) == [
    (:changed_value, "ë"),
    (:missing_escape, ";|;"),
    (:lost_characters, "y"),
    (:refused_value, "a'b"),
    (:refused_value, ""),
    (:refused_value, "''"),
    (:refused_value, "'"),
    (:refused_value, "a'bc"),
  ]
}

test "a refused value is run again, and it's an error if it's accepted then" {
  later = each("x = 'Ann'", "x = '")
  var is_first = true
  expect check(Slot("name", required: ["Ann"]), name => {
    if name != "Ann" { return query(name) }
    if replace(edit is_first, false) { fail Refused {} }
    later
  }) fails :not_repeatable
}

test "a required value that locates its slot is only counted once when it's refused" {
  report = check(number_slot(), n => if n == "4711" { query(n) } else { fail Refused {} })
  expect counts(report.slots[0]) == (0, 60, 1)
  expect examples_with_output(report.slots[0]) == [(:refused_value, "4712", "")]
}

test "a refused required value doesn't spare its neighbor the fault of a pair" {
  required = each<List<Text>>([], [";"])
  slots = [Slot("first", required: required), Slot("second")]
  report = structure_guard.check(slots, sql.symbols, values => {
    if values == [";", "zq1x"] { fail Refused {} }
    "{query(values[0])} AND {query(values[1])}{if values == [";", ";"] { ";" } else { "" }}"
  }, sql.tokenize, sql.decode)

  expect counts(report.slots[1]) == (99, 0, 1)
}

// What a builder does with one value.
table Mishap | kind: FaultKind {
  refuses    | :refused_value
  breaks_out | :missing_escape
  adds_text  | :changed_value
}

test "a slot passes with any required values, unless the builder is wrong for one of them" (
  before: List<Text>,
  unlucky: Text,
  after: List<Text>,
  mishap: Mishap,
) {
  // The notation has no way to write a NUL, and a wrong plain value is an error.
  required = (before + [unlucky] + after).map(value => value.replace("\u{0}", "0"))
  slot = Slot("name", required: required)
  expect check(slot, query).passed()
  wrong = required[before.size]
  if wrong == "zq0x" { return }
  report = check(slot, name => {
    if name != wrong { return query(name) }
    match mishap {
      :refuses => fail Refused {}
      :breaks_out => "{query(name)}'"
      :adds_text => query("{name}!")
    }
  })

  expect not report.passed()
  expect examples(report.slots[0]) == [(mishap.kind, wrong)]
}
