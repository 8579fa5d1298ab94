// What the package does at some of the limits that README.md gives.

import structure_guard { Refused, Report, Slot, SlotReport }
import ./reports { counts, example_calls, examples }
import ./sql { escape }

fn check_range(only: [Text]?, write_to: fn(Str) -> Text) -> Report {
  structure_guard.check([Slot("from"), Slot("to")], sql.symbols, values => {
    if values[0] > values[1] { fail Refused {} }
    "name BETWEEN '{escape(values[0])}' AND '{write_to(values[1])}'"
  }, sql.tokenize, sql.decode, only: only)
}

test "a correct slot shares its neighbor's blame if the builder compares their values" {
  whole = check_range(none, to => to)
  expect whole.slots.map(slot => slot.passed()) == [false, false]
  for report in [whole, check_range(["from"], to => to)] {
    expect counts(report.slots[0]) == (66, 29, 5)
    expect "{report}".lines()[1] == `  missing escape with from = "'" and to = "'"`
  }

  check_range(none, escape).require_passed()
}

fn check_cut(length: Int) -> SlotReport {
  report = structure_guard.check([Slot("name", length: length)], ["''"], values => {
    "x = '{escape(values[0].first_chars(20))}'"
  }, sql.tokenize, sql.decode)

  report.slots[0]
}

test "a cut is named as a missing escape if what's left is written as the whole value" {
  slot = check_cut(30)
  expect counts(slot) == (61, 0, 25)
  expect examples(slot)
    == [(:lost_characters, "zq0xzq0xzq0xzq0xzq0xz"), (:missing_escape, "zq0xzq0xzq0xzq0xzq0''")]
  expect check_cut(20).passed()
}

test "a double escape is named as a changed value after a skipped comment that holds a slot" {
  has_comment = each(true, false)
  report = structure_guard.check(
    [Slot("user"), Slot("city")],
    sql.symbols,
    values => {
      if values[0].has('*') { fail Refused {} }
      comment = if has_comment { "/* for {values[0]} */ " } else { "" }
      "{comment}x = '{escape(values[0])}' AND y = '{escape(escape(values[1]))}'"
    },
    sql.tokenize_without_comments,
    sql.decode,
  )

  expect report.slots[0].passed()
  expect example_calls(report, 1)
    == [(if has_comment { :changed_value } else { :double_escape }, ["zq0x", "'"])]
}

fn check_arrow(symbols: [Text]) -> Report {
  structure_guard.check([Slot("a"), Slot("b")], symbols, values => {
    if values.any(value => value.contains("<->")) { fail Refused {} }
    "x = '{values[0]}-{values[1]}'".replace("<->", "")
  }, sql.tokenize, sql.decode)
}

test "a symbol isn't divided around fixed text, so its two ends have to be symbols too" {
  expect check_arrow(["<->"]).slots.map(counts) == [(24, 39, 0), (24, 39, 0)]
  report = check_arrow(["<->", "<", ">"])
  for at, slot in report.slots {
    expect not slot.passed() and example_calls(report, at) == [(:lost_characters, ["<", ">"])]
  }
}

test "nor is it divided around an empty value" {
  slots = [Slot("a"), Slot("b", required: [""]), Slot("c")]
  report = structure_guard.check(slots, ["*/"], values => {
    if values.any(value => value.contains("*/")) { fail Refused {} }
    if values[1].has('*') or values[1].has('/') { fail Refused {} }
    "x = '{values.join("")}'".replace("*/", "")
  }, sql.tokenize, sql.decode)

  expect report.passed()
}

test "an invisible character is printed as it is" {
  report = structure_guard.check([Slot("a")], ["\u{200B}"], values => {
    "x = '{values[0].replace("\u{200B}", "")}'"
  }, sql.tokenize, sql.decode)

  expect "{report}".lines()[1] == "  lost characters with a = \"\u{200B}\""
}
