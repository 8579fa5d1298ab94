// Rule 9 in NOTES.md holds where two slots are neighbors in both orders.

import structure_guard { Refused, Report, Slot }
import ./sql

fn check_removal(symbol: Text) -> Report {
  structure_guard.check([Slot("a"), Slot("b")], [symbol], values => {
    if values.any(value => value.contains(symbol)) { fail Refused {} }
    "x = '{values[0]}{values[1]}' AND y = '{values[1]}{values[0]}'".replace(symbol, "")
  }, sql.tokenize, sql.decode)
}

// Returns the first line of each example, for both slots.
fn headings(report: Report) -> List<Text> {
  "{report}".lines().filter(line => line.contains(" with ")).map(line => Text(line.trim()))
}

test "an example that both orders find is listed once" {
  report = check_removal("--")
  expect report.slots.map(slot => (slot.faulty, slot.examples.size)) == [(4, 1), (4, 1)]
  expect headings(report) == List.filled(2, Text(`lost characters with a = "-" and b = "-"`))
}

test "two whose values differ are both kept" {
  report = check_removal("<>")
  expect report.slots.map(slot => (slot.faulty, slot.examples.size)) == [(4, 2), (4, 2)]
  both: List<Text> = [
    `lost characters with a = "<" and b = ">"`,
    `lost characters with b = "<" and a = ">"`,
  ]
  expect headings(report) == both + both
}

const symbols: List<Text> = [";", ",", "."]

// The builder breaks for just some pairs of symbols. The slots meet as a and b, and then as b and
// a.
test "a slot lists each order's first faults up to the limit, and no call of the builder twice" (
  is_unlucky: [[Bool; 3]; 3],
) {
  var unlucky = List<List<Text>>(), turned = List<List<Text>>()
  for first in 0..3 {
    for second in 0..3 {
      if is_unlucky[first][second] { unlucky.push([symbols[first], symbols[second]]) }
      if is_unlucky[second][first] { turned.push([symbols[second], symbols[first]]) }
    }
  }

  report = structure_guard.check([Slot("a"), Slot("b")], symbols, values => {
    ending = if unlucky.has(values) { ";" } else { "" }
    "x = '{values[0]}{values[1]}{values[0]}'{ending}"
  }, sql.tokenize, sql.decode, 2)

  due = Set.of(unlucky.first_items(symbols.size) + turned.first_items(symbols.size)).keys()
  for slot in report.slots {
    expect slot.faulty == 2 * unlucky.size
    expect slot.examples.map(example => report.values_of(example)) == due
  }
}
