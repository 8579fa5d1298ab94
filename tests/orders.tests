// Rule 12 in NOTES.md holds where two slots are neighbors in both orders.

import structure_guard { Refused, Report, Slot }
import ./sql

fn check_removal(symbol: Text) -> Report {
  structure_guard.check([Slot("a"), Slot("b")], [symbol], values => {
    if values.any(value => value.contains(symbol)) { fail Refused {} }
    "x = '{values[0]}{values[1]}' AND y = '{values[1]}{values[0]}'".replace(symbol, "")
  }, sql.tokenize, sql.decode)
}

// Returns the first line of each example, for both slots.
fn headings(report: Report) -> List<Text> {
  "{report}".lines().filter(line => line.contains(" with ")).map(line => Text(line.trim()))
}

test "an example that both orders find is listed once" {
  report = check_removal("--")
  expect report.slots.map(slot => (slot.faulty, slot.examples.size)) == [(4, 1), (4, 1)]
  expect headings(report) == List.filled(2, Text(`lost characters with a = "-" and b = "-"`))
}

test "two whose values differ are both kept" {
  report = check_removal("<>")
  expect report.slots.map(slot => (slot.faulty, slot.examples.size)) == [(4, 2), (4, 2)]
  both: List<Text> = [
    `lost characters with a = "<" and b = ">"`,
    `lost characters with b = "<" and a = ">"`,
  ]
  expect headings(report) == both + both
}
