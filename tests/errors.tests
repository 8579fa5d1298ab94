// Which error ends a check, and what the builder has been given by then.

import structure_guard { Refused, Report, Slot }
import ./reports { counts }
import ./sql { escape }

fn check<E>(
  slots: [Slot],
  symbols: [Text],
  only: [Text]?,
  build: fn([Text]) -> Text fails Refused | E,
) -> Report {
  structure_guard.check(slots, symbols, build, sql.tokenize, sql.decode, only: only)
}

data OutOfPaper { call: Int }

// The check has every kind of run: to locate a slot, of a length, of a pair, to shorten an example
// and to confirm one, and of a required value that's refused.
fn check_until(failing_call: Int?, edit calls: Int) -> Report {
  check([Slot("a", required: ["x;y"], length: 5), Slot("b")], sql.symbols, none, values => {
    calls += 1
    if calls == failing_call { fail OutOfPaper { call: calls } }
    if values[0].has(';') { fail Refused {} }
    "x = '{escape(values[0])}' AND y = '{values[1]}'"
  })
}

test "a builder's own failure ends the check, at whichever call it comes" {
  var calls = 0
  expect check_until(none, edit calls).slots.map(counts) == [(29, 76, 1), (19, 24, 57)]
  expect calls == 203
  for call in 1..=203 {
    calls = 0
    expect check_until(call, edit calls) fails OutOfPaper { call }
    expect calls == call
  }
}

fn never_called(_values: [Text]) -> Text { panic("the builder was called") }

test "mistakes in the symbols come first, then those in the slots, and then those in only" {
  twice = [Slot("a", length: 0), Slot("a")]
  expect check(twice, [""], ["b"], never_called) fails :empty_symbol
  expect check(twice, ["'"], ["b"], never_called) fails :repeated_slot("a")
  expect check(twice[..1], ["'"], ["b"], never_called) fails :length_out_of_range("a")
  expect check([Slot("a")], ["'"], ["b", "c"], never_called) fails :unknown_slot("b")
}
