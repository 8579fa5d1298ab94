// Rule 3 in NOTES.md holds for places in a part of the output that the tokenizer skips.

import structure_guard { Refused, Report, Slot, Token }
import ./reports { example_calls }
import ./sql

fn string(value: Str) -> Text { "'{sql.escape(value)}'" }

fn check_three(refused: Str, only: [Text]? = none) -> Report {
  slots = [Slot("a"), Slot("b"), Slot("c")]
  structure_guard.check(
    slots,
    ["'", "*/", "*", "/"],
    values => {
      (a, b, c) = (values[0], values[1], values[2])
      if a.contains(refused) or c.contains(refused) { fail Refused {} }
      "/* {a}{c} */ a = {string(a)} AND b = {string(b)} AND c = {string(c)}"
    },
    sql.tokenize_without_comments,
    sql.decode,
    only: only,
  )
}

test "two values that close a comment both fail" {
  report = check_three("*/")
  expect report.slots.map(slot => slot.passed()) == [false, true, false]
  expect example_calls(report, 0) == [(:missing_escape, ["*", "zq1x", "/"])]
  expect example_calls(report, 2) == example_calls(report, 0)
}

test "each lists the example once, though they're neighbors in both orders" {
  printed = "{check_three("*/")}"
  lines = printed.lines().filter(line => line.contains("FAILED") or line.contains(" with "))
  expect lines == [
    "a: FAILED (643 intact, 695 refused, 70 faulty)",
    `  missing escape with a = "*" and c = "/"`,
    "c: FAILED (643 intact, 695 refused, 70 faulty)",
    `  missing escape with a = "*" and c = "/"`,
  ]
}

test "one of them fails when it's named alone" {
  expect example_calls(check_three("*/", ["a"]), 0) == [(:missing_escape, ["*", "zq1x", "/"])]
}

test "they pass if every star is refused" { check_three("*").require_passed() }

test "two copies of one value can close a comment" {
  report = structure_guard.check(
    [Slot("a")],
    ["'", "*/"],
    values => {
      if values[0].contains("*/") { fail Refused {} }
      "/* {values[0]}{values[0]} */ a = {string(values[0])}"
    },
    sql.tokenize_without_comments,
    sql.decode,
  )

  expect example_calls(report, 0) == [(:missing_escape, ["/*"])]
  expect report.slots[0].examples[0].output == "/* /*/* */ a = '/*'"
}

test "a slot that's only in a comment is an error" {
  expect structure_guard.check(
    [Slot("a"), Slot("b")],
    ["'"],
    values => { "/* {values[1]} */ a = {string(values[0])}" },
    sql.tokenize_without_comments,
    sql.decode,
  ) fails :slot_not_found("b")
}

// A line has fields between bars. One is data, a comment, or syntax that has a plain value in it.
type Field = data | comment | syntax

type Fields = List<(u8, Field)> where it.size <= 6

fn read_fields(line: Str) -> List<Token>? {
  line.split('|').filter(text => not text.starts_with("#")).map(text => Token { kind: "", text })
}

fn read_data(token: Token) -> Text? { (try token.text.strip_prefix("=")).percent_decode() }

// Returns each two that follow each other, even if they're the same.
fn meetings(order: [Int]) -> Set<(Int, Int)> {
  Set.of(List.filled_by(order.size - 1, at => (order[at], order[at + 1])))
}

// The places come from the template, which the package can't see.
test "symbols meet between just the places that are neighbors, with or without the skipped ones" (
  drawn: Fields,
  needs_escaping: [Bool; 3],
) {
  var fields = drawn.map(((slot, field)) => (Int(slot) % 3, field))
  for slot in 0..3 { _ = fields.push_unique((slot, :data)) }
  plain = List.filled_by(3, at => if needs_escaping[at] { "p@{at}q" } else { "p{at}q" })
  var given = Set<List<Text>>()
  report = structure_guard.check(
    List.filled_by(3, at => Slot("s{at}", plain[at])),
    ["<>"],
    values => {
      given.add(values)
      fields
        .map(((slot, field)) => match field {
          :data => "={values[slot].percent_encode()}"
          :comment => "#{values[slot]}"
          :syntax => "!{plain[slot]}"
        })
        .join("|")
    },
    read_fields,
    read_data,
    2,
  )

  report.require_passed()
  places = fields.filter(each => each.1 != :syntax).map(each => each.0)
  kept = fields.filter(each => each.1 == :data).map(each => each.0)
  promised = meetings(places).union(meetings(kept))
  for left in 0..3 {
    for right in 0..3 {
      for (end, start) in [("<", ">"), ("<>", "<>")] {
        var values = copy plain
        values[left] = end
        values[right] = if left == right { "{start}{end}" } else { start }

        // Two whole symbols may be there for another reason, as they're the same both ways round.
        is_due = promised.has((left, right))
        if is_due or end != start { expect given.has(values) == is_due }
      }
    }
  }
}
