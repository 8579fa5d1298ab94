fn report_with(symptom: Symptom) -> Report {
  fills = [Fill { slot: 2, value: "\n" }, Fill { slot: 1, value: "\"" }]
  examples = [Example { kind: :missing_escape, fills, output: "a\n\"", symptom }]
  Report {
    slots: [
      SlotReport { name: "id", plain: "1", intact: 3, refused: 4 },
      SlotReport { name: "last", plain: "b", intact: 5, faulty: 2, examples },
      SlotReport { name: "first", plain: "a", intact: 6, faulty: 1 },
    ],
    plain_output: "ab",
  }
}

test "a report has a line for each slot, and three for each example" {
  expect "{report_with(:unreadable_output)}".lines() == [
    "id: passed (3 intact, 4 refused, 0 faulty)",
    "last: FAILED (5 intact, 0 refused, 2 faulty)",
    `  missing escape with first = "\n" and last = "\""`,
    `    the output was "a\n\""`,
    "    the tokenizer rejected it",
    "first: FAILED (6 intact, 0 refused, 1 faulty)",
  ]
}

test "each symptom is put in words" {
  comma = Token { kind: "comma", text: "," }
  expect describe(:wrong_token(none, comma)) == `it has comma "," in place of the end`
  expect describe(:wrong_token(comma, none)) == `it has the end in place of comma ","`
  expect describe(:undecodable_token(comma)) == `the decoder rejected comma ","`
  expect describe(:wrong_value("a\t", "a")) == `"a\t" came back as "a"`
}

test "require_passed fails with the report if any slot failed" {
  failing = report_with(:unreadable_output)
  expect failing.require_passed() fails Failed { .. }
  expect "{Failed { report: failing }}" == "{failing}"
  Report { ..failing, slots: failing.slots[..1] }.require_passed()
}

test "a long output is shown only around where it differs" {
  far = "é".repeat(100)
  near = "é".repeat(20)
  expect excerpt("{far}<{far}", "{far}zq0x{far}") == "...\"{near}<{near}\"..."
}

test "a short output is shown whole" (output: Text, plain_output: Text) {
  short = output.first_bytes(context_bytes)
  expect excerpt(short, plain_output) == quote(short)
}
