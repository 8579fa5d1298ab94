fn report_with(symptom: Symptom) -> Report {
  fills = [Fill { slot: 2, value: "\n" }, Fill { slot: 1, value: "\"" }]
  examples = [Example { kind: :missing_escape, fills, output: "a\n\"", symptom }]
  Report {
    slots: [
      SlotReport { name: "id", plain: "1", intact: 3, refused: 4 },
      SlotReport { name: "last", plain: "b", intact: 5, faulty: 2, examples },
      SlotReport { name: "first", plain: "a", intact: 6, faulty: 1 },
    ],
    plain_output: "ab",
  }
}

test "a report has a line for each slot, and three for each example" {
  expect "{report_with(:unreadable_output)}".lines() == [
    "id: passed (3 intact, 4 refused, 0 faulty)",
    "last: FAILED (5 intact, 0 refused, 2 faulty)",
    `  missing escape with first = "\n" and last = "\""`,
    `    the output was "a\n\""`,
    "    the tokenizer rejected it",
    "first: FAILED (6 intact, 0 refused, 1 faulty)",
  ]
}

// The slots on either side of `last` are left out, and its example has a value in one of them.
fn partial_report() -> Report {
  whole = report_with(:unreadable_output)
  unchecked = [
    UncheckedSlot { position: 0, name: "id", plain: "1" },
    UncheckedSlot { position: 2, name: "first", plain: "a" },
  ]

  Report { ..whole, slots: [whole.slots[1]], unchecked }
}

test "the slots that were left out are listed last, and an example can still name them" {
  expect partial_report().not_checked() == ["id", "first"]
  expect "{partial_report()}".lines() == [
    "last: FAILED (5 intact, 0 refused, 2 faulty)",
    `  missing escape with first = "\n" and last = "\""`,
    `    the output was "a\n\""`,
    "    the tokenizer rejected it",
    "not checked: id, first",
  ]
}

test "an example's values include those of the slots that were left out" {
  partial = partial_report()
  example = partial.slots[0].examples[0]
  expect partial.values_of(example) == ["1", "\"", "\n"]
  expect partial.values_of(Example { ..example, fills: example.fills[1..] }) == ["1", "\"", "a"]
}

test "a value of more than 40 characters is shown by its ends and its length" {
  half = "é".repeat(19)
  var report = report_with(:unreadable_output)
  report.slots[1].examples[0].fills[0].value = "<{half}{half}>"
  report.slots[1].examples[0].fills[1].value = "\n{half}-{half}\""
  expect "{report}".lines()[2]
    == "  missing escape with first = \"<{half}{half}>\""
      + " and last = \"\\n{half}\"...\"{half}\\\"\" (41 characters)"
}

test "each symptom is put in words" {
  comma = Token { kind: "comma", text: "," }
  expect describe(:wrong_token(none, comma)) == `it has comma "," in place of the end`
  expect describe(:wrong_token(comma, none)) == `it has the end in place of comma ","`
  expect describe(:undecodable_token(comma)) == `the decoder rejected comma ","`
  expect describe(:wrong_value("a\t", "a")) == `"a\t" came back as "a"`
}

test "require_passed fails with the report if any slot failed" {
  failing = report_with(:unreadable_output)
  expect failing.require_passed() fails Failed { .. }
  expect "{Failed { report: failing }}" == "{failing}"
  Report { ..failing, slots: failing.slots[..1] }.require_passed()
}

test "a long output is shown only around where it differs" {
  far = "é".repeat(100)
  near = "é".repeat(20)
  expect excerpt("{far}<{far}", "{far}zq0x{far}") == "...\"{near}<{near}\"..."
}

test "a long stretch that differs is shown at its two ends" {
  far = "é".repeat(100)
  near = "é".repeat(39)
  expect excerpt("<<{far}>>", "a{far}b") == "\"<<{near}\"...\"{near}>>\""
}

test "a long value is shown where it came back wrong" {
  far = "-".repeat(100)
  near = "-".repeat(40)
  expect describe(:wrong_value("{far}<", "{far}&lt;"))
    == "...\"{near}<\" came back as ...\"{near}&lt;\""
}

test "a short output is shown whole" (output: Text, plain_output: Text) {
  short = output.first_bytes(context_bytes)
  expect excerpt(short, plain_output) == quote(short)
}

test "an example takes little room, however long its output and its tokens are" (parts: [Text; 5]) {
  filler = "é-".repeat(2000)
  wanted = "{parts[0]}{filler}{parts[1]}{filler}"
  found = each("{parts[2]}{filler}{parts[3]}{filler}{parts[4]}", "{wanted}{parts[2]}", "")
  (old_token, new_token) =
    (Token { kind: "text", text: wanted }, Token { kind: "text", text: found })
  symptom: Symptom = each(
    :wrong_value(wanted, found),
    :wrong_token(old_token, new_token),
    :wrong_token(old_token, none),
    :wrong_token(none, new_token),
    :undecodable_token(new_token),
  )

  var report = report_with(symptom)
  report.plain_output = wanted
  report.slots[1].examples[0].output = found

  // Three texts are quoted, with 160 bytes of each at most. Quoting can make a byte into six.
  expect "{report}".size < 3 * 160 * 6 + 400
}
