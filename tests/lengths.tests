// Rule 3 in NOTES.md: every symbol is tried at every position within a slot's length.

import structure_guard { Problem, Refused, Report, Slot, Token }
import ./fields
import ./numbers { digits_only }
import ./reports { counts, examples }
import ./sql { escape }

fn check(slot: Slot, write: fn(Str) -> Text fails Refused) -> Report {
  structure_guard.check([slot], sql.symbols, v => "x = '{write(v[0])}'", sql.tokenize, sql.decode)
}

fn name_slot(length: Int?) -> Slot { Slot("name", length: length) }

test "a cut that splits an escape is only found with a length" {
  expect counts(check(name_slot(none), name => escape(name).first_chars(20)).slots[0]) == (60, 0, 0)
  slot = check(name_slot(20), name => escape(name).first_chars(20)).slots[0]
  expect counts(slot) == (139, 0, 11)
  expect examples(slot)
    == [(:lost_characters, "'".repeat(11)), (:missing_escape, "zq0xzq0xzq0xzq0xzq0'")]
}

test "a cut before escaping is only a fault if it's within the length" {
  expect counts(check(name_slot(20), name => escape(name.first_chars(20))).slots[0]) == (150, 0, 0)
  slot = check(name_slot(21), name => escape(name.first_chars(20))).slots[0]
  expect counts(slot) == (150, 0, 5) and not slot.examples.is_empty()
  expect examples(slot).all(((kind, value)) => kind == :lost_characters and value.size == 21)
}

fn escape_if_short(value: Str) -> Text {
  if value.char_count() > 20 { fail Refused {} }
  escape(value)
}

test "a long value may be refused" {
  expect "{check(name_slot(30), escape_if_short)}"
    == "name: passed (150 intact, 50 refused, 0 faulty)"
}

test "unless it's required, even if it's longer than the length" {
  (value, refused) = each((";".repeat(30), 49), (";".repeat(31), 50))
  slot = check(Slot("name", required: [value], length: 30), escape_if_short).slots[0]
  expect counts(slot) == (150, refused, 1) and examples(slot) == [(:refused_value, value)]
}

test "a required value that the length makes too is held to the stricter rule" {
  (length, faulty) = each((6, 1), (5, 0))
  report = check(Slot("name", required: ["zq0xzq"], length: length), name => {
    "{escape(name)}' AND y = '{name == "zq0xzq"}"
  })

  expect report.slots[0].faulty == faulty
}

// The builder takes only digits, and writes how many there are in a second field.
fn check_with_size(slot: Slot, tokenize: fn(Str) -> List<Token>?) -> Report {
  structure_guard.check(
    [slot],
    ["|"],
    values => "{digits_only(values[0])}|{values[0].size}",
    tokenize,
    fields.decode,
  )
}

test "a length fails a builder that also writes data worked out from the value" {
  report = check_with_size(Slot("n", plain: "4711", length: 12), fields.tokenize)
  expect examples(report.slots[0]) == [(:changed_value, "4")]
}

test "that builder passes if the data's token has a fixed text" {
  report = check_with_size(Slot("n", plain: "4711", length: 12), line => {
    [Token { kind: "field", text: line.cut('|').0 }, Token { kind: "size", text: "" }]
  })

  expect report.passed() and report.slots[0].intact == 12
}

test "or if a long value is required in place of the length" {
  report = check_with_size(Slot("n", plain: "4711", required: ["123456789012"]), fields.tokenize)
  expect report.passed() and report.slots[0].intact == 1
}

test "a short length takes no value away" {
  expect counts(check(name_slot(1), escape).slots[0]) == (61, 0, 0)
}

test "a length that isn't from 1 to 4,096 is an error" {
  length = each(0, 4097, -1, Int.max_value())
  expect check(name_slot(length), escape) fails :length_out_of_range("name")
  expect "{Problem.length_out_of_range("name")}" == "the length of name isn't from 1 to 4,096"
}

test "a cut is found far into the greatest length" {
  set_time_limit(120s)
  report = check(name_slot(4096), name => escape(name).first_chars(4000))
  expect counts(report.slots[0]) == (18049, 0, 2481)
  expect "{report}".lines().has(
    `  missing escape with name = "zq0xzq0xzq0xzq0xzq0x"..."zq0xzq0xzq0xzq0xzq0'" (4000 characters)`
  )

  expect examples(report.slots[0]).has((:missing_escape, "{"zq0x".repeat(999)}zq0'"))
}

// Returns the report, and what the builder was given.
fn check_fields(slots: [Slot], symbols: [Text]) -> (Report, List<List<Text>>) {
  var given = List<List<Text>>()
  report = structure_guard.check(slots, symbols, values => {
    given.push(values)
    values.join("|")
  }, fields.tokenize, fields.decode, 2)

  (report, given)
}

// This is worked out from what README.md says of a length, with none of the package's code.
fn promised(plain: Str, symbols: [Text], length: Int) -> List<Text> {
  var values = List<Text>(), filler = ""
  for count in 1..=length {
    filler.push_char(plain.char_list()[(count - 1) % plain.char_count()])
    values.push(filler)
    for symbol in symbols { values.extend([filler + symbol, symbol.repeat(count)]) }
  }

  values.filter(value => value.char_count() <= length)
}

type Length = Int where 1 <= it <= 40

test "a length adds just the promised values, once each, and only to its own slot" (
  length: Length,
) {
  // Some of these spell the same values, and some have more bytes than characters.
  symbols: List<Text> = ["<", "<<", "é", "→]>", "a"]
  plain: Text = each("zq0x", "東京", "aéb", "a")
  (before, usual) = check_fields([Slot("long", plain), Slot("other", "P")], symbols)
  (after, given) = check_fields([Slot("long", plain, length: length), Slot("other", "P")], symbols)

  // A harmless run doesn't try the plain value, and a locating run doesn't try it doubled.
  untried: List<List<Text>> = [[plain, "P"], [plain + plain, "P"]]
  known = Set.of(usual.filter(values => symbols.has(plain) or not untried.has(values)))
  added =
    Set.of(promised(plain, symbols, length).map(value => [value, "P"].list())).difference(known)
  expect given.sorted() == (usual + added.keys()).sorted()
  expect counts(after.slots[0]) == (before.slots[0].intact + added.size, 0, 0)
  expect after.slots[1] == before.slots[1]
}

test "a builder that's wrong for one symbol at one position is caught" (length: Length, pick: u8) {
  symbol = each(sql.symbols)
  position = Int(pick) % length
  report = check(name_slot(length), name => {
    if name.get(position) == symbol[0] { escape(name) + "'" } else { escape(name) }
  })

  expect report.slots[0].examples.any(each => each.fills[0].value.get(position) == symbol[0])
}
