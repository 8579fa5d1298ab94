import ./tests/markup { escape }
import ./tests/pages { check_markup, link }
import ./tests/reports { counts, examples }

fn link_slots() -> List<Slot> { [Slot("title"), Slot("label")] }

test "a builder that escapes every slot passes" {
  found = check_markup(link_slots(), values => link(escape(values[0]), escape(values[1])))
  expect found.passed()
  expect found.slots.all(slot => slot.intact > 1000 and slot.refused == 0 and slot.examples == [])
}

test "only the slot that isn't escaped fails" {
  found = check_markup(link_slots(), values => link(escape(values[0]), values[1]))
  expect not found.passed()
  expect found.slots.map(slot => slot.passed()) == [true, false]
  expect found.values_of(found.slots[1].examples[0]) == ["zq0x", "<"]
}

test "a slot that's written twice has to be escaped both times" {
  expect not check_markup([Slot("name")], values => link(values[0], escape(values[0]))).passed()
}

test "a builder may refuse what it can't write" {
  found = check_markup([Slot("age", plain: "4711")], values => {
    if values[0].to_u64() is none { fail Refused {} }
    "<b>{values[0]}</b>"
  })

  expect found.passed() and found.slots[0].intact == 0 and found.slots[0].refused > 1000
}

test "refusing some values doesn't excuse the rest" {
  found = check_markup([Slot("title")], values => {
    if values[0].has('"') { fail Refused {} }
    link(values[0], "it")
  })

  expect not found.passed() and found.slots[0].refused > 0
}

data OutOfPaper {}

test "another failure isn't a refusal" {
  expect check_markup([Slot("name")], values => {
    if values[0].has('<') { fail OutOfPaper {} }
    "<b>{escape(values[0])}</b>"
  }) fails OutOfPaper {}
}

test "a check that would try nothing is an error" {
  expect check_markup([], _ => "<b>") fails :no_slots
  expect check(link_slots(), [], _ => "", markup.tokenize, markup.decode) fails :no_symbols
  expect check(link_slots(), ["<", ""], _ => "", markup.tokenize, markup.decode) fails :empty_symbol
}

test "slots that can't be told apart are an error" {
  expect check_markup([Slot("a"), Slot("a")], _ => "") fails :repeated_slot("a")
  expect check_markup([Slot("a"), Slot("b"), Slot("a")], _ => "") fails :repeated_slot("a")
  expect check_markup([Slot("a", plain: "")], _ => "") fails :unusable_plain_value("a")
  expect check_markup(
    [Slot("a", plain: "12"), Slot("b", plain: "1")],
    _ => "",
  ) fails :unusable_plain_value("b")
}

test "each of a thousand slots gets a plain word that isn't inside another's" {
  values = plain_values_of(List.filled_by(1012, at => Slot("slot {at}")))
  all = values.join("")
  expect values.size == 1012
  for value in values {
    expect all.count(value) == 1
    expect value.bytes.all(byte => byte.is_letter() or byte.is_digit())
  }
}

fn run_together(values: [Text], unescaped_slot: Size) -> Text {
  var written = values.map(value => escape(value))
  written[unescaped_slot] = values[unescaped_slot]
  "<b>{written.join("")}</b>"
}

test "among many slots that touch, only the one that isn't escaped is blamed" {
  careless = each(0, 10, 11, 101)
  slots = List.filled_by(102, at => Slot("slot {at}"))
  found =
    check(slots, ["<"], values => run_together(values, careless), markup.tokenize, markup.decode)
  expect not found.passed()
  for at, slot in found.slots {
    expect slot.name == slots[at].name and slot.passed() == (at != careless)
    expect slot.examples.map(example => example.fills)
      == if at == careless { [[Fill { slot: at, value: "<" }].list()].list() } else { [] }
  }
}

test "a harmless run that's refused or malformed is an error" {
  expect check_markup(link_slots(), _ => fail Refused {}) fails :plain_values_refused
  expect check_markup(link_slots(), _ => "<a") fails :plain_output_unreadable("<a")
}

test "a slot that's left out, altered or written as syntax is an error" {
  written = each("<b></b>", "<b>ZQ0X</b>", "<zq0x>")
  expect check_markup([Slot("name")], _ => written) fails :slot_not_found("name")
}

test "output that differs from run to run is an error" {
  var runs = 0
  expect check_markup([Slot("name")], values => {
    runs += 1
    link("{runs}", escape(values[0]))
  }) fails :not_repeatable
}

test "so is refusing the plain values the second time" {
  var plain_runs = 0
  expect check_markup([Slot("name")], values => {
    if values[0] == "zq0x" { plain_runs += 1 }
    if plain_runs > 1 { fail Refused {} }
    link("it", escape(values[0]))
  }) fails :not_repeatable
}

test "so is a clock in the output that ticks during the check" {
  var runs = 0
  expect check_markup([Slot("name")], values => {
    runs += 1
    link("{runs / 500}", escape(values[0]))
  }) fails :not_repeatable
}

test "so is a builder that refuses everything after its first refusal" {
  var is_stuck = false
  expect check_markup(link_slots(), values => {
    if values[0].has('<') { is_stuck = true }
    if is_stuck { fail Refused {} }
    link(escape(values[0]), values[1])
  }) fails :not_repeatable
}

test "a report has the harmless output, and counts each run once" {
  // The values are <, <<, each with the plain value before, after or around it, and <zq0x<.
  found = check(
    [Slot("name")],
    ["<"],
    values => {
      if values[0].contains("<<") { fail Refused {} }
      "<b>{if values[0].starts_with("<") { values[0] } else { escape(values[0]) }}</b>"
    },
    markup.tokenize,
    markup.decode,
    max_symbols: 2,
  )

  expect found.plain_output == "<b>zq0x</b>"
  expect counts(found.slots[0]) == (2, 4, 3)
}

test "a change at the far end of a long output is seen" {
  rows = "<i>row</i>".repeat(1000)
  is_careless = each(false, true)
  found = check([Slot("name")], ["<"], values => {
    ending = if is_careless and values[0] == "<<" { "<br>" } else { "" }
    "<b>{escape(values[0])}</b>{rows}{ending}"
  }, markup.tokenize, markup.decode)

  expect found.passed() != is_careless
}

fn title_examples(write: fn(Str) -> Text) -> List<(FaultKind, Text)> {
  examples(check_markup([Slot("title")], values => link(write(values[0]), "it")).slots[0])
}

test "each escape that's missing gets one short example" {
  expect title_examples(value => value) == [(:missing_escape, "\""), (:missing_escape, "&lt;")]
}

test "escaping the ampersand last is a double escape" {
  expect title_examples(value => value.replace("\"", "&quot;").replace("&", "&amp;"))
    == [(:double_escape, "\"")]
}

test "faults of several kinds in one slot are all reported, and their mixtures aren't" {
  found = title_examples(value => value.replace(">", "").replace("<", "&lt;").replace("&", "&amp;"))
  expect found == [(:double_escape, "<"), (:lost_characters, ">"), (:missing_escape, "\"")]
}

test "a lost character doesn't hide a missing escape of the same one" {
  expect title_examples(value => value.trim_chars("\"").replace("&", "&amp;"))
    == [(:lost_characters, "\""), (:missing_escape, "x\"x")]
}

test "a value that's also written in capitals is changed, and doesn't lack an escape" {
  found = check([Slot("name")], ["<"], values => {
    link(escape(values[0].upper_ascii()), escape(values[0]))
  }, markup.tokenize, markup.decode)

  expect examples(found.slots[0]) == [(:changed_value, "<")]
}

test "a symbol that's in the plain value too doesn't hide the other symbols' faults" {
  found = check(
    [Slot("name", plain: "Jane Doe")],
    [" ", ";", "<"],
    values => link(values[0].trim().replace(";", "").replace("<", "?"), "it"),
    markup.tokenize,
    markup.decode,
  )
  expect examples(found.slots[0])
    == [(:lost_characters, " "), (:lost_characters, ";"), (:changed_value, "<")]
}

test "a builder that cuts values short gets one example for each symbol at most" {
  found = title_examples(value => escape(value.first_chars(5)))
  expect found.size == markup.symbols.size
  expect found.all(((kind, value)) => kind == :lost_characters and value.size == 6)
}

test "examples of one kind don't use up the room for another" {
  found = check(
    [Slot("title")],
    ["\""],
    values => link(values[0].trim_chars("\""), "it"),
    markup.tokenize,
    markup.decode,
  )
  expect examples(found.slots[0]) == [(:lost_characters, "\""), (:missing_escape, "x\"x")]
}

test "a fault that's gone or different on the last run is an error, and isn't reported" {
  later = each("&quot;", "")
  var quotes = 0
  expect check_markup([Slot("title")], values => {
    if values[0] != "\"" { return link(escape(values[0]), "it") }
    quotes += 1
    link(if quotes == 1 { "\"" } else { later }, "it")
  }) fails :not_repeatable
}

// This is right for a value by itself, since it escapes an ampersand wherever one starts an entity.
fn escape_sparingly(value: Str) -> Text { value.replace("&lt;", "&amp;lt;").replace("<", "&lt;") }

test "a symbol that's divided across two slots is reported for both" {
  // The slots are neighbors in the output, but not in the list.
  found = check_markup([Slot("last"), Slot("other"), Slot("first")], values => {
    "<b>{escape_sparingly(values[2])}{escape_sparingly(values[0])}</b>{escape(values[1])}"
  })

  expect found.slots.map(slot => slot.passed()) == [false, true, false]
  expect found.slots[0].examples == found.slots[2].examples
  expect examples(found.slots[0])
    == [(:missing_escape, "&|lt;"), (:missing_escape, "&l|t;"), (:missing_escape, "&lt|;")]

  expect found.values_of(found.slots[0].examples[0]) == ["lt;", "zq1x", "&"]
}

test "the same slots pass with fixed text between them" {
  expect check_markup([Slot("first"), Slot("last")], values => {
    "<b>{escape_sparingly(values[0])} {escape_sparingly(values[1])}</b>"
  }).passed()
}

test "a symbol that the template's own text begins is found" {
  found = check_markup([Slot("name")], values => "<b>&{escape_sparingly(values[0])}</b>")
  expect examples(found.slots[0]) == [(:missing_escape, "lt;")]
}

test "a slot isn't blamed for its neighbor in the same token" {
  found = check_markup([Slot("bad"), Slot("good")], values => {
    "<b>{values[0].replace("&", "&amp;")}{escape(values[1])}</b>"
  })

  expect found.slots.map(slot => examples(slot)) == [[(:missing_escape, "<")], []]
  expect found.slots[1].passed()
}

test "a pair isn't shortened into a fault that one slot has alone" {
  // The first slot fails on ">" alone, and the two fail on ">>" and ">".
  found = check_markup([Slot("first"), Slot("second")], values => {
    is_wrong = values[0] == ">" or (values[0] == ">>" and values[1] == ">")
    link(if is_wrong { "\"" } else { escape(values[0]) }, escape(values[1]))
  })

  expect not found.slots[1].passed()
  expect examples(found.slots[1]) == [(:missing_escape, ">>|>")]
}

test "an example stays short when its slot is at both ends of a long page" {
  story = "word ".repeat(1000)
  found = check([Slot("name")], ["<"], values => {
    "<h1>{escape(values[0])}</h1>{story}by {escape(escape(values[0]))}"
  }, markup.tokenize, markup.decode)

  expect found.slots[0].examples.size == 1 and "{found}".size < 500
}
