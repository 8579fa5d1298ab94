import ./tests/markup { escape }

fn read_markup(page: Str) -> List<Decoded>? {
  tokens = try markup.tokenize(page)
  tokens.map(token => Decoded { token, value: markup.decode(token) })
}

// In `template`, X is the slot.
fn fault(template: Str, value: Str, output: Str) -> Fault? {
  baseline = Baseline(["X"], template, read_markup(template) else panic("a bad template"))
  find_fault(baseline, [value], output, read_markup)
}

fn kind(template: Str, value: Str, output: Str) -> FaultKind? {
  fault(template, value, output)?.kind
}

test "a value that's escaped once has no fault" (value: Text) {
  expect fault("<b>(X)</b>", value, "<b>({escape(value)})</b>") is none
}

test "a value that changes the structure lacks an escape" {
  output = "<b>a<i>b</b>"
  symptom: Symptom =
    :wrong_token(Token { kind: "tag", text: "</b" }, Token { kind: "tag", text: "<i" })
  expect fault("<b>X</b>", "a<i>b", output) == Fault { kind: :missing_escape, output, symptom }
}

test "so does one that the tokenizer rejects" {
  output = `<a b=""">`
  expect fault(`<a b="X">`, "\"", output)
    == Fault { kind: :missing_escape, output, symptom: :unreadable_output }
}

test "so does one that's written as it is, and read as something shorter" {
  output = "<b>&lt;</b>"
  expect fault("<b>X</b>", "&lt;", output)
    == Fault { kind: :missing_escape, output, symptom: :wrong_value("&lt;", "<") }
}

test "so does one that the decoder rejects" {
  token = Token { kind: "text", text: "&" }
  baseline = Baseline(["X"], "X", [Decoded { token: Token { ..token, text: "X" }, value: "X" }])
  expect find_fault(baseline, ["&"], "&", _ => [Decoded { token, value: none }])
    == Fault { kind: :missing_escape, output: "&", symptom: :undecodable_token(token) }
}

test "a value that's escaped two or three times is a double escape" {
  written = each("&amp;lt;", "&amp;amp;lt;")
  template = each("<b>X</b>", `<a b="X">`, "<b>&lt; X &amp; X</b>")
  expect kind(template, "<", template.replace("X", written)) == :double_escape
}

test "a double escape is found in one of a slot's two places" {
  expect kind(`<a b="X">X</a>`, "\"", `<a b="&quot;">&amp;quot;</a>`) == :double_escape
}

test "characters that are left out are lost, even if their token goes with them" {
  expect kind("<b>X</b>", "a<é", "<b>aé</b>") == :lost_characters
  expect kind("<b>X</b>", "<", "<b></b>") == :lost_characters
  expect kind(`<a b="X">X</a>`, "<", `<a b="&lt;"></a>`) == :lost_characters
}

test "a value that comes back as something else is changed" {
  expect kind("<b>X</b>", "<", each("<b>?</b>", "<b>&#60;</b>", "<b>\\&lt;</b>")) == :changed_value
}

test "a value that spills into the next token's data lacks an escape" {
  expect kind("<b>X</b>!", "a?", "<b>a</b>?!") == :missing_escape
}

test "of a slot's two faults, the more serious is named" {
  expect kind(`<a b="X">X</a>`, "&lt;", `<a b="lt;">&lt;</a>`) == :missing_escape
}

expect is_subsequence("aé", "a<é>") and is_subsequence("", "") and not is_subsequence("éa", "aé")

// The slot is at X, and $ is text that differs from row to row. In the last, the template's own
// ampersand joins up with what's written after it.
table Shape | template: Str {
  text      | "<b>X</b>"
  labeled   | "<b>Item $ for X, $</b>"
  attribute | `<a b="$ X">`
  twice     | "<b>X or X$</b>"
  joined    | "<b>$ &X</b>"
}

// What a row does with the value.
type Habit = escapes | escapes_twice | keeps_ampersands | drops | replaces | adds_a_quote

fn Habit.write(self, value: Str) -> Text {
  match self {
    :escapes => escape(value)
    :escapes_twice => escape(escape(value))
    :keeps_ampersands => value.replace("<", "&lt;").replace("\"", "&quot;")
    :drops => escape(value.replace("&", "").replace("'", ""))
    :replaces => escape(value.replace("'", "?"))
    :adds_a_quote => escape("{value}\"")
  }
}

type Rows = List<(Shape, Habit)> where it.size <= 6

// Returns the fault of a page whose rows are numbered from `first`, and how often it was read.
fn page_fault(rows: [(Shape, Habit)], first: Int, value: Str) -> (Fault?, Int) {
  var template = "", output = "", readings = 0
  for at, (shape, habit) in rows {
    row = shape.template.replace("$", "{first + at}{" of".repeat((first + at) % 7)}")
    template.add(row)
    output.add(row.replace("X", habit.write(value)))
  }

  baseline = Baseline(["X"], template, read_markup(template) else panic("a bad template"))
  found = find_fault(baseline, [value], output, page => {
    readings += 1
    read_markup(page)
  })

  (found, readings)
}

test "a page has the first of its rows' most serious faults, and more such rows add no readings" (
  rows: Rows,
) {
  value = each("a<", "a\"", "a'", "a&lt;", "lt;'", "a'\"&")
  var alone = List<Fault>()
  for at in 0..rows.size {
    alone.push(page_fault(rows[at..at + 1], at, value).0 else continue)
  }

  worst = alone.min_by(fault => Int(fault.kind))
  (found, _) = page_fault(rows, 0, value)
  expect found?.kind == worst?.kind and found?.symptom == worst?.symptom

  // Each row may be read once for each quote that could go around its value, and each escape.
  (_, readings) = page_fault(List.filled(30, copy rows[..]).join([]), 0, value)
  expect readings <= 1 + 6 * rows.size
}
