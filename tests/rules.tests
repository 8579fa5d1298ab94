// Holds the whole package to the rules in NOTES.md, on builders whose faults are known in advance.

import structure_guard { FaultKind, Refused, Report, Slot }
import ./markup

// What a builder does with one special character, and the fault that this is.
table Treatment | fault: FaultKind? {
  escape        | none
  refuse        | none
  leave         | :missing_escape
  escape_twice  | :double_escape
  drop          | :lost_characters
  replace       | :changed_value
}

// Where two slots go. Each has a character that ends it, and that it has to escape.
table Layout | template: Str                 | first: Str | second: Str {
  apart      | `<a b="$0">$1</a>`            | "\""       | "<"
  touching   | `<b>$0$1</b>`                 | "<"        | "<"
  swapped    | `<a b="&lt;$1, $0"></a>`      | "\""       | "\""
  repeated   | `<b>$0</b><a b="$1"></a>($0)` | "<"        | "\""
}

data Builder { layout: Layout, treatments: [Treatment; 2] }

fn Builder.special(self, slot: Int) -> Str {
  if slot == 0 { @layout.first } else { @layout.second }
}

fn Builder.write(self, slot: Int, value: Str) -> Text {
  special = @special(slot)
  written: Text = match @treatments[slot] {
    :escape => markup.escape(special)
    :refuse => if value.contains(special) { fail Refused {} } else { "" }
    :leave => special
    :escape_twice => markup.escape(markup.escape(special))
    :drop => ""
    :replace => "?"
  }

  value.split_text(special).map(part => markup.escape(part)).join(written)
}

fn Builder.build(self, values: [Text]) -> Text {
  @layout.template.replace("$0", @write(0, values[0])).replace("$1", @write(1, values[1]))
}

fn check<E>(build: fn([Text]) -> Text fails Refused | E, max_symbols: Int) -> Report {
  slots = [Slot("first", plain: "P"), Slot("second", plain: "Q")]
  structure_guard.check(slots, markup.symbols, build, markup.tokenize, markup.decode, max_symbols)
}

test "each slot gets the verdict, the kind of fault and the example that it deserves" {
  builder = Builder {
    layout: each(Layout.all),
    treatments: [each(Treatment.all), each(Treatment.all)],
  }

  report = check(values => builder.build(values), 2)
  for at, slot in report.slots {
    kind = builder.treatments[at].fault
    expect slot.passed() == (kind is none)
    expect slot.examples.first()?.kind == kind
    expect slot.examples.size == if kind is none { 0 } else { 1 }
    for example in slot.examples {
      expect example.fills.map(fill => (fill.slot, fill.value)) == [(at, builder.special(at))]
      expect builder.build(report.values_of(example)) == example.output
    }
  }
}

// These are worked out from the spec's words, with none of the package's code.
fn promised_values() -> List<List<Text>> {
  var promised = List<List<Text>>()
  for a in markup.symbols {
    promised.extend([[a, "Q"], ["P", a]])
    for at in 1..a.size { promised.push([a[..at], a[at..]]) }
    for b in markup.symbols {
      promised.extend([[a + b, "Q"], ["P", a + b], [a, b]])
      for c in markup.symbols {
        promised.extend([[a + b + c, "Q"], ["P", a + b + c], [a + b, c], [a, b + c]])
      }
    }
  }

  promised
}

fn escaped_pair(values: [Text]) -> Text {
  "<b>{markup.escape(values[0])}</b><b>{markup.escape(values[1])}</b>"
}

test "the builder is given every combination, and every pair across its slots" {
  var given = Set<List<Text>>()
  _ = check(values => {
    _ = given.add(values)
    escaped_pair(values)
  }, 3)

  for values in promised_values() { expect given.has(values) }
}

test "a builder that's wrong for just one input is caught, with that input" (pick: u16) {
  promised = promised_values()
  unlucky = promised[Int(pick) % promised.size]
  report = check(values => escaped_pair(values) + if values == unlucky { "<i>" } else { "" }, 3)
  for slot in report.slots {
    is_involved = not unlucky.has(slot.plain)
    expect slot.passed() != is_involved
    expect slot.examples.map(example => report.values_of(example))
      == if is_involved { [unlucky].list() } else { [] }
  }
}

test "an example is run again even if it was too short to cut" {
  builder = Builder { layout: :apart, treatments: [:leave, :escape_twice] }
  var given = List<List<Text>>()
  report = check(values => {
    given.push(values)
    builder.build(values)
  }, 2)

  for slot in report.slots {
    values = report.values_of(slot.examples[0])
    first = given.find(values) else panic("the example was never run")
    expect given[first + 1] == values
  }
}

// What a builder does from some run on, whatever values it's given.
type Change = adds_text | adds_a_tag | is_malformed | refuses

test "a builder that changes for good during the check is an error, whenever that happens" (
  pick: u16,
  change: Change,
  treatment: Treatment,
) {
  builder = Builder { layout: :apart, treatments: [:escape, treatment] }
  var run_count = 0
  _ = check(values => {
    run_count += 1
    builder.build(values)
  }, 2)

  // Small picks are the commonest, so the change is counted from either end.
  offset = Int(pick) % (run_count - 1)
  var steady_runs = each(1 + offset, run_count - 1 - offset)
  expect check(values => {
    steady_runs -= 1
    page = builder.build(values)
    if steady_runs >= 0 { return page }
    match change {
      :adds_text => "{page}!"
      :adds_a_tag => "{page}<br>"
      :is_malformed => "{page}<"
      :refuses => fail Refused {}
    }
  }, 2) fails :not_repeatable
}

// No symbol is inside another. The last shares its characters with the default plain value.
const separate_symbols: List<Text> = [" ", ";", "<", "0x"]

// What's written in an attribute for a symbol that the builder gets wrong.
table Mistake | written: Str {
  breaks_out  | "\""
  drops       | ""
  replaces    | "?"
}

test "every symbol with a fault of its own gets an example, whatever the plain value has in it" (
  mistakes: [Mistake?; 4],
) {
  var wrong = Map<Text, Mistake>()
  for at, symbol in separate_symbols { wrong[symbol] = mistakes[at] else continue }
  slot = Slot("title", plain: each("zq0x", "Jane Doe", "a;b", "a<b 0x"))
  report = structure_guard.check([slot], separate_symbols, values => {
    written: Text = if wrong.get(values[0]) is some(mistake) {
      mistake.written
    } else {
      markup.escape(values[0])
    }

    "<a b=\"{written}\">"
  }, markup.tokenize, markup.decode, 2)

  expect report.slots[0].examples.map(example => example.fills[0].value) == wrong.keys()
}
