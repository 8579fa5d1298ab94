// Rules 2 and 6 in NOTES.md rest on finding the slots in the harmless run. These tests draw the
// template and the plain values from a few letters, so that they often run into each other.

import structure_guard { Problem, Refused, Report, Slot }
import ./markup

table Word | text: Str {
  a        | "a"
  b        | "b"
  aa       | "aa"
  ab       | "ab"
  ba       | "ba"
  aba      | "aba"
  nine     | "9"
  accented | "é9"
  symbol   | "<a"
  default  | "zq0x"
}

// A tag divides the text into tokens. Its name is a word too, but it's syntax and not data.
type Part = first | second | fixed(Word) | tag

type Parts = List<Part> where it.size <= 7

// A slot whose plain value is none gets the default one.
data Template { parts: Parts, plain: [Word?; 2] }

fn Template.slots(self) -> List<Slot> {
  [
    Slot("first", @plain[0].map(word => Text(word.text))),
    Slot("second", @plain[1].map(word => Text(word.text))),
  ]
}

fn Template.plain_value(self, slot: Int) -> Text {
  if @plain[slot] is some(word) { word.text } else { "zq{slot}x" }
}

fn Template.spell(self, first: Str, second: Str, tag: Str, write: fn(Str) -> Text) -> Text {
  var page = ""
  for part in @parts {
    match part {
      :first => page.add(first)
      :second => page.add(second)
      :fixed(word) => page.add(write(word.text))
      :tag => page.add(tag)
    }
  }

  page
}

const slot_parts: List<Part> = [:first, :second]

fn Template.touches(self, left: Int, right: Int) -> Bool {
  for at in 1..@parts.size {
    if @parts[at - 1] == slot_parts[left] and @parts[at] == slot_parts[right] { return true }
  }

  false
}

// Whether each slot is written, and its plain value is nowhere else in the data. This knows where
// the slots are from the template, which the package can't see.
fn Template.is_clear(self) -> Bool {
  data = @spell(@plain_value(0), @plain_value(1), "|", word => word)
  [0, 1].all(slot => {
    plain = @plain_value(slot)
    var found = 0
    for at in 0..data.size {
      if data.bytes[at..].starts_with(plain) { found += 1 }
    }

    found > 0 and found == @parts.count(part => part == slot_parts[slot])
  })
}

// What the builder does with a value. It's the ampersand that it refuses or forgets.
// One that takes only symbols refuses every harmless value but its plain one.
type Habit = escapes | refuses_symbols | takes_only_symbols | forgets_to_escape

const symbol_chars = ascii_set("<&lt;")

fn Habit.write(self, value: Str, plain: Str) -> Text {
  if value == plain { return markup.escape(value) }
  match self {
    :escapes => markup.escape(value)
    :refuses_symbols => if value.has('&') { fail Refused {} } else { markup.escape(value) }
    :takes_only_symbols => if value.trim_chars(symbol_chars).is_empty() {
      markup.escape(value)
    } else {
      fail Refused {}
    }
    :forgets_to_escape => value.replace("<", "&lt;")
  }
}

fn Template.check(self, habits: [Habit; 2]) -> Report {
  structure_guard.check(
    @slots(),
    ["<", "&lt;"],
    values => {
      first = habits[0].write(values[0], @plain_value(0))
      second = habits[1].write(values[1], @plain_value(1))
      @spell(first, second, "<aba>", markup.escape)
    },
    markup.tokenize,
    markup.decode,
    max_symbols: 2,
  )
}

fn expect_verdicts_or_error(template: Template, habits: [Habit; 2]) {
  report = template.check(habits) catch Problem(problem) {
    expect not template.is_clear()
    expect problem is :unusable_plain_value(_) | :slot_not_found(_)
    return
  }

  expect template.is_clear()
  for at, slot in report.slots {
    // An ampersand that's left bare joins up with a value right after it, which fails both slots.
    is_joined = habits[1 - at] == :forgets_to_escape and template.touches(1 - at, at)
    expect slot.passed() == (habits[at] != :forgets_to_escape and not is_joined)
  }
}

test "a template gets the right verdicts if its slots can be found, and an error if not" (
  template: Template,
  habits: [Habit; 2],
) {
  expect_verdicts_or_error(template, habits)
}

// Drawn templates seldom have both slots, so this tries every short one that does.
test "so does every template with a word before, between and after its slots" {
  gaps: List<List<Part>> = [
    [],
    [:tag],
    [:fixed(:a)],
    [:fixed(:b)],
    [:fixed(:ab)],
    [:fixed(:default)],
  ]
  plain: [Word?; 2] = [
    each(none, :aa, :ab, :aba, :accented, :symbol),
    each(none, :b, :ba, :aa, :nine),
  ]
  habits: [Habit; 2] = each(
    [:escapes, :refuses_symbols],
    [:escapes, :forgets_to_escape],
    [:takes_only_symbols, :escapes],
  )
  for before in gaps {
    for between in gaps {
      for after in gaps {
        parts = before + [Part.second] + between + [Part.first] + after
        expect_verdicts_or_error(Template { parts, plain }, habits)
      }
    }
  }
}
