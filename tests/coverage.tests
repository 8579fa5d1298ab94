// Rule 3 in NOTES.md: everything is tried in every slot, and across every two neighbors.

import structure_guard { Report, Slot }
import ./fields { decode, tokenize }

fn numbered_slots(count: Size) -> List<Slot> { List.filled_by(count, at => Slot("slot {at}")) }

// No two share a character, and every third one has two characters. None has a bar, so nothing
// needs an escape.
fn some_symbols(count: Size) -> List<Text> {
  List.filled_by(count, at => {
    first = Char.of(u32(0x2190 + at)) else panic("there are no gaps among the arrows")
    second = Char.of(u32(0x2500 + at)) else panic("there are no gaps among the boxes")
    if at % 3 == 2 { "{first}{second}" } else { "{first}" }
  })
}

// `order` has the slots as the output has them.
data Job { slot_count: Size, order: List<Size>, symbols: List<Text>, max_symbols: Int }

fn Job.new(slot_count: Size, symbol_count: Size, max_symbols: Int) -> Job {
  order = List.filled_by(slot_count, at => Size(slot_count - 1 - at))
  Job { slot_count, order, symbols: some_symbols(symbol_count), max_symbols }
}

fn Job.line(self, values: [Text]) -> Text { @order.map(slot => Text(values[slot])).join("|") }

fn Job.check(self, build: fn([Text]) -> Text) -> Report {
  slots = numbered_slots(@slot_count)
  structure_guard.check(slots, @symbols, build, tokenize, decode, @max_symbols)
}

// This and the next are worked out from README.md and NOTES.md, with none of the package's code.
fn Job.sequences(self) -> List<Text> {
  var found = List<Text>()
  for length in 1..=@max_symbols {
    for number in 0..@symbols.size.pow(length) {
      var text = "", digits = number
      for _ in 0..length {
        text.add(@symbols[digits % @symbols.size])
        digits /= @symbols.size
      }

      found.push(text)
    }
  }

  found
}

fn Job.promised(self, plain: [Text]) -> Set<List<Text>> {
  var promised = Set<List<Text>>()
  sequences = @sequences()
  parts = @symbols.flat_map(symbol => cuts(symbol).flat_map(((start, end)) => [start, end].list()))
  for slot, word in plain {
    for each in sequences + parts {
      for value in [each, word + each, each + word, word + each + word] {
        promised.add(with_value(plain, slot, value))
      }
    }

    for first in @symbols {
      for second in @symbols { promised.add(with_value(plain, slot, first + word + second)) }
    }
  }

  for at in 1..@order.size {
    (left, right) = (@order[at - 1], @order[at])
    if left == right {
      for (start, end) in (sequences + parts).flat_map(each => cuts(each)) {
        promised.add(with_value(plain, left, end + start))
        promised.add(with_value(plain, left, end + plain[left] + start))
      }

      continue
    }

    for (start, end) in sequences.flat_map(each => cuts(each)) {
      promised.add(with_value(with_value(plain, left, start), right, end))
      promised.add(
        with_value(with_value(plain, left, plain[left] + start), right, end + plain[right])
      )
    }
  }

  promised
}

fn cuts(text: Str) -> List<(Text, Text)> {
  List.filled_by(text.char_count() - 1, at => {
    start = text.first_chars(at + 1)
    (Text(start), Text(text[start.size..]))
  })
}

fn with_value(values: [Text], slot: Int, value: Str) -> List<Text> {
  var changed = copy values
  changed[slot] = value
  changed
}

fn expect_everything_tried(job: Job) {
  var given = List<List<Text>>()
  report = job.check(values => {
    given.push(values)
    job.line(values)
  })

  report.require_passed()
  promised = job.promised(report.slots.map(slot => slot.plain))
  expect promised.difference(Set.of(given)).keys().first() is none

  // Two slots that are neighbors both ways round may get the same values twice, which is two runs.
  for at, slot in report.slots {
    expect slot.intact == given.count(values => values[at] != slot.plain and promised.has(values))
  }

  // A value of one slot alone is only run once.
  plain = report.slots.map(slot => slot.plain)
  alone = given.filter(values => {
    promised.has(values) and values.count(value => not plain.has(value)) == 1
  })

  expect Set.of(alone).size == alone.size
}

type SlotCount = Int where 1 <= it <= 6
type SymbolCount = Int where 1 <= it <= 3
type Length = Int where 2 <= it <= 3
type Places = List<u8> where it.size <= 8

test "everything is tried, in whatever order and however often the slots are written" (
  slot_count: SlotCount,
  places: Places,
  symbol_count: SymbolCount,
  max_symbols: Length,
) {
  var job = Job(slot_count, symbol_count, max_symbols)
  job.order = places.map(place => Size(Int(place) % slot_count))
  for slot in 0..slot_count { _ = job.order.push_unique(slot) }
  expect_everything_tried(job)
}

test "everything is tried with many slots" { expect_everything_tried(Job(70, 2, 2)) }

test "everything is tried with many symbols" {
  expect_everything_tried(each(Job(2, 70, 2), Job(2, 13, 3)))
}

test "everything is tried with long combinations" {
  expect_everything_tried(each(Job(2, 4, 5), Job(2, 2, 9), Job(3, 1, 40)))
}

test "a combination has up to three symbols by default" {
  report = structure_guard.check([Slot("a")], ["<"], values => values[0], tokenize, decode)
  expect report.slots[0].intact == Job(1, 1, 3).promised(["zq0x"]).size
}

test "a fault that needs the last symbols and the last two neighbors is found" {
  job = Job(12, 8, 2)
  last = job.symbols[7]
  report = job.check(values => {
    job.line(values) + if values[1] == last and values[0] == last { "|" } else { "" }
  })

  expect report.slots.filter(slot => not slot.passed()).map(slot => slot.name)
    == ["slot 0", "slot 1"]
}
