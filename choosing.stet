// Chooses which faults get an example, so that a report lists each of a builder's mistakes once.

import ./claims/examples { are_distinct, is_same_call }
import ./faults { FaultKind }
import ./probes { Fill, has_same_slots }
import ./report { Example, SlotReport }

// `longest` is the size of the longest combination.
pub type Chooser { plain_values: [Text], symbols: [Text], longest: Int }
  claim not @symbols.is_empty()

pub fn Chooser.new(plain_values: [Text], symbols: [Text], combinations: [Text]) -> Chooser {
  require not symbols.is_empty()

  longest = combinations.map(each => each.size).max() else panic("there's a symbol")
  Chooser { plain_values, symbols, longest }
}

// `listed` has the examples of the first fill's slot. Only those for the same slots count, or one
// slot's could leave its neighbor with none.
pub fn Chooser.needs_example(self, listed: [Example], fills: [Fill], kind: FaultKind) -> Bool {
  claim result or any example in listed { has_same_slots(example.fills, fills) }

  known = listed.filter(example => slots_of(example.fills) == slots_of(fills))

  // That's room to list every symbol that a builder forgets, without listing thousands of values
  // for one that cuts them all short.
  known.count(example => example.kind == kind) < @symbols.size
    and not known.any(example => @explains(example, fills, kind))
}

fn slots_of(fills: [Fill]) -> List<Size> { fills.map(fill => fill.slot) }

// Values that have a known example inside them add nothing, unless their fault is more serious.
fn Chooser.explains(self, example: Example, fills: [Fill], kind: FaultKind) -> Bool {
  Int(example.kind) <= Int(kind) and example.fills.all(part => {
    needed = @needed(part)
    fills.any(fill => fill.slot == part.slot and is_inside(needed, fill.value))
  })
}

// Returns the characters of an example's value, with none for each that's only padding. That's one
// which it can only have from the plain value, or any in filler that's too long for a combination.
fn Chooser.needed(self, part: Fill) -> List<Char?> {
  plain = @plain_values[part.slot]
  special = @symbols.join("").char_list()
  padding = plain.char_list().filter(char => not special.has(char))
  filler = part.value.common_prefix(plain.repeat(part.value.size.ceil_div(plain.size)))
  start = if filler.size > @longest { filler.char_count() } else { 0 }
  chars = part.value.char_list()
  List.filled_by(chars.size, at => if at < start or padding.has(chars[at]) {
    none
  } else {
    chars[at]
  })
}

// Any character will do for padding. The empty value's fault is its own.
fn is_inside(needed: [Char?], whole: Str) -> Bool {
  if needed.is_empty() { return whole.is_empty() }
  chars = whole.char_list()
  var rest = chars[..]
  for char in needed {
    at = rest.find_where(each => char is none or char == each) else return false
    rest = rest[at + 1..]
  }

  true
}

// Two slots that are neighbors in both orders may come upon the same example in each. This is for
// finished reports, so that a repeat has still taken its room in the limit for its order.
pub fn drop_repeats(edit reports: List<SlotReport>, plain_values: [Text]) {
  claim reports.size == old reports.size
  claim every at, report in reports { is_cut_from(report, (old reports)[at]) }
  claim every report in reports { are_distinct(report.examples, plain_values) }

  for edit report in reports {
    report.examples = without_repeats(report.examples, plain_values)
  }
}

fn without_repeats(examples: [Example], plain_values: [Text]) -> List<Example> {
  claim has_each_once(result, examples, plain_values)

  var kept = List<Example>(), seen = Set<(FaultKind, List<Text>)>()
  for done, example in examples {
    invariant has_each_once(kept, examples[..done], plain_values)
    invariant every each in kept {
      seen.has((each.kind, probes.filled(plain_values, each.fills)))
    }

    invariant every call in seen {
      any each in kept { call == (each.kind, probes.filled(plain_values, each.fills)) }
    }

    if seen.add((example.kind, probes.filled(plain_values, example.fills))) { kept.push(example) }
  }

  kept
}

// The claims are written in terms of these definitions, which are never compiled.

spec fn has_each_once(kept: [Example], examples: [Example], plain_values: [Text]) -> Bool {
  are_distinct(kept, plain_values)
    and (every each in kept { examples.has(each) })
    and every example in examples {
      any each in kept { is_same_call(each, example, plain_values) }
    }
}

// The slot has the same verdict as `before`, and some of its examples if there were any.
spec fn is_cut_from(report: SlotReport, before: SlotReport) -> Bool {
  report.name == before.name
    and report.faulty == before.faulty
    and report.examples.is_empty() == before.examples.is_empty()
    and every example in report.examples { before.examples.has(example) }
}
