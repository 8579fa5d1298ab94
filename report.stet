// What a check found.

import json { quote }
import ./baseline { Token }
import ./faults { FaultKind, Symptom }
import ./probes { Fill }

// A run that shows a fault. `fills` has the values that were tried, and the other slots had plain
// ones. A refused value's `output` is empty.
pub data Example { kind: FaultKind, fills: List<Fill>, output: Text, symptom: Symptom }

// The counts are of runs: those whose values came back intact, were refused, or showed a fault.
// Refusing a required value is a fault.
pub data SlotReport {
  name: Text,
  plain: Text,
  intact: Size = 0,
  refused: Size = 0,
  faulty: Size = 0,
  examples: List<Example> = [],
}

// A slot that was left out of a check. `position` is among all the slots, as a Fill's `slot` is.
pub data UncheckedSlot { position: Size, name: Text, plain: Text }

// Each slot is in `slots` or in `unchecked`, and both are in the order that the slots were given.
// `plain_output` is that of the harmless run.
pub data Report { slots: List<SlotReport>, plain_output: Text, unchecked: List<UncheckedSlot> = [] }

// `found` has every slot. What was seen of one that isn't `checked` is no verdict, and is dropped.
pub fn of_checked(found: [SlotReport], checked: [Bool], take plain_output: Text) -> Report {
  require checked.size == found.size
  claim are_copied(result.slots, found, positions(checked, true))
  claim are_listed(result.unchecked, found, positions(checked, false))
  claim result.passed() == every at, slot in found { slot.passed() or not checked[at] }

  var slots = List<SlotReport>(), unchecked = List<UncheckedSlot>()
  for position, slot in found {
    invariant are_copied(slots, found, positions(checked[..position], true))
    invariant are_listed(unchecked, found, positions(checked[..position], false))

    if checked[position] {
      slots.push(slot)
    } else {
      unchecked.push(UncheckedSlot { position, name: slot.name, plain: slot.plain })
    }
  }

  Report { slots, plain_output, unchecked }
}

pub fn SlotReport.passed(self) -> Bool { @faulty == 0 }

pub fn Report.passed(self) -> Bool { @slots.all(slot => slot.passed()) }

// Returns the names of the slots that were left out.
pub fn Report.not_checked(self) -> List<Text> { @unchecked.map(slot => slot.name) }

// Returns what to give the builder to see an example again.
pub fn Report.values_of(self, example: Example) -> List<Text> {
  probes.filled(@all_slots().map(slot => Text(slot.plain)), example.fills)
}

data AnySlot { name: Str, plain: Str }

// Returns every slot in the order given, which a Fill's `slot` is an index into. An example of a
// pair may have a value in one that wasn't checked.
fn Report.all_slots(self) -> List<AnySlot> {
  var all = @slots.map(slot => AnySlot { name: slot.name, plain: slot.plain })
  for slot in @unchecked {
    all.insert(slot.position, AnySlot { name: slot.name, plain: slot.plain })
  }

  all
}

// What `require_passed` fails with.
pub data Failed { report: Report }

// Fails unless every slot passed, so that a test which calls this prints the examples.
pub fn Report.require_passed(self) fails Failed {
  claim fails == any slot in @slots { slot.faulty > 0 }

  if not @passed() { fail Failed { report: self } }
}

Failed is Shown {
  fn text(self) -> Text { @report.text() }
}

Report is Shown {
  fn text(self) -> Text {
    all = @all_slots()
    var lines = List<Text>()
    for slot in @slots {
      lines.push(slot.summary())
      for example in slot.examples { lines.append(@lines_of(example, all)) }
    }

    if not @unchecked.is_empty() { lines.push("not checked: {@not_checked().join(", ")}") }
    lines.join("\n")
  }
}

fn SlotReport.summary(self) -> Text {
  verdict = if @passed() { "passed" } else { "FAILED" }
  "{@name}: {verdict} ({@intact} intact, {@refused} refused, {@faulty} faulty)"
}

// Values are quoted, since they're often quotes, spaces and line breaks themselves.
fn Report.lines_of(self, example: Example, all: [AnySlot]) -> List<Text> {
  values = example.fills.map(fill => "{all[fill.slot].name} = {abridged(fill.value)}")
  var lines: List<Text> = ["  {example.kind.title} with {values.join(" and ")}"]
  if example.symptom is not :refusal {
    lines.push("    the output was {excerpt(example.output, @plain_output)}")
  }

  lines.push("    {describe(example.symptom)}")
  lines
}

const end_chars = 20

// Quotes a value, or its two ends and its length if it's long.
fn abridged(value: Str) -> Text {
  length = value.char_count()
  if length <= 2 * end_chars { return quote(value) }
  ending = value[value.first_chars(length - end_chars).size..]
  "{quote(value.first_chars(end_chars))}...{quote(ending)} ({length} characters)"
}

const context_bytes = 40

// Quotes the part of a text that differs from another, with a little on either side. If that part
// is long, as when a slot is at both ends of a page, its middle is left out.
fn excerpt(text: Str, other: Str) -> Text {
  before = text.common_prefix(other)
  after = text[before.size..].common_suffix(other[before.size..])
  start = before.size - before.last_bytes(context_bytes).size
  end = text.size - after.size + after.first_bytes(context_bytes).size
  opening = if start > 0 { "..." } else { "" }
  closing = if end < text.size { "..." } else { "" }
  part = text[start..end]
  half = 2 * context_bytes
  if part.size <= 2 * half { return "{opening}{quote(part)}{closing}" }
  "{opening}{quote(part.first_bytes(half))}...{quote(part.last_bytes(half))}{closing}"
}

fn describe(symptom: Symptom) -> Text {
  match symptom {
    :unreadable_output => "the tokenizer rejected it"
    :wrong_token(wanted, found) =>
      "it has {describe_token(found, wanted)} in place of {describe_token(wanted, found)}"
    :undecodable_token(token) => "the decoder rejected {describe_token(token, none)}"
    :wrong_value(wanted, found) => "{excerpt(wanted, found)} came back as {excerpt(found, wanted)}"
    :refusal => "the builder refused it"
  }
}

fn describe_token(token: Token?, other: Token?) -> Text {
  each = token else return "the end"
  "{each.kind} {excerpt(each.text, other?.text else "")}"
}

// The claims are written in terms of these definitions, which are never compiled.

// The positions, from first to last, of the slots that are checked, or of those that aren't.
pub spec fn positions(checked: [Bool], is_checked: Bool) -> [Int] {
  claim every at in result { 0 <= at < checked.size and checked[at] == is_checked }
  claim every at, each in checked { each != is_checked or result.has(at) }

  last = checked.last() else return []
  before = positions(checked[..checked.size - 1], is_checked)
  if last == is_checked { before + [checked.size - 1] } else { before }
}

pub spec fn has_same_names(slots: [SlotReport], others: [SlotReport]) -> Bool {
  slots.size == others.size and every at, slot in slots { slot.name == others[at].name }
}

spec fn are_copied(slots: [SlotReport], found: [SlotReport], from: [Int]) -> Bool {
  slots.size == from.size
    and every at, position in from { 0 <= position < found.size and slots[at] == found[position] }
}

spec fn are_listed(unchecked: [UncheckedSlot], found: [SlotReport], from: [Int]) -> Bool {
  unchecked.size == from.size and every at, position in from {
    0 <= position < found.size
      and unchecked[at].position == position
      and unchecked[at].name == found[position].name
      and unchecked[at].plain == found[position].plain
  }
}
