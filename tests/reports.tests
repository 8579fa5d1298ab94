// Puts the parts of a slot's report in forms that are short to compare with.

import ../faults { FaultKind }
import ../report { Example, Report, SlotReport }

// Returns how many runs were intact, refused and faulty.
pub fn counts(slot: SlotReport) -> (Size, Size, Size) { (slot.intact, slot.refused, slot.faulty) }

// Returns each example's kind and value. A pair's two values have a bar between them.
pub fn examples(slot: SlotReport) -> List<(FaultKind, Text)> {
  slot.examples.map(example => (example.kind, tried_values(example)))
}

// The same, with what the builder wrote.
pub fn examples_with_output(slot: SlotReport) -> List<(FaultKind, Text, Text)> {
  slot.examples.map(example => (example.kind, tried_values(example), example.output))
}

// Returns the kind of each example of the slot `at`, and all that it gives the builder.
pub fn example_calls(report: Report, at: Size) -> List<(FaultKind, List<Text>)> {
  report.slots[at].examples.map(example => (example.kind, report.values_of(example)))
}

fn tried_values(example: Example) -> Text { example.fills.map(fill => fill.value).join("|") }
