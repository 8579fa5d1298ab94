// What a check found.

import ./faults { FaultKind, Symptom }
import ./probes { Fill }

// A run that shows a fault. `fills` has the awkward values, and the other slots had plain ones.
pub data Example { kind: FaultKind, fills: List<Fill>, output: Text, symptom: Symptom }

// The counts are of runs: those whose values came back intact, were refused, or showed a fault.
pub data SlotReport {
  name: Text,
  plain: Text,
  intact: Int = 0,
  refused: Int = 0,
  faulty: Int = 0,
  examples: List<Example> = [],
}

// The slots are in the order that they were given.
pub data Report { slots: List<SlotReport> }

pub fn SlotReport.passed(self) -> Bool { @faulty == 0 }

pub fn Report.passed(self) -> Bool { @slots.all(slot => slot.passed()) }

// Returns what to give the builder to see an example again.
pub fn Report.values_of(self, example: Example) -> List<Text> {
  probes.filled(@slots.map(slot => slot.plain), example.fills)
}
