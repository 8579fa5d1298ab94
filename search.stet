// Tries the awkward values, and keeps examples of the faults that they show.

import ./faults { Fault }
import ./probes { Fill }
import ./report { Example, Report, SlotReport }

pub type Outcome = intact | refused | faulty(Fault)

// `run` gives the builder some awkward values, and judges what it does.
pub fn search<E>(
  take slots: List<SlotReport>,
  symbols: [Text],
  max_symbols: Int,
  run: fn([Fill]) -> Outcome fails E,
) -> Report fails E {
  combinations = probes.combinations(symbols, max_symbols)
  for slot, edit findings in slots {
    for value in probes.slot_values(combinations, symbols, findings.plain) {
      fills = [Fill { slot, value }]
      match run(fills) {
        :intact => findings.intact += 1
        :refused => findings.refused += 1
        :faulty(fault) => {
          findings.faulty += 1
          if findings.examples.any(example => example.kind == fault.kind) { continue }
          findings.examples.push(Example {
            kind: fault.kind,
            fills,
            output: fault.output,
            symptom: fault.symptom,
          })
        }
      }
    }
  }

  Report { slots }
}
