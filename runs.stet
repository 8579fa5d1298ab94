// Gives the builder some awkward values, and judges what it does.

import ./baseline { Baseline, Decoded }
import ./faults { Fault }
import ./probes { Fill }

pub data Refused {}

pub type Outcome = intact | refused | faulty(Fault)

// `read` tokenizes and decodes a text.
pub fn run<E>(
  harmless: Baseline,
  fills: [Fill],
  build: fn([Text]) -> Text fails Refused | E,
  read: fn(Str) -> List<Decoded>?,
) -> Outcome fails E {
  values = probes.filled(harmless.plain_values, fills)
  output = build(values) catch Refused(_) { return :refused }
  if faults.find_fault(harmless, values, output, read) is some(fault) {
    :faulty(fault)
  } else {
    :intact
  }
}
