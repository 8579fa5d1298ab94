// Gives the builder some awkward values, and judges what it does.

import ./baseline { Baseline, Decoded }
import ./faults { Fault }
import ./probes { Fill }
import ./report { SlotReport }

pub data Refused {}

pub type Outcome = intact | refused | faulty(Fault)

// `read` tokenizes and decodes a text.
pub fn run<E>(
  harmless: Baseline,
  fills: [Fill],
  build: fn([Text]) -> Text fails Refused | E,
  read: fn(Str) -> List<Decoded>?,
) -> Outcome fails E {
  // Only `Refused` counts as a refusal, and only an unchanged output as intact.
  spec given = probes.filled(harmless.plain_values, fills)

  claim (succeeds and result is :refused) == (build(given) fails Refused(_))
  claim if build(given) returns written {
    succeeds
      and (result is :intact)
        == (read(written) is some(tokens) and harmless.is_unchanged(tokens, given))
  } else {
    fails or result is :refused
  }

  values = probes.filled(harmless.plain_values, fills)
  output = build(values) catch Refused(_) { return :refused }
  if faults.find_fault(harmless, values, output, read) is some(fault) {
    :faulty(fault)
  } else {
    :intact
  }
}

// The claims are written in terms of these definitions, which are never compiled. Each is about the
// runs that the function with the claim has made.

pub spec fn has_failed(slots: [SlotReport], at: Int) -> Bool {
  0 <= at < slots.size and slots[at].faulty > 0
}

// Every faulty run has failed a slot that it had an awkward value in.
pub spec fn faults_are_blamed(slots: [SlotReport]) -> Bool {
  every run(fills: tried) returned outcome {
    if outcome is :faulty(_) {
      any fill in tried { has_failed(slots, fill.slot) }
    }
  }
}

// Every run had an awkward value, and none in a slot that `fills` leaves alone.
pub spec fn runs_are_within(fills: [Fill]) -> Bool {
  every run(fills: tried) returned _ {
    tried.size > 0 and every fill in tried { probes.involves(fills, fill.slot) }
  }
}

// No slot has gone back to passing.
pub spec fn stays_failed(slots: [SlotReport], before: [SlotReport]) -> Bool {
  slots.size == before.size and every at, slot in before {
    if slot.faulty > 0 { slots[at].faulty > 0 }
  }
}
