// Terms for the claims about a report's examples.

import ../inputs { Slot }
import ../probes
import ../report { Example, SlotReport }
import ../runs { run_again }

// That the examples go with the verdict

// The slot fails exactly if it has an example, and each of its examples tries a value in it.
pub spec fn shows_its_verdict(report: SlotReport, slot: Int) -> Bool {
  report.passed() == report.examples.is_empty()
    and every example in report.examples { probes.involves(example.fills, slot) }
}

pub spec fn all_show_their_verdicts(reports: [SlotReport]) -> Bool {
  every slot, report in reports { shows_its_verdict(report, slot) }
}

// That an example was confirmed

// The example is what a confirming run showed.
pub spec fn was_rerun(example: Example) -> Bool {
  any run_again(fills: again) returned :faulty(fault) {
    again == example.fills
      and fault.kind == example.kind
      and fault.output == example.output
      and fault.symptom == example.symptom
  }
}

// The example is of a required value that a confirming run saw refused.
pub spec fn is_confirmed_refusal(example: Example, slot: Int, described: Slot) -> Bool {
  example.kind is :refused_value
    and example.output.is_empty()
    and example.fills.size == 1
    and example.fills[0].slot == slot
    and described.required.has(example.fills[0].value)
    and any run_again(fills: again) returned :refused { again == example.fills }
}

// Each of the slot's examples was confirmed in one of those two ways.
pub spec fn has_confirmed_examples(report: SlotReport, slot: Int, described: Slot) -> Bool {
  every example in report.examples {
    was_rerun(example) or is_confirmed_refusal(example, slot, described)
  }
}

pub spec fn new_examples_were_rerun(reports: [SlotReport], before: [SlotReport]) -> Bool {
  reports.size == before.size and every at, report in reports {
    every example in report.examples { before[at].examples.has(example) or was_rerun(example) }
  }
}

// That no example is listed twice

// Whether two examples show the same kind of fault, and give the builder the same values.
pub spec fn is_same_call(one: Example, other: Example, plain_values: [Text]) -> Bool {
  one.kind == other.kind
    and probes.filled(plain_values, one.fills) == probes.filled(plain_values, other.fills)
}

pub spec fn are_distinct(examples: [Example], plain_values: [Text]) -> Bool {
  every at, example in examples {
    every earlier in 0..at { not is_same_call(examples[earlier], example, plain_values) }
  }
}
