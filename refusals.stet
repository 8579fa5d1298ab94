// Fails a slot for each of its required values that the builder refused.

import ./claims/blame { has_failed }
import ./claims/examples { all_show_their_verdicts, is_confirmed_refusal }
import ./claims/required { refused_a_required_value }
import ./inputs { Slot }
import ./probes { Fill }
import ./problems { Problem }
import ./report { Example, SlotReport, has_same_names }
import ./runs { Runner, run, run_again }

// Counts each refusal of a required value as a fault, and lists it after the slot's other examples.
pub fn add_refusals<E>(
  edit reports: List<SlotReport>,
  slots: [Slot],
  refused: Set<Fill>,
  runner: Runner<E>,
) fails Problem | E {
  require reports.size == slots.size

  // As a `proved require`, this condition would have to be proved again by every importer.
  claim if all_show_their_verdicts(old reports) { all_show_their_verdicts(reports) }
  claim if succeeds { gained_refusals(reports, old reports, slots) }
  claim if succeeds {
    every slot, each in slots { refusals_have_failed(slot, each.required, reports, refused) }
  }

  for slot, each in slots {
    invariant every done in 0..slot {
      refusals_have_failed(done, slots[done].required, reports, refused)
    }

    values = Set.of(each.required).keys()
    for count, value in values {
      invariant gained_refusals(reports, old reports, slots)
      invariant every done in 0..slot {
        refusals_have_failed(done, slots[done].required, reports, refused)
      }

      invariant refusals_have_failed(slot, values[..count], reports, refused)

      fill = Fill { slot, value }
      if refused.has(fill) { add_refusal(edit reports, fill, runner) }
    }
  }
}

// The value isn't shortened, since the builder is free to refuse a part of it.
fn add_refusal<E>(edit reports: List<SlotReport>, fill: Fill, runner: Runner<E>) fails Problem | E {
  if run_again([fill], :required, runner) is not :refused { fail Problem.not_repeatable }

  edit report = reports[fill.slot]
  report.faulty += 1
  report.examples.push(Example {
    kind: :refused_value,
    fills: [fill],
    output: "",
    symptom: :refusal,
  })
}

// The claims are written in terms of these definitions, which are never compiled.

spec fn refusals_have_failed(
  slot: Size,
  values: [Text],
  reports: [SlotReport],
  refused: Set<Fill>,
) -> Bool {
  has_failed(reports, slot) or every value in values { not refused.has(Fill { slot, value }) }
}

// Whether all that `reports` has gained since `before` is refusals of required values.
spec fn gained_refusals(reports: [SlotReport], before: [SlotReport], slots: [Slot]) -> Bool {
  has_same_names(reports, before)
    and reports.size == slots.size
    and (every run returned outcome { outcome is :refused })
    and every at, report in reports {
      (report == before[at]
          or (report.faulty > 0
            and report.examples.size > 0
            and refused_a_required_value(at, slots[at])))
        and every example in report.examples {
          before[at].examples.has(example) or is_confirmed_refusal(example, at, slots[at])
        }
    }
}
