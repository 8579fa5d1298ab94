// Fails a slot for each of its required values that the builder refused.

import ./claims/blame { has_failed }
import ./claims/examples { is_confirmed_refusal }
import ./claims/required { refused_a_required_value }
import ./inputs { Slot }
import ./probes { Fill }
import ./problems { Problem }
import ./report { Example, SlotReport, has_same_names }
import ./runs { Runner, run, run_again }

// Counts each refusal of a required value as a fault, and lists it after the slot's other examples.
pub fn add_refusals<E>(
  edit slots: List<SlotReport>,
  given: [Slot],
  refused: Set<Fill>,
  runner: Runner<E>,
) fails Problem | E {
  require slots.size == given.size
  claim if succeeds { gained_refusals(slots, old slots, given) }
  claim if succeeds {
    every slot, each in given { refusals_have_failed(slot, each.required, slots, refused) }
  }

  for slot, each in given {
    invariant gained_refusals(slots, old slots, given)
    invariant every done in 0..slot {
      refusals_have_failed(done, given[done].required, slots, refused)
    }

    values = Set.of(each.required).keys()
    for count, value in values {
      invariant gained_refusals(slots, old slots, given)
      invariant every done in 0..slot {
        refusals_have_failed(done, given[done].required, slots, refused)
      }

      invariant refusals_have_failed(slot, values[..count], slots, refused)

      fill = Fill { slot, value }
      if refused.has(fill) { add_refusal(edit slots, fill, runner) }
    }
  }
}

// The value isn't shortened, since the builder is free to refuse a part of it.
fn add_refusal<E>(edit slots: List<SlotReport>, fill: Fill, runner: Runner<E>) fails Problem | E {
  if run_again([fill], :required, runner) is not :refused { fail Problem.not_repeatable }

  edit slot = slots[fill.slot]
  slot.faulty += 1
  slot.examples.push(Example { kind: :refused_value, fills: [fill], output: "", symptom: :refusal })
}

// The claims are written in terms of these definitions, which are never compiled.

spec fn refusals_have_failed(
  slot: Size,
  values: [Text],
  slots: [SlotReport],
  refused: Set<Fill>,
) -> Bool {
  has_failed(slots, slot) or every value in values { not refused.has(Fill { slot, value }) }
}

// Whether all that `slots` has gained since `before` is refusals of required values.
spec fn gained_refusals(slots: [SlotReport], before: [SlotReport], given: [Slot]) -> Bool {
  has_same_names(slots, before)
    and slots.size == given.size
    and (every run returned outcome { outcome is :refused })
    and every at, slot in slots {
      (slot == before[at]
          or (slot.faulty > 0
            and slot.examples.size > 0
            and refused_a_required_value(at, given[at])))
        and every example in slot.examples {
          before[at].examples.has(example) or is_confirmed_refusal(example, at, given[at])
        }
    }
}
