// Terms for the claims about required values.

import ../inputs { Slot }
import ../probes { Fill }
import ../report { SlotReport }
import ../runs { run }
import ./blame { has_failed }
import ./coverage { is_left_out }

// The value had a run of its own, in which it came back exactly.
pub spec fn was_carried(fill: Fill) -> Bool {
  any run(fills: tried, rule: applied) returned :intact(_) {
    tried == [fill] and applied is :exact | :required
  }
}

pub spec fn refused_a_required_value(slot: Int, described: Slot) -> Bool {
  any run(fills: tried) returned :refused {
    tried.size == 1 and tried[0].slot == slot and described.required.has(tried[0].value)
  }
}

// The value was carried, or its slot has failed, or it's among the refusals that will fail it.
pub spec fn is_settled(fill: Fill, reports: [SlotReport], refused: Set<Fill>) -> Bool {
  was_carried(fill) or has_failed(reports, fill.slot) or refused.has(fill)
}

// So is every required value of every slot that's checked.
pub spec fn are_settled(
  slots: [Slot],
  checked: [Bool],
  reports: [SlotReport],
  refused: Set<Fill>,
) -> Bool {
  every slot, each in slots {
    is_left_out(checked, slot)
      or every value in each.required { is_settled(Fill { slot, value }, reports, refused) }
  }
}
