// Calls the builder once, with some values to try and plain ones in the other slots, and judges
// what it does.

import ./baseline { Baseline, Decoded, Rule }
import ./faults { Fault }
import ./inputs { Slot }
import ./probes { Fill }
import ./report { Example, SlotReport }

pub data Refused {}

// An intact run holds what the builder wrote.
pub type Outcome = intact(Text) | refused | faulty(Fault)

// A faulty run that located a slot.
pub data LocatingFault { fill: Fill, fault: Fault }

// `read` tokenizes and decodes a text.
pub fn run<E>(
  harmless: Baseline,
  fills: [Fill],
  rule: Rule,
  build: fn([Text]) -> Text fails Refused | E,
  read: fn(Str) -> List<Decoded>?,
) -> Outcome fails E {
  // Only `Refused` counts as a refusal, and only an unchanged output as intact.
  spec given = probes.filled(harmless.plain_values, fills)

  claim (succeeds and result is :refused) == (build(given) fails Refused(_))
  claim if build(given) returns written {
    succeeds
      and (result is :intact(_))
        == (read(written) is some(tokens)
          and harmless.is_unchanged(tokens, given, rule)
          and not faults.found_a_bare_copy())
  } else {
    fails or result is :refused
  }

  // The strict rule leaves no room for a bare copy, so none is looked for.
  claim if rule is :exact { not faults.found_a_bare_copy() }

  // The outcome holds what the builder wrote.
  claim if succeeds and result is :intact(kept) { build(given) returns written and kept == written }
  claim if succeeds and result is :faulty(fault) {
    build(given) returns written and fault.output == written
  }

  values = probes.filled(harmless.plain_values, fills)
  output = build(values) catch Refused(_) { return :refused }
  if faults.find_fault(harmless, values, output, read, rule) is some(fault) {
    :faulty(fault)
  } else {
    :intact(output)
  }
}

// The run that confirms an example. It has its own name so that a claim can speak of its calls.
pub fn run_again<E>(
  harmless: Baseline,
  fills: [Fill],
  rule: Rule,
  build: fn([Text]) -> Text fails Refused | E,
  read: fn(Str) -> List<Decoded>?,
) -> Outcome fails E {
  claim every run(fills: tried) returned _ { tried == fills }
  claim if succeeds {
    last run(harmless: used, fills: tried, rule: applied) returned outcome
      and used == harmless
      and applied == rule
      and tried == fills
      and outcome == result
  }

  run(harmless, fills, rule, build, read)
}

// The claims are written in terms of these definitions, which are never compiled. Each is about the
// runs that the function with the claim has made.

pub spec fn is_left_out(checked: [Bool], slot: Int) -> Bool {
  0 <= slot < checked.size and not checked[slot]
}

pub spec fn has_failed(slots: [SlotReport], at: Int) -> Bool {
  0 <= at < slots.size and slots[at].faulty > 0
}

// Every faulty run has failed a slot that it tried a value in.
pub spec fn faults_are_blamed(slots: [SlotReport]) -> Bool {
  every run(fills: tried) returned outcome {
    if outcome is :faulty(_) {
      any fill in tried { has_failed(slots, fill.slot) }
    }
  }
}

// A faulty run has failed each of its slots, unless one of its values was found faulty alone.
pub spec fn only_bystanders_are_spared(slots: [SlotReport]) -> Bool {
  every run(fills: tried) returned outcome {
    outcome is not :faulty(_)
      or (every fill in tried { has_failed(slots, fill.slot) })
      or any fill in tried { was_faulty_alone(fill) }
  }
}

// The same, where `slots` only has the slots at the positions `named`, and the others can't fail.
pub spec fn only_bystanders_and_unnamed_are_spared(slots: [SlotReport], named: [Int]) -> Bool {
  every run(fills: tried) returned outcome {
    outcome is not :faulty(_)
      or (every fill in tried { has_failed_if_named(slots, named, fill.slot) })
      or any fill in tried {
        was_faulty_alone(fill) and has_failed_if_named(slots, named, fill.slot)
      }
  }
}

pub spec fn has_failed_if_named(slots: [SlotReport], named: [Int], slot: Int) -> Bool {
  every at, position in named { position != slot or has_failed(slots, at) }
}

pub spec fn was_faulty_alone(fill: Fill) -> Bool {
  any run(fills: alone) returned outcome { alone == [fill] and outcome is :faulty(_) }
}

// The slot had a faulty run alone, or in a pair whose values had no fault alone.
pub spec fn deserves_blame(slot: Int) -> Bool {
  any run(fills: tried) returned :faulty(_) {
    probes.involves(tried, slot)
      and (tried.size == 1 or every fill in tried { was_sound_alone(fill) })
  }
}

pub spec fn was_sound_alone(fill: Fill) -> Bool {
  any run(fills: alone, rule: applied) returned outcome {
    alone == [fill] and applied is :exact and outcome is not :faulty(_)
  }
}

pub spec fn refused_a_required_value(slot: Int, given: Slot) -> Bool {
  any run(fills: tried) returned :refused {
    tried.size == 1 and tried[0].slot == slot and given.required.has(tried[0].value)
  }
}

// The value had a run of its own, in which it came back exactly.
pub spec fn was_carried(fill: Fill) -> Bool {
  any run(fills: tried, rule: applied) returned :intact(_) {
    tried == [fill] and applied is :exact | :required
  }
}

// The value was carried, or its slot has failed, or it's among the refusals that will fail it.
pub spec fn is_settled(fill: Fill, slots: [SlotReport], refusals: Set<Fill>) -> Bool {
  was_carried(fill) or has_failed(slots, fill.slot) or refusals.has(fill)
}

pub spec fn are_settled(
  given: [Slot],
  checked: [Bool],
  slots: [SlotReport],
  refusals: Set<Fill>,
) -> Bool {
  every slot, each in given {
    is_left_out(checked, slot)
      or every value in each.required { is_settled(Fill { slot, value }, slots, refusals) }
  }
}

// The example is of a required value that a confirming run saw refused.
pub spec fn is_confirmed_refusal(example: Example, slot: Int, given: Slot) -> Bool {
  example.kind is :refused_value
    and example.output.is_empty()
    and example.fills.size == 1
    and example.fills[0].slot == slot
    and given.required.has(example.fills[0].value)
    and any run_again(fills: again) returned :refused { again == example.fills }
}

// The example is what a confirming run showed.
pub spec fn was_rerun(example: Example) -> Bool {
  any run_again(fills: again) returned :faulty(fault) {
    again == example.fills
      and fault.kind == example.kind
      and fault.output == example.output
      and fault.symptom == example.symptom
  }
}

pub spec fn new_examples_were_rerun(slots: [SlotReport], before: [SlotReport]) -> Bool {
  slots.size == before.size and every at, slot in slots {
    every example in slot.examples { before[at].examples.has(example) or was_rerun(example) }
  }
}

// Every run tried a value, and none in a slot that `fills` leaves alone.
pub spec fn runs_are_within(fills: [Fill]) -> Bool {
  every run(fills: tried) returned _ {
    tried.size > 0 and every fill in tried { probes.involves(fills, fill.slot) }
  }
}

// Whether the runs account for the verdicts and examples that `slots` has gained since `before`.
pub spec fn follows_the_runs(slots: [SlotReport], before: [SlotReport]) -> Bool {
  new_examples_were_rerun(slots, before)
    and faults_are_blamed(slots)
    and only_bystanders_are_spared(slots)
    and every at, slot in slots {
      if before[at].faulty > 0 { slot.faulty > 0 } else { slot.faulty == 0 or deserves_blame(at) }
    }
}

// The same, where `earlier` has the faults of runs that were made before.
pub spec fn follows_all_runs(
  slots: [SlotReport],
  before: [SlotReport],
  earlier: [LocatingFault],
) -> Bool {
  new_examples_were_rerun(slots, before)
    and faults_are_blamed(slots)
    and only_bystanders_are_spared(slots)
    and (every each in earlier { has_failed(slots, each.fill.slot) })
    and every at, slot in slots {
      slot.faulty == 0 or deserves_blame(at) or any each in earlier { each.fill.slot == at }
    }
}

// `faulty` has gained the faulty runs, and nothing else, since it was `before`.
pub spec fn lists_the_faults(faulty: [LocatingFault], before: [LocatingFault]) -> Bool {
  (every each in before { faulty.has(each) })
    and (every each in faulty { before.has(each) or was_faulty_alone(each.fill) })
    and every run(fills: tried) returned outcome {
      outcome is not :faulty(_) or any each in faulty { tried == [each.fill] }
    }
}

// A run that only locates a slot doesn't count as trying its value.
pub spec fn was_tried(fills: [Fill]) -> Bool {
  any run(fills: tried, rule: applied) returned _ { tried == fills and applied is :exact }
}

pub spec fn had_value(slot: Int, bytes: [u8]) -> Bool {
  any run(fills: tried, rule: applied) returned _ {
    tried.size == 1
      and tried[0].slot == slot
      and tried[0].value.bytes == bytes
      and applied is :exact
  }
}

pub spec fn had_each(slot: Int, values: [Text]) -> Bool {
  every value in values { had_value(slot, value.bytes) }
}

// Every sequence of up to `max_symbols` symbols was the value of this slot in a run.
pub spec fn had_every_combination(slot: Int, symbols: [Text], max_symbols: Int) -> Bool {
  every picks: List<Text> {
    if probes.is_choice(picks, symbols, max_symbols) { had_value(slot, probes.joined(picks)) }
  }
}

// Every symbol was tried in this slot after every number of characters that leaves room for it.
pub spec fn had_every_position(slot: Int, symbols: [Text], length: Int) -> Bool {
  every symbol in symbols {
    every position in 1..=length - symbol.char_count() { had_symbol_at(slot, symbol, position) }
  }
}

pub spec fn had_every_length(given: [Slot], checked: [Bool], symbols: [Text]) -> Bool {
  every slot, each in given {
    is_left_out(checked, slot) or had_every_position(slot, symbols, each.length else 0)
  }
}

pub spec fn had_symbol_at(slot: Int, symbol: Str, position: Int) -> Bool {
  any run(fills: tried, rule: applied) returned _ {
    tried.size == 1
      and tried[0].slot == slot
      and probes.has_symbol_at(tried[0].value.bytes, symbol.bytes, position)
      and applied is :exact
  }
}

// Every two symbols were the values of these two slots in a run.
pub spec fn had_every_pair(left: Size, right: Size, symbols: [Text]) -> Bool {
  every first in symbols {
    every second in symbols {
      was_tried([Fill { slot: left, value: first }, Fill { slot: right, value: second }])
    }
  }
}

// The two parts of every symbol were the values of these two slots in a run.
pub spec fn had_every_cut(left: Size, right: Size, symbols: [Text]) -> Bool {
  every symbol in symbols {
    every at in 1..symbol.size {
      if symbol.is_boundary(at) {
        was_tried([
          Fill { slot: left, value: symbol[..at] },
          Fill { slot: right, value: symbol[at..] },
        ])
      }
    }
  }
}

// For every two symbols, and the two parts of every symbol, this slot had a value that ends with
// the first and begins with the second, so that they meet between two copies of it.
pub spec fn had_every_turn(slot: Int, symbols: [Text]) -> Bool {
  every first in symbols {
    (every second in symbols { had_value(slot, second.bytes + first.bytes) })
      and every at in 1..first.size {
        if first.is_boundary(at) { had_value(slot, first.bytes[at..] + first.bytes[..at]) }
      }
  }
}

pub spec fn neighbors_had_every_pair(
  pairs: [(Size, Size)],
  checked: [Bool],
  symbols: [Text],
) -> Bool {
  every pair in pairs {
    pair.0 == pair.1 or symbols_met(pair.0, pair.1, checked, symbols)
  }
}

pub spec fn repeats_had_every_turn(
  pairs: [(Size, Size)],
  checked: [Bool],
  symbols: [Text],
) -> Bool {
  every pair in pairs {
    pair.0 != pair.1 or symbols_met(pair.0, pair.1, checked, symbols)
  }
}

// Every two symbols, and every symbol cut in two, were tried across a place of `left` and one of
// `right`, unless neither slot is checked.
pub spec fn symbols_met(left: Size, right: Size, checked: [Bool], symbols: [Text]) -> Bool {
  (is_left_out(checked, left) and is_left_out(checked, right))
    or if left == right {
      had_every_turn(left, symbols)
    } else {
      had_every_pair(left, right, symbols) and had_every_cut(left, right, symbols)
    }
}

pub spec fn symbols_met_in(order: [Size], checked: [Bool], symbols: [Text]) -> Bool {
  every at in 1..order.size { symbols_met(order[at - 1], order[at], checked, symbols) }
}
