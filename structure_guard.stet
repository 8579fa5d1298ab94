// Checks that values placed into generated markup, queries or delimited text stay data, by
// comparing the tokens of a builder's output under awkward values with those of a harmless run.

pub module

import ./baseline { Decoded }
import ./claims/blame {
  deserves_blame, faults_are_blamed, has_failed, has_failed_if_named, only_bystanders_are_spared,
  only_bystanders_and_unnamed_are_spared,
}
import ./claims/coverage { is_left_out }
import ./claims/examples { are_distinct, has_confirmed_examples, shows_its_verdict }
import ./claims/required { refused_a_required_value, was_carried }
import ./faults
import ./inputs
import ./locating { locate_slots }
import ./probes
import ./problems
import ./report
import ./runs { run }
import ./search

pub type Slot = inputs.Slot
pub type Token = baseline.Token
pub type Report = report.Report
pub type SlotReport = report.SlotReport
pub type UncheckedSlot = report.UncheckedSlot
pub type Example = report.Example
pub type Fill = probes.Fill
pub type FaultKind = faults.FaultKind
pub type Symptom = faults.Symptom
pub type Problem = problems.Problem
pub type Failed = report.Failed

// What a builder fails with to say that it won't write the values that it was given.
pub type Refused = runs.Refused

// With fewer than two, no pair of symbols would be tried.
pub type MaxSymbols = Int where it >= 2

// Tries combinations of up to `max_symbols` symbols in each slot, and divided across each two slots
// that are neighbors in the output. A slot also gets its required values, and those of its length.
//
// - `build` is given a value for each slot, in the order of `slots`. It may fail with `Refused`,
//   which is only a fault for a required value. Any other failure ends the check, and is passed on.
// - `tokenize` returns none for a text that's malformed.
// - `decode` returns what a token of data stands for, and none for syntax or for malformed data.
// - `only` names the slots to give verdicts on, if that isn't all of them. The others are still
//   located, and get values beside a neighbor that's named.
pub fn check<E>(
  slots: [Slot],
  symbols: [Text],
  build: fn([Text]) -> Text fails Refused | E,
  tokenize: fn(Str) -> List<Token>?,
  decode: fn(Token) -> Text?,
  max_symbols: MaxSymbols = 3,
  only: [Text]? = none,
) -> Report fails Problem | E {
  spec is_named = named_by(only, slots)
  spec named = report.positions(is_named, true)
  spec unnamed = report.positions(is_named, false)

  // A list has at least one name, and none that isn't a slot's.
  claim if succeeds and only is some(names) {
    names.size > 0 and every name in names {
      any slot in slots { slot.name == name }
    }
  }

  // There's a verdict for each named slot and no other, in order and under its name.
  claim if succeeds {
    result.slots.size == named.size
      and every at, slot in named { result.slots[at].name == slots[slot].name }
  }

  // The others are listed as not checked.
  claim if succeeds {
    result.unchecked.size == unnamed.size and every at, slot in unnamed {
      result.unchecked[at].name == slots[slot].name and result.unchecked[at].position == slot
    }
  }

  // Every combination is tried in every named slot, and every two symbols, and every symbol cut in
  // two, across every two neighboring places unless neither is named, even if both are one slot's.
  claim if succeeds {
    every slot in named { coverage.had_every_combination(slot, symbols, max_symbols) }
  }

  claim if succeeds {
    last locate_slots returned located
      and coverage.symbols_met_in(located.harmless.places_in_output(), is_named, symbols)
  }

  // So they are across two that only have skipped places between them.
  claim if succeeds {
    last locate_slots returned located
      and coverage.symbols_met_in(located.harmless.places_in_tokens(), is_named, symbols)
  }

  // Every symbol is tried at every position within a named slot's length.
  claim if succeeds { coverage.had_every_length(slots, is_named, symbols) }

  // Every faulty run fails a slot that it tried a value in, even if that was only to locate the
  // slot, unless that slot isn't named. So in a pass, each had a value in one that isn't.
  claim if succeeds {
    every run(fills: tried) returned outcome {
      outcome is not :faulty(_)
        or any fill in tried { has_failed_if_named(result.slots, named, fill.slot) }
    }
  }

  claim if succeeds and result.passed() {
    every run(fills: tried) returned outcome {
      outcome is not :faulty(_) or any fill in tried { is_left_out(is_named, fill.slot) }
    }
  }

  // It fails each named slot of a pair, unless one of the values has a fault alone.
  claim if succeeds { only_bystanders_and_unnamed_are_spared(result.slots, named) }

  // No slot fails without a faulty run or a required value that was refused, or for a fault that
  // its neighbor has alone.
  claim if succeeds {
    every at, slot in named {
      result.slots[at].passed()
        or deserves_blame(slot)
        or refused_a_required_value(slot, slots[slot])
    }
  }

  // A slot only passes if each of its required values was accepted, and came back exactly.
  claim if succeeds {
    every at, slot in named {
      if result.slots[at].passed() {
        every value in slots[slot].required { was_carried(Fill { slot, value }) }
      }
    }
  }

  // A slot fails exactly if it has an example, and each of its examples tries a value in it.
  claim if succeeds {
    every at, slot in named { shows_its_verdict(result.slots[at], slot) }
  }

  // Every example is what was seen when its values were run again.
  claim if succeeds {
    every at, slot in named { has_confirmed_examples(result.slots[at], slot, slots[slot]) }
  }

  // No slot has two examples of one kind that give the builder the same values.
  claim if succeeds {
    last locate_slots returned located
      and every slot in result.slots { are_distinct(slot.examples, located.harmless.plain_values) }
  }

  // The baseline still held when all the other runs were over.
  claim if succeeds {
    last run(fills: tried) returned :intact(_) and tried.is_empty()
  }

  if symbols.is_empty() { fail Problem.no_symbols }
  if symbols.has("") { fail Problem.empty_symbol }
  plain_values = plain_values_of(slots)
  for slot in slots {
    if slot.length is some(length) and not (1 <= length <= inputs.max_length) {
      fail Problem.length_out_of_range(slot.name)
    }
  }

  checked = checked_slots(slots, only)
  located = locate_slots(slots, plain_values, symbols, build, text => read(text, tokenize, decode))
  harmless = located.harmless
  reports = search.search(slots, checked, located, symbols, max_symbols, (fills, rule) => {
    claim if succeeds { runs.was_judged(result, harmless, fills, rule) }

    runs.build_and_judge(harmless, fills, rule, build, text => read(text, tokenize, decode))
  })

  verdicts = report.of_checked(reports, checked, harmless.output.fill(plain_values))

  // What `search` claims of every slot's report then holds of those that are kept.
  prove every at, slot in named { verdicts.slots[at] == reports[slot] }
  prove every slot in 0..slots.size {
    if has_failed(reports, slot) { has_failed_if_named(verdicts.slots, named, slot) }
  }

  prove faults_are_blamed(reports) and only_bystanders_are_spared(reports)
  verdicts
}

// Returns whether each slot is to get a verdict.
fn checked_slots(slots: [Slot], only: [Text]?) -> List<Bool> fails Problem {
  claim if succeeds { result == named_by(only, slots) }

  names = only else return List.filled(slots.size, true)
  if names.is_empty() { fail :no_slots_named }
  for name in names {
    if not slots.any(slot => slot.name == name) { fail :unknown_slot(name) }
  }

  slots.map(slot => names.has(slot.name))
}

fn plain_values_of(slots: [Slot]) -> List<Text> fails Problem {
  if slots.is_empty() { fail :no_slots }

  // The letters are ones that no notation treats specially, and that templates seldom put together.
  values = List.filled_by(slots.size, at => slots[at].plain else "zq{at}x")
  for at, slot in slots {
    if slots[..at].any(other => other.name == slot.name) { fail :repeated_slot(slot.name) }

    // The output wouldn't show which of two such slots is where.
    if values[at].is_empty() or values.count(other => other.contains(values[at])) > 1 {
      fail :unusable_plain_value(slot.name)
    }
  }

  values
}

fn read(
  text: Str,
  tokenize: fn(Str) -> List<Token>?,
  decode: fn(Token) -> Text?,
) -> List<Decoded>? {
  tokens = try tokenize(text)
  var decoded = List<Decoded>()
  decoded.reserve(tokens.size)
  for token in take tokens {
    value = decode(token)
    decoded.push(Decoded { token, value })
  }

  decoded
}

// The claims are written in terms of this definition, which is never compiled.

// Whether each slot is named. With no list, they all are.
spec fn named_by(only: [Text]?, slots: [Slot]) -> [Bool] {
  slots.map(slot => if only is some(names) {
    any name in names { name == slot.name }
  } else {
    true
  })
}
