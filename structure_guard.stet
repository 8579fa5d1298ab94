// Checks that values placed into generated markup, queries or delimited text stay data, by
// comparing the tokens of a builder's output under awkward values with those of a harmless run.

pub module

import ./baseline { Baseline, Decoded, Leftover }
import ./claims/blame {
  deserves_blame, faults_are_blamed, has_failed_if_named, lists_the_faults,
  only_bystanders_and_unnamed_are_spared,
}
import ./claims/coverage { is_left_out }
import ./claims/examples { are_distinct, is_confirmed_refusal, was_rerun }
import ./claims/required { refused_a_required_value, was_carried }
import ./faults
import ./inputs
import ./misreads
import ./patterns { has_in_order }
import ./probes
import ./problems
import ./report
import ./runs { LocatingFault, run }
import ./search

pub type Slot = inputs.Slot
pub type Token = baseline.Token
pub type Report = report.Report
pub type SlotReport = report.SlotReport
pub type UncheckedSlot = report.UncheckedSlot
pub type Example = report.Example
pub type Fill = probes.Fill
pub type FaultKind = faults.FaultKind
pub type Symptom = faults.Symptom
pub type Problem = problems.Problem
pub type Failed = report.Failed

// What a builder fails with to say that it won't write the values that it was given.
pub type Refused = runs.Refused

// With fewer than two, no pair of symbols would be tried.
pub type MaxSymbols = Int where it >= 2

// Tries combinations of up to `max_symbols` symbols in each slot, and divided across each two slots
// that are neighbors in the output. A slot also gets its required values, and those of its length.
//
// - `build` is given a value for each slot, in the order of `slots`. It may fail with `Refused`,
//   which is only a fault for a required value. Any other failure ends the check, and is passed on.
// - `tokenize` returns none for a text that's malformed.
// - `decode` returns what a token of data stands for, and none for syntax or for malformed data.
// - `only` names the slots to give verdicts on, if that isn't all of them. The others are still
//   located, and get values beside a neighbor that's named.
pub fn check<E>(
  slots: [Slot],
  symbols: [Text],
  build: fn([Text]) -> Text fails Refused | E,
  tokenize: fn(Str) -> List<Token>?,
  decode: fn(Token) -> Text?,
  max_symbols: MaxSymbols = 3,
  only: [Text]? = none,
) -> Report fails Problem | E {
  spec is_named = named_by(only, slots)
  spec named = report.positions(is_named, true)
  spec unnamed = report.positions(is_named, false)

  // A list has at least one name, and none that isn't a slot's.
  claim if succeeds and only is some(names) {
    names.size > 0 and every name in names {
      any slot in slots { slot.name == name }
    }
  }

  // There's a verdict for each named slot and no other, in order and under its name.
  claim if succeeds {
    result.slots.size == named.size
      and every at, slot in named { result.slots[at].name == slots[slot].name }
  }

  // The others are listed as not checked.
  claim if succeeds {
    result.unchecked.size == unnamed.size and every at, slot in unnamed {
      result.unchecked[at].name == slots[slot].name and result.unchecked[at].position == slot
    }
  }

  // Every combination is tried in every named slot, and every two symbols, and every symbol cut in
  // two, across every two neighboring places unless neither is named, even if both are one slot's.
  claim if succeeds {
    every slot in named { coverage.had_every_combination(slot, symbols, max_symbols) }
  }

  claim if succeeds {
    last harmless_run returned made
      and coverage.symbols_met_in(made.places_in_output(), is_named, symbols)
  }

  // So they are across two that only have skipped places between them.
  claim if succeeds {
    last harmless_run returned made
      and coverage.symbols_met_in(made.places_in_tokens(), is_named, symbols)
  }

  // Every symbol is tried at every position within a named slot's length.
  claim if succeeds { coverage.had_every_length(slots, is_named, symbols) }

  // Every faulty run fails a slot that it tried a value in, even if that was only to locate the
  // slot, unless that slot isn't named. So in a pass, each had a value in one that isn't.
  claim if succeeds {
    every run(fills: tried) returned outcome {
      outcome is not :faulty(_)
        or any fill in tried { has_failed_if_named(result.slots, named, fill.slot) }
    }
  }

  claim if succeeds and result.passed() {
    every run(fills: tried) returned outcome {
      outcome is not :faulty(_) or any fill in tried { is_left_out(is_named, fill.slot) }
    }
  }

  // It fails each named slot of a pair, unless one of the values has a fault alone.
  claim if succeeds { only_bystanders_and_unnamed_are_spared(result.slots, named) }

  // No slot fails without a faulty run or a required value that was refused, or for a fault that
  // its neighbor has alone.
  claim if succeeds {
    every at, slot in named {
      result.slots[at].passed()
        or deserves_blame(slot)
        or refused_a_required_value(slot, slots[slot])
    }
  }

  // A slot only passes if each of its required values was accepted, and came back exactly.
  claim if succeeds {
    every at, slot in named {
      if result.slots[at].passed() {
        every value in slots[slot].required { was_carried(Fill { slot, value }) }
      }
    }
  }

  // A slot fails exactly if it has an example, and each of its examples tries a value in it.
  claim if succeeds {
    every at, slot in result.slots {
      slot.passed() == slot.examples.is_empty()
        and every example in slot.examples { probes.involves(example.fills, named[at]) }
    }
  }

  // Every example is what was seen when its values were run again.
  claim if succeeds {
    every at, slot in named {
      every example in result.slots[at].examples {
        was_rerun(example) or is_confirmed_refusal(example, slot, slots[slot])
      }
    }
  }

  // No slot has two examples of one kind that give the builder the same values.
  claim if succeeds {
    last harmless_run returned made
      and every slot in result.slots { are_distinct(slot.examples, made.plain_values) }
  }

  // The baseline still held when all the other runs were over.
  claim if succeeds {
    last run(fills: tried) returned :intact(_) and tried.is_empty()
  }

  if symbols.is_empty() { fail Problem.no_symbols }
  if symbols.has("") { fail Problem.empty_symbol }
  plain_values = plain_values_of(slots)
  for slot in slots {
    if slot.length is some(length) and not (1 <= length <= inputs.max_length) {
      fail Problem.length_out_of_range(slot.name)
    }
  }

  checked = checked_slots(slots, only)
  var locating_faults = List<LocatingFault>()
  harmless = harmless_run(
    slots,
    plain_values,
    symbols,
    edit locating_faults,
    build,
    text => read(text, tokenize, decode),
  )
  blank =
    List.filled_by(slots.size, at => SlotReport { name: slots[at].name, plain: plain_values[at] })
  var refusals = Set<Fill>()
  var found = search.search(
    blank,
    slots,
    checked,
    harmless,
    symbols,
    max_symbols,
    locating_faults,
    edit refusals,
    build,
    text => read(text, tokenize, decode),
  )

  search.add_refusals(
    edit found,
    slots,
    refusals,
    harmless,
    build,
    text => read(text, tokenize, decode),
  )

  // A clock may have ticked since, or the builder may have begun to refuse everything.
  repeat_harmless_run(harmless, build, text => read(text, tokenize, decode))

  // These hold of all the slots, and so of those that the report keeps.
  prove faults_are_blamed(found)
  prove every at, slot in found {
    slot.passed() == slot.examples.is_empty()
      and every example in slot.examples { probes.involves(example.fills, at) }
  }

  prove every at, slot in found {
    every example in slot.examples {
      was_rerun(example) or is_confirmed_refusal(example, at, slots[at])
    }
  }

  var verdicts = report.of_checked(found, checked, harmless.output.fill(plain_values))
  prove every at, slot in verdicts.slots {
    slot.passed() == slot.examples.is_empty()
      and every example in slot.examples { probes.involves(example.fills, named[at]) }
  }

  prove every at, slot in named {
    every example in verdicts.slots[at].examples {
      was_rerun(example) or is_confirmed_refusal(example, slot, slots[slot])
    }
  }

  // This comes last, so that a repeat has still taken its room in the limit for its order.
  report.drop_repeats(edit verdicts.slots, harmless.plain_values)
  verdicts
}

// Returns whether each slot is to get a verdict.
fn checked_slots(slots: [Slot], only: [Text]?) -> List<Bool> fails Problem {
  claim if succeeds { result == named_by(only, slots) }

  names = only else return List.filled(slots.size, true)
  if names.is_empty() { fail :no_slots_named }
  for name in names {
    if not slots.any(slot => slot.name == name) { fail :unknown_slot(name) }
  }

  slots.map(slot => names.has(slot.name))
}

fn plain_values_of(slots: [Slot]) -> List<Text> fails Problem {
  if slots.is_empty() { fail :no_slots }

  // The letters are ones that no notation treats specially, and that templates seldom put together.
  values = List.filled_by(slots.size, at => slots[at].plain else "zq{at}x")
  for at, slot in slots {
    if slots[..at].any(other => other.name == slot.name) { fail :repeated_slot(slot.name) }

    // The output wouldn't show which of two such slots is where.
    if values[at].is_empty() or values.count(other => other.contains(values[at])) > 1 {
      fail :unusable_plain_value(slot.name)
    }
  }

  values
}

fn harmless_run<E>(
  slots: [Slot],
  plain_values: [Text],
  symbols: [Text],
  edit faulty: List<LocatingFault>,
  build: fn([Text]) -> Text fails Refused | E,
  read_text: fn(Str) -> List<Decoded>?,
) -> Baseline fails Problem | E {
  claim if succeeds { lists_the_faults(faulty, old faulty) }

  output = build(plain_values) catch Refused(_) { fail Problem.plain_values_refused }
  tokens = read_text(output) else fail Problem.plain_output_unreadable(output)
  harmless = Baseline(plain_values, output, tokens)
  found = harmless.places_in_tokens()

  // Where plain values overlap, as 2020 does itself in 202020, there's no telling which is the
  // slot.
  for at, slot in slots {
    if occurrences(plain_values[at], tokens) > found.count(each => each == at) {
      fail Problem.unusable_plain_value(slot.name)
    }
  }

  var doubted = List<Text>()
  for at, slot in slots {
    if not found.has(at) { fail Problem.slot_not_found(slot.name) }
    plain = Fill { slot: at, value: plain_values[at] }
    var is_misread = misreads.find(plain.value, output, read_text) is not none
    match locate(harmless, at, symbols, edit faulty, edit is_misread, build, read_text) {
      :gone => {}
      :doubtful => doubted.push(slot.name)
      :kept => fail Problem.unusable_plain_value(slot.name)
    }

    // A misread plain value gets a run of its own, unless another has shown a missing escape.
    if is_misread
        and not faulty.any(each => each.fill.slot == at and each.fault.kind is :missing_escape) {
      _ = locating_run(harmless, plain, edit faulty, edit is_misread, build, read_text)
    }
  }

  // No other slot's places turned out to be wrong.
  if doubted.first() is some(name) { fail Problem.unusable_plain_value(name) }

  // Otherwise a timestamp or a counter in the output would be blamed on every slot.
  repeat_harmless_run(harmless, build, read_text)
  harmless
}

fn repeat_harmless_run<E>(
  harmless: Baseline,
  build: fn([Text]) -> Text fails Refused | E,
  read_text: fn(Str) -> List<Decoded>?,
) fails Problem | E {
  if run(harmless, [], :exact, build, read_text) is not :intact(_) { fail Problem.not_repeatable }
}

// Counts the places where a value begins in the tokens' data, even those that overlap.
fn occurrences(value: Str, tokens: [Decoded]) -> Int {
  var count = 0
  for token in tokens {
    text = token.value else continue
    for at in 0..text.size {
      if text.bytes[at..].starts_with(value) { count += 1 }
    }
  }

  count
}

// A plain value such as "1" may be in the template's own text too, where it would be taken for the
// slot. If so, it's still there when the slot is given another value. One of the same form comes
// first, since the builder is unlikely to refuse it or cut it short.
fn locate<E>(
  harmless: Baseline,
  slot: Size,
  symbols: [Text],
  edit faulty: List<LocatingFault>,
  edit is_misread: Bool,
  build: fn([Text]) -> Text fails Refused | E,
  read_text: fn(Str) -> List<Decoded>?,
) -> Leftover fails E {
  claim if succeeds { lists_the_faults(faulty, old faulty) }

  plain = harmless.plain_values[slot]
  if probes.similar(plain) is some(value) {
    fill = Fill { slot, value }
    if locating_run(harmless, fill, edit faulty, edit is_misread, build, read_text)
        is some(tokens) {
      return leftover_in(tokens, harmless, fill)
    }
  }

  // A faulty builder might turn any one of the others into the plain value, so they have to agree.
  var answers = List<Leftover>()
  doubled = Fill { slot, value: plain.repeat(2) }
  if locating_run(harmless, doubled, edit faulty, edit is_misread, build, read_text)
      is some(tokens) {
    answers.push(if is_left_single(harmless, slot, tokens) { :kept } else { :gone })
  }

  for value in probes.combinations(symbols, 1) {
    if value.contains(plain) { continue }
    fill = Fill { slot, value }
    tokens =
      locating_run(harmless, fill, edit faulty, edit is_misread, build, read_text) else continue
    answers.push(leftover_in(tokens, harmless, fill))
  }

  answers.min_by(answer => Int(answer)) else :gone
}

// Returns the tokens of the output, or none if the builder refuses or writes something malformed.
// A fault is only added to `faulty` for now, since the check may yet end in an error.
// `is_misread` says that the slot's plain value is written as it is and read as something else.
// It's cleared if that's still so with another value in the slot, since the text is the template's.
fn locating_run<E>(
  harmless: Baseline,
  fill: Fill,
  edit faulty: List<LocatingFault>,
  edit is_misread: Bool,
  build: fn([Text]) -> Text fails Refused | E,
  read_text: fn(Str) -> List<Decoded>?,
) -> List<Decoded>? fails E {
  claim if succeeds { lists_the_faults(faulty, old faulty) }

  output: Text = match run(harmless, [fill], :locating(fill.slot), build, read_text) {
    :refused => return none
    :intact(written) => written
    :faulty(fault) => {
      faulty.push(LocatingFault { fill, fault })
      fault.output
    }
  }

  plain = harmless.plain_values[fill.slot]
  is_misread =
    is_misread and misreads.find(plain, output, read_text, apart_from: fill.value) is none
  read_text(output)
}

// Whether the slot's plain value is still where it was, in the data of a run with `fill`. Elsewhere
// it may be worked out from the value, as page 4712 links back to 4711.
fn leftover_in(tokens: [Decoded], harmless: Baseline, fill: Fill) -> Leftover {
  // There's no telling where it was if the tokens have moved.
  plain = harmless.plain_values[fill.slot]
  if tokens.size != harmless.tokens.size {
    return if occurrences(plain, tokens) > 0 { :kept } else { :gone }
  }

  values = probes.filled(harmless.plain_values, [fill])
  answers = List.filled_by(tokens.size, at => {
    harmless.tokens[at].leftover(tokens[at], fill.slot, harmless.plain_values, values)
  })

  answers.max_by(answer => Int(answer)) else :gone
}

// Doubling the value doubles only the places that are the slot. They're found from the tokens
// alone.
fn is_left_single(harmless: Baseline, slot: Size, doubled: [Decoded]) -> Bool {
  (order, plain_values) = (harmless.places_in_tokens(), harmless.plain_values)
  data = doubled.filter_map(token => token.value)
  texts = data.map(text => text[..])
  before = order.count(each => each == slot)
  after = texts.sum(text => text.count(plain_values[slot]))
  if after < 2 * before { return after >= before }

  // There are enough copies, unless some are made with a part of another slot's value.
  twice = order.flat_map(each => List.filled(if each == slot { 2 } else { 1 }, each))
  has_in_order(texts, order.filter(each => each != slot), plain_values)
    and not has_in_order(texts, twice, plain_values)
}

fn read(
  text: Str,
  tokenize: fn(Str) -> List<Token>?,
  decode: fn(Token) -> Text?,
) -> List<Decoded>? {
  tokens = try tokenize(text)
  var decoded = List<Decoded>()
  decoded.reserve(tokens.size)
  for token in take tokens {
    value = decode(token)
    decoded.push(Decoded { token, value })
  }

  decoded
}

// The claims are written in terms of this definition, which is never compiled.

// Whether each slot is named. With no list, they all are.
spec fn named_by(only: [Text]?, slots: [Slot]) -> [Bool] {
  slots.map(slot => if only is some(names) {
    any name in names { name == slot.name }
  } else {
    true
  })
}
