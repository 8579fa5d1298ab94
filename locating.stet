// Makes the harmless run, and locates each slot in it. A plain value such as "1" may be in the
// template's own text too, where it would be taken for the slot. If so, it's left over when the
// slot is given another value.

import ./baseline { Baseline, Decoded, Expected }
import ./claims/blame { lists_the_faults, was_faulty_alone }
import ./faults { Fault }
import ./inputs { Slot }
import ./misreads
import ./patterns { Pattern }
import ./probes { Fill }
import ./problems { Problem }
import ./runs { Outcome, Refused, run }

// A faulty run that located a slot.
pub data LocatingFault { fill: Fill, fault: Fault }

// The faults are only listed for now, since the check may yet end in an error.
pub data Located { harmless: Baseline, faults: List<LocatingFault> }

// `read` tokenizes and decodes a text.
pub fn locate_slots<E>(
  slots: [Slot],
  plain_values: [Text],
  symbols: [Text],
  build: fn([Text]) -> Text fails Refused | E,
  read: fn(Str) -> List<Decoded>?,
) -> Located fails Problem | E {
  claim if succeeds { lists_the_faults(result.faults) }

  output = build(plain_values) catch Refused(_) { fail Problem.plain_values_refused }
  tokens = read(output) else fail Problem.plain_output_unreadable(output)
  harmless = Baseline(plain_values, output, tokens)
  places = harmless.places_in_tokens()

  // Where plain values overlap, as 2020 does itself in 202020, there's no telling which is the
  // slot.
  for at, slot in slots {
    if occurrences(plain_values[at], tokens) > places.count(each => each == at) {
      fail Problem.unusable_plain_value(slot.name)
    }
  }

  var found = List<LocatingFault>(), doubted = List<Text>()
  for at, slot in slots {
    invariant lists_the_faults(found)

    if not places.has(at) { fail Problem.slot_not_found(slot.name) }
    var trials = try_other_values(harmless, at, symbols, build, read)
    match agreed_leftover(trials.filter_map(trial => trial.leftover)) {
      :gone => {}
      :doubtful => doubted.push(slot.name)
      :kept => fail Problem.unusable_plain_value(slot.name)
    }

    // A misread plain value gets a run of its own, unless another has shown a missing escape.
    plain = Fill { slot: at, value: plain_values[at] }
    if not trials.any(trial => trial.lacks_an_escape())
        and is_misread(plain.value, output, trials, read) {
      outcome = locating_run(harmless, plain, build, read)
      trials.push(Trial { fill: plain, outcome, leftover: none })
    }

    found.append(faults_of(trials))
  }

  // No other slot's places turned out to be wrong.
  if doubted.first() is some(name) { fail Problem.unusable_plain_value(name) }
  Located { harmless, faults: found }
}

// Counts the places where a value begins in the tokens' data, even those that overlap.
fn occurrences(value: Str, tokens: [Decoded]) -> Int {
  var count = 0
  for token in tokens {
    text = token.value else continue
    for at in 0..text.size {
      if text.bytes[at..].starts_with(value) { count += 1 }
    }
  }

  count
}

// The runs that locate one slot

// One such run. It has no `leftover` if it can't tell, as when it's refused or malformed.
data Trial { fill: Fill, outcome: Outcome, leftover: Leftover? }

// A value like the plain one comes first, since the builder is unlikely to refuse it or cut it
// short. The others are only tried if that can't tell.
fn try_other_values<E>(
  harmless: Baseline,
  slot: Size,
  symbols: [Text],
  build: fn([Text]) -> Text fails Refused | E,
  read: fn(Str) -> List<Decoded>?,
) -> List<Trial> fails E {
  claim if succeeds { are_the_runs(result) }

  plain = harmless.plain_values[slot]
  var trials = List<Trial>()
  if similar(plain) is some(value) {
    trials.push(try_value(harmless, Fill { slot, value }, build, read))
    if trials[0].leftover is not none { return trials }
  }

  trials.push(try_value(harmless, Fill { slot, value: plain.repeat(2) }, build, read))
  for value in probes.combinations(symbols, 1) {
    if value.contains(plain) { continue }
    trials.push(try_value(harmless, Fill { slot, value }, build, read))
  }

  trials
}

// Returns another harmless value like `plain`, with its last letter or digit changed by one.
fn similar(plain: Str) -> Text? {
  at = try plain.bytes.find_last_where(byte => byte.is_letter() or byte.is_digit())
  next = if plain[at] is '9' | 'z' | 'Z' { plain[at] - 1 } else { plain[at] + 1 }
  "{plain[..at]}{Char(next)}{plain[at + 1..]}"
}

fn try_value<E>(
  harmless: Baseline,
  fill: Fill,
  build: fn([Text]) -> Text fails Refused | E,
  read: fn(Str) -> List<Decoded>?,
) -> Trial fails E {
  outcome = locating_run(harmless, fill, build, read)
  tokens = if outcome.output() is some(output) { read(output) } else { none }
  Trial { fill, outcome, leftover: tokens.map(each => leftover_in(each, harmless, fill)) }
}

fn locating_run<E>(
  harmless: Baseline,
  fill: Fill,
  build: fn([Text]) -> Text fails Refused | E,
  read: fn(Str) -> List<Decoded>?,
) -> Outcome fails E {
  run([fill], :locating(fill.slot), (fills, rule) => {
    claim if succeeds { runs.was_judged(result, harmless, fills, rule) }

    runs.build_and_judge(harmless, fills, rule, build, read)
  })
}

fn Trial.lacks_an_escape(self) -> Bool {
  @outcome is :faulty(fault) and fault.kind is :missing_escape
}

fn faults_of(trials: [Trial]) -> List<LocatingFault> {
  trials.filter_map(trial => {
    :faulty(fault) = trial.outcome else return none
    LocatingFault { fill: trial.fill, fault }
  })
}

// Whether the harmless `output` has a slot's plain value as it is, and reads it as something else.
// If that's still so with another value in the slot, the text is the template's and doesn't count.
fn is_misread(plain: Str, output: Str, trials: [Trial], read: fn(Str) -> List<Decoded>?) -> Bool {
  misreads.find(plain, output, read) is not none and not trials.any(trial => {
    trial.outcome.output() is some(other)
      and misreads.find(plain, other, read, apart_from: trial.fill.value) is not none
  })
}

// What's left of the plain value

// Whether a slot's plain value is still in its place once the slot has another. It's doubtful if
// the answer rests on the places of other slots, which may be wrong themselves.
type Leftover = gone | doubtful | kept

// A faulty builder might turn any one value into the plain one, so a slot's runs have to agree that
// it's kept. If no run could tell, nothing shows a mistake.
fn agreed_leftover(of_runs: [Leftover]) -> Leftover {
  if of_runs.is_empty() or of_runs.has(:gone) { return :gone }
  if of_runs.has(:doubtful) { :doubtful } else { :kept }
}

// The template's own copy may be in just one token, so it's enough that any of a run's has kept it.
fn any_leftover(of_tokens: [Leftover]) -> Leftover {
  if of_tokens.has(:kept) { return :kept }
  if of_tokens.has(:doubtful) { :doubtful } else { :gone }
}

// Whether the slot's plain value is still where it was, in the data of a run with `fill`. Elsewhere
// it may be worked out from the value, as page 4712 links back to 4711.
fn leftover_in(tokens: [Decoded], harmless: Baseline, fill: Fill) -> Leftover {
  plain = harmless.plain_values[fill.slot]
  if fill.value == plain.repeat(2) { return leftover_when_doubled(tokens, harmless, fill.slot) }

  // There's no telling where it was if the tokens have moved.
  if tokens.size != harmless.tokens.size {
    return if occurrences(plain, tokens) > 0 { :kept } else { :gone }
  }

  values = probes.filled(harmless.plain_values, [fill])
  any_leftover(List.filled_by(tokens.size, at => {
    leftover_in_token(harmless.tokens[at], tokens[at], fill.slot, harmless.plain_values, values)
  }))
}

// Doubling the value doubles only the places that are the slot, so one that stays single is the
// template's. The copies in the data are held against the baseline's places, and their order.
fn leftover_when_doubled(tokens: [Decoded], harmless: Baseline, slot: Size) -> Leftover {
  (order, plain_values) = (harmless.places_in_tokens(), harmless.plain_values)
  data = tokens.filter_map(token => token.value)
  texts = data.map(text => text[..])
  before = order.count(each => each == slot)
  after = texts.sum(text => text.count(plain_values[slot]))

  // With fewer copies than before, the builder has lost some, and that's a fault of its own.
  if after < before { return :gone }
  if after < 2 * before { return :kept }

  // There are enough copies, unless some are made with a part of another slot's value.
  twice = order.flat_map(each => List.filled(if each == slot { 2 } else { 1 }, each))
  has_the_others = has_in_order(texts, order.filter(each => each != slot), plain_values)
  if has_the_others and not has_in_order(texts, twice, plain_values) { :kept } else { :gone }
}

// Whether `found` still has the slot's plain value in one of the `expected` token's holes, in a run
// where the slot has another of the `values`.
fn leftover_in_token(
  expected: Expected,
  found: Decoded,
  slot: Size,
  plain_values: [Text],
  values: [Text],
) -> Leftover {
  plain = plain_values[slot]
  pattern = expected.value else return :gone
  data = found.value else return :gone
  order = pattern.slots()
  if not order.has(slot) or not data.contains(plain) { return :gone }
  if expected.is_met(found, values, :exact) { return :gone }
  if not expected.is_met(found, values, :locating(slot)) { return :kept }

  // There's a copy of the new value for each hole, but some of those may be other data.
  if has_in_a_hole(pattern, slot, plain, data, values) { return :kept }

  // Another slot's value may be one of them, or a part of one, in the harmless run or just in this.
  borrowed = copies_from_others(pattern, slot, values[slot], plain_values)
  is_short = data.count(values[slot]) - borrowed < order.count(each => each == slot)
  if is_short or not has_in_order([data], order, values) { :doubtful } else { :gone }
}

// Whether `text` has a copy of `plain` with one of the same margins as a hole of the slot. A copy
// may overlap anything, but for a value that another slot's hole can't do without.
fn has_in_a_hole(pattern: Pattern, slot: Size, plain: Str, text: Str, values: [Text]) -> Bool {
  holes = margins(pattern, slot, values)
  others = pattern.slots().filter(each => each != slot)
  around = width_of(text) - width_of(plain)
  var before = 0
  for at, byte in text.bytes {
    if text.bytes[at..].starts_with(plain)
        and holes.any(hole => hole.0 == before or hole.1 == around - before)
        and has_in_order([text[..at], text[at + plain.size..]], others, values) {
      return true
    }

    before += width_of([byte])
  }

  false
}

// Returns how many bytes are before and after each of a slot's holes, once they're all filled.
// Digits aren't counted, so that a hole doesn't move when a number beside it gets longer.
fn margins(pattern: Pattern, slot: Size, values: [Text]) -> List<(Int, Int)> {
  widths = pattern.pieces.map(piece => width_of(Pattern { pieces: [piece] }.fill(values)))
  var margins = List<(Int, Int)>(), before = 0, after = widths.sum()
  for at, piece in pattern.pieces {
    after -= widths[at]
    if piece == :slot(slot) { margins.push((before, after)) }
    before += widths[at]
  }

  margins
}

fn width_of(bytes: [u8]) -> Int { bytes.count(byte => not byte.is_digit()) }

// Returns how many copies of `value` the filled pattern owes to the holes of slots but `slot`.
fn copies_from_others(pattern: Pattern, slot: Size, value: Str, values: [Text]) -> Int {
  stretches = pattern.pieces.split_where(piece => piece is :slot(other) and other != slot)
  pattern.fill(values).count(value)
    - stretches.sum(pieces => Pattern { pieces }.fill(values).count(value))
}

// Whether the `texts` have the value of each of `slots`, in that order and without overlapping.
fn has_in_order(texts: [Str], slots: [Size], values: [Text]) -> Bool {
  var found = 0
  for text in texts {
    var rest = text
    while slots.get(found) is some(slot) {
      rest = rest.cut_text(values[slot]).1 else break
      found += 1
    }
  }

  found == slots.size
}

// The claims are written in terms of this definition, which is never compiled.

// Each faulty run is among the `trials`, and each of those that's faulty was a run.
spec fn are_the_runs(trials: [Trial]) -> Bool {
  (every trial in trials {
    trial.outcome is not :faulty(_) or was_faulty_alone(trial.fill)
  })
    and every run(fills: tried) returned outcome {
      outcome is not :faulty(_)
        or any trial in trials { tried == [trial.fill] and trial.outcome is :faulty(_) }
    }
}
