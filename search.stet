// Tries the awkward and required values in each slot and across its neighbors, and records each run
// in the reports of the slots that it's about. Choosing and shortening an example, and listing a
// refused value, each have a module of their own.

import ./baseline { Rule }
import ./choosing { Chooser }
import ./claims/blame {
  deserves_blame, faults_are_blamed, follows_the_runs, follows_the_runs_and_earlier_faults,
  has_failed, only_bystanders_are_spared, runs_are_within, was_faulty_alone, was_sound_alone,
}
import ./claims/coverage { is_left_out, was_tried }
import ./claims/examples {
  all_show_their_verdicts, are_distinct, has_confirmed_examples, new_examples_were_rerun, was_rerun,
}
import ./claims/required { are_settled, is_settled, refused_a_required_value }
import ./inputs { Slot }
import ./locating { Located, LocatingFault }
import ./probes { Fill, involves }
import ./problems { Problem }
import ./refusals { add_refusals }
import ./report { Example, SlotReport, has_same_names }
import ./runs { Outcome, Runner, run }
import ./shorten { short_example }

type Search { symbols: [Text], chooser: Chooser, reports: List<SlotReport> }
  claim shows_its_faults(@reports)

// Makes the runs that come after the slots are located, and returns a report for every slot. One
// that isn't `checked` is only tried beside one that is, so its report is incomplete.
pub fn search<E>(
  slots: [Slot],
  checked: [Bool],
  located: Located,
  symbols: [Text],
  max_symbols: Int,
  runner: Runner<E>,
) -> List<SlotReport> fails Problem | E {
  require not symbols.is_empty() and not symbols.has("") and max_symbols >= 2
  require checked.size == slots.size
  claim if succeeds {
    result.size == slots.size and every at, slot in slots { result[at].name == slot.name }
  }

  // What was tried
  claim if succeeds {
    every slot in 0..slots.size {
      not checked[slot] or coverage.had_every_combination(slot, symbols, max_symbols)
    }
  }

  claim if succeeds { coverage.had_every_length(slots, checked, symbols) }
  claim if succeeds {
    coverage.symbols_met_in(located.harmless.places_in_tokens(), checked, symbols)
  }

  claim if succeeds {
    coverage.symbols_met_in(located.harmless.places_in_output(), checked, symbols)
  }

  claim if succeeds {
    last run(fills: tried) returned :intact(_) and tried.is_empty()
  }

  // Who passes and who fails
  claim if succeeds {
    faults_are_blamed(result)
      and only_bystanders_are_spared(result)
      and every each in located.faults { has_failed(result, each.fill.slot) }
  }

  claim if succeeds {
    every at, report in result {
      report.passed()
        or deserves_blame(at)
        or refused_a_required_value(at, slots[at])
        or any each in located.faults { each.fill.slot == at }
    }
  }

  claim if succeeds { are_settled(slots, checked, result, Set<Fill>()) }

  // The examples
  claim if succeeds { all_show_their_verdicts(result) }

  claim if succeeds {
    every at, report in result { has_confirmed_examples(report, at, slots[at]) }
  }

  claim if succeeds {
    every report in result { are_distinct(report.examples, located.harmless.plain_values) }
  }

  // Otherwise a timestamp or a counter in the output would be blamed on every slot.
  repeat_harmless_run(runner)

  harmless = located.harmless
  combinations = probes.combinations(symbols, max_symbols)
  (in_tokens, in_output) = (harmless.places_in_tokens(), harmless.places_in_output())
  neighbors = probes.neighbors(in_tokens, in_output)
  var state = Search(slots, harmless.plain_values, symbols, combinations), refused = Set<Fill>()
  proof probes.has_short_ones(symbols, max_symbols, combinations)
  state.try_slots(slots, checked, combinations, neighbors, edit refused, runner)
  state.try_all_neighbors(checked, combinations, neighbors, runner)

  // Between them, those two have covered the neighbors of one slot and of two.
  prove every pair in neighbors { coverage.symbols_met(pair.0, pair.1, checked, symbols) }
  prove coverage.symbols_met_in(in_tokens, checked, symbols) by {
    prove every at in 1..in_tokens.size { neighbors.has((in_tokens[at - 1], in_tokens[at])) }
  }

  prove coverage.symbols_met_in(in_output, checked, symbols) by {
    prove every at in 1..in_output.size { neighbors.has((in_output[at - 1], in_output[at])) }
  }

  // These come after the others, so that their examples don't take the room of a symbol's.
  state.record_locating_faults(located.faults, runner)
  var reports = state.reports

  // The steps around `add_refusals` carry what holds of the runs so far past its own.
  prove are_settled(slots, checked, reports, refused)
  prove faults_are_blamed(reports) and only_bystanders_are_spared(reports)
  prove every report in reports {
    every example in report.examples { was_rerun(example) }
  }

  add_refusals(edit reports, slots, refused, runner)
  prove faults_are_blamed(reports) and only_bystanders_are_spared(reports)
  prove every at, report in reports { has_confirmed_examples(report, at, slots[at]) }
  choosing.drop_repeats(edit reports, harmless.plain_values)

  // A clock may have ticked since, or the builder may have begun to refuse everything.
  repeat_harmless_run(runner)
  reports
}

fn repeat_harmless_run<E>(runner: Runner<E>) fails Problem | E {
  claim if succeeds {
    last run(fills: tried) returned :intact(_) and tried.is_empty()
  }

  claim if succeeds {
    every run returned outcome { outcome is :intact(_) }
  }

  if run([], :exact, runner) is not :intact(_) { fail Problem.not_repeatable }
}

fn Search.new(
  slots: [Slot],
  plain_values: [Text],
  symbols: [Text],
  combinations: [Text],
) -> Search {
  reports =
    List.filled_by(slots.size, at => SlotReport { name: slots[at].name, plain: plain_values[at] })
  Search { symbols, chooser: Chooser(plain_values, symbols, combinations), reports }
}

fn Search.try_slots<E>(
  edit self,
  slots: [Slot],
  checked: [Bool],
  combinations: [Text],
  neighbors: [(Size, Size)],
  edit refused: Set<Fill>,
  runner: Runner<E>,
) fails Problem | E {
  proved require probes.has_ones_and_twos(combinations, @symbols) and not @symbols.has("")
  proved require slots.size == @reports.size
  require neighbors.all(pair => pair.0 < slots.size)
  claim if succeeds { follows_the_runs(@reports, old @reports) }
  claim if succeeds {
    every slot in 0..slots.size {
      is_left_out(checked, slot) or coverage.had_each(slot, combinations)
    }
  }

  claim if succeeds {
    coverage.had_every_length(slots, checked, @symbols)
      and are_settled(slots, checked, @reports, refused)
  }

  claim if succeeds {
    coverage.repeats_had_every_turn(neighbors, checked, @symbols)
  }

  for slot, each in slots {
    invariant follows_the_runs(@reports, old @reports)
    invariant every done in 0..slot {
      is_left_out(checked, done) or coverage.had_each(done, combinations)
    }

    invariant coverage.had_every_length(slots[..slot], checked, @symbols)
    invariant are_settled(slots[..slot], checked, @reports, refused)
    invariant every pair in neighbors {
      if pair.0 == pair.1 and pair.0 < slot and not is_left_out(checked, pair.0) {
        coverage.had_every_turn(pair.0, @symbols)
      }
    }

    if not checked[slot] { continue }
    follows_itself = neighbors.has((slot, slot))
    values = probes.slot_values(combinations, @symbols, @reports[slot].plain, follows_itself)
    proof probes.has_every_turn(@symbols, combinations, values)
    @try_slot(slot, each, values, edit refused, runner)
    prove if follows_itself { coverage.had_every_turn(slot, @symbols) }
  }
}

fn Search.try_slot<E>(
  edit self,
  slot: Size,
  described: Slot,
  values: [Text],
  edit refused: Set<Fill>,
  runner: Runner<E>,
) fails Problem | E {
  claim if succeeds { follows_the_runs(@reports, old @reports) }
  claim if succeeds {
    every value in values { was_tried([Fill { slot, value }]) }
  }

  claim if succeeds {
    coverage.had_every_position(slot, @symbols, described.length else 0)
  }

  claim if succeeds { refused.has_all(old refused) }
  claim if succeeds {
    every value in described.required { is_settled(Fill { slot, value }, @reports, refused) }
  }

  required = Set.of(described.required)
  var tried = Set.of(values)
  @try_values(slot, values, :exact, required, edit refused, runner)

  // The long values are made one length at a time, since together they take 16 MB for each symbol.
  for shorter in 0..(described.length else 0) {
    invariant follows_the_runs(@reports, old @reports) and refused.has_all(old refused)
    invariant coverage.had_every_position(slot, @symbols, shorter)
    invariant every value in tried { was_tried([Fill { slot, value }]) }
    invariant every value in tried {
      if required.has(value) { is_settled(Fill { slot, value }, @reports, refused) }
    }

    long = probes.values_of_length(shorter + 1, @symbols, @reports[slot].plain)
    unseen = long.filter(value => not tried.has(value))
    @try_values(slot, unseen, :exact, required, edit refused, runner)
    prove every value in long { was_tried([Fill { slot, value }]) }
    tried.extend(unseen.filter(value => required.has(value)))
  }

  // A required value that's awkward too has had its run, under the stricter rule.
  others = required.keys().filter(value => not tried.has(value))
  @try_values(slot, others, :required, required, edit refused, runner)

  // Every required value was in one of those two groups.
  prove every value in described.required {
    required.has(value) and (tried.has(value) or others.has(value))
  }

  prove every value in tried {
    if required.has(value) { is_settled(Fill { slot, value }, @reports, refused) }
  }
}

fn Search.try_values<E>(
  edit self,
  slot: Size,
  values: [Text],
  rule: Rule,
  required: Set<Text>,
  edit refused: Set<Fill>,
  runner: Runner<E>,
) fails Problem | E {
  require rule is :exact | :required
  claim if succeeds { follows_the_runs(@reports, old @reports) }
  claim if succeeds and rule is :exact {
    every value in values { was_tried([Fill { slot, value }]) }
  }

  claim if succeeds {
    every value in values {
      if required.has(value) { is_settled(Fill { slot, value }, @reports, refused) }
    }
  }

  claim refused.has_all(old refused)

  for value in values {
    invariant follows_the_runs(@reports, old @reports) and refused.has_all(old refused)

    fill = Fill { slot, value }
    outcome = run([fill], rule, runner)
    if outcome is :refused and required.has(value) {
      refused.add(fill)
    } else {
      @record([fill], rule, outcome, runner)
    }
  }
}

fn Search.try_all_neighbors<E>(
  edit self,
  checked: [Bool],
  combinations: [Text],
  neighbors: [(Size, Size)],
  runner: Runner<E>,
) fails Problem | E {
  proved require probes.has_ones_and_twos(combinations, @symbols) and not @symbols.has("")
  claim if succeeds { follows_the_runs(@reports, old @reports) }
  claim if succeeds {
    coverage.neighbors_had_every_pair(neighbors, checked, @symbols)
  }

  due = neighbors.filter(pair => pair.0 != pair.1 and (checked[pair.0] or checked[pair.1]))
  for done, (left, right) in due {
    invariant follows_the_runs(@reports, old @reports)
    invariant every pair in due[..done] { coverage.had_every_pair(pair.0, pair.1, @symbols) }
    invariant every pair in due[..done] { coverage.had_every_cut(pair.0, pair.1, @symbols) }

    pairs = probes.divided_values(combinations, @reports[left].plain, @reports[right].plain)
    proof probes.has_every_pair(@symbols, combinations, pairs)
    @try_neighbors(left, right, pairs, runner)
  }
}

fn Search.try_neighbors<E>(
  edit self,
  left: Size,
  right: Size,
  pairs: [(Text, Text)],
  runner: Runner<E>,
) fails Problem | E {
  claim if succeeds { follows_the_runs(@reports, old @reports) }
  claim if succeeds {
    every pair in pairs {
      was_tried([Fill { slot: left, value: pair.0 }, Fill { slot: right, value: pair.1 }])
    }
  }

  for (first, second) in pairs {
    @try_pair(Fill { slot: left, value: first }, Fill { slot: right, value: second }, runner)
  }
}

// A fault counts against both slots, unless a value shows one without its neighbor's help.
fn Search.try_pair<E>(edit self, left: Fill, right: Fill, runner: Runner<E>) fails Problem | E {
  claim if succeeds {
    follows_the_runs(@reports, old @reports) and was_tried([left, right])
  }

  fills = [left, right]
  outcome = run(fills, :exact, runner)
  if outcome is :faulty(_) {
    is_left_faulty = @fails_alone(left, runner)
    is_right_faulty = @fails_alone(right, runner)
    if is_left_faulty or is_right_faulty { return }
  }

  @record(fills, :exact, outcome, runner)
}

// Runs one value of a faulty pair by itself. That run is only recorded if it's faulty too.
fn Search.fails_alone<E>(edit self, fill: Fill, runner: Runner<E>) -> Bool fails Problem | E {
  claim if succeeds { follows_the_runs(@reports, old @reports) }
  claim if succeeds {
    if result {
      was_faulty_alone(fill) and has_failed(@reports, fill.slot)
    } else {
      was_sound_alone(fill)
    }
  }

  outcome = run([fill], :exact, runner)
  if outcome is not :faulty(_) { return false }
  @record([fill], :exact, outcome, runner)
  true
}

fn Search.record_locating_faults<E>(edit self, faults: [LocatingFault], runner: Runner<E>)
    fails Problem | E {
  claim if succeeds {
    follows_the_runs_and_earlier_faults(@reports, old @reports, faults)
  }

  for done, each in faults {
    invariant follows_the_runs_and_earlier_faults(@reports, old @reports, faults[..done])

    @record([each.fill], :locating(each.fill.slot), :faulty(each.fault), runner)
  }
}

fn Search.record<E>(edit self, fills: [Fill], rule: Rule, outcome: Outcome, runner: Runner<E>)
    fails Problem | E {
  require fills.size > 0
  claim has_same_names(@reports, old @reports)
  claim if succeeds { new_examples_were_rerun(@reports, old @reports) }
  claim if succeeds {
    runs_are_within(fills) and (outcome is :faulty(_) or run never called)
  }

  claim if succeeds {
    every fill in fills { fill.slot < @reports.size }
  }

  claim if succeeds {
    every at, report in @reports {
      is_blamed = outcome is :faulty(_) and fills.any(fill => fill.slot == at)
      report.passed() == ((old @reports)[at].passed() and not is_blamed)
    }
  }

  listed = @reports[fills[0].slot].examples
  example = if outcome is :faulty(fault) and @chooser.needs_example(listed, fills, fault.kind) {
    short_example(fills, rule, fault.kind, runner)
  } else {
    none
  }

  add_run(edit @reports, fills, outcome, example)
}

// Counts a run in each of its slots, and lists its example there if it has one.
fn add_run(edit reports: List<SlotReport>, fills: [Fill], outcome: Outcome, example: Example?) {
  claim has_run(reports, old reports, fills, outcome, example)
  claim every fill in fills { fill.slot < reports.size }

  for fill in fills {
    edit report = reports[fill.slot]
    match outcome {
      :intact(_) => report.intact += 1
      :refused => report.refused += 1
      :faulty(_) => report.faulty += 1
    }

    if example is some(short) { report.examples.push(short) }
  }
}

// The claims are written in terms of these definitions, which are never compiled.

// A slot fails exactly if it has an example. Each of its examples tries a value in it, and the
// other slot of a pair's example fails too.
spec fn shows_its_faults(reports: [SlotReport]) -> Bool {
  every at, report in reports {
    (report.faulty == 0) == (report.examples.size == 0) and every example in report.examples {
      involves(example.fills, at) and every fill in example.fills {
        fill.slot < reports.size and reports[fill.slot].faulty > 0
      }
    }
  }
}

// Whether `reports` is `before` with one more run, as far as verdicts and examples go.
spec fn has_run(
  reports: [SlotReport],
  before: [SlotReport],
  fills: [Fill],
  outcome: Outcome,
  example: Example?,
) -> Bool {
  reports.size == before.size and every at, report in reports {
    (report.faulty > 0)
        == (before[at].faulty > 0 or (outcome is :faulty(_) and involves(fills, at)))
      and (report.examples.size > 0)
        == (before[at].examples.size > 0 or (example is not none and involves(fills, at)))
      and every each in report.examples {
        before[at].examples.has(each) or (example == each and involves(fills, at))
      }
  }
}
