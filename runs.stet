// Calls the builder once, with some values to try and plain ones in the other slots, and judges
// what it does.

import ./baseline { Baseline, Decoded, Rule }
import ./faults { Fault }
import ./probes { Fill }

pub data Refused {}

// An intact run holds what the builder wrote.
pub type Outcome = intact(Text) | refused | faulty(Fault)

// Returns what the builder wrote, or none if it refused.
pub fn Outcome.output(self) -> Str? {
  match self {
    :intact(written) => written[..]
    :refused => none
    :faulty(fault) => fault.output[..]
  }
}

// `read` tokenizes and decodes a text.
pub fn build_and_judge<E>(
  harmless: Baseline,
  fills: [Fill],
  rule: Rule,
  build: fn([Text]) -> Text fails Refused | E,
  read: fn(Str) -> List<Decoded>?,
) -> Outcome fails E {
  // Only `Refused` counts as a refusal, and only an unchanged output as intact.
  spec given = probes.filled(harmless.plain_values, fills)

  claim (succeeds and result is :refused) == (build(given) fails Refused(_))
  claim if build(given) returns written {
    succeeds
      and (result is :intact(_))
        == (read(written) is some(tokens)
          and harmless.is_unchanged(tokens, given, rule)
          and not faults.found_a_bare_copy())
  } else {
    fails or result is :refused
  }

  // The strict rule leaves no room for a bare copy, so none is looked for.
  claim if rule is :exact { not faults.found_a_bare_copy() }

  // The outcome holds what the builder wrote.
  claim if succeeds and result is :intact(kept) { build(given) returns written and kept == written }
  claim if succeeds and result is :faulty(fault) {
    build(given) returns written and fault.output == written
  }

  values = probes.filled(harmless.plain_values, fills)
  output = build(values) catch Refused(_) { return :refused }
  if faults.find_fault(harmless, values, output, read, rule) is some(fault) {
    :faulty(fault)
  } else {
    :intact(output)
  }
}

// Stands for `build_and_judge` with a check's baseline, builder and reader, so that the code which
// decides what to try needs none of those. It's a closure, and so can't be kept in a field.
pub type Runner<E> = fn([Fill], Rule) -> Outcome fails E

// Every run goes through here. A claim can speak of this function's calls, but not of a closure's.
pub fn run<E>(fills: [Fill], rule: Rule, runner: Runner<E>) -> Outcome fails E {
  claim if runner(fills, rule) returns outcome { succeeds and result == outcome } else { fails }

  runner(fills, rule)
}

// The run that confirms an example. It has its own name so that a claim can speak of its calls.
pub fn run_again<E>(fills: [Fill], rule: Rule, runner: Runner<E>) -> Outcome fails E {
  claim every run(fills: tried) returned _ { tried == fills }
  claim if succeeds {
    last run(fills: tried, rule: applied) returned outcome
      and applied == rule
      and tried == fills
      and outcome == result
  }

  run(fills, rule, runner)
}

// The claims are written in terms of this definition, which is never compiled.

// What each Runner claims: its outcome is that of just the run that it was asked for.
pub spec fn was_judged(outcome: Outcome, baseline: Baseline, fills: [Fill], rule: Rule) -> Bool {
  last build_and_judge(harmless: used, fills: tried, rule: applied) returned judged
    and used == baseline
    and tried == fills
    and applied == rule
    and judged == outcome
}
