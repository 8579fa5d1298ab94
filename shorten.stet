// Makes an example from values that show a fault, by cutting what it can out of them.

import ./baseline { Rule }
import ./claims/blame { runs_are_within }
import ./claims/examples { was_rerun }
import ./faults { FaultKind }
import ./probes { Fill, has_same_slots }
import ./problems { Problem }
import ./report { Example }
import ./runs { Runner, run, run_again }

// Shortens values that showed a fault, and then runs them again. What's reported is that last run.
pub fn short_example<E>(fills: [Fill], rule: Rule, kind: FaultKind, runner: Runner<E>) -> Example
    fails Problem | E {
  require fills.size > 0
  claim runs_are_within(fills)
  claim if succeeds { was_rerun(result) }
  claim if succeeds { result.kind == kind and has_same_slots(result.fills, fills) }
  claim before run_again(fills: again, rule: applied) {
    last shorten returned shortest and again == shortest and applied == rule
  }

  claim if succeeds {
    last run_again(fills: again) returned :faulty(fault)
      and again == result.fills
      and fault.kind == kind
      and fault.output == result.output
      and fault.symptom == result.symptom
  }

  short = shorten(fills, shorter => shows(shorter, rule, kind, runner))
  :faulty(fault) = run_again(short, rule, runner) else fail Problem.not_repeatable
  if fault.kind != kind { fail Problem.not_repeatable }
  Example { kind, fills: short, output: fault.output, symptom: fault.symptom }
}

// A pair mustn't be shortened into one that has a fault in a single slot, and so blames the other.
fn shows<E>(fills: [Fill], rule: Rule, kind: FaultKind, runner: Runner<E>) -> Bool fails E {
  require fills.size > 0
  claim runs_are_within(fills)

  :faulty(fault) = run(fills, rule, runner) else return false
  fault.kind == kind
    and (fills.size == 1 or not fills.any(fill => run([fill], rule, runner) is :faulty(_)))
}

// Leaves out characters for as long as `is_still_faulty` agrees, until no one more can go. It never
// empties a value, since an empty one may be a different matter from the fault that was found.
fn shorten<E>(fills: [Fill], is_still_faulty: fn([Fill]) -> Bool fails E) -> List<Fill> fails E {
  claim if succeeds { has_same_slots(result, fills) }

  var shortest = copy fills
  loop {
    invariant has_same_slots(shortest, fills) and runs_are_within(fills)

    shortest = cut_once(shortest, is_still_faulty) else return shortest
  }
}

// Tries wide cuts first, since one of those saves many runs.
fn cut_once<E>(fills: [Fill], is_still_faulty: fn([Fill]) -> Bool fails E) -> List<Fill>? fails E {
  var tried = copy fills
  for at, fill in fills {
    invariant has_same_slots(tried, fills) and runs_are_within(fills)

    chars = fill.value.char_list()
    var width = chars.size
    while width > 1 {
      width = width.ceil_div(2)
      for start in 0..=chars.size - width {
        tried[at].value = without(chars, start, start + width)
        if is_still_faulty(tried) { return tried }
      }
    }

    tried[at] = fill
  }

  none
}

fn without(chars: [Char], start: Int, end: Int) -> Text {
  var text = ""
  for at, char in chars {
    if not (start <= at < end) { text.push_char(char) }
  }

  text
}
