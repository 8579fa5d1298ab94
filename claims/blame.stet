// Terms for the claims about who passes and who fails. Like all in this folder, they're never
// compiled, and one that speaks of runs is about those that the function with the claim has made.

import ../locating { LocatingFault }
import ../probes { Fill }
import ../report { SlotReport }
import ../runs { run }
import ./examples { new_examples_were_rerun }

// What one slot's verdict is

pub spec fn has_failed(reports: [SlotReport], at: Int) -> Bool {
  0 <= at < reports.size and reports[at].faulty > 0
}

// Here `reports` only has the slots at the positions `named`.
pub spec fn has_failed_if_named(reports: [SlotReport], named: [Int], slot: Int) -> Bool {
  every at, position in named { position != slot or has_failed(reports, at) }
}

// What the runs showed

pub spec fn was_faulty_alone(fill: Fill) -> Bool {
  any run(fills: alone) returned outcome { alone == [fill] and outcome is :faulty(_) }
}

pub spec fn was_sound_alone(fill: Fill) -> Bool {
  any run(fills: alone, rule: applied) returned outcome {
    alone == [fill] and applied is :exact and outcome is not :faulty(_)
  }
}

// The slot had a faulty run alone, or in a pair whose values had no fault alone.
pub spec fn deserves_blame(slot: Int) -> Bool {
  any run(fills: tried) returned :faulty(_) {
    probes.involves(tried, slot)
      and (tried.size == 1 or every fill in tried { was_sound_alone(fill) })
  }
}

// Every run tried a value, and none in a slot that `fills` leaves alone.
pub spec fn runs_are_within(fills: [Fill]) -> Bool {
  every run(fills: tried) returned _ {
    tried.size > 0 and every fill in tried { probes.involves(fills, fill.slot) }
  }
}

// `faulty` has the faulty runs, and nothing else.
pub spec fn lists_the_faults(faulty: [LocatingFault]) -> Bool {
  (every each in faulty { was_faulty_alone(each.fill) })
    and every run(fills: tried) returned outcome {
      outcome is not :faulty(_) or any each in faulty { tried == [each.fill] }
    }
}

// How the verdicts follow from the runs

// Every faulty run has failed a slot that it tried a value in.
pub spec fn faults_are_blamed(reports: [SlotReport]) -> Bool {
  every run(fills: tried) returned outcome {
    if outcome is :faulty(_) {
      any fill in tried { has_failed(reports, fill.slot) }
    }
  }
}

// A faulty run has failed each of its slots, unless one of its values was found faulty alone.
pub spec fn only_bystanders_are_spared(reports: [SlotReport]) -> Bool {
  every run(fills: tried) returned outcome {
    outcome is not :faulty(_)
      or (every fill in tried { has_failed(reports, fill.slot) })
      or any fill in tried { was_faulty_alone(fill) }
  }
}

// The same, where `reports` only has the slots at the positions `named`, and the others can't fail.
pub spec fn only_bystanders_and_unnamed_are_spared(reports: [SlotReport], named: [Int]) -> Bool {
  every run(fills: tried) returned outcome {
    outcome is not :faulty(_)
      or (every fill in tried { has_failed_if_named(reports, named, fill.slot) })
      or any fill in tried {
        was_faulty_alone(fill) and has_failed_if_named(reports, named, fill.slot)
      }
  }
}

// Whether the runs account for the verdicts and examples that `reports` has gained since `before`.
pub spec fn follows_the_runs(reports: [SlotReport], before: [SlotReport]) -> Bool {
  follows_the_runs_and_earlier_faults(reports, before, [])
}

// The same, where the runs that located the slots came `earlier`, and their faults count too.
pub spec fn follows_the_runs_and_earlier_faults(
  reports: [SlotReport],
  before: [SlotReport],
  earlier: [LocatingFault],
) -> Bool {
  new_examples_were_rerun(reports, before)
    and faults_are_blamed(reports)
    and only_bystanders_are_spared(reports)
    and (every each in earlier { has_failed(reports, each.fill.slot) })
    and every at, report in reports {
      if before[at].faulty > 0 {
        report.faulty > 0
      } else {
        report.faulty == 0 or deserves_blame(at) or any each in earlier { each.fill.slot == at }
      }
    }
}
