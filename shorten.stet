// Cuts what it can out of values that show a fault.

import ./claims/blame { runs_are_within }
import ./probes { Fill, has_same_slots }

// Leaves out characters for as long as `is_still_faulty` agrees, until no one more can go. It never
// empties a value, since an empty one may be a different matter from the fault that was found.
pub fn shorten<E>(fills: [Fill], is_still_faulty: fn([Fill]) -> Bool fails E) -> List<Fill>
    fails E {
  claim if succeeds { has_same_slots(result, fills) }

  var shortest = copy fills
  loop {
    invariant has_same_slots(shortest, fills) and runs_are_within(fills)

    shortest = cut_once(shortest, is_still_faulty) else return shortest
  }
}

// Tries wide cuts first, since one of those saves many runs.
fn cut_once<E>(fills: [Fill], is_still_faulty: fn([Fill]) -> Bool fails E) -> List<Fill>? fails E {
  var tried = copy fills
  for at, fill in fills {
    invariant has_same_slots(tried, fills) and runs_are_within(fills)

    chars = fill.value.char_list()
    var width = chars.size
    while width > 1 {
      width = width.ceil_div(2)
      for start in 0..=chars.size - width {
        tried[at].value = without(chars, start, start + width)
        if is_still_faulty(tried) { return tried }
      }
    }

    tried[at] = fill
  }

  none
}

fn without(chars: [Char], start: Int, end: Int) -> Text {
  var text = ""
  for at, char in chars {
    if not (start <= at < end) { text.push_char(char) }
  }

  text
}
