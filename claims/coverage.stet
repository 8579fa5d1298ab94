// Terms for the claims about what was tried.

import ../inputs { Slot }
import ../probes { Fill }
import ../runs { run }

// The slot isn't named in `only`, so it needn't get anything.
pub spec fn is_left_out(checked: [Bool], slot: Int) -> Bool {
  0 <= slot < checked.size and not checked[slot]
}

// One run

// A run that only locates a slot doesn't count as trying its value.
pub spec fn was_tried(fills: [Fill]) -> Bool {
  any run(fills: tried, rule: applied) returned _ { tried == fills and applied is :exact }
}

pub spec fn had_value(slot: Int, bytes: [u8]) -> Bool {
  any run(fills: tried, rule: applied) returned _ {
    tried.size == 1
      and tried[0].slot == slot
      and tried[0].value.bytes == bytes
      and applied is :exact
  }
}

pub spec fn had_symbol_at(slot: Int, symbol: Str, position: Int) -> Bool {
  any run(fills: tried, rule: applied) returned _ {
    tried.size == 1
      and tried[0].slot == slot
      and probes.has_symbol_at(tried[0].value.bytes, symbol.bytes, position)
      and applied is :exact
  }
}

// The runs of one slot

pub spec fn had_each(slot: Int, values: [Text]) -> Bool {
  every value in values { had_value(slot, value.bytes) }
}

// Every sequence of up to `max_symbols` symbols was the value of this slot in a run.
pub spec fn had_every_combination(slot: Int, symbols: [Text], max_symbols: Int) -> Bool {
  every picks: List<Text> {
    if probes.is_choice(picks, symbols, max_symbols) { had_value(slot, probes.joined(picks)) }
  }
}

// Every symbol was tried in this slot after every number of characters that leaves room for it.
pub spec fn had_every_position(slot: Int, symbols: [Text], length: Int) -> Bool {
  every symbol in symbols {
    every position in 1..=length - symbol.char_count() { had_symbol_at(slot, symbol, position) }
  }
}

// The same, for each slot that's checked and has a length.
pub spec fn had_every_length(slots: [Slot], checked: [Bool], symbols: [Text]) -> Bool {
  every slot, each in slots {
    is_left_out(checked, slot) or had_every_position(slot, symbols, each.length else 0)
  }
}

// The runs across two neighboring places

// Every two symbols were the values of these two slots in a run.
pub spec fn had_every_pair(left: Size, right: Size, symbols: [Text]) -> Bool {
  every first in symbols {
    every second in symbols {
      was_tried([Fill { slot: left, value: first }, Fill { slot: right, value: second }])
    }
  }
}

// The two parts of every symbol were the values of these two slots in a run.
pub spec fn had_every_cut(left: Size, right: Size, symbols: [Text]) -> Bool {
  every symbol in symbols {
    every at in 1..symbol.size {
      if symbol.is_boundary(at) {
        was_tried([
          Fill { slot: left, value: symbol[..at] },
          Fill { slot: right, value: symbol[at..] },
        ])
      }
    }
  }
}

// For every two symbols, and the two parts of every symbol, this slot had a value that ends with
// the first and begins with the second, so that they meet between two copies of it.
pub spec fn had_every_turn(slot: Int, symbols: [Text]) -> Bool {
  every first in symbols {
    (every second in symbols { had_value(slot, second.bytes + first.bytes) })
      and every at in 1..first.size {
        if first.is_boundary(at) { had_value(slot, first.bytes[at..] + first.bytes[..at]) }
      }
  }
}

// Every two symbols, and every symbol cut in two, were tried across a place of `left` and one of
// `right`, unless neither slot is checked.
pub spec fn symbols_met(left: Size, right: Size, checked: [Bool], symbols: [Text]) -> Bool {
  (is_left_out(checked, left) and is_left_out(checked, right))
    or if left == right {
      had_every_turn(left, symbols)
    } else {
      had_every_pair(left, right, symbols) and had_every_cut(left, right, symbols)
    }
}

// The runs across all the neighbors

// Of the neighbors, those that are two slots have had their runs.
pub spec fn neighbors_had_every_pair(
  pairs: [(Size, Size)],
  checked: [Bool],
  symbols: [Text],
) -> Bool {
  every pair in pairs {
    pair.0 == pair.1 or symbols_met(pair.0, pair.1, checked, symbols)
  }
}

// So have those that are one slot's two places.
pub spec fn repeats_had_every_turn(
  pairs: [(Size, Size)],
  checked: [Bool],
  symbols: [Text],
) -> Bool {
  every pair in pairs {
    pair.0 != pair.1 or symbols_met(pair.0, pair.1, checked, symbols)
  }
}

// So have each two places that follow each other in `order`.
pub spec fn symbols_met_in(order: [Size], checked: [Bool], symbols: [Text]) -> Bool {
  every at in 1..order.size { symbols_met(order[at - 1], order[at], checked, symbols) }
}
