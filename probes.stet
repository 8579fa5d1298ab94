// Makes the values to try. Those that are made from the symbols or for a length are called awkward.

// A value that a run tries, and the position of the slot that it goes in. The value may be awkward,
// required, or one that locates the slot.
pub data Fill { slot: Size, value: Text }

// Returns a value for each slot: its fill's if it has one, and otherwise its plain one.
pub fn filled(plain_values: [Text], fills: [Fill]) -> List<Text> {
  claim result.size == plain_values.size
  claim every slot, value in result {
    if involves(fills, slot) {
      fills.has(Fill { slot, value })
    } else {
      value == plain_values[slot]
    }
  }

  var values = copy plain_values
  for fill in fills { values[fill.slot] = fill.value }
  values
}

// Returns every sequence of 1 to `max_symbols` symbols, with the fewest symbols first, and then the
// beginnings and ends of symbols, which a template's own text might complete.
pub fn combinations(symbols: [Text], max_symbols: Int) -> List<Text> {
  claim every picks: List<Text> {
    if is_choice(picks, symbols, max_symbols) { has_text(result, joined(picks)) }
  }

  var found = Set<Text>(), longest: List<Text> = [""]
  for length in 0..max_symbols {
    invariant every picks: List<Text> {
      if picks.size == length and are_among(picks, symbols) { has_text(longest, joined(picks)) }
    }

    invariant every picks: List<Text> {
      if is_choice(picks, symbols, length) { has_text(found.keys(), joined(picks)) }
    }

    longest = extended(longest, symbols)
    found.extend(longest)
  }

  for symbol in symbols {
    for (left, right) in divisions(symbol) { found.extend([left, right]) }
  }

  found.keys()
}

fn extended(starts: [Text], symbols: [Text]) -> List<Text> {
  claim every start in starts {
    every symbol in symbols { has_text(result, start.bytes + symbol.bytes) }
  }

  starts.flat_map(start => symbols.map(symbol => start + symbol))
}

// Returns the values to try in one slot. A builder may treat the ends of a value differently from
// its middle, as when it trims, so the slot's plain value is put around and between the symbols.
pub fn slot_values(
  combinations: [Text],
  symbols: [Text],
  plain: Str,
  follows_itself: Bool = false,
) -> List<Text> {
  claim every each in combinations { result.has(each) }
  claim if follows_itself {
    every each in combinations { has_each_turn(result, each) }
  }

  var values = Set<Text>()
  for done, each in combinations {
    invariant every earlier in combinations[..done] { values.has(earlier) }

    values.extend([each, "{plain}{each}", "{each}{plain}", "{plain}{each}{plain}"])
  }

  for first in symbols {
    invariant every each in combinations { values.has(each) }

    values.extend(symbols.map(second => "{first}{plain}{second}"))
  }

  if follows_itself { values.extend(turned_values(combinations, plain)) }
  values.keys()
}

// Returns values that spell a combination where two copies of them meet. Each is the combination's
// second part and then its first, with or without harmless text between them.
fn turned_values(combinations: [Text], plain: Str) -> List<Text> {
  claim every each in combinations { has_each_turn(result, each) }

  var values = List<Text>()
  for each in combinations {
    halves = divisions(each)
    for count, (left, right) in halves {
      invariant every half in halves[..count] { has_text(values, half.1.bytes + half.0.bytes) }

      values.push(right + left)
      values.push("{right}{plain}{left}")
    }
  }

  values
}

// Returns the values of exactly `length` characters that show where a builder cuts or folds its
// text: filler alone, filler and then a symbol, and a symbol repeated.
pub fn values_of_length(length: Size, symbols: [Text], plain: Str) -> List<Text> {
  claim every symbol in symbols { has_one_ending_in(result, symbol, length) }

  var values = Set<Text>()
  values.add(filler(plain, length))
  for done, symbol in symbols {
    invariant every earlier in symbols[..done] { has_one_ending_in(values.keys(), earlier, length) }

    width = symbol.char_count()
    if width < length { values.add(after_filler(symbol, plain, length - width)) }
    if length % width == 0 { values.add(symbol.repeat(length / width)) }
  }

  values.keys()
}

fn after_filler(symbol: Str, plain: Str, position: Size) -> Text {
  claim has_symbol_at(result.bytes, symbol.bytes, position)

  filler(plain, position) + symbol
}

// Returns the plain value, repeated and cut to `length` characters.
fn filler(plain: Str, length: Size) -> Text {
  claim result.char_count() == length

  copies = length.ceil_div(plain.char_count())
  plain.repeat(copies).first_chars(length)
}

// Returns the values to try in two neighboring slots: each combination cut in two, alone and with
// harmless text on the sides that face away from each other.
pub fn divided_values(
  combinations: [Text],
  left_plain: Str,
  right_plain: Str,
) -> List<(Text, Text)> {
  claim every each in combinations { has_each_cut(result, each) }

  var pairs = List<(Text, Text)>()
  for each in combinations {
    halves = divisions(each)
    for count, (left, right) in halves {
      invariant every half in halves[..count] { pairs.has(half) }

      pairs.push((left, right))
      pairs.push(("{left_plain}{left}", "{right}{right_plain}"))
    }
  }

  pairs
}

// Given the slots in the order of the output, with and without the places that are skipped, returns
// each with the one that follows it, which may be itself. Fixed text may lie between them, since a
// quote in one can pair up with a quote in the next.
pub fn neighbors(in_tokens: [Size], in_output: [Size]) -> List<(Size, Size)> {
  claim has_each_neighbor(result, in_tokens) and has_each_neighbor(result, in_output)

  var pairs = Set<(Size, Size)>()
  for at in 1..in_tokens.size { pairs.add((in_tokens[at - 1], in_tokens[at])) }
  for at in 1..in_output.size { pairs.add((in_output[at - 1], in_output[at])) }
  pairs.keys()
}

// Returns each way to cut a text between two characters.
fn divisions(text: Str) -> List<(Text, Text)> {
  claim has_each_cut(result, text)

  var halves = List<(Text, Text)>()
  for at in 1..text.size {
    if text.is_boundary(at) { halves.push((text[..at], text[at..])) }
  }

  halves
}

pub spec fn has_same_slots(fills: [Fill], others: [Fill]) -> Bool {
  fills.size == others.size and every at, fill in fills { fill.slot == others[at].slot }
}

pub spec fn involves(fills: [Fill], slot: Int) -> Bool {
  any fill in fills { fill.slot == slot }
}

pub spec fn are_among(picks: [Text], symbols: [Text]) -> Bool {
  every pick in picks { symbols.has(pick) }
}

pub spec fn is_choice(picks: [Text], symbols: [Text], max_symbols: Int) -> Bool {
  1 <= picks.size <= max_symbols and are_among(picks, symbols)
}

pub spec fn joined(picks: [Text]) -> [u8] {
  last = picks.last() else return []
  joined(picks[..picks.size - 1]) + last.bytes
}

// The value is `position` characters, and then the symbol.
pub spec fn has_symbol_at(value: [u8], symbol: [u8], position: Int) -> Bool {
  start = value.size - symbol.size
  start >= 0 and value[start..] == symbol and value[..start].char_count() == position
}

pub spec fn has_one_ending_in(values: [Text], symbol: Str, length: Int) -> Bool {
  position = length - symbol.char_count()
  position < 1 or any value in values { has_symbol_at(value.bytes, symbol.bytes, position) }
}

pub spec fn has_text(texts: [Text], bytes: [u8]) -> Bool {
  any text in texts { text.bytes == bytes }
}

pub spec fn has_each_neighbor(pairs: [(Size, Size)], order: [Size]) -> Bool {
  every at in 1..order.size { pairs.has((order[at - 1], order[at])) }
}

pub spec fn has_each_cut(pairs: [(Text, Text)], text: Str) -> Bool {
  every at in 1..text.size {
    if text.is_boundary(at) {
      any pair in pairs { pair.0 == text[..at] and pair.1 == text[at..] }
    }
  }
}

pub spec fn has_each_turn(values: [Text], text: Str) -> Bool {
  every at in 1..text.size {
    if text.is_boundary(at) { has_text(values, text.bytes[at..] + text.bytes[..at]) }
  }
}

pub spec fn has_ones_and_twos(combinations: [Text], symbols: [Text]) -> Bool {
  every first in symbols {
    combinations.has(first)
      and every second in symbols { has_text(combinations, first.bytes + second.bytes) }
  }
}

// One symbol makes a combination, and so do two.
pub proof fn has_short_ones(symbols: [Text], max_symbols: Int, combinations: [Text]) {
  require max_symbols >= 2
  require every picks: List<Text> {
    if is_choice(picks, symbols, max_symbols) { has_text(combinations, joined(picks)) }
  }

  claim has_ones_and_twos(combinations, symbols)

  prove every symbol in symbols { combinations.has(symbol) } by {
    // One symbol is few enough to be a choice.
    prove is_choice([symbol], symbols, max_symbols)

    // Joining one symbol gives that symbol.
    prove joined([symbol]) == symbol.bytes by { unfold joined([symbol]) 2 }
  }

  prove every first in symbols {
    every second in symbols { has_text(combinations, first.bytes + second.bytes) }
  } by {
    // So are two, since `max_symbols` is at least 2.
    prove is_choice([first, second], symbols, max_symbols)

    // Joining two gives one after the other.
    prove joined([first, second]) == first.bytes + second.bytes by {
      unfold joined([first, second]) 3
    }
  }
}

// One of the ways to cut a combination of two symbols is between them.
pub proof fn has_every_pair(symbols: [Text], combinations: [Text], pairs: [(Text, Text)]) {
  require has_ones_and_twos(combinations, symbols) and not symbols.has("")
  require every each in combinations { has_each_cut(pairs, each) }
  claim every first in symbols {
    every second in symbols { pairs.has((first, second)) }
  } by {
    prove every each in combinations {
      if each.bytes == first.bytes + second.bytes {
        each.is_boundary(first.size)
          and each[..first.size] == first
          and each[first.size..] == second
      }
    }
  }
}

// So they also meet between two copies of a value that's turned round.
pub proof fn has_every_turn(symbols: [Text], combinations: [Text], values: [Text]) {
  require has_ones_and_twos(combinations, symbols) and not symbols.has("")
  claim every first in symbols {
    every second in symbols {
      if every each in combinations { has_each_turn(values, each) } {
        has_text(values, second.bytes + first.bytes)
      }
    }
  } by {
    prove every each in combinations {
      if each.bytes == first.bytes + second.bytes {
        each.is_boundary(first.size)
          and each.bytes[first.size..] + each.bytes[..first.size] == second.bytes + first.bytes
      }
    }
  }
}
