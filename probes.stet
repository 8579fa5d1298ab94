// Makes the awkward values to try.

// An awkward value, and the position of the slot that it goes in.
pub data Fill { slot: Size, value: Text }

// Returns a value for each slot: the awkward one if it has one, and otherwise its plain one.
pub fn filled(plain_values: [Text], fills: [Fill]) -> List<Text> {
  claim result.size == plain_values.size
  claim every slot, value in result {
    if involves(fills, slot) {
      fills.has(Fill { slot, value })
    } else {
      value == plain_values[slot]
    }
  }

  var values = copy plain_values
  for fill in fills { values[fill.slot] = fill.value }
  values
}

// Returns another harmless value like `plain`, with its last letter or digit changed by one.
pub fn similar(plain: Str) -> Text? {
  at = try plain.bytes.find_last_where(byte => byte.is_letter() or byte.is_digit())
  next = if plain[at] is '9' | 'z' | 'Z' { plain[at] - 1 } else { plain[at] + 1 }
  "{plain[..at]}{Char(next)}{plain[at + 1..]}"
}

// Returns every sequence of 1 to `max_symbols` symbols, with the fewest symbols first, and then the
// beginnings and ends of symbols, which a template's own text might complete.
pub fn combinations(symbols: [Text], max_symbols: Int) -> List<Text> {
  var found = Set<Text>(), longest: List<Text> = [""]
  for _ in 0..max_symbols {
    longest = longest.flat_map(start => symbols.map(symbol => start + symbol))
    found.extend(longest)
  }

  for symbol in symbols {
    for (left, right) in divisions(symbol) { found.extend([left, right]) }
  }

  found.keys()
}

// Returns the values to try in one slot. A builder may treat the ends of a value differently from
// its middle, as when it trims, so the slot's plain value is put around and between the symbols.
pub fn slot_values(combinations: [Text], symbols: [Text], plain: Str) -> List<Text> {
  var values = Set<Text>()
  for each in combinations {
    values.extend([each, "{plain}{each}", "{each}{plain}", "{plain}{each}{plain}"])
  }

  for first in symbols {
    for second in symbols { _ = values.add("{first}{plain}{second}") }
  }

  values.keys()
}

// Returns the values to try in two neighboring slots: each combination cut in two, alone and with
// harmless text on the sides that face away from each other.
pub fn divided_values(
  combinations: [Text],
  left_plain: Str,
  right_plain: Str,
) -> List<(Text, Text)> {
  var pairs = List<(Text, Text)>()
  for each in combinations {
    for (left, right) in divisions(each) {
      pairs.push((left, right))
      pairs.push(("{left_plain}{left}", "{right}{right_plain}"))
    }
  }

  pairs
}

// Given the slots in the order of the output, returns each that's followed by another, with that
// other. Fixed text may lie between them, since a quote in one can pair up with a quote in the
// next.
pub fn neighbors(order: [Size]) -> List<(Size, Size)> {
  var pairs = List<(Size, Size)>()
  for at in 1..order.size {
    if order[at - 1] != order[at] { _ = pairs.push_unique((order[at - 1], order[at])) }
  }

  pairs
}

// Returns each way to cut a text between two characters.
fn divisions(text: Str) -> List<(Text, Text)> {
  var halves = List<(Text, Text)>()
  for at in 1..text.size {
    if text.is_boundary(at) { halves.push((text[..at], text[at..])) }
  }

  halves
}

pub spec fn has_same_slots(fills: [Fill], others: [Fill]) -> Bool {
  fills.size == others.size and every at, fill in fills { fill.slot == others[at].slot }
}

pub spec fn involves(fills: [Fill], slot: Int) -> Bool {
  any fill in fills { fill.slot == slot }
}
