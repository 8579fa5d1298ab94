// Finds where the slots' values stand in a text, so that others can be put in their place.

pub type Piece = fixed(Text) | slot(Size)

// A text with holes. A slot may have any number of them.
pub data Pattern { pieces: List<Piece> }

// Makes a hole wherever `text` has one of the slots' plain values.
pub fn Pattern.new(text: Str, plain_values: [Text]) -> Pattern {
  require plain_values.all(value => not value.is_empty())
  claim spelled(result.pieces, plain_values) == text.bytes

  var pieces = List<Piece>(), fixed = "", rest = text
  loop {
    invariant spelled(pieces, plain_values) + fixed.bytes + rest.bytes == text.bytes
    decreases rest.size

    if plain_values.find_where(value => rest.starts_with(value)) is some(slot) {
      if not fixed.is_empty() { pieces.push(:fixed(replace(edit fixed, ""))) }
      pieces.push(:slot(slot))
      rest = rest[plain_values[slot].size..]
    } else {
      fixed.push_char(rest.next_char() else break)
    }
  }

  if not fixed.is_empty() { pieces.push(:fixed(fixed)) }
  Pattern { pieces }
}

// Puts each slot's value in its holes, with no escaping.
pub fn Pattern.fill(self, values: [Text]) -> Text {
  claim result.bytes == spelled(@pieces, values)

  var text = ""
  for piece in @pieces {
    match piece {
      :fixed(fixed) => text.add(fixed)
      :slot(slot) => text.add(values[slot])
    }
  }

  text
}

// Undoes `fill` for one slot: returns the value of it that would give `text`, with the other slots
// as they are in `values`.
pub fn Pattern.value_of(self, slot: Size, text: Str, values: [Text]) -> Text? {
  first = try @pieces.find(:slot(slot))
  start = Pattern { pieces: @pieces[..first] }.fill(values).size
  var tried = copy values
  tried[slot] = ""
  size = (text.size - @fill(tried).size) / @pieces.count(piece => piece == :slot(slot))
  tried[slot] = try text.slice(start, start + size)
  if @fill(tried) == text { tried[slot] } else { none }
}

// Returns how many copies of a slot's value `text` needs in order to have one for each of its
// holes. If all that's around the holes is still there, the copies in that don't stand in for them.
pub fn Pattern.copies_due(self, slot: Size, text: Str, values: [Text]) -> Int {
  if @value_of(slot, text, values) is none { return @pieces.count(piece => piece == :slot(slot)) }
  @pieces.sum(piece => match piece {
    :fixed(fixed) => fixed.count(values[slot])
    :slot(other) => values[other].count(values[slot])
  })
}

// Whether the `texts` have the value of each of `slots`, in that order and without overlapping.
pub fn has_in_order(texts: [Str], slots: [Size], values: [Text]) -> Bool {
  var found = 0
  for text in texts {
    var rest = text
    while slots.get(found) is some(slot) {
      rest = rest.cut_text(values[slot]).1 else break
      found += 1
    }
  }

  found == slots.size
}

// Returns how many copies of `value` the filled pattern owes to the holes of slots but `slot`.
pub fn Pattern.copies_from_others(self, slot: Size, value: Str, values: [Text]) -> Int {
  stretches = @pieces.split_where(piece => piece is :slot(other) and other != slot)
  @fill(values).count(value) - stretches.sum(pieces => Pattern { pieces }.fill(values).count(value))
}

// Returns how many bytes are before and after each of a slot's holes, once they're all filled.
// Digits aren't counted, so that a hole doesn't move when a number beside it gets longer.
pub fn Pattern.margins(self, slot: Size, values: [Text]) -> List<(Int, Int)> {
  widths = @pieces.map(piece => width_of(Pattern { pieces: [piece] }.fill(values)))
  var margins = List<(Int, Int)>(), before = 0, after = widths.sum()
  for at, piece in @pieces {
    after -= widths[at]
    if piece == :slot(slot) { margins.push((before, after)) }
    before += widths[at]
  }

  margins
}

// Whether `text` has a copy of `plain` with one of the same margins as a hole of the slot. A copy
// may overlap anything, but for a value that another slot's hole can't do without.
pub fn Pattern.has_in_a_hole(self, slot: Size, plain: Str, text: Str, values: [Text]) -> Bool {
  holes = @margins(slot, values)
  others = @slots().filter(each => each != slot)
  around = width_of(text) - width_of(plain)
  var before = 0
  for at, byte in text.bytes {
    if text.bytes[at..].starts_with(plain)
        and holes.any(hole => hole.0 == before or hole.1 == around - before)
        and has_in_order([text[..at], text[at + plain.size..]], others, values) {
      return true
    }

    before += width_of([byte])
  }

  false
}

fn width_of(bytes: [u8]) -> Int { bytes.count(byte => not byte.is_digit()) }

// Returns the pieces, with each fixed one cut down to its two ends and all words alike. That keeps
// a token's quotes and what touches its holes, and leaves out what differs from row to row.
pub fn Pattern.outline(self) -> List<Piece> {
  @pieces.map(piece => match piece {
    :fixed(fixed) => :fixed("{outline_of(fixed[0])}{outline_of(fixed[fixed.size - 1])}")
    :slot(slot) => :slot(slot)
  })
}

fn outline_of(byte: u8) -> Char {
  if is_punctuation(byte) { Char(byte) } else { 'a' }
}

// Spaces count as punctuation too.
pub fn is_punctuation(byte: u8) -> Bool {
  byte < 128 and not byte.is_letter() and not byte.is_digit()
}

// Returns the slot of each hole, from left to right.
pub fn Pattern.slots(self) -> List<Size> {
  @pieces.filter_map(piece => if piece is :slot(slot) { slot } else { none })
}

pub fn Pattern.hole_count(self) -> Int { @pieces.count(piece => piece is :slot(_)) }

// The bytes of the pieces, one after another, with a slot's value for each hole.
pub spec fn spelled(pieces: [Piece], values: [Text]) -> [u8] {
  last = pieces.last() else return []
  before = spelled(pieces[..pieces.size - 1], values)
  match last {
    :fixed(fixed) => before + fixed.bytes
    :slot(slot) => if slot < values.size { before + values[slot].bytes } else { before }
  }
}
