// Finds where the slots' values stand in a text, so that others can be put in their place.

pub type Piece = fixed(Text) | slot(Size)

// A text with holes. A slot may have any number of them.
pub data Pattern { pieces: List<Piece> }

// Makes a hole wherever `text` has one of the slots' plain values.
pub fn Pattern.new(text: Str, plain_values: [Text]) -> Pattern {
  require plain_values.all(value => not value.is_empty())
  claim spelled(result.pieces, plain_values) == text.bytes

  var pieces = List<Piece>(), fixed = "", rest = text
  loop {
    invariant spelled(pieces, plain_values) + fixed.bytes + rest.bytes == text.bytes
    decreases rest.size

    if plain_values.find_where(value => rest.starts_with(value)) is some(slot) {
      if not fixed.is_empty() { pieces.push(:fixed(replace(edit fixed, ""))) }
      pieces.push(:slot(slot))
      rest = rest[plain_values[slot].size..]
    } else {
      fixed.push_char(rest.next_char() else break)
    }
  }

  if not fixed.is_empty() { pieces.push(:fixed(fixed)) }
  Pattern { pieces }
}

// Puts each slot's value in its holes, with no escaping.
pub fn Pattern.fill(self, values: [Text]) -> Text {
  claim result.bytes == spelled(@pieces, values)

  var text = ""
  for piece in @pieces {
    match piece {
      :fixed(fixed) => text.add(fixed)
      :slot(slot) => text.add(values[slot])
    }
  }

  text
}

// Undoes `fill` for one slot: returns the value of it that would give `text`, with the other slots
// as they are in `values`.
pub fn Pattern.value_of(self, slot: Size, text: Str, values: [Text]) -> Text? {
  first = try @pieces.find(:slot(slot))
  start = Pattern { pieces: @pieces[..first] }.fill(values).size
  var tried = copy values
  tried[slot] = ""
  size = (text.size - @fill(tried).size) / @pieces.count(piece => piece == :slot(slot))
  tried[slot] = try text.slice(start, start + size)
  if @fill(tried) == text { tried[slot] } else { none }
}

// Returns how many copies of a slot's value `text` needs in order to have one for each of its
// holes. If all that's around the holes is still there, the copies in that don't stand in for them.
pub fn Pattern.copies_due(self, slot: Size, text: Str, values: [Text]) -> Int {
  if @value_of(slot, text, values) is none { return @pieces.count(piece => piece == :slot(slot)) }
  @pieces.sum(piece => match piece {
    :fixed(fixed) => fixed.count(values[slot])
    :slot(other) => values[other].count(values[slot])
  })
}

// Returns the pieces, with each fixed one cut down to its two ends and all words alike. That keeps
// a token's quotes and what touches its holes, and leaves out what differs from row to row.
pub fn Pattern.outline(self) -> List<Piece> {
  @pieces.map(piece => match piece {
    :fixed(fixed) => :fixed("{outline_of(fixed[0])}{outline_of(fixed[fixed.size - 1])}")
    :slot(slot) => :slot(slot)
  })
}

fn outline_of(byte: u8) -> Char {
  if is_punctuation(byte) { Char(byte) } else { 'a' }
}

// Spaces count as punctuation too.
pub fn is_punctuation(byte: u8) -> Bool {
  byte < 128 and not byte.is_letter() and not byte.is_digit()
}

// Returns the slot of each hole, from left to right.
pub fn Pattern.slots(self) -> List<Size> {
  @pieces.filter_map(piece => if piece is :slot(slot) { slot } else { none })
}

pub fn Pattern.hole_count(self) -> Int { @pieces.count(piece => piece is :slot(_)) }

// The bytes of the pieces, one after another, with a slot's value for each hole.
pub spec fn spelled(pieces: [Piece], values: [Text]) -> [u8] {
  last = pieces.last() else return []
  before = spelled(pieces[..pieces.size - 1], values)
  match last {
    :fixed(fixed) => before + fixed.bytes
    :slot(slot) => if slot < values.size { before + values[slot].bytes } else { before }
  }
}
