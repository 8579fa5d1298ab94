// Rules 2 and 6 in NOTES.md: a plain value that's in the template's own data is an error, and one
// that only seems to be there isn't. Every test of that is here, in one of four sections:
//
// 1. Fixed text beside the slot
// 2. Numbers that are worked out from the slot's value
// 3. Another slot's plain value, which mustn't hide the error
// 4. Drawn templates

import structure_guard { Problem, Refused, Report, Slot }
import ./markup { escape }
import ./numbers { check_number, digits_only }
import ./pages { check_markup, link }
import ./reports { examples }
import ./sql

// 1. Fixed text beside the slot

test "a plain value that's in the template's own text is an error, and not a fault" {
  expect check_markup(
    [Slot("age", plain: "1")],
    values => link("Row 1", escape(values[0])),
  ) fails :unusable_plain_value("age")
}

test "so is a default plain value that's in it" {
  expect check_markup(
    [Slot("name")],
    values => link("zq0x", escape(values[0])),
  ) fails :unusable_plain_value("name")
}

test "the template's text doesn't stand in for a slot that's left out" {
  expect check_markup([Slot("page", plain: each("1", "9", "Z", ","))], values => {
    if markup.symbols.any(symbol => values[0].contains(symbol)) { fail Refused {} }
    "<b>1 of 9, A to Z</b>"
  }) fails :unusable_plain_value("page")
}

test "a plain value is found in the template even if the builder refuses longer ones" {
  expect check_markup([Slot("grade", plain: "A")], values => {
    if values[0].size > 1 { fail Refused {} }
    link("Class A", escape(values[0]))
  }) fails :unusable_plain_value("grade")
}

test "or if it refuses other letters, or the value has none" {
  plain = each("f", "-")
  expect check_markup([Slot("code", plain: plain)], values => {
    if values[0].has('g') { fail Refused {} }
    link("a-f", escape(values[0]))
  }) fails :unusable_plain_value("code")
}

test "or if it only takes one character, and the value has no letter to change" {
  expect check_markup([Slot("bullet", plain: "*")], values => {
    if values[0].size != 1 { fail Refused {} }
    "<b>{escape(values[0])}</b><i>* is required</i>"
  }) fails :unusable_plain_value("bullet")
}

test "a plain value that has to be doubled isn't an error if it's only in its slot" {
  plain = each("f", "-")
  found = check_markup([Slot("code", plain: plain)], values => {
    if values[0] == "g" { fail Refused {} }
    link(escape(values[0]), escape(values[0]))
  })

  expect found.passed()
}

test "turning one symbol into the plain value is a fault, and not an error" {
  found = check_markup([Slot("bullet", plain: "*")], values => {
    if values[0].size != 1 { fail Refused {} }
    "<b>{escape(values[0].replace("<", "*"))}</b>"
  })

  expect examples(found.slots[0]) == [(:changed_value, "<")]
}

test "a builder that's malformed for all but its plain value is faulty, and not an error" {
  plain = each("f", "-")
  found = check_markup([Slot("code", plain: plain)], values => {
    if values[0] == plain { "<b>{plain}</b>" } else { "<b" }
  })

  expect found.slots[0].intact == 0 and found.slots[0].examples[0].symptom == :unreadable_output
}

test "a plain value that only appears once the slot is changed isn't an error" {
  expect check_markup([Slot("id", plain: "21")], values => "<b>{escape(values[0])}1</b>").passed()
}

test "a slot that's cut short in one of its places is a fault, and not an error" {
  found = check_markup([Slot("country", plain: "US")], values => {
    link(escape(values[0].first_chars(2)), escape(values[0]))
  })

  expect found.slots[0].examples[0].kind == :lost_characters
}

test "so is one that's cut short when its plain value has no letter to change" {
  found = check_markup([Slot("city", plain: "東京")], values => {
    link(escape(values[0].first_chars(3)), "it")
  })

  expect found.slots[0].examples[0].kind == :lost_characters
}

test "a plain value that overlaps the text beside it is an error, and not a fault" {
  expect check_markup(
    [Slot("year", plain: "2020")],
    values => "<b>20{escape(values[0])}</b>",
  ) fails :unusable_plain_value("year")
}

test "a slot that's left out isn't found in a part of another slot's plain value" {
  expect check_markup([Slot("used", plain: "ab"), Slot("unused", plain: "aa")], values => {
    if values != ["ab", "aa"] { fail Refused {} }
    "<b>aba{values[0]}</b>"
  }) fails :unusable_plain_value("used")
}

test "a plain value that's in the template is an error, whatever its slot's own place shows" {
  two = each("2", "")
  expect check_number(
    n => "y = '4711' AND x = '{n.replace("2", two)}'"
  ) fails :unusable_plain_value("n")
}

// 2. Numbers that are worked out from the slot's value

fn check_pager(slot: Slot, write: fn(Int) -> Text) -> Report {
  structure_guard.check([slot], ["<", "&", "\""], values => {
    if values[0].size > 9 { fail Refused {} }
    write(digits_only(values[0]).to_int() else fail Refused {})
  }, markup.tokenize, markup.decode)
}

fn pager(n: Int) -> Text {
  "<a href=\"?page={n - 1}\">Back</a><b>{n}</b><a href=\"?page={n + 1}\">Next</a>"
}

test "a pager may link to the pages on either side of its own" {
  expect check_pager(Slot("page", plain: "4711"), pager).passed()
  slot = check_pager(Slot("page", plain: "4711", required: ["7"]), pager).slots[0]
  expect (slot.intact, slot.faulty) == (1, 0)
}

test "so may one that has all its numbers in one token" {
  report = check_pager(Slot("page", plain: "4711"), n => "<p>{n - 1} {n} {n + 1}</p>")
  expect "{report}" == "page: passed (0 intact, 165 refused, 0 faulty)"
}

test "a pager that has its plain value in the template is still an error" {
  expect check_pager(
    Slot("page", plain: "4711"),
    n => "<i>4711</i>{pager(n)}",
  ) fails :unusable_plain_value("page")
}

// What follows the slot's own number on a page, or comes before it.
type Item = near(Offset) | plain_value | next_value | tag

type Offset = Int where -2 <= it <= 2
type Items = List<Item> where it.size <= 4

fn spell(items: [Item], n: Int, plain: Int) -> Text {
  items
    .map(item => match item {
      :near(offset) => " {n + offset} "
      :plain_value => " {plain} "
      :next_value => " {plain + 1} "
      :tag => "<br>"
    })
    .join("")
}

test "it's an error exactly if the template has the plain value, whatever is worked out beside it" (
  before: Items,
  after: Items,
) {
  plain = each(4711, 4719, 1000, 999)
  is_in_template = before.has(:plain_value) or after.has(:plain_value)
  report = check_pager(Slot("page", plain: "{plain}"), n => {
    "{spell(before, n, plain)} {n} {spell(after, n, plain)}"
  }) catch Problem(problem) {
    expect is_in_template and problem == :unusable_plain_value("page")
    return
  }

  expect not is_in_template and report.passed()
}

// The size is in the pager's token, where it may be a part of the next page's number, or all of it.
test "a pager beside another slot passes, unless that slot's plain value is in one of its numbers" {
  size = each("12", "13", "10", "25", "4712", "4713")
  template = each("$back $n $next by $size", "$size: $back $n $next", "$back $n of $size")
  slots = [Slot("page", plain: "4711"), Slot("size", plain: size)]
  is_clear = not numbered(template, 4711, "").contains(size)
  report = structure_guard.check(slots, ["<"], values => {
    n = digits_only(values[0]).to_int() else fail Refused {}
    numbered(template, n, digits_only(values[1]))
  }, markup.tokenize, markup.decode) catch Problem(problem) {
    expect not is_clear and problem == :unusable_plain_value("size")
    return
  }

  expect is_clear and report.passed()
}

fn numbered(template: Str, n: Int, size: Str) -> Text {
  links = template.replace("$back", "{n - 1}").replace("$next", "{n + 1}")
  links.replace("$n", "{n}").replace("$size", size)
}

// 3. Another slot's plain value, which mustn't hide the error

fn check_booking(room: Text, only: [Text]?, build: fn(Str, Str) -> Text fails Refused) -> Report {
  structure_guard.check(
    [Slot("start", plain: "12:30"), Slot("room", plain: room)],
    sql.symbols,
    values => build(sql.escape(values[0]), sql.escape(values[1])),
    sql.tokenize,
    sql.decode,
    only: only,
  )
}

fn booking(start: Str, room: Str) -> Text { "x = '{start}12:30-12:31' AND y = '{room}'" }

// With 12:31 in the slot, there's an 11 where that meets the template's 12:30.
test "a plain value in the template is an error, even if another's turns up across its start" {
  expect check_booking(each("11", "77"), none, booking) fails :unusable_plain_value("start")
}

test "so it is if the builder takes only digits and colons" {
  expect check_booking("11", none, (start, room) => {
    if not start.bytes.all(byte => byte.is_digit() or byte == ':') { fail Refused {} }
    booking(start, room)
  }) fails :unusable_plain_value("start")
}

test "so it is if only the other slot is named" {
  expect check_booking("11", ["room"], booking) fails :unusable_plain_value("start")
}

test "both slots pass if the template has other times" {
  report = check_booking("11", none, (start, room) => "x = '{start}12:29-12:31' AND y = '{room}'")
  expect report.slots.map(slot => (slot.passed(), slot.intact)) == [(true, 100), (true, 100)]
}

fn check_paragraph(ending: Str) -> Report {
  structure_guard.check([Slot("a", plain: "1a"), Slot("b", plain: "a0")], ["<", "&"], values => {
    (a, b) = (escape(values[0]), escape(values[1]))
    "<p>aa{a}{a}{b}{ending}</p>"
  }, markup.tokenize, markup.decode)
}

test "an earlier slot's plain value doesn't hide a later one's" {
  expect check_paragraph("a02a") fails :unusable_plain_value("b")
  check_paragraph("2a").require_passed()
}

// The weekday moves the template's 12:30 from both ends of its token.
test "another slot's plain value doesn't stand in for the value that locates a slot" {
  (hour, plain) = each(("", "77"), ("", "12:31"), ("12:", "31"))
  expect check_booking(plain, none, (start, room) => {
    day = if start == "12:30" { "Monday" } else { "Tuesday" }
    "x = '{day} 12:30, {day} {start} to {hour}{room}'"
  }) fails :unusable_plain_value("start")
}

test "nor does it if the worked-out text has a copy of that plain value, or a part of the new one" {
  (worked_out, ending) = each(("day 31", "12:$room $day"), ("at 12:", "$day$room"))
  expect check_booking("31", none, (start, room) => {
    day = if start == "12:30" { "today" } else { worked_out }
    "x = '{day}, 12:30, {start} to {ending.replace("$day", day).replace("$room", room)}'"
  }) fails :unusable_plain_value("start")
}

fn check_shift(slots: [Slot]) -> Report {
  structure_guard.check(slots, sql.symbols, values => {
    day = if values[0] == "12:30" { "Monday" } else { "Tuesday" }
    "x = '{day} 12:30, {day} {sql.escape(values[0])} to {sql.escape(values[1])}'"
  }, sql.tokenize, sql.decode)
}

test "if the error rests on where another slot is, an error about any other slot comes first" {
  (start, end, note) = (Slot("start", plain: "12:30"), Slot("end", plain: "12:31"), Slot("note"))
  expect check_shift([start, end, note]) fails :slot_not_found("note")
  expect check_shift([start, end]) fails :unusable_plain_value("start")
  expect check_shift([start, Slot("end", plain: "77"), note]) fails :unusable_plain_value("start")
}

// Doubled, the value has a size of 10. That makes 01 before a 12:30, and its tens digit makes 12:30
// before a 2:30h.
test "another slot's plain value doesn't upset the count of a doubled one" {
  (template, plain) = each(
    ("x = '$size$start, $size12:30' AND y = '$room'", "77"),
    ("x = '$size$start, $size12:30' AND y = '$room'", "01"),
    ("x = '$start, 12:30' AND y = '$tens$room'", "2:30h"),
    ("x = '$start12:30$tens$room'", "2:30h"),
  )

  expect check_booking(plain, none, (start, room) => {
    if not start.starts_with("12:30") { fail Refused {} }
    template
      .replace("$size", "{start.size}")
      .replace("$tens", "{start.size / 10}")
      .replace("$start", start)
      .replace("$room", room)
  }) fails :unusable_plain_value("start")
}

// A plain value, and the one that locates its slot. Most can overlap themselves or each other.
table Locator | plain: Str | next: Str {
  time        | "12:30"    | "12:31"
  number      | "1211"     | "1212"
  code        | "a0"       | "a1"
  bordered    | "1a1"      | "1a2"
  repeated    | "baba"     | "babb"
}

// `day` is worked out from the slot's value. `head` and `tail` are fixed text, and are the next
// value less its last character and less its first.
type Piece = slot | other | plain | next | head | tail | day | tag

type Pieces = List<Piece> where it.size <= 3

// A builder that's picky only takes values that begin with the plain one.
data Page { word: Locator, pieces: List<Piece>, is_picky: Bool }

fn Page.spell(self, value: Str, other: Str, day: Str) -> Text {
  next = @word.next
  @pieces
    .map(piece => match piece {
      :slot => value
      :other => other
      :plain => @word.plain
      :next => next
      :head => next[..next.size - 1]
      :tail => next[1..]
      :day => day
      :tag => "<>"
    })
    .join("")
}

fn Page.build(self, value: Str, other: Str) -> Text {
  if @is_picky and not value.starts_with(@word.plain) { fail Refused {} }

  // A template with the next value in it, and text that moves, can't be told from a pager.
  is_still = @spell(@word.plain, "|", "|").contains(@word.next)
  day = if value == @word.plain or is_still { "x" } else { "yy" }
  @spell(escape(value), escape(other), day)
}

// Whether the harmless output has either plain value by chance. The error may then name either.
fn Page.is_tangled(self, other: Str) -> Bool {
  output = @spell(@word.plain, other, "x")
  var found = 0
  for at in 0..output.size {
    found += Int(output[at..].starts_with(@word.plain)) + Int(output[at..].starts_with(other))
  }

  found > @pieces.count(piece => piece is :slot | :other | :plain)
}

// The other slot's plain values are cut from what the builder writes while the slot is located.
fn Page.other_values(self) -> List<Text> {
  var values = Set<Text>.of(["zq1x"])
  value = if @is_picky { @word.plain.repeat(2) } else { Text(@word.next) }
  for output in @spell(value, "<>", "yy").split_text("<>") {
    for start in 0..output.size {
      for end in start + 2..=min(output.size, start + 5) { values.add(output[start..end]) }
    }
  }

  values.keys()
}

// `at` is the slot's position in the list of the two.
fn Page.expect_error(self, at: Size) {
  for other in @other_values() {
    var slots: List<Slot> = [Slot("other", plain: other)]
    slots.insert(at, Slot("slot", plain: @word.plain))
    _ = structure_guard.check(slots, ["<"], values => {
      @build(values[at], values[1 - at])
    }, markup.tokenize, markup.decode, 2) catch Problem(problem) {
      expect problem == :unusable_plain_value("slot")
        or (problem == :unusable_plain_value("other") and @is_tangled(other))
      continue
    }

    panic("there was no error with {other}")
  }
}

test "a plain value in the template is an error, whatever plain value another slot has" (
  word: Locator,
  before: Pieces,
  between: Pieces,
  after: Pieces,
) {
  (first, second) = each((Piece.slot, Piece.plain), (Piece.plain, Piece.slot))
  var pieces = before + [first] + between + [second] + after
  if not pieces.has(:other) { pieces.extend([:tag, :other]) }
  Page { word, pieces, is_picky: each(false, true) }.expect_error(each(0, 1))
}

test "so it is if that value is in the worked-out text, and ends a copy of the next value too" {
  pieces: List<Piece> = [:day, :head, :other, :slot, :plain, :day]
  Page { word: :number, pieces, is_picky: false }.expect_error(0)
}

// 4. Drawn templates
//
// The template and the plain values are made of a few letters, so that they often run into each
// other.

table Word | text: Str {
  a        | "a"
  b        | "b"
  aa       | "aa"
  ab       | "ab"
  ba       | "ba"
  aba      | "aba"
  nine     | "9"
  accented | "é9"
  symbol   | "<a"
  default  | "zq0x"
}

// A tag divides the text into tokens. Its name is a word too, but it's syntax and not data.
type Part = first | second | fixed(Word) | tag

type Parts = List<Part> where it.size <= 7

// A slot whose plain value is none gets the default one.
data Template { parts: Parts, plain: [Word?; 2] }

fn Template.slots(self) -> List<Slot> {
  [
    Slot("first", @plain[0].map(word => Text(word.text))),
    Slot("second", @plain[1].map(word => Text(word.text))),
  ]
}

fn Template.plain_value(self, slot: Int) -> Text {
  if @plain[slot] is some(word) { word.text } else { "zq{slot}x" }
}

fn Template.spell(self, first: Str, second: Str, tag: Str, write: fn(Str) -> Text) -> Text {
  var page = ""
  for part in @parts {
    match part {
      :first => page.add(first)
      :second => page.add(second)
      :fixed(word) => page.add(write(word.text))
      :tag => page.add(tag)
    }
  }

  page
}

const slot_parts: List<Part> = [:first, :second]

fn Template.touches(self, left: Int, right: Int) -> Bool {
  for at in 1..@parts.size {
    if @parts[at - 1] == slot_parts[left] and @parts[at] == slot_parts[right] { return true }
  }

  false
}

// Whether each slot is written, and its plain value is nowhere else in the data. This knows where
// the slots are from the template, which the package can't see.
fn Template.is_clear(self) -> Bool {
  data = @spell(@plain_value(0), @plain_value(1), "|", word => word)
  [0, 1].all(slot => {
    plain = @plain_value(slot)
    var found = 0
    for at in 0..data.size {
      if data.bytes[at..].starts_with(plain) { found += 1 }
    }

    found > 0 and found == @parts.count(part => part == slot_parts[slot])
  })
}

// What the builder does with a value. It's the ampersand that it refuses or forgets.
// One that takes only symbols refuses every harmless value but its plain one.
type Habit = escapes | refuses_symbols | takes_only_symbols | forgets_to_escape

const symbol_chars = ascii_set("<&lt;")

fn Habit.write(self, value: Str, plain: Str) -> Text {
  if value == plain { return escape(value) }
  match self {
    :escapes => escape(value)
    :refuses_symbols => if value.has('&') { fail Refused {} } else { escape(value) }
    :takes_only_symbols => if value.trim_chars(symbol_chars).is_empty() {
      escape(value)
    } else {
      fail Refused {}
    }
    :forgets_to_escape => value.replace("<", "&lt;")
  }
}

fn Template.check(self, habits: [Habit; 2]) -> Report {
  structure_guard.check(
    @slots(),
    ["<", "&lt;"],
    values => {
      first = habits[0].write(values[0], @plain_value(0))
      second = habits[1].write(values[1], @plain_value(1))
      @spell(first, second, "<aba>", escape)
    },
    markup.tokenize,
    markup.decode,
    max_symbols: 2,
  )
}

fn expect_verdicts_or_error(template: Template, habits: [Habit; 2]) {
  report = template.check(habits) catch Problem(problem) {
    expect not template.is_clear()
    expect problem is :unusable_plain_value(_) | :slot_not_found(_)
    return
  }

  expect template.is_clear()
  for at, slot in report.slots {
    // An ampersand that's left bare joins up with a value right after it, which fails both slots.
    is_joined = habits[1 - at] == :forgets_to_escape and template.touches(1 - at, at)
    expect slot.passed() == (habits[at] != :forgets_to_escape and not is_joined)
  }
}

test "a template gets the right verdicts if its slots can be found, and an error if not" (
  template: Template,
  habits: [Habit; 2],
) {
  expect_verdicts_or_error(template, habits)
}

// Drawn templates seldom have both slots, so this tries every short one that does.
test "so does every template with a word before, between and after its slots" {
  gaps: List<List<Part>> = [
    [],
    [:tag],
    [:fixed(:a)],
    [:fixed(:b)],
    [:fixed(:ab)],
    [:fixed(:default)],
  ]
  plain: [Word?; 2] = [
    each(none, :aa, :ab, :aba, :accented, :symbol),
    each(none, :b, :ba, :aa, :nine),
  ]
  habits: [Habit; 2] = each(
    [:escapes, :refuses_symbols],
    [:escapes, :forgets_to_escape],
    [:takes_only_symbols, :escapes],
  )
  for before in gaps {
    for between in gaps {
      for after in gaps {
        parts = before + [Part.second] + between + [Part.first] + after
        expect_verdicts_or_error(Template { parts, plain }, habits)
      }
    }
  }
}
