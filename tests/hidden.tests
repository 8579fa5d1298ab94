// Rule 6 in NOTES.md holds whatever plain values the other slots have.

import structure_guard { Problem, Refused, Report, Slot }
import ./markup
import ./sql { escape }

fn check_booking(room: Text, only: [Text]?, build: fn(Str, Str) -> Text fails Refused) -> Report {
  structure_guard.check(
    [Slot("start", plain: "12:30"), Slot("room", plain: room)],
    sql.symbols,
    values => build(escape(values[0]), escape(values[1])),
    sql.tokenize,
    sql.decode,
    only: only,
  )
}

fn booking(start: Str, room: Str) -> Text { "x = '{start}12:30-12:31' AND y = '{room}'" }

// With 12:31 in the slot, there's an 11 where that meets the template's 12:30.
test "a plain value in the template is an error, even if another's turns up across its start" {
  expect check_booking(each("11", "77"), none, booking) fails :unusable_plain_value("start")
}

test "so it is if the builder takes only digits and colons" {
  expect check_booking("11", none, (start, room) => {
    if not start.bytes.all(byte => byte.is_digit() or byte == ':') { fail Refused {} }
    booking(start, room)
  }) fails :unusable_plain_value("start")
}

test "so it is if only the other slot is named" {
  expect check_booking("11", ["room"], booking) fails :unusable_plain_value("start")
}

test "both slots pass if the template has other times" {
  report = check_booking("11", none, (start, room) => "x = '{start}12:29-12:31' AND y = '{room}'")
  expect report.slots.map(slot => (slot.passed(), slot.intact)) == [(true, 100), (true, 100)]
}

fn check_paragraph(ending: Str) -> Report {
  structure_guard.check([Slot("a", plain: "1a"), Slot("b", plain: "a0")], ["<", "&"], values => {
    (a, b) = (markup.escape(values[0]), markup.escape(values[1]))
    "<p>aa{a}{a}{b}{ending}</p>"
  }, markup.tokenize, markup.decode)
}

test "an earlier slot's plain value doesn't hide a later one's" {
  expect check_paragraph("a02a") fails :unusable_plain_value("b")
  check_paragraph("2a").require_passed()
}

// The weekday moves the template's 12:30 from both ends of its token.
test "another slot's plain value doesn't stand in for the value that locates a slot" {
  (hour, plain) = each(("", "77"), ("", "12:31"), ("12:", "31"))
  expect check_booking(plain, none, (start, room) => {
    day = if start == "12:30" { "Monday" } else { "Tuesday" }
    "x = '{day} 12:30, {day} {start} to {hour}{room}'"
  }) fails :unusable_plain_value("start")
}

test "nor does it if the worked-out text has a copy of that plain value, or a part of the new one" {
  (worked_out, ending) = each(("day 31", "12:$room $day"), ("at 12:", "$day$room"))
  expect check_booking("31", none, (start, room) => {
    day = if start == "12:30" { "today" } else { worked_out }
    "x = '{day}, 12:30, {start} to {ending.replace("$day", day).replace("$room", room)}'"
  }) fails :unusable_plain_value("start")
}

// Doubled, the value has a size of 10. That makes 01 before a 12:30, and its tens digit makes 12:30
// before a 2:30h.
test "another slot's plain value doesn't upset the count of a doubled one" {
  (template, plain) = each(
    ("x = '$size$start, $size12:30' AND y = '$room'", "77"),
    ("x = '$size$start, $size12:30' AND y = '$room'", "01"),
    ("x = '$start, 12:30' AND y = '$tens$room'", "2:30h"),
    ("x = '$start12:30$tens$room'", "2:30h"),
  )

  expect check_booking(plain, none, (start, room) => {
    if not start.starts_with("12:30") { fail Refused {} }
    template
      .replace("$size", "{start.size}")
      .replace("$tens", "{start.size / 10}")
      .replace("$start", start)
      .replace("$room", room)
  }) fails :unusable_plain_value("start")
}

// A plain value, and the one that locates its slot. Most can overlap themselves or each other.
table Word | plain: Str | next: Str {
  time     | "12:30"    | "12:31"
  number   | "1211"     | "1212"
  code     | "a0"       | "a1"
  bordered | "1a1"      | "1a2"
  repeated | "baba"     | "babb"
}

// `day` is worked out from the slot's value. `head` and `tail` are fixed text, and are the next
// value less its last character and less its first.
type Part = slot | other | plain | next | head | tail | day | tag

type Parts = List<Part> where it.size <= 3

// A builder that's picky only takes values that begin with the plain one.
data Page { word: Word, parts: List<Part>, is_picky: Bool }

fn Page.spell(self, value: Str, other: Str, day: Str) -> Text {
  next = @word.next
  @parts
    .map(part => match part {
      :slot => value
      :other => other
      :plain => @word.plain
      :next => next
      :head => next[..next.size - 1]
      :tail => next[1..]
      :day => day
      :tag => "<>"
    })
    .join("")
}

fn Page.build(self, value: Str, other: Str) -> Text {
  if @is_picky and not value.starts_with(@word.plain) { fail Refused {} }

  // A template with the next value in it, and text that moves, can't be told from a pager.
  is_still = @spell(@word.plain, "|", "|").contains(@word.next)
  day = if value == @word.plain or is_still { "x" } else { "yy" }
  @spell(markup.escape(value), markup.escape(other), day)
}

// Whether the harmless output has either plain value by chance. The error may then name either.
fn Page.is_tangled(self, other: Str) -> Bool {
  output = @spell(@word.plain, other, "x")
  var found = 0
  for at in 0..output.size {
    found += Int(output[at..].starts_with(@word.plain)) + Int(output[at..].starts_with(other))
  }

  found > @parts.count(part => part is :slot | :other | :plain)
}

// The other slot's plain values are cut from what the builder writes while the slot is located.
fn Page.other_values(self) -> List<Text> {
  var values = Set<Text>.of(["zq1x"])
  value = if @is_picky { @word.plain.repeat(2) } else { Text(@word.next) }
  for output in @spell(value, "<>", "yy").split_text("<>") {
    for start in 0..output.size {
      for end in start + 2..=min(output.size, start + 5) { values.add(output[start..end]) }
    }
  }

  values.keys()
}

// `at` is the slot's position in the list of the two.
fn Page.expect_error(self, at: Size) {
  for other in @other_values() {
    var slots: List<Slot> = [Slot("other", plain: other)]
    slots.insert(at, Slot("slot", plain: @word.plain))
    _ = structure_guard.check(slots, ["<"], values => {
      @build(values[at], values[1 - at])
    }, markup.tokenize, markup.decode, 2) catch Problem(problem) {
      expect problem == :unusable_plain_value("slot")
        or (problem == :unusable_plain_value("other") and @is_tangled(other))
      continue
    }

    panic("there was no error with {other}")
  }
}

test "a plain value in the template is an error, whatever plain value another slot has" (
  word: Word,
  before: Parts,
  between: Parts,
  after: Parts,
) {
  (first, second) = each((Part.slot, Part.plain), (Part.plain, Part.slot))
  var parts = before + [first] + between + [second] + after
  if not parts.has(:other) { parts.extend([:tag, :other]) }
  Page { word, parts, is_picky: each(false, true) }.expect_error(each(0, 1))
}

test "so it is if that value is in the worked-out text, and ends a copy of the next value too" {
  parts: List<Part> = [:day, :head, :other, :slot, :plain, :day]
  Page { word: :number, parts, is_picky: false }.expect_error(0)
}
