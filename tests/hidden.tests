// Rule 6 in NOTES.md holds whatever plain values the other slots have.

import structure_guard { Refused, Report, Slot }
import ./markup
import ./sql

fn escape(value: Str) -> Text { value.replace("'", "''") }

fn check_booking(room: Text, only: [Text]?, build: fn(Str, Str) -> Text fails Refused) -> Report {
  structure_guard.check(
    [Slot("start", plain: "12:30"), Slot("room", plain: room)],
    sql.symbols,
    values => build(escape(values[0]), escape(values[1])),
    sql.tokenize,
    sql.decode,
    only: only,
  )
}

fn booking(start: Str, room: Str) -> Text { "x = '{start}12:30-12:31' AND y = '{room}'" }

// With 12:31 in the slot, there's an 11 where that meets the template's 12:30.
test "a plain value in the template is an error, even if another's turns up across its start" {
  expect check_booking(each("11", "77"), none, booking) fails :unusable_plain_value("start")
}

test "so it is if the builder takes only digits and colons" {
  expect check_booking("11", none, (start, room) => {
    if not start.bytes.all(byte => byte.is_digit() or byte == ':') { fail Refused {} }
    booking(start, room)
  }) fails :unusable_plain_value("start")
}

test "so it is if only the other slot is named" {
  expect check_booking("11", ["room"], booking) fails :unusable_plain_value("start")
}

test "both slots pass if the template has other times" {
  report = check_booking("11", none, (start, room) => "x = '{start}12:29-12:31' AND y = '{room}'")
  expect report.slots.map(slot => (slot.passed(), slot.intact)) == [(true, 100), (true, 100)]
}

fn check_paragraph(ending: Str) -> Report {
  structure_guard.check([Slot("a", plain: "1a"), Slot("b", plain: "a0")], ["<", "&"], values => {
    (a, b) = (markup.escape(values[0]), markup.escape(values[1]))
    "<p>aa{a}{a}{b}{ending}</p>"
  }, markup.tokenize, markup.decode)
}

test "an earlier slot's plain value doesn't hide a later one's" {
  expect check_paragraph("a02a") fails :unusable_plain_value("b")
  check_paragraph("2a").require_passed()
}

// The weekday moves the template's 12:30 from both ends of its token.
test "another slot's plain value doesn't stand in for the value that locates a slot" {
  (hour, plain) = each(("", "77"), ("", "12:31"), ("12:", "31"))
  expect check_booking(plain, none, (start, room) => {
    day = if start == "12:30" { "Monday" } else { "Tuesday" }
    "x = '{day} 12:30, {day} {start} to {hour}{room}'"
  }) fails :unusable_plain_value("start")
}

// Doubled, the value has a size of 10. That makes 01 before a 12:30, and its tens digit makes 12:30
// before a 2:30h.
test "another slot's plain value doesn't upset the count of a doubled one" {
  (template, plain) = each(
    ("x = '$size$start, $size12:30' AND y = '$room'", "77"),
    ("x = '$size$start, $size12:30' AND y = '$room'", "01"),
    ("x = '$start, 12:30' AND y = '$tens$room'", "2:30h"),
  )

  expect check_booking(plain, none, (start, room) => {
    if not start.starts_with("12:30") { fail Refused {} }
    template
      .replace("$size", "{start.size}")
      .replace("$tens", "{start.size / 10}")
      .replace("$start", start)
      .replace("$room", room)
  }) fails :unusable_plain_value("start")
}
