#!/bin/sh
# Runs the largest pages and the greatest length through a build, and fails if one is slow.
set -eu
folder=tmp/large
rm -rf $folder
mkdir -p $folder

# A program can't import a module of tests, so it gets a copy.
sed 's|\.\./baseline|structure_guard|' tests/markup.tests > $folder/markup.stet
cat > $folder/main.stet <<'PROGRAM'
import structure_guard { FaultKind, Slot, SlotReport }
import ./markup { escape }

// Each of these takes a second or two. The limit leaves room for a slow and busy machine.
fn check(slot: Slot, symbols: [Text], build: fn(Str) -> Text) -> SlotReport {
  start = Clock.monotonic()
  report =
    structure_guard.check([slot], symbols, values => build(values[0]), markup.tokenize, markup.decode)
  time = Clock.monotonic() - start
  Console.print("{"{report}".lines()[0]} in {time}")
  if time > 30s { panic("that was too slow") }
  report.slots[0]
}

fn insist(slot: SlotReport, counts: (Int, Int), examples: [(FaultKind, Text)]) {
  if (slot.intact, slot.faulty) != counts { panic("the counts are wrong") }
  found = slot.examples.map(each => (each.kind, each.fills[0].value))
  if found != examples { panic("the examples are wrong") }
}

fn list(user: Str) -> Text {
  rows =
    List.filled_by(200, i => "<li><a href=\"/item/{i}\" title=\"For {user}\">Item {i}</a></li>")
  "<ul>{rows.join("")}</ul>"
}

fn check_rows() {
  symbols: List<Text> = ["<", ">", "\"", "'", "&", "&lt;", "&amp;", " "]
  doubled = ["<", ">", "\"", "&"].map(value => (FaultKind.double_escape, Text(value)))
  twice = check(Slot("user"), symbols, user => list(escape(escape(user))))
  insist(twice, (118, 5360), doubled)

  changed = check(Slot("user"), symbols, user => list(escape(user.replace("'", "?"))))
  insist(changed, (3944, 1534), [(:changed_value, "'")])

  mixed = check(Slot("user"), symbols, user => {
    "{list(escape(escape(user)))}<p>{user.replace("<", "&lt;")}</p>"
  })

  insist(mixed, (118, 5360), doubled + [(:missing_escape, "&lt;"), (:missing_escape, "&amp;")])
}

fn check_cut() {
  symbols: List<Text> = [
    "<", ">", "\"", "'", "&", "&lt;", "&gt;", "&amp;", "&quot;", "&#x27;", "=", "/", "<!--", "-->",
    ";", "#", "`", " ", "\t", "\n",
  ]

  cut = check(
    Slot("body", length: 4096),
    symbols,
    body => "<p>{escape(body.first_chars(4000))}</p>",
  )
  filler = "zq0x".repeat(999)
  insist(cut, (176_552, 3419), [
    (:lost_characters, "{filler}zq0xz"),
    (:missing_escape, "{filler}zq0&amp;"),
  ])
}

fn main() {
  check_rows()
  check_cut()
}
PROGRAM

stet build $folder/main.stet -o $folder/main
$folder/main
rm -r $folder
