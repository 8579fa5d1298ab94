// A slot that's written in every row of a page is reported as it would be in one row, and the work
// grows in step with the rows. test/large.sh has these pages at 200 rows.

import structure_guard { FaultKind, Report, Slot, SlotReport }
import ./markup { escape }
import ./reports { counts, examples }

const symbols: List<Text> = ["<", ">", "\"", "'", "&", "&lt;", "&amp;", " "]

// Returns the report, and how many texts were tokenized.
fn check(max_symbols: Int, build: fn(Str) -> Text) -> (Report, Int) {
  var readings = 0
  report = structure_guard.check(
    [Slot("user")],
    symbols,
    values => build(values[0]),
    page => {
      readings += 1
      markup.tokenize(page)
    },
    markup.decode,
    max_symbols,
  )

  (report, readings)
}

fn list(rows: Size, user: Str) -> Text {
  items =
    List.filled_by(rows, i => "<li><a href=\"/item/{i}\" title=\"For {user}\">Item {i}</a></li>")
  "<ul>{items.join("")}</ul>"
}

fn check_rows(build: fn(Size, Str) -> Text) -> SlotReport {
  (_, usual) = check(3, user => build(2, user))
  (report, readings) = check(3, user => build(8, user))
  expect readings == usual
  report.slots[0]
}

fn double_escapes() -> List<(FaultKind, Text)> {
  ["<", ">", "\"", "&"].map(value => (FaultKind.double_escape, Text(value)))
}

test "more rows with a double escape take no more readings" {
  slot = check_rows((rows, user) => list(rows, escape(escape(user))))
  expect counts(slot) == (118, 0, 5360) and examples(slot) == double_escapes()
}

test "nor do more rows with a changed value" {
  slot = check_rows((rows, user) => list(rows, escape(user.replace("'", "?"))))
  expect counts(slot) == (3944, 0, 1534) and examples(slot) == [(:changed_value, "'")]
}

test "a missing escape is still found after all the rows" {
  slot = check_rows((rows, user) => {
    "{list(rows, escape(escape(user)))}<p>{user.replace("<", "&lt;")}</p>"
  })

  expect examples(slot)
    == double_escapes() + [(:missing_escape, "&lt;"), (:missing_escape, "&amp;")]
}
