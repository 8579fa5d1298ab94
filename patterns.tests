const plain: List<Text> = ["A", "BB"]

test "each plain value becomes a hole, however often it occurs" {
  pattern = Pattern("é BBA, A!", plain)
  expect pattern.slots() == [1, 0, 0]
  expect pattern.fill(["x", "y"]) == "é yx, x!"
}

test "a value that looks like another slot's plain value is left alone" {
  expect Pattern("A BB", plain).fill(["BB", "A"]) == "BB A"
}

test "filling in the plain values gives the text back" (parts: List<(Text, Bool)>) {
  text = parts.map(((part, is_first)) => part + if is_first { "A" } else { "BB" }).join("")
  expect Pattern(text, plain).fill(plain) == text
}

test "a slot's value can be read back out of a filled pattern" (first: Text, second: Text) {
  pattern = Pattern("<BB A-A>", plain)
  expect pattern.value_of(0, pattern.fill([first, second]), ["?", second]) == first
}

test "no value is read out of a text that doesn't fit the pattern" {
  expect Pattern("<A-A>", plain).value_of(0, each("", "<x-y>", "[x-x]", "<éx-x>"), plain) is none
}

test "copies of a value around its holes are only due while all of that is unchanged" {
  pattern = Pattern("A, A, B or c", ["A", "B"])
  expect pattern.copies_due(0, ", , bc or c", ["c", "bc"]) == 4
  expect pattern.copies_due(0, "c, c, bc or d", ["c", "bc"]) == 2
  expect Pattern("c", ["A"]).copies_due(0, "c", ["c"]) == 0
}
