const plain: List<Text> = ["A", "BB"]

test "each plain value becomes a hole, however often it occurs" {
  pattern = Pattern("é BBA, A!", plain)
  expect pattern.slots() == [1, 0, 0]
  expect pattern.fill(["x", "y"]) == "é yx, x!"
}

test "a value that looks like another slot's plain value is left alone" {
  expect Pattern("A BB", plain).fill(["BB", "A"]) == "BB A"
}

test "filling in the plain values gives the text back" (parts: List<(Text, Bool)>) {
  text = parts.map(((part, is_first)) => part + if is_first { "A" } else { "BB" }).join("")
  expect Pattern(text, plain).fill(plain) == text
}

test "a slot's value can be read back out of a filled pattern" (first: Text, second: Text) {
  pattern = Pattern("<BB A-A>", plain)
  expect pattern.value_of(0, pattern.fill([first, second]), ["?", second]) == first
}

test "no value is read out of a text that doesn't fit the pattern" {
  expect Pattern("<A-A>", plain).value_of(0, each("", "<x-y>", "[x-x]", "<éx-x>"), plain) is none
}

test "copies of a value around its holes are only due while all of that is unchanged" {
  pattern = Pattern("A, A, B or c", ["A", "B"])
  expect pattern.copies_due(0, ", , bc or c", ["c", "bc"]) == 4
  expect pattern.copies_due(0, "c, c, bc or d", ["c", "bc"]) == 2
  expect Pattern("c", ["A"]).copies_due(0, "c", ["c"]) == 0
}

test "a hole's margins count all but digits" {
  expect Pattern("p. 12 A, BB A!", plain).margins(0, ["x9", "yyy"]) == [(4, 8), (11, 1)]
}

test "a copy of the plain value is in a hole if it's as far from either end" {
  pattern = Pattern("(A) BB", plain)
  expect pattern.has_in_a_hole(0, "aba", each("(aba) and y", "ababa) y"), ["abb", "y"])
  expect not pattern.has_in_a_hole(0, "aba", "[(aba)] y", ["abb", "y"])
}

test "it isn't if it takes a part of another slot's only copy" {
  expect not Pattern("BB A", plain).has_in_a_hole(0, "11", "0112", ["12", "01"])
}

test "each slot needs a copy of its value that's no other's" {
  expect has_in_order(["[12]", "", "in 12"], [0, 1], ["12", "2"])
  expect not has_in_order([each("12 of", "2 of 12")], [0, 1], ["12", "2"])
}

test "a copy that's wholly or partly in another slot's hole is owed to that slot" {
  expect Pattern("xy A BB xBB", plain).copies_from_others(0, "xy", ["xy", "yxy"]) == 3
}
