const plain: List<Text> = ["A", "BB"]

test "each plain value becomes a hole, however often it occurs" {
  pattern = Pattern("é BBA, A!", plain)
  expect pattern.slots() == [1, 0, 0]
  expect pattern.fill(["x", "y"]) == "é yx, x!"
}

test "a value that looks like another slot's plain value is left alone" {
  expect Pattern("A BB", plain).fill(["BB", "A"]) == "BB A"
}

test "filling in the plain values gives the text back" (parts: List<(Text, Bool)>) {
  text = parts.map(((part, is_first)) => part + if is_first { "A" } else { "BB" }).join("")
  expect Pattern(text, plain).fill(plain) == text
}
