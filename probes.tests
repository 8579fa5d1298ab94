test "combinations have the fewest symbols first, and end with parts of symbols" {
  expect combinations(["<", "é>"], 2) == ["<", "é>", "<<", "<é>", "é><", "é>é>", "é", ">"]
}

test "a text that symbols spell in two ways is listed once" {
  expect combinations(["-", "--"], 2) == ["-", "--", "---", "----"]
}

test "there's a combination for each sequence of symbols" {
  expect combinations(["a", "b", "c"], 4).size == 3 + 9 + 27 + 81
}

test "a slot gets each combination alone, and with harmless text on either side or between" {
  expect slot_values(["<", "<<"], ["<"], "p")
    == ["<", "p<", "<p", "p<p", "<<", "p<<", "<<p", "p<<p", "<p<"]
}

test "a slot that follows itself also gets each combination turned round, but no value twice" {
  expect slot_values(["<<", "]é"], ["<"], "p", follows_itself: true)
    == slot_values(["<<", "]é"], ["<"], "p") + ["é]", "ép]"]
}

test "a slot is only its own neighbor if no other comes between" {
  expect neighbors([1, 0, 0, 1, 2], []).filter(pair => pair.0 == pair.1) == [(0, 0)]
}

test "neighbors get each combination cut between every two characters" {
  expect divided_values(["<", "]é>"], "p", "q")
    == [("]", "é>"), ("p]", "é>q"), ("]é", ">"), ("p]é", ">q")]
}

test "neighbors are listed once for each order that they're in" {
  expect neighbors([2, 0, 0, 2, 0, 1], []) == [(2, 0), (0, 0), (0, 2), (0, 1)]
  expect neighbors([0], [0]) == [] and neighbors([], []) == []
}

test "those of a skipped place come after those that the tokens have" {
  expect neighbors([0, 1, 2], [0, 2, 1, 2]) == [(0, 1), (1, 2), (0, 2), (2, 1)]
}
