const plain: List<Text> = ["A", "BB"]

test similar {
  "zq0x"       => "zq0y"
  "2027-01-09" => "2027-01-08"
  "(Z)é"       => "(Y)é"
  "jazz"       => "jazy"
  "é-"         => none
}

test "a slot's runs have to agree that its plain value is kept" {
  expect agreed_leftover([:kept, :kept]) == :kept
  expect agreed_leftover([:kept, :doubtful]) == :doubtful
  expect agreed_leftover([:kept, :gone, :doubtful]) == :gone and agreed_leftover([]) == :gone
}

test "one of a run's tokens is enough" {
  expect any_leftover([:gone, :kept, :doubtful]) == :kept
  expect any_leftover([:gone, :doubtful]) == :doubtful
  expect any_leftover([:gone, :gone]) == :gone and any_leftover([]) == :gone
}

test "a hole's margins count all but digits" {
  expect margins(Pattern("p. 12 A, BB A!", plain), 0, ["x9", "yyy"]) == [(4, 8), (11, 1)]
}

test "a copy of the plain value is in a hole if it's as far from either end" {
  pattern = Pattern("(A) BB", plain)
  expect has_in_a_hole(pattern, 0, "aba", each("(aba) and y", "ababa) y"), ["abb", "y"])
  expect not has_in_a_hole(pattern, 0, "aba", "[(aba)] y", ["abb", "y"])
}

test "it isn't if it takes a part of another slot's only copy" {
  expect not has_in_a_hole(Pattern("BB A", plain), 0, "11", "0112", ["12", "01"])
}

test "each slot needs a copy of its value that's no other's" {
  expect has_in_order(["[12]", "", "in 12"], [0, 1], ["12", "2"])
  expect not has_in_order([each("12 of", "2 of 12")], [0, 1], ["12", "2"])
}

test "a copy that's wholly or partly in another slot's hole is owed to that slot" {
  expect copies_from_others(Pattern("xy A BB xBB", plain), 0, "xy", ["xy", "yxy"]) == 3
}
