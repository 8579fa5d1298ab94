fn alone(value: Str) -> List<Fill> { [Fill { slot: 0, value }] }

test "only what the fault needs is left" (before: Text, between: Text, after: Text) {
  long = alone("{before}<{between}é{after}")
  expect shorten(long, fills => fills[0].value.cut('<').1 is some(rest) and rest.contains("é"))
    == alone("<é")
}

test "characters that can only go in pairs are cut" {
  expect shorten(alone("'''''''"), fills => fills[0].value.size % 2 == 1) == alone("'")
}

test "a value is never emptied" { expect shorten(alone("aaa"), _ => true) == alone("a") }

test "values that can't be cut are left as they are" {
  expect shorten(alone("]]>"), _ => false) == alone("]]>")
}

test "each of two values is cut" {
  long = [Fill { slot: 2, value: "ab-" }, Fill { slot: 1, value: "-cd" }]
  expect shorten(long, fills => (fills[0].value + fills[1].value).contains("--"))
    == [Fill { slot: 2, value: "-" }, Fill { slot: 1, value: "-" }]
}
