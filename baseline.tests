fn syntax(text: Str) -> Decoded { Decoded { token: Token { kind: "word", text }, value: none } }

fn string(text: Str, value: Text?) -> Decoded {
  Decoded { token: Token { kind: "string", text }, value }
}

fn greeting() -> Baseline {
  tokens = [syntax("say"), string("'to B, A'", "to B, A"), string("'end'", "end")]
  Baseline(["A", "B"], "say 'to B, A' 'end'", tokens)
}

fn is_kept(tokens: [Decoded]) -> Bool { greeting().is_kept(tokens, ["'", "B"]) }

fn right_tokens() -> List<Decoded> {
  [syntax("say"), string("'to B, '''", "to B, '"), string("\"end\"", "end")]
}

test "slots are listed in the order of the output" {
  expect greeting().places_in_tokens() == [1, 0]
}

test "a run passes if its values decode back, however they're spelled" {
  expect is_kept(right_tokens())
}

test "a token too many or too few doesn't pass" {
  expect not is_kept(right_tokens() + [syntax("or")])
  expect not is_kept(right_tokens()[..2])
}

test "a change to any one token doesn't pass" {
  (at, token) = each(
    (0, syntax("shout")),
    (0, string("say", none)),
    (1, string("'to B, '", "to B, ")),
    (1, string("'to , '''", "to , '")),
    (1, string("'to B, '''", none)),
    (2, string("'End'", "End")),
  )

  var tokens = right_tokens()
  tokens[at] = token
  expect not is_kept(tokens)
}

test "values can be written into one token alone" {
  tokens = [string("'A'", "A"), string("'A B'", "A B"), string("'B'", "B")]
  baseline = Baseline(["A", "B"], "'A' 'A B' 'B'", tokens)
  expect baseline.output_with(1, ["x", "y"]) == "'A' 'x y' 'B'"
}
