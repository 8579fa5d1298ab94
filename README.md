# structure_guard
Checks that values placed into generated markup, queries or delimited text stay data. You give it your builder, a tokenizer and a decoder, and the notation's special symbols. It fills each slot with combinations of those symbols, and compares the tokens with those of a harmless run. A slot passes only if, every time, the structure is unchanged and the value decodes back exactly, or the builder explicitly refuses a value that you didn't require.

Add it to a project with `stet add DIR acme/structure_guard`, where DIR is this folder. This program checks a builder that escapes `&` but forgets `=`:

```stet
import acme/structure_guard { Slot, Token }

fn build(values: [Text]) -> Text { "q={values[0].replace("%", "%25").replace("&", "%26")}&page=1" }

fn tokenize(query: Str) -> List<Token>? {
  var tokens = List<Token>()
  for pair in query.split('&') {
    [key, value] = pair.split('=').list() else return none
    tokens.extend([Token { kind: "key", text: key }, Token { kind: "value", text: value }])
  }

  tokens
}

fn decode(token: Token) -> Text? {
  if token.kind == "value" { token.text.percent_decode() } else { none }
}

fn main() {
  report = structure_guard.check([Slot("search")], ["&", "=", "%"], build, tokenize, decode)
  Console.print("{report}")
}
```
```text
search: FAILED (60 intact, 0 refused, 105 faulty)
  missing escape with search = "="
    the output was "q==&page=1"
    the tokenizer rejected it
```
In a test, call `report.require_passed()`, which fails with the report unless every slot passed. demo/main.stet is a longer program, which checks a SQL builder before and after it's mended.

## What you supply
| Argument of `check` | What it is |
|-|-|
| `slots` | `Slot("name")` for each value that the builder takes. The harmless run gives it a word such as `zq0x`, and finds the slot by that. If the builder needs something else, write `Slot("age", plain: "4711")`, with a value that's nowhere else in the output. It also takes `required` and `length`, which are described below. |
| `symbols` | Whatever means something in the notation. List whole escapes and longer marks too, such as `&lt;` and `]]>`. |
| `build` | Makes the text from a value for each slot, in order. To refuse, it fails with `Refused {}`. Any other failure ends the check, and is passed on. |
| `tokenize` | Splits a text into tokens, or returns none if it's malformed. A token's `text` is as it was written, with its quotes and escapes. A value has to lie within one token, whose kind doesn't depend on the value, so a CSV field has the same kind with or without quotes. A token may hold fixed text and other slots too. |
| `decode` | Returns what a token of data stands for. It returns none for malformed data, and for syntax, which then has to be the same in every run. If syntax rightly varies, as a length does, give its token a fixed text. |
| `max_symbols` | The most symbols in one combination: 3 by default, and at least 2. |
| `only` | The names of the slots to check, if that isn't all of them. It's described below. |

Each slot gets every combination, and the beginnings and ends of symbols, alone and with harmless text around them. Each two slots that are neighbors in the output get every combination cut in two. A slot that follows itself is its own neighbor, and gets the second part and then the first, as in `lt;&`, with and without its plain value between them. A place in a comment, or in another part that your tokenizer skips, has neighbors like any other, and those on either side of it are tried together too. The number of runs grows as the number of symbols to the power of `max_symbols`. With a simple builder, 5 slots and 12 symbols took 0.1 s, and 20 slots and 20 symbols took 5 s, or 30 s when every run was faulty. A page of 200 rows with 8 symbols took 2 s, whether or not each row had a fault. A page whose every row brings back a different wrong value may be much slower.

To locate a slot, the check also gives it a value like its plain one, such as `4712` for `4711`, and a few others if that doesn't settle it. Such a run fails the slot if the output can't be read, its structure differs, or the value is missing from a token that held the plain value. Other data may differ in it, as a total or a weekday would, and may even equal the plain value, as a link to the page before does. It's only in the counts if it's faulty.

A copy of the value that's written as it is and read as something else never counts as other data. So `to=%2B15550100&notify=+15550100` fails with a missing escape, even if the builder takes nothing but phone numbers.

## What a slot has to carry
A builder could pass by refusing every quote, or by going wrong only on long values. A slot has two optional settings against that. This builder does both:

```stet
import acme/structure_guard { Refused, Slot, Token }

fn build(values: [Text]) -> Text {
  if values[0].has('\'') { fail Refused {} }
  values[0].percent_encode().first_chars(60)
}

fn tokenize(text: Str) -> List<Token>? { [Token { kind: "value", text }] }
fn decode(token: Token) -> Text? { token.text.percent_decode() }

fn main() {
  name = Slot("name", required: ["O'Brien", "Zoë", ""], length: 60)
  report = structure_guard.check([name], ["%"], build, tokenize, decode)
  Console.print("{report}")
}
```
```text
name: FAILED (148 intact, 0 refused, 43 faulty)
  lost characters with name = "%%%%%%%%%%%%%%%%%%%%%"
    the output was "%25%25%25%25%25%25%25%25%25%25%25%25%25%25%25%25%25%25%25%25"
    "%%%%%%%%%%%%%%%%%%%%%" came back as "%%%%%%%%%%%%%%%%%%%%"
  missing escape with name = "zq0xzq0xzq0xzq0xzq0x"..."xzq0xzq0xzq0xzq0xzq%" (59 characters)
    the output was "zq0xzq0xzq0xzq0xzq0xzq0xzq0xzq0xzq0xzq0xzq0xzq0xzq0xzq0xzq%2"
    the decoder rejected value "zq0xzq0xzq0xzq0xzq0xzq0xzq0xzq0xzq0xzq0xzq0xzq0xzq0xzq0xzq%2"
  refused value with name = "O'Brien"
    the builder refused it
```

**`required`** lists real values that the builder has to accept. Each is run in its slot, with plain values in the others. The structure has to be unchanged, and every token that holds a slot has to decode exactly. Data in a token that holds no slot may differ, as a total would. Refusing a required value fails the slot, and counts as a faulty run. Refusing any other is no fault, even if it contains a required one. You can require the empty value, but your tokenizer then has to keep an empty token in its place, as between `<b>` and `</b>`.

**`length`** is a number of characters (code points) from 1 to 4,096, and any other is a `Problem`. Filler is the slot's plain value, repeated and cut to any number of characters. The slot also gets every value up to its length that's filler alone, filler and then one symbol, or one symbol repeated, so you needn't know where your builder cuts or folds its text. These are ordinary awkward values: they may be refused, and no other data may change with them. They aren't divided across neighbors. A length takes no other value away, and doesn't limit required ones.

So a length fails a correct builder that also writes data worked out from the value, such as its size or a checksum. There are two things that you can do:
- Have your tokenizer give that data a token of its own with a fixed text, so that it's the same in every run. That data then isn't checked.
- Or leave out the length, and list the long values that matter as `required`, since a token that holds no slot may differ for those. This only helps if that data doesn't change with the other awkward values, as when the builder takes only digits and refuses them all.

A value counts once in its slot. One that's both required and awkward mustn't be refused, and no other data may change with it.

With a simple builder, a length of 4,096 took under a second with 20 symbols, or up to 5 s when the builder cut its text. Shortening a fault that needs a long value takes many runs: about 50,000 for 4,000 characters, and 900,000, or two minutes, for a required value that needed 16,000.

## Checking just some slots
While you mend one slot of a large template, name it in `only`. You still describe every slot, and the builder still gets a value for each. This one forgets to escape two of its three:

```stet
import acme/structure_guard { Slot, Token }

fn build(values: [Text]) -> Text { "{values[0].percent_encode()}/{values[1]}/{values[2]}" }
fn tokenize(path: Str) -> List<Token>? { path.split('/').map(text => Token { kind: "part", text }) }
fn decode(token: Token) -> Text? { token.text.percent_decode() }

fn main() {
  slots = [Slot("name"), Slot("city"), Slot("zip")]
  report = structure_guard.check(slots, ["/"], build, tokenize, decode, only: ["name"])
  Console.print("{report}")
}
```
```text
name: passed (13 intact, 0 refused, 0 faulty)
not checked: city, zip
```

The report has the named slots once each, in the order that they were described, and passes if they all do. Each has the verdict, counts and examples that it would in a check of every slot. The others get no verdict, and their required values and lengths aren't tried. `report.not_checked()` returns their names.

A named slot still gets the combinations that are divided between it and a neighbor, named or not. A fault that takes both values fails it, and the example shows both. A fault that the neighbor has alone doesn't, but can hide one of the pair, so check every slot when you're done.

A name that's no slot's is the `Problem` `:unknown_slot(name)`, and an empty list is `:no_slots_named`. Every slot is still located, and a mistake in describing one is an error whether or not it's named. With 20 slots and 20 symbols, naming one took less than a tenth of the time.

## What you get
`report.passed()` is the verdict, and `report.slots` has each checked slot's verdict, counts of runs and `examples`. `report.values_of(example)` returns what to give the builder to see one again. The `slot` of an example's fill is a position among all the slots that you described, so it's only an index into `report.slots` if none was left out.

| An example's `kind` | What happened |
|-|-|
| `:missing_escape` | The structure changed, the output couldn't be read, or the value was written as it is and read as something else. |
| `:double_escape` | What came back is still an escaped form of the value. |
| `:lost_characters` | The value came back with characters left out. |
| `:changed_value` | It came back wrong in another way, or other data changed with it. |
| `:refused_value` | The builder refused a required value. Each of these is listed, after the other examples, with an empty `output`. |

A missing or double escape that leaves the structure as it was can be named as lost characters or a changed value, above all if the slot's plain value needs escaping itself. The slot fails all the same.

If the check can't be made, as when a slot isn't in the harmless output, its plain value is there for another reason, or the output differs from run to run, `check` fails with a `Problem`.

A pass is evidence about the values that were tried, as your tokenizer and decoder read them. It says nothing of other symbols or longer combinations, or of the empty value unless it's required. A builder that refuses every awkward value passes unless one is required, so look at the counts. There are more limits:
- If the plain value needs escaping itself, a second copy that's escaped twice can't be told from data worked out from the value. It may pass if the builder refuses the awkward values. So choose a plain value that needs no escaping, where your builder takes one.
- A locating value that comes back with something added fails nothing, so a builder that takes only digits and writes `4712` as `47122` passes. A required value closes that gap: require `4712`, and it fails.
- Data that's worked out from a value, and happens to be written just as the value is, is taken for a copy with a missing escape. That's so for `&amp;` if a copy in capitals is written as `&amp;AMP;`.
- In a part that your tokenizer skips, a slot is only found where its plain value stands as it is. If it's escaped or altered there, that place may not be tried with its neighbors. A slot that's in no token of data is an error.
- A slot's pass is only final once its neighbors pass too, since a neighbor's own fault can hide a fault of the pair.
- A plain value that's also in the template can get a correct builder blamed, if that builder insists on it as a prefix, or takes no other value like it. It also gets no error if it looks like a pager: worked-out text changes its length on both sides of it in one token, and that token's fixed or worked-out text has the locating value too. Choose one that's nowhere else in the output.

## What's proved
A run is one call of your builder, with the values being tried in one or two slots and plain values in the rest. It's intact, refused or faulty. Without `only`, every slot counts as named.

These hold of every report that `check` returns, for any number of slots and symbols.

**Which slots are reported**
- There's a verdict for each named slot and no other, in order and under its name. `report.unchecked` has all the others, in order.
- If you gave `only`, it wasn't empty, and each name in it is a slot's.

**What was tried**
- Every sequence of up to `max_symbols` symbols was run in every named slot.
- Every two symbols, and every symbol cut in two, were run across every two neighboring places that were found, unless neither is a named slot's. If both places are one slot's, it was given the second part and then the first. That holds both with and without the places that your tokenizer skips. Finding the places and their order is only tested.
- If a named slot has a length, every symbol was run in it at every position where it fits. That the characters before it are filler is only tested.
- The last run of all had only the plain values, and was intact.

**Who passes and who fails**
- A named slot fails if a run with a value in it alone was faulty, even a run made to locate the slot or to shorten an example.
- A faulty run of a pair fails each of the two slots that's named. But if one value is faulty alone, it need only fail that value's slot, and then only if that one is named.
- So if a report passed, every faulty run had a value in a slot that isn't named. With every slot named, no run was faulty.
- A slot only passes if each of its required values had a run of its own that was intact.
- A slot only fails if it had a faulty run alone, or in a pair whose values had no fault alone, or if the builder refused one of its required values.
- A slot fails exactly if it has an example, and each of its examples has a value that was tried in that slot.
- No slot has two examples that give the builder the same values and show the same kind of fault. Which examples it has is only tested.
- `require_passed()` fails exactly if a slot did.

**How a run is judged,** if your builder, tokenizer and decoder only compute
- It's refused exactly when the builder fails with `Refused`.
- It's intact exactly when its output has as many tokens as the harmless run's, of the same kinds and with the same syntax, and its data meets the run's rule. Any other output is faulty.
- The strict rule is that each token of data decodes to the harmless run's text with the values in their places. The combinations, pairs and lengths above are all held to it.
- The rule for required values is the same, except that a token that holds no slot only has to decode. A required value is held to this rule or to the strict one.
- The rule for locating a slot is that each token of data decodes, and has the slot's value in it often enough. Working out how often is only tested.
- Under those last two rules, the run is also faulty if a copy of its value was found that's written as it is and read as something else. Finding such copies is only tested.

Which rule the other runs get is only tested. Those that locate a slot get the third, and those that shorten or confirm an example get the rule of the run that showed its fault.

That an example still shows the same kind of fault is checked on every call: it's run again after any shortening, and `check` fails if it doesn't. It's proved that no example in a report skipped this, and that each has that run's values and kind, and what the builder wrote in it. If the builder refused, the example is a refused value that the slot requires, with an empty output.

The proofs take the baseline, which is the harmless run's tokens with the slots' places marked, as it's given. Marking them is proved to lose none of the text, but that they're the right places is only tested. So is that no value reaches the builder outside a run. Nothing is proved about whether `check` ends, how long it takes or whether it can panic, or that it only fails with a `Problem` when it should.

## What's only tested
- Making the baseline and finding the slots in it, and the errors when that can't be done. Templates and plain values are drawn so that they often overlap, and each has to get the right verdicts or an error. So are pages with numbers that are worked out from the value. A template that has one slot's plain value is checked with many plain values for another slot, cut from the output, and has to get the error with each.
- That a copy of a plain, locating or required value that's written as it is and read as something else fails its slot. It's tried in four notations, alone and beside other text and copies. Correct builders are drawn whose escapes spell their values by chance, and have to pass.
- Finding the places that a tokenizer skips. Templates are drawn with data, comments and syntax, and have to get just the pairs that they call for.
- That a builder which changes for good, at any run of a check, gets an error.
- That your tokenizer's and decoder's answers, and that baseline, are what each run is judged by, and that only the runs about locating a slot, or about a required value that isn't awkward, let other data differ. A builder is broken for each value that it's given in turn, and has to fail with that value.
- The other values that are tried: those with harmless text around or between them, the parts of symbols, and the other cuts across neighbors. They're compared with a model, for up to 70 slots, 70 symbols or 40 symbols in a row.
- The values that a length adds, which are compared with a model for lengths up to 40. That a value is run once, that every refused required value is listed and in order, and that one slot's settings leave the others' counts alone.
- That a named slot is reported just as in a check of every slot, that `values_of` gives the same values, and that a correct builder gets no run for the others but to locate them or to pair them with a named neighbor. Checks of drawn builders are compared with and without `only`.
- That more rows of a faulty slot take no more calls of your tokenizer, and that one cut gets one example. A script times a page of 200 rows, and a length of 4,096.
- The counts, the naming of faults, shortening, the choice of examples and the printed report. The tests use HTML, SQL, CSV, JSON, form and settings builders whose faults are known.
