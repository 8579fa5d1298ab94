# structure_guard
If you build HTML, SQL, CSV or any other text from a template, a stray quote in a value can change what that text means. This package checks that your values stay data. It calls your code with many awkward values, reads each output back, and gives you a short example of each mistake that it finds.

## Running a check
Add the package to a project with `stet add DIR acme/structure_guard`, where DIR is this folder. This program checks a function that escapes `&` but forgets `=`:

```stet
import acme/structure_guard { Slot, Token }

fn build(values: [Text]) -> Text { "q={values[0].replace("%", "%25").replace("&", "%26")}&page=1" }

fn tokenize(query: Str) -> List<Token>? {
  var tokens = List<Token>()
  for pair in query.split('&') {
    [key, value] = pair.split('=').list() else return none
    tokens.extend([Token { kind: "key", text: key }, Token { kind: "value", text: value }])
  }

  tokens
}

fn decode(token: Token) -> Text? {
  if token.kind == "value" { token.text.percent_decode() } else { none }
}

fn main() {
  report = structure_guard.check([Slot("search")], ["&", "=", "%"], build, tokenize, decode)
  Console.print("{report}")
}
```
```text
search: FAILED (60 intact, 0 refused, 105 faulty)
  missing escape with search = "="
    the output was "q==&page=1"
    the tokenizer rejected it
```

In a test, call `report.require_passed()`, which fails with the report unless every slot passed. demo/main.stet is a longer program, which checks a SQL query before and after it's mended.

You give `check` five things:

| Argument | What it is |
|-|-|
| `slots` | There's one **slot** for each value that goes into your template. |
| `symbols` | The **symbols** are whatever means something in the notation. List whole escapes and longer marks too, such as `&lt;` and `]]>`. |
| `build` | The **builder** is the code being checked. It makes the text from a value for each slot, in order. It may refuse the values by failing with `Refused {}`. Any other failure ends the check, and is passed on. |
| `tokenize` | The **tokenizer** splits a text into tokens, or returns none if it's malformed. A token's `text` is as it was written, with its quotes and escapes. |
| `decode` | The **decoder** returns what a token of data stands for. It returns none for malformed data, and for syntax. |

A value has to lie within one token, which may hold fixed text and other slots too. A token's kind mustn't depend on the value, so a CSV field has the same kind with or without quotes. Syntax has to be the same in every output, so if it rightly varies, as a length does, give its token a fixed text.

## Reading the report
A **run** is one call of your builder. It's **intact** if the structure of the output is unchanged and the values decode back exactly, **refused** if the builder refused them, and otherwise **faulty**. A slot passes if it had no faulty run. A slot that fails has examples, which have been shortened and run again.

| An example's `kind` | What happened |
|-|-|
| `:missing_escape` | The structure changed, the output couldn't be read, or the value was written as it is and read as something else. |
| `:double_escape` | What came back is still an escaped form of the value. |
| `:lost_characters` | The value came back with characters left out. |
| `:changed_value` | It came back wrong in another way, or other data changed with it. |
| `:refused_value` | The builder refused a value that you required, as described below. |

`report.passed()` is the verdict, and `report.slots` has each slot's verdict, counts of runs and `examples`. `report.values_of(example)` returns what to give the builder to see an example again.

If the check can't be made, `check` fails with a `Problem`. That happens, for instance, when a slot isn't in the output, or when the output differs from run to run.

## How a check works
**It makes a harmless run.** Each slot gets its **plain value**, which is a word such as `zq0x`. If your builder needs something else, write `Slot("age", plain: "4711")`, with a value that's nowhere else in the output. Every later run is compared with this one, and has plain values in all but one or two slots.

**It locates the slots.** A **place** is where a slot's value stands in the output, and a slot may have several. To be sure that a place isn't the template's own text, the check gives the slot a **locating value**, such as `4712` for `4711`, and a few others if that doesn't settle it. Such a value has to come back with the structure unchanged. But data that's **worked out** from it, such as a total or a weekday, may differ.

**It tries the awkward values.** Each slot gets every combination of up to three symbols, and the beginnings and ends of symbols, alone and with its plain value around them. No other data may change with these. To set another limit than three, pass `max_symbols`, which has to be at least 2.

**It divides them between neighbors.** Two places are **neighbors** if one follows the other, with or without fixed text between them. Their slots get every combination cut in two, as a **pair** of values, such as `&` and `lt;`. A slot that follows itself gets the second part and then the first, as in `lt;&`. Places in a part that your tokenizer skips, such as a comment, have neighbors too.

## Requiring real and long values
A builder could pass by refusing every quote, or by going wrong only on long values. A slot has two optional settings against that.

`required` lists real values that the builder has to accept, and refusing one is a fault. The structure has to be unchanged, and every token that holds a slot has to decode exactly. Data in other tokens may differ.

`length` is a number of characters (code points) from 1 to 4,096. **Filler** is the slot's plain value, repeated and cut to any number of characters. The slot also gets every value up to its length that's filler alone, filler and then one symbol, or one symbol repeated. So you needn't know where your builder cuts or folds its text. These count as awkward values, and may be refused.

This builder has both mistakes:

```stet
import acme/structure_guard { Refused, Slot, Token }

fn build(values: [Text]) -> Text {
  if values[0].has('\'') { fail Refused {} }
  values[0].percent_encode().first_chars(60)
}

fn tokenize(text: Str) -> List<Token>? { [Token { kind: "value", text }] }
fn decode(token: Token) -> Text? { token.text.percent_decode() }

fn main() {
  name = Slot("name", required: ["O'Brien", "Zoë", ""], length: 60)
  report = structure_guard.check([name], ["%"], build, tokenize, decode)
  Console.print("{report}")
}
```
```text
name: FAILED (148 intact, 0 refused, 43 faulty)
  lost characters with name = "%%%%%%%%%%%%%%%%%%%%%"
    the output was "%25%25%25%25%25%25%25%25%25%25%25%25%25%25%25%25%25%25%25%25"
    "%%%%%%%%%%%%%%%%%%%%%" came back as "%%%%%%%%%%%%%%%%%%%%"
  missing escape with name = "zq0xzq0xzq0xzq0xzq0x"..."xzq0xzq0xzq0xzq0xzq%" (59 characters)
    the output was "zq0xzq0xzq0xzq0xzq0xzq0xzq0xzq0xzq0xzq0xzq0xzq0xzq0xzq0xzq%2"
    the decoder rejected value "zq0xzq0xzq0xzq0xzq0xzq0xzq0xzq0xzq0xzq0xzq0xzq0xzq0xzq0xzq%2"
  refused value with name = "O'Brien"
    the builder refused it
```

## Checking just some slots
While you mend one slot of a large template, name it in `only`. You still describe every slot, and the builder still gets a value for each. This one forgets to escape two of its three:

```stet
import acme/structure_guard { Slot, Token }

fn build(values: [Text]) -> Text { "{values[0].percent_encode()}/{values[1]}/{values[2]}" }
fn tokenize(path: Str) -> List<Token>? { path.split('/').map(text => Token { kind: "part", text }) }
fn decode(token: Token) -> Text? { token.text.percent_decode() }

fn main() {
  slots = [Slot("name"), Slot("city"), Slot("zip")]
  report = structure_guard.check(slots, ["/"], build, tokenize, decode, only: ["name"])
  Console.print("{report}")
}
```
```text
name: passed (13 intact, 0 refused, 0 faulty)
not checked: city, zip
```

A named slot gets the verdict, counts and examples that it would in a check of every slot, so it's still paired with its neighbors. The others get no verdict, and `report.not_checked()` returns their names. An empty list, or a name that's no slot's, is a `Problem`. The `slot` in an example's `fills` is a position among all the slots that you described, so it's only an index into `report.slots` if none was left out.

## Limits
**A pass can miss a mistake.**
- A pass is evidence about the values that were tried, as your tokenizer and decoder read them. It says nothing of other symbols or longer combinations, or of the empty value unless it's required. The values of a length aren't divided between neighbors.
- A builder that refuses every awkward value passes unless one is required, so look at the counts.
- A slot's pass is only final once its neighbors pass too, since a neighbor's own fault can hide a fault of the pair. So after using `only`, check every slot.
- A symbol isn't divided around fixed text, or around an empty value. In `{a}-{b}`, the symbol `<->` isn't tried as `<` and `>`, unless you list those as symbols too.
- A locating value that comes back with something added fails nothing, so a builder that takes only digits and writes `4712` as `47122` passes. It fails if you require `4712`.
- If the plain value needs escaping itself, a second copy that's escaped twice can't be told from worked-out data, and may pass if the builder refuses the awkward values. So choose a plain value that needs no escaping, if you can.
- In a part that your tokenizer skips, a place is only found if the plain value stands there as it is. Otherwise it may not be tried with its neighbors. A slot that's in no token of data is an error.

**A correct builder can be blamed.**
- A correct slot can share its neighbor's blame if the builder compares their two values, since the neighbor's faulty value may be refused when it's tried alone.
- A length fails a builder that also writes worked-out data, such as the value's size or a checksum. You can have your tokenizer give that data a token with a fixed text, which leaves it unchecked. Or you can require the long values that matter in place of a length, but only if that data doesn't change with the awkward values, as when the builder refuses them all.
- Worked-out data that happens to be written just as the value is can be taken for a copy with a missing escape. That's so for `&amp;` if a copy in capitals is written as `&amp;AMP;`.
- If you require the empty value, your tokenizer has to keep an empty token in its place, as between `<b>` and `</b>`.

**A plain value that's also in the template doesn't always get the error that it should.** So choose one that's nowhere else in the output.
- If the builder insists on it as a prefix, or takes no other value like it, there may be no error, and a correct builder may be blamed.
- A template that looks just like a pager, whose link to the page before rightly shows the plain value, gets no error. That takes one token in which worked-out text changes its length on both sides of the plain value, and whose fixed or worked-out text has the locating value too. Another slot's plain value can be a part of that locating value, if worked-out text both completes it and has a second copy of that slot's value.

**An example can mislead,** though its slot fails all the same.
- A missing or double escape that leaves the structure as it was can be named as lost characters or a changed value, above all if the plain value needs escaping itself. A double escape can also be named as a changed value after a skipped comment that holds a slot.
- A cut can be named as a missing escape, as when SQL's `''` is cut to `'` and then escaped.
- Invisible characters, such as a no-break or zero-width space, are printed as they are.

**A check can be slow.** These times are for simple builders.
- The number of runs grows as the number of symbols to the power of `max_symbols`. 5 slots with 12 symbols took 0.1 s. 20 slots with 20 symbols took 5 s, or 30 s when every run was faulty, and less than a tenth of that when one slot was named.
- A page of 200 rows with 8 symbols took 2 s, whether or not each row had a fault. A page whose every row brings back a different wrong value may be much slower.
- A length of 4,096 with 20 symbols took under a second, or up to 5 s when the builder cut its text.
- A long required value can take minutes to shorten, even if the fault needs just one of its characters. One wrong character in the middle of 500,000 took over two minutes. A fault that needed 4,000 characters took about 50,000 runs, and one that needed 16,000 took 900,000 runs and two minutes.

## What's proved
These hold of every report that `check` returns, for any number of slots and symbols. Without `only`, every slot counts as named.

**Which slots are reported**
- There's a verdict for each named slot and no other, in order and under its name. `report.unchecked` has all the others, in order.
- If you gave `only`, it wasn't empty, and each name in it is a slot's.

**What was tried**
- Every sequence of up to `max_symbols` symbols was run in every named slot.
- Every two symbols, and every symbol cut in two, were run across every two neighbors that were found, unless neither is a named slot's. That holds both with and without the places that your tokenizer skips.
- If a named slot has a length, every symbol was run in it at every position where it fits.
- The last run of all had only the plain values, and was intact.

**Who passes and who fails**
- A named slot fails if a run with a value in it alone was faulty, even a run made to locate the slot or to shorten an example.
- A faulty run of a pair fails each of the two slots that's named. But if one value is faulty alone, it need only fail that value's slot, if that one is named.
- So if a report passed, every faulty run had a value in a slot that isn't named. With every slot named, no run was faulty.
- A slot only passes if each of its required values had a run of its own that was intact.
- A slot only fails if it had a faulty run alone, or in a pair whose values had no fault alone, or if the builder refused one of its required values.
- `require_passed()` fails exactly if a slot did.

**The examples**
- A slot fails exactly if it has an example, and each of its examples has a value that was tried in that slot.
- No slot has two examples that give the builder the same values and show the same kind of fault.
- Each example has the values, kind and output of a run that was made to confirm it. If the builder refused that run, the example is a required value, with an empty output. That this run shows the same kind of fault as the first is checked on every call, and `check` fails if it doesn't.

**How a run is judged,** if your builder, tokenizer and decoder only compute
- It's refused exactly when the builder fails with `Refused`.
- It's intact exactly when its output has as many tokens as the harmless run's, of the same kinds and with the same syntax, and its data meets the run's rule. Any other output is faulty.
- The strict rule is that each token of data decodes to the harmless run's text with the values in their places. The combinations, pairs and lengths above are all held to it.
- The rule for required values is the same, except that a token that holds no slot only has to decode. A required value is held to this rule or to the strict one.
- The rule for locating values is that each token of data decodes, and has the value in it often enough.
- Under those last two rules, the run is also faulty if a copy of its value was found that's written as it is and read as something else.

Nothing is proved about whether `check` ends, how long it takes or whether it can panic, or that it only fails with a `Problem` when it should.

## What's only tested
- The proofs take the places in the harmless run as they're given. Marking them is proved to lose none of the text, but finding them, their order and the errors are only tested, on drawn templates that overlap their plain values, work out numbers or have skipped parts.
- Finding a copy that's written as it is and read as something else is tested in four notations. So is that a correct builder passes if its escapes spell a value by chance.
- Tests show that each run is judged by your tokenizer, your decoder and the right rule, and how often a locating value has to come back. They break a builder for each value that it's given in turn. That no value reaches the builder outside a run is only tested too.
- The other values that are tried are compared with a model. These are the parts of symbols, the other cuts, filler, and values with harmless text around them.
- Drawn checks are compared with and without `only`, and with and without a length.
- A builder that changes for good, at any run of a check, has to get an error.
- The counts, the naming of faults, shortening, the choice and order of examples and the printed report are tested with HTML, SQL, CSV, JSON, form and settings builders whose faults are known.
- More rows of a faulty slot have to take no more calls of your tokenizer. A script times a page of 200 rows, and a length of 4,096. Others run the programs on this page, and prove one in a project that adds the package.

## Finding your way in the code
`check` is in structure_guard.stet, and its claims are the promises above. Their terms are in claims/. It calls locating.stet to find the slots, and then search.stet to try the values that probes.stet makes. runs.stet makes each run, baseline.stet says whether it's intact, and faults.stet names what's wrong. Examples are chosen in choosing.stet, shortened in shorten.stet and printed in report.stet. NOTES.md has the finer rules, and each file in tests/ begins by saying what belongs in it.
