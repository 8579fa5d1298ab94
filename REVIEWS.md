# Reviews

## 2027-01-08, of 6da7890
I read the code, and tried it from a separate program that added the package, with about 50 builders of SQL, HTML, CDATA, URLs and folded lines. I tried `only` beside faulty neighbors, slots that touch or repeat, numeric and non-ASCII plain values, symbols that resemble plain values, repeated symbols, cuts within a character, empty and very long required values, and a length of 4,096. I also changed one thing at a time and compared times. I found three bugs, none of them in `only`.

### Bugs
**1. A builder that lets two values close a comment passes, if the tokenizer skips comments.**
- Input: the slots `a`, `b` and `c`, and the symbols `'`, `*/`, `*` and `/`. The builder writes `/* {a}{c} */ a = '{a}' AND b = '{b}' AND c = '{c}'`. It doubles quotes in the strings, and refuses an `a` or a `c` that contains `*/`. The tokenizer is SQL's, and skips `/* … */`, as NOTES.md expects that some do.
- Right answer: `a` and `c` fail, or else an error says that they have places which can't be checked. They touch in the output, so SPEC.md and rule 3 of NOTES.md call for `a = "*"` with `c = "/"`. That writes `/* */ */ a = '*' …`, which ends the comment early, and which this tokenizer reads as 29 tokens in place of 26. README.md does ask that a value lie within one token, but each of these does in its string.
- What it did: all three passed, with no warning, as in `a: passed (385 intact, 295 refused, 0 faulty)`. With a tokenizer that keeps the comment as data, `a` and `c` fail with just that pair.

**2. A correct builder that writes the numbers on either side of its value can't be checked.**
- Input: `Slot("page", plain: "4711")`, the symbols `<`, `&` and `"`, and the tokenizer and decoder of tests/markup.stet. The builder refuses all but digits, and for a page n writes `<a href="?page={n - 1}">Back</a><b>{n}</b><a href="?page={n + 1}">Next</a>`.
- Right answer: it passes. `4711` is in the harmless output just once, and README.md says that other data may differ while a slot is located, "as a total or a weekday would". With `n - 2` and `n + 2`, it does pass.
- What it did: it failed with `:unusable_plain_value("page")`, "the plain value of page is empty, or overlaps the template's text or another slot's value", none of which is so. Another plain value doesn't help: each of 4710 to 4719 gets the same error.

**3. A double escape in a slot that's written many times takes minutes to report.**
- Input: `Slot("user")`, the symbols `<`, `>`, `"`, `'`, `&`, `&lt;`, `&amp;` and a space, and the same tokenizer and decoder. The builder writes a `<ul>` of 200 rows, about 12 KB, each `<li><a href="/item/{i}" title="For {user}">Item {i}</a></li>`, and escapes `user` twice.
- Right answer: the same report in a few seconds at most. That page takes 0.8 s if `user` is escaped once, and 0.9 s if it isn't escaped at all, with about as many calls of the builder.
- What it did: it gave the right report after 113 s, and called the tokenizer 1,078,287 times for 5,486 calls of the builder. 50 rows took 7 s, and 100 took 29 s.

### For the owner to decide
README.md or NOTES.md names each of these gaps. I saw each one, and it could hurt a user.
- **A check in which nothing came back still passes.** A builder that doesn't escape, and that refuses everything for a stretch of the check and then recovers, got `passed (0 intact, 60 refused, 0 faulty)`. So did one that takes only digits and writes `4712` as `47122`. `require_passed()` shows no counts. Requiring `4712` does fail the second.
- **A named slot can pass although it's half of a fault.** In `{a}{b}` within a comment, with the symbol `*/`, `a = "*"` and `b = "/"` end the comment. If `b` also doubles its slashes, `only: ["a"]` passes, and the report doesn't say that faulty pairs were set aside. Once `b` is mended, `a` fails.
- **A prefix can get a correct builder blamed.** With `plain: "ID"`, the template `'ID', '{value}'` and a builder that takes up to three characters beginning with `ID`, the slot fails with lost characters.
- **A long required value is slow to shorten.** With one of about 66,000 characters, a builder that cuts at 65,535, as a database column may, took two minutes and 2.5 million runs.

These two are outside the values that README.md promises, but a user could take a pass to cover them.
- **Two values and the fixed text between them can make a symbol.** With the template `{a}/{b}` and the symbol `</script`, a builder that refuses that symbol in each value passes, though `<` and `script` write it.
- **Two values can meet across an empty one.** In `{a}{b}{c}` with the symbol `*/`, where `b` requires the empty value and refuses `*` and `/`, and the others refuse `*/`, all three pass, though `*`, nothing and `/` write it.
