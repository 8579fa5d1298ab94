# Reviews

## 2027-01-08, of 6da7890
I read the code, and tried it from a separate program that added the package, with about 50 builders of SQL, HTML, CDATA, URLs and folded lines. I tried `only` beside faulty neighbors, slots that touch or repeat, numeric and non-ASCII plain values, symbols that resemble plain values, repeated symbols, cuts within a character, empty and very long required values, and a length of 4,096. I also changed one thing at a time and compared times. I found three bugs, none of them in `only`.

### Bugs
**1. A builder that lets two values close a comment passes, if the tokenizer skips comments.**
- Input: the slots `a`, `b` and `c`, and the symbols `'`, `*/`, `*` and `/`. The builder writes `/* {a}{c} */ a = '{a}' AND b = '{b}' AND c = '{c}'`. It doubles quotes in the strings, and refuses an `a` or a `c` that contains `*/`. The tokenizer is SQL's, and skips `/* … */`, as NOTES.md expects that some do.
- Right answer: `a` and `c` fail, or else an error says that they have places which can't be checked. They touch in the output, so SPEC.md and rule 3 of NOTES.md call for `a = "*"` with `c = "/"`. That writes `/* */ */ a = '*' …`, which ends the comment early, and which this tokenizer reads as 29 tokens in place of 26. README.md does ask that a value lie within one token, but each of these does in its string.
- What it did: all three passed, with no warning, as in `a: passed (385 intact, 295 refused, 0 faulty)`. With a tokenizer that keeps the comment as data, `a` and `c` fail with just that pair.

**2. A correct builder that writes the numbers on either side of its value can't be checked.**
- Input: `Slot("page", plain: "4711")`, the symbols `<`, `&` and `"`, and the tokenizer and decoder of tests/markup.stet. The builder refuses all but digits, and for a page n writes `<a href="?page={n - 1}">Back</a><b>{n}</b><a href="?page={n + 1}">Next</a>`.
- Right answer: it passes. `4711` is in the harmless output just once, and README.md says that other data may differ while a slot is located, "as a total or a weekday would". With `n - 2` and `n + 2`, it does pass.
- What it did: it failed with `:unusable_plain_value("page")`, "the plain value of page is empty, or overlaps the template's text or another slot's value", none of which is so. Another plain value doesn't help: each of 4710 to 4719 gets the same error.

**3. A double escape in a slot that's written many times takes minutes to report.**
- Input: `Slot("user")`, the symbols `<`, `>`, `"`, `'`, `&`, `&lt;`, `&amp;` and a space, and the same tokenizer and decoder. The builder writes a `<ul>` of 200 rows, about 12 KB, each `<li><a href="/item/{i}" title="For {user}">Item {i}</a></li>`, and escapes `user` twice.
- Right answer: the same report in a few seconds at most. That page takes 0.8 s if `user` is escaped once, and 0.9 s if it isn't escaped at all, with about as many calls of the builder.
- What it did: it gave the right report after 113 s, and called the tokenizer 1,078,287 times for 5,486 calls of the builder. 50 rows took 7 s, and 100 took 29 s.

### For the owner to decide
README.md or NOTES.md names each of these gaps. I saw each one, and it could hurt a user.
- **A check in which nothing came back still passes.** A builder that doesn't escape, and that refuses everything for a stretch of the check and then recovers, got `passed (0 intact, 60 refused, 0 faulty)`. So did one that takes only digits and writes `4712` as `47122`. `require_passed()` shows no counts. Requiring `4712` does fail the second.
- **A named slot can pass although it's half of a fault.** In `{a}{b}` within a comment, with the symbol `*/`, `a = "*"` and `b = "/"` end the comment. If `b` also doubles its slashes, `only: ["a"]` passes, and the report doesn't say that faulty pairs were set aside. Once `b` is mended, `a` fails.
- **A prefix can get a correct builder blamed.** With `plain: "ID"`, the template `'ID', '{value}'` and a builder that takes up to three characters beginning with `ID`, the slot fails with lost characters.
- **A long required value is slow to shorten.** With one of about 66,000 characters, a builder that cuts at 65,535, as a database column may, took two minutes and 2.5 million runs.

These two are outside the values that README.md promises, but a user could take a pass to cover them.
- **Two values and the fixed text between them can make a symbol.** With the template `{a}/{b}` and the symbol `</script`, a builder that refuses that symbol in each value passes, though `<` and `script` write it.
- **Two values can meet across an empty one.** In `{a}{b}{c}` with the symbol `*/`, where `b` requires the empty value and refuses `*` and `/`, and the others refuse `*/`, all three pass, though `*`, nothing and `/` write it.

## 2027-01-08, second review, of ba940f4
The code is the same as in the review above, and I didn't try its findings again. From a separate program, I tried plain values that need escaping themselves, builders that validate a value or compare two slots, two slots in both orders, symbols that share letters with the plain value, lengths beside a cut, required values of up to 500,000 characters, and one slot named out of 1,000. I also ran 20,000 drawn checks of SQL, HTML and form builders, with non-ASCII symbols and plain values. None panicked, each example gave its output again, and each slot's report was the same under `only`. I found four bugs.

### Bugs
**1. A missing escape passes, if it already spoils the plain value in one of a slot's two places.**
- Input: `Slot("phone", plain: "+15550100", required: ["+442079460000"])`, and the symbols `&`, `=`, `%`, `+` and a space. The tokenizer is that of README.md's first example, and the decoder reads `+` as a space and then decodes percent signs, as forms do. The builder refuses all but a `+` and 7 to 15 digits, and writes `to={phone.percent_encode()}&notify={phone}`.
- Right answer: the slot fails, or the check ends in an error. In the harmless run and in the required value's, `notify` has the value as it is, and reads it as something else: `+442079460000` comes back as ` 442079460000`. That's README.md's missing escape, and rules 1 and 7 of NOTES.md rule out a pass. With `notify` alone it's an error, and with a plain value that has no `+`, and a builder that takes it, it's a missing escape.
- What it did: `phone: passed (1 intact, 645 refused, 0 faulty)`, with no warning. So requiring a real value, which is README.md's remedy for a builder that refuses nearly everything, doesn't help. It also passes if `notify` is escaped twice.

**2. One wrong character in the middle of a long required value takes minutes to report.**
- Input: the symbols `'` and `;`, the tokenizer and decoder of tests/sql.tests, and a slot that requires 225,000 characters of English, then `😀`, and then 275,000 more. The builder writes `x = '{value}'` with its quotes doubled, and writes `😀` as `?`.
- Right answer: the same report in a few seconds at most. With the `😀` at the start, it takes 0.01 s and 102 calls of the builder. README.md and the review above only warn of a fault that needs a long value, and this one needs one character.
- What it did: it gave the right example, `😀`, after 157 s and 238,426 calls. 200,000 characters took 28 s, and 50,000 took 1.6 s.

**3. With the default plain value and HTML's symbols, one cut gets 20 examples, and takes four times as long as README.md says.**
- Input: `Slot("body", length: 4096)`, the tokenizer, decoder and `escape` of tests/markup.tests, and these 20 symbols: `<`, `>`, `"`, `'`, `&`, `&lt;`, `&gt;`, `&amp;`, `&quot;`, `&#x27;`, `=`, `/`, `<!--`, `-->`, `;`, `#`, a backtick, a space, a tab and a line feed. The builder writes `<p>{escape(value.first_chars(4000))}</p>`.
- Right answer: README.md gives "up to 5 s when the builder cut its text", for this length and number of symbols. With `plain: "zv0k"`, the same check takes 1.9 s, and has one example of lost characters. So it does with the default, if `&quot;` and `&#x27;` are left out.
- What it did: it took 21 s, and listed 20 examples of lost characters, each of 4,001 characters and each for the same cut. The verdict is right.

**4. The same example is listed twice, if two slots are neighbors in both orders.**
- Input: the slots `a` and `b`, the one symbol `--`, and the tokenizer and decoder of tests/sql.tests. The builder refuses a value that contains `--`, writes `x = '{a}{b}' AND y = '{b}{a}'`, and then removes each `--` from that.
- Right answer: one example. NOTES.md says that a pair of slots lists at most as many examples of each kind as there are symbols.
- What it did: each slot listed `lost characters with a = "-" and b = "-"`, and then `lost characters with b = "-" and a = "-"`, which is the same call of the builder. The verdicts are right.

### For the owner to decide
README.md or NOTES.md allows each of these. I saw each one, and it could mislead a user.
- **A correct slot fails for its neighbor's missing escape, if the builder compares the two.** The builder writes `name BETWEEN '{from}' AND '{to}'`, refuses a `from` that sorts after `to`, and only doubles the quotes in `from`. Then `from` fails too, with `from = "'" and to = "'"`, since that `to` is refused beside the plain `from`. It fails with `only: ["from"]` as well, though TICKET.md says that another slot's own fault doesn't fail the check. It passes once `to` is mended.
- **A builder that escapes all that it writes can be said to lack an escape.** One that cuts a value at 20 characters and then escapes it, with a length of 30 and the symbol `&amp;`, gets `missing escape with name = "zq0xzq0xzq0xzq0xzq0&amp;"`. The cut leaves `&`, whose escape happens to be the symbol. SQL's `''` does the same. The slot rightly fails, but the user is sent to look for an injection that isn't there.
- **A skipped comment that holds one slot changes the name of another's fault.** In `x = '{user}' AND y = '{city}'`, a double escape in `city` is named as one. After a first line `-- for {user}`, which the tokenizer skips, it's named as a changed value.
- **A printed example can't be read if its characters are invisible.** A no-break space that's written as a space prints as `" " came back as " "`, and a zero-width space that's dropped as `"" came back as ""`. The characters are there, but a terminal doesn't show them.
