# Notes

## Rules that must always hold
Where one has a known gap, that's among the limits in README.md.

1. A slot never passes if any value that was tried in it changed the structure around it, didn't come back, or was written as it is and read as something else.
2. A builder that escapes correctly is never blamed, and neither is one that explicitly refuses only values that aren't required. No other failure counts as a refusal.
3. A slot that's checked gets every combination of symbols up to `max_symbols`, and every symbol, after filler, at every position where it fits within the slot's length. Every two symbols, and every symbol cut in two, are tried across every two neighboring places, even if both are the same slot's or the tokenizer skips them, unless neither is checked.
4. Every example in a report was run again, after any shortening, and showed the same kind of fault.
5. A slot that fails has an example, and isn't blamed for a fault that its neighbor has alone.
6. If the harmless run can't serve as a baseline, as when a plain value is in the template's own data, I get an error, and never a pass. That's so whatever plain values the other slots have.
7. A slot passes only if the builder accepted every one of its required values, and each came back exactly.
8. A slot that I named in `only` is reported just as it is without `only`, so naming them all gives the same report. One that I didn't name is never shown as passed or as failed, and is always listed as not checked.
9. No slot lists two examples that give the builder the same values and show the same kind of fault.

## Other rules
These are the rules that neither SPEC.md nor README.md gives. README.md explains the terms.

### Errors
- No slots, no symbols, an empty symbol, two slots of one name, a length out of range, and a plain value that's empty or is inside another slot's are errors. Mistakes in the symbols come first, then those in the slots, and then those in `only`, all before the builder is called.
- Names in `only` have to match exactly. If several are no slot's, the error gives the first.
- It's an error if a plain value, given or default, is written in place of other values, or also occurs where it overlaps itself or another, as `2020` does after the text `20`, or `11` does when its slot is written twice in a row.
- The harmless run is repeated before the awkward ones and after them, and it's an error if it's different or refused either time. A builder that changes in between and then changes back may go unnoticed.

### Locating a slot
- The locating value is the plain value with its last ASCII letter or digit changed. If the builder refuses that or writes something malformed, or there's none to change, it's given the value doubled, and each symbol and part of one. The plain value is taken to be in the template if it stays behind in every output that can be read. If there's none, the mistake can't be seen.
- The plain value only counts as staying behind in a token that held it, and there only if the new value is missing or the plain one hasn't moved, counting all but digits from either end. If the number of tokens changes, it counts anywhere in the data.
- The plain value counts there whatever overlaps it, unless that's a value which another slot's place in the token needs. A copy of the new value, or of the doubled one, doesn't count if another slot's value is a part of it. If that alone shows the mistake in one slot, an error about any other slot comes first.
- A locating value has to come back once for each time that a token held the plain value. If the rest of that token is unchanged, a copy of the value in it doesn't stand in for the slot's. An error comes before any such fault.
- If the plain value is written as it is and read as something else in the harmless run, it's run once more as a locating value, and fails its slot. That's left out if a locating run has shown a missing escape, or if the plain value is still misread in one, and so is the template's own text.
- A slot that isn't named is still located, so that its errors are found. A fault in those runs isn't reported.

### What's tried
- A slot gets its combinations, then the values of its length from the shortest up, and then its other required values. A length doesn't limit the other two. A slot that isn't named gets none of these.
- Two symbols are also tried in one slot with its plain value between them.
- A slot is its own neighbor only if no other slot comes between two of its places, or only in a skipped part. It gets the two parts with and without its plain value between them. The beginnings and ends of symbols are cut in two as well, for it as for a pair.
- Two places in tokens are still neighbors if only skipped ones lie between them, and those pairs are tried first. Where a part with a plain value is skipped, a token of syntax that's just a plain value is taken for a place too.
- If a pair is faulty, each of its values is run alone, even in a slot that isn't named. Leaving a slot out doesn't make neighbors of those on either side.

### Verdicts and counts
- If a pair shows a fault and one of its values shows a fault alone, only that one's slot is blamed, and that value's run is counted in place of the pair's. Any other run of a pair is in the counts of both slots, and both list its example.
- A value counts once in its slot, however often it's listed or made up. One that's both required and awkward mustn't be refused, and no other data may change with it. One slot's settings change no other slot's verdict or counts.
- A locating run is only counted if it's faulty, so a value that's faulty both there and as an awkward or required one is two runs. The counts leave out the runs made to shorten or confirm an example, and those that clear one value of a pair.
- Only a required value's own run has to be accepted. A refusal is no fault if the value merely contains a required one, is one of a pair, locates the slot, or turns up while an example is shortened.
- A required or locating value that's written as it is and read as something else is a missing escape, even where other data may differ, as in `to=%2B15550100&notify=+15550100`. It isn't looked for if the harmless output has that value's text already, or if the run meets the strict rule. A value of only ASCII punctuation or spaces is taken for the template's own wherever it makes or ends a token.

### Naming a fault
- Kinds are ranked as in README.md's table, and a run with several faults is named for the most serious.
- A missing or double escape can be named as lost characters or a changed value if it's in just one of a slot's places, and either they share a token, or the tokenizer skips the part of the value that turned into a comment or a space. The same goes for a skipped part if other data differs too, as it may for a required value.
- Tokens of one kind that bring back the same wrong value, and have the same punctuation at their ends and beside their slots, are tested for a double escape just once in a run.
- If other data changes and the value is wrong too, the value is taken to have spilled over, which is a missing escape. But a locating value that's lost from a token whose other data changes is a changed value.
- A value that's stripped to nothing is reported as lost characters, even if its token vanishes too.

### Examples
- A slot's examples are in the order that its values were tried, followed by those of pairs, then those of locating values, and then the refused values.
- A value that has an earlier example inside it gets no example of its own, unless its fault is more serious. Any character will do there for one of the plain value's that's in no symbol, or for one in filler that begins the example and is longer than every combination. So a cut gets one example, unless the filler has another fault's inside it. The empty value isn't taken to be inside any other.
- A slot, or a pair of slots in one order, lists at most as many examples of each kind as there are symbols, apart from refused values. Two slots that are neighbors in both orders have that limit for each order. An example that both orders find counts toward both limits, and is listed as it was first found.
- Shortening only leaves out characters, never empties a value, and stops when no single character can go. An example is shortened and run again by the rule of the run that showed its fault.
- Every refused required value gets one example, in the order given, which is run again but not shortened. It's an error if the builder accepts the value that time.
- In a printed example's first line, a value of more than 40 characters shows its first 20, its last 20 and its length. An output, a token or what came back is shown from 40 bytes before it first differs to 40 after it last does, and a longer stretch than 160 by its first and last 80 bytes. `example.output` and `example.symptom` have all of it.
