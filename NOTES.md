# Notes

## Rules that must always hold
Where one has a known gap, that's among the limits in README.md.

1. A slot never passes if any value that was tried in it changed the structure around it, didn't come back, or was written as it is and read as something else.
2. A builder that escapes correctly is never blamed, and neither is one that explicitly refuses only values that aren't required. No other failure counts as a refusal.
3. A slot that's checked gets every combination of symbols up to `max_symbols`, and every symbol, after filler, at every position where it fits within the slot's length. Every two symbols, and every symbol cut in two, are tried across every two neighboring places, even if both are the same slot's or the tokenizer skips them, unless neither is checked.
4. Every example in a report was run again, after any shortening, and showed the same kind of fault.
5. A slot that fails has an example, and isn't blamed for a fault that its neighbor has alone.
6. If the harmless run can't serve as a baseline, as when a plain value is in the template's own data, I get an error, and never a pass. That's so whatever plain values the other slots have.
7. A slot passes only if the builder accepted every one of its required values, and each came back exactly.
8. A slot that I named in `only` is reported just as it is without `only`, so naming them all gives the same report. One that I didn't name is never shown as passed or as failed, and is always listed as not checked.
9. No slot lists two examples that give the builder the same values and show the same kind of fault.

## Other rules
- If a pair of values shows a fault and one of them shows a fault alone, only that one's slot is blamed. Otherwise both are, and both list the example. So a fault of a pair can stay hidden until one slot's own fault is mended.
- Neighbors are slots that follow each other in the output, with or without fixed text between them. A pair's run is in the counts of both slots, unless it's faulty and so is one of its values alone. That value's run is then counted in its place.
- Wherever a plain value stands as it is in a part that the tokenizer skips, that's a place of its slot. Two places in tokens are still neighbors if only skipped ones lie between them, and those pairs are tried first. Where a part with a plain value is skipped, a token of syntax that's just a plain value is taken for a place too.
- A slot is its own neighbor only if no other slot comes between two of its places, or only in a skipped part. The beginnings and ends of symbols are cut in two as well, for it as for a pair.
- Two symbols are also tried in one slot with its plain value between them.
- Shortening only leaves out characters, never empties a value, and stops when no single character can go.
- Kinds are ranked as in README.md's table. A value that has an earlier example inside it gets no example of its own, unless its fault is more serious. Any character will do there for one of the plain value's that's in no symbol, or for one in filler that begins the example and is longer than every combination. So a cut gets one example, unless the filler has another fault's inside it. The empty value isn't taken to be inside any other. A run with several faults is named for the most serious.
- A slot, or a pair of slots in one order, lists at most as many examples of each kind as there are symbols, apart from refused values. Two slots that are neighbors in both orders have that limit for each order. An example that both orders find counts toward both limits, and is listed once, as it was first found. The counts leave out the runs made to shorten or confirm an example, and those that clear one value of a pair.
- Telling a missing or double escape from the other two kinds takes a plain value that's written as it is. If it's escaped itself, as `a@b.co` is in a URL, a value that comes back wrong is named as lost characters or a changed value.
- A missing or double escape can get one of those names too if it's in just one of a slot's places, and either they share a token, or the tokenizer skips the part of the value that turned into a comment or a space. The same goes for a skipped part if other data differs too, as it may for a required value.
- Tokens of one kind that bring back the same wrong value, and have the same punctuation at their ends and beside their slots, are tested for a double escape just once in a run.
- If a value comes back intact and other data changes, as a copy of it in capitals does, that's a changed value. If the value is wrong too, it's taken to have spilled over, which is a missing escape.
- A value that's stripped to nothing is reported as lost characters, even if its token vanishes too.
- A printed example shows an output, a token or what came back from 40 bytes before it first differs to 40 after it last does, and only the first and last 80 bytes of a longer stretch than 160. `example.output` and `example.symptom` have all of it.
- No slots, no symbols, an empty symbol, two slots of one name, and a plain value that's empty or is inside another slot's are errors. So is a plain value, given or default, that's in the template's own data, or that the builder writes in place of other values.
- To find that out, the builder is given the plain value with its last ASCII letter or digit changed. If it refuses that or writes something malformed, or there's none to change, it's given the value doubled, and each symbol and part of one. It's then the error if the plain value stays behind in every output that can be read, and if there's none, the mistake can't be seen. These are the runs that locate the slot.
- The plain value only counts as staying behind in a token that held it, and there only if the new value is missing or the plain one hasn't moved, counting all but digits from either end. If the number of tokens changes, it counts anywhere in the data.
- The plain value counts there whatever overlaps it, unless that's a value which another slot's place in the token needs. A copy of the new value, or of the doubled one, doesn't count if another slot's value is a part of it. If that alone shows the mistake in one slot, an error about any other slot comes first.
- A builder needn't accept any value but its plain one and its required ones. Nothing then shows that the plain value in the output came from the slot, and not from the template.
- A run that locates a slot has to bring the value back once for each time that a token held the plain value, and all data has to decode. If the rest of that token is unchanged, a copy of the value in it doesn't stand in for the slot's. Its example is shortened and run again by the same rule. An error comes before any such fault.
- A required or locating value that's written as it is and read as something else is a missing escape, even where other data may differ. It isn't looked for if the harmless output has that value's text already, or if the run meets the strict rule. A value of only ASCII punctuation or spaces is taken for the template's own wherever it makes or ends a token. Worked-out data that happens to be written just as the value is can't be told from a copy of it.
- If the plain value is misread like that in the harmless run, it's run once more as a locating value, and fails its slot. That's left out if a locating run has shown a missing escape, or if the plain value is still misread in one, and so is the template's own text.
- A locating run is only counted if it's faulty. A symbol that's faulty both there and as an awkward value is two runs. So is a required value that's faulty both ways. Its example comes after the slot's others, apart from refused values, and within the same limit.
- If a locating value is lost from a token whose other data changes too, that's named as a changed value.
- It's an error if a plain value also occurs where it overlaps itself or another, as `2020` does after the text `20`, or `11` does when its slot is written twice in a row.
- The harmless run is repeated before the awkward ones and after them, and it's an error if it's different or refused either time. A builder that changes in between and then changes back may go unnoticed.
- A slot gets the values that it would have without settings, then those of its length from the shortest up, and then its other required values. Their examples are in that order.
- In a required value's run, data in a token that holds no slot may differ, but still has to decode. A token that holds another slot may not differ.
- Only a required value's own run has to be accepted. A refusal is no fault if the value is one of a pair, locates the slot, or turns up while an example is shortened.
- Every refused required value gets one example, which is run again but not shortened. These come last, in the order given. It's an error if the builder accepts the value that time.
- A value counts once in its slot, however often it's listed or made up. One slot's settings change no other slot's verdict or counts.
- In a printed example's first line, a value of more than 40 characters shows its first 20, its last 20 and its length, whether or not its slot has settings.
- A named slot is still paired with a neighbor that isn't named, and that neighbor's value in a faulty pair is still run alone. Leaving a slot out doesn't make neighbors of those on either side.
- A slot that isn't named is still located, so that its errors are found. A fault in those runs isn't reported.
- Names in `only` have to match exactly. If several are no slot's, the error gives the first. Mistakes in the symbols or the slots come before those in `only`, and all of them before the builder is called.
