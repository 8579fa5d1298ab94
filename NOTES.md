# Notes

## Open questions
- Is the empty value to be tried? The spec speaks of combinations of symbols, so it isn't. Trying it would fail correct HTML builders, since `<b></b>` has no text token.
- The spec names three faults, but a value can also come back wrong in another way, as when a quote is replaced by `?`. That fails the slot too, as a fourth kind, "changed value".

## Rules that must always hold
1. A slot never passes if a value that was tried in it changed the structure around it, or didn't decode back exactly.
2. A builder that escapes correctly, or explicitly refuses what it can't write, is never blamed. No other failure counts as a refusal.
3. Every combination of symbols up to the chosen length is tried in every slot, and every pair of symbols is tried across every two neighboring slots.
4. Every example in a report was run again after it was shortened, and showed the same kind of fault.
5. A slot that fails has an example, and isn't blamed for a fault that its neighbor has alone.
6. If the harmless run can't serve as a baseline, I get an error, and never a pass.
