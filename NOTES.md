# Notes

## Open questions about the spec
- **Can keys be tens of thousands of symbols long, or come from strangers?** The spec's keys are part
  codes, and it sets no limit. `put` and `remove` take quadratic time in a stretch that repeats within
  a key or between keys: 4 s to add 100,000 equal bytes. There are three ways out. Refuse long keys.
  Order rotations by only their first few hundred symbols, which gives up rule 7 for longer pieces.
  Or store a rank for each rotation, which needs a new tree and more memory for every key.
- **Is there a wildcard for exactly one symbol?** The spec only has a wildcard that a pattern is
  turned around, so there's one kind, and it stands for any run of symbols, even an empty one.
- **Do floats count as ordered symbols?** They don't here. A NaN has no place in an order, and one
  would hide other keys from searches. The compiler refuses a map whose symbols are or hold floats.
- **What should a pattern of no pieces mean?** `Pattern.of_pieces([])` panics, as a caller's mistake.
  It could instead match nothing, or only the empty key.

## Rules that must always hold
1. A search finds every key that matches, and no key that doesn't.
2. A search lists a key once, however often the fragment repeats inside it.
3. The pieces of a pattern never share a symbol, so `ab*ba` doesn't find `aba`.
4. A key has the value that was last put under it, and changing one key leaves the others alone.
5. A removed key leaves no rotation behind, so no search finds it again.
6. No symbol is reserved: any symbol can be in a key, and can be searched for.
7. A pattern with several wildcards only has to check the keys that hold its rarest piece.

## Other rules
- A pattern's beginning and ending count as one piece when the rarest is chosen, since the index
  finds them together. A piece's rarity is how often it occurs, counting repeats inside a key.
- Removing a key frees it and its rotations, but keeps its slot for a later key. So a map that was
  once large keeps a little memory for each key that it had then.
