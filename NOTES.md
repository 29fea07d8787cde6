# Notes

## Open questions about the spec
- **What should a rename do when a new key is already taken?** The ticket doesn't say. If the map has
  `BLT-1` and `BOLT-1`, renaming `BLT-` to `BOLT-` can't keep both values. Replacing `BOLT-1`'s would
  break rule 4, dropping `BLT-1`'s rule 10, and skipping that key rule 11. So the whole rename fails
  with `KeyTaken`, and nothing changes. A caller who wants to replace that key removes it first.

## Rules that must always hold
1. A search finds every key that matches, and no key that doesn't, with or without blanks.
2. A search lists a key once, however often the fragment repeats inside it, and in ascending order.
3. The pieces of a pattern never share a symbol, so `ab*ba` doesn't find `aba`.
4. A key has the value that was last put under it, and changing one key leaves the others alone.
5. A removed key leaves no rotation behind, so no search finds it again.
6. No symbol is reserved: any symbol can be in a key, and can be searched for. Any key, typed with
   each symbol escaped, finds just itself.
7. A pattern with several wildcards, or with blanks, only has to check the keys that hold its rarest
   piece. A piece is a stretch of plain symbols, which a blank or a wildcard ends.
8. A blank takes exactly one symbol of the key, one that it allows, and shares it with no other part
   of the pattern.
9. No typed text stops the program. It's read as a pattern, or refused as one of five mistakes.
10. A renamed key keeps its value, and all of its symbols after the beginning.
11. A rename is never left half done. It renames every key that has the old beginning, or none.
12. A caller's proof can rely on a search's answer, with no steps, if the symbols are characters,
    texts, 16-bit or 32-bit numbers, lists of bytes, bytes or whole numbers.
13. With the ready marks for bytes, a letter of several bytes that's typed in a choice is refused.
14. However long a choice is, a search lists exactly the matching keys.

## Other rules
- A pattern's beginning and ending count as one piece when the rarest is chosen, since the index
  finds them together. A piece's rarity is how often it occurs, counting repeats inside a key.
- A pattern with no blank that's open at both ends, such as `*a*`, tries every key if each of its
  pieces occurs at least as many times as there are keys, since that's quicker. One with a blank
  keeps to its rarest piece.
- A key that a rename moves away isn't taken, so renaming `a` to `aa` turns `a` and `aa` into `aa`
  and `aaa`. A key that stays is taken even if the two values are equal.
- Plain parts that are next to each other make one piece. A choice of one symbol is still a blank.
- In a typed choice, a `-` that doesn't join a range is a symbol like any other, so it can be the end
  of one: `[--9]` and `[+--]` are ranges. A range's end can't start another, so `[a-c-e]` is `a` to
  `c`, `-` and `e`.
- `byte_marks` doesn't equal the same seven marks from `Marks.new`, since they read a choice
  differently.
- Removing a key frees it and its rotations, but keeps its slot for a later key. A slot has the
  whole fixed size of a value, such as all 4,096 bytes of a `[u8; 4096]`, so an emptied map can take
  as much memory as a full one. Put a large value in a Box or a List, whose memory leaves with it.
- `parse`, `of_pieces` and `matches` work for symbols that have no order. Patterns can be compared
  with `==`, but can't be the keys of a Map or a Set. Two choices that list the same symbols in
  different ways may or may not be equal.
