# Notes

## Rules that must always hold
1. A search lists every key that matches and no other, each once and in ascending order. That holds
   with or without blanks, however long a choice is, and however often a fragment repeats in a key.
2. No two parts of a pattern share a symbol of the key, so `ab*ba` doesn't find `aba`. A blank takes
   exactly one symbol, which it allows.
3. A key has the value that was last put under it, and changing one key leaves the others alone.
4. A removed key leaves no rotation behind, so no search finds it again.
5. No symbol is reserved: any symbol can be in a key, and can be searched for. Any key, typed with
   each symbol escaped, finds just itself.
6. A pattern with several wildcards, or with blanks, only has to check the keys that hold its rarest
   piece. A piece is a stretch of plain symbols, which a blank or a wildcard ends.
7. No typed text stops the program. It's read as a pattern, or refused as one of five mistakes. With
   the ready marks for bytes, a letter of several bytes that's typed in a choice is refused.
8. A rename moves every key that has the old beginning, each with its value and its other symbols.
   If a new name is taken, the whole rename is refused, and nothing changes.
9. A caller's proof can rely on a search's answer, with no steps, if the symbols are characters,
   texts, 16-bit or 32-bit numbers, lists of bytes, bytes or whole numbers.

## Other rules
- A piece's rarity counts its repeats inside a key. So a pattern with no blank that's open at both
  ends, such as `*a*`, tries every key if each of its pieces occurs at least as many times as there
  are keys, since that's quicker.
- A taken name refuses a rename even if the two values are equal.
- Plain parts that are next to each other make one piece. A choice of one symbol is still a blank.
- In a typed choice, a `-` that doesn't join a range can be the end of one, so `[--9]` and `[+--]`
  are ranges. A range's end can't start another, so `[a-c-e]` is `a` to `c`, `-` and `e`.
- `byte_marks` doesn't equal the same seven marks from `Marks.new`, since they read a choice
  differently.
- `parse`, `of_pieces` and `matches` work for symbols that have no order.
- Patterns can be compared with `==`, but can't be the keys of a Map or a Set. Two choices that list
  the same symbols in different ways may or may not be equal.
