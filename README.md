# fragments
A changing map that finds keys by their beginning, ending, middle or a pattern of wildcards and blanks. A key is a sequence of any ordered symbol, and text can be passed for a sequence of `u8`.

Add it with `stet add PATH_TO_THIS_FOLDER parts/fragments`, and then:

```stet
import parts/fragments { FragmentMap, Pattern }

fn main() {
  var stock = FragmentMap<u8, Int>.new()
  stock.put("BLT-M8-40-SS", 120)
  stock.put("BLT-M8-40-BR", 15)
  stock.put("NUT-M8-SS", 300)

  for entry in stock.matching(Pattern.parse("BLT*SS", '*')) {
    Console.print("{entry.key.utf8_lossy()}: {entry.value}")  // BLT-M8-40-SS: 120
  }
}
```

demo/main.stet is a longer program. Build it with `stet build demo/main.stet -o tmp/demo`.

| Call | What it does |
|-|-|
| `put(key, value)` | Stores a value, and returns the one that it replaces. |
| `get(key)`, `has(key)` | Looks up a whole key. You can change the value in place. |
| `remove(key)` | Takes a key out and returns its value. |
| `rename(old_beginning, new_beginning)` | Gives a family of keys a new beginning, and returns how many it renamed. |
| `size()`, `is_empty()`, `entries()` | Counts or lists what's there. |
| `starting_with(beginning)`, `ending_with(ending)` | Finds keys by one end. |
| `containing(fragment)` | Finds keys that have the fragment anywhere, even at an end. |
| `matching(pattern)` | Finds keys that match a pattern from end to end. |

A search returns a list of entries, each with a `key` and a `value` that are borrowed from the map. It lists each key once, in ascending order. The empty key is a key like any other, and an empty fragment is in every key. To remove what a search found, copy its keys first, with `.map(entry => entry.key.list())`.

## Renaming
```stet
count = stock.rename("BLT-", "BOLT-") catch taken {
  Console.print("{taken.key.utf8_lossy()} is already a part, so nothing was renamed.")
  return
}
```

Each key that starts with the old beginning, or is just that, gets the new one in its place. It keeps its other symbols and its value, which is moved and never copied. Both beginnings are plain symbols, and either may be empty. If no key has the old beginning, or the two are the same, nothing changes and the count is 0.

**A rename never replaces another key.** If a new name belongs to a key that isn't being renamed, the call fails with `KeyTaken` and changes nothing. Its `key` is the least such name. A key that's renamed too isn't in the way, so renaming `a` to `aa` turns `a` and `aa` into `aa` and `aaa`.

## Patterns
A wildcard stands for any run of symbols, even an empty one. Pieces match in order and never overlap, so `ab*ba` finds `abba` but not `aba`. A pattern with no wildcard or blank finds just that key. No symbol is reserved:

- `Pattern<u8>.parse("AB*7*", '*')` uses whichever symbol you name as the wildcard, for that pattern only.
- `Pattern<u8>.of_pieces(["AB", "7", ""])` is the same pattern. It puts a wildcard between each piece and the next, and takes every symbol literally, even `*`. It needs at least one piece.
- `pattern.matches(symbols)` tests one sequence, with no map.

You can leave out the `<u8>` where the pattern goes straight to `matching`.

## Blanks
A blank stands for exactly one symbol: any at all, any in a choice, or any outside a choice. A choice lists symbols and ranges, which may overlap. A range includes both ends, in the symbols' own order. **In a map of bytes a blank is one byte, so `é` takes two.** If it should take one, use `Char` symbols and pass `text.char_list()`.

There are two ways to make a pattern with blanks, for `matching` or `matches`. `parse` and `of_pieces` make none, and take `?`, `[` and `\` literally.

### Typed
```stet
import parts/fragments { Pattern, byte_marks }

fn main() {
  wanted = Pattern<u8>.typed("NUT-M[68]-*-A?", byte_marks) catch mistake {
    Console.print("That has {mistake}.")  // Such as "an unclosed choice at 5"
    return
  }

  Console.print("{wanted.matches("NUT-M8-40-A2")}")  // true
}
```

| Mark | Its name | Meaning |
|-|-|-|
| `*` | `wildcard` | Any run of symbols. It's plain inside a choice, as `?` and `[` are. |
| `?` | `any_symbol` | Any one symbol. |
| `[` `]` | `open`, `close` | One symbol in the choice between them, which the first unescaped `]` closes. Outside a choice, `]` is plain. |
| `-` | `range` | Reading a choice from the left, a symbol, `-` and another symbol make a range. Any other `-` is plain. |
| `!` | `outside` | First in a choice, it means one symbol outside the choice. Anywhere else it's plain. |
| `\` | `escape` | Makes the next symbol plain, whatever it is, inside a choice or not. |

Those are `byte_marks`, and `char_marks` are the same for `Char`. For any type of symbol you can name seven of your own, in that order or by label, as in `Marks<u8>.new('%', '_', '[', ']', '-', '!', '\\')`. That fails with `RepeatedMark` unless they all differ.

`typed` fails with the first `Mistake` that it meets from the left, and an unclosed choice is met last. A mistake has a `kind`, and a `position` in symbols from 0.

| `kind` | Example | `position` |
|-|-|-|
| `:unclosed_choice` | `M[68` | The choice's `[` |
| `:empty_choice` | `[]` or `[!]` | The choice's `[` |
| `:backward_range` | `[9-0]` | The choice's `[` |
| `:unfinished_escape` | `a\` | The escape |
| `:non_ascii_in_choice` | `caf[eé]`, with `byte_marks` | The choice's `[` |

**A choice of bytes can't hold a letter of several bytes, such as `é`.** So with `byte_marks`, an unescaped byte of 128 or more in a choice is a mistake, even at an end of a range, and it's met as soon as that byte is read. `[\é]` is refused too, since only the letter's first byte is escaped. Outside a choice such a letter is plain, so `*é*` finds `café`.

Only `byte_marks` has that rule. A choice still lists the letter's bytes one by one, with no warning, if each of them is escaped, if it's built from parts, or if you name the marks yourself, even the same seven. Then `*[é]*` also finds `cafè`. **For such text, use `Char` symbols and `char_marks`,** where `caf[eé]` finds `cafe` and `café`.

### Built from parts
```stet
Pattern<u8>.of_parts([:plain("NUT-M".bytes), :one_of([:symbol('6'), :range('8', '9')]), :wildcard])
```

A `PatternPart` is `:plain(symbols)`, `:wildcard`, or one of the blanks `:any_symbol`, `:one_of(members)` and `:outside(members)`. A `ChoiceMember` is `:symbol(s)` or `:range(low, high)`. Nothing is refused here. A backward range holds no symbol. No symbol is in an empty choice, and every symbol is outside it. No parts at all match only the empty key.

## How it works
The index has an entry for each rotation of each key, kept in order in a balanced tree. An entry is only the key's number and an offset. With `|` for the place where a key's end meets its beginning, `AB*SS` is turned into `SS|AB*`, and its matches are the rotations that start with `SS|AB`. The tree can count those without visiting them. So a pattern with several wildcards counts each of its pieces, and only checks the keys that have the rarest.

A blank ends a piece as a wildcard does, so `???-M?-41733-??` only tries the keys with `-41733-`, if that's rarer than `-M`. A pattern with blanks tries every key only if it has no plain symbol, or they all have its rarest piece.

## Speed
These are from bench/main.stet, with a million part codes of about 14 bytes, which take under 500 MB.

| Call | Time |
|-|-|
| `put` of a new key, or `remove` | 35 µs |
| `get` | 2 µs |
| `rename` | 20 to 70 µs for each key that it renames |
| A search that finds 15 to 250 keys | 20 to 90 µs, where a scan of every key takes 3 to 20 ms |
| A search that finds a quarter of the keys | 42 ms, where a scan takes 8 ms and doesn't sort |
| A search with blanks and a rare piece | 50 µs |
| A search with blanks whose only piece, `-`, is in every key | 120 to 270 ms, which is twice a scan |

Adding or removing a key takes one search of the tree for each symbol, and a comparison reads as far as two rotations agree. So a long stretch that repeats, within a key or between two keys, takes quadratic time. Adding and removing a key of a million random bytes takes 1.4 s, but one of 100,000 equal bytes takes 7 s. Adding a key of 400,000 random bytes takes 0.2 s, and then one that differs only in its last byte takes 6 s.

Those figures are for bytes, and characters are slower. In one run, putting a key of 100,000 equal characters took 38 s, against 9 s for bytes. A rename pays again for each key that it renames, so giving ten short keys a new beginning of 100,000 `a`s took 72 s, even in bytes. **If keys, or a rename's new beginning, come from strangers, limit their length.**

A search reads its pattern and counts the pieces once. A run of wildcards costs about what one does, and trying a pattern on a key takes time in proportion to the key's length. With blanks, that can be the key's length times the pattern's: `*`, 10,000 `?`s and `[!a]*` take 7 s on 400,000 `a`s. A wide range costs what a narrow one does. A long choice is sorted once, when the pattern is made, and then trying a symbol takes time in the logarithm of its length. **If strangers type the patterns, limit the length of their text.**

## Memory
**A removed key keeps its slot, which has room for a whole value.** The key and its rotations are freed, and the memory that a value owns, as a Box, a List or a Text does, leaves with the value. But the slot keeps the value's fixed size, and a few dozen bytes more. Later keys reuse it, and it's only freed when the map is dropped.

**So put a large array or record in a Box,** as in `FragmentMap<u8, Box<[u8; 4096]>>` and `map.put(key, Box.of(value))`. A program that put 100,000 values of `[u8; 4096]` took 441 MB, and just as much once it had removed them all. With boxed values, it fell to 48 MB.

## What's proved
- Each search returns exactly the matching keys, each once, in ascending order and with its value.
- The pieces of a pattern never share a symbol.
- A pattern that's built from parts matches just the keys that are made of those parts, in order. A blank takes exactly one symbol, which it allows, however long its choice is.
- Any key, typed with each symbol escaped, finds just itself, whatever the marks are.
- `Marks.new` fails just when two of the marks are the same.
- `put` and `remove` return the old value, change only that key, and keep the size right.
- A rename that succeeds moves each key that has the old beginning to its new name, with its value and all of its symbols after the beginning. It leaves no old name behind, unless that's also a new one, and adds or changes no other key. It returns how many keys it moved, which is 0 if the beginnings are the same.
- A rename fails just when a new name belongs to a key that isn't being renamed. It then names such a key, and the map is exactly as it was. That it names the least is only tested.
- `size` is the number of keys, and `is_empty` is true just when there are none.
- `get` finds the stored value, and an edit through it changes only that key.
- The index holds every rotation of every key and nothing else, so a removed key leaves none behind. Its tree stays balanced, and no leaf of it holds more than 128 rotations.
- Each key is stored in a slot, and a removed key's slot is reused. So the map never has more slots than the most keys that it has held at once.
- `matching` only tries its pattern on keys that have its rarest piece. It, `starting_with`, `ending_with` and `containing` each try no more keys than the number of times that piece occurs.
  - A pattern's beginning and ending count as one piece. If both are empty, every key has that piece once, so `*a*` tries every key when there are at least as many `a`s as keys.
  - A pattern with a blank only counts two empty ends as a piece if it has no other.
- Every call ends, and none panics unless memory runs out or `of_pieces` is given no pieces. So no typed text crashes the program, though a long one can make a search slow.
- No symbol is reserved, so all of this holds whichever symbols a key has.

### Where the proofs stop
- **What a typed text means is only tested,** unless every symbol in it is escaped. So is which mistake it has, that a letter such as `é` in a choice is refused, and that `Marks.new`, `byte_marks` and `char_marks` give each mark the right role.
- The limit on a search counts the keys that it tries, and not its time. It takes the pattern's pieces as given. That a typed or built pattern keeps each stretch of plain symbols as a piece isn't proved, though it's tested for typed ones.
- The proofs are for the seven types of map in proved.stet: from `u8`, `Int` or `Text` symbols to `Int` values, from `u8` to an optional or to a record that holds floats, from `Char` to `Text`, and from a record to a value that can't be copied. For your types, your own `stet prove` only tries the claims that your program relies on.
- If your symbol is a recursive type, such as a tree, the map works but your `stet prove` won't pass, because the prover doesn't know that its `<` is an order. Number such symbols, and use the numbers.
- A module that says `must not panic` can't call the map, because the proof that it doesn't panic isn't passed on to importers. `must only panic explicitly` works.
- A call's use of the stack is bounded, but its caller has to leave room for it.
- The proofs take the standard library's claims as given, including some that it doesn't prove, such as those that sorting relies on.

## What's only tested or checked
- The tests compare the package with a Map that's searched by a plain matcher, for eight types of symbol, with blanks and without. They compare renames with building a second Map, for those types and for every map of keys of up to two `a`s and `b`s.
- What a typed text means, and which mistake it has and where, are compared with a plain reader, on every short text of marks and on generated ones. Every short text with letters of several bytes, and no `?` or `!`, is either refused for bytes or finds what it does for characters.
- test/costs.py shows that `put`, `remove`, `get`, a narrow search and renaming a small family take at most twice the work in a map that's twenty times as large, and that a rename takes at most 1.2 times the work of finding, removing and putting its keys. It also shows that keys of 20 or 2,000 bytes take at most 48 bytes for each of theirs, as they come and go. Times are only measured.
- test/pattern_costs.py shows that a longer pattern doesn't multiply the work for each key, and that matching takes linear work on repetitive patterns and keys. For blanks, it shows that work grows no faster than the two lengths multiplied, that a range's width costs nothing, that what a key costs grows no faster than the logarithm of a choice's length, and that reading a repetitive text takes about linear work.
- test/floats_are_refused.sh shows that a map whose symbols are or hold floats doesn't compile, and nor does a blank for a float.
- slow/importers_can_prove.sh shows that a project that imports the package, and has no claims of its own, passes `stet prove`, for nine types of symbol, whether it uses blanks, renames keys or does neither.
- slow/importers_can_claim.sh shows that an importer's own claims about each kind of search are proved with no steps, for `Char`, `Text`, `u16`, `i16`, `u32`, `i32`, `List<u8>`, `u8` and `Int` symbols. The scripts in slow/ take over a minute, so `stet test --scripts` doesn't run them. Run them from this folder when you change or prune a proof.
- `of_pieces` checks at run time that it has a piece, and panics if it doesn't.
