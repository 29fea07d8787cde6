# fragments
This package is a map that finds keys by their beginning, their ending, their middle or a pattern. It suits a catalog that changes all day, whose users remember only part of a code. It keeps an ordered index of every rotation of each key, so a search can go straight to the keys that have a fragment.

## Getting started
Add the package with `stet add PATH_TO_THIS_FOLDER parts/fragments`. A key is a sequence of symbols, which can be of any ordered type that holds no float. This program's symbols are bytes, so it can pass text as a key.

```stet
import parts/fragments { Entry, FragmentMap, Pattern, byte_marks }

fn show(found: [Entry<u8, Int>]) {
  Console.print(found.map(entry => "{entry.key.utf8_lossy()} = {entry.value}").join(", "))
}

fn main() {
  var stock = FragmentMap<u8, Int>.new()
  stock.put("BLT-M6-BR", 15)
  stock.put("BLT-M8-SS", 120)
  stock.put("NUT-M8-SS", 300)

  show(stock.ending_with("-SS"))
  show(stock.matching(Pattern.typed("B*-M[68]-??", byte_marks)))

  stock.rename("BLT-", "BOLT-")
  show(stock.containing("M6"))
}
```

It prints:

```text
BLT-M8-SS = 120, NUT-M8-SS = 300
BLT-M6-BR = 15, BLT-M8-SS = 120
BOLT-M6-BR = 15
```

demo/main.stet is a longer program, which also catches a mistyped pattern. Run it with `stet run demo/main.stet`.

| Call | What it does |
|-|-|
| `put(key, value)` | Stores a value, and returns the one that it replaces. |
| `get(key)`, `has(key)` | Looks up a whole key. You can change the value in place. |
| `remove(key)` | Takes a key out and returns its value. |
| `rename(old_beginning, new_beginning)` | Gives a family of keys a new beginning, and returns how many it renamed. |
| `size()`, `is_empty()`, `entries()` | Counts or lists what's there. |
| `starting_with(beginning)`, `ending_with(ending)` | Finds keys by one end. |
| `containing(fragment)` | Finds keys that have the fragment anywhere, even at an end. |
| `matching(pattern)` | Finds keys that match a pattern from end to end. |

A search lists each key once, in ascending order. The empty key is a key like any other, and an empty fragment is in every key. An entry borrows its `key` and `value` from the map, so to remove what a search found, first copy the keys with `.map(entry => entry.key.list())`.

## Patterns
A pattern is made of plain symbols, wildcards and blanks. A *wildcard* stands for any run of symbols, even an empty one. A *blank* stands for exactly one symbol: any at all, any in a choice, or any outside a choice. A *choice* lists symbols and ranges, which may overlap, and a range includes both ends, in the symbols' own order. A stretch of plain symbols is called a *piece*.

The parts match in order and never overlap, so `ab*ba` finds `abba` but not `aba`. To test one sequence with no map, call `pattern.matches(symbols)`.

### Patterns that someone types
`Pattern<u8>.typed(text, byte_marks)` reads these marks. You can leave out the `<u8>` where a pattern goes straight to `matching`.

| Mark | Its name | Meaning |
|-|-|-|
| `*` | `wildcard` | Any run of symbols. It's plain inside a choice, as `?` and `[` are. |
| `?` | `any_symbol` | Any one symbol. |
| `[` `]` | `open`, `close` | One symbol in the choice between them, which the first unescaped `]` closes. Outside a choice, `]` is plain. |
| `-` | `range` | Reading a choice from the left, a symbol, `-` and another symbol make a range. Any other `-` is plain. |
| `!` | `outside` | First in a choice, it means one symbol outside the choice. Anywhere else it's plain. |
| `\` | `escape` | Makes the next symbol plain, whatever it is, inside a choice or not. |

`char_marks` has the same marks for `Char`. For any type of symbol you can name seven of your own, in that order or by label, as in `Marks<u8>.new('%', '_', '[', ']', '-', '!', '\\')`. That fails with `RepeatedMark` unless they all differ.

`typed` fails with the first `Mistake` that it meets from the left, and an unclosed choice is met last. A mistake's `position` counts symbols from 0, and points to the choice's `[` or to the unfinished escape.

| The mistake's `kind` | Example |
|-|-|
| `:unclosed_choice` | `M[68` |
| `:empty_choice` | `[]` or `[!]` |
| `:backward_range` | `[9-0]` |
| `:unfinished_escape` | `a\` |
| `:non_ascii_in_choice` | `caf[eé]`, with `byte_marks` |

### Patterns that your code makes
- `Pattern<u8>.parse("AB*7*", '*')` uses the symbol that you name as the wildcard, and takes every other symbol literally.
- `Pattern<u8>.of_pieces(["AB", "7", ""])` makes the same pattern, by putting a wildcard between each piece and the next. It takes every symbol literally, and panics if there are no pieces.
- `Pattern<u8>.of_parts([:plain("M".bytes), :one_of([:range('6', '8')]), :wildcard])` can make blanks too.

A `PatternPart` is `:plain(symbols)`, `:wildcard`, `:any_symbol`, `:one_of(members)` or `:outside(members)`, and a `ChoiceMember` is `:symbol(s)` or `:range(low, high)`. `of_parts` refuses nothing. A backward range or an empty choice holds no symbol, and a pattern with no parts matches only the empty key.

## Renaming
Each key that starts with the old beginning, or is just that, gets the new one in its place. It keeps its other symbols and its value, which is moved and never copied. Both beginnings are plain symbols, and either may be empty. If no key has the old beginning, or the two are the same, nothing changes and the count is 0.

**A rename never replaces another key.** If a new name belongs to a key that isn't being renamed, the call changes nothing and fails with `KeyTaken`, whose `key` is the least such name. A key that's renamed too isn't in the way, so renaming `a` to `aa` turns `a` and `aa` into `aa` and `aaa`.

## Accents
**For text with letters such as `é`, use `Char` symbols and `char_marks`,** and pass `text.char_list()`. In a map of bytes, `*é*` finds `café`, but a blank is one byte, so `é` takes two blanks and a choice can't hold it.

So `byte_marks` refuses an unescaped byte of 128 or more as soon as it's read in a choice, even at an end of a range. It refuses `[\é]` too, since only the letter's first byte is escaped. There's no warning if you escape every byte, build the choice from parts, or name the marks yourself, even the same seven. The choice then lists the letter's bytes one by one, and `*[é]*` also finds `cafè`.

## Speed and memory
These times are from bench/main.stet, with a million part codes of about 14 bytes, which take under 500 MB.

| Call | Time |
|-|-|
| `put` of a new key, or `remove` | 35 µs |
| `get` | 2 µs |
| `rename` | 20 to 70 µs for each key that it renames |
| A search with a rare piece, which finds up to 250 keys | 20 to 90 µs, where a scan of every key takes 3 to 20 ms |
| A search that finds a quarter of the keys | 42 ms, where a scan takes 8 ms and doesn't sort |
| A search with blanks whose only piece is in every key | 120 to 270 ms, which is twice a scan |

**If keys, or a rename's new beginning, come from strangers, limit their length.** A long stretch that repeats, within a key or between two keys, takes quadratic time to add or remove. Putting a key of 100,000 equal bytes took 9 s, and one of as many characters took 38 s. A rename pays that again for each key, so giving ten keys a beginning of 100,000 equal bytes took 72 s.

**If strangers type the patterns, limit the length of their text.** Trying a pattern on a key takes time in proportion to the key's length, but with blanks it can take the key's length times the pattern's. For example, `*`, 10,000 `?`s and `[!a]*` take 7 s on 400,000 `a`s. Runs of wildcards, wide ranges and long choices add little.

**Put a large array or record in a Box,** as in `FragmentMap<u8, Box<[u8; 4096]>>` and `map.put(key, Box.of(value))`. A removed key leaves a slot as large as the value's fixed size, which later keys reuse, and which is only freed with the map. The memory that a Box, a List or a Text owns leaves with the value. After removing 100,000 such arrays, a program still took 441 MB, against 48 MB with boxes.

## What's proved
These hold whichever symbols a key has, since none is reserved.

- A search returns exactly the matching keys, each once, in order and with its value.
- A pattern's pieces never share a symbol. A built pattern matches just the keys that are made of its parts, and each blank takes one symbol that it allows, however long its choice is.
- Any key, typed with each symbol escaped, finds just itself, whatever the marks are. `Marks.new` fails just when two marks are the same.
- `get` finds the stored value, and `put` and `remove` return the old one. They change no other key, and `size` and `is_empty` stay right.
- A rename moves and counts the keys as described above, and changes no others. It fails just when a new name is taken, and then it names such a key and leaves the map as it was.
- The index holds every rotation of every key and nothing else, in a tree that stays balanced. The map never has more slots than the most keys that it has held at once.
- `matching` only tries the keys that have its pattern's rarest piece, and no search tries more keys than the number of times that piece occurs. A pattern's two ends count as one piece. If both are empty, every key has that piece, but a pattern with a blank only uses it if it has no other.
- Every call ends, and none panics, given enough memory and stack, and a piece for `of_pieces`. So no typed text crashes the program.

The proofs cover the seven types of map in proved.stet, and take the standard library's claims as given, including unproved ones about sorting. For your types, your own `stet prove` tries the claims that your program relies on. It has two limits:

- The prover doesn't know that the `<` of a recursive type, such as a tree, is an order. With such symbols the package works, but your `stet prove` won't pass if you use a map. That limit also covers your own claim about a built choice, even with no map. Number such symbols, and use the numbers.
- A module that says `must not panic` can't call the map, because that proof isn't passed on to importers. `must only panic explicitly` works.

## What's only tested
- The meaning of a typed text is only tested, unless every symbol in it is escaped. That includes its mistakes, the refusal of accents and the role of each mark.
- It's only tested that a refused rename names the least taken key, and that a typed or built pattern keeps each stretch of plain symbols as a piece.
- The proofs count the keys that a search tries, and not its time. The scripts in test/ limit how work and memory grow, and the times above are only measured.
- The scripts in slow/ test that a caller's own proofs pass with no steps, for common types of symbol. `stet test --scripts` doesn't run them, so run them from this folder when you change a proof.
