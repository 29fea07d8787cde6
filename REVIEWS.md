# Reviews
What the two reviews of 2027-01-08 found has since been fixed, or settled as README.md describes.

## 2027-01-08, at 90001c8
I found one bug, which stops an importer's proof. I saw no wrong answer, lost value or panic.

### Bug: an importer can't prove a claim about a search, with `Char` or `Text` symbols
**Input.** Make a project with `stet new app tool empty`, add the package as README.md says, and run
`stet prove` with this as src/main.stet:

```stet
import parts/fragments { FragmentMap }

fn finds(edit map: FragmentMap<Char, Int>, key: [Char]) -> Bool {
  claim result

  map.put(key, 1)
  map.starting_with(key).any(entry => entry.key == key)
}

fn main() {
  var map = FragmentMap<Char, Int>.new()
  Console.print("{finds(edit map, [])}")
}
```

**Right answer.** It passes, as it does with `u8`. The claim is true, and README.md promised that
"your own `stet prove` proves the claims that it relies on again, for your types", except for
recursive ones. It also recommends `Char` for text such as `é`.

**What happened.** After about 30 s it exits with 3, at a step inside the package:

```
src/main.stet:5: not proved: the proof obligation on index.stet:151 isn't proved. The search reached its limit at the step at index.stet:151.
  This is for `Index.sort_by_key<Char>`.
```

It fails in the same way with `--thorough`, with `containing`, and with `Text`, `u16` or `List<u8>`
symbols. It even fails for `FragmentMap<Char, Text>`, one of the seven proved types, whose
`stet release` is then refused. It passes with `Int`, `Bool`, `(Int, Bool)` and a record. Projects
with no claim of their own passed, and so did one with `Char` symbols and a claim about `has`.
README.md now warns of this under "Where the proofs stop", so take that line out with the fix.

### For the owner to decide
README.md names each of these gaps, so none is a bug, but each could hurt a user.
- **Long repeats cost more than README.md's figures suggest.** You've settled that keys have no limit
  on length. But its figures are for bytes, and one `put` of 100,000 equal `Char`s took 63 s. A
  rename pays for each key: giving ten keys a beginning of 100,000 `a`s took 151 s. Should the
  warning about strangers cover a rename's new beginning too?
- **A search box can keep the program busy.** Typing `*[`, 10,000 `z`s and `]*` took 18 s on the
  ticket's 100,000 codes, where `*[z]*` took 14 ms. The ticket on blanks allows that, but README.md
  only tells callers to limit the length of keys. Should it say the same of typed text?
- **Some importers can't pass `stet prove`.** I confirmed it for a recursive symbol, even with no
  claim or `must` line in the project, and for a module that says `must not panic`.

### What I tried
- From an importing program, 687,902 calls for each of 11 types of symbol, against a Python
  dictionary and regular expressions. All agreed. Most were every typed text of up to six marks and
  letters. The other 90,000 mixed all the map's calls, with empty, repetitive and overlapping keys,
  the least and greatest symbols, and values that are none. Each of 1,279 refused renames named the
  least taken key.
- README.md's rename, marks and parts, a map and a pattern as constants, symbols that take no room,
  and a chain of 999 keys that each take the next one's name, there and back.
- Patterns of a million symbols on 100,000 codes, which took at most 0.3 s. Renaming ten of those
  codes took 0.5 ms. Renaming the rest took 2.2 s, against 2.9 s by hand, and 28 ms to refuse at
  the last key.
- The demo and the benchmark. Its two cases of long repeats took 14 to 22 s here, where README.md
  has 6 and 7 s. They were as slow before blanks and renames were added.
- Two slips, in a copy. The proofs caught an endless loop. They passed a `Marks.new` that swaps two
  marks, which the tests caught.

## 2027-01-08, a second review, at 431276a
I looked where the first review didn't, and found no new bug. Its bug is still there, with `Char`.

### For the owner to decide
README.md or NOTES.md names each of these gaps, so neither is a bug, but each could hurt a user.
- **In a map of bytes, a letter such as `é` in a typed choice finds the wrong keys, with no warning.**
  With the keys `cafe`, `café` and `cafè`, `caf[eé]` finds only `cafe`, `*[é]*` finds `cafè` as well
  as `café`, and `caf[!é]*` misses `cafè`. Likewise, the Cyrillic `[Р]*` finds `СА-1`. That follows
  the ticket, since the choice lists the letter's two bytes, and a map of `Char`s gets the first three
  right. But README.md only says that `é` takes two blanks, and whoever types in a search box can't
  choose the type. Should it warn that a choice of bytes can't hold such a letter?
- **A removed key keeps the room of its whole value, if that has a fixed size.** NOTES.md says "a
  little memory". A map that had held 100,000 values of `[u8; 4096]` still took 400 MB once it was
  empty. With the same bytes in a `List<u8>` it took 10 MB. Should README.md say to box large values?

### What I tried
- 24,000 calls for each of 16 types of symbol, against a separate model that works on the symbols'
  ranks. They mixed puts, removals, renames, copies of the map and built patterns, on repetitive keys
  of up to 150 symbols, with pieces on both sides of the 16-symbol limit. The types included signed,
  `u64` and `i128` numbers, arrays, a padded record, `Decimal`, `Duration`, `Box` and `Frozen`. All
  agreed, and so did 4,500 calls for each type when built for JavaScript and for WebAssembly.
- An importer's `stet prove`, with no claims, for 14 more types of symbol and five of value, among
  them a recursive one and a map inside a map. Then with claims about `get` and a rename's size for
  `u8`, `Char` and `Text`, about a search with other values for `u8` and `Int`, and with
  `must terminate` and `must only panic explicitly`. All passed, as did `stet prove deps` there and
  the package's own `stet release`.
- Removing, renaming or editing through a key that a search had lent. The compiler refuses each, and
  with the key copied first they're quick. It also refuses to assign to what `get` returns, so a key
  can't be left with no value.
- 20,000 URLs of `Char`s that share their first 203, and 50,000 overlapping DNA reads of 150 bytes.
  Each set took 11 to 13 s to put, and renaming all the URLs took 13 s. No search took over 0.2 s.
- A million rising codes through a window of 1,000, at a steady speed. A frozen map searched by 64
  tasks, values of 64 KB, and `==` between typed, built and parsed patterns.
