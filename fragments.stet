// A changing map that finds keys by their beginning, ending, middle or a wildcard pattern.

pub module

part renaming, proofs/renaming

import ./inner/blank
import ./inner/index { Index, Slot }
import ./inner/parts
import ./inner/pattern
import ./inner/piece { occurs_at, occurs_in }
import ./inner/search
import ./inner/typed

// Plain symbols, wildcards and blanks. Make one with `Pattern.typed` or `Pattern.of_parts`, or if
// it has no blanks, with `Pattern.parse` or `Pattern.of_pieces`.
pub type Pattern<S: Equal + Copy + Owned> = pattern.Pattern<S>

// What `Pattern.of_parts` takes, and what a choice among those parts lists.
pub type PatternPart<S> = parts.Part<S>
pub type ChoiceMember<S> = blank.Member<S>

// The seven symbols that `Pattern.typed` gives a meaning to, and any that it refuses in a choice.
// `Marks.new` names your own seven, and fails with `RepeatedMark` unless they all differ.
pub type Marks<S: Equal + Copy + Owned> = typed.Marks<S>
pub type RepeatedMark = typed.RepeatedMark

// The marks * ? [ ] - ! \ for bytes, and for characters. Those for bytes refuse a choice that has
// an unescaped byte of 128 or more, which is only part of a letter.
pub const byte_marks: Marks<u8> = typed.byte_marks
pub const char_marks: Marks<Char> = typed.char_marks

// Why `Pattern.typed` refused a text, and where.
pub type Mistake = typed.Mistake
pub type MistakeKind = typed.MistakeKind

// A map from sequences of symbols, S, to values, V. Text can be passed for a sequence of u8.
//
// Asking for `Key` rules out floats, since a NaN has no place in an order.
pub type FragmentMap<S: Key + Ordered + Copy + Owned, V: Owned> {
  index: Index<S>,
  values: List<V?>,  // Each value is at its key's slot.
}
  claim @values.size == @index.slot_count()
  claim every slot, value in @values { (value is not none) == @index.is_used(slot) }
  // However large the map grows, its index never turns into one long list.
  claim @index.longest_leaf() <= 128

// A key that a search found, and its value. Both are borrowed from the map.
pub data Entry<S, V> { key: [S], value: read V }

// Why a rename was refused: it would have replaced this key, which isn't being renamed itself.
pub data KeyTaken<S: Owned> { key: List<S> }

KeyTaken<S: Owned> is Shown {
  fn text(self) -> LogLine { "the rename would replace a key that's already in the map" }
}

pub fn FragmentMap.new() -> FragmentMap<S, V> {
  claim result.size() == 0 and every key: List<S> { result.value_of(key) is none }

  FragmentMap { index: Index.new(), values: [] }
}

// Returns the number of keys.
pub fn FragmentMap.size(self) -> Size { @index.size() }

pub fn FragmentMap.is_empty(self) -> Bool {
  claim result == every key: List<S> { @value_of(key) is none }

  @size() == 0
}

pub fn FragmentMap.has(self, key: [S]) -> Bool {
  claim result == (@value_of(key) is not none)

  @index.find(key) is not none
}

// Returns the value of `key`, to read or edit in place, or none if the key isn't in the map.
pub fn FragmentMap.get(self, key: [S]) -> edit V? {
  slot = try @find(key)
  try @values[slot]
}

// Sets the value of `key`. Returns the value that it replaces, or none if the key is new.
pub fn FragmentMap.put(edit self, key: [S], take value: V) -> ignorable V? {
  claim identical(result, (old self).value_of(key)) and identical(@value_of(key), some(old value))
  claim @differs_only_at(key, old self)
  claim @size() == (old self).size() + Int(result is none)

  slot = @index.find(key) else @index.add(key)
  if slot == @values.size { @values.push(none) }
  replace(edit @values[slot], value)
}

// Removes `key` and returns its value, or returns none if the key isn't in the map.
pub fn FragmentMap.remove(edit self, key: [S]) -> ignorable V? {
  claim identical(result, (old self).value_of(key)) and @value_of(key) is none
  claim @differs_only_at(key, old self)
  claim @size() == (old self).size() - Int(result is not none)

  slot = try @index.find(key)
  @index.remove(slot)
  @values[slot].take()
}

// Gives each key that starts with `old_beginning` the new beginning in its place, and returns how
// many keys changed. If that would replace other keys, it names the least of them in its failure,
// and changes nothing.
pub fn FragmentMap.rename(edit self, old_beginning: [S], new_beginning: [S]) -> ignorable Size
    fails KeyTaken<S> {
  claim fails == any key: List<S> { (old self).is_in_the_way(key, old_beginning, new_beginning) }
  claim if fails KeyTaken { key } { @is_in_the_way(key, old_beginning, new_beginning) }
  claim if fails { identical(self, old self) }
  claim @size() == (old self).size()
  claim if succeeds {
    every key: List<S> {
      identical(@value_of(key), (old self).value_once_renamed(key, old_beginning, new_beginning))
    }
  }

  claim if succeeds {
    if old_beginning == new_beginning {
      result == 0
    } else {
      (old self).has_family_of(result, old_beginning)
    }
  }

  if old_beginning == new_beginning { return 0 }
  rests = @rests_after(old_beginning)
  prove @has_family_of(rests.size, old_beginning)  // Each key of the family has one rest.
  for rest in rests {
    key = new_beginning + rest
    if not key.starts_with(old_beginning) and @has(key) { fail KeyTaken { key } }
  }

  // One key's new name may be another's old one, so they all come out before any goes back.
  values = @remove_family(old_beginning, rests)
  spec emptied = self
  proof new_names_are_free(old self, emptied, old_beginning, new_beginning, rests)
  @put_family(new_beginning, rests, values)
  proof moving_is_renaming(old self, emptied, self, old_beginning, new_beginning, rests)
  rests.size
}

// Returns the entries whose keys match the pattern. Like every search, it lists each key once, in
// ascending order.
pub fn FragmentMap.matching(self, wanted: Pattern<S>) -> List<Entry<S, V>> {
  from self
  claim @is_answer(result, key => wanted.accepts(key))
  claim search.checks_few_keys(
    pattern.Pattern.matches.calls.size,
    @index,
    wanted.pieces,
    pattern.has_blank(wanted),
  )
  claim before pattern.Pattern<S>.matches(_, key) { search.has_rarest_piece(key, @index, wanted) }

  search.matching_slots(@index, wanted).map(slot => @entry(slot))
}

// Returns the entries whose keys start with `beginning`.
pub fn FragmentMap.starting_with(self, beginning: [S]) -> List<Entry<S, V>> {
  from self
  claim @is_answer(result, key => occurs_at(key, beginning, 0))
  claim @checks_few_keys([beginning, []])

  @matching(Pattern.of_pieces([beginning, []]))
}

// Returns the entries whose keys end with `ending`.
pub fn FragmentMap.ending_with(self, ending: [S]) -> List<Entry<S, V>> {
  from self
  claim @is_answer(result, key => occurs_at(key, ending, key.size - ending.size))
  claim @checks_few_keys([[], ending])

  @matching(Pattern.of_pieces([[], ending]))
}

// Returns the entries whose keys have `fragment` anywhere in them, including at either end.
pub fn FragmentMap.containing(self, fragment: [S]) -> List<Entry<S, V>> {
  from self
  claim @is_answer(result, key => occurs_in(key, fragment))
  claim @checks_few_keys([[], fragment, []])

  wanted = Pattern.of_pieces([[], fragment, []])

  // With this step, an importer's prover needn't work out what the three pieces mean.
  proof piece.lone_middle_is_anywhere(wanted.pieces)
  @matching(wanted)
}

// Returns every entry, in ascending order of key.
pub fn FragmentMap.entries(self) -> List<Entry<S, V>> {
  claim @is_answer(result, _ => true)

  @starting_with([])
}

// `get` is expanded in its callers' code, where only a simple claim can remove a guard. So the slot
// is tested here, though the test is proved never to fail.
fn FragmentMap.find(self, key: [S]) -> Slot? {
  claim result == @index.slot_of(key)
  claim if result is some(slot) { slot < @values.size }

  slot = try @index.find(key)
  if slot >= @values.size { never }
  slot
}

fn FragmentMap.entry(self, slot: Slot) -> Entry<S, V> {
  proved require @index.is_used(slot)

  some(value) = @values[slot] else panic("every key has a value")
  Entry { key: @index.key(slot), value }
}

// The claims above are written in terms of these definitions, which are never compiled. Those that
// only `rename` uses are in renaming.stet.

// What the map holds under a key. proved.stet shows that it's what `get` returns.
pub spec fn FragmentMap.value_of(self, key: [S]) -> V? {
  if @index.slot_of(key) is some(slot) { @values[slot] } else { none }
}

pub spec fn FragmentMap.differs_only_at(self, key: [S], before: FragmentMap<S, V>) -> Bool {
  every other: List<S> {
    other == key or identical(@value_of(other), before.value_of(other))
  }
}

// Whether the entries are exactly the map's wanted keys, in strictly ascending order, with their
// values.
pub spec fn FragmentMap.is_answer(
  self,
  entries: [Entry<S, V>],
  is_wanted: fn([S]) -> Bool,
) -> Bool {
  (every entry in entries {
    is_wanted(entry.key) and identical(@value_of(entry.key), some(entry.value))
  })
    and (every key: List<S> {
      if is_wanted(key) and @value_of(key) is not none {
        any entry in entries { entry.key == key }
      }
    })
    and every j in 0..entries.size {
      every i in 0..j { entries[i].key < entries[j].key }
    }
}

// Whether the search has checked no more keys than the number of times that the rarest of these
// pieces occurs.
pub spec fn FragmentMap.checks_few_keys(self, pieces: [List<S>]) -> Bool {
  search.checks_few_keys(pattern.Pattern.matches.calls.size, @index, pieces, has_blank: false)
}
