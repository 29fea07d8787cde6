// A set of keys, with an ordered index of every rotation of each.

part proofs/index

import ./rope { LeafLimit, Rope }
import ./rotation { Prefix, Rotation }

// The number that a key has for as long as it's in the index. A later key may reuse it.
pub type Slot = Size

// A rotation as it's stored. It takes the same room however long its key is.
data Cut { slot: Slot, offset: Size }

type Keys<S> = List<List<S>?>

pub type Index<S: Ordered + Copy + Owned> { keys: Keys<S>, vacant: List<Slot>, cuts: Rope<Cut> }
  // There's a cut for each offset of each key, from 0 to the key's size, and there are no others.
  claim every cut: Cut { @cuts.items().has(cut) == is_in_a_key(@keys, cut) }
  claim is_in_order(@keys, @cuts.items())
  // The vacant slots are exactly those that have no key, and each is listed once.
  claim every slot in @vacant { slot < @keys.size and @keys[slot] is none }
  claim @vacant.all_distinct(slot => slot)
  claim @vacant.size + @keys.count(key => key is not none) == @keys.size

pub fn Index.new(leaf_limit: LeafLimit = rope.default_leaf_limit) -> Index<S> {
  claim result.size() == 0 and result.slot_count() == 0

  Index { keys: [], vacant: [], cuts: Rope.new(leaf_limit) }
}

// Returns the number of keys.
pub fn Index.size(self) -> Size {
  claim result == @keys.count(key => key is not none)
  claim (result == 0) == every slot in 0..@slot_count() { not @is_used(slot) }

  @keys.size - @vacant.size
}

pub fn Index.key(self, slot: Slot) -> [S] {
  proved require @is_used(slot)
  claim result == @key_at(slot)

  key_in(@keys, slot)
}

pub fn Index.find(self, key: [S]) -> Slot? {
  claim result == @slot_of(key)

  at = position_of(@keys, @cuts, Rotation.of(key, key.size))
  prove every slot: Slot {
    if @holds(slot, key) { @cuts.items().get(at) == Cut { slot, offset: key.size } }
  } by {
    is_at_its_position(@keys, @cuts, at, Cut { slot, offset: key.size })
  }

  if at == @cuts.size() { return none }
  slot = @cuts.get(at).slot
  if @key(slot) == key { slot } else { none }
}

// Adds a key that isn't in the index. Its slot is a vacant one, or else the next that's never been
// used.
pub fn Index.add(edit self, key: [S]) -> Slot {
  proved require every slot: Slot { not @holds(slot, key) }
  claim @holds(result, key) and not (old self).is_used(result)
  claim @differs_only_at(result, old self) and @size() == (old self).size() + 1
  claim result <= (old self).slot_count()
    and @slot_count() == max((old self).slot_count(), result + 1)

  // There are never more slots than the most keys that the index has held at once.
  claim @slot_count() == max((old self).slot_count(), @size())

  slot = @vacant.pop() else @keys.size
  if slot == @keys.size { @keys.push(none) }
  @keys[slot] = key.list()
  for offset in 0..key.size + 1 {
    invariant is_in_order(@keys, @cuts.items())
    invariant every cut: Cut {
      @cuts.items().has(cut)
        == (is_in_a_key(@keys, cut) and (cut.slot != slot or cut.offset < offset))
    }

    at = position_of(@keys, @cuts, Rotation.of(key, offset))
    proof insert_keeps_order(@keys, @cuts, at, Cut { slot, offset })
    @cuts.insert(at, Cut { slot, offset })
  }

  slot
}

// Removes the key that's in a slot, and all of its rotations.
pub fn Index.remove(edit self, slot: Slot) {
  proved require @is_used(slot)
  claim not @is_used(slot) and @slot_count() == (old self).slot_count()
  claim @differs_only_at(slot, old self) and @size() == (old self).size() - 1

  key = key_in(@keys, slot)
  for offset in 0..key.size + 1 {
    invariant is_in_order(@keys, @cuts.items())
    invariant every cut: Cut {
      @cuts.items().has(cut)
        == (is_in_a_key(@keys, cut) and (cut.slot != slot or cut.offset >= offset))
    }

    at = position_of_cut(@keys, @cuts, Cut { slot, offset })
    @cuts.remove(at)
  }

  @keys[slot] = none
  @vacant.push(slot)
}

// Returns the number of rotations that start with a prefix, without visiting them.
pub fn Index.count(self, prefix: Prefix<S>) -> Size {
  claim result == @occurrences(prefix)
  claim result <= @occurrences(:inside([]))

  (start, end) = @span(prefix)
  end - start
}

// Returns the slots of the keys that have a rotation that starts with a prefix, each once.
pub fn Index.slots(self, prefix: Prefix<S>) -> List<Slot> {
  claim every slot: Slot {
    result.has(slot) == (@is_used(slot) and prefix.is_found_in(@key_at(slot)))
  }

  claim result.all_distinct(slot => slot) and result.size <= @occurrences(prefix)

  (start, end) = @span(prefix)
  var slots = @cuts.range(start, end).map(cut => cut.slot)
  proof run_has_the_right_keys(self, prefix, start, end, slots)

  // A key has its ends once, but it may have a piece many times.
  if prefix is :inside(_) {
    slots.sort()
    slots.dedup()
  }

  slots
}

pub fn Index.sort_by_key(self, edit slots: [Slot]) {
  proved require (every slot in slots { @is_used(slot) }) and slots.all_distinct(slot => slot)
  claim is_permutation(slots, old slots)
  claim every j in 0..slots.size {
    every i in 0..j { @key_at(slots[i]) < @key_at(slots[j]) }
  }

  sort_slots(@keys, edit slots)
  proof sorted_keys_ascend(self, slots)
}

// Returns where the cuts whose rotations start with a prefix begin and end.
fn Index.span(self, prefix: Prefix<S>) -> (Size, Size) {
  claim is_run_of(@keys, @cuts.items(), prefix, result.0, result.1)
  claim result.1 - result.0 == @occurrences(prefix)

  start = position_of(@keys, @cuts, prefix.least())
  end = position_after(@keys, @cuts, prefix)
  proof count_of_one_run(@keys, @cuts, prefix, start, end)
  (start, end)
}

// Returns where a rotation is among the cuts, or where it would go.
fn position_of<S: Ordered>(keys: Keys<S>, cuts: Rope<Cut>, wanted: Rotation<S>) -> Size {
  proved require is_in_order(keys, cuts.items())
  claim result <= cuts.items().size
  claim every at, cut in cuts.items() { (at < result) == spelled(keys, cut).precedes(wanted) }

  cuts.partition_point(cut => rotation_at(keys, cut).precedes(wanted))
}

// Returns the position of the first cut that's past all the rotations that start with a prefix.
fn position_after<S: Ordered>(keys: Keys<S>, cuts: Rope<Cut>, prefix: Prefix<S>) -> Size {
  proved require is_in_order(keys, cuts.items())
  claim result <= cuts.items().size
  claim every at, cut in cuts.items() {
    turned = spelled(keys, cut)
    (at < result) == (turned.starts_with(prefix) or turned.precedes(prefix.least()))
  }

  least = prefix.least()
  cuts.partition_point(cut => {
    turned = rotation_at(keys, cut)
    turned.starts_with(prefix) or turned.precedes(least)
  })
}

// Returns where a stored cut is. No other cut spells the same rotation, so the search lands on it.
fn position_of_cut<S: Ordered>(keys: Keys<S>, cuts: Rope<Cut>, own: Cut) -> Size {
  proved require is_in_order(keys, cuts.items()) and cuts.items().has(own)
  claim cuts.items().get(result) == own

  // Comparing the rotation with itself would read the whole key, for each of the key's offsets.
  wanted = rotation_at(keys, own)
  cuts.partition_point(cut => cut != own and rotation_at(keys, cut).precedes(wanted))
}

// This takes just the keys. With the claims of a whole Index to search through, an importer's
// prover gives up on the sort for most types of symbol.
fn sort_slots<S: Ordered>(keys: Keys<S>, edit slots: [Slot]) {
  proved require every slot in slots { slot < keys.size and keys[slot] is not none }
  claim is_permutation(slots, old slots)
  claim every j in 0..slots.size {
    every i in 0..j {
      not (stored_key(keys, slots[j]) < stored_key(keys, slots[i]))
    }
  }

  slots.sort_by(slot => key_in(keys, slot))

  // This keeps an importer's proof short.
  prove every slot in slots { slot < keys.size and keys[slot] is not none }
}

fn rotation_at<S: Ordered>(keys: Keys<S>, cut: Cut) -> Rotation<S> {
  proved require is_in_a_key(keys, cut)
  claim result == spelled(keys, cut)

  Rotation.of(key_in(keys, cut.slot), cut.offset)
}

fn key_in<S>(keys: Keys<S>, slot: Slot) -> [S] {
  proved require slot < keys.size and keys[slot] is not none

  if keys[slot] is some(key) { key } else { panic("only a slot that has a key is looked up") }
}

// The number of slots, whether they're used or vacant.
pub spec fn Index.slot_count(self) -> Int { @keys.size }

pub spec fn Index.is_used(self, slot: Int) -> Bool {
  0 <= slot < @keys.size and @keys[slot] is not none
}

pub spec fn Index.key_at(self, slot: Int) -> [S] { stored_key(@keys, slot) }

pub spec fn Index.longest_leaf(self) -> Int { @cuts.longest_leaf() }

// The number of rotations that start with a prefix.
pub spec fn Index.occurrences(self, prefix: Prefix<S>) -> Int {
  @cuts.items().count(cut => spelled(@keys, cut).starts_with(prefix))
}

pub spec fn Index.holds(self, slot: Int, key: [S]) -> Bool {
  @is_used(slot) and @key_at(slot) == key
}

pub spec fn Index.slot_of(self, key: [S]) -> Int? {
  claim if result is some(slot) { @holds(slot, key) }
  claim every slot: Slot {
    if @holds(slot, key) { result == slot }
  }

  found = @keys.find_where(stored => stored is some(symbols) and symbols == key)
  prove every slot: Slot {
    if @holds(slot, key) { found == slot }
  } by {
    if found is some(first) and first != slot { keys_are_distinct(self, first, slot) }
  }

  found
}

pub spec fn Index.differs_only_at(self, slot: Int, before: Index<S>) -> Bool {
  every other: Slot {
    other == slot
      or (@is_used(other) == before.is_used(other) and @key_at(other) == before.key_at(other))
  }
}

spec fn stored_key<S>(keys: Keys<S>, slot: Int) -> [S] {
  if 0 <= slot < keys.size and keys[slot] is some(key) { key } else { [] }
}

spec fn is_in_a_key<S>(keys: Keys<S>, cut: Cut) -> Bool {
  cut.slot < keys.size and keys[cut.slot] is some(key) and cut.offset <= key.size
}

spec fn spelled<S>(keys: Keys<S>, cut: Cut) -> Rotation<S> {
  key = stored_key(keys, cut.slot)

  // No real key is this long, but a lemma's lists have no limit.
  if key.size > Size.max_items() { return Rotation { tail: [], head: [] } }
  Rotation.of(key, min(cut.offset, key.size))
}

// The cuts are all in keys, and their rotations strictly ascend.
spec fn is_in_order<S: Ordered>(keys: Keys<S>, cuts: [Cut]) -> Bool {
  (every cut in cuts { is_in_a_key(keys, cut) }) and every j in 0..cuts.size {
    every i in 0..j { spelled(keys, cuts[i]).precedes(spelled(keys, cuts[j])) }
  }
}
