// A set of keys, with an ordered index of every rotation of each.

import ./rope { LeafLimit, Rope }
import ./rotation { Prefix, Rotation }

// The number that a key has for as long as it's in the index. A later key may reuse it.
pub type Slot = Size

// A rotation as it's stored. It takes the same room however long its key is.
data Cut { slot: Slot, offset: Size }

type Keys<S> = List<List<S>?>

// `cuts` has a cut for each offset of each key, from 0 to the key's size, in the order of their
// rotations. `vacant` lists the slots that have no key.
pub type Index<S: Ordered + Copy + Owned> { keys: Keys<S>, vacant: List<Slot>, cuts: Rope<Cut> }

pub fn Index.new(leaf_limit: LeafLimit = rope.default_leaf_limit) -> Index<S> {
  Index { keys: [], vacant: [], cuts: Rope.new(leaf_limit) }
}

// Returns the number of keys.
pub fn Index.size(self) -> Size { @keys.size - @vacant.size }

pub fn Index.key(self, slot: Slot) -> [S] { key_in(@keys, slot) }

pub fn Index.find(self, key: [S]) -> Slot? {
  at = position_of(@keys, @cuts, Rotation.of(key, key.size))
  if at == @cuts.size() { return none }
  slot = @cuts.get(at).slot
  if @key(slot) == key { slot } else { none }
}

// Adds a key that isn't in the index. Its slot is a vacant one, or else the next that's never been
// used.
pub fn Index.add(edit self, key: [S]) -> Slot {
  slot = @vacant.pop() else @keys.size
  if slot == @keys.size { @keys.push(none) }
  @keys[slot] = key.list()
  for offset in 0..key.size + 1 {
    at = position_of(@keys, @cuts, Rotation.of(key, offset))
    @cuts.insert(at, Cut { slot, offset })
  }

  slot
}

// Removes the key that's in a slot, and all of its rotations.
pub fn Index.remove(edit self, slot: Slot) {
  key = key_in(@keys, slot)
  for offset in 0..key.size + 1 {
    at = position_of_cut(@keys, @cuts, Cut { slot, offset })
    @cuts.remove(at)
  }

  @keys[slot] = none
  @vacant.push(slot)
}

// The positions of some neighboring cuts.
pub type Span { start: Size, end: Size } where start <= end

pub fn Span.size(self) -> Size { @end - @start }

// Returns the span of the rotations that start with a prefix.
pub fn Index.span(self, prefix: Prefix<S>) -> Span {
  least = prefix.least()
  start = position_of(@keys, @cuts, least)
  end = @cuts.partition_point(cut => {
    turned = rotation_at(@keys, cut)
    turned.starts_with(prefix) or turned.precedes(least)
  })

  Span { start, end }
}

// Returns the slot of each rotation in a span, so a key is there once for each that it has.
pub fn Index.slots(self, span: Span) -> List<Slot> {
  @cuts.range(span.start, span.end).map(cut => cut.slot)
}

// Returns where a rotation is among the cuts, or where it would go.
fn position_of<S: Ordered>(keys: Keys<S>, cuts: Rope<Cut>, wanted: Rotation<S>) -> Size {
  cuts.partition_point(cut => rotation_at(keys, cut).precedes(wanted))
}

// Returns where a stored cut is. No other cut spells the same rotation, so the search lands on it.
fn position_of_cut<S: Ordered>(keys: Keys<S>, cuts: Rope<Cut>, own: Cut) -> Size {
  // Comparing the rotation with itself would read the whole key, for each of the key's offsets.
  wanted = rotation_at(keys, own)
  cuts.partition_point(cut => cut != own and rotation_at(keys, cut).precedes(wanted))
}

fn rotation_at<S>(keys: Keys<S>, cut: Cut) -> Rotation<S> {
  Rotation.of(key_in(keys, cut.slot), cut.offset)
}

fn key_in<S>(keys: Keys<S>, slot: Slot) -> [S] {
  if keys[slot] is some(key) { key } else { panic("only a slot that has a key is looked up") }
}
