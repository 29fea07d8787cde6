// Answers a pattern from the index.

import ./index { Index, Slot }
import ./pattern { Pattern }
import ./rotation { Prefix }

// Returns the slots of the keys that match, each once, in ascending order of key.
pub fn matching_slots<S: Ordered + Copy + Owned>(keys: Index<S>, wanted: Pattern<S>) -> List<Slot> {
  var slots = candidates(keys, wanted.pieces)
  slots.retain(slot => wanted.matches(keys.key(slot)))
  slots.sort_by(slot => keys.key(slot))
  slots
}

// Returns slots that include those of all the matching keys, with none of them twice.
fn candidates<S: Ordered + Copy + Owned>(keys: Index<S>, pieces: [List<S>]) -> List<Slot> {
  if pieces.size > 1 { return keys.slots(rarest_prefix(keys, pieces)) }
  if keys.find(pieces[0]) is some(slot) { [slot] } else { [] }
}

// Returns the prefix for whichever of a pattern's pieces the fewest rotations start with. The two
// ends count as one piece, since they meet once the pattern has been turned.
fn rarest_prefix<S: Ordered + Copy + Owned>(keys: Index<S>, pieces: [List<S>]) -> Prefix<S> {
  from pieces
  require pieces.size > 1

  last = pieces.size - 1
  var rarest: Prefix<S> = :across(pieces[last], pieces[0])
  if last == 1 { return rarest }
  var fewest = keys.count(rarest)
  for at in 1..last {
    count = keys.count(:inside(pieces[at]))
    if count < fewest { (rarest, fewest) = (:inside(pieces[at]), count) }
  }

  rarest
}
