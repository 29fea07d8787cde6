// Answers a pattern from the index.

import ./index { Index, Slot }
import ./pattern { Pattern }

// Returns the slots of the keys that match, each once, in ascending order of key.
pub fn matching_slots<S: Ordered + Copy + Owned>(keys: Index<S>, wanted: Pattern<S>) -> List<Slot> {
  var slots = candidates(keys, wanted.pieces)
  slots.retain(slot => wanted.matches(keys.key(slot)))
  slots.sort_by(slot => keys.key(slot))
  slots
}

// Returns slots that include those of all the matching keys, with none of them twice.
fn candidates<S: Ordered + Copy + Owned>(keys: Index<S>, pieces: [List<S>]) -> List<Slot> {
  last = pieces.size - 1
  if last == 0 {
    return if keys.find(pieces[0]) is some(slot) { [slot] } else { [] }
  }

  keys.slots(keys.span(:across(pieces[last], pieces[0])))
}
