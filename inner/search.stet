// Answers a pattern from the index.

import ./index { Index, Slot }
import ./pattern { Pattern }

// Returns the slots of the keys that match, each once, in ascending order of key.
pub fn matching_slots<S: Ordered + Copy + Owned>(keys: Index<S>, wanted: Pattern<S>) -> List<Slot> {
  var slots = candidates(keys, wanted.pieces)
  slots.retain(slot => wanted.matches(keys.key(slot)))
  slots.sort_by(slot => keys.key(slot))
  slots
}

// Returns slots that include those of all the matching keys, with none of them twice.
fn candidates<S: Ordered + Copy + Owned>(keys: Index<S>, pieces: [List<S>]) -> List<Slot> {
  last = pieces.size - 1
  if last == 0 {
    return if keys.find(pieces[0]) is some(slot) { [slot] } else { [] }
  }

  // The two ends are one piece, once the pattern has been turned.
  ends = keys.span(:across(pieces[last], pieces[0]))
  var rarest = ends
  for at in 1..last {
    span = keys.span(:inside(pieces[at]))
    if span.size() < rarest.size() { rarest = span }
  }

  // A key has its ends once, but it may have a middle piece many times.
  var slots = keys.slots(rarest)
  if rarest.size() < ends.size() {
    slots.sort()
    slots.dedup()
  }

  slots
}
