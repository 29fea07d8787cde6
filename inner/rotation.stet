// The order of rotations.
//
// Think of a key as a ring, with a seam where its end meets its beginning. A rotation reads the
// ring from some offset: first the tail of the key, then the seam, and then the head. With | for
// the seam, the rotations of "abc" are abc| bc|a c|ab and |abc. The seam is never stored. It's only
// the boundary between two slices, which is why no symbol is reserved for it.

pub data Rotation<S> { tail: [S], head: [S] }

pub fn Rotation.of(key: [S], offset: Size) -> Rotation<S> {
  require offset <= key.size

  Rotation { tail: key[offset..], head: key[..offset] }
}

// Compares rotations as a dictionary would, with the seam before every symbol.
pub fn Rotation.precedes<S: Ordered>(self, other: Rotation<S>) -> Bool {
  if @tail == other.tail { @head < other.head } else { @tail < other.tail }
}
