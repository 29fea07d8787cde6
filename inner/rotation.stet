// The order of rotations.
//
// Think of a key as a ring, with a seam where its end meets its beginning. A rotation reads the
// ring from some offset: first the tail of the key, then the seam, and then the head. With | for
// the seam, the rotations of "abc" are abc| bc|a c|ab and |abc. The seam is never stored. It's only
// the boundary between two slices, which is why no symbol is reserved for it.

pub data Rotation<S> { tail: [S], head: [S] }

pub fn Rotation.of(key: [S], offset: Size) -> Rotation<S> {
  require offset <= key.size

  Rotation { tail: key[offset..], head: key[..offset] }
}

// Compares rotations as a dictionary would, with the seam before every symbol.
pub fn Rotation.precedes<S: Ordered>(self, other: Rotation<S>) -> Bool {
  if @tail == other.tail { @head < other.head } else { @tail < other.tail }
}

// What a rotation may start with. The rotations that do are next to each other in the order.
//
// `inside` is a piece that doesn't reach the seam. `across` is an ending, the seam and then a
// beginning, which is the pattern beginning*ending turned until its wildcard is last. The two lie
// on opposite sides of the cut, so they can't share a symbol.
pub type Prefix<S> = inside([S]) | across(ending: [S], beginning: [S])

pub fn Rotation.starts_with<S: Equal>(self, prefix: Prefix<S>) -> Bool {
  match prefix {
    :inside(piece) => @tail.starts_with(piece)
    :across(ending, beginning) => @tail == ending and @head.starts_with(beginning)
  }
}

// Returns the earliest rotation that could start with the prefix.
pub fn Prefix.least(self) -> Rotation<S> {
  match self {
    :inside(piece) => Rotation { tail: piece, head: [] }
    :across(ending, beginning) => Rotation { tail: ending, head: beginning }
  }
}

// Whether some rotation of the key starts with this prefix.
pub spec fn Prefix.is_found_in<S: Equal>(self, key: [S]) -> Bool {
  any offset in 0..=key.size { Rotation.of(key, offset).starts_with(self) }
}
