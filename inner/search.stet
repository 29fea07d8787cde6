// Answers a pattern from the index.

part proofs/search

import ./index { Index, Slot }
import ./pattern { Pattern, has_blank }
import ./piece { match_has_every_piece, pieces_fit }
import ./rotation { Prefix, Rotation }

// Returns the slots of the keys that match, each once, in ascending order of key.
pub fn matching_slots<S: Ordered + Copy + Owned>(keys: Index<S>, wanted: Pattern<S>) -> List<Slot> {
  claim every slot: Slot { result.has(slot) == is_match(keys, slot, wanted) }
  claim every j in 0..result.size {
    every i in 0..j { keys.key_at(result[i]) < keys.key_at(result[j]) }
  }

  claim checks_few_keys(Pattern.matches.calls.size, keys, wanted.pieces, has_blank(wanted))
  claim before Pattern<S>.matches(_, key) { has_rarest_piece(key, keys, wanted) }

  possible = candidates(keys, wanted)
  simple = wanted.simplified()
  var slots = List<Slot>()
  for at, slot in possible {
    invariant every other: Slot {
      slots.has(other) == (possible[..at].has(other) and is_match(keys, other, wanted))
    }

    if simple.matches(keys.key(slot)) { slots.push(slot) }
  }

  keys.sort_by_key(edit slots)
  slots
}

// Returns slots that include those of all the matching keys, with none of them twice.
fn candidates<S: Ordered + Copy + Owned>(keys: Index<S>, wanted: Pattern<S>) -> List<Slot> {
  claim every slot: Slot {
    if is_match(keys, slot, wanted) { result.has(slot) }
  }

  claim (every slot in result { keys.is_used(slot) }) and result.all_distinct(slot => slot)
  claim checks_few_keys(result.size, keys, wanted.pieces, has_blank(wanted))
  claim every slot in result { has_rarest_piece(keys.key_at(slot), keys, wanted) }

  pieces = wanted.pieces
  if pieces.size == 1 {
    return if keys.find(pieces[0]) is some(slot) { [slot] } else { [] }
  }

  rarest = rarest_prefix(keys, wanted)
  prove every slot: Slot {
    if is_match(keys, slot, wanted) { rarest.is_found_in(keys.key_at(slot)) }
  } by {
    match_has_the_prefix(wanted, rarest, keys.key_at(slot))
  }

  keys.slots(rarest)
}

// Returns the prefix for whichever of a pattern's pieces the fewest rotations start with. The two
// ends count as one piece, since they meet once the pattern has been turned.
fn rarest_prefix<S: Ordered + Copy + Owned>(keys: Index<S>, wanted: Pattern<S>) -> Prefix<S> {
  from wanted
  require wanted.pieces.size > 1
  claim is_a_piece(result, wanted)
  claim checks_few_keys(keys.occurrences(result), keys, wanted.pieces, has_blank(wanted))

  pieces = wanted.pieces
  last = pieces.size - 1
  ends: Prefix<S> = :across(pieces[last], pieces[0])
  if last == 1 { return ends }

  // With no plain symbol at all, the empty ends lead to every key.
  first = first_usable_piece(wanted) else return ends
  var rarest: Prefix<S> = if first == 0 { ends } else { :inside(pieces[first]) }
  var fewest = keys.count(rarest)
  for at in first + 1..last {
    invariant is_a_piece(rarest, wanted) and fewest == keys.occurrences(rarest)

    // No piece so far is rarer.
    invariant every i in 1..at {
      pieces[i].is_empty() or fewest <= keys.occurrences(:inside(pieces[i]))
    }

    if pieces[at].is_empty() { continue }  // It's everywhere, so it can't be rarer.
    count = keys.count(:inside(pieces[at]))
    if count < fewest { (rarest, fewest) = (:inside(pieces[at]), count) }
  }

  rarest
}

// Returns the position of the first piece that a search could start from, where 0 is the two ends.
fn first_usable_piece<S: Ordered + Copy + Owned>(wanted: Pattern<S>) -> Size? {
  if ends_are_a_piece(wanted) { return 0 }
  wanted.pieces.find_where(piece => not piece.is_empty())
}

// Every key has two empty ends. Without a blank they still count, since trying every key is quicker
// than visiting a piece that occurs more often than that. A key may cost far more to try with one.
fn ends_are_a_piece<S: Ordered + Copy + Owned>(wanted: Pattern<S>) -> Bool {
  pieces = wanted.pieces
  not (has_blank(wanted) and pieces[0].is_empty() and pieces[pieces.size - 1].is_empty())
}

pub spec fn is_match<S: Ordered + Copy + Owned>(
  keys: Index<S>,
  slot: Slot,
  wanted: Pattern<S>,
) -> Bool {
  keys.is_used(slot) and wanted.accepts(keys.key_at(slot))
}

// The limit on a search: whether the count of keys that it checks is no more than how often the
// pattern's ends, or any of its middle pieces, occur. A lone piece is a whole key, which occurs at
// most once.
pub spec fn checks_few_keys<S: Ordered + Copy + Owned>(
  count: Int,
  keys: Index<S>,
  pieces: [List<S>],
  has_blank: Bool,
) -> Bool {
  last = pieces.size - 1
  if last <= 0 { return count <= 1 }
  (skips_ends(pieces, has_blank) or count <= keys.occurrences(:across(pieces[last], pieces[0])))
    and every at in 1..last { count <= keys.occurrences(:inside(pieces[at])) }
}

// With a blank, two empty ends aren't a piece. The claims say so apart from `ends_are_a_piece`, so
// that a slip there can't loosen them.
pub spec fn skips_ends<S>(pieces: [List<S>], has_blank: Bool) -> Bool {
  has_blank and pieces.size > 0 and pieces[0].size + pieces[pieces.size - 1].size == 0
}

// Whether the key has a piece of the pattern that occurs no more often than any other does.
pub spec fn has_rarest_piece<S: Ordered + Copy + Owned>(
  key: [S],
  keys: Index<S>,
  wanted: Pattern<S>,
) -> Bool {
  opaque

  if wanted.pieces.size == 1 { return key == wanted.pieces[0] }
  any piece: Prefix<S> {
    is_a_piece(piece, wanted)
      and piece.is_found_in(key)
      and checks_few_keys(keys.occurrences(piece), keys, wanted.pieces, has_blank(wanted))
  }
}
