// Why a search can start from any piece of its pattern, and miss nothing.

part of search

spec fn is_a_piece<S: Ordered + Copy + Owned>(prefix: Prefix<S>, wanted: Pattern<S>) -> Bool {
  pieces = wanted.pieces
  match prefix {
    :inside(middle) => middle.size > 0 and any piece in pieces { piece == middle }
    :across(ending, beginning) => pieces.size > 1
      and beginning == pieces[0]
      and ending == pieces[pieces.size - 1]
      and (not skips_ends(pieces, has_blank(wanted)) or every piece in pieces { piece.is_empty() })
  }
}

proof fn match_has_the_prefix<S: Ordered + Copy + Owned>(
  wanted: Pattern<S>,
  prefix: Prefix<S>,
  key: [S],
) {
  require pieces_fit(wanted.pieces, key), is_a_piece(prefix, wanted)
  claim prefix.is_found_in(key)

  match_has_every_piece(wanted.pieces, key)

  // The key is cut where its ending starts. The beginning fits before that, as the two don't
  // overlap.
  if prefix is :across(ending, _) {
    prove Rotation.of(key, key.size - ending.size).starts_with(prefix)
  }
}
