// Why a search can start from any piece of its pattern, and miss nothing.

part of search

spec fn is_a_piece<S: Equal>(prefix: Prefix<S>, pieces: [List<S>]) -> Bool {
  match prefix {
    :inside(middle) => any piece in pieces { piece == middle }
    :across(ending, beginning) =>
      pieces.size > 1 and beginning == pieces[0] and ending == pieces[pieces.size - 1]
  }
}

proof fn match_has_the_prefix<S: Equal>(pieces: [List<S>], prefix: Prefix<S>, key: [S]) {
  require fits(pieces, key), is_a_piece(prefix, pieces)
  claim prefix.is_found_in(key)

  pattern.match_has_every_piece(pieces, key)

  // The key is cut where its ending starts. The beginning fits before that, as the two don't
  // overlap.
  if prefix is :across(ending, _) {
    prove Rotation.of(key, key.size - ending.size).starts_with(prefix)
  }
}
