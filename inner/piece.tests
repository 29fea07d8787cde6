import ./model

test "pieces on both sides of the short limit agree with the plain matcher" {
  run = "a".repeat(each(max_short_piece - 2..=max_short_piece + 1))
  keys = model.all_words("ab", 5).map(word => word.replace("a", run))
  for text in model.all_words("ab*", 3).map(word => concat(["*", word.replace("a", run), "*"])) {
    pieces = text.split('*').map(piece => piece.list())
    written = model.stars_as_wildcards(text)
    for key in keys {
      expect pieces_match(pieces, key) == model.plainly_matches(written, key)
    }
  }
}
