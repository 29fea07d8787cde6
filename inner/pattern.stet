// Wildcard patterns over any type of symbol.
//
// A pattern keeps only the pieces between its wildcards, so it has no need for a special symbol.

// Literal pieces, with a wildcard between each piece and the next. A wildcard stands for any run of
// symbols, even an empty one. So `a*b*` has the pieces "a", "b" and "".
pub type Pattern<S: Equal + Copy + Owned> { pub readonly pieces: List<List<S>> }
  where pieces.size > 0

// Returns the pattern that has a wildcard between each of these pieces and the next. Every symbol
// in a piece stands for itself. Begin or end with an empty piece to leave that end open.
pub fn Pattern.of_pieces(pieces: [[S]]) -> Pattern<S> {
  require pieces.size > 0

  Pattern { pieces: pieces.map(piece => piece.list()) }
}

// Returns the pattern in which each `wildcard` among the symbols is a wildcard. To search for that
// symbol itself, choose another wildcard or use `of_pieces`.
pub fn Pattern.parse(symbols: [S], wildcard: S) -> Pattern<S> {
  Pattern.of_pieces(symbols.split_where(symbol => symbol == wildcard))
}

// Returns true if the pattern matches the whole of `symbols`.
pub fn Pattern.matches(self, symbols: [S]) -> Bool {
  last = @pieces.size - 1
  if last == 0 { return symbols == @pieces[0] }

  // Each piece takes the earliest place that it can, which leaves the most room for the others.
  var rest = symbols.strip_prefix(@pieces[0]) else return false
  for at in 1..last { rest = after_first(rest, @pieces[at]) else return false }
  rest.ends_with(@pieces[last])
}

// Returns what follows the first occurrence of `piece`, or none if it doesn't occur.
fn after_first<S: Equal>(symbols: [S], piece: [S]) -> [S]? {
  from symbols

  for start in 0..symbols.size - piece.size + 1 {
    if symbols[start..].starts_with(piece) { return symbols[start + piece.size..] }
  }

  none
}
