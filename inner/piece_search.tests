import ./model

test "every small piece is found where the standard library finds it" {
  keys = model.all_words("ab", 9)
  for piece in model.all_words("ab", 6)[1..] {
    for key in keys { expect first_start(key, piece) == key.find_bytes(piece) }
  }
}
