import ./model
import ./parts { Part, tokens_of }
import ./token { tokens_match }

// Returns the symbols that a typed choice allows, among a few.
fn allowed(text: Str) -> Text {
  choice = tokens(text, byte_marks)
  `!*+,-09?[\]abcde`.bytes.filter(symbol => tokens_match(choice, [symbol])).utf8_lossy()
}

test allowed {
  `[b-d0]`  => `0bcd`
  `[!*-a]`  => `!bcde`
  `[*?[!]`  => `!*?[`
  `[\!a]`   => `!a`
  `[-a]`    => `-a`
  `[a-]`    => `-a`
  `[a\-c]`  => `-ac`
  `[--9]`   => `-09`
  `[+--]`   => `+,-`
  `[a-c-e]` => `-abce`
  `[\[-\]]` => `[\]`
  `[\\]`    => `\`
}

fn mistake_in(text: Str) -> Text {
  _ = tokens(text, byte_marks) catch mistake { return "{mistake}" }
  "none"
}

test mistake_in {
  `M[68`       => "an unclosed choice at 1"
  `ab[]c]`     => "an empty choice at 2"
  `ab[!]`      => "an empty choice at 2"
  `?[0-9][9-0` => "a backward range at 6"
  `[a\`        => "an escape with nothing after it at 2"
  `[a\]`       => "an unclosed choice at 0"
  `[`          => "an unclosed choice at 0"
  `[!`         => "an unclosed choice at 0"
  `[9-`        => "an unclosed choice at 0"
  `[9-\`       => "an escape with nothing after it at 3"
  `[9-0\`      => "a backward range at 0"
  `\\\`        => "an escape with nothing after it at 2"
  `é[`         => "an unclosed choice at 2"
  `[9-0é]`     => "a backward range at 0"
  `[][é]`      => "an empty choice at 0"
  `]-!`        => "none"
}

expect tokens("é[".char_list(), char_marks) fails Mistake { kind: :unclosed_choice, position: 1 }

expect mistake_in("caf[eé]")
  == "a choice with an accented letter or other non-English character at 3"

test "a choice of bytes is refused as soon as part of a letter is read in it" {
  (text, position) = each(
    (`caf[eé]`, 3),
    (`caf[!é]*`, 3),
    (`caf[é`, 3),
    (`*[é]*`, 1),
    (`é[é]`, 2),
    (`[a-é]`, 0),
    (`[é-a]`, 0),
    (`[é9-0]`, 0),
    (`[é-\`, 0),
    ("[\u{420}]*", 0),
    (`[\é]`, 0),
  )
  expect mistake_in(text) == "{Mistake { kind: :non_ascii_in_choice, position }}"
}

test "a choice can hold any escaped byte, and an unescaped one below 128" {
  byte = u8(each(127, 128, 255))
  expect tokens_match(tokens(['[', '\\', byte, ']'], byte_marks), [byte])
  if byte == 127 {
    expect tokens_match(tokens(['[', byte, ']'], byte_marks), [byte])
  } else {
    expect tokens(['[', byte, ']'], byte_marks) fails Mistake {
      kind: :non_ascii_in_choice,
      position: 0,
    }
  }
}

// The range is backward too, but that isn't known until its end has been read.
expect tokens(['[', '\\', 255, '-', 128, ']'], byte_marks) fails Mistake {
  kind: :non_ascii_in_choice,
  position: 0,
}

test "marks are refused if any two are the same" {
  var marks = [0, 1, 2, 3, 4, 5, 6]
  (first, second) = (each(0..7), each(0..7))
  marks[first] = marks[second]
  [a, b, c, d, e, f, g] = marks
  if first == second {
    expect Marks.new(a, b, c, d, e, f, g)
      == Marks { wildcard: 0, any_symbol: 1, open: 2, close: 3, range: 4, outside: 5, escape: 6 }
  } else {
    expect Marks.new(a, b, c, d, e, f, g) fails RepeatedMark {}
  }
}

// A symbol of the text, once the escapes have been taken out.
data Keystroke { symbol: u8, is_escaped: Bool, position: Size }

fn Keystroke.is_mark(self, mark: u8) -> Bool { @symbol == mark and not @is_escaped }

fn Keystroke.is_partial(self) -> Bool { @symbol >= 128 and not @is_escaped }

// Reads the text in two passes: first the escapes, and then each whole choice.
fn plainly_read(text: [u8]) -> List<Part<u8>> {
  var strokes = List<Keystroke>(), is_escaped = false
  for position, symbol in text {
    if is_escaped or symbol != '\\' { strokes.push(Keystroke { symbol, is_escaped, position }) }
    is_escaped = not is_escaped and symbol == '\\'
  }

  var parts = List<Part<u8>>(), rest = strokes[..], unclosed: Size? = none
  while rest.first() is some(first) {
    rest = rest[1..]
    if first.is_mark('[') {
      size = rest.find_where(stroke => stroke.is_mark(']'))
      parts.push(plain_choice(rest[..(size else rest.size)], first.position, size is not none))
      if size is none { unclosed = first.position }
      rest = if size is some(inside) { rest[inside + 1..] } else { [] }
    } else if first.is_mark('*') {
      parts.push(:wildcard)
    } else {
      parts.push(if first.is_mark('?') { :any_symbol } else { :plain([first.symbol]) })
    }
  }

  if is_escaped {
    fail Mistake { kind: :unfinished_escape, position: text.size - 1 }
  }

  if unclosed is some(position) { fail Mistake { kind: :unclosed_choice, position } }
  parts
}

fn plain_choice(inside: [Keystroke], position: Size, is_closed: Bool) -> Part<u8> {
  is_outside = inside.first() is some(first) and first.is_mark('!')
  var rest = inside[Int(is_outside)..], members = List<Member<u8>>()
  if is_closed and rest.is_empty() { fail Mistake { kind: :empty_choice, position } }
  while not rest.is_empty() {
    if rest[0].is_partial() { fail Mistake { kind: :non_ascii_in_choice, position } }
    if rest is [low, dash, high, ..] and dash.is_mark('-') {
      if high.is_partial() { fail Mistake { kind: :non_ascii_in_choice, position } }
      if low.symbol > high.symbol { fail Mistake { kind: :backward_range, position } }
      members.push(:range(low.symbol, high.symbol))
      rest = rest[3..]
    } else {
      members.push(:symbol(rest[0].symbol))
      rest = rest[1..]
    }
  }

  if is_outside { :outside(members) } else { :one_of(members) }
}

fn expect_plain_reading(text: [u8]) {
  parts = plainly_read(text) catch expected {
    _ = tokens(text, byte_marks) catch mistake {
      expect mistake == expected
      return
    }

    panic("a mistake was accepted")
  }

  expect tokens(text, byte_marks) == parts.flat_map(tokens_of)
}

test "every short text is read as the plain reader does, in a choice or not" {
  beginning = each("", "[")
  for word in model.all_words(concat([`*?[]-!\a`, [128]]), 5) {
    expect_plain_reading(concat([beginning, word]))
  }
}

test "longer texts are read as the plain reader does" (picks: List<u8>) {
  expect_plain_reading(picks)
  expect_plain_reading(picks.map(pick => `*?[]-!\0az`.bytes[Int(pick) % 10]))
  expect_plain_reading(picks.map(pick => `*?[]-!\0azé`.bytes[Int(pick) % 12]))
}

test "characters have the same seven marks as bytes" {
  [a, b, c, d, e, f, g] = `*?[]-!\`.char_list() else panic("there are seven")
  expect char_marks == Marks.new(a, b, c, d, e, f, g)
}

expect byte_marks != Marks<u8>.new('*', '?', '[', ']', '-', '!', '\\')
