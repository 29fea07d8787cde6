// Reads a pattern that someone has typed, such as `NUT-M[68]-*-A?`.

import ./blank { Blank, Member }
import ./token { Token }

// How a pattern is typed: the seven symbols that have a meaning, and any that a choice refuses.
pub type Marks<S: Equal + Copy + Owned> {
  pub readonly wildcard: S,
  pub readonly any_symbol: S,
  pub readonly open: S,
  pub readonly close: S,
  pub readonly range: S,
  pub readonly outside: S,
  pub readonly escape: S,
  // A choice refuses the symbols from this one up, unless they're escaped. Only `byte_marks` sets
  // it, since listing each byte of a letter such as é would miss that letter and find others.
  choice_refuses_from: S? = none,
}
  claim all_differ([@wildcard, @any_symbol, @open, @close, @range, @outside, @escape])

Marks is Equal

pub data RepeatedMark {}

RepeatedMark is Shown {
  fn text(self) -> LogLine { "the seven marks must all differ" }
}

pub table MistakeKind | words: Str {
  unclosed_choice     | "an unclosed choice"
  empty_choice        | "an empty choice"
  backward_range      | "a backward range"
  unfinished_escape   | "an escape with nothing after it"
  non_ascii_in_choice | "a choice with an accented letter or other non-English character"
}

// The position is that of the choice's opening mark, or of the escape, in symbols from 0.
pub data Mistake { kind: MistakeKind, position: Size }

Mistake is Shown {
  fn text(self) -> Text { "{@kind.words} at {@position}" }
}

pub fn Marks.new(
  wildcard: S,
  any_symbol: S,
  open: S,
  close: S,
  range: S,
  outside: S,
  escape: S,
) -> Marks<S> fails RepeatedMark {
  claim succeeds == all_differ([wildcard, any_symbol, open, close, range, outside, escape])

  all = [wildcard, any_symbol, open, close, range, outside, escape]
  for at, mark in all {
    if all[..at].has(mark) { fail RepeatedMark {} }
  }

  Marks { wildcard, any_symbol, open, close, range, outside, escape }
}

pub const byte_marks = Marks<u8> {
  wildcard: '*',
  any_symbol: '?',
  open: '[',
  close: ']',
  range: '-',
  outside: '!',
  escape: '\\',
  choice_refuses_from: 128,
}

pub const char_marks = Marks<Char> {
  wildcard: '*',
  any_symbol: '?',
  open: '[',
  close: ']',
  range: '-',
  outside: '!',
  escape: '\\',
}

// Returns what the text stands for, or fails with the first mistake that's met from the left.
pub fn tokens<S: Key + Ordered + Copy + Owned>(text: [S], marks: Marks<S>) -> List<Token<S>>
    fails Mistake {
  claim if is_all_escaped(text, marks) { succeeds }
  claim every key: List<S> {
    if is_escaped_form(text, key, marks) { succeeds and token.spell(result, key) }
  }

  var read_so_far = List<Token<S>>(), at: Size = 0
  while at < text.size {
    invariant every key: List<S> {
      if is_escaped_form(text, key, marks) {
        at == 2 * read_so_far.size
          and at <= text.size
          and token.spell(read_so_far, key[..read_so_far.size])
      }
    }

    decreases text.size - at

    (next, end) = token_at(text, at, marks) catch kind {
      // An unfinished escape is the last symbol. Any other mistake is in a choice that opens here.
      fail Mistake { kind, position: if kind is :unfinished_escape { text.size - 1 } else { at } }
    }

    read_so_far.push(next)
    at = end
  }

  read_so_far
}

// This and the functions below return what starts at a position, and the position after it. They
// fail with just a MistakeKind.
fn token_at<S: Key + Ordered + Copy + Owned>(
  text: [S],
  at: Size,
  marks: Marks<S>,
) -> (Token<S>, Size) {
  require at < text.size
  claim if succeeds { at < result.1 <= text.size }

  if text[at] == marks.wildcard { return (:wildcard, at + 1) }
  if text[at] == marks.any_symbol { return (:blank(Blank.any_symbol()), at + 1) }
  if text[at] == marks.open { return choice_at(text, at, marks) }
  (symbol, end) = symbol_at(text, at, marks)
  (:plain(symbol), end)
}

fn choice_at<S: Key + Ordered + Copy + Owned>(
  text: [S],
  start: Size,
  marks: Marks<S>,
) -> (Token<S>, Size) {
  require start < text.size
  claim if succeeds { start < result.1 <= text.size }

  var at = start + 1, members = List<Member<S>>()
  is_outside = at < text.size and text[at] == marks.outside
  if is_outside { at += 1 }
  while at < text.size and text[at] != marks.close {
    decreases text.size - at

    (member, end) = member_at(text, at, marks)
    if member is :range(low, high) and high < low { fail MistakeKind.backward_range }
    members.push(member)
    at = end
  }

  if at == text.size { fail MistakeKind.unclosed_choice }
  if members.is_empty() { fail MistakeKind.empty_choice }
  (:blank(Blank.new(members, is_outside)), at + 1)
}

fn member_at<S: Ordered + Copy + Owned>(text: [S], at: Size, marks: Marks<S>) -> (Member<S>, Size) {
  require at < text.size
  claim if succeeds { at < result.1 <= text.size }

  (low, next) = listed_symbol_at(text, at, marks)
  is_range = next + 1 < text.size and text[next] == marks.range and text[next + 1] != marks.close
  if not is_range { return (:symbol(low), next) }
  (high, end) = listed_symbol_at(text, next + 1, marks)
  (:range(low, high), end)
}

fn listed_symbol_at<S: Ordered + Copy + Owned>(text: [S], at: Size, marks: Marks<S>) -> (S, Size) {
  require at < text.size
  claim if succeeds { at < result.1 <= text.size }

  if marks.choice_refuses_from is some(least) and text[at] >= least {
    fail MistakeKind.non_ascii_in_choice
  }

  symbol_at(text, at, marks)
}

fn symbol_at<S: Equal + Copy + Owned>(text: [S], at: Size, marks: Marks<S>) -> (S, Size) {
  require at < text.size
  claim if succeeds { at < result.1 <= text.size }

  if text[at] != marks.escape { return (text[at], at + 1) }
  if at + 1 == text.size { fail MistakeKind.unfinished_escape }
  (text[at + 1], at + 2)
}

// Whether the text is the key with an escape before each of its symbols.
pub spec fn is_escaped_form<S: Equal + Copy + Owned>(text: [S], key: [S], marks: Marks<S>) -> Bool {
  text.size == 2 * key.size
    and every at, symbol in key { text[2 * at] == marks.escape and text[2 * at + 1] == symbol }
}

// Whether the text is the escaped form of some key.
pub spec fn is_all_escaped<S: Equal + Copy + Owned>(text: [S], marks: Marks<S>) -> Bool {
  text.size % 2 == 0 and every at, symbol in text { at % 2 == 1 or symbol == marks.escape }
}

spec fn all_differ<S: Exact + Equal>(marks: [S]) -> Bool { marks.all_distinct(mark => mark) }
