import ./model

// Returns the digits that a blank allows.
fn allowed(members: [Member<u8>], is_outside: Bool) -> Text {
  blank = Blank.new(members, is_outside)
  "0123456789".bytes.filter(digit => blank.allows(digit)).utf8_lossy()
}

test allowed {
  [:symbol('8'), :symbol('6')], false         => "68"
  [:range('2', '4')], false                   => "234"
  [:range('2', '4'), :symbol('9')], true      => "015678"
  [:range('3', '3')], false                   => "3"
  [:range('3', '6'), :range('1', '4')], false => "123456"
  [:range('3', '6'), :range('1', '4')], true  => "0789"
  [:range('4', '2')], false                   => ""
  [:range('4', '2')], true                    => "0123456789"
  [], false                                   => ""
  [], true                                    => "0123456789"
}

test "a blank for any symbol allows every byte" {
  expect Blank<u8>.any_symbol().allows(u8(each(0..256)))
}

test "a range goes by the symbols' own order, however wide it is" {
  numbers = Blank<Int>.new([:range(Int.min_value(), -1)], is_outside: false)
  expect numbers.allows(Int.min_value()) and numbers.allows(-1) and not numbers.allows(0)

  words = Blank<Text>.new([:range("bolt", "nut")], is_outside: false)
  expect words.allows("bolts") and not words.allows("nuts") and not words.allows("")
}

// A member's low end, and how far its high end is from that. Narrow ranges leave gaps between them.
type Width = Int where -2 <= it <= 6
type Drawn = List<(u8, Width?)>

// Compares a choice with the plain one, on each of the 256 symbols that a byte stands for.
fn expect_plain_choice<S: Key + Ordered + Copy + Owned>(
  drawn: [(u8, Width?)],
  symbol_of: fn(Int) -> S,
) {
  members = drawn.map(((low, width)) => match width {
    some(more) => Member<S>.range(symbol_of(low), symbol_of(low + more))
    none => :symbol(symbol_of(low))
  })

  inside = Blank.new(members, is_outside: false)
  outside = Blank.new(members, is_outside: true)
  for n in 0..256 {
    symbol = symbol_of(n)
    expect inside.allows(symbol) == model.is_listed(members, symbol)
    expect outside.allows(symbol) != inside.allows(symbol)
  }
}

test "a choice of any length allows what the plain one does" (first: Drawn, second: Drawn) {
  for drawn in [first, first + second + first] {
    expect_plain_choice<Int>(drawn, n => n)
    expect_plain_choice<Text>(drawn, n => "{n}")
    expect_plain_choice<(Int, Bool)>(drawn, n => (n / 2, n % 2 == 1))
  }
}

test "any three members are merged rightly, on both sides of the short limit" {
  others = List<Member<Int>>.filled_by(
    each(max_short_choice - 3..=max_short_choice + 1),
    n => :symbol(10 * n - 25),
  )
  few = List<Member<Int>>.filled_by(4, n => :symbol(n))
    + List<Member<Int>>.filled_by(16, n => :range(n / 4, n % 4))
  for a in few {
    for b in few {
      for c in few {
        members = [a] + others + [b, c]
        blank = Blank.new(members, is_outside: false)
        for symbol in -6..=6 {
          expect blank.allows(symbol) == model.is_listed(members, symbol)
        }
      }
    }
  }
}
