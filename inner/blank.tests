// Returns the digits that a blank allows.
fn allowed(members: [Member<u8>], is_outside: Bool) -> Text {
  blank = Blank.new(members, is_outside)
  "0123456789".bytes.filter(digit => blank.allows(digit)).utf8_lossy()
}

test allowed {
  [:symbol('8'), :symbol('6')], false         => "68"
  [:range('2', '4')], false                   => "234"
  [:range('2', '4'), :symbol('9')], true      => "015678"
  [:range('3', '3')], false                   => "3"
  [:range('3', '6'), :range('1', '4')], false => "123456"
  [:range('3', '6'), :range('1', '4')], true  => "0789"
  [:range('4', '2')], false                   => ""
  [:range('4', '2')], true                    => "0123456789"
  [], false                                   => ""
  [], true                                    => "0123456789"
}

test "a blank for any symbol allows every byte" {
  expect Blank<u8>.any_symbol().allows(u8(each(0..256)))
}

test "a range goes by the symbols' own order, however wide it is" {
  numbers = Blank<Int>.new([:range(Int.min_value(), -1)], is_outside: false)
  expect numbers.allows(Int.min_value()) and numbers.allows(-1) and not numbers.allows(0)

  words = Blank<Text>.new([:range("bolt", "nut")], is_outside: false)
  expect words.allows("bolts") and not words.allows("nuts") and not words.allows("")
}
