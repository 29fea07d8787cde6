#!/bin/sh
# Shows that the package doesn't turn the gate red for an importer that has no claims of its own.
# Even that project proves some of the package's claims again, for its own types. Each type of symbol
# is tried with blanks, with a rename and with neither.
set -eu
. slow/helpers.sh

# Takes a type of symbol, a symbol, and the lines that the project has beside the everyday calls.
expect_calls_proved() {
  expect_proved "$1 symbols" --thorough <<END
must only panic explicitly

import parts/fragments { FragmentMap, Pattern }

pub data Stop { line: Int, name: Text }
Stop is Ordered

fn main() {
  symbol: $1 = $2
  var map = FragmentMap<$1, Bool>.new()
  map.put([symbol], false)
  if edit map.get([symbol]) is some(value) { value = true }
  Console.print("{map.containing([symbol]).size}")
  Console.print("{map.matching(Pattern.parse([symbol], symbol)).size}")
  $3
  map.remove([symbol])
}
END
}

blanks='found = map.matching(Pattern.of_parts([:wildcard, :outside([:range(symbol, symbol)])]))
  Console.print("{found.size}")
  marks = fragments.Marks.new(symbol, symbol, symbol, symbol, symbol, symbol, symbol)
  Console.print("{map.matching(Pattern.typed([symbol], marks)).size}")'

# A blank holds a stored function, so the proofs differ in a project that never makes one. Those of
# a rename are only made in a project that calls it.
expect_proved_each_way() {
  expect_calls_proved "$1" "$2" '// No blanks here.'
  expect_calls_proved "$1" "$2" "$blanks"
  expect_calls_proved "$1" "$2" 'map.rename([symbol], [symbol, symbol])'
}

expect_proved_each_way u8 1
expect_proved_each_way u16 1
expect_proved_each_way Int 1
expect_proved_each_way Bool true
expect_proved_each_way Char "'a'"
expect_proved_each_way Text '"a"'
expect_proved_each_way 'List<u8>' '[1]'
expect_proved_each_way '(Int, Bool)' '(1, true)'
expect_proved_each_way Stop 'Stop { line: 1, name: "a" }'
