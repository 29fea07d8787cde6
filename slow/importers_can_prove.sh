#!/bin/sh
# A project that imports the package proves some of its claims again, for the project's own types.
# This shows that those proofs go through, so the package doesn't turn an importer's gate red.
set -eu

package=$(pwd)
scratch=$(mktemp -d)
trap 'rm -rf "$scratch"' EXIT

# Proves a new project that uses a map with this type of symbol. The second argument is a symbol.
# It makes patterns with blanks too, unless a third argument gives a line to take their place.
expect_proved() {
  rm -rf "$scratch/app"
  cd "$scratch"
  stet new app tool empty > /dev/null
  cd app
  report=$(stet add "$package" parts/fragments 2>&1) || { echo "$report"; exit 1; }
  blanks='found = map.matching(Pattern.of_parts([:wildcard, :outside([:range(symbol, symbol)])]))
  Console.print("{found.size}")
  marks = fragments.Marks.new(symbol, symbol, symbol, symbol, symbol, symbol, symbol)
  Console.print("{map.matching(Pattern.typed([symbol], marks)).size}")'
  cat > src/main.stet <<END
must only panic explicitly

import parts/fragments { FragmentMap, Pattern }

pub data Stop { line: Int, name: Text }
Stop is Ordered

fn main() {
  symbol: $1 = $2
  var map = FragmentMap<$1, Bool>.new()
  map.put([symbol], false)
  if edit map.get([symbol]) is some(value) { value = true }
  Console.print("{map.containing([symbol]).size}")
  Console.print("{map.matching(Pattern.parse([symbol], symbol)).size}")
  ${3-$blanks}
  map.remove([symbol])
}
END
  report=$(stet prove --thorough 2>&1) || { echo "With $1 symbols: $report"; exit 1; }
}

# A blank holds a stored function, so the proofs differ in a project that never makes one. Those of
# a rename are only made in a project that calls it.
expect_proved_each_way() {
  expect_proved "$1" "$2" '// No blanks here.'
  expect_proved "$1" "$2"
  expect_proved "$1" "$2" 'map.rename([symbol], [symbol, symbol])'
}

expect_proved_each_way u8 1
expect_proved_each_way u16 1
expect_proved_each_way Int 1
expect_proved_each_way Bool true
expect_proved_each_way Char "'a'"
expect_proved_each_way Text '"a"'
expect_proved_each_way 'List<u8>' '[1]'
expect_proved_each_way '(Int, Bool)' '(1, true)'
expect_proved_each_way Stop 'Stop { line: 1, name: "a" }'
