#!/bin/sh
# A project that imports the package proves some of its claims again, for the project's own types.
# This shows that those proofs go through, so the package doesn't turn an importer's gate red.
set -eu

package=$(pwd)
scratch=$(mktemp -d)
trap 'rm -rf "$scratch"' EXIT

# Proves a new project that uses a map with this type of symbol. The second argument is a symbol.
expect_proved() {
  rm -rf "$scratch/app"
  cd "$scratch"
  stet new app tool empty > /dev/null
  cd app
  report=$(stet add "$package" parts/fragments 2>&1) || { echo "$report"; exit 1; }
  cat > src/main.stet <<END
must only panic explicitly

import parts/fragments { FragmentMap, Pattern }

pub data Stop { line: Int, name: Text }
Stop is Ordered

fn main() {
  symbol: $1 = $2
  var map = FragmentMap<$1, Bool>.new()
  map.put([symbol], false)
  if edit map.get([symbol]) is some(value) { value = true }
  Console.print("{map.containing([symbol]).size}")
  Console.print("{map.matching(Pattern.parse([symbol], symbol)).size}")
  map.remove([symbol])
}
END
  report=$(stet prove --thorough 2>&1) || { echo "With $1 symbols: $report"; exit 1; }
}

expect_proved u8 1
expect_proved u16 1
expect_proved Int 1
expect_proved Bool true
expect_proved Char "'a'"
expect_proved Text '"a"'
expect_proved 'List<u8>' '[1]'
expect_proved '(Int, Bool)' '(1, true)'
expect_proved Stop 'Stop { line: 1, name: "a" }'
