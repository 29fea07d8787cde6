// Times a catalog of a million part codes, and compares each search with a scan of every key.

import fragments { FragmentMap, Pattern, byte_marks }
import random

const part_count = 1_000_000
const families = ["BOLT", "NUT", "PIPE", "VALVE", "WASHER"]
const finishes = ["BR", "GV", "SS", "ZN"]
const patterns = ["VALVE-4217*", "*999-ZN", "NUT-77*5-SS", "*31415*", "PIPE*2718*-*BR", "*-SS"]
const shapes = ["NUT-77[0-4]??5-SS", "*-?31415-??", "*-?????[!0-8]-??", "???-[1][2][3]*"]

fn main() {
  var rng = random.new(1)
  codes = List.filled_by(part_count, n => {
    family = families[rng.below(families.size)]
    "{family}-{(n * 7919 % part_count).zero_pad(6)}-{finishes[rng.below(finishes.size)]}"
  })

  var catalog = FragmentMap<u8, Int>.new()
  time_each("put", codes, code => catalog.put(code, 1) is none)
  time_each("get", codes, code => catalog.get(code) == 1)
  for text in patterns { time_search(catalog, codes, text, Pattern.parse(text, '*')) }
  for text in shapes {
    time_search(catalog, codes, text, Pattern.typed(text, byte_marks))
  }

  for (from, to) in [("VALVE-4217", "TAP-4217"), ("VALVE-", "TAP-")] {
    time_rename(edit catalog, from, to)
    time_rename(edit catalog, to, from)
  }

  time_each("remove", codes, code => catalog.remove(code) == 1)

  time_long_key("random", List.filled_by(1_000_000, _ => u8(rng.below(256))))
  time_long_key("repeated", List.filled(100_000, u8('a')))
  time_similar_keys(List.filled_by(400_000, _ => u8(rng.below(256))))
}

fn time_each(name: Str, codes: [Text], works: fn(Str) -> Bool) {
  start = Clock.monotonic()
  if not codes.all(code => works(code)) { panic("a call gave the wrong answer") }
  Console.print(
    "{name}: {(Clock.monotonic() - start).micros() * 1000 / codes.size} ns for each key"
  )
}

fn time_search(catalog: FragmentMap<u8, Int>, codes: [Text], text: Str, pattern: Pattern<u8>) {
  start = Clock.monotonic()
  found = catalog.matching(pattern).size
  searched = Clock.monotonic()
  if found != codes.count(code => pattern.matches(code)) { panic("the search and the scan differ") }
  Console.print(
    "{text}: {found} keys in {searched - start}, and {Clock.monotonic() - searched} to scan"
  )
}

fn time_rename(edit catalog: FragmentMap<u8, Int>, from: Str, to: Str) {
  start = Clock.monotonic()
  count = catalog.rename(from, to)
  Console.print("rename {from} to {to}: {count} keys in {Clock.monotonic() - start}")
}

fn time_long_key(kind: Str, key: [u8]) {
  var map = FragmentMap<u8, Int>.new()
  start = Clock.monotonic()
  map.put(key, 1)
  if map.containing(key[10..20]).size != 1 or map.remove(key) != 1 { panic("a long key was lost") }
  Console.print("put, find and remove {key.size} {kind} bytes: {Clock.monotonic() - start}")
}

fn time_similar_keys(common: [u8]) {
  var map = FragmentMap<u8, Int>.new()
  for ending in ["1", "2"] {
    start = Clock.monotonic()
    map.put(concat([common, ending]), 1)
    Console.print("put key {ending} with {common.size} shared bytes: {Clock.monotonic() - start}")
  }
}
