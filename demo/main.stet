// A program that uses the package: a parts catalog, and then routes made of numbered stops.

import fragments { FragmentMap, Pattern, byte_marks }

data Part { name: Text, in_stock: Int }

fn print_search(catalog: FragmentMap<u8, Part>, typed: Str) {
  wanted = Pattern<u8>.typed(typed, byte_marks) catch mistake {
    Console.print("{typed} has {mistake}")
    return
  }

  found = catalog.matching(wanted)
  Console.print("{typed} finds {found.size.with_noun("part", "parts")}")
  for entry in found {
    Console.print("  {entry.key.utf8_lossy()}: {entry.value.name}, {entry.value.in_stock} in stock")
  }
}

fn main() {
  var catalog = FragmentMap<u8, Part>.new()
  catalog.put("BLT-M8-40-SS", Part { name: "steel bolt", in_stock: 120 })
  catalog.put("BLT-M8-40-BR", Part { name: "brass bolt", in_stock: 15 })
  catalog.put("NUT-M8-SS", Part { name: "steel nut", in_stock: 300 })
  print_search(catalog, "BLT*SS")
  print_search(catalog, "*M8*S*")
  print_search(catalog, "???-M[6-8]-??")
  print_search(catalog, "NUT-M[68")

  // The catalog changes all day, and the next search sees it.
  catalog.remove("BLT-M8-40-SS")
  if edit catalog.get("NUT-M8-SS") is some(part) { part.in_stock -= 50 }
  print_search(catalog, "*M8*S*")

  // Any ordered type can be the symbol. A pattern given as pieces has no special symbol at all.
  var routes = FragmentMap<Int, Text>.new()
  routes.put([1, 4, 9, 4, 1], "the loop")
  routes.put([1, 7, 9], "the express")
  for entry in routes.matching(Pattern.of_pieces([[1], [9], [1]])) {
    Console.print("from stop 1 by way of 9 and back: {entry.value}")
  }
}
