fn picture(pattern: Pattern, width: Size) -> List<Text> {
  tiles = Design { pattern, ground: :ivory, accent: :plum }.tiles(8, width)
  var rows = List<Text>.filled(width, "")
  for index, tile in tiles {
    rows[index % width].add(if tile == :plum { "#" } else { "." })
  }

  rows
}

expect picture(:chevrons, 3) == [".##..##.", "..##..##", ".##..##."]
expect picture(:diamonds, 5) == ["..#.....", ".###...#", "#####.##", ".###...#", "..#....."]
expect picture(:waves, 4) == ["...#....", "..#.#...", ".#...#.#", "#.....#."]
expect picture(:checks, 3) == [".#.#.#.#", "#.#.#.#.", ".#.#.#.#"]
expect picture(:ribbon, 4) == ["........", "###.###.", "###.###.", "........"]

test "a mosaic has only the whole columns that fit between the corners" {
  street = Street { name: "Pear Lane", kind: :lane, length: 109, is_bridge: false }
  expect Design { pattern: :checks, ground: :teal, accent: :teal }.tiles_for(street).size == 30
}
