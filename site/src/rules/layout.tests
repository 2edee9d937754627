fn layout_for(seed: Int) -> Layout {
  var rng = random.new(seed)
  generate(edit rng)
}

test "a layout is in one piece, and has three bridges and a dead end" {
  layout = layout_for(each(0..40))
  links = layout.network.links
  expect is_in_one_piece(links)
  expect layout.streets.count(street => street.is_bridge) == 3
  exits =
    List.filled_by(layout.corners.size, at => links.count(link => link.from == at or link.to == at))
  expect exits.has(1)
}

test "no two streets share a name" {
  streets = layout_for(each(0..10)).streets
  expect Set.of(streets.map(street => street.name)).size == streets.size
}

test "a seed always gives the same layout, and the next gives another" {
  expect layout_for(7) == layout_for(7)
  expect layout_for(7).streets != layout_for(8).streets
}
