// Lays out a town's streets: a crooked grid with gaps in it, two avenues and a river.
import random { Rng }
import ./geometry { Point }
import ./routes { Link, Network }

pub const map_width = 1180.0
pub const map_height = 790.0
pub const tile_size = 6

const columns = 7
const rows = 5
const gap_count = 6

// A street's width is counted in tiles, and its pace in seconds for each 100 units of the map.
pub table Kind | label: Str | width: Size | pace: Size {
  avenue       | "Avenue"   | 5           | 20
  street       | "Street"   | 4           | 27
  lane         | "Lane"     | 3           | 30
}

claim Kind.avenue.width > Kind.street.width > Kind.lane.width > 0
claim 0 < Kind.avenue.pace < Kind.street.pace < Kind.lane.pace

pub data Street { name: Text, kind: Kind, length: Size, is_bridge: Bool }

// The corners where the avenues cross, and where they leave the town.
pub data Gates { square: Size, west: Size, east: Size, north: Size, south: Size }

pub data Layout {
  network: Network,
  corners: List<Point>,
  streets: List<Street>,
  river: List<Point>,
  gates: Gates,
}
  where corners.size == network.corner_count
    and streets.size == network.links.size
    and gates.square < corners.size

pub fn Layout.ends(self, street: Int) -> (Point, Point) {
  link = @network.links[street]
  (@corners[link.from], @corners[link.to])
}

// The river runs just east of `river_column`.
type Grid { river_column: Int, avenue_row: Int, avenue_column: Int }

fn corner_at(column: Int, row: Int) -> Size { row * columns + column }

fn Grid.is_bridge(self, link: Link) -> Bool {
  link.to == link.from + 1 and link.from % columns == @river_column
}

fn Grid.is_avenue(self, link: Link) -> Bool {
  if link.to == link.from + 1 {
    link.from / columns == @avenue_row
  } else {
    link.from % columns == @avenue_column
  }
}

fn Grid.gates(self) -> Gates {
  Gates {
    square: corner_at(@avenue_column, @avenue_row),
    west: corner_at(0, @avenue_row),
    east: corner_at(columns - 1, @avenue_row),
    north: corner_at(@avenue_column, 0),
    south: corner_at(@avenue_column, rows - 1),
  }
}

pub fn generate(edit rng: Rng) -> Layout {
  river_column = rng.between(1, 4)
  avenue_column = if river_column <= 2 { 4 } else { 2 }
  grid = Grid { river_column, avenue_row: rng.between(1, 3), avenue_column }
  corners = scatter_corners(grid, edit rng)
  links = choose_links(grid, edit rng)
  streets = name_streets(grid, corners, links, edit rng)
  river = trace_river(grid, corners)

  // allow(slow-guard): A town has about fifty streets, and is laid out once.
  network = Network { corner_count: corners.size, links }
  Layout { network, corners, streets, river, gates: grid.gates() }
}

fn scatter_corners(grid: Grid, edit rng: Rng) -> List<Point> {
  var corners = List<Point>()
  for row in 0..rows {
    for column in 0..columns {
      bank = if column > grid.river_column { 56 } else { 0 }
      x = 112 + column * 150 + bank + rng.between(-17, 17)
      y = 101 + row * 146 + rng.between(-15, 15)
      corners.push(Point { x: F64(x), y: F64(y) })
    }
  }

  corners
}

fn full_grid() -> List<Link> {
  var links = List<Link>()
  for row in 0..rows {
    for column in 0..columns {
      from = corner_at(column, row)
      if column + 1 < columns { links.push(Link { from, to: corner_at(column + 1, row) }) }
      if row + 1 < rows { links.push(Link { from, to: corner_at(column, row + 1) }) }
    }
  }

  links
}

// Leaves three bridges, at least one dead end, and a few gaps that make some blocks larger.
fn choose_links(grid: Grid, edit rng: Rng) -> List<Link> {
  var links = full_grid()
  var spare = links.filter(link => not grid.is_avenue(link))
  rng.shuffle(edit spare)
  dead_end = corner_at(rng.below(2) * (columns - 1), rng.below(2) * (rows - 1))
  remove_some(edit links, spare.filter(link => grid.is_bridge(link)), 2)
  remove_some(edit links, spare.filter(link => link.from == dead_end or link.to == dead_end), 1)
  remove_some(edit links, spare.filter(link => not grid.is_bridge(link)), gap_count)
  links
}

// Removes up to `count` of the candidates, but none that would split the town.
fn remove_some(edit links: List<Link>, candidates: [Link], count: Int) {
  wanted = links.size - count
  for candidate in candidates {
    if links.size == wanted { return }
    rest = links.filter(link => link != candidate)
    if is_in_one_piece(rest) { links = rest }
  }
}

fn is_in_one_piece(links: [Link]) -> Bool {
  network = Network { corner_count: columns * rows, links }
  found = network.cheapest_from(0, links.map(_ => true), links.map(_ => Size(0)))
  found.all(route => route is not none)
}

const street_names = """
  Alder Anvil Apple Baker Barley Bell Birch Bramble Candle Cherry Clay Clover Cooper Cricket Damson
  Dove Dyer Elder Ember Fennel Ferry Finch Flint Garnet Goose Harp Hazel Heron Honey Ivy Juniper
  Kettle Lantern Lark Linden Magpie Mallow Nettle Orchard Otter Pear Pepper Plover Potter Quince
  Reed Rook Sorrel Sparrow Tansy Thimble Thistle Tinker Vine Walnut Weaver Willow Wren
  """

fn name_streets(grid: Grid, corners: [Point], links: [Link], edit rng: Rng) -> List<Street> {
  var names = street_names.words().list(), streets = List<Street>()
  rng.shuffle(edit names)
  for index, link in links {
    kind: Kind = if grid.is_avenue(link) {
      :avenue
    } else if rng.below(2) == 0 {
      :lane
    } else {
      :street
    }

    is_bridge = grid.is_bridge(link)
    ending = if is_bridge { "Bridge" } else { kind.label }
    length = corners[link.from].distance_to(corners[link.to]).to_int_clamped(1, 1000)
    streets.push(Street { name: "{names[index]} {ending}", kind, length, is_bridge })
  }

  streets
}

fn trace_river(grid: Grid, corners: [Point]) -> List<Point> {
  var river = List.filled_by(rows, row => {
    west = corner_at(grid.river_column, row)
    corners[west].toward(corners[west + 1], if row % 2 == 0 { 0.46 } else { 0.54 })
  })

  river.push(Point { x: river[rows - 1].x + 50.0, y: map_height + 60.0 })
  river.insert(0, Point { x: river[0].x + 50.0, y: -60.0 })
  river
}
