// The patterns that a mosaic can have.
import json { Json }
import ./kiln { Glaze }
import ./layout { Street }

// Work stops this far short of each corner, which stays open to traffic.
pub const corner_margin = 22

pub table Pattern | label: Str {
  chevrons        | "Chevrons"
  diamonds        | "Diamonds"
  waves           | "Waves"
  checks          | "Checks"
  ribbon          | "Ribbon"
}

pub Pattern is Json

pub data Design { pattern: Pattern, ground: Glaze, accent: Glaze }
pub Design is Json

fn Pattern.has_accent(self, column: Int, row: Int, width: Int) -> Bool {
  from_middle = (2 * row - (width - 1)).abs() / 2
  match self {
    :chevrons => (column + from_middle) % 4 >= 2
    :diamonds =>
      (2 * (column % (width + 1)) - (width - 1)).abs() / 2 + from_middle <= (width - 1) / 2
    :waves => row == (column % (2 * width - 2) - (width - 1)).abs()
    :checks => (column + row) % 2 == 1
    :ribbon => 0 < row < width - 1 and column % 4 != 3
  }
}

// Returns a mosaic's tiles, in columns that each run across the street.
pub fn Design.tiles(self, columns: Size, width: Size) -> List<Glaze> {
  claim result.size == columns * width
  claim every tile in result { tile == @ground or tile == @accent }

  List.filled_by(columns * width, index => {
    if @pattern.has_accent(index / width, index % width, width) { @accent } else { @ground }
  })
}

pub fn columns_along(street: Street) -> Size {
  (street.length - 2 * corner_margin) / layout.tile_size
}

// Whether the tiles are all of the design's glazes, and make as many whole columns across the
// street as fit between its corners.
pub spec fn Design.paves(self, street: Street, tiles: [Glaze]) -> Bool {
  columns = tiles.size / street.kind.width
  room = max(Int(street.length) - 2 * corner_margin, 0)
  tiles.size == columns * street.kind.width
    and columns * layout.tile_size <= room < (columns + 1) * layout.tile_size
    and every tile in tiles { tile == @ground or tile == @accent }
}

pub fn Design.tiles_for(self, street: Street) -> List<Glaze> {
  claim @paves(street, result)

  @tiles(columns_along(street), street.kind.width)
}
