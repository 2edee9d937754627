// The crews' stock of tiles. A repair is paid for with the very list of tiles that it lays, so
// there's no way to spend part of one.
import json { Json }

pub table Glaze | label: Str {
  cobalt        | "Cobalt"
  teal          | "Teal"
  saffron       | "Saffron"
  coral         | "Coral"
  plum          | "Plum"
  ivory         | "Ivory"
}

pub Glaze is Json

// How many tiles of each glaze one firing makes.
pub const firing_size = 90

pub type Kiln { pub readonly firings: Int, pub readonly laid: List<Glaze> }
  // No tile is laid that wasn't fired.
  claim every glaze: Glaze { count_of(@laid, glaze) <= @firings * firing_size }

pub fn count_of(tiles: [Glaze], glaze: Glaze) -> Int { tiles.count(tile => tile == glaze) }

pub fn Kiln.new() -> Kiln { Kiln { firings: 1, laid: [] } }

pub fn Kiln.stock(self, glaze: Glaze) -> Int {
  claim result >= 0
  claim result + @laid.count(tile => tile == glaze) == 90 * @firings

  @firings * firing_size - count_of(@laid, glaze)
}

pub fn Kiln.fire(edit self) { @firings += 1 }

pub spec fn Kiln.has_enough_for(self, tiles: [Glaze]) -> Bool {
  every glaze: Glaze {
    count_of(@laid, glaze) + count_of(tiles, glaze) <= @firings * firing_size
  }
}

// Returns a glaze of which there's too little for these tiles.
pub fn Kiln.shortage(self, tiles: [Glaze]) -> Glaze? {
  claim (result is none) == @has_enough_for(tiles)
  claim if result is some(glaze) { count_of(tiles, glaze) > @stock(glaze) }

  Glaze.all.first_where(glaze => count_of(tiles, glaze) > @stock(glaze))
}

pub fn Kiln.spend(edit self, tiles: [Glaze]) {
  proved require @has_enough_for(tiles)
  claim every glaze: Glaze {
    @stock(glaze) == (old self).stock(glaze) - count_of(tiles, glaze)
  }

  @laid.extend(tiles)
}

test "the last tile can be spent, and not one more" {
  var kiln = Kiln()
  all_coral = List.filled(firing_size, Glaze.coral)
  if kiln.shortage(all_coral) is none { kiln.spend(all_coral) }
  expect kiln.stock(:coral) == 0 and kiln.stock(:plum) == firing_size
  expect kiln.shortage([:plum, :coral]) == :coral
  kiln.fire()
  expect kiln.stock(:coral) == firing_size and kiln.stock(:plum) == 2 * firing_size
}
