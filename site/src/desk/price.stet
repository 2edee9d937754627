// How many tiles of each glaze a repair takes.
import ../rules/kiln { Glaze, count_of }

pub view Price(tiles: [Glaze], ...div) {
  <div class="prices" ...>
    for glaze in Glaze.all.filter(it => tiles.has(it)) {
      <span class="price glaze-{glaze.name}">"{count_of(tiles, glaze)} {glaze.name}"</span>
    }
  </div>
}
