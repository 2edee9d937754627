// Tiles, each of which is drawn as one rect. Their colors are in style.css.
import ../rules/kiln { Glaze }
import ../rules/layout { tile_size }

// Draws columns of `width` tiles on a bed of grout, centered on the origin.
pub view Tiles(glazes: [Glaze], width: Size) {
  live length = glazes.size / width * tile_size

  <g transform="translate({-@length / 2} {-width * tile_size / 2})">
    <rect
      class="grout"
      x="-0.7"
      y="-0.7"
      width={F64(@length) + 1.4}
      height={F64(width * tile_size) + 1.4}
      rx="1.5"
    />
    for index, glaze in glazes key index {
      // No two tiles leave a kiln in quite the same shade.
      <rect
        class="tile glaze-{glaze.name}"
        x={F64(index / width * tile_size) + 0.3}
        y={F64(index % width * tile_size) + 0.3}
        width="5.4"
        height="5.4"
        rx="0.9"
        fill-opacity="{100 - index * index % 7 * 3}%"
      />
    }
  </g>
}
