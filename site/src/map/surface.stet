// What has happened to a street: its cracks, potholes, tiles and roadwork. It's drawn around the
// origin, with the street running along the x axis.
import ../rules/designs { corner_margin }
import ../rules/geometry { Point }
import ../rules/layout { Layout, Street, tile_size }
import ../rules/road { Road, Work, most_holes, tiles_per_hole }
import ./paving { paved_width }
import ./tiles { Tiles }

// The transform that puts such a drawing on the map.
pub fn along(layout: Layout, street: Int) -> Text {
  (from, to) = layout.ends(street)
  "translate({from.toward(to, 0.5).svg()}) rotate({from.degrees_to(to).to_fixed(1)})"
}

fn worked_length(street: Street) -> F64 { F64(street.length - 2 * corner_margin) }

// A street's potholes take turns among this many spots, so that a new one breaks through the oldest
// patch.
const spot_count = 2 * most_holes

// Where a street's nth pothole opens, and so where its patch goes.
fn spot(street: Street, nth: Int) -> Point {
  turn = (nth + street.length) % spot_count
  slot = [2, 4, 1, 3, 5, 0][turn % most_holes]
  side = if (turn + turn / most_holes) % 2 == 0 { 1.0 } else { -1.0 }
  Point {
    x: (F64(slot) - 2.5) / F64(most_holes) * worked_length(street),
    y: side * (F64(street.kind.width * tile_size) / 2.0 - 6.0),
  }
}

pub view Surface(street: Street, road: Road) {
  if not road.mosaic.is_empty() {
    <g class="mosaic" class.is-half-laid={road.work is some(:bedding(_))}>
      <Tiles glazes={road.mosaic} width={street.kind.width}/>
    </g>
  }

  if road.strain * 10 >= road.surface().strength * 7 {
    <path
      class="cracks"
      d="M -30 -3 l 7 4 l 5 -3 l 8 5 m -8 -5 l 1 -5 M 8 4 l 6 -5 l 6 3 l 9 -5 m -9 5 l 2 5"
    />
  }

  for nth, glaze in road.patches key nth {
    <g transform="translate({spot(street, nth).svg()}) rotate({nth * 37 % 50 - 25})">
      <g class="patch"><Tiles glazes={List.filled(tiles_per_hole, glaze)} width={2}/></g>
    </g>
  }

  for nth in road.patches.size..road.patches.size + road.holes {
    <g transform="translate({spot(street, nth).svg()}) rotate({(nth + street.length) * 67 % 360})">
      <path
        class="pothole"
        d="M -7 -1 l 3 -4.5 l 4 1 l 4 -1.5 l 3 5 l -1.5 4.5 l -5 2.5 l -5.5 -2 z"
      />
    </g>
  }

  if road.work is some(work) { <Roadwork street={street} work={work}/> }
}

view Roadwork(street: Street, work: Work) {
  live edge = paved_width(street.kind) / 2

  for end in [-1, 1] {
    <g transform="translate({F64(end) * worked_length(street) / 2.0} 0)">
      if work is :filling(_) {
        <circle class="cone" cy={-@edge} r="3.2"/>
        <circle class="cone" cy={@edge} r="3.2"/>
      } else {
        <rect class="barrier" x="-3.5" y={-@edge - 5} width="7" height={2 * @edge + 10} rx="1.5"/>
        <path class="stripes" d="M 0 {-@edge - 4} V {@edge + 4}"/>
      }
    </g>
  }

  // Two workers in hard hats stand at the curbs, seen from above.
  if work != :setting {
    for side in [-1, 1] {
      <g transform="translate({side * 10} {side * (@edge + 5)})">
        <ellipse class="vest" rx="8" ry="4.5"/>
        <circle class="hat" r="4"/>
      </g>
    }
  }
}
