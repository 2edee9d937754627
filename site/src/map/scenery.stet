// The land that the streets run through. Its colors follow the season, in map.css.
import random
import ../rules/geometry { Point }
import ../rules/layout { map_height, map_width }
import ../rules/town { Town }

data Tree { at: Point, radius: F64, shade: Int }

fn plant_trees(town: Town) -> List<Tree> {
  var rng = random.stream(town.seed, 3), trees = List<Tree>()
  for _ in 0..520 {
    at = Point { x: rng.float() * map_width, y: rng.float() * map_height }
    tree = Tree { at, radius: 7.0 + rng.float() * 5.0, shade: rng.below(3) }
    is_crowded = trees.any(other => other.at.distance_to(at) < 15.0)
    if not is_crowded and town.room_at(at) > tree.radius + 7.0 { trees.push(tree) }
  }

  trees.sorted_by(tree => tree.at.y.to_int_clamped(0, 10_000))
}

// Curves from the middle of each stretch to the middle of the next.
fn river_path(points: [Point]) -> Text {
  var path = "M {points[0].svg()}"
  for index in 1..points.size - 1 {
    path.add(" Q {points[index].svg()} {points[index].toward(points[index + 1], 0.5).svg()}")
  }

  "{path} L {points[points.size - 1].svg()}"
}

pub view Scenery(town: Town) {
  live river = river_path(town.layout.river)
  live trees = plant_trees(town)

  <defs>
    <pattern id="tufts" width="97" height="83" patternUnits="userSpaceOnUse">
      <path class="tuft" d="M 14 22 l -2 -4 m 5 4 l 1 -5 M 62 61 l -2 -4 m 5 4 l 2 -4"/>
    </pattern>
  </defs>
  <rect class="grass" width={map_width} height={map_height}/>
  <rect fill="url(#tufts)" width={map_width} height={map_height}/>
  <path class="bank" d={@river}/>
  <path class="water" d={@river}/>
  <path class="ripples" d={@river} transform="translate(-8 0)"/>
  <path class="ripples" d={@river} transform="translate(8 24)"/>
  for index, tree in @trees key index {
    <g transform="translate({tree.at.svg()}) scale({tree.radius / 10.0})">
      <ellipse class="shadow" cx="2" cy="13" rx="8" ry="3"/>
      <rect class="trunk" x="-1.5" y="4" width="3" height="9"/>
      <circle class="leaves-{tree.shade}" cy="-2" r="10"/>
      <circle class="sunlit" cx="-3" cy="-5" r="5"/>
    </g>
  }
}
