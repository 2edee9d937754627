// Marks where traffic would go if the chosen street were closed, or who would be cut off.
import ../play
import ../preview
import ./paving { center_line }

pub view Warnings() {
  for index, house in preview.stranded key index {
    <circle class="stranded" cx={house.at.x} cy={house.at.y} r="23"/>
  }

  surges = preview.surges else return

  for surge in surges {
    <path
      class="surge"
      d={center_line(play.town.layout, surge.street, trim: 6.0)}
      stroke-width={min(3 + surge.wear / 30, 7)}
    />
    if surge.puts_trucks_on_lane(play.streets) {
      (from, to) = play.town.layout.ends(surge.street)
      <g class="trucks" transform="translate({from.toward(to, 0.5).svg()})">
        <rect x="-33" y="-10" width="66" height="20" rx="10"/>
        <text y="4">"+{surge.trucks.with_noun("truck", "trucks")}"</text>
      </g>
    }
  }
}
