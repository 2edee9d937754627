// Outlines each planned street, and numbers it as the desk does.
import ../play
import ./paving { paved_width }
import ./surface { along }

pub view PlanMarks() {
  for place, row in play.year.plan.rows {
    street = play.streets[row.street]
    (length, width) = (street.length - 38, paved_width(street.kind) + 6)
    (from, to) = play.town.layout.ends(row.street)
    <g class="planned" data-planned={row.street} transform={along(play.town.layout, row.street)}>
      <rect x={-length / 2} y={-width / 2} width={length} height={width} rx="6"/>
      // The number stands upright on the curb, where it hides no pothole.
      <g transform="translate(0 {-width / 2 - 9}) rotate({(-from.degrees_to(to)).to_fixed(1)})">
        <circle r="12"/>
        <text y="5.5">"{place + 1}"</text>
      </g>
    </g>
  }
}
