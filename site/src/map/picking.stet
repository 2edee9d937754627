// The parts of the map by which a street is chosen.
import ../play
import ./paving { center_line, paved_width }
import ./surface { along }

pub view Highlight() {
  index = play.selected else return
  street = play.streets[index]
  (length, width) = (street.length - 26, paved_width(street.kind) + 16)

  <g transform={along(play.town.layout, index)}>
    <rect class="highlight" x={-length / 2} y={-width / 2} width={length} height={width} rx="12"/>
  </g>
}

pub view StreetButtons() {
  for index, street in play.streets key index {
    <path
      class="target"
      d={center_line(play.town.layout, index, trim: 28.0)}
      role="button"
      tabindex="0"
      aria-label={street.name}
      aria-pressed={play.selected == index}
      data-tip={street.name}
      on.click={play.select_on_map(index)}
      on.keydown.enter={play.select_on_map(index)}
      on.keydown.space.prevent={play.select_on_map(index)}
    />
  }
}
