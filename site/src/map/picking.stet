// The parts of the map by which a street is chosen.
import ../play
import ../selection
import ./paving { center_line, paved_width }
import ./surface { along }

pub view Highlight() {
  index = selection.street else return
  street = play.streets[index]
  (length, width) = (street.length - 26, paved_width(street.kind) + 16)

  <g transform={along(play.town.layout, index)}>
    <rect class="highlight" x={-length / 2} y={-width / 2} width={length} height={width} rx="12"/>
  </g>
}

pub view StreetButtons() {
  for index, street in play.streets key index {
    <path
      class="target"
      d={center_line(play.town.layout, index, trim: 28.0)}
      role="button"
      tabindex="0"
      aria-label={street.name}
      aria-pressed={selection.street == index}
      data-tip={street.name}
      on.click={selection.choose_on_map(index)}
      on.keydown.enter={selection.choose_on_map(index)}
      on.keydown.space.prevent={selection.choose_on_map(index)}
    />
  }
}
