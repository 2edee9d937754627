// The parts of the map by which a street is chosen.
import ../play
import ./paving { center_line, paved_width }

// This goes beneath the paving, so that it shows as an outline.
pub view Highlight() {
  index = play.selected else return

  <path
    class="highlight"
    d={center_line(play.town.layout, index, trim: 16.0)}
    stroke-width={paved_width(play.streets[index].kind) + 17}
  />
}

pub view StreetButtons() {
  for index, street in play.streets key index {
    <path
      class="target"
      d={center_line(play.town.layout, index, trim: 28.0)}
      role="button"
      tabindex="0"
      aria-label={street.name}
      aria-pressed={play.selected == index}
      data-tip={street.name}
      on.click={play.select(index)}
      on.keydown.enter={play.select(index)}
      on.keydown.space.prevent={play.select(index)}
    />
  }
}
