// The town's map, in layers from the ground up.
import browser
import extra/zoomable { Zoom, Zoomable }
import ../figures
import ../play
import ../rules/geometry { Point }
import ../rules/layout { map_height, map_width }
import ../selection
import ./buildings { Buildings, Driveways }
import ./framing
import ./paving { Paving }
import ./picking { Highlight, StreetButtons }
import ./plan_marks { PlanMarks }
import ./scenery { Scenery }
import ./surface { Surface, along }
import ./vehicles { Vehicles }
import ./warnings { Warnings }

// A street's middle is kept this many pixels from whatever would hide it.
const clearance = 16.0

// Held sideways, a phone shows only part of the frame, and its bar and notices lie over that. If
// this place in the frame isn't in the clear, the page scrolls it to the middle of what is.
fn scroll_clear(frame: Element, place: Point) {
  bounds = frame.get_bounding_client_rect()
  (x, y) = (bounds.left + place.x, bounds.top + place.y)
  var bottom = F64(Window.size().1)
  for element in document.query_selector_all(".controls, .toast") {
    cover = element.get_bounding_client_rect()
    if cover.left < x < cover.right and cover.top > bounds.top { bottom = min(bottom, cover.top) }
  }

  if not clearance < y < bottom - clearance { window.scroll_by(0.0, y - bottom / 2.0) }
}

pub view TownMap() {
  var zoom = Zoom()

  task show_chosen_street {
    restart on selection.requests_to_show

    street = selection.street else return
    (from, to) = play.town.layout.ends(street)
    frame = document.get_element_by_id("town-map") else panic("the map is drawn")
    middle = from.toward(to, 0.5)
    width = frame.get_bounding_client_rect().width
    @zoom = framing.showing(@zoom, middle, width)

    // On a phone, the whole map may have been scrolled away.
    frame.scroll_into_view(block: :nearest)
    scroll_clear(frame, framing.place_of(@zoom, middle, width))
  }

  <Zoomable
    label="Map of {play.town.name}"
    zoom={edit @zoom}
    most={4.0}
    id="town-map"
    class="frame"
  >
    <div class="map season-{figures.season.name} sky-{figures.sky.name}">
      <svg viewBox="0 0 {map_width} {map_height}" aria-hidden="true">
        <Scenery town={play.town}/>
        <Driveways town={play.town}/>
        <Paving layout={play.town.layout}/>
        for index, street in play.streets key index {
          <g data-street={index} transform={along(play.town.layout, index)}>
            <Surface street={street} road={play.year.roads[index]}/>
          </g>
        }
        <Buildings town={play.town}/>
      </svg>
      // What moves has its own layer, so that the town isn't repainted on every frame.
      <svg class="layer moving" viewBox="0 0 {map_width} {map_height}" aria-hidden="true">
        if not play.year.is_over() { <Vehicles/> }
      </svg>
      <div class="layer falling"></div>
      <svg class="layer" viewBox="0 0 {map_width} {map_height}" role="group" aria-label="Streets">
        <g aria-hidden="true">
          <Highlight/>
          if not play.year.is_over() { <PlanMarks/> }
          <Warnings/>
        </g>
        <StreetButtons/>
      </svg>
    </div>
  </Zoomable>
}
