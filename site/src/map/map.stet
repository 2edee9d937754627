// The town's map, in layers from the ground up.
import browser
import extra/zoomable { Zoom, Zoomable }
import ../play
import ../rules/layout { map_height, map_width }
import ./buildings { Buildings, Driveways }
import ./framing
import ./paving { Paving }
import ./picking { Highlight, StreetButtons }
import ./plan_marks { PlanMarks }
import ./scenery { Scenery }
import ./surface { Surface, along }
import ./vehicles { Vehicles }
import ./warnings { Warnings }

pub view TownMap() {
  var zoom = Zoom()

  task show_chosen_street {
    restart on play.requests_to_show

    street = play.selected else return
    (from, to) = play.town.layout.ends(street)
    frame = document.get_element_by_id("town-map") else panic("the map is drawn")
    @zoom = framing.showing(@zoom, from.toward(to, 0.5), frame.get_bounding_client_rect().width)

    // On a phone, the whole map may have been scrolled away.
    Window.scroll_into_view("town-map")
  }

  <Zoomable
    label="Map of {play.town.name}"
    zoom={edit @zoom}
    most={4.0}
    id="town-map"
    class="frame"
  >
    <div class="map season-{play.season.name} sky-{play.sky.name}">
      <svg viewBox="0 0 {map_width} {map_height}" aria-hidden="true">
        <Scenery town={play.town}/>
        <Driveways town={play.town}/>
        <Paving plan={play.town.layout}/>
        for index, street in play.streets key index {
          <g data-street={index} transform={along(play.town.layout, index)}>
            <Surface street={street} road={play.year.roads[index]}/>
          </g>
        }
        <Buildings town={play.town}/>
      </svg>
      // What moves has its own layer, so that the town isn't repainted on every frame.
      <svg class="layer moving" viewBox="0 0 {map_width} {map_height}" aria-hidden="true">
        if not play.year.is_over() { <Vehicles/> }
      </svg>
      <div class="layer falling"></div>
      <svg class="layer" viewBox="0 0 {map_width} {map_height}" role="group" aria-label="Streets">
        <g aria-hidden="true">
          <Highlight/>
          if not play.year.is_over() { <PlanMarks/> }
          <Warnings/>
        </g>
        <StreetButtons/>
      </svg>
    </div>
  </Zoomable>
}
