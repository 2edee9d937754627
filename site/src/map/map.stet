// The town's map, in layers from the ground up.
import ../figures
import ../play
import ../rules/layout { map_height, map_width }
import ./buildings { Buildings, Driveways }
import ./framing { Frame }
import ./paving { Paving }
import ./picking { Highlight, StreetButtons }
import ./plan_marks { PlanMarks }
import ./scenery { Scenery }
import ./surface { Surface, along }
import ./vehicles { Vehicles }
import ./warnings { Warnings }

pub view TownMap() {
  <Frame>
    <div class="map season-{figures.season.name} sky-{figures.sky.name}">
      <svg viewBox="0 0 {map_width} {map_height}" aria-hidden="true">
        <Scenery town={play.town}/>
        <Driveways town={play.town}/>
        <Paving layout={play.town.layout}/>
        for index, street in play.streets key index {
          <g data-street={index} transform={along(play.town.layout, index)}>
            <Surface street={street} road={play.year.roads[index]}/>
          </g>
        }
        <Buildings town={play.town}/>
      </svg>
      // What moves has its own layer, so that the town isn't repainted on every frame.
      <svg class="layer moving" viewBox="0 0 {map_width} {map_height}" aria-hidden="true">
        if not play.year.is_over() { <Vehicles/> }
      </svg>
      <div class="layer falling"></div>
      <svg class="layer" viewBox="0 0 {map_width} {map_height}" role="group" aria-label="Streets">
        <g aria-hidden="true">
          <Highlight/>
          if not play.year.is_over() { <PlanMarks/> }
          <Warnings/>
        </g>
        <StreetButtons/>
      </svg>
    </div>
  </Frame>
}
