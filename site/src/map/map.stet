// The town's map, in layers from the ground up.
import extra/zoomable { Zoomable }
import ../play
import ../rules/layout { map_height, map_width }
import ./buildings { Buildings, Driveways }
import ./paving { Paving }
import ./scenery { Scenery }

pub view TownMap() {
  <Zoomable label="Map of {play.town.name}" most={4.0} class="frame">
    <div class="map season-{play.season.name}">
      <svg viewBox="0 0 {map_width} {map_height}" aria-hidden="true">
        <Scenery town={play.town}/>
        <Driveways town={play.town}/>
        <Paving plan={play.town.layout}/>
        <Buildings town={play.town}/>
      </svg>
    </div>
  </Zoomable>
}
