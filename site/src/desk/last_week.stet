// The news of the last finished week.
import ../play
import ./street_name { StreetName }

pub view LastWeek() {
  <p class="panel news" role="status">
    <b>"Last week:"</b>
    for nth, headline in play.year.headlines key nth {
      match headline {
        :opened(0) => " No new potholes."
        :opened(potholes) => " {potholes.with_noun("new pothole", "new potholes")} opened."
        :mosaic_set(street) => {
          " The mosaic on " <StreetName street={street}/> " has set."
        }
        :trucks_broke(lanes) => {
          " Trucks are breaking up"
          for index, lane in lanes key lane {
            " " <StreetName street={lane} mark={if index < lanes.size - 1 { "," } else { "." }}/>
          }
        }
        :kiln_fired => " Fresh tiles are out of the kiln."
        :foreman_began(streets) => {
          " The foreman began work on"
          for index, street in streets key street {
            if index > 0 { " and" }
            " " <StreetName street={street} mark={if index < streets.size - 1 { "" } else { "." }}/>
          }
        }
      }
    }
  </p>
}
