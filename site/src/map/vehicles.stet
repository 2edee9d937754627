// This week's drivers, on the routes that they really chose.
import ../figures
import ../play
import ../rules/traffic { Trip }
import ./driving

const paints: List<Literal> = ["#f6f1e7", "#8fb4e3", "#e58a7d", "#9fd0b4", "#e3c16f"]

pub view Vehicles() {
  var seconds = 0.0

  task drive {
    if Window.matches_media("(prefers-reduced-motion: reduce)") { return }
    loop { @seconds = await Window.next_frame() / 1000.0 }
  }

  for nth, trip in figures.traffic.trips key nth {
    <Vehicle trip={trip} nth={nth} seconds={@seconds}/>
  }
}

view Vehicle(trip: Trip, nth: Size, seconds: F64) {
  pose = driving.pose(play.town.layout, trip.route.steps, nth, seconds) else return
  jolt = F64(play.year.roads[pose.street].holes) * 2.0 * (seconds * 14.0 + F64(nth)).sin()

  <g
    class="{trip.driver.vehicle.name}"
    transform="translate({pose.at.svg()}) rotate({(pose.degrees + jolt).to_fixed(0)})"
    opacity={pose.opacity}
  >
    match trip.driver.vehicle {
      :car => {
        <rect
          class="body"
          x="-7"
          y="-3.6"
          width="14"
          height="7.2"
          rx="2.8"
          fill={paints[nth % paints.size]}
        />
        <path class="glass" d="M 2.4 -2.6 v 5.2 M -4 -2.3 v 4.6"/>
      }
      :truck => {
        <rect class="body" x="5" y="-4.4" width="8" height="8.8" rx="2.2" fill="#f6f1e7"/>
        <rect class="body" x="-14" y="-5" width="19" height="10" rx="1" fill="#f59a3c"/>
        <path class="ribs" d="M -10 -4 v 8 M -5 -4 v 8 M 0 -4 v 8"/>
        <path class="glass" d="M 10 -3.2 v 6.4"/>
      }
    }
  </g>
}
