// All that's known about the chosen street.
import ../figures
import ../play
import ../rules/road { Road, most_holes }

fn condition(road: Road) -> Text {
  match road.work {
    some(:filling(_)) => "Being filled, and open to traffic"
    some(:bedding(_)) => "Closed for 3 weeks"
    some(:grouting(_)) => "Closed for 2 more weeks"
    some(:setting) => "Closed for 1 more week, while it sets"
    none if road.holes == 0 => "{road.surface().label}, no potholes"
    none => "{road.surface().label}, {road.holes.with_noun("pothole", "potholes")}"
  }
}

pub view StreetCard(index: Size) {
  live street = play.streets[index]
  live road = play.year.roads[index]
  live load = figures.traffic.loads[index]
  live strength = @road.surface().strength

  <div class="heading">
    <h2>{@street.name}</h2>
    if not play.year.is_over() {
      <span class="load">
        "{@load.cars.with_noun("car", "cars")}, {@load.trucks.with_noun("truck", "trucks")}"
      </span>
    }
  </div>
  <p class="condition">{condition(@road)}</p>
  if @road.holes < most_holes and @road.is_open() and not play.year.is_over() {
    worn = 100 * @road.strain / @strength
    coming = 100 * (@load.wear(@street.kind) + figures.sky.wear) / @strength
    <div class="gauge" aria-hidden="true">
      <span class="worn" style.width="{worn}%"></span>
      <span class="coming" style.width="{coming}%"></span>
    </div>
    <p class="wear">"{worn}% of the way to a new pothole, +{coming}% this week"</p>
  }
}
