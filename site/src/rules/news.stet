// What's worth telling the player about a week that has just passed.
import ./game { Game }

pub fn headlines(before: Game, after: Game) -> List<Text> {
  opened = after.hole_count() - before.hole_count()
  var lines: List<Text> = [
    if opened == 0 {
      "No new potholes."
    } else {
      "{opened.with_noun("new pothole", "new potholes")} opened."
    },
  ]
  var broken = List<Text>()
  for index, load in before.traffic().loads {
    street = before.town.layout.streets[index]
    (was, now) = (before.roads[index], after.roads[index])
    if street.kind == :lane and load.trucks > 0 and now.holes > was.holes {
      broken.push(street.name)
    }

    if now.is_open() and not was.is_open() { lines.push("The mosaic on {street.name} has set.") }
  }

  if not broken.is_empty() { lines.push("Trucks are breaking up {broken.join(", ")}.") }
  if after.kiln.firings > before.kiln.firings { lines.push("Fresh tiles are out of the kiln.") }
  lines
}
