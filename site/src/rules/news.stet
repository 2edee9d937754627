// What's worth telling the player about a week that has just passed.
import ./layout { Street }
import ./road { Road }
import ./traffic { Load }

// `loads` is the traffic that took the roads from `before` to `after`.
pub fn headlines(
  streets: [Street],
  loads: [Load],
  before: [Road],
  after: [Road],
  has_fired: Bool,
) -> List<Text> {
  opened = after.sum(road => road.holes) - before.sum(road => road.holes)
  var lines: List<Text> = [
    if opened == 0 {
      "No new potholes."
    } else {
      "{opened.with_noun("new pothole", "new potholes")} opened."
    },
  ]
  var broken = List<Text>()
  for index, street in streets {
    (was, now) = (before[index], after[index])
    if street.kind == :lane and loads[index].trucks > 0 and now.holes > was.holes {
      broken.push(street.name)
    }

    if now.is_open() and not was.is_open() { lines.push("The mosaic on {street.name} has set.") }
  }

  if not broken.is_empty() { lines.push("Trucks are breaking up {broken.join(", ")}.") }
  if has_fired { lines.push("Fresh tiles are out of the kiln.") }
  lines
}
