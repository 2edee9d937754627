// What's worth telling the player about a week that has just passed.
import ./layout { Street }
import ./road { Road }
import ./traffic { Load }

pub type Headline =
  | opened(potholes: Int)
  | mosaic_set(street: Size)
  | trucks_broke(lanes: List<Size>)
  | kiln_fired
  | foreman_began(streets: List<Size>)

// `loads` is the traffic that took the roads from `before` to `after`.
pub fn headlines(
  streets: [Street],
  loads: [Load],
  before: [Road],
  after: [Road],
  has_fired: Bool,
  foreman_began: [Size],
) -> List<Headline> {
  opened = after.sum(road => road.holes) - before.sum(road => road.holes)
  var lines: List<Headline> = [:opened(opened)], broken = List<Size>()
  for index, street in streets {
    (was, now) = (before[index], after[index])
    if street.kind == :lane and loads[index].trucks > 0 and now.holes > was.holes {
      broken.push(index)
    }

    if now.is_open() and not was.is_open() { lines.push(:mosaic_set(index)) }
  }

  if not broken.is_empty() { lines.push(:trucks_broke(broken)) }
  if has_fired { lines.push(:kiln_fired) }
  if not foreman_began.is_empty() { lines.push(:foreman_began(foreman_began)) }
  lines
}
