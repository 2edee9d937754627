// Where a trip's vehicle is drawn as time goes by. It drives its route over and over, which is only
// for show: a street takes each trip's wear once a week.
import ../rules/geometry { Point }
import ../rules/layout { Layout }
import ../rules/routes { Step }

const seconds_per_street = 2.6

// Each vehicle waits out the rest of a round, so that short trips don't look more frequent than
// long ones.
const streets_per_round = 9

pub data Pose { at: Point, degrees: F64, street: Size, opacity: F64 }

// `progress` counts streets, so 1.5 is halfway down the second. Traffic keeps to the right.
fn position(layout: Layout, steps: [Step], progress: F64) -> Point {
  index = progress.floor().to_int_clamped(0, steps.size - 1)
  step = steps[index]
  (from, to) = (layout.corners[step.from], layout.corners[step.to])
  aside = F64(layout.streets[step.street].kind.width) * 1.6
  from.toward(to, progress - F64(index)).moved(from.degrees_to(to) + 90.0, aside)
}

// Returns none while the nth driver is parked.
pub fn pose(layout: Layout, steps: [Step], nth: Int, seconds: F64) -> Pose? {
  rounds =
    (seconds / seconds_per_street + F64(nth) * 3.44) / F64(max(steps.size, streets_per_round))
  progress = (rounds - rounds.floor()) * F64(max(steps.size, streets_per_round))
  left = F64(steps.size) - progress
  if left <= 0.0 { return none }

  // Following the back and the front separately swings the vehicle round corners.
  back = position(layout, steps, progress - 0.09)
  front = position(layout, steps, progress + 0.09)
  Pose {
    at: back.toward(front, 0.5),
    degrees: back.degrees_to(front),
    street: steps[progress.floor().to_int_clamped(0, steps.size - 1)].street,
    opacity: min(min(progress, left) * 8.0, 1.0),
  }
}
