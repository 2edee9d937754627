// Points on the map, whose y axis runs downward as SVG's does.

const radians_per_degree = 0.017453292519943295

pub data Point { x: F64, y: F64 }

pub fn Point.distance_to(self, other: Point) -> F64 {
  (across, down) = (other.x - @x, other.y - @y)
  (across * across + down * down).sqrt()
}

// Returns the point that's this fraction of the way to the other.
pub fn Point.toward(self, other: Point, fraction: F64) -> Point {
  Point { x: @x + (other.x - @x) * fraction, y: @y + (other.y - @y) * fraction }
}

pub fn Point.degrees_to(self, other: Point) -> F64 {
  (other.y - @y).atan2(other.x - @x) / radians_per_degree
}

pub fn Point.moved(self, degrees: F64, distance: F64) -> Point {
  angle = degrees * radians_per_degree
  Point { x: @x + angle.cos() * distance, y: @y + angle.sin() * distance }
}

pub fn Point.distance_to_line(self, from: Point, to: Point) -> F64 {
  length = from.distance_to(to)
  if length == 0.0 { return @distance_to(from) }
  along = ((@x - from.x) * (to.x - from.x) + (@y - from.y) * (to.y - from.y)) / (length * length)
  @distance_to(from.toward(to, along.clamp(0.0, 1.0)))
}

// The point as it's written in an SVG path or transform.
pub fn Point.svg(self) -> Text { "{@x.to_fixed(1)} {@y.to_fixed(1)}" }

test "a point beyond a line's end is measured from that end" {
  (from, to) = (Point { x: 0.0, y: 0.0 }, Point { x: 10.0, y: 0.0 })
  expect Point { x: 5.0, y: 2.0 }.distance_to_line(from, to) == 2.0
  expect Point { x: 13.0, y: 4.0 }.distance_to_line(from, to) == 5.0
}
