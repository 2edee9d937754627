// Which part of the map is in its frame. The whole map just fills the frame.
import extra/zoomable { Zoom }
import ../rules/geometry { Point }
import ../rules/layout { map_height, map_width }

// The zoom buttons hide this many pixels of the frame's bottom right corner.
const buttons_width = 112.0
const buttons_height = 40.0

// Where a point of the map is drawn, from the frame's top left corner. That and the frame's width
// are in pixels.
pub fn place_of(zoom: Zoom, point: Point, frame_width: F64) -> Point {
  frame_height = frame_width * map_height / map_width
  Point {
    x: (0.5 + (point.x / map_width - zoom.x) * zoom.scale) * frame_width,
    y: (0.5 + (point.y / map_height - zoom.y) * zoom.scale) * frame_height,
  }
}

// Moves to the point, at the same scale, unless it's already in view.
pub fn showing(zoom: Zoom, point: Point, frame_width: F64) -> Zoom {
  (x, y) = (point.x / map_width, point.y / map_height)
  frame_height = frame_width * map_height / map_width
  place = place_of(zoom, point, frame_width)
  (from_right, from_bottom) = (frame_width - place.x, frame_height - place.y)
  is_framed = 0.0 < from_right < frame_width and 0.0 < from_bottom < frame_height
  is_covered = from_right < buttons_width and from_bottom < buttons_height
  if is_framed and not is_covered { return zoom }

  // The frame stops at the map's edges.
  half = 0.5 / zoom.scale
  Zoom(zoom.scale, x.clamp(half, 1.0 - half), y.clamp(half, 1.0 - half))
}

test "a point that's behind the zoom buttons is out of view" {
  (zoom, point) = (Zoom(4.0), Point { x: 0.58 * map_width, y: 0.6 * map_height })
  expect showing(zoom, point, 900.0) == zoom
  moved = showing(zoom, point, 370.0)
  expect moved.scale == 4.0 and (moved.x - 0.58).abs() < 0.001 and (moved.y - 0.6).abs() < 0.001
}
