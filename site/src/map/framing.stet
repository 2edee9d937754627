// The frame in which the map is zoomed, and how a chosen street is brought into sight: the map
// moves in its frame, and then the page scrolls. The whole map just fills the frame.
import browser
import extra/zoomable { Zoom, Zoomable }
import ../play
import ../rules/geometry { Point }
import ../rules/layout { map_height, map_width }
import ../selection

// The zoom buttons hide this many pixels of the frame's bottom right corner.
const buttons_width = 112.0
const buttons_height = 40.0

// A street's middle is kept this many pixels from whatever would hide it.
const clearance = 16.0

pub view Frame(children: view()) {
  var zoom = Zoom()

  task show_chosen_street {
    restart on selection.requests_to_show

    street = selection.street else return
    (from, to) = play.town.layout.ends(street)
    frame = document.get_element_by_id("town-map") else panic("the map is drawn")
    middle = from.toward(to, 0.5)
    width = frame.get_bounding_client_rect().width
    @zoom = showing(@zoom, middle, width)

    // On a phone, the whole map may have been scrolled away.
    frame.scroll_into_view(block: :nearest)
    scroll_clear(frame, place_of(@zoom, middle, width))
  }

  <Zoomable
    label="Map of {play.town.name}"
    zoom={edit @zoom}
    most={4.0}
    id="town-map"
    class="frame"
  >
    children()
  </Zoomable>
}

// Where a point of the map is drawn, from the frame's top left corner. That and the frame's width
// are in pixels.
fn place_of(zoom: Zoom, point: Point, frame_width: F64) -> Point {
  frame_height = frame_width * map_height / map_width
  Point {
    x: (0.5 + (point.x / map_width - zoom.x) * zoom.scale) * frame_width,
    y: (0.5 + (point.y / map_height - zoom.y) * zoom.scale) * frame_height,
  }
}

// Moves to the point, at the same scale, unless it's already in view.
fn showing(zoom: Zoom, point: Point, frame_width: F64) -> Zoom {
  (x, y) = (point.x / map_width, point.y / map_height)
  frame_height = frame_width * map_height / map_width
  place = place_of(zoom, point, frame_width)
  (from_right, from_bottom) = (frame_width - place.x, frame_height - place.y)
  is_framed = 0.0 < from_right < frame_width and 0.0 < from_bottom < frame_height
  is_covered = from_right < buttons_width and from_bottom < buttons_height
  if is_framed and not is_covered { return zoom }

  // The frame stops at the map's edges.
  half = 0.5 / zoom.scale
  Zoom(zoom.scale, x.clamp(half, 1.0 - half), y.clamp(half, 1.0 - half))
}

// Held sideways, a phone shows only part of the frame, and its bar and notices lie over that. If
// this place in the frame isn't in the clear, the page scrolls it to the middle of what is.
fn scroll_clear(frame: Element, place: Point) {
  bounds = frame.get_bounding_client_rect()
  (x, y) = (bounds.left + place.x, bounds.top + place.y)
  var bottom = F64(Window.size().1)
  for element in document.query_selector_all(".controls, .toast") {
    cover = element.get_bounding_client_rect()
    if cover.left < x < cover.right and cover.top > bounds.top { bottom = min(bottom, cover.top) }
  }

  if not clearance < y < bottom - clearance { window.scroll_by(0.0, y - bottom / 2.0) }
}

test "a point that's behind the zoom buttons is out of view" {
  (zoom, point) = (Zoom(4.0), Point { x: 0.58 * map_width, y: 0.6 * map_height })
  expect showing(zoom, point, 900.0) == zoom
  moved = showing(zoom, point, 370.0)
  expect moved.scale == 4.0 and (moved.x - 0.58).abs() < 0.001 and (moved.y - 0.6).abs() < 0.001
}
