// Keeps the arrow keys' cursor in sight while the drawing is zoomed in.
import page { Rect }
import extra/zoomable/zoom { Extent, Zoom, drawn_at, point_at }
import ../rules/grid { Square }
import ./frame

// The nearest view, at the same scale, that has the whole square in the frame and clear of the
// buttons in its corner.
pub fn showing(square: Square, now: Zoom, box: Rect, buttons: Rect) -> Zoom {
  // Unzoomed, the paper is as large as fits the frame, and stays put.
  if now.scale <= 1.0 { return now }
  (across, down) = frame.extents(box)
  left = F64(grid.column_of(square)) / F64(grid.columns)
  top = F64(grid.row_of(square)) / F64(grid.rows)
  size = across.picture / F64(grid.columns) * now.scale

  x = middle_showing(left, size, box.width, now.x, now.scale, across)
  is_over_buttons = box.x + drawn_at(left, x, now.scale, across) + size > buttons.x
  height = if is_over_buttons { buttons.y - box.y } else { box.height }
  Zoom(now.scale, x, middle_showing(top, size, height, now.y, now.scale, down))
}

// One way, the middle that puts `size` pixels from the point `start` within the frame's first
// `room` pixels.
fn middle_showing(
  start: F64,
  size: F64,
  room: F64,
  middle: F64,
  scale: F64,
  extent: Extent,
) -> F64 {
  drawn = drawn_at(start, middle, scale, extent)
  hidden = if drawn < 0.0 { drawn } else { max(drawn + size - room, 0.0) }
  if hidden == 0.0 { middle } else { point_at(extent.frame / 2.0 + hidden, middle, scale, extent) }
}
