// Measures the frame in which the drawing is zoomed.
import page { Rect }
import extra/zoomable/zoom { Extent }
import ../rules/grid

pub const most_zoom = 4.0

pub fn box() -> Rect? { page.rect(".easel .zoomable-frame") }

pub fn buttons() -> Rect? { page.rect(".easel .zoomable-buttons") }

// The frame and the unzoomed paper, across and down.
pub fn extents(bounds: Rect) -> (Extent, Extent) {
  side = min(bounds.width / F64(grid.columns), bounds.height / F64(grid.rows))
  (Extent(bounds.width, side * F64(grid.columns)), Extent(bounds.height, side * F64(grid.rows)))
}
