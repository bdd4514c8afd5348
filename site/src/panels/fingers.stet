// What fingers do on the drawing.
//
// - With Inspect in hand they're left to the frame, where one moves the paper and two pinch it.
// - With a painting tool, one finger paints as a mouse does. The frame hears nothing then, or it
//   would move the paper under the stroke, so a pinch is followed here.
// - Once a second finger is down, anywhere on the page, nothing is painted until all are lifted.
import browser
import page { Rect }
import extra/gestures
import extra/zoomable { Zoom }
import ../state/editor
import ./frame

// Whether the latest finger to land joined others. The browser only calls a finger primary if every
// other has been lifted, so there's no count here to go wrong.
var are_several = false

// Those that landed on the paper with a painting tool in hand.
var on_paper = gestures.Pointers()

// This hears each finger first, wherever on the page it lands.
pub fn watch() {
  window.on_pointerdown(event => {
    if event.pointer_type != "touch" { return }
    @are_several = not event.is_primary
    if @are_several { editor.cancel() }
  }, capture: true)
}

// A finger lands on the paper with a painting tool in hand.
pub fn press(event: PointerEvent) {
  if frame.box() is some(box) { @on_paper.press(from_corner_of(box, event)) }
  if @are_several { return }

  // A lone finger drops a stroke that the keys or a mouse began.
  if editor.is_painting { editor.cancel() } else { editor.begin() }
}

// A finger moves over the paper. Returns the new zoom if it's part of a pinch.
pub fn move(event: PointerEvent, take zoom: Zoom) -> Zoom? {
  box = try frame.box()
  motion = try @on_paper.move(from_corner_of(box, event))
  if motion.pointer_count < 2 { return none }
  (across, down) = frame.extents(box)
  zoom.follow(motion, across, down, frame.most_zoom)
  zoom
}

pub fn lift(event: PointerEvent) { @on_paper.lift(event) }

pub fn cancel(event: PointerEvent) { @on_paper.cancel(event) }

// The paper moves under a pinch, so the fingers are measured from the frame.
fn from_corner_of(box: Rect, event: PointerEvent) -> PointerEvent {
  PointerEvent { ..event, x: event.client_x - box.x, y: event.client_y - box.y }
}
