// Keeps a touch with more than one finger from painting.
import browser
import ../state/editor

// Whether the latest finger to land joined others. The browser only calls a finger primary if every
// other has been lifted, so there's no count here to go wrong.
pub var are_several = false

// This hears each finger first, wherever on the page it lands.
pub fn watch() {
  window.on_pointerdown(event => {
    if event.pointer_type != "touch" { return }
    @are_several = not event.is_primary
    if @are_several { editor.cancel() }
  }, capture: true)
}
