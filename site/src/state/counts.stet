// Entering the rooms' head counts.
import widgets/toasts
import ../rules/building { Room }
import ../rules/plan
import ../rules/wording
import ./document
import ./figures

// A blank brings back the area's figure.
pub fn enter(room: Room, typed: Str) {
  count = plan.read_count(typed)
  var next = copy document.current
  if (count is not none or typed.is_blank()) and next.set_count(room.squares, count) {
    document.change(it => it = copy next)
  } else {
    toasts.show(wording.refused_count(room), kind: :error)
  }
}

pub live can_use_figures = figures.current is some(found) and not found.to_enter().is_empty()

pub fn use_figures() {
  found = figures.current else return
  if found.entered_in(document.current, document.report.site) is some(next) {
    document.change(it => it = copy next)
  } else {
    toasts.show(wording.refused_figures(), kind: :error)
  }
}
