// Entering the rooms' head counts.
import widgets/toasts
import ../rules/building { Room }
import ../rules/plan
import ../rules/wording
import ./document

// A blank brings back the area's figure.
pub fn enter(room: Room, typed: Str) {
  count = plan.read_count(typed)
  var next = copy document.current
  if (count is not none or typed.is_blank()) and next.set_count(room.squares, count) {
    document.change(it => it = copy next)
  } else {
    toasts.show(wording.refused_count(room), kind: :error)
  }
}
