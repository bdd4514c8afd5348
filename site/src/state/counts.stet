// Entering the rooms' head counts.
import widgets/toasts
import ../rules/capacity_counts
import ../rules/grid { Square }
import ../rules/plan { Plan }
import ../rules/wording
import ./capacity_worker
import ./document

// The open plan with what's typed as this room's count. It's none if that isn't a count, or if all
// of them would come to too many.
pub fn plan_with(room: [Square], typed: Str) -> Plan? {
  count = try plan.read_count(typed)
  var next = copy document.current
  if next.set_count(room, count) { next } else { none }
}

pub live can_use_figures =
  capacity_worker.current is some(found) and not capacity_counts.rooms_to_enter(found).is_empty()

pub fn use_figures() {
  found = capacity_worker.current else return
  if capacity_counts.entered_in(document.current, found, document.report.site) is some(next) {
    document.change(it => it = copy next)
  } else {
    toasts.show(wording.refused_figures(), kind: :error)
  }
}
