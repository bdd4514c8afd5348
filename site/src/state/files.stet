// Starting another plan, and moving plans in and out as files.
import json
import widgets/toasts
import ../rules/desk { Desk }
import ../rules/floor { Floor }
import ../rules/plan { Plan }
import ../sheet/preview
import ./document
import ./editor
import ./review

pub fn start_blank() {
  start_from(Plan { floor: Floor() })
  editor.pick_tool(:room)
  preview.close()
}

pub fn start_from(template: Plan) {
  switch_to(template.with_limits_and_areas_of(document.current))
}

fn switch_to(next: Plan) {
  if next != document.current { change_floor(it => it.switch_to(next)) }
}

pub fn bring_back_previous() { change_floor(it => it.bring_back_previous()) }

fn change_floor(make_change: fn(edit Desk)) {
  editor.cancel()
  review.block(none)
  document.change_desk(make_change)
  toasts.show("Undo brings back your last floor.")
}

pub action open(file: File) {
  queue if running

  text = await Files.read_text(file)
  if json.try_decode<Plan>(text else "") is some(opened) {
    switch_to(opened)
  } else {
    toasts.show("{Files.name(file)} isn't a plan that this page can read.", kind: :error)
  }
}

pub fn download() {
  name = if document.current.name.is_blank() { "Floor" } else { document.current.name }
  text = json.pretty(json.encode(document.current))
  Files.download(Files.from_bytes("{name}.json", "application/json", text))
}
